// The foreman's word on how things stand.
import ./plan { Plan }
import ./project { Order, Project, work_ends_with_the_last_piece }

pub type Progress = working | paused | done

pub fn Progress.of(project: Project, is_paused: Bool) -> Progress {
  if not project.crew.has_work() { :done } else if is_paused { :paused } else { :working }
}

spec fn says_it_stands(text: Str) -> Bool {
  text.starts_with("It stands!")
    or text.starts_with("No more is needed.")
    or text.starts_with("That stands by itself.")
}

pub fn report(project: Project, is_paused: Bool) -> Text {
  // The foreman says that it stands just when every piece is up and nothing is marked in red.
  spec is_all_up = project.plan.scaffold.pieces.all(piece => project.standing.pieces.has(piece))
  spec has_weight = project.plan.scaffold.drawing.strokes.any(stroke => not stroke.is_helium)
  claim says_it_stands(result) == (has_weight and is_all_up and project.plan.red_marks.is_empty())
  claim if not has_weight { result == "Nothing to prop up yet." }

  proof work_ends_with_the_last_piece(project)
  (plan, order) = (project.plan, project.order)
  if plan.scaffold.drawing.strokes.all(stroke => stroke.is_helium) {
    return "Nothing to prop up yet."
  }

  news = match Progress.of(project, is_paused) {
    :paused => "The crew is on a tea break."
    :working => work_in_hand(order)
    :done => return if plan.red_marks.is_empty() { outcome(plan, order) } else { warning(plan) }
  }

  if plan.red_marks.is_empty() { news } else { "{news} {warning(plan)}" }
}

fn warning(plan: Plan) -> Text {
  claim result.starts_with("No prop can reach")

  overhangs = plan.red_marks.size.with_noun("overhang", "overhangs")
  "No prop can reach {overhangs}, marked in red. Draw something firm below, or rub out what's in the way."
}

fn work_in_hand(order: Order) -> Text {
  claim result.starts_with("The crew")

  pieces = order.to_put_up.with_noun("piece", "pieces")
  if order.taken_down == 0 { return "The crew is putting up {pieces}." }
  "The crew took down {order.taken_down.with_noun("piece", "pieces")}, and is putting up {pieces}."
}

fn outcome(plan: Plan, order: Order) -> Text {
  claim says_it_stands(result)

  pieces = plan.scaffold.pieces
  props = pieces.count(piece => piece.kind == :prop)
  if props == 0 { return "That stands by itself. Try something wilder." }

  total = "{pieces.size.with_noun("piece", "pieces")}, with {props.with_noun("prop", "props")}."
  if order.to_put_up == 0 {
    "No more is needed. It stands on {total}"
  } else {
    "It stands! That took {total}"
  }
}
