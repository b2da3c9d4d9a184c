// The foreman's word on how things stand.
import ./planner { Plan }
import ./project { Order }

pub type Progress = working | paused | done

pub fn report(plan: Plan, order: Order, progress: Progress) -> Text {
  if plan.scaffold.drawing.strokes.is_empty() { return "Nothing to prop up yet." }

  news = match progress {
    :paused => "The crew is on a tea break."
    :working => work_in_hand(order)
    :done => outcome(plan, order)
  }

  if plan.weak_spots.is_empty() { return news }
  "{news} No prop can reach {plan.weak_spots.size.with_noun("overhang", "overhangs")}, marked in red.".trim()
}

fn work_in_hand(order: Order) -> Text {
  pieces = order.to_put_up.with_noun("piece", "pieces")
  if order.taken_down == 0 { return "The crew is putting up {pieces}." }
  "The crew took down {order.taken_down.with_noun("piece", "pieces")}, and is putting up {pieces}."
}

fn outcome(plan: Plan, order: Order) -> Text {
  pieces = plan.scaffold.pieces
  props = pieces.count(piece => piece.kind == :prop)
  if not plan.weak_spots.is_empty() { return "" }
  if props == 0 { return "That stands by itself. Try something wilder." }

  total = "{pieces.size.with_noun("piece", "pieces")}, with {props.with_noun("prop", "props")}."
  if order.to_put_up == 0 {
    "No more is needed. It stands on {total}"
  } else {
    "It stands! That took {total}"
  }
}
