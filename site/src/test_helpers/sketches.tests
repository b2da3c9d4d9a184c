// Draws strokes one after another, and puts each plan past the slow checks. It also picks out
// what tests ask about in a plan.
import ../bays { built_bays }
import ../piece { Kind, Piece }
import ../plan { Plan }
import ../scaffold { Scaffold }
import ../slow_checks/auditor { audit }
import ../slow_checks/engineer { inspect_plan }
import ../slow_checks/inspector { inspect }
import ./doodler { after }

// The plan after these strokes, which has to pass every check after each of them.
pub fn drawn(
  strokes: [List<(Int, Int)>],
  onto: Plan = Plan.empty(),
  is_helium: Bool = false,
) -> Plan {
  var plan = copy onto
  for path in strokes {
    plan = checked(after(plan, :pen, path, is_helium: is_helium))
  }

  plan
}

pub fn checked(take plan: Plan) -> Plan {
  inspect(plan.scaffold)
  inspect_plan(plan)
  audit(plan.scaffold.pieces)
  expect Plan(plan.scaffold.drawing, earlier: plan.scaffold.pieces) == plan
  plan
}

pub fn all_of(kind: Kind, plan: Plan) -> List<Piece> {
  plan.scaffold.pieces.filter(it => it.kind == kind)
}

// The columns that have a finished bay at this level, from the left.
pub fn built_columns(scaffold: Scaffold, level: Int) -> List<Int> {
  built_bays(scaffold).keys().filter(bay => bay.level == level).map(bay => bay.column).sorted()
}
