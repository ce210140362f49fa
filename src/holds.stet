// Which closures go on hold when a change leaves too little room for them all.
import calls
import ../share/closure { Closure, Work }
import ./planning/plan { Plan }
import ./planning/planner
import ./planning/planner { Trial }
import ./refusals

// Work that has begun stays, and the change is refused if that doesn't fit. Each of the other
// closures, in the order that they were requested, stays if it fits beside those before it.
pub fn choose(plan: Plan, closures: [Closure]) -> List<Text> {
  claim if succeeds {
    every id in result {
      any closure in closures { closure.id == id and closure.phase(plan.today) is :upcoming }
    }
  }

  under_way = closures.filter(closure => closure.phase(plan.today) is :under_way)
  begun = Plan { ..plan, works: under_way.map(Work.of) }
  _ = planner.park(begun) catch shortage {
    fail calls.invalid(refusals.explain_under_way(begun, shortage))
  }

  var kept = Trial(begun), held = List<Text>()
  for closure in closures {
    if closure.phase(plan.today) is not :upcoming { continue }
    if not kept.add(Work.of(closure)) { held.push(closure.id) }
  }

  held
}
