// The words for a shortage of parking. They name no household, since the contractor and residents
// are shown them.
import ../share/closure { closed_on }
import ../share/days
import ../share/days { DayCount }
import ./planning/plan { Plan }
import ./planning/planner { Shortage }
import ./planning/remedies

pub fn explain(plan: Plan, shortage: Shortage) -> Text {
  cars = shortage.left_over.size.with_noun("car", "cars")
  closed = plan.streets.names(closed_on(plan.works, shortage.day)).join(" and ")
  "With {closed} closed on {days.text(shortage.day)}, {cars} would have no space within walking distance."
}

// For a change that leaves too little room for the work that's under way, which is all `begun` has.
pub fn explain_under_way(begun: Plan, shortage: Shortage) -> Text {
  advice = if shortage.full_places.is_empty() {
    "No open section is within that walk, so try again once it has ended."
  } else if shortage.full_places.all(id => begun.streets.lots.has(id)) {
    "The board can ask for more spaces in a lot."
  } else {
    "The board can add spare spaces nearby."
  }

  "{explain(begun, shortage)} That work has begun, so this wasn't saved. {advice}"
}

// For a rain delay of `count` days. The plan has the closures' new days.
pub fn explain_delay(plan: Plan, count: DayCount, shortage: Shortage) -> Text {
  cause = if remedies.is_short_for_promises(plan, shortage.day) {
    "The spaces that were promised for tomorrow can't go to other cars."
  } else {
    "A lot's days don't slide with the work."
  }

  reason = "{explain(plan, shortage)} {cause}"
  step = match (remedies.find(plan, count) else return reason) {
    :borrow(id, dates) =>
      "have the board borrow {plan.streets.name_of(id)} for longer, to cover {dates.text()}"
    :move(work, to) => {
      name = plan.streets.name_of(work.section_id)
      "move the work on {name} ({work.days.text()}) to start on {days.text(to.first)}"
    }
  }

  "{reason} To let the delay through, {step}."
}
