// Brings everyone's parking up to date. Each mutation that changes the streets, a household or a
// closure ends here, in the same transaction, so two of them can never count on the same space.
import calls
import server/backend { Tx }
import server/private_rows { Private }
import ../share/days
import ../share/parking
import ./access
import ./planning/plan { closed_on, Plan, PlannedCar }
import ./planning/planner
import ./planning/planner { Shortage }
import ./state { State }

// Refuses the change unless every car can be parked.
pub fn park_or_refuse(edit db: State, edit tx: Tx) {
  plan = access.current_plan(db, tx.now)
  cars = planner.park(plan) catch shortage { fail calls.invalid(explain(plan, shortage)) }
  save_stays(edit db, plan, cars)
}

// This names no household, since the contractor and residents are shown it.
pub fn explain(plan: Plan, shortage: Shortage) -> Text {
  cars = shortage.left_over.size.with_noun("car", "cars")
  closed = closed_on(plan.works, shortage.day).map(id => plan.streets.name_of(id)).join(" and ")
  "With {closed} closed on {days.text(shortage.day)}, {cars} would have no space within walking distance."
}

fn save_stays(edit db: State, plan: Plan, cars: [PlannedCar]) {
  var obsolete = Set.of(db.stays.all().keys())
  for at, car in cars {
    if car.stays.is_empty() { continue }
    key = (copy car.household_id, car.car_id)
    _ = obsolete.swap_remove(key)
    if car.stays != parking.from_day(plan.cars[at].stays, plan.today) {
      db.stays.put(key, Private(car.household_id, copy car.stays))
    }
  }

  // These are over or no longer needed, or their cars have gone.
  for key in obsolete { db.stays.remove(key) }
}
