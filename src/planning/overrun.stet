// What it means for a change to the closures to trap a car overnight, and a check that's proved to
// say just that. `State.rules` asks it before any change is saved.
import ../../share/closure { closed_on, Work }
import ../../share/parking
import ../../share/travel
import ./plan { Plan, PlannedCar }
import ./promises { is_cut_off }
import ./safety

// The car would be cut off tomorrow, and wasn't due to be. That only does no harm if it's out
// today, and hasn't been called home yet.
spec fn is_trapped(plan: Plan, works: [Work], car: PlannedCar) -> Bool {
  not travel.can_drive_to(plan.streets, closed_on(works, plan.today + 1), car.home)
    and not is_cut_off(plan, car, plan.today + 1)
    and (plan.is_evening or not is_cut_off(plan, car, plan.today))
}

// `works` would take the place of the plan's own.
pub fn traps_a_car(plan: Plan, works: [Work]) -> Bool {
  claim result == any car in plan.cars { is_trapped(plan, works, car) }

  open_today = travel.drivable(plan.streets, closed_on(plan.works, plan.today))
  due_open = travel.drivable(plan.streets, closed_on(plan.works, plan.today + 1))
  left_open = travel.drivable(plan.streets, closed_on(works, plan.today + 1))
  plan.cars.any(car => {
    due_open.has(car.home)
      and not left_open.has(car.home)
      and (plan.is_evening or open_today.has(car.home))
  })
}

// The harm that the rule is there to prevent: a car whose moves may have brought it home for the
// night, and that can't be driven out in the morning.
pub proof fn a_car_at_home_can_leave(plan: Plan, works: [Work], car: PlannedCar) {
  require safety.is_safe(plan) and plan.cars.has(car) and not traps_a_car(plan, works)
  require travel.can_drive_to(plan.streets, [], car.home)
  require parking.space_on(car.stays, plan.today + 1) is none
  require plan.is_evening or parking.space_on(car.stays, plan.today) is none
  claim travel.can_drive_to(plan.streets, closed_on(works, plan.today + 1), car.home)
}
