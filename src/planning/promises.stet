// What it means that a space for today or tomorrow is never taken away for another car, and a check
// that's proved to say just that. `State.rules` asks it before any change is saved.
import ../../share/closure { closed_on }
import ../../share/parking
import ../../share/parking { Space, Stay }
import ../../share/places
import ../../share/travel
import ./plan { Plan, PlannedCar }
import ./reach { can_ride_to, can_walk_to }
import ./safety

pub spec fn is_cut_off(plan: Plan, car: PlannedCar, day: Int) -> Bool {
  not travel.can_drive_to(plan.streets, closed_on(plan.works, day), car.home)
}

// The space is listed, can be driven to that day, and the household can walk or ride to it.
pub spec fn can_use(plan: Plan, car: PlannedCar, space: Space, day: Int) -> Bool {
  places.is_listed(plan.streets, space)
    and places.can_drive_into(plan.streets, closed_on(plan.works, day), space.place_id, day)
    and (can_walk_to(plan, car, space.place_id) or can_ride_to(plan, car, space.place_id))
}

pub spec fn is_reserved(car: PlannedCar, space: Space, day: Int) -> Bool {
  any kept in car.reserved { kept.space == space and kept.day == day }
}

// While the car can still use the space that it had, it keeps it. If it can stay home after all,
// it may give the space up, but not to another car, since it may be there already.
spec fn is_kept(plan: Plan, car: PlannedCar, earlier: [Stay], day: Int) -> Bool {
  space = parking.space_on(earlier, day) else return true
  if parking.space_on(car.stays, day) == space or not can_use(plan, car, space, day) { return true }
  not is_cut_off(plan, car, day)
    and every other in plan.cars { parking.space_on(other.stays, day) != space }
}

// `earlier` has the stays that each of the plan's cars had before the change.
pub fn are_kept(plan: Plan, earlier: [List<Stay>]) -> Bool {
  require earlier.size == plan.cars.size
  claim result == every at, car in plan.cars {
    is_kept(plan, car, earlier[at], plan.today) and is_kept(plan, car, earlier[at], plan.today + 1)
  }

  check_day(plan, earlier, plan.today) and check_day(plan, earlier, plan.today + 1)
}

// The harm that the rule is there to prevent: arriving at a space to find the car that we had sent
// there before.
pub proof fn nobody_else_is_sent_there(plan: Plan, earlier: [List<Stay>], at: Int, day: Int) {
  require earlier.size == plan.cars.size and 0 <= at < plan.cars.size
  require safety.is_safe(plan) and are_kept(plan, earlier) and plan.today <= day <= plan.today + 1
  claim if parking.space_on(earlier[at], day) is some(space)
      and can_use(plan, plan.cars[at], space, day) {
    every other_at, other in plan.cars {
      other_at == at or parking.space_on(other.stays, day) != space
    }
  }
}

fn check_day(plan: Plan, earlier: [List<Stay>], day: Int) -> Bool {
  proved require earlier.size == plan.cars.size
  claim result == every at, car in plan.cars { is_kept(plan, car, earlier[at], day) }

  open = travel.drivable(plan.streets, closed_on(plan.works, day))
  for at, car in plan.cars {
    space = parking.space_on(earlier[at], day) else continue
    if parking.space_on(car.stays, day) == space { continue }
    if not is_usable(plan, car, space, day, open) { continue }
    is_taken = plan.cars.any(other => parking.space_on(other.stays, day) == space)
    if is_taken or not open.has(car.home) { return false }
  }

  true
}

pub spec fn is_open_on(plan: Plan, day: Int, open: Map<Text, Int>) -> Bool {
  every id: Text {
    open.has(id) == travel.can_drive_to(plan.streets, closed_on(plan.works, day), id)
  }
}

pub fn is_usable(
  plan: Plan,
  car: PlannedCar,
  space: Space,
  day: Int,
  open: Map<Text, Int>,
) -> Bool {
  proved require is_open_on(plan, day, open)
  claim result == can_use(plan, car, space, day)

  (streets, id) = (plan.streets, space.place_id)
  if not places.has_space(streets, space) or not places.is_open(streets, open, id, day) {
    return false
  }

  if car.takes_rides and streets.has_shuttle(id) { return true }
  places.walk_to(streets, travel.walks_from(streets, car.home), id) is some(steps)
    and steps <= car.walk_limit
}
