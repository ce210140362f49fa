// What it means for nobody to be stranded, and a check that's proved to say just that. The planner
// only proposes. `State.rules` asks this check before any change is saved.
import ../../share/closure { closed_on, Work }
import ../../share/days { Day }
import ../../share/parking
import ../../share/parking { Space, Stay }
import ../../share/places
import ../../share/streets { Streets }
import ../../share/travel
import ./plan { Plan, PlannedCar }
import ./reach { can_ride_to, can_walk_to }

// Every space that the car is still to use is one that the board listed. It's called a ride just if
// it's beyond the household's walk, and then it has to be one that they can take.
spec fn has_usable_spaces(plan: Plan, car: PlannedCar) -> Bool {
  every stay in car.stays {
    if stay.days.last >= plan.today {
      places.is_listed(plan.streets, stay.space)
        and stay.is_ride == not can_walk_to(plan, car, stay.space.place_id)
        and (not stay.is_ride or can_ride_to(plan, car, stay.space.place_id))
    }
  }
}

// Whether it's in a space or at home, every car can be driven in and out. It only leaves home if
// that's cut off.
spec fn can_all_drive(streets: Streets, closed: [Text], cars: [PlannedCar], day: Int) -> Bool {
  every car in cars {
    if parking.space_on(car.stays, day) is some(space) {
      places.can_drive_into(streets, closed, space.place_id, day)
        and not travel.can_drive_to(streets, closed, car.home)
    } else {
      travel.can_drive_to(streets, closed, car.home)
    }
  }
}

spec fn shares_no_space(cars: [PlannedCar], day: Int) -> Bool {
  every j in 0..cars.size {
    every i in 0..j {
      parking.space_on(cars[i].stays, day) is none
        or parking.space_on(cars[i].stays, day) != parking.space_on(cars[j].stays, day)
    }
  }
}

// All of a day's closures are taken together. With nothing closed, every car is at home.
pub spec fn is_safe_on(plan: Plan, day: Int) -> Bool {
  closed = closed_on(plan.works, day)
  if closed.is_empty() {
    return every car in plan.cars { parking.space_on(car.stays, day) is none }
  }

  can_all_drive(plan.streets, closed, plan.cars, day) and shares_no_space(plan.cars, day)
}

pub spec fn is_safe(plan: Plan) -> Bool {
  (every car in plan.cars {
    parking.are_in_order(car.stays) and has_usable_spaces(plan, car)
  })
    and every day: Int {
      if day >= plan.today { is_safe_on(plan, day) }
    }
}

pub fn strands_nobody(plan: Plan) -> Bool {
  claim result == is_safe(plan)

  if not plan.cars.all(car => check_order(car.stays) and check_spaces(plan, car)) { return false }
  last_day = plan.last_day()
  check_days_through(plan, last_day) and check_days_after(plan, last_day)
}

// This is why a plan that hasn't changed needn't be checked again.
pub proof fn stays_safe_as_days_pass(plan: Plan, later: Day) {
  require is_safe(plan) and plan.today <= later
  claim is_safe(Plan { ..plan, today: later })
}

// The harm that the rule is there to prevent: no car is where the crew is working, whether it's at
// home or in a space that we sent it to.
pub proof fn no_car_is_paved_in(plan: Plan, work: Work, car: PlannedCar, day: Int) {
  require is_safe(plan) and plan.works.has(work) and plan.cars.has(car)
  require plan.today <= day and work.days.first <= day <= work.days.last
  claim if parking.space_on(car.stays, day) is some(space) {
    plan.streets.lots.has(space.place_id) or space.place_id != work.section_id
  } else {
    car.home != work.section_id
  }
}

// Another harm: a car is left further off than its people can walk, with no way to get back to it.
pub proof fn nobody_is_left_too_far(plan: Plan, car: PlannedCar, space: Space, day: Int) {
  require is_safe(plan) and plan.cars.has(car) and plan.today <= day
  require parking.space_on(car.stays, day) == space
  claim if plan.streets.lots.get(space.place_id) is some(lot) {
    lot.lent.first <= day <= lot.lent.last
      and ((car.takes_rides and lot.has_shuttle)
        or (lot.beside is some(id)
          and travel.can_walk(plan.streets, car.home, id, car.walk_limit - 1)))
  } else {
    travel.can_walk(plan.streets, car.home, space.place_id, car.walk_limit)
  }
}

fn check_order(stays: [Stay]) -> Bool {
  claim result == parking.are_in_order(stays)

  for at, stay in stays {
    invariant parking.are_in_order(stays[..at])

    if at > 0 and stay.days.first <= stays[at - 1].days.last { return false }
  }

  true
}

fn check_spaces(plan: Plan, car: PlannedCar) -> Bool {
  claim result == has_usable_spaces(plan, car)

  if car.stays.is_empty() { return true }
  walks = travel.walks_from(plan.streets, car.home)
  car.stays.all(stay => {
    is_near = places.walk_to(plan.streets, walks, stay.space.place_id) is some(steps)
      and steps <= car.walk_limit
    can_ride = car.takes_rides and plan.streets.has_shuttle(stay.space.place_id)
    is_in_reach = if stay.is_ride { can_ride and not is_near } else { is_near }
    stay.days.last < plan.today or (places.has_space(plan.streets, stay.space) and is_in_reach)
  })
}

fn check_days_through(plan: Plan, last_day: Day) -> Bool {
  claim result == every day in plan.today..=last_day { is_safe_on(plan, day) }

  for day in plan.today..=last_day {
    if not check_day(plan, day) { return false }
  }

  true
}

// Once nothing is closed any more, no stay may be left.
fn check_days_after(plan: Plan, last_day: Int) -> Bool {
  proved require every work in plan.works { work.days.last <= last_day }
  claim result == every day: Int {
    if day > last_day { is_safe_on(plan, day) }
  }

  prove every day: Int {
    if day > last_day { closed_on(plan.works, day).is_empty() }
  } by {
    prove closed_on(plan.works, day).first() is none
  }

  for car in plan.cars {
    late = car.stays.first_where(stay => stay.days.last > last_day) else continue
    prove not is_safe_on(plan, late.days.last)
    return false
  }

  true
}

fn check_day(plan: Plan, day: Int) -> Bool {
  claim result == is_safe_on(plan, day)

  closed = closed_on(plan.works, day)
  if closed.is_empty() {
    return plan.cars.all(car => parking.space_on(car.stays, day) is none)
  }

  open = travel.drivable(plan.streets, closed)
  all_can_drive = plan.cars.all(car => match parking.space_on(car.stays, day) {
    some(space) =>
      places.is_open(plan.streets, open, space.place_id, day) and not open.has(car.home)
    none => open.has(car.home)
  })

  all_can_drive and check_sharing(plan.cars, day)
}

fn check_sharing(cars: [PlannedCar], day: Int) -> Bool {
  claim result == shares_no_space(cars, day)

  var taken = Set<Space>()
  for at, car in cars {
    invariant shares_no_space(cars[..at], day)
    invariant every space: Space {
      taken.has(space) == any i in 0..at { parking.space_on(cars[i].stays, day) == space }
    }

    space = parking.space_on(car.stays, day) else continue
    if not taken.add(space) { return false }
  }

  true
}
