// What it means that a space that a car may already be in is never given to another, and a check
// that's proved to say just that. `State.rules` asks it before any change is saved.
import ../../share/closure { closed_on }
import ../../share/days { Day }
import ../../share/parking
import ../../share/parking { Space }
import ../../share/travel
import ./plan { Plan, PlannedCar }
import ./promises
import ./promises { can_use, is_reserved }
import ./safety

// Cars move from 6 pm on the evening before.
spec fn may_be_in(plan: Plan, car: PlannedCar, space: Space, day: Int) -> Bool {
  is_reserved(car, space, day)
    or (parking.space_on(car.stays, day) == space and (day == plan.today or plan.is_evening))
}

spec fn is_anothers(plan: Plan, car: PlannedCar, space: Space, day: Int) -> Bool {
  parking.space_on(car.stays, day) != space
    and any other in plan.cars { parking.space_on(other.stays, day) == space }
}

// A space that the car may be in only goes to another if this one can't use it, and is remembered
// until then. No other space is reserved for it.
spec fn is_respected(plan: Plan, car: PlannedCar, earlier: PlannedCar, day: Int) -> Bool {
  every space: Space {
    if not may_be_in(plan, earlier, space, day) {
      not is_reserved(car, space, day)
    } else if is_anothers(plan, car, space, day) {
      not can_use(plan, car, space, day)
    } else {
      may_be_in(plan, car, space, day)
    }
  }
}

// `earlier` has each of the plan's cars with the stays and reservations that it had before.
pub fn are_respected(plan: Plan, earlier: [PlannedCar]) -> Bool {
  require earlier.size == plan.cars.size
  claim result == every at, car in plan.cars {
    is_respected(plan, car, earlier[at], plan.today)
      and is_respected(plan, car, earlier[at], plan.today + 1)
  }

  check_day(plan, earlier, plan.today) and check_day(plan, earlier, plan.today + 1)
}

// The harm that the rule is there to prevent: arriving at a space to find a car that we had sent
// there any number of changes ago. Each change leaves the next one just as bound.
pub proof fn nobody_else_is_ever_sent_there(
  plan: Plan,
  earlier: [PlannedCar],
  at: Int,
  space: Space,
  day: Int,
) {
  require earlier.size == plan.cars.size and 0 <= at < plan.cars.size
  require safety.is_safe(plan) and are_respected(plan, earlier)
  require plan.today <= day <= plan.today + 1
  require may_be_in(plan, earlier[at], space, day) and can_use(plan, plan.cars[at], space, day)
  claim every other_at, other in plan.cars {
    other_at == at or parking.space_on(other.stays, day) != space
  }

  claim may_be_in(plan, plan.cars[at], space, day)
}

// Nor does midnight release it.
pub proof fn is_still_there_next_morning(plan: Plan, car: PlannedCar, space: Space, next: Day) {
  require next == plan.today + 1 and may_be_in(plan, car, space, next)
  claim may_be_in(Plan { ..plan, today: next, is_evening: false }, car, space, next)
}

// A new time zone can bring yesterday back, so no change may alter where a car was that day.
pub fn remember_yesterday(plan: Plan, earlier: [PlannedCar]) -> Bool {
  require earlier.size == plan.cars.size
  claim result == every at, car in plan.cars {
    parking.space_on(car.stays, plan.today - 1)
        == parking.space_on(earlier[at].stays, plan.today - 1)
      and every space: Space {
        is_reserved(car, space, plan.today - 1) == is_reserved(earlier[at], space, plan.today - 1)
      }
  }

  day = plan.today - 1
  for at, car in plan.cars {
    (before, after) = (earlier[at].reserved, car.reserved)
    is_same = parking.space_on(car.stays, day) == parking.space_on(earlier[at].stays, day)
      and before.all(kept => kept.day != day or after.has(kept))
      and after.all(kept => kept.day != day or before.has(kept))
    if not is_same { return false }
  }

  true
}

// So if that day does come back, the car is owed each space that it may have been in.
pub proof fn is_still_there_if_the_day_comes_back(
  plan: Plan,
  earlier: [PlannedCar],
  at: Int,
  space: Space,
  day: Day,
) {
  require earlier.size == plan.cars.size and 0 <= at < plan.cars.size
  require remember_yesterday(plan, earlier) and day == plan.today - 1

  spec back = Plan { ..plan, today: day }
  claim may_be_in(back, plan.cars[at], space, day) == may_be_in(back, earlier[at], space, day)
}

fn check_day(plan: Plan, earlier: [PlannedCar], day: Int) -> Bool {
  proved require earlier.size == plan.cars.size
  claim result == every at, car in plan.cars { is_respected(plan, car, earlier[at], day) }

  open = travel.drivable(plan.streets, closed_on(plan.works, day))
  taken = Set.of(plan.cars.map(car => parking.space_on(car.stays, day)))
  for at, car in plan.cars {
    if not check_car(plan, car, earlier[at], day, open, taken) { return false }
  }

  true
}

fn check_car(
  plan: Plan,
  car: PlannedCar,
  earlier: PlannedCar,
  day: Int,
  open: Map<Text, Int>,
  taken: Set<Space?>,
) -> Bool {
  proved require promises.is_open_on(plan, day, open)
  proved require every space: Space {
    taken.has(space) == any other in plan.cars { parking.space_on(other.stays, day) == space }
  }

  claim result == is_respected(plan, car, earlier, day)

  (before, after) = (possible_spaces(plan, earlier, day), possible_spaces(plan, car, day))
  car.reserved.all(kept => kept.day != day or before.has(kept.space)) and before.all(space => {
    if parking.space_on(car.stays, day) != space and taken.has(space) {
      not promises.is_usable(plan, car, space, day, open)
    } else {
      after.has(space)
    }
  })
}

fn possible_spaces(plan: Plan, car: PlannedCar, day: Int) -> List<Space> {
  claim every space: Space { result.has(space) == may_be_in(plan, car, space, day) }

  var spaces = car.reserved.filter(kept => kept.day == day).map(kept => kept.space)
  if parking.space_on(car.stays, day) is some(space) and (day == plan.today or plan.is_evening) {
    spaces.push(space)
  }

  spaces
}
