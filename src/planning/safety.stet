// What it means for nobody to be stranded, and a check that's proved to say just that. The planner
// only proposes. `State.rules` asks this check before any change is saved.
import ../../share/closure { closed_on, Work }
import ../../share/parking
import ../../share/parking { Space }
import ../../share/streets { Streets }
import ../../share/travel
import ./plan { Plan, PlannedCar }

// Every space that the car is still to use is one that the board listed, within its household's
// walk.
spec fn has_usable_spaces(plan: Plan, car: PlannedCar) -> Bool {
  every stay in car.stays {
    if stay.days.last >= plan.today {
      plan.streets.sections.get(stay.space.section_id) is some(section)
        and 1 <= stay.space.number <= section.spare_spaces
        and travel.can_walk(plan.streets, car.home, stay.space.section_id, car.walk_limit)
    }
  }
}

// Whether it's in a space or at home, every car can be driven in and out.
spec fn can_all_drive(streets: Streets, closed: [Text], cars: [PlannedCar], day: Int) -> Bool {
  every car in cars {
    if parking.space_on(car.stays, day) is some(space) {
      travel.can_drive_to(streets, closed, space.section_id)
    } else {
      travel.can_drive_to(streets, closed, car.home)
    }
  }
}

spec fn shares_no_space(cars: [PlannedCar], day: Int) -> Bool {
  every j in 0..cars.size {
    every i in 0..j {
      parking.space_on(cars[i].stays, day) is none
        or parking.space_on(cars[i].stays, day) != parking.space_on(cars[j].stays, day)
    }
  }
}

// All of a day's closures are taken together.
spec fn is_safe_on(plan: Plan, day: Int) -> Bool {
  closed = closed_on(plan.works, day)
  closed.is_empty()
    or (can_all_drive(plan.streets, closed, plan.cars, day) and shares_no_space(plan.cars, day))
}

pub fn strands_nobody(plan: Plan) -> Bool {
  claim result
    == ((every car in plan.cars { has_usable_spaces(plan, car) }) and every day: Int {
      if day >= plan.today { is_safe_on(plan, day) }
    })

  if not plan.cars.all(car => check_spaces(plan, car)) { return false }
  for day in plan.today..=plan.last_day() {
    if not check_day(plan, day) { return false }
  }

  true
}

// The harm that the rule is there to prevent: no car is where the crew is working, whether it's at
// home or in a space that we sent it to.
pub proof fn no_car_is_paved_in(plan: Plan, work: Work, car: PlannedCar, day: Int) {
  require strands_nobody(plan) and plan.works.has(work) and plan.cars.has(car)
  require plan.today <= day and work.days.first <= day <= work.days.last
  claim (parking.space_on(car.stays, day)?.section_id else car.home) != work.section_id
}

fn check_spaces(plan: Plan, car: PlannedCar) -> Bool {
  claim result == has_usable_spaces(plan, car)

  if car.stays.is_empty() { return true }
  walks = travel.walks_from(plan.streets, car.home)
  car.stays.all(stay => {
    Space { section_id, number } = stay.space
    is_listed = 1 <= number <= (plan.streets.sections.get(section_id)?.spare_spaces else 0)
    is_near = walks.get(section_id) is some(steps) and steps <= car.walk_limit
    stay.days.last < plan.today or (is_listed and is_near)
  })
}

fn check_day(plan: Plan, day: Int) -> Bool {
  claim result == is_safe_on(plan, day)

  closed = closed_on(plan.works, day)
  if closed.is_empty() { return true }
  open = travel.drivable(plan.streets, closed)
  plan.cars.all(car => open.has(parking.space_on(car.stays, day)?.section_id else car.home))
    and check_sharing(plan.cars, day)
}

fn check_sharing(cars: [PlannedCar], day: Int) -> Bool {
  claim result == shares_no_space(cars, day)

  var taken = Set<Space>()
  for at, car in cars {
    invariant shares_no_space(cars[..at], day)
    invariant every space: Space {
      taken.has(space) == any i in 0..at { parking.space_on(cars[i].stays, day) == space }
    }

    space = parking.space_on(car.stays, day) else continue
    if not taken.add(space) { return false }
  }

  true
}
