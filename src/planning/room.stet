// What it means that there's a way to park every car, and a check that's proved to pass only if
// there's none. The planner asks it before giving up, so a slip there can't refuse a fair request.
import ../../share/closure { closed_on }
import ../../share/parking
import ../../share/parking { Space }
import ../../share/places
import ../../share/travel
import ./plan { Plan, PlannedCar }
import ./promises { can_use, is_cut_off, is_open_on, is_reserved }
import ./reach { are_reaches, Reach }
import ./safety

// The car has that space for today or tomorrow, or has it reserved, and can still use it.
spec fn is_firm(plan: Plan, car: PlannedCar, space: Space, day: Int) -> Bool {
  day <= plan.today + 1
    and (parking.space_on(car.stays, day) == space or is_reserved(car, space, day))
    and can_use(plan, car, space, day)
}

// `spaces` gives each car that's cut off one that it can use. It's nobody else's, and not one that
// another car was promised for today or tomorrow.
pub spec fn is_way_to_park(plan: Plan, day: Int, spaces: [Space?]) -> Bool {
  spaces.size == plan.cars.size and every at, car in plan.cars {
    if is_cut_off(plan, car, day) {
      spaces[at] is some(space) and can_use(plan, car, space, day) and every i, other in plan.cars {
        i == at or (spaces[i] != space and not is_firm(plan, other, space, day))
      }
    }
  }
}

pub spec fn has_room_on(plan: Plan, day: Int) -> Bool {
  any spaces: List<Space?> { is_way_to_park(plan, day, spaces) }
}

pub spec fn has_room(plan: Plan) -> Bool {
  every day: Int {
    if day >= plan.today and not closed_on(plan.works, day).is_empty() { has_room_on(plan, day) }
  }
}

// So a way to park asks no more than that nobody is stranded, or sent to another's reserved space.
pub proof fn a_safe_plan_has_room(plan: Plan, day: Int) {
  require safety.is_safe(plan) and day >= plan.today and not closed_on(plan.works, day).is_empty()
  require every at, car in plan.cars {
    every i, other in plan.cars {
      if i != at and parking.space_on(car.stays, day) is some(space) {
        not (is_reserved(other, space, day) and can_use(plan, other, space, day))
      }
    }
  }

  claim is_way_to_park(plan, day, plan.cars.map(car => parking.space_on(car.stays, day)))
}

// Whether more cars depend on those places than there are spaces left in them.
pub fn is_short(plan: Plan, reaches: [Reach], day: Int, full: [Text]) -> Bool {
  proved require are_reaches(plan, reaches)
  claim if result { not has_room_on(plan, day) }

  open = travel.drivable(plan.streets, closed_on(plan.works, day))
  firm = firm_spaces(plan, reaches, day, open)
  stuck = stuck_cars(plan, reaches, day, open, firm, Set.of(full))
  free = spaces_left(plan, full, firm.flat_map(spaces => spaces))
  if stuck.size <= free.size { return false }

  // Any way to park would give each of those cars a different one of those spaces.
  prove every spaces: List<Space?> { not is_way_to_park(plan, day, spaces) } by {
    if is_way_to_park(plan, day, spaces) {
      prove every at in stuck { spaces[at] is some(space) and free.has(space) }
      pigeonhole(stuck, at => spaces[at] else Space { place_id: "", number: 0 }, free)
    }
  }

  true
}

spec fn are_firm(plan: Plan, day: Int, firm: [List<Space>]) -> Bool {
  firm.size == plan.cars.size and every at, car in plan.cars {
    every space: Space { firm[at].has(space) == is_firm(plan, car, space, day) }
  }
}

fn firm_spaces(plan: Plan, reaches: [Reach], day: Int, open: Map<Text, Int>) -> List<List<Space>> {
  proved require are_reaches(plan, reaches) and is_open_on(plan, day, open)
  claim are_firm(plan, day, result)

  List.filled_by(plan.cars.size, at => {
    promised_spaces(plan.cars[at], day).filter(space => {
      day <= plan.today + 1
        and places.has_space(plan.streets, space)
        and places.is_open(plan.streets, open, space.place_id, day)
        and reaches[at].has(space.place_id)
    })
  })
}

fn promised_spaces(car: PlannedCar, day: Int) -> List<Space> {
  claim every space: Space {
    result.has(space) == (parking.space_on(car.stays, day) == space or is_reserved(car, space, day))
  }

  var spaces = car.reserved.filter(kept => kept.day == day).map(kept => kept.space)
  if parking.space_on(car.stays, day) is some(space) { spaces.push(space) }
  spaces
}

// The positions of the cars that still need a space, and can only use one in those places.
fn stuck_cars(
  plan: Plan,
  reaches: [Reach],
  day: Int,
  open: Map<Text, Int>,
  firm: [List<Space>],
  full: Set<Text>,
) -> List<Int> {
  proved require are_reaches(plan, reaches) and is_open_on(plan, day, open)
  proved require firm.size == plan.cars.size
  claim result.all_distinct(at => at)
  claim every at in result {
    0 <= at < plan.cars.size
      and is_cut_off(plan, plan.cars[at], day)
      and firm[at].is_empty()
      and every space: Space {
        if can_use(plan, plan.cars[at], space, day) { full.has(space.place_id) }
      }
  }

  var stuck = List<Int>()
  for at, car in plan.cars {
    invariant every earlier in stuck { earlier < at }

    if open.has(car.home) or not firm[at].is_empty() { continue }
    if (reaches[at].walks + reaches[at].rides).all(
      id => full.has(id) or not places.is_open(plan.streets, open, id, day)
    ) {
      stuck.push(at)
    }
  }

  stuck
}

fn spaces_left(plan: Plan, full: [Text], firm: [Space]) -> List<Space> {
  claim every space: Space {
    if full.has(space.place_id) and places.is_listed(plan.streets, space) and not firm.has(space) {
      result.has(space)
    }
  }

  var listed = List<Space>()
  for at, id in full {
    invariant every space: Space {
      if full[..at].has(space.place_id) and places.is_listed(plan.streets, space) {
        listed.has(space)
      }
    }

    listed.append(spaces_in(plan, id))
  }

  taken = Set.of(firm)
  listed.filter(space => not taken.has(space))
}

fn spaces_in(plan: Plan, place_id: Text) -> List<Space> {
  claim every space: Space {
    if space.place_id == place_id and places.is_listed(plan.streets, space) { result.has(space) }
  }

  spaces = List.filled_by(places.space_count(plan.streets, place_id), i => Space {
    place_id,
    number: i + 1,
  })

  prove every space: Space {
    if space.place_id == place_id and places.is_listed(plan.streets, space) {
      spaces[space.number - 1] == space
    }
  }

  spaces
}
