// Finds a space for every car that's cut off, a day at a time.
import ../../share/closure { closed_on, Work }
import ../../share/days { Day, Span }
import ../../share/parking
import ../../share/parking { Space, Stay }
import ../../share/places
import ../../share/travel
import ./allotment { Allotment }
import ./plan { Plan, PlannedCar, Reservation }
import ./room

// The first day on which the cars don't fit. As few as possible are `left_over`, and another space
// in any of the `full_places` would take one of them.
pub data Shortage { day: Day, left_over: List<PlannedCar>, full_places: List<Text> }

// Returns the same cars with their stays and reservations from today on. It fails only if they
// can't all be parked.
pub fn park(plan: Plan) -> List<PlannedCar> fails Shortage {
  claim if room.has_room(plan) { succeeds }

  nearby = nearby_places(plan)
  var cars = plan.cars.map(car => PlannedCar { ..car, stays: [], reserved: [] })
  for day in plan.today..=plan.last_day() {
    if closed_on(plan.works, day).is_empty() { continue }
    yesterday = cars.map(car => parking.space_on(car.stays, day - 1))
    allotment = park_or_give_up(plan, nearby, day, yesterday)
    for at in 0..cars.size {
      if allotment.space_of(at) is some(space) { add_day(edit cars[at].stays, space, day) }
    }
  }

  reserve(edit cars, plan)
  cars
}

// A car may be in any space that it has had for a day whose moves have begun. That's remembered
// until the space goes to another car, which it only can while this one can't use it.
fn reserve(edit cars: List<PlannedCar>, plan: Plan) {
  for day in plan.today..=plan.today + 1 {
    has_begun = day == plan.today or plan.is_evening
    taken = Set.of(cars.filter_map(car => parking.space_on(car.stays, day)))
    for at, earlier in plan.cars {
      place = parking.space_on(cars[at].stays, day)
      var spaces = Set.of(earlier.reserved.filter(it => it.day == day).map(it => it.space))
      if has_begun and parking.space_on(earlier.stays, day) is some(space) and space != place {
        spaces.add(space)
      }

      for space in spaces {
        if space == place or not taken.has(space) {
          cars[at].reserved.push(Reservation { space, day })
        }
      }
    }
  }
}

// A plan on which to try many closures. The walks take longer to work out than a closure does to
// try, so they're kept.
pub type Trial { plan: Plan, nearby: List<List<Text>> }
  claim room.are_walks(@plan, @nearby)

pub fn Trial.new(take plan: Plan) -> Trial {
  nearby = nearby_places(plan)
  Trial { plan, nearby }
}

// Adds one more closure if every car can be parked on its days, and says whether it did.
pub fn Trial.add(edit self, work: Work) -> Bool {
  @plan.works.push(work)
  nowhere: List<Space?> = List.filled(@plan.cars.size, none)
  for day in max(@plan.today, work.days.first)..=work.days.last {
    _ = park_or_give_up(@plan, @nearby, day, nowhere) catch _ {
      _ = @plan.works.pop()
      return false
    }
  }

  true
}

// For each car, the places within its household's walk, nearest first.
fn nearby_places(plan: Plan) -> List<List<Text>> {
  claim room.are_walks(plan, result)

  var walks = Map<Text, Map<Text, Int>>(), nearby = List<List<Text>>()
  for at, car in plan.cars {
    invariant every home, from_home in walks {
      places.are_walks_from(plan.streets, home, from_home)
    }

    invariant nearby.size == at
      and every i in 0..at { room.is_walk_of(plan, plan.cars[i], nearby[i]) }

    if not walks.has(car.home) { walks[car.home] = places.walks_from(plan.streets, car.home) }
    from_home = walks.get(car.home) else panic("it has been added")
    nearby.push(within_walk(plan, car, from_home))
  }

  nearby
}

fn within_walk(plan: Plan, car: PlannedCar, from_home: Map<Text, Int>) -> List<Text> {
  proved require places.are_walks_from(plan.streets, car.home, from_home)
  claim room.is_walk_of(plan, car, result)

  from_home.keys().filter(id => from_home.get(id) is some(steps) and steps <= car.walk_limit)
}

fn park_or_give_up(plan: Plan, nearby: [List<Text>], day: Day, yesterday: [Space?]) -> Allotment
    fails Shortage {
  from nearby

  proved require room.are_walks(plan, nearby)
  claim if room.has_room_on(plan, day) { succeeds }

  park_on(plan, nearby, day, yesterday) catch shortage {
    if not room.is_short(plan, nearby, day, shortage.full_places) {
      panic("the planner only gives up on cars that can't be parked")
    }

    fail shortage
  }
}

fn park_on(plan: Plan, nearby: [List<Text>], day: Day, yesterday: [Space?]) -> Allotment
    fails Shortage {
  from nearby

  open = travel.drivable(plan.streets, closed_on(plan.works, day))
  lent = plan.streets.lots.keys().filter(id => places.is_open(plan.streets, open, id, day))
  var allotment = Allotment(plan.streets, open.keys() + lent, nearby)

  // Those who can walk least choose first.
  everyone = List.filled_by(plan.cars.size, at => at)
  var displaced = everyone.filter(at => not open.has(plan.cars[at].home))
  displaced.sort_by(at => plan.cars[at].walk_limit)

  // Cars move the evening before, so one may already be in tomorrow's space, even if this plan no
  // longer cuts it off.
  is_firm = day <= plan.today + 1
  at_home = everyone.filter(at => is_firm and open.has(plan.cars[at].home))
  for at in displaced + at_home {
    promised = parking.space_on(plan.cars[at].stays, day) else continue
    if allotment.offer(at, promised) and is_firm { allotment.fix(at) }
  }

  for at, car in plan.cars {
    for kept in car.reserved {
      if is_firm and kept.day == day { allotment.reserve(at, kept.space) }
    }
  }

  stay_put(edit allotment, displaced, yesterday)
  park_the_rest(edit allotment, plan, displaced, day)
  stay_put(edit allotment, displaced, yesterday)
  for at in at_home { allotment.remove(at) }
  allotment
}

// Saves each car a move if yesterday's space is free. That may free another's, so this repeats.
fn stay_put(edit allotment: Allotment, displaced: [Int], yesterday: [Space?]) {
  var has_changed = true
  while has_changed {
    has_changed = false
    for at in displaced {
      space = yesterday[at] else continue
      if not allotment.is_fixed(at) and allotment.offer(at, space) { has_changed = true }
    }
  }
}

fn park_the_rest(edit allotment: Allotment, plan: Plan, displaced: [Int], day: Day) fails Shortage {
  var left_over = List<PlannedCar>(), full = Set<Text>()
  for at in displaced {
    if allotment.space_of(at) is not none { continue }
    var searched = Set<Text>()
    if allotment.park(at, full, edit searched) { continue }
    left_over.push(plan.cars[at])
    for id in searched { full.add(id) }
  }

  if not left_over.is_empty() { fail Shortage { day, left_over, full_places: full.keys() } }
}

fn add_day(edit stays: List<Stay>, space: Space, day: Day) {
  if parking.space_on(stays, day - 1) == space {
    edit latest = stays[stays.size - 1]
    latest.days = Span { first: latest.days.first, last: day }
  } else {
    stays.push(Stay { space, days: Span { first: day, last: day } })
  }
}
