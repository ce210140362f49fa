// Finds a space for every car that's cut off, a day at a time.
import ../../share/closure { closed_on, Work }
import ../../share/days { Day, Span }
import ../../share/parking
import ../../share/parking { Space, Stay }
import ../../share/travel
import ./allotment { Allotment }
import ./plan { Plan, PlannedCar, Reservation }
import ./reach { are_reaches, Choices, Reach, reaches_of }
import ./rides
import ./room

// The first day on which the cars don't fit. As few as possible are `left_over`, and another space
// in any of the `full_places` would take one of them. `parked` is where the others would be.
pub data Shortage {
  day: Day,
  left_over: List<PlannedCar>,
  full_places: List<Text>,
  parked: List<Stay>,
}

// Returns the same cars with their stays and reservations from today on. It fails only if they
// can't all be parked.
pub fn park(plan: Plan) -> List<PlannedCar> fails Shortage {
  claim if room.has_room(plan) { succeeds }

  reaches = reaches_of(plan)
  var cars = park_each_day(plan, reaches, plan.cars)

  // This ends, since planning again adds no ride.
  while rides.give_up_needless(plan, reaches, edit cars) { cars = park_again(plan, cars) }
  cars
}

// Giving up a ride may spare another car one, or let it save a move. If that were left to the next
// change, its household would be mailed again.
fn park_again(plan: Plan, take cars: List<PlannedCar>) -> List<PlannedCar> {
  again = Plan { ..plan, cars }
  park_each_day(again, reaches_of(again), plan.cars) catch _ {
    panic("every car has a space already")
  }
}

// It starts from the plan's stays. `given` has the same cars with the stays that they were given
// before this change, which only differ from those when planning again.
fn park_each_day(plan: Plan, reaches: [Reach], given: [PlannedCar]) -> List<PlannedCar>
    fails Shortage {
  proved require are_reaches(plan, reaches)
  claim if room.has_room(plan) { succeeds }

  choices = Choices(plan.streets, reaches)
  var cars = plan.cars.map(car => PlannedCar { ..car, stays: [], reserved: [] })
  for day in plan.today..=plan.last_day() {
    if closed_on(plan.works, day).is_empty() { continue }
    yesterday = cars.map(car => parking.space_on(car.stays, day - 1))
    allotment = park_or_give_up(plan, reaches, choices, given, day, yesterday)
    for at in 0..cars.size {
      space = allotment.space_of(at) else continue
      add_day(edit cars[at].stays, space, day, allotment.has_ride(at))
    }
  }

  reserve(edit cars, plan)
  cars
}

// A car may be in any space that it has had for a day whose moves have begun. That's remembered
// until the space goes to another car, which it only can while this one can't use it.
pub fn reserve(edit cars: List<PlannedCar>, plan: Plan) {
  for day in plan.today..=plan.today + 1 {
    has_begun = day == plan.today or plan.is_evening
    taken = Set.of(cars.filter_map(car => parking.space_on(car.stays, day)))
    for at, earlier in plan.cars {
      place = parking.space_on(cars[at].stays, day)
      var spaces = Set.of(earlier.reserved.filter(it => it.day == day).map(it => it.space))
      if has_begun and parking.space_on(earlier.stays, day) is some(space) and space != place {
        spaces.add(space)
      }

      for space in spaces {
        if space == place or not taken.has(space) {
          cars[at].reserved.push(Reservation { space, day })
        }
      }
    }
  }
}

// A plan on which to try many closures. The walks take longer to work out than a closure does to
// try, so they're kept.
pub type Trial { plan: Plan, reaches: List<Reach>, choices: Choices }
  claim are_reaches(@plan, @reaches)

pub fn Trial.new(take plan: Plan) -> Trial {
  reaches = reaches_of(plan)
  choices = Choices(plan.streets, reaches)
  Trial { plan, reaches, choices }
}

// Adds one more closure if every car can be parked on its days, and says whether it did.
pub fn Trial.add(edit self, work: Work) -> Bool { @add_unless_short(work) is none }

// The same, but it returns the first day that's short, or none if the closure was added.
pub fn Trial.add_unless_short(edit self, work: Work) -> Day? {
  @plan.works.push(work)

  // Starting from the day before's spaces only saves time.
  var yesterday: List<Space?> = List.filled(@plan.cars.size, none)
  for day in max(@plan.today, work.days.first)..=work.days.last {
    allotment = park_or_give_up(@plan, @reaches, @choices, @plan.cars, day, yesterday) catch _ {
      _ = @plan.works.pop()
      return day
    }

    yesterday = List.filled_by(yesterday.size, at => allotment.space_of(at))
  }

  none
}

// Where each car could be on that day, or none if they don't all fit.
pub fn try_day(plan: Plan, choices: Choices, day: Day, yesterday: [Space?]) -> List<Space?>? {
  allotment = park_on(plan, choices, plan.cars, day, yesterday) catch _ { return none }
  List.filled_by(plan.cars.size, at => allotment.space_of(at))
}

fn park_or_give_up(
  plan: Plan,
  reaches: [Reach],
  choices: Choices,
  given: [PlannedCar],
  day: Day,
  yesterday: [Space?],
) -> Allotment fails Shortage {
  from choices

  proved require are_reaches(plan, reaches)
  claim if room.has_room_on(plan, day) { succeeds }

  park_on(plan, choices, given, day, yesterday) catch shortage {
    if not room.is_short(plan, reaches, day, shortage.full_places) {
      panic("the planner only gives up on cars that can't be parked")
    }

    fail shortage
  }
}

fn park_on(
  plan: Plan,
  choices: Choices,
  given: [PlannedCar],
  day: Day,
  yesterday: [Space?],
) -> Allotment fails Shortage {
  from choices

  open = travel.drivable(plan.streets, closed_on(plan.works, day))
  var allotment = Allotment(plan.streets, open, day, choices)

  // Those who can walk least choose first.
  everyone = List.filled_by(plan.cars.size, at => at)
  var displaced = everyone.filter(at => not open.has(plan.cars[at].home))
  displaced.sort_by(at => plan.cars[at].walk_limit)

  // Cars move the evening before, so one may already be in tomorrow's space, even if this plan no
  // longer cuts it off.
  at_home = everyone.filter(at => is_firm(plan, day) and open.has(plan.cars[at].home))
  keep_promised_spaces(edit allotment, plan, displaced + at_home, day)

  // This comes first, or another car could be parked in the space that one is already in.
  stay_put(edit allotment, displaced, yesterday)
  park_the_rest(edit allotment, plan, displaced, day)

  // This ends, since each round leaves fewer rides.
  loop {
    // Making room, for a car or to spare a ride, may have freed a space that another had yesterday.
    stay_put(edit allotment, displaced, yesterday)
    has_spared = rides.spare_new(
      edit allotment,
      displaced,
      yesterday,
      at => parking.space_on(given[at].stays, day),
    )
    if not has_spared { break }
  }

  for at in at_home { allotment.remove(at) }
  allotment
}

// A space for today or tomorrow is never taken away.
fn is_firm(plan: Plan, day: Day) -> Bool { day <= plan.today + 1 }

// Puts those cars in the spaces that the plan has for them, if they can still use them.
fn keep_promised_spaces(edit allotment: Allotment, plan: Plan, cars: [Int], day: Day) {
  for at in cars {
    promised = parking.space_on(plan.cars[at].stays, day) else continue
    if allotment.offer(at, promised) and is_firm(plan, day) { allotment.fix(at) }
  }

  if not is_firm(plan, day) { return }
  for at, car in plan.cars {
    for kept in car.reserved {
      if kept.day == day { allotment.reserve(at, kept.space) }
    }
  }
}

// Saves each car a move if yesterday's space is free, unless that would turn a walk into a ride. It
// may free another's, so this repeats.
fn stay_put(edit allotment: Allotment, displaced: [Int], yesterday: [Space?]) {
  var has_changed = true
  while has_changed {
    has_changed = false
    for at in displaced {
      space = yesterday[at] else continue
      is_on_foot = allotment.space_of(at) is not none and not allotment.has_ride(at)
      if is_on_foot and allotment.is_ride(at, space) { continue }
      if not allotment.is_fixed(at) and allotment.offer(at, space) { has_changed = true }
    }
  }
}

fn park_the_rest(edit allotment: Allotment, plan: Plan, displaced: [Int], day: Day) fails Shortage {
  // All who can walk go first, or riders could fill the lot that another car can walk to.
  var waiting = List<Int>(), left_over = List<PlannedCar>()
  for at in displaced {
    if allotment.space_of(at) is none and not allotment.park_on_foot(at) { waiting.push(at) }
  }

  for at in waiting {
    if not allotment.park(at) { left_over.push(plan.cars[at]) }
  }

  if left_over.is_empty() { return }
  parked = displaced.filter_map(at => Stay {
    space: try allotment.space_of(at),
    days: Span { first: day, last: day },
    is_ride: allotment.has_ride(at),
  })

  fail Shortage { day, left_over, full_places: allotment.full_places(), parked }
}

fn add_day(edit stays: List<Stay>, space: Space, day: Day, is_ride: Bool) {
  if parking.space_on(stays, day - 1) == space {
    edit latest = stays[stays.size - 1]
    latest.days = Span { first: latest.days.first, last: day }
  } else {
    stays.push(Stay { space, days: Span { first: day, last: day }, is_ride })
  }
}
