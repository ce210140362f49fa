// A ride is the last resort. The planner sees to that at three points, each with a wider view:
// 1. As it parks one car, `Allotment.park_on_foot` has those that were just parked make room.
// 2. Once a day's cars are parked, `spare_new` tries each new ride again. Now the cars that stayed
//    in yesterday's spaces make room too, and so do the other riders.
// 3. Once every day is planned, `give_up_needless` looks at whole stays. Only this ends a ride that
//    a household has been told of, and it moves no other car.
import ../../share/closure { closed_on }
import ../../share/days { Day, Span }
import ../../share/parking { Space, Stay }
import ../../share/places
import ../../share/travel
import ./allotment { Allotment }
import ./plan { Plan, PlannedCar }
import ./reach { Reach }

// ## One day's new rides

// Has the cars that are being placed make room for each other, so that as few as possible get a new
// ride. Those are the cars that aren't in the spaces that they were `given` before this change.
// Says whether any was spared one.
pub fn spare_new(
  edit allotment: Allotment,
  displaced: [Int],
  yesterday: [Space?],
  given: fn(Int) -> Space?,
) -> Bool {
  if not displaced.any(car => allotment.may_ride(car)) { return false }
  being_placed =
    displaced.filter(car => not allotment.is_fixed(car) and allotment.space_of(car) != given(car))
  riders = being_placed.filter(car => allotment.has_ride(car))
  new_riders = riders.filter(car => not is_usable_ride(allotment, car, given(car)))
  if new_riders.is_empty() { return false }
  allotment.begin_round(being_placed, ways_back(allotment, being_placed, yesterday, given))

  // The riders leave their lots first, since another car may be able to walk to one.
  seats = riders.map(car => Seat { car, space: allotment.space_of(car) else panic("it rides") })
  for car in riders { allotment.remove(car) }
  for car in new_riders { _ = allotment.park_among_placed(car) }
  unspared = seats.filter(seat => allotment.space_of(seat.car) is none)
  reseat(edit allotment, unspared, given)
  unspared.size < riders.size
}

fn is_usable_ride(allotment: Allotment, car: Int, given: Space?) -> Bool {
  given is some(space) and allotment.is_ride(car, space) and allotment.can_use(car, space)
}

// The spaces within their walks that those cars were given, and only left to save a move.
fn ways_back(
  allotment: Allotment,
  cars: [Int],
  yesterday: [Space?],
  given: fn(Int) -> Space?,
) -> Map<Int, Space> {
  var spaces = Map<Int, Space>()
  for car in cars {
    space = given(car) else continue
    saves_a_move = allotment.space_of(car) == yesterday[car] and not allotment.has_ride(car)
    if saves_a_move and allotment.can_use(car, space) and not allotment.is_ride(car, space) {
      spaces[car] = space
    }
  }

  spaces
}

// A rider, and the space that it has just left.
data Seat { car: Int, space: Space }

// Each goes back to its seat if that's still free, or else to the space it was given, or to any.
fn reseat(edit allotment: Allotment, seats: [Seat], given: fn(Int) -> Space?) {
  for seat in seats { _ = allotment.offer(seat.car, seat.space) }
  for Seat { car, .. } in seats {
    is_seated = allotment.space_of(car) is not none
      or (given(car) is some(space) and allotment.offer(car, space))
      or allotment.offer_any(car)
    if not is_seated {
      panic("each car that's spared takes at most one of the riders' spaces")
    }
  }
}

// ## Whole stays

// Gives up each ride that starts after tomorrow, if a space within the walk is free for that whole
// stay, and says whether there was one. `cars` are the plan's, with their new stays.
pub fn give_up_needless(plan: Plan, reaches: [Reach], edit cars: List<PlannedCar>) -> Bool {
  if not cars.any(car => car.stays.any(stay => can_give_up(plan, stay))) { return false }
  var calendar = Calendar(plan, cars), has_changed = false

  // The space that one car leaves may be within another's walk.
  while give_up_once(edit calendar, plan, reaches, edit cars) { has_changed = true }
  has_changed
}

fn can_give_up(plan: Plan, stay: Stay) -> Bool { stay.is_ride and stay.days.first > plan.today + 1 }

fn give_up_once(
  edit calendar: Calendar,
  plan: Plan,
  reaches: [Reach],
  edit cars: List<PlannedCar>,
) -> Bool {
  // Many rides have the same days, so this remembers the places that had no space for those.
  var full = Map<Span, Set<Text>>(), has_changed = false
  for at in 0..cars.size {
    for edit stay in cars[at].stays {
      if not can_give_up(plan, stay) { continue }
      edit tried = full.get_or_insert(stay.days, Set())
      for id in reaches[at].walks {
        if tried.has(id) { continue }
        space = calendar.first_free(plan, id, stay.days) else {
          tried.add(id)
          continue
        }

        calendar.remove(stay)
        stay = Stay { ..stay, space, is_ride: false }
        calendar.add(stay)
        has_changed = true
        break
      }
    }
  }

  has_changed
}

// The stays in each place, and the sections that can be driven to on each day.
type Calendar { stays: Map<Text, List<Stay>> = Map(), drivable: Map<Day, Map<Text, Int>> = Map() }

fn Calendar.new(plan: Plan, cars: [PlannedCar]) -> Calendar {
  var calendar = Calendar {}
  for car in cars {
    for stay in car.stays { calendar.add(stay) }
  }

  for day in plan.today..=plan.last_day() {
    calendar.drivable[day] = travel.drivable(plan.streets, closed_on(plan.works, day))
  }

  calendar
}

fn Calendar.add(edit self, stay: Stay) { @stays.get_or_insert(stay.space.place_id, []).push(stay) }

fn Calendar.remove(edit self, stay: Stay) {
  @stays.get_or_insert(stay.space.place_id, []).retain(other => other != stay)
}

fn Calendar.first_free(self, plan: Plan, place_id: Text, dates: Span) -> Space? {
  for day in dates.first..=dates.last {
    drivable = @drivable.get(day) else panic("a stay ends by the plan's last day")
    if not places.is_open(plan.streets, drivable, place_id, day) { return none }
  }

  var is_taken = List.filled(places.space_count(plan.streets, place_id), false)
  for stay in (@stays.get(place_id) else []) {
    if stay.days.overlaps(dates) { is_taken[stay.space.number - 1] = true }
  }

  Space { place_id, number: try is_taken.find(false) + 1 }
}
