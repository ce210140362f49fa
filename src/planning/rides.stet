// Gives up each ride that starts after tomorrow, if a space within the walk is free for that whole
// stay. The planner goes a day at a time, so it can't see that by itself.
import ../../share/closure { closed_on }
import ../../share/days { Day, Span }
import ../../share/parking { Space, Stay }
import ../../share/places
import ../../share/travel
import ./plan { Plan, PlannedCar }
import ./reach { Reach }

// Says whether any ride was given up. `cars` are the plan's, with their new stays.
pub fn give_up_needless(plan: Plan, reaches: [Reach], edit cars: List<PlannedCar>) -> Bool {
  if not cars.any(car => car.stays.any(stay => can_give_up(plan, stay))) { return false }
  var calendar = Calendar(plan, cars), has_changed = false

  // The space that one car leaves may be within another's walk.
  while give_up_once(edit calendar, plan, reaches, edit cars) { has_changed = true }
  has_changed
}

fn can_give_up(plan: Plan, stay: Stay) -> Bool { stay.is_ride and stay.days.first > plan.today + 1 }

fn give_up_once(
  edit calendar: Calendar,
  plan: Plan,
  reaches: [Reach],
  edit cars: List<PlannedCar>,
) -> Bool {
  // Many rides have the same days, so this remembers the places that had no space for those.
  var full = Map<Span, Set<Text>>(), has_changed = false
  for at in 0..cars.size {
    for edit stay in cars[at].stays {
      if not can_give_up(plan, stay) { continue }
      edit tried = full.get_or_insert(stay.days, Set())
      for id in reaches[at].walks {
        if tried.has(id) { continue }
        space = calendar.first_free(plan, id, stay.days) else {
          tried.add(id)
          continue
        }

        calendar.remove(stay)
        stay = Stay { ..stay, space, is_ride: false }
        calendar.add(stay)
        has_changed = true
        break
      }
    }
  }

  has_changed
}

// The stays in each place, and the sections that can be driven to on each day.
type Calendar { stays: Map<Text, List<Stay>> = Map(), drivable: Map<Day, Map<Text, Int>> = Map() }

fn Calendar.new(plan: Plan, cars: [PlannedCar]) -> Calendar {
  var calendar = Calendar {}
  for car in cars {
    for stay in car.stays { calendar.add(stay) }
  }

  for day in plan.today..=plan.last_day() {
    calendar.drivable[day] = travel.drivable(plan.streets, closed_on(plan.works, day))
  }

  calendar
}

fn Calendar.add(edit self, stay: Stay) { @stays.get_or_insert(stay.space.place_id, []).push(stay) }

fn Calendar.remove(edit self, stay: Stay) {
  @stays.get_or_insert(stay.space.place_id, []).retain(other => other != stay)
}

fn Calendar.first_free(self, plan: Plan, place_id: Text, dates: Span) -> Space? {
  for day in dates.first..=dates.last {
    drivable = @drivable.get(day) else panic("a stay ends by the plan's last day")
    if not places.is_open(plan.streets, drivable, place_id, day) { return none }
  }

  var is_taken = List.filled(places.space_count(plan.streets, place_id), false)
  for stay in (@stays.get(place_id) else []) {
    if stay.days.overlaps(dates) { is_taken[stay.space.number - 1] = true }
  }

  Space { place_id, number: try is_taken.find(false) + 1 }
}
