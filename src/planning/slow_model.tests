// A slow, plain model of parking, which tries every way. It has to share no code with the planner
// or its checks, or one slip would change both.
import ../../share/parking { Space }
import ./plan { Plan, PlannedCar }

// Spreads from one section for a number of rounds.
fn flood(plan: Plan, start: Text, rounds: Int, closed: [Text]) -> List<Text> {
  var wet = [copy start].filter(id => not closed.has(id))
  for _ in 0..rounds {
    wet = plan.streets.sections.keys().filter(id => {
      joins = plan.streets.sections.get(id)?.joins else []
      not closed.has(id) and (wet.has(id) or joins.any(other => wet.has(other)))
    })
  }

  wet
}

pub fn open_on(plan: Plan, day: Int) -> List<Text> {
  closed = plan.works.filter(it => it.days.first <= day <= it.days.last).map(it => it.section_id)
  lent = plan.streets.lots.values().filter(lot => lot.lent.first <= day <= lot.lent.last)
  flood(plan, "0", 6, closed) + lent.map(lot => lot.name)
}

pub fn size_of(plan: Plan, id: Text) -> Int {
  if plan.streets.lots.get(id) is some(lot) { return lot.spaces }
  plan.streets.sections.get(id)?.spare_spaces else 0
}

pub fn walkable(plan: Plan, one: PlannedCar) -> List<Text> {
  if one.walk_limit == 0 { return [copy one.home] }
  a_step_short = flood(plan, one.home, one.walk_limit - 1, [])
  lots = plan.streets.lots.values().filter(lot => a_step_short.any(id => lot.beside == id))
  flood(plan, one.home, one.walk_limit, []) + lots.map(lot => lot.name)
}

pub fn usable(plan: Plan, one: PlannedCar) -> List<Text> {
  shuttled = plan.streets.lots.values().filter(lot => lot.has_shuttle and one.takes_rides)
  Set.of(walkable(plan, one) + shuttled.map(lot => lot.name)).keys()
}

// Tries every way to park the cars, and returns the fewest that have to be left over.
fn fewest_left_over(plan: Plan, open: [Text], cars: [PlannedCar], used: List<Text>) -> Int {
  first = cars.first() else return 0
  without_it = fewest_left_over(plan, open, cars[1..], used)
  if open.has(first.home) { return without_it }
  var fewest = without_it + 1
  for id in usable(plan, first) {
    if open.has(id) and used.count(other => other == id) < size_of(plan, id) {
      fewest = min(fewest, fewest_left_over(plan, open, cars[1..], used + [copy id]))
    }
  }

  fewest
}

pub fn spaces_on(one: PlannedCar, day: Int) -> List<Space> {
  one.stays.filter(it => it.days.first <= day <= it.days.last).map(it => it.space)
}

// The spaces that the car has or may be in for today or tomorrow, if it can still use them.
pub fn firm_spaces(plan: Plan, one: PlannedCar, day: Int) -> List<Space> {
  if day > plan.today + 1 { return [] }
  reserved = one.reserved.filter(it => it.day == day).map(it => it.space)
  Set.of(spaces_on(one, day) + reserved).keys().filter(space => {
    open_on(plan, day).has(space.place_id)
      and usable(plan, one).has(space.place_id)
      and space.number <= size_of(plan, space.place_id)
  })
}

pub fn left_over_on(plan: Plan, day: Int) -> Int {
  used = plan.cars.flat_map(it => firm_spaces(plan, it, day)).map(it => it.place_id)
  others = plan.cars.filter(it => firm_spaces(plan, it, day).is_empty())
  fewest_left_over(plan, open_on(plan, day), others, used)
}

// These are more than any closure here reaches.
pub fn days_ahead(plan: Plan) -> List<Int> { List.filled_by(15, i => plan.today + i) }

pub fn first_short_day(plan: Plan) -> Int? {
  days_ahead(plan).first_where(day => left_over_on(plan, day) > 0)
}
