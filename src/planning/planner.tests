import random
import ../../share/days { in_march, march }
import ../../share/lot { Lot }
import ../../share/places { lend }
import ../../share/streets { streets_of }
import ./overrun
import ./plan { car, ride, rider, stay, work }
import ./promises
import ./reservations
import ./safety

// The streets run in a line from the gate to Fir, with Ash as a dead end off the gate.
pub fn line(works: List<Work>, cars: List<PlannedCar>, today: Int = 1) -> Plan {
  spaces: [(Text, Int)] = [("gate", 1), ("elm", 1), ("fir", 9)]
  streets = streets_of("gate-elm elm-oak oak-fir gate-ash", spaces)
  Plan { today: march(today), streets, works, cars }
}

fn stays(plan: Plan) -> List<List<Stay>> { park(plan).map(parked => parked.stays) }

test "a car that's cut off gets the nearest space, and the others stay home" {
  plan = line([work("oak", 10, 12)], [car("fir", 9), car("elm", 9)])
  expect stays(plan) == [[stay("elm", 1, 10, 12)], []]
}

test "a good walker makes room for a neighbor, unless their car may already be there" {
  cars: List<PlannedCar> = [car("oak", 2, [stay("elm", 1, 10, 10)]), car("oak", 1)]
  works: List<Work> = [work("oak", 10, 10)]
  expect stays(line(works, cars, today: 8)) == [[stay("gate", 1, 10, 10)], [stay("elm", 1, 10, 10)]]
  expect park(line(works, cars, today: each(9, 10))) fails Shortage { .. }
}

test "a car that's no longer cut off may still be in tomorrow's space, so nobody else is sent there" {
  cars: List<PlannedCar> = [car("ash", 2, [stay("elm", 1, 10, 11)]), car("oak", 2)]
  works: List<Work> = [work("oak", 10, 11)]
  expect stays(line(works, cars, today: 8)) == [[], [stay("elm", 1, 10, 11)]]
  expect stays(line(works, cars, today: each(9, 10))) == [[], [stay("gate", 1, 10, 11)]]
}

// The car on Ash had the space on Elm for the 10th and 11th, and is called home on that day.
fn called_home(today: Int, is_evening: Bool) -> PlannedCar {
  cars: List<PlannedCar> = [car("ash", 2, [stay("elm", 1, 10, 11)])]
  park(Plan { ..line([], cars, today: today), is_evening })[0]
}

fn days_reserved(parked: PlannedCar) -> List<Int> { parked.reserved.map(it => it.day - march(0)) }

test "a space is reserved just for the days whose moves had begun" {
  expect days_reserved(called_home(8, true)).is_empty()
  expect days_reserved(called_home(9, false)).is_empty()
  expect days_reserved(called_home(9, true)) == [10]
    and days_reserved(called_home(10, false)) == [10]
  expect days_reserved(called_home(10, true)) == [10, 11]
  expect days_reserved(park(line([], [called_home(10, true)], today: 11))[0]) == [11]
}

test "a car that's cut off again goes back to its reserved space, even if a nearer one is free" {
  plan = line([work("ash", 10, 10)], [called_home(9, true)], today: 9)
  expect stays(plan) == [[stay("elm", 1, 10, 10)]]
}

test "a reserved space only goes to another car while its own can't walk to it" {
  works: List<Work> = [work("oak", 10, 10)]
  var limping = called_home(9, true)
  limping.walk_limit = 1
  taken = park(line(works, [copy limping, car("oak", 1)], today: 9))
  expect taken[0].reserved.is_empty() and taken[1].stays == [stay("elm", 1, 10, 10)]

  // If nobody has taken it by the time that the walk is put right, the car may still be there.
  var mended = park(line(works, [limping], today: 9))[0]
  mended.walk_limit = 2
  expect park(line(works, [mended, car("oak", 1)], today: 9)) fails Shortage { .. }
}

test "closures that fit apart can be short of spaces together" {
  cars: List<PlannedCar> = [car("oak", 2), car("oak", 2), car("ash", 1)]
  _ = park(line([work("oak", 10, 12), work("ash", 13, 14)], cars))
  expect park(line([work("oak", 10, 12), work("ash", 12, 14)], cars)) fails short
    and short.day == march(12)
    and short.left_over.size == 1
    and short.full_places.sorted() == ["elm", "gate"]
}

test "a car moves on when its space is cut off, and not once that closure is canceled" {
  plan = line([work("oak", 10, 14), work("elm", 12, 12)], [car("oak", 2)])
  expect stays(plan) == [[stay("elm", 1, 10, 11), stay("gate", 1, 12, 14)]]
  expect stays(line([work("oak", 10, 14)], park(plan))) == [[stay("elm", 1, 10, 14)]]
}

test "a promised space is kept, even if a nearer one is free" {
  promised = stay("gate", 1, 10, 12)
  expect stays(line([work("oak", 10, 12)], [car("oak", 2, [copy promised])])) == [[promised]]
}

test "with no lot, the entrance can only be closed if nobody has a car" {
  expect park(line([work("gate", 10, 10)], [])).is_empty()
  expect park(line([work("gate", 10, 10)], [car("fir", 9)])) fails short
    and short.full_places.is_empty()
}

test "a lot takes cars on just the days that it's lent, even with the entrance closed" {
  var plan = line([work("gate", 8, 20)], [car("elm", 2)])
  lend(edit plan.streets, "church", 1, beside: "gate")
  expect stays(plan) == [[stay("church", 1, 8, 20)]]
  expect park(Plan { ..plan, cars: [car("elm", 1)] }) fails Shortage { .. }
  day = each(7, 21)
  plan.works.push(work("gate", day, day))
  expect park(plan) fails short and short.day == march(day)
}

test "a car takes the nearest space, a street's on a tie, and then lots by name" {
  var plan = line([work("oak", 10, 10)], List.filled(5, car("oak", 2)))
  for (name, beside) in [("annex", "elm"), ("school", "oak"), ("church", "oak")] {
    lend(edit plan.streets, name, 1, beside: beside)
  }

  expect stays(plan).map(it => it[0].space.place_id) == ["elm", "church", "school", "gate", "annex"]
}

// ## Rides

// The same streets, with two lots that only have a shuttle. Each has two spaces.
fn with_shuttles(works: List<Work>, cars: List<PlannedCar>, today: Int = 1) -> Plan {
  var plan = line(works, cars, today: today)
  for name in ["school", "church"] { lend(edit plan.streets, name, 2) }
  plan
}

test "a car rides once nothing within its walk is free, and to lots in order of name" {
  plan = with_shuttles([work("oak", 10, 11)], List.filled(4, rider("oak", 1)))
  expect stays(plan).flat_map(it => it) == [
    stay("elm", 1, 10, 11), ride("church", 1, 10, 11), ride("church", 2, 10, 11),
    ride("school", 1, 10, 11),
  ]
}

test "riders don't fill a lot that a car from the same change can walk to" {
  var plan = with_shuttles([work("gate", 10, 10)], [rider("fir", 0), rider("gate", 1)])
  lend(edit plan.streets, "church", 1, beside: "gate")
  expect stays(plan) == [[ride("school", 1, 10, 10)], [stay("church", 1, 10, 10)]]
}

test "to spare a ride, a neighbor makes room, unless it has been given its space already" {
  works: List<Work> = [work("ash", 10, 10), work("oak", 10, 10)]
  var plan = with_shuttles(works, [car("ash", 2), rider("fir", 2)])
  plan.streets.sections["ash"].joins.push("elm")
  plan.streets.sections["elm"].joins.push("ash")
  plan.streets.sections["ash"].joins.reverse()
  expect stays(plan) == [[stay("gate", 1, 10, 10)], [stay("elm", 1, 10, 10)]]
  plan.cars[0].stays = [stay("elm", 1, 10, 10)]
  expect stays(plan) == [[stay("elm", 1, 10, 10)], [ride("church", 1, 10, 10)]]
}

test "to fit a car in, a neighbor is moved within its walk before another is given a ride" {
  cars: List<PlannedCar> = [
    rider("oak", 1, [stay("elm", 1, 10, 10)]),
    car("oak", 2, [stay("elm", 2, 10, 10)]),
    car("oak", 1),
  ]
  var plan = with_shuttles([work("oak", 10, 10)], cars)
  plan.streets.sections["elm"].spare_spaces = 2
  expect stays(plan).flat_map(it => it)
    == [stay("elm", 1, 10, 10), stay("gate", 1, 10, 10), stay("elm", 2, 10, 10)]
}

test "a ride doesn't go on once a space within the walk is free, even to save a move" {
  plan = with_shuttles([work("oak", 10, 12), work("fir", 13, 14)], [rider("fir", 1)])
  var roomy = copy plan
  roomy.streets.sections["oak"].spare_spaces = 1
  expect stays(plan) == [[ride("church", 1, 10, 14)]]
  expect stays(roomy) == [[ride("church", 1, 10, 12), stay("oak", 1, 13, 14)]]
  expect stays(Plan { ..roomy, cars: park(roomy) }) == stays(roomy)
}

test "a change puts off a car's move, even to a ride, if it can stay longer where it is" {
  (walk_limit, later) = each((1, ride("church", 1, 12, 16)), (2, stay("elm", 1, 12, 16)))
  cars: List<PlannedCar> = [rider("fir", walk_limit, [stay("oak", 1, 10, 11), copy later])]
  var plan = with_shuttles([work("fir", 10, 16), work("oak", 13, 16)], cars)
  plan.streets.sections["oak"].spare_spaces = 1
  expect stays(plan) == [[stay("oak", 1, 10, 12), Stay { ..later, days: in_march(13, 16) }]]
}

test "a neighbor gives up saving a move to spare a ride, but isn't sent anywhere new" {
  cars: List<PlannedCar> = [
    car("ash", 2, [stay("elm", 1, 10, 10), stay("gate", 1, 11, 11)]),
    rider("oak", 1),
  ]
  var plan = with_shuttles([work("ash", 10, 11), work("oak", 11, 11)], cars)
  expect stays(plan) == [copy cars[0].stays, [stay("elm", 1, 11, 11)]]

  // A third car takes the gate's space, and the neighbor could walk to the annex. It only goes
  // there if it would have had to leave its space anyway.
  takes_rides = each(true, false)
  plan.cars.push(PlannedCar { ..car("ash", 1), takes_rides })
  plan.cars[0].walk_limit = 3
  lend(edit plan.streets, "annex", 1, beside: "elm", has_shuttle: false)
  expect stays(plan)[..2].map(it => it.last()?.space.place_id else "")
    == if takes_rides { ["elm", "church"] } else { ["annex", "elm"] }
}

test "a rider moves to another lot, so that a car that's placed with it can walk" {
  cars: List<PlannedCar> = [rider("oak", 0), rider("ash", 1)]
  var plan = with_shuttles([work("oak", 10, 11), work("ash", 11, 11)], cars)
  plan.streets.sections["gate"].spare_spaces = 0
  lend(edit plan.streets, "church", 1, beside: "ash")
  expect stays(plan)
    == [[ride("church", 1, 10, 10), ride("school", 1, 11, 11)], [stay("church", 1, 11, 11)]]
}

test "a space that's freed by giving up a ride spares a new one, even for part of its stay" {
  cars: List<PlannedCar> = [
    rider("oak", 1, [ride("church", 1, 10, 10)]),
    rider("ash", 1),
    car("ash", 1, [stay("gate", 1, 10, 11)]),
    rider("elm", 0, [ride("church", 1, 11, 11)]),
  ]
  var plan = with_shuttles([work("oak", 10, 10), work("ash", 10, 11), work("elm", 11, 11)], cars)
  plan.streets.sections["fir"].joins.push("gate")
  plan.streets.sections["gate"].joins.push("fir")
  lend(edit plan.streets, "church", 1, beside: "ash")
  expect stays(plan)[..2]
    == [[stay("elm", 1, 10, 10)], [stay("church", 1, 10, 10), ride("school", 1, 11, 11)]]
}

test "a ride is given up for a space that's free for the whole stay, unless it starts by tomorrow" {
  (works, cars): (List<Work>, List<PlannedCar>) =
    ([work("oak", 10, 14)], [rider("oak", 1, [ride("church", 2, 10, 14)])])
  expect stays(with_shuttles(works, cars, today: 8)) == [[stay("elm", 1, 10, 14)]]
  expect stays(with_shuttles(works, cars, today: each(9, 10))) == [[ride("church", 2, 10, 14)]]

  // On one of the days, that space is cut off or is a neighbor's.
  blocked = with_shuttles(
    works + [work(each("elm", "ash"), 12, 12)],
    cars + [car("ash", 2, [stay("elm", 1, 12, 12)])],
  )
  expect stays(blocked)[0] == [ride("church", 2, 10, 14)]
}

test "a space that one rider leaves can spare another its ride" {
  cars: List<PlannedCar> = [
    rider("fir", 1, [ride("church", 1, 10, 10)]),
    rider("oak", 1, [ride("school", 1, 10, 10)]),
  ]
  var plan = with_shuttles([work("oak", 10, 10)], cars)
  lend(edit plan.streets, "school", 1, beside: "fir")
  expect stays(plan) == [[stay("school", 1, 10, 10)], [stay("elm", 1, 10, 10)]]
}

// ## Against a slow, plain model

// Six sections, named "0" to "5". Each joins an earlier one, and one more join may make a loop.
// Spaces are scarce, so that cars often have to make room for each other.
pub fn random_plan(edit rng: random.Rng, has_lots: Bool) -> Plan {
  var joins = ""
  for i in 1..6 { joins.add("{rng.below(i)}-{i} ") }
  joins.add("{rng.below(6)}-{rng.below(6)}")
  spaces = List.filled_by(6, i => ("{i}", rng.below(3)))
  cars = List.filled_by(5, _ => car("{1 + rng.below(5)}", 1 + rng.below(3)))
  var plan = Plan { today: march(1), streets: streets_of(joins, spaces), works: [], cars }
  if has_lots {
    for name in lot_names { plan.streets.lots[name] = random_lot(edit rng, name) }
    for edit one in plan.cars {
      (one.takes_rides, one.walk_limit) = (rng.below(3) > 0, rng.below(4))
    }
  }

  plan
}

const lot_names: List<Text> = ["church", "school"]

fn random_lot(edit rng: random.Rng, name: Text) -> Lot {
  (first, beside) = (1 + rng.below(5), if rng.below(3) > 0 { some("{rng.below(6)}") } else { none })
  has_shuttle = beside is none or rng.below(3) > 0
  Lot {
    name,
    spaces: 1 + rng.below(2),
    lent: in_march(first, first + rng.below(12)),
    beside,
    has_shuttle,
  }
}

// It's only worth closing the entrance if there are lots.
fn random_section(edit rng: random.Rng, plan: Plan) -> Text {
  if plan.streets.lots.is_empty() { "{1 + rng.below(5)}" } else { "{rng.below(6)}" }
}

// Spreads from one section for a number of rounds. This shares no code with travel.stet.
fn flood(plan: Plan, start: Text, rounds: Int, closed: [Text]) -> List<Text> {
  var wet = [copy start].filter(id => not closed.has(id))
  for _ in 0..rounds {
    wet = plan.streets.sections.keys().filter(id => {
      joins = plan.streets.sections.get(id)?.joins else []
      not closed.has(id) and (wet.has(id) or joins.any(other => wet.has(other)))
    })
  }

  wet
}

pub fn open_on(plan: Plan, day: Int) -> List<Text> {
  closed = plan.works.filter(it => it.days.first <= day <= it.days.last).map(it => it.section_id)
  lent = plan.streets.lots.values().filter(lot => lot.lent.first <= day <= lot.lent.last)
  flood(plan, "0", 6, closed) + lent.map(lot => lot.name)
}

fn size_of(plan: Plan, id: Text) -> Int {
  if plan.streets.lots.get(id) is some(lot) { return lot.spaces }
  plan.streets.sections.get(id)?.spare_spaces else 0
}

fn walkable(plan: Plan, one: PlannedCar) -> List<Text> {
  if one.walk_limit == 0 { return [copy one.home] }
  a_step_short = flood(plan, one.home, one.walk_limit - 1, [])
  lots = plan.streets.lots.values().filter(lot => a_step_short.any(id => lot.beside == id))
  flood(plan, one.home, one.walk_limit, []) + lots.map(lot => lot.name)
}

fn usable(plan: Plan, one: PlannedCar) -> List<Text> {
  shuttled = plan.streets.lots.values().filter(lot => lot.has_shuttle and one.takes_rides)
  Set.of(walkable(plan, one) + shuttled.map(lot => lot.name)).keys()
}

// Tries every way to park the cars, and returns the fewest that have to be left over.
fn fewest_left_over(plan: Plan, open: [Text], cars: [PlannedCar], used: List<Text>) -> Int {
  first = cars.first() else return 0
  without_it = fewest_left_over(plan, open, cars[1..], used)
  if open.has(first.home) { return without_it }
  var fewest = without_it + 1
  for id in usable(plan, first) {
    if open.has(id) and used.count(other => other == id) < size_of(plan, id) {
      fewest = min(fewest, fewest_left_over(plan, open, cars[1..], used + [copy id]))
    }
  }

  fewest
}

fn spaces_on(one: PlannedCar, day: Int) -> List<Space> {
  one.stays.filter(it => it.days.first <= day <= it.days.last).map(it => it.space)
}

// The spaces that the car has or may be in for today or tomorrow, if it can still use them.
pub fn firm_spaces(plan: Plan, one: PlannedCar, day: Int) -> List<Space> {
  if day > plan.today + 1 { return [] }
  reserved = one.reserved.filter(it => it.day == day).map(it => it.space)
  Set.of(spaces_on(one, day) + reserved).keys().filter(space => {
    open_on(plan, day).has(space.place_id)
      and usable(plan, one).has(space.place_id)
      and space.number <= size_of(plan, space.place_id)
  })
}

pub fn left_over_on(plan: Plan, day: Int) -> Int {
  used = plan.cars.flat_map(it => firm_spaces(plan, it, day)).map(it => it.place_id)
  others = plan.cars.filter(it => firm_spaces(plan, it, day).is_empty())
  fewest_left_over(plan, open_on(plan, day), others, used)
}

// These are more than any closure here reaches.
fn days_ahead(plan: Plan) -> List<Int> { List.filled_by(15, i => plan.today + i) }

pub fn first_short_day(plan: Plan) -> Int? {
  days_ahead(plan).first_where(day => left_over_on(plan, day) > 0)
}

// Closures are added one by one, so later ones meet the spaces that were promised for earlier ones.
test "a closure is refused just when there's no way to park, and a plan is safe" {
  set_time_limit(2m)
  var rng = random.new(each(0..500))
  var plan = random_plan(edit rng, each(false, true))
  for _ in 0..4 {
    start = 3 + rng.below(6)
    var tried = copy plan
    tried.works.push(work(random_section(edit rng, plan), start, start + rng.below(6)))
    if first_short_day(tried) is some(day) {
      expect park(tried) fails short and short.day == day and explains(tried, short)
    } else {
      plan = Plan { ..tried, cars: park(tried) }
      expect safety.strands_nobody(plan) and moves_only_the_cut_off(plan)
      expect park(plan) == plan.cars and rides_are_the_last_resort(tried, plan)
    }
  }
}

// The days pass, and anything may change, often while cars are in their spaces.
test "once work has begun, today's and tomorrow's spaces are kept, and nothing else is a reason to refuse" {
  set_time_limit(2m)
  has_lots = each(false, true)
  var refused_for_a_promise = 0, with_reservations = 0
  for seed in 0..300 {
    var rng = random.new(seed)
    var plan = random_plan(edit rng, has_lots)
    for _ in 0..16 {
      var tried = copy plan
      change_at_random(edit tried, edit rng)
      if first_short_day(tried) is some(day) {
        expect park(tried) fails short and short.day == day and explains(tried, short)
        if first_short_day(Plan { ..tried.afresh(), works: tried.works }) is none {
          refused_for_a_promise += 1
        }
      } else {
        plan = Plan { ..tried, cars: park(tried) }
        expect safety.strands_nobody(plan) and moves_only_the_cut_off(plan)
        expect keeps_firm_spaces(tried, plan.cars) and reservations.are_respected(plan, tried.cars)
        expect rides_are_the_last_resort(tried, plan)
        if plan.cars.any(it => not it.reserved.is_empty()) { with_reservations += 1 }
      }
    }
  }

  // Otherwise these cases would say nothing about the spaces that can't be taken away.
  expect refused_for_a_promise >= 5 and with_reservations >= 100
}

// Closures are far enough off for rides to be given up, and spaces come free as cars move away.
test "whatever changes, a ride is the last resort, and planning again changes nothing" {
  set_time_limit(2m)
  var given_up = 0
  for seed in 0..400 {
    var rng = random.new(seed)
    var plan = random_plan(edit rng, true)
    for edit one in plan.cars { (one.takes_rides, one.walk_limit) = (true, 1 + rng.below(2)) }
    for _ in 0..16 {
      var tried = Plan { ..plan, today: march(4) }
      change_at_random(edit tried, edit rng)
      tried.today = march(1)
      plan = Plan { ..tried, cars: park(tried) catch _ { continue } }
      expect safety.strands_nobody(plan) and rides_are_the_last_resort(tried, plan)
      expect park(plan) == plan.cars
      for at, one in plan.cars {
        given_up += one.stays.count(it => {
          not it.is_ride and tried.cars[at].stays.any(was => was.is_ride and was.days == it.days)
        })
      }
    }
  }

  expect given_up >= 30
}

// Lots come and go while closures run, so most of the room has to be made after the first day.
test "whatever changes, the cars that are placed make room for each other on every day" {
  set_time_limit(3m)
  var new_rides = 0
  for seed in 0..1000 {
    var rng = random.new(seed)
    var plan = random_plan(edit rng, true)
    for edit one in plan.cars {
      (one.takes_rides, one.walk_limit) = (rng.below(6) > 0, 1 + rng.below(2))
    }

    for _ in 0..8 {
      var tried = Plan { ..plan, today: march(1 + rng.below(5)) }
      for _ in 0..3 { change_at_random(edit tried, edit rng) }
      tried.today = march(1)
      plan = Plan { ..tried, cars: park(tried) catch _ { continue } }
      for day in days_ahead(plan) {
        for at in 0..plan.cars.size {
          if not is_new_ride(tried, plan, at, day) { continue }
          expect not could_be_spared(tried, plan, at, day)
          new_rides += 1
        }
      }

      expect safety.strands_nobody(plan) and park(plan) == plan.cars
    }
  }

  expect new_rides >= 1000
}

// Everyone takes rides, and the depot has room for all, so no car is ever needed to make way.
test "no car is moved from a space that it was given to spare another a ride" {
  set_time_limit(3m)
  for seed in 0..300 {
    var rng = random.new(seed)
    var plan = random_plan(edit rng, true)
    plan.streets.lots["depot"] = Lot {
      name: "depot",
      spaces: 5,
      lent: in_march(1, 30),
      beside: none,
      has_shuttle: true,
    }

    for _ in 0..8 {
      var tried = Plan { ..plan, today: march(1 + rng.below(5)) }
      for _ in 0..3 { change_at_random(edit tried, edit rng) }
      for edit one in tried.cars { one.takes_rides = true }
      tried.today = march(1)
      plan = Plan { ..tried, cars: park(tried) }
      for day in days_ahead(plan) {
        for at, one in plan.cars {
          given = given_space(tried, tried.cars[at], day) else continue
          space = spaces_on(one, day).first() else continue
          expect space == given
            or spaces_on(one, day - 1).has(space)
            or not walkable(plan, one).has(given.place_id)
        }
      }
    }
  }
}

test "a trial keeps just the closures that the model has room for, even around promised spaces" {
  set_time_limit(2m)
  var rng = random.new(each(0..200))
  var plan = random_plan(edit rng, each(false, true))
  for _ in 0..8 {
    var tried = copy plan
    change_at_random(edit tried, edit rng)
    plan = Plan { ..tried, cars: park(tried) catch _ { continue } }
  }

  var trial = Trial(plan)
  for _ in 0..4 {
    start = plan.today - march(0) + rng.below(4)
    closure = work(random_section(edit rng, plan), start, start + rng.below(4))
    plan.works.push(closure)
    has_room = first_short_day(plan) is none
    expect trial.add(closure) == has_room
    if not has_room { _ = plan.works.pop() }
  }
}

pub fn change_at_random(edit plan: Plan, edit rng: random.Rng) {
  (section, at) = (random_section(edit rng, plan), rng.below(plan.cars.size))
  first = plan.today + rng.below(3)
  closure = Work { section_id: section, days: Span { first, last: first + rng.below(5) } }
  if rng.below(4) == 0 { plan.is_evening = true }
  match rng.below(if plan.streets.lots.is_empty() { 9 } else { 12 }) {
    0 => (plan.today, plan.is_evening) = (plan.today + 1, false)
    1 => plan.cars[at].walk_limit = rng.below(4)
    2 => plan.cars[at].home = section
    3 | 4 => plan.cars[at] = car(section, 1 + rng.below(2))
    5 => if edit plan.streets.sections.get(section) is some(it) { it.spare_spaces = rng.below(3) }
    6 if not plan.works.is_empty() => plan.works[0] = closure
    9 | 10 => plan.streets.lots[lot_names[at % 2]] = random_lot(edit rng, lot_names[at % 2])
    11 => plan.cars[at].takes_rides = not plan.cars[at].takes_rides
    else => plan.works.push(closure)
  }
}

// No other car is sent to such a space, and the car gets the first unless it can stay home.
fn keeps_firm_spaces(plan: Plan, parked: [PlannedCar]) -> Bool {
  for day in plan.today..plan.today + 2 {
    for at, promised in plan.cars {
      is_cut_off = not open_on(plan, day).has(promised.home)
      for rank, space in firm_spaces(plan, promised, day) {
        for other_at, other in parked {
          is_due = other_at == at and is_cut_off and rank == 0
          if spaces_on(other, day).has(space) != is_due { return false }
        }
      }
    }
  }

  true
}

// The count is right, and the places that are named are just those where a space would help.
fn explains(plan: Plan, short: Shortage) -> Bool {
  left_over = left_over_on(plan, short.day)
  ids = plan.streets.sections.keys() + plan.streets.lots.keys()
  short.left_over.size == left_over and ids.all(id => {
    // The space that's added is a new one, and doesn't bring back a promise that has lapsed.
    var roomier = copy plan
    for edit one in roomier.cars {
      firm = firm_spaces(plan, one, short.day)
      one.stays.retain(it => firm.has(it.space))
      one.reserved.retain(it => firm.has(it.space))
    }

    if edit roomier.streets.sections.get(id) is some(section) { section.spare_spaces += 1 }
    if edit roomier.streets.lots.get(id) is some(lot) { lot.spaces += 1 }
    short.full_places.has(id) == (left_over_on(roomier, short.day) < left_over)
  })
}

// The spaces within the car's walk that are open that day, and that no car has or may be in.
fn free_on_foot(before: Plan, after: Plan, one: PlannedCar, day: Int) -> List<Space> {
  taken = after.cars.flat_map(it => spaces_on(it, day))
    + before.cars.flat_map(it => firm_spaces(before, it, day))
  open_spaces(after, walkable(after, one), day).filter(space => not taken.has(space))
}

// No car is given a ride for a day that it didn't have one for, if it could walk to one that's
// free. Nor does it keep one that starts after tomorrow, if such a space is free throughout.
fn rides_are_the_last_resort(before: Plan, after: Plan) -> Bool {
  for at, one in after.cars {
    for trip in one.stays {
      if trip.is_ride == walkable(after, one).has(trip.space.place_id) { return false }
      if not trip.is_ride { continue }
      var always_free = free_on_foot(before, after, one, trip.days.first)
      for day in trip.days.first..=trip.days.last {
        free = free_on_foot(before, after, one, day)
        always_free.retain(space => free.has(space))
        had = spaces_on(before.cars[at], day) + firm_spaces(before, before.cars[at], day)
        is_new = had.all(space => walkable(after, one).has(space.place_id))
        if is_new and not free.is_empty() { return false }
      }

      if trip.days.first > after.today + 1 and not always_free.is_empty() { return false }
    }
  }

  true
}

fn open_spaces(plan: Plan, ids: [Text], day: Int) -> List<Space> {
  open = open_on(plan, day)
  ids.filter(id => open.has(id)).flat_map(place_id => {
    List.filled_by(size_of(plan, place_id), i => Space { place_id, number: i + 1 })
  })
}

// The space that the car had for that day, if it can still use it.
fn given_space(plan: Plan, one: PlannedCar, day: Int) -> Space? {
  copy try spaces_on(one, day).first_where(it => open_spaces(plan, usable(plan, one), day).has(it))
}

fn is_new_ride(before: Plan, after: Plan, at: Int, day: Int) -> Bool {
  was = before.cars[at]
  after.cars[at].stays.any(it => it.is_ride and it.days.has(day))
    and firm_spaces(before, was, day).is_empty()
    and (given_space(before, was, day) is not some(space)
      or walkable(before, was).has(space.place_id))
}

// Whether that car could walk, with no other car given a ride or moved from a space that it had.
fn could_be_spared(before: Plan, after: Plan, spared: Int, day: Int) -> Bool {
  firm = before.cars.flat_map(it => firm_spaces(before, it, day))
  var options = List<List<Space>>()
  for at, one in after.cars {
    space = spaces_on(one, day).first() else continue
    (on_foot, given) = (walkable(after, one), given_space(before, before.cars[at], day))
    is_walk = on_foot.has(space.place_id)
    if firm.has(space) or given == space {
      options.push([copy space])
    } else if is_walk
        and given is some(had)
        and on_foot.has(had.place_id)
        and spaces_on(one, day - 1).has(space)
        and not after.cars.any(it => spaces_on(it, day).has(had) and has_no_rides(after, it)) {
      // It only left its space to save a move, which it could still make.
      options.push([copy space, copy had])
    } else {
      ids = if is_walk or at == spared { on_foot } else { usable(after, one) }
      options.push(open_spaces(after, ids, day).filter(it => not firm.has(it)))
    }
  }

  can_each_have_one(options.sorted_by(it => it.size), [])
}

fn has_no_rides(plan: Plan, one: PlannedCar) -> Bool {
  usable(plan, one).all(id => walkable(plan, one).has(id))
}

fn can_each_have_one(options: [List<Space>], taken: List<Space>) -> Bool {
  first = options.first() else return true
  first.any(it => not taken.has(it) and can_each_have_one(options[1..], taken + [copy it]))
}

fn moves_only_the_cut_off(plan: Plan) -> Bool {
  days_ahead(plan).all(day => {
    open = open_on(plan, day)
    plan.cars.all(
      it => it.stays.count(one => one.days.has(day)) == if open.has(it.home) { 0 } else { 1 }
    )
  })
}

// ## Too large for the model

// A plan that's made has to pass the proved checks, and the planner panics if it can't back up a
// refusal with room.is_short. So every answer here is known to be right.
test "in a crowded neighborhood of 30 sections, every plan and every refusal passes its check" {
  set_time_limit(2m)
  var made = 0, refused = 0
  for seed in 0..20 {
    var rng = random.new(seed), joins = ""
    for i in 1..30 { joins.add("{max(0, i - 1 - rng.below(4))}-{i} ") }
    for _ in 0..8 { joins.add("{rng.below(30)}-{rng.below(30)} ") }
    streets = streets_of(joins, List.filled_by(30, i => ("{i}", rng.below(4))))
    cars = List.filled_by(60, _ => car("{1 + rng.below(29)}", 1 + rng.below(4)))
    var plan = Plan { today: march(1), streets, works: [], cars }
    for _ in 0..40 {
      plan.today += rng.below(5) / 4
      var tried = copy plan
      first = plan.today + rng.below(3)
      dates = Span { first, last: first + rng.below(5) }
      tried.works.push(Work { section_id: "{1 + rng.below(29)}", days: dates })
      parked = park(tried) catch _ {
        refused += 1
        continue
      }

      made += 1
      plan = Plan { ..tried, cars: parked }
      expect safety.strands_nobody(plan)
      expect promises.are_kept(plan, tried.cars.map(it => it.stays))
    }
  }

  expect made >= 200 and refused >= 200
}

// ## At full size

// Twenty dead ends of ten sections each leave the gate, with ten cars on every section. One section
// after another is closed for three days, so that two closures overlap for most of a year.
test "2,000 cars on 200 sections are parked through a year of closures" {
  set_time_limit(5m)
  var joins = "", spaces = List<(Text, Int)>(), cars = List<PlannedCar>(), works = List<Work>()
  for i in 0..200 {
    joins.add(if i % 10 == 0 { "gate-{i} " } else { "{i - 1}-{i} " })
    spaces.push(("{i}", 8))
    cars.append(List.filled_by(10, _ => car("{i}", 15 + i % 5)))
    works.push(work("{i * 37 % 200}", 3 + i * 7 / 4, 5 + i * 7 / 4))
  }

  plan = Plan { today: march(1), streets: streets_of(joins, spaces), works, cars }
  expect safety.strands_nobody(Plan { ..plan, cars: park(plan) })
}

test "when 2,000 cars are called home in the evening, each one's space is reserved" {
  set_time_limit(5m)
  var joins = "gate-lane ", spaces = List<(Text, Int)>()
  for i in 0..99 {
    joins.add("gate-lot{i} lane-home{i} ")
    spaces.push(("lot{i}", 21))
  }

  cars = List.filled_by(2000, i => car("home{i % 99}", 3))
  var plan = Plan {
    today: march(3),
    is_evening: true,
    streets: streets_of(joins, spaces),
    works: [work("lane", 3, 5)],
    cars,
  }

  parked = park(plan)
  (plan.works, plan.cars) = ([], copy parked)
  plan.cars = park(plan)
  expect plan.cars.all(it => it.stays.is_empty() and days_reserved(it) == [3, 4])
  expect reservations.are_respected(plan, parked)
  expect overrun.traps_a_car(plan, [work("lane", 3, 5)])
  expect park(Plan { ..plan, works: [work("lane", 3, 5)] }).map(it => it.stays)
    == parked.map(it => it.stays)
}
