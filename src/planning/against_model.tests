// The planner's answers to random changes, each judged by the slow model.
import random
import ../../share/days { in_march, march }
import ../../share/lot { Lot }
import ../../share/parking { Space }
import ./plan { Plan, PlannedCar, work }
import ./planner { park, Shortage, Trial }
import ./random_plans { change_at_random, random_plan, random_section, try_changes }
import ./reservations
import ./safety
import ./slow_model {
  days_ahead, firm_spaces, first_short_day, left_over_on, open_on, size_of, spaces_on, usable,
  walkable,
}

// Closures are added one by one, so later ones meet the spaces that were promised for earlier ones.
test "a closure is refused just when there's no way to park, and a plan is safe" {
  set_time_limit(2m)
  var rng = random.new(each(0..500))
  var latest = random_plan(edit rng, each(false, true))
  steps = try_changes(edit latest, 4, (edit tried) => {
    first = 3 + rng.below(6)
    tried.works.push(work(random_section(edit rng, tried), first, first + rng.below(6)))
  })

  for step in steps {
    match step {
      :refused(tried, short) =>
        expect first_short_day(tried) == short.day and explains(tried, short)
      :parked(tried, plan) => {
        expect first_short_day(tried) is none
        expect safety.strands_nobody(plan) and moves_only_the_cut_off(plan)
        expect park(plan) == plan.cars and rides_are_the_last_resort(tried, plan)
      }
    }
  }
}

// The days pass, and anything may change, often while cars are in their spaces.
test "once work has begun, today's and tomorrow's spaces are kept, and nothing else is a reason to refuse" {
  set_time_limit(2m)
  has_lots = each(false, true)
  var refused_for_a_promise = 0, with_reservations = 0
  for seed in 0..300 {
    var rng = random.new(seed)
    var latest = random_plan(edit rng, has_lots)
    for step in try_changes(
      edit latest,
      16,
      (edit tried) => change_at_random(edit tried, edit rng),
    ) {
      match step {
        :refused(tried, short) => {
          expect first_short_day(tried) == short.day and explains(tried, short)
          if first_short_day(tried.without_promises()) is none { refused_for_a_promise += 1 }
        }
        :parked(tried, plan) => {
          expect first_short_day(tried) is none
          expect safety.strands_nobody(plan) and moves_only_the_cut_off(plan)
          expect keeps_firm_spaces(tried, plan.cars)
            and reservations.are_respected(plan, tried.cars)
          expect rides_are_the_last_resort(tried, plan)
          if plan.cars.any(it => not it.reserved.is_empty()) { with_reservations += 1 }
        }
      }
    }
  }

  // Otherwise these cases would say nothing about the spaces that can't be taken away.
  expect refused_for_a_promise >= 5 and with_reservations >= 100
}

// Draws that many changes as if it were that day of March, and then goes back to the 1st.
fn change_ahead(edit plan: Plan, day: Int, count: Int, edit rng: random.Rng) {
  plan.today = march(day)
  for _ in 0..count { change_at_random(edit plan, edit rng) }
  plan.today = march(1)
}

// Closures are far enough off for rides to be given up, and spaces come free as cars move away.
test "whatever changes, a ride is the last resort, and planning again changes nothing" {
  set_time_limit(2m)
  var given_up = 0
  for seed in 0..400 {
    var rng = random.new(seed)
    var latest = random_plan(edit rng, true)
    for edit one in latest.cars { (one.takes_rides, one.walk_limit) = (true, 1 + rng.below(2)) }
    for step in try_changes(edit latest, 16, (edit it) => change_ahead(edit it, 4, 1, edit rng)) {
      :parked(tried, plan) = step else continue
      expect safety.strands_nobody(plan) and rides_are_the_last_resort(tried, plan)
      expect park(plan) == plan.cars
      for at, one in plan.cars {
        given_up += one.stays.count(it => {
          not it.is_ride and tried.cars[at].stays.any(was => was.is_ride and was.days == it.days)
        })
      }
    }
  }

  expect given_up >= 30
}

// Lots come and go while closures run, so most of the room has to be made after the first day.
test "whatever changes, the cars that are placed make room for each other on every day" {
  set_time_limit(3m)
  var new_rides = 0
  for seed in 0..1000 {
    var rng = random.new(seed)
    var latest = random_plan(edit rng, true)
    for edit one in latest.cars {
      (one.takes_rides, one.walk_limit) = (rng.below(6) > 0, 1 + rng.below(2))
    }

    steps = try_changes(edit latest, 8, (edit tried) => {
      day = 1 + rng.below(5)
      change_ahead(edit tried, day, 3, edit rng)
    })

    for step in steps {
      :parked(tried, plan) = step else continue
      for day in days_ahead(plan) {
        for at in 0..plan.cars.size {
          if not is_new_ride(tried, plan, at, day) { continue }
          expect not could_be_spared(tried, plan, at, day)
          new_rides += 1
        }
      }

      expect safety.strands_nobody(plan) and park(plan) == plan.cars
    }
  }

  expect new_rides >= 1000
}

// Everyone takes rides, and the depot has room for all, so no car is ever needed to make way.
test "no car is moved from a space that it was given to spare another a ride" {
  set_time_limit(3m)
  for seed in 0..300 {
    var rng = random.new(seed)
    var latest = random_plan(edit rng, true)
    latest.streets.lots["depot"] = Lot {
      name: "depot",
      spaces: 5,
      lent: in_march(1, 30),
      beside: none,
      has_shuttle: true,
    }

    steps = try_changes(edit latest, 8, (edit tried) => {
      day = 1 + rng.below(5)
      change_ahead(edit tried, day, 3, edit rng)
      for edit one in tried.cars { one.takes_rides = true }
    })

    for step in steps {
      :parked(tried, plan) = step else panic("the depot has room for all")
      for day in days_ahead(plan) {
        for at, one in plan.cars {
          given = given_space(tried, tried.cars[at], day) else continue
          space = spaces_on(one, day).first() else continue
          expect space == given
            or spaces_on(one, day - 1).has(space)
            or not walkable(plan, one).has(given.place_id)
        }
      }
    }
  }
}

test "a trial keeps just the closures that the model has room for, even around promised spaces" {
  set_time_limit(2m)
  var rng = random.new(each(0..200))
  var plan = random_plan(edit rng, each(false, true))
  _ = try_changes(edit plan, 8, (edit tried) => change_at_random(edit tried, edit rng))
  var trial = Trial(plan)
  for _ in 0..4 {
    start = plan.today - march(0) + rng.below(4)
    closure = work(random_section(edit rng, plan), start, start + rng.below(4))
    plan.works.push(closure)
    has_room = first_short_day(plan) is none
    expect trial.add(closure) == has_room
    if not has_room { _ = plan.works.pop() }
  }
}

// ## What the model expects of an answer

// No other car is sent to such a space, and the car gets the first unless it can stay home.
fn keeps_firm_spaces(plan: Plan, parked: [PlannedCar]) -> Bool {
  for day in plan.today..plan.today + 2 {
    for at, promised in plan.cars {
      is_cut_off = not open_on(plan, day).has(promised.home)
      for rank, space in firm_spaces(plan, promised, day) {
        for other_at, other in parked {
          is_due = other_at == at and is_cut_off and rank == 0
          if spaces_on(other, day).has(space) != is_due { return false }
        }
      }
    }
  }

  true
}

// The count is right, and the places that are named are just those where a space would help.
fn explains(plan: Plan, short: Shortage) -> Bool {
  left_over = left_over_on(plan, short.day)
  ids = plan.streets.sections.keys() + plan.streets.lots.keys()
  short.left_over.size == left_over and ids.all(id => {
    // The space that's added is a new one, and doesn't bring back a promise that has lapsed.
    var roomier = copy plan
    for edit one in roomier.cars {
      firm = firm_spaces(plan, one, short.day)
      one.stays.retain(it => firm.has(it.space))
      one.reserved.retain(it => firm.has(it.space))
    }

    if edit roomier.streets.sections.get(id) is some(section) { section.spare_spaces += 1 }
    if edit roomier.streets.lots.get(id) is some(lot) { lot.spaces += 1 }
    short.full_places.has(id) == (left_over_on(roomier, short.day) < left_over)
  })
}

// The spaces within the car's walk that are open that day, and that no car has or may be in.
fn free_on_foot(before: Plan, after: Plan, one: PlannedCar, day: Int) -> List<Space> {
  taken = after.cars.flat_map(it => spaces_on(it, day))
    + before.cars.flat_map(it => firm_spaces(before, it, day))
  open_spaces(after, walkable(after, one), day).filter(space => not taken.has(space))
}

// No car is given a ride for a day that it didn't have one for, if it could walk to one that's
// free. Nor does it keep one that starts after tomorrow, if such a space is free throughout.
fn rides_are_the_last_resort(before: Plan, after: Plan) -> Bool {
  for at, one in after.cars {
    for trip in one.stays {
      if trip.is_ride == walkable(after, one).has(trip.space.place_id) { return false }
      if not trip.is_ride { continue }
      var always_free = free_on_foot(before, after, one, trip.days.first)
      for day in trip.days.first..=trip.days.last {
        free = free_on_foot(before, after, one, day)
        always_free.retain(space => free.has(space))
        had = spaces_on(before.cars[at], day) + firm_spaces(before, before.cars[at], day)
        is_new = had.all(space => walkable(after, one).has(space.place_id))
        if is_new and not free.is_empty() { return false }
      }

      if trip.days.first > after.today + 1 and not always_free.is_empty() { return false }
    }
  }

  true
}

fn open_spaces(plan: Plan, ids: [Text], day: Int) -> List<Space> {
  open = open_on(plan, day)
  ids.filter(id => open.has(id)).flat_map(place_id => {
    List.filled_by(size_of(plan, place_id), i => Space { place_id, number: i + 1 })
  })
}

// The space that the car had for that day, if it can still use it.
fn given_space(plan: Plan, one: PlannedCar, day: Int) -> Space? {
  copy try spaces_on(one, day).first_where(it => open_spaces(plan, usable(plan, one), day).has(it))
}

fn is_new_ride(before: Plan, after: Plan, at: Int, day: Int) -> Bool {
  was = before.cars[at]
  after.cars[at].stays.any(it => it.is_ride and it.days.has(day))
    and firm_spaces(before, was, day).is_empty()
    and (given_space(before, was, day) is not some(space)
      or walkable(before, was).has(space.place_id))
}

// Whether that car could walk, with no other car given a ride or moved from a space that it had.
fn could_be_spared(before: Plan, after: Plan, spared: Int, day: Int) -> Bool {
  firm = before.cars.flat_map(it => firm_spaces(before, it, day))
  var options = List<List<Space>>()
  for at, one in after.cars {
    space = spaces_on(one, day).first() else continue
    (on_foot, given) = (walkable(after, one), given_space(before, before.cars[at], day))
    is_walk = on_foot.has(space.place_id)
    if firm.has(space) or given == space {
      options.push([copy space])
    } else if is_walk
        and given is some(had)
        and on_foot.has(had.place_id)
        and spaces_on(one, day - 1).has(space)
        and not after.cars.any(it => spaces_on(it, day).has(had) and has_no_rides(after, it)) {
      // It only left its space to save a move, which it could still make.
      options.push([copy space, copy had])
    } else {
      ids = if is_walk or at == spared { on_foot } else { usable(after, one) }
      options.push(open_spaces(after, ids, day).filter(it => not firm.has(it)))
    }
  }

  can_each_have_one(options.sorted_by(it => it.size), [])
}

fn has_no_rides(plan: Plan, one: PlannedCar) -> Bool {
  usable(plan, one).all(id => walkable(plan, one).has(id))
}

fn can_each_have_one(options: [List<Space>], taken: List<Space>) -> Bool {
  first = options.first() else return true
  first.any(it => not taken.has(it) and can_each_have_one(options[1..], taken + [copy it]))
}

fn moves_only_the_cut_off(plan: Plan) -> Bool {
  days_ahead(plan).all(day => {
    open = open_on(plan, day)
    plan.cars.all(
      it => it.stays.count(one => one.days.has(day)) == if open.has(it.home) { 0 } else { 1 }
    )
  })
}
