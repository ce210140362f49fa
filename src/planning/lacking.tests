import random
import ../../share/days { march }
import ../../share/places { lend }
import ../../share/streets { streets_of }
import ./plan { car, stay, work }
import ./planner
import ./random_plans { random_plan }
import ./slow_model { left_over_on }

// That section alone is closed on the 10th, and those households have agreed to rides too.
fn closed_alone(plan: Plan, section_id: Text, agreeing: [Text]) -> Plan {
  var alone = Plan { ..plan.without_promises(), works: [work(section_id, 10, 10)] }
  for edit one in alone.cars {
    one.takes_rides = one.takes_rides or agreeing.has(one.household_id)
  }

  alone
}

// Returns how many sections have someone to ask. `count` says how many cars a plan leaves over.
fn check_against(plan: Plan, count: fn(Plan) -> Int) -> Int {
  everyone = plan.cars.map(it => it.household_id)
  lacks = if_each_closed(plan, march(10), plan.streets.sections.keys())
  for Lack { section_id, cars, with_rides, to_ask } in lacks {
    expect cars == count(closed_alone(plan, section_id, []))
    expect with_rides == count(closed_alone(plan, section_id, everyone))
    expect with_rides == count(closed_alone(plan, section_id, to_ask))
    expect to_ask.size <= cars - with_rides
    expect not plan.cars.any(it => it.takes_rides and to_ask.has(it.household_id))
  }

  lacks.count(it => not it.to_ask.is_empty())
}

test "the counts are those of the slow model, and it's enough for the households to ask to agree" {
  set_time_limit(2m)
  var asked = 0
  for seed in 0..800 {
    var rng = random.new(seed)
    var plan = random_plan(edit rng, true)
    for at in 0..plan.cars.size { plan.cars[at].household_id = "{at}" }
    plan.cars.push(plan.cars[0])
    asked += check_against(plan, alone => left_over_on(alone, march(10)))
  }

  expect asked >= 200
}

test "in a crowded neighborhood, the counts are the planner's" {
  set_time_limit(2m)
  var asked = 0
  for seed in 0..20 {
    var rng = random.new(seed), joins = ""
    for i in 1..30 { joins.add("{max(0, i - 1 - rng.below(3))}-{i} ") }
    var streets = streets_of(joins, List.filled_by(30, i => ("{i}", rng.below(6))))
    for i in 0..8 {
      lend(edit streets, "lot {i}", 1 + rng.below(12), "{rng.below(30)}", i < 4)
    }

    var plan = Plan { today: march(1), streets, works: [], cars: [] }
    for i in 0..40 {
      var one = car("{rng.below(30)}", rng.below(7))
      (one.household_id, one.takes_rides) = ("{i}", rng.below(4) == 0)
      plan.cars.append(List.filled(1 + rng.below(3), one))
    }

    asked += check_against(plan, alone => {
      _ = planner.park(alone) catch short { return short.left_over.size }
      0
    })
  }

  expect asked >= 50
}

test "other closures and promised spaces don't count" {
  cars = [car("oak", 1), car("ash", 2, [stay("elm", 1, 10, 10)])]
  streets = streets_of("gate-elm elm-oak gate-ash", [("elm", 1)])
  plan = Plan { today: march(10), streets, works: [work("ash", 10, 10)], cars }
  expect if_each_closed(plan, march(10), ["oak"])[0].cars == 0
}
