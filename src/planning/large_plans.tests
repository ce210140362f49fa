// Neighborhoods that are too large for the slow model, so the proved checks judge the answers.
import random
import ../../share/closure { Work }
import ../../share/days { march, Span }
import ../../share/streets { streets_of }
import ./overrun
import ./plan { car, Plan, PlannedCar, work }
import ./planner { days_reserved, park }
import ./promises
import ./random_plans { try_change }
import ./reservations
import ./safety

// A plan that's made has to pass the proved checks, and the planner panics if it can't back up a
// refusal with room.is_short. So every answer here is known to be right.
test "in a crowded neighborhood of 30 sections, every plan and every refusal passes its check" {
  set_time_limit(2m)
  var made = 0, refused = 0
  for seed in 0..20 {
    var rng = random.new(seed), joins = ""
    for i in 1..30 { joins.add("{max(0, i - 1 - rng.below(4))}-{i} ") }
    for _ in 0..8 { joins.add("{rng.below(30)}-{rng.below(30)} ") }
    streets = streets_of(joins, List.filled_by(30, i => ("{i}", rng.below(4))))
    cars = List.filled_by(60, _ => car("{1 + rng.below(29)}", 1 + rng.below(4)))
    var plan = Plan { today: march(1), streets, works: [], cars }
    for _ in 0..40 {
      plan.today += rng.below(5) / 4
      first = plan.today + rng.below(3)
      dates = Span { first, last: first + rng.below(5) }
      closure = Work { section_id: "{1 + rng.below(29)}", days: dates }
      :parked(tried, _) = try_change(edit plan, (edit it) => it.works.push(closure)) else {
        refused += 1
        continue
      }

      made += 1
      expect safety.strands_nobody(plan)
      expect promises.are_kept(plan, tried.cars.map(it => it.stays))
    }
  }

  expect made >= 200 and refused >= 200
}

// Twenty dead ends of ten sections each leave the gate, with ten cars on every section. One section
// after another is closed for three days, so that two closures overlap for most of a year.
test "2,000 cars on 200 sections are parked through a year of closures" {
  set_time_limit(5m)
  var joins = "", spaces = List<(Text, Int)>(), cars = List<PlannedCar>(), works = List<Work>()
  for i in 0..200 {
    joins.add(if i % 10 == 0 { "gate-{i} " } else { "{i - 1}-{i} " })
    spaces.push(("{i}", 8))
    cars.append(List.filled_by(10, _ => car("{i}", 15 + i % 5)))
    works.push(work("{i * 37 % 200}", 3 + i * 7 / 4, 5 + i * 7 / 4))
  }

  plan = Plan { today: march(1), streets: streets_of(joins, spaces), works, cars }
  expect safety.strands_nobody(Plan { ..plan, cars: park(plan) })
}

test "when 2,000 cars are called home in the evening, each one's space is reserved" {
  set_time_limit(5m)
  var joins = "gate-lane ", spaces = List<(Text, Int)>()
  for i in 0..99 {
    joins.add("gate-lot{i} lane-home{i} ")
    spaces.push(("lot{i}", 21))
  }

  cars = List.filled_by(2000, i => car("home{i % 99}", 3))
  var plan = Plan {
    today: march(3),
    is_evening: true,
    streets: streets_of(joins, spaces),
    works: [work("lane", 3, 5)],
    cars,
  }

  parked = park(plan)
  (plan.works, plan.cars) = ([], copy parked)
  plan.cars = park(plan)
  expect plan.cars.all(it => it.stays.is_empty() and days_reserved(it) == [3, 4])
  expect reservations.are_respected(plan, parked)
  expect overrun.traps_a_car(plan, [work("lane", 3, 5)])
  expect park(Plan { ..plan, works: [work("lane", 3, 5)] }).map(it => it.stays)
    == parked.map(it => it.stays)
}
