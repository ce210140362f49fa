import ../../share/closure { Work }
import ../../share/days { march }
import ../../share/parking { Space }
import ../../share/places { lend }
import ./overrun
import ./plan { car, line, ride, rider, stay, work }
import ./random_plans { plans_to_delay }
import ./slow_model { first_short_day, firm_spaces, open_on }

// The closures get their new days, by the rule in NOTES.md. One that ended at 6 pm has finished.
pub fn rained_on(plan: Plan, count: Int) -> Plan {
  works = plan.works.map(one => {
    Span { first, last } = one.days
    if last < plan.today + Int(plan.is_evening) { return copy one }
    Work {
      ..one,
      days: Span { first: first + if first > plan.today { count } else { 0 }, last: last + count },
    }
  })

  Plan { ..plan, works }
}

fn stays_after(plan: Plan, count: Int) -> List<List<Stay>> {
  park(rained_on(plan, count), count).map(parked => parked.stays)
}

test "a car stays where it is for the extra days, and then makes the same moves" {
  stays: List<Stay> = [stay("elm", 1, 8, 11), stay("gate", 1, 12, 14)]
  plan = line([work("oak", 8, 14), work("elm", 12, 12)], [car("oak", 2, stays)], today: 10)
  expect stays_after(plan, 3) == [[stay("elm", 1, 10, 14), stay("gate", 1, 15, 17)]]
}

test "a ride slides too, even onto days when a lot within the walk is lent" {
  var plan = line([work("gate", 3, 4)], [rider("gate", 1, [ride("bus", 1, 3, 4)])])
  lend(edit plan.streets, "bus", 1)
  lend(edit plan.streets, "church", 1, beside: "gate")
  plan.streets.lots["bus"].lent = Span { first: march(1), last: march(20) }
  expect stays_after(plan, 7) == [[ride("bus", 1, 10, 11)]]
}

test "a car that would slide past a lot's last day is moved, and its neighbor's just slides" {
  cars: List<PlannedCar> = [
    car("oak", 1, [stay("church", 1, 18, 20)]),
    car("oak", 2, [stay("gate", 1, 18, 20)]),
  ]
  var plan = line([work("oak", 18, 20)], cars)
  lend(edit plan.streets, "church", 1, beside: "oak")
  expect stays_after(plan, 1)
    == [[stay("church", 1, 19, 20), stay("elm", 1, 21, 21)], [stay("gate", 1, 19, 21)]]
  plan.streets.sections["elm"].spare_spaces = 0
  expect stays_after(plan, 1) fails short and short.day == march(21)
}

test "a car leaves a space that's a neighbor's tomorrow, and doesn't go back" {
  cars: List<PlannedCar> = [
    car("oak", 2, [stay("elm", 1, 8, 10)]),
    car("ash", 2, [stay("elm", 1, 11, 12)]),
  ]
  var plan = line([work("oak", 8, 10), work("ash", 11, 12)], cars, today: 10)
  expect stays_after(plan, 3)
    == [[stay("elm", 1, 10, 10), stay("gate", 1, 11, 13)], [stay("elm", 1, 14, 15)]]
  plan.cars[0].walk_limit = 1
  expect stays_after(plan, 3) fails short and short.day == march(11)
}

test "a car that's due in another space tonight goes there, and nobody swaps back" {
  cars: List<PlannedCar> = [
    car("oak", 2, [stay("elm", 1, 10, 10), stay("gate", 1, 11, 12)]),
    car("ash", 2, [stay("gate", 1, 10, 10)]),
  ]
  plan = line([work("oak", 10, 12), work("ash", 10, 10), work("elm", 11, 12)], cars, today: 10)
  expect stays_after(plan, 3) == [
    [stay("elm", 1, 10, 10), stay("gate", 1, 11, 15)],
    [stay("gate", 1, 10, 10), stay("elm", 1, 11, 13)],
  ]
}

// ## Against the slow model

// Where the car is on that day if it stays put for the extra days, and then makes the same moves.
fn slid_space(plan: Plan, one: PlannedCar, count: Int, day: Int) -> Space? {
  source = if day <= plan.today + count { plan.today } else { day - count }
  one.stays.first_where(it => it.days.first <= source <= it.days.last)?.space
}

// A space that slid would be somewhere closed, needless, or at odds with a space for tomorrow.
fn clashes(plan: Plan, count: Int) -> Bool {
  tomorrow = plan.today + 1
  for at, one in plan.cars {
    for day in plan.today..plan.today + 15 {
      space = slid_space(plan, one, count, day) else continue
      open = open_on(plan, day)
      if not open.has(space.place_id) or open.has(one.home) { return true }
    }

    for promised in firm_spaces(plan, one, tomorrow) {
      for other_at, other in plan.cars {
        space = slid_space(plan, other, count, tomorrow) else continue
        if (space == promised) != (other_at == at) { return true }
      }
    }
  }

  false
}

test "parking just slides unless that breaks a rule, and is refused just if there's no way" {
  set_time_limit(2m)
  has_lots = each(false, true)
  var slid = 0, replanned = 0, refused = 0
  for seed in 0..300 {
    for (plan, count) in plans_to_delay(seed, has_lots) {
      delayed = rained_on(plan, count)
      if first_short_day(delayed) is some(day) {
        expect park(delayed, count) fails short and short.day == day
        refused += 1
        continue
      }

      after = Plan { ..delayed, cars: park(delayed, count) }
      expect safety.strands_nobody(after) and not overrun.traps_a_car(plan, after.works)
      expect promises.are_kept(after, plan.cars.map(it => it.stays))
      expect reservations.are_respected(after, plan.cars)
      if clashes(delayed, count) {
        replanned += 1
        continue
      }

      slid += Int(plan.cars.any(it => not it.stays.is_empty()))
      for at, one in plan.cars {
        for day in plan.today..plan.today + 15 {
          expect parking.space_on(after.cars[at].stays, day) == slid_space(plan, one, count, day)
        }
      }
    }
  }

  expect slid >= 500 and replanned >= 30 and refused >= 5
}
