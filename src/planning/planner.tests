// Examples of where cars are parked. rides.tests has those with rides.
import ../../share/days { march }
import ../../share/places { lend }
import ./plan { car, line, stay, work }

pub fn stays(plan: Plan) -> List<List<Stay>> { park(plan).map(parked => parked.stays) }

test "a car that's cut off gets the nearest space, and the others stay home" {
  plan = line([work("oak", 10, 12)], [car("fir", 9), car("elm", 9)])
  expect stays(plan) == [[stay("elm", 1, 10, 12)], []]
}

test "a good walker makes room for a neighbor, unless their car may already be there" {
  cars: List<PlannedCar> = [car("oak", 2, [stay("elm", 1, 10, 10)]), car("oak", 1)]
  works: List<Work> = [work("oak", 10, 10)]
  expect stays(line(works, cars, today: 8)) == [[stay("gate", 1, 10, 10)], [stay("elm", 1, 10, 10)]]
  expect park(line(works, cars, today: each(9, 10))) fails Shortage { .. }
}

test "a car that's no longer cut off may still be in tomorrow's space, so nobody else is sent there" {
  cars: List<PlannedCar> = [car("ash", 2, [stay("elm", 1, 10, 11)]), car("oak", 2)]
  works: List<Work> = [work("oak", 10, 11)]
  expect stays(line(works, cars, today: 8)) == [[], [stay("elm", 1, 10, 11)]]
  expect stays(line(works, cars, today: each(9, 10))) == [[], [stay("gate", 1, 10, 11)]]
}

// The car on Ash had the space on Elm for the 10th and 11th, and is called home on that day.
fn called_home(today: Int, is_evening: Bool) -> PlannedCar {
  cars: List<PlannedCar> = [car("ash", 2, [stay("elm", 1, 10, 11)])]
  park(Plan { ..line([], cars, today: today), is_evening })[0]
}

pub fn days_reserved(parked: PlannedCar) -> List<Int> {
  parked.reserved.map(it => it.day - march(0))
}

test "a space is reserved just for the days whose moves had begun" {
  expect days_reserved(called_home(8, true)).is_empty()
  expect days_reserved(called_home(9, false)).is_empty()
  expect days_reserved(called_home(9, true)) == [10]
    and days_reserved(called_home(10, false)) == [10]
  expect days_reserved(called_home(10, true)) == [10, 11]
  expect days_reserved(park(line([], [called_home(10, true)], today: 11))[0]) == [11]
}

test "a car that's cut off again goes back to its reserved space, even if a nearer one is free" {
  plan = line([work("ash", 10, 10)], [called_home(9, true)], today: 9)
  expect stays(plan) == [[stay("elm", 1, 10, 10)]]
}

test "a reserved space only goes to another car while its own can't walk to it" {
  works: List<Work> = [work("oak", 10, 10)]
  var limping = called_home(9, true)
  limping.walk_limit = 1
  taken = park(line(works, [copy limping, car("oak", 1)], today: 9))
  expect taken[0].reserved.is_empty() and taken[1].stays == [stay("elm", 1, 10, 10)]

  // If nobody has taken it by the time that the walk is put right, the car may still be there.
  var mended = park(line(works, [limping], today: 9))[0]
  mended.walk_limit = 2
  expect park(line(works, [mended, car("oak", 1)], today: 9)) fails Shortage { .. }
}

test "closures that fit apart can be short of spaces together" {
  cars: List<PlannedCar> = [car("oak", 2), car("oak", 2), car("ash", 1)]
  _ = park(line([work("oak", 10, 12), work("ash", 13, 14)], cars))
  expect park(line([work("oak", 10, 12), work("ash", 12, 14)], cars)) fails short
    and short.day == march(12)
    and short.left_over.size == 1
    and short.full_places.sorted() == ["elm", "gate"]
}

test "a car moves on when its space is cut off, and not once that closure is canceled" {
  plan = line([work("oak", 10, 14), work("elm", 12, 12)], [car("oak", 2)])
  expect stays(plan) == [[stay("elm", 1, 10, 11), stay("gate", 1, 12, 14)]]
  expect stays(line([work("oak", 10, 14)], park(plan))) == [[stay("elm", 1, 10, 14)]]
}

test "a promised space is kept, even if a nearer one is free" {
  promised = stay("gate", 1, 10, 12)
  expect stays(line([work("oak", 10, 12)], [car("oak", 2, [copy promised])])) == [[promised]]
}

test "with no lot, the entrance can only be closed if nobody has a car" {
  expect park(line([work("gate", 10, 10)], [])).is_empty()
  expect park(line([work("gate", 10, 10)], [car("fir", 9)])) fails short
    and short.full_places.is_empty()
}

test "a lot takes cars on just the days that it's lent, even with the entrance closed" {
  var plan = line([work("gate", 8, 20)], [car("elm", 2)])
  lend(edit plan.streets, "church", 1, beside: "gate")
  expect stays(plan) == [[stay("church", 1, 8, 20)]]
  expect park(Plan { ..plan, cars: [car("elm", 1)] }) fails Shortage { .. }
  day = each(7, 21)
  plan.works.push(work("gate", day, day))
  expect park(plan) fails short and short.day == march(day)
}

test "a car takes the nearest space, a street's on a tie, and then lots by name" {
  var plan = line([work("oak", 10, 10)], List.filled(5, car("oak", 2)))
  for (name, beside) in [("annex", "elm"), ("school", "oak"), ("church", "oak")] {
    lend(edit plan.streets, name, 1, beside: beside)
  }

  expect stays(plan).map(it => it[0].space.place_id) == ["elm", "church", "school", "gate", "annex"]
}
