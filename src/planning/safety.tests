// The proof says that the check follows its spec. These say that the spec is the one in the brief.
import ../../share/closure { Work }
import ../../share/days { march }
import ../../share/places { lend }
import ../../share/streets { streets_of }
import ./plan { car, ride, rider, stay, work }

// The streets run in a line from the gate to Fir, and Oak is closed on the 10th and 11th.
fn passes(cars: List<PlannedCar>, also: List<Work> = [], today: Int = 1) -> Bool {
  streets = streets_of("gate-elm elm-oak oak-fir", [("gate", 1), ("elm", 2), ("fir", 5)])
  strands_nobody(Plan { today: march(today), streets, works: also + [work("oak", 10, 11)], cars })
}

test "a car on the closed section or beyond it needs a space on every day" {
  home = each("oak", "fir")
  expect passes([car(home, 2, [stay("elm", 1, 10, 11)]), car("elm", 0)])
  expect not passes([car(home, 2)])
  expect not passes([car(home, 2, [each(stay("elm", 1, 10, 10), stay("elm", 1, 11, 11))])])
}

test "the space has to be listed, reachable and within the walk" {
  expect not passes([car("oak", 2, [stay("elm", each(0, 3), 10, 11)])])
  expect not passes([car("oak", 2, [stay("fir", 1, 10, 11)])])
  expect not passes([car("fir", 2, [stay("gate", 1, 10, 11)])])
  expect passes([car("fir", 3, [stay("gate", 1, 10, 11)])])
}

test "two cars can't share a space for even a day" {
  first = car("oak", 2, [stay("elm", 1, 10, 11)])
  expect passes([copy first, car("oak", 2, [stay("elm", 2, 10, 11)])])
  expect not passes([first, car("oak", 2, [stay("elm", 2, 10, 10), stay("elm", 1, 11, 11)])])
}

test "another closure can cut off the space" {
  parked = car("oak", 2, [stay("elm", 1, 10, 11)])
  expect not passes([copy parked], also: [work("elm", 11, 11)])
}

test "a car has one stay at a time, and they're in order" {
  (first, second) = (stay("elm", 1, 10, 10), stay("elm", 2, 11, 11))
  expect passes([car("oak", 2, [copy first, copy second])])
  expect not passes([car("oak", 2, [copy second, first])])
  expect not passes([car("oak", 2, [stay("elm", 1, 10, 11), second])])
}

test "a car is only sent to a space while its home is cut off" {
  expect not passes([car("elm", 2, [stay("gate", 1, 10, 11)])])
  expect not passes([car("oak", 2, [each(stay("elm", 1, 9, 11), stay("elm", 1, 10, 12))])])
  expect not passes([car("oak", 2, [stay("elm", 1, 10, 11), stay("elm", 1, 400, 400)])])
}

test "days that have passed don't count" {
  expect passes([car("oak", 2)], today: 12) and not passes([car("oak", 2)], today: 11)
}

// The entrance is closed on that day, and a car from Elm is sent to that space in Church.
fn passes_in_lot(day: Int, number: Int, walk_limit: Int, beside: Text? = "gate") -> Bool {
  var streets = streets_of("gate-elm")
  lend(edit streets, "church", 3, beside: beside)
  cars: List<PlannedCar> = [car("elm", walk_limit, [stay("church", number, day, day)])]
  strands_nobody(Plan { today: march(1), streets, works: [work("gate", day, day)], cars })
}

test "a space in a lot has to be listed, lent that day and within the walk" {
  expect passes_in_lot(each(8, 20), 3, 2) and not passes_in_lot(each(7, 21), 3, 2)
  expect not passes_in_lot(10, each(0, 4), 2)
  expect not passes_in_lot(10, 1, 1) and not passes_in_lot(10, 1, 20, beside: none)
}

// Oak is closed on that day. Church has a shuttle, Mall has none, and both are beside the gate.
fn passes_on(day: Int, parked: PlannedCar) -> Bool {
  var streets = streets_of("gate-elm elm-oak", [("gate", 1)])
  lend(edit streets, "church", 1, beside: "gate")
  lend(edit streets, "mall", 1, beside: "gate", has_shuttle: false)
  strands_nobody(Plan { today: march(1), streets, works: [work("oak", day, day)], cars: [parked] })
}

test "a ride needs a household that has agreed, and a lot that has a shuttle and is lent" {
  expect passes_on(10, rider("oak", 0, [ride("church", 1, 10, 10)]))
  expect not passes_on(10, car("oak", 0, [ride("church", 1, 10, 10)]))
  expect not passes_on(10, rider("oak", 0, [ride(each("mall", "gate"), 1, 10, 10)]))
  expect not passes_on(21, rider("oak", 0, [ride("church", 1, 21, 21)]))
}

test "a stay is called a ride just if it's beyond the walk" {
  walk_limit = each(2, 3)
  expect passes_on(10, rider("oak", walk_limit, [ride("church", 1, 10, 10)])) == (walk_limit == 2)
  expect passes_on(10, rider("oak", walk_limit, [stay("church", 1, 10, 10)])) == (walk_limit == 3)
}
