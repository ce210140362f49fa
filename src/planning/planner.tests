import ../../share/days { march }
import ../../share/streets { streets_of }
import ./plan { car, stay, work, Work }

// The streets run in a line from the gate to Fir, with Ash as a dead end off the gate.
fn line(works: List<Work>, cars: List<PlannedCar>, today: Int = 1) -> Plan {
  spaces: [(Text, Int)] = [("gate", 1), ("elm", 1), ("fir", 9)]
  streets = streets_of("gate-elm elm-oak oak-fir gate-ash", spaces)
  Plan { today: march(today), streets, works, cars }
}

fn stays(plan: Plan) -> List<List<Stay>> { park(plan).map(parked => parked.stays) }

test "a car that's cut off gets the nearest space, and the others stay home" {
  plan = line([work("oak", 10, 12)], [car("fir", 9), car("elm", 9)])
  expect stays(plan) == [[stay("elm", 1, 10, 12)], []]
}

test "a good walker makes room for a neighbor, unless their car may already be there" {
  cars: List<PlannedCar> = [car("oak", 2, [stay("elm", 1, 10, 10)]), car("oak", 1)]
  works: List<Work> = [work("oak", 10, 10)]
  expect stays(line(works, cars, today: 8)) == [[stay("gate", 1, 10, 10)], [stay("elm", 1, 10, 10)]]
  expect park(line(works, cars, today: each(9, 10))) fails Shortage { .. }
}

test "closures that fit apart can be short of spaces together" {
  cars: List<PlannedCar> = [car("oak", 2), car("oak", 2), car("ash", 1)]
  _ = park(line([work("oak", 10, 12), work("ash", 13, 14)], cars))
  expect park(line([work("oak", 10, 12), work("ash", 12, 14)], cars)) fails short
    and short.day == march(12)
    and short.left_over.size == 1
    and short.full_sections.sorted() == ["elm", "gate"]
}

test "a car moves on when its space is cut off, and not once that closure is canceled" {
  plan = line([work("oak", 10, 14), work("elm", 12, 12)], [car("oak", 2)])
  expect stays(plan) == [[stay("elm", 1, 10, 11), stay("gate", 1, 12, 14)]]
  expect stays(line([work("oak", 10, 14)], park(plan))) == [[stay("elm", 1, 10, 14)]]
}

test "a promised space is kept, even if a nearer one is free" {
  promised = stay("gate", 1, 10, 12)
  expect stays(line([work("oak", 10, 12)], [car("oak", 2, [copy promised])])) == [[promised]]
}

test "the entrance can only be closed if nobody has a car" {
  expect park(line([work("gate", 10, 10)], [])).is_empty()
  expect park(line([work("gate", 10, 10)], [car("fir", 9)])) fails short
    and short.full_sections.is_empty()
}
