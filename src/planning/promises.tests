// The proof says that the check follows its spec. These say that the spec is the rule in NOTES.md.
import ../../share/closure { Work }
import ../../share/days { march }
import ../../share/streets { streets_of }
import ./plan { car, stay, work }

// The streets run in a line from the gate to Oak, which is closed on the 10th. The first of the
// cars had been promised space 2 on Elm for that day.
fn passes(today: Int, cars: List<PlannedCar>, also: List<Work> = [], on_elm: Int = 2) -> Bool {
  streets = streets_of("gate-elm elm-oak", [("gate", 1), ("elm", on_elm)])
  var earlier = List.filled(cars.size, List<Stay>())
  earlier[0].push(stay("elm", 2, 10, 10))
  are_kept(
    Plan { today: march(today), streets, works: also + [work("oak", 10, 10)], cars },
    earlier,
  )
}

test "a space for today or tomorrow is kept, and one for any other day needn't be" {
  expect passes(each(9, 10), [car("oak", 2, [stay("elm", 2, 10, 10)])])
  moved = car("oak", 2, [each(stay("elm", 1, 10, 10), stay("gate", 1, 10, 10))])
  expect not passes(9, [copy moved]) and not passes(10, [copy moved])
  expect passes(8, [copy moved]) and passes(11, [moved])
}

test "a car that can stay home gives up its space, but not to another car" {
  expect passes(9, [car("gate", 1), car("oak", 1, [stay("elm", 1, 10, 10)])])
  expect not passes(9, [car("gate", 1), car("oak", 1, [stay("elm", 2, 10, 10)])])
}

test "a space that's cut off, no longer listed or too far to walk isn't kept" {
  moved = car("oak", 2, [stay("gate", 1, 10, 10)])
  expect passes(9, [copy moved], also: [work("elm", 10, 10)]) and passes(9, [moved], on_elm: 1)
  expect passes(9, [car("oak", 0)])
}
