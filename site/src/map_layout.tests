import ../../share/places { lend }
import ../../share/streets { streets_of }

test "a fork sits between its branches, and a loop's far end is placed once" {
  placed = positions(streets_of("gate-elm gate-ash elm-oak ash-oak"))
  expect placed.size == 4
  expect placed.get("gate") == Position { column: 0, half_row: 1 }
  expect placed.get("elm") == Position { column: 1, half_row: 0 }
  expect placed.get("ash") == Position { column: 1, half_row: 2 }
  expect placed.get("oak") == Position { column: 2, half_row: 0 }
}

test "a lot is a column past its section, or else under the streets" {
  var streets = streets_of("gate-elm")
  lend(edit streets, "church", 1, beside: "gate")
  lend(edit streets, "depot", 1)
  placed = positions(streets)
  expect placed.get("church") == Position { column: 1, half_row: 2 }
  expect placed.get("depot") == Position { column: 0, half_row: 4 }
}

test "every section and lot is placed, at least a row from any other in its column" (
  joins: [(u8, u8)],
  lots: [u8?],
) {
  // Section i + 1 joins two earlier ones, so all of them lead to the entrance.
  var text = "0-0"
  for i, (a, b) in joins { text.add(" {a % (i + 1)}-{i + 1} {b % (i + 1)}-{i + 1}") }
  var streets = streets_of(text)
  for i, near in lots {
    lend(edit streets, "lot {i}", 1, beside: near.map(n => "{n % (joins.size + 1)}"))
  }

  placed = positions(streets)
  expect placed.size == joins.size + 1 + lots.size
  for id, a in placed {
    expect placed.all((other, b) => {
      other == id or a.column != b.column or (a.half_row - b.half_row).abs() >= 2
    })
  }
}
