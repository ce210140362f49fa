import ./days { in_march, march }
import ./lot { Lot }
import ./streets { streets_of }

// A lot whose id is its name, and that's lent from March 8 to 20.
pub fn lend(
  edit streets: Streets,
  name: Text,
  spaces: Int,
  beside: Text? = none,
  has_shuttle: Bool = true,
) {
  streets.lots[name] = Lot { name, spaces, lent: in_march(8, 20), beside, has_shuttle }
}

test "a lot is a step past its section, and comes after the sections that are as near" {
  var streets = streets_of("gate-elm elm-oak oak-fir")
  lend(edit streets, "School", 1, beside: "elm")
  lend(edit streets, "mall", 1, beside: "gate")
  lend(edit streets, "church", 1, beside: "elm")
  lend(edit streets, "depot", 1)
  expect walks_from(streets, "oak").map((id, steps) => "{id} {steps}")
    == ["oak 0", "elm 1", "fir 1", "gate 2", "church 2", "School 2", "mall 3"]
}

test "a lot is open on the days that it's lent, whatever is closed, and is never a way in" {
  var streets = streets_of("gate-elm")
  lend(edit streets, "church", 1, beside: "elm")
  (drivable, day) = (travel.drivable(streets, ["gate"]), each(7, 8, 20, 21))
  expect is_open(streets, drivable, "church", march(day)) == (day is 8 | 20)
  expect not is_open(streets, drivable, "elm", march(day))
}
