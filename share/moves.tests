import ./days { in_march, march }

fn stay_on(number: Int, first: Int, last: Int) -> Stay {
  Stay { space: Space { place_id: "elm", number }, days: in_march(first, last) }
}

test "a car goes straight on to its next space, but home if there's even a day between" {
  moves = moves_for([stay_on(1, 3, 4), stay_on(2, 5, 5), stay_on(1, 7, 7)], march(1))
  expect moves.map(move => (move.day - march(0), move.to?.number else 0))
    == [(1, 0), (3, 1), (5, 2), (6, 0), (7, 1), (8, 0)]
}
