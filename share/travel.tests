import ./streets { streets_of }

// Elm, Oak and Ash make a loop with the gate, and Fir and Yew hang off Oak.
fn looped() -> Streets {
  streets_of("gate-elm elm-oak oak-ash ash-gate oak-fir fir-yew")
}

test "a closure cuts off its own section and all that lies beyond it" {
  expect cut_off(looped(), []).is_empty()
  expect cut_off(looped(), ["yew"]) == ["yew"]
  expect cut_off(looped(), ["oak"]) == ["oak", "fir", "yew"]
  expect cut_off(looped(), ["gate"]).size == 6
}

test "a loop is a way around one closure, but not around two" {
  expect cut_off(looped(), ["elm"]) == ["elm"] and cut_off(looped(), ["ash"]) == ["ash"]
  expect cut_off(looped(), ["elm", "ash"]) == ["elm", "oak", "ash", "fir", "yew"]
}

test "walks take the shortest way, and are listed nearest first" {
  walks = walks_from(looped(), "yew")
  expect walks.keys() == ["yew", "fir", "oak", "elm", "ash", "gate"]
  expect walks.values() == [0, 1, 2, 3, 3, 4]
}
