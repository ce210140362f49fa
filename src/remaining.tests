import test_tabs { css }
import server/scenarios { TestClient }
import ../share/days { march }
import ./closures { close, contractor, listed }
import ./households { change_household, resident }
import ./lots { list_streets_and_church }
import ./main { play, wait_until }

// Households on Elm, Oak and Fir walk 2, 1 and 0. It returns the one on Fir, which has two cars.
fn settle_three() -> TestClient {
  _ = (resident("ann", "Elm", 1, 2), resident("bo", "Oak", 1, 1))
  resident("cy", "Fir", 2, 0)
}

// Describes each section, as in "Oak 2 0 cy's house".
fn left_on(viewer: TestClient, day: Int) -> List<Text> {
  viewer.send(Server.remaining.list(march(day))).sections.map(it => {
    (["{it.name} {it.cars} {it.with_rides}"] + it.to_ask).join(" ")
  })
}

test "what's left counts the cars with no space, and tells only the board whom to ask"
    with scenarios {
  play(() => {
    (board, con, cy) = (list_streets_and_church(), contractor(), settle_three())
    expect left_on(con, 10) == ["Ash 0 0", "Elm 0 0", "Fir 2 0", "Gate 3 1", "Oak 2 0"]
    expect left_on(board, 10)
      == ["Ash 0 0", "Elm 0 0", "Fir 2 0 cy's house", "Gate 3 1 cy's house", "Oak 2 0 cy's house"]
    expect left_on(board, 21) == ["Ash 0 0", "Elm 0 0", "Fir 2 2", "Gate 4 4", "Oak 2 2"]
    expect left_on(cy, 10) fails e and e.kind is :forbidden

    change_household(cy, it => { it.takes_rides = true })
    expect left_on(board, 10) == ["Ash 0 0", "Elm 0 0", "Fir 0 0", "Gate 1 1", "Oak 0 0"]
  })
}

test "a section is off the list once it's confirmed or repaved, but not while it's on hold"
    with scenarios {
  play(() => {
    (_, con, _) = (list_streets_and_church(), contractor(), settle_three())
    _ = (close(con, "Elm", 3, 4), close(con, "Ash", 25, 26))
    expect left_on(con, 10) == ["Fir 2 0", "Gate 3 1", "Oak 2 0"]
    wait_until(6, 9)
    _ = resident("di", "Ash", 1, 0)
    expect listed(con) == ["Elm Finished", "Ash On hold"]
    expect left_on(con, 10) == ["Ash 1 0", "Fir 2 0", "Gate 4 2", "Oak 2 0"]
  })
}

test "the board and the contractor choose a day for what's left, and a resident can't open it"
    with scenarios, test_tabs {
  play(() => {
    (board, con, cy) = (list_streets_and_church(), contractor(), settle_three())
    tab = con.open_tab("/")
    tab.click("What's left")
    expect tab.value("Day") == "2027-03-03"
    tab.type("Day", "2027-03-10")
    expect tab.texts(css("tbody td"))
      == ["Ash", "0", "0", "Elm", "0", "0", "Fir", "2", "0", "Gate", "3", "1", "Oak", "2", "0"]
    expect not tab.screen().contains("Whom to ask") and not tab.screen().contains("house")

    expect board.open_tab("/whats-left?day=2027-03-10").texts(css("tbody td:last-child"))
      == ["Nobody", "Nobody", "cy's house", "cy's house", "cy's house"]
    expect not cy.open_tab("/").is_visible("What's left")
    expect cy.open_tab("/whats-left")
      .is_visible("Only the contractor and the board can plan closures.")
  })
}
