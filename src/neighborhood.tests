import test_tabs
import server/scenarios { TestClient }
import ./account { signed_in }
import ./main { play }
import ./people { invited }

pub fn set_time_zone(board: TestClient, time_zone: Str) {
  saved = board.send(Server.neighborhood.settings())
  _ = board.send(Server.neighborhood.update(Edit.of(saved, Settings { ..saved, time_zone })))
}

test "the board sets the time zone, and how to reach it" with scenarios, test_tabs {
  play(() => {
    board = signed_in("admin")
    tab = board.open_tab("/settings")
    tab.type("Time zone", "America/Denver")
    tab.type("How residents can reach the board", "Maria, 555-0142")
    tab.click("Save")
    expect board.send(Server.neighborhood.settings())
      == Settings { time_zone: "America/Denver", board_contact: "Maria, 555-0142" }

    expect set_time_zone(board, "Mars/Olympus") fails e and e.kind is :invalid
    expect set_time_zone(invited("ann").0, "UTC") fails e and e.kind is :forbidden
  })
}
