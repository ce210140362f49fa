import test_tabs { css, role }
import server/scenarios { TestClient, becomes_true }
import ./account { joined, signed_in }
import ./closures { close, contractor, listed }
import ./main { play, wait_until }
import ./people { invited }
import ./sections { list_streets }

pub fn set_time_zone(board: TestClient, time_zone: Str) {
  saved = board.send(Server.neighborhood.settings())
  _ = board.send(Server.neighborhood.update(Edit.of(saved, Settings { ..saved, time_zone })))
}

test "the board sets the time zone, and how to reach it" with scenarios, test_tabs {
  play(() => {
    board = signed_in("admin")
    tab = board.open_tab("/settings")
    tab.type("Time zone", "denv")
    tab.click(role(:option, "America/Denver"))
    tab.type("How residents can reach the board", "Maria, 555-0142")
    tab.click("Save")
    expect board.send(Server.neighborhood.settings())
      == Settings { time_zone: "America/Denver", board_contact: "Maria, 555-0142" }

    expect set_time_zone(board, "Mars/Olympus") fails e and e.kind is :invalid
    expect set_time_zone(invited("ann").0, "UTC") fails e and e.kind is :forbidden
  })
}

test "a time zone is refused if a closure that has begun wouldn't have" with scenarios {
  play(() => {
    (board, con) = (list_streets(), contractor())
    _ = close(con, "Fir", 3, 5)
    wait_until(3, 8)
    expect set_time_zone(board, "Pacific/Pago_Pago") fails e
      and e.kind is :invalid
      and e.message.contains("closure of Fir")
    set_time_zone(board, "America/Denver")
    expect listed(con) == ["Fir Under way"]
  })
}

test "a new board is shown what to do first" with scenarios, test_tabs {
  play(() => {
    (board, _) = (signed_in("admin"), joined("ann"))
    tab = board.open_tab("/")
    expect tab.texts(css(".reminders a")) == ["List the streets", "Set the time zone", "See who"]
    expect tab.is_visible("1 person is waiting to be let in.")
    set_time_zone(board, "UTC")
    expect becomes_true(15s, () => not tab.is_visible("Set the time zone"))
  })
}
