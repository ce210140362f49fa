import test_tabs { css, role }
import server/scenarios { TestClient, becomes_true, checkpoint, kill, start }
import ./account { joined, signed_in }
import ./cars { instructions }
import ./closures { close, contractor, listed }
import ./households { change_household, resident }
import ./lots { parks }
import ./main { play, wait_until }
import ./notices { mail_to }
import ./people { invited }
import ./sections { list_streets }

pub fn set_time_zone(board: TestClient, time_zone: Str) {
  saved = board.send(Server.neighborhood.settings())
  _ = board.send(Server.neighborhood.update(Edit.of(saved, Settings { ..saved, time_zone })))
}

test "the board sets the time zone, and how to reach it" with scenarios, test_tabs {
  play(() => {
    board = signed_in("admin")
    tab = board.open_tab("/settings")
    tab.type("Time zone", "denv")
    tab.click(role(:option, "America/Denver"))
    tab.type("How residents can reach the board", "Maria, 555-0142")
    tab.click("Save")
    expect board.send(Server.neighborhood.settings())
      == Settings { time_zone: "America/Denver", board_contact: "Maria, 555-0142" }

    expect set_time_zone(board, "Mars/Olympus") fails e and e.kind is :invalid
    expect set_time_zone(invited("ann").0, "UTC") fails e and e.kind is :forbidden
  })
}

test "a time zone is refused if a closure that has begun wouldn't have" with scenarios {
  play(() => {
    (board, con) = (list_streets(), contractor())
    _ = close(con, "Fir", 3, 5)
    wait_until(3, 8)
    expect set_time_zone(board, "Pacific/Pago_Pago") fails e
      and e.kind is :invalid
      and e.message.contains("closure of Fir")
    set_time_zone(board, "America/Denver")
    expect listed(con) == ["Fir Under way"]
  })
}

// Fir is closed March 3 to 5. Ann has Elm's space and Bo Oak's, which is the other way round from
// what they'd be given afresh.
fn park_ann_and_bo(board: TestClient) -> (TestClient, TestClient) {
  (ann, _) = (resident("ann", "Fir", 1, 2), close(board, "Fir", 3, 5))
  bo = resident("bo", "Fir", 1, 1)
  change_household(bo, it => { it.walk_limit = 2 })
  expect parks(ann) == ["Park on Elm, in space 1"] and parks(bo) == ["Park on Oak, in space 1"]
  (ann, bo)
}

test "a time zone that brings back a day finds each car in the space that it had" with scenarios {
  (is_mistake, restarts) = (each(true, false), each(false, true))
  play(() => {
    board = list_streets()
    if is_mistake { set_time_zone(board, "America/Denver") }
    (ann, bo) = park_ann_and_bo(board)

    // It's 9 am on the 5th in Denver, or 4:10 pm in Los Angeles.
    if is_mistake { wait_until(5, 16) } else { wait_until(6, 0, minute: 10) }
    since = checkpoint()
    if is_mistake {
      set_time_zone(board, "Australia/Darwin")
    } else {
      _ = close(board, "Ash", 20, 21)
    }

    if restarts {
      kill()
      start([])
    }

    set_time_zone(board, if is_mistake { "America/Denver" } else { "America/Los_Angeles" })
    expect instructions(ann)[0] == "From 7 am on Fri, Mar 5: Park on Elm, in space 1"
    expect instructions(bo)[0] == "From 7 am on Fri, Mar 5: Park on Oak, in space 1"
    expect not mail_to("ann", since).any(it => it.contains("Oak"))
    expect not mail_to("bo", since).any(it => it.contains("Elm"))
  })
}

test "a time zone that's set during the work moves no car, and mails nobody" with scenarios {
  // It's 5 am on the 4th in Denver, or 8 pm on the 3rd.
  hour = each(12, 3)
  play(() => {
    board = list_streets()
    (ann, bo) = park_ann_and_bo(board)
    wait_until(4, hour)
    since = checkpoint()
    set_time_zone(board, "America/Denver")
    expect parks(ann) == ["Park on Elm, in space 1"] and parks(bo) == ["Park on Oak, in space 1"]
    expect mail_to("ann", since).is_empty() and mail_to("bo", since).is_empty()
  })
}

test "a time zone is refused until the morning if a car has no space for the day that it brings back"
    with scenarios {
  play(() => {
    board = list_streets()
    (ann, _) = park_ann_and_bo(board)
    wait_until(6, 0, minute: 10)
    _ = resident("cy", "Fir", 1, 2)
    expect set_time_zone(board, "America/Los_Angeles") fails e
      and e.message
        == "By that time zone it's still Fri, Mar 5, and the parking that was saved for that day no longer fits the cars. Try again on the morning of Sat, Mar 6, by that zone."
    wait_until(6, 8)
    set_time_zone(board, "America/Los_Angeles")
    expect instructions(ann) == ["From 7 am on Sat, Mar 6: Park at home"]
  })
}

test "a time zone is refused until the morning if, by it, cars may have moved for the day after tomorrow"
    with scenarios {
  // It's midnight or 11 am on the 2nd in Pago Pago, when the board tries again.
  hour = each(11, 22)
  play(() => {
    board = list_streets()
    set_time_zone(board, "Pacific/Kiritimati")
    _ = close(board, "Fir", 4, 5)

    // It's 6 pm on the 2nd there.
    wait_until(2, 4)
    expect set_time_zone(board, "Pacific/Pago_Pago") fails e
      and e.message
        == "By that time zone it's still Mon, Mar 1, and cars may already have moved for Wed, Mar 3. Try again on the morning of Tue, Mar 2, by that zone."
    wait_until(2, hour)
    set_time_zone(board, "Pacific/Pago_Pago")
  })
}

test "a new board is shown what to do first" with scenarios, test_tabs {
  play(() => {
    (board, _) = (signed_in("admin"), joined("ann"))
    tab = board.open_tab("/")
    expect tab.texts(css(".reminders a")) == ["List the streets", "Set the time zone", "See who"]
    expect tab.is_visible("1 person is waiting to be let in.")
    set_time_zone(board, "UTC")
    expect becomes_true(15s, () => not tab.is_visible("Set the time zone"))
  })
}
