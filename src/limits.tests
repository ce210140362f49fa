// What the program does at the edges of its rules. NOTES.md allows each of these, or README.md
// lists it as a limit, so a change here needs one there.
import calls { Seen }
import test_tabs { css }
import server/scenarios { TestClient, checkpoint, wait }
import ../share/days { in_march }
import ./account { signed_in }
import ./cars { acknowledge_moves, instructions, own_cars }
import ./closures { as_seen, close, contractor, listed, move_to }
import ./households { change_household, household_of, resident }
import ./lots { list_streets_and_church, parks }
import ./main { play, wait_until }
import ./notices { mail_to }
import ./outlook { try_out }
import ./people { id_of, invited }
import ./rain_delay { delay_by }
import ./roles { Role }
import ./sections { change_section, list_streets, section_id }
import ./roster

data Scene { board: TestClient, con: TestClient, ann: TestClient, fir: Text }

// Fir is closed March 10 to 12, and Ann has seen that her car has the space on Oak.
fn close_fir() -> Scene {
  (board, con, ann) = (list_streets(), contractor(), resident("ann", "Fir", 1, 1))
  fir = close(con, "Fir", 10, 12)
  acknowledge_moves(ann)
  wait(1m)
  Scene { board, con, ann, fir }
}

fn expect_on_oak(client: TestClient, first: Int, last: Int) {
  expect parks(client) == ["Park on Oak, in space 1"]
  expect own_cars(client).cars[0].stays.map(it => it.days) == [in_march(first, last)]
}

test "renaming a section changes the words of a move, but isn't news and mails nobody"
    with scenarios {
  play(() => {
    (Scene { board, ann, .. }, since) = (close_fir(), checkpoint())
    change_section(board, "Oak", it => { it.name = "Oak Lane" })
    change_section(board, "Fir", it => { it.name = "Fir Court" })
    expect parks(ann) == ["Park on Oak Lane, in space 1"] and not own_cars(ann).has_news
    expect mail_to("ann", since).is_empty() and mail_to("con", since).is_empty()
  })
}

test "a household that's removed during the work isn't mailed, and its space is given out at once"
    with scenarios {
  play(() => {
    Scene { board, con, ann, .. } = close_fir()
    wait_until(11, 10)
    since = checkpoint()
    board.send(Server.households.remove(id_of(board, "ann"), Seen.of(household_of(ann))))
    bo = resident("bo", "Fir", 1, 1)
    expect instructions(bo)[0] == "From 7 am on Thu, Mar 11: Park on Oak, in space 1"
    expect listed(con) == ["Fir Under way"] and mail_to("ann", since).is_empty()
  })
}

test "at 5 am on its first day a closure can't be canceled, and a delay makes it longer"
    with scenarios {
  play(() => {
    Scene { con, ann, fir, .. } = close_fir()
    wait_until(10, 5)
    expect con.send(Server.closures.cancel(as_seen(con, fir))) fails e
      and e.message.starts_with("That closure has begun")
    delay_by(con, 2)
    expect as_seen(con, fir).value.days == in_march(10, 14)
    expect_on_oak(ann, 10, 14)
  })
}

test "a delay that's asked for just after another adds to it" with scenarios {
  play(() => {
    Scene { board, con, ann, fir } = close_fir()
    delay_by(con, 2)
    wait(5m)
    delay_by(board, 2)
    expect as_seen(con, fir).value.days == in_march(14, 16)
    expect_on_oak(ann, 14, 16)
  })
}

test "a household with no car is shown when its home is cut off, but isn't mailed"
    with scenarios, test_tabs {
  play(() => {
    (_, con, ann) = (list_streets(), contractor(), resident("ann", "Fir", 0, 0))
    :fits(impact, _) = try_out(con, "Oak", 10, 12) else panic("it fits")
    expect (impact.homes, impact.homes_beyond, impact.cars) == (1, 1, 0)
    since = checkpoint()
    _ = close(con, "Oak", 10, 12)
    expect ann.open_tab("/cars").texts(css(".lead"))
      == ["Your home is cut off: Wed, Mar 10 to Fri, Mar 12"]
    expect mail_to("ann", since).is_empty()
  })
}

test "running longer can still be refused for parking once the closure that was named has moved"
    with scenarios {
  play(() => {
    (board, con) = (list_streets(), contractor())
    for name in ["Gate", "Elm"] {
      change_section(board, name, it => { it.spare_spaces = 0 })
    }

    (ann, bo) = (resident("ann", "Fir", 1, 2), resident("bo", "Elm", 1, 2))
    (elm, ash) = (close(con, "Elm", 3, 5), close(con, "Ash", 6, 7))
    wait_until(5, 10)
    expect move_to(con, elm, 3, 8) fails e
      and e.message.ends_with("The work on Ash starts tomorrow, so move that first.")
    move_to(con, ash, 7, 8)
    expect move_to(con, elm, 3, 8) fails e
      and e.message
        == "With Elm and Ash closed on Sun, Mar 7, 2 cars would have no space within walking distance."
    move_to(con, ash, 9, 10)
    move_to(con, elm, 3, 8)
    expect_on_oak(bo, 5, 8)
    expect instructions(ann) == ["From 7 am on Fri, Mar 5: Park at home"]
  })
}

test "no screen shows a stay after midnight, though its car has until 7 am"
    with scenarios, test_tabs {
  play(() => {
    (board, con) = (list_streets_and_church(), contractor())
    (ann, _) = (resident("ann", "Fir", 1, 0, takes_rides: true), close(con, "Fir", 10, 12))
    wait_until(13, 6)
    _ = close(con, "Ash", 20, 21)
    expect instructions(ann) == ["From 7 am on Sat, Mar 13: Park at home"]
    tab = board.open_tab("/households")
    expect tab.is_visible("No car has to move.")
    tab.click("Riders")
    expect tab.is_visible("Riders on Sat, Mar 13") and tab.is_visible("Nobody has a ride that day.")
    tab.type("Day", "2027-03-12")
    expect tab.is_visible("That day has passed, and its rides aren't kept.")
  })
}

test "a household that registers after 6 pm is still given a space for the day that's over"
    with scenarios {
  play(() => {
    _ = close(list_streets(), "Fir", 3, 5)
    wait_until(5, 20)
    expect resident("bo", "Fir", 1, 0) fails e and e.message.contains("That work has begun")
    expect instructions(resident("ann", "Fir", 1, 1))[0]
      == "From 7 am on Fri, Mar 5: Park on Oak, in space 1"
  })
}

test "removing a join during the work can cut off a car at once" with scenarios {
  play(() => {
    (board, ann) = (list_streets(), resident("ann", "Fir", 1, 3))
    (_, oak) = (close(board, "Elm", 3, 5), section_id(board, "Oak"))
    wait_until(4, 10)
    change_section(board, "Ash", it => it.joins.retain(id => id != oak))
    expect instructions(ann)[0] == "From 7 am on Thu, Mar 4: Park on Gate, in space 1"
  })
}

test "a hold stays on a household's page after another closure has repaved its section"
    with scenarios, test_tabs {
  play(() => {
    Scene { con, ann, .. } = close_fir()
    for walk_limit in [0, 1] {
      change_household(ann, it => { it.walk_limit = walk_limit })
    }

    _ = close(con, "Fir", 15, 16)
    wait_until(17, 9)
    expect ann.open_tab("/cars").screen().contains("The closure of Fir is on hold")
  })
}

test "a household keeps its space when its account is no longer a resident's" with scenarios {
  is_newcomer = each(true, false)
  play(() => {
    Scene { board, con, fir, .. } = close_fir()
    role = if is_newcomer { Role.newcomer } else { :contractor }
    board.send(Server.people.set_role(id_of(board, "ann"), role))
    since = checkpoint()
    move_to(con, fir, 15, 16)
    expect board.send(Server.roster.list())[0].cars[0].stays.map(it => it.days)
      == [in_march(15, 16)]
    expect mail_to("ann", since).any(it => it.contains("Park on Oak")) == not is_newcomer
    expect acknowledge_moves(signed_in("ann")) fails e and e.kind is :forbidden
  })
}

test "a home that two people register has its car counted twice" with scenarios {
  play(() => {
    Scene { con, ann, .. } = close_fir()
    invited("bo").0.send(Server.households.register(household_of(ann)))
    expect listed(con) == ["Fir On hold"]
  })
}
