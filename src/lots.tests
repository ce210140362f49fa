import tasks
import test_tabs { css }
import server/scenarios { TestClient, checkpoint, kill, start }
import ../share/days
import ../share/days { in_march, march }
import ./cars { acknowledge_moves, instructions, own_cars }
import ./closures { as_seen, close, contractor, listed, move_to }
import ./households { change_household, household_of, resident }
import ./main { play, wait_until }
import ./notices { mail_to }
import ./people { invited }
import ./sections { add_section, change_section, list_streets, remove_section, section_id }
import ./roster

// Church has 3 spaces and a shuttle, is beside Gate, and is lent March 8 to 20.
fn church(viewer: TestClient) -> LotDetails {
  LotDetails {
    name: "Church",
    spaces: 3,
    first_day: days.date(march(8)),
    last_day: days.date(march(20)),
    beside: section_id(viewer, "Gate"),
    has_shuttle: true,
  }
}

// Adds a lot that's like Church, apart from the change.
pub fn add_lot(board: TestClient, change: fn(edit LotDetails)) {
  var details = church(board)
  change(edit details)
  _ = board.send(Server.lots.add(details))
}

// The usual streets, and Church. It returns the board's client.
pub fn list_streets_and_church() -> TestClient {
  board = list_streets()
  _ = board.send(Server.lots.add(church(board)))
  board
}

// School has 2 spaces and no shuttle, and is beside Fir.
pub fn add_school(board: TestClient) {
  fir = section_id(board, "Fir")
  add_lot(board, it => {
    (it.name, it.spaces, it.beside, it.has_shuttle) = ("School", 2, fir, false)
  })
}

fn saved_lot(viewer: TestClient, name: Str) -> (Text, LotDetails) {
  for id, lot in viewer.send(Server.sections.list()).lots {
    if lot.name == name { return (copy id, lot.details()) }
  }

  panic("unlisted")
}

pub fn change_lot(board: TestClient, name: Str, change: fn(edit LotDetails)) {
  (id, saved) = saved_lot(board, name)
  var changed = copy saved
  change(edit changed)
  _ = board.send(Server.lots.update(id, Edit.of(saved, changed)))
}

pub fn remove_lot(board: TestClient, name: Str) {
  (id, saved) = saved_lot(board, name)
  board.send(Server.lots.remove(id, Seen.of(saved)))
}

test "everyone sees the lots, and only the board adds, changes or removes one" with scenarios {
  play(() => {
    board = list_streets_and_church()
    kill()
    start([])
    for outsider in [contractor(), invited("ann").0] {
      expect saved_lot(outsider, "Church").1 == church(board)
      expect add_school(outsider) fails e and e.kind is :forbidden
      expect change_lot(outsider, "Church", it => { it.spaces = 9 }) fails e
        and e.kind is :forbidden
      expect remove_lot(outsider, "Church") fails e and e.kind is :forbidden
    }

    change_lot(board, "Church", it => { (it.spaces, it.beside) = (500, none) })
    expect saved_lot(board, "Church").1 == LotDetails { ..church(board), spaces: 500, beside: none }
    remove_lot(board, "Church")
    expect board.send(Server.sections.list()).lots.is_empty()
  })
}

test "a lot that makes no sense is refused" with scenarios {
  play(() => {
    board = list_streets()
    expect add_lot(board, it => { it.last_day = days.date(march(7)) }) fails e
      and e.message == "The last day can't be before the first."
    expect add_lot(board, it => { (it.beside, it.has_shuttle) = (none, false) }) fails e
      and e.message == "A lot has to be beside a section, or have a shuttle."
    expect add_lot(board, it => { it.beside = "missing" }) fails e and e.kind is :invalid

    // These don't fit the type, so they're sent as text.
    for (spaces, status) in [(0, 400), (501, 400), (1, 200)] {
      details = """
        "name": "Mill", "spaces": {spaces}, "first_day": "2027-03-08", "last_day": "2027-03-08",
        "beside": null, "has_shuttle": true
        """
      expect board.post("/_calls/lots/add", "\{\"details\": \{{details}}}").status() == status
    }
  })
}

test "no lot has the name of a section or of another lot" with scenarios {
  play(() => {
    board = list_streets_and_church()
    add_school(board)
    expect add_lot(board, it => { it.name = "Elm" }) fails e
      and e.message == "There's already a section called Elm."
    taken = "There's already a lot called Church."
    expect change_lot(board, "School", it => { it.name = " church" }) fails e and e.message == taken
    expect add_section(board, "CHURCH", 0, ["Gate"]) fails e and e.message == taken
    expect change_section(board, "Fir", it => { it.name = "Church" }) fails e and e.message == taken
  })
}

test "there are up to 20 lots" with scenarios {
  play(() => {
    board = list_streets()
    for i in 0..20 {
      add_lot(board, it => { it.name = "Lot {i}" })
    }

    expect add_school(board) fails e and e.message == "A neighborhood can have up to 20 lots."
    change_lot(board, "Lot 0", it => { it.spaces = 4 })
  })
}

test "a section with a lot beside it can't be removed" with scenarios {
  play(() => {
    board = list_streets_and_church()
    add_school(board)
    expect remove_section(board, "Fir") fails e and e.message == "The lot School is beside Fir."
    remove_lot(board, "School")
    remove_section(board, "Fir")
  })
}

test "a screen that's out of date neither undoes a change to a lot nor removes it" with scenarios {
  play(() => {
    board = list_streets_and_church()
    (id, seen) = saved_lot(board, "Church")
    change_lot(board, "Church", it => { it.spaces = 9 })
    stale = Edit.of(seen, LotDetails { ..seen, has_shuttle: false })
    expect board.send(Server.lots.update(id, stale)) fails e and e.code == "changed_elsewhere"
    expect board.send(Server.lots.remove(id, Seen.of(seen))) fails e
      and e.code == "changed_elsewhere"
  })
}

test "the board adds a lot, edits it and removes it, and a resident only sees it"
    with scenarios, test_tabs {
  play(() => {
    board = list_streets()
    tab = board.open_tab("/streets")
    expect tab.is_visible("No lot has been borrowed.")
    tab.click("Add a lot")
    tab.type("Name", "Church")
    tab.type("Spaces", "3")
    tab.type("First day lent", "2027-03-08")
    tab.type("Last day lent", "2027-03-20")
    tab.click("Save")
    expect tab.is_visible("A lot has to be beside a section, or have a shuttle.")
    tab.type("Beside", "Gate")
    tab.click("It has a shuttle")
    tab.click("Save")
    expect saved_lot(board, "Church").1 == church(board)

    seen = invited("ann").0.open_tab("/streets")
    expect seen.texts(css(".lots tbody td"))
      == ["Church", "Mar 8, 2027 to Mar 20, 2027", "Gate", "Yes", "3", ""]
    expect not seen.is_visible("Add a lot") and not seen.is_visible("Change Church")

    tab.click("Change Church")
    tab.click("Edit")
    tab.type("Beside", "No section")
    tab.click("Save")
    expect saved_lot(board, "Church").1 == LotDetails { ..church(board), beside: none }
    tab.click("Change Church")
    tab.click("Remove it")
    tab.click("Remove")
    expect tab.is_visible("No lot has been borrowed.")
  })
}

test "the map has each lot, with a path to its section, and fades one that isn't lent"
    with scenarios, test_tabs {
  play(() => {
    (board, _) = (list_streets_and_church(), resident("ann", "Elm", 2, 2))
    add_school(board)
    add_lot(board, it => {
      (it.name, it.beside) = ("The Old Depot on Station Road", none)
    })

    change_lot(board, "School", it => { it.last_day = days.date(march(9)) })
    _ = close(board, "Gate", 10, 12)
    tab = board.open_tab("/")
    expect tab.texts(css(".lot :is(.name, .count, .terms)")) == [
      "Church", "2 of 3 taken", "Mar 8 to Mar 20 · shuttle",
      "School", "2", "Not lent that day",
      "The Old Depot on Statio…", "3", "Mar 8 to Mar 20 · shuttle",
    ]
    expect tab.texts(css(".not-lent .name")) == ["School"]
    expect (tab.attribute(css(".footpaths"), "d") else "").bytes.count(byte => byte == 'M') == 2
  })
}

// ## Parking in them

// The words of each move that takes one of the household's cars away from home.
pub fn parks(client: TestClient) -> List<Text> {
  instructions(client)
    .map(it => copy (it.cut_text(": ").1 else ""))
    .filter(it => it != "Park at home")
}

test "the entrance can be closed while a lot is lent" with scenarios {
  play(() => {
    (_, con, ann) = (list_streets_and_church(), contractor(), resident("ann", "Elm", 1, 2))
    expect close(con, "Gate", 19, 21) fails e
      and e.message.starts_with("With Gate closed on Sun, Mar 21, 1 car")
    _ = close(con, "Gate", 10, 12)
    expect instructions(ann)[1..] == [
      "Between 6 pm on Tue, Mar 9 and 7 am on Wed, Mar 10: Park at Church, in space 1",
      "Between 6 pm on Fri, Mar 12 and 7 am on Sat, Mar 13: Park at home",
    ]
  })
}

test "a lot beside a home doesn't save it from being cut off, and a street wins a tie"
    with scenarios {
  play(() => {
    (board, con) = (list_streets_and_church(), contractor())
    add_school(board)
    ann = resident("ann", "Fir", 1, 1)
    _ = (close(con, "Oak", 10, 12), close(con, "Fir", 15, 16))
    expect parks(ann) == ["Park at School, in space 1", "Park on Oak, in space 1"]
  })
}

test "a change to a lot puts a closure on hold, or is refused if that has begun" with scenarios {
  (has_begun, change) = (each(false, true), each("remove", "shrink", "shorten", "move"))
  play(() => {
    (board, con, _) = (list_streets_and_church(), contractor(), resident("ann", "Elm", 2, 2))
    (_, fir) = (close(con, "Gate", 10, 12), section_id(con, "Fir"))
    if has_begun { wait_until(10, 9) }
    {
      match change {
        "remove" => remove_lot(board, "Church")
        "shrink" => change_lot(board, "Church", it => { it.spaces = 1 })
        "shorten" => change_lot(board, "Church", it => { it.last_day = days.date(march(11)) })
        else => change_lot(board, "Church", it => { it.beside = fir })
      }
    } catch refusal {
      expect has_begun and refusal.message.contains("That work has begun")
    }

    expect listed(con) == [if has_begun { "Gate Under way" } else { "Gate On hold" }]
    expect (board.send(Server.sections.list()).lots.values().first()?.details() == church(board))
      == has_begun
  })
}

// ## Rides

const ride_to_church = "Park at Church, in space 1, with a ride on the shuttle"

test "a household that walks 0 can be cut off once it agrees to rides, until it withdraws"
    with scenarios {
  withdraws_on = each(2, 11)
  play(() => {
    (_, con, ann) = (list_streets_and_church(), contractor(), resident("ann", "Fir", 1, 0))
    expect close(con, "Fir", 10, 12) fails e and e.message.contains("1 car would have no space")
    change_household(ann, it => { it.takes_rides = true })
    (since, _) = (checkpoint(), close(con, "Fir", 10, 12))
    [mailed] = mail_to("ann", since) else panic("there's one mail")
    expect parks(ann) == [ride_to_church] and mailed.contains("Mar 10: {ride_to_church}\n")

    wait_until(withdraws_on, 9)
    if withdraws_on == 2 {
      change_household(ann, it => { it.takes_rides = false })
      [held] = mail_to("con", since) else panic("there's one mail")
      expect listed(con) == ["Fir On hold"] and held.contains("Fir is on hold.")
      expect not held.contains("ride") and not held.contains("ann")
    } else {
      expect change_household(ann, it => { it.takes_rides = false }) fails e
        and e.message.contains("That work has begun")
      expect household_of(ann).takes_rides and parks(ann) == [ride_to_church]
    }
  })
}

test "a car rides to make room for a neighbor's, and walks again once that has gone"
    with scenarios {
  play(() => {
    (_, con) = (list_streets_and_church(), contractor())
    (ann, _) = (resident("ann", "Fir", 1, 1, takes_rides: true), close(con, "Fir", 10, 12))
    on_oak = "Park on Oak, in space 1"
    expect parks(ann) == [on_oak]
    wait_until(2, 9)
    (since, bo) = (checkpoint(), resident("bo", "Fir", 1, 1))
    [first] = mail_to("ann", since) else panic("there's one mail")
    expect parks(bo) == [on_oak] and first.contains(ride_to_church)
    expect not mail_to("bo", since).any(it => it.contains("ride") or it.contains("Church"))

    change_household(bo, it => it.cars.clear())
    [_, second] = mail_to("ann", since) else panic("there are two mails")
    expect second.contains(on_oak) and not second.contains("ride") and parks(ann) == [on_oak]
  })
}

test "a space for tomorrow isn't taken away, even from a car that could ride" with scenarios {
  has_agreed = each(false, true)
  play(() => {
    (_, con) = (list_streets_and_church(), contractor())
    (ann, _) = (resident("ann", "Fir", 1, 1, takes_rides: true), close(con, "Fir", 10, 12))
    wait_until(9, 10)
    bo = resident("bo", "Fir", 1, 1, takes_rides: has_agreed)
    if has_agreed {
      expect listed(con) == ["Fir Confirmed"] and parks(bo) == [ride_to_church]
      expect parks(ann) == ["Park on Oak, in space 1"]
    } else {
      expect listed(con) == ["Fir On hold"]
    }
  })
}

test "cars that are placed together make room for each other after the first day too"
    with scenarios {
  gate_spaces = each(1, 0)
  play(() => {
    (board, con) = (list_streets_and_church(), contractor())
    for (name, spaces) in [("Gate", gate_spaces), ("Elm", 1), ("Ash", 0)] {
      change_section(board, name, it => { it.spare_spaces = spaces })
    }

    add_school(board)
    change_lot(board, "School", it => { (it.spaces, it.last_day) = (1, days.date(march(10))) })
    (ann, bo) = (resident("ann", "Oak", 1, 2), resident("bo", "Fir", 1, 2, takes_rides: true))
    _ = close(con, "Oak", 10, 14)
    (at_school, on_elm) = ("Park at School, in space 1", "Park on Elm, in space 1")
    if gate_spaces == 1 {
      expect parks(ann) == [on_elm, "Park on Gate, in space 1"] and parks(bo) == [at_school, on_elm]
    } else {
      expect parks(ann) == [on_elm] and parks(bo) == [at_school, ride_to_church]
    }

    for day in 10..=14 {
      riders = board.send(Server.roster.riders(march(day))).households
      expect riders.size == Int(gate_spaces == 0 and day > 10)
    }
  })
}

// Ann rides to Church until its last day. It returns the board, and the id of Oak's closure.
fn close_oak_then_fir() -> (TestClient, Text) {
  (board, ann) = (list_streets_and_church(), resident("ann", "Fir", 1, 1, takes_rides: true))
  (oak, _) = (close(board, "Oak", 18, 20), close(board, "Fir", 21, 22))
  expect instructions(ann)[1..3] == [
    "Between 6 pm on Wed, Mar 17 and 7 am on Thu, Mar 18: {ride_to_church}",
    "Between 6 pm on Sat, Mar 20 and 7 am on Sun, Mar 21: Park on Oak, in space 1",
  ]
  (board, oak)
}

test "a closure that needs a ride can't outlast the lot" with scenarios {
  play(() => {
    (board, oak) = close_oak_then_fir()
    expect move_to(board, oak, 18, 21) fails e and e.message.contains("Sun, Mar 21, 1 car")
    wait_until(2, 9)
    change_lot(board, "Church", it => { it.last_day = days.date(march(19)) })
    expect listed(board) == ["Oak On hold", "Fir Confirmed"]
  })
}

test "neither a lot nor its shuttle can be taken from work that has begun" with scenarios {
  play(() => {
    (board, _) = close_oak_then_fir()
    wait_until(18, 9)
    expect remove_lot(board, "Church") fails e and e.message.contains("That work has begun")
    expect change_lot(board, "Church", it => { it.has_shuttle = false }) fails e
      and e.message.contains("That work has begun")
    expect resident("bo", "Fir", 3, 0, takes_rides: true) fails e
      and e.message.ends_with("The board can ask for more spaces in a lot.")
  })
}

test "from 6 pm, nobody is sent to the space in a lot that a car was called home from"
    with scenarios {
  hour = each(17, 20)
  play(() => {
    (board, con) = (list_streets_and_church(), contractor())
    change_lot(board, "Church", it => { it.spaces = 1 })
    ann = resident("ann", "Fir", 1, 0, takes_rides: true)
    (fir, _) = (close(con, "Fir", 10, 12), close(con, "Ash", 10, 12))
    wait_until(9, hour)
    con.send(Server.closures.cancel(as_seen(con, fir)))
    kill()
    start([])
    bo = resident("bo", "Ash", 1, 0, takes_rides: true)
    expect parks(ann).is_empty()
    if hour == 20 {
      expect listed(con) == ["Ash On hold"] and parks(bo).is_empty()
    } else {
      expect listed(con) == ["Ash Confirmed"] and parks(bo) == [ride_to_church]
    }
  })
}

test "a walk that becomes a ride is news, though the space is the same" with scenarios {
  play(() => {
    (board, ann) = (list_streets_and_church(), resident("ann", "Elm", 1, 2, takes_rides: true))
    _ = close(board, "Gate", 10, 12)
    expect parks(ann) == ["Park at Church, in space 1"]
    acknowledge_moves(ann)
    wait_until(2, 9)
    since = checkpoint()
    change_lot(board, "Church", it => { it.beside = none })
    [mailed] = mail_to("ann", since) else panic("there's one mail")
    expect mailed.contains(ride_to_church) and own_cars(ann).has_news
  })
}

test "of two closures that are requested at once and need the same ride, one is confirmed"
    with scenarios {
  play(() => {
    (board, con) = (list_streets_and_church(), contractor())
    _ = (
      resident("ann", "Fir", 2, 0, takes_rides: true),
      resident("bo", "Ash", 2, 0, takes_rides: true),
    )
    requests =
      ["Fir", "Ash"].map(name => Server.closures.request(section_id(con, name), in_march(10, 12)))
    simulate(only: [], () => {
      callers = [copy board, copy con]
      replies = tasks.map_index(2, i => callers[i].post_call(requests[i]))
      expect replies.count(reply => reply.status() == 200) == 1 and listed(con).size == 1
    })
  })
}
