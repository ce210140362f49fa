import server/scenarios { TestClient, kill, start }
import ../share/days
import ../share/days { march }
import ./cars { instructions }
import ./closures { close, contractor, listed }
import ./households { resident }
import ./main { play, wait_until }
import ./people { invited }
import ./sections { add_section, change_section, list_streets, remove_section, section_id }

// Church has 3 spaces and a shuttle, is beside Gate, and is lent March 8 to 20.
fn church(viewer: TestClient) -> LotDetails {
  LotDetails {
    name: "Church",
    spaces: 3,
    first_day: days.date(march(8)),
    last_day: days.date(march(20)),
    beside: section_id(viewer, "Gate"),
    has_shuttle: true,
  }
}

// Adds a lot that's like Church, apart from the change.
pub fn add_lot(board: TestClient, change: fn(edit LotDetails)) {
  var details = church(board)
  change(edit details)
  _ = board.send(Server.lots.add(details))
}

// The usual streets, and Church. It returns the board's client.
pub fn list_streets_and_church() -> TestClient {
  board = list_streets()
  _ = board.send(Server.lots.add(church(board)))
  board
}

// School has 2 spaces and no shuttle, and is beside Fir.
pub fn add_school(board: TestClient) {
  fir = section_id(board, "Fir")
  add_lot(board, it => {
    (it.name, it.spaces, it.beside, it.has_shuttle) = ("School", 2, fir, false)
  })
}

fn saved_lot(viewer: TestClient, name: Str) -> (Text, LotDetails) {
  for id, lot in viewer.send(Server.sections.list()).lots {
    if lot.name == name { return (copy id, lot.details()) }
  }

  panic("unlisted")
}

pub fn change_lot(board: TestClient, name: Str, change: fn(edit LotDetails)) {
  (id, saved) = saved_lot(board, name)
  var changed = copy saved
  change(edit changed)
  _ = board.send(Server.lots.update(id, Edit.of(saved, changed)))
}

pub fn remove_lot(board: TestClient, name: Str) {
  (id, saved) = saved_lot(board, name)
  board.send(Server.lots.remove(id, Seen.of(saved)))
}

test "everyone sees the lots, and only the board adds, changes or removes one" with scenarios {
  play(() => {
    board = list_streets_and_church()
    kill()
    start([])
    for outsider in [contractor(), invited("ann").0] {
      expect saved_lot(outsider, "Church").1 == church(board)
      expect add_school(outsider) fails e and e.kind is :forbidden
      expect change_lot(outsider, "Church", it => { it.spaces = 9 }) fails e
        and e.kind is :forbidden
      expect remove_lot(outsider, "Church") fails e and e.kind is :forbidden
    }

    change_lot(board, "Church", it => { (it.spaces, it.beside) = (500, none) })
    expect saved_lot(board, "Church").1 == LotDetails { ..church(board), spaces: 500, beside: none }
    remove_lot(board, "Church")
    expect board.send(Server.sections.list()).lots.is_empty()
  })
}

test "a lot that makes no sense is refused" with scenarios {
  play(() => {
    board = list_streets()
    expect add_lot(board, it => { it.last_day = days.date(march(7)) }) fails e
      and e.message == "The last day can't be before the first."
    expect add_lot(board, it => { (it.beside, it.has_shuttle) = (none, false) }) fails e
      and e.message == "A lot has to be beside a section, or have a shuttle."
    expect add_lot(board, it => { it.beside = "missing" }) fails e and e.kind is :invalid

    // These don't fit the type, so they're sent as text.
    for (spaces, status) in [(0, 400), (501, 400), (1, 200)] {
      details = """
        "name": "Mill", "spaces": {spaces}, "first_day": "2027-03-08", "last_day": "2027-03-08",
        "beside": null, "has_shuttle": true
        """
      expect board.post("/_calls/lots/add", "\{\"details\": \{{details}}}").status() == status
    }
  })
}

test "no lot has the name of a section or of another lot" with scenarios {
  play(() => {
    board = list_streets_and_church()
    add_school(board)
    expect add_lot(board, it => { it.name = "Elm" }) fails e
      and e.message == "There's already a section called Elm."
    taken = "There's already a lot called Church."
    expect change_lot(board, "School", it => { it.name = " church" }) fails e and e.message == taken
    expect add_section(board, "CHURCH", 0, ["Gate"]) fails e and e.message == taken
    expect change_section(board, "Fir", it => { it.name = "Church" }) fails e and e.message == taken
  })
}

test "there are up to 20 lots" with scenarios {
  play(() => {
    board = list_streets()
    for i in 0..20 {
      add_lot(board, it => { it.name = "Lot {i}" })
    }

    expect add_school(board) fails e and e.message == "A neighborhood can have up to 20 lots."
    change_lot(board, "Lot 0", it => { it.spaces = 4 })
  })
}

test "a section with a lot beside it can't be removed" with scenarios {
  play(() => {
    board = list_streets_and_church()
    add_school(board)
    expect remove_section(board, "Fir") fails e and e.message == "The lot School is beside Fir."
    remove_lot(board, "School")
    remove_section(board, "Fir")
  })
}

test "a screen that's out of date neither undoes a change to a lot nor removes it" with scenarios {
  play(() => {
    board = list_streets_and_church()
    (id, seen) = saved_lot(board, "Church")
    change_lot(board, "Church", it => { it.spaces = 9 })
    stale = Edit.of(seen, LotDetails { ..seen, has_shuttle: false })
    expect board.send(Server.lots.update(id, stale)) fails e and e.code == "changed_elsewhere"
    expect board.send(Server.lots.remove(id, Seen.of(seen))) fails e
      and e.code == "changed_elsewhere"
  })
}

// ## Parking in them

// The words of each move that takes one of the household's cars away from home.
pub fn parks(client: TestClient) -> List<Text> {
  instructions(client)
    .map(it => copy (it.cut_text(": ").1 else ""))
    .filter(it => it != "Park at home")
}

test "the entrance can be closed while a lot is lent" with scenarios {
  play(() => {
    (_, con, ann) = (list_streets_and_church(), contractor(), resident("ann", "Elm", 1, 2))
    expect close(con, "Gate", 19, 21) fails e
      and e.message.starts_with("With Gate closed on Sun, Mar 21, 1 car")
    _ = close(con, "Gate", 10, 12)
    expect instructions(ann)[1..] == [
      "Between 6 pm on Tue, Mar 9 and 7 am on Wed, Mar 10: Park at Church, in space 1",
      "Between 6 pm on Fri, Mar 12 and 7 am on Sat, Mar 13: Park at home",
    ]
  })
}

test "a lot beside a home doesn't save it from being cut off, and a street wins a tie"
    with scenarios {
  play(() => {
    (board, con) = (list_streets_and_church(), contractor())
    add_school(board)
    ann = resident("ann", "Fir", 1, 1)
    _ = (close(con, "Oak", 10, 12), close(con, "Fir", 15, 16))
    expect parks(ann) == ["Park at School, in space 1", "Park on Oak, in space 1"]
  })
}

test "a change to a lot puts a closure on hold, or is refused if that has begun" with scenarios {
  (has_begun, change) = (each(false, true), each("remove", "shrink", "shorten", "move"))
  play(() => {
    (board, con, _) = (list_streets_and_church(), contractor(), resident("ann", "Elm", 2, 2))
    (_, fir) = (close(con, "Gate", 10, 12), section_id(con, "Fir"))
    if has_begun { wait_until(10, 9) }
    {
      match change {
        "remove" => remove_lot(board, "Church")
        "shrink" => change_lot(board, "Church", it => { it.spaces = 1 })
        "shorten" => change_lot(board, "Church", it => { it.last_day = days.date(march(11)) })
        else => change_lot(board, "Church", it => { it.beside = fir })
      }
    } catch refusal {
      expect has_begun and refusal.message.contains("That work has begun")
    }

    expect listed(con) == [if has_begun { "Gate Under way" } else { "Gate On hold" }]
    expect (board.send(Server.sections.list()).lots.values().first()?.details() == church(board))
      == has_begun
  })
}
