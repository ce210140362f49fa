import server/scenarios { Checkpoint, checkpoint, kill, last_as_reply, set_peer, start, wait }
import ../share/days
import ../share/days { in_march, march, Span }
import ../share/parking { Space, Stay }
import ./closures { as_seen, close, contractor, move_to }
import ./households { change_household, resident }
import ./main { play }
import ./people { id_of, invited }
import ./sections { list_streets, remove_section }
import ./state { SavedClosure }

// The text of each mail that they've been sent.
pub fn mail_to(name: Str, since: Checkpoint) -> List<Text> {
  wait(1m)
  since.outgoing_calls("MAIL {name}@example.com").map(call => call.body.replace("\r\n", "\n"))
}

test "a household is mailed its own moves once for each change, and nobody else is" with scenarios {
  play(() => {
    (_, con) = (list_streets(), contractor())
    _ = (resident("ann", "Fir", 2, 2), resident("bo", "Gate", 1, 1))
    since = checkpoint()
    oak = close(con, "Oak", 10, 12)
    [first] = mail_to("ann", since) else panic("there's one mail")
    expect first.contains(
      "ann 2\n- From 7 am on Mon, Mar 1: Park at home\n- Between 6 pm on Tue, Mar 9 and 7 am on Wed, Mar 10: Park on Elm, in space 2\n- Between 6 pm on Fri, Mar 12 and 7 am on Sat, Mar 13: Park at home"
    )
    expect first.contains("https://app.example/cars")

    con.send(Server.closures.cancel(as_seen(con, oak)))
    [_, second] = mail_to("ann", since) else panic("there are two mails")
    expect second.contains("ann 1\n- From 7 am on Mon, Mar 1: Park at home\n\n")
    expect mail_to("bo", since).is_empty() and mail_to("con", since).is_empty()
  })
}

test "the mail says by when a car has to leave a space that's paved the next morning"
    with scenarios {
  play(() => {
    (_, con) = (list_streets(), contractor())
    (_, _, since) = (resident("ann", "Fir", 1, 2), close(con, "Elm", 13, 14), checkpoint())
    _ = close(con, "Oak", 10, 12)
    mailed = mail_to("ann", since).last() else panic("there's a mail")
    expect mailed.contains("Park on Elm") and mailed.contains("7 am on Sat, Mar 13")
  })
}

test "whoever requested a closure is mailed if it goes on hold" with scenarios {
  play(() => {
    (_, con) = (list_streets(), contractor())
    (ann, oak) = (resident("ann", "Fir", 1, 2), close(con, "Oak", 10, 12))
    since = checkpoint()
    change_household(ann, it => { it.walk_limit = 1 })
    [mailed] = mail_to("con", since) else panic("there's one mail")
    expect mailed.contains("Please don't close Oak for Wed, Mar 10 to Fri, Mar 12.")
    expect mailed.contains("/closures/{oak}") and not mailed.contains("ann")
  })
}

test "a hold is mailed once to whoever requested the closure, and to whoever changed its days"
    with scenarios {
  play(() => {
    (board, con) = (list_streets(), contractor())
    (first, second) = each((copy con, copy board), (copy board, copy con))
    (ann, elm) = (resident("ann", "Elm", 1, 1), close(first, "Elm", 10, 12))
    move_to(second, elm, 10, 13)
    move_to(each(first, second), elm, 10, 14)
    since = checkpoint()
    change_household(ann, it => { it.walk_limit = 0 })
    for name in ["con", "admin"] {
      [mailed] = mail_to(name, since) else panic("{name} gets one mail")
      expect mailed.contains("Please don't close Elm for Wed, Mar 10 to Sun, Mar 14.")
    }
  })
}

test "each enabled contractor is mailed when someone else requests, moves or cancels a closure"
    with scenarios {
  play(() => {
    (board, con, _) = (list_streets(), contractor(), invited("dee", :contractor))
    board.send(Server.people.set_disabled(invited("eve", :contractor).1, true))
    since = checkpoint()
    fir = close(con, "Fir", 10, 12)
    [requested] = mail_to("dee", since) else panic("there's one mail")
    expect requested.contains("Fir is on for Wed, Mar 10 to Fri, Mar 12.")
    expect mail_to("con", since).is_empty()

    before_moving = checkpoint()
    move_to(board, fir, 15, 16)
    wait(1m)
    board.send(Server.closures.cancel(as_seen(board, fir)))
    for name in ["con", "dee"] {
      [moved, canceled] = mail_to(name, before_moving) else panic("{name} gets two mails")
      expect moved.contains("Fir is on for Mon, Mar 15 to Tue, Mar 16.")
      expect moved.contains("Those days replace Wed, Mar 10 to Fri, Mar 12.")
      expect canceled.contains("Fir is off for Mon, Mar 15 to Tue, Mar 16.")
    }

    expect mail_to("eve", since).is_empty() and mail_to("admin", since).is_empty()
  })
}

test "the contractor is mailed a hold on a closure that the board requested" with scenarios {
  play(() => {
    (board, _, ann) = (list_streets(), contractor(), resident("ann", "Fir", 1, 1))
    _ = close(board, "Fir", 10, 12)
    wait(1m)
    since = checkpoint()
    change_household(ann, it => { it.walk_limit = 0 })
    for name in ["con", "admin"] {
      [mailed] = mail_to(name, since) else panic("{name} gets one mail")
      expect mailed.contains("Fir is on hold.")
      expect mailed.contains("Please don't close Fir for Wed, Mar 10 to Fri, Mar 12.")
      expect not mailed.contains("ann's house") and not mailed.contains("ann 1")
    }
  })
}

test "a mail that calls work off names another closure of that section that stands" with scenarios {
  play(() => {
    (board, con) = (list_streets(), contractor())
    (held, ann) = (close(con, "Oak", 10, 12), resident("ann", "Fir", 1, 1))
    change_household(ann, it => { it.walk_limit = 2 })
    _ = (close(con, "Oak", 11, 12), close(con, "Oak", 20, 21), close(con, "Fir", 10, 12))
    wait(1m)
    since = checkpoint()
    board.send(Server.closures.cancel(as_seen(board, held)))
    [mailed] = mail_to("con", since) else panic("there's one mail")
    expect mailed.starts_with(
      "The closure of Oak is off for Wed, Mar 10 to Fri, Mar 12. Another closure of it still goes ahead, for Thu, Mar 11 to Fri, Mar 12. See"
    )
  })
}

test "the crew isn't mailed if the same days are saved again, or a repaved section is removed"
    with scenarios {
  play(() => {
    (board, con) = (list_streets(), contractor())
    (fir, since) = (close(con, "Fir", 3, 3), checkpoint())
    move_to(board, fir, 3, 3)
    wait(72h)
    remove_section(board, "Fir")
    expect mail_to("con", since).is_empty()
  })
}

test "a hold that an earlier release queued still goes to the requester" {
  var db = State {}
  held = SavedClosure {
    section_id: "elm",
    days: in_march(5, 6),
    is_confirmed: false,
    requester_id: "con",
  }

  db.closures.put("work", held)
  expect write(db, Clock.now(), "https://app.example", :on_hold("work"))?.user_id == "con"
}

test "a household is reminded once on each day that it has to move, even after a restart"
    with scenarios {
  play(() => {
    (board, con) = (list_streets(), contractor())
    _ = (resident("ann", "Fir", 1, 2), resident("bo", "Fir", 1, 2), close(con, "Oak", 3, 4))
    board.send(Server.people.set_disabled(id_of(board, "bo"), true))
    wait(1m)
    since = checkpoint()

    // The counts are taken at 11 am and 2 pm on the 2nd, and at 2 pm on each day after that.
    for (hours, count) in [(26, 0), (3, 1), (24, 1), (24, 2), (24, 2)] {
      wait(1h * hours)
      kill()
      start([])
      expect mail_to("ann", since).size == count
    }

    expect mail_to("bo", since).is_empty()
  })
}

test "a reminder that's held up until the morning doesn't put the move off until the evening"
    with scenarios {
  play(() => {
    (_, con) = (list_streets(), contractor())
    _ = (resident("ann", "Fir", 1, 2), close(con, "Oak", 3, 6))

    // The relay is down from 11 am on the 2nd to 5 am on the 3rd.
    wait(26h)
    set_peer("smtp", :down)
    wait(18h)
    since = checkpoint()
    set_peer("smtp", :ok)
    wait(30m)
    [mailed] = since.outgoing_calls("MAIL ann@example.com") else panic("there's one mail")
    expect mailed.body.contains("From 7 am on Wed, Mar 3: Park on Elm")
    expect not mailed.header("Subject").contains("this evening")
  })
}

test "however late a reminder is sent, it says \"this evening\" just if it lists a move for then"
    with scenarios {
  (days_late, is_canceled) = (each(0..3), each(false, true))
  play(() => {
    (_, con) = (list_streets(), contractor())
    (_, oak) = (resident("ann", "Fir", 1, 2), close(con, "Oak", 3, 4))
    wait(26h)
    set_peer("smtp", :down)
    wait(3h)
    if is_canceled { con.send(Server.closures.cancel(as_seen(con, oak))) }
    wait(24h * days_late)
    since = checkpoint()
    set_peer("smtp", :ok)
    wait(30m)
    mails = since.outgoing_calls("MAIL ann@example.com")
    expect not mails.is_empty()
    for mailed in mails {
      expect mailed.header("Subject").contains("this evening")
        == mailed.body.contains("6 pm on {days.text(march(2 + days_late))}")
    }
  })
}

// ## As a resident reads it

// A car's space on each day from March 1, or 0 for a day at home.
type SpaceNumber = Int where 0 <= it <= 2
type SpaceNumbers = List<SpaceNumber> where it.size <= 8

test "whoever does just what the mail says, however early or late, is in the right place each day" (
  places: SpaceNumbers,
) {
  var stays = List<Stay>()
  for at, number in places {
    if number == 0 { continue }
    is_longer = at > 0 and places[at - 1] == number
    first = if is_longer { stays.remove(stays.size - 1).days.first } else { march(at + 1) }
    space = Space { place_id: "elm", number }
    stays.push(Stay { space, days: Span { first, last: march(at + 1) } })
  }

  mailed = describe(State {}, CarStays { id: 0, name: "Van", stays }, march(1))
  for day in 1..=10 {
    expected = if places.get(day - 1) is some(n) and n > 0 { "space {n}" } else { "home" }
    expect places_allowed(mailed, day).all(place => place.ends_with(expected))
  }
}

// Where the car could be at noon on that day of March. A move may be made at once, unless its line
// says from when, and may be put off, unless its line says by when.
fn places_allowed(mailed: Str, day: Int) -> List<Text> {
  var allowed: List<Text> = ["wherever an earlier mail sent it"]
  for line in mailed.lines()[1..] {
    if day_in(line, "7 am") is some(deadline) and deadline <= day { allowed.clear() }
    if (day_in(line, "6 pm") else 0) < day { allowed.push(line) }
  }

  allowed
}

fn day_in(line: Str, hour: Str) -> Int? {
  List
    .filled_by(10, i => i + 1)
    .last_where(day => line.contains("{hour} on {days.text(march(day))}"))
}
