import server/scenarios { Checkpoint, checkpoint, kill, last_as_reply, start, wait }
import ../share/days { in_march }
import ./closures { as_seen, close, contractor, move_to }
import ./households { change_household, resident }
import ./main { play }
import ./people { id_of }
import ./sections { list_streets }
import ./state { SavedClosure }

// The text of each mail that they've been sent.
pub fn mail_to(name: Str, since: Checkpoint) -> List<Text> {
  wait(1m)
  since.outgoing_calls("MAIL {name}@example.com").map(call => call.body.replace("\r\n", "\n"))
}

test "a household is mailed its own moves once for each change, and nobody else is" with scenarios {
  play(() => {
    (_, con) = (list_streets(), contractor())
    _ = (resident("ann", "Fir", 2, 2), resident("bo", "Gate", 1, 1))
    since = checkpoint()
    oak = close(con, "Oak", 10, 12)
    [first] = mail_to("ann", since) else panic("there's one mail")
    expect first.contains(
      "ann 2\n- By 7 am on Wed, Mar 10: Park on Elm, in space 2\n- After 6 pm on Fri, Mar 12: Drive home"
    )
    expect first.contains("https://app.example/cars")

    con.send(Server.closures.cancel(as_seen(con, oak)))
    [_, second] = mail_to("ann", since) else panic("there are two mails")
    expect second.contains("ann 1 doesn't have to move.")
    expect mail_to("bo", since).is_empty() and mail_to("con", since).is_empty()
  })
}

test "the mail says by when a car has to leave a space that's paved the next morning"
    with scenarios {
  play(() => {
    (_, con) = (list_streets(), contractor())
    (_, _, since) = (resident("ann", "Fir", 1, 2), close(con, "Elm", 13, 14), checkpoint())
    _ = close(con, "Oak", 10, 12)
    mailed = mail_to("ann", since).last() else panic("there's a mail")
    expect mailed.contains("Park on Elm") and mailed.contains("7 am on Sat, Mar 13")
  })
}

test "whoever requested a closure is mailed if it goes on hold" with scenarios {
  play(() => {
    (_, con) = (list_streets(), contractor())
    (ann, oak) = (resident("ann", "Fir", 1, 2), close(con, "Oak", 10, 12))
    since = checkpoint()
    change_household(ann, it => { it.walk_limit = 1 })
    [mailed] = mail_to("con", since) else panic("there's one mail")
    expect mailed.contains("Please don't close Oak for Wed, Mar 10 to Fri, Mar 12.")
    expect mailed.contains("/closures/{oak}") and not mailed.contains("ann")
  })
}

test "a hold is mailed once to whoever requested the closure, and to whoever changed its days"
    with scenarios {
  play(() => {
    (board, con) = (list_streets(), contractor())
    (first, second) = each((copy con, copy board), (copy board, copy con))
    (ann, elm) = (resident("ann", "Elm", 1, 1), close(first, "Elm", 10, 12))
    move_to(second, elm, 10, 13)
    move_to(each(first, second), elm, 10, 14)
    since = checkpoint()
    change_household(ann, it => { it.walk_limit = 0 })
    for name in ["con", "admin"] {
      [mailed] = mail_to(name, since) else panic("{name} gets one mail")
      expect mailed.contains("Please don't close Elm for Wed, Mar 10 to Sun, Mar 14.")
    }
  })
}

test "a hold that an earlier release queued still goes to the requester" {
  var db = State {}
  held = SavedClosure {
    section_id: "elm",
    days: in_march(5, 6),
    is_confirmed: false,
    requester_id: "con",
  }

  db.closures.put("work", held)
  expect write(db, Clock.now(), "https://app.example", :on_hold("work"))?.user_id == "con"
}

test "a household is reminded once on each day that it has to move, even after a restart"
    with scenarios {
  play(() => {
    (board, con) = (list_streets(), contractor())
    _ = (resident("ann", "Fir", 1, 2), resident("bo", "Fir", 1, 2), close(con, "Oak", 3, 4))
    board.send(Server.people.set_disabled(id_of(board, "bo"), true))
    wait(1m)
    since = checkpoint()

    // The counts are taken at 11 am and 2 pm on the 2nd, and at 2 pm on each day after that.
    for (hours, count) in [(26, 0), (3, 1), (24, 1), (24, 2), (24, 2)] {
      wait(1h * hours)
      kill()
      start([])
      expect mail_to("ann", since).size == count
    }

    expect mail_to("bo", since).is_empty()
  })
}
