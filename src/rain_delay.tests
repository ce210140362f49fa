import tasks
import test_tabs { BrowserTab, css }
import server/scenarios { TestClient, anonymous, checkpoint, kill, start, wait }
import ../share/days
import ../share/days { in_march, march }
import ./cars { acknowledge_moves, instructions, own_cars }
import ./closures { Schedule, close, contractor, listed, move_to }
import ./households { change_household, resident }
import ./lots { add_lot, change_lot, list_streets_and_church, parks }
import ./main { play, wait_until }
import ./notices { mail_to }
import ./people { invited }
import ./sections { add_section, change_section, list_streets }

pub fn shown(client: TestClient, count: Int) -> Seen<Delay> {
  Seen.of(client.send(Server.rain_delay.preview(count)))
}

pub fn delay_by(client: TestClient, count: Int) {
  client.send(Server.rain_delay.confirm(shown(client, count)))
}

// Each closure's days, in order of the first.
fn dates(client: TestClient) -> List<Span> {
  client.send(Server.closures.schedule()).closures.map(it => it.days)
}

// Ann's car has the space on Oak while Fir is closed, and then Elm is. It returns the board, the
// contractor and Ann.
fn close_fir_then_elm() -> (TestClient, TestClient, TestClient) {
  (board, con, ann) = (list_streets(), contractor(), resident("ann", "Fir", 1, 1))
  _ = (close(con, "Fir", 4, 6), close(con, "Elm", 7, 8))
  acknowledge_moves(ann)
  expect mail_to("ann", checkpoint()).size <= 1
  (board, con, ann)
}

// ## What a delay does

test "a delay is shown first, and then moves the closures and the parking, with one mail"
    with scenarios {
  play(() => {
    ((_, con, ann), bo) = (close_fir_then_elm(), resident("bo", "Ash", 1, 1))
    (since, before, seen) = (checkpoint(), instructions(ann), shown(con, 2))
    expect seen.value.postponements.map(it => (it.closure.days, it.new_days))
      == [(in_march(4, 6), some(in_march(6, 8))), (in_march(7, 8), some(in_march(9, 10)))]
    expect dates(con) == [in_march(4, 6), in_march(7, 8)] and instructions(ann) == before
    expect mail_to("ann", since).is_empty() and not own_cars(ann).has_news

    con.send(Server.rain_delay.confirm(seen))
    [mailed] = mail_to("ann", since) else panic("there's one mail")
    expect mail_to("bo", since).is_empty() and mail_to("con", since).is_empty()
    if each(false, true) {
      kill()
      start([])
    }

    expect dates(con) == [in_march(6, 8), in_march(9, 10)]
    expect instructions(ann) == [
      "From 7 am on Mon, Mar 1: Park at home",
      "Between 6 pm on Fri, Mar 5 and 7 am on Sat, Mar 6: Park on Oak, in space 1",
      "Between 6 pm on Mon, Mar 8 and 7 am on Tue, Mar 9: Park at home",
    ]
    expect instructions(ann).all(it => mailed.contains(it)) and mail_to("ann", since).size == 1
    expect own_cars(ann).has_news and not own_cars(bo).has_news
  })
}

test "work that's under way runs longer, and its car stays where it is" with scenarios {
  play(() => {
    (_, con, ann) = close_fir_then_elm()
    wait_until(5, 10)
    delay_by(con, 3)
    expect dates(con) == [in_march(4, 9), in_march(10, 11)]
    expect instructions(ann) == [
      "From 7 am on Fri, Mar 5: Park on Oak, in space 1",
      "Between 6 pm on Tue, Mar 9 and 7 am on Wed, Mar 10: Park at home",
    ]
  })
}

test "work that has finished stays as it was, until there's nothing to delay" with scenarios {
  play(() => {
    (_, con, _) = close_fir_then_elm()
    wait_until(7, 10)
    since = checkpoint()
    delay_by(con, 1)
    expect dates(con) == [in_march(4, 6), in_march(7, 9)] and mail_to("ann", since).is_empty()
    wait_until(12, 10)
    expect shown(con, 1) fails e and e.message.starts_with("There's nothing to delay")
    expect con.send(Server.rain_delay.confirm(Seen.of(Delay {
      count: 1,
      postponements: [],
    }))) fails e and e.message.starts_with("There's nothing to delay")
  })
}

test "a car keeps its space, though a nearer one is free" with scenarios {
  play(() => {
    ((_, con, ann), bo) = (close_fir_then_elm(), resident("bo", "Fir", 1, 2))
    change_household(ann, it => it.cars.clear())
    delay_by(con, 7)
    expect dates(con) == [in_march(11, 13), in_march(14, 15)]
    expect instructions(bo)[1..] == [
      "Between 6 pm on Wed, Mar 10 and 7 am on Thu, Mar 11: Park on Elm, in space 1",
      "Between 6 pm on Sat, Mar 13 and 7 am on Sun, Mar 14: Park at home",
    ]
  })
}

test "a closure that's on hold stays as it is" with scenarios {
  play(() => {
    (_, con, ann) = close_fir_then_elm()
    change_household(ann, it => { it.walk_limit = 0 })
    delay_by(con, 2)
    expect dates(con) == [in_march(4, 6), in_march(9, 10)]
    expect listed(con) == ["Fir On hold", "Elm Confirmed"]
  })
}

test "two people can't both delay for the same rain, and the crew is told of the one that did"
    with scenarios {
  play(() => {
    (board, con, _) = close_fir_then_elm()
    (since, seen) = (checkpoint(), shown(con, 2))
    delay_by(board, 2)
    mails = mail_to("con", since)
    expect mails.size == 2
    expect mails.any(
      it => it.contains("Fir is on for Sat, Mar 6 to Mon, Mar 8. Those days replace")
    )
    expect mails.any(
      it => it.contains("Elm is on for Tue, Mar 9 to Wed, Mar 10. Those days replace")
    )
    expect con.send(Server.rain_delay.confirm(seen)) fails e
      and e.message.starts_with(
        "The closures have changed since they were shown, starting with Fir."
      )
    expect dates(con) == [in_march(6, 8), in_march(9, 10)]
  })
}

test "a delay is of 1 to 14 days, and only the contractor and the board can make one"
    with scenarios {
  play(() => {
    (_, con, ann) = close_fir_then_elm()
    confirming = Server.rain_delay.confirm(shown(con, 14))
    expect anonymous().send(confirming) fails e and e.kind is :signed_out
    for outsider in [ann, invited("new", :newcomer).0] {
      expect shown(outsider, 14) fails e and e.kind is :forbidden
      expect outsider.send(confirming) fails e and e.kind is :forbidden
    }

    // These don't fit the type, so they're sent as text.
    for count in [0, 15] {
      for (path, body) in [
        ("preview", "\{\"count\": {count}}"),
        ("confirm", "\{\"seen\": \{\"count\": {count}, \"postponements\": []}}"),
      ] {
        reply = con.post("/_calls/rain_delay/{path}", body)
        expect reply.status() == 400 and reply.contains("Enter a number from 1 to 14.")
      }
    }

    con.send(confirming)
    expect dates(con) == [in_march(18, 20), in_march(21, 22)]
  })
}

test "a closure can slide onto the old days of its section's next one" with scenarios {
  play(() => {
    (_, con) = (list_streets(), contractor())
    _ = (close(con, "Fir", 4, 5), close(con, "Fir", 6, 7))
    delay_by(con, 1)
    expect dates(con) == [in_march(5, 6), in_march(7, 8)]
  })
}

test "a delay that would make a closure last over 60 days is refused whole" with scenarios {
  day = each(2, 5)
  play(() => {
    (_, con) = (list_streets(), contractor())
    _ = (close(con, "Ash", 3, 62), close(con, "Fir", 10, 12))
    wait_until(day, 10)
    if day == 2 {
      delay_by(con, 1)
      expect dates(con) == [in_march(4, 63), in_march(11, 13)]
    } else {
      expect refusal_of(con, 1)
        == "The closure of Ash (Wed, Mar 3 to Sat, May 1) would last over 60 days."
    }
  })
}

// What a caller who skips the preview would send, if every closure is confirmed and unfinished.
pub fn made_up_delay(client: TestClient, count: Int) -> Seen<Delay> {
  Schedule { today, closures, .. } = client.send(Server.closures.schedule())
  postponements =
    closures.map(closure => Postponement { closure, new_days: closure.days.delayed(today, count) })
  Seen.of(Delay { count, postponements })
}

// Both the preview and a call that skips it are refused, in the same words, and nothing changes.
fn refusal_of(client: TestClient, count: Int) -> Text {
  before = client.send(Server.closures.schedule())
  client.send(Server.rain_delay.confirm(made_up_delay(client, count))) catch refusal {
    expect refusal.kind is :invalid
    expect shown(client, count) fails e and e.message == refusal.message
    expect client.send(Server.closures.schedule()) == before
    return refusal.message
  }

  panic("it's refused")
}

// ## Where a delay meets the other rules

test "a closure can be delayed to start a year ahead, and no further" with scenarios {
  play(() => {
    (_, con) = (list_streets(), contractor())
    _ = (close(con, "Elm", 4, 5), close(con, "Oak", 364, 364))
    expect refusal_of(con, 3) == "The closure of Oak (Sun, Feb 27) would start over a year ahead."
    delay_by(con, 2)
    expect dates(con) == [in_march(6, 7), in_march(366, 366)]
  })
}

test "a delay is refused if any closure has changed since it was shown, or has begun"
    with scenarios {
  (change, name) = each(("request", "Ash"), ("cancel", "Elm"), ("hold", "Fir"), ("begin", "Fir"))
  play(() => {
    (board, con, ann) = close_fir_then_elm()
    seen = shown(con, 2)
    match change {
      "request" => _ = close(board, "Ash", 20, 20)
      "cancel" => board.send(Server.closures.cancel(Seen.of(seen.value.postponements[1].closure)))
      "hold" => change_household(ann, it => { it.walk_limit = 0 })
      else => wait_until(4, 0)
    }

    before = dates(con)
    expect con.send(Server.rain_delay.confirm(seen)) fails e
      and e.message.contains("have changed since they were shown, starting with {name}.")
    expect dates(con) == before
  })
}

test "of two delays that are confirmed at once, just one is saved" with scenarios {
  play(() => {
    (board, con, _) = close_fir_then_elm()
    (callers, confirming) = ([copy board, copy con], Server.rain_delay.confirm(shown(con, 2)))
    simulate(only: [], () => {
      replies = tasks.map_index(2, i => callers[i].post_call(confirming))
      expect replies.count(reply => reply.status() == 200) == 1
      expect dates(con) == [in_march(6, 8), in_march(9, 10)]
    })
  })
}

test "a delay is saved whole or not at all, even if the server crashes or its disk fails"
    with scenarios {
  play(() => {
    (_, con, ann) = close_fir_then_elm()
    same_call = con.with_header("idempotency-key", "first")
    confirming = Server.rain_delay.confirm(shown(con, 2))
    _ = simulate(() => same_call.post_call(confirming))
    own = own_cars(ann)
    late = if own.has_news { 2 } else { 0 }
    expect dates(con) == [in_march(4 + late, 6 + late), in_march(7 + late, 8 + late)]
    expect own.cars[0].stays.map(it => it.days) == [in_march(4 + late, 6 + late)]

    same_call.send(confirming)
    expect dates(con) == [in_march(6, 8), in_march(9, 10)]
  })
}

test "whoever delayed a closure is told if it goes on hold" with scenarios {
  play(() => {
    (board, _, ann) = close_fir_then_elm()
    delay_by(board, 2)
    since = checkpoint()
    change_household(ann, it => { it.walk_limit = 0 })
    [mailed] = mail_to("admin", since) else panic("there's one mail")
    expect mailed.contains("Please don't close Fir for Sat, Mar 6 to Mon, Mar 8.")
  })
}

test "from 6 pm on its last day, a closure isn't delayed, and its car still goes home"
    with scenarios {
  is_late = each(false, true)
  play(() => {
    (_, con, ann) = close_fir_then_elm()
    if is_late { wait_until(6, 18) } else { wait_until(6, 17, minute: 59) }
    delay_by(con, 2)
    last = if is_late { 6 } else { 8 }
    expect dates(con) == [in_march(4, last), in_march(9, 10)]
    expect own_cars(ann).cars[0].stays.map(it => it.days) == [in_march(6, last)]
    expect own_cars(ann).has_news == not is_late
    wait_until(10, 18)
    expect shown(con, 1) fails e and e.message.starts_with("There's nothing to delay")
  })
}

test "a car that may have moved already is called home, and its space is kept for it"
    with scenarios {
  play(() => {
    (_, con) = (list_streets(), contractor())
    ann = resident("ann", "Fir", 1, 1)
    _ = (resident("bo", "Ash", 1, 1), close(con, "Fir", 4, 5), close(con, "Ash", 3, 5))
    wait_until(3, 20)
    delay_by(con, 2)
    expect instructions(ann)[..2] == [
      "From 7 am on Wed, Mar 3: Park at home",
      "Between 6 pm on Fri, Mar 5 and 7 am on Sat, Mar 6: Park on Oak, in space 1",
    ]

    // Only the space on Oak is left for a second car from Ash, and Ann's may be there tomorrow.
    expect resident("cy", "Ash", 1, 1) fails e and e.message.contains("Ash closed on Thu, Mar 4")
  })
}

test "a delay that needs a space that's promised for tomorrow waits for that closure to move"
    with scenarios {
  play(() => {
    (board, con) = (list_streets(), contractor())
    change_section(board, "Gate", it => { it.spare_spaces = 0 })
    (ann, _) = (resident("ann", "Fir", 1, 1), resident("bo", "Ash", 1, 1))
    (_, ash) = (close(con, "Fir", 3, 5), close(con, "Ash", 6, 7))
    wait_until(5, 10)
    expect refusal_of(con, 2)
      == "With Fir closed on Sat, Mar 6, 1 car would have no space within walking distance. The spaces that were promised for tomorrow can't go to other cars. To let the delay through, move the work on Ash (Sat, Mar 6 to Sun, Mar 7) to start on Sun, Mar 7."
    move_to(con, ash, 7, 8)
    delay_by(con, 2)
    expect dates(con) == [in_march(3, 7), in_march(9, 10)]
    expect parks(ann) == ["Park on Oak, in space 1"]
  })
}

test "a delay past a lot's last day is refused, unless its cars can go elsewhere" with scenarios {
  play(() => {
    (board, con) = (list_streets_and_church(), contractor())
    (ann, _) = (resident("ann", "Fir", 1, 1, takes_rides: true), close(con, "Oak", 17, 19))
    delay_by(con, 1)
    expect refusal_of(con, 1)
      == "With Oak closed on Sun, Mar 21, 1 car would have no space within walking distance. A lot's days don't slide with the work. To let the delay through, have the board borrow Church for longer, to cover Sun, Mar 21."

    add_lot(board, it => { (it.name, it.last_day) = ("Mill", days.date(march(30))) })
    wait_until(2, 9)
    since = checkpoint()
    delay_by(con, 1)
    expect mail_to("ann", since).size == 1
      and instructions(ann)[1..] == [
        "Between 6 pm on Thu, Mar 18 and 7 am on Fri, Mar 19: Park at Church, in space 1, with a ride on the shuttle",
        "Between 6 pm on Sat, Mar 20 and 7 am on Sun, Mar 21: Park at Mill, in space 1, with a ride on the shuttle",
        "Between 6 pm on Sun, Mar 21 and 7 am on Mon, Mar 22: Park at home",
      ]
  })
}

// ## What a refusal advises

test "a refusal doesn't advise moving a closure if the delay would still be refused"
    with scenarios {
  play(() => {
    (board, con) = (list_streets(), contractor())
    for (name, spaces) in [("Gate", 0), ("Ash", 0), ("Elm", 1)] {
      change_section(board, name, it => { it.spare_spaces = spaces })
    }

    _ = add_section(board, "Yew", 0, ["Elm"])
    _ = (resident("ann", "Fir", 1, 1), resident("bo", "Yew", 1, 2))
    _ = (close(con, "Fir", 3, 5), close(con, "Yew", 3, 8), close(con, "Elm", 6, 7))
    wait_until(5, 10)
    expect refusal_of(con, 2)
      == "With Fir and Yew closed on Sat, Mar 6, 1 car would have no space within walking distance. The spaces that were promised for tomorrow can't go to other cars."
  })
}

test "a refusal names the closure that's in the way, and not a lot that ends that day"
    with scenarios {
  play(() => {
    (board, con) = (list_streets_and_church(), contractor())
    change_section(board, "Gate", it => { it.spare_spaces = 0 })
    _ = add_section(board, "Yew", 0, ["Gate"])
    change_lot(board, "Church", it => { it.last_day = days.date(march(12)) })
    add_lot(board, it => { it.name = "Mill" })
    _ = (resident("ann", "Fir", 1, 1), resident("bo", "Ash", 1, 1))
    _ = resident("cy", "Yew", 1, 0, takes_rides: true)
    (_, _, ash) = (close(con, "Fir", 10, 12), close(con, "Yew", 10, 15), close(con, "Ash", 13, 14))
    wait_until(12, 10)
    refusal = refusal_of(con, 2)
    expect refusal.contains("Ash") and not refusal.contains("Church")
    move_to(con, ash, 14, 15)
    delay_by(con, 2)
  })
}

test "a refusal names the lot that would let the delay through" with scenarios {
  play(() => {
    (board, con) = (list_streets_and_church(), contractor())
    _ = (resident("ann", "Fir", 1, 0, takes_rides: true), close(con, "Fir", 18, 20))
    expect refusal_of(con, 1).contains("Church")
    change_lot(board, "Church", it => { it.last_day = days.date(march(21)) })
    delay_by(con, 1)
  })
}

test "if no one lot would do, a refusal gives days that the closure can really be moved to"
    with scenarios {
  is_hemmed_in = each(false, true)
  play(() => {
    (board, con) = (list_streets_and_church(), contractor())
    add_lot(board, it => { it.name = "Mill" })
    (_, fir) = (resident("ann", "Fir", 6, 0, takes_rides: true), close(con, "Fir", 18, 20))
    if is_hemmed_in { _ = close(con, "Fir", 14, 16) }
    first = if is_hemmed_in { 11 } else { 16 }
    expect refusal_of(con, 2).ends_with(
      "move the work on Fir (Thu, Mar 18 to Sat, Mar 20) to start on {days.text(march(first))}."
    )
    move_to(con, fir, first, first + 2)
    delay_by(con, 2)
  })
}

test "a closure isn't sent to days from which the delay would start it over a year ahead"
    with scenarios {
  first = each(365, 366)
  play(() => {
    (board, con) = (list_streets(), contractor())
    for (name, from, to) in [("A", 8, 8), ("B", 8, 8), ("C", first, 400), ("D", first, 400)] {
      add_lot(board, it => {
        (it.name, it.spaces) = (name, 1)
        (it.first_day, it.last_day) = (days.date(march(from)), days.date(march(to)))
      })
    }

    (_, fir) = (resident("ann", "Fir", 2, 0, takes_rides: true), close(con, "Fir", 8, 8))
    expect refusal_of(con, 1).ends_with(
      if first == 365 { "to start on Mon, Feb 28." } else { "don't slide with the work." }
    )

    move_to(con, fir, first, first)
    if first == 365 { delay_by(con, 1) } else { expect refusal_of(con, 1).contains("a year ahead") }
  })
}

// ## Through the page

fn ask_for(tab: BrowserTab, count: Str) {
  tab.type("Days to put it back", count)
  tab.click("Show the new days")
}

test "the contractor opens Rain delay, is shown the old and new days, and confirms"
    with scenarios, test_tabs {
  play(() => {
    (_, con, ann) = close_fir_then_elm()
    expect not ann.open_tab("/").is_visible("Rain delay")
    expect ann.open_tab("/rain-delay")
      .is_visible("Only the contractor and the board can plan closures.")
    tab = con.open_tab("/")
    tab.click("Rain delay")
    ask_for(tab, each("0", "15"))
    expect tab.is_visible("Enter a number from 1 to 14.")
      and not tab.is_visible("Confirm the delay")

    // What was shown for one number can't be confirmed for another.
    ask_for(tab, "1")
    expect tab.is_visible("Put the work back 1 day?")
    tab.type("Days to put it back", "2")
    expect not tab.is_visible("Confirm the delay")

    tab.click("Show the new days")
    expect tab.texts(css("tbody td")) == [
      "Fir", "Thu, Mar 4 to Sat, Mar 6", "Sat, Mar 6 to Mon, Mar 8",
      "Elm", "Sun, Mar 7 to Mon, Mar 8", "Tue, Mar 9 to Wed, Mar 10",
    ]
    expect dates(con) == [in_march(4, 6), in_march(7, 8)]
    tab.click("Confirm the delay")
    expect tab.is_visible("The work has been put back 2 days.")
    expect tab.texts(css("tbody td:nth-child(2)"))
      == ["Sat, Mar 6 to Mon, Mar 8", "Tue, Mar 9 to Wed, Mar 10"]
  })
}

test "a screen that was open while someone else delayed is refused, however often it's pressed"
    with scenarios, test_tabs {
  play(() => {
    (board, con, _) = close_fir_then_elm()
    (first, second) = (board.open_tab("/rain-delay"), con.open_tab("/rain-delay"))
    ask_for(first, "2")
    ask_for(second, "2")
    first.click("Confirm the delay")
    for _ in 0..2 {
      wait(1m)
      second.click("Confirm the delay")
      expect second.screen().contains("The closures have changed since they were shown")
      expect dates(con) == [in_march(6, 8), in_march(9, 10)]
    }

    second.click("Show the new days")
    expect second.texts(css("tbody td:nth-child(3)"))
      == ["Mon, Mar 8 to Wed, Mar 10", "Thu, Mar 11 to Fri, Mar 12"]
    expect not second.screen().contains("have changed")
  })
}

test "the screen says which closures stay as they are, and why a delay is refused"
    with scenarios, test_tabs {
  play(() => {
    (_, con) = (list_streets(), contractor())
    empty = con.open_tab("/rain-delay")
    ask_for(empty, "1")
    expect empty.screen().contains("There's nothing to delay")
    empty.close()

    _ = (close(con, "Oak", 3, 3), close(con, "Elm", 4, 4), close(con, "Ash", 3, 61))
    _ = (close(con, "Fir", 10, 12), close(con, "Gate", 20, 20), resident("bo", "Gate", 1, 0))
    wait_until(4, 19)
    tab = con.open_tab("/rain-delay")
    ask_for(tab, "1")
    expect tab.texts(css("tbody td:is(:first-child, :last-child)")) == [
      "Ash", "Wed, Mar 3 to Sat, May 1",
      "Elm", "No change: it ended at 6 pm",
      "Fir", "Thu, Mar 11 to Sat, Mar 13",
      "Gate", "No change: on hold",
    ]
    ask_for(tab, "2")
    expect tab.screen()
      .contains("The closure of Ash (Wed, Mar 3 to Fri, Apr 30) would last over 60")
    expect not tab.is_visible("Confirm the delay")
  })
}
