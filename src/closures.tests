import tasks
import test_tabs { css }
import server/scenarios { TestClient, anonymous, wait }
import ../share/days { in_march }
import ../share/travel
import ./cars { instructions, own_cars }
import ./households { resident }
import ./main { play, wait_until }
import ./neighborhood { set_time_zone }
import ./outlook { try_out }
import ./people { invited }
import ./sections { list_streets, remove_section, section_id }

pub fn contractor() -> TestClient { invited("con", :contractor).0 }

// Requests a closure for those days of March, and returns its id.
pub fn close(client: TestClient, section: Str, first: Int, last: Int) -> Text {
  client.send(Server.closures.request(section_id(client, section), in_march(first, last)))
}

pub fn as_seen(client: TestClient, id: Str) -> Seen<Closure> {
  closures = client.send(Server.closures.schedule()).closures
  Seen.of(closures.first_where(closure => closure.id == id) else panic("unlisted"))
}

pub fn move_to(client: TestClient, id: Str, first: Int, last: Int) {
  client.send(Server.closures.reschedule(as_seen(client, id), in_march(first, last)))
}

// Describes each closure, as in "Oak Confirmed".
pub fn listed(client: TestClient) -> List<Text> {
  Schedule { today, streets, closures } = client.send(Server.closures.schedule())
  closures.map(it => "{streets.name_of(it.section_id)} {it.phase(today).label}")
}

test "a closure is refused if the homes beyond it can't be parked" with scenarios {
  play(() => {
    (_, con) = (list_streets(), contractor())

    // From Fir, a walk of 2 reaches the three spaces on Elm and Ash, but not the one at the gate.
    _ = (resident("ann", "Fir", 2, 2), resident("bo", "Fir", 2, 2))
    expect close(con, "Oak", 10, 12) fails e
      and e.message
        == "With Oak closed on Wed, Mar 10, 1 car would have no space within walking distance."
    expect listed(con).is_empty()
    _ = close(con, "Fir", 10, 12)
    expect listed(con) == ["Fir Confirmed"]
  })
}

test "two closures that each leave a way around are refused together" with scenarios {
  play(() => {
    (_, con) = (list_streets(), contractor())
    _ = resident("ann", "Oak", 1, 1)
    _ = close(con, "Elm", 10, 12)
    expect close(con, "Ash", 12, 14) fails e
      and e.message.contains("Elm and Ash closed on Fri, Mar 12")
    _ = close(con, "Ash", 13, 14)
  })
}

test "of two closures that are requested at once and don't fit together, just one is confirmed"
    with scenarios {
  play(() => {
    (board, con) = (list_streets(), contractor())
    _ = resident("ann", "Oak", 1, 1)
    requests =
      ["Elm", "Ash"].map(name => Server.closures.request(section_id(con, name), in_march(10, 12)))
    simulate(only: [], () => {
      callers = [copy board, copy con]
      replies = tasks.map_index(2, i => callers[i].post_call(requests[i]))
      expect replies.count(reply => reply.status() == 200) == 1
      expect listed(con).size == 1
    })
  })
}

test "a request is saved once, even if the server crashes or its disk fails" with scenarios {
  play(() => {
    (_, con) = (list_streets(), contractor())
    _ = resident("ann", "Fir", 1, 2)
    same_call = con.with_header("idempotency-key", "first")
    request = Server.closures.request(section_id(con, "Oak"), in_march(10, 12))
    _ = simulate(() => same_call.post_call(request))
    _ = same_call.send(request)
    expect listed(con) == ["Oak Confirmed"]
  })
}

test "a closure needs a full day's notice, by the neighborhood's clock" with scenarios {
  play(() => {
    (board, con) = (list_streets(), contractor())
    expect close(con, "Oak", each(-5, 1, 2), 5) fails e
      and e.message.contains("earliest start is Wed, Mar 3")
    _ = close(con, "Oak", 3, 5)

    // It's now the 2nd in UTC, but still the 1st in Denver.
    wait(18h)
    expect close(con, "Elm", 3, 5) fails e and e.message.contains("earliest start is Thu, Mar 4")
    set_time_zone(board, "America/Denver")
    _ = close(con, "Elm", 3, 5)
  })
}

test "dates that can't be meant are refused, and so is closing a section twice" with scenarios {
  play(() => {
    (_, con) = (list_streets(), contractor())
    expect close(con, "Oak", 367, 367) fails e
      and e.message == "A closure has to start within a year."
    expect close(con, "Oak", 10, 70) fails e and e.message == "A closure can last up to 60 days."
    _ = (close(con, "Oak", 366, 366), close(con, "Oak", 10, 69))
    expect close(con, "Oak", 5, 10) fails e
      and e.message == "Oak is already closed Wed, Mar 10 to Sat, May 8."
    expect con.send(Server.closures.request("missing", in_march(5, 5))) fails e
      and e.kind is :invalid
  })
}

test "only the contractor and the board can request a closure" with scenarios {
  play(() => {
    request = Server.closures.request(section_id(list_streets(), "Oak"), in_march(10, 12))
    expect anonymous().send(request) fails e and e.kind is :signed_out
    expect invited("ann", each(:newcomer, :resident)).0.send(request) fails e
      and e.kind is :forbidden
  })
}

test "moving or canceling a closure frees its days, and a move that's refused changes nothing"
    with scenarios {
  play(() => {
    (_, con) = (list_streets(), contractor())
    _ = resident("ann", "Oak", 1, 1)
    (elm, ash) = (close(con, "Elm", 10, 12), close(con, "Ash", 13, 14))
    expect move_to(con, elm, 11, 13) fails e and e.message.contains("Sat, Mar 13, 1 car")
    expect as_seen(con, elm).value.days == in_march(10, 12)

    move_to(con, ash, 20, 21)
    move_to(con, elm, 11, 13)
    con.send(Server.closures.cancel(as_seen(con, elm)))
    move_to(con, ash, 11, 13)
    expect listed(con) == ["Ash Confirmed"]
  })
}

test "a closure isn't changed from a screen that's out of date, or by a resident" with scenarios {
  play(() => {
    (board, con, (ann, _)) = (list_streets(), contractor(), invited("ann"))
    oak = close(con, "Oak", 10, 12)
    stale = as_seen(con, oak)
    move_to(board, oak, 20, 22)
    expect con.send(Server.closures.cancel(stale)) fails e and e.code == "changed_elsewhere"
    expect con.send(Server.closures.reschedule(stale, in_march(10, 13))) fails e
      and e.code == "changed_elsewhere"
    expect ann.send(Server.closures.cancel(as_seen(ann, oak))) fails e and e.kind is :forbidden
    expect move_to(ann, oak, 10, 12) fails e and e.kind is :forbidden
  })
}

test "once work has begun it can end early or run longer, and then it's history" with scenarios {
  play(() => {
    (board, con) = (list_streets(), contractor())
    fir = close(con, "Fir", 3, 5)
    wait(72h)
    expect listed(con) == ["Fir Under way"]
    expect con.send(Server.closures.cancel(as_seen(con, fir))) fails e
      and e.message.contains("has begun")
    expect move_to(con, fir, 10, 12) fails e and e.message.contains("only its last day")
    expect move_to(con, fir, 3, 3) fails e and e.message == "The last day can't be before today."
    expect remove_section(board, "Fir") fails e and e.message.contains("hasn't finished")
    move_to(con, fir, 3, 9)
    move_to(con, fir, 3, 4)

    wait(24h)
    expect listed(con) == ["Fir Finished"]
    expect move_to(con, fir, 3, 9) fails e and e.message.contains("has finished")
    remove_section(board, "Fir")
    expect listed(con).is_empty()
  })
}

test "a closure can run longer until 6 pm on its last day, when its cars are called home"
    with scenarios {
  is_late = each(false, true)
  play(() => {
    (_, con) = (list_streets(), contractor())
    (ann, elm) = (resident("ann", "Elm", 1, 1), close(con, "Elm", 3, 5))
    if is_late {
      wait_until(5, 18)
      :objection(reason) = try_out(con, "Elm", 3, 6, id: elm) else panic("the preview objects")
      expect reason.ends_with("More work is a new request.")
      expect move_to(con, elm, 3, 6) fails e and e.message == reason
    } else {
      wait_until(5, 17, minute: 59)
      expect try_out(con, "Elm", 3, 6, id: elm) is :fits(_, _)
      move_to(con, elm, 3, 6)
    }

    night = if is_late {
      "Fri, Mar 5 and 7 am on Sat, Mar 6"
    } else {
      "Sat, Mar 6 and 7 am on Sun, Mar 7"
    }

    expect instructions(ann) == [
      "From 7 am on Fri, Mar 5: Park on Gate, in space 1",
      "Between 6 pm on {night}: Park at home",
    ]
  })
}

test "running longer can't newly cut off a car tomorrow, but can once the other closure has moved"
    with scenarios {
  play(() => {
    (_, con, ann) = (list_streets(), contractor(), resident("ann", "Fir", 1, 3))
    (elm, ash) = (close(con, "Elm", 3, 5), close(con, "Ash", 6, 7))
    wait_until(5, 10)
    :objection(reason) = try_out(con, "Elm", 3, 6, id: elm) else panic("the preview objects")
    expect reason.contains("Ash") and not reason.contains("Fir")
    expect move_to(con, elm, 3, 6) fails e and e.message == reason
    move_to(con, ash, 8, 9)
    move_to(con, elm, 3, 6)
    expect instructions(ann) == ["From 7 am on Fri, Mar 5: Park at home"]
  })
}

test "with a day's notice, running longer can cut off another car" with scenarios {
  play(() => {
    (_, con, ann) = (list_streets(), contractor(), resident("ann", "Fir", 1, 3))
    (elm, _) = (close(con, "Elm", 3, 5), close(con, "Ash", 6, 7))
    wait_until(4, 10)
    move_to(con, elm, 3, 6)
    expect instructions(ann) == [
      "From 7 am on Thu, Mar 4: Park at home",
      "Between 6 pm on Fri, Mar 5 and 7 am on Sat, Mar 6: Park on Gate, in space 1",
      "Between 6 pm on Sat, Mar 6 and 7 am on Sun, Mar 7: Park at home",
    ]
  })
}

// This goes by the moves that a household has. There are spaces enough for any closure here.
test "running longer is refused just from 6 pm, or if a car that's at home tonight would be cut off"
    with scenarios {
  set_time_limit(3m)
  (running, starting, home) = (each("Elm", "Oak"), each("Ash", "Fir"), each("Elm", "Ash", "Oak"))
  (hour, cars) = each((17, 0), (17, 1), (18, 1))
  play(() => {
    (_, con, ann) = (list_streets(), contractor(), resident("ann", home, cars, 3))
    (id, _) = (close(con, running, 3, 3), close(con, starting, 4, 4))
    wait_until(3, hour)
    streets = con.send(Server.sections.list())
    closed = [section_id(con, running), section_id(con, starting)]
    is_trapped = own_cars(ann).cars.any(car => car.stays.is_empty())
      and travel.cut_off(streets, closed).has(section_id(con, home))

    preview = try_out(con, running, 3, 4, id: id)
    if hour == 18 or is_trapped {
      expect move_to(con, id, 3, 4) fails e
        and preview is :objection(reason)
        and reason == e.message
    } else {
      expect preview is :fits(_, _)
      move_to(con, id, 3, 4)
    }
  })
}

test "a refusal to run longer names each closure that starts tomorrow, and no other"
    with scenarios {
  play(() => {
    (_, con, _) = (list_streets(), contractor(), resident("ann", "Oak", 1, 3))
    (elm, _, _) = (close(con, "Elm", 3, 5), close(con, "Ash", 6, 7), close(con, "Fir", 6, 6))
    _ = close(con, "Oak", 7, 7)
    wait_until(5, 10)
    expect move_to(con, elm, 3, 6) fails e
      and e.message.ends_with("The work on Ash and Fir starts tomorrow, so move that first.")
  })
}

test "turning the clock back doesn't let a closure run longer once its cars are called home"
    with scenarios {
  (day, hour) = each((5, 23), (6, 1))
  play(() => {
    (board, con, _) = (list_streets(), contractor(), resident("ann", "Elm", 1, 1))
    elm = close(con, "Elm", 3, 5)
    wait_until(day, hour)

    // It's early afternoon on the 5th there.
    set_time_zone(board, "Pacific/Pago_Pago")
    expect move_to(con, elm, 3, 6) fails e and e.message.ends_with("More work is a new request.")
  })
}

test "6 pm goes by the neighborhood's time zone" with scenarios {
  play(() => {
    (board, con) = (list_streets(), contractor())
    elm = close(con, "Elm", 3, 5)
    wait_until(4, 20)
    set_time_zone(board, "America/Denver")

    // These are 5:59 pm on the 5th and 6 pm on the 6th, in Denver.
    wait_until(6, 0, minute: 59)
    move_to(con, elm, 3, 6)
    wait_until(7, 1)
    expect move_to(con, elm, 3, 7) fails e and e.message.ends_with("More work is a new request.")
  })
}

test "a closure can still end early in the evening" with scenarios {
  play(() => {
    (_, con, ann) = (list_streets(), contractor(), resident("ann", "Elm", 1, 1))
    elm = close(con, "Elm", 3, 5)
    wait_until(4, 20)
    move_to(con, elm, 3, 6)
    move_to(con, elm, 3, 4)
    expect instructions(ann).last()
      == "Between 6 pm on Thu, Mar 4 and 7 am on Fri, Mar 5: Park at home"
    expect move_to(con, elm, 3, 5) fails e and e.message.contains("new request")
  })
}

// ## Through the page

test "the schedule shows what's closed on each day, and what has been repaved"
    with scenarios, test_tabs {
  play(() => {
    (_, con) = (list_streets(), contractor())
    _ = (close(con, "Ash", 12, 33), close(con, "Elm", 10, 12), close(con, "Fir", 3, 3))
    ann = resident("ann", "Oak", 0, 1)
    wait(72h)
    tab = ann.open_tab("/")
    expect tab.is_visible("Today is Thu, Mar 4 · 1 of 5 sections repaved")
    expect tab.texts(css("tbody td")) == [
      "Fir", "Wed, Mar 3", "None", "Finished",
      "Elm", "Wed, Mar 10 to Fri, Mar 12", "None", "Confirmed",
      "Ash", "Fri, Mar 12 to Fri, Apr 2", "None", "Confirmed",
    ]
    expect tab.is_visible("The streets on Wed, Mar 10")
      and tab.texts(css(".closed .name")) == ["Elm"]
    expect tab.count(css(".stats, .row-link")) == 0 and not tab.is_visible("Request a closure")

    // Each bar runs from under its first day to under its last, or to the edge.
    bars = tab.bounding_boxes(css(".bar"))
    expect bars.size == 2
    expect tab.texts(css(".timeline .label")) == ["Elm", "Ash"]
    for (day, in_elm, in_ash) in [
      ("Tue, Mar 9", false, false), ("Wed, Mar 10", true, false), ("Fri, Mar 12", true, true),
      ("Sat, Mar 13", false, true), ("Wed, Mar 31", false, true),
    ] {
      column = tab.bounding_box("Show {day}")
      expect bars[0].overlaps(column) == in_elm and bars[1].overlaps(column) == in_ash
    }

    tab.click("Show Fri, Mar 12")
    expect tab.texts(css(".cut_off .name")) == ["Oak", "Fir"]
    tab.click("Later weeks")
    expect tab.is_visible("The streets on Thu, Apr 1")
      and tab.texts(css(".repaved .name")) == ["Elm", "Fir"]
  })
}

test "the contractor's schedule has each day's figures, but not a closure that's on hold"
    with scenarios, test_tabs {
  play(() => {
    (_, con) = (list_streets(), contractor())
    _ = (close(con, "Oak", 10, 12), close(con, "Gate", 12, 13), resident("ann", "Fir", 2, 2))
    tab = con.open_tab("/?day=2027-03-12")
    expect tab.texts(css(".stats dd")) == ["Oak", "1", "1", "2"] and tab.is_visible("2 of 2 taken")
    expect tab.texts(css("tbody td:nth-child(n+3)"))
      == ["Fir", "Confirmed", "Elm, Ash, Oak, Fir", "On hold"]
    tab.click("Show Sat, Mar 13")
    expect tab.texts(css(".stats dd")) == ["Nothing", "0", "0", "0"]
      and tab.count(css(".closed")) == 0
  })
}
