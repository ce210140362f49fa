import test_tabs { BrowserTab, css }
import server/scenarios { TestClient, becomes_true, checkpoint, kill, start, wait }
import ../share/days
import ../share/days { march }
import ../share/moves { moves_for }
import ../share/streets { SectionDetails }
import ./account { signed_in }
import ./closures { as_seen, close, contractor, listed, move_to }
import ./households { change_household, resident }
import ./lots { add_lot, list_streets_and_church }
import ./main { play }
import ./notices { mail_to }
import ./people { invited }
import ./sections { add_section, change_section, list_streets, section_id }

pub fn own_cars(client: TestClient) -> OwnCars {
  client.send(Server.cars.mine()) else panic("unregistered")
}

pub fn acknowledge_moves(client: TestClient) {
  client.send(Server.cars.acknowledge(Seen.of(own_cars(client).cars)))
}

// The instructions for all of a household's cars.
pub fn instructions(client: TestClient) -> List<Text> {
  schedule = client.send(Server.closures.schedule())
  moves = own_cars(client).cars.flat_map(car => moves_for(car.stays, schedule.today))
  moves.map(move => "{move.when(schedule.today)}: {move.what(schedule.streets)}")
}

fn steps(tab: BrowserTab) -> List<Text> { tab.texts(css(".moves .when, .moves strong")) }

test "a household beyond the work is shown each move, and where that is" with scenarios, test_tabs {
  play(() => {
    (_, con) = (list_streets(), contractor())
    ann = resident("ann", "Fir", 1, 2)
    _ = (close(con, "Oak", 10, 14), close(con, "Elm", 12, 12), close(con, "Fir", 20, 20))
    tab = ann.open_tab("/cars")
    expect tab.texts(css(".lead strong")) == ["Wed, Mar 10 to Sun, Mar 14; Sat, Mar 20"]
    expect steps(tab) == [
      "From 7 am on Mon, Mar 1",
      "Park at home",
      "Between 6 pm on Tue, Mar 9 and 7 am on Wed, Mar 10",
      "Park on Elm, in space 1",
      "Between 6 pm on Thu, Mar 11 and 7 am on Fri, Mar 12",
      "Park on Ash, in space 1",
      "Between 6 pm on Sun, Mar 14 and 7 am on Mon, Mar 15",
      "Park at home",
      "Between 6 pm on Fri, Mar 19 and 7 am on Sat, Mar 20",
      "Park on Oak, in space 1",
      "Between 6 pm on Sat, Mar 20 and 7 am on Sun, Mar 21",
      "Park at home",
    ]
    expect tab.texts(css(".moves small"))[0].ends_with("It's a walk of 2 sections.")
    expect tab.texts(css(".closed .name")) == ["Oak"]
      and tab.texts(css(".cut_off .name")) == ["Fir"]
    expect tab.texts(css("g:has(> .pin) .name, .pin")) == ["Elm", "Your car", "Fir", "Your home"]

    tab.click("Show ann 1 on Fri, Mar 12")
    expect tab.texts(css(".closed .name")) == ["Elm", "Oak"]
    expect tab.texts(css("g:has(> .pin) .name, .pin")) == ["Ash", "Your car", "Fir", "Your home"]
  })
}

test "an open screen follows a new closure, and asks whether it has been seen"
    with scenarios, test_tabs {
  play(() => {
    (_, con) = (list_streets(), contractor())
    ann = resident("ann", "Fir", 2, 2)
    tab = ann.open_tab("/cars")
    expect tab.has_text(css(".lead"), "No confirmed closure cuts off your home.")
    _ = close(con, "Oak", 10, 12)
    expect becomes_true(15s, () => tab.is_visible("Park on Elm, in space 2"))
    expect tab.is_visible("Your 2 cars")
    tab.click("I've seen them")
    expect not own_cars(ann).has_news and not tab.is_visible("I've seen them")
  })
}

test "only a change to a household's own moves is news to it" with scenarios {
  play(() => {
    (_, con) = (list_streets(), contractor())
    (ann, elsewhere) = (resident("ann", "Fir", 1, 2), resident("cy", "Gate", 1, 1))
    oak = close(con, "Oak", 3, 8)
    seen = Seen.of(own_cars(ann).cars)
    expect own_cars(ann).has_news and not own_cars(elsewhere).has_news
    expect con.send(Server.cars.acknowledge(seen)) fails e and e.kind is :forbidden
    ann.send(Server.cars.acknowledge(seen))

    wait(72h)
    _ = resident("bo", "Fir", 1, 2)
    expect not own_cars(ann).has_news
    move_to(con, oak, 3, 6)
    expect ann.send(Server.cars.acknowledge(seen)) fails e and e.code == "changed_elsewhere"
    expect own_cars(ann).has_news
    wait(120h)
    expect not own_cars(ann).has_news
  })
}

test "moves outlast a restart, follow the days, and go when the closure or the car does"
    with scenarios {
  play(() => {
    (_, con) = (list_streets(), contractor())
    ann = resident("ann", "Fir", 2, 2)
    (_, later) = (close(con, "Oak", 3, 5), close(con, "Oak", 20, 21))
    con.send(Server.closures.cancel(as_seen(con, later)))
    change_household(ann, it => _ = it.cars.remove(0))
    kill()
    start([])
    wait(72h)
    expect instructions(ann) == [
      "From 7 am on Thu, Mar 4: Park on Elm, in space 2",
      "Between 6 pm on Fri, Mar 5 and 7 am on Sat, Mar 6: Park at home",
    ]
    wait(48h)
    expect instructions(ann) == ["From 7 am on Sat, Mar 6: Park at home"]
  })
}

test "a resident who hasn't registered is asked to" with scenarios, test_tabs {
  play(() => {
    tab = invited("ann").0.open_tab("/cars")
    tab.click("Register your household")
    expect tab.is_visible("You can register once the board has listed the streets.")
  })
}

test "the schedule tells a resident their next move, or that it's off" with scenarios, test_tabs {
  play(() => {
    (_, con) = (list_streets(), contractor())
    ann = resident("ann", "Fir", 1, 2)
    closures = [close(con, "Fir", 20, 20), close(con, "Oak", 10, 12)]
    tab = ann.open_tab("/")
    expect tab.texts(css(".reminders .line")) == [
      "ann 1: Park at home. From 7 am on Mon, Mar 1.",
      "ann 1: Park on Elm, in space 1. Between 6 pm on Tue, Mar 9 and 7 am on Wed, Mar 10.",
    ]
    for id in closures { con.send(Server.closures.cancel(as_seen(con, id))) }
    expect becomes_true(
      15s,
      () => tab.is_visible(
        "Your moves are off. If a car is in a spare space, please drive it home."
      ),
    )
  })
}

test "on the evening that its space is about to be paved, the schedule says where the car goes"
    with scenarios, test_tabs {
  play(() => {
    (_, con) = (list_streets(), contractor())
    (ann, _, _) = (resident("ann", "Fir", 1, 2), close(con, "Oak", 3, 6), close(con, "Elm", 4, 5))
    wait(58h)
    expect ann.open_tab("/").has_text(css(".reminders"), "Park on Ash")
  })
}

test "on every day, the schedule has the next change of place, with its deadline"
    with scenarios, test_tabs {
  set_time_limit(2m)
  play(() => {
    (_, con) = (list_streets(), contractor())
    ann = resident("ann", "Fir", 1, 2)
    _ = (close(con, "Oak", 3, 6), close(con, "Elm", 5, 5), close(con, "Fir", 8, 8))
    places = ["home", "home", "Elm", "Elm", "Ash", "Ash", "home", "Oak", "home"]
    for at in 0..places.size - 1 {
      next = at + (places[at..].find_where(place => place != places[at]) else panic("it goes home"))
      tab = ann.open_tab("/")
      expect tab.texts(css(".reminders .line")).any(line => {
        line.contains(places[next]) and line.contains("7 am on {days.text(march(next + 1))}")
      })

      tab.close()
      wait(24h)
    }
  })
}

test "a car that's already out is called home when its stay is called off"
    with scenarios, test_tabs {
  play(() => {
    (board, con) = (list_streets(), contractor())
    (ann, oak, _) = (resident("ann", "Fir", 1, 2), close(con, "Oak", 3, 3), close(con, "Elm", 4, 5))
    if each(false, true) { _ = close(con, "Fir", 20, 20) }

    // By 8 pm on the 2nd, the car is on Elm, which closes on the 4th.
    wait(35h)
    since = checkpoint()
    if each(false, true) {
      con.send(Server.closures.cancel(as_seen(con, oak)))
    } else {
      wait(16h)
      change_section(board, "Fir", fir => fir.joins.push(section_id(board, "Ash")))
    }

    mailed = mail_to("ann", since).last() else panic("there's a mail")
    from_today = "From 7 am on {days.text(ann.send(Server.closures.schedule()).today)}"
    expect mailed.contains("ann 1\n- {from_today}: Park at home")
    expect steps(ann.open_tab("/cars"))[..2] == [from_today, "Park at home"]
    expect ann.open_tab("/").has_text(css(".reminders"), "home")
  })
}

test "a home that two closures cut off together is shown that one is on hold"
    with scenarios, test_tabs {
  play(() => {
    (_, con) = (list_streets(), contractor())
    (ann, _, _) = (resident("ann", "Oak", 1, 2), invited("bo"), invited("cy"))
    _ = (close(con, "Elm", 10, 12), close(con, "Ash", 10, 12))
    expect listed(con) == ["Elm Confirmed", "Ash Confirmed"]
    change_household(ann, it => { it.walk_limit = 1 })
    expect listed(con) == ["Elm Confirmed", "Ash On hold"]
    expect ann.open_tab("/cars").texts(css("p.alert")) == [
      "The closure of Ash is on hold until every car has a space. You'll get new moves if it goes ahead.",
    ]
  })
}

test "a household is shown the lot and the space, and whether it's a walk or a ride"
    with scenarios, test_tabs {
  play(() => {
    (board, ann) = (list_streets_and_church(), resident("ann", "Elm", 1, 2))
    (bo, _) = (resident("bo", "Fir", 1, 0, takes_rides: true), close(board, "Gate", 10, 12))
    (walking, riding) = (ann.open_tab("/cars"), bo.open_tab("/cars"))
    expect steps(walking)[3] == "Park at Church, in space 1"
    expect walking.texts(css(".moves small"))[0] == "It's a walk of 2 sections."
    expect not walking.screen().contains("ride")

    expect steps(riding)[3] == "Park at Church, in space 2, with a ride on the shuttle"
    expect riding.texts(css(".moves small"))[0] == "It's a ride, since that's beyond your walk."
    expect riding.texts(css("g:has(> .pin) .name, .pin"))
      == ["Fir", "Your home", "Church", "Your car"]
    riding.visit("/")
    expect riding.has_text(css(".reminders"), "Park at Church, in space 2, with a ride")
  })
}

// ## The map's frame

// How many of those parts of the map are wholly in its frame.
fn in_frame(tab: BrowserTab, parts: Str) -> Int {
  frame = tab.bounding_box(css(".map .frame"))
  tab.bounding_boxes(parts).count(box => {
    frame.x <= box.x
      and box.x + box.width <= frame.x + frame.width
      and frame.y <= box.y
      and box.y + box.height <= frame.y + frame.height
  })
}

fn show_all(tab: BrowserTab) {
  if tab.is_enabled("Show all") { tab.click("Show all") }
  wait(1s)
}

fn open_sized(client: TestClient, address: Str, size: (Int, Int)) -> BrowserTab {
  tab = client.open_tab("/account")
  tab.resize(size.0, size.1)
  tab.visit(address)
  tab
}

test "a tall map opens at the home, and is whole on a printout or after Show all"
    with scenarios, test_tabs {
  size = each((1200, 900), (390, 800))
  play(() => {
    board = signed_in("admin")
    _ = add_section(board, "Gate", 1, [])
    for i in 1..=12 { _ = add_section(board, "Court {i}", 0, ["Gate"]) }
    (ann, _) = (resident("ann", "Court 1", 1, 1), close(board, "Court 1", 10, 12))
    tab = open_sized(ann, "/cars", size)
    expect in_frame(tab, css(".pin", text: "Your home")) == 1
    tab.set_printing(true)
    expect in_frame(tab, css(".road")) == 13
    tab.set_printing(false)
    for shown in [tab, open_sized(board, "/streets", size)] {
      show_all(shown)
      expect in_frame(shown, css(".road")) == 13
    }
  })
}

// Dead ends of that length leave the gate. The car rides to a lot, which is drawn under them all.
test "any map opens with the home large enough to read, and is whole after Show all or on paper"
    with scenarios, test_tabs {
  set_time_limit(3m)
  (dead_ends, length, home) =
    each((1, 1, 0), (6, 1, 5), (60, 1, 0), (60, 1, 30), (1, 14, 0), (9, 6, 8), (20, 3, 0))
  play(() => {
    board = signed_in("admin")
    gate = add_section(board, "Gate", 0, [])
    for i in 0..dead_ends {
      var previous = copy gate
      for j in 1..=length {
        details = SectionDetails { name: "Way {i}-{j}", joins: [copy previous] }
        previous = board.send(Server.sections.add(details))
      }
    }

    add_lot(board, it => { it.beside = none })
    ann = resident("ann", "Way {home}-{length}", 1, 0, takes_rides: true)
    _ = close(board, "Way {home}-1", 10, 12)
    (pin, places, count) =
      (css(".pin", text: "Your home"), css(".road, .lot"), dead_ends * length + 2)
    for size in [(1200, 900), (800, 400), (390, 800)] {
      tab = open_sized(ann, "/cars", size)
      expect in_frame(tab, pin) == 1
      expect not tab.bounding_box(pin).overlaps(tab.bounding_box(css(".zoomable-buttons")))

      // A wide map opens whole, unless that's on a phone.
      if length > dead_ends and size.0 > 390 {
        expect in_frame(tab, places) == count
      } else {
        expect tab.bounding_box(pin).height >= 15.0
      }

      tab.click("Zoom in")
      wait(1s)
      tab.set_printing(true)
      expect in_frame(tab, places) == count
      tab.set_printing(false)
      show_all(tab)
      expect in_frame(tab, places) == count
      tab.close()
    }
  })
}
