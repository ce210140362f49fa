import random
import test_tabs { BrowserTab, css }
import server/scenarios { TestClient, wait }
import ../share/days
import ../share/days { in_march, march }
import ./closures { as_seen, close, contractor, listed, move_to }
import ./households { change_household, resident }
import ./lots { add_lot, change_lot, list_streets_and_church }
import ./main { play, wait_until }
import ./people { id_of, invited }
import ./roles { Role }
import ./sections { list_streets, section_id }

pub fn try_out(
  client: TestClient,
  section: Str,
  first: Int,
  last: Int,
  id: Text? = none,
) -> Preview {
  client.send(Server.outlook.preview(id, section_id(client, section), in_march(first, last)))
}

test "a preview counts the homes and cars on the busiest day, and saves nothing" with scenarios {
  play(() => {
    (_, con) = (list_streets(), contractor())
    _ = (resident("ann", "Fir", 2, 2), resident("bo", "Oak", 0, 0), resident("cy", "Ash", 1, 1))
    _ = (resident("di", "Gate", 3, 1), close(con, "Ash", 12, 12))
    :fits(impact, _) = try_out(con, "Oak", 10, 13) else panic("it fits")
    expect (impact.day, impact.homes, impact.homes_beyond, impact.cars) == (march(12), 3, 1, 3)
    expect impact.taken.get(section_id(con, "Elm")) == 2
      and impact.taken.get(section_id(con, "Gate")) == 1
    expect listed(con) == ["Ash Confirmed"]
  })
}

test "a preview that's short offers the next days that work, and tells only the board who"
    with scenarios {
  play(() => {
    (board, con) = (list_streets(), contractor())
    _ = (
      resident("ann", "Oak", 1, 1),
      close(con, "Elm", 10, 12),
      close(con, "Elm", 15, 16),
      close(con, "Fir", 30, 30),
    )
    :short(impact, shortfall, _) = try_out(con, "Ash", 9, 11) else panic("it's short")
    expect impact.day == march(10) and shortfall.later == in_march(17, 19) and shortfall.fits_alone
    expect shortfall.addresses.is_empty()
    expect try_out(board, "Ash", 9, 11) is :short(_, for_board, _)
      and for_board.addresses == ["ann's house"]
  })
}

test "a closure that's only short for another's promised space fits by itself" with scenarios {
  play(() => {
    (_, con) = (list_streets(), contractor())
    _ = (resident("ann", "Ash", 2, 1), resident("bo", "Fir", 1, 1))
    (fir, _) = (close(con, "Fir", 3, 3), close(con, "Ash", 4, 5))
    wait(48h)
    expect try_out(con, "Fir", 3, 4, id: fir) is :short(_, shortfall, _) and shortfall.fits_alone
  })
}

test "a closure that's being moved isn't counted twice" with scenarios {
  play(() => {
    (_, con) = (list_streets(), contractor())
    oak = close(con, "Oak", 10, 12)
    expect try_out(con, "Oak", 11, 13) is :objection(_)
    expect try_out(con, "Oak", 11, 13, id: oak) is :fits(impact, _) and impact.closed.size == 1
  })
}

test "a preview offers the days on which a lot is first lent, and never says that earlier ones won't help"
    with scenarios {
  play(() => {
    (_, con, _) = (list_streets_and_church(), contractor(), resident("ann", "Elm", 1, 2))
    expect try_out(con, "Gate", 3, 5) is :short(_, early, _) and early.later == in_march(8, 10)
    expect try_out(con, "Gate", 19, 21) is :short(_, late, _)
      and late.later is none
      and late.fits_alone
    expect try_out(con, "Gate", 10, 12) is :fits(impact, _)
      and (impact.in_lots, impact.rides) == (1, 0)

    _ = resident("bo", "Fir", 1, 1)
    expect try_out(con, "Gate", 3, 5) is :short(_, hopeless, _) and not hopeless.fits_alone
  })
}

test "a lot that's lent in the far future isn't offered" with scenarios {
  play(() => {
    (board, _) = (list_streets_and_church(), resident("ann", "Elm", 1, 2))
    end = days.date(days.last_possible)
    change_lot(board, "Church", it => { (it.first_day, it.last_day) = (end, end) })
    expect try_out(board, "Gate", 3, 5) is :short(_, shortfall, _) and shortfall.later is none
  })
}

test "a preview counts a ride that isn't on the busiest day, and those of a day that's short"
    with scenarios {
  play(() => {
    (_, con) = (list_streets_and_church(), contractor())
    _ = (resident("ann", "Fir", 1, 1, takes_rides: true), resident("bo", "Elm", 1, 1))
    _ = (close(con, "Elm", 10, 10), close(con, "Oak", 12, 12))
    expect try_out(con, "Fir", 10, 12) is :fits(impact, _)
      and (impact.day, impact.in_lots, impact.rides) == (march(10), 1, 1)

    // Only Bo, who hasn't agreed to rides, is left without a space.
    expect try_out(con, "Gate", 15, 15) is :short(short, _, _)
      and (short.cars, short.in_lots, short.rides) == (2, 1, 1)
  })
}

test "the days that are offered are the earliest later ones whose preview fits" with scenarios {
  set_time_limit(3m)
  seed = each(0..8)
  play(() => {
    var rng = random.new(seed)
    board = list_streets()
    _ = (
      resident("ann", "Fir", 3, 1, takes_rides: true),
      resident("bo", "Ash", 2, 0, takes_rides: true),
    )
    for i in 0..4 {
      (first, length) = (march(3 + rng.below(12)), rng.below(8))
      add_lot(board, it => {
        (it.name, it.spaces) = ("Lot {i}", 2)
        (it.first_day, it.last_day) = (days.date(first), days.date(first + length))
      })
    }

    for _ in 0..6 {
      first = 3 + rng.below(15)
      _ = close(board, ["Ash", "Fir"][rng.below(2)], first, first + rng.below(2)) catch _ {
        continue
      }
    }

    length = rng.below(3)
    previews = List.filled_by(22, i => try_out(board, "Fir", 3 + i, 3 + i + length))
    for at, preview in previews {
      :short(_, shortfall, _) = preview else continue
      gap = previews[at..].find_where(it => it is :fits(_, _))
      expect shortfall.later == gap.map(n => in_march(3 + at + n, 3 + at + n + length))
      expect shortfall.fits_alone or not previews.any(it => it is :fits(_, _))
    }
  })
}

// ## Through the page

fn choose(tab: BrowserTab, section: Str, first: Int, last: Int) {
  tab.type("Section", section)
  tab.type("First day, from 7 am", "2027-03-{first.zero_pad(2)}")
  tab.type("Last day, until 6 pm", "2027-03-{last.zero_pad(2)}")
}

test "the contractor sees who a closure cuts off, and requests it" with scenarios, test_tabs {
  play(() => {
    (_, con) = (list_streets(), contractor())
    _ = (resident("ann", "Fir", 2, 2), resident("bo", "Oak", 1, 1), resident("cy", "Oak", 0, 1))
    tab = con.open_tab("/closures/new")
    choose(tab, "Oak", 10, 9)
    expect tab.is_visible("Enter a first day, and a last day that isn't before it.")
    choose(tab, "Oak", 2, 4)
    expect tab.has_text(css(".alert"), "the earliest start is Wed, Mar 3")
    choose(tab, "Oak", 10, 12)
    expect tab.texts(css(".stats dd")) == ["Oak", "3", "1", "3"]
    expect tab.texts(css(".road .count")) == ["1", "2 of 2 taken", "1 of 1 taken", "1"]
    expect not tab.screen().contains("ann")

    // The map is inside the form, but its buttons don't send it.
    tab.click("Zoom in")
    expect listed(con).is_empty()

    tab.set_network(:lost_reply(1))
    tab.click("Request this closure")
    wait(45s)
    expect con.send(Server.closures.schedule()).closures.map(it => it.days) == [in_march(10, 12)]
  })
}

test "the preview counts the residents who haven't registered, and the request still goes through"
    with scenarios, test_tabs {
  play(() => {
    (_, con) = (list_streets(), contractor())
    _ = (resident("ann", "Oak", 1, 2), invited("bodil"), invited("cyrus"))
    tab = con.open_tab("/closures/new")
    choose(tab, "Elm", 10, 12)
    expect tab.texts(css(".alert p, p.alert")) == [
      "Every registered car that's cut off has a space within its household's walk.",
      "2 residents haven't registered, so no parking is planned for them.",
    ]

    expect not tab.screen().contains("bodil") and not tab.screen().contains("cyrus")
    tab.click("Request this closure")
    expect listed(con) == ["Elm Confirmed"]
  })
}

// One account is put through each role, and is disabled and enabled again.
test "the preview says that nobody is stranded just if every enabled resident has registered"
    with scenarios, test_tabs {
  set_time_limit(3m)
  has_registered = each(false, true)
  play(() => {
    (board, con) = (list_streets(), contractor())
    _ = if has_registered { resident("bo", "Fir", 0, 1) } else { invited("bo").0 }
    id = id_of(board, "bo")
    for role in Role.all {
      for is_disabled in [true, false] {
        board.send(Server.people.set_role(id, role))
        board.send(Server.people.set_disabled(id, is_disabled))
        tab = con.open_tab("/closures/new")
        choose(tab, "Elm", 10, 12)
        is_missing = role is :resident and not is_disabled and not has_registered
        expect tab.screen().contains("Nobody is stranded") == not is_missing
        expect tab.screen().contains("1 resident hasn't registered") == is_missing
        tab.close()
      }
    }
  })
}

test "a preview that's short counts those who haven't registered too" with scenarios, test_tabs {
  play(() => {
    (_, con) = (list_streets(), contractor())
    _ = (resident("ann", "Fir", 1, 0), invited("bo"))
    tab = con.open_tab("/closures/new")
    choose(tab, "Fir", 10, 12)
    expect tab.screen().contains("This can't be confirmed.")
    expect tab.is_visible("1 resident hasn't registered, so no parking is planned for them.")
  })
}

test "the contractor is told why a closure is short, and takes the days that are offered"
    with scenarios, test_tabs {
  play(() => {
    (_, con) = (list_streets(), contractor())
    _ = (resident("ann", "Fir", 4, 2), close(con, "Elm", 10, 12))
    tab = con.open_tab("/closures/new")
    choose(tab, "Oak", 20, 21)
    expect tab.texts(css(".alert p")) == [
      "This can't be confirmed. With Oak closed on Sat, Mar 20, 1 car would have no space within walking distance.",
      "More spare spaces would help on Elm or Ash.",
      "Other days won't help, since it doesn't fit even by itself.",
    ]

    expect tab.texts(css(".road .count")) == ["1", "2 of 2 taken", "1 of 1 taken", "1"]

    choose(tab, "Ash", 11, 12)
    expect tab.is_visible("No open section is within their walk.")
      and not tab.is_visible("Request this closure")
    tab.click("Try Sat, Mar 13 to Sun, Mar 14")
    tab.click("Request this closure")
    expect listed(con) == ["Elm Confirmed", "Ash Confirmed"]
  })
}

test "a request that's overtaken by another is refused, with the reason" with scenarios, test_tabs {
  play(() => {
    (board, con) = (list_streets(), contractor())
    _ = resident("ann", "Oak", 1, 1)
    tab = con.open_tab("/closures/new")
    choose(tab, "Ash", 10, 12)
    tab.set_network(:late_request(2s))
    tab.click("Request this closure")
    _ = close(board, "Elm", 12, 13)
    wait(10s)
    expect tab.has_text(css(".form-error"), "With Elm and Ash closed on Fri, Mar 12, 1 car")
    expect listed(con) == ["Elm Confirmed"]
  })
}

test "the contractor postpones a closure, and then cancels it" with scenarios, test_tabs {
  play(() => {
    (_, con) = (list_streets(), contractor())
    id = close(con, "Oak", 10, 12)
    tab = con.open_tab("/closures/{id}")
    tab.type("First day, from 7 am", "2027-03-17")
    tab.click("Save the new days")
    expect as_seen(con, id).value.days == in_march(17, 19)

    expect invited("ann").0
      .open_tab("/closures/{id}")
      .is_visible("Only the contractor and the board can plan closures.")
    tab.visit("/closures/{id}")
    tab.click("Cancel the closure")
    tab.click("Cancel it")
    expect listed(con).is_empty()
  })
}

test "the contractor is shown the cars in lots and the rides, and not whose they are"
    with scenarios, test_tabs {
  play(() => {
    (_, con) = (list_streets_and_church(), contractor())
    _ = (resident("ann", "Elm", 1, 2), resident("bodil", "Fir", 2, 0, takes_rides: true))
    tab = con.open_tab("/closures/new")
    choose(tab, "Gate", 3, 5)
    expect not tab.screen().contains("Other days won't help")
    tab.click("Try Mon, Mar 8 to Wed, Mar 10")
    expect tab.texts(css(".stats dt"))[3..] == ["Cars to park", "Cars in lots", "Rides"]
    expect tab.texts(css(".stats dd"))[3..] == ["3", "3", "2"]
    expect tab.has_text(css(".alert"), "walk, or a ride that they've agreed to.")
    expect not tab.screen().contains("bodil")

    _ = resident("cy", "Gate", 1, 1)
    choose(tab, "Gate", 10, 12)
    expect tab.is_visible("More spaces would help at Church.")
  })
}

// ## Why a closure is on hold

fn see_why(client: TestClient) -> List<Text> {
  tab = client.open_tab("/")
  tab.click("See why")
  expect not tab.is_visible("Request it again")
  tab.texts(css(".alert p, p.alert"))
}

test "See why says who lacks a space, even when it's too late to ask for those days again"
    with scenarios, test_tabs {
  (today, short_day, earliest) =
    each((3, "Thu, Mar 4", "Fri, Mar 5"), (5, "Fri, Mar 5", "Sun, Mar 7"))
  play(() => {
    (board, con, ann) = (list_streets(), contractor(), resident("ann", "Fir", 1, 1))
    fir = close(con, "Fir", 4, 6)
    wait_until(3, 10)
    change_household(ann, it => { it.walk_limit = 0 })
    wait_until(today, 11)
    notice = "Residents need a full day's notice, so the earliest start is {earliest}."
    shown: List<Text> = [
      "This can't be confirmed. With Fir closed on {short_day}, 1 car would have no space within walking distance.",
      "Left without a space: ann's house.",
      "No open section is within their walk.",
      "Other days won't help, since it doesn't fit even by itself.",
      copy notice,
    ]
    expect see_why(board) == shown and see_why(con) == shown.filter(it => not it.contains("ann"))
    expect move_to(con, fir, 4, 6) fails e and e.message == notice
  })
}

test "See why says who a hold was for, though the earliest start would fit"
    with scenarios, test_tabs {
  play(() => {
    (board, con) = (list_streets(), contractor())
    (_, ash) = (close(con, "Elm", 3, 4), close(con, "Ash", 4, 6))
    wait_until(3, 10)
    _ = resident("ann", "Oak", 1, 1)
    expect see_why(board)[..2] == [
      "This can't be confirmed. With Elm and Ash closed on Thu, Mar 4, 1 car would have no space within walking distance.",
      "Left without a space: ann's house.",
    ]
    expect move_to(con, ash, 4, 6) fails e and e.message.contains("earliest start is Fri, Mar 5")

    tab = con.open_tab("/closures/{ash}")
    tab.click("Try Fri, Mar 5 to Sun, Mar 7")
    tab.click("Request it again")
    expect listed(con) == ["Elm Under way", "Ash Confirmed"]
  })
}

// Ann can only be parked on the days that Church is lent. Another closure of Fir may have one of
// those, which is one more reason that the hold's own days can't be had.
test "on any day, each run of a hold's days shows the first that's short and hasn't passed"
    with scenarios {
  set_time_limit(2m)
  (lent, is_replaced) = (each(10, 11, 13), each(false, true))
  play(() => {
    (board, con) = (list_streets_and_church(), contractor())
    (_, fir) = (resident("ann", "Fir", 1, 0, takes_rides: true), close(con, "Fir", 10, 13))
    change_lot(board, "Church", it => {
      (it.first_day, it.last_day) = (days.date(march(lent)), days.date(march(lent)))
    })

    if is_replaced { _ = close(con, "Fir", lent, lent) }
    for today in 8..=14 {
      wait_until(today, 19)
      for first in 10..=13 {
        for last in first..=13 {
          short_day =
            [10, 11, 12, 13].first_where(it => max(first, today) <= it <= last and it != lent)
          match try_out(board, "Fir", first, last, id: fir) {
            :short(impact, shortfall, _) =>
              expect short_day == impact.day - march(0) and shortfall.addresses == ["ann's house"]
            :fits(_, _) => expect short_day is none and first >= today + 2 and not is_replaced
            :objection(_) => expect short_day is none
          }
        }
      }
    }
  })
}
