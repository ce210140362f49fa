import test_tabs { BrowserTab, css }
import server/scenarios { TestClient, wait }
import ../share/days { in_march, march }
import ./closures { as_seen, close, contractor, listed }
import ./households { resident }
import ./main { play }
import ./people { id_of, invited }
import ./roles { Role }
import ./sections { list_streets, section_id }

pub fn try_out(
  client: TestClient,
  section: Str,
  first: Int,
  last: Int,
  id: Text? = none,
) -> Preview {
  client.send(Server.outlook.preview(id, section_id(client, section), in_march(first, last)))
}

test "a preview counts the homes and cars on the busiest day, and saves nothing" with scenarios {
  play(() => {
    (_, con) = (list_streets(), contractor())
    _ = (resident("ann", "Fir", 2, 2), resident("bo", "Oak", 0, 0), resident("cy", "Ash", 1, 1))
    _ = (resident("di", "Gate", 3, 1), close(con, "Ash", 12, 12))
    :fits(impact, _) = try_out(con, "Oak", 10, 13) else panic("it fits")
    expect (impact.day, impact.homes, impact.homes_beyond, impact.cars) == (march(12), 3, 1, 3)
    expect impact.taken.get(section_id(con, "Elm")) == 2
      and impact.taken.get(section_id(con, "Gate")) == 1
    expect listed(con) == ["Ash Confirmed"]
  })
}

test "a preview that's short offers the next days that work, and tells only the board who"
    with scenarios {
  play(() => {
    (board, con) = (list_streets(), contractor())
    _ = (
      resident("ann", "Oak", 1, 1),
      close(con, "Elm", 10, 12),
      close(con, "Elm", 15, 16),
      close(con, "Fir", 30, 30),
    )
    :short(impact, shortfall, _) = try_out(con, "Ash", 9, 11) else panic("it's short")
    expect impact.day == march(10) and shortfall.later == in_march(17, 19) and shortfall.fits_alone
    expect shortfall.addresses.is_empty()
    expect try_out(board, "Ash", 9, 11) is :short(_, for_board, _)
      and for_board.addresses == ["ann's house"]
  })
}

test "a closure that's only short for another's promised space fits by itself" with scenarios {
  play(() => {
    (_, con) = (list_streets(), contractor())
    _ = (resident("ann", "Ash", 2, 1), resident("bo", "Fir", 1, 1))
    (fir, _) = (close(con, "Fir", 3, 3), close(con, "Ash", 4, 5))
    wait(48h)
    expect try_out(con, "Fir", 3, 4, id: fir) is :short(_, shortfall, _) and shortfall.fits_alone
  })
}

test "a closure that's being moved isn't counted twice" with scenarios {
  play(() => {
    (_, con) = (list_streets(), contractor())
    oak = close(con, "Oak", 10, 12)
    expect try_out(con, "Oak", 11, 13) is :objection(_)
    expect try_out(con, "Oak", 11, 13, id: oak) is :fits(impact, _) and impact.closed.size == 1
  })
}

// ## Through the page

fn choose(tab: BrowserTab, section: Str, first: Int, last: Int) {
  tab.type("Section", section)
  tab.type("First day, from 7 am", "2027-03-{first.zero_pad(2)}")
  tab.type("Last day, until 6 pm", "2027-03-{last.zero_pad(2)}")
}

test "the contractor sees who a closure cuts off, and requests it" with scenarios, test_tabs {
  play(() => {
    (_, con) = (list_streets(), contractor())
    _ = (resident("ann", "Fir", 2, 2), resident("bo", "Oak", 1, 1), resident("cy", "Oak", 0, 1))
    tab = con.open_tab("/closures/new")
    choose(tab, "Oak", 10, 9)
    expect tab.is_visible("Enter a first day, and a last day that isn't before it.")
    choose(tab, "Oak", 2, 4)
    expect tab.has_text(css(".alert"), "the earliest start is Wed, Mar 3")
    choose(tab, "Oak", 10, 12)
    expect tab.texts(css(".stats dd")) == ["Oak", "3", "1", "3"]
    expect tab.texts(css(".road .count")) == ["1", "2 of 2 taken", "1 of 1 taken", "1"]
    expect not tab.screen().contains("ann")

    // The map is inside the form, but its buttons don't send it.
    tab.click("Zoom in")
    expect listed(con).is_empty()

    tab.set_network(:lost_reply(1))
    tab.click("Request this closure")
    wait(45s)
    expect con.send(Server.closures.schedule()).closures.map(it => it.days) == [in_march(10, 12)]
  })
}

test "the preview counts the residents who haven't registered, and the request still goes through"
    with scenarios, test_tabs {
  play(() => {
    (_, con) = (list_streets(), contractor())
    _ = (resident("ann", "Oak", 1, 2), invited("bodil"), invited("cyrus"))
    tab = con.open_tab("/closures/new")
    choose(tab, "Elm", 10, 12)
    expect tab.texts(css(".alert p, p.alert")) == [
      "Every registered car that's cut off has a space within its household's walk.",
      "2 residents haven't registered, so no parking is planned for them.",
    ]

    expect not tab.screen().contains("bodil") and not tab.screen().contains("cyrus")
    tab.click("Request this closure")
    expect listed(con) == ["Elm Confirmed"]
  })
}

// One account is put through each role, and is disabled and enabled again.
test "the preview says that nobody is stranded just if every enabled resident has registered"
    with scenarios, test_tabs {
  set_time_limit(3m)
  has_registered = each(false, true)
  play(() => {
    (board, con) = (list_streets(), contractor())
    _ = if has_registered { resident("bo", "Fir", 0, 1) } else { invited("bo").0 }
    id = id_of(board, "bo")
    for role in Role.all {
      for is_disabled in [true, false] {
        board.send(Server.people.set_role(id, role))
        board.send(Server.people.set_disabled(id, is_disabled))
        tab = con.open_tab("/closures/new")
        choose(tab, "Elm", 10, 12)
        is_missing = role is :resident and not is_disabled and not has_registered
        expect tab.screen().contains("Nobody is stranded") == not is_missing
        expect tab.screen().contains("1 resident hasn't registered") == is_missing
        tab.close()
      }
    }
  })
}

test "a preview that's short counts those who haven't registered too" with scenarios, test_tabs {
  play(() => {
    (_, con) = (list_streets(), contractor())
    _ = (resident("ann", "Fir", 1, 0), invited("bo"))
    tab = con.open_tab("/closures/new")
    choose(tab, "Fir", 10, 12)
    expect tab.screen().contains("This can't be confirmed.")
    expect tab.is_visible("1 resident hasn't registered, so no parking is planned for them.")
  })
}

test "the contractor is told why a closure is short, and takes the days that are offered"
    with scenarios, test_tabs {
  play(() => {
    (_, con) = (list_streets(), contractor())
    _ = (resident("ann", "Fir", 4, 2), close(con, "Elm", 10, 12))
    tab = con.open_tab("/closures/new")
    choose(tab, "Oak", 20, 21)
    expect tab.texts(css(".alert p")) == [
      "This can't be confirmed. With Oak closed on Sat, Mar 20, 1 car would have no space within walking distance.",
      "More spare spaces would help on Elm or Ash.",
      "Other days won't help, since it doesn't fit even by itself.",
    ]

    expect tab.texts(css(".road .count")) == ["1", "2 of 2 taken", "1 of 1 taken", "1"]

    choose(tab, "Ash", 11, 12)
    expect tab.is_visible("No open section is within their walk.")
      and not tab.is_visible("Request this closure")
    tab.click("Try Sat, Mar 13 to Sun, Mar 14")
    tab.click("Request this closure")
    expect listed(con) == ["Elm Confirmed", "Ash Confirmed"]
  })
}

test "a request that's overtaken by another is refused, with the reason" with scenarios, test_tabs {
  play(() => {
    (board, con) = (list_streets(), contractor())
    _ = resident("ann", "Oak", 1, 1)
    tab = con.open_tab("/closures/new")
    choose(tab, "Ash", 10, 12)
    tab.set_network(:late_request(2s))
    tab.click("Request this closure")
    _ = close(board, "Elm", 12, 13)
    wait(10s)
    expect tab.has_text(css(".form-error"), "With Elm and Ash closed on Fri, Mar 12, 1 car")
    expect listed(con) == ["Elm Confirmed"]
  })
}

test "the contractor postpones a closure, and then cancels it" with scenarios, test_tabs {
  play(() => {
    (_, con) = (list_streets(), contractor())
    id = close(con, "Oak", 10, 12)
    tab = con.open_tab("/closures/{id}")
    tab.type("First day, from 7 am", "2027-03-17")
    tab.click("Save the new days")
    expect as_seen(con, id).value.days == in_march(17, 19)

    expect invited("ann").0
      .open_tab("/closures/{id}")
      .is_visible("Only the contractor and the board can plan closures.")
    tab.visit("/closures/{id}")
    tab.click("Cancel the closure")
    tab.click("Cancel it")
    expect listed(con).is_empty()
  })
}
