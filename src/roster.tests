import test_tabs { css }
import server/scenarios
import ../share/days { march }
import ./account { signed_in }
import ./cars { acknowledge_moves }
import ./closures { close, contractor }
import ./households { resident }
import ./lots { add_lot, list_streets_and_church }
import ./main { play, wait_until }
import ./people { invited }
import ./sections { list_streets }

test "the board sees who has to move, who knows it, and who hasn't registered"
    with scenarios, test_tabs {
  play(() => {
    (board, con, _) = (list_streets(), contractor(), invited("di"))
    (ann, _, _) =
      (resident("ann", "Fir", 1, 2), resident("bo", "Oak", 2, 1), resident("cy", "Gate", 0, 3))
    _ = close(con, "Oak", 10, 12)
    acknowledge_moves(ann)
    board.send(Server.people.set_disabled(invited("gone").1, true))

    tab = board.open_tab("/households")
    expect tab.is_visible("3 households, with 3 cars")
    expect tab.is_visible("No parking is planned for residents who haven't registered: di.")
    expect tab.texts(css("[aria-label=Households] tbody td:not(:last-child)")) == [
      "ann's house", "ann", "Fir", "1", "2", "No", "Seen",
      "cy's house", "cy", "Gate", "0", "3", "No", "None",
      "bo's house", "bo", "Oak", "2", "1", "No", "Not seen yet",
    ]
    expect tab.texts(css(".parking tbody td")) == [
      "ann 1", "ann's house", "Wed, Mar 10 to Fri, Mar 12", "Ash", "1",
      "bo 1", "bo's house", "Wed, Mar 10 to Fri, Mar 12", "Elm", "1",
      "bo 2", "bo's house", "Wed, Mar 10 to Fri, Mar 12", "Elm", "2",
    ]

    tab.click("Remove bo's house")
    tab.click("Remove")
    expect tab.texts(css(".parking tbody td:first-child")) == ["ann 1"]
    for outsider in [con, ann] {
      expect outsider.send(Server.roster.list()) fails e and e.kind is :forbidden
    }
  })
}

test "the board sees who has agreed to rides, and which stays are rides" with scenarios, test_tabs {
  play(() => {
    board = list_streets_and_church()
    _ = (resident("ann", "Fir", 2, 1, takes_rides: true), close(board, "Fir", 10, 12))
    tab = board.open_tab("/households")
    expect tab.texts(css("[aria-label=Households] tbody td"))[5] == "Agreed"
    expect tab.texts(css(".parking tbody td:nth-child(4)")) == ["Church Ride", "Oak"]
  })
}

test "Riders has each household with a ride that day, and only the board can open it"
    with scenarios, test_tabs {
  play(() => {
    (board, con) = (list_streets_and_church(), contractor())
    add_lot(board, it => { (it.name, it.beside) = ("Depot", none) })

    // Cy walks to Church, and Di stays at home, so neither is a rider.
    (ann, _) = (resident("ann", "Fir", 1, 0, takes_rides: true), close(con, "Fir", 10, 12))
    _ = (
      resident("bo", "Fir", 3, 0, takes_rides: true),
      resident("di", "Ash", 0, 0, takes_rides: true),
    )
    _ = (resident("cy", "Gate", 1, 1, takes_rides: true), close(con, "Gate", 15, 15))
    tab = board.open_tab("/households")
    tab.click("Riders")
    expect tab.is_visible("Riders on Mon, Mar 1") and tab.is_visible("Nobody has a ride that day.")
    tab.type("Day", "2027-03-11")
    expect tab.is_visible("Riders on Thu, Mar 11")
      and tab.texts(css("tbody td")) == [
        "ann's house",
        "Church, space 1",
        "bo's house",
        "Church, space 2; Church, space 3; Depot, space 1",
      ]
    tab.type("Day", "2027-03-13")
    expect tab.is_visible("Nobody has a ride that day.")
    tab.type("Day", "2027-03-15")
    expect tab.texts(css("tbody td:first-child")) == ["ann's house", "bo's house"]

    for outsider in [con, ann] {
      expect outsider.send(Server.roster.riders(march(11))) fails e and e.kind is :forbidden
      refused = outsider.open_tab("/riders?day=2027-03-11")
      expect refused.is_visible("You don't have permission to do that.")
      refused.close()
    }

    tab.close()
    wait_until(12, 9)
    expect board.open_tab("/riders?day=2027-03-11")
      .is_visible("That day has passed, and its rides aren't kept.")
  })
}

test "a long list of riders is drawn whole, so that it prints" with scenarios, test_tabs {
  set_time_limit(3m)
  play(() => {
    add_lot(list_streets(), it => { it.spaces = 80 })
    for i in 0..80 { _ = resident("r{i}", "Fir", 1, 0, takes_rides: true) }
    board = signed_in("admin")
    _ = close(board, "Fir", 10, 12)
    expect board.open_tab("/riders?day=2027-03-11")
        .texts(css("tbody td"))
        .count(it => it.ends_with("house"))
      == 80
  })
}
