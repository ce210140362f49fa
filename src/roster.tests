import test_tabs { css }
import server/scenarios
import ./cars { acknowledge_moves }
import ./closures { close, contractor }
import ./households { resident }
import ./lots { list_streets_and_church }
import ./main { play }
import ./people { invited }
import ./sections { list_streets }

test "the board sees who has to move, who knows it, and who hasn't registered"
    with scenarios, test_tabs {
  play(() => {
    (board, con, _) = (list_streets(), contractor(), invited("di"))
    (ann, _, _) =
      (resident("ann", "Fir", 1, 2), resident("bo", "Oak", 2, 1), resident("cy", "Gate", 0, 3))
    _ = close(con, "Oak", 10, 12)
    acknowledge_moves(ann)
    board.send(Server.people.set_disabled(invited("gone").1, true))

    tab = board.open_tab("/households")
    expect tab.is_visible("3 households, with 3 cars")
    expect tab.is_visible("No parking is planned for residents who haven't registered: di.")
    expect tab.texts(css("[aria-label=Households] tbody td:not(:last-child)")) == [
      "ann's house", "ann", "Fir", "1", "2", "No", "Seen",
      "cy's house", "cy", "Gate", "0", "3", "No", "None",
      "bo's house", "bo", "Oak", "2", "1", "No", "Not seen yet",
    ]
    expect tab.texts(css(".parking tbody td")) == [
      "ann 1", "ann's house", "Wed, Mar 10 to Fri, Mar 12", "Ash", "1",
      "bo 1", "bo's house", "Wed, Mar 10 to Fri, Mar 12", "Elm", "1",
      "bo 2", "bo's house", "Wed, Mar 10 to Fri, Mar 12", "Elm", "2",
    ]

    tab.click("Remove bo's house")
    tab.click("Remove")
    expect tab.texts(css(".parking tbody td:first-child")) == ["ann 1"]
    for outsider in [con, ann] {
      expect outsider.send(Server.roster.list()) fails e and e.kind is :forbidden
    }
  })
}

test "the board sees who has agreed to rides, and which stays are rides" with scenarios, test_tabs {
  play(() => {
    board = list_streets_and_church()
    _ = (resident("ann", "Fir", 2, 1, takes_rides: true), close(board, "Fir", 10, 12))
    tab = board.open_tab("/households")
    expect tab.texts(css("[aria-label=Households] tbody td"))[5] == "Agreed"
    expect tab.texts(css(".parking tbody td:nth-child(4)")) == ["Church Ride", "Oak"]
  })
}
