// What happens to confirmed closures when the facts change.
import tasks
import test_tabs { css }
import server/scenarios { becomes_true, wait }
import ../share/days { in_march }
import ../share/household { Car }
import ./closures { close, contractor, listed, move_to }
import ./households { change_household, household_of, resident }
import ./main { play }
import ./people { invited }
import ./sections { change_section, list_streets, section_id }

test "a household that can't be parked puts just that closure on hold, until it can"
    with scenarios {
  play(() => {
    (board, con) = (list_streets(), contractor())
    ann = resident("ann", "Fir", 1, 2)
    (oak, _) = (close(con, "Oak", 10, 12), close(con, "Fir", 15, 16))
    change_household(ann, it => { it.walk_limit = 1 })
    expect household_of(ann).walk_limit == 1
    expect listed(con) == ["Oak On hold", "Fir Confirmed"]
    expect move_to(con, oak, 10, 12) fails e and e.message.contains("1 car would have no space")

    // The board opens a lane from Fir to Ash, so that Ann can drive around the work.
    ash = section_id(board, "Ash")
    change_section(board, "Fir", fir => fir.joins.push(ash))
    expect listed(con) == ["Oak On hold", "Fir Confirmed"]
    move_to(con, oak, 10, 12)
    expect listed(con) == ["Oak Confirmed", "Fir Confirmed"]
  })
}

test "of two closures that no longer fit together, the first to be requested stays" with scenarios {
  play(() => {
    (_, con) = (list_streets(), contractor())
    _ = (close(con, "Elm", 12, 14), close(con, "Ash", 10, 12))
    _ = resident("ann", "Oak", 1, 1)
    expect listed(con) == ["Ash On hold", "Elm Confirmed"]
  })
}

test "taking spaces away or moving the entrance can put a closure on hold" with scenarios {
  play(() => {
    (board, con) = (list_streets(), contractor())
    _ = (resident("ann", "Fir", 3, 2), close(con, "Oak", 10, 12))
    if each(true, false) {
      change_section(board, "Elm", elm => { elm.spare_spaces = 1 })
    } else {
      board.send(Server.sections.make_entrance(section_id(board, "Oak")))
    }

    expect listed(con) == ["Oak On hold"]
  })
}

test "while work is under way, a change that would strand a car is refused" with scenarios {
  play(() => {
    (board, con) = (list_streets(), contractor())
    (ann, _) = (resident("ann", "Fir", 3, 2), close(con, "Oak", 3, 6))
    wait(48h)
    fourth = Car { id: 9, name: "Van" }
    expect change_household(ann, it => it.cars.push(fourth)) fails e
      and e.message.contains("That work has begun")
    expect change_section(board, "Elm", elm => { elm.spare_spaces = 1 }) fails e
      and e.kind is :invalid

    change_section(board, "Elm", elm => { elm.spare_spaces = 3 })
    change_household(ann, it => it.cars.push(fourth))
    expect listed(con) == ["Oak Under way"]
  })
}

test "if a household registers as a closure is requested, it's never left stranded" with scenarios {
  play(() => {
    (_, con, (bo, _)) = (list_streets(), contractor(), invited("bo"))
    home = household_of(resident("ann", "Fir", 2, 2))
    request = Server.closures.request(section_id(con, "Oak"), in_march(10, 12))
    simulate(only: [], () => {
      _ = tasks.map_index(2, i => {
        if i == 0 { con.post_call(request) } else { bo.post_call(Server.households.register(home)) }
      })

      expect household_of(bo) == home and not listed(con).has("Oak Confirmed")
    })
  })
}

test "the contractor is shown a hold, and requests the closure again once it fits"
    with scenarios, test_tabs {
  play(() => {
    (board, con) = (list_streets(), contractor())
    _ = (close(con, "Oak", 10, 12), resident("ann", "Fir", 4, 2))
    tab = con.open_tab("/")
    expect tab.has_text(css(".reminders"), "Oak is on hold.")
    tab.click("See why")
    expect tab.is_visible("More spare spaces would help on Elm or Ash.")

    change_section(board, "Ash", ash => { ash.spare_spaces = 2 })
    expect becomes_true(15s, () => tab.is_visible("Request it again"))
    tab.click("Request it again")
    expect listed(con) == ["Oak Confirmed"] and tab.count(css(".reminders p")) == 0
  })
}
