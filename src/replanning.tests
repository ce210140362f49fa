// What happens to confirmed closures when the facts change.
import calls { Edit }
import tasks
import test_tabs { css }
import server/scenarios { TestClient, becomes_true, kill, start, wait }
import ../share/days { in_march }
import ../share/household { Car, Household }
import ./cars { instructions, own_cars }
import ./closures { as_seen, close, contractor, listed, move_to }
import ./households { change_household, household_of, resident }
import ./main { play, wait_until }
import ./neighborhood { set_time_zone }
import ./people { invited }
import ./sections { change_section, list_streets, section_id, section_names }

test "a household that can't be parked puts just that closure on hold, until it can"
    with scenarios {
  play(() => {
    (board, con) = (list_streets(), contractor())
    ann = resident("ann", "Fir", 1, 2)
    (oak, _) = (close(con, "Oak", 10, 12), close(con, "Fir", 15, 16))
    change_household(ann, it => { it.walk_limit = 1 })
    expect household_of(ann).walk_limit == 1
    expect listed(con) == ["Oak On hold", "Fir Confirmed"]
    expect move_to(con, oak, 10, 12) fails e and e.message.contains("1 car would have no space")

    // The board opens a lane from Fir to Ash, so that Ann can drive around the work.
    ash = section_id(board, "Ash")
    change_section(board, "Fir", fir => fir.joins.push(ash))
    expect listed(con) == ["Oak On hold", "Fir Confirmed"]
    move_to(con, oak, 10, 12)
    expect listed(con) == ["Oak Confirmed", "Fir Confirmed"]
  })
}

test "a closure that's on hold doesn't stop a new request for the same days" with scenarios {
  play(() => {
    (_, con) = (list_streets(), contractor())
    (held, ann) = (close(con, "Oak", 10, 12), resident("ann", "Fir", 1, 1))
    change_household(ann, it => { it.walk_limit = 2 })
    _ = close(con, "Oak", 11, 12)
    expect listed(con) == ["Oak On hold", "Oak Confirmed"]
    expect move_to(con, held, 10, 12) fails e and e.message.contains("Oak is already closed")
  })
}

test "of two closures that no longer fit together, the first to be requested stays" with scenarios {
  play(() => {
    (_, con) = (list_streets(), contractor())
    _ = (close(con, "Elm", 12, 14), close(con, "Ash", 10, 12))
    _ = resident("ann", "Oak", 1, 1)
    expect listed(con) == ["Ash On hold", "Elm Confirmed"]
  })
}

test "taking spaces away or moving the entrance can put a closure on hold" with scenarios {
  play(() => {
    (board, con) = (list_streets(), contractor())
    _ = (resident("ann", "Fir", 3, 2), close(con, "Oak", 10, 12))
    if each(true, false) {
      change_section(board, "Elm", elm => { elm.spare_spaces = 1 })
    } else {
      board.send(Server.sections.make_entrance(section_id(board, "Oak")))
    }

    expect listed(con) == ["Oak On hold"]
  })
}

test "while work is under way, a change that would strand a car is refused" with scenarios {
  play(() => {
    (board, con) = (list_streets(), contractor())
    (ann, _) = (resident("ann", "Fir", 3, 2), close(con, "Oak", 3, 6))
    wait(48h)
    fourth = Car { id: 9, name: "Van" }
    expect change_household(ann, it => it.cars.push(fourth)) fails e
      and e.message.contains("That work has begun")
    expect change_section(board, "Elm", elm => { elm.spare_spaces = 1 }) fails e
      and e.kind is :invalid

    change_section(board, "Elm", elm => { elm.spare_spaces = 3 })
    change_household(ann, it => it.cars.push(fourth))
    expect listed(con) == ["Oak Under way"]
  })
}

test "a household that can't walk past the work isn't sent to the board for a space"
    with scenarios {
  play(() => {
    (_, con) = (list_streets(), contractor())
    (ann, _) = (resident("ann", "Fir", 1, 2), close(con, "Oak", 3, 6))
    wait(48h)
    expect change_household(ann, it => { it.walk_limit = 1 }) fails e
      and e.message.ends_with(
        "No open section is within that walk, so try again once it has ended."
      )
  })
}

test "a refusal offers spare spaces just if they'd get the change accepted" with scenarios {
  (closed, home, walk_limit) = (each("Oak", "Fir"), each("Oak", "Fir"), each(0..=2))
  play(() => {
    (board, con) = (list_streets(), contractor())
    (ann, _) = (resident("ann", "Gate", 8, 1), close(con, closed, 3, 6))
    wait(48h)
    saved = household_of(ann)
    moved = Household { ..saved, section_id: section_id(ann, home), walk_limit }
    moving = Server.households.update(Edit.of(saved, moved))
    refusal = ann.post_call(moving)
    if refusal.status() == 200 { return }
    for name in section_names {
      change_section(board, name, it => { it.spare_spaces = 8 })
    }

    expect refusal.contains("can add spare spaces") == (ann.post_call(moving).status() == 200)
  })
}

test "a closure isn't put on hold to give another car a space that was promised for tomorrow"
    with scenarios {
  play(() => {
    (_, con) = (list_streets(), contractor())
    (ann, _, _) = (resident("ann", "Ash", 2, 1), close(con, "Fir", 3, 4), close(con, "Ash", 3, 4))
    promised = own_cars(ann).cars
    expect instructions(ann)
      .has("Between 6 pm on Tue, Mar 2 and 7 am on Wed, Mar 3: Park on Oak, in space 1")

    // Bo can only use the space on Oak. By 8 pm on the 2nd, Ann's car is in it.
    is_the_evening_before = each(true, false)
    if is_the_evening_before { wait(35h) }
    bo = resident("bo", "Fir", 1, 1)
    if is_the_evening_before {
      expect listed(con) == ["Fir On hold", "Ash Confirmed"]
      expect own_cars(ann).cars == promised
      expect instructions(bo) == ["From 7 am on Tue, Mar 2: Park at home"]
    } else {
      expect listed(con) == ["Fir Confirmed", "Ash On hold"]
    }
  })
}

// Fir and Ash are closed from the 3rd to the 5th, until Fir is canceled at that hour on the 2nd.
// Its car had the space on Oak. It returns the contractor, and the household on Fir.
fn cancel_fir_at(hour: Int) -> (TestClient, TestClient) {
  (_, con) = (list_streets(), contractor())
  (ann, bo) = (resident("ann", "Fir", 1, 1), resident("bo", "Ash", 1, 1))
  (fir, _) = (close(con, "Fir", 3, 5), close(con, "Ash", 3, 5))
  expect sections_for(ann) == ["Oak"] and sections_for(bo) == ["Gate"]
  wait_until(2, hour)
  con.send(Server.closures.cancel(as_seen(con, fir)))
  expect instructions(ann) == ["From 7 am on Tue, Mar 2: Park at home"]
  (con, ann)
}

// The section of each stay that the household's cars have.
fn sections_for(client: TestClient) -> List<Text> {
  stays = own_cars(client).cars.flat_map(car => car.stays)
  client.send(Server.sections.list()).names(stays.map(stay => stay.space.place_id))
}

test "from 6 pm, a neighbor isn't sent to the space of a car that has been called home"
    with scenarios {
  hour = each(17, 18, 20)
  play(() => {
    (con, _) = cancel_fir_at(hour)
    wait_until(2, 20, minute: 5)
    kill()
    start([])
    cy = resident("cy", "Ash", 1, 1)
    if hour == 17 {
      expect listed(con) == ["Ash Confirmed"] and sections_for(cy) == ["Oak"]
    } else {
      expect listed(con) == ["Ash On hold"] and sections_for(cy).is_empty()
    }
  })
}

test "a space that a car was called home from is kept through the day that it had it for, and no longer"
    with scenarios {
  play(() => {
    (con, _) = cancel_fir_at(20)
    (cy, _) = invited("cy")
    cars: List<Car> = [Car { id: 0, name: "Van" }]
    home = Household { address: "2 Ash", section_id: section_id(cy, "Ash"), walk_limit: 1, cars }
    wait_until(3, 8)
    expect cy.send(Server.households.register(home)) fails e
      and e.message.contains("That work has begun")
    wait_until(4, 8)
    cy.send(Server.households.register(home))
    expect instructions(cy)[0] == "From 7 am on Thu, Mar 4: Park on Oak, in space 1"
    expect listed(con) == ["Ash Under way"]
  })
}

test "turning the clock back doesn't free a space that a car may have moved to" with scenarios {
  play(() => {
    (board, con) = (list_streets(), contractor())
    _ = (resident("ann", "Fir", 1, 1), resident("bo", "Ash", 1, 1))
    (fir, _) = (close(con, "Fir", 3, 5), close(con, "Ash", 3, 5))
    wait_until(2, 20)
    set_time_zone(board, "America/Denver")
    con.send(Server.closures.cancel(as_seen(con, fir)))
    expect sections_for(resident("cy", "Ash", 1, 1)).is_empty() and listed(con) == ["Ash On hold"]
  })
}

test "a reserved space is free again once its car is no longer registered" with scenarios {
  play(() => {
    (con, ann) = cancel_fir_at(20)
    cars = household_of(ann).cars
    change_household(ann, it => it.cars.clear())
    if each(false, true) {
      change_household(ann, it => { it.cars = cars })
    }

    expect sections_for(resident("cy", "Ash", 1, 1)) == ["Oak"] and listed(con) == ["Ash Confirmed"]
  })
}

test "if a household registers as a closure is requested, it's never left stranded" with scenarios {
  play(() => {
    (_, con, (bo, _)) = (list_streets(), contractor(), invited("bo"))
    home = household_of(resident("ann", "Fir", 2, 2))
    request = Server.closures.request(section_id(con, "Oak"), in_march(10, 12))
    simulate(only: [], () => {
      _ = tasks.map_index(2, i => {
        if i == 0 { con.post_call(request) } else { bo.post_call(Server.households.register(home)) }
      })

      expect household_of(bo) == home and not listed(con).has("Oak Confirmed")
    })
  })
}

test "the contractor is shown a hold, and requests the closure again once it fits"
    with scenarios, test_tabs {
  play(() => {
    (board, con) = (list_streets(), contractor())
    _ = (close(con, "Oak", 10, 12), resident("ann", "Fir", 4, 2))
    tab = con.open_tab("/")
    expect tab.has_text(css(".reminders"), "Oak is on hold.")
    tab.click("See why")
    expect tab.is_visible("More spare spaces would help on Elm or Ash.")

    change_section(board, "Ash", ash => { ash.spare_spaces = 2 })
    expect becomes_true(15s, () => tab.is_visible("Request it again"))
    tab.click("Request it again")
    expect listed(con) == ["Oak Confirmed"] and tab.count(css(".reminders p")) == 0
  })
}

test "the board sees the hold that its edit causes, and so do the homes that it's about"
    with scenarios, test_tabs {
  play(() => {
    (board, con) = (list_streets(), contractor())
    (ann, bo, _) =
      (resident("ann", "Fir", 3, 2), resident("bo", "Ash", 1, 1), close(con, "Oak", 10, 12))
    tab = board.open_tab("/streets")
    tab.click("Change Elm")
    tab.click("Edit")
    tab.type("Spare parking spaces", "1")
    tab.click("Save")
    expect tab.is_visible("Oak is on hold.")
    expect ann.open_tab("/cars").screen().contains("The closure of Oak is on hold")
    expect not bo.open_tab("/cars").screen().contains("on hold")
  })
}
