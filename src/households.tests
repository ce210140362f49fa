import calls { Edit, Seen }
import test_tabs { css }
import server/scenarios { TestClient, anonymous }
import ../share/household { Car }
import ./lots { add_school, list_streets_and_church }
import ./main { play }
import ./people { id_of, invited }
import ./sections { list_streets, remove_section, section_id }

// Lets a resident in and registers them, with cars named "ann 1", "ann 2" and so on.
pub fn resident(
  name: Str,
  section: Str,
  cars: Int,
  walk_limit: Int,
  takes_rides: Bool = false,
) -> TestClient {
  (client, _) = invited(name)
  client.send(Server.households.register(Household {
    address: "{name}'s house",
    section_id: section_id(client, section),
    walk_limit,
    cars: List.filled_by(cars, i => Car { id: i, name: "{name} {i + 1}" }),
    takes_rides,
  }))

  client
}

pub fn household_of(client: TestClient) -> Household {
  client.send(Server.households.mine()) else panic("they haven't registered")
}

pub fn change_household(client: TestClient, change: fn(edit Household)) {
  saved = household_of(client)
  var changed = copy saved
  change(edit changed)
  _ = client.send(Server.households.update(Edit.of(saved, changed)))
}

test "a resident registers their household, and then changes it" with scenarios, test_tabs {
  play(() => {
    _ = list_streets()
    (ann, _) = invited("ann")
    tab = ann.open_tab("/household")
    tab.type("Address", "4 Fir Close")
    tab.click(css(".road .name", text: "Fir"))
    tab.type("How many sections can you walk?", "2")
    expect tab.texts(css(".pin")) == ["2 away", "2 away", "1 away", "Your home"]
    tab.type("Car 1", "Blue Civic")
    tab.click("Add a car")
    tab.type("Car 2", "Van")
    tab.click("Save")
    expect household_of(ann).cars.map(car => car.name) == ["Blue Civic", "Van"]
    expect household_of(ann).section_id == section_id(ann, "Fir")

    tab.visit("/household")
    tab.click("Remove car 1")
    tab.type("How many sections can you walk?", "99")
    tab.click("Save")
    expect tab.is_visible("Enter a number from 0 to 20.")
    tab.type("How many sections can you walk?", "1")
    tab.click("Save")
    expect household_of(ann).cars.map(car => car.name) == ["Van"]
      and household_of(ann).walk_limit == 1
  })
}

test "a household agrees to rides, sees where those go, and withdraws" with scenarios, test_tabs {
  play(() => {
    add_school(list_streets_and_church())
    ann = resident("ann", "Fir", 1, 0)
    tab = ann.open_tab("/household")
    warning = "With 0 and no rides, no closure that cuts off your home can be confirmed."
    expect not tab.is_checked("We agree to take rides") and tab.is_visible(warning)
    tab.click("We agree to take rides")
    expect not tab.is_visible(warning)
    tab.type("How many sections can you walk?", "1")
    expect tab.texts(css("g:has(> .pin) .name, .pin"))
      == ["Oak", "1 away", "Fir", "Your home", "Church", "A ride", "School", "1 away"]
    tab.click("Save")
    expect household_of(ann).takes_rides

    tab.visit("/household")
    tab.click("We agree to take rides")
    tab.click("Save")
    expect not household_of(ann).takes_rides
  })
}

test "a household that makes no sense is refused" with scenarios {
  play(() => {
    _ = list_streets()
    ann = resident("ann", "Fir", 1, 2)
    expect ann.send(Server.households.register(household_of(ann))) fails e
      and e.message == "You've already registered your household."
    expect change_household(ann, it => { it.section_id = "missing" }) fails e and e.kind is :invalid
    expect change_household(ann, it => it.cars.push(Car { id: 0, name: "Twin" })) fails e
      and e.message == "The same car is listed twice."
    expect resident("bo", "Fir", 9, 2) fails e and "{e}".contains("up to 8 cars")
    _ = resident("cy", "Fir", 8, 2)
  })
}

test "only residents have a household, and only the board can remove one" with scenarios {
  play(() => {
    board = list_streets()
    ann = resident("ann", "Fir", 1, 2)
    registering = Server.households.register(household_of(ann))
    removing = Server.households.remove(id_of(board, "ann"), Seen.of(household_of(ann)))
    expect anonymous().send(registering) fails e and e.kind is :signed_out
    for (stranger, _) in [invited("con", :contractor), invited("mal", :newcomer)] {
      expect stranger.send(registering) fails e and e.kind is :forbidden
      expect stranger.send(removing) fails e and e.kind is :forbidden
    }

    (bo, _) = invited("bo")
    expect bo.send(Server.households.mine()) is none
    expect bo.send(removing) fails e and e.kind is :forbidden

    expect remove_section(board, "Fir") fails e and e.message == "1 household lives on Fir."
    board.send(removing)
    expect ann.send(Server.households.mine()) is none
    remove_section(board, "Fir")
  })
}
