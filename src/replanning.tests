// What happens to confirmed closures when the facts change.
import calls { Edit, Seen }
import random
import tasks
import test_tabs { css }
import time
import tzdata
import server/scenarios { TestClient, becomes_true, checkpoint, kill, set_peer, start, wait }
import ../share/closure { cut_off_spans }
import ../share/days
import ../share/days { in_march, march }
import ../share/household { Car, Household }
import ../share/parking
import ../share/parking { Space }
import ../share/streets { Streets }
import ../share/travel
import ./cars { OwnCars, acknowledge_moves, instructions, own_cars }
import ./closures { Schedule, as_seen, close, contractor, listed, move_to }
import ./households { change_household, household_of, resident }
import ./lots { add_lot, add_school, change_lot, list_streets_and_church, remove_lot }
import ./main { play, wait_until }
import ./neighborhood { set_time_zone }
import ./notices { mail_to }
import ./people { invited }
import ./planning/plan { work }
import ./planning/random_plans { change_at_random, random_plan }
import ./planning/sliding { rained_on }
import ./rain_delay { delay_by }
import ./sections { change_section, list_streets, section_id }

test "a household that can't be parked puts just that closure on hold, until it can"
    with scenarios {
  play(() => {
    (board, con) = (list_streets(), contractor())
    ann = resident("ann", "Fir", 1, 2)
    (oak, _) = (close(con, "Oak", 10, 12), close(con, "Fir", 15, 16))
    change_household(ann, it => { it.walk_limit = 1 })
    expect household_of(ann).walk_limit == 1
    expect listed(con) == ["Oak On hold", "Fir Confirmed"]
    expect move_to(con, oak, 10, 12) fails e and e.message.contains("1 car would have no space")

    // The board opens a lane from Fir to Ash, so that Ann can drive around the work.
    ash = section_id(board, "Ash")
    change_section(board, "Fir", fir => fir.joins.push(ash))
    expect listed(con) == ["Oak On hold", "Fir Confirmed"]
    move_to(con, oak, 10, 12)
    expect listed(con) == ["Oak Confirmed", "Fir Confirmed"]
  })
}

test "a closure that's on hold doesn't stop a new request for the same days" with scenarios {
  play(() => {
    (_, con) = (list_streets(), contractor())
    (held, ann) = (close(con, "Oak", 10, 12), resident("ann", "Fir", 1, 1))
    change_household(ann, it => { it.walk_limit = 2 })
    _ = close(con, "Oak", 11, 12)
    expect listed(con) == ["Oak On hold", "Oak Confirmed"]
    expect move_to(con, held, 10, 12) fails e and e.message.contains("Oak is already closed")
  })
}

test "of two closures that no longer fit together, the first to be requested stays" with scenarios {
  play(() => {
    (_, con) = (list_streets(), contractor())
    _ = (close(con, "Elm", 12, 14), close(con, "Ash", 10, 12))
    _ = resident("ann", "Oak", 1, 1)
    expect listed(con) == ["Ash On hold", "Elm Confirmed"]
  })
}

test "taking spaces away or moving the entrance can put a closure on hold" with scenarios {
  play(() => {
    (board, con) = (list_streets(), contractor())
    _ = (resident("ann", "Fir", 3, 2), close(con, "Oak", 10, 12))
    if each(true, false) {
      change_section(board, "Elm", elm => { elm.spare_spaces = 1 })
    } else {
      board.send(Server.sections.make_entrance(section_id(board, "Oak")))
    }

    expect listed(con) == ["Oak On hold"]
  })
}

test "while work is under way, a change that would strand a car is refused" with scenarios {
  play(() => {
    (board, con) = (list_streets(), contractor())
    (ann, _) = (resident("ann", "Fir", 3, 2), close(con, "Oak", 3, 6))
    wait(48h)
    fourth = Car { id: 9, name: "Van" }
    expect change_household(ann, it => it.cars.push(fourth)) fails e
      and e.message.contains("That work has begun")
    expect change_section(board, "Elm", elm => { elm.spare_spaces = 1 }) fails e
      and e.kind is :invalid

    change_section(board, "Elm", elm => { elm.spare_spaces = 3 })
    change_household(ann, it => it.cars.push(fourth))
    expect listed(con) == ["Oak Under way"]
  })
}

test "a household that can't walk past the work isn't sent to the board for a space"
    with scenarios {
  play(() => {
    (_, con) = (list_streets(), contractor())
    (ann, _) = (resident("ann", "Fir", 1, 2), close(con, "Oak", 3, 6))
    wait(48h)
    expect change_household(ann, it => { it.walk_limit = 1 }) fails e
      and e.message.ends_with(
        "No open section is within that walk, so try again once it has ended."
      )
  })
}

test "a refusal offers spare spaces just if they'd get the change accepted" with scenarios {
  (closed, home, walk_limit) = (each("Oak", "Fir"), each("Oak", "Fir"), each(0..=2))
  play(() => {
    (board, con) = (list_streets(), contractor())
    (ann, _) = (resident("ann", "Gate", 8, 1), close(con, closed, 3, 6))
    wait(48h)
    saved = household_of(ann)
    moved = Household { ..saved, section_id: section_id(ann, home), walk_limit }
    moving = Server.households.update(Edit.of(saved, moved))
    refusal = ann.post_call(moving)
    if refusal.status() == 200 { return }
    for name in section_names {
      change_section(board, name, it => { it.spare_spaces = 8 })
    }

    expect refusal.contains("can add spare spaces") == (ann.post_call(moving).status() == 200)
  })
}

test "a closure isn't put on hold to give another car a space that was promised for tomorrow"
    with scenarios {
  play(() => {
    (_, con) = (list_streets(), contractor())
    (ann, _, _) = (resident("ann", "Ash", 2, 1), close(con, "Fir", 3, 4), close(con, "Ash", 3, 4))
    promised = own_cars(ann).cars
    expect instructions(ann)
      .has("Between 6 pm on Tue, Mar 2 and 7 am on Wed, Mar 3: Park on Oak, in space 1")

    // Bo can only use the space on Oak. By 8 pm on the 2nd, Ann's car is in it.
    is_the_evening_before = each(true, false)
    if is_the_evening_before { wait(35h) }
    bo = resident("bo", "Fir", 1, 1)
    if is_the_evening_before {
      expect listed(con) == ["Fir On hold", "Ash Confirmed"]
      expect own_cars(ann).cars == promised
      expect instructions(bo) == ["From 7 am on Tue, Mar 2: Park at home"]
    } else {
      expect listed(con) == ["Fir Confirmed", "Ash On hold"]
    }
  })
}

// Fir and Ash are closed from the 3rd to the 5th, until Fir is canceled at that hour on the 2nd.
// Its car had the space on Oak. It returns the contractor, and the household on Fir.
fn cancel_fir_at(hour: Int) -> (TestClient, TestClient) {
  (_, con) = (list_streets(), contractor())
  (ann, bo) = (resident("ann", "Fir", 1, 1), resident("bo", "Ash", 1, 1))
  (fir, _) = (close(con, "Fir", 3, 5), close(con, "Ash", 3, 5))
  expect sections_for(ann) == ["Oak"] and sections_for(bo) == ["Gate"]
  wait_until(2, hour)
  con.send(Server.closures.cancel(as_seen(con, fir)))
  expect instructions(ann) == ["From 7 am on Tue, Mar 2: Park at home"]
  (con, ann)
}

// The section of each stay that the household's cars have.
fn sections_for(client: TestClient) -> List<Text> {
  stays = own_cars(client).cars.flat_map(car => car.stays)
  client.send(Server.sections.list()).names(stays.map(stay => stay.space.place_id))
}

test "from 6 pm, a neighbor isn't sent to the space of a car that has been called home"
    with scenarios {
  hour = each(17, 18, 20)
  play(() => {
    (con, _) = cancel_fir_at(hour)
    wait_until(2, 20, minute: 5)
    kill()
    start([])
    cy = resident("cy", "Ash", 1, 1)
    if hour == 17 {
      expect listed(con) == ["Ash Confirmed"] and sections_for(cy) == ["Oak"]
    } else {
      expect listed(con) == ["Ash On hold"] and sections_for(cy).is_empty()
    }
  })
}

test "that space is kept through the day that the car had it for, and no longer" with scenarios {
  play(() => {
    (con, _) = cancel_fir_at(20)
    (cy, _) = invited("cy")
    cars: List<Car> = [Car { id: 0, name: "Van" }]
    home = Household { address: "2 Ash", section_id: section_id(cy, "Ash"), walk_limit: 1, cars }
    wait_until(3, 8)
    expect cy.send(Server.households.register(home)) fails e
      and e.message.contains("That work has begun")
    wait_until(4, 8)
    cy.send(Server.households.register(home))
    expect instructions(cy)[0] == "From 7 am on Thu, Mar 4: Park on Oak, in space 1"
    expect listed(con) == ["Ash Under way"]
  })
}

test "turning the clock back doesn't free a space that a car may have moved to" with scenarios {
  play(() => {
    (board, con) = (list_streets(), contractor())
    _ = (resident("ann", "Fir", 1, 1), resident("bo", "Ash", 1, 1))
    (fir, _) = (close(con, "Fir", 3, 5), close(con, "Ash", 3, 5))
    wait_until(2, 20)
    set_time_zone(board, "America/Denver")
    con.send(Server.closures.cancel(as_seen(con, fir)))
    expect sections_for(resident("cy", "Ash", 1, 1)).is_empty() and listed(con) == ["Ash On hold"]
  })
}

test "a reserved space is free again once its car is no longer registered" with scenarios {
  play(() => {
    (con, ann) = cancel_fir_at(20)
    cars = household_of(ann).cars
    change_household(ann, it => it.cars.clear())
    if each(false, true) {
      change_household(ann, it => { it.cars = cars })
    }

    expect sections_for(resident("cy", "Ash", 1, 1)) == ["Oak"] and listed(con) == ["Ash Confirmed"]
  })
}

test "if a household registers as a closure is requested, it's never left stranded" with scenarios {
  play(() => {
    (_, con, (bo, _)) = (list_streets(), contractor(), invited("bo"))
    home = household_of(resident("ann", "Fir", 2, 2))
    request = Server.closures.request(section_id(con, "Oak"), in_march(10, 12))
    simulate(only: [], () => {
      _ = tasks.map_index(2, i => {
        if i == 0 { con.post_call(request) } else { bo.post_call(Server.households.register(home)) }
      })

      expect household_of(bo) == home and not listed(con).has("Oak Confirmed")
    })
  })
}

test "the contractor is shown a hold, and requests the closure again once it fits"
    with scenarios, test_tabs {
  play(() => {
    (board, con) = (list_streets(), contractor())
    _ = (close(con, "Oak", 10, 12), resident("ann", "Fir", 4, 2))
    tab = con.open_tab("/")
    expect tab.has_text(css(".reminders"), "Oak is on hold.")
    tab.click("See why")
    expect tab.is_visible("More spare spaces would help on Elm or Ash.")

    change_section(board, "Ash", ash => { ash.spare_spaces = 2 })
    expect becomes_true(15s, () => tab.is_visible("Request it again"))
    tab.click("Request it again")
    expect listed(con) == ["Oak Confirmed"] and tab.count(css(".reminders p")) == 0
  })
}

test "the board sees the hold that its edit causes, and so do the homes that it's about"
    with scenarios, test_tabs {
  play(() => {
    (board, con) = (list_streets(), contractor())
    (ann, bo, _) =
      (resident("ann", "Fir", 3, 2), resident("bo", "Ash", 1, 1), close(con, "Oak", 10, 12))
    tab = board.open_tab("/streets")
    tab.click("Change Elm")
    tab.click("Edit")
    tab.type("Spare parking spaces", "1")
    tab.click("Save")
    expect tab.is_visible("Oak is on hold.")
    expect ann.open_tab("/cars").screen().contains("The closure of Oak is on hold")
    expect not bo.open_tab("/cars").screen().contains("on hold")
  })
}

// ## At random

const section_names: List<Text> = ["Gate", "Elm", "Ash", "Oak", "Fir"]

const home_names: List<Text> = ["Elm", "Oak", "Fir"]

fn settle_residents() -> List<TestClient> {
  home_names.map(home => resident(home.lower_ascii(), home, 1, 2))
}

// Everyone does things at random. A step may be refused, but never by `State.rules`, whose 500
// would mean that a mutation had let something through.
test "whatever people do, each car that's cut off is shown a space of its own" with scenarios {
  set_time_limit(5m)
  seed = each(0..12)
  play(() => {
    var rng = random.new(seed)
    (board, residents) = (list_streets(), settle_residents())
    for _ in 0..50 {
      if rng.below(5) == 0 { wait(24h) }
      act(edit rng, board, board, residents) catch refusal { expect refusal.kind is :invalid }
      check_what_residents_see(residents)
    }
  })
}

test "so it is while the board changes the joins, the entrance and the time zone" with scenarios {
  set_time_limit(5m)
  seed = each(100..106)
  play(() => {
    var rng = random.new(seed)
    (board, residents) = (list_streets(), settle_residents())
    for _ in 0..50 {
      if rng.below(4) == 0 { wait(17h) }
      act(edit rng, board, board, residents) catch refusal { expect refusal.kind is :invalid }
      rearrange(edit rng, board) catch refusal { expect refusal.kind is :invalid }
      check_what_residents_see(residents)
    }
  })
}

test "so it is while lots come and go, and households agree to rides and withdraw" with scenarios {
  set_time_limit(5m)
  seed = each(400..410)
  play(() => {
    var rng = random.new(seed)
    board = list_streets_and_church()
    add_school(board)
    residents = home_names.map(home => resident(home.lower_ascii(), home, 1, 1, takes_rides: true))
    wait_until(7, 9)
    for _ in 0..50 {
      if rng.below(5) == 0 { wait(17h) }
      act(edit rng, board, board, residents) catch refusal { expect refusal.kind is :invalid }
      change_lots(edit rng, board, residents) catch refusal { expect refusal.kind is :invalid }
      check_what_residents_see(residents)
    }
  })
}

fn change_lots(edit rng: random.Rng, board: TestClient, residents: [TestClient]) {
  Schedule { today, streets, .. } = board.send(Server.closures.schedule())
  (name, amount) = (["Church", "School"][rng.below(2)], rng.below(4))
  if not streets.lots.any((_, lot) => lot.name == name) {
    return add_lot(board, it => { it.name = name })
  }

  (id, first) = (section_id(board, section_names[rng.below(5)]), today - 2 + rng.below(5))
  match rng.below(10) {
    0 => remove_lot(board, name)
    1 => change_lot(board, name, it => { it.spaces = amount + 1 })
    2 => change_lot(board, name, it => { (it.beside, it.has_shuttle) = (id, amount > 0) })
    3 => change_lot(board, name, it => {
      (it.first_day, it.last_day) = (days.date(first), days.date(first + 4 * amount))
    })
    4 => change_household(residents[rng.below(3)], it => { it.takes_rides = amount > 0 })
    else => {}
  }
}

fn rearrange(edit rng: random.Rng, board: TestClient) {
  (section, id) = (section_names[rng.below(5)], section_id(board, section_names[rng.below(5)]))
  match rng.below(6) {
    0 => change_section(board, section, it => it.joins.push(id))
    1 => change_section(board, section, it => it.joins.retain(other => other != id))
    2 => board.send(Server.sections.make_entrance(id))

    // These are 25 hours apart, so the date goes back as well as forward.
    3 => set_time_zone(board, ["Pacific/Kiritimati", "Pacific/Pago_Pago"][rng.below(2)])
    else => {}
  }
}

// A space that a car was told to be in, for a day whose moves had begun.
data Sighting { resident: Int, car_id: Int, day: Int, space: Space }

// The scene begins on the evening before three closures, with few spaces. It keeps its own record
// of where each car may be, from what the residents are shown.
test "however many changes follow, no car is sent to a space that another may be in"
    with scenarios {
  set_time_limit(5m)
  seed = each(300..312)
  play(() => {
    var rng = random.new(seed), sightings = Set<Sighting>()
    (board, residents) = crowd_the_streets()
    for _ in 0..30 {
      if rng.below(5) == 0 { wait(7h) }
      record_sightings(edit sightings, board, residents)
      unsettle(edit rng, board, residents) catch refusal { expect refusal.kind is :invalid }
      check_sightings(edit sightings, board, residents)
    }
  })
}

// These are up to 25 hours apart, so the date can go forward or back by two days.
const far_zones: List<Text> = [
  "Pacific/Kiritimati", "Australia/Darwin", "UTC", "America/Denver", "Pacific/Pago_Pago",
]

test "nor is it when the time zone takes the date forward and back" with scenarios {
  set_time_limit(5m)
  seed = each(500..512)
  play(() => {
    var rng = random.new(seed), sightings = Set<Sighting>()
    (board, residents) = crowd_the_streets()
    for step in 0..50 {
      if rng.below(5) == 0 { wait(7h) }
      record_sightings(edit sightings, board, residents)
      {
        if step % 2 == 0 {
          unsettle(edit rng, board, residents)
        } else {
          set_time_zone(board, far_zones[rng.below(far_zones.size)])
        }
      } catch refusal {
        expect refusal.kind is :invalid
      }

      check_sightings(edit sightings, board, residents)
    }
  })
}

fn crowd_the_streets() -> (TestClient, List<TestClient>) {
  (board, residents) = (list_streets(), settle_residents())
  change_section(board, "Gate", gate => { gate.spare_spaces = 2 })
  _ = (close(board, "Fir", 3, 5), close(board, "Elm", 3, 4), close(board, "Oak", 4, 5))
  wait_until(2, 18)
  (board, residents)
}

// Moving house often calls one car home and cuts off another.
fn unsettle(edit rng: random.Rng, board: TestClient, residents: [TestClient]) {
  if rng.below(2) == 0 {
    id = section_id(board, section_names[rng.below(5)])
    change_household(residents[rng.below(3)], it => { it.section_id = id })
  } else {
    act(edit rng, board, board, residents)
  }
}

fn record_sightings(edit sightings: Set<Sighting>, board: TestClient, residents: [TestClient]) {
  name = board.send(Server.neighborhood.settings()).time_zone else "UTC"
  local = (tzdata.load(name) else never).to_local(Clock.now())
  today = local.date.day_number()
  for day in today..=today + Int(local.time.hour >= 18) {
    for seen in places_on(residents.map(own_cars), day) { sightings.add(seen) }
  }
}

// A day that has passed stays in the record, since it may come back.
fn check_sightings(edit sightings: Set<Sighting>, board: TestClient, residents: [TestClient]) {
  (everyone, streets) = (residents.map(own_cars), board.send(Server.sections.list()))
  for seen in sightings.keys() {
    home = everyone[seen.resident].household
    is_gone = not home.cars.any(car => car.id == seen.car_id)
    is_taken = places_on(everyone, seen.day).any(it => it.space == seen.space and it != seen)
    walk = travel.walks_from(streets, home.section_id).get(seen.space.place_id) else never
    expect is_gone or not is_taken or walk > home.walk_limit
    if is_gone or is_taken { _ = sightings.swap_remove(seen) }
  }
}

fn places_on(everyone: [OwnCars], day: Int) -> List<Sighting> {
  var places = List<Sighting>()
  for at, own in everyone {
    for car in own.cars {
      space = parking.space_on(car.stays, day) else continue
      places.push(Sighting { resident: at, car_id: car.id, day, space })
    }
  }

  places
}

// Each step is taken in the morning, so that no reminder is among its mail.
test "whatever people do, the crew is told of each closure that changes, and others of just their own"
    with scenarios {
  set_time_limit(5m)
  seed = each(200..206)
  play(() => {
    var rng = random.new(seed), requesters = Set<(Text, Text)>()
    (board, con, residents) = (list_streets(), contractor(), settle_residents())
    managers = [("admin", copy board), ("con", copy con), ("dee", invited("dee", :contractor).0)]
    board.send(Server.people.set_disabled(invited("eve", :contractor).1, true))
    for step in 0..40 {
      if step == 0 or rng.below(5) == 0 { wait_until_next_morning() }
      (name, manager) = managers[rng.below(3)]
      (since, cars_before) = (checkpoint(), residents.map(client => own_cars(client).cars))
      before = con.send(Server.closures.schedule()).closures
      act(edit rng, board, manager, residents) catch refusal { expect refusal.kind is :invalid }

      Schedule { streets, closures, .. } = con.send(Server.closures.schedule())
      changed = closures.filter(it => not before.has(it))
      canceled = before.filter(it => not closures.any(other => other.id == it.id))
      for reader in ["con", "dee"] {
        due = changed
            .filter(it => not it.is_confirmed or reader != name)
            .map(it => says(streets, it))
          + canceled.filter(_ => reader != name).map(it => says_off(streets, it))
        expect_just(due, mail_to(reader, since))
      }

      held = changed.filter(it => not it.is_confirmed and requesters.has((copy it.id, "admin")))
      expect_just(held.map(it => says(streets, it)), mail_to("admin", since))
      expect mail_to("eve", since).is_empty()

      for it in changed {
        if it.is_confirmed { requesters.add((copy it.id, name)) }
      }

      for at, client in residents {
        own = own_cars(client)
        has_changed = own.cars.any(car => {
          car.stays != (cars_before[at].first_where(it => it.id == car.id)?.stays else [])
        })

        expect own.has_news == has_changed
        expect mail_to(home_names[at].lower_ascii(), since).size == Int(has_changed)
        acknowledge_moves(client)
      }
    }
  })
}

// The relay is down while the board changes a closure, so the mails go late and in any order.
test "whichever mail the crew reads last says how the closure stands" with scenarios {
  (is_moved, ending) = (each(false, true), each("on", "off", "on hold", "on again"))
  play(() => {
    (board, con, ann) = (list_streets(), contractor(), resident("ann", "Fir", 1, 1))
    set_peer("smtp", :down)
    fir = close(board, "Fir", 10, 12)
    if is_moved { move_to(board, fir, 15, 16) }
    if ending.starts_with("on ") {
      change_household(ann, it => { it.walk_limit = 0 })
    }

    if ending == "on again" {
      change_household(ann, it => { it.walk_limit = 1 })
      move_to(board, fir, 20, 21)
    }

    (seen, streets) = (as_seen(board, fir), con.send(Server.sections.list()))
    if ending == "off" { board.send(Server.closures.cancel(seen)) }
    wait(1h)
    since = checkpoint()
    set_peer("smtp", :ok)
    wait(30m)
    mails = mail_to("con", since)
    expect mails.size == 1 + Int(is_moved) + Int(ending != "on") + Int(ending == "on again")
    if ending == "off" {
      expect mails.any(it => it.contains(says_off(streets, seen.value)))
      expect mails.all(it => it.contains("Fir is off") and not it.contains("is on"))
    } else {
      expect mails.all(it => it.contains(says(streets, seen.value)))
    }
  })
}

fn says(streets: Streets, closure: Closure) -> Text {
  (name, dates) = (streets.name_of(closure.section_id), closure.days.text())
  if closure.is_confirmed { return "{name} is on for {dates}." }
  "{name} is on hold. Please don't close {name} for {dates}."
}

fn says_off(streets: Streets, closure: Closure) -> Text {
  "{streets.name_of(closure.section_id)} is off for {closure.days.text()}."
}

fn expect_just(due: [Text], mails: [Text]) {
  expect mails.size == due.size and due.all(words => mails.any(it => it.contains(words)))
  expect not mails.any(it => it.contains("'s house") or it.contains("Car"))
}

fn wait_until_next_morning() {
  wait(time.date(Clock.now()).start_of_day() + 25h - Clock.now())
}

// The manager is whoever asks for closures.
fn act(edit rng: random.Rng, board: TestClient, manager: TestClient, residents: [TestClient]) {
  schedule = board.send(Server.closures.schedule())
  (section, amount) = (section_names[rng.below(5)], rng.below(4))
  (first, id) = (schedule.today - march(0) + rng.below(5), section_id(board, section))
  someone = residents[rng.below(residents.size)]
  chosen = schedule.closures.get(rng.below(schedule.closures.size + 1))
  match (rng.below(10), chosen) {
    (0, _) => change_household(someone, it => { it.walk_limit = amount })
    (1, _) => change_household(someone, it => { it.section_id = id })
    (2, _) => change_household(someone, it => {
      it.cars = List.filled_by(amount, i => Car { id: i, name: "Car" })
    })
    (3, _) => change_section(board, section, it => { it.spare_spaces = amount + 1 })
    (4, some(closure)) => manager.send(Server.closures.cancel(Seen.of(closure)))
    (5, some(closure)) => move_to(manager, closure.id, first, first + amount)
    (6, some(closure)) => {
      begins = closure.days.first - march(0)
      move_to(manager, closure.id, begins, begins + 2 * amount)
    }
    (9, _) => delay_by(manager, amount + 1)
    else => _ = close(manager, section, first, first + amount)
  }
}

// This goes by the replies that the residents get, and not by what the server's own rule reads.
fn check_what_residents_see(residents: [TestClient]) {
  Schedule { today, streets, closures } = residents[0].send(Server.closures.schedule())
  everyone = residents.filter_map(client => client.send(Server.cars.mine()))
  cut_off = everyone.map(own => cut_off_spans(streets, closures, own.household.section_id, today))
  for day in today..today + 12 {
    active = closures.filter(it => it.is_confirmed and it.days.has(day))
    open = travel.drivable(streets, active.map(it => it.section_id))
    var taken = Set<Space>()
    for at, own in everyone {
      expect cut_off[at].any(span => span.has(day)) == not open.has(own.household.section_id)
      walks = travel.walks_from(streets, own.household.section_id)
      for car in own.cars {
        stays = car.stays.filter(stay => stay.days.has(day))
        expect stays.size == if open.has(own.household.section_id) { 0 } else { 1 }
        space = stays.first()?.space else continue
        limit = own.household.walk_limit
        expect taken.add(space)
        if streets.lots.get(space.place_id) is some(lot) {
          is_near = walks.get(lot.beside else "") is some(steps) and steps < limit
          expect lot.lent.has(day)
            and 1 <= space.number <= lot.spaces
            and stays[0].is_ride != is_near
          expect is_near or (own.household.takes_rides and lot.has_shuttle)
        } else {
          expect open.has(space.place_id) and not stays[0].is_ride
          expect 1 <= space.number <= (streets.sections.get(space.place_id)?.spare_spaces else 0)
          expect walks.get(space.place_id) is some(steps) and steps <= limit
        }
      }
    }
  }
}

// ## What a refused delay advises

// Each step is taken as its mutation would take it, and then the delay is asked for again.
test "a refused delay advises a step that lets it through, if there is one" {
  set_time_limit(3m)
  var borrowed = 0, moved = 0, hopeless = 0
  for seed in 0..2000 {
    var rng = random.new(seed)
    var plan = random_plan(edit rng, seed % 3 > 0)
    for _ in 0..12 {
      var tried = copy plan
      change_at_random(edit tried, edit rng)

      // Spaces change hands tonight if one closure ends as another starts.
      if rng.below(3) == 0 {
        today = tried.today - march(0)
        tried.works.push(work("{1 + rng.below(5)}", today, today))
        tried.works.push(work("{1 + rng.below(5)}", today + 1, today + 2))
      }

      plan = Plan { ..tried, cars: planner.park(tried) catch _ { continue } }
      count = 1 + rng.below(7)
      _ = slide(rained_on(plan, count), count) catch refusal {
        steps = single_steps(plan)
        if refusal.message.cut_text(" To let the delay through, ").1 is some(advice) {
          expect steps.first_where(it => it.0 == advice) is some(step)
            and lets_delay_through(step.1, count)
          if advice.starts_with("move") { moved += 1 } else { borrowed += 1 }
        } else {
          expect not steps.any(it => lets_delay_through(it.1, count))
          hopeless += 1
        }

        continue
      }
    }
  }

  expect borrowed >= 50 and moved >= 20 and hopeless >= 10
}

// By then every lot and closure here is over, so later days are all alike.
const days_to_try = 20

// Each way to borrow a lot for longer or to move a closure, in words and with what it leads to.
fn single_steps(plan: Plan) -> List<(Text, Plan)> {
  var steps = List<(Text, Plan)>()
  for first in plan.today..plan.today + days_to_try {
    for id, lot in plan.streets.lots {
      for last in first..plan.today + days_to_try {
        var changed = copy plan
        changed.streets.lots[id].lent = Span {
          first: min(first, lot.lent.first),
          last: max(last, lot.lent.last),
        }

        steps.push(
          (
            "have the board borrow {id} for longer, to cover {Span { first, last }.text()}.",
            changed,
          )
        )
      }
    }

    for at, one in plan.works {
      var changed = copy plan
      _ = changed.works.remove(at)
      dates = Span { first, last: first + one.days.length() - 1 }
      is_taken =
        changed.works.any(it => it.section_id == one.section_id and it.days.overlaps(dates))
      if one.days.first <= plan.today or first < plan.today + 2 or is_taken { continue }
      changed.works.push(Work { ..one, days: dates })
      steps.push(
        (
          "move the work on {one.section_id} ({one.days.text()}) to start on {days.text(first)}.",
          changed,
        )
      )
    }
  }

  steps
}

fn lets_delay_through(changed: Plan, count: Int) -> Bool {
  saved = Plan { ..changed, cars: planner.park(changed) catch _ { return false } }
  _ = sliding.park(rained_on(saved, count), count) catch _ { return false }
  true
}
