// Scenes in which people do things at random, and what the residents are shown has to stay safe.
import calls { Seen }
import random
import tzdata
import server/scenarios { TestClient, wait }
import ../share/closure { cut_off_spans }
import ../share/days
import ../share/days { march }
import ../share/household { Car }
import ../share/parking
import ../share/parking { Space }
import ../share/travel
import ./cars { OwnCars, own_cars }
import ./closures { Schedule, close, move_to }
import ./households { change_household, resident }
import ./lots { add_lot, add_school, change_lot, list_streets_and_church, remove_lot }
import ./main { play, wait_until }
import ./neighborhood { set_time_zone }
import ./rain_delay { delay_by }
import ./sections { change_section, list_streets, section_id, section_names }

pub const home_names: List<Text> = ["Elm", "Oak", "Fir"]

pub fn settle_residents() -> List<TestClient> {
  home_names.map(home => resident(home.lower_ascii(), home, 1, 2))
}

// Everyone does things at random. A step may be refused, but never by `State.rules`, whose 500
// would mean that a mutation had let something through.
test "whatever people do, each car that's cut off is shown a space of its own" with scenarios {
  set_time_limit(5m)
  seed = each(0..12)
  play(() => {
    var rng = random.new(seed)
    (board, residents) = (list_streets(), settle_residents())
    for _ in 0..50 {
      if rng.below(5) == 0 { wait(24h) }
      act(edit rng, board, board, residents) catch refusal { expect refusal.kind is :invalid }
      check_what_residents_see(residents)
    }
  })
}

test "each car that's cut off has a space while the board changes the joins, the entrance and the time zone"
    with scenarios {
  set_time_limit(5m)
  seed = each(100..106)
  play(() => {
    var rng = random.new(seed)
    (board, residents) = (list_streets(), settle_residents())
    for _ in 0..50 {
      if rng.below(4) == 0 { wait(17h) }
      act(edit rng, board, board, residents) catch refusal { expect refusal.kind is :invalid }
      rearrange(edit rng, board) catch refusal { expect refusal.kind is :invalid }
      check_what_residents_see(residents)
    }
  })
}

test "each car that's cut off has a space while lots come and go, and households agree to rides and withdraw"
    with scenarios {
  set_time_limit(5m)
  seed = each(400..410)
  play(() => {
    var rng = random.new(seed)
    board = list_streets_and_church()
    add_school(board)
    residents = home_names.map(home => resident(home.lower_ascii(), home, 1, 1, takes_rides: true))
    wait_until(7, 9)
    for _ in 0..50 {
      if rng.below(5) == 0 { wait(17h) }
      act(edit rng, board, board, residents) catch refusal { expect refusal.kind is :invalid }
      change_lots(edit rng, board, residents) catch refusal { expect refusal.kind is :invalid }
      check_what_residents_see(residents)
    }
  })
}

fn change_lots(edit rng: random.Rng, board: TestClient, residents: [TestClient]) {
  Schedule { today, streets, .. } = board.send(Server.closures.schedule())
  (name, amount) = (["Church", "School"][rng.below(2)], rng.below(4))
  if not streets.lots.any((_, lot) => lot.name == name) {
    return add_lot(board, it => { it.name = name })
  }

  (id, first) = (section_id(board, section_names[rng.below(5)]), today - 2 + rng.below(5))
  match rng.below(10) {
    0 => remove_lot(board, name)
    1 => change_lot(board, name, it => { it.spaces = amount + 1 })
    2 => change_lot(board, name, it => { (it.beside, it.has_shuttle) = (id, amount > 0) })
    3 => change_lot(board, name, it => {
      (it.first_day, it.last_day) = (days.date(first), days.date(first + 4 * amount))
    })
    4 => change_household(residents[rng.below(3)], it => { it.takes_rides = amount > 0 })
    else => {}
  }
}

fn rearrange(edit rng: random.Rng, board: TestClient) {
  (section, id) = (section_names[rng.below(5)], section_id(board, section_names[rng.below(5)]))
  match rng.below(6) {
    0 => change_section(board, section, it => it.joins.push(id))
    1 => change_section(board, section, it => it.joins.retain(other => other != id))
    2 => board.send(Server.sections.make_entrance(id))

    // These are 25 hours apart, so the date goes back as well as forward.
    3 => set_time_zone(board, ["Pacific/Kiritimati", "Pacific/Pago_Pago"][rng.below(2)])
    else => {}
  }
}

// A space that a car was told to be in, for a day whose moves had begun.
data Sighting { resident: Int, car_id: Int, day: Int, space: Space }

// The scene begins on the evening before three closures, with few spaces. It keeps its own record
// of where each car may be, from what the residents are shown.
test "however many changes follow, no car is sent to a space that another may be in"
    with scenarios {
  set_time_limit(5m)
  seed = each(300..312)
  play(() => {
    var rng = random.new(seed), sightings = Set<Sighting>()
    (board, residents) = crowd_the_streets()
    for _ in 0..30 {
      if rng.below(5) == 0 { wait(7h) }
      record_sightings(edit sightings, board, residents)
      unsettle(edit rng, board, residents) catch refusal { expect refusal.kind is :invalid }
      check_sightings(edit sightings, board, residents)
    }
  })
}

// These are up to 25 hours apart, so the date can go forward or back by two days.
const far_zones: List<Text> = [
  "Pacific/Kiritimati", "Australia/Darwin", "UTC", "America/Denver", "Pacific/Pago_Pago",
]

test "as the time zone takes the date forward and back, no car is sent to a space that another may be in"
    with scenarios {
  set_time_limit(5m)
  seed = each(500..512)
  play(() => {
    var rng = random.new(seed), sightings = Set<Sighting>()
    (board, residents) = crowd_the_streets()
    for step in 0..50 {
      if rng.below(5) == 0 { wait(7h) }
      record_sightings(edit sightings, board, residents)
      {
        if step % 2 == 0 {
          unsettle(edit rng, board, residents)
        } else {
          set_time_zone(board, far_zones[rng.below(far_zones.size)])
        }
      } catch refusal {
        expect refusal.kind is :invalid
      }

      check_sightings(edit sightings, board, residents)
    }
  })
}

fn crowd_the_streets() -> (TestClient, List<TestClient>) {
  (board, residents) = (list_streets(), settle_residents())
  change_section(board, "Gate", gate => { gate.spare_spaces = 2 })
  _ = (close(board, "Fir", 3, 5), close(board, "Elm", 3, 4), close(board, "Oak", 4, 5))
  wait_until(2, 18)
  (board, residents)
}

// Moving house often calls one car home and cuts off another.
fn unsettle(edit rng: random.Rng, board: TestClient, residents: [TestClient]) {
  if rng.below(2) == 0 {
    id = section_id(board, section_names[rng.below(5)])
    change_household(residents[rng.below(3)], it => { it.section_id = id })
  } else {
    act(edit rng, board, board, residents)
  }
}

fn record_sightings(edit sightings: Set<Sighting>, board: TestClient, residents: [TestClient]) {
  name = board.send(Server.neighborhood.settings()).time_zone else "UTC"
  local = (tzdata.load(name) else never).to_local(Clock.now())
  today = local.date.day_number()
  for day in today..=today + Int(local.time.hour >= 18) {
    for seen in places_on(residents.map(own_cars), day) { sightings.add(seen) }
  }
}

// A day that has passed stays in the record, since it may come back.
fn check_sightings(edit sightings: Set<Sighting>, board: TestClient, residents: [TestClient]) {
  (everyone, streets) = (residents.map(own_cars), board.send(Server.sections.list()))
  for seen in sightings.keys() {
    home = everyone[seen.resident].household
    is_gone = not home.cars.any(car => car.id == seen.car_id)
    is_taken = places_on(everyone, seen.day).any(it => it.space == seen.space and it != seen)
    walk = travel.walks_from(streets, home.section_id).get(seen.space.place_id) else never
    expect is_gone or not is_taken or walk > home.walk_limit
    if is_gone or is_taken { _ = sightings.swap_remove(seen) }
  }
}

fn places_on(everyone: [OwnCars], day: Int) -> List<Sighting> {
  var places = List<Sighting>()
  for at, own in everyone {
    for car in own.cars {
      space = parking.space_on(car.stays, day) else continue
      places.push(Sighting { resident: at, car_id: car.id, day, space })
    }
  }

  places
}

// The manager is whoever asks for closures.
pub fn act(edit rng: random.Rng, board: TestClient, manager: TestClient, residents: [TestClient]) {
  schedule = board.send(Server.closures.schedule())
  (section, amount) = (section_names[rng.below(5)], rng.below(4))
  (first, id) = (schedule.today - march(0) + rng.below(5), section_id(board, section))
  someone = residents[rng.below(residents.size)]
  chosen = schedule.closures.get(rng.below(schedule.closures.size + 1))
  match (rng.below(10), chosen) {
    (0, _) => change_household(someone, it => { it.walk_limit = amount })
    (1, _) => change_household(someone, it => { it.section_id = id })
    (2, _) => change_household(someone, it => {
      it.cars = List.filled_by(amount, i => Car { id: i, name: "Car" })
    })
    (3, _) => change_section(board, section, it => { it.spare_spaces = amount + 1 })
    (4, some(closure)) => manager.send(Server.closures.cancel(Seen.of(closure)))
    (5, some(closure)) => move_to(manager, closure.id, first, first + amount)
    (6, some(closure)) => {
      begins = closure.days.first - march(0)
      move_to(manager, closure.id, begins, begins + 2 * amount)
    }
    (9, _) => delay_by(manager, amount + 1)
    else => _ = close(manager, section, first, first + amount)
  }
}

// This goes by the replies that the residents get, and not by what the server's own rule reads.
fn check_what_residents_see(residents: [TestClient]) {
  Schedule { today, streets, closures } = residents[0].send(Server.closures.schedule())
  everyone = residents.filter_map(client => client.send(Server.cars.mine()))
  cut_off = everyone.map(own => cut_off_spans(streets, closures, own.household.section_id, today))
  for day in today..today + 12 {
    active = closures.filter(it => it.is_confirmed and it.days.has(day))
    open = travel.drivable(streets, active.map(it => it.section_id))
    var taken = Set<Space>()
    for at, own in everyone {
      expect cut_off[at].any(span => span.has(day)) == not open.has(own.household.section_id)
      walks = travel.walks_from(streets, own.household.section_id)
      for car in own.cars {
        stays = car.stays.filter(stay => stay.days.has(day))
        expect stays.size == if open.has(own.household.section_id) { 0 } else { 1 }
        space = stays.first()?.space else continue
        limit = own.household.walk_limit
        expect taken.add(space)
        if streets.lots.get(space.place_id) is some(lot) {
          is_near = walks.get(lot.beside else "") is some(steps) and steps < limit
          expect lot.lent.has(day)
            and 1 <= space.number <= lot.spaces
            and stays[0].is_ride != is_near
          expect is_near or (own.household.takes_rides and lot.has_shuttle)
        } else {
          expect open.has(space.place_id) and not stays[0].is_ride
          expect 1 <= space.number <= (streets.sections.get(space.place_id)?.spare_spaces else 0)
          expect walks.get(space.place_id) is some(steps) and steps <= limit
        }
      }
    }
  }
}
