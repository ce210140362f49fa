// Who may see and do what. Queries and mutations ask these functions, and don't test the user
// themselves.
import calls
import server/backend { User }
import server/private_rows { Private, Reader }
import ../share/closure
import ../share/closure { Work }
import ../share/days { Day }
import ../share/household { Car, Household }
import ../share/moves { CarStays }
import ../share/parking
import ../share/parking { Stay }
import ./planning/plan { Plan, PlannedCar, Reservation }
import ./state { State }
import ./roles
import ./roles { Role }

pub type Action = look_around | keep_household | manage_closures | oversee

// The first row that matches wins. People on the board live here too, but the contractor doesn't.
table may(role: Role, action: Action) -> Bool {
  :board      | _                                => true
  :resident   | :look_around or :keep_household  => true
  :contractor | :look_around or :manage_closures => true
  _           | _                                => false
}

table refusal(action: Action) -> Str {
  :look_around     => "The board hasn't let you in yet."
  :keep_household  => "Only residents have a household here."
  :manage_closures => "Only the contractor and the board can plan closures."
  :oversee         => "Only the board can do that."
}

pub fn is_allowed(user: User, action: Action) -> Bool { may(roles.with_rank(user.role), action) }

pub fn permit(user: User, action: Action) {
  if not is_allowed(user, :look_around) {
    fail calls.forbidden(refusal(:look_around)).with_code("newcomer")
  }

  if not is_allowed(user, action) { fail calls.forbidden(refusal(action)) }
}

// Opens a household's row for that household or the board, and for nobody else.
pub fn open<T>(user: User, stored: Private<T>) -> read T? {
  from stored

  claim (result is not none) == (stored.owner == user.id or user.role == Role.board.rank())

  if stored.owner != user.id and not is_allowed(user, :oversee) { return none }
  stored.read(private_rows.read_as(stored.owner))
}

pub fn household(db: State, user: User, id: Str) -> Household? {
  stored = try db.households.get(id)
  copy try open(user, stored)
}

// The addresses of those households that the user may see, in the same order.
pub fn addresses(db: State, user: User, ids: [Text]) -> List<Text> {
  ids.filter_map(id => household(db, user, id)?.address)
}

// What's in the private rows, for claims.
pub spec fn saved_household(db: State, id: Text) -> Household? {
  copy try (try db.households.row(id)).read(private_rows.read_as(id))
}

pub spec fn saved_stays(db: State, id: Text, car_id: Int) -> [Stay] {
  stored = db.stays.row((id, car_id)) else return []
  stored.read(private_rows.read_as(id)) else []
}

pub spec fn saved_reservations(db: State, id: Text, car_id: Int) -> [Reservation] {
  stored = db.reserved.row((id, car_id)) else return []
  stored.read(private_rows.read_as(id)) else []
}

// These are all of that household's cars, each with its own stays from today on.
pub spec fn are_cars_of(cars: [CarStays], db: State, id: Text, today: Day) -> Bool {
  home = saved_household(db, id) else return cars.is_empty()
  cars.size == home.cars.size and every at, car in home.cars {
    cars[at].id == car.id
      and cars[at].name == car.name
      and cars[at].stays == parking.from_day(saved_stays(db, id, car.id), today)
  }
}

// A household's cars, each with the stays that aren't over.
pub fn cars(db: State, user: User, id: Text, today: Day) -> List<CarStays> {
  claim if id == user.id or user.role == Role.board.rank() {
    are_cars_of(result, db, id, today)
  } else {
    result.is_empty()
  }

  if id != user.id and not is_allowed(user, :oversee) { return [] }
  cars_to_mail(db, id, today)
}

// The same with no user, for mail that goes to that household itself.
pub fn cars_to_mail(db: State, id: Text, today: Day) -> List<CarStays> {
  claim are_cars_of(result, db, id, today)

  stored = db.households.get(id) else return []
  reader = private_rows.read_as(id)
  home = stored.read(reader) else return []
  home.cars.map(car => {
    CarStays {
      id: car.id,
      name: car.name,
      stays: parking.from_day(stays_of(db, reader, car.id), today),
    }
  })
}

// So that `State.rules` can compare a car's parking with what it had before a change.
pub fn car_for_rules(db: State, car: PlannedCar) -> PlannedCar {
  claim result.stays == saved_stays(db, car.household_id, car.car_id)
  claim result.reserved == saved_reservations(db, car.household_id, car.car_id)

  reader = private_rows.read_as(car.household_id)
  PlannedCar {
    ..car,
    stays: stays_of(db, reader, car.car_id),
    reserved: reservations_of(db, reader, car.car_id),
  }
}

fn stays_of(db: State, reader: Reader, car_id: Int) -> List<Stay> {
  claim result == saved_stays(db, reader.owner, car_id)

  stored = db.stays.get((copy reader.owner, car_id)) else return []
  copy (stored.read(reader) else panic("stays are saved under their owner"))
}

fn reservations_of(db: State, reader: Reader, car_id: Int) -> List<Reservation> {
  claim result == saved_reservations(db, reader.owner, car_id)

  stored = db.reserved.get((copy reader.owner, car_id)) else return []
  copy (stored.read(reader) else panic("reservations are saved under their owner"))
}

spec fn is_planned_as(planned: PlannedCar, db: State, id: Text, home: Household, car: Car) -> Bool {
  planned.household_id == id
    and planned.car_id == car.id
    and planned.home == home.section_id
    and planned.walk_limit == home.walk_limit
    and planned.takes_rides == home.takes_rides
    and planned.stays == saved_stays(db, id, car.id)
    and planned.reserved == saved_reservations(db, id, car.id)
}

pub spec fn has_cars_of(cars: [PlannedCar], db: State, id: Text) -> Bool {
  home = saved_household(db, id) else return true
  every car in home.cars {
    any planned in cars { is_planned_as(planned, db, id, home, car) }
  }
}

pub spec fn is_registered(planned: PlannedCar, db: State) -> Bool {
  saved_household(db, planned.household_id) is some(home)
    and any car in home.cars { is_planned_as(planned, db, planned.household_id, home, car) }
}

// The plan has the saved streets and lots, and just the cars that are registered and the closures
// that are confirmed. The count rules out listing a car twice.
pub spec fn is_plan_of(plan: Plan, db: State) -> Bool {
  plan.streets.entrance == db.entrance
    and (every id: Text { plan.streets.sections.get(id) == db.sections.row(id) })
    and (every id: Text { plan.streets.lots.get(id) == db.lots.row(id) })
    and (every id: Text { has_cars_of(plan.cars, db, id) })
    and (every planned in plan.cars { is_registered(planned, db) })
    and plan.cars.size == db.households.entries().sum(row => car_count(db, row.0))
    and every work: Work {
      plan.works.has(work) == any id: Text {
        db.closures.row(id) is some(saved)
          and saved.is_confirmed
          and saved.section_id == work.section_id
          and saved.days == work.days
      }
    }
}

// Planning has to take in every car, whoever is asking. So this gives where each one lives, how far
// its people walk and whether they take rides, but no address or car's name. Send a user only
// counts or yes-or-no answers from it, unless they may oversee.
pub fn current_plan(db: State, now: Moment) -> Plan {
  claim result.today == db.today(now) and result.is_evening == db.is_evening(now)
  claim is_plan_of(result, db)

  works = closure.works_of(db.all_closures())
  Plan {
    today: db.today(now),
    is_evening: db.is_evening(now),
    streets: db.streets(),
    works,
    cars: all_cars(db),
  }
}

spec fn car_count(db: State, id: Text) -> Int { saved_household(db, id)?.cars.size else 0 }

fn all_cars(db: State) -> List<PlannedCar> {
  claim every id: Text { has_cars_of(result, db, id) }
  claim every planned in result { is_registered(planned, db) }
  claim result.size == db.households.entries().sum(row => car_count(db, row.0))

  var cars = List<PlannedCar>()
  ids = db.households.all().keys()
  for at, id in ids {
    invariant every i in 0..at { has_cars_of(cars, db, ids[i]) }
    invariant every planned in cars { is_registered(planned, db) }

    invariant cars.size == db.households.entries()[..at].sum(row => car_count(db, row.0))

    cars.append(planned_cars(db, id))
  }

  cars
}

fn planned_cars(db: State, id: Text) -> List<PlannedCar> {
  claim has_cars_of(result, db, id) and every planned in result { is_registered(planned, db) }

  stored = db.households.get(id) else return []
  reader = private_rows.read_as(id)
  home = stored.read(reader) else panic("a household is saved under its owner")
  home.cars.map(car => PlannedCar {
    household_id: id,
    car_id: car.id,
    home: home.section_id,
    walk_limit: home.walk_limit,
    takes_rides: home.takes_rides,
    stays: stays_of(db, reader, car.id),
    reserved: reservations_of(db, reader, car.id),
  })
}
