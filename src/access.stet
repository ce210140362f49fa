// Who may see and do what. Queries and mutations ask these functions, and don't test the user
// themselves.
import calls
import server/backend { User }
import server/private_rows { Private, Reader }
import ../share/closure
import ../share/days { Day }
import ../share/household { Household }
import ../share/moves { CarStays }
import ../share/parking
import ../share/parking { Stay }
import ./planning/plan { Plan, PlannedCar }
import ./state { State }
import ./roles
import ./roles { Role }

pub type Action = look_around | keep_household | manage_closures | oversee

// The first row that matches wins. People on the board live here too, but the contractor doesn't.
table may(role: Role, action: Action) -> Bool {
  :board      | _                                => true
  :resident   | :look_around or :keep_household  => true
  :contractor | :look_around or :manage_closures => true
  _           | _                                => false
}

table refusal(action: Action) -> Str {
  :look_around     => "The board hasn't let you in yet."
  :keep_household  => "Only residents have a household here."
  :manage_closures => "Only the contractor and the board can plan closures."
  :oversee         => "Only the board can do that."
}

pub fn is_allowed(user: User, action: Action) -> Bool { may(roles.with_rank(user.role), action) }

pub fn permit(user: User, action: Action) {
  if not is_allowed(user, :look_around) {
    fail calls.forbidden(refusal(:look_around)).with_code("newcomer")
  }

  if not is_allowed(user, action) { fail calls.forbidden(refusal(action)) }
}

// Opens a household's row for that household or the board, and for nobody else.
pub fn open<T>(user: User, stored: Private<T>) -> read T? {
  from stored

  claim (result is not none) == (stored.owner == user.id or user.role == Role.board.rank())

  if stored.owner != user.id and not is_allowed(user, :oversee) { return none }
  stored.read(private_rows.read_as(stored.owner))
}

pub fn household(db: State, user: User, id: Str) -> Household? {
  stored = try db.households.get(id)
  copy try open(user, stored)
}

// A household's cars, each with the stays that aren't over.
pub fn cars(db: State, user: User, id: Text, today: Day) -> List<CarStays> {
  claim if id != user.id and user.role != Role.board.rank() { result.is_empty() }

  if id != user.id and not is_allowed(user, :oversee) { return [] }
  cars_to_mail(db, id, today)
}

// The same with no user, for mail that goes to that household itself.
pub fn cars_to_mail(db: State, id: Text, today: Day) -> List<CarStays> {
  stored = db.households.get(id) else return []
  reader = private_rows.read_as(id)
  home = stored.read(reader) else return []
  home.cars.map(car => {
    CarStays {
      id: car.id,
      name: car.name,
      stays: parking.from_day(stays_of(db, reader, car.id), today),
    }
  })
}

fn stays_of(db: State, reader: Reader, car_id: Int) -> List<Stay> {
  stored = db.stays.get((copy reader.owner, car_id)) else return []
  copy (stored.read(reader) else panic("stays are saved under their owner"))
}

// Planning has to take in every car, whoever is asking. So this gives where each one lives and how
// far its people walk, but no address or car's name. Send a user only counts or yes-or-no answers
// from it, unless they may oversee.
pub fn current_plan(db: State, now: Moment) -> Plan {
  claim result.today == db.today(now)

  var cars = List<PlannedCar>()
  for row in db.households.all() {
    (household_id, stored) = (row.key(), row.value())
    reader = private_rows.read_as(stored.owner)
    home = stored.read(reader) else panic("the reader is its owner's")
    for car in home.cars {
      cars.push(PlannedCar {
        household_id,
        car_id: car.id,
        home: home.section_id,
        walk_limit: home.walk_limit,
        stays: stays_of(db, reader, car.id),
      })
    }
  }

  works = closure.works_of(db.all_closures())
  Plan { today: db.today(now), streets: db.streets(), works, cars }
}
