// Every household and its parking, for the board.
import server/backend { Now, Staff, User }
import ../share/days { Day }
import ../share/household { Household }
import ../share/moves { CarStays }
import ../share/parking { Space }
import ./access
import ./account
import ./state { State }

pub data Entry {
  key id: Text,
  name: Text,
  household: Household,
  cars: List<CarStays>,
  has_news: Bool,
}

export query list(staff: Staff, db: State, now: Now) -> List<Entry> {
  (user, today) = (User.of_staff(staff), db.today(now))
  db.households.all().keys().filter_map(id => Entry {
    id,
    name: account.name_of(db, id),
    household: try access.household(db, user, id),
    cars: access.cars(db, user, id, today),
    has_news: db.has_news(id, now),
  })
}

// A household with a ride, and the spaces that its cars ride to.
pub data Rider { key id: Text, address: Text, spaces: List<Space> }

// Stays aren't shown once they're over, so a day that has passed has no households.
pub data Riders { day: Day, has_passed: Bool, households: List<Rider> }

// With no day chosen, it's for today.
export query riders(staff: Staff, db: State, now: Now, chosen: Day?) -> Riders {
  (user, today) = (User.of_staff(staff), db.today(now))
  day = chosen else today
  households = db.households.all().keys().filter_map(id => {
    stays = access.cars(db, user, id, today).flat_map(car => car.stays)
    spaces = stays.filter(stay => stay.is_ride and stay.days.has(day)).map(stay => stay.space)
    if spaces.is_empty() { return none }
    Rider { id, address: (try access.household(db, user, id)).address, spaces }
  })

  Riders { day, has_passed: day < today, households }
}
