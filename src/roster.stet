// Every household and its parking, for the board.
import server/backend { Now, Staff, User }
import ../share/household { Household }
import ../share/moves { CarStays }
import ./access
import ./account
import ./state { State }

pub data Entry {
  key id: Text,
  name: Text,
  household: Household,
  cars: List<CarStays>,
  has_news: Bool,
}

export query list(staff: Staff, db: State, now: Now) -> List<Entry> {
  (user, today) = (User.of_staff(staff), db.today(now))
  db.households.all().keys().filter_map(id => Entry {
    id,
    name: account.name_of(db, id),
    household: try access.household(db, user, id),
    cars: access.cars(db, user, id, today),
    has_news: db.has_news(id, now),
  })
}
