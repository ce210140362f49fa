// When and where a household has to move its cars.
import calls { Seen }
import server/backend { Now, Tx, User }
import ../share/household { Household }
import ../share/moves { CarStays }
import ./access
import ./state { State }

// `has_news` says that the stays have changed since the household last said that it had seen them.
pub data OwnCars { household: Household, cars: List<CarStays>, has_news: Bool }

// This is none for anyone who hasn't registered a household.
export query mine(user: User, db: State, now: Now) -> OwnCars? {
  access.permit(user, :look_around)
  household = try access.household(db, user, user.id)
  cars = access.cars(db, user, user.id, db.today(now))
  OwnCars { household, cars, has_news: db.has_news(user.id, now) }
}

// It takes what was shown, so that nobody is counted as knowing of a change that came later.
// allow(mass-assignment): what was seen is only compared.
export mutation acknowledge(user: User, edit db: State, edit tx: Tx, seen: Seen<List<CarStays>>) {
  access.permit(user, :keep_household)
  seen.check_unchanged(access.cars(db, user, user.id, db.today(tx.now)))
  db.unseen.remove(user.id)
}
