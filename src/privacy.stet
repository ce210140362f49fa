// Proves that what a resident reads doesn't depend on anyone else's household. Nothing calls this.
// Add a case for each new query that a resident may use.
import calls { CallError }
import error
import server/backend { Now, User }
import server/private_rows { Private }
import ../share/days { Day }
import ../share/household { Household }
import ../share/parking { Stay }
import ../share/streets { Streets }
import ./account
import ./cars
import ./closures
import ./households
import ./neighborhood
import ./planning/plan { Reservation }
import ./sections
import ./state { State }

pub type Query = me | own_cars | own_household | schedule | settings | streets

// Any one row about another household, or none if it's removed.
pub type Secret =
  | household(row: Private<Household>?)
  | stays(car_id: Int, row: Private<List<Stay>>?)
  | reserved(car_id: Int, row: Private<List<Reservation>>?)
  | news(last: Day?)

type Reply =
  | me(account.Me)
  | own_cars(cars.OwnCars?)
  | own_household(Household?)
  | schedule(closures.Schedule)
  | settings(neighborhood.Settings)
  | streets(Streets)
  | refused(CallError)
  | failed(error.Error)

pub fn others_change_no_reply(
  edit db: State,
  user: User,
  now: Now,
  query: Query,
  other_id: Text,
  secret: Secret,
) -> ProofOnly<Bool> fails nothing {
  claim result

  if other_id == user.id { return proof_only(true) }
  before = reply_to(db, user, now, query)
  plant(edit db, other_id, secret)
  after = reply_to(db, user, now, query)
  proof_only(identical(before, after))
}

fn reply_to(db: State, user: User, now: Now, query: Query) -> Reply {
  {
    match query {
      :me => Reply.me(account.me(user, db))
      :own_cars => Reply.own_cars(cars.mine(user, db, now))
      :own_household => Reply.own_household(households.mine(user, db))
      :schedule => Reply.schedule(closures.schedule(user, db, now))
      :settings => Reply.settings(neighborhood.settings(user, db))
      :streets => Reply.streets(sections.list(user, db))
    }
  } catch failure {
    match failure {
      CallError(refusal) => Reply.refused(refusal)
      error.Error(other) => Reply.failed(other)
    }
  }
}

fn plant(edit db: State, id: Text, secret: Secret) {
  match secret {
    :household(some(row)) => db.households.put(id, row)
    :household(none) => db.households.remove(id)
    :stays(car_id, some(row)) => db.stays.put((id, car_id), row)
    :stays(car_id, none) => db.stays.remove((id, car_id))
    :reserved(car_id, some(row)) => db.reserved.put((id, car_id), row)
    :reserved(car_id, none) => db.reserved.remove((id, car_id))
    :news(some(last)) => db.unseen.put(id, last)
    :news(none) => db.unseen.remove(id)
  }
}
