// A resident's own household. It's saved under their account's id.
import calls { Edit, Seen }
import server/backend { Staff, Tx, User }
import server/private_rows { Private }
import ../share/household { Household, max_cars }
import ./access
import ./replanning
import ./state { State }

export query mine(user: User, db: State) -> Household? {
  access.permit(user, :keep_household)
  access.household(db, user, user.id)
}

// allow(mass-assignment): every field is the resident's to set, and the owner isn't one of them.
export mutation register(user: User, edit db: State, edit tx: Tx, household: Household) {
  access.permit(user, :keep_household)
  if db.households.has(user.id) {
    fail calls.invalid("You've already registered your household.")
  }

  save(edit db, edit tx, user, household)
}

// allow(mass-assignment): as above.
export mutation update(
  user: User,
  edit db: State,
  edit tx: Tx,
  change: Edit<Household>,
) -> Household {
  access.permit(user, :keep_household)
  saved = access.household(db, user, user.id)
    else fail calls.not_found("The board has removed your household. Register it again.")
  household = change.over(saved)
  save(edit db, edit tx, user, household)
  household
}

// For a household that has moved away, whose cars would otherwise go on taking spaces.
// allow(mass-assignment): what was seen is only compared.
export mutation remove(staff: Staff, edit db: State, edit tx: Tx, id: Text, seen: Seen<Household>) {
  saved = access.household(db, User.of_staff(staff), id) else return
  seen.check_unchanged(saved)
  db.households.remove(id)
  db.unseen.remove(id)
  replanning.park_or_hold(edit db, edit tx)
}

fn save(edit db: State, edit tx: Tx, user: User, household: Household) {
  if not db.sections.has(household.section_id) {
    fail calls.invalid("That section is no longer listed. Choose another.")
  }

  if household.cars.size > max_cars {
    fail calls.invalid("A household can have up to {max_cars} cars.")
  }

  if Set.of(household.cars.map(car => car.id)).size < household.cars.size {
    fail calls.invalid("The same car is listed twice.")
  }

  db.households.put(user.id, Private(user.id, household))
  replanning.park_or_hold(edit db, edit tx)
}
