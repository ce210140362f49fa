// Joins the proofs up, from the saved rows to the moves that a household is shown and mailed.
// Nothing calls this. It starts from the check that `State.rules` makes of every change.
import ../share/closure { closed_on, Work }
import ../share/moves { CarStays, followed_to, Move, moves_for }
import ../share/parking
import ../share/parking { Space }
import ../share/places
import ../share/travel
import ./access
import ./planning/plan { Plan }
import ./planning/safety
import ./state { State }

// The cars that a household is sent, one of them, and the moves that are listed for that one.
// `start` is wherever it happens to be parked as they're told.
pub data Told {
  household_id: Text,
  cars: List<CarStays>,
  car: CarStays,
  start: Space?,
  moves: List<Move>,
}

// The plan is the saved one, it has passed the check, and the car is one that `access` gives.
spec fn comes_from(told: Told, plan: Plan, db: State) -> Bool {
  access.is_plan_of(plan, db)
    and safety.is_safe(plan)
    and access.are_cars_of(told.cars, db, told.household_id, plan.today)
    and told.cars.has(told.car)
}

// On every day of a saved closure, a car that follows its moves is out of the crew's way and can
// be driven out. If it's not at home, it's in a listed space. That's within its household's walk,
// unless they've agreed to rides and it's in a lot that has a shuttle.
pub proof fn moves_strand_nobody(db: State, plan: Plan, told: Told, closure_id: Text, day: Int) {
  require comes_from(told, plan, db) and plan.today <= day
  require told.moves == moves_for(told.car.stays, plan.today)
  require db.closures.row(closure_id) is some(saved) and saved.is_confirmed and saved.days.has(day)

  spec home = access.saved_household(db, told.household_id) else never
  spec closure = db.closures.row(closure_id) else never
  spec place = followed_to(told.start, told.moves, day)
  spec closed = closed_on(plan.works, day)
  claim if place is some(space) {
    (db.lots.row(space.place_id) is not none or space.place_id != closure.section_id)
      and places.can_drive_into(plan.streets, closed, space.place_id, day)
      and places.is_listed(plan.streets, space)
      and (places.is_in_walk(plan.streets, home.section_id, space.place_id, home.walk_limit)
        or (home.takes_rides and db.lots.row(space.place_id)?.has_shuttle == true))
  } else {
    home.section_id != closure.section_id
      and travel.can_drive_to(plan.streets, closed, home.section_id)
  }

  is_planned(db, plan, told, day)
  prove plan.works.has(Work { section_id: closure.section_id, days: closure.days })
  prove closed_on(plan.works, day).has(closure.section_id)
  prove safety.is_safe_on(plan, day)
}

// No two cars are ever told to be in the same space, whether or not anything is closed that day.
pub proof fn moves_never_meet(db: State, plan: Plan, one: Told, other: Told, day: Int) {
  require comes_from(one, plan, db) and comes_from(other, plan, db) and plan.today <= day
  require one.moves == moves_for(one.car.stays, plan.today)
  require other.moves == moves_for(other.car.stays, plan.today)
  require one.household_id != other.household_id or one.car.id != other.car.id

  claim followed_to(one.start, one.moves, day) is none
    or followed_to(one.start, one.moves, day) != followed_to(other.start, other.moves, day)

  is_planned(db, plan, one, day)
  is_planned(db, plan, other, day)
}

// A car that's shown is one that the check saw, and is told to be where the check had it.
proof fn is_planned(db: State, plan: Plan, told: Told, day: Int) {
  require comes_from(told, plan, db) and plan.today <= day
  require told.moves == moves_for(told.car.stays, plan.today)

  claim access.saved_household(db, told.household_id) is some(home) and any planned in plan.cars {
    planned.household_id == told.household_id
      and planned.car_id == told.car.id
      and planned.home == home.section_id
      and planned.walk_limit == home.walk_limit
      and planned.takes_rides == home.takes_rides
      and parking.space_on(planned.stays, day) == followed_to(told.start, told.moves, day)
  }

  prove access.has_cars_of(plan.cars, db, told.household_id)
}
