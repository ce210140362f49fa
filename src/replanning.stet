// Brings everyone's parking up to date. Each mutation that changes the streets, a lot, a household
// or a closure ends here, in the same transaction, so two of them can never count on the same
// space.
import calls
import server/backend { Tx }
import server/private_rows { Private }
import ../share/closure { Work }
import ../share/days { Day, DayCount, Span }
import ../share/parking
import ../share/parking { Stay }
import ./access
import ./holds
import ./notices
import ./notices { Notice }
import ./planning/overrun
import ./planning/plan { Plan, PlannedCar }
import ./planning/planner
import ./planning/room
import ./planning/safety
import ./planning/sliding
import ./refusals
import ./state { SavedClosure, State }

// There's a day on which no way of parking the registered cars would do.
pub spec fn lacks_room(db: State, now: Moment) -> Bool {
  any plan: Plan {
    plan.today == db.today(now) and access.is_plan_of(plan, db) and not room.has_room(plan)
  }
}

// Each car's stays and reservations go under its own household, and no news is taken back.
spec fn keeps_owners_and_news(before: State, after: State) -> Bool {
  (every key: (Text, Int) {
    if after.stays.row(key) is some(row) { row.owner == key.0 or before.stays.row(key) == row }
  })
    and (every key: (Text, Int) {
      if after.reserved.row(key) is some(row) {
        row.owner == key.0 or before.reserved.row(key) == row
      }
    })
    and every id: Text {
      if before.unseen.row(id) is some(earlier) {
        after.unseen.row(id) is some(last) and last >= earlier
      }
    }
}

pub fn would_trap_a_car(db: State, now: Moment, works: [Work]) -> Bool {
  overrun.traps_a_car(access.current_plan(db, now), works)
}

// Whether the parking that's saved will do as it stands.
pub fn has_parked_every_car(db: State, now: Moment) -> Bool {
  safety.strands_nobody(access.current_plan(db, now))
}

// For a change to a closure, which is refused unless every car can be parked.
pub fn park_or_refuse(edit db: State, edit tx: Tx) {
  claim if fails { lacks_room(db, tx.now) } else { keeps_owners_and_news(old db, db) }

  plan = access.current_plan(db, tx.now)
  cars = planner.park(plan) catch shortage { fail calls.invalid(refusals.explain(plan, shortage)) }
  save_stays(edit db, edit tx, plan, cars)
}

// For a rain delay of `count` days, once the closures have their new ones.
pub fn slide_or_refuse(edit db: State, edit tx: Tx, count: DayCount) {
  claim if fails { lacks_room(db, tx.now) } else { keeps_owners_and_news(old db, db) }
  claim identical(db.closures, (old db).closures)

  plan = access.current_plan(db, tx.now)
  save_stays(edit db, edit tx, plan, slide(plan, count))
}

// Refuses just what that would, if `works` were the closures.
pub fn check_slide(db: State, now: Moment, works: [Work], count: DayCount) {
  _ = slide(Plan { ..access.current_plan(db, now), works }, count)
}

fn slide(plan: Plan, count: DayCount) -> List<PlannedCar> {
  sliding.park(plan, count) catch shortage {
    fail calls.invalid(refusals.explain_delay(plan, count, shortage))
  }
}

// For a change to the streets, a lot or a household. That's a fact, so the closures give way to it.
pub fn park_or_hold(edit db: State, edit tx: Tx) {
  claim lacks_room(old db, tx.now) or (succeeds and identical(db.closures, (old db).closures))
  claim if succeeds { keeps_owners_and_news(old db, db) }
  claim if succeeds {
    every id: Text {
      db.closures.row(id) == (old db).closures.row(id)
        or ((old db).closures.row(id) is some(closure)
          and closure.days.first > (old db).today(tx.now)
          and db.closures.row(id) == SavedClosure { ..closure, is_confirmed: false })
    }
  }

  plan = access.current_plan(db, tx.now)
  cars = planner.park(plan) catch _ {
    hold(edit db, holds.choose(plan, db.all_closures()))
    return park_or_refuse(edit db, edit tx)
  }

  save_stays(edit db, edit tx, plan, cars)
}

fn hold(edit db: State, ids: [Text]) {
  for id in ids {
    closure = db.closures.get(id) else panic("only a saved closure is held")
    db.closures.put(id, SavedClosure { ..closure, is_confirmed: false })
  }
}

fn save_stays(edit db: State, edit tx: Tx, plan: Plan, cars: [PlannedCar]) {
  require cars.size == plan.cars.size
  claim keeps_owners_and_news(old db, db)
  claim if succeeds {
    every at, car in cars {
      car.stays == parking.from_day(plan.cars[at].stays, plan.today)
        or notices.queue(notice: Notice.moves_changed(car.household_id)) called
    }
  }

  var obsolete = Set.of(db.stays.all().keys()), changed = Set<Text>()
  for at, car in cars {
    invariant every i in 0..at {
      cars[i].stays == parking.from_day(plan.cars[i].stays, plan.today)
        or changed.has(cars[i].household_id)
    }

    key = (copy car.household_id, car.car_id)
    stays = with_yesterday(plan.cars[at].stays, car.stays, plan.today)
    if not stays.is_empty() { _ = obsolete.swap_remove(key) }
    promised = parking.from_day(plan.cars[at].stays, plan.today)
    if car.stays == promised { continue }
    db.stays.put(key, Private(car.household_id, stays))
    mark_unseen(edit db, car.household_id, promised + car.stays)
    changed.add(car.household_id)
  }

  for id in changed { notices.queue(edit tx, :moves_changed(id)) }

  // These are over or no longer needed, or their cars have gone.
  for key in obsolete { db.stays.remove(key) }
  save_reservations(edit db, plan, cars)
}

// A new time zone can bring yesterday back, so that day of the `earlier` stays is saved too.
fn with_yesterday(earlier: [Stay], stays: [Stay], today: Day) -> List<Stay> {
  past = earlier.first_where(stay => stay.days.has(today - 1)) else return stays
  if stays.first() is some(next) and next.days.first == today and next.space == past.space {
    return [Stay { ..next, days: Span { first: today - 1, last: next.days.last } }] + stays[1..]
  }

  [Stay { ..past, days: Span { first: today - 1, last: today - 1 } }] + stays
}

fn save_reservations(edit db: State, plan: Plan, cars: [PlannedCar]) {
  var obsolete = Set.of(db.reserved.all().keys())
  for at, car in cars {
    reserved = plan.cars[at].reserved.filter(kept => kept.day == plan.today - 1) + car.reserved
    if reserved.is_empty() { continue }
    key = (copy car.household_id, car.car_id)
    _ = obsolete.swap_remove(key)
    db.reserved.put(key, Private(car.household_id, reserved))
  }

  for key in obsolete { db.reserved.remove(key) }
}

// A change stops being news after the last day that it's about.
fn mark_unseen(edit db: State, household_id: Text, stays: [Stay]) {
  var last = stays.map(stay => stay.days.last).max() else return
  if db.unseen.get(household_id) is some(earlier) { last = max(last, earlier) }
  db.unseen.put(household_id, last)
}
