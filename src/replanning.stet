// Brings everyone's parking up to date. Each mutation that changes the streets, a lot, a household
// or a closure ends here, in the same transaction, so two of them can never count on the same
// space.
import calls
import server/backend { Tx }
import ../share/closure { Work }
import ../share/days { DayCount }
import ./access
import ./holds
import ./planning/overrun
import ./planning/plan { Plan, PlannedCar }
import ./planning/planner
import ./planning/room
import ./planning/safety
import ./planning/sliding
import ./refusals
import ./saved_parking
import ./saved_parking { keeps_owners_and_news }
import ./state { SavedClosure, State }

// There's a day on which no way of parking the registered cars would do.
pub spec fn lacks_room(db: State, now: Moment) -> Bool {
  any plan: Plan {
    plan.today == db.today(now) and access.is_plan_of(plan, db) and not room.has_room(plan)
  }
}

pub fn would_trap_a_car(db: State, now: Moment, works: [Work]) -> Bool {
  overrun.traps_a_car(access.current_plan(db, now), works)
}

// Whether the parking that's saved will do as it stands.
pub fn has_parked_every_car(db: State, now: Moment) -> Bool {
  safety.strands_nobody(access.current_plan(db, now))
}

// For a change to a closure, which is refused unless every car can be parked.
pub fn park_or_refuse(edit db: State, edit tx: Tx) {
  claim if fails { lacks_room(db, tx.now) } else { keeps_owners_and_news(old db, db) }

  plan = access.current_plan(db, tx.now)
  cars = planner.park(plan) catch shortage { fail calls.invalid(refusals.explain(plan, shortage)) }
  saved_parking.save(edit db, edit tx, plan, cars)
}

// For a rain delay of `count` days, once the closures have their new ones.
pub fn slide_or_refuse(edit db: State, edit tx: Tx, count: DayCount) {
  claim if fails { lacks_room(db, tx.now) } else { keeps_owners_and_news(old db, db) }
  claim identical(db.closures, (old db).closures)

  plan = access.current_plan(db, tx.now)
  saved_parking.save(edit db, edit tx, plan, slide(plan, count))
}

// Refuses just what that would, if `works` were the closures.
pub fn check_slide(db: State, now: Moment, works: [Work], count: DayCount) {
  _ = slide(Plan { ..access.current_plan(db, now), works }, count)
}

fn slide(plan: Plan, count: DayCount) -> List<PlannedCar> {
  sliding.park(plan, count) catch shortage {
    fail calls.invalid(refusals.explain_delay(plan, count, shortage))
  }
}

// For a change to the streets, a lot or a household. That's a fact, so the closures give way to it.
pub fn park_or_hold(edit db: State, edit tx: Tx) {
  claim lacks_room(old db, tx.now) or (succeeds and identical(db.closures, (old db).closures))
  claim if succeeds { keeps_owners_and_news(old db, db) }
  claim if succeeds {
    every id: Text {
      db.closures.row(id) == (old db).closures.row(id)
        or ((old db).closures.row(id) is some(closure)
          and closure.days.first > (old db).today(tx.now)
          and db.closures.row(id) == SavedClosure { ..closure, is_confirmed: false })
    }
  }

  plan = access.current_plan(db, tx.now)
  cars = planner.park(plan) catch _ {
    hold(edit db, holds.choose(plan, db.all_closures()))
    return park_or_refuse(edit db, edit tx)
  }

  saved_parking.save(edit db, edit tx, plan, cars)
}

fn hold(edit db: State, ids: [Text]) {
  for id in ids {
    closure = db.closures.get(id) else panic("only a saved closure is held")
    db.closures.put(id, SavedClosure { ..closure, is_confirmed: false })
  }
}
