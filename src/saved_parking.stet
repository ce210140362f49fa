// Saves the parking that has been planned, and tells each household whose moves it changes.
import server/backend { Tx }
import server/private_rows { Private }
import ../share/days { Day, Span }
import ../share/parking
import ../share/parking { Stay }
import ./notices
import ./notices { Notice }
import ./planning/plan { Plan, PlannedCar }
import ./state { State }

// Each car's stays and reservations go under its own household, and no news is taken back.
pub spec fn keeps_owners_and_news(before: State, after: State) -> Bool {
  (every key: (Text, Int) {
    if after.stays.row(key) is some(row) { row.owner == key.0 or before.stays.row(key) == row }
  })
    and (every key: (Text, Int) {
      if after.reserved.row(key) is some(row) {
        row.owner == key.0 or before.reserved.row(key) == row
      }
    })
    and every id: Text {
      if before.unseen.row(id) is some(earlier) {
        after.unseen.row(id) is some(last) and last >= earlier
      }
    }
}

// `cars` are the plan's, with their new stays and reservations from today on.
pub fn save(edit db: State, edit tx: Tx, plan: Plan, cars: [PlannedCar]) {
  require cars.size == plan.cars.size
  claim keeps_owners_and_news(old db, db)
  claim if succeeds {
    every at, car in cars {
      car.stays == parking.from_day(plan.cars[at].stays, plan.today)
        or notices.queue(notice: Notice.moves_changed(car.household_id)) called
    }
  }

  to_save = List.filled_by(cars.size, at => with_yesterday(cars[at], plan.cars[at], plan.today))
  var changed = Set<Text>()
  for at, car in cars {
    invariant every i in 0..at {
      cars[i].stays == parking.from_day(plan.cars[i].stays, plan.today)
        or changed.has(cars[i].household_id)
    }

    promised = parking.from_day(plan.cars[at].stays, plan.today)
    if car.stays == promised { continue }
    db.stays.put(key_of(car), Private(car.household_id, to_save[at].stays))
    mark_unseen(edit db, car.household_id, promised + car.stays)
    changed.add(car.household_id)
  }

  for id in changed { notices.queue(edit tx, :moves_changed(id)) }
  remove_obsolete_stays(edit db, to_save)
  replace_reservations(edit db, to_save)
}

// A new time zone can bring yesterday back, so the car keeps what it had `earlier` for that day.
fn with_yesterday(car: PlannedCar, earlier: PlannedCar, today: Day) -> PlannedCar {
  yesterday = today - 1
  reserved = earlier.reserved.filter(it => it.day == yesterday) + car.reserved
  var kept = PlannedCar { ..car, reserved }
  past = earlier.stays.first_where(stay => stay.days.has(yesterday)) else return kept
  if parking.space_on(car.stays, today) == past.space {
    kept.stays[0].days = Span { first: yesterday, last: car.stays[0].days.last }
  } else {
    kept.stays.insert(0, Stay { ..past, days: Span { first: yesterday, last: yesterday } })
  }

  kept
}

fn key_of(car: PlannedCar) -> (Text, Int) { (copy car.household_id, car.car_id) }

// These are over or no longer needed, or their cars have gone.
fn remove_obsolete_stays(edit db: State, cars: [PlannedCar]) {
  var obsolete = Set.of(db.stays.all().keys())
  for car in cars {
    if not car.stays.is_empty() { _ = obsolete.swap_remove(key_of(car)) }
  }

  for key in obsolete { db.stays.remove(key) }
}

fn replace_reservations(edit db: State, cars: [PlannedCar]) {
  var obsolete = Set.of(db.reserved.all().keys())
  for car in cars {
    if car.reserved.is_empty() { continue }
    _ = obsolete.swap_remove(key_of(car))
    db.reserved.put(key_of(car), Private(car.household_id, car.reserved))
  }

  for key in obsolete { db.reserved.remove(key) }
}

// A change stops being news after the last day that it's about.
fn mark_unseen(edit db: State, household_id: Text, stays: [Stay]) {
  var last = stays.map(stay => stay.days.last).max() else return
  if db.unseen.get(household_id) is some(earlier) { last = max(last, earlier) }
  db.unseen.put(household_id, last)
}
