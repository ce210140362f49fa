// Putting the whole schedule back at once.
import calls { Seen }
import server/backend { Now, Tx, User }
import ../share/closure { Closure, max_days_ahead, max_length, works_of }
import ../share/days { Day, DayCount, Span }
import ./access
import ./replanning
import ./roles { Role }
import ./state { SavedClosure, State }

// A closure as it stands. It has no new days if it stays as it is.
pub data Postponement { closure: Closure, new_days: Span? }

// This has each closure that hasn't finished, in order of their first days.
pub data Delay { count: DayCount, postponements: List<Postponement> }

// Says what a delay would do, or refuses it just as `confirm` would. It saves nothing.
export query preview(user: User, db: State, now: Now, count: DayCount) -> Delay {
  access.permit(user, :manage_closures)
  delay = delay_of(db, now, count)
  check_days(db, now, delay)
  closures =
    delay.postponements.map(it => Closure { ..it.closure, days: it.new_days else it.closure.days })

  replanning.check_slide(db, now, works_of(closures), count)
  delay
}

// What a delay does to one closure. From 6 pm on its last day, it has finished.
spec fn is_delayed(
  previous: SavedClosure?,
  next: SavedClosure?,
  today: Day,
  is_evening: Bool,
  count: Int,
) -> Bool {
  was = previous else return next is none
  if not was.is_confirmed or was.days.last < today + Int(is_evening) { return next == was }
  next is some(saved)
    and saved.is_confirmed
    and saved.section_id == was.section_id
    and saved.days.first == was.days.first + if was.days.first > today { count } else { 0 }
    and saved.days.last == was.days.last + count
}

// It takes what was shown, so that two people can't both delay for the same rain.
export mutation confirm(user: User, edit db: State, edit tx: Tx, seen: Seen<Delay>) {
  spec today = (old db).today((old tx).now)
  spec is_evening = (old db).is_evening((old tx).now)
  claim if succeeds {
    user.role == Role.contractor.rank() or user.role == Role.board.rank()
  }

  claim if succeeds {
    every id: Text {
      is_delayed(
        (old db).closures.row(id),
        db.closures.row(id),
        today,
        is_evening,
        seen.value.count,
      )
    }
  }

  // No closure gets days that weren't shown, or that are beyond the limits.
  claim if succeeds {
    every id: Text {
      if (old db).closures.row(id) is some(was)
          and db.closures.row(id) is some(saved)
          and saved != was {
        seen.value.postponements.has(Postponement { closure: was.shown(id), new_days: saved.days })
          and saved.days.first <= today + 365
          and saved.days.last < saved.days.first + 60
      }
    }
  }

  access.permit(user, :manage_closures)
  delay = delay_of(db, tx.now, seen.value.count)
  seen.check_unchanged(delay, message: what_changed(db, seen.value, delay))
  check_days(db, tx.now, delay)
  prove every id: Text {
    if db.closures.row(id)?.shown(id) is some(closure)
        and new_days_of(closure, today, is_evening, delay.count) is some(days) {
      days.first <= today + 365
        and days.last < days.first + 60
        and seen.value.postponements.has(Postponement { closure, new_days: days })
    }
  }

  postpone_all(edit db, db.today(tx.now), db.is_evening(tx.now), delay.count, tx.user_id)
  replanning.slide_or_refuse(edit db, edit tx, delay.count)
}

fn postpone_all(edit db: State, today: Day, is_evening: Bool, count: DayCount, user_id: Text) {
  claim every id: Text {
    is_delayed((old db).closures.row(id), db.closures.row(id), today, is_evening, count)
  }

  claim every id: Text {
    keeps_requesters((old db).closures.row(id), db.closures.row(id), user_id)
  }

  ids = db.closures.all().keys()
  for at, id in ids {
    invariant every other: Text {
      (previous, next) = ((old db).closures.row(other), db.closures.row(other))
      if ids[..at].has(other) {
        is_delayed(previous, next, today, is_evening, count)
          and keeps_requesters(previous, next, user_id)
      } else {
        next == previous
      }
    }

    saved = db.closures.get(id) else panic("it's among the keys")
    days = new_days_of(saved.shown(id), today, is_evening, count) else continue
    db.closures.put(id, saved.confirmed_for(days, user_id))
  }
}

spec fn keeps_requesters(previous: SavedClosure?, next: SavedClosure?, user_id: Text) -> Bool {
  (some(was), some(saved)) = (previous, next) else return true
  saved == was
    or (saved.requester_id == was.requester_id
      and (every id in was.rescheduler_ids { saved.rescheduler_ids.has(id) })
      and (saved.requester_id == user_id or saved.rescheduler_ids.has(user_id)))
}

fn delay_of(db: State, now: Moment, count: DayCount) -> Delay {
  claim result.count == count
  claim every id: Text {
    if db.closures.row(id)?.shown(id) is some(closure)
        and new_days_of(closure, db.today(now), db.is_evening(now), count) is some(days) {
      result.postponements.has(Postponement { closure, new_days: days })
    }
  }

  (today, is_evening) = (db.today(now), db.is_evening(now))
  unfinished = db.all_closures().filter(closure => closure.phase(today) != :finished)
  postponements = unfinished.sorted_by(closure => closure.days.first).map(closure => Postponement {
    closure,
    new_days: new_days_of(closure, today, is_evening, count),
  })

  Delay { count, postponements }
}

fn new_days_of(closure: Closure, today: Day, is_evening: Bool, count: DayCount) -> Span? {
  if not closure.is_confirmed or closure.has_ended(today, is_evening) { return none }
  closure.days.delayed(today, count)
}

fn check_days(db: State, now: Moment, delay: Delay) {
  claim if succeeds {
    every postponement in delay.postponements {
      postponement.new_days is not some(days)
        or (days.first <= db.today(now) + 365 and days.last < days.first + 60)
    }
  }

  if delay.postponements.all(it => it.new_days is none) {
    fail calls.invalid("There's nothing to delay, since no confirmed work is left.")
  }

  today = db.today(now)
  for postponement in delay.postponements {
    days = postponement.new_days else continue
    if days.length() > max_length {
      fail calls.invalid("{describe(db, postponement.closure)} would last over {max_length} days.")
    }

    if days.first > today + max_days_ahead {
      fail calls.invalid("{describe(db, postponement.closure)} would start over a year ahead.")
    }
  }
}

fn describe(db: State, closure: Closure) -> Text {
  "The closure of {db.streets().name_of(closure.section_id)} ({closure.days.text()})"
}

fn what_changed(db: State, shown: Delay, current: Delay) -> Text {
  changed = current.postponements.first_where(it => not shown.postponements.has(it))
    else shown.postponements.first_where(it => not current.postponements.has(it))
  which = changed.map(it => ", starting with {db.streets().name_of(it.closure.section_id)}") else ""
  "The closures have changed since they were shown{which}. Someone may have delayed them already, so look again."
}
