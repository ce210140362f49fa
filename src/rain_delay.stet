// Putting the whole schedule back at once.
import calls { Seen }
import server/backend { Now, Tx, User }
import ../share/closure { Closure, max_days_ahead, max_length, works_of }
import ../share/days { Day, Span }
import ./access
import ./replanning
import ./state { SavedClosure, State }

pub type DayCount = Int where 1 <= it <= 14, "Enter a number from 1 to 14."

// A closure as it stands. It has no new days if it stays as it is.
pub data Postponement { closure: Closure, new_days: Span? }

// This has each closure that hasn't finished, in order of their first days.
pub data Delay { count: DayCount, postponements: List<Postponement> }

// Says what a delay would do, or refuses it just as `confirm` would. It saves nothing.
export query preview(user: User, db: State, now: Now, count: DayCount) -> Delay {
  access.permit(user, :manage_closures)
  delay = delay_of(db, now, count)
  check_days(db, now, delay)
  closures =
    delay.postponements.map(it => Closure { ..it.closure, days: it.new_days else it.closure.days })

  replanning.check_slide(db, now, works_of(closures), count)
  delay
}

// It takes what was shown, so that two people can't both delay for the same rain.
export mutation confirm(user: User, edit db: State, edit tx: Tx, seen: Seen<Delay>) {
  access.permit(user, :manage_closures)
  delay = delay_of(db, tx.now, seen.value.count)
  seen.check_unchanged(delay, message: what_changed(db, seen.value, delay))
  check_days(db, tx.now, delay)
  for postponement in delay.postponements {
    days = postponement.new_days else continue
    saved = db.closures.get(postponement.closure.id) else panic("only a saved closure is delayed")
    db.closures.put(postponement.closure.id, saved.moved_to(days, tx.user_id))
  }

  replanning.slide_or_refuse(edit db, edit tx, delay.count)
}

fn delay_of(db: State, now: Moment, count: DayCount) -> Delay {
  (today, is_evening) = (db.today(now), db.is_evening(now))
  unfinished = db.all_closures().filter(closure => closure.phase(today) != :finished)
  postponements = unfinished.sorted_by(closure => closure.days.first).map(closure => Postponement {
    closure,
    new_days: new_days_of(closure, today, is_evening, count),
  })

  Delay { count, postponements }
}

// From 6 pm on its last day a closure can't run longer, since its cars are being called home.
fn new_days_of(closure: Closure, today: Day, is_evening: Bool, count: DayCount) -> Span? {
  has_ended = closure.days.last < today or (closure.days.last == today and is_evening)
  if not closure.is_confirmed or has_ended { return none }
  closure.days.delayed(today, count)
}

fn check_days(db: State, now: Moment, delay: Delay) {
  if delay.postponements.all(it => it.new_days is none) {
    fail calls.invalid("There's nothing to delay, since no confirmed work is left.")
  }

  today = db.today(now)
  for postponement in delay.postponements {
    days = postponement.new_days else continue
    if days.length() > max_length {
      fail calls.invalid("{describe(db, postponement.closure)} would last over {max_length} days.")
    }

    if days.first > today + max_days_ahead {
      fail calls.invalid("{describe(db, postponement.closure)} would start over a year ahead.")
    }
  }
}

fn describe(db: State, closure: Closure) -> Text {
  "The closure of {db.streets().name_of(closure.section_id)} ({closure.days.text()})"
}

fn what_changed(db: State, shown: Delay, current: Delay) -> Text {
  changed = current.postponements.first_where(it => not shown.postponements.has(it))
    else shown.postponements.first_where(it => not current.postponements.has(it))
  which = changed.map(it => ", starting with {db.streets().name_of(it.closure.section_id)}") else ""
  "The closures have changed since they were shown{which}. Someone may have delayed them already, so look again."
}
