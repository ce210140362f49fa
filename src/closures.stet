// Requesting, moving and canceling closures.
import calls { Seen }
import server/backend { Now, Tx, User }
import ../share/closure { Closure, max_days_ahead, max_length, notice_days, works_of }
import ../share/days
import ../share/days { Day, Span }
import ../share/streets { Streets }
import ./access
import ./replanning
import ./roles { Role }
import ./state { SavedClosure, State }

// The closures are in order of their first days.
pub data Schedule { today: Day, streets: Streets, closures: List<Closure> }

export query schedule(user: User, db: State, now: Now) -> Schedule {
  access.permit(user, :look_around)
  schedule_of(db, now)
}

// The same, for the screens that only those who plan closures can use.
export query schedule_to_change(user: User, db: State, now: Now) -> Schedule {
  access.permit(user, :manage_closures)
  schedule_of(db, now)
}

fn schedule_of(db: State, now: Moment) -> Schedule {
  closures = db.all_closures().sorted_by(closure => closure.days.first)
  Schedule { today: db.today(now), streets: db.streets(), closures }
}

// The closure is confirmed if every car can be parked, and otherwise nothing is saved.
export mutation request(
  user: User,
  edit db: State,
  edit tx: Tx,
  section_id: Text,
  dates: Span,
) -> Text {
  spec today = (old db).today((old tx).now)
  spec is_fair = (user.role == Role.contractor.rank() or user.role == Role.board.rank())
    and (old db).sections.row(section_id) is not none
    and today + 2 <= dates.first <= today + 365
    and dates.last < dates.first + 60
    and every id: Text {
      if (old db).closures.row(id) is some(other)
          and other.is_confirmed
          and other.section_id == section_id {
        other.days.last < dates.first or dates.last < other.days.first
      }
    }

  // A failure leaves the closure in `db`, though nothing is saved.
  claim if is_fair and fails { replanning.lacks_room(db, tx.now) }
  claim if succeeds {
    db.closures.row(result)
      == SavedClosure { section_id, days: dates, is_confirmed: true, requester_id: tx.user_id }
  }

  access.permit(user, :manage_closures)
  closure = Closure { id: tx.new_id(), section_id, days: dates, is_confirmed: true }
  if db.closures.has(closure.id) { panic("a new id isn't in use") }
  confirm(edit db, edit tx, closure)
  closure.id
}

// Gives a closure new days, or asks again for one that's on hold. If it's refused, it stays as it
// was.
export mutation reschedule(
  user: User,
  edit db: State,
  edit tx: Tx,
  seen: Seen<Closure>,
  dates: Span,
) {
  access.permit(user, :manage_closures)
  saved = find(db, seen.value.id)
  seen.check_unchanged(saved)
  confirm(edit db, edit tx, Closure { ..saved, days: dates, is_confirmed: true })
}

export mutation cancel(user: User, edit db: State, edit tx: Tx, seen: Seen<Closure>) {
  access.permit(user, :manage_closures)
  if not db.closures.has(seen.value.id) { return }
  saved = find(db, seen.value.id)
  seen.check_unchanged(saved)
  if saved.phase(db.today(tx.now)) is :under_way | :finished {
    fail calls.invalid("That closure has begun, so it can't be canceled. It can still end early.")
  }

  db.closures.remove(saved.id)
  replanning.park_or_refuse(edit db, edit tx)
}

pub fn find(db: State, id: Str) -> Closure {
  db.closures.get(id)?.shown(id) else fail calls.not_found("That closure has been canceled.")
}

fn confirm(edit db: State, edit tx: Tx, wanted: Closure) {
  if objection(db, tx.now, wanted) is some(reason) { fail calls.invalid(reason) }
  closure = db.closures.get(wanted.id)?.confirmed_for(wanted.days, tx.user_id) else SavedClosure {
    section_id: wanted.section_id,
    days: wanted.days,
    is_confirmed: true,
    requester_id: tx.user_id,
  }

  db.closures.put(wanted.id, closure)
  replanning.park_or_refuse(edit db, edit tx)
}

// Says what's wrong with a closure, apart from any shortage of parking.
pub fn objection(db: State, now: Moment, wanted: Closure) -> Text? {
  section = db.sections.get(wanted.section_id) else return "That section is no longer listed."
  (saved, today) = (db.closures.get(wanted.id)?.shown(wanted.id), db.today(now))
  if objection_to_days(saved, today, wanted.days) is some(reason) { return reason }
  runs_past_today = wanted.days.last > today
  if runs_past_today and saved?.has_ended(today, db.is_evening(now)) == true {
    return "That closure ended at 6 pm, so it can't run longer. More work is a new request."
  }

  clash = db.all_closures().first_where(other => {
    other.id != wanted.id
      and other.is_confirmed
      and other.section_id == wanted.section_id
      and other.days.overlaps(wanted.days)
  })

  if clash is some(other) {
    return "{section.name} is already closed {other.days.text()}."
  }

  ends_today = saved is some(closure) and closure.is_confirmed and closure.days.last == today
  if ends_today and runs_past_today { objection_to_overrun(db, now, wanted) } else { none }
}

// Running past today is the only change that can newly close a section tomorrow.
fn objection_to_overrun(db: State, now: Moment, wanted: Closure) -> Text? {
  works = works_of(db.all_closures().map(it => if it.id == wanted.id { wanted } else { it }))
  if not replanning.would_trap_a_car(db, now, works) { return none }
  starting = works.filter(work => work.days.first == db.today(now) + 1)
  names = db.streets().names(starting.map(work => work.section_id)).join(" and ")
  "Running longer would cut off a car tomorrow with no notice. The work on {names} starts tomorrow, so move that first."
}

fn objection_to_days(saved: Closure?, today: Day, wanted: Span) -> Text? {
  phase = saved?.phase(today)
  keeps_start =
    saved is some(closure) and closure.is_confirmed and closure.days.first == wanted.first
  if phase == :finished {
    return "That closure has finished. To do more work, request another."
  }

  if phase == :under_way and not keeps_start {
    return "That closure has begun, so only its last day can change."
  }

  if not keeps_start and wanted.first < today + notice_days {
    return "Residents need a full day's notice, so the earliest start is {days.text(today + notice_days)}."
  }

  if wanted.last < today { return "The last day can't be before today." }
  if wanted.first > today + max_days_ahead { return "A closure has to start within a year." }
  if wanted.length() > max_length { return "A closure can last up to {max_length} days." }
  none
}
