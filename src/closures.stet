// Requesting a closure, and listing them.
import calls
import server/backend { Now, Tx, User }
import ../share/closure { Closure, max_days_ahead, max_length, notice_days }
import ../share/days
import ../share/days { Day, Span }
import ../share/streets { Streets }
import ./access
import ./replanning
import ./state { SavedClosure, State }

// The closures are in order of their first days.
pub data Schedule { today: Day, streets: Streets, closures: List<Closure> }

export query schedule(user: User, db: State, now: Now) -> Schedule {
  access.permit(user, :look_around)
  closures = db.all_closures().sorted_by(closure => closure.days.first)
  Schedule { today: db.today(now), streets: db.streets(), closures }
}

// The closure is confirmed if every car can be parked, and otherwise nothing is saved.
export mutation request(
  user: User,
  edit db: State,
  edit tx: Tx,
  section_id: Text,
  dates: Span,
) -> Text {
  access.permit(user, :manage_closures)
  closure = Closure { id: tx.new_id(), section_id, days: dates, is_confirmed: true }
  if objection(db, db.today(tx.now), closure) is some(reason) { fail calls.invalid(reason) }
  db.closures.insert(closure.id, SavedClosure {
    section_id,
    days: dates,
    is_confirmed: true,
    requester_id: user.id,
  })

  replanning.park_or_refuse(edit db, edit tx)
  closure.id
}

// Says what's wrong with a closure, apart from any shortage of parking.
pub fn objection(db: State, today: Day, wanted: Closure) -> Text? {
  section = db.sections.get(wanted.section_id) else return "That section is no longer listed."
  if wanted.days.first < today + notice_days {
    return "Residents need a full day's notice, so the earliest start is {days.text(today + notice_days)}."
  }

  if wanted.days.first > today + max_days_ahead { return "A closure has to start within a year." }
  if wanted.days.length() > max_length { return "A closure can last up to {max_length} days." }

  clash = try db.all_closures().first_where(other => {
    other.is_confirmed
      and other.section_id == wanted.section_id
      and other.days.overlaps(wanted.days)
  })

  "{section.name} is already closed {clash.days.text()}."
}
