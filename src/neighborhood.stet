// The neighborhood's time zone, and how to reach its board.
import calls { Edit }
import tzdata
import server/backend { Staff, Tx, User }
import ../share/days
import ../share/days { Day }
import ./access
import ./replanning
import ./state { Contact, State }

// The time zone is none until the board has chosen one.
pub data Settings { time_zone: Text?, board_contact: Contact }

fn settings_of(db: State) -> Settings {
  Settings { time_zone: db.time_zone, board_contact: db.board_contact }
}

export query settings(user: User, db: State) -> Settings {
  access.permit(user, :look_around)
  settings_of(db)
}

export query time_zones(_: Staff) -> List<Text> { tzdata.names() }

export mutation update(_: Staff, edit db: State, edit tx: Tx, change: Edit<Settings>) -> Settings {
  Settings { time_zone, board_contact } = change.over(settings_of(db))
  if tzdata.load(time_zone else "") is none {
    fail calls.invalid("Choose a time zone from the list.")
  }

  earlier_today = db.today(tx.now)
  db.evening_reached = db.last_evening(tx.now)
  db.time_zone = time_zone
  check_work_stays_begun(db, earlier_today, db.today(tx.now))
  if db.today(tx.now) < earlier_today { check_day_can_come_back(db, tx.now) }
  db.board_contact = board_contact
  replanning.park_or_hold(edit db, edit tx)
  settings_of(db)
}

fn check_work_stays_begun(db: State, earlier_today: Day, today: Day) {
  undone =
    db.all_closures().filter(it => it.is_confirmed and today < it.days.first <= earlier_today)
  if undone.is_empty() { return }
  names = db.streets().names(undone.map(it => it.section_id)).join(" and ")
  fail calls.invalid(
    "The closure of {names} has begun, and by that time zone it wouldn't have. Try again once it has begun there too."
  )
}

// Planning a day afresh once it has been could send a car to a space that another is in.
fn check_day_can_come_back(db: State, now: Moment) {
  today = db.today(now)
  reason = if db.last_evening(now) > today {
    "cars may already have moved for {days.text(today + 2)}"
  } else if not replanning.has_parked_every_car(db, now) {
    "the parking that was saved for that day no longer fits the cars"
  } else {
    return
  }

  fail calls.invalid(
    "By that time zone it's still {days.text(today)}, and {reason}. Try again on the morning of {days.text(today + 1)}, by that zone."
  )
}
