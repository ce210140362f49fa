// The neighborhood's time zone, and how to reach its board.
import calls { Edit }
import tzdata
import server/backend { Staff, Tx, User }
import ../share/days { Day }
import ./access
import ./replanning
import ./state { Contact, State }

// The time zone is none until the board has chosen one.
pub data Settings { time_zone: Text?, board_contact: Contact }

fn settings_of(db: State) -> Settings {
  Settings { time_zone: db.time_zone, board_contact: db.board_contact }
}

export query settings(user: User, db: State) -> Settings {
  access.permit(user, :look_around)
  settings_of(db)
}

export query time_zones(_: Staff) -> List<Text> { tzdata.names() }

export mutation update(_: Staff, edit db: State, edit tx: Tx, change: Edit<Settings>) -> Settings {
  Settings { time_zone, board_contact } = change.over(settings_of(db))
  if tzdata.load(time_zone else "") is none {
    fail calls.invalid("Choose a time zone from the list.")
  }

  earlier_today = db.today(tx.now)
  db.evening_reached = db.last_evening(tx.now)
  db.time_zone = time_zone
  check_work_stays_begun(db, earlier_today, db.today(tx.now))
  db.board_contact = board_contact
  replanning.park_or_hold(edit db, edit tx)
  settings_of(db)
}

fn check_work_stays_begun(db: State, earlier_today: Day, today: Day) {
  undone =
    db.all_closures().filter(it => it.is_confirmed and today < it.days.first <= earlier_today)
  if undone.is_empty() { return }
  names = db.streets().names(undone.map(it => it.section_id)).join(" and ")
  fail calls.invalid(
    "The closure of {names} has begun, and by that time zone it wouldn't have. Try again once it has begun there too."
  )
}
