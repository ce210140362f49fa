// The lots that the board has borrowed. Everyone reads them along with the streets.
import calls { Edit, Seen }
import server/backend { Staff, Tx }
import ../share/days { Span }
import ../share/lot { Lot, LotDetails }
import ./replanning
import ./sections
import ./state { State }

const max_lots = 20

export mutation add(_: Staff, edit db: State, edit tx: Tx, details: LotDetails) -> Text {
  if db.lots.size() >= max_lots {
    fail calls.invalid("A neighborhood can have up to {max_lots} lots.")
  }

  id = tx.new_id()
  save(edit db, id, details)
  replanning.park_or_hold(edit db, edit tx)
  id
}

export mutation update(
  _: Staff,
  edit db: State,
  edit tx: Tx,
  id: Text,
  change: Edit<LotDetails>,
) -> LotDetails {
  saved = db.lots.get(id) else fail calls.not_found("That lot is no longer listed.")
  details = change.over(saved.details())
  save(edit db, id, details)
  replanning.park_or_hold(edit db, edit tx)
  details
}

export mutation remove(_: Staff, edit db: State, edit tx: Tx, id: Text, seen: Seen<LotDetails>) {
  saved = db.lots.get(id) else return
  seen.check_unchanged(saved.details())
  db.lots.remove(id)
  replanning.park_or_hold(edit db, edit tx)
}

fn save(edit db: State, id: Text, details: LotDetails) {
  LotDetails { name, spaces, first_day, last_day, beside, has_shuttle } = details
  sections.check_name_is_free(db, id, name)
  (first, last) = (first_day.day_number(), last_day.day_number())
  if last < first {
    fail calls.invalid("The last day can't be before the first.", field: "last_day")
  }

  if beside is none and not has_shuttle {
    fail calls.invalid("A lot has to be beside a section, or have a shuttle.")
  }

  if beside is some(section_id) and not db.sections.has(section_id) {
    fail calls.invalid("That section is no longer listed. Choose another.")
  }

  db.lots.put(id, Lot { name, spaces, lent: Span { first, last }, beside, has_shuttle })
}
