// The sections of street that the board lists, and how they join.
import calls { Edit, Seen }
import unicode
import server/backend { Staff, Tx, User }
import ../share/days { Day }
import ../share/streets { SectionDetails, Section, Streets }
import ../share/travel
import ./access
import ./replanning
import ./state { State }

// More than this wouldn't fit on the map.
const max_sections = 200

export query list(user: User, db: State) -> Streets {
  access.permit(user, :look_around)
  db.streets()
}

// The first section is the entrance.
export mutation add(_: Staff, edit db: State, edit tx: Tx, details: SectionDetails) -> Text {
  if db.sections.size() >= max_sections {
    fail calls.invalid("A neighborhood can have up to {max_sections} sections.")
  }

  id = tx.new_id()
  if db.sections.size() == 0 { db.entrance = id }
  save(edit db, id, details)
  replanning.park_or_hold(edit db, edit tx)
  id
}

export mutation update(
  _: Staff,
  edit db: State,
  edit tx: Tx,
  id: Text,
  change: Edit<SectionDetails>,
) -> SectionDetails {
  save(edit db, id, change.over(find(db, id).details()))
  replanning.park_or_hold(edit db, edit tx)
  find(db, id).details()
}

export mutation make_entrance(_: Staff, edit db: State, edit tx: Tx, id: Text) {
  _ = find(db, id)
  db.entrance = id
  replanning.park_or_hold(edit db, edit tx)
}

export mutation remove(
  _: Staff,
  edit db: State,
  edit tx: Tx,
  id: Text,
  seen: Seen<SectionDetails>,
) {
  section = db.sections.get(id) else return
  seen.check_unchanged(section.details())
  if id == db.entrance and db.sections.size() > 1 {
    fail calls.invalid("Make another section the entrance first.")
  }

  homes = db.homes_on(id)
  if homes > 0 {
    fail calls.invalid("{homes.with_noun("household lives", "households live")} on {section.name}.")
  }

  if db.lots.all().values().first_where(lot => lot.beside == id) is some(lot) {
    fail calls.invalid("The lot {lot.name} is beside {section.name}.")
  }

  forget_closures(edit db, db.today(tx.now), id)
  if id == db.entrance { db.entrance = "" }
  db.sections.remove(id)
  mirror_joins(edit db, id, [])
  check_connected(db)
  replanning.park_or_hold(edit db, edit tx)
}

fn forget_closures(edit db: State, today: Day, section_id: Str) {
  for closure in db.all_closures() {
    if closure.section_id != section_id { continue }
    if closure.phase(today) != :finished {
      fail calls.invalid("That section has a closure that hasn't finished.")
    }

    db.closures.remove(closure.id)
  }
}

fn find(db: State, id: Str) -> Section {
  db.sections.get(id) else fail calls.not_found("That section is no longer listed.")
}

fn save(edit db: State, id: Text, details: SectionDetails) {
  check_name_is_free(db, id, details.name)
  joins = Set.of(details.joins).keys()
  if joins.has(id) { fail calls.invalid("A section can't join itself.") }
  if not joins.all(other => db.sections.has(other)) {
    fail calls.invalid("One of the sections that it joins is no longer listed.")
  }

  db.sections.put(id, Section { name: details.name, spare_spaces: details.spare_spaces, joins })
  mirror_joins(edit db, id, joins)
  check_connected(db)
}

// Moves give a place by its name alone, so sections and lots can't share one.
pub fn check_name_is_free(db: State, id: Str, name: Str) {
  streets = db.streets()
  for other_id in streets.sections.keys() + streets.lots.keys() {
    other_name = streets.name_of(other_id)
    if other_id != id and unicode.name_key(other_name) == unicode.name_key(name) {
      kind = if streets.lots.has(other_id) { "lot" } else { "section" }
      fail calls.invalid("There's already a {kind} called {other_name}.", field: "name")
    }
  }
}

// A join goes both ways, so this has just the sections in `joins` lead back to `id`.
fn mirror_joins(edit db: State, id: Text, joins: [Text]) {
  for other_id, other in db.sections.all().to_map() {
    if other.joins.has(id) == joins.has(other_id) { continue }
    var changed = copy other
    if joins.has(other_id) { changed.joins.push(id) } else { changed.joins.retain(it => it != id) }
    db.sections.put(other_id, changed)
  }
}

fn check_connected(db: State) {
  streets = db.streets()
  if travel.cut_off(streets, []).first() is some(id) {
    fail calls.invalid("That would leave {streets.name_of(id)} with no way to the entrance.")
  }
}
