// The store's invariants, which say how the rows agree with each other.
import server/saved_state { Checks }
import ../../share/streets { Streets }
import ../../share/travel
import ../state { SavedClosure, State }

pub fn check(before: State, after: State, edit checks: Checks) {
  checks.guard_rule("every home and closure is on a listed section", has_no_strays(after))

  is_closed_once = after.closures.all_changes(before.closures, (id, _, new_row) => {
    new_row is not some(closure) or not clashes(after, id, closure)
  })

  checks.guard_rule("a section has one confirmed closure at a time", is_closed_once)

  if not after.has_same_streets(before) {
    streets = after.streets()
    checks.guard_rule(
      "a lot is no section, and is only beside a listed one",
      has_sound_lots(streets),
    )
    checks.guard_rule("a join goes both ways", joins_go_both_ways(streets))
    checks.guard_rule("every section leads to the entrance", travel.cut_off(streets, []).is_empty())
  }
}

fn has_sound_lots(streets: Streets) -> Bool {
  streets.lots.all((id, lot) => {
    not streets.sections.has(id) and (lot.beside is not some(near) or streets.sections.has(near))
  })
}

fn joins_go_both_ways(streets: Streets) -> Bool {
  streets.sections.all((id, section) => {
    section.joins.all(other => streets.sections.get(other)?.joins.has(id) else false)
  })
}

// A household's row is private, so the homes are counted by their index.
fn has_no_strays(db: State) -> Bool {
  db.sections.all().keys().sum(id => db.homes_on(id)) == db.households.size()
    and db.all_closures().all(closure => db.sections.has(closure.section_id))
}

fn clashes(db: State, id: Str, closure: SavedClosure) -> Bool {
  closure.is_confirmed and db.all_closures().any(other => {
    other.id != id
      and other.is_confirmed
      and other.section_id == closure.section_id
      and max(other.days.first, closure.days.first) <= min(other.days.last, closure.days.last)
  })
}
