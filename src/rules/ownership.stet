// The store's rules about whose each closure, stay and reservation is.
import server/saved_state { Tx }
import ../state { SavedClosure, State }

pub fn check(before: State, after: State, edit tx: Tx) {
  knows_requesters = after.closures.all_changes(before.closures, (_, old_row, new_row) => {
    remembers_requesters(old_row, new_row, tx.user_id)
  })

  kept_requesters = tx.keeps_rule("a closure remembers all who asked for it", knows_requesters)
  proved require kept_requesters

  has_own_stays = after.stays.all_changes(before.stays, (key, _, new_row) => {
    new_row is not some(row) or row.owner == key.0
  })

  kept_stays = tx.keeps_rule("a car's stays belong to its household", has_own_stays)
  proved require kept_stays

  has_own_reservations = after.reserved.all_changes(before.reserved, (key, _, new_row) => {
    new_row is not some(row) or row.owner == key.0
  })

  kept_reservations =
    tx.keeps_rule("a car's reservations belong to its household", has_own_reservations)
  proved require kept_reservations
}

// These are the people who are told of a hold. Nobody drops off the list, and whoever confirms the
// closure or changes its days is on it.
fn remembers_requesters(previous: SavedClosure?, next: SavedClosure?, user_id: Text) -> Bool {
  closure = next else return true
  if closure.is_confirmed and not closure.requesters().has(user_id) { return false }
  earlier = previous else return true
  earlier.requesters().all(id => closure.requesters().has(id))
}
