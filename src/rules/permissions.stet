// The store's rules about who may change what.
import server/saved_state { Tx }
import ../../share/days { Day }
import ../roles { Role }
import ../state { SavedClosure, State }

pub fn check(before: State, after: State, edit tx: Tx) {
  is_board = tx.role >= Role.board.rank()
  only_own_name = after.names.all_changes(before.names, (id, _, _) => id == tx.user_id)
  tx.guard_rule("only the board can set someone else's name", is_board or only_own_name)

  same_streets = after.has_same_streets(before)
  kept_streets = tx.keeps_rule("only the board changes the streets", is_board or same_streets)
  proved require kept_streets

  same_settings = after.time_zone == before.time_zone
    and after.board_contact == before.board_contact
    and after.evening_reached == before.evening_reached
  kept_settings = tx.keeps_rule("only the board changes the settings", is_board or same_settings)
  proved require kept_settings

  only_own_household = after.households.all_changes(before.households, (id, _, new_row) => {
    if new_row is some(row) { id == tx.user_id and row.owner == id } else { is_board }
  })

  kept_households = tx.keeps_rule(
    "residents change only their own household, and the board can only remove one",
    only_own_household,
  )
  proved require kept_households

  is_manager = is_board or tx.role == Role.contractor.rank()
  only_holds = after.closures.all_changes(before.closures, (_, old_row, new_row) => {
    old_row is some(closure) and new_row == SavedClosure { ..closure, is_confirmed: false }
  })

  kept_closures = tx.keeps_rule(
    "anyone but the contractor and the board can only cause a hold",
    is_manager or only_holds,
  )
  proved require kept_closures

  only_own_news = after.unseen.all_changes(before.unseen, (id, old_last, new_last) => {
    id == tx.user_id or not after.households.has(id) or is_still_news(old_last, new_last)
  })

  kept_news = tx.keeps_rule("only a household can say that it has seen its moves", only_own_news)
  proved require kept_news
}

fn is_still_news(old_last: Day?, new_last: Day?) -> Bool {
  earlier = old_last else return true
  new_last is some(last) and last >= earlier
}
