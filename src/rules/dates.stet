// The store's rules about a closure's days, and about what a new time zone may do to the date.
import server/saved_state { Tx }
import ../../share/days { Day }
import ../state { SavedClosure, State }

pub fn check_closures(before: State, after: State, edit tx: Tx) {
  today = after.today(tx.now)
  has_notice = after.closures.all_changes(before.closures, (_, old_row, new_row) => {
    gives_notice(old_row, new_row, today)
  })

  kept_notice = tx.keeps_rule("a closure has a full day's notice", has_notice)
  proved require kept_notice

  lets_work_go_on = after.closures.all_changes(before.closures, (_, old_row, new_row) => {
    respects_work_begun(old_row, new_row, today)
  })

  kept_work =
    tx.keeps_rule("a closure that has begun is never canceled or put on hold", lets_work_go_on)
  proved require kept_work

  ends_in_time = not after.is_evening(tx.now)
    or after.closures.all_changes(before.closures, (_, old_row, new_row) => {
      not runs_past(old_row, new_row, today)
    })

  kept_end = tx.keeps_rule("from 6 pm on its last day, a closure can't run longer", ends_in_time)
  proved require kept_end
}

pub fn check_clock(before: State, after: State, edit tx: Tx) {
  today = after.today(tx.now)
  undoes_no_start = keeps_work_begun(before, before.today(tx.now), today)
  kept_start = tx.keeps_rule("no change of the date undoes a closure's start", undoes_no_start)
  proved require kept_start

  undoes_no_evening = after.last_evening(tx.now) >= before.last_evening(tx.now)
  kept_evening = tx.keeps_rule("no change takes back an evening that has begun", undoes_no_evening)
  proved require kept_evening

  // Parking is only remembered for yesterday, and only kept firm through tomorrow.
  is_late_enough = today >= min(before.today(tx.now), before.last_evening(tx.now))
  kept_date =
    tx.keeps_rule("the date never goes back past an evening that has begun", is_late_enough)
  proved require kept_date
}

// A closure that's already confirmed for that section and first day needs no more notice. This
// doesn't use `notice_days`, or a slip there would change the rule along with the code.
fn gives_notice(previous: SavedClosure?, next: SavedClosure?, today: Day) -> Bool {
  closure = next else return true
  not closure.is_confirmed or closure.days.first > today + 1 or begins_alike(previous, next)
}

fn begins_alike(previous: SavedClosure?, next: SavedClosure?) -> Bool {
  (some(a), some(b)) = (previous, next) else return false
  a.is_confirmed
    and b.is_confirmed
    and a.section_id == b.section_id
    and a.days.first == b.days.first
}

// Once the road has been torn up, only the last day can change, and not to one that has passed. A
// closure that has finished goes when its section does.
fn respects_work_begun(previous: SavedClosure?, next: SavedClosure?, today: Day) -> Bool {
  closure = previous else return true
  if not closure.is_confirmed or closure.days.first > today { return true }
  if closure.days.last < today { return next is none }
  begins_alike(previous, next) and next is some(changed) and changed.days.last >= today
}

// Each closure that had begun by the one date has by the other.
fn keeps_work_begun(db: State, earlier_today: Day, today: Day) -> Bool {
  claim result == every id: Text {
    if db.closures.row(id) is some(saved)
        and saved.is_confirmed
        and saved.days.first <= earlier_today {
      saved.days.first <= today
    }
  }

  earlier_today <= today
    or not db.all_closures().any(it => it.is_confirmed and today < it.days.first <= earlier_today)
}

// The closure was to end today, and no longer does.
fn runs_past(previous: SavedClosure?, next: SavedClosure?, today: Day) -> Bool {
  (some(a), some(b)) = (previous, next) else return false
  a.is_confirmed and a.days.last == today and b.days.last > today
}
