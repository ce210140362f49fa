// The longer tests that `State.rules` and `State.invariants` make of each change.
import ../share/closure { works_of }
import ../share/days { Day }
import ../share/parking
import ../share/parking { Stay }
import ../share/streets { Streets }
import ./access
import ./planning/overrun
import ./planning/plan { Plan }
import ./planning/promises
import ./planning/reservations
import ./planning/safety
import ./state { SavedClosure, State }

pub fn has_same_streets(before: State, after: State) -> Bool {
  after.entrance == before.entrance
    and after.sections.all_changes(before.sections, (_, _, _) => false)
    and after.lots.all_changes(before.lots, (_, _, _) => false)
}

pub fn has_sound_lots(streets: Streets) -> Bool {
  streets.lots.all((id, lot) => {
    not streets.sections.has(id) and (lot.beside is not some(near) or streets.sections.has(near))
  })
}

pub fn joins_go_both_ways(streets: Streets) -> Bool {
  streets.sections.all((id, section) => {
    section.joins.all(other => streets.sections.get(other)?.joins.has(id) else false)
  })
}

// A household's row is private, so the homes are counted by their index.
pub fn has_no_strays(db: State) -> Bool {
  db.sections.all().keys().sum(id => db.homes_on(id)) == db.households.size()
    and db.all_closures().all(closure => db.sections.has(closure.section_id))
}

// A plan that was safe stays so as the days pass, so it's only checked again if it has changed.
pub fn strands_nobody(before: State, after: State, now: Moment) -> Bool {
  is_unchanged = has_same_streets(before, after)
    and after.time_zone == before.time_zone
    and after.households.all_changes(before.households, (_, _, _) => false)
    and after.closures.all_changes(before.closures, (_, _, _) => false)
    and after.stays.all_changes(before.stays, (_, _, _) => false)
  is_unchanged or safety.strands_nobody(access.current_plan(after, now))
}

pub fn keeps_promises(before: State, after: State, now: Moment) -> Bool {
  if after.stays.all_changes(before.stays, (_, _, _) => false) { return true }
  plan = access.current_plan(after, now)
  promises.are_kept(plan, plan.cars.map(car => access.car_for_rules(before, car).stays))
}

pub fn respects_reservations(before: State, after: State, now: Moment) -> Bool {
  is_unchanged = after.stays.all_changes(before.stays, (_, _, _) => false)
    and after.reserved.all_changes(before.reserved, (_, _, _) => false)
  if is_unchanged { return true }
  plan = access.current_plan(after, now)
  earlier = plan.cars.map(car => access.car_for_rules(before, car))
  reservations.are_respected(plan, earlier) and reservations.remember_yesterday(plan, earlier)
}

// This is about the closures alone, so the cars and the streets are those after the change.
pub fn traps_no_car(before: State, after: State, now: Moment) -> Bool {
  if after.closures.all_changes(before.closures, (_, _, _) => false) { return true }
  plan = access.current_plan(after, now)
  not overrun.traps_a_car(Plan { ..plan, works: works_of(before.all_closures()) }, plan.works)
}

pub fn is_still_news(old_last: Day?, new_last: Day?) -> Bool {
  earlier = old_last else return true
  new_last is some(last) and last >= earlier
}

// A car that has been removed has no moves, and its household needn't be told so.
pub fn makes_changes_news(before: State, after: State, now: Moment) -> Bool {
  if after.stays.all_changes(before.stays, (_, _, _) => false) { return true }
  plan = access.current_plan(after, now)
  plan.cars.all(car => {
    news_until = after.unseen.get(car.household_id)
    covers_changes(news_until, access.car_for_rules(before, car).stays, car.stays, plan.today)
  })
}

// Whether the news lasts through each day on which the car's place has changed.
fn covers_changes(news_until: Day?, earlier: [Stay], later: [Stay], today: Day) -> Bool {
  claim if result and parking.are_in_order(earlier) and parking.are_in_order(later) {
    every day: Int {
      if day >= today and parking.space_on(earlier, day) != parking.space_on(later, day) {
        news_until is some(last) and day <= last
      }
    }
  }

  first_quiet_day = if news_until is some(last) { max(today, last + 1) } else { today }
  parking.from_day(earlier, first_quiet_day) == parking.from_day(later, first_quiet_day)
}

// A closure that's already confirmed for that section and first day needs no more notice. This
// doesn't use `notice_days`, or a slip there would change the rule along with the code.
pub fn gives_notice(previous: SavedClosure?, next: SavedClosure?, today: Day) -> Bool {
  closure = next else return true
  not closure.is_confirmed or closure.days.first > today + 1 or begins_alike(previous, next)
}

fn begins_alike(previous: SavedClosure?, next: SavedClosure?) -> Bool {
  (some(a), some(b)) = (previous, next) else return false
  a.is_confirmed
    and b.is_confirmed
    and a.section_id == b.section_id
    and a.days.first == b.days.first
}

// Once the road has been torn up, only the last day can change, and not to one that has passed. A
// closure that has finished goes when its section does.
pub fn respects_work_begun(previous: SavedClosure?, next: SavedClosure?, today: Day) -> Bool {
  closure = previous else return true
  if not closure.is_confirmed or closure.days.first > today { return true }
  if closure.days.last < today { return next is none }
  begins_alike(previous, next) and next is some(changed) and changed.days.last >= today
}

// Each closure that had begun by the one date has by the other.
pub fn keeps_work_begun(db: State, earlier_today: Day, today: Day) -> Bool {
  claim result == every id: Text {
    if db.closures.row(id) is some(saved)
        and saved.is_confirmed
        and saved.days.first <= earlier_today {
      saved.days.first <= today
    }
  }

  earlier_today <= today
    or not db.all_closures().any(it => it.is_confirmed and today < it.days.first <= earlier_today)
}

// The closure was to end today, and no longer does.
pub fn runs_past(previous: SavedClosure?, next: SavedClosure?, today: Day) -> Bool {
  (some(a), some(b)) = (previous, next) else return false
  a.is_confirmed and a.days.last == today and b.days.last > today
}

// These are the people who are told of a hold. Nobody drops off the list, and whoever confirms the
// closure or changes its days is on it.
pub fn remembers_requesters(previous: SavedClosure?, next: SavedClosure?, user_id: Text) -> Bool {
  closure = next else return true
  if closure.is_confirmed and not closure.requesters().has(user_id) { return false }
  earlier = previous else return true
  earlier.requesters().all(id => closure.requesters().has(id))
}

pub fn clashes(db: State, id: Str, closure: SavedClosure) -> Bool {
  closure.is_confirmed and db.all_closures().any(other => {
    other.id != id
      and other.is_confirmed
      and other.section_id == closure.section_id
      and max(other.days.first, closure.days.first) <= min(other.days.last, closure.days.last)
  })
}
