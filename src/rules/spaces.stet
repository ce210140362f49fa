// The store's rules about where the cars are. Each asks a check that's proved, and skips it if
// nothing that it reads has changed.
import server/saved_state { Tx }
import ../../share/closure { works_of }
import ../../share/days { Day }
import ../../share/parking
import ../../share/parking { Stay }
import ../access
import ../planning/overrun
import ../planning/plan { Plan, PlannedCar }
import ../planning/promises
import ../planning/reservations
import ../planning/safety
import ../state { State }

pub fn check(before: State, after: State, edit tx: Tx) {
  tx.guard_rule("nobody is stranded", strands_nobody(before, after, tx.now))
  tx.guard_rule("no car is trapped overnight", traps_no_car(before, after, tx.now))

  // The rest compare each car's parking with what it had before.
  is_unchanged = after.stays.all_changes(before.stays, (_, _, _) => false)
    and after.reserved.all_changes(before.reserved, (_, _, _) => false)
  if is_unchanged { return }
  plan = access.current_plan(after, tx.now)
  earlier = plan.cars.map(car => access.car_for_rules(before, car))
  tx.guard_rule(
    "a space for today or tomorrow isn't taken away",
    promises.are_kept(plan, earlier.map(car => car.stays)),
  )

  tx.guard_rule(
    "a space that a car may be in is kept for it",
    reservations.are_respected(plan, earlier),
  )

  tx.guard_rule("yesterday's spaces aren't altered", reservations.remember_yesterday(plan, earlier))
  tx.guard_rule("a change of moves is news", makes_changes_news(after, plan, earlier))
}

// A plan that was safe stays so as the days pass, so it's only checked again if it has changed.
fn strands_nobody(before: State, after: State, now: Moment) -> Bool {
  is_unchanged = after.has_same_streets(before)
    and after.time_zone == before.time_zone
    and after.households.all_changes(before.households, (_, _, _) => false)
    and after.closures.all_changes(before.closures, (_, _, _) => false)
    and after.stays.all_changes(before.stays, (_, _, _) => false)
  is_unchanged or safety.strands_nobody(access.current_plan(after, now))
}

// This is about the closures alone, so the cars and the streets are those after the change.
fn traps_no_car(before: State, after: State, now: Moment) -> Bool {
  if after.closures.all_changes(before.closures, (_, _, _) => false) { return true }
  plan = access.current_plan(after, now)
  not overrun.traps_a_car(Plan { ..plan, works: works_of(before.all_closures()) }, plan.works)
}

// A car that has been removed has no moves, and its household needn't be told so.
fn makes_changes_news(after: State, plan: Plan, earlier: [PlannedCar]) -> Bool {
  for at, car in plan.cars {
    news_until = after.unseen.get(car.household_id)
    if not covers_changes(news_until, earlier[at].stays, car.stays, plan.today) { return false }
  }

  true
}

// Whether the news lasts through each day on which the car's place has changed.
fn covers_changes(news_until: Day?, earlier: [Stay], later: [Stay], today: Day) -> Bool {
  claim if result and parking.are_in_order(earlier) and parking.are_in_order(later) {
    every day: Int {
      if day >= today and parking.space_on(earlier, day) != parking.space_on(later, day) {
        news_until is some(last) and day <= last
      }
    }
  }

  first_quiet_day = if news_until is some(last) { max(today, last + 1) } else { today }
  parking.from_day(earlier, first_quiet_day) == parking.from_day(later, first_quiet_day)
}
