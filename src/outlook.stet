// What closures do to the neighborhood, for those who plan them. The contractor gets counts, and
// only the board is told which households they're about.
import server/backend { Now, User }
import server/http
import ../share/closure {
  closed_on, Closure, max_days_ahead, max_length, notice_days, Work, works_of,
}
import ../share/days { Day, Span }
import ../share/parking { Stay }
import ../share/places
import ../share/travel
import ./access
import ./closures
import ./planning/plan { Plan }
import ./planning/planner
import ./planning/planner { Shortage, Trial }
import ./refusals
import ./roles { Role }
import ./state { database, State }

// All of one day's closures together. `homes_beyond` are those of the `homes` that aren't on a
// closed section themselves, and `taken` has how many spaces are in use in each place. Of the
// `cars`, some are `in_lots`, and some of those have `rides`.
pub data Impact {
  day: Day,
  closed: List<Text>,
  homes: Int,
  homes_beyond: Int,
  cars: Int,
  in_lots: Int,
  rides: Int,
  taken: Map<Text, Int>,
}

// Another space in any of the `full_places` would help. `later` is the next time that works,
// and `fits_alone` says that on some day it would work with nothing else closed. A hold's days may
// have an `objection` as well, such as that it's too late to ask for them.
pub data Shortfall {
  reason: Text,
  full_places: List<Text>,
  addresses: List<Text>,
  fits_alone: Bool,
  later: Span?,
  objection: Text?,
}

// The impact is that of the first day that's short of spaces, or else of the busiest, with the
// most cars in lots and the most rides that any day has. It leaves out the residents who are
// `unregistered`, for whom no parking is planned.
pub type Preview =
  | objection(reason: Text)
  | fits(impact: Impact, unregistered: Int)
  | short(impact: Impact, shortfall: Shortfall, unregistered: Int)

// Says what a request would get, and saves nothing. `id` is for a closure that's being moved.
export query preview(
  user: User,
  request: http.Request,
  now: Now,
  id: Text?,
  section_id: Text,
  dates: Span,
) -> Preview {
  access.permit(user, :manage_closures)
  wanted = Closure { id: id else "", section_id, days: dates, is_confirmed: true }
  everyone = database.members().list().items
  residents = everyone.filter(it => it.role == Role.resident.rank() and not it.disabled)
  database.read(request, db => {
    preview_of(db, user, now, wanted, residents.count(member => not db.households.has(member.id)))
  })
}

fn preview_of(db: State, user: User, now: Moment, wanted: Closure, unregistered: Int) -> Preview {
  if closures.objection(db, now, wanted) is some(reason) {
    // A hold is explained even if its days can't be asked for again.
    if has_held_days(db, wanted)
        and try_parking(db, user, now, wanted) is :short(impact, shortfall) {
      return :short(impact, Shortfall { ..shortfall, objection: reason }, unregistered)
    }

    return :objection(reason)
  }

  match try_parking(db, user, now, wanted) {
    :parked(plan) => :fits(peak_impact(db, plan, wanted.days), unregistered)
    :short(impact, shortfall) => :short(impact, shortfall, unregistered)
  }
}

fn has_held_days(db: State, wanted: Closure) -> Bool {
  saved = db.closures.get(wanted.id) else return false
  not saved.is_confirmed and saved.days.overlaps(wanted.days) and wanted.days.length() <= max_length
}

type Attempt = parked(plan: Plan) | short(impact: Impact, shortfall: Shortfall)

fn try_parking(db: State, user: User, now: Moment, wanted: Closure) -> Attempt {
  others = Plan {
    ..access.current_plan(db, now),
    works: works_of(db.all_closures().filter(it => it.id != wanted.id)),
  }

  var plan = copy others
  plan.works.push(Work.of(wanted))
  plan.cars = planner.park(plan) catch shortage {
    fits_alone = fits_alone_some_day(others, wanted)
    household_ids = Set.of(shortage.left_over.map(car => car.household_id)).keys()
    return :short(
      Impact {
        ..impact_of(db, plan, shortage.day, shortage.parked),
        taken: all_taken(plan, shortage),
      },
      Shortfall {
        reason: refusals.explain(plan, shortage),
        full_places: shortage.full_places,
        addresses: access.addresses(db, user, household_ids),
        fits_alone,
        later: if fits_alone { next_days_that_work(db, now, others, wanted) } else { none },
        objection: none,
      },
    )
  }

  :parked(plan)
}

// The busiest of those days, with the most cars in lots and the most rides that any of them has.
fn peak_impact(db: State, plan: Plan, dates: Span) -> Impact {
  first = max(dates.first, plan.today)
  impacts = List.filled_by(dates.last - first + 1, i => impact_on(db, plan, first + i))
  busiest =
    impacts.min_by(it => (-it.cars, -it.homes, it.day)) else panic("a closure lasts a day or more")
  in_lots = impacts.map(it => it.in_lots).max() else 0
  Impact { ..busiest, in_lots, rides: impacts.map(it => it.rides).max() else 0 }
}

export query on_day(user: User, db: State, now: Now, day: Day) -> Impact {
  access.permit(user, :manage_closures)
  impact_on(db, access.current_plan(db, now), day)
}

fn impact_on(db: State, plan: Plan, day: Day) -> Impact {
  parked = plan.cars.filter_map(car => copy try car.stays.first_where(stay => stay.days.has(day)))
  impact_of(db, plan, day, parked)
}

fn impact_of(db: State, plan: Plan, day: Day, parked: [Stay]) -> Impact {
  closed = closed_on(plan.works, day)
  cut_off = travel.cut_off(plan.streets, closed)

  // These are sorted, since the households' order would hint at which of them rides.
  var taken = Map<Text, Int>()
  for id in parked.map(stay => stay.space.place_id).sorted() { taken.get_or_insert(id, 0) += 1 }
  Impact {
    day,
    closed,
    homes: cut_off.sum(id => db.homes_on(id)),
    homes_beyond: cut_off.filter(id => not closed.has(id)).sum(id => db.homes_on(id)),
    cars: plan.cars.count(car => cut_off.has(car.home)),
    in_lots: parked.count(stay => plan.streets.lots.has(stay.space.place_id)),
    rides: parked.count(stay => stay.is_ride),
    taken,
  }
}

fn all_taken(plan: Plan, shortage: Shortage) -> Map<Text, Int> {
  Map.of(shortage.full_places, id => (copy id, places.space_count(plan.streets, id)))
}

// With nothing else closed, days only differ in their lots. So the best is one on which a lot is
// first lent, or the first that can be had.
fn fits_alone_some_day(others: Plan, wanted: Closure) -> Bool {
  var alone = Trial(Plan { ..others.without_promises(), works: [] })
  earliest = others.today + notice_days
  lent_from = others.streets.lots.values().map(lot => max(lot.lent.first, earliest))
  for day in Set.of(lent_from + [max(wanted.days.first, others.today)]) {
    if alone.add(Work { section_id: wanted.section_id, days: Span { first: day, last: day } }) {
      return true
    }
  }

  false
}

// Waiting only helps once another closure has ended, a lot is lent, or the spaces that are promised
// can change hands. So those are the days to try.
fn next_days_that_work(db: State, now: Moment, others: Plan, wanted: Closure) -> Span? {
  starts = others.works.map(work => work.days.last + 1)
    + others.streets.lots.values().map(lot => Int(lot.lent.first))
    + [others.today + notice_days]
  var trial = Trial(others), ruled_out_through = wanted.days.first
  for first in starts.sorted() {
    if first <= ruled_out_through or first > others.today + max_days_ahead { continue }
    moved = Closure { ..wanted, days: Span { first, last: first + wanted.days.length() - 1 } }
    if closures.objection(db, now, moved) is not none { continue }
    ruled_out_through = trial.add_unless_short(Work.of(moved)) else return moved.days
  }

  none
}
