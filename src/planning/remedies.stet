// Looks for one step that would let a refused rain delay through. The cars fitted before the delay,
// so a day can only be short for a lot that isn't lent, or for a space that's promised for
// tomorrow. Each plan here has the closures' new days, and the stays from before they were delayed.
import ../../share/closure { closed_on, max_days_ahead, notice_days, Work }
import ../../share/days { Day, DayCount, Span }
import ../../share/parking { Space }
import ../../share/travel
import ./plan { Plan, PlannedCar }
import ./planner
import ./reach { Choices, reaches_of }

// A lot has to be lent on those days too. A closure's days are those from before the delay.
pub type Remedy = borrow(lot_id: Text, days: Span) | move(work: Work, to: Span)

// Whether that day would fit if no space had been promised.
pub fn is_short_for_promises(plan: Plan, day: Day) -> Bool {
  Prober(plan).fits(plan.without_promises(), day)
}

// A lot comes first, since borrowing one upsets nobody's plans.
pub fn find(plan: Plan, count: DayCount) -> Remedy? {
  var prober = Prober(plan), short = List<Day>()
  for day in plan.today..=plan.last_day() {
    if not prober.fits(plan, day) { short.push(day) }
  }

  needed = Span { first: try short.first(), last: try short.last() }
  for id in plan.streets.lot_ids_by_name() {
    if prober.all_fit(with_lot_lent(plan, id, needed), short) { return :borrow(id, needed) }
  }

  for at, work in plan.works {
    if not may_be_in_the_way(plan, count, work, short) { continue }
    others = without(plan, count, at)
    if not prober.all_fit(others, short) { continue }
    was = undelayed(work, plan.today, count)
    if nearest_days(edit prober, others, count, was) is some(to) { return :move(was, to) }
  }

  none
}

fn with_lot_lent(plan: Plan, id: Text, needed: Span) -> Plan {
  var changed = copy plan
  edit lent = changed.streets.lots[id].lent
  lent = Span { first: min(lent.first, needed.first), last: max(lent.last, needed.last) }
  changed
}

// Only a closure that hasn't begun can move. That frees the days that it slid to, and any spaces
// that were promised for it if it was to start tomorrow.
fn may_be_in_the_way(plan: Plan, count: DayCount, work: Work, short: [Day]) -> Bool {
  work.days.first > plan.today
    and short.all(
      day => work.days.has(day) or (day == plan.today + 1 and work.days.first == day + count)
    )
}

fn undelayed(work: Work, today: Day, count: DayCount) -> Work {
  Span { first, last } = work.days
  if last <= today { return work }
  Work {
    ..work,
    days: Span { first: if first > today { first - count } else { first }, last: last - count },
  }
}

// Takes a closure out. Before 6 pm, the cars that can then stay home give up tomorrow's spaces.
fn without(plan: Plan, count: DayCount, at: Int) -> Plan {
  var others = copy plan
  _ = others.works.remove(at)
  if plan.is_evening { return others }
  were = others.works.map(work => undelayed(work, plan.today, count))
  open = travel.drivable(plan.streets, closed_on(were, plan.today + 1))
  for edit car in others.cars {
    if open.has(car.home) { car.stays.retain(stay => stay.days.last <= plan.today) }
  }

  others
}

// The days that the closure could be moved to, and then be delayed from. On a tie they're later.
fn nearest_days(edit prober: Prober, take others: Plan, count: DayCount, work: Work) -> Span? {
  (today, delayed) = (others.today, copy others.works)
  were = delayed.map(it => undelayed(it, today, count))
  starts = List.filled_by(max_days_ahead - count - notice_days + 1, i => today + notice_days + i)
  var ruled_out = Set<Day>()
  for first in starts.sorted_by(day => ((day - work.days.first).abs(), -day)) {
    dates = List.filled_by(work.days.length(), i => first + i)
    if dates.any(day => ruled_out.has(day)) { continue }
    bad_day = dates.first_where(day => {
      closed_on(were, day).has(work.section_id)
        or not prober.fits_beside(edit others, were, work.section_id, day)
        or not prober.fits_beside(edit others, delayed, work.section_id, day + count)
    })

    ruled_out.add(bad_day else return Span { first, last: first + dates.size - 1 })
  }

  none
}

// Tries single days, in plans that only differ in their closures, promises and lots' days.
type Prober {
  choices: Choices,
  latest: List<Space?>,  // Starting from the last spaces that fitted only saves time.

  // After tomorrow nothing is firm, so days with the same closed sections and lent lots are alike.
  known: Map<(List<Text>, List<Text>), Bool> = Map(),
}

fn Prober.new(plan: Plan) -> Prober {
  Prober {
    choices: Choices(plan.streets, reaches_of(plan)),
    latest: List.filled(plan.cars.size, none),
  }
}

fn Prober.all_fit(edit self, plan: Plan, dates: [Day]) -> Bool {
  for day in dates {
    if not @fits(plan, day) { return false }
  }

  true
}

fn Prober.fits_beside(
  edit self,
  edit plan: Plan,
  works: [Work],
  section_id: Text,
  day: Day,
) -> Bool {
  plan.works = works + [Work { section_id, days: Span { first: day, last: day } }]
  @fits(plan, day)
}

fn Prober.fits(edit self, plan: Plan, day: Day) -> Bool {
  if day <= plan.today + 1 { return @try_day(plan, day) }
  lent = plan.streets.lots.keys().filter(id => plan.streets.lots[id].lent.has(day))
  key = (closed_on(plan.works, day).sorted(), lent)
  if not @known.has(key) { @known[key] = @try_day(plan, day) }
  @known[key]
}

fn Prober.try_day(edit self, plan: Plan, day: Day) -> Bool {
  @latest = planner.try_day(plan, @choices, day, @latest) else return false
  true
}
