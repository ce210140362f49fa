// Draws neighborhoods that are small enough for slow_model.tests, and changes to them.
import random
import ../../share/closure { Work }
import ../../share/days { in_march, march, Span }
import ../../share/lot { Lot }
import ../../share/streets { streets_of }
import ./plan { car, Plan, work }
import ./planner { park, Shortage }

// Six sections, named "0" to "5". Each joins an earlier one, and one more join may make a loop.
// Spaces are scarce, so that cars often have to make room for each other.
pub fn random_plan(edit rng: random.Rng, has_lots: Bool) -> Plan {
  var joins = ""
  for i in 1..6 { joins.add("{rng.below(i)}-{i} ") }
  joins.add("{rng.below(6)}-{rng.below(6)}")
  spaces = List.filled_by(6, i => ("{i}", rng.below(3)))
  cars = List.filled_by(5, _ => car("{1 + rng.below(5)}", 1 + rng.below(3)))
  var plan = Plan { today: march(1), streets: streets_of(joins, spaces), works: [], cars }
  if has_lots {
    for name in lot_names { plan.streets.lots[name] = random_lot(edit rng, name) }
    for edit one in plan.cars {
      (one.takes_rides, one.walk_limit) = (rng.below(3) > 0, rng.below(4))
    }
  }

  plan
}

const lot_names: List<Text> = ["church", "school"]

fn random_lot(edit rng: random.Rng, name: Text) -> Lot {
  (first, beside) = (1 + rng.below(5), if rng.below(3) > 0 { some("{rng.below(6)}") } else { none })
  has_shuttle = beside is none or rng.below(3) > 0
  Lot {
    name,
    spaces: 1 + rng.below(2),
    lent: in_march(first, first + rng.below(12)),
    beside,
    has_shuttle,
  }
}

// It's only worth closing the entrance if there are lots.
pub fn random_section(edit rng: random.Rng, plan: Plan) -> Text {
  if plan.streets.lots.is_empty() { "{1 + rng.below(5)}" } else { "{rng.below(6)}" }
}

pub fn change_at_random(edit plan: Plan, edit rng: random.Rng) {
  (section, at) = (random_section(edit rng, plan), rng.below(plan.cars.size))
  first = plan.today + rng.below(3)
  closure = Work { section_id: section, days: Span { first, last: first + rng.below(5) } }
  if rng.below(4) == 0 { plan.is_evening = true }
  match rng.below(if plan.streets.lots.is_empty() { 9 } else { 12 }) {
    0 => (plan.today, plan.is_evening) = (plan.today + 1, false)
    1 => plan.cars[at].walk_limit = rng.below(4)
    2 => plan.cars[at].home = section
    3 | 4 => plan.cars[at] = car(section, 1 + rng.below(2))
    5 => if edit plan.streets.sections.get(section) is some(it) { it.spare_spaces = rng.below(3) }
    6 if not plan.works.is_empty() => plan.works[0] = closure
    9 | 10 => plan.streets.lots[lot_names[at % 2]] = random_lot(edit rng, lot_names[at % 2])
    11 => plan.cars[at].takes_rides = not plan.cars[at].takes_rides
    else => plan.works.push(closure)
  }
}

// `tried` is a plan as a change left it, before its cars were parked again.
pub type Step = parked(tried: Plan, plan: Plan) | refused(tried: Plan, shortage: Shortage)

// Makes a change and parks it. If it's refused, the plan stays as it was.
pub fn try_change(edit plan: Plan, change: fn(edit Plan)) -> Step {
  var tried = copy plan
  change(edit tried)
  cars = park(tried) catch shortage { return :refused(tried, shortage) }
  plan = Plan { ..tried, cars }
  :parked(tried, plan)
}

// Each change meets the spaces that were promised for those before it.
pub fn try_changes(edit plan: Plan, count: Int, change: fn(edit Plan)) -> List<Step> {
  List.filled_by(count, _ => try_change(edit plan, change))
}

// Returns the plans that a run of changes leaves, each with a number of days to delay it by.
pub fn plans_to_delay(seed: Int, has_lots: Bool) -> List<(Plan, Int)> {
  var rng = random.new(seed), found = List<(Plan, Int)>()
  var plan = random_plan(edit rng, has_lots)
  for _ in 0..12 {
    step = try_change(edit plan, (edit tried) => {
      change_at_random(edit tried, edit rng)
      if rng.below(3) == 0 { add_changeover(edit tried, edit rng) }
    })

    if step is :parked(_, _) { found.push((copy plan, 1 + rng.below(7))) }
  }

  found
}

// Spaces change hands tonight if one closure ends as another starts.
fn add_changeover(edit plan: Plan, edit rng: random.Rng) {
  today = plan.today - march(0)
  plan.works.push(work("{1 + rng.below(5)}", today, today))
  plan.works.push(work("{1 + rng.below(5)}", today + 1, today + 2))
}
