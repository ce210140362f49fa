import ../../share/days
import ../refusals
import ./random_plans { plans_to_delay }
import ./sliding
import ./sliding { rained_on }

// Each step is taken as its mutation would take it, and then the delay is asked for again.
test "a refused delay advises a step that lets it through, if there is one" {
  set_time_limit(3m)
  var borrowed = 0, moved = 0, hopeless = 0
  for seed in 0..2000 {
    for (plan, count) in plans_to_delay(seed, seed % 3 > 0) {
      delayed = rained_on(plan, count)
      _ = sliding.park(delayed, count) catch shortage {
        (refusal, steps) = (refusals.explain_delay(delayed, count, shortage), single_steps(plan))
        if refusal.cut_text(" To let the delay through, ").1 is some(advice) {
          expect steps.first_where(it => it.0 == advice) is some(step)
            and lets_delay_through(step.1, count)
          if advice.starts_with("move") { moved += 1 } else { borrowed += 1 }
        } else {
          expect not steps.any(it => lets_delay_through(it.1, count))
          hopeless += 1
        }

        continue
      }
    }
  }

  expect borrowed >= 50 and moved >= 20 and hopeless >= 10
}

// By then every lot and closure here is over, so later days are all alike.
const days_to_try = 20

// Each way to borrow a lot for longer or to move a closure, in words and with what it leads to.
fn single_steps(plan: Plan) -> List<(Text, Plan)> {
  var steps = List<(Text, Plan)>()
  for first in plan.today..plan.today + days_to_try {
    for id, lot in plan.streets.lots {
      for last in first..plan.today + days_to_try {
        var changed = copy plan
        changed.streets.lots[id].lent = Span {
          first: min(first, lot.lent.first),
          last: max(last, lot.lent.last),
        }

        steps.push(
          (
            "have the board borrow {id} for longer, to cover {Span { first, last }.text()}.",
            changed,
          )
        )
      }
    }

    for at, one in plan.works {
      var changed = copy plan
      _ = changed.works.remove(at)
      dates = Span { first, last: first + one.days.length() - 1 }
      is_taken =
        changed.works.any(it => it.section_id == one.section_id and it.days.overlaps(dates))
      if one.days.first <= plan.today or first < plan.today + 2 or is_taken { continue }
      changed.works.push(Work { ..one, days: dates })
      steps.push(
        (
          "move the work on {one.section_id} ({one.days.text()}) to start on {days.text(first)}.",
          changed,
        )
      )
    }
  }

  steps
}

fn lets_delay_through(changed: Plan, count: Int) -> Bool {
  saved = Plan { ..changed, cars: planner.park(changed) catch _ { return false } }
  _ = sliding.park(rained_on(saved, count), count) catch _ { return false }
  true
}
