import random
import ./days { in_march, march }
import ./streets { streets_of }

const names: List<Text> = ["elm", "elder", "ash", "aspen", "yew", "fir", "oak"]

// There are two ways to Oak, each of two sections. Yew is a dead end, and Fir is beyond Oak.
fn two_ways() -> Streets {
  streets_of("gate-elm elm-elder elder-oak gate-ash ash-aspen aspen-oak gate-yew oak-fir")
}

fn would_cut_off_oak(closures: [Closure], day: Int) -> Bool {
  closed = closures.filter(it => it.days.has(day)).map(it => it.section_id)
  travel.cut_off(two_ways(), closed).has("oak")
}

// Whether it's the last straw on some day, for any choice of the other holds that go ahead.
fn could_matter(
  held: Closure,
  going_ahead: List<Closure>,
  undecided: [Closure],
  today: Day,
) -> Bool {
  if undecided.first() is some(next) {
    return could_matter(held, going_ahead, undecided[1..], today)
      or could_matter(held, going_ahead + [copy next], undecided[1..], today)
  }

  List.filled_by(6, i => today + i).any(day => {
    would_cut_off_oak(going_ahead + [copy held], day) and not would_cut_off_oak(going_ahead, day)
  })
}

test "the holds that a home is shown are about it, and explain each day that it's spared" {
  var rng = random.new(each(0..400))
  closures = List.filled_by(5, i => {
    first = 1 + rng.below(3)
    Closure {
      id: "{i}",
      section_id: names[rng.below(names.size)],
      days: in_march(first, first + rng.below(3)),
      is_confirmed: rng.below(3) == 0,
    }
  })

  today = march(1 + rng.below(3))
  shown = holds_for(two_ways(), closures, "oak", today)
  (confirmed, held) =
    (closures.filter(it => it.is_confirmed), closures.filter(it => not it.is_confirmed))
  for it in closures {
    if it.is_confirmed or it.section_id == "oak" {
      expect shown.has(it) == not it.is_confirmed
    } else if shown.has(it) {
      expect could_matter(it, confirmed, held, today)
    }
  }

  // The holds that it isn't shown could all go ahead, and it would be none the worse.
  for day in today..today + 6 {
    expect would_cut_off_oak(closures.filter(it => not shown.has(it)), day)
      == would_cut_off_oak(confirmed, day)
  }
}

test "on a ring of 200 sections, a year of 60-day holds is explained" {
  ring = streets_of(List.filled_by(200, i => "{i}-{(i + 1) % 200}").join(" "))
  closures = List.filled_by(199, i => Closure {
    id: "{i}",
    section_id: "{1 + i * 37 % 199}",
    days: in_march(3 + i * 7 / 4, 62 + i * 7 / 4),
    is_confirmed: false,
  })

  shown = holds_for(ring, closures, "100", march(1))
  others = closures.filter(it => not shown.has(it)).map(Work.of)
  for day in march(1)..march(420) {
    expect travel.drivable(ring, closed_on(others, day)).has("100")
  }
}
