// A closure, as everyone who is let in may see it.
import ./days { Day, Span }
import ./streets { Streets }
import ./travel

// A closure needs a full day's notice, so that everyone can move the evening before.
pub const notice_days = 2

// These catch a mistyped date, and bound the days that have to be planned.
pub const max_days_ahead = 365
pub const max_length = 60

pub table Phase | label: Str {
  on_hold       | "On hold"
  upcoming      | "Confirmed"
  under_way     | "Under way"
  finished      | "Finished"
}

pub data Closure { key id: Text, section_id: Text, days: Span, is_confirmed: Bool }

pub fn Closure.phase(self, today: Day) -> Phase {
  if not @is_confirmed { return :on_hold }
  if today < @days.first { :upcoming } else if today <= @days.last { :under_way } else { :finished }
}

// The work is over at 6 pm on its last day, when its cars are called home, so it can't run longer.
// Its phase only changes at midnight.
pub fn Closure.has_ended(self, today: Day, is_evening: Bool) -> Bool {
  @is_confirmed and (@days.last < today or (@days.last == today and is_evening))
}

// A confirmed closure, as planning needs it.
pub data Work { section_id: Text, days: Span }

pub fn Work.of(closure: Closure) -> Work {
  Work { section_id: closure.section_id, days: closure.days }
}

pub fn works_of(closures: [Closure]) -> List<Work> {
  claim every work: Work {
    result.has(work) == any closure in closures {
      closure.is_confirmed and closure.section_id == work.section_id and closure.days == work.days
    }
  }

  closures.filter(closure => closure.is_confirmed).map(Work.of)
}

pub fn closed_on(works: [Work], day: Int) -> List<Text> {
  claim every id: Text {
    result.has(id) == any work in works {
      work.section_id == id and work.days.first <= day <= work.days.last
    }
  }

  works.filter(work => work.days.has(day)).map(work => work.section_id)
}

// The runs of days, from today on, on which nobody can drive to that section.
pub fn cut_off_spans(
  streets: Streets,
  closures: [Closure],
  section_id: Text,
  today: Day,
) -> List<Span> {
  works = works_of(closures)
  var spans = List<Span>()
  for day in today..=(works.map(work => work.days.last).max() else today) {
    if travel.drivable(streets, closed_on(works, day)).has(section_id) { continue }
    first = if spans.last()?.last == day - 1 { spans.remove(spans.size - 1).first } else { day }
    spans.push(Span { first, last: day })
  }

  spans
}

// The closures that are on hold, and that would cut off that section, alone or with others.
pub fn holds_for(
  streets: Streets,
  closures: [Closure],
  section_id: Text,
  today: Day,
) -> List<Closure> {
  (works, held) = (works_of(closures), closures.filter(it => not it.is_confirmed))
  var harmless = held.filter(it => not cuts_off(streets, [], [copy it], section_id))
  for day in today..=(held.map(it => it.days.last).max() else today) {
    (closed, due) = (closed_on(works, day), harmless.filter(it => it.days.has(day)))
    if due.is_empty() or cuts_off(streets, closed, [], section_id) { continue }
    var rest = due
    while cuts_off(streets, closed, rest, section_id) {
      group = just_enough(streets, closed, rest, section_id)
      rest.retain(it => not group.has(it))
      harmless.retain(it => not group.has(it))
    }
  }

  held.filter(it => not harmless.has(it))
}

// Leaves out each of those holds that the section would be cut off without.
fn just_enough(
  streets: Streets,
  closed: [Text],
  held: [Closure],
  section_id: Text,
) -> List<Closure> {
  var group: List<Closure> = copy held
  for spare in held {
    fewer = group.filter(it => it.id != spare.id)
    if cuts_off(streets, closed, fewer, section_id) { group = fewer }
  }

  group
}

fn cuts_off(streets: Streets, closed: [Text], held: [Closure], section_id: Text) -> Bool {
  not travel.drivable(streets, closed + held.map(it => it.section_id)).has(section_id)
}
