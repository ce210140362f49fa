// A closure, as everyone who is let in may see it.
import ./days { Day, Span }

// A closure needs a full day's notice, so that everyone can move the evening before.
pub const notice_days = 2

// These catch a mistyped date, and bound the days that have to be planned.
pub const max_days_ahead = 365
pub const max_length = 60

pub table Phase | label: Str {
  on_hold       | "On hold"
  upcoming      | "Confirmed"
  under_way     | "Under way"
  finished      | "Finished"
}

pub data Closure { key id: Text, section_id: Text, days: Span, is_confirmed: Bool }

pub fn Closure.phase(self, today: Day) -> Phase {
  if not @is_confirmed { return :on_hold }
  if today < @days.first { :upcoming } else if today <= @days.last { :under_way } else { :finished }
}
