// Closures and parking go by whole days, in the neighborhood's time zone.
import json { Json }
import time

// A count of days since 1970, so that the next day is `day + 1`.
pub type Day = time.DayNumber

pub const last_possible: Day = 2_932_896  // December 31, 9999

// The length of a rain delay.
pub type DayCount = Int where 1 <= it <= 14, "Enter a number from 1 to 14."

// Both ends are included.
pub data Span { first: Day, last: Day }
  where first <= last, "The last day can't be before the first."

pub Span is Json

pub fn Span.has(self, day: Int) -> Bool { @first <= day <= @last }
pub fn Span.overlaps(self, other: Span) -> Bool { @first <= other.last and other.first <= @last }
pub fn Span.length(self) -> Int { @last - @first + 1 }

// What has begun by today keeps its first day.
pub fn Span.delayed(self, today: Day, count: DayCount) -> Span {
  Span { first: if @first <= today { @first } else { @first + count }, last: @last + count }
}

pub fn Span.text(self) -> Text {
  if @first == @last { text(@first) } else { "{text(@first)} to {text(@last)}" }
}

pub fn date(day: Day) -> time.Date { time.Date.from_day_number(day) }

// As in "Mon, Mar 1". Everything is planned within about a year, so that's left out.
pub fn text(day: Day) -> Text { "{weekday(day)}, {month_and_day(day)}" }

pub fn with_year(day: Day) -> Text { "{month_and_day(day)}, {date(day).year}" }

pub fn month_and_day(day: Day) -> Text {
  "{time.month_names[date(day).month - 1].first_bytes(3)} {date(day).day}"
}

// Day 0 was a Thursday.
const weekdays: List<Text> = ["Thu", "Fri", "Sat", "Sun", "Mon", "Tue", "Wed"]

pub fn weekday(day: Day) -> Text { weekdays[day.floor_mod(7)] }
