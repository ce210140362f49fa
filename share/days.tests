// Scenes start on Monday, March 1, 2027.
pub fn march(day: Int) -> Day { (time.Date.of(2027, 3, 1) else never).day_number() + day - 1 }
pub fn in_march(first: Int, last: Int) -> Span { Span { first: march(first), last: march(last) } }

expect in_march(1, 1).text() == "Mon, Mar 1"
expect in_march(28, 32).text() == "Sun, Mar 28 to Thu, Apr 1" and in_march(28, 32).length() == 5
expect in_march(1, 3).overlaps(in_march(3, 4)) and in_march(3, 4).overlaps(in_march(1, 3))
expect not in_march(1, 3).overlaps(in_march(4, 4)) and not in_march(4, 4).overlaps(in_march(1, 3))
