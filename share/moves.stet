// Turns a car's stays into instructions, in the same words on the page and in mail.
import ./days
import ./days { Day }
import ./parking
import ./parking { Space, Stay }
import ./streets { Streets }

pub data CarStays { key id: Int, name: Text, stays: List<Stay> }

// A car has to be in its space by the morning of `day`. One that goes home leaves on the evening of
// `day`.
pub data Move { day: Day, to: Space? }

// The moves that are still to come, after the space that the car is in today, if any.
pub fn moves_for(stays: [Stay], today: Day) -> List<Move> {
  var moves = List<Move>()
  for stay in parking.from_day(stays, today) {
    moves.push(Move { day: stay.days.first, to: stay.space })
    if parking.space_on(stays, stay.days.last + 1) is none {
      moves.push(Move { day: stay.days.last, to: none })
    }
  }

  moves
}

pub fn Move.when(self, today: Day) -> Text {
  if @to is none { return "After 6 pm on {days.text(@day)}" }
  if @day == today { "Today" } else { "By 7 am on {days.text(@day)}" }
}

pub fn Move.what(self, streets: Streets) -> Text {
  space = @to else return "Drive home"
  "Park on {streets.name_of(space.section_id)}, in space {space.number}"
}
