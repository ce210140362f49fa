// Turns a car's stays into instructions, in the same words on the page and in mail.
import ./days
import ./days { Day }
import ./parking
import ./parking { Space, Stay }
import ./streets { Streets }

pub data CarStays { key id: Int, name: Text, stays: List<Stay> }

// A car has to be in its space by the morning of `day`. One that goes home leaves on the evening of
// `day`.
pub data Move { day: Day, to: Space? }

// The first day that the car spends where the move takes it.
spec fn arrival(move: Move) -> Int {
  if move.to is none { move.day + 1 } else { move.day }
}

// Where the car is on that day if it starts at home, and its household makes each move in turn.
pub spec fn followed_to(moves: [Move], day: Int) -> Space? {
  latest = moves.last() else return none
  if arrival(latest) <= day { latest.to } else { followed_to(moves[..moves.size - 1], day) }
}

pub spec fn are_in_turn(moves: [Move]) -> Bool {
  every i in 1..moves.size { arrival(moves[i - 1]) < arrival(moves[i]) }
}

// The moves that are still to come, after the space that the car is in today, if any.
pub fn moves_for(stays: [Stay], today: Day) -> List<Move> {
  claim if parking.are_in_order(stays) {
    are_in_turn(result) and every day: Int {
      if day >= today { followed_to(result, day) == parking.space_on(stays, day) }
    }
  }

  claim every move in result { move.day >= today }

  coming = parking.from_day(stays, today)
  var moves = List<Move>()
  for at, stay in coming {
    // The moves so far are right until the next stay begins.
    invariant if parking.are_in_order(stays) {
      are_in_turn(moves) and every day: Int {
        if at == coming.size or day < coming[at].days.first {
          followed_to(moves, day) == parking.space_on(coming, day)
        }
      }
    }

    invariant if parking.are_in_order(stays) and at < coming.size and moves.last() is some(latest) {
      arrival(latest) < coming[at].days.first
    }

    moves.push(Move { day: stay.days.first, to: stay.space })
    if parking.space_on(coming, stay.days.last + 1) is none {
      moves.push(Move { day: stay.days.last, to: none })
    }
  }

  moves
}

pub fn Move.when(self, today: Day) -> Text {
  if @to is none { return "After 6 pm on {days.text(@day)}" }
  if @day == today { "Today" } else { "By 7 am on {days.text(@day)}" }
}

pub fn Move.what(self, streets: Streets) -> Text {
  space = @to else return "Drive home"
  "Park on {streets.name_of(space.section_id)}, in space {space.number}"
}
