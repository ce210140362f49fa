// Turns a car's stays into instructions, in the same words on the page and in mail.
import ./days
import ./days { Day }
import ./parking
import ./parking { Space, Stay }
import ./streets { Streets }

pub data CarStays { key id: Int, name: Text, stays: List<Stay> }

// A move is made in the night before `day`. One that has no space goes home.
pub data Move { day: Day, to: Space?, is_ride: Bool = false }

// Where the car is on that day if its household makes each move in turn. It can start anywhere,
// since it may have been moved for a stay that has been called off.
pub spec fn followed_to(start: Space?, moves: [Move], day: Int) -> Space? {
  latest = moves.last() else return start
  if latest.day <= day { latest.to } else { followed_to(start, moves[..moves.size - 1], day) }
}

pub spec fn are_in_turn(moves: [Move]) -> Bool {
  every i in 1..moves.size { moves[i - 1].day < moves[i].day }
}

// Today's place, even if that's home, and then the moves that are still to come.
pub fn moves_for(stays: [Stay], today: Day) -> List<Move> {
  claim if parking.are_in_order(stays) {
    are_in_turn(result) and every start: Space? {
      every day: Int {
        if day >= today {
          followed_to(start, result, day) == parking.space_on(stays, day)
        }
      }
    }
  }

  claim every move in result { move.day >= today }
  claim every move in result {
    if move.to is some(space) {
      any stay in stays {
        stay.space == space and stay.days.has(move.day) and stay.is_ride == move.is_ride
      }
    } else {
      not move.is_ride
    }
  }

  coming = parking.from_day(stays, today)
  var moves = List<Move>()
  if coming.first()?.days.first != today { moves.push(Move { day: today, to: none }) }
  for at, stay in coming {
    // The moves so far are right until the next stay begins.
    invariant if parking.are_in_order(stays) {
      are_in_turn(moves) and every start: Space? {
        every day: Int {
          if day >= today and (at == coming.size or day < coming[at].days.first) {
            followed_to(start, moves, day) == parking.space_on(coming, day)
          }
        }
      }
    }

    invariant if parking.are_in_order(stays) and at < coming.size and moves.last() is some(latest) {
      latest.day < coming[at].days.first
    }

    moves.push(Move { day: stay.days.first, to: stay.space, is_ride: stay.is_ride })
    if parking.space_on(coming, stay.days.last + 1) is none {
      moves.push(Move { day: stay.days.last + 1, to: none })
    }
  }

  moves
}

// Any earlier or later, the space may be another car's, or the crew may be working there. This
// never says "today", since a mail or a printout is read later.
pub fn Move.when(self, today: Day) -> Text {
  if @day == today { return "From 7 am on {days.text(@day)}" }
  "Between 6 pm on {days.text(@day - 1)} and 7 am on {days.text(@day)}"
}

pub fn Move.what(self, streets: Streets) -> Text {
  space = @to else return "Park at home"
  preposition = if streets.lots.has(space.place_id) { "at" } else { "on" }
  ride = if @is_ride { ", with a ride on the shuttle" } else { "" }
  "Park {preposition} {streets.name_of(space.place_id)}, in space {space.number}{ride}"
}
