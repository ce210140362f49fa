// Where a car goes while its home is cut off.
import json { Json }
import server/store
import ./days { Day, Span }

// A place is a section or a lot.
pub data Space { place_id: Text, number: Int }

// A stay that's beyond the household's walk is a ride.
pub data Stay { space: Space, days: Span, is_ride: Bool = false }

pub Space is Json
pub Space is store.Row { place_id as "section_id" }
pub Stay is Json

// Each stay ends before the next begins, so a car has one at a time.
pub spec fn are_in_order(stays: [Stay]) -> Bool {
  every j in 0..stays.size {
    every i in 0..j { stays[i].days.last < stays[j].days.first }
  }
}

// A car is at home on any day that has no stay.
pub fn space_on(stays: [Stay], day: Int) -> Space? {
  claim if result is some(space) {
    any stay in stays {
      stay.space == space and stay.days.first <= day <= stay.days.last
    }
  } else {
    every stay in stays { day < stay.days.first or stay.days.last < day }
  }

  stays.first_where(stay => stay.days.has(day))?.space
}

// Leaves out the days that have passed.
pub fn from_day(stays: [Stay], today: Day) -> List<Stay> {
  claim every stay in result { today <= stay.days.first }
  claim if are_in_order(stays) { are_in_order(result) }
  claim if are_in_order(stays) {
    every day: Int {
      if day >= today { space_on(result, day) == space_on(stays, day) }
    }
  }

  stays.filter(stay => stay.days.last >= today).map(stay => Stay {
    ..stay,
    days: Span { first: max(stay.days.first, today), last: stay.days.last },
  })
}
