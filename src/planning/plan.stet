// The facts that parking is planned from, with the parking that has been promised so far.
import ../../share/days { Day, Span }
import ../../share/parking { Stay }
import ../../share/streets { Streets }

// A confirmed closure.
pub data Work { section_id: Text, days: Span }

// Planning needs no names or addresses, so a car has none here.
pub data PlannedCar {
  household_id: Text,
  car_id: Int,
  home: Text,
  walk_limit: Int,
  stays: List<Stay> = [],
}

// Nothing before `today` matters any more.
pub data Plan { today: Day, streets: Streets, works: List<Work>, cars: List<PlannedCar> }

pub fn closed_on(works: [Work], day: Int) -> List<Text> {
  claim every id: Text {
    result.has(id) == any work in works {
      work.section_id == id and work.days.first <= day <= work.days.last
    }
  }

  works.filter(work => work.days.has(day)).map(work => work.section_id)
}

// The last day on which anything is closed, or today if that's later.
pub fn Plan.last_day(self) -> Day {
  claim every work in @works { work.days.last <= result }

  var last = @today
  for work in @works { last = max(last, work.days.last) }
  last
}
