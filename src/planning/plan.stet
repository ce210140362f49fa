// The facts that parking is planned from, with the parking that has been promised so far.
import ../../share/closure { Work }
import ../../share/days { Day }
import ../../share/parking { Space, Stay }
import ../../share/streets { Streets }

// A space that a car was called out of after it may have moved in. It's not among the car's moves.
pub data Reservation { space: Space, day: Day }

// Planning needs no names or addresses, so a car has none here.
pub data PlannedCar {
  household_id: Text,
  car_id: Int,
  home: Text,
  walk_limit: Int,
  takes_rides: Bool = false,
  stays: List<Stay> = [],
  reserved: List<Reservation> = [],
}

// Parking is planned from `today` on. The cars may still have earlier days, of which only yesterday
// is kept, for a time zone to bring back. In the evening, cars may have moved for tomorrow.
pub data Plan {
  today: Day,
  is_evening: Bool = false,
  streets: Streets,
  works: List<Work>,
  cars: List<PlannedCar>,
}

// The last day on which anything is closed, or today if that's later.
pub fn Plan.last_day(self) -> Day {
  claim result >= @today
  claim every work in @works { work.days.last <= result }

  var last = @today
  for work in @works { last = max(last, work.days.last) }
  last
}

// The same streets, closures and cars, with no space promised or reserved.
pub fn Plan.without_promises(self) -> Plan {
  Plan { ..self, cars: @cars.map(car => PlannedCar { ..car, stays: [], reserved: [] }) }
}
