import ../../share/days { in_march, march }
import ../../share/parking { Space }
import ../../share/streets { streets_of }

pub fn work(section_id: Str, first: Int, last: Int) -> Work {
  Work { section_id, days: in_march(first, last) }
}

pub fn stay(place_id: Str, number: Int, first: Int, last: Int) -> Stay {
  Stay { space: Space { place_id, number }, days: in_march(first, last) }
}

pub fn car(home: Str, walk_limit: Int, stays: List<Stay> = []) -> PlannedCar {
  PlannedCar { household_id: home, car_id: 0, home, walk_limit, stays }
}

pub fn ride(lot_id: Str, number: Int, first: Int, last: Int) -> Stay {
  Stay { ..stay(lot_id, number, first, last), is_ride: true }
}

// A car whose household has agreed to rides.
pub fn rider(home: Str, walk_limit: Int, stays: List<Stay> = []) -> PlannedCar {
  PlannedCar { ..car(home, walk_limit, stays), takes_rides: true }
}

// The streets run in a line from the gate to Fir, with Ash as a dead end off the gate.
pub fn line(works: List<Work>, cars: List<PlannedCar>, today: Int = 1) -> Plan {
  spaces: [(Text, Int)] = [("gate", 1), ("elm", 1), ("fir", 9)]
  streets = streets_of("gate-elm elm-oak oak-fir gate-ash", spaces)
  Plan { today: march(today), streets, works, cars }
}
