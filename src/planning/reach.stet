// The places that each car could be sent to, whatever the day, in the order that it would take
// them.
import ../../share/places
import ../../share/streets { Streets }
import ./plan { Plan, PlannedCar }

// `walks` are within the household's walk, nearest first. `rides` are the lots beyond it, by name.
pub data Reach { walks: List<Text>, rides: List<Text> }

pub fn Reach.has(self, id: Text) -> Bool { @walks.has(id) or @rides.has(id) }

pub spec fn can_walk_to(plan: Plan, car: PlannedCar, id: Text) -> Bool {
  places.is_in_walk(plan.streets, car.home, id, car.walk_limit)
}

// No ride goes to a street's space.
pub spec fn can_ride_to(plan: Plan, car: PlannedCar, id: Text) -> Bool {
  car.takes_rides and plan.streets.lots.get(id) is some(lot) and lot.has_shuttle
}

pub spec fn is_reach_of(plan: Plan, car: PlannedCar, reach: Reach) -> Bool {
  every id: Text {
    reach.walks.has(id) == can_walk_to(plan, car, id)
      and reach.rides.has(id) == (can_ride_to(plan, car, id) and not can_walk_to(plan, car, id))
  }
}

pub spec fn are_reaches(plan: Plan, reaches: [Reach]) -> Bool {
  reaches.size == plan.cars.size
    and every at, car in plan.cars { is_reach_of(plan, car, reaches[at]) }
}

pub fn reaches_of(plan: Plan) -> List<Reach> {
  claim are_reaches(plan, result)

  shuttled = plan.streets.shuttled_lots()
  var walks = Map<Text, Map<Text, Int>>(), reaches = List<Reach>()
  for at, car in plan.cars {
    invariant every home, from_home in walks {
      places.are_walks_from(plan.streets, home, from_home)
    }

    invariant reaches.size == at
      and every i in 0..at { is_reach_of(plan, plan.cars[i], reaches[i]) }

    if not walks.has(car.home) { walks[car.home] = places.walks_from(plan.streets, car.home) }
    from_home = walks.get(car.home) else panic("it has been added")
    reaches.push(reach_of(plan, car, from_home, shuttled))
  }

  reaches
}

fn reach_of(plan: Plan, car: PlannedCar, from_home: Map<Text, Int>, shuttled: [Text]) -> Reach {
  proved require places.are_walks_from(plan.streets, car.home, from_home)
  proved require every id: Text {
    shuttled.has(id) == (plan.streets.lots.get(id) is some(lot) and lot.has_shuttle)
  }

  claim is_reach_of(plan, car, result)

  Reach {
    walks: from_home.keys().filter(id => is_within(from_home, id, car.walk_limit)),
    rides: shuttled.filter(id => car.takes_rides and not is_within(from_home, id, car.walk_limit)),
  }
}

fn is_within(walks: Map<Text, Int>, id: Text, limit: Int) -> Bool {
  walks.get(id) is some(steps) and steps <= limit
}

// Every car's reach, with each place as its position among the `ids`. A search looks at millions of
// places, which would take too long by their ids.
pub data Choices {
  ids: List<Text>,
  positions: Map<Text, Int>,
  walks: List<List<Int>>,
  rides: List<List<Int>>,
}

pub fn Choices.new(streets: Streets, reaches: [Reach]) -> Choices {
  ids = streets.sections.keys() + streets.lots.keys()
  var positions = Map<Text, Int>()
  for at, id in ids { positions[id] = at }
  walks = reaches.map(reach => reach.walks.map(id => positions[id]))
  rides = reaches.map(reach => reach.rides.map(id => positions[id]))
  Choices { ids, positions, walks, rides }
}
