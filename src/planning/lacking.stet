// Counts the cars that would lack a space if one section were closed, with nothing else closed or
// promised. That's asked of every section at once, for which the planner would be too slow. So this
// gives no car a space, and moves cars that have the same choices in bulk. Places go by position.
import ../../share/days { Day }
import ../../share/places
import ../../share/travel
import ./plan { Plan }
import ./reach { Choices, reaches_of }

// The fewest `cars` that would have no space, and the fewest if everyone took rides. It would be
// enough for the households `to_ask` to agree, and there's at most one for each car of the gap.
pub data Lack { section_id: Text, cars: Int, with_rides: Int, to_ask: List<Text> }

pub fn if_each_closed(plan: Plan, day: Day, section_ids: [Text]) -> List<Lack> {
  Choices { ids, positions, walks, rides } = Choices(plan.streets, reaches_of(plan))
  choices = List.filled_by(plan.cars.size, at => (walks[at] + rides[at]).sorted())

  // Asking the households that have the most cars keeps the list short.
  var sizes = Map<Text, Int>()
  for car in plan.cars { sizes.get_or_insert(car.household_id, 0) += 1 }
  order =
    List.filled_by(plan.cars.size, at => at).sorted_by(at => -sizes[plan.cars[at].household_id])
  shuttled = plan.streets.shuttled_lots().map(id => positions[id])
  section_ids.map(section_id => {
    drivable = travel.drivable(plan.streets, [copy section_id])
    spaces = ids.map(id => {
      if places.is_open(plan.streets, drivable, id, day) {
        places.space_count(plan.streets, id)
      } else {
        0
      }
    })

    var tally = Tally(spaces)
    left_over = tally.park_all(order.filter(at => not drivable.has(plan.cars[at].home)), choices)

    // If everyone took rides, only these would need to. A car that could make room for one by
    // riding would take a space that the one could have ridden to itself.
    riding = tally.park(tally.group_for(shuttled), left_over.size)
    Lack {
      section_id,
      cars: left_over.size,
      with_rides: left_over.size - riding,
      to_ask: Set.of(left_over[..riding].map(at => plan.cars[at].household_id)).keys(),
    }
  })
}

// A group is all the cars that can use just the same places.
type Tally {
  spaces: List<Int>,
  free: List<Int>,
  parked: List<Map<Int, Int>>,  // For each place, how many of each group are in it.
  is_dead_end: List<Bool>,      // A search has found that no space can be freed there.
  groups: List<List<Int>> = [],
  group_numbers: Map<List<Int>, Int> = Map(),
}

fn Tally.new(spaces: [Int]) -> Tally {
  Tally {
    spaces,
    free: spaces,
    parked: List.filled(spaces.size, Map<Int, Int>()),
    is_dead_end: List.filled(spaces.size, false),
  }
}

fn Tally.group_for(edit self, choices: [Int]) -> Int {
  open = choices.filter(place => @spaces[place] > 0)
  if @group_numbers.get(open) is some(group) { return group }
  @group_numbers[open] = @groups.size
  @groups.push(open)
  @groups.size - 1
}

// Parks as many as can be, and returns the rest. In each group, those are the first of the `cars`.
fn Tally.park_all(edit self, cars: [Int], choices: [List<Int>]) -> List<Int> {
  var members = List<(Int, Int)>(), waiting = Map<Int, Int>(), left_over = List<Int>()
  for car in cars {
    group = @group_for(choices[car])
    members.push((car, group))
    waiting.get_or_insert(group, 0) += 1
  }

  for group in waiting.keys() { waiting[group] -= @park(group, waiting[group]) }
  for (car, group) in members {
    if waiting[group] == 0 { continue }
    waiting[group] -= 1
    left_over.push(car)
  }

  left_over
}

// Returns how many of that many cars found a space.
fn Tally.park(edit self, group: Int, count: Int) -> Int {
  var done = 0
  while done < count {
    var is_searched = copy @is_dead_end
    moved = @fit_in(group, count - done, edit is_searched)
    if moved == 0 {
      @is_dead_end = is_searched
      break
    }

    done += moved
  }

  done
}

// Finds one way to make room, as an Allotment does, and returns how many cars it takes.
// allow(may-not-terminate): a call only goes deeper if it has marked another place as searched.
fn Tally.fit_in(edit self, group: Int, most: Int, edit is_searched: List<Bool>) -> Int {
  choices = @groups[group].filter(place => not is_searched[place])
  for place in choices { is_searched[place] = true }
  if choices.first_where(place => @free[place] > 0) is some(place) {
    moved = min(most, @free[place])
    @free[place] -= moved
    @parked[place].get_or_insert(group, 0) += moved
    return moved
  }

  for place in choices {
    for other, count in copy @parked[place] {
      if count == 0 { continue }
      moved = @fit_in(other, min(most, count), edit is_searched)
      if moved == 0 { continue }
      @parked[place][other] -= moved
      @parked[place].get_or_insert(group, 0) += moved
      return moved
    }
  }

  0
}
