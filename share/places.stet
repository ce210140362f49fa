// A place is a section or a lot. The spec functions say when a car can get into one and how far it
// is on foot, and the code is proved to agree with them.
import ./parking { Space }
import ./streets { Streets }
import ./travel

pub spec fn is_listed(streets: Streets, space: Space) -> Bool {
  if streets.lots.get(space.place_id) is some(lot) { return 1 <= space.number <= lot.spaces }
  streets.sections.get(space.place_id) is some(section)
    and 1 <= space.number <= section.spare_spaces
}

// No closure cuts off a lot, but it's only ours while it's lent.
pub spec fn can_drive_into(streets: Streets, closed: [Text], id: Text, day: Int) -> Bool {
  if streets.lots.get(id) is some(lot) { return lot.lent.first <= day <= lot.lent.last }
  travel.can_drive_to(streets, closed, id)
}

// A lot is one step past the section that it's beside.
pub spec fn is_in_walk(streets: Streets, home: Text, id: Text, limit: Int) -> Bool {
  lot = streets.lots.get(id) else return travel.can_walk(streets, home, id, limit)
  lot.beside is some(section_id) and travel.can_walk(streets, home, section_id, limit - 1)
}

pub fn space_count(streets: Streets, id: Text) -> Int {
  streets.lots.get(id)?.spaces else streets.sections.get(id)?.spare_spaces else 0
}

pub fn has_space(streets: Streets, space: Space) -> Bool {
  claim result == is_listed(streets, space)

  1 <= space.number <= space_count(streets, space.place_id)
}

// `drivable` has the sections that can be driven to that day.
pub fn is_open(streets: Streets, drivable: Map<Text, Int>, id: Text, day: Int) -> Bool {
  streets.lots.get(id)?.lent.has(day) else drivable.has(id)
}

// `walks` has the walk to each section. There's none to a lot that only has a shuttle.
pub fn walk_to(streets: Streets, walks: Map<Text, Int>, id: Text) -> Int? {
  lot = streets.lots.get(id) else return walks.get(id)
  try walks.get(try lot.beside) + 1
}

pub spec fn are_walks_from(streets: Streets, home: Text, walks: Map<Text, Int>) -> Bool {
  every id: Text {
    every limit: Int {
      is_in_walk(streets, home, id, limit) == (walks.get(id) is some(steps) and steps <= limit)
    }
  }
}

// The walk to each place, nearest first. On a tie, sections come first, and then lots by name.
pub fn walks_from(streets: Streets, home: Text) -> Map<Text, Int> {
  claim are_walks_from(streets, home, result)

  walks = travel.walks_from(streets, home)
  ids = (walks.keys() + streets.lot_ids_by_name()).sorted_by(
    id => walk_to(streets, walks, id) else 0
  )
  found = walks_to(streets, walks, ids)
  prove every id: Text { found.get(id) == walk_to(streets, walks, id) }
  found
}

fn walks_to(streets: Streets, walks: Map<Text, Int>, ids: [Text]) -> Map<Text, Int> {
  claim every id: Text {
    result.get(id) == if ids.has(id) { walk_to(streets, walks, id) } else { none }
  }

  var found = Map<Text, Int>()
  for id in ids {
    if walk_to(streets, walks, id) is some(steps) { found[id] = steps }
  }

  found
}
