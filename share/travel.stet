// Where people can get to, by car and on foot. The spec functions say what that means, and the code
// is proved to agree with them.
import ./streets { Streets }

spec fn leads_to(streets: Streets, from: Text, to: Text) -> Bool {
  streets.sections.get(from) is some(section) and section.joins.has(to)
}

// Whether there's a way between two sections that crosses at most `steps` joins, and has no closed
// section in it.
pub spec fn is_within(streets: Streets, closed: [Text], from: Text, to: Text, steps: Int) -> Bool {
  decreases steps

  if steps < 0 or closed.has(to) { return false }
  to == from or any via: Text {
    leads_to(streets, via, to) and is_within(streets, closed, from, via, steps - 1)
  }
}

pub spec fn can_drive_to(streets: Streets, closed: [Text], to: Text) -> Bool {
  any steps: Int { is_within(streets, closed, streets.entrance, to, steps) }
}

// The sidewalks stay open, so a closure never lengthens a walk.
pub spec fn can_walk(streets: Streets, from: Text, to: Text, limit: Int) -> Bool {
  is_within(streets, [], from, to, limit)
}

// The sections that a car can reach from the entrance, each with the number of joins on the way.
pub fn drivable(streets: Streets, closed: [Text]) -> Map<Text, Int> {
  claim every id: Text { result.has(id) == can_drive_to(streets, closed, id) }

  found = distances(streets, closed, streets.entrance)
  prove every id, steps in found { is_within(streets, closed, streets.entrance, id, steps) }
  found
}

pub spec fn are_walks_from(streets: Streets, home: Text, walks: Map<Text, Int>) -> Bool {
  every id: Text {
    every limit: Int {
      can_walk(streets, home, id, limit) == (walks.get(id) is some(steps) and steps <= limit)
    }
  }
}

// The length of the shortest walk to each section, nearest first.
pub fn walks_from(streets: Streets, home: Text) -> Map<Text, Int> {
  claim are_walks_from(streets, home, result)

  distances(streets, [], home)
}

// The closed sections, and all those that lie beyond them.
pub fn cut_off(streets: Streets, closed: [Text]) -> List<Text> {
  claim every id: Text {
    result.has(id) == (streets.sections.has(id) and not can_drive_to(streets, closed, id))
  }

  open = drivable(streets, closed)
  streets.sections.keys().filter(id => not open.has(id))
}

spec fn is_found_within(found: Map<Text, Int>, id: Text, limit: Int) -> Bool {
  found.get(id) is some(steps) and steps <= limit
}

// Spreads out from `from` a ring at a time.
fn distances(streets: Streets, closed: [Text], from: Text) -> Map<Text, Int> {
  claim every id: Text {
    every limit: Int {
      is_within(streets, closed, from, id, limit) == is_found_within(result, id, limit)
    }
  }

  var found = Map<Text, Int>(), ring = Set<Text>(), steps = 0
  if not closed.has(from) { ring.add(from) }
  while not ring.is_empty() {
    // All that has been found is right, and no join from it has been passed over.
    invariant every id, at in found { at < steps and is_within(streets, closed, from, id, at) }
    invariant every id in ring {
      not found.has(id) and is_within(streets, closed, from, id, steps)
    }

    invariant closed.has(from) or is_found_within(found, from, 0) or (steps == 0 and ring.has(from))
    invariant every via, at in found {
      every to: Text {
        if leads_to(streets, via, to) and not closed.has(to) {
          is_found_within(found, to, at + 1) or (ring.has(to) and at + 1 == steps)
        }
      }
    }

    record(edit found, ring, steps)
    ring = next_ring(streets, closed, found, ring)
    steps += 1
  }

  prove every limit: Int {
    every id: Text {
      if is_within(streets, closed, from, id, limit) { is_found_within(found, id, limit) }
    }
  } by {
    misses_nothing(streets, closed, from, found, limit)
  }

  prove every id, at in found {
    every limit: Int {
      if at <= limit { is_within(streets, closed, from, id, limit) }
    }
  } by {
    more_steps_do_no_harm(streets, closed, from, at, limit)
  }

  found
}

fn record(edit found: Map<Text, Int>, ring: Set<Text>, steps: Int) {
  claim every id: Text {
    found.get(id) == if ring.has(id) { some(steps) } else { (old found).get(id) }
  }

  for id in ring { found[id] = steps }
}

fn next_ring(
  streets: Streets,
  closed: [Text],
  found: Map<Text, Int>,
  ring: Set<Text>,
) -> Set<Text> {
  claim every to: Text {
    result.has(to)
      == (not found.has(to)
        and not closed.has(to)
        and any via in ring { leads_to(streets, via, to) })
  }

  var next = Set<Text>()
  for id in ring {
    invariant every to: Text {
      next.has(to)
        == (not found.has(to)
          and not closed.has(to)
          and any via in ring { not _rest.has(via) and leads_to(streets, via, to) })
    }

    section = streets.sections.get(id) else continue
    add_all(edit next, section.joins.filter(to => not found.has(to) and not closed.has(to)))
  }

  next
}

fn add_all(edit ring: Set<Text>, ids: [Text]) {
  claim every id: Text { ring.has(id) == ((old ring).has(id) or ids.has(id)) }

  for id in ids { ring.add(id) }
}

// Once no join leads anywhere new, or anywhere sooner, every way has been found.
proof fn misses_nothing(
  streets: Streets,
  closed: [Text],
  from: Text,
  found: Map<Text, Int>,
  limit: Int,
) {
  require closed.has(from) or is_found_within(found, from, 0)
  require every via, at in found {
    every to: Text {
      if leads_to(streets, via, to) and not closed.has(to) { is_found_within(found, to, at + 1) }
    }
  }

  claim every id: Text {
    if is_within(streets, closed, from, id, limit) { is_found_within(found, id, limit) }
  }

  decreases limit

  if limit >= 0 { misses_nothing(streets, closed, from, found, limit - 1) }
}

proof fn more_steps_do_no_harm(
  streets: Streets,
  closed: [Text],
  from: Text,
  fewer: Int,
  more: Int,
) {
  require fewer <= more
  claim every id: Text {
    if is_within(streets, closed, from, id, fewer) { is_within(streets, closed, from, id, more) }
  }

  decreases fewer

  if fewer >= 0 {
    more_steps_do_no_harm(streets, closed, from, fewer - 1, more - 1)
  }
}
