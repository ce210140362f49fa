// One day's spaces, and the cars in them. Cars go by their positions in the plan.
//
// Giving each car the nearest free space isn't enough, since a good walker could take the only
// space that a neighbor can reach. So a car that finds none asks others to move, as in the usual
// search for a maximum matching.
import ../../share/parking { Space }
import ../../share/places
import ../../share/streets { Streets }

pub type Allotment {
  nearby: [List<Text>],            // For each car, the places within its walk, nearest first.
  holders: Map<Text, List<Int?>>,  // For each open place, the car in each of its spaces.
  spaces: Map<Int, Space> = Map(),
  fixed: Set<Int> = Set(),
}

pub fn Allotment.new(streets: Streets, open: [Text], nearby: [List<Text>]) -> Allotment {
  from nearby

  var holders = Map<Text, List<Int?>>()
  for id in open {
    holders[id] = List.filled(places.space_count(streets, id), none)
  }

  Allotment { nearby, holders }
}

pub fn Allotment.space_of(self, car: Int) -> Space? { @spaces.get(car) }

// Puts the car in that space if it's free and the car can use it, and says whether it did.
pub fn Allotment.offer(edit self, car: Int, space: Space) -> Bool {
  if not @is_free_for(car, space) { return false }
  @put(car, space)
  true
}

// Keeps that space from every other car, if this one can use it. It's put there unless it has one.
pub fn Allotment.reserve(edit self, car: Int, space: Space) {
  if not @is_free_for(car, space) { return }
  if @space_of(car) is none { @put(car, space) } else { @set_holder(space, car) }
  @fix(car)
}

fn Allotment.is_free_for(self, car: Int, space: Space) -> Bool {
  row = @holders.get(space.place_id) else return false
  space.number <= row.size and row[space.number - 1] is none and @nearby[car].has(space.place_id)
}

pub fn Allotment.remove(edit self, car: Int) {
  if @spaces.swap_remove(car) is some(left) { @set_holder(left, none) }
}

// The car won't be asked to move.
pub fn Allotment.fix(edit self, car: Int) { @fixed.add(car) }
pub fn Allotment.is_fixed(self, car: Int) -> Bool { @fixed.has(car) }

// Finds the car a space if there's any way to. If not, every place that's left in `searched` is
// full, and one more space in any of them would have been enough. No later search can free a space
// in those either, so pass them as `full`.
// allow(may-not-terminate): a call only goes deeper if it has added a place to `searched`.
pub fn Allotment.park(edit self, car: Int, full: Set<Text>, edit searched: Set<Text>) -> Bool {
  var choices = List<Text>()
  for id in @nearby[car] {
    if @holders.has(id) and not full.has(id) and searched.add(id) { choices.push(id) }
  }

  for id in choices {
    free = @holders_in(id).find_where(holder => holder is none) else continue
    @put(car, Space { place_id: id, number: free + 1 })
    return true
  }

  for id in choices {
    for at, holder in copy @holders_in(id) {
      if holder is some(other) and not @is_fixed(other) and @park(other, full, edit searched) {
        @put(car, Space { place_id: id, number: at + 1 })
        return true
      }
    }
  }

  false
}

fn Allotment.holders_in(self, id: Str) -> [Int?] {
  @holders.get(id) else panic("the place is open")
}

fn Allotment.put(edit self, car: Int, space: Space) {
  if @space_of(car) is some(left) { @set_holder(left, none) }
  @set_holder(space, car)
  @spaces[car] = space
}

fn Allotment.set_holder(edit self, space: Space, holder: Int?) {
  edit row = @holders.get(space.place_id) else panic("the place is open")
  row[space.number - 1] = holder
}
