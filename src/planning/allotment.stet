// One day's spaces, and the cars in them. Cars go by their positions in the plan.
//
// Giving each car the nearest free space isn't enough, since a good walker could take the only
// space that a neighbor can reach. So a car that finds none asks others to move, as in the usual
// search for a maximum matching.
import ../../share/parking { Space }
import ../../share/places
import ../../share/streets { Streets }
import ./reach { Reach }

// How much a search may do to fit a car in.
type Search =
  | among_newcomers  // Only the cars that searches have placed are moved, and within their walks.
  | on_foot          // Any car is, within its walk.
  | with_rides

pub type Allotment {
  reaches: [Reach],
  holders: Map<Text, List<Int?>>,  // For each open place, the car in each of its spaces.
  spaces: Map<Int, Space> = Map(),
  fixed: Set<Int> = Set(),
  newcomers: Set<Int> = Set(),
  dead_ends: Map<Search, Set<Text>> = Map(),  // The places where each has been tried in vain.
}

pub fn Allotment.new(streets: Streets, open: [Text], reaches: [Reach]) -> Allotment {
  from reaches

  var holders = Map<Text, List<Int?>>()
  for id in open {
    holders[id] = List.filled(places.space_count(streets, id), none)
  }

  Allotment { reaches, holders }
}

pub fn Allotment.space_of(self, car: Int) -> Space? { @spaces.get(car) }

pub fn Allotment.is_ride(self, car: Int, space: Space) -> Bool {
  @reaches[car].rides.has(space.place_id)
}

pub fn Allotment.has_ride(self, car: Int) -> Bool {
  @spaces.get(car) is some(space) and @is_ride(car, space)
}

// Puts the car in that space if it's free and the car can use it, and says whether it did.
pub fn Allotment.offer(edit self, car: Int, space: Space) -> Bool {
  if not @is_free_for(car, space) { return false }
  @put(car, space)
  true
}

// Keeps that space from every other car, if this one can use it. It's put there unless it has one.
pub fn Allotment.reserve(edit self, car: Int, space: Space) {
  if not @is_free_for(car, space) { return }
  if @space_of(car) is none { @put(car, space) } else { @set_holder(space, car) }
  @fix(car)
}

fn Allotment.is_free_for(self, car: Int, space: Space) -> Bool {
  row = @holders.get(space.place_id) else return false
  space.number <= row.size and row[space.number - 1] is none and @reaches[car].has(space.place_id)
}

pub fn Allotment.remove(edit self, car: Int) {
  if @spaces.swap_remove(car) is some(left) { @set_holder(left, none) }
}

// The car won't be asked to move.
pub fn Allotment.fix(edit self, car: Int) { @fixed.add(car) }
pub fn Allotment.is_fixed(self, car: Int) -> Bool { @fixed.has(car) }

// Moves the car to the nearest free space within its walk, and says whether there was one.
pub fn Allotment.bring_within_walk(edit self, car: Int) -> Bool {
  space = @first_free(@reaches[car].walks) else return false
  @put(car, space)
  true
}

// Looks for a space within the car's walk. One that could ride instead doesn't take away a space
// that another had already.
pub fn Allotment.park_on_foot(edit self, car: Int) -> Bool {
  can_ride = @first_free(@reaches[car].rides) is not none
  @search_for(car, if can_ride { :among_newcomers } else { :on_foot })
}

// Finds the car a space if there's any way to, with a ride as the last resort.
pub fn Allotment.park(edit self, car: Int) -> Bool {
  @park_on_foot(car) or @search_for(car, :with_rides)
}

fn Allotment.search_for(edit self, car: Int, search: Search) -> Bool {
  var searched = Set<Text>()
  if @fit_in(car, search, edit searched) {
    @newcomers.add(car)
    return true
  }

  for id in searched { @dead_ends.get_or_insert(search, Set()).add(id) }
  false
}

// One more space in any of these would have taken a car that `park` couldn't. No later search can
// free a space in them.
pub fn Allotment.full_places(self) -> List<Text> { @dead_ends.get(:with_rides)?.keys() else [] }

// allow(may-not-terminate): a call only goes deeper if it has added a place to `searched`.
fn Allotment.fit_in(edit self, car: Int, search: Search, edit searched: Set<Text>) -> Bool {
  var choices = @unsearched(@reaches[car].walks, search, edit searched)
  if search is :with_rides { choices.append(@unsearched(@reaches[car].rides, search, edit searched)) }
  if @first_free(choices) is some(space) {
    @put(car, space)
    return true
  }

  for id in choices {
    for at, holder in copy @holders_in(id) {
      other = holder else continue
      if @is_fixed(other) or (search is :among_newcomers and not @newcomers.has(other)) { continue }
      if @fit_in(other, search, edit searched) {
        @put(car, Space { place_id: id, number: at + 1 })
        return true
      }
    }
  }

  false
}

// Those of the places that are still worth a look, which then count as searched.
fn Allotment.unsearched(self, ids: [Text], search: Search, edit searched: Set<Text>) -> List<Text> {
  dead_ends = @dead_ends.get(search)
  var found = List<Text>()
  for id in ids {
    if @holders.has(id) and dead_ends?.has(id) != true and searched.add(id) { found.push(id) }
  }

  found
}

fn Allotment.first_free(self, ids: [Text]) -> Space? {
  for id in ids {
    free = @holders.get(id)?.find_where(holder => holder is none) else continue
    return Space { place_id: id, number: free + 1 }
  }

  none
}

fn Allotment.holders_in(self, id: Str) -> [Int?] {
  @holders.get(id) else panic("the place is open")
}

fn Allotment.put(edit self, car: Int, space: Space) {
  if @space_of(car) is some(left) { @set_holder(left, none) }
  @set_holder(space, car)
  @spaces[car] = space
}

fn Allotment.set_holder(edit self, space: Space, holder: Int?) {
  edit row = @holders.get(space.place_id) else panic("the place is open")
  row[space.number - 1] = holder
}
