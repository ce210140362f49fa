// One day's spaces, and the cars in them. Cars go by their positions in the plan, and places by
// theirs in `Choices`.
//
// Giving each car the nearest free space isn't enough, since a good walker could take the only
// space that a neighbor can reach. So a car that finds none asks others to move, as in the usual
// search for a maximum matching.
import ../../share/parking { Space }
import ../../share/places
import ../../share/streets { Streets }
import ./reach { Choices }

// How much a search may do to fit a car in.
type Search =
  | among_newcomers  // Only the `newcomers` are moved, and within their walks.
  | on_foot          // Any car is, within its walk.
  | with_rides

pub type Allotment {
  choices: read Choices,
  is_closed: List<Bool>,
  holders: List<List<Int?>>,  // For each open place, the car in each of its spaces.
  spaces: Map<Int, Space> = Map(),
  fixed: Set<Int> = Set(),
  newcomers: Set<Int> = Set(),  // These cars are being placed, and haven't been given their spaces.

  // A newcomer that only left its space to save a move is sent back there, and not somewhere new.
  ways_back: Map<Int, Space> = Map(),

  // For each kind of search, whether each place is closed or has been tried in vain.
  dead_ends: Map<Search, List<Bool>> = Map(),
}

// `drivable` has the sections that can be driven to that day.
pub fn Allotment.new(
  streets: Streets,
  drivable: Map<Text, Int>,
  day: Int,
  choices: Choices,
) -> Allotment {
  from choices

  is_closed = choices.ids.map(id => not places.is_open(streets, drivable, id, day))
  var holders = List<List<Int?>>()
  for place, id in choices.ids {
    holders.push(
      List.filled(if is_closed[place] { 0 } else { places.space_count(streets, id) }, none)
    )
  }

  Allotment { choices, is_closed, holders }
}

pub fn Allotment.space_of(self, car: Int) -> Space? { @spaces.get(car) }

pub fn Allotment.is_ride(self, car: Int, space: Space) -> Bool {
  rides = @choices.rides[car]
  not rides.is_empty()
    and @choices.positions.get(space.place_id) is some(place)
    and rides.has(place)
}

pub fn Allotment.has_ride(self, car: Int) -> Bool {
  @spaces.get(car) is some(space) and @is_ride(car, space)
}

// Puts the car in that space if it's free and the car can use it, and says whether it did.
pub fn Allotment.offer(edit self, car: Int, space: Space) -> Bool {
  if not @is_free_for(car, space) { return false }
  @put(car, space)
  true
}

// Keeps that space from every other car, if this one can use it. It's put there unless it has one.
pub fn Allotment.reserve(edit self, car: Int, space: Space) {
  if not @is_free_for(car, space) { return }
  if @space_of(car) is none { @put(car, space) } else { @set_holder(space, car) }
  @fix(car)
}

fn Allotment.is_free_for(self, car: Int, space: Space) -> Bool {
  @can_use(car, space) and @holder_of(space) is none
}

fn Allotment.can_use(self, car: Int, space: Space) -> Bool {
  place = @choices.positions.get(space.place_id) else return false
  space.number <= @holders[place].size
    and (@choices.rides[car].has(place) or @choices.walks[car].has(place))
}

pub fn Allotment.remove(edit self, car: Int) {
  if @spaces.swap_remove(car) is some(left) { @set_holder(left, none) }
}

// The car won't be asked to move.
pub fn Allotment.fix(edit self, car: Int) { @fixed.add(car) }
pub fn Allotment.is_fixed(self, car: Int) -> Bool { @fixed.has(car) }

// Has the cars that aren't in the spaces that they were `given` make room for each other, so that
// as few as possible get a new ride. Says whether any was spared one.
pub fn Allotment.spare_rides(
  edit self,
  displaced: [Int],
  yesterday: [Space?],
  given: fn(Int) -> Space?,
) -> Bool {
  if displaced.all(car => @choices.rides[car].is_empty()) { return false }
  placed = displaced.filter(car => not @is_fixed(car) and @space_of(car) != given(car))
  riders = placed.filter(car => @has_ride(car))
  new_riders = riders.filter(car => not @is_usable_ride(car, given(car)))
  if new_riders.is_empty() { return false }
  (@newcomers, @ways_back, @dead_ends) = (Set.of(placed), Map(), Map())
  for car in placed {
    space = given(car) else continue
    saves_a_move = @space_of(car) == yesterday[car] and not @has_ride(car)
    if saves_a_move and @can_use(car, space) and not @is_ride(car, space) {
      @ways_back[car] = space
    }
  }

  // The riders leave their lots first, since another car may be able to walk to one.
  seats = riders.map(car => (car, @spaces[car]))
  for car in riders { @remove(car) }
  for car in new_riders { _ = @search_for(car, :among_newcomers) }
  unspared = seats.filter(((car, _)) => @space_of(car) is none)
  for (car, seat) in unspared { _ = @offer(car, seat) }
  for (car, _) in unspared {
    if @space_of(car) is not none or (given(car) is some(space) and @offer(car, space)) { continue }
    free = @first_free(@choices.rides[car] + @choices.walks[car])
    @put(car, free else panic("each car that's spared takes at most one of the riders' spaces"))
  }

  unspared.size < riders.size
}

fn Allotment.is_usable_ride(self, car: Int, given: Space?) -> Bool {
  given is some(space) and @is_ride(car, space) and @can_use(car, space)
}

// Looks for a space within the car's walk. One that could ride instead doesn't take away a space
// that another had already.
pub fn Allotment.park_on_foot(edit self, car: Int) -> Bool {
  can_ride = @first_free(@choices.rides[car]) is not none
  @search_for(car, if can_ride { :among_newcomers } else { :on_foot })
}

// Finds the car a space if there's any way to, with a ride as the last resort.
pub fn Allotment.park(edit self, car: Int) -> Bool {
  @park_on_foot(car) or @search_for(car, :with_rides)
}

fn Allotment.search_for(edit self, car: Int, search: Search) -> Bool {
  var is_searched = copy (@dead_ends.get(search) else @is_closed)
  if @fit_in(car, search, edit is_searched) {
    @newcomers.add(car)
    return true
  }

  @dead_ends[search] = is_searched
  false
}

// One more space in any of these would have taken a car that `park` couldn't. No later search can
// free a space in them.
pub fn Allotment.full_places(self) -> List<Text> {
  var full = List<Text>()
  for place, is_dead_end in (@dead_ends.get(:with_rides) else []) {
    if is_dead_end and not @is_closed[place] { full.push(@choices.ids[place]) }
  }

  full
}

// allow(may-not-terminate): a call only goes deeper if it has marked another place as searched, or
// has used up a way back.
fn Allotment.fit_in(edit self, car: Int, search: Search, edit is_searched: List<Bool>) -> Bool {
  if @ways_back.swap_remove(car) is some(space) {
    _ = @newcomers.swap_remove(car)
    holder = @holder_of(space)
    if holder is not some(other)
        or (@may_move(other, search) and @fit_in(other, search, edit is_searched)) {
      @put(car, space)
      return true
    }

    // If the car that's there now can't ride instead, this one has lost its space anyway.
    if holder is some(other) and not @choices.rides[other].is_empty() { return false }
  }

  var untried = @choices.walks[car].filter(place => not is_searched[place])
  if search is :with_rides {
    untried.append(@choices.rides[car].filter(place => not is_searched[place]))
  }

  for place in untried { is_searched[place] = true }
  if @first_free(untried) is some(space) {
    @put(car, space)
    return true
  }

  for place in untried {
    for at, holder in copy @holders[place] {
      other = holder else continue
      if @may_move(other, search) and @fit_in(other, search, edit is_searched) {
        @put(car, Space { place_id: @choices.ids[place], number: at + 1 })
        return true
      }
    }
  }

  false
}

fn Allotment.may_move(self, car: Int, search: Search) -> Bool {
  if search is :among_newcomers { @newcomers.has(car) } else { not @is_fixed(car) }
}

fn Allotment.first_free(self, among: [Int]) -> Space? {
  for place in among {
    free = @holders[place].find_where(holder => holder is none) else continue
    return Space { place_id: @choices.ids[place], number: free + 1 }
  }

  none
}

fn Allotment.put(edit self, car: Int, space: Space) {
  if @space_of(car) is some(left) { @set_holder(left, none) }
  @set_holder(space, car)
  @spaces[car] = space
}

fn Allotment.holder_of(self, space: Space) -> Int? {
  @holders[@choices.positions[space.place_id]][space.number - 1]
}

fn Allotment.set_holder(edit self, space: Space, holder: Int?) {
  @holders[@choices.positions[space.place_id]][space.number - 1] = holder
}
