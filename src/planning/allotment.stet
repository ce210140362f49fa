// One day's spaces, and the cars in them. Cars go by their positions in the plan, and places by
// theirs in `Choices`.
//
// Giving each car the nearest free space isn't enough, since a good walker could take the only
// space that a neighbor can reach. So a car that finds none asks others to move, as in the usual
// search for a maximum matching.
import ../../share/parking { Space }
import ../../share/places
import ../../share/streets { Streets }
import ./reach { Choices }

// How much a search may do to fit a car in.
type Search =
  | among_placed  // Only the cars that are being placed are moved, and within their walks.
  | on_foot       // Any car is, within its walk.
  | with_rides

// What a run of searches has to go on. A day's cars are parked in one round, and each try at
// sparing rides is another, since it empties spaces that earlier searches found full.
type Round {
  being_placed: Set<Int> = Set(),  // These cars aren't in spaces that they had been given.

  // One that only left its space to save a move is sent back there, and not somewhere new.
  ways_back: Map<Int, Space> = Map(),

  // For each kind of search, whether each place is closed or has been tried in vain.
  dead_ends: Map<Search, List<Bool>> = Map(),
}

pub type Allotment {
  choices: read Choices,
  is_closed: List<Bool>,
  holders: List<List<Int?>>,  // For each open place, the car in each of its spaces.
  spaces: Map<Int, Space> = Map(),
  fixed: Set<Int> = Set(),
  round: Round = Round {},
}

// `drivable` has the sections that can be driven to that day.
pub fn Allotment.new(
  streets: Streets,
  drivable: Map<Text, Int>,
  day: Int,
  choices: Choices,
) -> Allotment {
  from choices

  is_closed = choices.ids.map(id => not places.is_open(streets, drivable, id, day))
  var holders = List<List<Int?>>()
  for place, id in choices.ids {
    holders.push(
      List.filled(if is_closed[place] { 0 } else { places.space_count(streets, id) }, none)
    )
  }

  Allotment { choices, is_closed, holders }
}

pub fn Allotment.space_of(self, car: Int) -> Space? { @spaces.get(car) }

// Whether the car has any lot to ride to, however full.
pub fn Allotment.may_ride(self, car: Int) -> Bool { not @choices.rides[car].is_empty() }

pub fn Allotment.is_ride(self, car: Int, space: Space) -> Bool {
  @may_ride(car)
    and @choices.positions.get(space.place_id) is some(place)
    and @choices.rides[car].has(place)
}

pub fn Allotment.has_ride(self, car: Int) -> Bool {
  @spaces.get(car) is some(space) and @is_ride(car, space)
}

// Puts the car in that space if it's free and the car can use it, and says whether it did.
pub fn Allotment.offer(edit self, car: Int, space: Space) -> Bool {
  if not @is_free_for(car, space) { return false }
  @put(car, space)
  true
}

// Keeps that space from every other car, if this one can use it. It's put there unless it has one.
pub fn Allotment.reserve(edit self, car: Int, space: Space) {
  if not @is_free_for(car, space) { return }
  if @space_of(car) is none { @put(car, space) } else { @set_holder(space, car) }
  @fix(car)
}

fn Allotment.is_free_for(self, car: Int, space: Space) -> Bool {
  @can_use(car, space) and @holder_of(space) is none
}

pub fn Allotment.can_use(self, car: Int, space: Space) -> Bool {
  place = @choices.positions.get(space.place_id) else return false
  space.number <= @holders[place].size
    and (@choices.rides[car].has(place) or @choices.walks[car].has(place))
}

pub fn Allotment.remove(edit self, car: Int) {
  if @spaces.swap_remove(car) is some(left) { @set_holder(left, none) }
}

// The car won't be asked to move.
pub fn Allotment.fix(edit self, car: Int) { @fixed.add(car) }
pub fn Allotment.is_fixed(self, car: Int) -> Bool { @fixed.has(car) }

// Puts the car in the first free space that it can ride or walk to, and says whether there was one.
pub fn Allotment.offer_any(edit self, car: Int) -> Bool {
  @put(car, @first_free(@choices.rides[car] + @choices.walks[car]) else return false)
  true
}

pub fn Allotment.begin_round(edit self, being_placed: [Int], take ways_back: Map<Int, Space>) {
  @round = Round { being_placed: Set.of(being_placed), ways_back }
}

// Looks for a space within the car's walk, and only moves the cars that are being placed.
pub fn Allotment.park_among_placed(edit self, car: Int) -> Bool { @search_for(car, :among_placed) }

// Looks for a space within the car's walk. If it could ride instead, no neighbor is moved from a
// space that it was given.
pub fn Allotment.park_on_foot(edit self, car: Int) -> Bool {
  has_free_ride = @first_free(@choices.rides[car]) is not none
  @search_for(car, if has_free_ride { :among_placed } else { :on_foot })
}

// Finds the car a space if there's any way to, with a ride as the last resort.
pub fn Allotment.park(edit self, car: Int) -> Bool {
  @park_on_foot(car) or @search_for(car, :with_rides)
}

fn Allotment.search_for(edit self, car: Int, search: Search) -> Bool {
  var is_searched = copy (@round.dead_ends.get(search) else @is_closed)
  if @fit_in(car, search, edit is_searched) {
    @round.being_placed.add(car)
    return true
  }

  @round.dead_ends[search] = is_searched
  false
}

// One more space in any of these would have taken a car that `park` couldn't. No later search can
// free a space in them.
pub fn Allotment.full_places(self) -> List<Text> {
  var full = List<Text>()
  for place, is_dead_end in (@round.dead_ends.get(:with_rides) else []) {
    if is_dead_end and not @is_closed[place] { full.push(@choices.ids[place]) }
  }

  full
}

// Gives the car a free space, or else one whose holder can make way.
// allow(may-not-terminate): a call only goes deeper if it has marked another place as searched, or
// has used up a way back.
fn Allotment.fit_in(edit self, car: Int, search: Search, edit is_searched: List<Bool>) -> Bool {
  var untried = @choices.walks[car].filter(place => not is_searched[place])
  if search is :with_rides {
    untried.append(@choices.rides[car].filter(place => not is_searched[place]))
  }

  for place in untried { is_searched[place] = true }
  if @first_free(untried) is some(space) {
    @put(car, space)
    return true
  }

  for place in untried {
    for at, holder in copy @holders[place] {
      other = holder else continue
      if @may_move(other, search) and @make_way(other, search, edit is_searched) {
        @put(car, Space { place_id: @choices.ids[place], number: at + 1 })
        return true
      }
    }
  }

  false
}

// Moves a car out of its space, and says whether it could.
fn Allotment.make_way(edit self, car: Int, search: Search, edit is_searched: List<Bool>) -> Bool {
  given = @round.ways_back.swap_remove(car) else return @fit_in(car, search, edit is_searched)

  // Once it has been sent back, it's a neighbor with a space of its own again.
  _ = @round.being_placed.swap_remove(car)
  if @holder_of(given) is some(other)
      and not (@may_move(other, search) and @make_way(other, search, edit is_searched)) {
    // If the car that's there now can't ride instead, this one has lost its space anyway.
    return not @may_ride(other) and @fit_in(car, search, edit is_searched)
  }

  @put(car, given)
  true
}

fn Allotment.may_move(self, car: Int, search: Search) -> Bool {
  if search is :among_placed { @round.being_placed.has(car) } else { not @is_fixed(car) }
}

fn Allotment.first_free(self, among: [Int]) -> Space? {
  for place in among {
    free = @holders[place].find_where(holder => holder is none) else continue
    return Space { place_id: @choices.ids[place], number: free + 1 }
  }

  none
}

fn Allotment.put(edit self, car: Int, space: Space) {
  if @space_of(car) is some(left) { @set_holder(left, none) }
  @set_holder(space, car)
  @spaces[car] = space
}

fn Allotment.holder_of(self, space: Space) -> Int? {
  @holders[@choices.positions[space.place_id]][space.number - 1]
}

fn Allotment.set_holder(edit self, space: Space, holder: Int?) {
  @holders[@choices.positions[space.place_id]][space.number - 1] = holder
}
