// Where each section and lot goes on the map. The board only says how sections join, so the map is
// a diagram: the entrance is on the left, and each column is one join further from it.
import ../../share/streets { Streets }
import ../../share/travel

// A section sits halfway between the branches that leave it, so rows count in halves.
pub data Position { column: Int, half_row: Int }

pub fn positions(streets: Streets) -> Map<Text, Position> {
  var layout = Layout { columns: travel.drivable(streets, []) }
  if streets.sections.has(streets.entrance) { _ = layout.add(streets, streets.entrance) }

  // The lots that are beside no section go in rows of their own, under the streets.
  width = max(layout.positions.values().map(it => it.column + 1).max() else 0, 3)
  for i, id in lots_beside(streets, none) {
    layout.positions[id] = Position {
      column: i % width,
      half_row: 2 * (layout.dead_ends + i / width),
    }
  }

  layout.positions
}

type Layout { columns: Map<Text, Int>, positions: Map<Text, Position> = Map(), dead_ends: Int = 0 }

// Positions a section and the branches beyond it, and returns its half row. Each dead end gets a
// row of its own, so no two sections meet.
fn Layout.add(edit self, streets: Streets, id: Text) -> Int {
  column = @columns.get(id) else panic("every section leads to the entrance")

  // A branch that closes a loop goes last, where it's nearest to the loop's other side.
  var branches = List<Int>()
  for joined in joins_of(streets, id).sorted_by(other => @count_ways_in(streets, other)) {
    if @columns.get(joined) == column + 1 and not @positions.has(joined) {
      branches.push(@add(streets, joined))
    }
  }

  // A lot is drawn as one more dead end.
  for lot_id in lots_beside(streets, id) {
    @positions[lot_id] = Position { column: column + 1, half_row: 2 * @dead_ends }
    branches.push(2 * @dead_ends)
    @dead_ends += 1
  }

  if branches.is_empty() {
    branches.push(2 * @dead_ends)
    @dead_ends += 1
  }

  half_row = (branches[0] + branches[branches.size - 1]) / 2
  @positions[id] = Position { column, half_row }
  half_row
}

fn Layout.count_ways_in(self, streets: Streets, id: Text) -> Int {
  column = @columns.get(id) else 0
  joins_of(streets, id).count(other => @columns.get(other) == column - 1)
}

fn joins_of(streets: Streets, id: Str) -> List<Text> { streets.sections.get(id)?.joins else [] }

fn lots_beside(streets: Streets, section_id: Text?) -> List<Text> {
  streets.lot_ids_by_name()
    .filter(id => streets.lots.get(id) is some(lot) and lot.beside == section_id)
}
