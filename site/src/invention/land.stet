// An island, with mountain ranges and rivers that run along the borders between its districts.
import random { Rng }
import ../rules/grid { Bearing, Cell }
import ../rules/records { Border }

pub const columns = 9
pub const rows = 7
const district_count = 44
const range_count = 3
const longest_range = 4  // In borders.
const river_count = 3
const longest_river = 6
const tries = 60

// Where four cells meet. It has the numbers of the cell to its southeast.
type Corner = Cell

// `barriers` has each pair of cells in both orders.
pub data Land { cells: List<Cell>, barriers: Map<(Cell, Cell), Border> = Map() }

pub fn Land.border(self, cell: Cell, side: Bearing) -> Border {
  if not @cells.has(cell.next(side)) { return :shore }
  @barriers.get((cell, cell.next(side))) else :open
}

pub fn Land.divide(edit self, a: Cell, b: Cell, border: Border) {
  @barriers[(a, b)] = border
  @barriers[(b, a)] = border
}

pub fn raise_land(edit rng: Rng) -> Land {
  var land = Land { cells: grow_island(edit rng) }, taken = List<Corner>()
  for _ in 0..range_count {
    lines = List.filled_by(tries, _ => wander(land, taken, longest_range, edit rng))
    lay_longest(edit land, edit taken, lines, :mountains)
  }

  for _ in 0..river_count {
    lines = List.filled_by(tries, _ => wander(land, taken, longest_river, edit rng))
    to_the_sea = lines.filter(line => not is_inland(land, line[line.size - 1]))
    lay_longest(edit land, edit taken, to_the_sea, :river)
  }

  land
}

// The island grows from the middle by adding the highest cell on its shore, so it's in one piece.
fn grow_island(edit rng: Rng) -> List<Cell> {
  middle = Cell(columns / 2, rows / 2)
  heights = List.filled_by(columns * rows, i => {
    cell = Cell(i % columns, i / columns)
    across = F64(cell.column - middle.column) / F64(columns)
    down = F64(cell.row - middle.row) / F64(rows)
    (cell, 0.4 * rng.float() - across.hypot(down))
  })

  var cells: List<Cell> = [middle]
  while cells.size < district_count {
    shore =
      heights.filter(((cell, _)) => not cells.has(cell) and cells.any(it => it.is_beside(cell)))
    (highest, _) = shore.max_by(((_, height)) => height) else panic("the grid is too small")
    cells.push(highest)
  }

  cells.sorted_by(cell => (cell.row, cell.column))
}

// The two cells whose border runs from a corner in this direction.
fn cells_beside(corner: Corner, bearing: Bearing) -> (Cell, Cell) {
  match bearing {
    :east => (corner.next(:north), corner)
    :south => (corner.next(:west), corner)
    :west | :north => cells_beside(corner.next(bearing), bearing.opposite())
  }
}

fn is_inland(land: Land, corner: Corner) -> Bool {
  west = corner.next(:west)
  [corner, west, corner.next(:north), west.next(:north)].all(cell => land.cells.has(cell))
}

// A line of corners that mostly keeps one heading. It ends at the coast, or short of a taken
// corner.
fn wander(land: Land, taken: [Corner], longest: Int, edit rng: Rng) -> List<Corner> {
  turn = rng.below(4)
  (heading, drift) = (Bearing.all[turn], Bearing.all[(turn + 1 + 2 * rng.below(2)) % 4])

  var here = land.cells[rng.below(land.cells.size)]
  var line: List<Corner> = [here]
  while line.size <= longest and is_inland(land, here) {
    here = here.next(if rng.chance(0.35) { drift } else { heading })
    if taken.has(here) { break }
    line.push(here)
  }

  line
}

fn lay_longest(edit land: Land, edit taken: List<Corner>, lines: [List<Corner>], border: Border) {
  line = lines.max_by(it => it.size) else return
  taken.extend(line)
  for i in 1..line.size {
    bearing =
      Bearing.all.first_where(it => line[i - 1].next(it) == line[i]) else panic("a line has a gap")
    (a, b) = cells_beside(line[i - 1], bearing)
    land.divide(a, b, border)
  }
}
