// However crooked the atlas draws them, the districts lie on a grid. So each has one neighbor at
// each point of the compass, and "the next district east" always means one place.
import json { Json }

pub table Bearing | across: Int | down: Int {
  north           | 0           | -1
  east            | 1           | 0
  south           | 0           | 1
  west            | -1          | 0
}

pub Bearing is Json

pub fn Bearing.opposite(self) -> Bearing {
  claim result.across == -@across and result.down == -@down

  match self {
    :north => :south
    :east => :west
    :south => :north
    :west => :east
  }
}

// A square of the grid, counted from the northwest corner.
pub data Cell { column: Int, row: Int }
pub Cell is Json

// How many districts away something is. The traveler never knows her Cell, but by counting borders
// she always knows her Offset from where she woke.
pub data Offset { east: Int = 0, south: Int = 0 }
pub Offset is Json

pub fn Cell.new(column: Int, row: Int) -> Cell { Cell { column, row } }

pub fn Cell.plus(self, offset: Offset) -> Cell {
  claim result.column - @column == offset.east and result.row - @row == offset.south

  Cell(@column + offset.east, @row + offset.south)
}

// A saved tick may have any offset, even one that leads off the end of the numbers.
pub fn Cell.checked_plus(self, offset: Offset) -> Cell? {
  Cell(try @column.checked_add(offset.east), try @row.checked_add(offset.south))
}

pub fn Cell.next(self, bearing: Bearing) -> Cell {
  // North is at the top of the map.
  claim match bearing {
    :north => result.column == @column and result.row == @row - 1
    :east => result.column == @column + 1 and result.row == @row
    :south => result.column == @column and result.row == @row + 1
    :west => result.column == @column - 1 and result.row == @row
  }

  @plus(Offset {}.next(bearing))
}

pub fn Cell.distance_to(self, other: Cell) -> Int {
  (@column - other.column).abs() + (@row - other.row).abs()
}

pub fn Cell.is_beside(self, other: Cell) -> Bool {
  claim result == any bearing: Bearing { @next(bearing) == other }

  @distance_to(other) == 1
}

pub fn Offset.next(self, bearing: Bearing) -> Offset {
  Offset { east: @east + bearing.across, south: @south + bearing.down }
}

pub fn Offset.distance(self) -> Int { @east.abs() + @south.abs() }

// Counting borders keeps track of the district that she's really in.
pub proof fn reckons_truly(home: Cell, offset: Offset, bearing: Bearing) {
  claim home.plus(Offset {}) == home
  claim home.plus(offset.next(bearing)) == home.plus(offset).next(bearing)
}

expect Cell(3, 3).next(:north) == Cell(3, 2) and Cell(3, 3).next(:east) == Cell(4, 3)
expect not Cell(3, 3).is_beside(Cell(4, 4)) and not Cell(3, 3).is_beside(Cell(3, 3))

test "the opposite bearing leads back" (bearing: Bearing) {
  there = Cell(3, 3).next(bearing)
  expect there.is_beside(Cell(3, 3))
  expect there.next(bearing.opposite()) == Cell(3, 3)
}
