// The hexagonal grid. Its rows run from west to east, and each is set half a cell to the east of
// the one above it.

pub data Cell { column: Int, row: Int }

// These go clockwise.
pub table Direction | columns: Int | rows: Int | title: Str {
  east              | 1            | 0         | "east"
  southeast         | 0            | 1         | "south-east"
  southwest         | -1           | 1         | "south-west"
  west              | -1           | 0         | "west"
  northwest         | 0            | -1        | "north-west"
  northeast         | 1            | -1        | "north-east"
}

// Turns clockwise by sixths of a circle, or the other way if `sixths` is negative.
pub fn Direction.turned(self, sixths: i8) -> Direction {
  Direction.all[(Int(self) + sixths).floor_mod(6)]
}

pub fn Direction.opposite(self) -> Direction { @turned(3) }

pub fn Cell.step(self, direction: Direction) -> Cell {
  Cell { column: @column + direction.columns, row: @row + direction.rows }
}

pub fn Cell.plus(self, offset: Cell) -> Cell {
  Cell { column: @column + offset.column, row: @row + offset.row }
}

pub fn Cell.touches(self, other: Cell) -> Bool {
  claim result == are_neighbors(self, other)

  Direction.all.any(direction => @step(direction) == other)
}

// Two cells are neighbors if they're one step apart, measured along the grid's three axes.
pub spec fn are_neighbors(a: Cell, b: Cell) -> Bool {
  columns = a.column - b.column
  rows = a.row - b.row
  a != b and -1 <= columns <= 1 and -1 <= rows <= 1 and -1 <= columns + rows <= 1
}

test "turning goes round the six neighbors in order" {
  center = Cell { column: 0, row: 0 }
  direction = each(Direction.all)
  expect center.step(direction).touches(center.step(direction.turned(1)))
  expect not center.step(direction).touches(center.step(direction.turned(2)))
  expect center.step(direction).step(direction.opposite()) == center
  expect direction.turned(1).turned(-1) == direction
}
