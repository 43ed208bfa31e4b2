// The shape of the parking lot. Row 0 is at the top of the slope, and the river is below the last
// row.

pub const width = 9
pub const height = 12

// The return bay is on the bank, below the last row, and opens uphill. There's only one, so that
// both attendants need the same lane and can get behind each other.
pub const bay_column = 4

pub table Direction | east_step: Int | south_step: Int {
  north             | 0              | -1
  east              | 1              | 0
  south             | 0              | 1
  west              | -1             | 0
}

pub table opposite(direction: Direction) -> Direction {
  :north => :south
  :east  => :west
  :south => :north
  :west  => :east
}

// A square, which may be outside the lot.
pub data Spot { column: Int, row: Int }

pub fn Spot.toward(self, direction: Direction, squares: Int = 1) -> Spot {
  Spot {
    column: @column + direction.east_step * squares,
    row: @row + direction.south_step * squares,
  }
}

pub fn Spot.is_in_lot(self) -> Bool { 0 <= @column < width and 0 <= @row < height }

// A rectangle of squares, including its edges.
pub data Area { left: Int, top: Int, right: Int, bottom: Int }

pub fn Area.between(corner: Spot, other: Spot) -> Area {
  Area {
    left: min(corner.column, other.column),
    top: min(corner.row, other.row),
    right: max(corner.column, other.column),
    bottom: max(corner.row, other.row),
  }
}

spec fn Area.has(self, spot: Spot) -> Bool {
  @left <= spot.column <= @right and @top <= spot.row <= @bottom
}

pub fn Area.overlaps(self, other: Area) -> Bool {
  claim every spot: Spot {
    if @has(spot) and other.has(spot) { result }
  }

  @left <= other.right and other.left <= @right and @top <= other.bottom and other.top <= @bottom
}

pub fn Area.is_in_lot(self) -> Bool {
  claim every spot: Spot {
    if result and @has(spot) { spot.is_in_lot() }
  }

  0 <= @left and @right < width and 0 <= @top and @bottom < height
}
