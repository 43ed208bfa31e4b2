// The shape of the parking lot. Row 0 is at the top of the slope, and the river is below the last
// row.

pub const width = 9
pub const height = 12

// The return bay is on the bank, below the last row, and opens uphill. There's only one, so that
// both attendants need the same lane and can get behind each other.
pub const bay_column = 4

pub table Direction | east_step: Int | south_step: Int {
  north             | 0              | -1
  east              | 1              | 0
  south             | 0              | 1
  west              | -1             | 0
}

pub table opposite(direction: Direction) -> Direction {
  :north => :south
  :east  => :west
  :south => :north
  :west  => :east
}

// A square, which may be outside the lot.
pub data Spot { column: Int, row: Int }

// Whether this square is so many away from the start, in that direction.
pub spec fn Spot.is_from(self, start: Spot, direction: Direction, squares: Int) -> Bool {
  match direction {
    :north => @column == start.column and @row == start.row - squares
    :east => @column == start.column + squares and @row == start.row
    :south => @column == start.column and @row == start.row + squares
    :west => @column == start.column - squares and @row == start.row
  }
}

pub fn Spot.toward(self, direction: Direction, squares: Int = 1) -> Spot {
  claim result.is_from(self, direction, squares)

  Spot {
    column: @column + direction.east_step * squares,
    row: @row + direction.south_step * squares,
  }
}

pub fn Spot.is_in_lot(self) -> Bool {
  claim result == (0 <= @column <= 8 and 0 <= @row <= 11)

  0 <= @column < width and 0 <= @row < height
}

// A rectangle of squares, including its edges.
pub data Area { left: Int, top: Int, right: Int, bottom: Int }

// A rectangle as claims describe one. It shares no code or constant with Area, so that one slip
// can't change both, and its numbers can't overflow.
pub spec data Patch { left: Int, top: Int, right: Int, bottom: Int }

pub spec fn Patch.is_paved(self) -> Bool {
  0 <= @left and @right <= 8 and 0 <= @top and @bottom <= 11
}

pub spec fn Patch.meets(self, other: Patch) -> Bool {
  not (@right < other.left or other.right < @left or @bottom < other.top or other.bottom < @top)
}

pub spec fn Patch.shifted(self, direction: Direction) -> Patch {
  match direction {
    :north => Patch { ..self, top: @top - 1, bottom: @bottom - 1 }
    :east => Patch { ..self, left: @left + 1, right: @right + 1 }
    :south => Patch { ..self, top: @top + 1, bottom: @bottom + 1 }
    :west => Patch { ..self, left: @left - 1, right: @right - 1 }
  }
}

// Moves one edge outward.
pub spec fn Patch.stretched(self, direction: Direction, squares: Int) -> Patch {
  match direction {
    :north => Patch { ..self, top: @top - squares }
    :east => Patch { ..self, right: @right + squares }
    :south => Patch { ..self, bottom: @bottom + squares }
    :west => Patch { ..self, left: @left - squares }
  }
}

pub spec fn Spot.patch(self) -> Patch {
  Patch { left: @column, top: @row, right: @column, bottom: @row }
}

pub spec fn Area.patch(self) -> Patch {
  Patch { left: @left, top: @top, right: @right, bottom: @bottom }
}

pub fn Area.between(corner: Spot, other: Spot) -> Area {
  Area {
    left: min(corner.column, other.column),
    top: min(corner.row, other.row),
    right: max(corner.column, other.column),
    bottom: max(corner.row, other.row),
  }
}

pub fn Area.overlaps(self, other: Area) -> Bool {
  claim result == @patch().meets(other.patch())

  @left <= other.right and other.left <= @right and @top <= other.bottom and other.top <= @bottom
}

pub fn Area.is_in_lot(self) -> Bool {
  claim result == @patch().is_paved()

  0 <= @left and @right < width and 0 <= @top and @bottom < height
}
