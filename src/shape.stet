// Numbers the samples and cells of a grid, row by row. On an axis that has a period, the first
// sample comes again after the last, so there's one more cell.

pub data Shape { width: Size, height: Size, x_period: F64?, y_period: F64? }

// These two count cells, while the width and the height count samples.
pub fn Shape.columns(self) -> Int { @width - 1 + Int(@x_period is not none) }
pub fn Shape.rows(self) -> Int { @height - 1 + Int(@y_period is not none) }

pub spec fn Shape.is_usable(self) -> Bool {
  @width >= 2 and @height >= 2 and @width * @height <= Int.max_value()
}

// The position of the sample at a crossing of the grid, which may be on a seam.
pub spec fn Shape.sample_at(self, column: Int, row: Int) -> Int {
  (if row == @height { 0 } else { row }) * @width + if column == @width { 0 } else { column }
}

pub spec fn Shape.is_corner(self, column: Int, row: Int, at: Int) -> Bool {
  at == @sample_at(column, row)
    or at == @sample_at(column + 1, row)
    or at == @sample_at(column, row + 1)
    or at == @sample_at(column + 1, row + 1)
}

// Two samples are neighbors, diagonals included, or are the same.
pub spec fn Shape.is_beside(self, a: Int, b: Int) -> Bool {
  @width > 0
    and are_adjacent(a % @width, b % @width, @width, @x_period)
    and are_adjacent(a / @width, b / @width, @height, @y_period)
}

spec fn are_adjacent(a: Int, b: Int, count: Int, period: F64?) -> Bool {
  -1 <= a - b <= 1 or (period is not none and (a - b == count - 1 or b - a == count - 1))
}

// Returns the positions of a cell's samples: south-west, south-east, north-west and north-east.
pub fn Shape.corners(self, column: Int, row: Int) -> [Int; 4] {
  proved require @is_usable() and 0 <= column < @columns() and 0 <= row < @rows()
  claim result[0] == @sample_at(column, row) and result[1] == @sample_at(column + 1, row)
  claim result[2] == @sample_at(column, row + 1) and result[3] == @sample_at(column + 1, row + 1)

  east = if column + 1 == @width { 0 } else { column + 1 }
  north = if row + 1 == @height { 0 } else { row + 1 }
  [row * @width + column, row * @width + east, north * @width + column, north * @width + east]
}

// Returns the positions of a sample and its neighbors. At an edge, some are repeated.
pub fn Shape.around(self, at: Int) -> [Int; 9] {
  proved require @is_usable() and 0 <= at < @width * @height
  claim every near in result { 0 <= near < @width * @height and @is_beside(at, near) }
  claim every near in 0..@width * @height {
    if @is_beside(at, near) { result.has(near) }
  }

  (column, row) = (at % @width, at / @width)
  (west, east) = either_side(column, @width, @x_period)
  (south, north) = either_side(row, @height, @y_period)
  (below, level, above) = (south * @width, row * @width, north * @width)
  [
    below + west,
    below + column,
    below + east,
    level + west,
    level + column,
    level + east,
    above + west,
    above + column,
    above + east,
  ]
}

fn either_side(at: Int, count: Size, period: F64?) -> (Int, Int) {
  require 0 <= at < count

  before = if at > 0 { at - 1 } else if period is not none { count - 1 } else { at }
  after = if at < count - 1 { at + 1 } else if period is not none { 0 } else { at }
  (before, after)
}
