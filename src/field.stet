// A grid of arrows and its mask, and the geometry of its cells. It's checked once, as it's made, so
// that the rest of the package can rely on it.

part seams

import vectors { vec2 }
import ./patch { Patch, Vec }
import ./refusals { FieldError, Given, is_blocked, is_needed }
import ./rules
import ./samples { Mask, are_sides_of, is_read_as, rises }
import ./shape { Shape }

// The rectangle from xs[column] to xs[column + 1], and from ys[row] to ys[row + 1].
pub data Cell { column: Int, row: Int }

internal fn Cell.with_neighbors(self) -> List<Cell> {
  require 0 <= @column < Int.max_value(), 0 <= @row < Int.max_value()

  List.filled_by(9, at => Cell { column: @column - 1 + at % 3, row: @row - 1 + at / 3 })
}

// The coordinates are those of the cells' sides. On an axis that has a period they end with the
// seam, which is the first coordinate plus the period, and is the same place as the first.
pub type Field {
  pub readonly xs: List<F64>,
  pub readonly ys: List<F64>,
  pub readonly x_period: F64?,
  pub readonly y_period: F64?,

  // These count the samples along each axis. A seam has none of its own.
  width: Size,
  height: Size,
  arrows: List<Vec>,
  masked: List<Bool>,
  has_masked_cells: Bool,
}
  where width >= 2 and height >= 2,
    xs.size == width + Int(x_period is not none) and ys.size == height + Int(y_period is not none),
    arrows.size == width * height and masked.size == (xs.size - 1) * (ys.size - 1)
  claim rises(@xs) and rises(@ys)
  claim (@xs[@xs.size - 1] - @xs[0]).is_finite() and (@ys[@ys.size - 1] - @ys[0]).is_finite()
  claim every arrow in @arrows { arrow.is_finite() }
  claim @has_masked_cells == @masked.has(true)

// Makes a field from the flow at each crossing of xs and ys, which both have to rise. The arrow at
// (xs[i], ys[j]) is arrows[j * xs.size + i]. One that only masked cells touch is never read, so it
// may be NaN or a fill value.
//
// An axis that has a period wraps around. Its first samples come again at the first coordinate plus
// the period, so it has one more cell, which is numbered last.
pub fn Field.new(
  xs: [F64],
  ys: [F64],
  arrows: [Vec],
  mask: Mask = :clear,
  x_period: F64? = none,
  y_period: F64? = none,
) -> Field fails FieldError {
  claim never panics

  // The field has the caller's grid, and its open cells are just those that the mask leaves.
  spec given = Given { xs, ys, arrows, mask, x_period, y_period }
  spec grid = Shape { width: xs.size, height: ys.size, x_period, y_period }

  claim if succeeds {
    are_sides_of(result.xs, xs, x_period)
      and are_sides_of(result.ys, ys, y_period)
      and identical((result.x_period, result.y_period), (x_period, y_period))
  }

  claim if succeeds {
    every cell: Cell {
      if result.has_cell(cell) { result.is_open(cell) == not is_blocked(mask, grid, cell) }
    }
  }

  // It keeps each arrow that an open cell needs, apart from rounding error.
  claim if succeeds {
    every at in 0..arrows.size {
      if is_needed(mask, grid, at) { is_read_as(arrows, grid, at, result.arrows[at]) }
    }
  }

  // A grid is refused only for a reason that's true, and is accepted only if there's none.
  claim if fails FieldError(reason) { reason.is_true_of(given, grid) }
  claim if succeeds {
    every reason: FieldError { not reason.is_true_of(given, grid) }
  }

  // Reasons about coordinates come first, and then those about periods. A fill value is only the
  // reason if there's no other kind, and it's the first in the list.
  claim if fails FieldError(reason) {
    every other: FieldError {
      if other.is_true_of(given, grid) { reason.rank() <= other.rank() }
    }
  }

  samples.check_axis(:x, xs)
  samples.check_axis(:y, ys)
  x_sides = samples.with_seam(:x, xs, x_period)
  y_sides = samples.with_seam(:y, ys, y_period)
  needed = xs.size.checked_mul(ys.size) else fail :wrong_arrow_count(Int.max_value())
  if arrows.size != needed { fail :wrong_arrow_count(needed) }

  shape = Shape { width: xs.size, height: ys.size, x_period, y_period }

  masked = samples.masked_cells(mask, shape)
  used = samples.used_arrows(arrows, masked, shape)
  prove every at in 0..arrows.size {
    if is_needed(mask, shape, at) { identical(used[at], arrows[at]) }
  }

  prove every at in 0..arrows.size {
    every reading: Vec {
      if identical(used[at], arrows[at]) and is_read_as(used, shape, at, reading) {
        is_read_as(arrows, shape, at, reading)
      }
    }
  }

  if samples.first_fill_value(used, shape) is some(at) { fail :fill_value(at) }

  cleaned = samples.without_rounding_error(used, shape)
  Field {
    xs: x_sides,
    ys: y_sides,
    x_period,
    y_period,
    width: xs.size,
    height: ys.size,
    arrows: cleaned,
    masked,
    has_masked_cells: masked.has(true),
  }
}

pub fn Field.has_cell(self, cell: Cell) -> Bool {
  0 <= cell.column < @xs.size - 1 and 0 <= cell.row < @ys.size - 1
}

// Says whether the cell is in the grid and isn't masked.
pub fn Field.is_open(self, cell: Cell) -> Bool {
  @has_cell(cell) and not @masked[cell.row * (@xs.size - 1) + cell.column]
}

internal fn Field.is_all_open(self) -> Bool {
  claim if result {
    every cell: Cell { @is_open(cell) == @has_cell(cell) }
  }

  not @has_masked_cells
}

// Returns the flow at a point, or none if the point isn't in an open cell or on its border. Along
// an axis that has a period, the flow repeats.
pub fn Field.velocity_at(self, point: Vec) -> Vec? {
  claim never panics

  within = @wrapped(point)
  cell = try @open_cells_at(within).first()
  @patch(cell).at(@place_in(cell, @on_side_of(cell, within)))
}

// Returns the open cells that touch a point: up to two on a side, and up to four at a corner. They
// go from south-west to north-east, even across a seam, so the order doesn't depend on where it is.
internal fn Field.open_cells_at(self, point: Vec) -> List<Cell> {
  claim every cell in result { @has_cell(cell) }  // This one is short enough to remove guards.
  claim every cell in result { @is_open(cell) and @touches(cell, point) }
  claim every cell: Cell {
    if @is_open(cell) and @touches(cell, point) { result.has(cell) }
  }

  column = @xs.partition_point(x => x < point.x)
  row = @ys.partition_point(y => y < point.y)
  Cell { column: west, row: south } = @wrapped_cell(Cell { column: column - 1, row: row - 1 })
  Cell { column: east, row: north } = @wrapped_cell(Cell { column, row })
  prove every cell: Cell {
    if @touches(cell, point) { cell.column == west or cell.column == east }
  }

  prove every cell: Cell {
    if @touches(cell, point) { cell.row == south or cell.row == north }
  }

  around = [
    Cell { column: west, row: south },
    Cell { column: east, row: south },
    Cell { column: west, row: north },
    Cell { column: east, row: north },
  ]

  around.filter(cell => @is_open(cell) and @touches(cell, point))
}

// Says whether a point is in the cell or on its border, even if it's given on a seam's other side.
internal fn Field.touches(self, cell: Cell, point: Vec) -> Bool {
  @holds(cell, @on_side_of(cell, point))
}

// Says whether a point is in the cell or on its border.
internal fn Field.holds(self, cell: Cell, point: Vec) -> Bool {
  @has_cell(cell)
    and @xs[cell.column] <= point.x <= @xs[cell.column + 1]
    and @ys[cell.row] <= point.y <= @ys[cell.row + 1]
}

internal fn Field.origin(self) -> Vec { vec2(@xs[0], @ys[0]) }

// Returns the width and height of the whole grid, which take in any period.
pub fn Field.extent(self) -> Vec {
  claim identical(result, vec2(@xs[@xs.size - 1] - @xs[0], @ys[@ys.size - 1] - @ys[0]))
  claim result.is_finite() and result.x > 0.0 and result.y > 0.0

  vec2(@xs[@xs.size - 1], @ys[@ys.size - 1]) - @origin()
}

internal fn Field.cell_size(self, cell: Cell) -> Vec {
  require @has_cell(cell)

  vec2(@xs[cell.column + 1] - @xs[cell.column], @ys[cell.row + 1] - @ys[cell.row])
}

// Returns the least width and the least height among a cell and its neighbors.
internal fn Field.finest_size_around(self, cell: Cell) -> Vec {
  require @has_cell(cell)

  var finest = @cell_size(cell)
  for beside in cell.with_neighbors() {
    other = @wrapped_cell(beside)
    if @has_cell(other) { finest = finest.min(@cell_size(other)) }
  }

  finest
}

// Returns the point of a cell that's nearest to the given one.
internal fn Field.nearest_in(self, cell: Cell, point: Vec) -> Vec {
  require @has_cell(cell)

  vec2(
    point.x.clamp(@xs[cell.column], @xs[cell.column + 1]),
    point.y.clamp(@ys[cell.row], @ys[cell.row + 1]),
  )
}

// Returns a point as shares of the cell's width and height.
internal fn Field.place_in(self, cell: Cell, point: Vec) -> Vec {
  require @has_cell(cell)

  (point - vec2(@xs[cell.column], @ys[cell.row])) / @cell_size(cell)
}

// The reverse of place_in. A share of 0 or 1 gives exactly the side, and rounding can't carry the
// point out of the cell.
internal fn Field.point_in(self, cell: Cell, place: Vec) -> Vec {
  require @has_cell(cell)
  claim @holds(cell, result)

  vec2(
    between(@xs[cell.column], @xs[cell.column + 1], place.x),
    between(@ys[cell.row], @ys[cell.row + 1], place.y),
  )
}

fn between(low: F64, high: F64, share: F64) -> F64 {
  coordinate = low + (high - low) * share
  if share >= 1.0 or coordinate > high { high } else if coordinate > low { coordinate } else { low }
}

fn Field.shape(self) -> Shape {
  Shape { width: @width, height: @height, x_period: @x_period, y_period: @y_period }
}

// The arrow at a crossing of the grid, as the field reads it.
internal spec fn Field.sample(self, column: Int, row: Int) -> Vec {
  @arrows.get(@shape().sample_at(column, row)) else vec2(0.0, 0.0)
}

internal fn Field.patch(self, cell: Cell) -> Patch {
  require @has_cell(cell)
  claim result.is_finite()

  [a, b, c, d] = @shape().corners(cell.column, cell.row)
  Patch {
    south_west: @arrows[a],
    south_east: @arrows[b],
    north_west: @arrows[c],
    north_east: @arrows[d],
  }
}
