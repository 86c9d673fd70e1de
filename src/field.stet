// A grid of arrows and its mask, checked once so that the rest of the package can rely on them.

import vectors { vec2 }
import ./patch { Patch, Vec, rounding }

// No smaller arrow is taken for a fill value, so a real flow may fade at any rate.
const least_fill_value = 1e9

// The rectangle from xs[column] to xs[column + 1], and from ys[row] to ys[row + 1].
pub data Cell { column: Int, row: Int }

internal fn Cell.with_neighbors(self) -> List<Cell> {
  require 0 <= @column < Int.max_value(), 0 <= @row < Int.max_value()

  List.filled_by(9, at => Cell { column: @column - 1 + at % 3, row: @row - 1 + at / 3 })
}

// Where the obstacles are. A list goes row by row, and true means blocked. It has an item for each
// cell, or one for each sample, which then blocks every cell that the sample is a corner of.
pub type Mask = clear | cells(List<Bool>) | samples(List<Bool>)

pub type Axis = x | y

pub type FieldError =
  | too_few_samples(Axis)
  | bad_coordinate(Axis, Int)
  | wrong_arrow_count(Int)
  | wrong_mask_size(Int)
  | arrow_not_finite(Int)
  | fill_value(Int)

FieldError is Shown {
  fn text(self) -> Text {
    match self {
      :too_few_samples(axis) => "the grid needs at least two {axis.name} coordinates"
      :bad_coordinate(axis, at) =>
        "{axis.name} coordinate {at} isn't a finite distance above those before it"
      :wrong_arrow_count(needed) => "the grid needs {needed} arrows, one for each sample"
      :wrong_mask_size(needed) => "the mask needs {needed} items"
      :arrow_not_finite(at) => "arrow {at} isn't finite, and is a corner of an unmasked cell"
      :fill_value(at) => "arrow {at} looks like a fill value, and should be masked"
    }
  }
}

pub type Field {
  pub readonly xs: List<F64>,
  pub readonly ys: List<F64>,
  arrows: List<Vec>,
  masked: List<Bool>,
}
  where xs.size >= 2 and ys.size >= 2,
    arrows.size == xs.size * ys.size and masked.size == (xs.size - 1) * (ys.size - 1)
  claim rises(@xs) and rises(@ys)
  claim (@xs[@xs.size - 1] - @xs[0]).is_finite() and (@ys[@ys.size - 1] - @ys[0]).is_finite()
  claim every arrow in @arrows { arrow.is_finite() }

spec fn rises(axis: [F64]) -> Bool {
  every later in 0..axis.size {
    every at in 0..later { axis[at] < axis[later] }
  }
}

// What a mask says about a cell, in a grid that's this many samples wide.
spec fn is_blocked(mask: Mask, width: Int, cell: Cell) -> Bool {
  match mask {
    :clear => false
    :cells(blocked) => blocked.get(cell.row * (width - 1) + cell.column) == true
    :samples(blocked) => blocked.get(cell.row * width + cell.column) == true
      or blocked.get(cell.row * width + cell.column + 1) == true
      or blocked.get((cell.row + 1) * width + cell.column) == true
      or blocked.get((cell.row + 1) * width + cell.column + 1) == true
  }
}

spec fn is_bad_coordinate(axis: [F64], at: Int) -> Bool {
  0 <= at < axis.size
    and ((at > 0 and not (axis[at - 1] < axis[at])) or not (axis[at] - axis[0]).is_finite())
}

spec fn is_good_axis(axis: [F64]) -> Bool {
  axis.size >= 2 and every at in 0..axis.size { not is_bad_coordinate(axis, at) }
}

spec fn fits(mask: Mask, width: Int, height: Int, size: Int) -> Bool {
  match mask {
    :clear => true
    :cells(_) => size == (width - 1) * (height - 1)
    :samples(_) => size == width * height
  }
}

spec fn has_right_size(mask: Mask, width: Int, height: Int) -> Bool {
  match mask {
    :clear => true
    :cells(blocked) | :samples(blocked) => fits(mask, width, height, blocked.size)
  }
}

// The arrow at this position is a corner of a cell that the mask leaves open.
spec fn is_needed(mask: Mask, width: Int, height: Int, at: Int) -> Bool {
  any row in 0..height - 1 {
    any column in 0..width - 1 {
      not is_blocked(mask, width, Cell { column, row }) and is_corner(width, column, row, at)
    }
  }
}

spec fn is_corner(width: Int, column: Int, row: Int, at: Int) -> Bool {
  at - (row * width + column) is 0 | 1 or at - ((row + 1) * width + column) is 0 | 1
}

// Each component of an arrow is read as it is, or as zero if it's tiny beside a neighbor's.
spec fn is_read_as(arrows: [Vec], width: Int, at: Int, reading: Vec) -> Bool {
  arrow = arrows.get(at) else return false
  (identical(reading.x, arrow.x)
      or (reading.x == 0.0 and any near, other in arrows {
        is_beside(width, at, near) and arrow.x.abs() <= 1e-10 * other.x.abs()
      }))
    and (identical(reading.y, arrow.y)
      or (reading.y == 0.0 and any near, other in arrows {
        is_beside(width, at, near) and arrow.y.abs() <= 1e-10 * other.y.abs()
      }))
}

spec fn is_beside(width: Int, a: Int, b: Int) -> Bool {
  width > 0 and -1 <= a % width - b % width <= 1 and -1 <= a / width - b / width <= 1
}

// A huge arrow has one beside it that moves, but would pass for its rounding error. Open cells need
// them both.
spec fn is_fill_value(arrows: [Vec], mask: Mask, width: Int, height: Int, at: Int) -> Bool {
  0 <= at < arrows.size and is_needed(mask, width, height, at) and any near, other in arrows {
    is_beside(width, at, near)
      and is_needed(mask, width, height, near)
      and dwarfs(arrows[at], other)
  }
}

spec fn dwarfs(large: Vec, small: Vec) -> Bool {
  size_of(large) >= 1e9 and 0.0 < size_of(small) <= 1e-10 * size_of(large)
}

spec fn size_of(arrow: Vec) -> F64 { max(arrow.x.abs(), arrow.y.abs()) }

spec fn FieldError.is_true_of(self, xs: [F64], ys: [F64], arrows: [Vec], mask: Mask) -> Bool {
  match self {
    :too_few_samples(axis) => (if axis is :x { xs.size } else { ys.size }) < 2
    :bad_coordinate(axis, at) => is_bad_coordinate(if axis is :x { xs } else { ys }, at)
    :wrong_arrow_count(needed) =>
      arrows.size != xs.size * ys.size and needed == min(xs.size * ys.size, Int.max_value())
    :wrong_mask_size(needed) =>
      not has_right_size(mask, xs.size, ys.size) and fits(mask, xs.size, ys.size, needed)
    :arrow_not_finite(at) =>
      0 <= at < arrows.size and not arrows[at].is_finite() and is_needed(mask, xs.size, ys.size, at)
    :fill_value(at) => is_fill_value(arrows, mask, xs.size, ys.size, at)
  }
}

// Makes a field from the flow at each crossing of xs and ys, which both have to rise. The arrow at
// (xs[i], ys[j]) is arrows[j * xs.size + i]. One that only masked cells touch is never read, so it
// may be NaN or a fill value.
pub fn Field.new(xs: [F64], ys: [F64], arrows: [Vec], mask: Mask = :clear) -> Field
    fails FieldError {
  claim never panics

  // The field has the caller's grid, and its open cells are just those that the mask leaves.
  claim if succeeds { identical(result.xs, xs) and identical(result.ys, ys) }
  claim if succeeds {
    every cell: Cell {
      if result.has_cell(cell) { result.is_open(cell) == not is_blocked(mask, xs.size, cell) }
    }
  }

  // It keeps each arrow that an open cell needs, apart from rounding error.
  claim if succeeds {
    every at in 0..arrows.size {
      if is_needed(mask, xs.size, ys.size, at) {
        is_read_as(arrows, xs.size, at, result.arrows[at])
      }
    }
  }

  // A grid is refused only for a reason that's true, and is accepted only if there's none.
  claim if fails FieldError(reason) { reason.is_true_of(xs, ys, arrows, mask) }
  claim if succeeds {
    every reason: FieldError { not reason.is_true_of(xs, ys, arrows, mask) }
  }

  // A fill value is only the reason if there's no other kind, and it's the first in the list.
  claim if fails FieldError(:fill_value(at)) {
    every reason: FieldError {
      if reason.is_true_of(xs, ys, arrows, mask) { reason is :fill_value(other) and at <= other }
    }
  }

  check_axis(:x, xs)
  check_axis(:y, ys)
  needed = xs.size.checked_mul(ys.size) else fail :wrong_arrow_count(Int.max_value())
  if arrows.size != needed { fail :wrong_arrow_count(needed) }

  masked = masked_cells(mask, xs.size, ys.size)
  used = used_arrows(arrows, masked, xs.size, ys.size)
  prove every at in 0..arrows.size {
    if is_needed(mask, xs.size, ys.size, at) { identical(used[at], arrows[at]) }
  }

  prove every at in 0..arrows.size {
    every reading: Vec {
      if identical(used[at], arrows[at]) and is_read_as(used, xs.size, at, reading) {
        is_read_as(arrows, xs.size, at, reading)
      }
    }
  }

  if first_fill_value(used, xs.size, ys.size) is some(at) { fail :fill_value(at) }

  Field { xs, ys, arrows: without_rounding_error(used, xs.size, ys.size), masked }
}

fn check_axis(axis: Axis, coordinates: [F64]) fails FieldError {
  claim succeeds == is_good_axis(coordinates)
  claim if succeeds { coordinates.size >= 2 and rises(coordinates) }
  claim if fails FieldError(reason) {
    (reason == :too_few_samples(axis) and coordinates.size < 2)
      or (reason is :bad_coordinate(named, at)
        and named == axis
        and is_bad_coordinate(coordinates, at))
  }

  if coordinates.size < 2 { fail :too_few_samples(axis) }
  for at, coordinate in coordinates {
    is_rising = at == 0 or coordinates[at - 1] < coordinate
    if not is_rising or not (coordinate - coordinates[0]).is_finite() {
      fail :bad_coordinate(axis, at)
    }
  }
}

// Returns the positions of the four arrows around the cell that has this position in the mask.
fn corner_indexes(cell_index: Size, width: Size) -> [Int; 4] {
  require width >= 2

  first = cell_index + cell_index / (width - 1)
  [first, first + 1, first + width, first + width + 1]
}

fn masked_cells(mask: Mask, width: Size, height: Size) -> List<Bool> fails FieldError {
  require width >= 2, height >= 2, width * height <= Int.max_value()
  claim succeeds == has_right_size(mask, width, height)
  claim if fails FieldError(reason) {
    reason is :wrong_mask_size(needed) and fits(mask, width, height, needed)
  }

  claim if succeeds { result.size == (width - 1) * (height - 1) }
  claim if succeeds {
    every row in 0..height - 1 {
      every column in 0..width - 1 {
        result[row * (width - 1) + column] == is_blocked(mask, width, Cell { column, row })
      }
    }
  }

  count = (width - 1) * (height - 1)
  match mask {
    :clear => List.filled(count, false)
    :cells(blocked) => {
      if blocked.size != count { fail :wrong_mask_size(count) }
      blocked
    }
    :samples(blocked) => {
      if blocked.size != width * height { fail :wrong_mask_size(width * height) }
      List.filled_by(count, cell => corner_indexes(cell, width).any(at => blocked[at]))
    }
  }
}

// Copies the arrows that open cells need, and leaves the others at zero.
fn used_arrows(arrows: [Vec], masked: [Bool], width: Size, height: Size) -> List<Vec>
    fails FieldError {
  require width >= 2, height >= 2
  require arrows.size == width * height, masked.size == (width - 1) * (height - 1)
  claim if succeeds { result.size == arrows.size }
  claim if succeeds { is_partial_copy(arrows, result) }
  claim if succeeds {
    every at, arrow in result {
      identical(arrow, vec2(0.0, 0.0)) or is_open_corner(masked, width, height, at)
    }
  }

  claim if succeeds {
    every row in 0..height - 1 {
      every column in 0..width - 1 {
        masked[row * (width - 1) + column]
          or has_corners(arrows, result, row * width + column, width)
      }
    }
  }

  claim if fails FieldError(reason) {
    reason is :arrow_not_finite(at)
      and 0 <= at < arrows.size
      and not arrows[at].is_finite()
      and is_open_corner(masked, width, height, at)
  }

  var used = List.filled(arrows.size, vec2(0.0, 0.0))
  for row in 0..height - 1 {
    for column in 0..width - 1 {
      invariant every j in 0..row {
        every i in 0..width - 1 {
          masked[j * (width - 1) + i] or has_corners(arrows, used, j * width + i, width)
        }
      }

      if masked[row * (width - 1) + column] { continue }
      first = row * width + column
      for at in [first, first + 1, first + width, first + width + 1] {
        if not arrows[at].is_finite() { fail :arrow_not_finite(at) }
        used[at] = arrows[at]
      }
    }
  }

  used
}

spec fn is_open_corner(masked: [Bool], width: Int, height: Int, at: Int) -> Bool {
  any row in 0..height - 1 {
    any column in 0..width - 1 {
      masked.get(row * (width - 1) + column) == false and is_corner(width, column, row, at)
    }
  }
}

// Each arrow is finite, and is either the one that was given or zero.
spec fn is_partial_copy(arrows: [Vec], used: [Vec]) -> Bool {
  used.size == arrows.size and every at, arrow in used {
    arrow.is_finite() and (identical(arrow, arrows[at]) or identical(arrow, vec2(0.0, 0.0)))
  }
}

// The four arrows of the cell that starts at this position have been copied.
spec fn has_corners(arrows: [Vec], used: [Vec], first: Int, width: Int) -> Bool {
  identical(used.get(first), arrows.get(first))
    and identical(used.get(first + 1), arrows.get(first + 1))
    and identical(used.get(first + width), arrows.get(first + width))
    and identical(used.get(first + width + 1), arrows.get(first + width + 1))
}

// Returns the first huge arrow that would have a moving neighbor taken for rounding error, and so
// for calm water.
fn first_fill_value(used: [Vec], width: Size, height: Size) -> Int? {
  require used.size == width * height
  proved require every arrow in used { arrow.is_finite() }
  claim if result is some(at) { 0 <= at < used.size and dwarfs_a_neighbor(used, width, at) }
  claim every at in 0..(result else used.size) { not dwarfs_a_neighbor(used, width, at) }

  for at, arrow in used {
    size = arrow.max_abs_component()
    prove size == size_of(arrow)
    if size < least_fill_value { continue }
    column = at % width
    row = at / width
    for j in max(row - 1, 0)..min(row + 2, height) {
      invariant every near, other in used {
        if is_beside(width, at, near) and near / width < j { not dwarfs(arrow, other) }
      }

      for i in max(column - 1, 0)..min(column + 2, width) {
        invariant every near, other in used {
          if is_beside(width, at, near) and near < j * width + i { not dwarfs(arrow, other) }
        }

        prove is_beside(width, at, j * width + i)
        beside = used[j * width + i].max_abs_component()
        prove beside == size_of(used[j * width + i])
        if 0.0 < beside <= rounding * size { return at }
      }
    }
  }

  none
}

spec fn dwarfs_a_neighbor(used: [Vec], width: Int, at: Int) -> Bool {
  any near, other in used { is_beside(width, at, near) and dwarfs(used[at], other) }
}

// Sets each component to zero if it's only rounding error beside its neighbors, as sin(pi) is.
// Otherwise that error would decide whether a stop on the grid's edge is inside the grid.
fn without_rounding_error(arrows: [Vec], width: Size, height: Size) -> List<Vec> {
  require arrows.size == width * height
  claim result.size == arrows.size
  claim every at, arrow in result { is_read_as(arrows, width, at, arrow) }

  var cleaned = copy arrows
  for at, edit arrow in cleaned {
    column = at % width
    row = at / width
    var largest = vec2(0.0, 0.0)
    for j in max(row - 1, 0)..min(row + 2, height) {
      invariant are_sizes_beside(arrows, width, at, largest)

      for i in max(column - 1, 0)..min(column + 2, width) {
        invariant are_sizes_beside(arrows, width, at, largest)

        prove is_beside(width, at, j * width + i)
        largest = largest.max(arrows[j * width + i].abs())
      }
    }

    if arrow.x.abs() <= rounding * largest.x { arrow.x = 0.0 }
    if arrow.y.abs() <= rounding * largest.y { arrow.y = 0.0 }
  }

  cleaned
}

// Each size that's a number above zero is that of the same component of an arrow beside this
// position.
spec fn are_sizes_beside(arrows: [Vec], width: Int, at: Int, sizes: Vec) -> Bool {
  (sizes.x == 0.0 or sizes.x.is_nan() or any near, other in arrows {
    is_beside(width, at, near) and identical(sizes.x, other.x.abs())
  })
    and (sizes.y == 0.0 or sizes.y.is_nan() or any near, other in arrows {
      is_beside(width, at, near) and identical(sizes.y, other.y.abs())
    })
}

pub fn Field.has_cell(self, cell: Cell) -> Bool {
  0 <= cell.column < @xs.size - 1 and 0 <= cell.row < @ys.size - 1
}

// Says whether the cell is in the grid and isn't masked.
pub fn Field.is_open(self, cell: Cell) -> Bool {
  @has_cell(cell) and not @masked[cell.row * (@xs.size - 1) + cell.column]
}

// Returns the flow at a point, or none if the point isn't in an open cell or on its border.
pub fn Field.velocity_at(self, point: Vec) -> Vec? {
  claim never panics

  cell = try @open_cells_at(point).first()
  @patch(cell).at(@place_in(cell, point))
}

// Returns the open cells that hold a point: up to two on a side, and up to four at a corner.
internal fn Field.open_cells_at(self, point: Vec) -> List<Cell> {
  claim every cell in result { @has_cell(cell) }  // This one is short enough to remove guards.
  claim every cell in result { @is_open(cell) and @holds(cell, point) }
  claim every cell: Cell {
    if @is_open(cell) and @holds(cell, point) { result.has(cell) }
  }

  column = @xs.partition_point(x => x < point.x)
  row = @ys.partition_point(y => y < point.y)
  prove every cell: Cell {
    if @holds(cell, point) { cell.column == column - 1 or cell.column == column }
  }

  prove every cell: Cell {
    if @holds(cell, point) { cell.row == row - 1 or cell.row == row }
  }

  around = [
    Cell { column: column - 1, row: row - 1 },
    Cell { column, row: row - 1 },
    Cell { column: column - 1, row },
    Cell { column, row },
  ]

  around.filter(cell => @is_open(cell) and @holds(cell, point))
}

// Says whether a point is in the cell or on its border.
internal fn Field.holds(self, cell: Cell, point: Vec) -> Bool {
  @has_cell(cell)
    and @xs[cell.column] <= point.x <= @xs[cell.column + 1]
    and @ys[cell.row] <= point.y <= @ys[cell.row + 1]
}

internal fn Field.origin(self) -> Vec { vec2(@xs[0], @ys[0]) }

// Returns the width and height of the whole grid.
pub fn Field.extent(self) -> Vec {
  claim identical(result, vec2(@xs[@xs.size - 1] - @xs[0], @ys[@ys.size - 1] - @ys[0]))
  claim result.is_finite() and result.x > 0.0 and result.y > 0.0

  vec2(@xs[@xs.size - 1], @ys[@ys.size - 1]) - @origin()
}

internal fn Field.cell_size(self, cell: Cell) -> Vec {
  require @has_cell(cell)

  vec2(@xs[cell.column + 1] - @xs[cell.column], @ys[cell.row + 1] - @ys[cell.row])
}

// Returns the least width and the least height among a cell and its neighbors.
internal fn Field.finest_size_around(self, cell: Cell) -> Vec {
  require @has_cell(cell)

  var finest = @cell_size(cell)
  for other in cell.with_neighbors() {
    if @has_cell(other) { finest = finest.min(@cell_size(other)) }
  }

  finest
}

// Returns the point of a cell that's nearest to the given one.
internal fn Field.nearest_in(self, cell: Cell, point: Vec) -> Vec {
  require @has_cell(cell)

  vec2(
    point.x.clamp(@xs[cell.column], @xs[cell.column + 1]),
    point.y.clamp(@ys[cell.row], @ys[cell.row + 1]),
  )
}

// Returns a point as shares of the cell's width and height.
internal fn Field.place_in(self, cell: Cell, point: Vec) -> Vec {
  require @has_cell(cell)

  (point - vec2(@xs[cell.column], @ys[cell.row])) / @cell_size(cell)
}

// The reverse of place_in. A share of 0 or 1 gives exactly the side, and rounding can't carry the
// point out of the cell.
internal fn Field.point_in(self, cell: Cell, place: Vec) -> Vec {
  require @has_cell(cell)
  claim @holds(cell, result)

  vec2(
    between(@xs[cell.column], @xs[cell.column + 1], place.x),
    between(@ys[cell.row], @ys[cell.row + 1], place.y),
  )
}

fn between(low: F64, high: F64, share: F64) -> F64 {
  coordinate = low + (high - low) * share
  if share >= 1.0 or coordinate > high { high } else if coordinate > low { coordinate } else { low }
}

// The arrow at a crossing of the grid, as the field reads it.
internal spec fn Field.sample(self, column: Int, row: Int) -> Vec {
  @arrows.get(row * @xs.size + column) else vec2(0.0, 0.0)
}

internal fn Field.patch(self, cell: Cell) -> Patch {
  require @has_cell(cell)
  claim result.is_finite()

  south = cell.row * @xs.size + cell.column
  north = south + @xs.size
  Patch {
    south_west: @arrows[south],
    south_east: @arrows[south + 1],
    north_west: @arrows[north],
    north_east: @arrows[north + 1],
  }
}
