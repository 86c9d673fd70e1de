// A grid of arrows and its mask, checked once so that the rest of the package can rely on them.

import vectors { vec2 }
import ./patch { Patch, Vec, rounding }
import ./rules
import ./shape { Shape }
import ./wrap { Wrap }

// No smaller arrow is taken for a fill value, so a real flow may fade at any rate.
const least_fill_value = 1e9

// If the last gap is over this many times the gap to the seam, the last sample is taken to repeat
// the first. The sliver of a cell between the two would hide the stops on the seam.
const most_gap_ratio = 1_000.0

// The rectangle from xs[column] to xs[column + 1], and from ys[row] to ys[row + 1].
pub data Cell { column: Int, row: Int }

internal fn Cell.with_neighbors(self) -> List<Cell> {
  require 0 <= @column < Int.max_value(), 0 <= @row < Int.max_value()

  List.filled_by(9, at => Cell { column: @column - 1 + at % 3, row: @row - 1 + at / 3 })
}

// Where the obstacles are. A list goes row by row, and true means blocked. It has an item for each
// cell, or one for each sample, which then blocks every cell that the sample is a corner of.
pub type Mask = clear | cells(List<Bool>) | samples(List<Bool>)

pub type Axis = x | y

pub type FieldError =
  | too_few_samples(Axis)
  | bad_coordinate(Axis, Int)
  | bad_period(Axis)
  | wrong_arrow_count(Int)
  | wrong_mask_size(Int)
  | arrow_not_finite(Int)
  | fill_value(Int)

FieldError is Shown {
  fn text(self) -> Text {
    match self {
      :too_few_samples(axis) => "the grid needs at least two {axis.name} coordinates"
      :bad_coordinate(axis, at) =>
        "{axis.name} coordinate {at} isn't a finite distance above those before it"
      :bad_period(axis) =>
        "the first {axis.name} plus the period has to be finite and above the last {axis.name} "
          + "by at least a thousandth of the gap before that, "
          + "so leave out a last sample that repeats the first"
      :wrong_arrow_count(needed) => "the grid needs {needed} arrows, one for each sample"
      :wrong_mask_size(needed) => "the mask needs {needed} items"
      :arrow_not_finite(at) => "arrow {at} isn't finite, and is a corner of an unmasked cell"
      :fill_value(at) => "arrow {at} looks like a fill value, and should be masked"
    }
  }
}

// The coordinates are those of the cells' sides. On an axis that has a period they end with the
// seam, which is the first coordinate plus the period, and is the same place as the first.
pub type Field {
  pub readonly xs: List<F64>,
  pub readonly ys: List<F64>,
  pub readonly x_period: F64?,
  pub readonly y_period: F64?,
  shape: Shape,
  arrows: List<Vec>,
  masked: List<Bool>,
  has_masked_cells: Bool,
}
  where xs.size >= 2 and ys.size >= 2 and shape.width >= 2 and shape.height >= 2,
    xs.size == shape.columns() + 1 and ys.size == shape.rows() + 1,
    shape.wraps_x == (x_period is not none) and shape.wraps_y == (y_period is not none),
    arrows.size == shape.width * shape.height and masked.size == (xs.size - 1) * (ys.size - 1)
  claim rises(@xs) and rises(@ys)
  claim (@xs[@xs.size - 1] - @xs[0]).is_finite() and (@ys[@ys.size - 1] - @ys[0]).is_finite()
  claim every arrow in @arrows { arrow.is_finite() }
  claim @has_masked_cells == @masked.has(true)

spec fn rises(axis: [F64]) -> Bool {
  every later in 0..axis.size {
    every at in 0..later { axis[at] < axis[later] }
  }
}

// What a mask says about a cell.
spec fn is_blocked(mask: Mask, shape: Shape, cell: Cell) -> Bool {
  Cell { column, row } = cell
  match mask {
    :clear => false
    :cells(blocked) => blocked.get(row * shape.columns() + column) == true
    :samples(blocked) => blocked.get(shape.sample_at(column, row)) == true
      or blocked.get(shape.sample_at(column + 1, row)) == true
      or blocked.get(shape.sample_at(column, row + 1)) == true
      or blocked.get(shape.sample_at(column + 1, row + 1)) == true
  }
}

spec fn is_bad_coordinate(axis: [F64], at: Int) -> Bool {
  0 <= at < axis.size
    and ((at > 0 and not (axis[at - 1] < axis[at])) or not (axis[at] - axis[0]).is_finite())
}

spec fn is_good_axis(axis: [F64]) -> Bool {
  axis.size >= 2 and every at in 0..axis.size { not is_bad_coordinate(axis, at) }
}

// A seam has to be what any other coordinate is: a finite distance above those before it. And the
// gap to it can't be under a thousandth of the gap between the last two coordinates.
spec fn is_bad_period(axis: [F64], period: F64?) -> Bool {
  length = period else return false
  last = axis.last() else return false
  seam = axis[0] + length
  not (last < seam and (seam - axis[0]).is_finite())
    or (axis.size >= 2 and 1_000.0 * (seam - last) < last - axis[axis.size - 2])
}

// The sides of the cells are the caller's coordinates, and then the seam if there is one.
spec fn are_sides_of(sides: [F64], axis: [F64], period: F64?) -> Bool {
  length = period else return identical(sides, axis)
  axis.size >= 1 and identical(sides, axis + [axis[0] + length])
}

spec fn fits(mask: Mask, shape: Shape, size: Int) -> Bool {
  match mask {
    :clear => true
    :cells(_) => size == shape.columns() * shape.rows()
    :samples(_) => size == shape.width * shape.height
  }
}

spec fn has_right_size(mask: Mask, shape: Shape) -> Bool {
  match mask {
    :clear => true
    :cells(blocked) | :samples(blocked) => fits(mask, shape, blocked.size)
  }
}

// The arrow at this position is a corner of a cell that the mask leaves open.
spec fn is_needed(mask: Mask, shape: Shape, at: Int) -> Bool {
  any row in 0..shape.rows() {
    any column in 0..shape.columns() {
      not is_blocked(mask, shape, Cell { column, row }) and shape.is_corner(column, row, at)
    }
  }
}

// Each component of an arrow is read as it is, or as zero if it's tiny beside a neighbor's.
spec fn is_read_as(arrows: [Vec], shape: Shape, at: Int, reading: Vec) -> Bool {
  arrow = arrows.get(at) else return false
  (identical(reading.x, arrow.x)
      or (reading.x == 0.0 and any near, other in arrows {
        shape.is_beside(at, near) and arrow.x.abs() <= 1e-10 * other.x.abs()
      }))
    and (identical(reading.y, arrow.y)
      or (reading.y == 0.0 and any near, other in arrows {
        shape.is_beside(at, near) and arrow.y.abs() <= 1e-10 * other.y.abs()
      }))
}

// A huge arrow has one beside it that moves, but would pass for its rounding error. Open cells need
// them both.
spec fn is_fill_value(arrows: [Vec], mask: Mask, shape: Shape, at: Int) -> Bool {
  0 <= at < arrows.size and is_needed(mask, shape, at) and any near, other in arrows {
    shape.is_beside(at, near) and is_needed(mask, shape, near) and dwarfs(arrows[at], other)
  }
}

spec fn dwarfs(large: Vec, small: Vec) -> Bool {
  size_of(large) >= 1e9 and 0.0 < size_of(small) <= 1e-10 * size_of(large)
}

spec fn size_of(arrow: Vec) -> F64 { max(arrow.x.abs(), arrow.y.abs()) }

// What the caller of Field.new gives.
spec data Given { xs: [F64], ys: [F64], arrows: [Vec], mask: Mask, x_period: F64?, y_period: F64? }

spec fn FieldError.is_true_of(self, given: Given, shape: Shape) -> Bool {
  Given { xs, ys, arrows, mask, x_period, y_period } = given
  match self {
    :too_few_samples(axis) => (if axis is :x { xs.size } else { ys.size }) < 2
    :bad_coordinate(axis, at) => is_bad_coordinate(if axis is :x { xs } else { ys }, at)
    :bad_period(:x) => is_bad_period(xs, x_period)
    :bad_period(:y) => is_bad_period(ys, y_period)
    :wrong_arrow_count(needed) =>
      arrows.size != xs.size * ys.size and needed == min(xs.size * ys.size, Int.max_value())
    :wrong_mask_size(needed) => not has_right_size(mask, shape) and fits(mask, shape, needed)
    :arrow_not_finite(at) =>
      0 <= at < arrows.size and not arrows[at].is_finite() and is_needed(mask, shape, at)
    :fill_value(at) => is_fill_value(arrows, mask, shape, at)
  }
}

// Of two reasons that are both true, the one with the lower rank is given.
spec fn FieldError.rank(self) -> Int {
  match self {
    :too_few_samples(_) | :bad_coordinate(_, _) => 0
    :bad_period(_) => 1
    :wrong_arrow_count(_) | :wrong_mask_size(_) | :arrow_not_finite(_) => 2
    :fill_value(at) => 3 + at
  }
}

// Makes a field from the flow at each crossing of xs and ys, which both have to rise. The arrow at
// (xs[i], ys[j]) is arrows[j * xs.size + i]. One that only masked cells touch is never read, so it
// may be NaN or a fill value.
//
// An axis that has a period wraps around. Its first samples come again at the first coordinate plus
// the period, so it has one more cell, which is numbered last.
pub fn Field.new(
  xs: [F64],
  ys: [F64],
  arrows: [Vec],
  mask: Mask = :clear,
  x_period: F64? = none,
  y_period: F64? = none,
) -> Field fails FieldError {
  claim never panics

  // The field has the caller's grid, and its open cells are just those that the mask leaves.
  spec given = Given { xs, ys, arrows, mask, x_period, y_period }
  spec grid = Shape {
    width: xs.size,
    height: ys.size,
    wraps_x: x_period is not none,
    wraps_y: y_period is not none,
  }

  claim if succeeds {
    are_sides_of(result.xs, xs, x_period)
      and are_sides_of(result.ys, ys, y_period)
      and identical((result.x_period, result.y_period), (x_period, y_period))
  }

  claim if succeeds {
    every cell: Cell {
      if result.has_cell(cell) { result.is_open(cell) == not is_blocked(mask, grid, cell) }
    }
  }

  // It keeps each arrow that an open cell needs, apart from rounding error.
  claim if succeeds {
    every at in 0..arrows.size {
      if is_needed(mask, grid, at) { is_read_as(arrows, grid, at, result.arrows[at]) }
    }
  }

  // A grid is refused only for a reason that's true, and is accepted only if there's none.
  claim if fails FieldError(reason) { reason.is_true_of(given, grid) }
  claim if succeeds {
    every reason: FieldError { not reason.is_true_of(given, grid) }
  }

  // Reasons about coordinates come first, and then those about periods. A fill value is only the
  // reason if there's no other kind, and it's the first in the list.
  claim if fails FieldError(reason) {
    every other: FieldError {
      if other.is_true_of(given, grid) { reason.rank() <= other.rank() }
    }
  }

  check_axis(:x, xs)
  check_axis(:y, ys)
  x_sides = with_seam(:x, xs, x_period)
  y_sides = with_seam(:y, ys, y_period)
  needed = xs.size.checked_mul(ys.size) else fail :wrong_arrow_count(Int.max_value())
  if arrows.size != needed { fail :wrong_arrow_count(needed) }

  shape = Shape {
    width: xs.size,
    height: ys.size,
    wraps_x: x_period is not none,
    wraps_y: y_period is not none,
  }

  masked = masked_cells(mask, shape)
  used = used_arrows(arrows, masked, shape)
  prove every at in 0..arrows.size {
    if is_needed(mask, shape, at) { identical(used[at], arrows[at]) }
  }

  prove every at in 0..arrows.size {
    every reading: Vec {
      if identical(used[at], arrows[at]) and is_read_as(used, shape, at, reading) {
        is_read_as(arrows, shape, at, reading)
      }
    }
  }

  if first_fill_value(used, shape) is some(at) { fail :fill_value(at) }

  cleaned = without_rounding_error(used, shape)
  Field {
    xs: x_sides,
    ys: y_sides,
    x_period,
    y_period,
    shape,
    arrows: cleaned,
    masked,
    has_masked_cells: masked.has(true),
  }
}

fn check_axis(axis: Axis, coordinates: [F64]) fails FieldError {
  claim succeeds == is_good_axis(coordinates)
  claim if succeeds { coordinates.size >= 2 and rises(coordinates) }
  claim if fails FieldError(reason) {
    (reason == :too_few_samples(axis) and coordinates.size < 2)
      or (reason is :bad_coordinate(named, at)
        and named == axis
        and is_bad_coordinate(coordinates, at))
  }

  if coordinates.size < 2 { fail :too_few_samples(axis) }
  for at, coordinate in coordinates {
    is_rising = at == 0 or coordinates[at - 1] < coordinate
    if not is_rising or not (coordinate - coordinates[0]).is_finite() {
      fail :bad_coordinate(axis, at)
    }
  }
}

fn with_seam(axis: Axis, coordinates: [F64], period: F64?) -> List<F64> fails FieldError {
  proved require is_good_axis(coordinates) and rises(coordinates)
  claim fails == is_bad_period(coordinates, period)
  claim if fails FieldError(reason) { reason == :bad_period(axis) }
  claim if succeeds { are_sides_of(result, coordinates, period) and rises(result) }
  claim if succeeds { (result[result.size - 1] - result[0]).is_finite() }

  length = period else return coordinates
  (last, seam) = (coordinates[coordinates.size - 1], coordinates[0] + length)
  if not (last < seam) or not (seam - coordinates[0]).is_finite() { fail :bad_period(axis) }
  if most_gap_ratio * (seam - last) < last - coordinates[coordinates.size - 2] {
    fail :bad_period(axis)
  }

  coordinates + [seam]
}

fn masked_cells(mask: Mask, shape: Shape) -> List<Bool> fails FieldError {
  proved require shape.is_usable()
  claim succeeds == has_right_size(mask, shape)
  claim if fails FieldError(reason) {
    reason is :wrong_mask_size(needed) and fits(mask, shape, needed)
  }

  claim if succeeds { result.size == shape.columns() * shape.rows() }
  claim if succeeds {
    every row in 0..shape.rows() {
      every column in 0..shape.columns() {
        result[row * shape.columns() + column] == is_blocked(mask, shape, Cell { column, row })
      }
    }
  }

  columns = shape.columns()
  (count, samples) = (columns * shape.rows(), shape.width * shape.height)
  match mask {
    :clear => List.filled(count, false)
    :cells(blocked) => {
      if blocked.size != count { fail :wrong_mask_size(count) }
      blocked
    }
    :samples(blocked) => {
      if blocked.size != samples { fail :wrong_mask_size(samples) }
      List.filled_by(
        count,
        cell => shape.corners(cell % columns, cell / columns).any(at => blocked[at]),
      )
    }
  }
}

// Copies the arrows that open cells need, and leaves the others at zero.
fn used_arrows(arrows: [Vec], masked: [Bool], shape: Shape) -> List<Vec> fails FieldError {
  proved require shape.is_usable()
  require arrows.size == shape.width * shape.height, masked.size == shape.columns() * shape.rows()
  claim if succeeds { result.size == arrows.size }
  claim if succeeds { is_partial_copy(arrows, result) }
  claim if succeeds {
    every at, arrow in result {
      identical(arrow, vec2(0.0, 0.0)) or is_open_corner(masked, shape, at)
    }
  }

  claim if succeeds {
    every row in 0..shape.rows() {
      every column in 0..shape.columns() {
        masked[row * shape.columns() + column] or has_corners(arrows, result, shape, column, row)
      }
    }
  }

  claim if fails FieldError(reason) {
    reason is :arrow_not_finite(at)
      and 0 <= at < arrows.size
      and not arrows[at].is_finite()
      and is_open_corner(masked, shape, at)
  }

  columns = shape.columns()
  var used = List.filled(arrows.size, vec2(0.0, 0.0))
  for row in 0..shape.rows() {
    for column in 0..columns {
      invariant every j in 0..row {
        every i in 0..columns {
          masked[j * columns + i] or has_corners(arrows, used, shape, i, j)
        }
      }

      invariant every i in 0..column {
        masked[row * columns + i] or has_corners(arrows, used, shape, i, row)
      }

      if masked[row * columns + column] { continue }
      [a, b, c, d] = shape.corners(column, row)
      for at in [a, b, c, d] {
        if not arrows[at].is_finite() { fail :arrow_not_finite(at) }
        used[at] = arrows[at]
      }
    }
  }

  used
}

spec fn is_open_corner(masked: [Bool], shape: Shape, at: Int) -> Bool {
  any row in 0..shape.rows() {
    any column in 0..shape.columns() {
      masked.get(row * shape.columns() + column) == false and shape.is_corner(column, row, at)
    }
  }
}

// Each arrow is finite, and is either the one that was given or zero.
spec fn is_partial_copy(arrows: [Vec], used: [Vec]) -> Bool {
  used.size == arrows.size and every at, arrow in used {
    arrow.is_finite() and (identical(arrow, arrows[at]) or identical(arrow, vec2(0.0, 0.0)))
  }
}

// The four arrows of a cell have been copied.
spec fn has_corners(arrows: [Vec], used: [Vec], shape: Shape, column: Int, row: Int) -> Bool {
  is_copied(arrows, used, shape.sample_at(column, row))
    and is_copied(arrows, used, shape.sample_at(column + 1, row))
    and is_copied(arrows, used, shape.sample_at(column, row + 1))
    and is_copied(arrows, used, shape.sample_at(column + 1, row + 1))
}

spec fn is_copied(arrows: [Vec], used: [Vec], at: Int) -> Bool {
  identical(used.get(at), arrows.get(at))
}

// Returns the first huge arrow that would have a moving neighbor taken for rounding error, and so
// for calm water.
fn first_fill_value(used: [Vec], shape: Shape) -> Int? {
  require used.size == shape.width * shape.height
  proved require shape.is_usable() and every arrow in used { arrow.is_finite() }
  claim if result is some(at) { 0 <= at < used.size and dwarfs_a_neighbor(used, shape, at) }
  claim every at in 0..(result else used.size) { not dwarfs_a_neighbor(used, shape, at) }

  // An importer proves this function again, and the steps save it a long search.
  for at, arrow in used {
    invariant every earlier in 0..at { not dwarfs_a_neighbor(used, shape, earlier) }

    size = arrow.max_abs_component()
    prove size == size_of(arrow)
    if size < least_fill_value { continue }
    around = shape.around(at)
    for index, near in around {
      invariant every other in around[..index] { not dwarfs(arrow, used[other]) }

      beside = used[near].max_abs_component()
      prove beside == size_of(used[near])
      prove dwarfs(arrow, used[near]) == (0.0 < beside <= rounding * size)
      if 0.0 < beside <= rounding * size { return at }
    }
  }

  none
}

spec fn dwarfs_a_neighbor(used: [Vec], shape: Shape, at: Int) -> Bool {
  any near, other in used { shape.is_beside(at, near) and dwarfs(used[at], other) }
}

// Sets each component to zero if it's only rounding error beside its neighbors, as sin(pi) is.
// Otherwise that error would decide whether a stop on the grid's edge is inside the grid.
fn without_rounding_error(arrows: [Vec], shape: Shape) -> List<Vec> {
  require arrows.size == shape.width * shape.height
  proved require shape.is_usable()
  claim result.size == arrows.size
  claim every at, arrow in result { is_read_as(arrows, shape, at, arrow) }

  var cleaned = copy arrows
  for at, edit arrow in cleaned {
    var largest = vec2(0.0, 0.0)
    for near in shape.around(at) {
      invariant are_sizes_beside(arrows, shape, at, largest)

      largest = largest.max(arrows[near].abs())
    }

    if arrow.x.abs() <= rounding * largest.x { arrow.x = 0.0 }
    if arrow.y.abs() <= rounding * largest.y { arrow.y = 0.0 }
  }

  cleaned
}

// Each size that's a number above zero is that of the same component of an arrow beside this
// position.
spec fn are_sizes_beside(arrows: [Vec], shape: Shape, at: Int, sizes: Vec) -> Bool {
  (sizes.x == 0.0 or sizes.x.is_nan() or any near, other in arrows {
    shape.is_beside(at, near) and identical(sizes.x, other.x.abs())
  })
    and (sizes.y == 0.0 or sizes.y.is_nan() or any near, other in arrows {
      shape.is_beside(at, near) and identical(sizes.y, other.y.abs())
    })
}

pub fn Field.has_cell(self, cell: Cell) -> Bool {
  0 <= cell.column < @xs.size - 1 and 0 <= cell.row < @ys.size - 1
}

// Says whether the cell is in the grid and isn't masked.
pub fn Field.is_open(self, cell: Cell) -> Bool {
  @has_cell(cell) and not @masked[cell.row * (@xs.size - 1) + cell.column]
}

internal fn Field.is_all_open(self) -> Bool {
  claim if result {
    every cell: Cell { @is_open(cell) == @has_cell(cell) }
  }

  not @has_masked_cells
}

// Returns the flow at a point, or none if the point isn't in an open cell or on its border. Along
// an axis that has a period, the flow repeats.
pub fn Field.velocity_at(self, point: Vec) -> Vec? {
  claim never panics

  within = @wrapped(point)
  cell = try @open_cells_at(within).first()
  @patch(cell).at(@place_in(cell, @on_side_of(cell, within)))
}

// Moves a point onto the grid by whole periods.
internal fn Field.wrapped(self, point: Vec) -> Vec {
  vec2(wrapped_along(@xs, @x_period, point.x), wrapped_along(@ys, @y_period, point.y))
}

fn wrapped_along(sides: [F64], period: F64?, coordinate: F64) -> F64 {
  require sides.size >= 2

  length = period else return coordinate
  if sides[0] <= coordinate <= sides[sides.size - 1] { return coordinate }

  // Subtracting first could overflow, and would lose the first coordinate beside a far one.
  sides[0] + (coordinate.floor_mod(length) - sides[0].floor_mod(length)).floor_mod(length)
}

// The reverse of that, by one lap at most: returns where a point would be if the grid were laid out
// again beyond a seam.
internal fn Field.lapped(self, point: Vec, laps: Vec) -> Vec {
  vec2(lapped_along(@xs, point.x, laps.x), lapped_along(@ys, point.y, laps.y))
}

// Only a coordinate that's on the seam ends up exactly on it, despite rounding.
fn lapped_along(sides: [F64], coordinate: F64, laps: F64) -> F64 {
  require sides.size >= 2

  if laps == 0.0 { return coordinate }
  (first, last) = (sides[0], sides[sides.size - 1])
  (from, to) = if laps > 0.0 { (first, last) } else { (last, first) }
  moved = to + (coordinate - from)
  if moved == to and coordinate != from { to.nextafter(laps * F64.infinity()) } else { moved }
}

// Returns the cell itself, or if it's one beyond a seam, the cell that's really there.
internal fn Field.wrapped_cell(self, cell: Cell) -> Cell {
  Cell {
    column: wrapped_index(cell.column, @xs.size - 1, @shape.wraps_x),
    row: wrapped_index(cell.row, @ys.size - 1, @shape.wraps_y),
  }
}

// Returns the laps that it takes to get to a cell that may be one beyond a seam.
internal fn Field.laps_to(self, cell: Cell) -> Vec {
  Cell { column, row } = @wrapped_cell(cell)
  vec2(F64((cell.column - column).sign()), F64((cell.row - row).sign()))
}

fn wrapped_index(at: Int, count: Size, wraps: Bool) -> Int {
  if not wraps { at } else if at == -1 { count - 1 } else if at == count { 0 } else { at }
}

// A place on a seam has coordinates on each side of the grid. This returns the lower ones.
internal fn Field.on_first_side(self, point: Vec) -> Vec {
  @on_side_of(Cell { column: 0, row: 0 }, point)
}

internal fn Field.is_same_place(self, a: Vec, b: Vec) -> Bool {
  claim result == rules.is_same_place(self, a, b)

  @on_first_side(a) == @on_first_side(b)
}

internal fn Field.is_jump(self, from: Vec, to: Vec) -> Bool {
  from != to and @is_same_place(from, to)
}

// If a point is on a seam that runs along this cell, this returns it on the cell's own side.
internal fn Field.on_side_of(self, cell: Cell, point: Vec) -> Vec {
  claim identical(result, rules.seen_from(self, cell, point))

  vec2(
    if @shape.wraps_x { on_side(@xs, cell.column, point.x) } else { point.x },
    if @shape.wraps_y { on_side(@ys, cell.row, point.y) } else { point.y },
  )
}

fn on_side(sides: [F64], cell: Int, coordinate: F64) -> F64 {
  require sides.size >= 2

  (first, seam) = (sides[0], sides[sides.size - 1])
  if cell == 0 and coordinate == seam { return first }
  if cell == sides.size - 2 and coordinate == first { seam } else { coordinate }
}

// Returns the open cells that touch a point: up to two on a side, and up to four at a corner. They
// go from south-west to north-east, even across a seam, so the order doesn't depend on where it is.
internal fn Field.open_cells_at(self, point: Vec) -> List<Cell> {
  claim every cell in result { @has_cell(cell) }  // This one is short enough to remove guards.
  claim every cell in result { @is_open(cell) and @touches(cell, point) }
  claim every cell: Cell {
    if @is_open(cell) and @touches(cell, point) { result.has(cell) }
  }

  column = @xs.partition_point(x => x < point.x)
  row = @ys.partition_point(y => y < point.y)
  Cell { column: west, row: south } = @wrapped_cell(Cell { column: column - 1, row: row - 1 })
  Cell { column: east, row: north } = @wrapped_cell(Cell { column, row })
  prove every cell: Cell {
    if @touches(cell, point) { cell.column == west or cell.column == east }
  }

  prove every cell: Cell {
    if @touches(cell, point) { cell.row == south or cell.row == north }
  }

  around = [
    Cell { column: west, row: south },
    Cell { column: east, row: south },
    Cell { column: west, row: north },
    Cell { column: east, row: north },
  ]

  around.filter(cell => @is_open(cell) and @touches(cell, point))
}

// Says whether a point is in the cell or on its border, even if it's given on a seam's other side.
internal fn Field.touches(self, cell: Cell, point: Vec) -> Bool {
  @holds(cell, @on_side_of(cell, point))
}

// Says whether a point is in the cell or on its border.
internal fn Field.holds(self, cell: Cell, point: Vec) -> Bool {
  @has_cell(cell)
    and @xs[cell.column] <= point.x <= @xs[cell.column + 1]
    and @ys[cell.row] <= point.y <= @ys[cell.row + 1]
}

internal fn Field.origin(self) -> Vec { vec2(@xs[0], @ys[0]) }

// Returns the width and height of the whole grid, which take in any period.
pub fn Field.extent(self) -> Vec {
  claim identical(result, vec2(@xs[@xs.size - 1] - @xs[0], @ys[@ys.size - 1] - @ys[0]))
  claim result.is_finite() and result.x > 0.0 and result.y > 0.0

  vec2(@xs[@xs.size - 1], @ys[@ys.size - 1]) - @origin()
}

internal fn Field.wrap(self) -> Wrap {
  extent = @extent()
  Wrap {
    periods: vec2(
      if @shape.wraps_x { extent.x } else { 0.0 },
      if @shape.wraps_y { extent.y } else { 0.0 },
    ),
  }
}

internal fn Field.cell_size(self, cell: Cell) -> Vec {
  require @has_cell(cell)

  vec2(@xs[cell.column + 1] - @xs[cell.column], @ys[cell.row + 1] - @ys[cell.row])
}

// Returns the least width and the least height among a cell and its neighbors.
internal fn Field.finest_size_around(self, cell: Cell) -> Vec {
  require @has_cell(cell)

  var finest = @cell_size(cell)
  for beside in cell.with_neighbors() {
    other = @wrapped_cell(beside)
    if @has_cell(other) { finest = finest.min(@cell_size(other)) }
  }

  finest
}

// Returns the point of a cell that's nearest to the given one.
internal fn Field.nearest_in(self, cell: Cell, point: Vec) -> Vec {
  require @has_cell(cell)

  vec2(
    point.x.clamp(@xs[cell.column], @xs[cell.column + 1]),
    point.y.clamp(@ys[cell.row], @ys[cell.row + 1]),
  )
}

// Returns a point as shares of the cell's width and height.
internal fn Field.place_in(self, cell: Cell, point: Vec) -> Vec {
  require @has_cell(cell)

  (point - vec2(@xs[cell.column], @ys[cell.row])) / @cell_size(cell)
}

// The reverse of place_in. A share of 0 or 1 gives exactly the side, and rounding can't carry the
// point out of the cell.
internal fn Field.point_in(self, cell: Cell, place: Vec) -> Vec {
  require @has_cell(cell)
  claim @holds(cell, result)

  vec2(
    between(@xs[cell.column], @xs[cell.column + 1], place.x),
    between(@ys[cell.row], @ys[cell.row + 1], place.y),
  )
}

fn between(low: F64, high: F64, share: F64) -> F64 {
  coordinate = low + (high - low) * share
  if share >= 1.0 or coordinate > high { high } else if coordinate > low { coordinate } else { low }
}

// The arrow at a crossing of the grid, as the field reads it.
internal spec fn Field.sample(self, column: Int, row: Int) -> Vec {
  @arrows.get(@shape.sample_at(column, row)) else vec2(0.0, 0.0)
}

internal fn Field.patch(self, cell: Cell) -> Patch {
  require @has_cell(cell)
  claim result.is_finite()

  [a, b, c, d] = @shape.corners(cell.column, cell.row)
  Patch {
    south_west: @arrows[a],
    south_east: @arrows[b],
    north_west: @arrows[c],
    north_east: @arrows[d],
  }
}
