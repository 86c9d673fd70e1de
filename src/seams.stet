// All of the arithmetic for grids that wrap around. An axis wraps just if it has a period, and its
// first and last sides are then one place, the seam. A lap is a trip right around the grid. Laps
// are counted along each axis, in floats that are whole numbers.
//
// A Field's methods work on points and cells. They're exact at a seam, so use them for any point
// that goes into a line or a stop:
// - `wrapped` takes a point that's beyond a seam onto the grid, and `wrapped_cell` takes a cell.
// - `unwrapped` is the reverse, and takes a point of the grid out beyond a seam.
// - `on_side_of` only moves a point that's exactly on a seam, to the side where a given cell is.
//
// A Wrap's methods work on offsets, in any unit. They may round, so use them only for measuring.

part of field

// Moves a point onto the grid by whole periods. One that's there already stays exactly as it is.
internal fn Field.wrapped(self, point: Vec) -> Vec {
  vec2(wrapped_along(@xs, @x_period, point.x), wrapped_along(@ys, @y_period, point.y))
}

fn wrapped_along(sides: [F64], period: F64?, coordinate: F64) -> F64 {
  require sides.size >= 2

  length = period else return coordinate
  if sides[0] <= coordinate <= sides[sides.size - 1] { return coordinate }

  // Subtracting first could overflow, and would lose the first coordinate beside a far one.
  sides[0] + (coordinate.floor_mod(length) - sides[0].floor_mod(length)).floor_mod(length)
}

// Returns where a point would be if the grid were laid out again beyond a seam, one lap away at
// most.
internal fn Field.unwrapped(self, point: Vec, laps: Vec) -> Vec {
  vec2(unwrapped_along(@xs, point.x, laps.x), unwrapped_along(@ys, point.y, laps.y))
}

// Only a coordinate that's on the seam ends up exactly on it, despite rounding.
fn unwrapped_along(sides: [F64], coordinate: F64, laps: F64) -> F64 {
  require sides.size >= 2

  if laps == 0.0 { return coordinate }
  (first, last) = (sides[0], sides[sides.size - 1])
  (from, to) = if laps > 0.0 { (first, last) } else { (last, first) }
  moved = to + (coordinate - from)
  if moved == to and coordinate != from { to.nextafter(laps * F64.infinity()) } else { moved }
}

// Returns the cell itself, or if it's one beyond a seam, the cell that's really there.
internal fn Field.wrapped_cell(self, cell: Cell) -> Cell {
  Cell {
    column: wrapped_index(cell.column, @xs.size - 1, @x_period),
    row: wrapped_index(cell.row, @ys.size - 1, @y_period),
  }
}

// Returns the laps that it takes to get to a cell that may be one beyond a seam.
internal fn Field.laps_to(self, cell: Cell) -> Vec {
  Cell { column, row } = @wrapped_cell(cell)
  vec2(F64((cell.column - column).sign()), F64((cell.row - row).sign()))
}

fn wrapped_index(at: Int, count: Size, period: F64?) -> Int {
  if period is none { at } else if at == -1 { count - 1 } else if at == count { 0 } else { at }
}

// A place on a seam has coordinates on each side of the grid. This returns the lower ones.
internal fn Field.on_first_side(self, point: Vec) -> Vec {
  @on_side_of(Cell { column: 0, row: 0 }, point)
}

internal fn Field.is_same_place(self, a: Vec, b: Vec) -> Bool {
  claim result == rules.is_same_place(self, a, b)

  @on_first_side(a) == @on_first_side(b)
}

internal fn Field.is_jump(self, from: Vec, to: Vec) -> Bool {
  from != to and @is_same_place(from, to)
}

// If a point is on a seam that runs along this cell, this returns it on the cell's own side.
internal fn Field.on_side_of(self, cell: Cell, point: Vec) -> Vec {
  claim identical(result, rules.seen_from(self, cell, point))

  vec2(
    if @x_period is none { point.x } else { on_side(@xs, cell.column, point.x) },
    if @y_period is none { point.y } else { on_side(@ys, cell.row, point.y) },
  )
}

fn on_side(sides: [F64], cell: Int, coordinate: F64) -> F64 {
  require sides.size >= 2

  (first, seam) = (sides[0], sides[sides.size - 1])
  if cell == 0 and coordinate == seam { return first }
  if cell == sides.size - 2 and coordinate == first { seam } else { coordinate }
}

// The periods alone, for code that measures offsets and has no field at hand.
pub data Wrap { x_period: F64? = none, y_period: F64? = none }

// A seam is rounded, so these periods are measured up to it. Then its two sides are exactly one
// period apart, which they may not be by the caller's own period.
internal fn Field.wrap(self) -> Wrap {
  extent = @extent()
  Wrap { x_period: @x_period.map(_ => extent.x), y_period: @y_period.map(_ => extent.y) }
}

pub fn Wrap.in_units_of(self, unit: F64) -> Wrap {
  Wrap { x_period: period_in(unit, @x_period), y_period: period_in(unit, @y_period) }
}

// No offset can be divided by a period that rounds to zero, so that axis is measured as it lies.
fn period_in(unit: F64, period: F64?) -> F64? {
  length = (try period) / unit
  if length > 0.0 { length } else { none }
}

pub fn Wrap.has_seams(self) -> Bool { @x_period is not none or @y_period is not none }

// Returns how far these laps go.
pub fn Wrap.offset_of(self, laps: Vec) -> Vec {
  laps * vec2(@x_period else 0.0, @y_period else 0.0)
}

// Returns the laps to take off an offset, to get the shortest way to the same place.
pub fn Wrap.laps_in(self, offset: Vec) -> Vec {
  vec2(laps_along(offset.x, @x_period), laps_along(offset.y, @y_period))
}

fn laps_along(offset: F64, period: F64?) -> F64 {
  length = period else return 0.0
  (offset / length).round()
}

// Returns the whole periods that laps_in counts.
pub fn Wrap.excess_in(self, offset: Vec) -> Vec {
  if @has_seams() { @offset_of(@laps_in(offset)) } else { vec2(0.0, 0.0) }
}

pub fn Wrap.shortest(self, offset: Vec) -> Vec {
  vec2(shortest_along(offset.x, @x_period), shortest_along(offset.y, @y_period))
}

fn shortest_along(offset: F64, period: F64?) -> F64 {
  length = period else return offset
  offset - laps_along(offset, period) * length
}

// Takes whole periods off an offset from the grid's first corner, to leave from 0 to 1 of each.
pub fn Wrap.within_a_lap(self, offset: Vec) -> Vec {
  vec2(within_along(offset.x, @x_period), within_along(offset.y, @y_period))
}

fn within_along(offset: F64, period: F64?) -> F64 {
  length = period else return offset
  offset - laps_along(offset - length / 2.0, period) * length
}

// Returns the move along each axis that takes a circle to the grid's other side, or zero if it
// doesn't reach over that seam. The center is an offset that's within a lap.
pub fn Wrap.past_seams(self, center: Vec, radius: F64) -> Vec {
  vec2(past_seam(center.x, radius, @x_period), past_seam(center.y, radius, @y_period))
}

fn past_seam(center: F64, radius: F64, period: F64?) -> F64 {
  length = period else return 0.0
  if min(center, length - center) >= radius { return 0.0 }
  if center < length / 2.0 { length } else { -length }
}

// Says whether a trip goes at least this share of the way around the grid, along either axis.
pub fn Wrap.is_around(self, trip: Vec, share: F64) -> Bool {
  (@x_period is some(width) and trip.x.abs() >= share * width)
    or (@y_period is some(height) and trip.y.abs() >= share * height)
}

// Returns the laps from one copy of the grid to itself and to each copy that touches it.
pub fn Wrap.laps_nearby(self) -> List<Vec> {
  all = List.filled_by(9, at => vec2(F64(at % 3 - 1), F64(at / 3 - 1)))
  all.filter(laps => {
    (laps.x == 0.0 or @x_period is not none) and (laps.y == 0.0 or @y_period is not none)
  })
}
