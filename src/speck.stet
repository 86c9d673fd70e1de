// Moves a drifting speck one step at a time. A step never spans two cells: it ends at the border,
// and the next one starts by asking whether the cell beyond is open.

import vectors { vec2 }
import ./arc { Arc }
import ./field { Cell, Field }
import ./patch { Patch, Vec, rounding }
import ./rules { is_on_edge, is_same_place, lies_in, touches, touches_obstacle }

// An arc's arithmetic would underflow at rates much below this.
const least_rate = 1e-100

pub table Way | sign: F64 {
  downstream  | 1.0
  upstream    | -1.0
}

pub table Way.opposite(self) -> Way {
  :downstream => :upstream
  :upstream   => :downstream
}

// The place is the point as shares of the cell. Steps go by the place, so their accuracy doesn't
// depend on how far the grid is from the origin. The laps count the seams that it has crossed along
// each axis, less those that it has crossed the other way.
pub data Speck { cell: Cell, place: Vec, point: Vec, laps: Vec = vec2(0.0, 0.0) }

pub spec fn Speck.is_afloat(self, field: Field) -> Bool {
  field.is_open(@cell) and lies_in(field, @cell, @point)
}

pub spec fn Speck.is_at(self, field: Field, point: Vec) -> Bool {
  @is_afloat(field) and is_same_place(field, @point, point)
}

pub fn Speck.at(field: Field, point: Vec) -> Speck? {
  claim if result is some(speck) { speck.is_at(field, point) }

  Speck.of_cell(field, try field.open_cells_at(point).first(), point)
}

pub fn Speck.of_cell(field: Field, cell: Cell, at: Vec) -> Speck {
  require field.has_cell(cell)

  point = field.on_side_of(cell, at)
  Speck { cell, place: field.place_in(cell, point), point }
}

pub type Step = moved(Speck) | at_edge | at_obstacle | stalled

// A move stays within one open cell, and a speck that's stopped is where the step says.
pub spec fn is_fair(field: Field, from: Speck, step: Step) -> Bool {
  match step {
    :moved(to) => to.is_afloat(field) and touches(field, to.cell, from.point)
    :at_edge => is_on_edge(field, from.point)
    :at_obstacle => touches_obstacle(field, from.point)
    :stalled => true
  }
}

// Returns the flow in shares of the cell per unit of time, at a speed of about 1.
fn rates_in(field: Field, cell: Cell, way: Way) -> Patch {
  require field.has_cell(cell)

  size = field.cell_size(cell)
  shorter = min(size.x, size.y)
  scale = vec2(shorter / size.x, shorter / size.y) * way.sign
  field.patch(cell).at_unit_speed().map(arrow => arrow * scale).at_unit_speed()
}

// Along one axis, returns 1 or -1 if a coordinate is at an end of its range and heading out.
fn crossing(low: F64, coordinate: F64, high: F64, rate: F64) -> Int {
  if coordinate == high and rate > 0.0 {
    1
  } else if coordinate == low and rate < 0.0 {
    -1
  } else {
    0
  }
}

// Returns the speck's own cell, or the next one if it's on a border and heading out. This goes by
// the point, since the place can round to 1 when the point isn't quite on the border. A cell beyond
// a seam is numbered as if the grid went on.
pub fn Speck.cell_ahead(self, field: Field, heading: Vec) -> Cell {
  require field.has_cell(@cell)

  Cell { column, row } = @cell
  Cell {
    column: column + crossing(field.xs[column], @point.x, field.xs[column + 1], heading.x),
    row: row + crossing(field.ys[row], @point.y, field.ys[row + 1], heading.y),
  }
}

// Along one axis, returns a share that's exactly 0 or 1 if its coordinate is at an end of the
// range.
fn snapped(low: F64, coordinate: F64, high: F64, share: F64) -> F64 {
  if coordinate == high { 1.0 } else if coordinate == low { 0.0 } else { share }
}

// Returns the flow that decides whether a speck crosses a border, which is the flow on the border
// itself. A speck that closes in on a wall is always heading for it, and its point rounds onto the
// wall in the end, but nothing crosses there.
fn Speck.flow_across(self, field: Field, rates: Patch) -> Vec {
  require field.has_cell(@cell)

  Cell { column, row } = @cell
  x = snapped(field.xs[column], @point.x, field.xs[column + 1], @place.x)
  y = snapped(field.ys[row], @point.y, field.ys[row + 1], @place.y)
  vec2(rates.at(vec2(x, @place.y)).x, rates.at(vec2(@place.x, y)).y)
}

// A speck that runs exactly along a border belongs to the cells on both sides of it. This returns
// the cell that's ahead on the other side.
fn Speck.cell_alongside(self, field: Field, heading: Vec) -> Cell {
  require field.has_cell(@cell)

  outward = @point - field.point_in(@cell, vec2(0.5, 0.5))
  @cell_ahead(
    field,
    vec2(
      if heading.x == 0.0 { outward.x } else { heading.x },
      if heading.y == 0.0 { outward.y } else { heading.y },
    ),
  )
}

// Passes a speck on to the cell that's ahead of it. Its point doesn't change, except that it
// jumps to the other side of a seam.
fn Speck.cross_border(self, field: Field, heading: Vec) -> Step {
  require field.has_cell(@cell)
  claim if @is_afloat(field) { is_fair(field, self, result) }

  var ahead = @cell_ahead(field, heading)
  if ahead == @cell { return :moved(self) }
  if not field.has_cell(field.wrapped_cell(ahead)) { return :at_edge }
  if not field.is_open(field.wrapped_cell(ahead)) { ahead = @cell_alongside(field, heading) }
  cell = field.wrapped_cell(ahead)
  if not field.is_open(cell) { return :at_obstacle }

  // Two masked cells that meet at a corner leave no gap between them.
  beside = Cell { column: cell.column, row: @cell.row }
  above = Cell { column: @cell.column, row: cell.row }
  if not field.is_open(beside) and not field.is_open(above) { return :at_obstacle }

  var place = @place
  if cell.column != @cell.column {
    place.x = if ahead.column > @cell.column { 0.0 } else { 1.0 }
  }

  if cell.row != @cell.row {
    place.y = if ahead.row > @cell.row { 0.0 } else { 1.0 }
  }

  :moved(Speck {
    cell,
    place,
    point: field.on_side_of(cell, @point),
    laps: @laps + field.laps_to(ahead),
  })
}

fn Speck.moved_to(self, field: Field, place: Vec) -> Speck {
  require field.has_cell(@cell)

  Speck { ..self, place, point: field.point_in(@cell, place) }
}

// In a sliver of a cell, a flow along it is tiny in shares however fast it is. A speck there gets
// nowhere and its line is given up, but it hasn't stalled.
fn Speck.is_in_still_water(self, field: Field) -> Bool {
  require field.has_cell(@cell)

  field.patch(@cell).at_unit_speed().at(@place).max_abs_component() <= rounding
}

// Moves a speck with the flow or against it, by about `longest` at most along each axis.
pub fn Speck.step(self, field: Field, way: Way, longest: F64) -> Step {
  require field.has_cell(@cell)
  claim never panics
  claim terminates
  claim if result is :moved(next) { field.has_cell(next.cell) }
  claim if @is_afloat(field) { is_fair(field, self, result) }

  var rates = rates_in(field, @cell, way)
  if rates.at(@place).max_abs_component() <= rounding and @is_in_still_water(field) {
    return :stalled
  }

  crossed = @cross_border(field, @flow_across(field, rates))
  :moved(start) = crossed else return crossed
  if start.cell != @cell { rates = rates_in(field, start.cell, way) }
  rate = rates.at(start.place)
  if rate.max_abs_component() <= rounding and start.is_in_still_water(field) { return :stalled }
  if rate.max_abs_component() <= least_rate { return :moved(start) }

  time_limit = longest / (rate * field.cell_size(start.cell)).max_abs_component()
  end = start.moved_to(field, Arc(rates, start.place).end(time_limit))
  if end == self and @is_in_still_water(field) { :stalled } else { :moved(end) }
}

// Moves a speck straight toward a point, until it gets there or comes to a border. The laps are
// those that it will have made by then, and so say which way to go around.
pub fn Speck.step_toward(self, field: Field, point: Vec, laps: Vec) -> Step {
  proved require @is_afloat(field)
  claim is_fair(field, self, result)

  crossed = @cross_border(field, field.unwrapped(point, laps - @laps) - @point)
  :moved(start) = crossed else return crossed
  target = field.unwrapped(point, laps - start.laps)
  goal = field.place_in(start.cell, target)
  if field.holds(start.cell, target) {
    return :moved(Speck { ..start, place: goal, point: target })
  }

  // Along each axis, this is as far as the cell allows, and the share of the way that that is.
  limit = goal.map(share => share.clamp(0.0, 1.0))
  x_share = if limit.x == goal.x {
    1.0
  } else {
    (limit.x - start.place.x) / (goal.x - start.place.x)
  }

  y_share = if limit.y == goal.y {
    1.0
  } else {
    (limit.y - start.place.y) / (goal.y - start.place.y)
  }

  var place = start.place.mix(goal, min(x_share, y_share))
  if x_share <= y_share { place.x = limit.x }
  if y_share <= x_share { place.y = limit.y }
  :moved(start.moved_to(field, place))
}
