// Moves a drifting speck one step at a time. A step never spans two cells: it ends at the border,
// and the next one starts by asking whether the cell beyond is open.

import vectors { vec2 }
import ./arc { Arc }
import ./field { Cell, Field }
import ./patch { Patch, Vec, rounding }

pub table Way | sign: F64 {
  downstream  | 1.0
  upstream    | -1.0
}

// The place is the point as shares of the cell. Steps go by the place, so their accuracy doesn't
// depend on how far the grid is from the origin.
pub data Speck { cell: Cell, place: Vec, point: Vec }

pub fn Speck.at(field: Field, point: Vec) -> Speck? {
  cell = try field.open_cells_at(point).first()
  Speck { cell, place: field.place_in(cell, point), point }
}

pub type Step = moved(Speck) | at_edge | at_obstacle | stalled

// Returns the flow in shares of the cell per unit of time, at a speed of about 1.
fn rates_in(field: Field, cell: Cell, way: Way) -> Patch {
  size = field.cell_size(cell)
  shorter = min(size.x, size.y)
  scale = vec2(shorter / size.x, shorter / size.y) * way.sign
  field.patch(cell).at_unit_speed().map(arrow => arrow * scale).at_unit_speed()
}

// Along one axis, returns 1 or -1 if the speck is on a side of its cell and heading out.
fn crossing(share: F64, rate: F64) -> Int {
  if share >= 1.0 and rate > 0.0 { 1 } else if share <= 0.0 and rate < 0.0 { -1 } else { 0 }
}

// Moves a speck about `longest` at most, along each axis.
pub fn Speck.step(self, field: Field, way: Way, longest: F64) -> Step {
  var rates = rates_in(field, @cell, way)
  heading = rates.at(@place)
  if heading.max_abs_component() <= rounding { return :stalled }

  right = crossing(@place.x, heading.x)
  up = crossing(@place.y, heading.y)
  cell = Cell { column: @cell.column + right, row: @cell.row + up }
  if cell != @cell {
    if not field.has_cell(cell) { return :at_edge }
    if not field.is_open(cell) { return :at_obstacle }

    // Two masked cells that meet at a corner leave no gap between them.
    beside = Cell { column: cell.column, row: @cell.row }
    above = Cell { column: @cell.column, row: cell.row }
    if not field.is_open(beside) and not field.is_open(above) { return :at_obstacle }
    rates = rates_in(field, cell, way)
  }

  start = @place - vec2(F64(right), F64(up))
  rate = rates.at(start)
  if rate.max_abs_component() <= rounding { return :stalled }

  place = Arc(rates, start).end(longest / (rate * field.cell_size(cell)).max_abs_component())
  if cell == @cell and place == @place { return :stalled }
  :moved(Speck { cell, place, point: field.point_in(cell, place) })
}
