// What it means for a line or a stop to keep the rules. These are only for claims, and are never
// run.

import vectors { vec2 }
import ./field { Cell, Field }
import ./kinds { Kind }
import ./lines { Ending, Line }
import ./patch { Patch, Vec }
import ./speck { Way }
import ./stops { Stop }
import ./zeros

// The two points are equal, or are on the two sides of a seam.
pub spec fn is_same_place(field: Field, a: Vec, b: Vec) -> Bool {
  is_same_along(field.xs, field.x_period, a.x, b.x)
    and is_same_along(field.ys, field.y_period, a.y, b.y)
}

pub spec fn is_jump(field: Field, a: Vec, b: Vec) -> Bool { a != b and is_same_place(field, a, b) }

spec fn is_same_along(sides: [F64], period: F64?, a: F64, b: F64) -> Bool {
  a == b or (period is not none and is_outermost(sides, a) and is_outermost(sides, b))
}

spec fn is_outermost(sides: [F64], coordinate: F64) -> Bool {
  sides.size >= 1 and (coordinate == sides[0] or coordinate == sides[sides.size - 1])
}

// The point is below the first coordinate plus the period, on each axis that has one.
pub spec fn is_short_of_seams(field: Field, point: Vec) -> Bool {
  (field.x_period is none or point.x < field.xs[field.xs.size - 1])
    and (field.y_period is none or point.y < field.ys[field.ys.size - 1])
}

// The same place as the point, on whichever side of a seam the cell is.
pub spec fn seen_from(field: Field, cell: Cell, point: Vec) -> Vec {
  vec2(
    seen_along(field.xs, field.x_period, cell.column, point.x),
    seen_along(field.ys, field.y_period, cell.row, point.y),
  )
}

spec fn seen_along(sides: [F64], period: F64?, cell: Int, coordinate: F64) -> F64 {
  if period is none or sides.size < 2 { return coordinate }
  if cell == 0 and coordinate == sides[sides.size - 1] { return sides[0] }
  if cell == sides.size - 2 and coordinate == sides[0] { return sides[sides.size - 1] }
  coordinate
}

pub proof fn a_cell_touches_its_points(field: Field, cell: Cell, point: Vec) {
  require lies_in(field, cell, point)
  claim touches(field, cell, point)
}

// The point is in the cell or on its border, though it may be given on the other side of a seam.
pub spec fn touches(field: Field, cell: Cell, point: Vec) -> Bool {
  lies_in(field, cell, seen_from(field, cell, point))
}

// The point's own coordinates are in the cell or on its border.
pub spec fn lies_in(field: Field, cell: Cell, point: Vec) -> Bool {
  0 <= cell.column < field.xs.size - 1
    and 0 <= cell.row < field.ys.size - 1
    and field.xs[cell.column] <= point.x <= field.xs[cell.column + 1]
    and field.ys[cell.row] <= point.y <= field.ys[cell.row + 1]
}

pub spec fn is_in_open_cell(field: Field, point: Vec) -> Bool {
  any cell: Cell { field.is_open(cell) and touches(field, cell, point) }
}

pub spec fn corners_of(field: Field, cell: Cell) -> Patch {
  Patch {
    south_west: field.sample(cell.column, cell.row),
    south_east: field.sample(cell.column + 1, cell.row),
    north_west: field.sample(cell.column, cell.row + 1),
    north_east: field.sample(cell.column + 1, cell.row + 1),
  }
}

// A coordinate is this share of the way from low to high, as nearly as a float can be.
spec fn is_partway(low: F64, high: F64, share: F64, coordinate: F64) -> Bool {
  if share == 1.0 {
    coordinate == high
  } else {
    coordinate == (low + (high - low) * share).max_ignoring_nan(low).min_ignoring_nan(high)
  }
}

pub spec fn is_place(field: Field, cell: Cell, place: Vec, point: Vec) -> Bool {
  lies_in(field, cell, point)
    and is_partway(field.xs[cell.column], field.xs[cell.column + 1], place.x, point.x)
    and is_partway(field.ys[cell.row], field.ys[cell.row + 1], place.y, point.y)
}

// The point is in an open cell, and that cell's flow stops there.
pub spec fn flow_stops_at(field: Field, point: Vec) -> Bool {
  any cell: Cell {
    any place: Vec {
      field.is_open(cell)
        and is_place(field, cell, place, seen_from(field, cell, point))
        and zeros.is_zero_of(corners_of(field, cell), place)
    }
  }
}

pub proof fn a_zero_is_a_stop(field: Field, cell: Cell, place: Vec) {
  require field.is_open(cell), zeros.is_zero_of(field.patch(cell), place)
  claim flow_stops_at(field, field.on_first_side(field.point_in(cell, place)))

  prove identical(field.patch(cell), corners_of(field, cell))
  prove is_place(field, cell, place, field.point_in(cell, place))
}

// A cell is listed as calm just if the solver finds it so. Each zero that it finds there is a stop,
// unless that's on the border of a calm cell.
pub spec fn is_reported(field: Field, cell: Cell, stops: [Stop], calm_cells: [Cell]) -> Bool {
  if not field.is_open(cell) { return not calm_cells.has(cell) }
  :isolated(places) = zeros.find(field.patch(cell)) else return calm_cells.has(cell)
  not calm_cells.has(cell) and every place in places {
    point = field.point_in(cell, place)
    stops.any(stop => is_same_place(field, stop.at, point))
      or calm_cells.any(calm => touches(field, calm, point))
  }
}

// The offset from one point of the grid to another, by the shorter way around.
pub spec fn offset_between(field: Field, from: Vec, to: Vec) -> Vec {
  vec2(
    shorter_along(field.xs, field.x_period, to.x - from.x),
    shorter_along(field.ys, field.y_period, to.y - from.y),
  )
}

spec fn shorter_along(sides: [F64], period: F64?, offset: F64) -> F64 {
  if period is none or sides.size < 2 { return offset }
  around = sides[sides.size - 1] - sides[0]
  offset - (offset / around).round() * around
}

// The point is this near to the stop, measured in the smallest cells around there.
pub spec fn is_within_reach(field: Field, stop: Vec, point: Vec, reach: F64) -> Bool {
  any home: Cell {
    touches(field, home, stop)
      and (offset_between(field, stop, point) / field.finest_size_around(home)).length() <= reach
  }
}

// A cell is convex, so the whole segment between two such points is in it.
pub spec fn share_an_open_cell(field: Field, a: Vec, b: Vec) -> Bool {
  any cell: Cell {
    field.is_open(cell) and lies_in(field, cell, a) and lies_in(field, cell, b)
  }
}

// A segment is in one open cell, or is a jump from one side of a seam to the same place on the
// other.
pub spec fn is_fair_segment(field: Field, a: Vec, b: Vec) -> Bool {
  share_an_open_cell(field, a, b)
    or (is_jump(field, a, b) and is_in_open_cell(field, a) and is_in_open_cell(field, b))
}

pub spec fn stays_in_open_cells(field: Field, points: [Vec]) -> Bool {
  every at in 1..points.size { is_fair_segment(field, points[at - 1], points[at]) }
}

// The line has a segment from this point to the next, which isn't a jump.
pub spec fn is_drawn(field: Field, points: [Vec], at: Int) -> Bool {
  0 <= at < points.size - 1 and not is_jump(field, points[at], points[at + 1])
}

// Where the pen goes down or comes up, among this many of a line's points.
pub spec fn tips(field: Field, points: [Vec], count: Int) -> [Vec] {
  decreases max(count, 0)

  if count <= 0 or count > points.size { return [] }
  before = tips(field, points, count - 1)
  is_tip = is_drawn(field, points, count - 2) != is_drawn(field, points, count - 1)
  if is_tip { before + [points[count - 1]] } else { before }
}

// An axis that has a period has no edge.
pub spec fn is_on_edge(field: Field, point: Vec) -> Bool {
  (field.x_period is none and is_outermost(field.xs, point.x))
    or (field.y_period is none and is_outermost(field.ys, point.y))
}

pub spec fn touches_obstacle(field: Field, point: Vec) -> Bool {
  any cell: Cell { touches(field, cell, point) and not field.is_open(cell) }
}

// It makes no difference on which side of a seam a point is given.
pub proof fn either_side_will_do(field: Field, a: Vec, b: Vec) {
  require is_same_place(field, a, b)
  claim every cell: Cell { touches(field, cell, a) == touches(field, cell, b) }
  claim is_in_open_cell(field, a) == is_in_open_cell(field, b)
  claim is_on_edge(field, a) == is_on_edge(field, b)
  claim touches_obstacle(field, a) == touches_obstacle(field, b)
}

// A line that names a place as its reason for ending really ends there.
pub spec fn ends_where_it_says(field: Field, stops: [Stop], ending: Ending, end: Vec) -> Bool {
  match ending {
    :stop(index) => 0 <= index < stops.size and end == stops[index].at
    :edge => is_on_edge(field, end)
    :obstacle => touches_obstacle(field, end)
    :stalled | :crowded | :closed | :cycle | :step_limit => true
  }
}

pub spec fn is_sound(field: Field, stops: [Stop], line: Line) -> Bool {
  line.points.size >= 2
    and stays_in_open_cells(field, line.points)
    and ends_where_it_says(field, stops, line.upstream, line.points[0])
    and ends_where_it_says(field, stops, line.downstream, line.points[line.points.size - 1])
    and if line.upstream is :closed or line.downstream is :closed {
      line.points[0] == line.points[line.points.size - 1]
    } else {
      true
    }
}

pub proof fn a_line_is_in_open_cells(field: Field, points: [Vec]) {
  require points.size >= 2, stays_in_open_cells(field, points)
  claim every point in points { is_in_open_cell(field, point) }

  // Each point is an end of the segment before it, or of the first.
  prove every at, point in points { is_in_open_cell(field, point) } by {
    prove is_fair_segment(field, points[max(at, 1) - 1], points[max(at, 1)])
  }
}

pub proof fn a_line_can_be_reversed(field: Field, points: [Vec]) {
  require stays_in_open_cells(field, points)
  claim stays_in_open_cells(field, points.reversed())

  prove every at in 1..points.size { is_fair_segment(field, points[at], points[at - 1]) }
}

// Nothing drifts into a stop that the flow leaves, or out of one that it enters.
pub spec fn can_end_at(kind: Kind, way: Way) -> Bool {
  match way {
    :downstream => kind is not (:source | :swirl(_, :outward))
    :upstream => kind is not (:sink | :swirl(_, :inward))
  }
}

// A line of this many points could end this way.
pub spec fn could_end(stops: [Stop], max_steps: Int, size: Int, way: Way, ending: Ending) -> Bool {
  match ending {
    :stop(index) => stops.get(index) is some(stop) and can_end_at(stop.kind, way)
    :step_limit => size > max_steps
    :edge | :obstacle | :stalled | :crowded | :closed | :cycle => true
  }
}

pub spec fn has_possible_endings(stops: [Stop], max_steps: Int, line: Line) -> Bool {
  could_end(stops, max_steps, line.points.size, :upstream, line.upstream)
    and could_end(stops, max_steps, line.points.size, :downstream, line.downstream)
}

// At most two of the curves leave a saddle, and at most two arrive.
pub spec fn has_no_extra_curves(separatrices: [Line], saddle: Int) -> Bool {
  separatrices.count(line => line.upstream == :stop(saddle)) <= 2
    and separatrices.count(line => line.downstream == :stop(saddle)) <= 2
}
