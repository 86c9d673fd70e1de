// Plain ways to measure a skeleton, which use only what a caller sees.

import flowskeleton { Cell, Field, Kind, Line, Skeleton, Vec }
import vectors { vec2 }

pub fn all_lines(skeleton: Skeleton) -> List<Line> { skeleton.separatrices + skeleton.streamlines }

pub fn cells_of(field: Field) -> List<Cell> {
  columns = field.xs.size - 1
  List.filled_by(columns * (field.ys.size - 1), at => Cell {
    column: at % columns,
    row: at / columns,
  })
}

pub fn touches(field: Field, cell: Cell, point: Vec) -> Bool {
  field.xs[cell.column] <= point.x <= field.xs[cell.column + 1]
    and field.ys[cell.row] <= point.y <= field.ys[cell.row + 1]
}

// The periods, with zero for an axis that has none.
pub fn periods_of(field: Field) -> Vec { vec2(field.x_period else 0.0, field.y_period else 0.0) }

// Moves a point by whole periods, to be as near to another as it can.
pub fn copy_near(periods: Vec, point: Vec, near: Vec) -> Vec {
  laps =
    ((near - point) / periods).map(share => if share.is_finite() { share.round() } else { 0.0 })
  point + laps * periods
}

// The moves by whole periods that take the grid to itself, and to each copy that touches it.
pub fn shifts_of(periods: Vec) -> List<Vec> {
  var shifts = List<Vec>()
  for at in 0..9 {
    shifts.push_unique(vec2(F64(at % 3 - 1), F64(at / 3 - 1)) * periods)
  }

  shifts
}

// Returns the cells that touch a point, the south-western one first. Each comes with the point as
// it is on that cell's side of any seam.
pub fn cells_at(field: Field, point: Vec) -> List<(Cell, Vec)> {
  sides_of(field.ys, field.y_period, point.y).flat_map(y => {
    sides_of(field.xs, field.x_period, point.x).flat_map(x => {
      cells_of(field)
        .filter(cell => touches(field, cell, vec2(x, y)))
        .map(cell => (cell, vec2(x, y)))
    })
  })
}

fn sides_of(axis: [F64], period: F64?, at: F64) -> List<F64> {
  ends: List<F64> = [axis[axis.size - 1], axis[0]]
  if period is not none and ends.has(at) { ends } else { [at] }
}

// Two points in a row are a jump if they're a whole period apart, which no cell is wide.
pub fn is_jump(field: Field, from: Vec, to: Vec) -> Bool {
  (field.x_period is not none and (to.x - from.x).abs() == field.extent().x)
    or (field.y_period is not none and (to.y - from.y).abs() == field.extent().y)
}

// Returns the points without their jumps, as if the grid were laid out again and again. The first
// point stays where it is.
pub fn unrolled(field: Field, points: [Vec]) -> List<Vec> {
  var path: List<Vec> = [points[0]], shift = vec2(0.0, 0.0)
  for at in 1..points.size {
    (from, to) = (points[at - 1], points[at])
    if is_jump(field, from, to) { shift += from - to } else { path.push(to + shift) }
  }

  path
}

pub fn jumps_of(field: Field, line: Line) -> List<(Vec, Vec)> {
  segments_of(line).filter(((from, to)) => is_jump(field, from, to))
}

pub fn segments_of(line: Line) -> List<(Vec, Vec)> {
  List.filled_by(line.points.size - 1, at => (line.points[at], line.points[at + 1]))
}

pub fn length_of(field: Field, line: Line) -> F64 {
  var length = 0.0
  for (from, to) in segments_of(line) {
    if not is_jump(field, from, to) { length += (to - from).length() }
  }

  length
}

pub fn distance_to_segment(point: Vec, from: Vec, to: Vec) -> F64 {
  along = to - from
  share = ((point - from).dot(along) / max(along.length_squared(), 1e-300)).clamp(0.0, 1.0)
  (from + along * share - point).length()
}

pub fn distance_to_line(point: Vec, line: Line) -> F64 {
  var nearest = F64.infinity()
  for at in 1..line.points.size {
    nearest = min(nearest, distance_to_segment(point, line.points[at - 1], line.points[at]))
  }

  nearest
}

// The same for a line that may jump, by the shortest way around the grid.
pub fn distance_around(field: Field, point: Vec, line: Line) -> F64 {
  periods = periods_of(field)
  if periods == vec2(0.0, 0.0) { return distance_to_line(point, line) }

  var nearest = F64.infinity()
  for at in 1..line.points.size {
    (from, to) = (line.points[at - 1], line.points[at])
    if is_jump(field, from, to) { continue }
    nearest = min(nearest, distance_to_segment(copy_near(periods, point, from), from, to))
  }

  nearest
}

// Moves this far with the flow, or against it if the stride is negative, by Runge-Kutta.
pub fn drifted(field: Field, point: Vec, stride: F64) -> Vec? {
  a = (try field.velocity_at(point)).normalize_or_zero() * stride
  b = (try field.velocity_at(point + a / 2.0)).normalize_or_zero() * stride
  c = (try field.velocity_at(point + b / 2.0)).normalize_or_zero() * stride
  d = (try field.velocity_at(point + c)).normalize_or_zero() * stride
  point + (a + b * 2.0 + c * 2.0 + d) / 6.0
}

// Says whether a line could end at this kind of stop. The sign is -1 if it's followed upstream.
pub fn takes_in(kind: Kind, sign: F64) -> Bool {
  match kind {
    :saddle => false
    :sink | :swirl(_, :inward) => sign > 0.0
    :source | :swirl(_, :outward) => sign < 0.0
    :undetermined | :swirl(_, :undetermined) => true
  }
}
