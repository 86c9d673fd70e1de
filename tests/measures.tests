// Plain ways to measure a skeleton, which use only what a caller sees.

import flowskeleton { Cell, Field, Kind, Line, Skeleton, Vec }

pub fn all_lines(skeleton: Skeleton) -> List<Line> { skeleton.separatrices + skeleton.streamlines }

pub fn cells_of(field: Field) -> List<Cell> {
  columns = field.xs.size - 1
  List.filled_by(columns * (field.ys.size - 1), at => Cell {
    column: at % columns,
    row: at / columns,
  })
}

pub fn touches(field: Field, cell: Cell, point: Vec) -> Bool {
  field.xs[cell.column] <= point.x <= field.xs[cell.column + 1]
    and field.ys[cell.row] <= point.y <= field.ys[cell.row + 1]
}

// Two points in a row are a jump if they're a whole period apart, which no cell is wide.
pub fn is_jump(field: Field, from: Vec, to: Vec) -> Bool {
  (field.x_period is not none and (to.x - from.x).abs() == field.extent().x)
    or (field.y_period is not none and (to.y - from.y).abs() == field.extent().y)
}

pub fn jumps_of(field: Field, line: Line) -> List<(Vec, Vec)> {
  segments_of(line).filter(((from, to)) => is_jump(field, from, to))
}

pub fn segments_of(line: Line) -> List<(Vec, Vec)> {
  List.filled_by(line.points.size - 1, at => (line.points[at], line.points[at + 1]))
}

pub fn length_of(field: Field, line: Line) -> F64 {
  var length = 0.0
  for (from, to) in segments_of(line) {
    if not is_jump(field, from, to) { length += (to - from).length() }
  }

  length
}

pub fn distance_to_segment(point: Vec, from: Vec, to: Vec) -> F64 {
  along = to - from
  share = ((point - from).dot(along) / max(along.length_squared(), 1e-300)).clamp(0.0, 1.0)
  (from + along * share - point).length()
}

pub fn distance_to_line(point: Vec, line: Line) -> F64 {
  var nearest = F64.infinity()
  for at in 1..line.points.size {
    nearest = min(nearest, distance_to_segment(point, line.points[at - 1], line.points[at]))
  }

  nearest
}

// Moves this far with the flow, or against it if the stride is negative, by Runge-Kutta.
pub fn drifted(field: Field, point: Vec, stride: F64) -> Vec? {
  a = (try field.velocity_at(point)).normalize_or_zero() * stride
  b = (try field.velocity_at(point + a / 2.0)).normalize_or_zero() * stride
  c = (try field.velocity_at(point + b / 2.0)).normalize_or_zero() * stride
  d = (try field.velocity_at(point + c)).normalize_or_zero() * stride
  point + (a + b * 2.0 + c * 2.0 + d) / 6.0
}

// Says whether a line could end at this kind of stop. The sign is -1 if it's followed upstream.
pub fn takes_in(kind: Kind, sign: F64) -> Bool {
  match kind {
    :saddle => false
    :sink | :swirl(_, :inward) => sign > 0.0
    :source | :swirl(_, :outward) => sign < 0.0
    :undetermined | :swirl(_, :undetermined) => true
  }
}
