// Plain ways to measure a skeleton, which use only what a caller sees.

import flowskeleton { Cell, Field, Kind, Line, Skeleton, Vec }

pub fn all_lines(skeleton: Skeleton) -> List<Line> { skeleton.separatrices + skeleton.streamlines }

pub fn cells_of(field: Field) -> List<Cell> {
  columns = field.xs.size - 1
  List.filled_by(columns * (field.ys.size - 1), at => Cell {
    column: at % columns,
    row: at / columns,
  })
}

pub fn touches(field: Field, cell: Cell, point: Vec) -> Bool {
  field.xs[cell.column] <= point.x <= field.xs[cell.column + 1]
    and field.ys[cell.row] <= point.y <= field.ys[cell.row + 1]
}

pub fn distance_to_segment(point: Vec, from: Vec, to: Vec) -> F64 {
  along = to - from
  share = ((point - from).dot(along) / max(along.length_squared(), 1e-300)).clamp(0.0, 1.0)
  (from + along * share - point).length()
}

pub fn distance_to_line(point: Vec, line: Line) -> F64 {
  var nearest = F64.infinity()
  for at in 1..line.points.size {
    nearest = min(nearest, distance_to_segment(point, line.points[at - 1], line.points[at]))
  }

  nearest
}

// Moves this far with the flow, or against it if the stride is negative, by Runge-Kutta.
pub fn drifted(field: Field, point: Vec, stride: F64) -> Vec? {
  a = (try field.velocity_at(point)).normalize_or_zero() * stride
  b = (try field.velocity_at(point + a / 2.0)).normalize_or_zero() * stride
  c = (try field.velocity_at(point + b / 2.0)).normalize_or_zero() * stride
  d = (try field.velocity_at(point + c)).normalize_or_zero() * stride
  point + (a + b * 2.0 + c * 2.0 + d) / 6.0
}

// Says whether a line could end at this kind of stop. The sign is -1 if it's followed upstream.
pub fn takes_in(kind: Kind, sign: F64) -> Bool {
  match kind {
    :saddle => false
    :sink | :swirl(_, :inward) => sign > 0.0
    :source | :swirl(_, :outward) => sign < 0.0
    :undetermined | :swirl(_, :undetermined) => true
  }
}
