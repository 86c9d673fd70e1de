// A straight stroke that may stand in for a stretch of a line.

import ./patch { Vec }

pub type Stroke {
  pub readonly from: Vec,
  pub readonly to: Vec,

  // The way from one end to the other, scaled to a length below 1 so that its products neither
  // overflow nor vanish. The scale is a power of two, so an exact distance stays exact.
  heading: Vec,
  heading_length: F64,
}

// Returns none if the ends are equal, or aren't a finite distance apart.
pub fn Stroke.between(from: Vec, to: Vec) -> Stroke? {
  along = to - from
  if from == to or not along.is_finite() { return none }
  (_, exponent) = along.max_abs_component().frexp()
  heading = along.map(part => part.ldexp(-1 - exponent))
  Stroke { from, to, heading, heading_length: heading.length() }
}

// Says whether a point is within the distance of the stroke itself, and not of its extension. A
// point that isn't finite never is.
pub fn Stroke.is_near(self, point: Vec, distance: F64) -> Bool {
  if (point - @from).dot(@heading) <= 0.0 { return gap(@from, point) <= distance }
  if (point - @to).dot(@heading) >= 0.0 { return gap(@to, point) <= distance }
  (point - @from).cross(@heading).abs() <= distance * @heading_length
}

// Unlike a vector's own length, this doesn't square the components, so it works at any scale.
pub fn gap(a: Vec, b: Vec) -> F64 { (a.x - b.x).hypot(a.y - b.y) }
