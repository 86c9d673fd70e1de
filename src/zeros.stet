// Solves for the places in one cell where the flow stops.
//
// Whether a zero is inside a cell, on a side or beyond it is decided by the sign of the cross
// product of that side's two arrows, and never by where a rounded solution lands. The two cells
// that share a side get the same sign, so they can't both keep a zero or both pass it over.

import vectors { vec2 }
import ./patch { Patch, Vec, largest_of, rounding }

// At a zero, each component of the flow is at most this share of its largest size in the cell.
const stillness = 1e-8

// A calm cell's flow stops along a whole curve, or everywhere.
pub type Zeros = calm | isolated(List<Vec>)

// The place is in the cell, and neither component of the blend amounts to anything there.
pub spec fn is_zero_of(patch: Patch, place: Vec) -> Bool {
  Patch { south_west: a, south_east: b, north_west: c, north_east: d } = patch
  0.0 <= place.x <= 1.0
    and 0.0 <= place.y <= 1.0
    and vanishes_at(place, a.x, b.x, c.x, d.x)
    and vanishes_at(place, a.y, b.y, c.y, d.y)
}

spec fn vanishes_at(place: Vec, a: F64, b: F64, c: F64, d: F64) -> Bool {
  largest = largest_of(a, b, c, d)
  south = a / largest * (1.0 - place.x) + b / largest * place.x
  north = c / largest * (1.0 - place.x) + d / largest * place.x
  largest == 0.0 or (south * (1.0 - place.y) + north * place.y).abs() <= 1e-8
}

// Returns the zeros in a cell and on its border, as shares of its width and height.
pub fn find(unscaled: Patch) -> Zeros {
  claim never panics
  claim terminates
  claim if unscaled.is_finite() and result is :isolated(places) {
    every place in places { is_zero_of(unscaled, place) }
  }

  if keeps_a_sign(unscaled) { return :isolated([]) }

  patch = near_unit_size(unscaled)
  Patch { south_west, south_east, north_west, north_east } = patch
  across = parallel_where(south_west, south_east, north_west, north_east)
  up = parallel_where(south_west, north_west, south_east, north_east)
  if is_calm(patch, across, up) { return :calm }

  var places = List<Vec>()
  if is_still(south_west) { places.push(vec2(0.0, 0.0)) }
  if is_still(south_east) { places.push(vec2(1.0, 0.0)) }
  if is_still(north_west) { places.push(vec2(0.0, 1.0)) }
  if is_still(north_east) { places.push(vec2(1.0, 1.0)) }
  if zero_between(south_west, south_east) is some(x) { places.push(vec2(x, 0.0)) }
  if zero_between(north_west, north_east) is some(x) { places.push(vec2(x, 1.0)) }
  if zero_between(south_west, north_west) is some(y) { places.push(vec2(0.0, y)) }
  if zero_between(south_east, north_east) is some(y) { places.push(vec2(1.0, y)) }
  places.extend(inner_zeros(across, up).map(guess => corrected(patch, guess)))

  // If even that isn't a zero, the components share a factor too nearly for the sums to part them.
  if places.all(place => stops_at(unscaled, place)) { :isolated(places) } else { :calm }
}

// Says whether the flow at a place is next to nothing, beside the flow at the cell's corners.
fn stops_at(patch: Patch, place: Vec) -> Bool {
  claim if patch.is_finite() { result == is_zero_of(patch, place) }

  if not (0.0 <= place.x <= 1.0 and 0.0 <= place.y <= 1.0) { return false }
  largest = patch.largest()
  flow = patch.map(arrow => arrow / largest).at(place)
  prove if patch.is_finite() {
    Patch { south_west: a, south_east: b, north_west: c, north_east: d } = patch
    (largest.x == 0.0 or identical(largest.x, largest_of(a.x, b.x, c.x, d.x)))
      and (largest.y == 0.0 or identical(largest.y, largest_of(a.y, b.y, c.y, d.y)))
  }

  (largest.x == 0.0 or flow.x.abs() <= stillness)
    and (largest.y == 0.0 or flow.y.abs() <= stillness)
}

// A guess's two shares come from separate polynomials. In a cell that's nearly calm, rounding moves
// each of them a long way, and by different amounts. So this keeps one, and finds the other from
// it.
fn corrected(patch: Patch, guess: Vec) -> Vec {
  if stops_at(patch, guess) { return guess }

  y = slowest_between(patch.at(vec2(guess.x, 0.0)), patch.at(vec2(guess.x, 1.0)))
  if stops_at(patch, vec2(guess.x, y)) { return vec2(guess.x, y) }
  vec2(slowest_between(patch.at(vec2(0.0, guess.y)), patch.at(vec2(1.0, guess.y))), guess.y)
}

// Returns how far from a to b their blend is shortest.
fn slowest_between(a: Vec, b: Vec) -> F64 {
  (a.dot(a - b) / (a - b).length_squared()).clamp(0.0, 1.0)
}

// Rules out most cells cheaply: one component is positive at every corner, or negative.
fn keeps_a_sign(patch: Patch) -> Bool {
  low = patch.lowest()
  high = patch.highest()
  low.x > 0.0 or low.y > 0.0 or high.x < 0.0 or high.y < 0.0
}

// Scales each component so that products can't overflow or vanish. It uses a power of two, which
// changes no digits, so two cells still get the very same answers about the side that they share.
fn near_unit_size(patch: Patch) -> Patch {
  largest = patch.largest()
  (_, x_exponent) = largest.x.frexp()
  (_, y_exponent) = largest.y.frexp()

  // These are negated out here, where it's known that they're small.
  (x_shift, y_shift) = (-x_exponent, -y_exponent)
  patch.map(arrow => vec2(arrow.x.ldexp(x_shift), arrow.y.ldexp(y_shift)))
}

fn is_still(arrow: Vec) -> Bool { arrow.x == 0.0 and arrow.y == 0.0 }

// Subtracts, and gives exactly zero if only rounding error is left.
fn difference(a: F64, b: F64) -> F64 {
  if (a - b).abs() <= rounding * (a.abs() + b.abs()) { 0.0 } else { a - b }
}

fn cross(a: Vec, b: Vec) -> F64 { difference(a.x * b.y, a.y * b.x) }

// Returns how far from a to b their blend is zero, if they point in opposite directions.
fn zero_between(a: Vec, b: Vec) -> F64? {
  if cross(a, b) != 0.0 or a.dot(b) >= 0.0 { return none }
  if a.x != 0.0 { a.x / (a.x - b.x) } else { a.y / (a.y - b.y) }
}

// The polynomial first * (1 - s)^2 + middle * s * (1 - s) + last * s^2.
type Quadratic { first: F64, middle: F64, last: F64 }

// A zero lies between arrows on opposite sides of the cell, which must then be parallel. This
// returns their cross product, as one runs from a0 to a1 and the other from b0 to b1.
fn parallel_where(a0: Vec, a1: Vec, b0: Vec, b1: Vec) -> Quadratic {
  middle = difference(cross(a0, b1), cross(b0, a1))
  Quadratic { first: cross(a0, b0), middle, last: cross(a1, b1) }
}

fn Quadratic.vanishes(self) -> Bool { @first == 0.0 and @middle == 0.0 and @last == 0.0 }

fn Quadratic.discriminant(self) -> F64 { difference(@middle * @middle, 4.0 * @first * @last) }

fn Quadratic.magnitude(self) -> F64 { @middle * @middle + 4.0 * (@first * @last).abs() }

// Returns the root at which the polynomial has this slope, if it's strictly between 0 and 1. The
// slope is a square root of the discriminant. Neither form of the formula cancels where it's used.
fn Quadratic.inner_root(self, slope: F64) -> F64? {
  (before, after) = if slope * @middle <= 0.0 {
    (slope - @middle, 2.0 * @last)
  } else {
    (2.0 * @first, -slope - @middle)
  }

  if before * after > 0.0 { before / (before + after) } else { none }
}

fn is_calm(patch: Patch, across: Quadratic, up: Quadratic) -> Bool {
  if not across.vanishes() and not up.vanishes() { return false }

  // The two components share a factor, so any zero that isn't just a corner is part of a curve.
  ring = [patch.south_west, patch.south_east, patch.north_east, patch.north_west]
  for at, corner in ring {
    if is_still(corner) and is_still(ring[(at + 1) % 4]) { return true }
    if ring.any(other => zero_between(corner, other) is not none) { return true }
  }

  false
}

// At a zero, the slope of `across` is the determinant of the flow's slopes, and the slope of `up`
// is its negative. That pairs each root of one with a root of the other.
fn inner_zeros(across: Quadratic, up: Quadratic) -> List<Vec> {
  // The two have the same discriminant, and the smaller loses less to rounding.
  smaller = if across.magnitude() <= up.magnitude() { across } else { up }
  discriminant = smaller.discriminant()
  if discriminant < 0.0 { return [] }

  slopes: List<F64> = if discriminant == 0.0 {
    [0.0]
  } else {
    [discriminant.sqrt(), -discriminant.sqrt()]
  }

  slopes.filter_map(slope => vec2(try across.inner_root(slope), try up.inner_root(-slope)))
}
