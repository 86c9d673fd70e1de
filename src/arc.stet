// A short piece of a speck's path through one cell, as a Taylor series in time.
//
// A cell's flow is a polynomial, so each term follows from those before it. The series says how far
// it can be trusted, slows down near a stop as the speck does, and gives every place along the way.

import vectors { vec2 }
import ./patch { Patch, Vec, rounding }

const degree = 14

// A few guesses find when an arc gets to a border, as exactly as floats can. Where it only grazes
// the border, each just halves the error.
const most_guesses = 60

// This share of an arc's time is too short to matter, but well above rounding error.
const instant = 1e-8

// A step may go this many cells at its first speed. That leaves room to spare, so that it doesn't
// stop just short of a border.
const most_cells = 1.25

// These limit what a term of the series may add to a step, as a share of what the first term does.
// The second keeps the speed within half of what it was, and its sideways part keeps the turn to a
// tenth of a radian, so that a step can be drawn straight. The third does the same job where the
// second happens to vanish, and the ninth makes sure that the series is falling off fast.
const second_share = 0.25
const sideways_share = 0.05
const third_share = 0.04
const ninth_share = 1e-8

pub type Arc { terms: [Vec; degree + 1] }

// Starts an arc at a place. The rates are in shares of the cell per unit of time.
pub fn Arc.new(rates: Patch, place: Vec) -> Arc {
  slopes = rates.slopes_at(place)
  twist = (rates.north_east - rates.north_west) - (rates.south_east - rates.south_west)
  var terms = [vec2(0.0, 0.0); degree + 1]
  terms[0] = place
  terms[1] = rates.at(place)
  for k in 1..degree {
    var product = 0.0
    for i in 1..k { product += terms[i].x * terms[k - i].y }
    change = slopes.per_x * terms[k].x + slopes.per_y * terms[k].y + twist * product
    terms[k + 1] = change * (1.0 / F64(k + 1))
  }

  Arc { terms }
}

fn Arc.at(self, time: F64) -> Vec {
  var place = @terms[degree]
  for k in reverse 0..degree { place = place * time + @terms[k] }
  place
}

// Returns how long the series stays accurate and the path stays nearly straight. In a time t, term
// k adds its size times t^k, and the first adds the speed times t. So the time at which it gets to
// its share is the root of degree k - 1 below, which is infinite if the term is zero.
fn Arc.trusted_time(self) -> F64 {
  speed = @terms[1].max_abs_component()
  across_the_cell = most_cells / speed
  steady = second_share * speed / @terms[2].max_abs_component()
  straight = sideways_share * @terms[1].length_squared() / @terms[1].cross(@terms[2]).abs()
  rough = min(across_the_cell, min(steady, straight))
  smooth = min(rough, (third_share * speed / @size_from(3, rough)).sqrt())
  close = min(smooth, eighth_root(ninth_share * speed / @size_from(9, smooth)))

  // In a narrow channel the terms fall off slowly, and so the last ones have to be kept down to
  // rounding error. Their root is slow to take, so it's only taken if it sets the limit.
  leeway = rounding * speed / @size_from(degree - 1, close)
  if close.powi(degree - 2) <= leeway {
    close
  } else {
    min(close, leeway.pow(1.0 / F64(degree - 2)))
  }
}

// This is quicker than `pow`.
fn eighth_root(number: F64) -> F64 { number.sqrt().sqrt().sqrt() }

// Returns the size of a term, or of the next one if that counts for more within this time. One term
// alone can be zero by symmetry, and would then say nothing about those that follow.
fn Arc.size_from(self, k: Int, time: F64) -> F64 {
  require 0 <= k < degree

  max(@terms[k].max_abs_component(), @terms[k + 1].max_abs_component() * time)
}

fn is_from_0_to_1(share: F64) -> Bool { 0.0 <= share <= 1.0 }
fn is_in_cell(place: Vec) -> Bool { is_from_0_to_1(place.x) and is_from_0_to_1(place.y) }

// Follows the arc for at most this long. If it leaves the cell, the place is exactly on the border.
pub fn Arc.end(self, time_limit: F64) -> Vec {
  var time = min(@trusted_time(), time_limit)

  // An arc can dip over a border and come back. It's farthest over about where it turns.
  turns = -@terms[1] / (@terms[2] * 2.0)
  for turn in [turns.x, turns.y] {
    if 0.0 < turn < time and not is_in_cell(@at(turn)) { time = turn }
  }

  whole_way = @at(time)
  if is_in_cell(whole_way) { return whole_way }

  exit = min(
    @time_inside(term => term.x, time, whole_way.x),
    @time_inside(term => term.y, time, whole_way.y),
  )

  // It's on each border that it's about to cross, so rounding can't make it miss a corner.
  (place, next) = (@at(exit), @at(exit + instant * time))
  vec2(
    if is_from_0_to_1(next.x) { place.x } else { next.x },
    if is_from_0_to_1(next.y) { place.y } else { next.y },
  ).map(share => share.clamp(0.0, 1.0))
}

// Returns how long one coordinate stays in the cell, given where it's got to by the time limit. Any
// overshoot would push a speck off its path at every border, and a saddle magnifies that greatly.
// This is Newton's method, kept between a time inside the cell and one outside.
fn Arc.time_inside(self, coordinate_of: fn(Vec) -> F64, limit: F64, end: F64) -> F64 {
  if is_from_0_to_1(end) { return limit }
  (start, border) = (coordinate_of(@terms[0]), end.clamp(0.0, 1.0))
  var inside = 0.0, outside = limit, time = limit * (border - start) / (end - start)

  // Even a speck that only grazes the border has to get somewhere.
  if start == border { (inside, time) = (instant * limit, limit) }
  for _ in 0..most_guesses {
    var speed = coordinate_of(@terms[degree]), change = 0.0
    for k in reverse 1..degree {
      change = change * time + speed
      speed = speed * time + coordinate_of(@terms[k])
    }

    // The speed is its mean since the start.
    miss = speed * time + (start - border)
    if (miss > 0.0) == (end > border) { outside = time } else { inside = time }
    guess = time - miss / (speed + change * time)
    if not (inside <= guess <= outside) {
      time = (inside + outside) / 2.0
    } else if (guess - time).abs() > instant * time {
      time = guess
    } else {
      return guess  // Each guess doubles the digits that are right, so this has them all.
    }
  }

  time
}
