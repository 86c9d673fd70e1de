// The flow inside one cell, blended from the arrows at its four corners. A place in the cell is
// given as a share of its width and of its height, each from 0 to 1.

import vectors { Vec2 }
import ./borderline { slowed }

pub type Vec = Vec2<F64>

// Such a point equals itself, so a claim can compare it with `==`.
pub spec fn has_no_nan(point: Vec) -> Bool { not point.x.is_nan() and not point.y.is_nan() }

// A number this much smaller than those it was worked out from is taken to be rounding error. It's
// well above one rounding, since the caller's samples have been through arithmetic of their own.
pub const rounding = 1e-10

pub data Patch { south_west: Vec, south_east: Vec, north_west: Vec, north_east: Vec }

pub spec fn Patch.is_finite(self) -> Bool {
  @south_west.is_finite()
    and @south_east.is_finite()
    and @north_west.is_finite()
    and @north_east.is_finite()
}

// This form is exact at both ends, so a flow that runs along a cell's side stays on it.
fn blend(a: Vec, b: Vec, share: F64) -> Vec { a * (1.0 - share) + b * share }

pub fn Patch.at(self, place: Vec) -> Vec {
  south = blend(@south_west, @south_east, place.x)
  north = blend(@north_west, @north_east, place.x)
  blend(south, north, place.y)
}

pub fn Patch.map(self, change: fn(Vec) -> Vec) -> Patch {
  Patch {
    south_west: change(@south_west),
    south_east: change(@south_east),
    north_west: change(@north_west),
    north_east: change(@north_east),
  }
}

// These three go by each component separately, and `largest` ignores signs.
pub fn Patch.lowest(self) -> Vec {
  @south_west.min(@south_east).min(@north_west).min(@north_east)
}

pub fn Patch.highest(self) -> Vec {
  @south_west.max(@south_east).max(@north_west).max(@north_east)
}

pub fn Patch.largest(self) -> Vec {
  claim if @is_finite() {
    result.x == largest_of(@south_west.x, @south_east.x, @north_west.x, @north_east.x)
      and result.y == largest_of(@south_west.y, @south_east.y, @north_west.y, @north_east.y)
  }

  @highest().max(-@lowest())
}

pub spec fn largest_of(a: F64, b: F64, c: F64, d: F64) -> F64 {
  max(max(a.abs(), b.abs()), max(c.abs(), d.abs()))
}

// How the flow changes with x, and with y.
pub data Slopes { per_x: Vec, per_y: Vec }

pub fn Patch.slopes_at(self, place: Vec) -> Slopes {
  Slopes {
    per_x: blend(@south_east - @south_west, @north_east - @north_west, place.y),
    per_y: blend(@north_west - @south_west, @north_east - @south_east, place.x),
  }
}

// Returns the same flow at a speed of about 1, where arithmetic can't overflow. Kinds and paths
// don't depend on speed.
pub fn Patch.at_unit_speed(self) -> Patch {
  claim if @is_finite() { identical(result, slowed(self)) }

  fastest = @largest().max_abs_component()
  if fastest == 0.0 { self } else { @map(arrow => arrow / fastest) }
}
