// Fields that wrap around, for the other tests to use.

import flowskeleton { Field, Mask }
import vectors { vec2 }
import ./flows { sampled }

pub const four = [0.0, 1.0, 2.0, 3.0]

// A sine wave with a period of 4, at the whole numbers from 0 to 3.
pub fn wave(at: F64) -> F64 {
  if at == 1.0 { 1.0 } else if at == 3.0 { -1.0 } else { 0.0 }
}

// A pendulum with no friction. Its eddy is on the seam if the pull is -1, and its saddle if it's 1.
pub fn swing(pull: F64, period: F64? = 4.0) -> Field {
  sampled(four, [-2.0, 0.0, 2.0], p => vec2(p.y, pull * wave(p.x)), x_period: period)
}

// A wind around the equator, with a saddle at (135, 0) and a sink at (292.5, 0).
pub fn belt(mask: Mask = :clear) -> Field {
  sampled([0.0, 90.0, 180.0, 270.0], [-30.0, 0.0, 30.0], p => {
    vec2(min(p.x / 45.0 - 3.0, 1.0), -p.y / 30.0)
  }, mask, x_period: 360.0)
}

// A source, two saddles and a sink, on a grid that wraps both ways.
pub fn torus() -> Field {
  sampled(four, four, p => vec2(wave(p.x), wave(p.y)), x_period: 4.0, y_period: 4.0)
}
