// Fields that wrap around, for the other tests to use.

import flowskeleton { Field, Mask }
import math { tau }
import random
import vectors { vec2 }
import ./flows { Wraps, sampled }

pub const four = [0.0, 1.0, 2.0, 3.0]

// A sine wave with a period of 4, at the whole numbers from 0 to 3.
pub fn wave(at: F64) -> F64 {
  if at == 1.0 { 1.0 } else if at == 3.0 { -1.0 } else { 0.0 }
}

// A pendulum with no friction. Its eddy is on the seam if the pull is -1, and its saddle if it's 1.
pub fn swing(pull: F64, period: F64? = 4.0) -> Field {
  sampled(four, [-2.0, 0.0, 2.0], p => vec2(p.y, pull * wave(p.x)), x_period: period)
}

// A wind around the equator, with a saddle at (135, 0) and a sink at (292.5, 0).
pub fn belt(mask: Mask = :clear) -> Field {
  sampled([0.0, 90.0, 180.0, 270.0], [-30.0, 0.0, 30.0], p => {
    vec2(min(p.x / 45.0 - 3.0, 1.0), -p.y / 30.0)
  }, mask, x_period: 360.0)
}

// A source, two saddles and a sink, on a grid that wraps both ways.
pub fn torus() -> Field {
  sampled(four, four, p => vec2(wave(p.x), wave(p.y)), x_period: 4.0, y_period: 4.0)
}

// A steady drift and a few waves that hardly spread, which fit around 8 by 8 cells of size 1.
pub fn wrapped_current(seed: u32, wraps: Wraps) -> Field {
  var rng = random.new(seed)
  waves = List.filled_by(5, _ => {
    (
      vec2(F64(rng.below(3) - 1), F64(rng.below(2) + 1)) * (tau / 8.0),
      rng.normal(),
      rng.float() * tau,
    )
  })

  (spread, drift) = (0.02 * rng.float(), 0.3 * rng.normal())
  axis = List.filled_by(8, at => F64(at))
  sampled(
    axis,
    axis,
    point => {
      var flow = vec2(drift, 0.0)
      for (along, size, phase) in waves {
        flow += (vec2(-along.y, along.x) + along * spread)
          * (size * (along.dot(point) + phase).cos())
      }

      flow
    },
    x_period: if wraps.along_x { 8.0 } else { none },
    y_period: if wraps.along_y { 8.0 } else { none },
  )
}
