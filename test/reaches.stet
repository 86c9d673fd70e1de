// Checks that a wide reach is no slower than a narrow one, in noise that's full of eddies. Many
// curves there pass one stop and then circle another, and mustn't be followed on and on.

import flowskeleton { Field, Options, evenly }
import random
import vectors { vec2 }
import ./checks { check }

const side = 200

fn time_for(field: Field, reach: F64) -> Duration {
  started = Clock.monotonic()
  _ = flowskeleton.analyze(field, 0.1, Options { reach })
  Clock.monotonic() - started
}

fn main() {
  // The flow runs along the contours of random heights.
  var rng = random.new(1)
  heights = List.filled_by(side * (side + 3), _ => rng.normal())
  arrows = List.filled_by(side * side, at => {
    middle = at + side + 1
    vec2(heights[middle + side] - heights[middle - side], heights[middle - 1] - heights[middle + 1])
  })

  axis = evenly(0.0, 1.0, side)
  field = Field.new(axis, axis, arrows)
  (narrow, wide) = (time_for(field, 0.1), time_for(field, 0.5))
  Log.line("{wide} at a reach of 0.5, and {narrow} at 0.1")
  check(wide <= narrow * 3, "a wide reach to be quick")
}
