// Thins lines of 100,000 points through the built package, each in under a second.

import flowskeleton { Field, Line, Vec, evenly }
import math { tau }
import random
import vectors { vec2 }
import ./checks { check }

const count = 100_000

// A grid of 1,000 by 1,000 cells, from -1 to 1 each way, with a block of them masked in a corner.
fn harbor() -> Field {
  axis = evenly(-1.0, 1.0, 1_001)
  mask = List.filled_by(1_000_000, at => at % 1_000 < 100 and at / 1_000 < 100)
  Field.new(axis, axis, List.filled(1_001 * 1_001, vec2(1.0, 0.0)), :cells(mask))
}

// The shape is given each point's position in the line, as a share of the whole.
fn check_shape(field: Field, name: Str, shape: fn(F64) -> Vec) {
  points = List.filled_by(count, at => shape(F64(at) / F64(count - 1)))
  line = Line { points, upstream: :stalled, downstream: :stalled }
  for distance in [1e-9, 1e-4, 0.01, 0.1, 0.4, 0.9, 5.0] {
    started = Clock.monotonic()
    thin = line.thinned(field, distance)
    took = Clock.monotonic() - started
    Log.line("{name} at {distance}: {thin.points.size} points, {took}")
    check(took < 1s, "a line to take under a second")
  }
}

fn around(laps: F64) -> Vec { vec2((tau * laps).cos(), (tau * laps).sin()) }

fn main() {
  field = harbor()
  var rng = random.new(1)
  check_shape(field, "straight", share => vec2(2.0 * share - 1.0, share - 0.5))
  check_shape(field, "into the mask", share => vec2(1.0, 1.0) * (1.0 - 2.0 * share))
  for laps in [100.0, 1_000.0, 10_000.0] {
    check_shape(field, "{laps} laps out", share => around(laps * share) * share)
    check_shape(field, "{laps} laps in", share => around(laps * share) * (1.0 - share))
  }

  check_shape(field, "back and forth", share => vec2(around(share * 25_000.0).x * share, 0.0))
  check_shape(field, "noisy", share => vec2(share, 0.01 * rng.normal()))
  check_shape(field, "a dot", _ => vec2(0.5, 0.5))
  check_shape(field, "a dot that leaves the mask", share => vec2(share.floor() - 0.9, -0.9))

  // With no mask, it doesn't matter how many cells a stroke crosses.
  strip = Field.new(evenly(-1.0, 1.0, count), [-1.0, 1.0], List.filled(2 * count, vec2(1.0, 0.0)))
  check_shape(strip, "on a fine grid", share => around(10_000.0 * share) * share)
}
