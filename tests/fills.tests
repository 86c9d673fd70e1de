// A fill value that the mask misses is refused, and a real flow isn't.

import flowskeleton { Cell, Field, Mask, Vec, analyze, evenly }
import random
import vectors { vec2 }
import ./flows { square }
import ./measures { cells_of }

// A steady wind on 5 by 5 samples, with another arrow in the middle.
fn wind(steady: Vec, middle: Vec, mask: Mask = :clear) -> Field {
  axis = evenly(0.0, 4.0, 5)
  Field.new(axis, axis, List.filled_by(25, at => if at == 12 { middle } else { steady }), mask)
}

fn refusal_of(steady: Vec, middle: Vec) -> Text? {
  _ = wind(steady, middle) catch reason { return "{reason}" }
  none
}

const middle_is_a_fill = "arrow 12 looks like a fill value, and should be masked"

test "a fill value in a steady wind is refused" {
  fill = each(vec2(9.97e36, 9.97e36), vec2(1.0, -1e20))
  expect refusal_of(vec2(1.0, 0.2), fill) == middle_is_a_fill
}

test "a steady wind has no stop and no calm cell once its fill value is masked" {
  mask = Mask.samples(List.filled_by(25, at => at == 12))
  skeleton = analyze(wind(vec2(1.0, 0.2), vec2(9.97e36, 9.97e36), mask), 0.5)
  expect skeleton.stops.is_empty() and skeleton.calm_cells.is_empty()
}

test "an arrow under 1e9 is never taken for a fill value" {
  breeze = vec2(0.05, 0.01)
  expect refusal_of(breeze, vec2(1e9, 0.0)) == middle_is_a_fill
  expect refusal_of(breeze, vec2(9e8, 0.0)) is none
  expect refusal_of(breeze, vec2(-9999.0, -9999.0)) is none
}

test "a wind that's huge everywhere is accepted" {
  skeleton = analyze(wind(vec2(1e20, 2e19), vec2(1e20, 2e19)), 0.5)
  expect skeleton.stops.is_empty() and skeleton.calm_cells.is_empty()
  expect skeleton.streamlines.size == 9
}

test "a vortex that fades fast is accepted" {
  skeleton = analyze(square(20.0, 40, p => vec2(-p.y, p.x) * (-p.length_squared()).exp()), 0.5)
  expect skeleton.stops.map(stop => stop.kind) == [:swirl(:counterclockwise, :undetermined)]
  expect skeleton.calm_cells.size == 1_224
}

test "an arrow that isn't finite is the reason, even after a fill value" {
  axis = evenly(0.0, 4.0, 5)
  var arrows = List.filled(25, vec2(1.0, 0.2))
  arrows[0].x = 9.97e36
  arrows[24].y = F64.nan()
  expect Field.new(axis, axis, arrows) fails :arrow_not_finite(24)
}

test "a huge arrow is a fill value if a neighbor is above zero, and at most 1e-10 of it" {
  large = vec2(0.0, -1e10)
  expect wind(vec2(-1.0, each(0.0, 1.0)), large) fails :fill_value(12)
  expect wind(vec2(0.0, 1e-320), large) fails :fill_value(12)
  expect wind(vec2(1.000001, 1e-30), large) succeeds
  expect wind(vec2(0.0, 0.0), large) succeeds
}

test "a real flow can be refused, and is accepted once it's scaled down" {
  expect square(1.0, 2, p => vec2(1e-200, (p.x - p.y) * 1e100)) fails :fill_value(1)
  expect square(1.0, 2, p => vec2(1e-300, p.x - p.y)) succeeds
}

// This looks at the harm, and not at the rule: a wind that blows everywhere must never seem still.
test "fill values that are scattered in a wind are refused or masked, and never read as calm" (
  seed: u32,
) {
  var rng = random.new(seed)
  fill = each(9.97e36, 1e20, 1e30, 3.4e38, F64.max_value())
  fills = [vec2(fill, fill), vec2(-fill, -fill), vec2(1.0, fill), vec2(-fill, 0.0)]
  missing = List.filled_by(20, _ => rng.chance(0.15))
  arrows = missing.map(is_missing => {
    if is_missing { fills[rng.below(4)] } else { vec2(1.0 + rng.float(), rng.normal()) }
  })

  masked = missing.map(is_missing => is_missing and rng.chance(0.7))
  (xs, ys) = (evenly(0.0, 4.0, 5), evenly(0.0, 3.0, 4))
  field = Field.new(xs, ys, arrows, :samples(masked)) catch reason {
    expect reason is :fill_value(at) and missing[at] and not masked[at]
    return
  }

  for Cell { column, row } in cells_of(field).filter(cell => field.is_open(cell)) {
    for (i, j) in [(column, row), (column + 1, row), (column, row + 1), (column + 1, row + 1)] {
      if missing[j * 5 + i] { continue }
      expect field.velocity_at(vec2(xs[i], ys[j])) == arrows[j * 5 + i]
    }
  }
}
