// A fill value that the mask misses is refused, and a real flow isn't.

import flowskeleton { Field, Mask, Vec, analyze, evenly }
import vectors { vec2 }
import ./flows { square }

// A steady wind on 5 by 5 samples, with another arrow in the middle.
fn wind(steady: Vec, middle: Vec, mask: Mask = :clear) -> Field {
  axis = evenly(0.0, 4.0, 5)
  Field.new(axis, axis, List.filled_by(25, at => if at == 12 { middle } else { steady }), mask)
}

fn refusal_of(steady: Vec, middle: Vec) -> Text? {
  _ = wind(steady, middle) catch reason { return "{reason}" }
  none
}

const middle_is_a_fill = "arrow 12 looks like a fill value, and should be masked"

test "a fill value in a steady wind is refused" {
  fill = each(vec2(9.97e36, 9.97e36), vec2(1.0, -1e20))
  expect refusal_of(vec2(1.0, 0.2), fill) == middle_is_a_fill
}

test "that wind has no stop and no calm cell once the fill value is masked" {
  mask = Mask.samples(List.filled_by(25, at => at == 12))
  skeleton = analyze(wind(vec2(1.0, 0.2), vec2(9.97e36, 9.97e36), mask), 0.5)
  expect skeleton.stops.is_empty() and skeleton.calm_cells.is_empty()
}

test "an arrow under 1e9 is never taken for a fill value" {
  breeze = vec2(0.05, 0.01)
  expect refusal_of(breeze, vec2(1e9, 0.0)) == middle_is_a_fill
  expect refusal_of(breeze, vec2(9e8, 0.0)) is none
  expect refusal_of(breeze, vec2(-9999.0, -9999.0)) is none
}

test "a wind that's huge everywhere is accepted" {
  skeleton = analyze(wind(vec2(1e20, 2e19), vec2(1e20, 2e19)), 0.5)
  expect skeleton.stops.is_empty() and skeleton.calm_cells.is_empty()
  expect skeleton.streamlines.size == 9
}

test "a vortex that fades fast is accepted" {
  skeleton = analyze(square(20.0, 40, p => vec2(-p.y, p.x) * (-p.length_squared()).exp()), 0.5)
  expect skeleton.stops.map(stop => stop.kind) == [:swirl(:counterclockwise, :undetermined)]
  expect skeleton.calm_cells.size == 1_224
}
