import random
import vectors { vec2 }
import ../tests/measures { distance_to_segment }

fn stroke_of(from: Vec, to: Vec) -> Stroke {
  Stroke.between(from, to) else panic("the ends are a finite distance apart")
}

test "exactly the distance is near, beside a stroke or beyond either end, at any scale" {
  scale = 1.0.ldexp(each(0, -1_000, 1_000))
  stroke = stroke_of(vec2(0.0, 0.0), vec2(8.0, 6.0) * scale)
  point = each(vec2(3.25, 4.0), vec2(4.75, 2.0), vec2(-1.0, -0.75), vec2(9.0, 6.75)) * scale
  expect stroke.is_near(point, 1.25 * scale)
  expect not stroke.is_near(point, 1.249_999_999_999 * scale)
}

test "exactly the distance from a level stroke is near, even if it's no round number" {
  (length, height) = (0.1 * F64(each(1..30)), 0.01 * F64(each(1..30)))
  expect stroke_of(vec2(0.0, 0.0), vec2(length, 0.0)).is_near(vec2(0.05, height), height)
}

test "a point is near just when the nearest point of the stroke is" (seed: u32) {
  var rng = random.new(seed)
  (from, to) = (vec2(rng.normal(), rng.normal()), vec2(rng.normal(), rng.normal()))
  point = vec2(rng.normal(), rng.normal())
  nearest = distance_to_segment(point, from, to)
  expect stroke_of(from, to).is_near(point, nearest + 1e-12)
  expect not stroke_of(from, to).is_near(point, nearest - 1e-12)
}

test "a point that isn't finite is near nothing, and is the end of no stroke" {
  bad = each(F64.nan(), F64.infinity(), -F64.infinity())
  point = each(vec2(bad, 0.0), vec2(0.5, bad), vec2(bad, bad))
  end = each(vec2(1.0, 0.0), vec2(0.0, 1.0), vec2(1.9, 1.9))
  expect not stroke_of(vec2(0.0, 0.0), end).is_near(point, F64.max_value())
  expect Stroke.between(point, end) is none and Stroke.between(end, point) is none
}
