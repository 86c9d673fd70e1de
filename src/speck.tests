import random
import ../tests/flows { distance, sampled, square }

// Returns a speck's points, and the step that ended them, if one did.
fn drift(field: Field, from: Vec, way: Way = :downstream, steps: Int = 500) -> (List<Vec>, Step?) {
  var speck = Speck.at(field, from) else panic("the start is in an open cell")
  var points: List<Vec> = [from]
  for _ in 0..steps {
    step = speck.step(field, way, F64.infinity())
    :moved(next) = step else return (points, step)
    speck = next
    points.push(next.point)
  }

  (points, none)
}

test "a speck stays on its circle, lap after lap" {
  field = square(1.0, each(2, 3, 8, 21), p => vec2(-p.y, p.x))
  (points, ending) = drift(field, vec2(0.8, 0.0))
  expect ending is none
  expect points.all(point => (point.length() - 0.8).abs() < 1e-6)
  expect points[1].y > 0.0
}

test "crossing borders doesn't move a speck off its path" (seed: u32) {
  // Any grid blends a linear flow exactly, and this one keeps x * x + 2 * y * y the same.
  var rng = random.new(seed)
  [xs, ys] = List.filled_by(2, _ => {
    List.filled_by(rng.below(100), _ => 4.0 * rng.float() - 2.0).sorted_by(at => at)
  }) else panic("there are two")

  field = sampled([-2.0] + xs + [2.0], [-2.0] + ys + [2.0], p => vec2(-2.0 * p.y, p.x))
  (points, ending) = drift(field, vec2(1.0, 0.0), each(Way.all))
  expect ending is none
  expect points.all(p => (p.x * p.x + 2.0 * p.y * p.y - 1.0).abs() < 1e-13)
}

test "a speck follows a flow that isn't linear" {
  // Predators and prey, whose numbers conserve this quantity.
  field =
    sampled([0.0, 0.7, 2.0, 5.0], [0.0, 1.5, 5.0], p => { vec2(p.x - p.x * p.y, p.x * p.y - p.y) })

  (points, ending) = drift(field, vec2(1.0, 3.0), each(Way.all))
  expect ending is none
  expect points.all(p => (p.x - p.x.ln() + p.y - p.y.ln() - 4.0 + 3.0.ln()).abs() < 1e-5)
}

test "a speck leaves by the edge, whichever way it goes and however fast the flow" {
  speed = each(1.0, 1e308, 1e-310)
  field = square(1.0, 5, _ => vec2(speed, speed / 2.0))
  (ahead, ending) = drift(field, vec2(0.0, 0.0))
  expect ending == :at_edge and distance(ahead[ahead.size - 1], vec2(1.0, 0.5)) < 1e-6
  (behind, _) = drift(field, vec2(0.0, 0.0), :upstream)
  expect distance(behind[behind.size - 1], vec2(-1.0, -0.5)) < 1e-6
}

test "a speck slides along the edge when the flow does" {
  field = square(1.0, 5, p => vec2(1.0 + 0.3 * p.x, (p.y - 1.0) * (2.0 + p.x)))
  (points, _) = drift(field, vec2(-1.0, 1.0))
  expect points.all(point => point.y == 1.0) and points.last() == vec2(1.0, 1.0)
}

test "a speck that starts exactly along a border curves away from it" {
  field = square(1.0, 5, p => vec2(1.0, p.x))
  (points, _) = drift(field, vec2(0.0, 0.0))
  expect distance(points[points.size - 1], vec2(1.0, 0.5)) < 1e-6
}

test "a speck passes the corner of one masked cell, but not between two" {
  axis = [0.0, 1.0, 2.0]
  (right, above) = (each(false, true), each(false, true))
  field = sampled(axis, axis, _ => vec2(1.0, 1.0), :cells([false, right, above, false]))
  (points, ending) = drift(field, vec2(0.25, 0.25))
  if right and above {
    expect ending == :at_obstacle and points.last() == vec2(1.0, 1.0)
  } else {
    expect ending == :at_edge and points.last() == vec2(2.0, 2.0)
  }
}

test "rounding doesn't turn a speck into the masked cell whose corner it passes" (start: u8) {
  beside = each(5, 7)
  mask = List.filled_by(9, at => at == beside)
  axis = [0.0, 0.1, 0.3, 0.7]
  field = sampled(axis, axis.map(x => 3.0 * x), _ => vec2(1.0, 3.0), :cells(mask))
  expect drift(field, vec2(1.0, 3.0) * (F64(start) / 1_000.0)).1 == :at_edge
}

test "a speck stalls where the flow dies out" {
  (points, ending) = drift(square(1.0, 4, p => vec2(-p.x, 0.0)), vec2(0.9, 0.1))
  expect ending == :stalled and distance(points[points.size - 1], vec2(0.0, 0.1)) < 1e-9
}

test "a speck that's within rounding of a border goes to the border before it goes on" {
  field = sampled([-1.0, 1e-20], [0.0, 1.0], _ => vec2(1.0, 0.0))
  (points, ending) = drift(field, vec2(0.0, 0.5))
  expect ending == :at_edge and points.last() == vec2(1e-20, 0.5)
}

test "a speck that would only dip into a masked cell stops at it" {
  field = sampled([-1.0, 1.0], [-1.0, 0.0, 1.0], p => vec2(1.0, 0.05 * p.x), :cells([true, false]))
  (_, ending) = drift(field, vec2(-1.0, 0.025 - 1e-5))
  expect ending == :at_obstacle
}
