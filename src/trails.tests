import vectors { vec2 }
import ./speck { Speck }
import ./stops
import ../tests/flows { distance, sampled, square }

fn trail_from(field: Field, from: Vec, way: Way = :downstream, max_steps: Int = 10_000) -> Trail {
  targets = Targets(field, stops.locate(field, 0.01).stops, 0.1)
  start = Speck.at(field, from) else panic("the start is in an open cell")
  plan = Plan { way, longest_step: F64.infinity(), max_steps, disc_share: 1.0 }
  follow(field, targets, [from], start, plan, _ => :go_on, (_, _, _) => true)
}

test "a line ends exactly at a sink, even one that's just over a border" {
  sink = vec2(each(0.0, -1e-9, -0.2), each(0.0, -1e-9, -0.2))
  trail = trail_from(square(1.0, 5, p => sink - p), vec2(0.9, 0.7))
  expect trail.ending == :stop(0) and distance(trail.points[trail.points.size - 1], sink) < 1e-12
}

test "a line that only passes a source doesn't end there" {
  field = square(1.0, 4, p => vec2(0.1 * p.x - 9.0 * p.y, p.x + 0.1 * p.y))
  expect trail_from(field, vec2(0.03, 0.0)).ending == :edge
  expect trail_from(field, vec2(0.5, 0.0), :upstream).ending == :stop(0)
}

test "of two stops close together, a line ends at the one that it's really going to" {
  // There's a sink at (-0.02, -0.02), and a saddle at (0.02, 0.02).
  field = square(1.0, 2, p => vec2(p.x * p.y - 0.0004, 0.5 * (p.x - p.y)))
  expect trail_from(field, vec2(-0.5, 0.5)).ending == :stop(0)
}

test "a line is given up after max_steps" {
  trail = trail_from(square(1.0, 4, p => vec2(-p.y, p.x)), vec2(0.5, 0.0), max_steps: 20)
  expect trail.ending == :step_limit and trail.points.size == 21
}

test "a line that can't be joined back to its start isn't called closed" {
  field = square(1.0, 21, _ => vec2(1.0, 0.0))
  start = Speck.at(field, vec2(-0.95, 0.05)) else panic("the start is in an open cell")
  plan = Plan { way: :downstream, longest_step: 1.0, max_steps: 100, disc_share: 1.0 }
  trail = follow(
    field,
    Targets(field, [], 0.1),
    [start.point],
    start,
    plan,
    move => if move.count < 10 { :go_on } else { :closed },
    (_, _, _) => true,
  )

  expect trail.ending == :cycle and trail.points.size == 10
}

test "a line is joined straight to a point, but not through a masked cell" {
  axis = [0.0, 1.0, 2.0, 3.0]
  field = sampled(axis, axis, p => p, :cells(List.filled_by(9, at => at == 1)))
  start = Speck.at(field, vec2(0.75, 0.875)) else panic("the start is in an open cell")
  var points: List<Vec> = [start.point]
  expect join(field, edit points, start, vec2(1.5, 1.125)) is none and points.size == 1
  expect join(field, edit points, start, vec2(1.25, 1.375)) is not none
  expect points == [start.point, vec2(0.875, 1.0), vec2(1.0, 1.125), vec2(1.25, 1.375)]
}

test "a line is joined to a point that's only a rounding error beyond the seam" {
  field = sampled([0.0, 1.0, 2.0, 3.0], [0.0, 1.0], p => p, x_period: 4.0)
  start = Speck.at(field, vec2(3.75, 0.5)) else panic("the start is in an open cell")
  var points: List<Vec> = [start.point]
  expect join(field, edit points, start, vec2(1e-17, 0.5)) is not none
  expect points.map(point => point.x) == [3.75, 4.0, 0.0, 1e-17]
}
