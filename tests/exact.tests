// A connection that the blended flow really has is found, within the limit in README.md.

import flowskeleton { Field, Options, Skeleton, analyze, evenly }
import math { pi, tau }
import random
import vectors { vec2 }
import ./flows { sampled, square }

// From -2 to 2, with this many cells to a unit. It's exactly symmetric, as `evenly` may not be.
fn axis_of(n: Size) -> List<F64> { List.filled_by(4 * n + 1, at => F64(at - 2 * n) / F64(n)) }

fn hills_vortex(n: Size) -> Field {
  sampled(axis_of(n), axis_of(n), p => {
    (x, y, r) = (p.x, p.y, p.x.hypot(p.y))
    if r < 1.0 { return vec2(1.5 * (r * r + y * y - 1.0), -1.5 * x * y) }
    vec2(1.0 - (2.0 * x * x - y * y) / (2.0 * r.powi(5)), -1.5 * x * y / r.powi(5))
  })
}

// Names each connection by its first x, its y at x = 0 and its last x, to the nearest whole number.
fn routes_of(skeleton: Skeleton) -> List<(F64, F64, F64)> {
  skeleton.connections
    .map(link => {
      points = skeleton.separatrices[link.separatrix].points
      middle = points.min_by(point => point.x.abs()) else panic("a curve has points")
      (points[0].x.round(), middle.y.round(), points[points.size - 1].x.round())
    })
    .sorted_by(route => route)
}

test "Hill's vortex has a closed boundary, however fine the grid" {
  set_time_limit(120s)
  (n, reach) = each((10, 0.1), (10, 0.01), (100, 0.1), (150, 0.1), (200, 0.1), (250, 0.1))
  skeleton = analyze(hills_vortex(n), 0.1, Options { reach })
  expect skeleton.stops.size == 4 and skeleton.separatrices.size == 5
  expect skeleton.stops.count(stop => stop.kind is :saddle) == 2
  expect skeleton.stops.count(stop => stop.kind is :swirl(_, _)) == 2
  expect routes_of(skeleton) == [(-1.0, -1.0, 1.0), (-1.0, 1.0, 1.0), (1.0, 0.0, -1.0)]
}

test "a pendulum's saddle is joined to itself at a small reach too" {
  xs = List.filled_by(200, at => F64(at) * tau / 200.0)
  field = sampled(xs, evenly(-3.0, 3.0, 201), p => vec2(p.y, -p.x.sin()), x_period: tau)
  skeleton = analyze(field, 0.2, Options { reach: each(0.1, 0.01, 0.001) })
  expect skeleton.separatrices.size == 2 and skeleton.connections.size == 2
  for link in skeleton.connections {
    expect link.from == link.to and skeleton.stops[link.from].kind is :saddle
  }
}

test "arms that really miss each other are only joined within the reach" {
  field = square(2.0, 41, p => vec2(1.0 - p.x * p.x, p.x * p.y + 0.0001))
  expect analyze(field, 0.5).connections.size == 1
  expect analyze(field, 0.5, Options { reach: 0.01 }).connections.is_empty()
}

// Two saddles are mirror images, and so is the flow between them, but reversed. So a curve that
// leaves one and gets to the mirror runs exactly into the other, which pushes away `ratio` times as
// fast as it draws in. The mirror may be a diagonal of the grid.
fn mirrored_pair(n: Size, ratio: F64, size: F64, is_turned: Bool) -> Field {
  sampled(axis_of(n), axis_of(n), point => {
    p = if is_turned { vec2(point.x - point.y, point.x + point.y) * 0.7 } else { point }
    flow = vec2(p.x * p.x + (1.0 + 1.0 / ratio) * p.y * p.y - size * size, -2.0 / ratio * p.x * p.y)
    if is_turned { vec2(flow.x + flow.y, flow.y - flow.x) } else { flow }
  })
}

test "saddles that are exactly joined are joined at any reach that's within the limit" (
  seed: u32,
  is_turned: Bool,
) {
  var rng = random.new(seed)
  (n, ratio, size) = (5 + rng.below(60), 0.5 + 2.5 * rng.float(), 0.8 + 0.4 * rng.float())

  // The longest connection is about half of a circle.
  length = pi * size * F64(n)
  reach = length * 1e-14.pow(1.0 / (1.0 + max(ratio, 1.0)))
  skeleton = analyze(mirrored_pair(n, ratio, size, is_turned), 100.0, Options { reach })
  expect skeleton.separatrices.size == 5 and skeleton.connections.size == 3
}
