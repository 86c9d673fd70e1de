// Which stops are joined. Two saddles are joined only if both ends agree, and a connection that the
// blended flow really has is found, within the limits in README.md.

import flowskeleton { Field, Options, Skeleton, Vec, analyze, evenly }
import math { pi, tau }
import random
import vectors { vec2 }
import ./flows { sampled, square, two_wells }

// Names each connection by the whole numbers that are nearest to its two stops.
fn places_joined(skeleton: Skeleton) -> List<((Int, Int), (Int, Int))> {
  skeleton.connections
    .map(link => (rounded(skeleton.stops[link.from].at), rounded(skeleton.stops[link.to].at)))
    .sorted()
}

fn rounded(point: Vec) -> (Int, Int) {
  (point.x.round().to_int_clamped(-9, 9), point.y.round().to_int_clamped(-9, 9))
}

fn pairs_of(field: Field) -> List<(Int, Int)> {
  analyze(field, 1.0).connections.map(connection => (connection.from, connection.to)).sorted()
}

test "a saddle between two wells feeds them both" {
  field = square(2.0, each(20, 21, 64), p => two_wells(p, 0.4))
  skeleton = analyze(field, 1.0)
  expect skeleton.stops.size == 3
  expect skeleton.connections.all(connection => skeleton.stops[connection.from].kind == :saddle)
  wells = skeleton.connections.map(connection => skeleton.stops[connection.to].at.x.round())
  expect wells.sorted() == [-1.0, 1.0]
}

test "a connection goes with the flow, from a source through a saddle to a sink" {
  field = sampled(evenly(-1.0, 4.0, 30), evenly(-1.0, 4.0, 30), p => vec2(p.x.sin(), p.y.sin()))
  skeleton = analyze(field, 1.0)
  named = skeleton.connections.map(connection => {
    "{skeleton.stops[connection.from].kind} {skeleton.stops[connection.to].kind}"
  })

  expect named.sorted() == ["saddle sink", "saddle sink", "source saddle", "source saddle"]
}

test "a curve between two saddles is listed once" {
  // There are nine saddles, joined by the twelve sides of four square eddies.
  margin = each(0.0, 0.3, 0.77)
  axis = evenly(-margin, 2.0 * pi + 1.3 * margin, 41)
  field = sampled(axis, axis, p => vec2(p.x.sin() * p.y.cos(), -p.x.cos() * p.y.sin()))
  pairs = pairs_of(field)
  expect pairs.size == 12 and Set.of(pairs).size == 12
  expect analyze(field, 1.0).separatrices.size == if margin == 0.0 { 12 } else { 24 }
}

test "a saddle is joined to itself once for each loop of a figure of eight" {
  skeleton = analyze(square(2.0, each(40, 41), p => two_wells(p, 0.0)), each(0.5, 1.0))
  expect skeleton.separatrices.size == 2
  expect places_joined(skeleton) == [((0, 0), (0, 0)), ((0, 0), (0, 0))]
  expect skeleton.connections.all(connection => connection.from == connection.to)
}

test "two saddles that narrowly miss each other are joined only if the miss is within reach" {
  // A slight crosswind breaks the connection from (-1, 0) to (1, 0).
  (count, crosswind, short_reach) = each((21, 1e-5, 0.001), (41, 0.0001, 0.01))
  field = square(2.0, count, p => vec2(1.0 - p.x * p.x, p.x * p.y + crosswind))
  spacing = each(0.5, 1.0)
  joined = analyze(field, spacing)
  expect joined.separatrices.size == 7 and places_joined(joined) == [((-1, 0), (1, 0))]
  expect analyze(field, spacing, Options { reach: short_reach }).connections.is_empty()
}

// The curves from the saddles at (-2, -1) and (-2, 1) are squeezed toward the one at (0, 0), whose
// own arm comes from the source between them.
fn funnel(sign: F64, squeeze: F64 = 5.0) -> Field {
  sampled(evenly(-3.0, 1.0, 41), evenly(-2.0, 2.0, 41), p => {
    vec2(-p.x * (p.x + 2.0), p.y * (1.0 - p.y * p.y + squeeze * p.x * (p.x + 2.0))) * sign
  })
}

const funnel_connections: List<((Int, Int), (Int, Int))> = [
  ((-2, -1), (0, -1)),
  ((-2, 0), (-2, -1)),
  ((-2, 0), (-2, 1)),
  ((-2, 0), (0, 0)),
  ((-2, 1), (0, 1)),
  ((0, 0), (0, -1)),
  ((0, 0), (0, 1)),
]

test "a curve that only passes a saddle goes on to its sink" {
  skeleton = analyze(funnel(1.0), 0.5, Options { reach: each(0.1, 0.5) })
  expect places_joined(skeleton) == funnel_connections
  expect skeleton.separatrices.size == 12
}

test "a curve that only passes a saddle goes back to its source" {
  skeleton = analyze(funnel(-1.0), 0.5)
  expect places_joined(skeleton) == funnel_connections.map(((from, to)) => (to, from)).sorted()
  expect skeleton.separatrices.size == 12
}

test "a curve that runs all but exactly into a saddle stalls there, and isn't joined to it" {
  // At the default tolerance, saddles that are this sheared would be undetermined.
  skeleton = analyze(funnel(1.0, 25.0), 0.5, Options { tolerance: 1e-5 })
  expect places_joined(skeleton) == funnel_connections.filter(((from, _)) => from.1 == 0)
  expect skeleton.separatrices.count(line => line.downstream == :stalled) == 2
}

// Around the eddy, the leaving arm comes back to 0.079 of a cell from the saddle, and the arriving
// arm only to 0.106.
fn lopsided_loop() -> Field {
  square(2.0, 31, p => {
    ripple = (p.x + 2.0 * p.y).sin()
    vec2(p.y + 0.2 * ripple, p.x - p.x * p.x - 0.1 * ripple)
  })
}

test "a loop that only one of its ends closes isn't a connection" {
  skeleton = analyze(lopsided_loop(), 0.5)
  saddle = skeleton.stops.find_where(stop => stop.kind is :saddle) else panic("there's a saddle")
  expect skeleton.separatrices.count(line => line.upstream == :stop(saddle)) == 2
  expect skeleton.separatrices.count(line => line.downstream == :stop(saddle)) == 2
  expect skeleton.separatrices.size == 4 and skeleton.connections.is_empty()
}

test "a lopsided loop is a connection once both of its ends are within reach" {
  skeleton = analyze(lopsided_loop(), 0.5, Options { reach: 0.3 })
  expect skeleton.separatrices.size == 3 and places_joined(skeleton) == [((0, 0), (0, 0))]
}

// From -2 to 2, with this many cells to a unit. It's exactly symmetric, as `evenly` may not be.
fn axis_of(n: Size) -> List<F64> { List.filled_by(4 * n + 1, at => F64(at - 2 * n) / F64(n)) }

fn hills_vortex(n: Size) -> Field {
  sampled(axis_of(n), axis_of(n), p => {
    (x, y, r) = (p.x, p.y, p.x.hypot(p.y))
    if r < 1.0 { return vec2(1.5 * (r * r + y * y - 1.0), -1.5 * x * y) }
    vec2(1.0 - (2.0 * x * x - y * y) / (2.0 * r.powi(5)), -1.5 * x * y / r.powi(5))
  })
}

// Names each connection by its first x, its y at x = 0 and its last x, to the nearest whole number.
fn routes_of(skeleton: Skeleton) -> List<(F64, F64, F64)> {
  skeleton.connections
    .map(link => {
      points = skeleton.separatrices[link.separatrix].points
      middle = points.min_by(point => point.x.abs()) else panic("a curve has points")
      (points[0].x.round(), middle.y.round(), points[points.size - 1].x.round())
    })
    .sorted_by(route => route)
}

test "Hill's vortex has a closed boundary, however fine the grid" {
  set_time_limit(120s)
  (n, reach) = each((10, 0.1), (10, 0.01), (100, 0.1), (150, 0.1), (200, 0.1), (250, 0.1))
  skeleton = analyze(hills_vortex(n), 0.1, Options { reach })
  expect skeleton.stops.size == 4 and skeleton.separatrices.size == 5
  expect skeleton.stops.count(stop => stop.kind is :saddle) == 2
  expect skeleton.stops.count(stop => stop.kind is :swirl(_, _)) == 2
  expect routes_of(skeleton) == [(-1.0, -1.0, 1.0), (-1.0, 1.0, 1.0), (1.0, 0.0, -1.0)]
}

test "a pendulum's saddle is joined to itself, even at a small reach" {
  xs = List.filled_by(200, at => F64(at) * tau / 200.0)
  field = sampled(xs, evenly(-3.0, 3.0, 201), p => vec2(p.y, -p.x.sin()), x_period: tau)
  skeleton = analyze(field, 0.2, Options { reach: each(0.1, 0.01, 0.001) })
  expect skeleton.separatrices.size == 2 and skeleton.connections.size == 2
  for link in skeleton.connections {
    expect link.from == link.to and skeleton.stops[link.from].kind is :saddle
  }
}

// Two saddles are mirror images, and so is the flow between them, but reversed. So a curve that
// leaves one and gets to the mirror runs exactly into the other, which pushes away `ratio` times as
// fast as it draws in. The mirror may be a diagonal of the grid.
fn mirrored_pair(n: Size, ratio: F64, size: F64, is_turned: Bool) -> Field {
  sampled(axis_of(n), axis_of(n), point => {
    p = if is_turned { vec2(point.x - point.y, point.x + point.y) * 0.7 } else { point }
    flow = vec2(p.x * p.x + (1.0 + 1.0 / ratio) * p.y * p.y - size * size, -2.0 / ratio * p.x * p.y)
    if is_turned { vec2(flow.x + flow.y, flow.y - flow.x) } else { flow }
  })
}

test "saddles that are exactly joined are joined at any reach that's within the limit" (
  seed: u32,
  is_turned: Bool,
) {
  var rng = random.new(seed)
  (n, ratio, size) = (5 + rng.below(60), 0.5 + 2.5 * rng.float(), 0.8 + 0.4 * rng.float())

  // The longest connection is about half of a circle.
  length = pi * size * F64(n)
  reach = length * 1e-14.pow(1.0 / (1.0 + max(ratio, 1.0)))
  skeleton = analyze(mirrored_pair(n, ratio, size, is_turned), 100.0, Options { reach })
  expect skeleton.separatrices.size == 5 and skeleton.connections.size == 3
}
