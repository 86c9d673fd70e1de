import flowskeleton { Field, Options, analyze, evenly }
import math { pi }
import vectors { vec2 }
import ./flows { sampled, square }

fn pairs_of(field: Field) -> List<(Int, Int)> {
  analyze(field, 1.0).connections.map(connection => (connection.from, connection.to)).sorted()
}

test "a saddle between two wells feeds them both" {
  field = square(2.0, each(20, 21, 64), p => vec2(p.y, p.x - p.x * p.x * p.x - 0.4 * p.y))
  skeleton = analyze(field, 1.0)
  expect skeleton.stops.size == 3
  expect skeleton.connections.all(connection => skeleton.stops[connection.from].kind == :saddle)
  wells = skeleton.connections.map(connection => skeleton.stops[connection.to].at.x.round())
  expect wells.sorted() == [-1.0, 1.0]
}

test "a connection goes with the flow, from a source through a saddle to a sink" {
  field = sampled(evenly(-1.0, 4.0, 30), evenly(-1.0, 4.0, 30), p => vec2(p.x.sin(), p.y.sin()))
  skeleton = analyze(field, 1.0)
  named = skeleton.connections.map(connection => {
    "{skeleton.stops[connection.from].kind} {skeleton.stops[connection.to].kind}"
  })

  expect named.sorted() == ["saddle sink", "saddle sink", "source saddle", "source saddle"]
}

test "a curve between two saddles is listed once" {
  // There are nine saddles, joined by the twelve sides of four square eddies.
  margin = each(0.0, 0.3, 0.77)
  axis = evenly(-margin, 2.0 * pi + 1.3 * margin, 41)
  field = sampled(axis, axis, p => vec2(p.x.sin() * p.y.cos(), -p.x.cos() * p.y.sin()))
  pairs = pairs_of(field)
  expect pairs.size == 12 and Set.of(pairs).size == 12
  expect analyze(field, 1.0).separatrices.size == if margin == 0.0 { 12 } else { 24 }
}

test "a saddle can be joined to itself, once for each loop" {
  skeleton = analyze(square(2.0, each(40, 41), p => vec2(p.y, p.x - p.x * p.x * p.x)), 1.0)
  expect skeleton.separatrices.size == 2 and skeleton.connections.size == 2
  expect skeleton.connections.all(connection => connection.from == connection.to)
}

test "reach sets how narrowly a curve has to miss a saddle" {
  // A slight crosswind breaks the connection from (-1, 0) to (1, 0).
  field = square(2.0, 21, p => vec2(1.0 - p.x * p.x, p.x * p.y + 1e-5))
  expect analyze(field, 1.0).connections.size == 1
  expect analyze(field, 1.0, Options { reach: 0.001 }).connections.is_empty()
}
