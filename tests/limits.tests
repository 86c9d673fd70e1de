// Some of the limits that README.md warns of, each with a flow that shows it.

import flowskeleton { Ending, Field, Line, Options, Vec, analyze, evenly }
import vectors { vec2 }
import ./flows { sampled, square, two_wells }

test "a slow spiral ends as a cycle, and only keeps its connection at a smaller reach" {
  field = square(2.0, 41, p => {
    friction = 0.005 + 0.5 * (-30.0 * ((p.x.abs() - 1.0).powi(2) + p.y * p.y)).exp()
    two_wells(p, friction)
  })

  skeleton = analyze(field, 0.2)
  expect skeleton.stops.map(stop => stop.kind) is [:swirl(_, _), :saddle, :swirl(_, _)]
  expect skeleton.separatrices.size == 4 and skeleton.connections.is_empty()
  leaving = skeleton.separatrices.filter(line => line.upstream == :stop(1))
  expect leaving.map(line => line.downstream) == [Ending.cycle, :cycle]
  expect analyze(field, 0.2, Options { reach: 0.001 }).connections.size == 2
}

test "axes with unlike units make a saddle undetermined, until the tolerance is lowered" {
  field = square(2.0, 41, p => vec2(p.y, 200.0 * p.x))
  rough = analyze(field, 0.2)
  expect rough.stops.map(stop => stop.kind) == [:undetermined] and rough.separatrices.is_empty()

  fine = analyze(field, 0.2, Options { tolerance: 0.001 })
  expect fine.stops.map(stop => stop.kind) == [:saddle]
  expect fine.separatrices.map(line => (line.upstream, line.downstream))
    == [(:stop(0), :edge), (:stop(0), :edge), (:edge, :stop(0)), (:edge, :stop(0))]
}

// The flow past a cylinder of radius 1, which stops at (-1, 0) and (1, 0).
fn cylinder(count: Size) -> Field {
  axis = evenly(-3.0, 3.0, count)
  inside = axis.flat_map(y => axis.map(x => x.hypot(y) < 0.9999))
  sampled(axis, axis, p => {
    q = p.length_squared().powi(2)
    vec2(1.0 - (p.x * p.x - p.y * p.y) / q, -2.0 * p.x * p.y / q)
  }, :samples(inside))
}

test "flow past an obstacle has no dividing curve if its stops are under the mask" {
  shown = analyze(cylinder(121), 0.2)
  expect shown.stops.map(stop => stop.kind) == [:saddle, :saddle] and shown.separatrices.size == 2

  hidden = analyze(cylinder(120), 0.2)
  expect hidden.stops.is_empty() and hidden.separatrices.is_empty()
  expect hidden.streamlines.size == 41
}

test "a thin cell shrinks the reach of a stop beside it" {
  (column, curves, connections) = each((1.101, 7, 1), (0.899, 8, 0))
  axis = evenly(-2.0, 2.0, 41)
  field = sampled((axis + [column]).sorted(), axis, p => vec2(1.0 - p.x * p.x, p.x * p.y + 0.0001))
  skeleton = analyze(field, 0.2)
  expect skeleton.separatrices.size == curves and skeleton.connections.size == connections
}

test "rounded samples turn a calm line into a row of stops" {
  axis = evenly(0.0, 39.0, 40)
  wave = axis.flat_map(y => axis.map(x => vec2(0.8, 0.6) * (0.12 * x + 0.09 * y - 3.0).sin()))
  exact = analyze(Field.new(axis, axis, wave), 2.0)
  rounded = analyze(Field.new(axis, axis, wave.map(arrow => arrow.to_f32().to_f64())), 2.0)
  expect exact.stops.is_empty() and exact.calm_cells.size > 50
  expect rounded.stops.size > 10 and rounded.stops.all(stop => stop.kind is :undetermined)
}

test "a shear in a channel one cell wide is bare at a spacing over two cells" {
  field = sampled(evenly(0.0, 10.0, 11), [0.0, 1.0], p => vec2(2.0 * p.y - 1.0, 0.0))
  expect analyze(field, 2.0).streamlines.size == 1
  expect analyze(field, 2.1).streamlines.is_empty()
}

test "a thinned line can pass on the other side of a small obstacle" {
  axis = [0.0, 1.0, 1.9, 2.1, 3.0, 4.0]
  field = sampled(axis, axis, _ => vec2(1.0, 0.5), :cells(List.filled_by(25, at => at == 12)))
  above: List<Vec> = [vec2(0.0, 1.85), vec2(1.9, 2.15), vec2(2.1, 2.15), vec2(4.0, 1.85)]
  line = Line { points: above, upstream: :edge, downstream: :edge }
  expect line.thinned(field, 0.4).points == [vec2(0.0, 1.85), vec2(4.0, 1.85)]
}
