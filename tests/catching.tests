// A dividing curve ends at a stop other than a saddle only if that stop catches it.

import flowskeleton { Ending, Field, Options, Skeleton, analyze, evenly }
import vectors { vec2 }
import ./flows { distance, square }

// A square grid with cells of size 1, from its arrows times the sign.
fn grid(side: Size, arrows: [(F64, F64)], sign: F64 = 1.0) -> Field {
  axis = evenly(0.0, F64(side - 1), side)
  Field.new(axis, axis, arrows.map(((x, y)) => vec2(x, y) * sign))
}

fn links_of(skeleton: Skeleton) -> List<Text> {
  skeleton.connections.map(link => {
    "{skeleton.stops[link.from].kind} to {skeleton.stops[link.to].kind}"
  })
}

// A curve from the saddle passes 0.07 of a cell from an inward swirl, and leaves the grid.
fn near_miss(sign: F64) -> Field {
  south = [(2.0, 1.0), (2.0, 0.0), (2.0, 3.0)]
  middle = [(5.0, 5.0), (-3.0, -2.0), (5.0, 3.0)]
  north = [(-1.0, 0.0), (2.0, 1.0), (1.0, 0.0)]
  grid(3, south[..] + middle + north, sign)
}

test "a curve that only passes a swirl goes on to the edge" {
  skeleton = analyze(near_miss(1.0), 0.5)
  expect skeleton.separatrices.size == 4 and skeleton.connections.is_empty()
  leaving = skeleton.separatrices.filter(line => line.upstream == :stop(0))
  expect leaving.map(line => line.downstream) == [Ending.edge, :edge]
  for at, end in [vec2(2.0, 1.955), vec2(2.0, 0.756)] {
    expect distance(leaving[at].points[leaving[at].points.size - 1], end) < 1e-3
  }
}

test "a curve that only passes a swirl comes from the edge" {
  skeleton = analyze(near_miss(-1.0), 0.5)
  expect skeleton.separatrices.size == 4 and skeleton.connections.is_empty()
  arriving = skeleton.separatrices.filter(line => line.downstream == :stop(0))
  expect arriving.map(line => line.upstream) == [Ending.edge, :edge]
}

test "a curve that passes a swirl is caught by a sink" {
  south = [(2.0, 1.0), (0.0, 4.0), (-4.0, 0.0)]
  middle = [(-2.0, 4.0), (-1.0, 4.0), (1.0, -3.0)]
  north = [(-1.0, 5.0), (3.0, -2.0), (-3.0, 1.0)]
  skeleton = analyze(grid(3, south[..] + middle + north), 0.5)
  expect skeleton.separatrices.size == 4
  expect links_of(skeleton) == ["saddle to sink", "saddle to sink"]
}

test "a loop is joined to its saddle before the eddy inside it can catch either end" {
  arrows = [(-5.0, 1.0), (1.0, 1.0), (3.0, 1.0), (1.0, -3.0)]
  skeleton = analyze(grid(2, arrows, each(1.0, -1.0)), 0.5)
  expect skeleton.separatrices.size == 3 and links_of(skeleton) == ["saddle to saddle"]
}

fn two_wells(friction: F64) -> Field {
  square(2.0, 41, p => vec2(p.y, p.x - p.x * p.x * p.x - friction * p.y))
}

test "a curve that's caught is drawn only until it first comes within reach" {
  (friction, drift, size) = each((0.4, "inward", 319), (0.03, "undetermined", 3_918))
  skeleton = analyze(two_wells(friction), 0.5)
  expect skeleton.separatrices.size == 4
  expect links_of(skeleton) == List.filled(2, "saddle to swirl(clockwise, {drift})")
  expect Set.of(skeleton.connections.map(link => link.to)).size == 2
  for link in skeleton.connections {
    (points, well) = (skeleton.separatrices[link.separatrix].points, skeleton.stops[link.to].at)
    expect points.size == size
    expect points.find_where(point => distance(point, well) <= 0.01) == points.size - 2
  }
}
