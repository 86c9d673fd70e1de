// Lines that go through a seam, and right around the grid.

import flowskeleton { Ending, Field, Line, Mask, Vec, analyze, evenly }
import math { tau }
import vectors { vec2 }
import ./flows { distance, sampled }
import ./globes { belt, four, swing, torus, wave }
import ./measures { all_lines, jumps_of, length_of }

fn is_near(points: [Vec], expected: [(F64, F64)]) -> Bool {
  if points.size != expected.size { return false }
  for at, (x, y) in expected {
    if not (distance(points[at], vec2(x, y)) < 1e-3) { return false }
  }

  true
}

fn jump_points(field: Field, line: Line) -> List<Vec> {
  jumps_of(field, line).flat_map(((from, to)) => [from, to])
}

test "a saddle is joined to itself around the grid" {
  field = swing(-1.0)
  skeleton = analyze(field, 0.5)
  expect skeleton.connections.map(link => (link.from, link.to)) == [(1, 1), (1, 1)]
  [lower, upper] = skeleton.separatrices else panic("there are two curves")
  expect is_near(jump_points(field, upper), [(4.0, 1.414), (0.0, 1.414)])
  expect is_near(jump_points(field, lower), [(0.0, -1.414), (4.0, -1.414)])
  expect skeleton.separatrices.all(line => line.pieces(field).size == 2)

  cut = analyze(swing(-1.0, none), 0.5)
  expect cut.separatrices.size == 4 and cut.connections.is_empty()
}

test "a saddle on the seam has curves that begin and end at its listed coordinates" {
  field = swing(1.0)
  skeleton = analyze(field, 0.5)
  expect skeleton.connections.map(link => (link.from, link.to)) == [(0, 0), (0, 0)]
  expect skeleton.separatrices.size == 2
  for at, line in skeleton.separatrices {
    expect line.points.first() == vec2(0.0, 0.0) and line.points.last() == vec2(0.0, 0.0)
    [piece] = line.pieces(field) else panic("there's one piece")
    middle = piece.first_where(point => point.x == 2.0) else panic("it crosses x = 2")
    expect is_near(
      [piece[0], middle, piece[piece.size - 1]],
      if at == 0 {
        [(4.0, 0.0), (2.0, -1.414), (0.0, 0.0)]
      } else {
        [(0.0, 0.0), (2.0, 1.414), (4.0, 0.0)]
      },
    )
  }
}

test "on a grid that wraps both ways, each saddle is fed twice and feeds the sink twice" {
  skeleton = analyze(torus(), 0.5)
  expect skeleton.separatrices.size == 8
  expect skeleton.connections.map(link => (link.from, link.to)).sorted()
    == [(0, 1), (0, 1), (0, 2), (0, 2), (1, 3), (1, 3), (2, 3), (2, 3)]
  expect all_lines(skeleton).all(line => line.upstream != :edge and line.downstream != :edge)
}

test "a pendulum with friction comes to rest on the seam" {
  xs = List.filled_by(40, at => tau * F64(at) / 40.0)
  field = sampled(xs, evenly(-4.0, 4.0, 41), p => vec2(p.y, -p.x.sin() - 0.4 * p.y), x_period: tau)
  skeleton = analyze(field, 0.5)
  expect skeleton.stops.map(stop => stop.kind) == [:swirl(:clockwise, :inward), :saddle]
  expect is_near(skeleton.stops.map(stop => stop.at), [(0.0, 0.0), (3.142, 0.0)])
  expect skeleton.separatrices.size == 4
  expect skeleton.connections.map(link => (link.from, link.to)) == [(1, 0), (1, 0)]

  arriving = skeleton.separatrices.filter(line => line.downstream == :stop(1))
  expect arriving.all(line => line.upstream == :edge and jumps_of(field, line).size == 1)
  expect is_near(arriving.map(line => line.points[0]).sorted_by(start => start.y), [
    (4.139, -4.0),
    (2.144, 4.0),
  ])
}

test "a curve goes through the seam to its sink" {
  skeleton = analyze(belt(), 10.0)
  expect skeleton.separatrices.size == 4
  expect skeleton.connections.map(link => (link.from, link.to)) == [(0, 1), (0, 1)]
  expect skeleton.separatrices.flat_map(line => jumps_of(belt(), line))
    == [(vec2(0.0, 0.0), vec2(360.0, 0.0))]
}

test "a masked cell beyond the seam is an obstacle" {
  (mask, west) = each(
    (Mask.cells(List.filled_by(8, at => at % 4 == 3)), 0.0),
    (Mask.samples(List.filled_by(12, at => at == 4)), 90.0),
  )

  skeleton = analyze(belt(mask), 10.0)
  expect skeleton.stops.map(stop => stop.kind) == [:saddle]
  leaving = skeleton.separatrices.filter(line => line.upstream == :stop(0))
  expect leaving.map(line => line.downstream) == [Ending.obstacle, :obstacle]
  expect leaving.map(line => line.points.last()) == [vec2(270.0, 0.0), vec2(west, 0.0)]
}

test "a dividing curve settles into a loop around the grid" {
  // The flow is a pendulum's for y up to 0, and above that it closes in on y = 2 as it goes east.
  field = sampled(four, [-1.0, 0.0, 1.0, 2.0, 3.0], p => {
    if p.y <= 0.0 { vec2(p.y, -wave(p.x)) } else { vec2(1.0, 2.0 - p.y) }
  }, x_period: 4.0)

  loops = analyze(field, 0.5).separatrices.filter(line => line.downstream == :cycle)
  expect loops.size == 1 and length_of(field, loops[0]) < 40.0
  expect loops[0].points.last() is some(end) and (end.y - 2.0).abs() < 0.01
}

test "level streamlines go around once and close" {
  xs: List<F64> = each(four, [0.0, 2.0], [0.0, 0.1])
  (spacing, sign) = (each(0.5, 0.37, 7.0, 100.0), each(1.0, -1.0))
  field = sampled(xs, each(four, [0.0, 300.0]), _ => vec2(sign, 0.0), x_period: 4.0)
  skeleton = analyze(field, spacing)
  expect skeleton.stops.is_empty()
    and F64(skeleton.streamlines.size + 2) > field.extent().y / spacing
  for line in skeleton.streamlines {
    expect line.upstream == :closed and line.downstream == :closed
    expect line.points.first() == line.points.last()
    expect line.points.all(point => (point.y - line.points[0].y).abs() < 1e-12)
    expect (length_of(field, line) - 4.0).abs() < 1e-9
  }
}

test "wavy streamlines go around the grid and close, wherever they start" {
  height = each(0.3, 2.0, 6.0)
  field = sampled(four, four, p => vec2(1.0, height * wave(p.x)), x_period: 4.0, y_period: 4.0)
  lines = analyze(field, each(0.5, 0.13)).streamlines
  expect lines.any(line => line.downstream == :closed)
  for line in lines {
    // A line that isn't closed has met another, and not its own start.
    expect line.downstream == :closed or (line.downstream == :crowded and line != lines[0])
  }
}

test "a streamline that runs exactly along one seam closes across the other" {
  field = sampled(four, four, _ => vec2(0.0, 1.0), x_period: 4.0, y_period: 4.0)
  lines = analyze(field, 0.5).streamlines
  expect lines.size == 8 and lines.count(line => line.points[0].x.floor_mod(4.0) == 0.0) == 1
  expect lines.all(line => line.downstream == :closed and line.pieces(field).size == 2)
}

test "a streamline that rises as it goes around is crowded by its last lap" {
  field = sampled(four, four, _ => vec2(1.0, 0.05), x_period: 4.0)
  lines = analyze(field, 0.5).streamlines
  expect lines.count(line => length_of(field, line) > 3.5) >= 4
  for line in lines {
    expect length_of(field, line) <= 5.0
    expect line.upstream == :crowded or (line.upstream == :edge and line.points[0].y == 0.0)
    end = line.points[line.points.size - 1]
    expect line.downstream == :crowded or (line.downstream == :edge and end.y == 3.0)
  }
}

test "around a grid that's narrower than a spacing, a line is crowded after about a lap" {
  slope = each(0.1, 0.7, 1.0, 2.0)
  field = sampled(four, [0.0, 200.0], _ => vec2(1.0, slope), x_period: 4.0)
  for line in analyze(field, 40.0).streamlines {
    expect length_of(field, line) < 3.0 * vec2(4.0, 4.0 * slope).length()
  }
}

test "a line isn't crowded by itself across a narrow grid until it has gone around" {
  drift = each(0.0, 1e-3, -0.01)
  field = sampled(four, [0.0, 200.0], _ => vec2(drift, 1.0), x_period: 4.0)
  expect analyze(field, 40.0).streamlines.map(line => (line.upstream, line.downstream))
    == [(:edge, :edge)]
}

test "a streamline closes after going around both ways" {
  field = sampled(four, four, _ => vec2(1.0, 2.0), x_period: 4.0, y_period: 4.0)
  lines = analyze(field, 0.5).streamlines
  expect lines.size == 3
  for line in lines {
    expect line.downstream == :closed and (length_of(field, line) - 80.0.sqrt()).abs() < 1e-6
  }
}

test "lines that run beside the seam are one spacing apart across it" {
  spacing = each(0.5, 0.3, 0.41, 0.77)
  lines = analyze(sampled(four, four, _ => vec2(0.0, 1.0), x_period: 4.0), spacing).streamlines
  xs = lines.map(line => line.points[0].x).sorted()
  expect F64(xs.size) == (4.0 / spacing).floor()
  expect (xs[0] + 4.0 - xs[xs.size - 1] - spacing).abs() < 1e-9
}

test "a line's pieces are split at its jumps, and leave out lone points" {
  points = [
    (0.0, 0.0),
    (4.0, 0.0),
    (3.5, 0.0),
    (3.5, 0.0),
    (4.0, 4.0),
    (0.0, 0.0),
    (0.5, 1.0),
    (0.0, 1.0),
    (4.0, 1.0),
  ].map(((x, y)) => vec2(x, y))
  line = Line { points, upstream: :crowded, downstream: :crowded }
  expect line.pieces(torus()) == [points[1..5], points[5..8]]
}

test "a line across a grid of one cell is a single piece" {
  field = sampled([0.0, 1.0], [0.0, 1.0], _ => vec2(1.0, 0.0))
  line = Line { points: [vec2(0.0, 0.5), vec2(1.0, 0.5)], upstream: :edge, downstream: :edge }
  expect line.pieces(field) == [line.points]
}
