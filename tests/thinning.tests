// Thinned copies of particular lines.

import flowskeleton { Ending, Field, Line, Mask, ThinningError, Vec, analyze, evenly }
import vectors { vec2 }
import ./flows { sampled }
import ./globes { belt, four, torus }
import ./measures { all_lines }

fn breeze(mask: Mask = :clear) -> Field {
  axis = evenly(0.0, 4.0, 5)
  sampled(axis, axis, _ => vec2(1.0, 0.5), mask)
}

fn line_of(points: [(F64, F64)]) -> Line {
  Line { points: points.map(((x, y)) => vec2(x, y)), upstream: :stalled, downstream: :crowded }
}

// A closed line about (2, 2), with this many points to a lap.
fn circle(per_lap: Int, laps: Int = 1) -> Line {
  points = List.filled_by(per_lap * laps + 1, at => {
    angle = (360.0 * F64(at % per_lap) / F64(per_lap)).to_radians()
    vec2(2.0 + angle.cos(), 2.0 + angle.sin())
  })

  Line { points, upstream: :closed, downstream: :closed }
}

test "a straight streamline comes back as its two ends, with its endings" {
  lines = analyze(breeze(), 0.5).streamlines
  expect lines.any(line => line.points.size > 2)
  for line in lines {
    ends: List<Vec> = [line.points[0], line.points[line.points.size - 1]]
    expect line.thinned(breeze(), 0.001) == Line { ..line, points: ends }
  }
}

test "a point at exactly the distance is left out" {
  line = line_of([(0.0, 0.0), (1.0, 0.25), (2.0, 0.0)])
  expect line.thinned(breeze(), 0.25) == line_of([(0.0, 0.0), (2.0, 0.0)])
  expect line.thinned(breeze(), 0.2) == line
}

test "a line that turns back on itself keeps its turn" {
  line = line_of([(0.0, 1.0), (1.0, 1.0), (3.0, 1.0), (2.0, 1.0)])
  expect line.thinned(breeze(), 0.5) == line_of([(0.0, 1.0), (3.0, 1.0), (2.0, 1.0)])
}

test "a circle stays closed, and never shrinks to a dot" {
  (within, fewest, most) = each((0.01, 24, 48), (5.0, 3, 5))
  thin = circle(360).thinned(breeze(), within)
  expect fewest <= thin.points.size <= most
  expect thin.upstream == :closed and thin.downstream == :closed
  expect thin.points.first() == vec2(3.0, 2.0) and thin.points.last() == vec2(3.0, 2.0)
}

test "both points of a jump stay" {
  curves = analyze(belt(), 10.0).separatrices.map(line => line.thinned(belt(), 0.01))
  expect curves.map(line => line.points.size).sorted() == [2, 2, 2, 4]
  jumper = curves.first_where(line => line.points.size == 4) else panic("one curve jumps")
  expect jumper.points == [vec2(135.0, 0.0), vec2(0.0, 0.0), vec2(360.0, 0.0), vec2(292.5, 0.0)]
  expect jumper.pieces(belt()).size == 2
}

test "a loop around the grid doesn't pass for a jump" {
  field = sampled(four, four, _ => vec2(1.0, 0.0), x_period: 4.0)
  points = [0.0, 1.0, 2.0, 3.0, 4.0, 0.0].map(x => vec2(x, 1.0))
  thin = Line { points, upstream: :closed, downstream: :closed }.thinned(field, 0.5)
  expect thin.points.size == 4
  expect points[1..4].has(thin.points[1])
  expect thin.points == [points[0], thin.points[1], points[4], points[5]]
  expect thin.pieces(field) == [copy thin.points[..3]]
}

test "a loop from corner to corner of a torus doesn't pass for a jump, and jumps in a row all stay" {
  line = line_of([(4.0, 0.0), (0.0, 0.0), (1.0, 1.0), (4.0, 4.0), (0.0, 4.0), (0.0, 0.0)])
  expect line.thinned(torus(), 9.0) == line
}

test "a bad distance is refused, whatever the line" {
  line = line_of([(0.0, 0.0), (2.0, 1.0), (4.0, 2.0)][..each(0..=3)])
  expect line.thinned(
    breeze(),
    each(0.0, -0.0, -1.0, F64.infinity(), F64.nan()),
  ) fails :bad_distance
  expect "{ThinningError.bad_distance}" == "the distance has to be finite and above 0"
}

test "a line of two points or fewer comes back as it is" {
  line = line_of([(0.0, 0.0), each((2.0, 1.0), (0.0, 0.0))][..each(0..=2)])
  expect line.thinned(breeze(), each(0.5, 5e-324, F64.max_value())) == line
}

test "the global wind in the README keeps at most 20,000 points" {
  field = sampled(evenly(0.0, 359.0, 360), evenly(-80.0, 80.0, 161), p => {
    (x, y) = (p.x.to_radians(), p.y.to_radians())
    vec2(-10.0 * (4.0 * y).cos() / y.cos(), 6.0 * (3.0 * x + y).sin())
  }, x_period: 360.0)

  lines = all_lines(analyze(field, 4.0))
  expect lines.sum(line => line.points.size) > 50_000
  expect lines.sum(line => line.thinned(field, 0.05).points.size) <= 20_000
}

test "a stroke goes around an obstacle's corner, though the shortcut is within the distance" {
  line = line_of([(0.5, 2.1), (1.5, 2.1), (2.1, 2.1), (2.1, 1.5), (2.1, 0.5)])
  expect line.thinned(breeze(), 2.0).points.size == 2
  expect line.thinned(breeze(:cells(List.filled_by(16, at => at == 5))), 2.0)
    == line_of([(0.5, 2.1), (2.1, 2.1), (2.1, 0.5)])
}

test "a straight line that ends at an obstacle, or runs along one, still has two points" {
  field = breeze(:cells(List.filled_by(16, at => at == 6)))
  lines = analyze(field, 0.3).streamlines
  expect lines.any(line => line.downstream == :obstacle and line.points.size > 2)
  for line in lines {
    grazes_a_corner = line.points[0] == vec2(0.0, 1.0)
    expect line.thinned(field, 0.001).points.size == if grazes_a_corner { 3 } else { 2 }
  }

  y = each(1.0, 2.0)
  expect line_of(four.map(x => (x + 1.0, y))).thinned(field, 0.001) == line_of([(1.0, y), (4.0, y)])
}

test "a line that wobbles within the distance of one stroke becomes that stroke" {
  wobbles = List.filled_by(39, at => (0.1 * F64(at + 1), if at % 2 == 0 { 1.2 } else { 0.8 }))
  line = line_of([(0.0, 1.0)] + wobbles + [(4.0, 1.0)])
  expect line.thinned(breeze(), 0.25) == line_of([(0.0, 1.0), (4.0, 1.0)])
}

test "many laps within the distance of one stroke take few points" {
  expect circle(each(2, 4, 7, 12, 45, 100), laps: 50).thinned(breeze(), 1.25).points.size <= 5
}

test "repeated points are left out, unless the line has no others" {
  corners = [(0.0, 0.0), (3.0, 0.0), (3.0, 3.0)]
  line = line_of(corners.flat_map(corner => List.filled(20, corner)))
  expect line.thinned(breeze(), 0.1) == line_of(corners)

  dot = line_of(List.filled(5, (1.0, 1.0)))
  expect dot.thinned(breeze(), 0.1) == dot
}

test "a point that isn't finite stays, and so do its neighbors" {
  bad = (each(F64.nan(), F64.infinity()), 0.0)
  line = line_of(List.filled_by(9, at => if at == 4 { bad } else { (F64(at), 0.0) }))
  expected = line_of([(0.0, 0.0), (3.0, 0.0), bad, (5.0, 0.0), (8.0, 0.0)])
  expect "{line.thinned(breeze(), 1.0).points}" == "{expected.points}"
}
