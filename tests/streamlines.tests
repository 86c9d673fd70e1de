import flowskeleton { Options, analyze, evenly }
import vectors { vec2 }
import ./flows { sampled, square }
import ./measures { distance_to_line }

test "a steady wind gets parallel lines, one spacing apart, from edge to edge" {
  lines = analyze(square(1.0, each(2, 7, 80), _ => vec2(3.0, 0.0)), 0.3).streamlines
  heights = lines.map(line => line.points[0].y).sorted()
  expect heights.size == 7
  for at, height in heights { expect (height - 0.3 * F64(at - 3)).abs() < 1e-9 }
  for line in lines {
    expect line.upstream == :edge and line.points[0].x == -1.0
    expect line.downstream == :edge and line.points[line.points.size - 1].x == 1.0
  }
}

test "the rings of an eddy are closed, and go around once" {
  lines = analyze(square(1.0, each(2, 5, 30), p => vec2(-p.y, p.x)), 0.15).streamlines
  rings = lines.filter(line => line.points[0].length() < 0.99)
  expect rings.size >= 6
  for ring in rings {
    expect ring.upstream == :closed and ring.downstream == :closed
    expect ring.points.first() == ring.points.last()
    var turned = 0.0
    for at in 1..ring.points.size {
      (a, b) = (ring.points[at - 1], ring.points[at])
      turned += a.cross(b).atan2(a.dot(b))
    }

    expect (turned.to_degrees() - 360.0).abs() < 1e-6
  }
}

test "a slow spiral isn't closed, and ends beside its last lap" {
  field = square(1.0, 9, p => vec2(-p.y, p.x) - p * 0.005)
  inner = analyze(field, 0.15).streamlines.filter(line => line.points[0].length() < 0.9)
  expect inner.size >= 4
  expect inner.all(line => line.downstream == :crowded and line.points.size < 300)
}

test "lines that run into a sink thin out, and one arrives" {
  lines = analyze(square(1.0, 10, p => -p), 0.2).streamlines
  expect lines.count(line => line.downstream == :stop(0)) == 1
  expect lines.count(line => line.downstream == :crowded) == lines.size - 1
}

test "lines that slowly converge end half a spacing apart" {
  lines = analyze(square(1.0, 4, p => vec2(1.0, -0.8 * p.y)), 0.1).streamlines
  expect lines.count(line => line.downstream == :crowded) >= 10
  for at, line in lines {
    if line.downstream != :crowded { continue }
    end = line.points[line.points.size - 1]
    expect lines[..at].map(other => distance_to_line(end, other)).min() is some(gap)
      and 0.049 < gap < 0.052
  }
}

test "water on both sides of a wide wall gets lines" {
  mask = List.filled_by(100, at => 2 <= at / 10 < 8)
  axis = evenly(0.0, 10.0, 11)
  lines = analyze(sampled(axis, axis, _ => vec2(1.0, 0.0), :cells(mask)), 0.7).streamlines
  expect lines.count(line => line.points[0].y <= 2.0) == 3
  expect lines.count(line => line.points[0].y >= 8.0) == 3
}

test "still water and a grid that's all masked have no lines" {
  expect analyze(square(1.0, 4, _ => vec2(0.0, 0.0)), 0.1).streamlines.is_empty()
  expect analyze(sampled([0.0, 1.0], [0.0, 1.0], p => p, :cells([true])), 0.1).streamlines
    .is_empty()
}

test "a spacing that's wider than the grid gives one line" {
  expect analyze(square(1.0, 4, _ => vec2(1.0, 2.0)), each(3.0, 1e300)).streamlines.size == 1
}

test "the spacing is checked" {
  field = square(1.0, 4, p => p)
  expect analyze(field, each(0.0, -1.0, F64.nan(), F64.infinity())) fails :bad_spacing
  expect analyze(field, each(1e-3, 1e-320)) fails :spacing_too_fine
  expect analyze(field, 0.5, Options { max_area: 15 }) fails :spacing_too_fine
  expect analyze(field, 0.5, Options { max_area: 16 }) succeeds
}
