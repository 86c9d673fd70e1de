// Checks the rules of NOTES.md on random fields, by plain searches that use only what a caller
// sees.

import flowskeleton { Cell, Ending, Field, Line, Options, Skeleton, Vec, analyze, evenly }
import vectors { vec2 }
import ./flows { Noise, distance, noise, sampled }

const spacing = 0.4

fn all_lines(skeleton: Skeleton) -> List<Line> { skeleton.separatrices + skeleton.streamlines }

fn cells_of(field: Field) -> List<Cell> {
  columns = field.xs.size - 1
  List.filled_by(columns * (field.ys.size - 1), at => Cell {
    column: at % columns,
    row: at / columns,
  })
}

fn touches(field: Field, cell: Cell, point: Vec) -> Bool {
  field.xs[cell.column] <= point.x <= field.xs[cell.column + 1]
    and field.ys[cell.row] <= point.y <= field.ys[cell.row + 1]
}

fn distance_to_line(point: Vec, line: Line) -> F64 {
  var nearest = F64.infinity()
  for at in 1..line.points.size {
    (from, along) = (line.points[at - 1], line.points[at] - line.points[at - 1])
    share = ((point - from).dot(along) / max(along.length_squared(), 1e-300)).clamp(0.0, 1.0)
    nearest = min(nearest, (from + along * share - point).length())
  }

  nearest
}

fn speed_at(field: Field, point: Vec) -> F64 {
  (field.velocity_at(point) else panic("the point is in an open cell")).length()
}

test "each segment of each line lies in one open cell" (seed: u32) {
  field = noise(seed, each(Noise.all), 0.25)
  open = cells_of(field).filter(cell => field.is_open(cell))
  for line in all_lines(analyze(field, spacing)) {
    expect line.points.size >= 2
    for at in 1..line.points.size {
      (from, to) = (line.points[at - 1], line.points[at])
      expect open.any(cell => touches(field, cell, from) and touches(field, cell, to))
    }
  }
}

fn is_true(field: Field, skeleton: Skeleton, line: Line, ending: Ending, end: Vec) -> Bool {
  match ending {
    :stop(index) => end == skeleton.stops[index].at
    :edge => end.x == -1.0 or end.x == 3.9 or end.y == 10.0 or end.y == 14.1
    :obstacle => cells_of(field).any(cell => not field.is_open(cell) and touches(field, cell, end))
    :stalled => speed_at(field, end) < 1e-8
    :closed => line.points.first() == line.points.last()
    :step_limit => line.points.size > 2_000
    :cycle => line.points.count(point => distance(point, end) < 0.6) >= 3
    :crowded => {
      is_near_another = all_lines(skeleton)
        .any(other => { other != line and distance_to_line(end, other) < spacing })

      is_near_another or turning(line).abs() > 180.0.to_radians()
    }
  }
}

// Returns the most that a line's heading turns one way, in any part of it.
fn turning(line: Line) -> F64 {
  var heading = 0.0, least = 0.0, most = 0.0
  for at in 2..line.points.size {
    (a, b) = (line.points[at - 1] - line.points[at - 2], line.points[at] - line.points[at - 1])
    heading += a.cross(b).atan2(a.dot(b))
    least = min(least, heading)
    most = max(most, heading)
  }

  most - least
}

test "the reason that each line gives for ending is true" (seed: u32) {
  expect_true_endings(noise(seed, each(Noise.all), 0.15))
}

test "a hairpin bend doesn't crowd its own line" {
  expect_true_endings(noise(1817472292, :whole, 0.15))
}

fn expect_true_endings(field: Field) {
  skeleton = analyze(field, spacing, Options { max_steps: 2_000 })
  for line in all_lines(skeleton) {
    expect is_true(field, skeleton, line, line.upstream, line.points[0])
    expect is_true(field, skeleton, line, line.downstream, line.points[line.points.size - 1])
  }
}

// Drifts from one point until it's level with another, by classic Runge-Kutta in small steps.
// Returns none if that leaves the open cells, as it may when the second point is on their border.
fn drift_toward(field: Field, from: Vec, to: Vec) -> Vec? {
  var point = from
  for _ in 0..64 {
    a = try stride(field, point, to - from)
    b = try stride(field, point + a / 2.0, to - from)
    c = try stride(field, point + b / 2.0, to - from)
    d = try stride(field, point + c, to - from)
    point = point + (a + b * 2.0 + c * 2.0 + d) / 6.0
  }

  point
}

// Returns the move with the flow that covers a 64th of the chord.
fn stride(field: Field, point: Vec, chord: Vec) -> Vec? {
  flow = try field.velocity_at(point)
  flow * (chord.length_squared() / 64.0 / flow.dot(chord))
}

test "away from the stops, each point of a line is where a speck drifts to from the last" (
  seed: u32,
) {
  expect_lines_follow_the_flow(noise(seed, each(Noise.all), 0.15))
}

test "lines follow slow, narrow channels, and dip over borders" {
  expect_lines_follow_the_flow(noise(each(1192390827, 39284952, 3303751637), :smooth, 0.15))
}

test "lines follow a flow whose series has no odd terms" {
  expect_lines_follow_the_flow(noise(1043563998, :whole, 0.15))
}

fn expect_lines_follow_the_flow(field: Field) {
  skeleton = analyze(field, spacing)
  for line in all_lines(skeleton) {
    // The last segments of a closed line are drawn straight to its start.
    for at in 1..line.points.size - if line.downstream == :closed { 3 } else { 0 } {
      (from, to) = (line.points[at - 1], line.points[at])
      if distance(from, to) < 1e-6 or skeleton.stops.any(stop => distance(stop.at, to) < 0.14) {
        continue
      }

      for point in [from, to] {
        flow = field.velocity_at(point) else panic("the point is in an open cell")
        expect flow.dot(to - from) > 0.95 * flow.length() * distance(from, to)
      }

      if drift_toward(field, from, to) is some(end) { expect distance(end, to) < 1e-5 }
    }
  }
}

test "no streamline comes within a third of a spacing of another line" (seed: u32) {
  expect_lines_keep_apart(noise(seed, each(Noise.all), 0.15))
}

test "a seed that's wedged in a corner leaves no dot of a line" {
  expect_lines_keep_apart(noise(65280, :whole, 0.15))
}

fn expect_lines_keep_apart(field: Field) {
  skeleton = analyze(field, spacing)
  for at, line in skeleton.streamlines {
    for other in skeleton.separatrices + skeleton.streamlines[..at] {
      expect line.points.all(point => distance_to_line(point, other) > spacing / 3.0)
    }
  }
}

test "all moving water is within one and a half spacings of a line" (seed: u32) {
  field = noise(seed, :smooth, 0.3)
  lines = all_lines(analyze(field, spacing))
  for x in evenly(-1.0, 3.9, 12) {
    for y in evenly(10.0, 14.1, 12) {
      if field.velocity_at(vec2(x, y)) is none { continue }
      expect lines.any(line => distance_to_line(vec2(x, y), line) < 1.5 * spacing)
    }
  }
}

test "the skeleton doesn't depend on the units of length or speed" {
  (length, speed) = (each(1.0, 1e-200, 1e200), each(1.0, 1e-300, 1e300))
  axis = evenly(-2.0 * length, 2.0 * length, 12)
  skeleton = analyze(
    sampled(axis, axis, point => {
      p = point / length
      vec2(p.y, p.x - p.x * p.x * p.x - 0.4 * p.y) * speed
    }),
    0.5 * length,
  )

  expect skeleton.stops.size == 3 and skeleton.connections.size == 2
  expect skeleton.separatrices.size == 4 and skeleton.streamlines.size >= 2
}

test "any numbers at all are either refused or answered" (
  xs: [F64; 3],
  ys: [F64; 3],
  arrows: [Vec; 9],
) {
  field = Field.new(xs.sorted_by(x => x), ys.sorted_by(y => y), arrows) catch _ { return }
  skeleton = analyze(field, field.extent().max_abs_component() / 4.0, Options {
    max_steps: 500,
  }) catch _ {
    return
  }

  for stop in skeleton.stops { expect field.velocity_at(stop.at) is not none }
  for line in all_lines(skeleton) {
    expect line.points.all(point => field.velocity_at(point) is not none)
  }
}
