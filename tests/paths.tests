// Checks on random fields that lines stay in open cells and follow the flow, by plain searches that
// use only what a caller sees.

import flowskeleton { Field, Line, Options, Vec, analyze }
import ./flows { Noise, Wraps, distance, noise }
import ./measures {
  all_lines, cells_at, cells_of, copy_near, is_jump, jumps_of, periods_of, segments_of, touches,
}

const spacing = 0.4

test "each segment of each line lies in one open cell" (seed: u32) {
  field = noise(seed, each(Noise.all), 0.25)
  open = cells_of(field).filter(cell => field.is_open(cell))
  for line in all_lines(analyze(field, spacing)) {
    expect line.points.size >= 2
    for at in 1..line.points.size {
      (from, to) = (line.points[at - 1], line.points[at])
      expect open.any(cell => touches(field, cell, from) and touches(field, cell, to))
    }
  }
}

test "on a grid that wraps, each segment is a jump or is in a piece, in one open cell" (
  seed: u32,
  kind: Noise,
  wraps: Wraps,
) {
  field = noise(seed, kind, 0.25, wraps)
  open = cells_of(field).filter(cell => field.is_open(cell))
  for line in all_lines(analyze(field, spacing, Options { max_steps: 2_000 })) {
    drawn = line.pieces(field).flat_map(points => segments_of(Line { ..line, points }))
    expect drawn == segments_of(line).filter(((from, to)) => not is_jump(field, from, to))
    expect not drawn.is_empty()
    for (from, to) in drawn {
      expect open.any(cell => touches(field, cell, from) and touches(field, cell, to))
    }

    for (from, to) in jumps_of(field, line) {
      expect cells_at(field, from).any(((_, same)) => same == to)
    }
  }
}

// Drifts from one point until it's level with another, by classic Runge-Kutta in small steps.
// Returns none if that leaves the open cells, as it may when the second point is on their border.
fn drift_toward(field: Field, from: Vec, to: Vec) -> Vec? {
  var point = from
  for _ in 0..64 {
    a = try stride(field, point, to - from)
    b = try stride(field, point + a / 2.0, to - from)
    c = try stride(field, point + b / 2.0, to - from)
    d = try stride(field, point + c, to - from)
    point = point + (a + b * 2.0 + c * 2.0 + d) / 6.0
  }

  point
}

// Returns the move with the flow that covers a 64th of the chord.
fn stride(field: Field, point: Vec, chord: Vec) -> Vec? {
  flow = try field.velocity_at(point)
  flow * (chord.length_squared() / 64.0 / flow.dot(chord))
}

test "away from the stops, each point of a line is where a speck drifts to from the last" (
  seed: u32,
) {
  expect_lines_follow_the_flow(noise(seed, each(Noise.all), 0.15))
}

test "lines follow the flow through a seam" (seed: u32, kind: Noise, wraps: Wraps) {
  expect_lines_follow_the_flow(noise(seed, kind, 0.15, wraps))
}

test "lines follow slow, narrow channels, and dip over borders" {
  expect_lines_follow_the_flow(noise(each(1192390827, 39284952, 3303751637), :smooth, 0.15))
}

test "lines follow a flow whose series has no odd terms" {
  expect_lines_follow_the_flow(noise(1043563998, :whole, 0.15))
}

fn expect_lines_follow_the_flow(field: Field) {
  skeleton = analyze(field, spacing)
  for line in all_lines(skeleton) {
    // The last segments of a closed line are drawn straight to its start.
    segments = segments_of(line).filter(((from, to)) => not is_jump(field, from, to))
    for (from, to) in segments[..segments.size - if line.downstream == :closed { 3 } else { 0 }] {
      is_at_a_stop =
        skeleton.stops.any(stop => distance(copy_near(periods_of(field), stop.at, to), to) < 0.14)
      if distance(from, to) < 1e-6 or is_at_a_stop { continue }

      for point in [from, to] {
        flow = field.velocity_at(point) else panic("the point is in an open cell")
        expect flow.dot(to - from) > 0.95 * flow.length() * distance(from, to)
      }

      if drift_toward(field, from, to) is some(end) { expect distance(end, to) < 1e-5 }
    }
  }
}
