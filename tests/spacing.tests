// Checks on random fields that streamlines neither bunch up nor leave moving water bare, by plain
// searches that use only what a caller sees.

import flowskeleton { Field, analyze, evenly }
import vectors { vec2 }
import ./flows { Noise, Wraps, noise }
import ./measures { all_lines, distance_around, is_jump, segments_of }

const spacing = 0.4

test "a streamline keeps about half a spacing from the lines that were there first" (seed: u32) {
  expect_lines_keep_apart(noise(seed, each(Noise.all), 0.15))
}

test "a streamline keeps about half a spacing from lines across a seam" (
  seed: u32,
  kind: Noise,
  wraps: Wraps,
) {
  expect_lines_keep_apart(noise(seed, kind, 0.15, wraps))
}

test "a seed that's wedged in a corner leaves no dot of a line" {
  expect_lines_keep_apart(noise(65280, :whole, 0.15))
}

fn expect_lines_keep_apart(field: Field) {
  skeleton = analyze(field, spacing)
  for at, line in skeleton.streamlines {
    // Half a spacing is kept from marks that are an eighth apart, so a tight bend between two may
    // be a 16th nearer. The last segments of a closed line are drawn straight to its start.
    points = line.points[..1]
      + segments_of(line).filter(((from, to)) => not is_jump(field, from, to)).map(((_, to)) => to)
    drifted = points.size - if line.downstream == :closed { 3 } else { 0 }
    for other in skeleton.separatrices + skeleton.streamlines[..at] {
      for index, point in points {
        expect distance_around(field, point, other)
          > spacing * if index < drifted { 0.43 } else { 1.0 / 3.0 }
      }
    }
  }
}

test "all moving water is within one and a half spacings of a line" (seed: u32) {
  expect_no_bare_water(noise(seed, each(Noise.all), 0.3))
}

test "moving water is near a line on a grid that wraps, even at a seam" (
  seed: u32,
  kind: Noise,
  wraps: Wraps,
) {
  expect_no_bare_water(noise(seed, kind, 0.3, wraps))
}

fn expect_no_bare_water(field: Field) {
  lines = all_lines(analyze(field, spacing))
  for x in evenly(-1.0, 3.9, 12) {
    for y in evenly(10.0, 14.1, 12) {
      flow = field.velocity_at(vec2(x, y)) else continue
      if flow.length() < 1e-9 { continue }
      expect lines.any(line => distance_around(field, vec2(x, y), line) < 1.5 * spacing)
    }
  }
}
