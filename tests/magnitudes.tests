// Grids whose numbers are huge, tiny, far from the origin, or anything at all.

import flowskeleton { Field, Options, Vec, analyze, evenly }
import vectors { vec2 }
import ./flows { sampled, two_wells }
import ./measures { all_lines }

test "a grid that's far from the origin, with long thin cells, keeps its saddles and their connection" {
  xs = evenly(5e8 - 2000.0, 5e8 + 2000.0, 30)
  ys = evenly(-7e6 - 2.0, -7e6 + 2.0, 30)
  skeleton = analyze(
    sampled(xs, ys, point => {
      p = vec2((point.x - 5e8) / 1000.0, point.y + 7e6)
      vec2(1000.0 * (1.0 - p.x * p.x), p.x * p.y)
    }),
    100.0,
  )

  expect skeleton.stops.map(stop => stop.kind) == [:saddle, :saddle]
  expect skeleton.connections.size == 1
}

test "the skeleton doesn't depend on the units of length or speed" {
  (length, speed) = (each(1.0, 1e-200, 1e200), each(1.0, 1e-300, 1e300))
  axis = evenly(-2.0 * length, 2.0 * length, 12)
  skeleton =
    analyze(sampled(axis, axis, point => two_wells(point / length, 0.4) * speed), 0.5 * length)

  expect skeleton.stops.size == 3 and skeleton.connections.size == 2
  expect skeleton.separatrices.size == 4 and skeleton.streamlines.size >= 2
}

test "any numbers at all are either refused or answered" (
  xs: [F64; 3],
  ys: [F64; 3],
  arrows: [Vec; 9],
) {
  field = Field.new(xs.sorted_by(x => x), ys.sorted_by(y => y), arrows) catch _ { return }
  expect_an_answer(field)
}

test "a grid with any periods at all is either refused or answered" (
  xs: [F64; 2],
  ys: [F64; 2],
  arrows: [Vec; 4],
  x_period: F64?,
  y_period: F64?,
) {
  // Most periods are refused, so each grid is also tried with some that are likely to fit it.
  (across, up) = (xs.sorted_by(x => x), ys.sorted_by(y => y))
  fitting = vec2(across[1] - across[0], up[1] - up[0]) * 2.0
  periods: List<(F64?, F64?)> = [(x_period, y_period), (fitting.x, none), (fitting.x, fitting.y)]
  for (along_x, along_y) in periods {
    field = Field.new(across, up, arrows, :clear, along_x, along_y) catch _ { continue }
    expect_an_answer(field)
  }
}

fn expect_an_answer(field: Field) {
  skeleton = analyze(field, field.extent().max_abs_component() / 4.0, Options {
    max_steps: 500,
  }) catch _ {
    return
  }

  for stop in skeleton.stops { expect field.velocity_at(stop.at) is not none }
  for line in all_lines(skeleton) {
    expect line.points.all(point => field.velocity_at(point) is not none)
  }
}
