// Flows that are slow, degenerate or awkwardly placed.

import flowskeleton { Ending, analyze, evenly }
import vectors { vec2 }
import ./flows { sampled, square }

test "a stop where all of the slopes vanish is undetermined, and has no curves" {
  skeleton = analyze(square(1.0, 11, p => vec2(p.x * p.x - p.y * p.y, -2.0 * p.x * p.y)), 0.2)
  expect skeleton.stops.map(stop => stop.kind) == [:undetermined]
  expect skeleton.separatrices.is_empty() and skeleton.streamlines.size > 5
}

test "a vortex between walls that hold the water still has one stop" {
  skeleton = analyze(
    square(1.0, 21, p => {
      (across, up) = (1.0 - p.x * p.x, 1.0 - p.y * p.y)
      vec2(-p.y * across, p.x * up) * (across * up)
    }),
    0.15,
  )

  expect skeleton.stops.map(stop => stop.kind) == [:swirl(:counterclockwise, :undetermined)]
  expect skeleton.calm_cells.size == 76
  expect skeleton.streamlines.count(line => line.downstream == :closed) >= 5
  expect skeleton.streamlines.all(line => line.downstream != :step_limit)
}

test "a grid that's far from the origin, with long thin cells, has the same structure" {
  xs = evenly(5e8 - 2000.0, 5e8 + 2000.0, 30)
  ys = evenly(-7e6 - 2.0, -7e6 + 2.0, 30)
  skeleton = analyze(
    sampled(xs, ys, point => {
      p = vec2((point.x - 5e8) / 1000.0, point.y + 7e6)
      vec2(1000.0 * (1.0 - p.x * p.x), p.x * p.y)
    }),
    100.0,
  )

  expect skeleton.stops.map(stop => stop.kind) == [:saddle, :saddle]
  expect skeleton.connections.size == 1
}

test "a line that's caught in a sliver of a cell is given up, and doesn't say that it stalled" {
  // Two currents meet at a seam, along which the water moves as fast as anywhere.
  xs = [-1.0, 0.0, each(1e-6, 1e-12, 1e-20, 1e-200, 1e-320), 1.0]
  field = sampled(xs, [0.0, 4.0], p => vec2(if p.x > 0.0 { -1.0 } else { 1.0 }, 1.0))
  lines = analyze(field, 0.5, flowskeleton.Options { max_steps: 300 }).streamlines
  expect lines.any(line => line.downstream == :step_limit)
  for line in lines {
    expect line.upstream != :stalled and line.downstream != :stalled
    for at in 1..line.points.size { expect line.points[at].y >= line.points[at - 1].y }
  }
}

test "a line that creeps along a channel stalls, or if it's faster is given up, and says which" {
  (speed, ending, other) =
    each((1e-8, Ending.stalled, Ending.step_limit), (1e-3, Ending.step_limit, Ending.stalled))
  field = square(1.0, 4, p => vec2(speed, 0.3 * p.x - p.y) + vec2(0.3 * p.x - p.y, 0.0) * 0.5)
  lines = analyze(field, 0.5, flowskeleton.Options { max_steps: 100 }).streamlines
  expect lines.any(line => line.downstream == ending)
  expect lines.all(line => line.downstream != other)
}
