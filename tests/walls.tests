// Flows that run along the grid's edge or a masked cell, without crossing into it.

import flowskeleton { Field, Options, analyze, evenly }
import vectors { vec2 }
import ./flows { basin, sampled, square }
import ./measures { all_lines }

test "a curve that closes in on a shore still gets to the sink there" {
  // The shore is the edge of the grid, or has a row of land behind it. A saddle lies 1 offshore.
  (shore, land_rows) = (each(0.0, 5e6), each(0, 1))
  xs = evenly(-1.5, 1.5, 31)
  offshore = List.filled_by(16 + land_rows, row => F64(row - land_rows) / 10.0)
  arrows = offshore.flat_map(d => xs.map(x => vec2(-x - d * d, 6.0 * d * (d - 1.0))))
  land = List.filled_by(30 * (15 + land_rows), at => at / 30 < land_rows)
  skeleton = analyze(Field.new(xs, offshore.map(d => shore + d), arrows, :cells(land)), 1.0)
  expect skeleton.stops.map(stop => stop.kind) == [:sink, :saddle]
  expect skeleton.connections.map(link => (link.from, link.to)) == [(1, 0)]
}

test "no line runs into a wall that the water doesn't cross, wherever the grid is" (seed: u32) {
  field = basin(seed, vec2(1.0, -10.0) * each(0.0, 5e5, 1e9))
  for line in all_lines(analyze(field, 0.4, Options { max_steps: 2_000 })) {
    expect line.upstream is not (:edge | :obstacle) and line.downstream is not (:edge | :obstacle)
  }
}

test "a curve runs along the side of an obstacle, whichever side that is" {
  // The saddles at (-1, 0) and (1, 0) are joined along y = 0, which is one side of a block.
  side = each(1.0, -1.0)
  axis = evenly(-2.0, 2.0, 21)
  block =
    List.filled_by(400, at => at % 20 is 8..=11 and at / 20 == if side > 0.0 { 10 } else { 9 })
  skeleton = analyze(sampled(axis, axis, p => vec2(1.0 - p.x * p.x, p.x * p.y), :cells(block)), 1.0)
  expect skeleton.connections.map(link => (link.from, link.to)) == [(0, 1)]
}

test "a vortex between walls that hold the water still has one stop" {
  skeleton = analyze(
    square(1.0, 21, p => {
      (across, up) = (1.0 - p.x * p.x, 1.0 - p.y * p.y)
      vec2(-p.y * across, p.x * up) * (across * up)
    }),
    0.15,
  )

  expect skeleton.stops.map(stop => stop.kind) == [:swirl(:counterclockwise, :undetermined)]
  expect skeleton.calm_cells.size == 76
  expect skeleton.streamlines.count(line => line.downstream == :closed) >= 5
  expect skeleton.streamlines.all(line => line.downstream != :step_limit)
}
