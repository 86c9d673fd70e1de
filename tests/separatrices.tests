import flowskeleton { Ending, Field, Line, Options, Vec, analyze, evenly }
import vectors { vec2 }
import ./flows { distance, noise, sampled, square }

test "a saddle has two curves out and two in, wherever it lies and however it's turned" {
  saddle = vec2(each(0.0, 1e-9, 0.13), each(0.0, -1e-9, 0.2))
  for angle in [0.0, 0.4, 45.0.to_radians(), 90.0.to_radians()] {
    out = vec2(angle.cos(), angle.sin())
    back = vec2(-out.y, out.x)
    lines = analyze(
      square(1.0, 5, p => {
        out * (2.0 * out.dot(p - saddle)) - back * back.dot(p - saddle)
      }),
      1.0,
    ).separatrices

    expect lines.size == 4
    (there, edge) = (Ending.stop(0), Ending.edge)
    for (axis, upstream, downstream) in [(out, there, edge), (back, edge, there)] {
      for side in [axis, -axis] {
        expect lines.any(line => {
          line.upstream == upstream
            and line.downstream == downstream
            and line.points.all(
              p => side.cross(p - saddle).abs() < 1e-6 and side.dot(p - saddle) > -1e-9
            )
        })
      }
    }
  }
}

test "a saddle on the edge has only the curves that are in the grid" {
  field = sampled(evenly(-1.0, 1.0, 4), evenly(0.0, 1.0, 4), p => vec2(p.x, -p.y))
  lines = analyze(field, 1.0).separatrices
  expect lines.count(line => line.upstream == :stop(0)) == 2
  expect lines.count(line => line.downstream == :stop(0)) == 1
}

test "a curve ends at an obstacle in its way" {
  axis = evenly(-2.5, 2.5, 6)
  field = sampled(axis, axis, p => vec2(p.x, -p.y), :cells(List.filled_by(25, at => at == 14)))
  [blocked] = analyze(field, 1.0).separatrices.filter(line => line.downstream == :obstacle) else {
    panic("just one curve is blocked")
  }

  expect distance(blocked.points[blocked.points.size - 1], vec2(1.5, 0.0)) < 1e-9
}

test "a curve that winds onto a loop ends as a cycle" {
  // The unit circle attracts, and there's a saddle at (2, 0) whose flow comes down to it.
  field = square(2.5, 81, p => {
    r = p.length()
    p * ((1.0 - r) * (2.0 - r))
      + vec2(-p.y, p.x) * (if r > 0.0 { 2.0 - r - 0.5 * p.y * (r - 1.0) } else { 0.0 })
  })

  cycles = analyze(field, 1.0).separatrices.filter(line => line.downstream == :cycle)
  expect not cycles.is_empty()
  for line in cycles {
    expect (line.points[line.points.size - 1].length() - 1.0).abs() < 0.01
    expect line.points.size < 5_000
  }
}

test "the settings for tracing are checked" {
  field = square(1.0, 4, p => p)
  expect analyze(field, 1.0, Options { reach: each(0.0, 0.51, F64.nan()) }) fails :bad_reach
  expect analyze(field, 1.0, Options { max_steps: 0 }) fails :bad_max_steps
}

test "every saddle in the open has four curves" (seed: u32) {
  field = noise(seed, each(:smooth, :whole), 0.0)
  skeleton = analyze(field, 1.0, Options { reach: each(1e-300, 1e-9, 0.01, 0.1, 0.5) })
  for index, stop in skeleton.stops {
    is_inside = -0.99 < stop.at.x < 3.89 and 10.01 < stop.at.y < 14.09
    if stop.kind is not :saddle or not is_inside { continue }
    expect skeleton.separatrices.count(line => line.upstream == :stop(index)) == 2
    expect skeleton.separatrices.count(line => line.downstream == :stop(index)) == 2
    for line in skeleton.separatrices {
      if line.upstream != :stop(index) and line.downstream != :stop(index) { continue }
      expect line.points.any(point => distance(point, stop.at) > 1e-8)
    }
  }
}

// Four cells around a stop at (0, 0), given the arrows to its east, north, west and south.
fn around_a_corner(arrows: [Vec], masked: [Bool]) -> Field {
  [east, north, west, south] = arrows else panic("there are four arrows")
  axis = [-1.0, 0.0, 1.0]
  sampled(axis, axis, p => {
    east * max(p.x, 0.0) + north * max(p.y, 0.0) + west * max(-p.x, 0.0) + south * max(-p.y, 0.0)
  }, :cells(masked))
}

test "a saddle at an obstacle's corner has only two curves each way" {
  // The arrows turn so fast that each of the three open cells has a way straight out, or in.
  sign = each(1.0, -1.0)
  turning = [vec2(2.0, 1.0), vec2(-1.0, -1.0), vec2(1.0, 2.0), vec2(-1.0, -3.0)]
  field = around_a_corner(turning.map(arrow => arrow * sign), [false, true, false, false])
  skeleton = analyze(field, 1.0)
  expect skeleton.stops.map(stop => stop.kind) == [:saddle]
  expect skeleton.separatrices.count(line => line.upstream == :stop(0)) == 2
  expect skeleton.separatrices.count(line => line.downstream == :stop(0)) == 2
}

test "a saddle keeps its curves when the reach is tiny" {
  field = square(1.0, 4, p => vec2(p.x - 0.1, 0.2 - p.y))
  lines = analyze(field, 1.0, Options { reach: each(1e-300, 1e-9) }).separatrices
  expect lines.count(line => line.upstream == :stop(0) and line.downstream == :edge) == 2
  expect lines.count(line => line.upstream == :edge and line.downstream == :stop(0)) == 2
}
