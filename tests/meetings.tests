// A line ends promptly where currents meet, and only there.

import flowskeleton { Ending, Field, Line, Options, Vec, analyze }
import math { tau }
import random
import vectors { vec2 }
import ./flows { sampled, square }

fn on_grid(side: Size, flow: fn(Vec) -> Vec) -> Field {
  axis = List.filled_by(side, at => F64(at))
  sampled(axis, axis, flow)
}

// How a file might hold a sample.
type Format = exact | single | places(Int)

fn Format.saved(self, arrow: Vec) -> Vec {
  match self {
    :exact => arrow
    :single => arrow.to_f32().to_f64()
    :places(count) => arrow.map(part => (part * 10.0.powi(count)).round() / 10.0.powi(count))
  }
}

fn endings_of(lines: [Line]) -> List<Ending> {
  lines.flat_map(line => [line.upstream, line.downstream])
}

fn points_in(lines: [Line]) -> Int { lines.sum(line => line.points.size) }

test "a plain wave has about the same lines when it's rounded" {
  format = each(Format.exact, :single, :places(6))
  field = on_grid(200, p => format.saved(vec2(0.8, 0.6) * (0.12 * p.x + 0.09 * p.y).sin()))
  lines = analyze(field, 2.0).streamlines
  expect 950 <= lines.size <= 1_200 and points_in(lines) < 1_000_000
  expect not endings_of(lines).has(:step_limit)
}

test "rounding doesn't add much to the cost of any wave, at any speed" (seed: u32) {
  var rng = random.new(seed)
  (angle, phase, speed) = (rng.float() * tau, rng.float() * tau, 10.0.powi(rng.below(41) - 20))
  across = vec2(angle.cos(), angle.sin())
  wave = across * (0.2 + 0.3 * rng.float())
  [exact, rounded] = [Format.exact, each(Format.single, :places(4 + rng.below(6)))].map(format => {
    field = on_grid(24, p => format.saved(across * (wave.dot(p) + phase).sin()) * speed)
    skeleton = analyze(field, 2.0, Options { max_steps: 10_000 })
    skeleton.separatrices + skeleton.streamlines
  }) else panic("there are two")

  expect not endings_of(rounded).has(:step_limit)
  expect points_in(rounded) < 5 * points_in(exact)
}

test "lines stall where currents meet, though there's no stop" {
  lines = analyze(on_grid(200, p => vec2(1e-7, (0.15 * p.y).sin())), 2.0).streamlines
  expect points_in(lines) < 1_000_000
  expect endings_of(lines).has(:stalled) and not endings_of(lines).has(:step_limit)
}

// The saddle at (0, 0) sends a curve toward each of x = -1 and x = 1, where currents meet.
fn saddle_between_meetings() -> Field {
  square(1.55, 32, p => vec2(p.x * (1.0 - p.x * p.x), -p.y * max(0.5 - p.x.abs(), 0.0) + 1e-7))
}

test "a dividing curve stalls where currents meet" {
  skeleton = analyze(saddle_between_meetings(), 1.0)
  leaving = skeleton.separatrices.filter(line => line.upstream is :stop(_))
  expect leaving.map(line => line.downstream) == [Ending.stalled, :stalled]
  expect points_in(leaving) < 1_000
}

test "the steps that a dividing curve creeps count toward max_steps" {
  skeleton = analyze(saddle_between_meetings(), 1.0, Options { max_steps: 5_000 })
  expect skeleton.stops.map(stop => stop.kind) == [:saddle]
  leaving = skeleton.separatrices.filter(line => line.upstream == :stop(0))
  expect leaving.map(line => line.downstream) == [Ending.step_limit, :step_limit]
}

test "a dividing curve that soon gets along a meeting to a stop keeps its connection" {
  // The currents meet along y = 0, which is one of the grid's own lines or lies between two.
  field = square(1.5, each(31, 32), p => vec2(5e-4 * (0.5 - p.x * p.x), -p.y))
  skeleton = analyze(field, 1.0, Options { tolerance: 1e-5 })
  expect skeleton.connections.map(link => skeleton.stops[link.to].kind) == [:sink]
}

test "water that's merely slow has lines from edge to edge" {
  // It's an even drift, or has a fast stream beside it, or comes out of one.
  kind = each(0..3)
  field = on_grid(if kind == 0 { 200 } else { 20 }, p => {
    vec2(if [false, p.y > 9.0, p.x < 9.0][kind] { 1.0 } else { 1e-7 }, 0.0)
  })

  lines = analyze(field, 2.0).streamlines
  expect lines.size >= (field.ys.size - 1) / 2
  expect endings_of(lines).all(ending => ending is :edge)
}

test "a line that's caught in a sliver of a cell is given up, and doesn't say that it stalled" {
  // Two currents meet at a seam, along which the water moves as fast as anywhere.
  xs = [-1.0, 0.0, each(1e-6, 1e-12, 1e-20, 1e-200, 1e-320), 1.0]
  field = sampled(xs, [0.0, 4.0], p => vec2(if p.x > 0.0 { -1.0 } else { 1.0 }, 1.0))
  lines = analyze(field, 0.5, Options { max_steps: 300 }).streamlines
  expect lines.any(line => line.downstream == :step_limit)
  for line in lines {
    expect line.upstream != :stalled and line.downstream != :stalled
    for at in 1..line.points.size { expect line.points[at].y >= line.points[at - 1].y }
  }
}

test "a line that creeps along a channel stalls, or if it's faster is given up, and says which" {
  (speed, ending, other) =
    each((1e-8, Ending.stalled, Ending.step_limit), (1e-3, Ending.step_limit, Ending.stalled))
  field = square(1.0, 4, p => vec2(speed, 0.3 * p.x - p.y) + vec2(0.3 * p.x - p.y, 0.0) * 0.5)
  lines = analyze(field, 0.5, Options { max_steps: 100 }).streamlines
  expect lines.any(line => line.downstream == ending)
  expect lines.all(line => line.downstream != other)
}
