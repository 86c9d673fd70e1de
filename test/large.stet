// Runs large fields through the built package, checks the answers, and logs how long each took.

import flowskeleton { Field, Skeleton, Vec, evenly }
import math { pi }
import random
import vectors { vec2 }
import ./checks { check }

fn run(name: Str, samples: Size, spacing: F64, flow: fn(Vec) -> Vec) -> Skeleton {
  axis = evenly(0.0, 1.0, samples)
  arrows =
    List.filled_by(samples * samples, at => flow(vec2(axis[at % samples], axis[at / samples])))
  started = Clock.monotonic()
  skeleton = flowskeleton.analyze(Field.new(axis, axis, arrows), spacing)
  took = Clock.monotonic() - started

  lines = skeleton.separatrices + skeleton.streamlines
  given_up = lines.count(line => line.upstream == :step_limit or line.downstream == :step_limit)
  points = lines.sum(line => line.points.size)
  Log.line(
    "{name}: {skeleton.stops.size} stops, {lines.size} lines, {given_up} given up, {points} points, {took}"
  )
  skeleton
}

fn check_four_curves(skeleton: Skeleton) {
  var leaving = List.filled(skeleton.stops.size, 0), arriving = List.filled(skeleton.stops.size, 0)
  for line in skeleton.separatrices {
    if line.upstream is :stop(at) { leaving[at] += 1 }
    if line.downstream is :stop(at) { arriving[at] += 1 }
  }

  for at, stop in skeleton.stops {
    if stop.kind is not :saddle or (stop.at - 0.5).max_abs_component() > 0.4999 { continue }
    check(leaving[at] == 2 and arriving[at] == 2, "two curves each way at saddle {at}")
  }
}

fn main() {
  // 40 by 40 square eddies, with every stop on a sample.
  eddies = run("eddies", 2_001, 0.002, point => {
    p = point * (40.0 * pi)
    vec2(p.x.sin() * p.y.cos(), -p.x.cos() * p.y.sin())
  })

  check(eddies.stops.size == 41 * 41 + 40 * 40, "a stop at each eddy's middle and corners")
  check(eddies.connections.size == 2 * 40 * 41, "a connection along each side of an eddy")

  // Random waves with no divergence, like a real current, whose curves nearly close on themselves.
  var rng = random.new(1)
  waves = List.filled_by(20, _ => (vec2(rng.normal(), rng.normal()) * 60.0, rng.float() * 2.0 * pi))
  ocean = run("ocean", 1_000, 0.005, point => {
    var flow = vec2(0.0, 0.0)
    for (wave, phase) in waves {
      flow += vec2(-wave.y, wave.x) * (wave.dot(point) + phase).cos()
    }

    flow
  })

  check(ocean.stops.all(stop => stop.kind is not (:source | :sink)), "no source or sink")
  drifting = ocean.stops.count(stop => stop.kind is :swirl(_, :inward | :outward))
  check(drifting == 0, "no eddy to wind in or out, but {drifting} do")
  check_four_curves(ocean)

  noise = run("noise", 500, 0.01, _ => vec2(rng.normal(), rng.normal()))
  check(noise.stops.size > 50_000, "a stop in many of the cells")
  check_four_curves(noise)

  // The finest spacing that the default max_area allows.
  fine = run("fine", 3, 1.0 / 1_414.0, _ => vec2(1.0, 0.0))
  check(fine.streamlines.size >= 1_413, "a line for each spacing")
}
