// Runs two quarter-degree globes that are full of eddies through the built package, and logs how
// long each took. Build it with `stet build slow/eddies.stet -o tmp/eddies`.

import flowskeleton { Field, evenly }
import vectors { vec2 }
import ../test/checks { check }

// A drift to the east, and waves that don't spread. A larger n makes smaller eddies.
fn globe(n: F64) -> Field {
  (longitudes, latitudes) = (evenly(0.0, 359.75, 1_440), evenly(-80.0, 80.0, 641))
  arrows = latitudes.flat_map(lat => longitudes.map(lon => {
    var flow = vec2(1.0, 0.0)
    for k in evenly(1.0, 8.0, 8) {
      (a, b) = (n * k, 8.0 * n * (2.0 * k).cos())
      flow += vec2(-b, a) / a.hypot(b) * ((a * lon + b * lat).to_radians() + k * k).cos()
    }

    flow
  }))

  Field.new(longitudes, latitudes, arrows, x_period: 360.0)
}

fn run(n: F64, saddles: Int, swirls: Int, curves: Int, connections: Int) {
  field = globe(n)
  started = Clock.monotonic()
  skeleton = flowskeleton.analyze(field, 1.0)
  took = Clock.monotonic() - started
  points = skeleton.separatrices.sum(line => line.points.size)
  Log.line("{saddles} saddles: {points} points in the dividing curves, {took}")

  check(skeleton.stops.count(stop => stop.kind is :saddle) == saddles, "{saddles} saddles")
  check(skeleton.stops.count(stop => stop.kind is :swirl(_, _)) == swirls, "{swirls} swirls")
  check(skeleton.separatrices.size == curves, "{curves} dividing curves")
  check(skeleton.connections.size == connections, "{connections} connections")
  for line in skeleton.separatrices {
    check(line.upstream != :step_limit and line.downstream != :step_limit, "no curve given up")
  }
}

fn main() {
  run(5.0, saddles: 1_015, swirls: 995, curves: 3_605, connections: 465)
  run(8.0, saddles: 2_576, swirls: 2_552, curves: 9_344, connections: 992)
}
