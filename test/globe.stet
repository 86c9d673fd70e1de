// Runs a quarter-degree globe through the built package, with its seam in two places.

import flowskeleton { Field, Skeleton, evenly }
import math { tau }
import random
import vectors { vec2 }
import ./checks { check }

// A westerly wind with waves in it, which starts at this longitude.
fn wind(first: F64) -> Field {
  var rng = random.new(1)
  waves = List.filled_by(12, _ => {
    (vec2(F64(1 + rng.below(9)), 6.0 * rng.normal()), 0.3 * rng.normal(), rng.float() * tau)
  })

  longitudes = List.filled_by(1_440, at => first + F64(at) / 4.0)
  latitudes = evenly(-90.0, 90.0, 721)
  arrows = latitudes.flat_map(y => longitudes.map(x => {
    point = vec2(x.floor_mod(360.0).to_radians(), y.to_radians())
    var flow = vec2(8.0 * (2.0 * point.y).sin().powi(2), 0.0)
    for (wave, spread, phase) in waves {
      flow += (vec2(-wave.y, wave.x) + wave * spread) * (0.3 * (wave.dot(point) + phase).cos())
    }

    flow
  }))

  Field.new(longitudes, latitudes, arrows, x_period: 360.0)
}

fn run(first: F64) -> Skeleton {
  field = wind(first)
  started = Clock.monotonic()
  skeleton = flowskeleton.analyze(field, 0.5)
  took = Clock.monotonic() - started
  Log.line(
    "from {first}: {skeleton.connections.size} connections, {skeleton.streamlines.size} streamlines, {took}"
  )
  check(took < 60s, "a globe to take seconds")

  for line in skeleton.separatrices + skeleton.streamlines {
    ends = [(line.upstream, line.points[0]), (line.downstream, line.points[line.points.size - 1])]
    check(
      ends.all(((ending, at)) => ending != :edge or at.y.abs() == 90.0),
      "no edge but the poles",
    )
    for piece in line.pieces(field) {
      for at in 1..piece.size {
        check((piece[at].x - piece[at - 1].x).abs() <= 0.25, "no stroke across the map")
      }
    }
  }

  skeleton
}

// Names each connection by the latitudes of its two stops.
fn latitudes_joined(skeleton: Skeleton) -> List<(F64, F64)> {
  skeleton.connections
    .map(link => (skeleton.stops[link.from].at.y, skeleton.stops[link.to].at.y))
    .sorted_by(link => link)
}

fn main() {
  (greenwich, date_line) = (run(0.0), run(-180.0))
  check(greenwich.connections.size > 100, "many connections")
  check(latitudes_joined(greenwich) == latitudes_joined(date_line), "the same connections")
}
