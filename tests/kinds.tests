import flowskeleton { Field, Kind, Options, Vec, analyze, evenly }
import random
import vectors { vec2 }
import ./flows { sampled, square }

fn kinds_of(field: Field) -> List<Kind> { analyze(field, 1.0).stops.map(stop => stop.kind) }

// The kind of the flow (a x + b y, c x + d y). It has to be the same whether the stop is in a cell,
// on a side or at a corner, and the cells are far from square.
fn linear(a: F64, b: F64, c: F64, d: F64) -> Kind {
  found = [(4, 4), (4, 5), (5, 4), (5, 5)].flat_map(((width, height)) => {
    xs = evenly(-1.0, 1.0, width)
    ys = evenly(-7.0, 7.0, height)
    kinds_of(sampled(xs, ys, p => vec2(a * p.x + b * p.y, c * p.x + d * p.y)))
  })

  expect found.size == 4 and found.all(kind => kind == found[0])
  found[0]
}

test linear {
  1.0, 0.0, 0.0, 1.0      => :source
  -1.0, 0.0, 0.0, -3.0    => :sink
  -1.0, 1.0, 0.0, -1.0    => :sink
  1.0, 0.0, 0.0, -1.0     => :saddle
  0.0, 1.0, 2.0, 0.0      => :saddle
  0.2, -1.0, 1.0, 0.2     => :swirl(:counterclockwise, :outward)
  -0.2, 1.0, -1.0, -0.2   => :swirl(:clockwise, :inward)
  0.0, -1.0, 4.0, 0.0     => :swirl(:counterclockwise, :undetermined)
  0.009, 1.0, -1.0, 0.009 => :swirl(:clockwise, :undetermined)
  0.011, 1.0, -1.0, 0.011 => :swirl(:clockwise, :outward)
  1.0, 0.0, 0.0, 0.011    => :source
  1.0, 0.0, 0.0, 0.009    => :undetermined
  1.0, 0.0, 0.0, -0.009   => :undetermined
  1.0, 0.0, 0.0, -0.011   => :saddle
  0.0, 1.0, -0.009, 0.0   => :undetermined
}

test "the tolerance sets how close is too close" {
  field = square(1.0, 4, p => vec2(p.x, -0.1 * p.y))
  expect analyze(field, 1.0, Options { tolerance: 0.09 }).stops[0].kind == :saddle
  expect analyze(field, 1.0, Options { tolerance: 0.11 }).stops[0].kind == :undetermined
  expect analyze(field, 1.0, Options { tolerance: each(0.0, 1.0, F64.nan()) }) fails :bad_tolerance
}

test "a stop that's a sink on one side of a border and a saddle on the other is undetermined" {
  expect kinds_of(square(1.0, 5, p => vec2(p.x * p.x, -p.y))) == [:undetermined]
}

test "a sink that turns on only one side of a border is a sink" {
  field = square(1.0, 5, p => vec2(p.y - p.x, -p.y + if p.x < 0.0 { p.x * 0.5 } else { -p.x }))
  expect kinds_of(field) == [:sink]
}

test "sampling doesn't give an eddy a drift that it hasn't got" {
  center = vec2(each(0.0, 0.01, 0.05, 0.09), each(0.0, 0.02, 0.08))
  field = square(0.5, 11, point => {
    d = point - center
    vec2(-d.y - 0.6 * d.x * d.x, d.x + 1.2 * d.x * d.y)  // This has no divergence anywhere.
  })

  expect kinds_of(field) == [:swirl(:counterclockwise, :undetermined)]
}

test "a definite kind survives any small change to the slopes" (seed: u32) {
  var rng = random.new(seed)
  exact = List.filled_by(4, _ => F64(rng.below(7) - 3))
  near = exact.map(slope => slope + 0.05 * rng.normal())
  kind = linear(near[0], near[1], near[2], near[3])

  // The textbook's test, by trace and determinant, on slopes that are up to 0.8% off.
  largest = near.map(slope => slope.abs()).max() else 0.0
  [a, b, c, d] = near.map(slope => slope + largest * 0.008 * (rng.float() - 0.5)) else return
  determinant = a * d - b * c
  match kind {
    :saddle => expect determinant < 0.0
    :source => expect determinant > 0.0 and a + d > 0.0
    :sink => expect determinant > 0.0 and a + d < 0.0
    :swirl(turn, drift) => {
      expect (a + d) * (a + d) < 4.0 * determinant
      expect (turn == :counterclockwise) == (c > 0.0)
      expect drift == :undetermined or (drift == :outward) == (a + d > 0.0)
    }
    :undetermined => expect determinant.abs() < 0.2 * largest * largest
  }
}

test "a stop where all of the slopes vanish is undetermined, and has no curves" {
  skeleton = analyze(square(1.0, 11, p => vec2(p.x * p.x - p.y * p.y, -2.0 * p.x * p.y)), 0.2)
  expect skeleton.stops.map(stop => stop.kind) == [:undetermined]
  expect skeleton.separatrices.is_empty() and skeleton.streamlines.size > 5
}
