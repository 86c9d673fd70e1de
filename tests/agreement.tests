// A curve joins two saddles only if both of its ends agree.

import flowskeleton { Field, Options, Skeleton, Vec, analyze, evenly }
import vectors { vec2 }
import ./flows { sampled, square }

// Names each connection by the whole numbers that are nearest to its two stops.
fn links_of(skeleton: Skeleton) -> List<((Int, Int), (Int, Int))> {
  skeleton.connections
    .map(link => (rounded(skeleton.stops[link.from].at), rounded(skeleton.stops[link.to].at)))
    .sorted()
}

fn rounded(point: Vec) -> (Int, Int) {
  (point.x.round().to_int_clamped(-9, 9), point.y.round().to_int_clamped(-9, 9))
}

// The curves from the saddles at (-2, -1) and (-2, 1) are squeezed toward the one at (0, 0), whose
// own arm comes from the source between them.
fn funnel(sign: F64, squeeze: F64 = 5.0) -> Field {
  sampled(evenly(-3.0, 1.0, 41), evenly(-2.0, 2.0, 41), p => {
    vec2(-p.x * (p.x + 2.0), p.y * (1.0 - p.y * p.y + squeeze * p.x * (p.x + 2.0))) * sign
  })
}

const funnel_links: List<((Int, Int), (Int, Int))> = [
  ((-2, -1), (0, -1)),
  ((-2, 0), (-2, -1)),
  ((-2, 0), (-2, 1)),
  ((-2, 0), (0, 0)),
  ((-2, 1), (0, 1)),
  ((0, 0), (0, -1)),
  ((0, 0), (0, 1)),
]

test "a curve that only passes a saddle goes on to its sink" {
  skeleton = analyze(funnel(1.0), 0.5, Options { reach: each(0.1, 0.5) })
  expect links_of(skeleton) == funnel_links
  expect skeleton.separatrices.size == 12
}

test "a curve that only passes a saddle goes back to its source" {
  skeleton = analyze(funnel(-1.0), 0.5)
  expect links_of(skeleton) == funnel_links.map(((from, to)) => (to, from)).sorted()
  expect skeleton.separatrices.size == 12
}

test "a curve that runs all but exactly into a saddle stalls there, and isn't joined to it" {
  // At the default tolerance, saddles that are this sheared would be undetermined.
  skeleton = analyze(funnel(1.0, 25.0), 0.5, Options { tolerance: 1e-5 })
  expect links_of(skeleton) == funnel_links.filter(((from, _)) => from.1 == 0)
  expect skeleton.separatrices.count(line => line.downstream == :stalled) == 2
}

// Around the eddy, the leaving arm comes back to 0.079 of a cell from the saddle, and the arriving
// arm only to 0.106.
fn lopsided_loop() -> Field {
  square(2.0, 31, p => {
    ripple = (p.x + 2.0 * p.y).sin()
    vec2(p.y + 0.2 * ripple, p.x - p.x * p.x - 0.1 * ripple)
  })
}

test "a loop that only one of its ends closes isn't a connection" {
  skeleton = analyze(lopsided_loop(), 0.5)
  saddle = skeleton.stops.find_where(stop => stop.kind is :saddle) else panic("there's a saddle")
  expect skeleton.separatrices.count(line => line.upstream == :stop(saddle)) == 2
  expect skeleton.separatrices.count(line => line.downstream == :stop(saddle)) == 2
  expect skeleton.separatrices.size == 4 and skeleton.connections.is_empty()
}

test "that loop is a connection once both of its ends are within reach" {
  skeleton = analyze(lopsided_loop(), 0.5, Options { reach: 0.3 })
  expect skeleton.separatrices.size == 3 and links_of(skeleton) == [((0, 0), (0, 0))]
}

test "two saddles that narrowly miss each other are joined" {
  skeleton = analyze(square(2.0, 21, p => vec2(1.0 - p.x * p.x, p.x * p.y + 1e-5)), 0.5)
  expect skeleton.separatrices.size == 7 and links_of(skeleton) == [((-1, 0), (1, 0))]
}

test "both loops of a figure of eight are joined" {
  skeleton = analyze(square(2.0, 41, p => vec2(p.y, p.x - p.x * p.x * p.x)), 0.5)
  expect skeleton.separatrices.size == 2
  expect links_of(skeleton) == [((0, 0), (0, 0)), ((0, 0), (0, 0))]
}
