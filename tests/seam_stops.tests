// Stops on a seam, and beside one.

import flowskeleton { Cell, Field, Stop, analyze, evenly }
import math { tau }
import vectors { vec2 }
import ./flows { sampled }
import ./globes { belt, four, swing, torus, wave }

fn stops_of(field: Field) -> List<Stop> { analyze(field, 10.0).stops }

test "a stop on the seam is listed once, at the first x" {
  eddy = flowskeleton.Kind.swirl(:clockwise, :undetermined)
  (on_seam, opposite) = (vec2(0.0, 0.0), vec2(2.0, 0.0))
  expect stops_of(swing(-1.0))
    == [Stop { at: on_seam, kind: eddy }, Stop { at: opposite, kind: :saddle }]
  expect stops_of(swing(1.0))
    == [Stop { at: on_seam, kind: :saddle }, Stop { at: opposite, kind: eddy }]
}

test "a stop in the new column is found" {
  expect stops_of(belt())
    == [Stop { at: vec2(135.0, 0.0), kind: :saddle }, Stop { at: vec2(292.5, 0.0), kind: :sink }]
}

test "a stop where two seams meet is listed once" {
  expect stops_of(torus()).map(stop => (stop.at.x, stop.at.y, stop.kind))
    == [(0.0, 0.0, :source), (2.0, 0.0, :saddle), (0.0, 2.0, :saddle), (2.0, 2.0, :sink)]
}

test "a stop that's a hair from the seam is listed once, and short of it" {
  first = each(0.0, -3.0, 1e7)
  offset = each(0.0, 1e-17, -1e-16, 1e-13, -1e-11, 1e-10, -3e-10, -1e-9, 1e-8)
  xs = List.filled_by(12, at => first + tau * F64(at) / 12.0)
  field = sampled(xs, evenly(-1.0, 1.0, 4), p => {
    vec2((p.x - first - offset).sin() + 0.2 * p.y, p.y)
  }, x_period: tau)

  stops = stops_of(field)
  expect stops.size == 2 and stops.all(stop => first <= stop.at.x < first + tau)
}

test "a stop on the seam is judged by the open cells on both sides" {
  // The flow along x spreads out to the east of the seam, and closes in to the west.
  (east, west) = (each(false, true), each(false, true))
  mask = [east, true, true, west]
  stops = stops_of(sampled(four, [-1.0, 1.0], p => vec2(wave(p.x).abs(), p.y), :cells(mask), 4.0))
  expect stops.filter(stop => stop.at == vec2(0.0, 0.0)).map(stop => stop.kind)
    == match (east, west) {
      (false, false) => [:undetermined]
      (false, true) => [:source]
      (true, false) => [:saddle]
      (true, true) => []
    }
}

test "a calm cell hides a stop on the other side of the seam" {
  // The flow stops along y = 0, between the seam and the column that's still.
  (still, calm) = each((1.0, 0), (3.0, 3))
  field = sampled(
    four,
    [-1.0, 1.0],
    p => vec2(if p.x == 0.0 or p.x == still { 0.0 } else { 1.0 }, p.y),
    x_period: 4.0,
  )
  skeleton = analyze(field, 10.0)
  expect skeleton.stops.is_empty() and skeleton.calm_cells == [Cell { column: calm, row: 0 }]
}
