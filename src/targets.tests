import vectors { vec2 }
import ../tests/flows { sampled }

test "where two reaches overlap, the stop that a speck arrives at doesn't depend on the seam" {
  // The sinks are on either side of y = 4, and their reaches differ in shape, as their cells do.
  ys = each([0.0, 1.0, 2.0, 2.25, 3.0], [2.0, 2.25, 3.0, 4.0, 5.0])
  field = sampled([0.0, 1.0], ys, _ => vec2(1.0, 0.0), y_period: 4.0)
  (south, north) = (vec2(0.3, 3.85), field.wrapped(vec2(0.7, 4.15)))
  stops = [south, north].sorted_by(at => at.y).map(at => Stop { at, kind: :sink })
  targets = Targets(field, stops, 0.5)

  speck = Speck.at(field, vec2(0.53, 3.97)) else panic("the cell is open")
  expect targets.is_in_disc(0, speck.point, 1.0) and targets.is_in_disc(1, speck.point, 1.0)
  arrival = targets.arrival(vec2(1.0, 3.5), speck, :downstream, 1.0)
  expect arrival.map(at => stops[at].at) == south
}
