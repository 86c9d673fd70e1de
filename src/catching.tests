import vectors { vec2 }
import ./patch { Vec }
import ./stops
import ../tests/flows { sampled }
import ../tests/globes { four }

// Tries a speck against the stop at a point, at the widest reach. It's never ten reaches away.
fn trial_of(field: Field, at: Vec, offset: Vec) -> Trial {
  found = stops.locate(field, 0.01).stops
  stop = found.find_where(other => other.at == at) else panic("there's a stop there")
  start = Speck.at(field, field.wrapped(at + offset)) else panic("the start is in an open cell")
  drift_on(field, Targets(field, found, 0.5), Options { reach: 0.5 }, :downstream, stop, start)
}

test "a speck that passes a stop on lap after lap of the grid hasn't gone around it" {
  stop = vec2(each(four), 1.0)
  field = sampled(four, four, p => vec2(if p == stop { 0.0 } else { 1.0 }, 0.0), x_period: 4.0)
  trial = trial_of(field, stop, vec2(0.0, 0.3))
  expect not trial.is_caught and trial.path[trial.path.size - 1].laps.x > 2.0
}

test "a lap around an eddy counts, even if it goes more than halfway around the grid" {
  eddy = each(four)
  field = sampled(four, [-2.0, 0.0, 2.0], p => {
    east = four.find((p.x - eddy).floor_mod(4.0)) else panic("it's a sample")
    vec2(p.y, [0.0, -0.1, -0.1, 1.0][east])
  }, x_period: 4.0)

  // This ring reaches 2.02 to the east of the eddy, and the saddle is at 2.09.
  trial = trial_of(field, vec2(eddy, 0.0), vec2(0.0, 0.5515))
  expect trial.is_caught
  expect trial.path.any(speck => 2.0 < (speck.point.x - eddy).floor_mod(4.0) < 2.09)
}
