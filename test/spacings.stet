// Checks that the time to analyze a field with many dividing curves doesn't grow with the spacing.

import flowskeleton { Field, Vec, evenly }
import vectors { vec2 }
import ./checks { check }

fn time_for(field: Field, spacing: F64) -> Duration {
  started = Clock.monotonic()
  _ = flowskeleton.analyze(field, spacing)
  Clock.monotonic() - started
}

// A wider spacing asks for fewer lines, and so shouldn't take longer than a fine one.
fn check_wide_spacings(name: Str, flow: fn(Vec) -> Vec) {
  axis = evenly(0.5, 600.0, 570)
  field = Field.new(axis, axis, axis.flat_map(y => axis.map(x => flow(vec2(x, y)))))
  fine = time_for(field, 3.0)
  for spacing in [30.0, 100.0, 250.0, 400.0, 700.0, 1e4] {
    wide = time_for(field, spacing)
    Log.line("{name}: {wide} at a spacing of {spacing}, and {fine} at a fine one")
    check(wide <= fine * 4, "a wide spacing to be quick")
  }
}

// Sources, sinks and saddles, about three cells apart, with a short curve from each to the next.
fn lattice(point: Vec) -> Vec { vec2(point.x.sin(), point.y.sin()) }

fn main() {
  // Beside the curves there may be water that needs lines of its own, or that never gets any.
  check_wide_spacings("lattice", lattice)
  check_wide_spacings("beside a wind", p => if p.y < 300.0 { lattice(p) } else { vec2(1.0, 0.0) })
  check_wide_spacings("beside a calm", p => if p.y < 300.0 { lattice(p) } else { vec2(0.0, 0.0) })
}
