import math { tau }
import ../tests/flows { square }

// Returns the marks that a dividing curve leaves on a grid from -2 to 2, at a spacing of 1.
fn marks_of(points: [Vec]) -> Marks {
  field = square(2.0, 2, _ => vec2(1.0, 0.0))
  var layout = Layout {
    scale: Scale(field, 1.0),
    max_steps: 1,
    marks: Marks(field.extent()),
    room: 0,
  }

  layout.mark_separatrix(field, Line { points, upstream: :stalled, downstream: :cycle })
  take layout.marks
}

test "a dividing curve that goes around again and again takes no more memory for marks" {
  spiral = List.filled_by(10_000, at => {
    angle = F64(at) * tau / 49.7
    vec2(angle.cos(), angle.sin()) * (1.5 + 1e-6 * F64(at))
  })

  expect marks_of(spiral).all.size < 4 * marks_of(spiral[..51]).all.size
}
