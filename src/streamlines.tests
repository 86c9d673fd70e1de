import math { tau }
import random
import ../tests/flows { square }
import ../tests/measures { distance_to_line }

// Returns the marks that a dividing curve leaves on a grid from -2 to 2, at a spacing of 1.
fn marks_of(points: [Vec]) -> Marks {
  field = square(2.0, 2, _ => vec2(1.0, 0.0))
  var layout = Layout {
    scale: Scale(field, 1.0),
    max_steps: 1,
    marks: Marks(field.extent()),
    room: 0,
  }

  layout.mark_separatrix(field, Line { points, upstream: :stalled, downstream: :cycle })
  take layout.marks
}

test "a dividing curve that goes around again and again takes no more memory for marks" {
  spiral = List.filled_by(10_000, at => {
    angle = F64(at) * tau / 49.7
    vec2(angle.cos(), angle.sin()) * (1.5 + 1e-6 * F64(at))
  })

  expect marks_of(spiral).all.size < 4 * marks_of(spiral[..51]).all.size
}

// A path through the square from -1 to 1, in steps of any size, with turns as sharp as can be.
fn scribble(edit rng: random.Rng, count: Size) -> List<Vec> {
  var point = vec2(0.0, 0.0)
  List.filled_by(count, _ => {
    point = point.mix(vec2(rng.float(), rng.float()) * 2.0 - 1.0, rng.float().powi(3))
    point
  })
}

test "the marks of a dividing curve are bounded by its area, however long it is" (seed: u32) {
  var rng = random.new(seed)
  square_spacings = 4
  expect marks_of(scribble(edit rng, 2_000)).all.size <= 500 * square_spacings
}

test "what keeps half a spacing from a curve's marks keeps 0.43 from it, and no more is barred" (
  seed: u32,
) {
  var rng = random.new(seed)
  line = Line { points: scribble(edit rng, 2 + rng.below(50)), upstream: :edge, downstream: :edge }
  marks = marks_of(line.points)
  for _ in 0..200 {
    point = vec2(rng.float(), rng.float()) * 4.0 - 2.0
    gap = distance_to_line(point, line)
    expect if marks.any_within(point + 2.0, line_clearance, (_, _) => true) {
      gap < 0.501
    } else {
      gap > 0.43
    }
  }
}
