// A line as a caller gets it: its points, why it ended, and how to prepare it for drawing.

import ./field { Field }
import ./patch { Vec }
import ./rules { is_drawn, is_jump, tips }
import ./thinning { ThinningError }

pub type Ending =
  // At the stop that has this position in the skeleton's list.
  | stop(Int)

  // On the outer edge of the grid.
  | edge

  // On the border of a masked cell.
  | obstacle

  // Where the flow has all but died out, as it does in a calm cell or where currents meet.
  | stalled

  // A streamline came too near to another line, or to an earlier lap of its own.
  | crowded

  // A streamline came back to its start, so its first and last points are the same.
  | closed

  // It had settled into a loop, and would only have gone around again.
  | cycle

  // It was given up after max_steps.
  | step_limit

// The points are in the order that a speck would pass them. A line ends twice: `upstream` says why
// at its first point, and `downstream` at its last. Where it crosses a seam, it has a point on one
// side and then the same place on the other, which is a jump.
pub data Line { points: List<Vec>, upstream: Ending, downstream: Ending }

// Splits a line of this field at its jumps, so that it can be drawn without a stroke across the
// map. The pieces are in the order of the flow, and a piece of one point is left out.
pub fn Line.pieces(self, field: Field) -> List<List<Vec>> {
  claim never panics

  // No piece has a jump, and every other segment is in a piece.
  claim every piece in result { is_piece_of(field, @points, piece) }
  claim every at in 1..@points.size {
    is_jump(field, @points[at - 1], @points[at])
      or result.any(piece => has_segment(piece, @points[at - 1], @points[at]))
  }

  // They begin and end just where the line or a jump does, in order.
  claim are_ends_of(result, tips(field, @points, @points.size))

  var pieces = List<List<Vec>>(), first = 0
  for last in 0..@points.size {
    invariant 0 <= first <= last and (first == last or last < @points.size)
    invariant every at in first + 1..=last {
      at == @points.size or not is_jump(field, @points[at - 1], @points[at])
    }

    invariant every at in 1..min(first + 1, @points.size) {
      is_jump(field, @points[at - 1], @points[at])
        or pieces.any(piece => has_segment(piece, @points[at - 1], @points[at]))
    }

    invariant not is_drawn(field, @points, first - 1)
    invariant are_ends_of(pieces, tips(field, @points, first))
    invariant first == last
      or identical(tips(field, @points, last), tips(field, @points, first) + [@points[first]])

    end = last + 1
    if end < @points.size and not field.is_jump(@points[last], @points[end]) { continue }
    if first < last { pieces.push(@points[first..end]) }
    first = end
  }

  pieces
}

spec fn is_piece_of(field: Field, points: [Vec], piece: [Vec]) -> Bool {
  piece.size >= 2 and every at in 1..piece.size {
    has_segment(points, piece[at - 1], piece[at]) and not is_jump(field, piece[at - 1], piece[at])
  }
}

pub spec fn are_ends_of(pieces: [List<Vec>], ends: [Vec]) -> Bool {
  ends.size == 2 * pieces.size and every at, piece in pieces {
    piece.size >= 2
      and identical(piece[0], ends[2 * at])
      and identical(piece[piece.size - 1], ends[2 * at + 1])
  }
}

spec fn has_segment(points: [Vec], from: Vec, to: Vec) -> Bool {
  any at in 1..points.size {
    identical(points[at - 1], from) and identical(points[at], to)
  }
}

// Returns a copy of a line of this field with fewer points, for drawing. Each point that's left out
// is within the distance of the stroke that replaces it, in the units of the grid's coordinates.
// The copy has the same pieces, and no new stroke enters a masked cell.
pub fn Line.thinned(self, field: Field, distance: F64) -> Line fails ThinningError {
  claim never panics
  claim terminates
  claim fails == not (0.0 < distance < F64.infinity())
  claim if succeeds {
    result.upstream == @upstream and result.downstream == @downstream
  }

  claim if succeeds and @points.size <= 2 { identical(result, self) }
  claim if succeeds {
    any kept: List<Int> {
      thinning.is_fair_choice(field, @points, distance, kept)
        and thinning.are_picked_from(@points, kept, result.points)
    }
  }

  claim if succeeds {
    identical(tips(field, result.points, result.points.size), tips(field, @points, @points.size))
  }

  if not distance.is_finite() or distance <= 0.0 { fail :bad_distance }
  positions = thinning.positions_to_keep(field, @points, distance)
  points = positions.map(at => @points[at])
  proof thinning.tips_are_kept(field, @points, distance, positions, points, points.size)
  Line { ..self, points }
}
