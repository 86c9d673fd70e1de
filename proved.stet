// More that's true of `analyze` and its lines, put in terms of the harm that a caller fears.

import ./flowskeleton { analyze }
import ./src/agreement
import ./src/field { Cell, Field }
import ./src/lines { Line }
import ./src/options { Options }
import ./src/patch { Vec }
import ./src/rules { share_an_open_cell, stays_in_open_cells }
import ./src/targets { Targets }
import ./src/tracer { Tracer }

// No part of a line's segment is inside a masked cell: both of its ends are on or beyond the same
// side of that cell.
pub proof fn a_segment_misses_every_masked_cell(field: Field, a: Vec, b: Vec, masked: Cell) {
  require share_an_open_cell(field, a, b), field.has_cell(masked), not field.is_open(masked)

  spec west = field.xs[masked.column]
  spec east = field.xs[masked.column + 1]
  spec south = field.ys[masked.row]
  spec north = field.ys[masked.row + 1]
  claim (a.x <= west and b.x <= west)
    or (a.x >= east and b.x >= east)
    or (a.y <= south and b.y <= south)
    or (a.y >= north and b.y >= north)
}

// So no piece has a stroke across the map, or over a masked cell on either side of a seam.
pub proof fn each_stroke_of_a_piece_is_in_one_open_cell(field: Field, line: Line) {
  require stays_in_open_cells(field, line.points)
  claim every piece in line.pieces(field) {
    every at in 1..piece.size { share_an_open_cell(field, piece[at - 1], piece[at]) }
  }
}

// A thinned line is drawn in as many pieces as the original, each with the same two ends.
pub proof fn thinning_keeps_the_pieces(field: Field, line: Line, distance: F64) {
  claim if line.thinned(field, distance) returns thin {
    (before, after) = (line.pieces(field), thin.pieces(field))
    after.size == before.size and every at, piece in before {
      identical(after[at].first(), piece.first()) and identical(after[at].last(), piece.last())
    }
  }
}

// These claims run the tracer. If they stood on `analyze`, a program that calls it would have to
// show that all of that code returns, and couldn't be released.
pub proof fn curves_keep_to_their_arms(field: Field, spacing: F64, options: Options) {
  // Each separatrix is along an arm of a saddle, and no two share an arm. One that joins two
  // saddles has arms that each meet the other, and one that ends at another stop is caught there.
  claim if analyze(field, spacing, options) returns skeleton {
    discs = Targets(field, skeleton.stops, options.reach)
    agreement.keep_to_their_arms(field, discs, options, skeleton.separatrices)
  }

  // Both ends agree on each connection between saddles.
  claim if analyze(field, spacing, options) returns skeleton {
    discs = Targets(field, skeleton.stops, options.reach)
    every link in skeleton.connections {
      if skeleton.stops[link.from].kind is :saddle and skeleton.stops[link.to].kind is :saddle {
        agreement.both_agree(field, discs, options, link.from, link.to)
      }
    }
  }

  // A stop other than a saddle only has a connection if it catches a speck from the other end.
  claim if analyze(field, spacing, options) returns skeleton {
    discs = Targets(field, skeleton.stops, options.reach)
    down = Tracer { field, targets: discs, options, way: :downstream }
    up = Tracer { field, targets: discs, options, way: :upstream }
    every link in skeleton.connections {
      (skeleton.stops[link.to].kind is :saddle
          or agreement.is_caught_from(down, link.from, link.to))
        and (skeleton.stops[link.from].kind is :saddle
          or agreement.is_caught_from(up, link.to, link.from))
    }
  }
}
