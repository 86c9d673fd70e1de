// What a stop's kind promises about the slopes around it, worked out afresh from the samples. This
// is only for claims, and shares no arithmetic with the code that it judges.

import vectors { vec2 }
import ./field { Cell, Field }
import ./kinds { Kind }
import ./patch { Patch, Slopes, Vec, largest_of }
import ./rules { corners_of, seen_from, touches }

// The same arrows, with 1 for the largest of their components.
pub spec fn slowed(patch: Patch) -> Patch {
  Patch { south_west: a, south_east: b, north_west: c, north_east: d } = patch
  fastest = max(largest_of(a.x, b.x, c.x, d.x), largest_of(a.y, b.y, c.y, d.y))
  if fastest == 0.0 { return patch }
  Patch {
    south_west: a / fastest,
    south_east: b / fastest,
    north_west: c / fastest,
    north_east: d / fastest,
  }
}

// The slopes of a cell's blend, scaled by its fastest sample and its shorter side.
pub spec fn slopes_of(field: Field, cell: Cell, place: Vec) -> Slopes {
  if not field.has_cell(cell) {
    return Slopes { per_x: vec2(0.0, 0.0), per_y: vec2(0.0, 0.0) }
  }

  Cell { column, row } = cell
  Patch { south_west: a, south_east: b, north_west: c, north_east: d } =
    slowed(corners_of(field, cell))
  width = field.xs[column + 1] - field.xs[column]
  height = field.ys[row + 1] - field.ys[row]
  Slopes {
    per_x: ((b - a) * (1.0 - place.y) + (d - c) * place.y) * (min(width, height) / width),
    per_y: ((c - a) * (1.0 - place.x) + (d - b) * place.x) * (min(width, height) / height),
  }
}

// How far some slopes are from each borderline, and how far they have to be.
pub data Leeway {
  margin: F64,

  // This is negative for a saddle.
  from_saddle: F64,

  // This is positive for a swirl, whose spin is then positive if it's counterclockwise.
  into_swirl: F64,
  spin: F64,

  // These are positive for an outward flow, at the stop and at the middle of its cell.
  spread: F64,
  middle_spread: F64,
}

pub spec fn leeway_of(slopes: Slopes, middle: Slopes, tolerance: F64) -> Leeway {
  Slopes { per_x, per_y } = slopes
  spread = (per_x.x + per_y.y) / 2.0
  spin = (per_x.y - per_y.x) / 2.0
  strain = (per_x.x - per_y.y).hypot(per_x.y + per_y.x) / 2.0
  Leeway {
    margin: tolerance * (spread.hypot(spin) + strain),
    from_saddle: spread.hypot(spin) - strain,
    into_swirl: spin.abs() - strain,
    spin,
    spread,
    middle_spread: (middle.per_x.x + middle.per_y.y) / 2.0,
  }
}

pub spec fn leeway_at(field: Field, cell: Cell, point: Vec, tolerance: F64) -> Leeway {
  opaque

  seen = seen_from(field, cell, point)
  place = if field.has_cell(cell) {
    vec2(
      (seen.x - field.xs[cell.column]) / (field.xs[cell.column + 1] - field.xs[cell.column]),
      (seen.y - field.ys[cell.row]) / (field.ys[cell.row + 1] - field.ys[cell.row]),
    )
  } else {
    point
  }

  leeway_of(slopes_of(field, cell, place), slopes_of(field, cell, vec2(0.5, 0.5)), tolerance)
}

// All that the kind says is so by more than the margin.
pub spec fn Leeway.bears_out(self, kind: Kind) -> Bool {
  match kind {
    :undetermined => true
    :saddle => @from_saddle < -@margin
    :source => @from_saddle > @margin and @spread > @margin
    :sink => @from_saddle > @margin and @spread < -@margin
    :swirl(turn, drift) => @from_saddle > @margin
      and @into_swirl > @margin
      and (turn is :counterclockwise) == (@spin > 0.0)
      and match drift {
        :undetermined => true
        :outward => @spread > @margin and @middle_spread > @margin
        :inward => @spread < -@margin and @middle_spread < -@margin
      }
  }
}

// The kind is borne out, and leaves nothing unsaid.
pub spec fn Leeway.is_plainly(self, kind: Kind) -> Bool {
  @margin >= 0.0 and @bears_out(kind) and match kind {
    :undetermined => false
    :saddle | :swirl(_, :inward | :outward) => true
    :source | :sink => @into_swirl <= @margin
    :swirl(_, :undetermined) => @spread.abs() <= @margin
  }
}

// Every open cell that touches the point bears the kind out.
pub spec fn is_no_guess(field: Field, point: Vec, tolerance: F64, kind: Kind) -> Bool {
  every cell: Cell {
    if field.is_open(cell) and touches(field, cell, point) {
      leeway_at(field, cell, point, tolerance).bears_out(kind)
    }
  }
}

// If those cells all plainly show one kind, then that's the one given.
pub spec fn is_no_evasion(field: Field, point: Vec, tolerance: F64, kind: Kind) -> Bool {
  every other: Kind {
    other == kind or any cell: Cell {
      field.is_open(cell)
        and touches(field, cell, point)
        and not leeway_at(field, cell, point, tolerance).is_plainly(other)
    }
  }
}
