// Names a stop from the slopes of the flow around it.

import vectors { vec2 }
import ./borderline { is_no_evasion, is_no_guess, leeway_at, slopes_of }
import ./field { Cell, Field }
import ./patch { Slopes, Vec }
import ./rules { corners_of, is_in_open_cell }

// As seen with x to the right and y upward.
pub type Turn = clockwise | counterclockwise

// A swirl whose drift is undetermined is an eddy: it's too near to closed circles to say.
pub type Drift = inward | outward | undetermined

pub type Kind = source | sink | saddle | swirl(Turn, Drift) | undetermined

// Which way a kind says that the flow goes, near its stop.
spec fn drift_of(kind: Kind) -> Drift {
  match kind {
    :source => :outward
    :sink => :inward
    :swirl(_, drift) => drift
    :saddle | :undetermined => :undetermined
  }
}

// Slopes are the sum of an even spreading, a rigid spin and a pure strain. Their eigenvalues are
// spread ± sqrt(strain^2 - spin^2).
type Parts { spread: F64, spin: F64, strain: F64 }

fn Parts.of(slopes: Slopes) -> Parts {
  Slopes { per_x, per_y } = slopes
  Parts {
    spread: (per_x.x + per_y.y) / 2.0,
    spin: (per_x.y - per_y.x) / 2.0,
    strain: (per_x.x - per_y.y).hypot(per_x.y + per_y.x) / 2.0,
  }
}

// The steepest slope in any direction.
fn Parts.steepest(self) -> F64 { @spread.hypot(@spin) + @strain }

// The gentlest slope in any direction, which is also the least change to the slopes that would put
// them on the border between a saddle and the other kinds. It's negative for a saddle.
fn Parts.gentlest(self) -> F64 { @spread.hypot(@spin) - @strain }

fn Parts.drift(self, margin: F64) -> Drift {
  if @spread > margin { :outward } else if @spread < -margin { :inward } else { :undetermined }
}

fn Parts.kind(self, margin: F64) -> Kind {
  // No kind is given within the margin of a saddle's border, and no drift within that of an eddy.
  claim if margin >= 0.0 and @gentlest().abs() <= margin { result is :undetermined }
  claim if @spread.abs() <= margin { drift_of(result) is :undetermined }

  if @gentlest() < -margin { return :saddle }
  if not (@gentlest() > margin) { return :undetermined }
  if @spin.abs() - @strain > margin {
    return :swirl(if @spin > 0.0 { :counterclockwise } else { :clockwise }, @drift(margin))
  }

  match @drift(margin) {
    :outward => :source
    :inward => :sink
    :undetermined => :undetermined
  }
}

// Returns what can still be said when two cells that share a stop each give it a kind.
table agreed(a: Kind, b: Kind) -> Kind {
  :saddle                        | :saddle                        => :saddle
  :source or :swirl(_, :outward) | :source or :swirl(_, :outward) => :source
  :sink or :swirl(_, :inward)    | :sink or :swirl(_, :inward)    => :sink
  _                              | _                              => :undetermined
}

fn merged(a: Kind, b: Kind) -> Kind {
  // It says nothing that either cell doesn't, and loses nothing when they agree.
  claim (result is :saddle) == (a is :saddle and b is :saddle)
  claim drift_of(result) == if drift_of(a) == drift_of(b) { drift_of(a) } else { :undetermined }
  claim if a is :undetermined or b is :undetermined { result is :undetermined }
  claim if a == b { result == a }

  if a is :swirl(turn, drift) and b is :swirl(other_turn, other_drift) and turn == other_turn {
    return :swirl(turn, if drift == other_drift { drift } else { :undetermined })
  }

  agreed(a, b)
}

// Returns the slopes at a place in a cell, per unit of x and y, times some positive number.
pub fn slopes_in(field: Field, cell: Cell, place: Vec) -> Slopes {
  require field.has_cell(cell)
  claim identical(result, slopes_of(field, cell, place))

  prove identical(field.patch(cell), corners_of(field, cell))
  size = field.cell_size(cell)
  shorter = min(size.x, size.y)
  Slopes { per_x, per_y } = field.patch(cell).at_unit_speed().slopes_at(place)
  Slopes { per_x: per_x * (shorter / size.x), per_y: per_y * (shorter / size.y) }
}

fn kind_in(field: Field, cell: Cell, point: Vec, tolerance: F64) -> Kind {
  require field.has_cell(cell)
  spec leeway = leeway_at(field, cell, point, tolerance)
  claim leeway.bears_out(result)
  claim every other: Kind {
    if leeway.is_plainly(other) { result == other }
  }

  parts = Parts.of(slopes_in(field, cell, field.place_in(cell, field.on_side_of(cell, point))))
  margin = tolerance * parts.steepest()
  kind = parts.kind(margin)

  // Blending makes up some spreading away from a cell's middle, even where the real flow has none,
  // so an eddy would seem to wind in or out. The middle has to show the same drift.
  middle = Parts.of(slopes_in(field, cell, vec2(0.5, 0.5)))
  if kind is :swirl(turn, drift) and middle.drift(margin) != drift {
    return :swirl(turn, :undetermined)
  }

  kind
}

// On a border the slopes differ from one cell to the next, so every open cell there has its say.
pub fn kind_at(field: Field, point: Vec, tolerance: F64) -> Kind {
  proved require is_in_open_cell(field, point)
  claim is_no_guess(field, point, tolerance, result)
  claim is_no_evasion(field, point, tolerance, result)

  cells = field.open_cells_at(point)
  var kind = kind_in(field, cells[0], point, tolerance)
  for at in 1..cells.size {
    invariant every cell in cells[..at] { leeway_at(field, cell, point, tolerance).bears_out(kind) }
    invariant every other: Kind {
      other == kind or any cell in cells[..at] {
        not leeway_at(field, cell, point, tolerance).is_plainly(other)
      }
    }

    kind = merged(kind, kind_in(field, cells[at], point, tolerance))
  }

  kind
}
