// Finds where a sampled planar flow stops, the curves that divide it, and evenly spaced
// streamlines.

pub module

// A good grid always gets an answer, unless memory runs out.
must not panic
must terminate

import ./src/borderline
import ./src/connections
import ./src/field as fields
import ./src/kinds
import ./src/lines
import ./src/options as settings
import ./src/patch
import ./src/refusals
import ./src/rules
import ./src/samples
import ./src/separatrices
import ./src/stops
import ./src/streamlines
import ./src/targets { Targets }
import ./src/thinning

pub type Vec = patch.Vec
pub type Axis = refusals.Axis
pub type Cell = fields.Cell
pub type Field = fields.Field
pub type FieldError = refusals.FieldError
pub type Mask = samples.Mask
pub type Options = settings.Options
pub type SettingError = settings.SettingError
pub type Stop = stops.Stop
pub type Kind = kinds.Kind
pub type Turn = kinds.Turn
pub type Drift = kinds.Drift
pub type Line = lines.Line
pub type Ending = lines.Ending
pub type ThinningError = thinning.ThinningError
pub type Connection = connections.Connection

pub data Skeleton {
  // The points where the flow stops, in order of y and then of x.
  stops: List<Stop>,

  // The cells where it stops along a whole curve, or everywhere. No stop is in one or on its
  // border.
  calm_cells: List<Cell>,

  // The dividing curves, which leave a saddle or arrive at one.
  separatrices: List<Line>,

  // One for each separatrix that has a stop at both ends.
  connections: List<Connection>,

  // The lines that fill the space between the separatrices.
  streamlines: List<Line>,
}

// Finds a field's structure. The spacing is the distance between streamlines, in the units of the
// grid's coordinates.
pub fn analyze(field: Field, spacing: F64, options: Options = Options {}) -> Skeleton
    fails SettingError {
  claim never panics
  claim terminates

  // A setting is refused only for a reason that's true, and is accepted only if there's none.
  spec extent = field.extent()
  claim if fails SettingError(reason) { reason.is_true_of(options, spacing, extent) }
  claim if succeeds {
    every reason: SettingError { not reason.is_true_of(options, spacing, extent) }
  }

  // No two stops are at the same place, and one on a seam is listed on its first side.
  claim if succeeds {
    every i in 0..result.stops.size {
      every j in 0..i {
        not rules.is_same_place(field, result.stops[j].at, result.stops[i].at)
      }
    }
  }

  claim if succeeds {
    every stop in result.stops { rules.is_short_of_seams(field, stop.at) }
  }

  // Each stop is in an open cell whose flow stops there, and none is in a calm cell or on its
  // border.
  claim if succeeds {
    every stop in result.stops { rules.flow_stops_at(field, stop.at) }
  }

  claim if succeeds {
    every cell in result.calm_cells {
      field.is_open(cell) and every stop in result.stops { not rules.touches(field, cell, stop.at) }
    }
  }

  // Nothing that's found in any cell goes missing.
  claim if succeeds {
    every cell: Cell {
      rules.is_reported(field, cell, result.stops, result.calm_cells)
    }
  }

  // A stop's kind is clear of every borderline in each open cell that touches it. And where those
  // cells plainly show one kind, the stop has it.
  claim if succeeds {
    every stop in result.stops {
      borderline.is_no_guess(field, stop.at, options.tolerance, stop.kind)
        and borderline.is_no_evasion(field, stop.at, options.tolerance, stop.kind)
    }
  }

  // Each line stays in open cells, and ends where it says that it does.
  claim if succeeds {
    every line in result.separatrices { rules.is_sound(field, result.stops, line) }
  }

  claim if succeeds {
    every line in result.streamlines { rules.is_sound(field, result.stops, line) }
  }

  // No line runs into a source or out of a sink, or is given up before max_steps.
  claim if succeeds {
    every line in result.separatrices + result.streamlines {
      rules.has_possible_endings(result.stops, options.max_steps, line)
    }
  }

  // No saddle has more than two curves that leave it, or more than two that arrive.
  claim if succeeds {
    every at, stop in result.stops {
      if stop.kind is :saddle { rules.has_no_extra_curves(result.separatrices, at) }
    }
  }

  // The connections are just the separatrices that have a stop at both ends.
  claim if succeeds {
    every connection in result.connections {
      connections.matches_its_curve(result.separatrices, connection)
    }
  }

  claim if succeeds {
    every at, line in result.separatrices {
      if line.upstream is :stop(_) and line.downstream is :stop(_) {
        result.connections.any(connection => connection.separatrix == at)
      }
    }
  }

  options.check(spacing, field.extent())
  found = stops.locate(field, options.tolerance)
  targets = Targets(field, found.stops, options.reach)
  dividing = separatrices.trace_all(field, targets, options)
  Skeleton {
    stops: found.stops,
    calm_cells: found.calm_cells,
    separatrices: dividing,
    connections: connections.among(dividing),
    streamlines: streamlines.fill(field, targets, dividing, spacing, options.max_steps),
  }
}

// Returns evenly spaced coordinates for a grid, which begin and end exactly as given.
pub fn evenly(first: F64, last: F64, count: Size) -> List<F64> {
  List.filled_by(count, at => {
    share = if at == 0 { 0.0 } else { F64(at) / F64(count - 1) }
    first * (1.0 - share) + last * share
  })
}
