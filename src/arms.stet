// Numbers the arms of the saddles, and finds which way each one points.

import vectors { vec2 }
import ./field { Field }
import ./kinds
import ./patch { Slopes, Vec }
import ./speck { Speck, Way }

// A saddle has two arms that run each way, one on each side. An arm is known by its position in a
// list of those that run the same way. That list has two places for every stop, whatever its kind,
// so an arm may be missing.
pub type Arm = Int
pub type Side = Int where 0 <= it <= 1

pub fn count_for(stop_count: Size) -> Int { 2 * stop_count }

// A saddle is known by its position in the list of stops.
pub fn arm_of(saddle: Size, side: Side) -> Arm { 2 * saddle + side }
pub fn saddle_of(arm: Arm) -> Int { arm / 2 }
pub fn side_of(arm: Arm) -> Int { arm % 2 }

// How an arm sets out from its saddle. The speck is at the saddle.
pub data Departure { speck: Speck, direction: Vec }

// Returns a direction along which a saddle's flow goes straight out (downstream) or straight in.
// It's an eigenvector, by whichever formula doesn't cancel, so a part that should be zero is.
fn axis_of(slopes: Slopes, way: Way) -> Vec {
  Slopes { per_x, per_y } = slopes
  half = (per_x.x - per_y.y) / 2.0
  root = (half * half + per_y.x * per_x.y).sqrt() * way.sign
  axis = if half * root >= 0.0 { vec2(root + half, per_x.y) } else { vec2(per_y.x, root - half) }
  axis / axis.max_abs_component()
}

// Returns how a saddle's arms of one way set out, in order of their sides.
//
// A saddle on a border has different slopes in each cell, and a cell only speaks for the directions
// that point into it. Two cells both give one that runs along their border.
pub fn departures(field: Field, saddle: Vec, way: Way) -> List<Departure> {
  claim every departure in result { departure.speck.is_at(field, saddle) }
  claim result.size <= 2
  claim if result is [first, second] { first.direction != second.direction }

  var found = List<Departure>()
  for cell in field.open_cells_at(saddle) {
    speck = Speck.of_cell(field, cell, saddle)
    axis = axis_of(kinds.slopes_in(field, cell, speck.place), way)
    for direction in [axis, -axis] {
      invariant every departure in found { departure.speck.is_at(field, saddle) }

      points_inward = speck.cell_ahead(field, direction) == cell
      if points_inward and found.all(other => other.direction != direction) {
        found.push(Departure { speck, direction })
      }
    }
  }

  // With a masked cell at its corner, a saddle's three open cells can each give one.
  found.truncate(2)
  found
}
