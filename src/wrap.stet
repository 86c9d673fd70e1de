// Measures offsets on a grid that may wrap around.

import vectors { vec2 }
import ./patch { Vec }

// An axis that doesn't wrap has a period of zero. A lap is a trip right around the grid, and laps
// are counted along each axis, in floats that are whole numbers.
pub data Wrap { periods: Vec = vec2(0.0, 0.0) }

pub fn Wrap.has_seams(self) -> Bool { @periods.x > 0.0 or @periods.y > 0.0 }

// Returns the laps to take off an offset, to get the shortest way to the same place.
pub fn Wrap.laps_in(self, offset: Vec) -> Vec {
  vec2(laps_along(offset.x, @periods.x), laps_along(offset.y, @periods.y))
}

fn laps_along(offset: F64, period: F64) -> F64 {
  if period > 0.0 { (offset / period).round() } else { 0.0 }
}

// Returns the whole periods that laps_in counts.
pub fn Wrap.excess_in(self, offset: Vec) -> Vec {
  if @has_seams() { @laps_in(offset) * @periods } else { vec2(0.0, 0.0) }
}

pub fn Wrap.shortest(self, offset: Vec) -> Vec {
  vec2(shortest_along(offset.x, @periods.x), shortest_along(offset.y, @periods.y))
}

fn shortest_along(offset: F64, period: F64) -> F64 {
  if period > 0.0 { offset - laps_along(offset, period) * period } else { offset }
}

// Takes whole periods off an offset from the grid's first corner, so that it's on the grid.
pub fn Wrap.onto_grid(self, offset: Vec) -> Vec { offset - @excess_in(offset - @periods / 2.0) }

// Says whether a trip goes at least this share of the way around the grid, along either axis.
pub fn Wrap.is_around(self, trip: Vec, share: F64) -> Bool {
  (@periods.x > 0.0 and trip.x.abs() >= share * @periods.x)
    or (@periods.y > 0.0 and trip.y.abs() >= share * @periods.y)
}

// Returns the laps from one copy of the grid to itself and to each copy that touches it.
pub fn Wrap.laps_nearby(self) -> List<Vec> {
  all = List.filled_by(9, at => vec2(F64(at % 3 - 1), F64(at / 3 - 1)))
  all.filter(laps => (laps.x == 0.0 or @periods.x > 0.0) and (laps.y == 0.0 or @periods.y > 0.0))
}
