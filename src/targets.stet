// Decides when a line has arrived at a stop. A speck would take forever to get there, so each stop
// has a small disc around it, and a line that comes into the disc can end at the stop.

import ./field { Cell, Field, Wrap }
import ./kinds { Kind }
import ./patch { Vec }
import ./rules { can_end_at, is_in_open_cell, is_within_reach, offset_between, touches }
import ./speck { Speck, Way }
import ./stops { Stop }

// This far from a stop, in cells, the flow is well above rounding error.
const clear_of_a_stop = 1e-6

// The radius is in units of the size of the cells there.
type Disc { center: Vec, unit: Vec, radius: F64, wrap: Wrap }

fn Disc.offset_to(self, point: Vec) -> Vec { @wrap.shortest(point - @center) / @unit }
fn Disc.distance_to(self, point: Vec) -> F64 { @offset_to(point).length() }

// Discs of different shapes can overlap. They're then taken in order of y and then of x, as the
// stops are listed, except that it mustn't matter where a seam is.
fn Disc.comes_before(self, other: Disc) -> Bool {
  offset = @wrap.shortest(other.center - @center)
  offset.y > 0.0 or (offset.y == 0.0 and offset.x > 0.0)
}

// There's a disc for each stop, and `nearby` lists the stops that are in or close to each cell.
pub type Targets { pub readonly stops: List<Stop>, discs: List<Disc>, nearby: Map<Cell, List<Int>> }
  where discs.size == stops.size
  claim are_below(@nearby, @stops.size)

spec fn are_below(nearby: Map<Cell, List<Int>>, count: Int) -> Bool {
  every _, indexes in nearby {
    every index in indexes { 0 <= index < count }
  }
}

spec fn Disc.suits(self, field: Field, stop: Stop, reach: F64) -> Bool {
  identical((@center, @wrap), (stop.at, field.wrap()))
    and not (@radius > reach)
    and any home: Cell {
      touches(field, home, stop.at) and identical(@unit, field.finest_size_around(home))
    }
}

// Each disc is around its own stop, and is no wider than the reach.
pub spec fn Targets.suits(self, field: Field, reach: F64) -> Bool {
  not reach.is_nan() and every index, disc in @discs { disc.suits(field, @stops[index], reach) }
}

pub spec fn Targets.has_in_disc(self, index: Int, point: Vec, share: F64) -> Bool {
  @discs.get(index) is some(disc) and disc.distance_to(point) <= share * disc.radius
}

pub proof fn a_disc_is_within_reach(
  targets: Targets,
  field: Field,
  reach: F64,
  index: Int,
  point: Vec,
) {
  require targets.suits(field, reach), targets.has_in_disc(index, point, 1.0)
  claim is_within_reach(field, targets.stops[index].at, point, reach)

  prove targets.discs[index].suits(field, targets.stops[index], reach)

  stop = targets.stops[index].at
  prove identical(field.wrap().shortest(point - stop), offset_between(field, stop, point))
}

pub fn Targets.new(field: Field, stops: [Stop], reach: F64) -> Targets {
  proved require every stop in stops { is_in_open_cell(field, stop.at) }
  claim never panics
  claim terminates
  claim identical(result.stops, stops)
  claim if not reach.is_nan() { result.suits(field, reach) }

  homes = stops.map(stop => field.open_cells_at(stop.at)[0])

  var discs = List<Disc>(), nearby = Map<Cell, List<Int>>()
  for index, home in homes {
    invariant discs.size == index and are_below(nearby, stops.size)
    invariant every at, disc in discs { disc.suits(field, stops[at], reach) }

    disc = Disc {
      center: stops[index].at,
      unit: field.finest_size_around(home),
      radius: reach,
      wrap: field.wrap(),
    }

    for beside in home.with_neighbors() {
      invariant are_below(nearby, stops.size)

      cell = field.wrapped_cell(beside)
      center = field.unwrapped(field.on_side_of(home, disc.center), -field.laps_to(beside))
      if field.is_open(cell) and disc.distance_to(field.nearest_in(cell, center)) <= 2.0 * reach {
        nearby.get_or_insert(cell, []).push_unique(index)
      }
    }

    discs.push(disc)
  }

  // A disc goes at most halfway to another stop, so that it doesn't take that one's lines.
  for index, home in homes {
    invariant discs.size == stops.size
      and every at, disc in discs { disc.suits(field, stops[at], reach) }

    for other in nearby.get(home) else [] {
      invariant discs.size == stops.size
        and every at, disc in discs { disc.suits(field, stops[at], reach) }

      if other == index { continue }
      edit disc = discs[other]
      disc.radius = min(disc.radius, disc.distance_to(stops[index].at) / 2.0)
    }
  }

  Targets { stops, discs, nearby }
}

// Returns the point that's this share of the way from a stop to the rim of its disc, or farther if
// a speck would stall there.
pub fn Targets.toward_rim(self, index: Int, direction: Vec, share: F64) -> Vec {
  require 0 <= index < @stops.size

  disc = @discs[index]
  stride = max(share * disc.radius, clear_of_a_stop)
  disc.center + direction * (stride / (direction / disc.unit).max_abs_component())
}

// Returns how far a point is from a stop in the given direction, measured in cells.
pub fn Targets.distance_along(self, index: Int, direction: Vec, point: Vec) -> F64 {
  require 0 <= index < @stops.size

  disc = @discs[index]
  in_cells = direction / disc.unit
  heading = in_cells / in_cells.max_abs_component()  // So that its length can't overflow.
  disc.offset_to(point).dot(heading) / heading.length()
}

// If a grid that wraps is laid out again and again, each stop has many copies. This is the one in
// the grid that a speck is in after these laps.
pub data Pivot { stop: Int, laps: Vec }

pub fn Targets.pivot_near(self, stop: Int, speck: Speck) -> Pivot {
  require 0 <= stop < @stops.size

  Disc { center, wrap, .. } = @discs[stop]
  Pivot { stop, laps: speck.laps + wrap.laps_in(speck.point - center) }
}

fn Targets.offset_from(self, pivot: Pivot, speck: Speck) -> Vec {
  require 0 <= pivot.stop < @stops.size

  Disc { center, wrap, .. } = @discs[pivot.stop]
  speck.point - center - wrap.offset_of(pivot.laps - speck.laps)
}

// Says whether a speck has gone right around the grid from a pivot.
pub fn Targets.is_a_lap_from(self, pivot: Pivot, speck: Speck) -> Bool {
  require 0 <= pivot.stop < @stops.size

  @discs[pivot.stop].wrap.is_around(@offset_from(pivot, speck), 1.0)
}

// Returns the angle that a short move makes around a pivot, which is negative if it's clockwise.
pub fn Targets.angle_around(self, pivot: Pivot, from: Speck, to: Speck) -> F64 {
  require 0 <= pivot.stop < @stops.size
  claim never panics
  claim terminates

  unit = @discs[pivot.stop].unit
  (before, after) = (@offset_from(pivot, from) / unit, @offset_from(pivot, to) / unit)
  before.cross(after).atan2(before.dot(after))
}

// Returns the stops that are in or close to a block of cells, given its columns and its rows.
pub fn Targets.stops_near(self, columns: [Int], rows: [Int]) -> List<Int> {
  claim every index in result { 0 <= index < @stops.size }

  var found = List<Int>()
  for row in rows {
    for column in columns {
      for index in @nearby.get(Cell { column, row }) else [] { found.push_unique(index) }
    }
  }

  found
}

// Says whether a point is in a stop's disc, when that's scaled by this share.
pub fn Targets.is_in_disc(self, index: Int, point: Vec, share: F64) -> Bool {
  require 0 <= index < @stops.size
  claim result == @has_in_disc(index, point, share)

  @discs[index].distance_to(point) <= share * @discs[index].radius
}

pub fn Targets.is_at_a_saddle(self, speck: Speck) -> Bool {
  indexes = @nearby.get(speck.cell) else return false
  indexes.any(index => @stops[index].kind is :saddle and @is_in_disc(index, speck.point, 1.0))
}

// Says whether a speck is in some stop's disc, when that's cut down to this share of its radius.
pub fn Targets.is_at_a_stop(self, speck: Speck, share: F64) -> Bool {
  indexes = @nearby.get(speck.cell) else return false
  indexes.any(index => @is_in_disc(index, speck.point, share))
}

table can_arrive(kind: Kind, way: Way) -> Bool {
  :source or :swirl(_, :outward) | :downstream => false
  :sink or :swirl(_, :inward)    | :upstream   => false
  _                              | _           => true
}

// Returns the stop that a speck has arrived at, by a step from the given point. Each disc is cut
// down to this share of its radius.
pub fn Targets.arrival(self, from: Vec, speck: Speck, way: Way, share: F64) -> Int? {
  claim if result is some(index) { 0 <= index < @stops.size }
  claim if result is some(index) { can_end_at(@stops[index].kind, way) }
  claim if result is some(index) { @has_in_disc(index, speck.point, share) }

  var first: Int? = none
  for index in try @nearby.get(speck.cell) {
    disc = @discs[index]
    distance = disc.distance_to(speck.point)
    is_closing_in = distance <= share * disc.radius and distance < disc.distance_to(from)
    if not is_closing_in or not can_arrive(@stops[index].kind, way) { continue }
    if first is not some(other) or disc.comes_before(@discs[other]) { first = index }
  }

  first
}
