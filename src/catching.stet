// Decides whether a stop catches a speck that has come within its reach, or only lets it pass.

import math { pi, tau }
import vectors { vec2 }
import ./cycles { CycleWatch }
import ./field { Field, Wrap }
import ./options { Options }
import ./speck { Speck, Way }
import ./targets { Pivot, Targets }
import ./trails { Move }

// A speck is caught once it's this near, and lost once it's this far, in shares of a stop's reach.
const caught_share = 0.01
const lost_share = 10.0

// The path runs from where a speck came within reach to where it was caught or lost.
pub data Trial { path: List<Speck>, is_caught: Bool }

// The speck drifts to within a hundredth of the stop's reach, or right around it and no other,
// before it's ten times that reach away.
pub spec fn catches(field: Field, targets: Targets, way: Way, stop: Int, speck: Speck) -> Bool {
  opaque

  any path: List<Speck> {
    shows_a_catch(field, targets, way, stop, path) and identical(path[0], speck)
  }
}

spec fn shows_a_catch(field: Field, targets: Targets, way: Way, stop: Int, path: [Speck]) -> Bool {
  0 <= stop < targets.stops.size
    and path.size >= 1
    and drifts_nearby(field, targets, way, stop, path)
    and (targets.has_in_disc(stop, path[path.size - 1].point, 0.01) or any from in 0..path.size {
      turn_of(targets, stop, path[from..]).abs() >= tau
        and if rings_another(targets, field.wrap(), stop, path[from..]) returns is_wide {
          not is_wide
        }
    })
}

spec fn drifts_nearby(field: Field, targets: Targets, way: Way, stop: Int, path: [Speck]) -> Bool {
  every at in 1..path.size {
    path[at - 1].is_afloat(field)
      and path[at - 1].step(field, way, F64.infinity()) is :moved(next)
      and identical(next, path[at])
      and targets.has_in_disc(stop, next.point, 10.0)
  }
}

// The angle is all around one copy of the stop, so trips around the grid don't add up to a turn.
spec fn turn_of(targets: Targets, stop: Int, path: [Speck]) -> F64 {
  if path.size < 2 or not (0 <= stop < targets.stops.size) { return 0.0 }
  (before, last) = (path[..path.size - 1], path[path.size - 1])
  turn_of(targets, stop, before)
    + targets.angle_around(targets.pivot_near(stop, path[0]), before[before.size - 1], last)
}

// Lets a speck drift on until it comes very near to the stop, or goes right around it and no other.
pub fn drift_on(
  field: Field,
  targets: Targets,
  options: Options,
  way: Way,
  stop: Int,
  start: Speck,
) -> Trial {
  require 0 <= stop < targets.stops.size, field.has_cell(start.cell)
  claim result.path.size >= 1 and identical(result.path[0], start)
  claim if start.is_afloat(field) and result.is_caught {
    shows_a_catch(field, targets, way, stop, result.path)
  }

  claim if start.is_afloat(field) and result.is_caught { catches(field, targets, way, stop, start) }

  var path: List<Speck> = [start], lap_start = 0, turned = 0.0

  // With no heading, the watch only begins to look once the speck is under way.
  var watch = CycleWatch(start.point, vec2(0.0, 0.0), field.cell_size(start.cell), field.wrap())

  // These steps aren't drawn, so a caller who wants short lines doesn't lose a catch by it.
  for _ in 0..max(options.max_steps, Options {}.max_steps) {
    invariant 0 <= lap_start < path.size and identical(path[0], start)
    invariant field.has_cell(path[path.size - 1].cell)
    invariant if start.is_afloat(field) {
      drifts_nearby(field, targets, way, stop, path) and path[path.size - 1].is_afloat(field)
    }

    invariant identical(turned, turn_of(targets, stop, path[lap_start..]))

    speck = path[path.size - 1]
    if targets.is_in_disc(stop, speck.point, caught_share) {
      return Trial { path, is_caught: true }
    }

    if turned.abs() >= tau and not rings_another(targets, field.wrap(), stop, path[lap_start..]) {
      return Trial { path, is_caught: true }
    }

    // A lap around another stop doesn't count, and nor does one around the grid.
    if turned.abs() >= tau
        or targets.is_a_lap_from(targets.pivot_near(stop, path[lap_start]), speck) {
      lap_start = path.size - 1
      turned = 0.0
    }

    :moved(next) = speck.step(field, way, F64.infinity()) else break
    move = Move.of(field, path.size, speck, next)
    if not targets.is_in_disc(stop, move.to, lost_share) { break }
    if watch.judge(move, options.reach) is :cycle { break }
    turned += targets.angle_around(targets.pivot_near(stop, path[lap_start]), speck, next)
    path.push(next)
  }

  Trial { path, is_caught: false }
}

// Says whether a lap goes around any stop but this one.
fn rings_another(targets: Targets, wrap: Wrap, stop: Int, lap: [Speck]) -> Bool {
  require lap.size >= 1
  claim never panics
  claim terminates

  var columns = lap.map(speck => speck.cell.column).sorted()
  var rows = lap.map(speck => speck.cell.row).sorted()
  columns.dedup()
  rows.dedup()
  for other in targets.stops_near(columns, rows) {
    if other == stop { continue }

    // A wide lap may go around a copy that isn't the nearest to its start.
    nearest = targets.pivot_near(other, lap[0])
    for laps in wrap.laps_nearby() {
      if rings(targets, Pivot { stop: other, laps: nearest.laps + laps }, lap) { return true }
    }
  }

  false
}

// Once its ends are joined, a lap makes a whole number of turns around a pivot.
fn rings(targets: Targets, pivot: Pivot, lap: [Speck]) -> Bool {
  require 0 <= pivot.stop < targets.stops.size

  var turned = 0.0
  for at, speck in lap {
    turned += targets.angle_around(pivot, speck, lap[(at + 1) % lap.size])
  }

  turned.abs() > pi
}
