// Collects the places where the flow stops, from all of the open cells.

import ./borderline { is_no_evasion, is_no_guess }
import ./field { Cell, Field }
import ./kinds { Kind }
import ./patch { Vec, has_no_nan }
import ./rules { flow_stops_at, is_reported, is_same_place, is_short_of_seams, touches }
import ./zeros

pub data Stop { at: Vec, kind: Kind }
pub data Located { stops: List<Stop>, calm_cells: List<Cell> }

pub fn locate(field: Field, tolerance: F64) -> Located {
  claim every i in 0..result.stops.size {
    every j in 0..i { comes_before(result.stops[j].at, result.stops[i].at) }
  }

  claim every stop in result.stops { flow_stops_at(field, stop.at) }
  claim every stop in result.stops { is_short_of_seams(field, stop.at) }
  claim every stop in result.stops {
    is_no_guess(field, stop.at, tolerance, stop.kind)
      and is_no_evasion(field, stop.at, tolerance, stop.kind)
  }

  claim every cell in result.calm_cells { field.is_open(cell) }
  claim every stop in result.stops {
    every cell in result.calm_cells { not touches(field, cell, stop.at) }
  }

  claim every cell: Cell { is_reported(field, cell, result.stops, result.calm_cells) }

  found = search(field)
  lone = found.points.filter(point => not found.is_becalmed(field, point))
  kept = each_once(lone)
  stops = kept.map(at => Stop { at, kind: kinds.kind_at(field, at, tolerance) })
  calm_cells = found.calm.keys()
  prove every cell: Cell { calm_cells.has(cell) == found.calm.has(cell) }
  prove every point in lone { has_no_nan(point) }
  prove every point in kept {
    every cell in calm_cells { not touches(field, cell, point) }
  }

  prove every point in kept { stops.any(stop => stop.at == point) }
  prove every point in lone { stops.any(stop => stop.at == point) }
  prove every point in found.points {
    stops.any(stop => stop.at == point) or calm_cells.any(calm => touches(field, calm, point))
  }

  prove every cell: Cell {
    every place: Vec {
      if field.has_cell(cell) and found.points.has(listed_at(field, cell, place)) {
        point = field.point_in(cell, place)
        stops.any(stop => is_same_place(field, stop.at, point))
          or calm_cells.any(calm => touches(field, calm, point))
      }
    }
  } by {
    if field.has_cell(cell) {
      rules.either_side_will_do(field, listed_at(field, cell, place), field.point_in(cell, place))
    }
  }

  Located { stops, calm_cells }
}

// What the cells have to say for themselves. A point on a border is listed by each cell there.
type Found { points: List<Vec> = [], calm: Set<Cell> = Set() }

spec fn Found.is_sound(self, field: Field) -> Bool {
  (every point in @points {
    flow_stops_at(field, point) and is_short_of_seams(field, point)
  })
    and every cell in @calm {
      field.is_open(cell) and zeros.find(field.patch(cell)) is :calm
    }
}

spec fn Found.covers(self, field: Field, cell: Cell) -> Bool {
  if not field.is_open(cell) { return true }
  match zeros.find(field.patch(cell)) {
    :calm => @calm.has(cell)
    :isolated(places) => every place in places { @points.has(listed_at(field, cell, place)) }
  }
}

fn Found.is_becalmed(self, field: Field, point: Vec) -> Bool {
  claim result == any cell in @calm { field.is_open(cell) and touches(field, cell, point) }

  field.open_cells_at(point).any(cell => @calm.has(cell))
}

fn search(field: Field) -> Found {
  claim result.is_sound(field) and every cell: Cell { result.covers(field, cell) }

  var found = Found {}
  for row in 0..field.ys.size - 1 {
    invariant found.is_sound(field)

    for column in 0..field.xs.size - 1 {
      invariant every cell: Cell {
        cell.row > row or (cell.row == row and cell.column >= column) or found.covers(field, cell)
      }

      found.add(field, Cell { column, row })
    }
  }

  found
}

fn Found.add(edit self, field: Field, cell: Cell) {
  claim if (old self).is_sound(field) { @is_sound(field) }
  claim @covers(field, cell)
  claim every other: Cell {
    if (old self).covers(field, other) { @covers(field, other) }
  }

  if not field.is_open(cell) { return }
  match zeros.find(field.patch(cell)) {
    :calm => @calm.add(cell)
    :isolated(places) => {
      prove every place in places { flow_stops_at(field, listed_at(field, cell, place)) } by {
        rules.a_zero_is_a_stop(field, cell, place)
      }

      @points.extend(places.map(place => listed_at(field, cell, place)))
    }
  }
}

// The cells on both sides of a seam give a zero there the same coordinates.
fn listed_at(field: Field, cell: Cell, place: Vec) -> Vec {
  require field.has_cell(cell)
  claim is_same_place(field, result, field.point_in(cell, place))

  field.on_first_side(field.point_in(cell, place))
}

// Sorts the points by y and then by x, and drops the repeats. Every cell that touches a zero on a
// border finds it, at exactly the same coordinates.
fn each_once(points: [Vec]) -> List<Vec> {
  claim every i in 0..result.size {
    every j in 0..i { comes_before(result[j], result[i]) }
  }

  claim every point in result {
    any given in points { identical(point, given) }
  }

  claim if points.all(point => has_no_nan(point)) {
    every point in points { result.has(point) }
  }

  var sorted = copy points, kept = List<Vec>()
  sorted.sort_with(comes_before)
  for at, point in sorted {
    invariant if points.all(given => has_no_nan(given)) {
      every i in 0..at { kept.has(sorted[i]) }
    }

    invariant if kept.size > 0 {
      any i in 0..at { identical(sorted[i], kept[kept.size - 1]) }
    }

    if kept.last() is some(last) and not comes_before(last, point) { continue }
    kept.push(point)
  }

  kept
}

fn comes_before(a: Vec, b: Vec) -> Bool { a.y < b.y or (a.y == b.y and a.x < b.x) }
