// Collects the places where the flow stops, from all of the open cells.

import ./field { Cell, Field }
import ./kinds { Kind }
import ./patch { Vec }
import ./zeros

pub data Stop { at: Vec, kind: Kind }
pub data Located { stops: List<Stop>, calm_cells: List<Cell> }

pub fn locate(field: Field, tolerance: F64) -> Located {
  claim every i in 0..result.stops.size {
    every j in 0..i { comes_before(result.stops[j].at, result.stops[i].at) }
  }

  var points = List<Vec>(), calm = Set<Cell>()
  for row in 0..field.ys.size - 1 {
    for column in 0..field.xs.size - 1 {
      cell = Cell { column, row }
      if not field.is_open(cell) { continue }
      match zeros.find(field.patch(cell)) {
        :calm => calm.add(cell)
        :isolated(places) => for place in places { points.push(field.point_in(cell, place)) }
      }
    }
  }

  points.retain(point => not field.open_cells_at(point).any(cell => calm.has(cell)))
  stops = each_once(points).map(at => Stop { at, kind: kinds.kind_at(field, at, tolerance) })
  Located { stops, calm_cells: calm.keys() }
}

// Sorts the points by y and then by x, and drops the repeats. Every cell that touches a zero on a
// border finds it, at exactly the same coordinates.
fn each_once(points: [Vec]) -> List<Vec> {
  claim every i in 0..result.size {
    every j in 0..i { comes_before(result[j], result[i]) }
  }

  claim if points.all(point => point == point) {
    every point in points { result.has(point) }
  }

  var sorted = copy points, kept = List<Vec>()
  sorted.sort_with(comes_before)
  for at, point in sorted {
    invariant if points.all(p => p == p) {
      every i in 0..at { kept.has(sorted[i]) }
    }

    invariant if kept.size > 0 {
      any i in 0..at { identical(sorted[i], kept[kept.size - 1]) }
    }

    if kept.last() is some(last) and not comes_before(last, point) { continue }
    kept.push(point)
  }

  kept
}

fn comes_before(a: Vec, b: Vec) -> Bool { a.y < b.y or (a.y == b.y and a.x < b.x) }
