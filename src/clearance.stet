// Keeps a new stroke out of the masked cells. Being near a line that's out of them isn't enough,
// since the stroke could cut an obstacle's corner.

import ./field { Cell, Field }
import ./patch { Vec }

// Each masked cell is beside the stroke, or is above or below the part that's in its column.
pub spec fn misses_the_mask(field: Field, from: Vec, to: Vec) -> Bool {
  (west, east) = if from.x <= to.x { (from, to) } else { (to, from) }
  every cell: Cell {
    if field.has_cell(cell) and overlaps(field, cell, west, east) { field.is_open(cell) }
  }
}

spec fn overlaps(field: Field, cell: Cell, west: Vec, east: Vec) -> Bool {
  if not field.has_cell(cell) { return false }
  (left, right) = (field.xs[cell.column], field.xs[cell.column + 1])
  (low, high) = heights(west, east, left, right)
  west.x < right and left < east.x and low < field.ys[cell.row + 1] and field.ys[cell.row] < high
}

// Says whether a stroke stays out of the obstacles. It may touch their borders, as any line may.
pub fn is_clear(field: Field, from: Vec, to: Vec) -> Bool {
  claim if result { misses_the_mask(field, from, to) }

  if field.is_all_open() { return true }
  not enters_a_masked_cell(field, from, to)
    and has_an_open_side(field, from, to)
    and not is_pinched(field, from)
    and not is_pinched(field, to)
}

fn enters_a_masked_cell(field: Field, from: Vec, to: Vec) -> Bool {
  claim result or misses_the_mask(field, from, to)

  (west, east) = if from.x <= to.x { (from, to) } else { (to, from) }
  (first_column, end_column) = overlapped(field.xs, west.x, east.x)
  rows = field.ys.size - 1
  var row = min(overlapped(field.ys, west.y, west.y).0, rows)
  for column in first_column..end_column {
    invariant every cell: Cell {
      if cell.column < column and overlaps(field, cell, west, east) { field.is_open(cell) }
    }

    (low, high) = heights(west, east, field.xs[column], field.xs[column + 1])

    // Its rows are beside those of the last column, so this is quicker than a search.
    while row > 0 and field.ys[row] > low { row -= 1 }
    while row < rows and field.ys[row] < high {
      invariant every below in 0..row {
        if low < field.ys[below + 1] { field.is_open(Cell { column, row: below }) }
      }

      if field.ys[row + 1] > low and not field.is_open(Cell { column, row }) { return true }
      row += 1
    }
  }

  false
}

// Returns the range of an axis's cells that have more than a side between two coordinates.
fn overlapped(sides: [F64], low: F64, high: F64) -> (Int, Int) {
  first = sides.partition_point(side => side <= low) - 1
  end = sides.partition_point(side => side < high)
  (max(first, 0), min(end, sides.size - 1))
}

// Returns bounds on a stroke's y between two values of x. They allow for rounding, so a stroke that
// grazes a corner is in all four cells there. But they never go beyond its ends, which are exact.
fn heights(west: Vec, east: Vec, left: F64, right: F64) -> (F64, F64) {
  (a, b) = (height_at(west, east, left), height_at(west, east, right))
  error = 8.0 * F64.epsilon() * max(west.y.abs(), east.y.abs()) + F64.smallest_normal()
  (max(min(a, b) - error, min(west.y, east.y)), min(max(a, b) + error, max(west.y, east.y)))
}

fn height_at(west: Vec, east: Vec, x: F64) -> F64 {
  if x <= west.x { return west.y }
  if x >= east.x { return east.y }
  west.y + (east.y - west.y) * ((x - west.x) / (east.x - west.x))
}

// A stroke that runs exactly along the cells' sides is inside none of them, but could still go
// through an obstacle. So it needs open cells all along one side.
fn has_an_open_side(field: Field, from: Vec, to: Vec) -> Bool {
  (low, high) = (from.min(to), from.max(to))
  (columns, rows) = (overlapped(field.xs, low.x, high.x), overlapped(field.ys, low.y, high.y))
  if from.x == to.x and field.xs.get(columns.1) == from.x {
    [columns.1 - 1, columns.1].any(column => are_open(field, (column, column + 1), rows))
  } else if from.y == to.y and field.ys.get(rows.1) == from.y {
    [rows.1 - 1, rows.1].any(row => are_open(field, columns, (row, row + 1)))
  } else {
    true
  }
}

fn are_open(field: Field, columns: (Int, Int), rows: (Int, Int)) -> Bool {
  for row in rows.0..rows.1 {
    for column in columns.0..columns.1 {
      if not field.is_open(Cell { column, row }) { return false }
    }
  }

  true
}

// Two masked cells meet at just this point. A new stroke that ended here could take a line between
// them, by coming in on the other side than the line did.
fn is_pinched(field: Field, point: Vec) -> Bool {
  [a, b] = field.open_cells_at(point) else return false
  a.column != b.column and a.row != b.row
}
