// What it means for a line to keep the rules. These are only for claims, and are never run.

import ./field { Cell, Field }
import ./lines { Ending, Line }
import ./patch { Vec }
import ./stops { Stop }

// The point is in the cell or on its border.
pub spec fn touches(field: Field, cell: Cell, point: Vec) -> Bool {
  0 <= cell.column < field.xs.size - 1
    and 0 <= cell.row < field.ys.size - 1
    and field.xs[cell.column] <= point.x <= field.xs[cell.column + 1]
    and field.ys[cell.row] <= point.y <= field.ys[cell.row + 1]
}

// A cell is convex, so the whole segment between two such points is in it.
pub spec fn share_an_open_cell(field: Field, a: Vec, b: Vec) -> Bool {
  any cell: Cell {
    field.is_open(cell) and touches(field, cell, a) and touches(field, cell, b)
  }
}

pub spec fn stays_in_open_cells(field: Field, points: [Vec]) -> Bool {
  every at in 1..points.size { share_an_open_cell(field, points[at - 1], points[at]) }
}

pub spec fn is_on_edge(field: Field, point: Vec) -> Bool {
  point.x == field.xs[0]
    or point.x == field.xs[field.xs.size - 1]
    or point.y == field.ys[0]
    or point.y == field.ys[field.ys.size - 1]
}

pub spec fn touches_obstacle(field: Field, point: Vec) -> Bool {
  any cell: Cell { touches(field, cell, point) and not field.is_open(cell) }
}

// A line that names a place as its reason for ending really ends there.
pub spec fn ends_where_it_says(field: Field, stops: [Stop], ending: Ending, end: Vec) -> Bool {
  match ending {
    :stop(index) => 0 <= index < stops.size and end == stops[index].at
    :edge => is_on_edge(field, end)
    :obstacle => touches_obstacle(field, end)
    :stalled | :crowded | :closed | :cycle | :step_limit => true
  }
}

pub spec fn is_sound(field: Field, stops: [Stop], line: Line) -> Bool {
  line.points.size >= 2
    and stays_in_open_cells(field, line.points)
    and ends_where_it_says(field, stops, line.upstream, line.points[0])
    and ends_where_it_says(field, stops, line.downstream, line.points[line.points.size - 1])
    and if line.upstream is :closed or line.downstream is :closed {
      line.points[0] == line.points[line.points.size - 1]
    } else {
      true
    }
}

// At most two of the curves leave a saddle, and at most two arrive.
pub spec fn has_no_extra_curves(separatrices: [Line], saddle: Int) -> Bool {
  separatrices.count(line => line.upstream == :stop(saddle)) <= 2
    and separatrices.count(line => line.downstream == :stop(saddle)) <= 2
}
