// It doesn't matter where a seam is: the same samples, started at another column or row, have the
// same structure.

import flowskeleton { Cell, Ending, Field, Line, Options, Skeleton, Vec, analyze }
import vectors { vec2 }
import ./flows { Noise, Wraps, distance, noise }
import ./globes { wrapped_current }
import ./measures { cells_of, copy_near, distance_to_line, periods_of, unrolled }

// Returns the coordinates of the samples from this one on, with those before it a period later.
fn started_at(axis: [F64], period: F64?, first: Int) -> List<F64> {
  length = period else return axis
  axis[first..axis.size - 1] + axis[..first].map(at => at + length)
}

fn moved(cell: Cell, field: Field, by: Cell) -> Cell {
  Cell {
    column: (cell.column + by.column) % (field.xs.size - 1),
    row: (cell.row + by.row) % (field.ys.size - 1),
  }
}

// The same field, with this cell first.
fn restarted(field: Field, first: Cell) -> Field {
  arrows = started_at(field.ys, field.y_period.map(_ => 0.0), first.row).flat_map(y => {
    started_at(field.xs, field.x_period.map(_ => 0.0), first.column).map(x => {
      field.velocity_at(vec2(x, y)) else vec2(F64.nan(), F64.nan())
    })
  })

  mask = cells_of(field).map(cell => not field.is_open(moved(cell, field, first)))
  xs = started_at(field.xs, field.x_period, first.column)
  ys = started_at(field.ys, field.y_period, first.row)
  Field.new(xs, ys, arrows, :cells(mask), field.x_period, field.y_period)
}

fn expect_same_structure(field: Field, first: Cell, reach: F64, by_steps: Bool) {
  other = restarted(field, first)
  options = Options { reach, max_steps: 300 }
  (a, b) = (analyze(field, 100.0, options), analyze(other, 100.0, options))
  periods = periods_of(field)

  expect a.stops.size == b.stops.size
  numbers = b.stops.map(stop => {
    a.stops.find_where(same => same.kind == stop.kind and is_near(periods, same.at, stop.at, 1e-9))
      else panic("{stop} has no match")
  })

  expect Set.of(numbers).size == numbers.size
  expect Set.of(b.calm_cells.map(cell => moved(cell, field, first))) == Set.of(a.calm_cells)
  expect b.connections.map(link => (numbers[link.from], numbers[link.to])).sorted()
    == a.connections.map(link => (link.from, link.to)).sorted()

  expect a.separatrices.size == b.separatrices.size
  for line in b.separatrices {
    expect a.separatrices.any(same => {
      same.upstream == renumbered(line.upstream, numbers)
        and same.downstream == renumbered(line.downstream, numbers)
        and are_alike(periods, path_of(field, a, same), path_of(other, b, line), by_steps)
    })
  }
}

fn renumbered(ending: Ending, numbers: [Int]) -> Ending {
  if ending is :stop(at) { :stop(numbers[at]) } else { ending }
}

fn is_near(periods: Vec, a: Vec, b: Vec, within: F64) -> Bool {
  distance(copy_near(periods, a, b), b) < within
}

// A curve from the saddle that it was traced from. It's cut short if the steps decided its length.
data Path { points: List<Vec>, is_cut_short: Bool }

fn path_of(field: Field, skeleton: Skeleton, line: Line) -> Path {
  leaves = line.upstream is :stop(at) and skeleton.stops[at].kind is :saddle
  Path {
    points: unrolled(field, if leaves { line.points } else { line.points.reversed() }),
    is_cut_short: (if leaves { line.downstream } else { line.upstream }) is :cycle | :step_limit,
  }
}

// On a ridge, a step's length hangs on rounding error, and so the points slide along the curve.
// Then each has to be on the other's chords, which bow by up to an 80th of their length.
fn are_alike(periods: Vec, a: Path, b: Path, by_steps: Bool) -> Bool {
  shift = copy_near(periods, b.points[0], a.points[0]) - b.points[0]
  (ours, theirs) = (a.points, b.points.map(point => point + shift))
  if ours.size == theirs.size
      and List.filled_by(ours.size, at => distance(ours[at], theirs[at])).all(gap => gap < 1e-5) {
    return true
  }

  if by_steps { return false }
  if a.is_cut_short { return lies_on(ours, theirs) or lies_on(theirs, ours) }
  lies_on(ours, theirs)
    and lies_on(theirs, ours)
    and distance(ours[ours.size - 1], theirs[theirs.size - 1]) < 1e-4
}

fn lies_on(points: [Vec], path: [Vec]) -> Bool {
  line = Line { points: path, upstream: :edge, downstream: :edge }
  points.all(point => distance_to_line(point, line) < 0.025)
}

fn first_cell(field: Field, column: u8, row: u8) -> Cell {
  Cell {
    column: if field.x_period is none { 0 } else { Int(column) % (field.xs.size - 1) },
    row: if field.y_period is none { 0 } else { Int(row) % (field.ys.size - 1) },
  }
}

test "moving a seam doesn't change the structure of noise" (
  seed: u32,
  wraps: Wraps,
  column: u8,
  row: u8,
) {
  field = noise(seed, each(Noise.all), 0.1, wraps)
  expect_same_structure(field, first_cell(field, column, row), each(0.1, 0.5), by_steps: false)
}

test "moving a seam doesn't change the structure of a current" (
  seed: u32,
  wraps: Wraps,
  column: u8,
  row: u8,
) {
  field = wrapped_current(seed, wraps)
  expect_same_structure(field, first_cell(field, column, row), each(0.1, 0.5), by_steps: true)
}

test "moving a seam doesn't change the step at which a curve has settled into a loop" {
  (seed, row, reach) = each((u32(83), 1, 0.1), (u32(203), 2, 0.5))
  field = noise(seed, :smooth, 0.1, :both)
  expect_same_structure(field, Cell { column: 4, row }, reach, by_steps: true)
}
