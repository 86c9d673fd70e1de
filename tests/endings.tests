// Checks the reason that each line gives for ending. Where that's about what would have come next,
// a Runge-Kutta speck drifts on from the end of the line to see.

import flowskeleton { Ending, Field, Line, Options, Vec, analyze }
import math { pi }
import vectors { vec2 }
import ./flows { Noise, current, distance, lanes, noise }
import ./measures { all_lines, cells_of, distance_to_line, distance_to_segment, drifted, touches }

const max_steps = 2_000
const reach = 0.1

// No cell of these fields is wider or higher than this.
const widest_cell = 1.3

// One end of a line. The points run toward that end, and the sign is -1 if that's upstream.
data End { ending: Ending, points: List<Vec>, sign: F64 }

fn ends_of(line: Line) -> List<End> {
  [
    End { ending: line.downstream, points: line.points, sign: 1.0 },
    End { ending: line.upstream, points: line.points.reversed(), sign: -1.0 },
  ]
}

fn End.tip(self) -> Vec { @points[@points.size - 1] }

// Returns the path that a speck takes on from the end, for this far or until it's out of the water.
fn End.beyond(self, field: Field, length: F64) -> Line {
  var points: List<Vec> = [@tip(), @tip()]
  var stride = length / 100.0, left = length
  while left > 0.0 and stride > 1e-9 * length {
    if drifted(field, points[points.size - 1], @sign * stride) is some(next) {
      points.push(next)
      left -= stride
    } else {
      stride /= 2.0
      left = min(left, 4.0 * stride)
    }
  }

  Line { points, upstream: @ending, downstream: @ending }
}

// The flow at the end leads into no open cell, unless that's between two masked ones that meet
// there.
fn End.is_blocked(self, field: Field) -> Bool {
  tip = @tip()
  flow = (field.velocity_at(tip) else panic("the end is in an open cell")) * @sign
  open = cells_of(field).filter(cell => field.is_open(cell) and touches(field, cell, tip))
  if open is [a, b] and a.column != b.column and a.row != b.row { return true }
  open.all(cell => {
    (flow.x < 0.0 and tip.x == field.xs[cell.column])
      or (flow.x > 0.0 and tip.x == field.xs[cell.column + 1])
      or (flow.y < 0.0 and tip.y == field.ys[cell.row])
      or (flow.y > 0.0 and tip.y == field.ys[cell.row + 1])
  })
}

// A segment of a line, with the length of the line from there to its end.
data Stretch { from: Vec, to: Vec, length: F64 }

// Returns the segments from which the line makes three quarters of a turn, less a step's bend.
fn End.earlier_laps(self) -> List<Stretch> {
  var laps = List<Stretch>(), length = 0.0, turned = 0.0, later: Vec? = none
  for at in reverse 1..@points.size {
    (from, to) = (@points[at - 1], @points[at])
    if distance(from, to) < 1e-9 { continue }
    heading = to - from
    if later is some(next) { turned += heading.cross(next).atan2(heading.dot(next)) }
    later = heading
    length += distance(from, to)
    if turned.abs() > 1.5 * pi - 0.2 { laps.push(Stretch { from, to, length }) }
  }

  laps
}

// Its next step would have come within half a spacing of a line that was there first, or of its own
// last lap. A step is about a fifth of a spacing along each axis, and so under a third in all.
fn End.is_crowded(self, field: Field, earlier: [Line], spacing: F64) -> Bool {
  ahead = @beyond(field, spacing / 3.0).points
  near = earlier.filter(other => distance_to_line(@tip(), other) < spacing)
  laps = @earlier_laps()
  ahead.any(point => {
    near.any(other => distance_to_line(point, other) < 0.505 * spacing)
      or laps.any(lap => distance_to_segment(point, lap.from, lap.to) < 0.505 * spacing)
  })
}

// Says whether a speck at the end is about to finish the lap from a point, and miss that point by
// at most `widest` and 0.2% of the lap. The package measures the miss on a step's straight chord,
// which the real path bows away from by up to an 80th of its length.
fn End.finishes(self, lap: Stretch, ahead: Line, widest: F64) -> Bool {
  recent = @points.last_items(10)
  step = List.filled_by(recent.size - 1, at => distance(recent[at], recent[at + 1])).max() else 0.0
  distance_to_line(lap.from, ahead) <= min(widest, 0.002 * (lap.length + step)) + step / 80.0
}

// Its next step, which stays in one cell, would have finished a lap.
fn End.has_looped(self, field: Field, widest: F64) -> Bool {
  ahead = @beyond(field, 2.0)
  @earlier_laps().any(lap => distance(lap.from, @tip()) < 2.0 and @finishes(lap, ahead, widest))
}

// The same for a dividing curve, whose lap is measured in units of the cell where it starts.
fn End.has_looped_in_cells(self, field: Field) -> Bool {
  ahead = @beyond(field, 2.0)
  cells_of(field).any(cell => {
    low = vec2(field.xs[cell.column], field.ys[cell.row])
    high = vec2(field.xs[cell.column + 1], field.ys[cell.row + 1])
    if distance(@tip().max(low).min(high), @tip()) >= 2.0 { return false }

    size = high - low
    end = End { ..self, points: @points.map(point => point / size) }
    onward = Line { ..ahead, points: ahead.points.map(point => point / size) }
    end.earlier_laps().any(lap => {
      lap.from.max(low / size).min(high / size) == lap.from and end.finishes(lap, onward, reach)
    })
  })
}

// It was about to finish the lap from its first point, before up to three segments joined it there.
fn End.has_closed(self, field: Field, spacing: F64) -> Bool {
  [1, 2, 3].any(joined => {
    drift = End { ..self, points: @points[..max(@points.size - joined, 1)] }
    lap = drift.earlier_laps().last() else return false

    // Around a tiny ring, the speck's strides have to be tiny too.
    ahead = drift.beyond(field, min(spacing / 3.0, lap.length / 2.0))
    distance(lap.from, @tip()) < 1e-6 and drift.finishes(lap, ahead, 0.05 * spacing)
  })
}

// Returns the endings that it checked.
fn expect_true_endings(field: Field, spacing: F64) -> List<Ending> {
  skeleton = analyze(field, spacing, Options { max_steps, reach })
  lines = all_lines(skeleton)
  for at, line in lines {
    is_streamline = at >= skeleton.separatrices.size
    for end in ends_of(line) {
      tip = end.tip()
      if end.ending is :edge | :obstacle { expect end.is_blocked(field) }
      match end.ending {
        :stop(index) => {
          last_stretch = distance(end.points[end.points.size - 2], tip)
          expect tip == skeleton.stops[index].at
          expect last_stretch <= widest_cell * reach * if is_streamline { 0.01 } else { 1.0 }
        }
        :edge => expect [field.xs.first(), field.xs.last()].has(tip.x)
          or [field.ys.first(), field.ys.last()].has(tip.y)
        :obstacle =>
          expect cells_of(field).any(cell => not field.is_open(cell) and touches(field, cell, tip))
        :stalled => expect field.velocity_at(tip) is some(flow) and flow.length() < 1e-8
        :step_limit => expect line.points.size > max_steps
        :crowded => expect is_streamline and end.is_crowded(field, lines[..at], spacing)
        :closed => {
          expect is_streamline and line.upstream == line.downstream and tip == end.points[0]
          expect end.sign < 0.0 or end.has_closed(field, spacing)
        }
        :cycle if is_streamline => expect end.has_looped(field, 0.05 * spacing)
        :cycle => expect end.has_looped_in_cells(field)
      }
    }
  }

  lines.flat_map(line => [line.upstream, line.downstream])
}

test "the reason that each line gives for ending is true" (seed: u32) {
  _ = expect_true_endings(noise(seed, each(Noise.all), 0.15), 0.4)
}

test "the reasons are true in currents, where many lines go around" (seed: u32) {
  _ = expect_true_endings(current(seed), 1.0)
}

test "the reasons are true where lines run along the grid's own lines" (seed: u32) {
  _ = expect_true_endings(lanes(seed), 0.4)
}

test "a hairpin bend doesn't crowd its own line" {
  _ = expect_true_endings(noise(1817472292, :whole, 0.15), 0.4)
}

test "a ring that's barely a cell across is closed" {
  expect expect_true_endings(current(2208), 1.0).has(:closed)
}

test "a ring that's far smaller than a spacing is closed" {
  expect expect_true_endings(lanes(1376284834), 0.4).has(:closed)
}

test "a dividing curve settles into a loop in cells that are far from square" {
  expect expect_true_endings(noise(7216, :smooth, 0.15), 0.4).has(:cycle)
}

test "those checks are tried on every kind of ending" {
  seen = List.filled_by(8, at => u32(at)).flat_map(seed => {
    expect_true_endings(current(seed), 1.0) + expect_true_endings(noise(seed, :whole, 0.15), 0.4)
  })

  expect seen.any(ending => ending is :stop(_))
  for ending in [Ending.edge, :obstacle, :stalled, :crowded, :closed, :cycle, :step_limit] {
    expect seen.has(ending)
  }
}
