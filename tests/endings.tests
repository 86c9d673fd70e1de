// Checks the reason that each line gives for ending. Where that's about what would have come next,
// a Runge-Kutta speck drifts on from the end of the line to see.

import flowskeleton { Ending, Field, Line, Options, Vec, analyze }
import math { pi }
import random
import vectors { vec2 }
import ./flows { Noise, Wraps, current, distance, lanes, noise, square }
import ./globes { wrapped_current }
import ./measures {
  all_lines, cells_at, cells_of, copy_near, distance_around, distance_to_line, distance_to_segment,
  drifted, periods_of, unrolled,
}

const max_steps = 2_000
const reach = 0.1

// No cell of these fields is wider or higher than this.
const widest_cell = 1.3

// One end of a line. The points run toward that end, and the sign is -1 if that's upstream. They
// have no jumps, but lie beyond any seam that the line is yet to cross.
data End { ending: Ending, points: List<Vec>, sign: F64, periods: Vec }

fn ends_of(field: Field, line: Line) -> List<End> {
  (to_last, to_first) = (unrolled(field, line.points.reversed()), unrolled(field, line.points))
  periods = periods_of(field)
  [
    End { ending: line.downstream, points: to_last.reversed(), sign: 1.0, periods },
    End { ending: line.upstream, points: to_first.reversed(), sign: -1.0, periods },
  ]
}

fn End.tip(self) -> Vec { @points[@points.size - 1] }

// Returns the path that a speck takes on from the end, for this far or until it's out of the water.
fn End.beyond(self, field: Field, length: F64) -> Line {
  var points: List<Vec> = [@tip(), @tip()]
  var stride = length / 100.0, left = length
  while left > 0.0 and stride > 1e-9 * length {
    if drifted(field, points[points.size - 1], @sign * stride) is some(next) {
      points.push(next)
      left -= stride
    } else {
      stride /= 2.0
      left = min(left, 4.0 * stride)
    }
  }

  Line { points, upstream: @ending, downstream: @ending }
}

// The flow at the end leads into no open cell, unless that's between two masked ones that meet
// there.
fn End.is_blocked(self, field: Field) -> Bool {
  flow = (field.velocity_at(@tip()) else panic("the end is in an open cell")) * @sign
  open = cells_at(field, @tip()).filter(((cell, _)) => field.is_open(cell))
  if open is [(a, _), (b, _)] and a.column != b.column and a.row != b.row { return true }
  open.all(((cell, tip)) => {
    (flow.x < 0.0 and tip.x == field.xs[cell.column])
      or (flow.x > 0.0 and tip.x == field.xs[cell.column + 1])
      or (flow.y < 0.0 and tip.y == field.ys[cell.row])
      or (flow.y > 0.0 and tip.y == field.ys[cell.row + 1])
  })
}

// The rule in README.md, in one of the cells that the end touches. A slope is the change in the
// flow from one side of that cell to the other.
fn End.is_where_currents_meet(self, field: Field) -> Bool {
  cells_at(field, @tip()).any(((cell, tip)) => {
    if not field.is_open(cell) { return false }
    low = vec2(field.xs[cell.column], field.ys[cell.row])
    high = vec2(field.xs[cell.column + 1], field.ys[cell.row + 1])
    [flow, west, east, south, north] = [
      tip,
      vec2(low.x, tip.y),
      vec2(high.x, tip.y),
      vec2(tip.x, low.y),
      vec2(tip.x, high.y),
    ].map(point => field.velocity_at(point) else panic("the cell is open"))
      else panic("there are five")
    size = high - low
    (per_x, per_y) = ((east - west) / size.x, (north - south) / size.y)
    closing_time = -@sign / (per_x.x + per_y.y)
    closing_time > 0.0
      and flow.length() * closing_time < 0.001 * min(size.x, size.y)
      and (per_x * flow.x + per_y * flow.y).length() * closing_time < 0.001 * flow.length()
  })
}

// A segment of a line, with the length of the line from there to its end.
data Stretch { from: Vec, to: Vec, length: F64 }

// Returns the segments from which the line makes three quarters of a turn, less a step's bend,
// or goes three quarters of the way around the grid. Each is moved by whole periods to be near the
// end.
fn End.earlier_laps(self) -> List<Stretch> {
  var laps = List<Stretch>(), length = 0.0, turned = 0.0, later: Vec? = none
  for at in reverse 1..@points.size {
    (from, to) = (@points[at - 1], @points[at])
    if distance(from, to) < 1e-9 { continue }
    heading = to - from
    if later is some(next) { turned += heading.cross(next).atan2(heading.dot(next)) }
    later = heading
    length += distance(from, to)
    trip = (@tip() - from).abs()
    is_around = 0.0 < 0.75 * @periods.x <= trip.x or 0.0 < 0.75 * @periods.y <= trip.y
    if turned.abs() > 1.5 * pi - 0.2 or is_around {
      shift = copy_near(@periods, from, @tip()) - from
      laps.push(Stretch { from: from + shift, to: to + shift, length })
    }
  }

  laps
}

// Its next step would have come within half a spacing of a line that was there first, or of its own
// last lap. A step is about a fifth of a spacing along each axis, and so under a third in all.
fn End.is_crowded(self, field: Field, earlier: [Line], spacing: F64) -> Bool {
  ahead = @beyond(field, spacing / 3.0).points
  near = earlier.filter(other => distance_around(field, @tip(), other) < spacing)
  laps = @earlier_laps()
  ahead.any(point => {
    near.any(other => distance_around(field, point, other) < 0.505 * spacing)
      or laps.any(lap => distance_to_segment(point, lap.from, lap.to) < 0.505 * spacing)
  })
}

// Says whether a speck at the end is about to finish the lap from a point, and miss that point by
// at most `widest` and 0.2% of the lap. The package measures the miss on a step's straight chord,
// which the real path bows away from by up to an 80th of its length.
fn End.finishes(self, lap: Stretch, ahead: Line, widest: F64) -> Bool {
  recent = @points.last_items(10)
  step = List.filled_by(recent.size - 1, at => distance(recent[at], recent[at + 1])).max() else 0.0
  distance_to_line(lap.from, ahead) <= min(widest, 0.002 * (lap.length + step)) + step / 80.0
}

// Its next step, which stays in one cell, would have finished a lap.
fn End.has_looped(self, field: Field, widest: F64) -> Bool {
  ahead = @beyond(field, 2.0)
  @earlier_laps().any(lap => distance(lap.from, @tip()) < 2.0 and @finishes(lap, ahead, widest))
}

// The same for a dividing curve, whose lap is measured in units of the cell where it starts.
fn End.has_looped_in_cells(self, field: Field) -> Bool {
  // Around a tiny loop, the speck's strides have to be tiny too.
  latest = @earlier_laps().first() else return false
  ahead = @beyond(field, min(2.0, latest.length))
  cells_of(field).any(cell => {
    low = vec2(field.xs[cell.column], field.ys[cell.row])
    high = vec2(field.xs[cell.column + 1], field.ys[cell.row + 1])
    tip = copy_near(@periods, @tip(), low.mix(high, 0.5))
    if distance(tip.max(low).min(high), tip) >= 2.0 { return false }

    size = high - low
    end = End { ..self, points: @points.map(point => point / size), periods: @periods / size }
    onward = Line { ..ahead, points: ahead.points.map(point => point / size) }
    end.earlier_laps().any(lap => {
      from = copy_near(end.periods, lap.from, low.mix(high, 0.5) / size)
      from.max(low / size).min(high / size) == from and end.finishes(lap, onward, reach)
    })
  })
}

// It was about to finish the lap from its first point, before up to three segments joined it there.
fn End.has_closed(self, field: Field, spacing: F64) -> Bool {
  [1, 2, 3].any(joined => {
    drift = End { ..self, points: @points[..max(@points.size - joined, 1)] }
    lap = drift.earlier_laps().last() else return false

    // Around a tiny ring, the speck's strides have to be tiny too.
    ahead = drift.beyond(field, min(spacing / 3.0, lap.length / 2.0))
    distance(copy_near(@periods, lap.from, @tip()), @tip()) < 1e-6
      and drift.finishes(lap, ahead, 0.05 * spacing)
  })
}

// Returns the endings that it checked.
fn expect_true_endings(field: Field, spacing: F64) -> List<Ending> {
  skeleton = analyze(field, spacing, Options { max_steps, reach })
  lines = all_lines(skeleton)
  for at, line in lines {
    is_streamline = at >= skeleton.separatrices.size
    for end in ends_of(field, line) {
      tip = end.tip()
      if end.ending is :edge | :obstacle { expect end.is_blocked(field) }
      match end.ending {
        :stop(index) => {
          last_stretch = distance(end.points[end.points.size - 2], tip)
          expect tip == skeleton.stops[index].at
          expect last_stretch <= widest_cell * reach * if is_streamline { 0.01 } else { 1.0 }
        }
        :edge => expect (field.x_period is none and [field.xs.first(), field.xs.last()].has(tip.x))
          or (field.y_period is none and [field.ys.first(), field.ys.last()].has(tip.y))
        :obstacle => expect cells_at(field, tip).any(((cell, _)) => not field.is_open(cell))
        :stalled => expect (field.velocity_at(tip) is some(flow) and flow.length() < 1e-8)
          or end.is_where_currents_meet(field)
        :step_limit => expect line.points.size > max_steps
        :crowded => expect is_streamline and end.is_crowded(field, lines[..at], spacing)
        :closed => {
          expect is_streamline and line.upstream == line.downstream and tip == line.points[0]
          expect end.sign < 0.0 or end.has_closed(field, spacing)
        }
        :cycle if is_streamline => expect end.has_looped(field, 0.05 * spacing)
        :cycle => expect end.has_looped_in_cells(field)
      }
    }
  }

  lines.flat_map(line => [line.upstream, line.downstream])
}

test "the reason that each line gives for ending is true" (seed: u32) {
  _ = expect_true_endings(noise(seed, each(Noise.all), 0.15), 0.4)
}

test "each ending is true in currents, where many lines go around" (seed: u32) {
  _ = expect_true_endings(current(seed), 1.0)
}

test "each ending is true where lines run along the grid's own lines" (seed: u32) {
  _ = expect_true_endings(lanes(seed), 0.4)
}

test "each ending is true on a grid that wraps" (seed: u32, kind: Noise, wraps: Wraps) {
  _ = expect_true_endings(noise(seed, kind, 0.15, wraps), 0.4)
}

test "each ending is true in currents that go around the grid" (seed: u32, wraps: Wraps) {
  _ = expect_true_endings(wrapped_current(seed, wraps), 1.0)
}

test "each ending is true where currents meet, with any faint flow between them" (seed: u32) {
  var rng = random.new(seed)
  (across, faint) = (vec2(rng.normal(), rng.normal()), 10.0.powi(-2 - rng.below(6)))
  field =
    square(2.0, 5, p => across * across.dot(p).sin() + vec2(rng.normal(), rng.normal()) * faint)
  _ = expect_true_endings(field, 0.4)
}

test "a hairpin bend doesn't crowd its own line" {
  _ = expect_true_endings(noise(1817472292, :whole, 0.15), 0.4)
}

test "a ring that's barely a cell across is closed" {
  expect expect_true_endings(current(2208), 1.0).has(:closed)
}

test "a ring that's far smaller than a spacing is closed" {
  expect expect_true_endings(lanes(1376284834), 0.4).has(:closed)
}

test "a dividing curve settles into a loop in cells that are far from square" {
  expect expect_true_endings(noise(7216, :smooth, 0.15), 0.4).has(:cycle)
}

test "a dividing curve settles into a loop that's a small part of a cell" {
  expect expect_true_endings(lanes(3584514107), 0.4).has(:cycle)
}

test "the check of endings is tried on every kind of ending" {
  seen = List.filled_by(8, at => u32(at)).flat_map(seed => {
    expect_true_endings(current(seed), 1.0) + expect_true_endings(noise(seed, :whole, 0.15), 0.4)
  })

  expect seen.any(ending => ending is :stop(_))
  for ending in [Ending.edge, :obstacle, :stalled, :crowded, :closed, :cycle, :step_limit] {
    expect seen.has(ending)
  }
}
