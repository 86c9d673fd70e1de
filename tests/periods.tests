// What Field.new makes of a grid that has a period.

import flowskeleton { Cell, Field, Options, Vec, analyze, evenly }
import math { pi, tau }
import random
import vectors { vec2 }
import ./flows { distance, eastward, sampled }
import ./globes { belt, four }

const two = [0.0, 1.0]

test "a period has to put the seam above the last coordinate" {
  field = Field.new(four, two, eastward(8), x_period: 3.5)
  expect field.xs == [0.0, 1.0, 2.0, 3.0, 3.5] and field.ys == two

  bad = each(3.0, 0.0, -4.0, F64.infinity(), F64.nan())
  expect Field.new(four, two, eastward(8), x_period: bad) fails :bad_period(:x)
  expect Field.new(two, four, eastward(8), y_period: bad) fails :bad_period(:y)
  expect Field.new(four, four, eastward(16), x_period: bad, y_period: bad) fails :bad_period(:x)
}

test "the first coordinate plus the period has to be finite and above the last, once it's rounded" {
  expect Field.new([1e308, 1.1e308], two, eastward(4), x_period: 1e308) fails :bad_period(:x)
  expect Field.new([1e16, 1e16 + 2.0], two, eastward(4), x_period: 2.5) fails :bad_period(:x)
  expect Field.new([-1e308, 0.0], two, eastward(4), x_period: 1.7e308) succeeds
}

test "a last column that rounds to just short of the seam is refused, and the rest has its saddle" {
  (xs, ys) = (List.filled_by(76, at => F64(at) * (tau / 75.0)), evenly(-3.0, 3.0, 31))
  expect xs[75] < tau
  expect sampled(xs, ys, p => vec2(p.y, p.x.sin() - 0.3 * p.y), x_period: tau) fails :bad_period(:x)

  field = sampled(xs[..75], ys, p => vec2(p.y, p.x.sin() - 0.3 * p.y), x_period: tau)
  skeleton = analyze(field, 0.3)
  expect skeleton.stops.map(stop => stop.kind) == [:saddle, :swirl(:clockwise, :inward)]
  expect skeleton.separatrices.size == 4 and skeleton.connections.size == 2
}

test "a repeated last sample is refused however it was rounded, and the rest is accepted" (
  seed: u32,
) {
  var rng = random.new(seed)
  (count, period) = (2 + rng.below(300), 10.0.pow(20.0 * rng.float() - 10.0))
  (first, is_single) = (-period * rng.float(), each(false, true))
  axis = List
    .filled_by(count + 1, at => first + F64(at) * (period / F64(count)))
    .map(at => if is_single { F64(F32(at)) } else { at })
  expect Field.new(axis, two, eastward(2 * count + 2), x_period: period) fails :bad_period(:x)
  expect Field.new(two, axis, eastward(2 * count + 2), y_period: period) fails :bad_period(:y)
  expect Field.new(axis[..count], two, eastward(2 * count), x_period: period) succeeds
}

test "the gap to the seam has to be a thousandth of the one before it" {
  expect Field.new(four, two, eastward(8), x_period: 3.0005) fails :bad_period(:x)
  expect Field.new(two, four, eastward(8), y_period: 3.0005) fails :bad_period(:y)
  expect Field.new(four, four, eastward(16), x_period: 3.002, y_period: 3.002) succeeds

  // It's the last gap that counts, and exactly a thousandth is enough.
  expect Field.new([-1e6, 0.0, 1_000.0], two, eastward(6), x_period: 1_001_001.0) succeeds
  expect Field.new([0.0, 1.0, 1_002.0], two, eastward(6), x_period: 1_003.0) fails :bad_period(:x)
}

test "the refusal of a period names the axis, and says to leave out a repeated sample" {
  _ = Field.new(two, four, eastward(8), y_period: 3.0) catch reason {
    expect "{reason}"
      == "the first y plus the period has to be finite and above the last y "
        + "by at least a thousandth of the gap before that, "
        + "so leave out a last sample that repeats the first"
    return
  }

  expect false
}

test "a bad period comes after reasons about coordinates, and before the others" {
  expect Field.new([0.0], two, eastward(2), x_period: -1.0) fails :too_few_samples(:x)
  expect Field.new(four, [1.0, 0.0], eastward(8), x_period: 3.0) fails :bad_coordinate(:y, 1)
  expect Field.new(four, two, [], :cells([]), y_period: each(1.0, 1.0005)) fails :bad_period(:y)
}

test "a mask of cells has items for the new column and row" {
  six = List.filled(6, false)
  three = [-30.0, 0.0, 30.0]
  expect Field.new(four, three, eastward(12), :cells(six), x_period: 4.0) fails :wrong_mask_size(8)
  expect Field.new(four, three, eastward(12), :cells(six), y_period: 90.0) fails :wrong_mask_size(9)
  expect Field.new(four, three, eastward(12), :samples(six), 4.0, 90.0) fails :wrong_mask_size(12)
}

test "a blocked sample masks its cells on both sides of a seam" {
  blocked = each(0..12)
  mask = List.filled_by(12, at => at == blocked)
  field = Field.new(four, [0.0, 1.0, 2.0], eastward(12), :samples(mask), 4.0, 3.0)
  for row in 0..3 {
    for column in 0..4 {
      is_corner =
        [column, (column + 1) % 4].has(blocked % 4) and [row, (row + 1) % 3].has(blocked / 4)
      expect field.is_open(Cell { column, row }) == not is_corner
    }
  }
}

test "an arrow that only the new column needs has to be finite" {
  var arrows = eastward(8)
  arrows[4].x = F64.nan()
  expect Field.new(four, two, arrows, :cells([true, false, false, true]), 4.0) succeeds
  expect Field.new(
    four,
    two,
    arrows,
    :cells([true, false, false, false]),
    4.0,
  ) fails :arrow_not_finite(4)
}

test "samples are neighbors across a seam, for fill values" {
  row = [vec2(1e20, 0.0), vec2(0.0, 0.0), vec2(0.0, 0.0), vec2(1.0, 0.0)]
  expect Field.new(four, two, row[..] + row) succeeds
  expect Field.new(four, two, row[..] + row, x_period: 4.0) fails :fill_value(0)
  expect Field.new(
    two,
    four,
    row.flat_map(arrow => [arrow, arrow]),
    y_period: 4.0,
  ) fails :fill_value(0)
}

test "samples are neighbors across a seam, for rounding error" {
  period: F64? = each(none, 4.0)
  field =
    sampled(four, two, p => vec2(if p.x < 3.0 { pi.sin() } else { 1.0 }, 1.0), x_period: period)
  expect field.velocity_at(vec2(0.0, 0.0)) == vec2(if period is none { pi.sin() } else { 0.0 }, 1.0)
}

test "the limit on area counts the whole period" {
  field = Field.new(four, two, eastward(8), x_period: 4.0)
  expect analyze(field, 0.5, Options { max_area: 15 }) fails :spacing_too_fine
  expect analyze(field, 0.5, Options { max_area: 16 }) succeeds
}

test "the flow repeats" {
  expect belt().velocity_at(vec2(each(315.0, -45.0, 675.0, 3.6e15 + 315.0), 0.0)) == vec2(-1.0, 0.0)
  expect belt().velocity_at(vec2(each(0.0, 360.0, -360.0), 30.0)) == vec2(-3.0, -1.0)
}

test "the flow can be asked for at any finite x, but not beyond an edge" (x: F64) {
  expect (belt().velocity_at(vec2(x, 0.0)) is not none) == x.is_finite()
  expect belt().velocity_at(vec2(x, 30.1)) is none
}

test "the flow repeats on both axes, wherever the grid starts" {
  first = each(0.1, -7.3, 1e6)
  axis = four.map(at => first + at)
  field = sampled(axis, axis, p => p - vec2(first, first), x_period: 4.0, y_period: 5.0)
  laps = vec2(each(-3.0, 0.0, 1.0), each(-1.0, 0.0, 1e3))
  flow = field.velocity_at(vec2(first + 3.5, first + 4.5) + laps * vec2(4.0, 5.0))
  expect flow is some(arrow) and distance(arrow, vec2(1.5, 0.75)) < 1e-9
}

test "the flow is found where its distance from the grid would overflow" {
  field = Field.new([-1e308, 0.0], two, eastward(4), x_period: 1.7e308)
  expect field.velocity_at(vec2(F64.max_value(), 0.0)) == vec2(1.0, 0.0)
}

test "a point on a seam has a flow if the cell on either side is open" {
  (first, last) = (each(false, true), each(false, true))
  field = Field.new(four, two, eastward(8), :cells([first, false, false, last]), 4.0)
  expect (field.velocity_at(vec2(each(0.0, 4.0, 8.0), 0.5)) is none) == (first and last)
}
