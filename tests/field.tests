import flowskeleton { Cell, Field, Vec, evenly }
import math { pi }
import vectors { vec2 }
import ./flows { eastward }

const three = [0.0, 1.0, 3.0]

expect evenly(-1.0, 1.0, 5) == [-1.0, -0.5, 0.0, 0.5, 1.0]
expect evenly(2.0, 9.0, 1) == [2.0]

test "the flow between samples is a blend of the four around it" {
  arrows = [vec2(0.0, 8.0), vec2(4.0, 0.0), vec2(8.0, 0.0), vec2(20.0, 0.0)]
  field = Field.new([0.0, 2.0], [10.0, 14.0], arrows)
  expect field.velocity_at(vec2(2.0, 10.0)) == vec2(4.0, 0.0)
  expect field.velocity_at(vec2(1.0, 11.0)) == vec2(5.0, 3.0)
  expect field.velocity_at(vec2(2.1, 11.0)) is none
  expect field.velocity_at(vec2(F64.nan(), 11.0)) is none
}

test "a bad grid is refused with its reason" {
  huge = F64.max_value()
  expect Field.new([0.0], three, eastward(3)) fails :too_few_samples(:x)
  expect Field.new(three, [], []) fails :too_few_samples(:y)
  expect Field.new([0.0, 1.0, 1.0], three, eastward(9)) fails :bad_coordinate(:x, 2)
  expect Field.new(three, [2.0, 1.0, 0.0], eastward(9)) fails :bad_coordinate(:y, 1)
  expect Field.new([F64.nan(), 1.0, 2.0], three, eastward(9)) fails :bad_coordinate(:x, 0)
  expect Field.new([-huge, 0.0, huge], three, eastward(9)) fails :bad_coordinate(:x, 2)
  expect Field.new(three, three, eastward(8)) fails :wrong_arrow_count(9)
  expect Field.new(three, three, eastward(9), :cells([])) fails :wrong_mask_size(4)
  expect Field.new(three, three, eastward(9), :samples([true])) fails :wrong_mask_size(9)
}

test "an arrow may be missing only where every cell around it is masked" {
  var arrows = eastward(9)
  arrows[2].y = each(F64.nan(), F64.infinity())
  expect Field.new(three, three, arrows) fails :arrow_not_finite(2)

  field = Field.new(three, three, arrows, :cells([false, true, false, false]))
  expect field.velocity_at(vec2(2.0, 0.5)) is none
  expect field.velocity_at(vec2(1.0, 0.5)) == vec2(1.0, 0.0)
}

test "a fill value under the mask doesn't affect the arrows beside it" {
  var arrows = eastward(9)
  arrows[2] = vec2(1e20, 1e20)
  field = Field.new(three, three, arrows, :cells([false, true, false, false]))
  expect field.velocity_at(vec2(1.0, 1.0)) == vec2(1.0, 0.0)
}

test "a masked sample masks just the cells that it's a corner of" {
  blocked = each(0..12)
  mask = List.filled_by(12, at => at == blocked)
  field = Field.new(evenly(0.0, 3.0, 4), three, eastward(12), :samples(mask))
  for row in 0..2 {
    for column in 0..3 {
      is_corner = blocked % 4 - column is 0 | 1 and blocked / 4 - row is 0 | 1
      expect field.is_open(Cell { column, row }) == not is_corner
    }
  }
}

test "rounding error in a sample is read as zero, and a slow flow isn't" {
  arrows = [vec2(pi.sin(), 1e-30), vec2(1.0, 1e-30), vec2(1.0, 1e-30), vec2(1.0, 1e-30)]
  expect Field.new([0.0, 1.0], [0.0, 1.0], arrows).velocity_at(vec2(0.0, 0.0)) == vec2(0.0, 1e-30)
}
