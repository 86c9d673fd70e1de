// The reasons for refusing a grid, and when each is true. The rules are only for claims, and share
// no arithmetic with the checks in samples.stet that they judge.

import ./field { Cell }
import ./patch { Vec }
import ./samples { Mask }
import ./shape { Shape }

pub type Axis = x | y

pub type FieldError =
  | too_few_samples(Axis)
  | bad_coordinate(Axis, Int)
  | bad_period(Axis)
  | wrong_arrow_count(Int)
  | wrong_mask_size(Int)
  | arrow_not_finite(Int)
  | fill_value(Int)

FieldError is Shown {
  fn text(self) -> Text {
    match self {
      :too_few_samples(axis) => "the grid needs at least two {axis.name} coordinates"
      :bad_coordinate(axis, at) =>
        "{axis.name} coordinate {at} isn't a finite distance above those before it"
      :bad_period(axis) =>
        "the first {axis.name} plus the period has to be finite and above the last {axis.name} "
          + "by at least a thousandth of the gap before that, "
          + "so leave out a last sample that repeats the first"
      :wrong_arrow_count(needed) => "the grid needs {needed} arrows, one for each sample"
      :wrong_mask_size(needed) => "the mask needs {needed} items"
      :arrow_not_finite(at) => "arrow {at} isn't finite, and is a corner of an unmasked cell"
      :fill_value(at) => "arrow {at} looks like a fill value, and should be masked"
    }
  }
}

internal spec fn is_bad_coordinate(axis: [F64], at: Int) -> Bool {
  0 <= at < axis.size
    and ((at > 0 and not (axis[at - 1] < axis[at])) or not (axis[at] - axis[0]).is_finite())
}

internal spec fn is_good_axis(axis: [F64]) -> Bool {
  axis.size >= 2 and every at in 0..axis.size { not is_bad_coordinate(axis, at) }
}

// A seam has to be what any other coordinate is: a finite distance above those before it. And the
// gap to it can't be under a thousandth of the gap between the last two coordinates.
internal spec fn is_bad_period(axis: [F64], period: F64?) -> Bool {
  length = period else return false
  last = axis.last() else return false
  seam = axis[0] + length
  not (last < seam and (seam - axis[0]).is_finite())
    or (axis.size >= 2 and 1_000.0 * (seam - last) < last - axis[axis.size - 2])
}

internal spec fn fits(mask: Mask, shape: Shape, size: Int) -> Bool {
  match mask {
    :clear => true
    :cells(_) => size == shape.columns() * shape.rows()
    :samples(_) => size == shape.width * shape.height
  }
}

internal spec fn has_right_size(mask: Mask, shape: Shape) -> Bool {
  match mask {
    :clear => true
    :cells(blocked) | :samples(blocked) => fits(mask, shape, blocked.size)
  }
}

// What a mask says about a cell.
internal spec fn is_blocked(mask: Mask, shape: Shape, cell: Cell) -> Bool {
  Cell { column, row } = cell
  match mask {
    :clear => false
    :cells(blocked) => blocked.get(row * shape.columns() + column) == true
    :samples(blocked) => blocked.get(shape.sample_at(column, row)) == true
      or blocked.get(shape.sample_at(column + 1, row)) == true
      or blocked.get(shape.sample_at(column, row + 1)) == true
      or blocked.get(shape.sample_at(column + 1, row + 1)) == true
  }
}

// The arrow at this position is a corner of a cell that the mask leaves open.
internal spec fn is_needed(mask: Mask, shape: Shape, at: Int) -> Bool {
  any row in 0..shape.rows() {
    any column in 0..shape.columns() {
      not is_blocked(mask, shape, Cell { column, row }) and shape.is_corner(column, row, at)
    }
  }
}

// A huge arrow has one beside it that moves, but would pass for its rounding error. Open cells need
// them both.
spec fn is_fill_value(arrows: [Vec], mask: Mask, shape: Shape, at: Int) -> Bool {
  0 <= at < arrows.size and is_needed(mask, shape, at) and any near, other in arrows {
    shape.is_beside(at, near) and is_needed(mask, shape, near) and dwarfs(arrows[at], other)
  }
}

internal spec fn dwarfs(large: Vec, small: Vec) -> Bool {
  size_of(large) >= 1e9 and 0.0 < size_of(small) <= 1e-10 * size_of(large)
}

internal spec fn size_of(arrow: Vec) -> F64 { max(arrow.x.abs(), arrow.y.abs()) }

// What the caller of Field.new gives.
internal spec data Given {
  xs: [F64],
  ys: [F64],
  arrows: [Vec],
  mask: Mask,
  x_period: F64?,
  y_period: F64?,
}

internal spec fn FieldError.is_true_of(self, given: Given, shape: Shape) -> Bool {
  Given { xs, ys, arrows, mask, x_period, y_period } = given
  match self {
    :too_few_samples(axis) => (if axis is :x { xs.size } else { ys.size }) < 2
    :bad_coordinate(axis, at) => is_bad_coordinate(if axis is :x { xs } else { ys }, at)
    :bad_period(:x) => is_bad_period(xs, x_period)
    :bad_period(:y) => is_bad_period(ys, y_period)
    :wrong_arrow_count(needed) =>
      arrows.size != xs.size * ys.size and needed == min(xs.size * ys.size, Int.max_value())
    :wrong_mask_size(needed) => not has_right_size(mask, shape) and fits(mask, shape, needed)
    :arrow_not_finite(at) =>
      0 <= at < arrows.size and not arrows[at].is_finite() and is_needed(mask, shape, at)
    :fill_value(at) => is_fill_value(arrows, mask, shape, at)
  }
}

// Of two reasons that are both true, the one with the lower rank is given.
internal spec fn FieldError.rank(self) -> Int {
  match self {
    :too_few_samples(_) | :bad_coordinate(_, _) => 0
    :bad_period(_) => 1
    :wrong_arrow_count(_) | :wrong_mask_size(_) | :arrow_not_finite(_) => 2
    :fill_value(at) => 3 + at
  }
}
