// Converts between the field's coordinates and those of the marks, which are in spacings.

import ./field { Cell, Field }
import ./marks { can_be_tiled, is_in_range }
import ./patch { Vec }
import ./rules { is_in_open_cell, touches }

pub type Scale { origin: Vec, pub readonly spacing: F64 }

// The grid isn't too many spacings across for Ints to count them.
pub spec fn Scale.suits(self, field: Field) -> Bool {
  identical(@origin, field.origin()) and @spacing > 0.0 and can_be_tiled(field.extent() / @spacing)
}

pub fn Scale.new(field: Field, spacing: F64) -> Scale {
  proved require spacing > 0.0 and can_be_tiled(field.extent() / spacing)
  claim result.suits(field)

  // Any spacing from this size up leaves room for just one line.
  extent = field.extent()
  widest = 2.0 * extent.max_abs_component()
  proof fits_in_one(extent.x, extent.max_abs_component())
  proof fits_in_one(extent.y, extent.max_abs_component())
  Scale { origin: field.origin(), spacing: min(spacing, widest) }
}

pub fn Scale.to_marks(self, point: Vec) -> Vec { (point - @origin) / @spacing }
pub fn Scale.to_field(self, at: Vec) -> Vec { @origin + at * @spacing }

pub proof fn points_are_in_range(scale: Scale, field: Field) {
  require scale.suits(field)
  claim every point: Vec {
    if is_in_open_cell(field, point) { is_in_range(scale.to_marks(point)) }
  }

  prove every cell: Cell {
    every point: Vec {
      if touches(field, cell, point) { is_in_range(scale.to_marks(point)) }
    }
  } by {
    if touches(field, cell, point) {
      part_is_shorter(field.xs[0], field.xs[0], point.x, field.xs[field.xs.size - 1], scale.spacing)
      part_is_shorter(field.ys[0], field.ys[0], point.y, field.ys[field.ys.size - 1], scale.spacing)
    }
  }
}

pub proof fn cell_is_in_range(scale: Scale, field: Field, cell: Cell) {
  require scale.suits(field), field.has_cell(cell)
  claim is_in_range(field.cell_size(cell) / scale.spacing)

  (xs, ys) = (field.xs, field.ys)
  part_is_shorter(xs[0], xs[cell.column], xs[cell.column + 1], xs[xs.size - 1], scale.spacing)
  part_is_shorter(ys[0], ys[cell.row], ys[cell.row + 1], ys[ys.size - 1], scale.spacing)
}

// Rounding never makes a part of an axis longer than the whole.
proof fn part_is_shorter(first: F64, from: F64, to: F64, last: F64, spacing: F64) {
  require first <= from <= to <= last, (last - first).is_finite(), spacing > 0.0
  claim 0.0 <= (to - from) / spacing <= (last - first) / spacing

  prove 0.0 <= to - from
  prove to - from <= to - first
  prove to - first <= last - first
}

proof fn fits_in_one(side: F64, longest: F64) {
  require 0.0 < side <= longest, longest.is_finite()
  claim 0.0 <= side / (2.0 * longest) <= 1.0

  prove side <= 2.0 * longest
}
