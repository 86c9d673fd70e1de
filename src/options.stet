// The settings of an analysis, and what can be wrong with them.

import ./marks { can_be_tiled }
import ./patch { Vec }

pub data Options {
  // A stop is undetermined if a change to its slopes of this share of the steepest one could make
  // it borderline. It has to be above 0 and below 1.
  tolerance: F64 = 0.01,

  // A separatrix can end at a stop when it comes this close, measured in cells. It has to be
  // above 0 and at most 0.5.
  reach: F64 = 0.1,

  // A line is given up after this many steps in one direction. It has to be at least 1.
  max_steps: Int = 100_000,

  // The largest area that the grid may have, in square spacings. It keeps a mistaken spacing from
  // filling the memory, as each square takes about half a kilobyte.
  max_area: Size = 2_000_000,
}

pub type SettingError = bad_spacing | spacing_too_fine | bad_tolerance | bad_reach | bad_max_steps

SettingError is Shown {
  fn text(self) -> Text {
    match self {
      :bad_spacing => "the spacing has to be finite and above 0"
      :spacing_too_fine => "the grid covers more than max_area square spacings"
      :bad_tolerance => "tolerance has to be above 0 and below 1"
      :bad_reach => "reach has to be above 0 and at most 0.5"
      :bad_max_steps => "max_steps has to be at least 1"
    }
  }
}

// The extent is the grid's width and height.
pub spec fn SettingError.is_true_of(self, options: Options, spacing: F64, extent: Vec) -> Bool {
  match self {
    :bad_spacing => not (0.0 < spacing < F64.infinity())
    :spacing_too_fine =>
      max(extent.x / spacing, 1.0) * max(extent.y / spacing, 1.0) > F64(options.max_area)
    :bad_tolerance => not (0.0 < options.tolerance < 1.0)
    :bad_reach => not (0.0 < options.reach <= 0.5)
    :bad_max_steps => options.max_steps < 1
  }
}

pub fn Options.check(self, spacing: F64, extent: Vec) fails SettingError {
  claim if fails SettingError(reason) { reason.is_true_of(self, spacing, extent) }
  claim if succeeds {
    every reason: SettingError { not reason.is_true_of(self, spacing, extent) }
  }

  claim if succeeds and extent.is_finite() and extent.x > 0.0 and extent.y > 0.0 {
    can_be_tiled(extent / spacing)
  }

  if not spacing.is_finite() or spacing <= 0.0 { fail :bad_spacing }
  squares = (extent / spacing).map(side => max(side, 1.0))
  prove if squares.x >= 1.0 and squares.y >= 1.0 {
    squares.x * 1.0 <= squares.x * squares.y and 1.0 * squares.y <= squares.x * squares.y
  }

  if squares.x * squares.y > F64(@max_area) { fail :spacing_too_fine }
  if not (0.0 < @tolerance < 1.0) { fail :bad_tolerance }
  if not (0.0 < @reach <= 0.5) { fail :bad_reach }
  if @max_steps < 1 { fail :bad_max_steps }
}
