// The settings of an analysis, and what can be wrong with them.

pub data Options {
  // A stop is undetermined if a change to its slopes of this share of the steepest one could make
  // it borderline. It has to be above 0 and below 1.
  tolerance: F64 = 0.01,
}

pub type SettingError = bad_tolerance

SettingError is Shown {
  fn text(self) -> Text {
    match self {
      :bad_tolerance => "tolerance has to be above 0 and below 1"
    }
  }
}

pub fn Options.check(self) fails SettingError {
  if not (0.0 < @tolerance < 1.0) { fail :bad_tolerance }
}
