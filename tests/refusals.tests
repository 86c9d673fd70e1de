// The words in which a bad grid or a bad setting is refused.

import flowskeleton { Field, Mask, Options, Vec, analyze }
import vectors { vec2 }
import ./flows { eastward }

const three = [0.0, 1.0, 2.0]

fn refusal_of_settings(spacing: F64, options: Options) -> Text? {
  field = Field.new(three, three, eastward(9))
  _ = analyze(field, spacing, options) catch reason { return "{reason}" }
  none
}

test "bad settings are refused one at a time, each in its own words" {
  var options = Options { tolerance: 0.0, reach: 0.0, max_steps: 0 }
  expect refusal_of_settings(0.0, options) == "the spacing has to be finite and above 0"
  expect refusal_of_settings(1e-9, options) == "the grid covers more than max_area square spacings"
  expect refusal_of_settings(1.0, options) == "tolerance has to be above 0 and below 1"

  options.tolerance = Options {}.tolerance
  expect refusal_of_settings(1.0, options) == "reach has to be above 0 and at most 0.5"

  options.reach = Options {}.reach
  expect refusal_of_settings(1.0, options) == "max_steps has to be at least 1"
}

fn refusal_of_grid(xs: [F64], ys: [F64], arrows: [Vec], mask: Mask = :clear) -> Text? {
  _ = Field.new(xs, ys, arrows, mask) catch reason { return "{reason}" }
  none
}

test "each fault in a grid is refused in its own words" {
  expect refusal_of_grid([0.0], three, eastward(3)) == "the grid needs at least two x coordinates"
  expect refusal_of_grid(three, [0.0, 2.0, 1.0], eastward(9))
    == "y coordinate 2 isn't a finite distance above those before it"
  expect refusal_of_grid(three, three, eastward(8))
    == "the grid needs 9 arrows, one for each sample"
  expect refusal_of_grid(three, three, eastward(9), :cells([false])) == "the mask needs 4 items"

  var arrows = eastward(9)
  arrows[4] = vec2(F64.nan(), 0.0)
  expect refusal_of_grid(three, three, arrows)
    == "arrow 4 isn't finite, and is a corner of an unmasked cell"
}
