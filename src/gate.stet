// Notices when a line comes around again, by a gate that's set across it at an earlier point.

import ./field { Wrap }
import ./patch { Vec }

// A lap has closed if it misses its start by less than this share of its length. That's how much a
// swirl winds in when its spread is this share of its spin.
pub const closing_share = 0.002

// The heading is the way that the line was going at that point.
pub data Gate { at: Vec, heading: Vec }

// If a step passes through the gate in the direction of its heading, returns how far to the side.
// Lengths are measured in `unit`, which has a size for each axis.
pub fn Gate.gap(self, from: Vec, to: Vec, unit: Vec, wrap: Wrap) -> F64? {
  heading = @heading / unit

  // Both ends of the step are measured from the same side of any seam.
  excess = wrap.excess_in(from.mix(to, 0.5) - @at)
  before = (from - @at - excess) / unit
  after = (to - @at - excess) / unit
  behind = -before.dot(heading)
  ahead = after.dot(heading)
  if behind > 0.0 and ahead >= 0.0 {
    before.mix(after, behind / (behind + ahead)).length()
  } else {
    none
  }
}
