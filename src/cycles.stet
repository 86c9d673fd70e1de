// Looks for a line that has settled into a loop.

import ./field { Wrap }
import ./gate { Gate, closing_share }
import ./patch { Vec }
import ./trails { Move, Verdict }

// On a grid that wraps, a gate stands this share of a step behind the speck. A loop soon repeats
// its steps exactly, so rounding would otherwise pick the step that gets to the gate, and moving
// the seam changes the rounding.
const setback = 1e-4

// The gate moves up to the speck each time that the count of steps doubles, so sooner or later it
// stands on the loop for a whole lap.
pub type CycleWatch { gate: Gate, unit: Vec, wrap: Wrap, lap: F64 = 0.0 }

pub fn CycleWatch.new(at: Vec, heading: Vec, cell_size: Vec, wrap: Wrap) -> CycleWatch {
  CycleWatch { gate: Gate { at, heading }, unit: cell_size, wrap }
}

pub fn CycleWatch.judge(edit self, move: Move, reach: F64) -> Verdict {
  Move { count, from, to, cell_size } = move
  if @gate.gap(from, to, @unit, @wrap) is some(gap) {
    if gap <= min(reach, closing_share * @lap) { return :cycle }
  }

  @lap += ((to - from) / @unit).length()
  if count >= 16 and (count & (count - 1)) == 0 {
    at = if @wrap.has_seams() { to.mix(from, setback) } else { to }
    @gate = Gate { at, heading: to - from }
    @unit = cell_size
    @lap = 0.0
  }

  :go_on
}
