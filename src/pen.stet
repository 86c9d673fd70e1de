// Leaves evenly spaced marks along a streamline as it's followed, and remembers how far the line
// had got at each, so that it can tell when it has made a lap. Lengths here are in spacings.

import vectors { vec2 }
import ./field { Wrap }
import ./gate { Gate }
import ./marks { Marks }
import ./patch { Vec }

// The distance from one mark to the next along a streamline.
const interval = 0.125

// A move that's shorter than this has no heading to speak of, and waits to be part of the next.
const shortest_move = 1e-9

// `along` is the distance from the line's start, which is negative on its upstream half. `turned`
// is the angle from the line's heading at its start, counting whole turns.
pub data Progress { along: F64 = 0.0, turned: F64 = 0.0 }

// A pen draws one line, downstream from its start and then upstream. Its marks all face downstream.
// They don't jump at a seam, but go on as if the grid were laid out again.
pub type Pen {
  start: Vec,

  // Its marks are in a row from this position, and it keeps the progress at each.
  first_mark: Size,
  at_marks: List<Progress> = [],

  pub readonly tip: Gate,
  pub readonly progress: Progress = Progress {},
  until_mark: F64 = 0.0,

  // This is -1 once it's going against the flow.
  sign: F64 = 1.0,

  // The whole periods that its line has jumped back.
  shift: Vec = vec2(0.0, 0.0),
}

// Nothing else may add to the marks while the pen is in use.
pub fn Pen.new(marks: Marks, start: Vec) -> Pen {
  Pen { start, first_mark: marks.all.size, tip: Gate { at: start, heading: vec2(0.0, 0.0) } }
}

// Takes the pen back to its start, to draw the upstream half.
pub fn Pen.turn_back(edit self) {
  @tip = Gate { at: @start, heading: vec2(0.0, 0.0) }
  @progress = Progress {}
  @until_mark = 0.0
  @sign = -1.0
  @shift = vec2(0.0, 0.0)
}

// Returns how far the line had got at the mark in this position, or none if that's another line's.
pub fn Pen.progress_at(self, index: Size) -> Progress? { @at_marks.get(index - @first_mark) }

// Takes the pen over any seam that's between it and a point, without drawing.
pub fn Pen.carry_near(edit self, point: Vec, wrap: Wrap) {
  @shift += wrap.excess_in(@tip.at - @unrolled(point))
}

// Returns where the pen would put a mark for a point of the grid.
pub fn Pen.unrolled(self, point: Vec) -> Vec { point + @shift }

pub fn Pen.draw_to(edit self, edit marks: Marks, point: Vec) {
  to = @unrolled(point)
  from = @tip.at
  length = (to - from).length()
  if length < shortest_move { return }

  direction = (to - from) / length
  heading = direction * @sign
  before = @tip.heading
  turned = if @progress.along == 0.0 {
    0.0
  } else {
    @progress.turned + before.cross(heading).atan2(before.dot(heading))
  }

  count = ((length - @until_mark) / interval).ceil().to_int_clamped(0)
  for index in 0..count {
    distance = @until_mark + F64(index) * interval
    marks.add(Gate { at: from + direction * distance, heading })
    @at_marks.push(Progress { along: @progress.along + distance * @sign, turned })
  }

  @until_mark += F64(count) * interval - length
  @tip = Gate { at: to, heading }
  @progress = Progress { along: @progress.along + length * @sign, turned }
}

// Marks the very end of this half of the line, if the pen has moved.
pub fn Pen.lift(edit self, edit marks: Marks) {
  if @progress.along == 0.0 { return }
  marks.add(@tip)
  @at_marks.push(@progress)
}
