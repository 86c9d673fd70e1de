// Remembers where lines have been drawn, as marks along them, so that new lines can keep their
// distance. Every position and length here is in spacings, from the grid's first corner.

import ./gate { Gate }
import ./patch { Vec }

// The distance from one mark to the next along a line.
const interval = 0.125

// A move that's shorter than this has no heading to speak of, and waits to be part of the next.
const shortest_move = 1e-9

// `along` is the distance from the line's start, which is negative on its upstream half. `turned`
// is the angle from the line's heading at its start, counting whole turns.
pub data Mark { gate: Gate, line: Int, along: F64, turned: F64 }

// The marks are in the order they were made. A tile is one spacing square, and lists those in it.
pub type Marks { pub readonly all: List<Mark>, tiles: List<List<Int>>, columns: Int, rows: Int }
  where columns >= 1 and rows >= 1 and tiles.size == columns * rows
  claim every tile in @tiles {
    every index in tile { 0 <= index < @all.size }
  }

// No max_area lets a grid cover more square spacings than this, or be more spacings across.
pub const most_spacings = 1e17

pub spec fn is_in_range(at: Vec) -> Bool {
  0.0 <= at.x <= most_spacings and 0.0 <= at.y <= most_spacings
}

pub spec fn can_be_tiled(extent: Vec) -> Bool {
  is_in_range(extent) and max(extent.x, 1.0) * max(extent.y, 1.0) <= most_spacings
}

pub fn Marks.new(extent: Vec) -> Marks {
  proved require can_be_tiled(extent)

  columns = Int(extent.x) + 1
  rows = Int(extent.y) + 1
  Marks { all: [], tiles: List.filled(columns * rows, []), columns, rows }
}

// A search may reach past the grid, where the nearest tile stands in.
fn Marks.column_of(self, x: F64) -> Int { x.to_int_clamped(0, @columns - 1) }
fn Marks.row_of(self, y: F64) -> Int { y.to_int_clamped(0, @rows - 1) }

pub fn Marks.tile_count(self) -> Size { @tiles.size }

fn Marks.add(edit self, mark: Mark) {
  at = mark.gate.at
  @tiles[@row_of(at.y) * @columns + @column_of(at.x)].push(@all.size)
  @all.push(mark)
}

// Says whether any mark within the radius passes the test.
pub fn Marks.any_within(self, center: Vec, radius: F64, test: fn(Mark) -> Bool) -> Bool {
  for row in @row_of(center.y - radius)..=@row_of(center.y + radius) {
    for column in @column_of(center.x - radius)..=@column_of(center.x + radius) {
      for index in @tiles[row * @columns + column] {
        mark = @all[index]
        if (mark.gate.at - center).length_squared() < radius * radius and test(mark) { return true }
      }
    }
  }

  false
}

// Leaves marks along one line, or one half of it. The sign is -1 if it moves against the flow, and
// then the marks still face downstream.
pub type Pen { line: Int, sign: F64, pub readonly tip: Mark, until_mark: F64 = 0.0 }

pub fn Pen.new(line: Int, at: Vec, sign: F64) -> Pen {
  Pen {
    line,
    sign,
    tip: Mark { gate: Gate { at, heading: at * 0.0 }, line, along: 0.0, turned: 0.0 },
  }
}

pub fn Pen.draw_to(edit self, edit marks: Marks, to: Vec) {
  from = @tip.gate.at
  length = (to - from).length()
  if length < shortest_move { return }

  direction = (to - from) / length
  heading = direction * @sign
  before = @tip.gate.heading
  turned = if @tip.along == 0.0 {
    0.0
  } else {
    @tip.turned + before.cross(heading).atan2(before.dot(heading))
  }

  count = ((length - @until_mark) / interval).ceil().to_int_clamped(0)
  for index in 0..count {
    distance = @until_mark + F64(index) * interval
    gate = Gate { at: from + direction * distance, heading }
    marks.add(Mark { gate, line: @line, along: @tip.along + distance * @sign, turned })
  }

  @until_mark += F64(count) * interval - length
  @tip = Mark {
    gate: Gate { at: to, heading },
    line: @line,
    along: @tip.along + length * @sign,
    turned,
  }
}

// Marks the very end of the line, if the pen has moved.
pub fn Pen.lift(self, edit marks: Marks) {
  if @tip.along != 0.0 { marks.add(@tip) }
}
