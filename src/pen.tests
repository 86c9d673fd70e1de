test "a pen leaves evenly spaced marks around corners, and one at its end" {
  var marks = Marks(vec2(2.0, 2.0))
  var pen = Pen(marks, vec2(0.0, 0.0))
  pen.turn_back()
  for to in [vec2(0.1875, 0.0), vec2(0.1875, 0.0), vec2(0.1875, 0.25)] {
    pen.draw_to(edit marks, to)
  }

  pen.lift(edit marks)
  progress = List.filled_by(marks.all.size, at => pen.progress_at(at) else panic("it's the pen's"))
  expect progress.map(mark => mark.along) == [0.0, -0.125, -0.25, -0.375, -0.4375]
  expect progress.map(mark => mark.turned.to_degrees().round()) == [0.0, 0.0, 90.0, 90.0, 90.0]
  expect marks.all[2] == Gate { at: vec2(0.1875, 0.0625), heading: vec2(0.0, -1.0) }
}

test "a pen knows its own marks on both halves of its line, and no others" {
  var marks = Marks(vec2(2.0, 2.0))
  marks.cover([vec2(0.0, 0.0), vec2(0.25, 0.0)])
  var pen = Pen(marks, vec2(1.0, 1.0))
  pen.draw_to(edit marks, vec2(1.25, 1.0))
  pen.turn_back()
  pen.draw_to(edit marks, vec2(0.75, 1.0))
  expect List.filled_by(marks.all.size, at => pen.progress_at(at)?.along)
    == [none, none, 0.0, 0.125, 0.0, -0.125]
}

test "a pen that's carried over a seam draws on, and its marks are found on the other side" {
  wrap = Wrap { x_period: 2.0 }
  var marks = Marks(vec2(2.0, 2.0), wrap)
  var pen = Pen(marks, vec2(1.75, 1.0))
  pen.carry_near(vec2(0.25, 1.0), wrap)
  pen.draw_to(edit marks, vec2(0.25, 1.0))
  pen.lift(edit marks)
  expect marks.all.map(mark => mark.at.x) == [1.75, 1.875, 2.0, 2.125, 2.25]
  expect marks.any_within(vec2(0.3, 1.0), 0.1, (at, _) => pen.progress_at(at)?.along == 0.5)
}
