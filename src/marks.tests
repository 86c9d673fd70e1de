import vectors { vec2 }

test "a pen leaves evenly spaced marks around corners, and one at its end" {
  var marks = Marks(vec2(2.0, 2.0)), pen = Pen(7, vec2(0.0, 0.0), -1.0)
  for to in [vec2(0.1875, 0.0), vec2(0.1875, 0.0), vec2(0.1875, 0.25)] {
    pen.draw_to(edit marks, to)
  }

  pen.lift(edit marks)
  expect marks.all.map(mark => mark.along) == [0.0, -0.125, -0.25, -0.375, -0.4375]
  expect marks.all.map(mark => mark.turned.to_degrees().round()) == [0.0, 0.0, 90.0, 90.0, 90.0]
  expect marks.all[2].gate == Gate { at: vec2(0.1875, 0.0625), heading: vec2(0.0, -1.0) }
}

test "a search finds the same marks as a look at every one" (path: List<(u8, u8)>, x: u8, y: u8) {
  var marks = Marks(vec2(5.1, 2.55)), pen = Pen(0, vec2(0.0, 0.0), 1.0)
  for (i, j) in path { pen.draw_to(edit marks, vec2(F64(i) / 50.0, F64(j) / 100.0)) }

  expect_search_finds_all(marks, vec2(F64(x) / 40.0 - 0.5, F64(y) / 70.0 - 0.5))
}

fn expect_search_finds_all(marks: Marks, center: Vec) {
  radius = each(0.5, 0.99)
  var found = 0
  _ = marks.any_within(center, radius, _ => {
    found += 1
    false
  })

  expect found
    == marks.all.count(mark => (mark.gate.at - center).length_squared() < radius * radius)
}

test "a search finds every mark in a crowd, even where thousands are at one point" {
  var marks = Marks(vec2(2.0, 2.0))
  for at in 0..3_000 {
    for from in [vec2(1.25, 0.5), vec2(F64(at % 61) / 32.0, F64(at % 59) / 32.0)] {
      var pen = Pen(at, from, 1.0)
      pen.draw_to(edit marks, from + 0.01)
    }
  }

  expect_search_finds_all(marks, vec2(each(0.0, 0.75, 0.7501, 2.4), each(-0.4, 0.5, 1.3)))
}

test "a pen that's carried over a seam draws on, and its marks are found on the other side" {
  wrap = Wrap { x_period: 2.0 }
  var marks = Marks(vec2(2.0, 2.0), wrap), pen = Pen(0, vec2(1.75, 1.0), 1.0)
  pen.carry_near(vec2(0.25, 1.0), wrap)
  pen.draw_to(edit marks, vec2(0.25, 1.0))
  pen.lift(edit marks)
  expect marks.all.map(mark => mark.gate.at.x) == [1.75, 1.875, 2.0, 2.125, 2.25]
  expect marks.any_within(vec2(0.3, 1.0), 0.1, mark => mark.along == 0.5)
}

test "a search finds marks across the seams, however narrow the grid" (
  spot: (u8, u8),
  center: (u8, u8),
) {
  extent = vec2(each(0.3, 1.5, 5.1), 2.55)
  wrap = Wrap { x_period: each(none, extent.x), y_period: each(none, extent.y) }
  periods = vec2(wrap.x_period else 0.0, wrap.y_period else 0.0)
  at = vec2(F64(spot.0), F64(spot.1)) / 255.0 * extent
  from = vec2(F64(center.0), F64(center.1)) / 255.0 * extent
  var marks = Marks(extent, wrap), pen = Pen(0, at, 1.0)
  pen.draw_to(edit marks, at.mix(extent / 2.0, 0.01))

  shifts = List.filled_by(9, index => vec2(F64(index % 3 - 1), F64(index / 3 - 1)) * periods)
  nearest = shifts.map(shift => (at + shift - from).length()).min() else panic("there are nine")
  expect marks.any_within(from, nearest + 1e-9, _ => true)
  expect not marks.any_within(from, max(nearest - 1e-9, 0.0), _ => true)
}
