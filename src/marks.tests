import vectors { vec2 }
import ./pen { Pen }

test "a search finds the same marks as a look at every one" (path: List<(u8, u8)>, x: u8, y: u8) {
  var marks = Marks(vec2(5.1, 2.55))
  var pen = Pen(marks, vec2(0.0, 0.0))
  for (i, j) in path { pen.draw_to(edit marks, vec2(F64(i) / 50.0, F64(j) / 100.0)) }

  expect_search_finds_all(marks, vec2(F64(x) / 40.0 - 0.5, F64(y) / 70.0 - 0.5))
}

fn expect_search_finds_all(marks: Marks, center: Vec) {
  radius = each(0.5, 0.99)
  var found = 0
  _ = marks.any_within(center, radius, (_, _) => {
    found += 1
    false
  })

  expect found == marks.all.count(mark => (mark.at - center).length_squared() < radius * radius)
}

test "a search finds every mark in a crowd, even where thousands are at one point" {
  var marks = Marks(vec2(2.0, 2.0))
  for at in 0..3_000 {
    for from in [vec2(1.25, 0.5), vec2(F64(at % 61) / 32.0, F64(at % 59) / 32.0)] {
      var pen = Pen(marks, from)
      pen.draw_to(edit marks, from + 0.01)
    }
  }

  expect_search_finds_all(marks, vec2(each(0.0, 0.75, 0.7501, 2.4), each(-0.4, 0.5, 1.3)))
}

test "a search finds marks across the seams, however narrow the grid" (
  spot: (u8, u8),
  center: (u8, u8),
) {
  extent = vec2(each(0.3, 1.5, 5.1), 2.55)
  wrap = Wrap { x_period: each(none, extent.x), y_period: each(none, extent.y) }
  periods = vec2(wrap.x_period else 0.0, wrap.y_period else 0.0)
  at = vec2(F64(spot.0), F64(spot.1)) / 255.0 * extent
  from = vec2(F64(center.0), F64(center.1)) / 255.0 * extent
  var marks = Marks(extent, wrap)
  var pen = Pen(marks, at)
  pen.draw_to(edit marks, at.mix(extent / 2.0, 0.01))

  shifts = List.filled_by(9, index => vec2(F64(index % 3 - 1), F64(index / 3 - 1)) * periods)
  nearest = shifts.map(shift => (at + shift - from).length()).min() else panic("there are nine")
  expect marks.any_within(from, nearest + 1e-9, (_, _) => true)
  expect not marks.any_within(from, max(nearest - 1e-9, 0.0), (_, _) => true)
}
