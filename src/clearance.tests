import random
import vectors { vec2 }
import ../tests/flows { sampled }
import ../tests/measures { cells_of }

const five = [0.0, 1.0, 2.0, 3.0, 4.0]

// Cells of size 1, four each way, of which these are masked.
fn masking(cells: [(Int, Int)]) -> Field {
  sampled(five, five, p => p, :cells(List.filled_by(16, at => cells.has((at % 4, at / 4)))))
}

// Tries a stroke in both directions, and with x and y swapped.
fn expect_clear(masked: [(Int, Int)], a: Vec, b: Vec, expected: Bool) {
  swapped = masking(masked.map(((column, row)) => (row, column)))
  for (from, to) in [(a, b), (b, a)] {
    expect is_clear(masking(masked), from, to) == expected
    expect is_clear(swapped, vec2(from.y, from.x), vec2(to.y, to.x)) == expected
  }
}

test "a stroke may end on a masked cell, or run along its side, but not cut its corner" {
  expect_clear([(1, 1)], vec2(0.1, 3.7), vec2(1.3, 2.0), true)
  expect_clear([(1, 1)], vec2(3.3, 3.7), vec2(2.0, 2.0), true)
  expect_clear([(1, 1)], vec2(0.0, 2.0), vec2(4.0, 2.0), true)
  expect_clear([(1, 1)], vec2(0.0, 1.5), vec2(4.0, 1.5), false)
  expect_clear([(1, 1)], vec2(1.0, 3.0), vec2(3.0, 1.000_000_001), true)
  expect_clear([(1, 1)], vec2(1.0, 3.0), vec2(3.0, 0.999_999_999), false)
}

test "a stroke doesn't slip between two masked cells, or between one and the edge" {
  expect_clear([(1, 1), (1, 2)], vec2(0.0, 2.0), vec2(4.0, 2.0), false)
  expect_clear([(1, 1), (2, 2)], vec2(0.0, 2.0), vec2(4.0, 2.0), false)
  expect_clear([(1, 1), (2, 2)], vec2(0.5, 3.5), vec2(3.5, 0.5), false)
  expect_clear([(1, 1), (2, 2)], vec2(0.5, 3.5), vec2(2.0, 2.0), false)
  expect_clear([(1, 0)], vec2(0.0, 0.0), vec2(4.0, 0.0), false)
  expect_clear([(1, 3)], vec2(0.0, 4.0), vec2(4.0, 4.0), false)
  expect_clear([(1, 0)], vec2(0.0, 4.0), vec2(4.0, 4.0), true)
}

test "a stroke doesn't end where two masked cells meet across a seam" {
  mask = List.filled_by(20, at => at == 5 or at == 14)
  field = sampled(five, five, p => p, :cells(mask), x_period: 5.0)
  expect not is_clear(field, vec2(1.5, 3.5), vec2(0.0, 2.0))
  expect is_clear(field, vec2(1.5, 3.5), vec2(0.0, 2.5))
}

test "nothing is in the way off the grid" {
  expect_clear([(0, 0), (3, 3)], vec2(-1.0, -5.0), vec2(-1.0, 9.0), true)
  expect_clear([(0, 0), (3, 3)], vec2(5.0, -5.0), vec2(5.0, 9.0), true)
  expect_clear([(0, 0), (3, 3)], vec2(-9.0, 2.0), vec2(9.0, 2.0), true)
  expect_clear([(0, 0), (3, 3)], vec2(-9.0, 0.5), vec2(9.0, 0.5), false)
}

// Says whether a stroke meets a cell, with or without its border. It's exact for quarters.
fn meets(cell: Cell, from: Vec, to: Vec, with_border: Bool) -> Bool {
  low = vec2(F64(cell.column), F64(cell.row))
  corners = [low, low + vec2(1.0, 0.0), low + vec2(0.0, 1.0), low + vec2(1.0, 1.0)]
  [vec2(1.0, 0.0), vec2(0.0, 1.0), (to - from).perpendicular()].all(axis => {
    (a, b) = (from.dot(axis), to.dot(axis))
    shadows = corners.map(corner => corner.dot(axis))
    shadows.any(shadow => shadow > min(a, b) or (with_border and shadow == min(a, b)))
      and shadows.any(shadow => shadow < max(a, b) or (with_border and shadow == max(a, b)))
  })
}

test "a stroke is refused if it enters a masked cell, and only if it touches one" (seed: u32) {
  var rng = random.new(seed)
  field = sampled(five, five, p => p, :cells(List.filled_by(16, _ => rng.chance(0.2))))
  masked = cells_of(field).filter(cell => not field.is_open(cell))
  for _ in 0..20 {
    from = vec2(F64(rng.below(17)), F64(rng.below(17))) / 4.0
    to = vec2(F64(rng.below(17)), F64(rng.below(17))) / 4.0
    if from == to { continue }
    if is_clear(field, from, to) {
      expect not masked.any(cell => meets(cell, from, to, with_border: false))
    } else {
      expect masked.any(cell => meets(cell, from, to, with_border: true))
    }
  }
}
