// Checks the rules for thinning on random lines, by plain searches of what a caller sees.

import flowskeleton { Cell, Field, Line, Options, Vec, analyze }
import random
import vectors { vec2 }
import ./flows { Noise, Wraps, current, lanes, noise, sampled }
import ./globes { four }
import ./measures { all_lines, cells_of, distance_to_segment, periods_of }

const rounding = 1e-12

table Distance | size: F64 {
  fine         | 0.003
  middling     | 0.1
  coarse       | 0.5
  huge         | 20.0
}

fn is_same_place(field: Field, a: Vec, b: Vec) -> Bool {
  (periods, extent, apart) = (periods_of(field), field.extent(), (a - b).abs())
  (apart.x == 0.0 or (periods.x > 0.0 and apart.x == extent.x))
    and (apart.y == 0.0 or (periods.y > 0.0 and apart.y == extent.y))
}

// Returns the shares of the way along a stroke between which it's inside a cell along one axis.
fn shares_inside(from: F64, to: F64, low: F64, high: F64) -> (F64, F64) {
  if from == to {
    return if low < from < high { (0.0, 1.0) } else { (1.0, 0.0) }
  }

  (a, b) = ((low - from) / (to - from), (high - from) / (to - from))
  (max(min(a, b), 0.0), min(max(a, b), 1.0))
}

fn enters(field: Field, cell: Cell, from: Vec, to: Vec) -> Bool {
  x = shares_inside(from.x, to.x, field.xs[cell.column], field.xs[cell.column + 1])
  y = shares_inside(from.y, to.y, field.ys[cell.row], field.ys[cell.row + 1])
  max(x.0, y.0) < min(x.1, y.1)
}

// Says whether the rules allow one stroke in place of this stretch of a line.
fn may_replace(field: Field, stretch: [Vec], distance: F64) -> Bool {
  if stretch.size == 2 { return true }
  (from, to) = (stretch[0], stretch[stretch.size - 1])
  for at in 1..stretch.size {
    (before, point) = (stretch[at - 1], stretch[at])
    if before != point and is_same_place(field, before, point) { return false }
    if distance_to_segment(point, from, to) > distance + rounding { return false }
  }

  not is_same_place(field, from, to)
    and cells_of(field).all(cell => field.is_open(cell) or not enters(field, cell, from, to))
}

// Points may repeat, so this follows every way that the copy could have come from the original.
fn is_fair_copy(field: Field, points: [Vec], thin: [Vec], distance: F64) -> Bool {
  var reached: List<Int> = [0]
  for point in thin[1..] {
    var next = List<Int>()
    for to in reached[0] + 1..points.size {
      if points[to] != point { continue }
      if reached.any(from => from < to and may_replace(field, points[from..=to], distance)) {
        next.push(to)
      }
    }

    if next.is_empty() { return false }
    reached = next
  }

  thin[0] == points[0] and reached.has(points.size - 1)
}

fn ends_of_pieces(field: Field, line: Line) -> List<(Vec?, Vec?)> {
  line.pieces(field).map(piece => (piece.first(), piece.last()))
}

fn expect_fair_copy(field: Field, line: Line, distance: F64) {
  thin = line.thinned(field, distance)
  expect thin.upstream == line.upstream and thin.downstream == line.downstream
  expect is_fair_copy(field, line.points, thin.points, distance)
  expect ends_of_pieces(field, thin) == ends_of_pieces(field, line)
}

fn expect_fair_copies(field: Field, distance: F64) {
  for line in all_lines(analyze(field, 0.8, Options { max_steps: 300 })) {
    expect_fair_copy(field, line, distance)

    // A stroke along the cells' sides enters none of them, but still has to be in the water.
    points = line.thinned(field, distance).points
    for at in 1..points.size {
      (from, to) = (points[at - 1], points[at])
      if (from.x != to.x and from.y != to.y) or is_same_place(field, from, to) { continue }
      for step in 1..16 {
        expect field.velocity_at(from + (to - from) * (F64(step) / 16.0)) is not none
      }
    }
  }
}

test "thinned lines keep the rules among obstacles" (seed: u32, kind: Noise, distance: Distance) {
  expect_fair_copies(noise(seed, kind, 0.25), distance.size)
}

test "thinned lines keep the rules along walls" (seed: u32, distance: Distance) {
  expect_fair_copies(lanes(seed), distance.size)
}

test "thinned lines keep the rules across seams" (
  seed: u32,
  kind: Noise,
  wraps: Wraps,
  distance: Distance,
) {
  expect_fair_copies(noise(seed, kind, 0.15, wraps), distance.size)
}

test "a thinned scribble keeps the rules, with its repeats, turns and jumps" (
  seed: u32,
  distance: Distance,
) {
  var rng = random.new(seed)
  mask = List.filled_by(16, _ => rng.chance(0.05))
  field = sampled(four, four, p => p, :cells(mask), x_period: 4.0, y_period: 4.0)
  places = List.filled_by(1 + rng.below(8), _ => vec2(F64(rng.below(5)), F64(rng.below(5))))
  points = List.filled_by(1 + rng.below(40), _ => places[rng.below(places.size)])
  expect_fair_copy(field, Line { points, upstream: :edge, downstream: :cycle }, distance.size)
}

// The fewest points that the rules allow, by trying every stroke.
fn fewest_points(field: Field, points: [Vec], distance: F64) -> Int {
  var fewest = List.filled_by(points.size, at => at + 1)
  for to in 1..points.size {
    for from in 0..to {
      if fewest[from] + 1 < fewest[to] and may_replace(field, points[from..=to], distance) {
        fewest[to] = fewest[from] + 1
      }
    }
  }

  fewest[points.size - 1]
}

test "a field's thinned lines have nearly the fewest points" (
  seed: u32,
  distance: Distance,
  has_mask: Bool,
) {
  field = if has_mask { noise(seed, :smooth, 0.25) } else { current(seed) }
  lines = all_lines(analyze(field, 2.0, Options { max_steps: 60 }))
  kept = lines.sum(line => line.thinned(field, distance.size).points.size)
  fewest = lines.sum(line => fewest_points(field, line.points, distance.size))
  expect fewest <= kept and 4 * kept <= 5 * fewest + 4
}
