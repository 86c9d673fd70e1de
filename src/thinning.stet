// Chooses the points of a line that a picture needs.

import ./clearance
import ./field { Field }
import ./patch { Vec }
import ./rules { is_drawn, is_jump, is_same_place, tips }
import ./stroke { Stroke, gap }

pub type ThinningError = | bad_distance

ThinningError is Shown {
  fn text(self) -> Text { "the distance has to be finite and above 0" }
}

// The positions rise from a line's first point to its last, and each stroke between them is fair.
pub spec fn is_fair_choice(field: Field, points: [Vec], distance: F64, kept: [Int]) -> Bool {
  if points.size == 0 { return kept.size == 0 }
  is_fair_up_to(field, points, distance, kept, points.size - 1)
}

spec fn is_fair_up_to(field: Field, points: [Vec], distance: F64, kept: [Int], last: Int) -> Bool {
  kept.size >= 1
    and kept[0] == 0
    and kept[kept.size - 1] == last
    and (every at in kept { 0 <= at < points.size })
    and every at in 1..kept.size {
      is_fair_stroke(field, points, distance, kept[at - 1], kept[at])
    }
}

// A stroke is one of the line's own, or else is a shortcut for a stretch that has no jump.
spec fn is_fair_stroke(field: Field, points: [Vec], distance: F64, from: Int, to: Int) -> Bool {
  is_stretch(field, points, from, to)
    and (to == from + 1 or is_shortcut(field, points, distance, from, to))
}

// It's one segment, or has no jump.
spec fn is_stretch(field: Field, points: [Vec], from: Int, to: Int) -> Bool {
  0 <= from < to < points.size
    and (to == from + 1 or every at in from..to { not is_jump(field, points[at], points[at + 1]) })
}

spec fn is_shortcut(field: Field, points: [Vec], distance: F64, from: Int, to: Int) -> Bool {
  0 <= from < to < points.size
    and not is_same_place(field, points[from], points[to])
    and clearance.misses_the_mask(field, points[from], points[to])
    and Stroke.between(points[from], points[to]) is some(stroke)
    and every at in from + 1..to { stroke.is_near(points[at], distance) }
}

pub spec fn are_picked_from(points: [Vec], positions: [Int], picked: [Vec]) -> Bool {
  picked.size == positions.size and every at, position in positions {
    0 <= position < points.size and identical(picked[at], points[position])
  }
}

pub fn positions_to_keep(field: Field, points: [Vec], distance: F64) -> List<Int> {
  claim is_fair_choice(field, points, distance, result)

  if points.is_empty() { return [] }

  var kept: List<Int> = [0], from = 0, last = 0
  while from < points.size - 1 {
    invariant is_fair_up_to(field, points, distance, kept, from)
    invariant from == last or is_stretch(field, points, from, last)
    decreases points.size - from

    if from == last {
      // One stroke may do for a whole piece that wobbles, though none does for a part of it.
      last = end_of_piece(field, points, from)
      if can_join(field, points, distance, from, last) {
        kept.push(last)
        from = last
        continue
      }
    }

    // A point may be repeated, and no new stroke can end at a repeat of its start.
    var next = from + 1
    while next < last and points[next] == points[from] { next += 1 }
    if can_join(field, points, distance, from, next) {
      from = end_of_stroke(field, points[..=last], distance, from, next)
      kept.push(from)
    } else {
      kept.extend(List.filled_by(next - from, at => from + 1 + at))
      from = next
    }
  }

  kept
}

// A jump counts as a piece here, so that both of its points are kept.
fn end_of_piece(field: Field, points: [Vec], first: Int) -> Int {
  require 0 <= first < points.size - 1
  claim is_stretch(field, points, first, result)

  for at in first..points.size - 1 {
    if field.is_jump(points[at], points[at + 1]) { return max(at, first + 1) }
  }

  points.size - 1
}

// Returns a far point that a stroke can go to, given a near one. It looks farther and farther ahead
// until a stroke fails, and then bisects. So it only reads a few times as far as the stroke goes,
// and n points take about n log n steps, whatever their shape.
fn end_of_stroke(field: Field, points: [Vec], distance: F64, from: Int, near: Int) -> Int {
  require 0 <= from < near < points.size
  claim near <= result < points.size
  claim result == near or is_shortcut(field, points, distance, from, result)

  var end = near, passed = near, failed = points.size
  while passed + 1 < failed {
    ahead = if failed == points.size {
      min(from + 4 * (passed - from), points.size - 1)
    } else {
      (passed + failed) / 2
    }

    if end_among(field, points[..=ahead], distance, from, passed + 1) is some(found) {
      (end, passed) = (found, ahead)
    } else {
      failed = ahead
    }
  }

  end
}

// Tries a stroke to the last point, and then to the most distant one from `first` on. That one
// serves a line that goes back and forth, or around and around, close to a single stroke.
fn end_among(field: Field, points: [Vec], distance: F64, from: Int, first: Int) -> Int? {
  require 0 <= from < first - 1 and first < points.size
  claim if result is some(end) {
    first <= end and is_shortcut(field, points, distance, from, end)
  }

  last = points.size - 1
  if can_join(field, points, distance, from, last) { return last }
  farthest = first + try points[first..].find_max_by(point => gap(points[from], point))
  if farthest < last and can_join(field, points, distance, from, farthest) {
    farthest
  } else {
    none
  }
}

// Says whether one stroke can stand in for all those between two points of a piece.
fn can_join(field: Field, points: [Vec], distance: F64, from: Int, to: Int) -> Bool {
  require 0 <= from < to < points.size
  claim if result {
    to == from + 1 or is_shortcut(field, points, distance, from, to)
  }

  if to == from + 1 { return true }
  if field.is_same_place(points[from], points[to]) { return false }
  stroke = Stroke.between(points[from], points[to]) else return false
  points[from + 1..to].all(point => stroke.is_near(point, distance))
    and clearance.is_clear(field, points[from], points[to])
}

// The first `count` points of a thinned line have the tips of the part that they stand in for.
pub proof fn tips_are_kept(
  field: Field,
  points: [Vec],
  distance: F64,
  kept: [Int],
  thin: [Vec],
  count: Int,
) {
  require is_fair_choice(field, points, distance, kept), are_picked_from(points, kept, thin)
  require 0 <= count <= kept.size
  decreases count
  claim identical(
    tips(field, thin, count),
    tips(field, points, if count == 0 { 0 } else { kept[count - 1] + 1 }),
  )

  if count >= 1 {
    tips_are_kept(field, points, distance, kept, thin, count - 1)
    if count >= 2 {
      a_stretch_has_no_tips(field, points, kept[count - 2], kept[count - 1])
    }
  }
}

proof fn a_stretch_has_no_tips(field: Field, points: [Vec], from: Int, to: Int) {
  require is_stretch(field, points, from, to)
  decreases to - from
  claim identical(tips(field, points, to), tips(field, points, from + 1))

  if to > from + 1 { a_stretch_has_no_tips(field, points, from, to - 1) }
}
