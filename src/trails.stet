// Follows a speck until there's a reason to end its line, and records that reason.

import ./creeping { CreepWatch }
import ./field { Field }
import ./lines { Ending, Line }
import ./patch { Vec, has_no_nan }
import ./rules {
  a_cell_touches_its_points, a_line_can_be_reversed, could_end, either_side_will_do,
  ends_where_it_says, is_fair_segment, is_same_place, is_sound, stays_in_open_cells,
}
import ./speck { Speck, Way, is_fair }
import ./stops { Stop }
import ./targets { Targets }

// A line as it was followed, which is against the flow if it was followed upstream.
pub data Trail { points: List<Vec>, ending: Ending }

pub spec fn Trail.is_sound(self, field: Field, stops: [Stop], start: Vec) -> Bool {
  @points.size >= 1
    and @points[0] == start
    and stays_in_open_cells(field, @points)
    and ends_where_it_says(field, stops, @ending, @points[@points.size - 1])
    and (@ending is not :closed or @points[@points.size - 1] == start)
}

// The points are a line so far, and the speck is at the end of it.
pub spec fn leads_to(field: Field, points: [Vec], speck: Speck) -> Bool {
  points.size >= 1
    and stays_in_open_cells(field, points)
    and speck.is_at(field, points[points.size - 1])
}

pub spec fn begins_with(points: [Vec], first: [Vec]) -> Bool {
  first.size <= points.size and every at in 0..first.size { identical(points[at], first[at]) }
}

// Makes one line of two trails that were followed each way from the same point.
pub fn of_halves(
  behind: Trail,
  ahead: Trail,
  field: ProofOnly<Field>,
  stops: ProofOnly<[Stop]>,
) -> Line {
  proved require ahead.points.size >= 1
    and ahead.ending is not :closed
    and behind.ending is not :closed
  proved require ahead.is_sound(field, stops, ahead.points[0])
    and behind.is_sound(field, stops, ahead.points[0])
  claim if result.points.size >= 2 { is_sound(field, stops, result) }

  // An importer proves this function again, and the steps save it a long search.
  proof a_line_can_be_reversed(field, behind.points)
  var points = behind.points.reversed()
  spec middle = points.size - 1
  points.extend(ahead.points[1..])
  prove points[middle] == ahead.points[0]
  prove every at in 1..=middle { is_fair_segment(field, points[at - 1], points[at]) }
  prove every at in 1..ahead.points.size {
    is_fair_segment(field, points[middle + at - 1], points[middle + at])
  }

  prove stays_in_open_cells(field, points)
  prove identical(points[0], behind.points[behind.points.size - 1])
  prove points[points.size - 1] == ahead.points[ahead.points.size - 1]

  Line { points, upstream: behind.ending, downstream: ahead.ending }
}

pub data Plan {
  way: Way,
  longest_step: F64,
  max_steps: Int,

  // How much of each stop's disc counts as arriving.
  disc_share: F64,

  // How many steps a line may creep where currents meet, in case it gets somewhere.
  creeping_steps: Int = 0,
}

// One step of a line. The count includes it, and the size is that of the cell that it's in.
pub data Move { count: Size, from: Vec, to: Vec, cell_size: Vec }

// A jump isn't a move, or the count would depend on where the seam is. A move starts after it.
pub fn Move.of(field: Field, count: Size, speck: Speck, next: Speck) -> Move {
  require field.has_cell(next.cell)

  from = field.on_side_of(next.cell, speck.point)
  Move { count, from, to: next.point, cell_size: field.cell_size(next.cell) }
}

// Extends a line to the same place on the other side of a seam, unless it's there already.
fn jump_to(field: ProofOnly<Field>, edit points: List<Vec>, speck: ProofOnly<Speck>, point: Vec) {
  proved require leads_to(field, points, speck) and speck.is_at(field, point)
  claim leads_to(field, points, speck) and points[points.size - 1] == point
  claim begins_with(points, old points)

  proof a_cell_touches_its_points(field, speck.cell, speck.point)
  proof either_side_will_do(field, speck.point, point)
  proof either_side_will_do(field, speck.point, points[points.size - 1])
  if points.last() != point { points.push(point) }
}

// Extends a line by a speck's step, and by the jump before it if there is one.
fn add_step(field: Field, edit points: List<Vec>, speck: Speck, next: Speck) {
  proved require leads_to(field, points, speck) and is_fair(field, speck, :moved(next))
  claim leads_to(field, points, next)
  claim begins_with(points, old points) and points.size > (old points).size

  jump_to(
    proof_only(field),
    edit points,
    proof_only(speck),
    field.on_side_of(next.cell, speck.point),
  )
  points.push(next.point)
}

// Where a speck is after this many steps, if it gets so far.
pub spec fn drifted(field: Field, start: Speck, way: Way, longest_step: F64, steps: Int) -> Speck? {
  decreases max(steps, 0)

  if steps <= 0 { return start }
  speck = try drifted(field, start, way, longest_step, steps - 1)
  if not speck.is_afloat(field) { return none }
  if speck.step(field, way, longest_step) is :moved(next) { next } else { none }
}

// What the caller of `follow` makes of a step. Only a step that gets `go_on` is added to the line.
pub type Verdict = go_on | crowded | closed | cycle

// Extends a line, whose last point is where the speck is, until it ends. Each time that it comes to
// a stop, `ends_at` is given that stop, the move to it and the speck, and may let it pass.
pub inline fn follow(
  field: Field,
  targets: Targets,
  take points: List<Vec>,
  start: Speck,
  plan: Plan,
  judge: fn(Move) -> Verdict,
  ends_at: fn(Int, Move, Speck) -> Bool,
) -> Trail {
  proved require leads_to(field, points, start) and has_no_nan(points[0])
  claim result.is_sound(field, targets.stops, (old points)[0])
  claim begins_with(result.points, old points)
  claim could_end(targets.stops, plan.max_steps, result.points.size, plan.way, result.ending)
  claim plan.way is :downstream or result.ending is not :closed

  var speck = start, creep = CreepWatch(plan.creeping_steps)

  // The stop that `ends_at` has let it pass, for as long as it's still closing in on that stop.
  var passing: Int? = none
  for taken in 0..plan.max_steps {
    invariant leads_to(field, points, speck) and points[0] == (old points)[0]
    invariant points.size > taken
    invariant creep.size_at_meeting is not some(size) or (old points).size <= size <= points.size
    invariant begins_with(points, old points)
      and identical(drifted(field, start, plan.way, plan.longest_step, taken), speck)

    if creep.size_if_stalled(field, speck, plan.way, points.size) is some(kept) {
      points.truncate(kept)
      return Trail { points, ending: :stalled }
    }

    proof either_side_will_do(field, speck.point, points[points.size - 1])
    next = match speck.step(field, plan.way, plan.longest_step) {
      :moved(moved) => moved
      :at_edge => return Trail { points, ending: :edge }
      :at_obstacle => return Trail { points, ending: :obstacle }
      :stalled => return Trail { points, ending: :stalled }
    }

    move = Move.of(field, taken + 1, speck, next)
    prove identical(drifted(field, start, plan.way, plan.longest_step, taken + 1), next)
    match judge(move) {
      :go_on => add_step(field, edit points, speck, next)
      :closed if plan.way is :downstream => {
        // One move can go most of the way around a grid, and the start is somewhere along it.
        middle = speck.point + (move.to - move.from) / 2.0
        is_joined = join_exactly(field, edit points, speck, points[0], near: middle)
        return Trail { points, ending: if is_joined { :closed } else { :cycle } }
      }

      // Going upstream, the start already has the other half of the line running from it.
      :crowded | :closed => return Trail { points, ending: :crowded }
      :cycle => return Trail { points, ending: :cycle }
    }

    arrival = targets.arrival(move.from, next, plan.way, plan.disc_share)
    if arrival != passing { passing = none }
    if passing is none and arrival is some(index) {
      unjoined = points.size
      if join_exactly(field, edit points, next, targets.stops[index].at) {
        if ends_at(index, move, next) { return Trail { points, ending: :stop(index) } }
        points.truncate(unjoined)
        passing = index
      }
    }

    speck = next
  }

  Trail { points, ending: :step_limit }
}

// Joins a line to a point, as `join` does, and then jumps any seam to end at its very coordinates.
fn join_exactly(
  field: Field,
  edit points: List<Vec>,
  from: Speck,
  target: Vec,
  near: Vec? = none,
) -> Bool {
  proved require leads_to(field, points, from)
  claim begins_with(points, old points)
  claim if result {
    stays_in_open_cells(field, points) and points[points.size - 1] == target
  } else {
    identical(points, old points)
  }

  end = join(field, edit points, from, target, near) else return false
  jump_to(proof_only(field), edit points, proof_only(end), target)
  true
}

// Extends a line straight to a point in the speck's cell or a neighboring one, and returns a speck
// that's there. If a masked cell or the grid's edge is in the way, this changes nothing. It goes
// the way around that's shorter from `near`, or else from the speck, and to either side of a seam.
pub fn join(
  field: Field,
  edit points: List<Vec>,
  from: Speck,
  target: Vec,
  near: Vec? = none,
) -> Speck? {
  proved require leads_to(field, points, from)
  claim begins_with(points, old points)
  claim if result is some(arrived) {
    leads_to(field, points, arrived) and is_same_place(field, arrived.point, target)
  } else {
    identical(points, old points)
  }

  laps = from.laps - field.wrap().laps_in(target - (near else from.point))
  unjoined = points.size
  var speck = from
  for _ in 0..3 {
    if field.is_same_place(speck.point, target) { break }
    :moved(next) = speck.step_toward(field, target, laps) else break
    add_step(field, edit points, speck, next)
    speck = next
  }

  if field.is_same_place(speck.point, target) { return speck }
  points.truncate(unjoined)
  none
}
