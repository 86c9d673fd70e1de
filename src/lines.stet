// Follows a speck until there's a reason to end its line, and records that reason.

import ./field { Field }
import ./patch { Vec }
import ./speck { Speck, Way }
import ./targets { Targets }

pub type Ending =
  // At the stop that has this position in the skeleton's list.
  | stop(Int)

  // On the outer edge of the grid.
  | edge

  // On the border of a masked cell.
  | obstacle

  // Where the flow has all but died out, as it does in a calm cell.
  | stalled

  // A streamline came too near to another line, or to an earlier lap of its own.
  | crowded

  // A streamline came back to its start, so its first and last points are the same.
  | closed

  // It had settled into a loop, and would only have gone around again.
  | cycle

  // It was given up after max_steps.
  | step_limit

// The points are in the order that a speck would pass them. A line ends twice: `upstream` says why
// at its first point, and `downstream` at its last.
pub data Line { points: List<Vec>, upstream: Ending, downstream: Ending }

// A line as it was followed, which is against the flow if it was followed upstream.
pub data Trail { points: List<Vec>, ending: Ending }

// Makes one line of two trails that were followed each way from the same point.
pub fn of_halves(behind: Trail, ahead: Trail) -> Line {
  var points = behind.points.reversed()
  points.extend(ahead.points[1..])
  Line { points, upstream: behind.ending, downstream: ahead.ending }
}

pub data Plan {
  way: Way,
  longest_step: F64,
  max_steps: Int,

  // How much of each stop's disc counts as arriving.
  disc_share: F64,
}

// What the caller of `follow` makes of a step. Only a step that gets `go_on` is added to the line.
pub type Verdict = go_on | crowded | closed | cycle

// Extends a line, whose last point is where the speck is, until it ends.
pub fn follow(
  field: Field,
  targets: Targets,
  take points: List<Vec>,
  start: Speck,
  plan: Plan,
  judge: fn(Speck, Speck) -> Verdict,
) -> Trail {
  var speck = start
  for _ in 0..plan.max_steps {
    next = match speck.step(field, plan.way, plan.longest_step) {
      :moved(moved) => moved
      :at_edge => return Trail { points, ending: :edge }
      :at_obstacle => return Trail { points, ending: :obstacle }
      :stalled => return Trail { points, ending: :stalled }
    }

    match judge(speck, next) {
      :go_on => points.push(next.point)
      :crowded => return Trail { points, ending: :crowded }
      :closed => {
        is_joined = join(field, edit points, speck, points[0]) is not none
        return Trail { points, ending: if is_joined { :closed } else { :cycle } }
      }
      :cycle => return Trail { points, ending: :cycle }
    }

    if targets.arrival(speck.point, next, plan.way, plan.disc_share) is some(index) {
      if join(field, edit points, next, targets.stops[index].at) is not none {
        return Trail { points, ending: :stop(index) }
      }
    }

    speck = next
  }

  Trail { points, ending: :step_limit }
}

// Extends a line straight to a point in the speck's cell or a neighboring one, and returns a speck
// that's there. If a masked cell or the grid's edge is in the way, this changes nothing.
pub fn join(field: Field, edit points: List<Vec>, from: Speck, target: Vec) -> Speck? {
  var speck = from, added = List<Vec>()
  for _ in 0..3 {
    if speck.point == target { break }
    :moved(next) = speck.step_toward(field, target) else return none
    added.push(next.point)
    speck = next
  }

  if speck.point != target { return none }
  points.extend(added)
  speck
}
