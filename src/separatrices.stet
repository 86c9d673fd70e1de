// Traces the curves that divide the flow: two that leave each saddle, and two that arrive at it.

import vectors { vec2 }
import ./field { Field }
import ./gate { Gate, closing_share }
import ./kinds
import ./lines { Ending, Line, Plan, Verdict }
import ./options { Options }
import ./patch { Slopes, Vec }
import ./rules { is_sound }
import ./speck { Speck, Way }
import ./targets { Targets }

// A curve starts as a straight line, for this share of the radius of its saddle's disc.
const first_stride = 0.01

// How a curve sets out from its saddle. The speck is at the saddle.
type Arm { speck: Speck, direction: Vec, way: Way }

pub fn trace_all(field: Field, targets: Targets, options: Options) -> List<Line> {
  claim every line in result { is_sound(field, targets.stops, line) }

  var traced = List<Line>()

  // A curve between two saddles is found from both of its ends, and should only be listed once. For
  // each pair of stops, this has the side from which each downstream curve arrived.
  var arrivals = Map<(Ending, Ending), List<Vec>>()
  for way in [Way.downstream, :upstream] {
    for saddle, stop in targets.stops {
      if stop.kind is not :saddle { continue }
      for arm in arms_of(field, stop.at, way) {
        line = trace_arm(field, targets, saddle, arm, options) else continue
        if line.downstream is :stop(end) and line.upstream is :stop(_) {
          side = targets.side_of(end, line.points)
          edit sides = arrivals.get_or_insert((line.upstream, line.downstream), [])
          if way is :downstream {
            sides.push(side)
          } else if sides.any(other => other.dot(side) > 0.0) {
            continue
          }
        }

        traced.push(line)
      }
    }
  }

  traced
}

// Returns a direction along which a saddle's flow goes straight out (downstream) or straight in.
// It's an eigenvector, by whichever formula doesn't cancel, so a part that should be zero is.
fn axis_of(slopes: Slopes, way: Way) -> Vec {
  Slopes { per_x, per_y } = slopes
  half = (per_x.x - per_y.y) / 2.0
  root = (half * half + per_y.x * per_x.y).sqrt() * way.sign
  axis = if half * root >= 0.0 { vec2(root + half, per_x.y) } else { vec2(per_y.x, root - half) }
  axis / axis.max_abs_component()
}

// A saddle on a border has different slopes in each cell, and a cell only speaks for the directions
// that point into it. Two cells both give one that runs along their border.
fn arms_of(field: Field, saddle: Vec, way: Way) -> List<Arm> {
  claim every arm in result { arm.speck.is_afloat(field) and arm.speck.point == saddle }
  claim result.size <= 2

  var arms = List<Arm>()
  for cell in field.open_cells_at(saddle) {
    speck = Speck { cell, place: field.place_in(cell, saddle), point: saddle }
    axis = axis_of(kinds.slopes_in(field, cell, speck.place), way)
    for direction in [axis, -axis] {
      points_inward = speck.cell_ahead(field, direction) == cell
      if points_inward and arms.all(arm => arm.direction != direction) {
        arms.push(Arm { speck, direction, way })
      }
    }
  }

  // With a masked cell at its corner, a saddle's three open cells can each give one.
  arms.truncate(2)
  arms
}

// Returns none if the arm goes straight off the grid or into a masked cell, or can't leave the
// saddle.
fn trace_arm(field: Field, targets: Targets, saddle: Int, arm: Arm, options: Options) -> Line? {
  proved require 0 <= saddle < targets.stops.size
  proved require arm.speck.is_afloat(field) and arm.speck.point == targets.stops[saddle].at
  claim if result is some(line) { is_sound(field, targets.stops, line) }

  Arm { speck, direction, way } = arm
  var points: List<Vec> = [speck.point]
  start =
    try lines.join(field, edit points, speck, targets.toward_rim(saddle, direction, first_stride))

  var watch = CycleWatch {
    gate: Gate { at: start.point, heading: direction },
    unit: field.cell_size(start.cell),
  }

  plan = Plan { way, longest_step: F64.infinity(), max_steps: options.max_steps, disc_share: 1.0 }
  trail = lines.follow(field, targets, points, start, plan, (from, to) => {
    watch.judge(field, from, to, options.reach)
  })

  if trail.points.size < 2 { return none }
  match way {
    :downstream => Line { points: trail.points, upstream: :stop(saddle), downstream: trail.ending }
    :upstream => Line {
      points: trail.points.reversed(),
      upstream: trail.ending,
      downstream: :stop(saddle),
    }
  }
}

// Looks for a line that has settled into a loop. The gate moves up to the speck each time that the
// count of steps doubles, so sooner or later it stands on the loop for a whole lap.
type CycleWatch { gate: Gate, unit: Vec, lap: F64 = 0.0, steps: Int = 0, moves_at: Int = 16 }

fn CycleWatch.judge(edit self, field: Field, from: Speck, to: Speck, reach: F64) -> Verdict {
  if @gate.gap(from.point, to.point, @unit) is some(gap) {
    if gap <= min(reach, closing_share * @lap) { return :cycle }
  }

  @lap += ((to.point - from.point) / @unit).length()
  @steps += 1
  if @steps == @moves_at {
    @gate = Gate { at: to.point, heading: to.point - from.point }
    @unit = field.cell_size(to.cell)
    @lap = 0.0
    @moves_at *= 2
  }

  :go_on
}
