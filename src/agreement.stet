// What it means for the dividing curves to keep to their arms, for a stop to catch one, and for
// both ends to agree on a connection. This is only for claims.

import ./arms { Arm }
import ./catching { catches }
import ./field { Field }
import ./lines { Ending, Line }
import ./options { Options }
import ./patch { Vec }
import ./rules { is_within_reach, seen_from }
import ./speck { Speck }
import ./stops { Stop }
import ./targets { Targets }
import ./tracer { Start, Tracer }
import ./trails { begins_with, drifted }

// Each stop owns two arms in a row. The claims say so apart from arms.stet, which they judge.
pub spec fn first_arm(stop: Int) -> Arm { 2 * stop }
pub spec fn owner(arm: Arm) -> Int { arm / 2 }

// Where a speck is this many steps after an arm's first stride, if it gets so far.
pub spec fn speck_after(tracer: Tracer, start: Start, steps: Int) -> Speck? {
  drifted(tracer.field, start.speck, tracer.way, F64.infinity(), steps)
}

// A speck that sets out along the arm comes within reach of the other arm's saddle, along that arm.
pub spec fn meets(tracer: Tracer, arm: Arm, other: Arm) -> Bool {
  opaque

  tracer.has_arm(arm)
    and tracer.has_arm(other)
    and tracer.set_out(arm) is some(start)
    and any steps in 0..tracer.options.max_steps {
      speck_after(tracer, start, steps) is some(from)
        and speck_after(tracer, start, steps + 1) is some(to)
        and is_within_reach(
          tracer.field,
          tracer.targets.stops[owner(other)].at,
          to.point,
          tracer.options.reach,
        )
        and tracer.arm_met(owner(other), seen_from(tracer.field, to.cell, from.point)) == other
    }
}

// A speck that sets out along the arm comes within reach of the stop, and is caught from there.
pub spec fn is_caught(tracer: Tracer, arm: Arm, stop: Int) -> Bool {
  opaque

  tracer.has_arm(arm)
    and 0 <= stop < tracer.targets.stops.size
    and tracer.set_out(arm) is some(start)
    and any steps in 0..tracer.options.max_steps {
      speck_after(tracer, start, steps + 1) is some(speck)
        and is_within_reach(
          tracer.field,
          tracer.targets.stops[stop].at,
          speck.point,
          tracer.options.reach,
        )
        and catches(tracer.field, tracer.targets, tracer.way, stop, speck)
    }
}

// The points begin with the arm's first stride.
pub spec fn sets_out_along(tracer: Tracer, arm: Arm, points: [Vec]) -> Bool {
  tracer.has_arm(arm) and tracer.set_out(arm) is some(start) and begins_with(points, start.points)
}

// The arms that a curve leaves by and arrives by.
pub data Ends { leaving: Arm?, arriving: Arm? }

// An end of a curve has an arm just if it's at a saddle, and then it's one of that saddle's.
spec fn is_arm_at(stops: [Stop], ending: Ending, arm: Arm?) -> Bool {
  if ending is :stop(at) and stops.get(at) is some(stop) and stop.kind is :saddle {
    arm is some(number) and number >= 0 and owner(number) == at
  } else {
    arm is none
  }
}

// The curve is along these arms. If it has two, each of them meets the other, and if it has one,
// any stop at its far end catches it.
pub spec fn is_along_arms(down: Tracer, up: Tracer, line: Line, ends: Ends) -> Bool {
  is_arm_at(down.targets.stops, line.upstream, ends.leaving)
    and is_arm_at(down.targets.stops, line.downstream, ends.arriving)
    and match (ends.leaving, ends.arriving) {
      (some(from), some(to)) =>
        sets_out_along(down, from, line.points) and meets(down, from, to) and meets(up, to, from)
      (some(from), none) => sets_out_along(down, from, line.points)
        and (line.downstream is not :stop(end) or is_caught(down, from, end))
      (none, some(to)) => sets_out_along(up, to, line.points.reversed())
        and (line.upstream is not :stop(end) or is_caught(up, to, end))
      (none, none) => false
    }
}

// No two curves have an arm in common.
pub spec fn are_apart(all_ends: [Ends]) -> Bool {
  every at, ends in all_ends {
    every earlier in 0..at {
      (ends.leaving is none or ends.leaving != all_ends[earlier].leaving)
        and (ends.arriving is none or ends.arriving != all_ends[earlier].arriving)
    }
  }
}

pub spec fn are_along_arms(down: Tracer, up: Tracer, curves: [Line], all_ends: [Ends]) -> Bool {
  all_ends.size == curves.size
    and every at, line in curves { is_along_arms(down, up, line, all_ends[at]) }
}

pub spec fn keep_to_their_arms(
  field: Field,
  targets: Targets,
  options: Options,
  curves: [Line],
) -> Bool {
  down = Tracer { field, targets, options, way: :downstream }
  up = Tracer { field, targets, options, way: :upstream }
  any all_ends: List<Ends> {
    are_along_arms(down, up, curves, all_ends) and are_apart(all_ends)
  }
}

// Some arm leaves the first saddle and meets an arm of the second, which meets it in turn.
pub spec fn both_agree(
  field: Field,
  targets: Targets,
  options: Options,
  from: Int,
  to: Int,
) -> Bool {
  down = Tracer { field, targets, options, way: :downstream }
  up = Tracer { field, targets, options, way: :upstream }
  any leaving in first_arm(from)..first_arm(from + 1) {
    any arriving in first_arm(to)..first_arm(to + 1) {
      meets(down, leaving, arriving) and meets(up, arriving, leaving)
    }
  }
}

// One of the saddle's arms that run this way is caught by the stop.
pub spec fn is_caught_from(tracer: Tracer, saddle: Int, stop: Int) -> Bool {
  any arm in first_arm(saddle)..first_arm(saddle + 1) { is_caught(tracer, arm, stop) }
}
