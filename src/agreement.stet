// What it means for the dividing curves to keep to their arms, and for both ends to agree on a
// connection. This is only for claims.

import ./lines { begins_with, drifted }
import ./patch { Vec }
import ./rules { is_within_reach }
import ./separatrices { Tracer }

// A speck that sets out along the arm comes within reach of the other arm's saddle, along that arm.
pub spec fn meets(tracer: Tracer, arm: Int, other: Int) -> Bool {
  opaque

  tracer.has_arm(arm)
    and tracer.has_arm(other)
    and tracer.set_out(arm) is some(start)
    and any steps in 0..tracer.options.max_steps {
      drifted(tracer.field, start.speck, tracer.plan(), steps) is some(from)
        and drifted(tracer.field, start.speck, tracer.plan(), steps + 1) is some(to)
        and is_within_reach(
          tracer.field,
          tracer.targets.stops[other / 2].at,
          to.point,
          tracer.options.reach,
        )
        and tracer.arm_met(other / 2, from.point) == other
    }
}

// The points begin with the arm's first stride.
pub spec fn sets_out_along(tracer: Tracer, arm: Int, points: [Vec]) -> Bool {
  tracer.has_arm(arm) and tracer.set_out(arm) is some(start) and begins_with(points, start.points)
}
