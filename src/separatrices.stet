// Traces the curves that divide the flow: two that leave each saddle, and two that arrive at it.
// A curve only ends at a saddle if the arm that it arrives along comes back to it, and only ends
// at another stop if that stop catches it.

import ./agreement {
  Ends, are_along_arms, are_apart, first_arm, is_along_arms, keep_to_their_arms, meets,
}
import ./arms { Arm }
import ./field { Field }
import ./lines { Line }
import ./options { Options }
import ./pairing { Pairs }
import ./rules { has_no_extra_curves, has_possible_endings, is_sound }
import ./targets { Targets }
import ./tracer { Tracer }
import ./arms

// How many of a stop's arriving arms have a curve, once this many arms of each way have been
// listed.
spec fn listed(pairs: Pairs, stop: Int, leaving: Int, arriving: Int) -> Int {
  Int(is_listed(pairs, first_arm(stop), leaving, arriving))
    + Int(is_listed(pairs, first_arm(stop) + 1, leaving, arriving))
}

spec fn is_listed(pairs: Pairs, arm: Arm, leaving: Int, arriving: Int) -> Bool {
  if pairs.of_arriving.get(arm) is some(some(partner)) { partner < leaving } else { arm < arriving }
}

// A curve's arms are among those that have been listed by then.
spec fn were_listed(pairs: Pairs, ends: Ends, leaving: Int, arriving: Int) -> Bool {
  (ends.leaving is not some(from) or from < leaving)
    and (ends.arriving is not some(to) or is_listed(pairs, to, leaving, arriving))
}

pub fn trace_all(field: Field, targets: Targets, options: Options) -> List<Line> {
  claim every line in result { is_sound(field, targets.stops, line) }
  claim every line in result { has_possible_endings(targets.stops, options.max_steps, line) }
  claim if targets.suits(field, options.reach) {
    keep_to_their_arms(field, targets, options, result)
  }

  claim every at, stop in targets.stops {
    if stop.kind is :saddle { has_no_extra_curves(result, at) }
  }

  // Most arms meet no saddle, or agree with the first arm that they meet. Only the rest have to be
  // followed any farther.
  down = Tracer { field, targets, options, way: :downstream }
  up = Tracer { field, targets, options, way: :upstream }
  var leaving = down.curves_to_first_saddles(), arriving = up.curves_to_first_saddles()
  down.extend_past_saddles(edit leaving, arriving)
  up.extend_past_saddles(edit arriving, leaving)
  pairs = pairing.pair_up(leaving.map(curve => curve.met), arriving.map(curve => curve.met))

  prove every arm, partner in pairs.of_leaving {
    if down.is_set_up() and partner is some(other) {
      meets(down, arm, other) and meets(up, other, arm)
    }
  }

  var traced = List<Line>()
  spec var all_ends = List<Ends>()
  for arm, curve in take leaving {
    invariant if down.is_set_up() { are_along_arms(down, up, traced, all_ends) }
    invariant are_apart(all_ends) and all_ends.size == traced.size
    invariant every ends in all_ends { were_listed(pairs, ends, arm, 0) }
    invariant every at, stop in targets.stops {
      if stop.kind is :saddle {
        traced.count(line => line.upstream == :stop(at))
            <= Int(first_arm(at) < arm) + Int(first_arm(at) + 1 < arm)
          and traced.count(line => line.downstream == :stop(at)) <= listed(pairs, at, arm, 0)
      }
    }

    line = down.line_to(arm, curve, pairs.of_leaving[arm]) else continue
    spec joins = line.downstream is :stop(at) and targets.stops[at].kind is :saddle
    spec ends = Ends { leaving: arm, arriving: if joins { pairs.of_leaving[arm] } else { none } }
    prove if down.is_set_up() { is_along_arms(down, up, line, ends) }
    spec all_ends = all_ends + [ends]
    traced.push(line)
  }

  // An arriving arm that has a partner is already listed, as the end of its partner's curve.
  for arm, curve in take arriving {
    invariant if down.is_set_up() { are_along_arms(down, up, traced, all_ends) }
    invariant are_apart(all_ends) and all_ends.size == traced.size
    invariant every ends in all_ends { were_listed(pairs, ends, pairs.of_leaving.size, arm) }
    invariant every at, stop in targets.stops {
      if stop.kind is :saddle {
        traced.count(line => line.upstream == :stop(at)) <= 2
          and traced.count(line => line.downstream == :stop(at))
            <= listed(pairs, at, pairs.of_leaving.size, arm)
      }
    }

    if pairs.of_arriving[arm] is not none { continue }
    line = up.line_to(arm, curve, none) else continue
    spec ends = Ends { leaving: none, arriving: arm }
    prove if down.is_set_up() { is_along_arms(down, up, line, ends) }
    spec all_ends = all_ends + [ends]
    traced.push(line)
  }

  traced
}
