// Traces the curve of one arm, and notes the saddles that it meets on the way.

import ./agreement { first_arm, is_caught, meets, owner, sets_out_along, speck_after }
import ./arms { Arm, Departure, arm_of, saddle_of, side_of }
import ./catching { catches }
import ./creeping
import ./cycles { CycleWatch }
import ./field { Field }
import ./lines { Line }
import ./options { Options }
import ./pairing { are_arms }
import ./patch { Vec, has_no_nan }
import ./rules {
  a_line_can_be_reversed, could_end, has_possible_endings, is_sound, seen_from, stays_in_open_cells,
}
import ./speck { Speck, Way }
import ./targets { Targets, a_disc_is_within_reach }
import ./trails { Move, Plan, Trail, begins_with, leads_to }

// A curve starts as a straight line, for this share of the radius of its saddle's disc.
const first_stride = 0.01

// What came of following an arm. `met` has the arms along which it came within reach of a saddle,
// in that order, and `partner` is the one that it ended along.
pub data Curve { line: Line? = none, met: List<Arm> = [], partner: Arm? = none }

// Traces the arms that run one way.
pub data Tracer { field: read Field, targets: read Targets, options: Options, way: Way }

pub fn Tracer.arm_count(self) -> Int { arms.count_for(@targets.stops.size) }

pub spec fn Tracer.has_arm(self, arm: Arm) -> Bool { 0 <= arm < first_arm(@targets.stops.size) }

pub spec fn Tracer.is_set_up(self) -> Bool { @targets.suits(@field, @options.reach) }

pub spec fn Tracer.meets_all(self, arm: Arm, met: [Arm]) -> Bool {
  every other in met { meets(self, arm, other) }
}

// A line sets out from its arm's saddle. It ends at no saddle but its partner's, and at no other
// stop unless it's caught there.
pub spec fn Tracer.is_line_of(self, arm: Arm, partner: Arm?, found: Line?) -> Bool {
  line = found else return true
  (near, far) = if @way is :downstream {
    (line.upstream, line.downstream)
  } else {
    (line.downstream, line.upstream)
  }

  is_sound(@field, @targets.stops, line)
    and has_possible_endings(@targets.stops, @options.max_steps, line)
    and (near is :stop(saddle) and saddle == owner(arm) and @targets.stops[saddle].kind is :saddle)
    and sets_out_along(
      self,
      arm,
      if @way is :downstream { line.points } else { line.points.reversed() },
    )
    and match far {
      :stop(end) if @targets.stops[end].kind is :saddle =>
        partner is some(other) and owner(other) == end
      :stop(end) => not @is_set_up() or is_caught(self, arm, end)
      else => true
    }
}

pub spec fn Tracer.is_curve_of(self, arm: Arm, curve: Curve) -> Bool {
  @is_line_of(arm, curve.partner, curve.line)
    and are_arms(curve.met, @arm_count())
    and (not @is_set_up() or @meets_all(arm, curve.met))
}

pub spec fn Tracer.are_curves(self, curves: [Curve]) -> Bool {
  curves.size == @arm_count() and every arm, curve in curves { @is_curve_of(arm, curve) }
}

// Returns each arm's curve as far as the first saddle that it meets, if it meets one.
pub fn Tracer.curves_to_first_saddles(self) -> List<Curve> {
  claim @are_curves(result)

  List.filled_by(@arm_count(), arm => @curve_of(arm, _ => true))
}

// Traces each curve again to its own end, unless the first arm that it met also met it first.
pub fn Tracer.extend_past_saddles(self, edit curves: [Curve], opposite: [Curve]) {
  proved require curves.size == @arm_count() and opposite.size == curves.size
  proved require every curve in curves { are_arms(curve.met, curves.size) }
  claim if @are_curves(old curves) { @are_curves(curves) }

  for arm, edit curve in curves {
    if curve.met.first() is some(other) and opposite[other].met.first() != arm {
      curve = @curve_of(arm, _ => false)
    }
  }
}

// Returns an arm's line as far as its partner, or to its own end if it has none.
pub fn Tracer.line_to(self, arm: Arm, take curve: Curve, partner: Arm?) -> Line? {
  require 0 <= arm < @arm_count()
  claim if @is_line_of(arm, (old curve).partner, (old curve).line) {
    @is_line_of(arm, partner, result)
  }

  if curve.partner == partner { return take curve.line }
  @curve_of(arm, other => other == partner).line
}

// Returns the arm along which a curve comes to a saddle, from a point where it's closing in.
// However skewed the saddle is, that's the arm that points toward the point.
pub fn Tracer.arm_met(self, saddle: Int, from: Vec) -> Arm? {
  require 0 <= saddle < @targets.stops.size
  claim never panics
  claim terminates
  claim if result is some(arm) { arm >= 0 and owner(arm) == saddle }

  leads = arms.departures(@field, @targets.stops[saddle].at, @way.opposite())
    .map(departure => @targets.distance_along(saddle, departure.direction, from))
  side = try leads.find_max_by(lead => lead)
  if leads[side] > 0.0 { arm_of(saddle, side) } else { none }
}

// The first stride of an arm, and the speck at the end of it.
pub data Start { points: List<Vec>, speck: Speck, direction: Vec }

// There's no start if the arm is missing, or goes straight off the grid or into a masked cell.
pub fn Tracer.set_out(self, arm: Arm) -> Start? {
  require 0 <= arm < @arm_count()
  claim never panics
  claim terminates
  claim if result is some(start) {
    @targets.stops[owner(arm)].kind is :saddle
      and leads_to(@field, start.points, start.speck)
      and start.points[0] == @targets.stops[owner(arm)].at
  }

  stop = @targets.stops[saddle_of(arm)]
  if stop.kind is not :saddle { return none }
  Departure { speck, direction } = try arms.departures(@field, stop.at, @way).get(side_of(arm))
  var points: List<Vec> = [stop.at]
  end = try trails.join(
    @field,
    edit points,
    speck,
    @field.wrapped(@targets.toward_rim(saddle_of(arm), direction, first_stride)),
  )
  Start { points, speck: end, direction }
}

// So the same curve can't be listed under both of a saddle's numbers.
pub proof fn arms_of_a_saddle_differ(tracer: Tracer, saddle: Int) {
  require 0 <= saddle < tracer.targets.stops.size
  claim if tracer.set_out(first_arm(saddle)) is some(first)
      and tracer.set_out(first_arm(saddle) + 1) is some(second) {
    first.direction != second.direction
  }
}

// Traces an arm, and passes each saddle unless it meets an arm there that `ends_along` accepts.
// There's no line if the arm has no start, or can't leave the saddle.
fn Tracer.curve_of(self, arm: Arm, ends_along: fn(Arm) -> Bool) -> Curve {
  require 0 <= arm < @arm_count()
  claim @is_curve_of(arm, result)
  claim if result.partner is some(other) { ends_along(other) }

  // A curve that's caught is only drawn as far as the stop's reach. A saddle that it meets after
  // that, and before it's caught, still comes first.
  (curve, caught_at) = @curve_until_caught(arm, ends_along)
  steps = caught_at else return curve
  onward = @look_for_saddles(arm, ends_along, steps)
  if onward.partner is none { Curve { ..curve, met: onward.met } } else { onward }
}

// Ends a curve where it comes within reach of a stop that catches it. If the speck goes on from
// there to pass a saddle before it's caught, this also returns the step at which it's caught.
fn Tracer.curve_until_caught(self, arm: Arm, ends_along: fn(Arm) -> Bool) -> (Curve, Int?) {
  require 0 <= arm < @arm_count()
  claim @is_curve_of(arm, result.0)
  claim if result.0.partner is some(other) { ends_along(other) }

  start = @set_out(arm) else return (Curve {}, none)
  var curve = Curve {}, trials = Trials {}
  trail = @trail_from(start, @options.max_steps, (stop, move, speck) => {
    invariant if @is_set_up() { @meets_all(arm, curve.met) }

    proof a_visit_counts(self, arm, stop, move, speck)
    if @targets.stops[stop].kind is :saddle {
      curve.ends_on_meeting(@arm_met(stop, move.from), ends_along)
    } else {
      trials.show_a_catch(self, stop, move, speck)
    }
  })

  if trail.points.size < 2 { return (Curve {}, none) }
  curve.line = @line_from(saddle_of(arm), trail)
  (curve, trials.caught_past_a_saddle)
}

// Traces an arm for this many steps, and lets no stop catch it. The curve only has a line if it
// ends at a saddle, since any other may have been cut short.
fn Tracer.look_for_saddles(self, arm: Arm, ends_along: fn(Arm) -> Bool, steps: Int) -> Curve {
  require 0 <= arm < @arm_count()
  claim @is_curve_of(arm, result)
  claim if result.partner is some(other) { ends_along(other) }

  start = @set_out(arm) else return Curve {}
  var curve = Curve {}
  trail = @trail_from(start, min(steps, @options.max_steps), (stop, move, speck) => {
    invariant if @is_set_up() { @meets_all(arm, curve.met) }

    proof a_visit_counts(self, arm, stop, move, speck)
    @targets.stops[stop].kind is :saddle
      and curve.ends_on_meeting(@arm_met(stop, move.from), ends_along)
  })

  if trail.points.size < 2 { return Curve {} }
  if trail.ending is :stop(_) { curve.line = @line_from(saddle_of(arm), trail) }
  curve
}

// Follows a speck on from an arm's first stride, with the steps and limits of a dividing curve.
inline fn Tracer.trail_from(
  self,
  take start: Start,
  max_steps: Int,
  ends_at: fn(Int, Move, Speck) -> Bool,
) -> Trail {
  proved require leads_to(@field, start.points, start.speck) and has_no_nan(start.points[0])
  claim result.is_sound(@field, @targets.stops, (old start).points[0])
  claim begins_with(result.points, (old start).points)
  claim could_end(@targets.stops, max_steps, result.points.size, @way, result.ending)

  Start { points, speck, direction } = take start
  plan = Plan {
    way: @way,
    longest_step: F64.infinity(),
    max_steps,
    disc_share: 1.0,
    creeping_steps: creeping.steps_for_a_connection,
  }

  var watch = CycleWatch(speck.point, direction, @field.cell_size(speck.cell), @field.wrap())
  reach = @options.reach
  trails.follow(@field, @targets, points, speck, plan, move => watch.judge(move, reach), ends_at)
}

// Puts a trail that set out from a saddle in the order of the flow.
fn Tracer.line_from(self, saddle: Int, take trail: Trail) -> Line {
  proved require stays_in_open_cells(@field, trail.points)
  claim stays_in_open_cells(@field, result.points)
  claim identical(
    if @way is :downstream { result.points } else { result.points.reversed() },
    (old trail).points,
  )

  proof a_line_can_be_reversed(@field, trail.points)
  match @way {
    :downstream => Line { points: trail.points, upstream: :stop(saddle), downstream: trail.ending }
    :upstream => Line {
      points: trail.points.reversed(),
      upstream: trail.ending,
      downstream: :stop(saddle),
    }
  }
}

// Notes any arm along which the curve has come to a saddle, and says whether it ends there.
fn Curve.ends_on_meeting(edit self, met: Arm?, ends_along: fn(Arm) -> Bool) -> Bool {
  other = met else return false
  @met.push_unique(other)
  if not ends_along(other) { return false }
  @partner = other
  true
}

// What came of the specks that were sent on ahead of a curve, to see whether a stop catches it.
type Trials {
  // The step at which each stop last lost the speck. Its visits until then have been tried already.
  lost_at: Map<Int, Int> = Map(),

  // The step at which the speck was caught, if it passed a saddle on the way.
  caught_past_a_saddle: Int? = none,
}

// Says whether a stop catches a curve that has come within its reach by this move.
fn Trials.show_a_catch(edit self, tracer: Tracer, stop: Int, move: Move, speck: Speck) -> Bool {
  require 0 <= stop < tracer.targets.stops.size, tracer.field.has_cell(speck.cell)
  claim if result and speck.is_afloat(tracer.field) {
    catches(tracer.field, tracer.targets, tracer.way, stop, speck)
  }

  if move.count <= (@lost_at.get(stop) else 0) { return false }
  Tracer { field, targets, options, way } = tracer
  trial = catching.drift_on(field, targets, options, way, stop, speck)
  last = move.count + (trial.path.size - 1)
  if not trial.is_caught {
    @lost_at[stop] = last
  } else if trial.path.any(later => targets.is_at_a_saddle(later)) {
    @caught_past_a_saddle = last
  }

  trial.is_caught
}

// A speck that sets out along the arm comes into the stop's disc by this move.
spec fn Tracer.visits(self, arm: Arm, stop: Int, move: Move, speck: Speck) -> Bool {
  @has_arm(arm)
    and @set_out(arm) is some(start)
    and 1 <= move.count <= @options.max_steps
    and speck_after(self, start, move.count - 1) is some(before)
    and identical(speck_after(self, start, move.count), speck)
    and identical(move.from, seen_from(@field, speck.cell, before.point))
    and @targets.has_in_disc(stop, speck.point, 1.0)
}

// Such a visit is all that it takes to meet an arm there, or to be caught by a trial from there.
proof fn a_visit_counts(tracer: Tracer, arm: Arm, stop: Int, move: Move, speck: Speck) {
  require 0 <= stop < tracer.targets.stops.size

  spec is_visit = tracer.is_set_up() and tracer.visits(arm, stop, move, speck)
  claim if is_visit and tracer.arm_met(stop, move.from) is some(other) { meets(tracer, arm, other) }
  claim if is_visit and catches(tracer.field, tracer.targets, tracer.way, stop, speck) {
    is_caught(tracer, arm, stop)
  }

  if is_visit {
    a_disc_is_within_reach(tracer.targets, tracer.field, tracer.options.reach, stop, speck.point)
  }
}
