// Traces the curve of one arm, and notes the saddles that it meets on the way.

import ./agreement { first_arm, is_caught, meets, owner, sets_out_along }
import ./arms { Arm, Departure, arm_of, saddle_of, side_of }
import ./catching
import ./creeping
import ./cycles { CycleWatch }
import ./field { Field }
import ./lines { Line }
import ./options { Options }
import ./pairing { are_arms }
import ./patch { Vec }
import ./rules { a_line_can_be_reversed, has_possible_endings, is_sound }
import ./speck { Speck, Way }
import ./targets { Targets, a_disc_is_within_reach }
import ./trails { Plan, leads_to }

// A curve starts as a straight line, for this share of the radius of its saddle's disc.
const first_stride = 0.01

// What came of following an arm. `met` has the arms along which it came within reach of a saddle,
// in that order, and `partner` is the one that it ended along.
pub data Curve { line: Line? = none, met: List<Arm> = [], partner: Arm? = none }

// Follows the arms that run one way.
pub data Tracer { field: read Field, targets: read Targets, options: Options, way: Way }

pub fn Tracer.arm_count(self) -> Int { arms.count_for(@targets.stops.size) }

pub spec fn Tracer.has_arm(self, arm: Arm) -> Bool { 0 <= arm < first_arm(@targets.stops.size) }

pub spec fn Tracer.is_set_up(self) -> Bool { @targets.suits(@field, @options.reach) }

pub spec fn Tracer.meets_all(self, arm: Arm, met: [Arm]) -> Bool {
  every other in met { meets(self, arm, other) }
}

pub fn Tracer.plan(self) -> Plan {
  Plan {
    way: @way,
    longest_step: F64.infinity(),
    max_steps: @options.max_steps,
    disc_share: 1.0,
    creeping_steps: creeping.steps_for_a_connection,
  }
}

// A line sets out from its arm's saddle. It ends at no saddle but its partner's, and at no other
// stop unless it's caught there.
pub spec fn Tracer.is_line_of(self, arm: Arm, partner: Arm?, found: Line?) -> Bool {
  line = found else return true
  (near, far) = if @way is :downstream {
    (line.upstream, line.downstream)
  } else {
    (line.downstream, line.upstream)
  }

  is_sound(@field, @targets.stops, line)
    and has_possible_endings(@targets.stops, @options.max_steps, line)
    and (near is :stop(saddle) and saddle == owner(arm) and @targets.stops[saddle].kind is :saddle)
    and sets_out_along(
      self,
      arm,
      if @way is :downstream { line.points } else { line.points.reversed() },
    )
    and match far {
      :stop(end) if @targets.stops[end].kind is :saddle =>
        partner is some(other) and owner(other) == end
      :stop(end) => not @is_set_up() or is_caught(self, arm, end)
      else => true
    }
}

pub spec fn Tracer.are_curves(self, curves: [Curve]) -> Bool {
  curves.size == @arm_count() and every arm, curve in curves {
    @is_line_of(arm, curve.partner, curve.line)
      and are_arms(curve.met, curves.size)
      and (not @is_set_up() or @meets_all(arm, curve.met))
  }
}

pub fn Tracer.to_first_saddles(self) -> List<Curve> {
  claim @are_curves(result)

  List.filled_by(@arm_count(), arm => @follow(arm, _ => true))
}

// Follows a curve to its own end, unless the first arm that it met also met it first.
pub fn Tracer.follow_on(self, edit curves: [Curve], opposite: [Curve]) {
  proved require curves.size == @arm_count() and opposite.size == curves.size
  proved require every curve in curves { are_arms(curve.met, curves.size) }
  claim if @are_curves(old curves) { @are_curves(curves) }

  for arm, edit curve in curves {
    if curve.met.first() is some(other) and opposite[other].met.first() != arm {
      curve = @follow(arm, _ => false)
    }
  }
}

// Returns an arm's line as far as its partner, or to its own end if it has none.
pub fn Tracer.line_to(self, arm: Arm, take curve: Curve, partner: Arm?) -> Line? {
  require 0 <= arm < @arm_count()
  claim if @is_line_of(arm, (old curve).partner, (old curve).line) {
    @is_line_of(arm, partner, result)
  }

  if curve.partner == partner { return take curve.line }
  @follow(arm, other => other == partner).line
}

// Returns the arm along which a curve comes to a saddle, from a point where it's closing in.
// However skewed the saddle is, that's the arm that points toward the point.
pub fn Tracer.arm_met(self, saddle: Int, from: Vec) -> Arm? {
  require 0 <= saddle < @targets.stops.size
  claim never panics
  claim terminates
  claim if result is some(arm) { arm >= 0 and owner(arm) == saddle }

  leads = arms.departures(@field, @targets.stops[saddle].at, @way.opposite())
    .map(departure => @targets.distance_along(saddle, departure.direction, from))
  side = try leads.find_max_by(lead => lead)
  if leads[side] > 0.0 { arm_of(saddle, side) } else { none }
}

// The first stride of an arm, and the speck at the end of it.
pub data Start { points: List<Vec>, speck: Speck, direction: Vec }

// There's no start if the arm is missing, or goes straight off the grid or into a masked cell.
pub fn Tracer.set_out(self, arm: Arm) -> Start? {
  require 0 <= arm < @arm_count()
  claim never panics
  claim terminates
  claim if result is some(start) {
    @targets.stops[owner(arm)].kind is :saddle
      and leads_to(@field, start.points, start.speck)
      and start.points[0] == @targets.stops[owner(arm)].at
  }

  stop = @targets.stops[saddle_of(arm)]
  if stop.kind is not :saddle { return none }
  Departure { speck, direction } = try arms.departures(@field, stop.at, @way).get(side_of(arm))
  var points: List<Vec> = [stop.at]
  end = try trails.join(
    @field,
    edit points,
    speck,
    @field.wrapped(@targets.toward_rim(saddle_of(arm), direction, first_stride)),
  )
  Start { points, speck: end, direction }
}

// So the same curve can't be listed under both of a saddle's numbers.
pub proof fn arms_of_a_saddle_differ(tracer: Tracer, saddle: Int) {
  require 0 <= saddle < tracer.targets.stops.size
  claim if tracer.set_out(first_arm(saddle)) is some(first)
      and tracer.set_out(first_arm(saddle) + 1) is some(second) {
    first.direction != second.direction
  }
}

// Follows an arm, and passes each saddle unless it meets an arm there that `ends_along` accepts.
// There's no line if the arm has no start, or can't leave the saddle.
fn Tracer.follow(self, arm: Arm, ends_along: fn(Arm) -> Bool) -> Curve {
  require 0 <= arm < @arm_count()
  claim if @is_set_up() { @meets_all(arm, result.met) }
  claim are_arms(result.met, @arm_count())
  claim @is_line_of(arm, result.partner, result.line)
  claim if result.partner is some(other) { ends_along(other) }

  // A curve that's caught is only drawn as far as the stop's reach. A saddle that it meets after
  // that, and before it's caught, still comes first.
  (curve, caught_at) = @trace(arm, ends_along, none)
  if caught_at is none { return curve }
  (onward, _) = @trace(arm, ends_along, caught_at)
  if onward.partner is none { Curve { ..curve, met: onward.met } } else { onward }
}

// If a curve's speck goes on to pass a saddle before it's caught, this also returns the step at
// which it's caught. Given that step as `until`, it only looks for saddles, and is cut short there.
fn Tracer.trace(self, arm: Arm, ends_along: fn(Arm) -> Bool, until: Int?) -> (Curve, Int?) {
  require 0 <= arm < @arm_count()
  claim if @is_set_up() { @meets_all(arm, result.0.met) }
  claim are_arms(result.0.met, @arm_count())
  claim @is_line_of(arm, result.0.partner, result.0.line)
  claim if result.0.partner is some(other) { ends_along(other) }

  Tracer { field, targets, options, way } = self
  saddle = saddle_of(arm)
  Start { points, speck: start, direction } = @set_out(arm) else return (Curve {}, none)
  var watch = CycleWatch(start.point, direction, field.cell_size(start.cell), field.wrap())
  var curve = Curve {}, caught_at: Int? = none

  // The step at which each stop last lost the speck. Its visits until then have been tried already.
  var lost_at = Map<Int, Int>()
  trail = trails.follow(
    field,
    targets,
    points,
    start,
    @plan(),
    move => {
      if until is some(last) and move.count > last { return :cycle }
      watch.judge(move, options.reach)
    },
    (index, move, speck) => {
      invariant if @is_set_up() { @meets_all(arm, curve.met) }

      if targets.stops[index].kind is not :saddle {
        if until is not none or move.count <= (lost_at.get(index) else 0) { return false }
        trial = catching.drift_on(field, targets, options, way, index, speck)
        prove if @is_set_up() and trial.is_caught { is_caught(self, arm, index) } by {
          a_disc_is_within_reach(targets, field, options.reach, index, move.to)
        }

        last = move.count + (trial.path.size - 1)
        if not trial.is_caught {
          lost_at[index] = last
        } else if trial.path.any(later => targets.is_at_a_saddle(later)) {
          caught_at = last
        }

        return trial.is_caught
      }

      other = @arm_met(index, move.from) else return false
      prove if @is_set_up() { meets(self, arm, other) } by {
        a_disc_is_within_reach(targets, field, options.reach, index, move.to)
      }

      curve.met.push_unique(other)
      if not ends_along(other) { return false }
      curve.partner = other
      true
    },
  )

  if trail.points.size < 2 { return (Curve {}, none) }
  proof a_line_can_be_reversed(field, trail.points)
  curve.line = match way {
    :downstream => Line { points: trail.points, upstream: :stop(saddle), downstream: trail.ending }
    :upstream => Line {
      points: trail.points.reversed(),
      upstream: trail.ending,
      downstream: :stop(saddle),
    }
  }

  (curve, caught_at)
}
