// Checks the dividing curves of random currents against a plain model, which finds each saddle's
// arms from the flow around it and follows them by Runge-Kutta.

import flowskeleton { Field, Options, Stop, Vec, analyze }
import math { tau }
import vectors { vec2 }
import ./flows { Wraps, current, distance }
import ./globes { wrapped_current }
import ./measures { copy_near, drifted, periods_of, takes_in, unrolled }

// The sign is 1 for an arm that leaves, and -1 for one that arrives.
data Arm { saddle: Int, direction: Vec, sign: F64 }

// An arm is a direction in which the flow points straight out or straight in.
fn arms_of(field: Field, stops: [Stop]) -> List<Arm> {
  var arms = List<Arm>()
  for saddle, stop in stops {
    if stop.kind is not :saddle { continue }
    per_x = (field.velocity_at(stop.at + vec2(1e-8, 0.0)) else panic("it's inside")) * 1e8
    per_y = (field.velocity_at(stop.at + vec2(0.0, 1e-8)) else panic("it's inside")) * 1e8
    mean = (per_x.x + per_y.y) / 2.0
    for sign in [1.0, -1.0] {
      rate = mean + sign * (mean * mean - per_x.cross(per_y)).sqrt()
      (a, b) = (vec2(per_y.x, rate - per_x.x), vec2(rate - per_y.y, per_x.y))
      axis = (if a.length() > b.length() { a } else { b }).normalize_or_zero()
      for direction in [axis, -axis] { arms.push(Arm { saddle, direction, sign }) }
    }
  }

  arms
}

// Returns the arm of this sign that points most nearly along an offset from its saddle.
fn arm_along(arms: [Arm], saddle: Int, sign: F64, offset: Vec) -> Arm {
  own = arms.filter(arm => arm.saddle == saddle and arm.sign == sign)
  own.max_by(arm => arm.direction.dot(offset)) else panic("a saddle has arms")
}

// Follows an arm until it comes within this distance of a saddle along an arm that's wanted, and
// returns that arm. It ends sooner if another stop could have caught it, at a reach of `caught`.
// The speck never jumps, so each stop is taken to be where its nearest copy is.
fn first_met(
  field: Field,
  stops: [Stop],
  arms: [Arm],
  arm: Arm,
  within: F64,
  steps: Int,
  is_wanted: fn(Arm) -> Bool,
  caught: F64 = 0.0,
) -> Arm? {
  var point = stops[arm.saddle].at + arm.direction * 1e-4, turned = Map<Int, F64>()
  for _ in 0..steps {
    near = stops.map(stop => Stop { ..stop, at: copy_near(periods_of(field), stop.at, point) })
    room = near.map(stop => distance(stop.at, point)).min() else panic("there's a saddle")
    next = try drifted(field, point, arm.sign * (0.2 * room).clamp(1e-4, 0.025))
    for at, stop in near {
      if stop.kind is :saddle and distance(next, stop.at) <= within < distance(point, stop.at) {
        met = arm_along(arms, at, -arm.sign, point - stop.at)
        if is_wanted(met) { return met }
      }

      if takes_in(stop.kind, arm.sign) and (turned.has(at) or distance(next, stop.at) <= caught) {
        (before, after) = (point - stop.at, next - stop.at)
        turned.get_or_insert(at, 0.0) += before.cross(after).atan2(before.dot(after))
        if turned[at].abs() > 0.95 * tau or after.length() <= 0.02 * caught { return none }
      }
    }

    point = next
  }

  none
}

// Returns the arm that each listed curve is on at its two ends, where those are at saddles.
fn ends_of(field: Field, reach: F64) -> (List<Stop>, List<Arm>, List<(Arm?, Arm?)>) {
  skeleton = analyze(field, 100.0, Options { reach })
  stops = skeleton.stops
  arms = arms_of(field, stops)
  ends = skeleton.separatrices.map(line => {
    var leaving: Arm? = none, arriving: Arm? = none
    if line.upstream is :stop(at) and stops[at].kind is :saddle {
      leaving =
        arm_along(arms, at, 1.0, heading_from(stops[at].at, unrolled(field, line.points), 0.0))
    }

    if line.downstream is :stop(at) and stops[at].kind is :saddle {
      // A connection's last stretch is a straight jump, so this looks at the point before that.
      beyond = if leaving is none { 0.0 } else { min(reach, room_around(field, stops, at)) }
      arriving = arm_along(
        arms,
        at,
        -1.0,
        heading_from(stops[at].at, unrolled(field, line.points.reversed()), beyond),
      )
    }

    (leaving, arriving)
  })

  (stops, arms, ends)
}

fn heading_from(saddle: Vec, points: [Vec], beyond: F64) -> Vec {
  (points.first_where(point => distance(point, saddle) > beyond) else panic("it leaves")) - saddle
}

// A stop's reach goes at most halfway to the next stop.
fn room_around(field: Field, stops: [Stop], at: Int) -> F64 {
  others = stops
    .filter(stop => stop != stops[at])
    .map(stop => copy_near(periods_of(field), stop.at, stops[at].at))
  others.map(other => distance(other, stops[at].at) / 2.0).min() else F64.infinity()
}

test "each arm of each saddle belongs to just one curve" (seed: u32) {
  expect_one_curve_each(current(seed), each(0.1, 0.5))
}

fn expect_one_curve_each(field: Field, reach: F64) {
  (stops, arms, ends) = ends_of(field, reach)
  for arm in arms {
    curves = ends.count(((from, to)) => from == arm or to == arm)
    goes_straight_off = field.velocity_at(stops[arm.saddle].at + arm.direction * 0.01) is none
    expect curves == 1 or (curves == 0 and goes_straight_off)
  }
}

test "both ends agree on each connection between saddles" (seed: u32) {
  expect_agreement(current(seed), each(0.1, 0.5))
}

test "both ends agree on a connection that takes many laps" {
  expect_agreement(current(2026360619), 0.1)
}

// The model's reach is a tenth wider or narrower in these two, to allow for its own error.
fn expect_agreement(field: Field, reach: F64) {
  (stops, arms, ends) = ends_of(field, reach)
  for pair in ends {
    (some(from), some(to)) = pair else continue
    for (arm, other) in [(from, to), (to, from)] {
      within = 1.1 * min(reach, room_around(field, stops, other.saddle))
      expect first_met(field, stops, arms, arm, within, 40_000, met => met == other) is not none
    }
  }
}

test "two arms that each come first to the other are joined" (seed: u32) {
  expect_clear_connections(current(seed), each(0.1, 0.5))
}

test "arms have one curve each, and are joined just when they agree, across a seam" (
  seed: u32,
  wraps: Wraps,
) {
  (field, reach) = (wrapped_current(seed, wraps), each(0.1, 0.5))
  expect_one_curve_each(field, reach)
  expect_agreement(field, reach)
  expect_clear_connections(field, reach)
}

fn expect_clear_connections(field: Field, reach: F64) {
  (stops, arms, ends) = ends_of(field, reach)
  for from in arms.filter(arm => arm.sign > 0.0) {
    to = first_met(field, stops, arms, from, 1.1 * reach, 800, _ => true) else continue
    is_clear = [(from, to), (to, from)].all(((arm, other)) => {
      near = 0.9 * min(reach, room_around(field, stops, other.saddle))
      [near, 1.1 * reach].all(within => {
        first_met(field, stops, arms, arm, within, 800, _ => true, caught: 1.1 * reach) == other
      })
    })

    if is_clear { expect ends.has((from, to)) }
  }
}
