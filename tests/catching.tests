// A dividing curve ends at a stop other than a saddle only if that stop catches it.

import flowskeleton { Ending, Field, Options, Skeleton, Stop, Vec, analyze, evenly }
import math { tau }
import vectors { vec2 }
import ./flows { Noise, Wraps, current, distance, noise, square, two_wells }
import ./globes { wrapped_current }
import ./measures {
  cells_at, cells_of, copy_near, distance_to_segment, drifted, periods_of, shifts_of, takes_in,
}

// A square grid with cells of size 1, from its arrows times the sign.
fn grid(side: Size, arrows: [(F64, F64)], sign: F64 = 1.0) -> Field {
  axis = evenly(0.0, F64(side - 1), side)
  Field.new(axis, axis, arrows.map(((x, y)) => vec2(x, y) * sign))
}

fn kinds_joined(skeleton: Skeleton) -> List<Text> {
  skeleton.connections.map(link => {
    "{skeleton.stops[link.from].kind} to {skeleton.stops[link.to].kind}"
  })
}

// A curve from the saddle passes 0.07 of a cell from an inward swirl, and leaves the grid.
fn near_miss(sign: F64) -> Field {
  south = [(2.0, 1.0), (2.0, 0.0), (2.0, 3.0)]
  middle = [(5.0, 5.0), (-3.0, -2.0), (5.0, 3.0)]
  north = [(-1.0, 0.0), (2.0, 1.0), (1.0, 0.0)]
  grid(3, south[..] + middle + north, sign)
}

test "a curve that only passes a swirl goes on to the edge" {
  skeleton = analyze(near_miss(1.0), 0.5)
  expect skeleton.separatrices.size == 4 and skeleton.connections.is_empty()
  leaving = skeleton.separatrices.filter(line => line.upstream == :stop(0))
  expect leaving.map(line => line.downstream) == [Ending.edge, :edge]
  for at, end in [vec2(2.0, 1.955), vec2(2.0, 0.756)] {
    expect distance(leaving[at].points[leaving[at].points.size - 1], end) < 1e-3
  }
}

test "a curve that only passes a swirl comes from the edge" {
  skeleton = analyze(near_miss(-1.0), 0.5)
  expect skeleton.separatrices.size == 4 and skeleton.connections.is_empty()
  arriving = skeleton.separatrices.filter(line => line.downstream == :stop(0))
  expect arriving.map(line => line.upstream) == [Ending.edge, :edge]
}

test "a curve that passes a swirl is caught by a sink" {
  south = [(2.0, 1.0), (0.0, 4.0), (-4.0, 0.0)]
  middle = [(-2.0, 4.0), (-1.0, 4.0), (1.0, -3.0)]
  north = [(-1.0, 5.0), (3.0, -2.0), (-3.0, 1.0)]
  skeleton = analyze(grid(3, south[..] + middle + north), 0.5)
  expect skeleton.separatrices.size == 4
  expect kinds_joined(skeleton) == ["saddle to sink", "saddle to sink"]
}

test "a loop is joined to its saddle before the eddy inside it can catch either end" {
  arrows = [(-5.0, 1.0), (1.0, 1.0), (3.0, 1.0), (1.0, -3.0)]
  skeleton = analyze(grid(2, arrows, each(1.0, -1.0)), 0.5)
  expect skeleton.separatrices.size == 3 and kinds_joined(skeleton) == ["saddle to saddle"]
}

test "a curve that's caught is drawn only until it first comes within reach" {
  (friction, drift, size) = each((0.4, "inward", 319), (0.03, "undetermined", 3_918))
  skeleton = analyze(square(2.0, 41, p => two_wells(p, friction)), 0.5)
  expect skeleton.separatrices.size == 4
  expect kinds_joined(skeleton) == List.filled(2, "saddle to swirl(clockwise, {drift})")
  expect Set.of(skeleton.connections.map(link => link.to)).size == 2
  for link in skeleton.connections {
    (points, well) = (skeleton.separatrices[link.separatrix].points, skeleton.stops[link.to].at)
    expect points.size == size
    expect points.find_where(point => distance(point, well) <= 0.01) == points.size - 2
  }
}

test "the steps that show a curve to be caught don't count toward max_steps" {
  field = square(2.0, 41, p => two_wells(p, 0.4))
  expect analyze(field, 0.5, Options { max_steps: 319 }).connections
    == analyze(field, 0.5).connections
}

// A stop's reach, and the size of the cells that it's measured in.
data Reach { center: Vec, unit: Vec, radius: F64, periods: Vec }

fn reach_of(field: Field, stops: [Stop], center: Vec, reach: F64) -> Reach {
  (home, _) = cells_at(field, center).first_where(((cell, _)) => field.is_open(cell))
    else panic("a stop is in an open cell")
  unit = vec2(
    finest_around(field.xs, field.x_period, home.column),
    finest_around(field.ys, field.y_period, home.row),
  )
  periods = periods_of(field)
  others = stops.filter(stop => stop.at != center).map(stop => copy_near(periods, stop.at, center))
  halfway = others.map(other => ((other - center) / unit).length() / 2.0)
  Reach { center, unit, radius: min(reach, halfway.min() else reach), periods }
}

fn finest_around(axis: [F64], period: F64?, cell: Int) -> F64 {
  count = axis.size - 1
  near = [cell - 1, cell, cell + 1].map(at => if period is none {
    at.clamp(0, count - 1)
  } else {
    at.floor_mod(count)
  })

  near.map(at => axis[at + 1] - axis[at]).min() else panic("there's a cell")
}

// Returns how many reaches away a point is.
fn Reach.to(self, point: Vec) -> F64 {
  ((point - copy_near(@periods, @center, point)) / @unit).length() / @radius
}

// Counts the sides of the ring that are due east of the point.
fn is_inside(ring: [Vec], point: Vec) -> Bool {
  crossed = List.filled_by(ring.size, at => {
    (a, b) = (ring[at] - point, ring[(at + 1) % ring.size] - point)
    (a.y > 0.0) != (b.y > 0.0) and a.x + (b.x - a.x) * a.y / (a.y - b.y) > 0.0
  })

  crossed.count(is_crossed => is_crossed) % 2 == 1
}

// Takes a shorter stride where a whole one would leave the water, or be turned back by the flow.
// Returns none if the speck is at the water's side, or has stalled.
fn stride_on(field: Field, point: Vec, longest: F64) -> Vec? {
  var stride = longest
  while stride.abs() > 1e-9 {
    if drifted(field, point, stride) is some(next) and distance(point, next) > 0.99 * stride.abs() {
      return next
    }

    stride /= 2.0
  }

  none
}

// Returns the corners where two masked cells meet, which no speck gets through.
fn pinches_of(field: Field) -> List<Vec> {
  cells_of(field).filter_map(cell => {
    corner = vec2(field.xs[cell.column], field.ys[cell.row])
    open = cells_at(field, corner).filter(((other, _)) => field.is_open(other))
    is_pinch = open is [(a, _), (b, _)] and a.column != b.column and a.row != b.row
    if is_pinch { corner } else { none }
  })
}

// The rule, for a Runge-Kutta speck. If it's caught, this returns how many laps it first made
// around other stops too. To allow for its own error, an `ease` above 1 makes each part easier to
// meet, and one below 1 makes it harder. The speck never jumps, but drifts on beyond a seam.
fn laps_until_caught(
  field: Field,
  stops: [Stop],
  reach: Reach,
  from: Vec,
  sign: F64,
  ease: F64,
) -> Int? {
  (pinches, periods) = (pinches_of(field), periods_of(field))
  var point = from, lap: List<Vec> = [from], turned = 0.0, wide_laps = 0
  var center = copy_near(periods, reach.center, from)
  for _ in 0..100_000 {
    if reach.to(point) <= 0.01 * ease { return wide_laps }
    if reach.to(point) >= 10.0 * ease { return none }
    room = stops.map(stop => distance(copy_near(periods, stop.at, point), point)).min()
      else panic("there's a stop")
    var next = stride_on(field, point, sign * min(0.05 * room, 0.02)) else return none
    if pinches.any(
      pinch => distance_to_segment(copy_near(periods, pinch, point), point, next) < 1e-9
    ) {
      return none
    }

    (before, after) = (point - center, next - center)
    angle = before.cross(after).atan2(before.dot(after))

    // On a ridge that runs straight into the stop, rounding error would grow until it slid off.
    if ease > 1.0 and (turned + angle).abs() < 1e-11 {
      next = center + (lap[0] - center).normalize_or_zero() * after.length()
    }

    turned += angle
    lap.push(next)
    point = next
    has_turned = turned.abs() * ease >= tau
    if has_turned {
      others = stops
        .filter(stop => stop.at != reach.center)
        .map(stop => copy_near(periods, stop.at, center))
      if others.all(other => shifts_of(periods).all(shift => not is_inside(lap, other + shift))) {
        return wide_laps
      }
    }

    // Going right around the grid is a lap too, but not one around the stop.
    if has_turned or 0.0 < periods.x <= after.x.abs() or 0.0 < periods.y <= after.y.abs() {
      wide_laps += 1
      center = copy_near(periods, reach.center, point)
      lap = [point]
      turned = 0.0
    }
  }

  none
}

// Each time that a curve comes within a stop's reach, it ends there if it's caught, and not if it
// isn't. Returns whether it ended, for each of those times.
fn expect_true_catches(field: Field, setting: F64) -> List<Bool> {
  skeleton = analyze(field, 100.0, Options { reach: setting, max_steps: 5_000 })
  stops = skeleton.stops
  var seen = List<Bool>()
  for index, stop in stops {
    if stop.kind is :saddle { continue }
    reach = reach_of(field, stops, stop.at, setting)
    for line in skeleton.separatrices {
      leaves = line.upstream is :stop(at) and stops[at].kind is :saddle
      arrives = line.downstream is :stop(at) and stops[at].kind is :saddle
      sign = if leaves { 1.0 } else { -1.0 }
      if (leaves and arrives) or not takes_in(stop.kind, sign) { continue }

      points = if leaves { line.points } else { line.points.reversed() }
      ending = if leaves { line.downstream } else { line.upstream }
      for at in 1..points.size {
        if not (reach.to(points[at]) <= 1.0 < reach.to(points[at - 1])) { continue }
        ends = ending == :stop(index) and points[at..].all(point => reach.to(point) <= 1.0)
        laps =
          laps_until_caught(field, stops, reach, points[at], sign, if ends { 1.01 } else { 0.99 })

        // A speck that has settled into a loop around several stops isn't followed any farther.
        expect if ends {
          laps is not none
        } else {
          laps is none or (laps != 0 and ending is :cycle)
        }

        seen.push(ends)
      }
    }
  }

  seen
}

test "a curve ends at a stop just when it's caught there, in noise" (seed: u32) {
  _ = expect_true_catches(noise(seed, each(Noise.all), 0.1), each(0.1, 0.5))
}

test "a curve ends at a stop just when it's caught there, among eddies" (seed: u32) {
  _ = expect_true_catches(current(seed), each(0.1, 0.5))
}

test "a curve ends at a stop just when it's caught there, in noise that wraps around" (
  seed: u32,
  wraps: Wraps,
) {
  _ = expect_true_catches(noise(seed, each(Noise.all), 0.1, wraps), each(0.1, 0.5))
}

test "a curve ends at a stop just when it's caught there, among eddies that wrap around" (
  seed: u32,
  wraps: Wraps,
) {
  _ = expect_true_catches(wrapped_current(seed, wraps), each(0.1, 0.5))
}

test "a curve that runs straight along a ridge is caught by the undetermined stop at its end" {
  expect expect_true_catches(noise(584324460, :whole, 0.1), 0.1).has(true)
}

test "a curve that creeps toward an undetermined stop is caught" {
  expect expect_true_catches(noise(2434492648, :whole, 0.1), 0.1).has(true)
}

test "a curve that passes a swirl and stalls isn't caught" {
  expect expect_true_catches(noise(337763, :whole, 0.1), 0.5).has(false)
}

test "a curve isn't caught by a stop that's beyond two masked cells that meet at a corner" {
  expect expect_true_catches(noise(745971080, :whole, 0.1), 0.5).has(false)
}

test "a curve that settles into a loop around two eddies isn't caught by either" {
  expect expect_true_catches(current(750624005), 0.1).has(false)
}

test "the check of catches is tried on curves that are caught, and on curves that pass" {
  fields = List.filled_by(20, seed => noise(u32(seed), :smooth, 0.1))
  seen = fields.flat_map(field => expect_true_catches(field, 0.5))

  expect seen.count(ends => ends) > 20 and seen.count(ends => not ends) > 2
}
