import flowskeleton { Cell, Field, Options, Vec, analyze, evenly }
import math { pi }
import random
import vectors { vec2 }
import ./flows { Noise, distance, noise, sampled, square }
import ./measures { cells_of, distance_to_segment }

fn stops_of(field: Field) -> List<Vec> { analyze(field, 1.0).stops.map(stop => stop.at) }

test "a stop is reported once, in a cell, on a side, at a corner or a hair from any of them" {
  offsets = [0.0, 1e-17, -1e-16, 1e-13, -1e-11, 1e-10, -3e-10, 1e-8, 0.037]
  for dx in offsets {
    for dy in offsets {
      for turn in [0.0, 0.3, 2.0] {
        center = vec2(0.2 + dx, -0.4 + dy)
        stops = stops_of(square(1.0, 11, point => {
          d = point - center
          vec2(d.x + 0.1 * d.y * d.y, 0.1 * d.x * d.y - d.y).rotate(vec2(turn.cos(), turn.sin()))
        }))

        expect stops.size == 1 and distance(stops[0], center) < 1e-3
      }
    }
  }
}

test "stops on the grid's own edges and corners are found" {
  axis = evenly(0.0, 2.0 * pi, each(9, 13, 41))
  stops = stops_of(sampled(axis, axis, p => vec2(p.x.sin() * p.y.cos(), -p.x.cos() * p.y.sin())))
  expect stops.size == 13
}

test "one cell can hold two stops, whatever the size of its arrows" {
  // In the last of these, a corner on y = x would be tiny, and make the others seem fill values.
  (scale, top) = each((1.0, 1.0), (1e300, 1.0), (1e-300, 0.75))
  field = sampled([-1.0, 1.0], [-top, top], p => {
    vec2((p.x * p.y - 0.25) * scale, (p.x - p.y) / scale)
  })

  stops = stops_of(field)
  expect stops.size == 2
  expect distance(stops[0], vec2(-0.5, -0.5)) < 1e-12 and distance(stops[1], vec2(0.5, 0.5)) < 1e-12
}

test "two stops that have merged are one, despite rounding" {
  center = vec2(each(0.0, 0.1, 0.3, 1.0), each(0.0, 0.7, 1.0))
  stops = stops_of(square(1.0, 2, p => {
    d = p - center
    vec2(d.x * d.y + 0.3 * (d.x - d.y), 0.7 * (d.x - d.y))
  }))

  expect stops.size == 1 and distance(stops[0], center) < 1e-9
}

test "a stop is hidden by the mask only if every cell that touches it is masked" {
  axis = [-1.0, 0.0, 1.0]
  mask = [each(false, true), each(false, true), each(false, true), each(false, true)]
  stops = stops_of(sampled(axis, axis, p => p, :cells(mask)))
  expect stops.size == if mask.has(false) { 1 } else { 0 }
}

test "a curve or an area of still water is calm cells, and not points" {
  still = analyze(square(1.0, 4, _ => vec2(0.0, 0.0)), 1.0)
  expect still.stops.is_empty() and still.calm_cells.size == 9

  wall = analyze(square(1.0, 4, p => vec2(p.y + 1.0, 0.0)), 1.0)
  expect wall.stops.is_empty() and wall.calm_cells.map(cell => cell.row) == [0, 0, 0]

  slanted = analyze(square(1.0, 4, p => vec2(0.3, 0.7) * (p.y - 0.1 * p.x)), 1.0)
  expect slanted.stops.is_empty() and slanted.calm_cells.map(cell => cell.row) == [1, 1, 1]

  diagonal = analyze(square(1.0, 4, p => vec2(0.3, 0.7) * (p.y - p.x)), 1.0)
  expect diagonal.stops.is_empty() and diagonal.calm_cells.size == 3
}

// Looks for a zero by Newton's method, from a start that's given as shares of the cell. It knows
// the field only by velocity_at.
fn newton(field: Field, cell: Cell, start: Vec) -> Vec? {
  low = vec2(field.xs[cell.column], field.ys[cell.row])
  high = vec2(field.xs[cell.column + 1], field.ys[cell.row + 1])
  var point = low + (high - low) * start
  for _ in 0..12 {
    flow = try field.velocity_at(point)
    if flow.length() < 1e-14 { return point }
    west = try field.velocity_at(vec2(low.x, point.y))
    east = try field.velocity_at(vec2(high.x, point.y))
    south = try field.velocity_at(vec2(point.x, low.y))
    north = try field.velocity_at(vec2(point.x, high.y))
    step = vec2(flow.cross(north - south), (east - west).cross(flow))
    point = (point - (high - low) * step / (east - west).cross(north - south)).max(low).min(high)
  }

  none
}

test "the stops are the zeros that a plain search finds, each once" (seed: u32) {
  field = noise(seed, each(Noise.all), 0.15)
  skeleton = analyze(field, 1.0)
  stops = stops_of(field)
  for at, stop in stops {
    expect field.velocity_at(stop) is some(flow) and flow.length() < 1e-9
    expect stops[..at].all(other => distance(other, stop) > 1e-6)
  }

  for index in 0..20 {
    cell = Cell { column: index % 5, row: index / 5 }
    if not field.is_open(cell) { continue }
    for start in [vec2(0.1, 0.1), vec2(0.9, 0.1), vec2(0.1, 0.9), vec2(0.9, 0.9)] {
      zero = newton(field, cell, start) else continue
      expect stops.any(stop => distance(stop, zero) < 1e-6) or skeleton.calm_cells.any(calm => {
        field.xs[calm.column] - 1e-6 <= zero.x <= field.xs[calm.column + 1] + 1e-6
          and field.ys[calm.row] - 1e-6 <= zero.y <= field.ys[calm.row + 1] + 1e-6
      })
    }
  }
}

// A flow that turns back along a curve, as at a shear line, saved with this many decimal places.
fn rounded_shear(seed: u32, places: Int) -> Field {
  var rng = random.new(seed)
  direction = vec2(rng.normal(), rng.normal())
  center = vec2(rng.float(), rng.float()) - 0.5
  (slope, twist) = (vec2(rng.normal(), rng.normal()), rng.normal())
  scale = 10.0.powi(places)
  square(1.0, 6, point => {
    d = point - center
    (direction * (slope.dot(d) + twist * d.x * d.y)).map(part => (part * scale).round() / scale)
  })
}

// Lines would creep along a shear line for a long time, and these tests don't look at them.
const no_long_lines = Options { max_steps: 1 }

fn expect_no_flow_at_stops(field: Field) {
  for stop in analyze(field, 1.0, no_long_lines).stops {
    expect field.velocity_at(stop.at) is some(flow) and flow.length() < 1e-7
  }
}

test "the flow stops at each stop, even in cells that are all but calm" (seed: u32) {
  expect_no_flow_at_stops(rounded_shear(seed, each(6..13)))
}

test "a shear line that's saved with ten decimal places has no stop in the open stream" {
  expect_no_flow_at_stops(rounded_shear(u32(each(0..40)), 10))
}

test "a stop that rounding moves off a shear line is put back, and its cell isn't called calm" {
  expect analyze(rounded_shear(u32(each(0..40)), 8), 1.0, no_long_lines).calm_cells.is_empty()
}

test "a cell that's too nearly calm for its stop to be placed is calm" {
  arrows = [
    vec2(7.0, 14.0),
    vec2(-9.0, -17.999999997),
    vec2(-7.0, -13.999999995),
    vec2(3.0, 5.999999996),
  ]
  skeleton = analyze(Field.new([0.0, 1.0], [0.0, 1.0], arrows), 1.0, no_long_lines)
  expect skeleton.stops.is_empty() and skeleton.calm_cells == [Cell { column: 0, row: 0 }]
}

// Says whether the flow stops somewhere between two points of a cell that are level or upright.
fn stops_between(field: Field, from: Vec, to: Vec) -> Bool {
  a = field.velocity_at(from) else panic("the cell is open")
  b = field.velocity_at(to) else panic("the cell is open")
  distance_to_segment(vec2(0.0, 0.0), a, b) < 1e-9
}

test "a cell is calm just when the flow stops along a whole curve of it" (seed: u32) {
  field = noise(seed, each(Noise.all), 0.15)
  calm_cells = analyze(field, 1.0).calm_cells
  for cell in cells_of(field) {
    (west, east) = (field.xs[cell.column], field.xs[cell.column + 1])
    (south, north) = (field.ys[cell.row], field.ys[cell.row + 1])

    // A cell has two lone zeros at most, and each is on two of these lines at most.
    is_calm = field.is_open(cell)
      and evenly(west, east, 33).count(x => stops_between(field, vec2(x, south), vec2(x, north)))
          + evenly(south, north, 33).count(y => stops_between(field, vec2(west, y), vec2(east, y)))
        > 4
    expect calm_cells.has(cell) == is_calm
  }
}
