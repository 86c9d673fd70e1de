// Fields for the other tests to use.

import flowskeleton { Field, Mask, Vec, evenly }
import math { tau }
import random
import vectors { vec2 }

pub fn sampled(
  xs: [F64],
  ys: [F64],
  flow: fn(Vec) -> Vec,
  mask: Mask = :clear,
  x_period: F64? = none,
  y_period: F64? = none,
) -> Field {
  var arrows = List<Vec>()
  for y in ys {
    for x in xs { arrows.push(flow(vec2(x, y))) }
  }

  Field.new(xs, ys, arrows, mask, x_period, y_period)
}

// Samples a flow from -half to half each way, with `count` samples on a side.
pub fn square(half: F64, count: Size, flow: fn(Vec) -> Vec) -> Field {
  axis = evenly(-half, half, count)
  sampled(axis, axis, flow)
}

pub fn eastward(count: Size) -> List<Vec> { List.filled(count, vec2(1.0, 0.0)) }

// A marble that rolls between two wells, with position along x and speed along y. Its saddle is at
// (0, 0), and with no friction that saddle's curves are a figure of eight.
pub fn two_wells(point: Vec, friction: F64) -> Vec {
  vec2(point.y, point.x - point.x * point.x * point.x - friction * point.y)
}

// Smooth noise has no coincidences. Whole arrows from -2 to 2 have every kind: stops on sides and
// corners, double roots, calm cells, and flow exactly along a border.
pub type Noise = smooth | whole

pub table Wraps | along_x: Bool | along_y: Bool {
  x             | true          | false
  y             | false         | true
  both          | true          | true
}

// A field of 5 by 4 uneven cells with random arrows, and about this share of its cells masked. If
// it wraps, its last column and row of samples are left out, and each seam adds its own cells.
// Tests pin some seeds, so keep the order in which this draws its numbers.
pub fn noise(seed: u32, kind: Noise, masked_share: F64, wraps: Wraps? = none) -> Field {
  (along_x, along_y) = (wraps?.along_x == true, wraps?.along_y == true)
  (width, height) = if wraps is none { (6, 5) } else { (5, 4) }
  xs = [-1.0, 0.1, 0.7, 2.0, 3.0, 3.9][..width]
  ys = [10.0, 11.0, 11.7, 13.0, 14.1][..height]

  var rng = random.new(seed)
  cells = (width - 1 + Int(along_x)) * (height - 1 + Int(along_y))
  mask = List.filled_by(cells, _ => rng.chance(masked_share))
  arrows = List.filled_by(width * height, _ => match kind {
    :smooth => vec2(rng.normal(), rng.normal())
    :whole => vec2(F64(rng.below(5) - 2), F64(rng.below(5) - 2))
  })

  x_period: F64? = if along_x { 4.9 } else { none }
  y_period: F64? = if along_y { 4.1 } else { none }
  Field.new(xs, ys, arrows, :cells(mask), x_period, y_period)
}

// Random arrows on 5 by 4 cells of size 1, a few of them masked. The water runs along the edge
// without crossing it, and is still where it touches a masked cell.
pub fn basin(seed: u32, origin: Vec) -> Field {
  var rng = random.new(seed)
  mask = List.filled_by(20, _ => rng.chance(0.1))
  var arrows = List.filled_by(30, _ => vec2(rng.normal(), rng.normal()))
  for at, edit arrow in arrows {
    if at % 6 is 0 | 5 { arrow.x = 0.0 }
    if at / 6 is 0 | 4 { arrow.y = 0.0 }
  }

  for at, is_masked in mask {
    if not is_masked { continue }
    for corner in [0, 1, 6, 7] { arrows[at + at / 5 + corner] = vec2(0.0, 0.0) }
  }

  xs = List.filled_by(6, at => origin.x + F64(at))
  Field.new(xs, List.filled_by(5, at => origin.y + F64(at)), arrows, :cells(mask))
}

// Random arrows on 4 by 4 cells of size 1, some of them masked. No water crosses x = 0 or y = 0, so
// the saddles on those lines have curves that run exactly along them.
pub fn lanes(seed: u32) -> Field {
  var rng = random.new(seed)
  axis = evenly(-2.0, 2.0, 5)
  mask = List.filled_by(16, _ => rng.chance(0.2))
  sampled(axis, axis, p => vec2(p.x * rng.normal(), p.y * rng.normal()), :cells(mask))
}

// A few waves, on cells of size 1. They hardly spread, so many curves narrowly miss a saddle.
pub fn current(seed: u32) -> Field {
  var rng = random.new(seed)
  waves = List.filled_by(5, _ => (vec2(rng.normal(), rng.normal()) * 0.6, rng.float() * tau))
  spread = 0.02 * rng.float()
  square(6.0, 13, point => {
    var flow = vec2(0.0, 0.0)
    for (wave, phase) in waves {
      flow += (vec2(-wave.y, wave.x) + wave * spread) * (wave.dot(point) + phase).cos()
    }

    flow
  })
}

pub fn distance(a: Vec, b: Vec) -> F64 { (a.x - b.x).hypot(a.y - b.y) }
