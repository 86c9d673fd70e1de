// A short piece of a speck's path through one cell, as a Taylor series in time.
//
// A cell's flow is a polynomial, so each term follows from those before it. The series says how far
// it can be trusted, slows down near a stop as the speck does, and gives every place along the way.

import vectors { vec2 }
import ./patch { Patch, Vec }

const degree = 10

// Each halving of the time makes the place where an arc leaves its cell twice as exact.
const halvings = 26

pub type Arc { terms: [Vec; degree + 1] }

// Starts an arc at a place. The rates are in shares of the cell per unit of time.
pub fn Arc.new(rates: Patch, place: Vec) -> Arc {
  slopes = rates.slopes_at(place)
  twist = (rates.north_east - rates.north_west) - (rates.south_east - rates.south_west)
  var terms = [vec2(0.0, 0.0); degree + 1]
  terms[0] = place
  terms[1] = rates.at(place)
  for k in 1..degree {
    var product = 0.0
    for i in 1..k { product += terms[i].x * terms[k - i].y }
    change = slopes.per_x * terms[k].x + slopes.per_y * terms[k].y + twist * product
    terms[k + 1] = change * (1.0 / F64(k + 1))
  }

  Arc { terms }
}

fn Arc.at(self, time: F64) -> Vec {
  var place = @terms[degree]
  for k in reverse 0..degree { place = place * time + @terms[k] }
  place
}

// Returns how long the series stays accurate and the path stays nearly straight. Each limit after
// the first keeps some terms small beside the speed, and is infinite if they are zero.
fn Arc.trusted_time(self) -> F64 {
  speed = @terms[1].max_abs_component()
  across_the_cell = 1.25 / speed  // With room to spare, so as not to stop just short of a border.
  steady = 0.25 * speed / @terms[2].max_abs_component()
  straight = 0.05 * @terms[1].length_squared() / @terms[1].cross(@terms[2]).abs()
  rough = min(across_the_cell, min(steady, straight))
  smooth = min(rough, (0.04 * speed / @size_from(3, rough)).sqrt())
  min(smooth, (1e-8 * speed / @size_from(9, smooth)).sqrt().sqrt().sqrt())
}

// Returns the size of a term, or of the next one if that counts for more within this time. One term
// alone can be zero by symmetry, and would then say nothing about those that follow.
fn Arc.size_from(self, k: Int, time: F64) -> F64 {
  require 0 <= k < degree

  max(@terms[k].max_abs_component(), @terms[k + 1].max_abs_component() * time)
}

fn is_in_cell(place: Vec) -> Bool { 0.0 <= place.x <= 1.0 and 0.0 <= place.y <= 1.0 }

// Follows the arc for at most this long. If it leaves the cell, the place is exactly on the border.
pub fn Arc.end(self, time_limit: F64) -> Vec {
  var inside = 0.0, outside = min(@trusted_time(), time_limit)

  // An arc can dip over a border and come back. It's farthest over about where it turns.
  turns = -@terms[1] / (@terms[2] * 2.0)
  for turn in [turns.x, turns.y] {
    if 0.0 < turn < outside and not is_in_cell(@at(turn)) { outside = turn }
  }

  whole_way = @at(outside)
  if is_in_cell(whole_way) { return whole_way }

  for _ in 0..halvings {
    middle = (inside + outside) / 2.0
    if is_in_cell(@at(middle)) { inside = middle } else { outside = middle }
  }

  // Using the later time means that even a speck that only grazes the border gets somewhere.
  @at(outside).map(share => share.clamp(0.0, 1.0))
}
