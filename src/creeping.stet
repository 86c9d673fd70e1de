// Decides when a line stalls where currents meet. Rounding leaves a faint flow along such a
// meeting, which a speck would creep along almost forever. A streamline stalls as soon as it comes
// to one. A dividing curve may creep for a while, but if it stalls, it's cut back to where it came
// to that meeting.

import ./field { Field }
import ./kinds
import ./patch { Slopes }
import ./speck { Speck, Way }

// Currents meet where the water closes in so fast that all else is under this share of that.
const creeping_share = 1e-3

// A dividing curve may get through a meeting, or along it to a stop, and its connection is worth
// this many steps in all.
pub const steps_for_a_connection = 10_000

pub type CreepWatch {
  steps_left: Int,

  // How many points the line had when it came to the meeting that it's in, if it's in one.
  pub readonly size_at_meeting: Int? = none,
}

pub fn CreepWatch.new(steps_allowed: Int) -> CreepWatch { CreepWatch { steps_left: steps_allowed } }

// Call this before each step of a line that has this many points. If the line stalls here, it
// returns how many of them the line keeps.
pub fn CreepWatch.size_if_stalled(
  edit self,
  field: Field,
  speck: Speck,
  way: Way,
  size: Int,
) -> Int? {
  require field.has_cell(speck.cell)
  claim @size_at_meeting is none or @size_at_meeting == ((old self).size_at_meeting else size)
  claim result is none or result == @size_at_meeting

  if not is_where_currents_meet(field, speck, way) {
    @size_at_meeting = none
    return none
  }

  @size_at_meeting = @size_at_meeting else size
  if @steps_left <= 0 { return @size_at_meeting }
  @steps_left -= 1
  none
}

// Says whether a speck has come to a line where currents meet, and only creeps along it. Its steps
// would be tiny from here on. One that's slowing toward a stop, or is in water that's slow but
// isn't closing in, hasn't.
fn is_where_currents_meet(field: Field, speck: Speck, way: Way) -> Bool {
  require field.has_cell(speck.cell)

  // Most specks are plainly too fast, since no water closes in at over four times its top speed.
  patch = field.patch(speck.cell)
  if patch.at(speck.place).max_abs_component()
      > 4.0 * creeping_share * patch.largest().max_abs_component() {
    return false
  }

  // Lengths here are in the cell's shorter side.
  flow = patch.at_unit_speed().at(speck.place)
  Slopes { per_x, per_y } = kinds.slopes_in(field, speck.cell, speck.place)
  slowest = creeping_share * -(per_x.x + per_y.y) * way.sign
  change = per_x * flow.x + per_y * flow.y
  flow.length() < slowest and change.length() < slowest * flow.length()
}
