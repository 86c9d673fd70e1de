// Decides which leaving arms are joined to which arriving ones.

// The partner of each leaving arm, and of each arriving arm, as its position in the other list.
pub data Pairs { of_leaving: List<Int?>, of_arriving: List<Int?> }

// Each arm lists the opposite arms that it meets, in that order, and two agree if each meets the
// other. An arm is joined to the first that it agrees with, unless that one is joined before it
// gets back this far. This is Gale and Shapley's stable matching.
pub fn pair_up(leaving: [List<Int>], arriving: [List<Int>]) -> Pairs {
  var of_leaving = List<Int?>.filled(leaving.size, none)
  var of_arriving = List<Int?>.filled(arriving.size, none)
  for first in 0..leaving.size {
    var unpaired: Int? = first
    while unpaired is some(arm) {
      other =
        leaving[arm].first_where(at => meets_sooner(arriving[at], arm, of_arriving[at])) else break

      // The arm that this displaces has to look farther on.
      unpaired = replace(edit of_arriving[other], arm)
      if unpaired is some(displaced) { of_leaving[displaced] = none }
      of_leaving[arm] = other
    }
  }

  Pairs { of_leaving, of_arriving }
}

// Says whether the arms that were met include this one, ahead of any rival.
fn meets_sooner(met: [Int], arm: Int, rival: Int?) -> Bool {
  met.first_where(other => other == arm or other == rival) == arm
}
