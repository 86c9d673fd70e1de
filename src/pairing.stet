// Decides which leaving arms are joined to which arriving ones.

// The partner of each leaving arm, and of each arriving arm, as its position in the other list.
pub data Pairs { of_leaving: List<Int?>, of_arriving: List<Int?> }

// Each arm is its partner's partner, so none is joined twice.
pub spec fn Pairs.is_mutual(self) -> Bool {
  (every arm, partner in @of_leaving {
    if partner is some(other) {
      0 <= other < @of_arriving.size and @of_arriving[other] == arm
    }
  })
    and (every arm, partner in @of_arriving {
      if partner is some(other) { 0 <= other < @of_leaving.size and @of_leaving[other] == arm }
    })
}

// Each item is the position of an arm, in a list of this many.
pub spec fn are_arms(met: [Int], count: Int) -> Bool {
  every arm in met { 0 <= arm < count }
}

// Two arms are only joined if each meets the other.
spec fn agree(leaving: [List<Int>], arriving: [List<Int>], of_leaving: [Int?]) -> Bool {
  every arm, partner in of_leaving {
    if partner is some(other) {
      arm < leaving.size
        and 0 <= other < arriving.size
        and leaving[arm].has(other)
        and arriving[other].has(arm)
    }
  }
}

// Each arm lists the opposite arms that it meets, in that order, and two agree if each meets the
// other. An arm is joined to the first that it agrees with, unless that one is joined before it
// gets back this far. This is Gale and Shapley's stable matching.
pub fn pair_up(leaving: [List<Int>], arriving: [List<Int>]) -> Pairs {
  proved require every met in leaving { are_arms(met, arriving.size) }
  claim result.of_leaving.size == leaving.size and result.of_arriving.size == arriving.size
  claim result.is_mutual() and agree(leaving, arriving, result.of_leaving)

  var unasked = Set<(Int, Int)>()
  for arm, met in leaving {
    for other in met { unasked.add((arm, other)) }
  }

  var of_leaving = List<Int?>.filled(leaving.size, none)
  var of_arriving = List<Int?>.filled(arriving.size, none)
  for first in 0..leaving.size {
    invariant Pairs { of_leaving, of_arriving }.is_mutual() and agree(leaving, arriving, of_leaving)
    invariant every at in first..leaving.size { of_leaving[at] is none }

    var unpaired: Int? = first
    while unpaired is some(arm) {
      decreases unasked.size
      invariant if unpaired is some(at) { 0 <= at <= first and of_leaving[at] is none }

      other = ask_around(edit unasked, arm, leaving[arm], arriving, of_arriving) else break

      // The arm that this displaces has to look farther on.
      unpaired = replace(edit of_arriving[other], arm)
      if unpaired is some(displaced) { of_leaving[displaced] = none }
      of_leaving[arm] = other
    }
  }

  Pairs { of_leaving, of_arriving }
}

// Returns the first arm that this one meets and that would sooner have it than its present partner.
// Partners only get nearer, so an arm that has been asked once needn't be asked again.
fn ask_around(
  edit unasked: Set<(Int, Int)>,
  arm: Int,
  met: [Int],
  arriving: [List<Int>],
  of_arriving: [Int?],
) -> Int? {
  proved require are_arms(met, arriving.size) and of_arriving.size == arriving.size
  claim if result is not none { unasked.size < (old unasked).size }
  claim if result is some(other) { met.has(other) and arriving[other].has(arm) }

  for other in met {
    if unasked.swap_remove((arm, other))
        and meets_sooner(arriving[other], arm, of_arriving[other]) {
      return other
    }
  }

  none
}

// Says whether the arms that were met include this one, ahead of any rival.
fn meets_sooner(met: [Int], arm: Int, rival: Int?) -> Bool {
  met.first_where(other => other == arm or other == rival) == arm
}
