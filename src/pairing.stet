// Decides which leaving arms are joined to which arriving ones.

// The partner of each leaving arm, and of each arriving arm, as its position in the other list.
pub data Pairs { of_leaving: List<Int?>, of_arriving: List<Int?> }

// Each arm is its partner's partner, so none is joined twice.
pub spec fn Pairs.is_mutual(self) -> Bool {
  (every arm, partner in @of_leaving {
    if partner is some(other) {
      0 <= other < @of_arriving.size and @of_arriving[other] == arm
    }
  })
    and (every arm, partner in @of_arriving {
      if partner is some(other) { 0 <= other < @of_leaving.size and @of_leaving[other] == arm }
    })
}

// Each item is the position of an arm, in a list of this many.
pub spec fn are_arms(met: [Int], count: Int) -> Bool {
  every arm in met { 0 <= arm < count }
}

// Two arms are only joined if each meets the other.
spec fn agree(leaving: [List<Int>], arriving: [List<Int>], of_leaving: [Int?]) -> Bool {
  every arm, partner in of_leaving {
    if partner is some(other) {
      arm < leaving.size
        and 0 <= other < arriving.size
        and leaving[arm].has(other)
        and arriving[other].has(arm)
    }
  }
}

// Each arm lists the opposite arms that it meets, in that order, and two agree if each meets the
// other. An arm is joined to the first that it agrees with, unless that one is joined before it
// gets back this far. This is Gale and Shapley's stable matching.
pub fn pair_up(leaving: [List<Int>], arriving: [List<Int>]) -> Pairs {
  proved require every met in leaving { are_arms(met, arriving.size) }
  claim terminates
  claim result.of_leaving.size == leaving.size and result.of_arriving.size == arriving.size
  claim result.is_mutual() and agree(leaving, arriving, result.of_leaving)

  var of_leaving = List<Int?>.filled(leaving.size, none)
  var of_arriving = List<Int?>.filled(arriving.size, none)
  for first in 0..leaving.size {
    invariant Pairs { of_leaving, of_arriving }.is_mutual() and agree(leaving, arriving, of_leaving)
    invariant every at in first..leaving.size { of_leaving[at] is none }

    spec var ranks = range_list(0, arriving.size).map(at => rank(arriving[at], of_arriving[at]))
    var unpaired: Int? = first
    while unpaired is some(arm) {
      decreases ranks.sum()
      invariant ranks.size == arriving.size
        and every at, known in ranks { known == rank(arriving[at], of_arriving[at]) and known >= 0 }
      invariant if unpaired is some(at) { 0 <= at <= first and of_leaving[at] is none }

      other =
        leaving[arm].first_where(at => meets_sooner(arriving[at], arm, of_arriving[at])) else break

      prove of_arriving[other] != arm
      spec ranks = ranks.with_item_at(other, rank(arriving[other], arm))

      // The arm that this displaces has to look farther on.
      unpaired = replace(edit of_arriving[other], arm)
      if unpaired is some(displaced) { of_leaving[displaced] = none }
      of_leaving[arm] = other
    }
  }

  Pairs { of_leaving, of_arriving }
}

// How many arms this one passes before it meets its partner. Each new pairing makes that fewer.
spec fn rank(met: [Int], partner: Int?) -> Int {
  claim result >= 0

  met.find_where(other => other == partner) else met.size
}

// Says whether the arms that were met include this one, ahead of any rival.
fn meets_sooner(met: [Int], arm: Int, rival: Int?) -> Bool {
  claim if result and rival != arm { rank(met, arm) < rank(met, rival) }

  met.first_where(other => other == arm or other == rival) == arm
}
