test "an arm passes those that don't meet it, and ends at the first that does" {
  expect pair_up([[0, 1, 2]], [[], [0], [0]]).of_leaving == [1]
}

test "of two arms that agree with a third, the one that it meets first is joined" {
  expect pair_up([[0, 1], [0]], [[1, 0], [0]]).of_leaving == [1, 0]
  expect pair_up([[0], [0]], [[1, 0]]).of_leaving == [none, 0]
}

type Arm = Int where 0 <= it < 4

// Says whether an arm meets another before its curve ends.
fn gets_to(met: [Int], other: Int, partner: Int?) -> Bool {
  at = met.find(other) else return false
  not met[..=at].any(each => each == partner)
}

test "joined arms agree, and no two arms that agree both go past each other" (
  ahead: [List<Arm>; 4],
  behind: [List<Arm>; 4],
) {
  leaving = ahead.map(met => met.map(arm => Int(arm)))
  arriving = behind.map(met => met.map(arm => Int(arm)))
  Pairs { of_leaving, of_arriving } = pair_up(leaving, arriving)
  for from in 0..4 {
    for to in 0..4 {
      expect (of_leaving[from] == to) == (of_arriving[to] == from)
      if of_leaving[from] == to { expect leaving[from].has(to) and arriving[to].has(from) }
      expect not gets_to(leaving[from], to, of_leaving[from])
        or not gets_to(arriving[to], from, of_arriving[to])
    }
  }
}
