// Why small overlaps make a design disjunct.
part of design

// The numbers of those among the first `count` pools that hold `tube`.
spec fn pools_with(pools: [Pool], tube: Tube, count: Int) -> [Int] {
  claim every number in result { 0 <= number < pools.size and pools[number].has(tube) }

  if count <= 0 or count > pools.size { return [] }
  pools_with(pools, tube, count - 1) + if pools[count - 1].has(tube) { [count - 1] } else { [] }
}

spec fn holds(pools: [Pool], number: Int, tube: Tube) -> Bool {
  0 <= number < pools.size and pools[number].has(tube)
}

// How many of the pools with these numbers hold `tube`.
spec fn count_holding(pools: [Pool], numbers: [Int], tube: Tube) -> Int {
  numbers.count(number => holds(pools, number, tube))
}

// How many of them hold any of `tubes`.
spec fn count_holding_any(pools: [Pool], numbers: [Int], tubes: [Tube]) -> Int {
  numbers.count(number => any tube in tubes { holds(pools, number, tube) })
}

spec fn has_small_overlaps(pools: [Pool], tube: Tube, d: Int) -> Bool {
  own = pools_with(pools, tube, pools.size)
  own.size > 0 and every other: Tube {
    other == tube or count_holding(pools, own, other) * d < own.size
  }
}

// One more tube covers no more new pools than it's in.
proof fn one_more_tube(pools: [Pool], numbers: [Int], tubes: [Tube]) {
  require tubes.size > 0
  claim count_holding_any(pools, numbers, tubes)
    <= count_holding_any(pools, numbers, tubes[1..]) + count_holding(pools, numbers, tubes[0])

  if numbers.size > 0 { one_more_tube(pools, numbers[..numbers.size - 1], tubes) }
}

// If each of `others` is in under a d-th of these pools, then k of them are in under k d-ths.
proof fn union_bound(pools: [Pool], numbers: [Int], others: [Tube], d: Int) {
  require d >= 0
  require every other in others { count_holding(pools, numbers, other) * d < numbers.size }
  claim count_holding_any(pools, numbers, others) * d <= others.size * (numbers.size - 1)

  if others.size > 0 {
    union_bound(pools, numbers, others[1..], d)
    one_more_tube(pools, numbers, others)
  }
}

proof fn cannot_cover(pools: [Pool], tube: Tube, others: [Tube], d: Int) {
  require has_small_overlaps(pools, tube, d), others.size <= d, not others.has(tube)
  claim not is_covered(pools, tube, others)

  own = pools_with(pools, tube, pools.size)
  union_bound(pools, own, others, d)
  prove count_holding_any(pools, own, others) < own.size
}

proof fn small_overlaps_are_enough(pools: [Pool], tubes: Int, d: Int) {
  require every tube: Tube {
    if tube < tubes { has_small_overlaps(pools, tube, d) }
  }

  claim is_disjunct(pools, tubes, d)

  prove every tube: Tube {
    every others: List<Tube> {
      if tube < tubes and others.size <= d and not others.has(tube) {
        not is_covered(pools, tube, others)
      }
    }
  } by {
    cannot_cover(pools, tube, others, d)
  }
}
