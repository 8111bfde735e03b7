// What `decode` works out for each tube, and why that's right.
part of decoding

pub spec fn is_cleared(pools: [Pool], readings: [Reading], tube: Tube) -> Bool {
  any number, pool in pools { readings.get(number) is some(:negative) and pool.has(tube) }
}

spec fn is_doubted(pools: [Pool], readings: [Reading], tube: Tube) -> Bool {
  any number, pool in pools {
    readings.get(number) is some(:positive)
      and pool.has(tube)
      and every member in pool { is_cleared(pools, readings, member) }
  }
}

spec fn is_negative(pools: [Pool], readings: [Reading], tube: Tube) -> Bool {
  is_cleared(pools, readings, tube) and not is_doubted(pools, readings, tube)
}

spec fn is_sole_suspect(pools: [Pool], readings: [Reading], tube: Tube) -> Bool {
  any number, pool in pools {
    readings.get(number) is some(:positive)
      and pool.has(tube)
      and every member in pool { member == tube or is_negative(pools, readings, member) }
  }
}

spec fn verdict_of(pools: [Pool], readings: [Reading], tube: Tube) -> Verdict {
  if is_negative(pools, readings, tube) {
    :negative
  } else if is_sole_suspect(pools, readings, tube) and not is_cleared(pools, readings, tube) {
    :positive
  } else {
    :retest
  }
}

proof fn verdict_is_exact(
  d: Int,
  layout: Design,
  readings: [Reading],
  infected: List<Tube>,
  tube: Tube,
) {
  require design.is_disjunct(layout.pools, layout.tubes, d), tube < layout.tubes, infected.size <= d
  require are_truthful(readings, layout.pools, infected), are_all_read(readings, layout.pools)
  claim verdict_of(layout.pools, readings, tube)
    == if infected.has(tube) { Verdict.positive } else { Verdict.negative }

  // The positives don't cover any other tube, so that has a negative pool.
  prove every other: Tube {
    if other < layout.tubes and not infected.has(other) {
      is_negative(layout.pools, readings, other)
    }
  }

  // The rest of the positives don't cover this one, so it has a pool without them.
  rest = infected.filter(other => other != tube)
  prove not design.is_covered(layout.pools, tube, rest)
}
