// Works out which tubes are positive from the results of their pools.
import json { Json }
import ./design { Design, Needs, Pool, Tube }

part proofs/decoding

// What the plate reader found in a pool. An inconclusive one says nothing about its tubes.
pub type Reading = positive | negative | inconclusive
pub Reading is Json

pub type Verdict = positive | negative | retest

pub data Decoded {
  verdicts: List<Verdict>,   // for each tube
  contradicted: List<Bool>,  // for each pool: it's positive, but other pools cleared all its tubes
}

// A tube is negative if a negative pool clears it, and positive if it's the only tube that could
// explain a positive pool. Any other needs a retest, and so do all the tubes of a contradicted
// pool, since the wrong reading may be the one that cleared them.
pub fn decode(layout: Design, readings: [Reading]) -> Decoded {
  require readings.size == layout.pools.size
  claim is_decoding(result, layout, readings)

  cleared = tubes_in(layout, readings.map(reading => reading is :negative))
  prove every tube: Tube {
    if tube < layout.tubes { cleared[tube] == is_cleared(layout.pools, readings, tube) }
  }

  contradicted = List.filled_by(readings.size, number => {
    readings[number] is :positive and layout.pools[number].all(tube => cleared[tube])
  })

  doubted = tubes_in(layout, contradicted)
  prove every tube: Tube {
    if tube < layout.tubes { doubted[tube] == is_doubted(layout.pools, readings, tube) }
  }

  negative = List.filled_by(layout.tubes, tube => cleared[tube] and not doubted[tube])
  prove every tube: Tube {
    if tube < layout.tubes { negative[tube] == is_negative(layout.pools, readings, tube) }
  }

  has_one_suspect = List.filled_by(readings.size, number => {
    readings[number] is :positive and has_at_most_one_suspect(layout.pools[number], negative)
  })

  singled_out = tubes_in(layout, has_one_suspect)
  prove every tube: Tube {
    if tube < layout.tubes and not cleared[tube] {
      singled_out[tube] == is_sole_suspect(layout.pools, readings, tube)
    }
  }

  verdicts = List.filled_by(layout.tubes, tube => {
    if negative[tube] {
      Verdict.negative
    } else if singled_out[tube] and not cleared[tube] {
      Verdict.positive
    } else {
      Verdict.retest
    }
  })

  Decoded { verdicts, contradicted }
}

fn has_at_most_one_suspect(pool: [Tube], negative: [Bool]) -> Bool {
  proved require every tube in pool { tube < negative.size }
  claim result == every a in pool {
    every b in pool { a == b or negative[a] or negative[b] }
  }

  suspect = pool.first_where(tube => not negative[tube]) else return true
  pool.all(tube => tube == suspect or negative[tube])
}

// Returns, for each tube, whether it's in any of the chosen pools.
pub fn tubes_in(layout: Design, is_chosen: [Bool]) -> List<Bool> {
  proved require is_chosen.size == layout.pools.size
  claim result.size == layout.tubes
  claim every tube: Tube {
    if tube < layout.tubes {
      result[tube] == any number, pool in layout.pools { is_chosen[number] and pool.has(tube) }
    }
  }

  var found = List.filled(layout.tubes, false)
  for number, pool in layout.pools {
    if not is_chosen[number] { continue }

    spec before = found
    for at, member in pool {
      invariant every tube: Tube {
        if tube < layout.tubes { found[tube] == (before[tube] or pool[..at].has(tube)) }
      }

      found[member] = true
    }
  }

  found
}

// Whether `decoded` is what these readings of this design come to.
pub spec fn is_decoding(decoded: Decoded, layout: Design, readings: [Reading]) -> Bool {
  opaque
  readings.size == layout.pools.size
    and decoded.verdicts.size == layout.tubes
    and decoded.contradicted.size == readings.size
    and (every tube: Tube {
      if tube < layout.tubes {
        decoded.verdicts[tube] == verdict_of(layout.pools, readings, tube)
      }
    })
    and every number in 0..readings.size {
      decoded.contradicted[number] == is_contradicted(layout.pools, readings, number)
    }
}

// Whether this pool is positive, though each of its tubes is also in one that's negative.
pub spec fn is_contradicted(pools: [Pool], readings: [Reading], number: Int) -> Bool {
  readings.get(number) is some(:positive)
    and pools.get(number) is some(pool)
    and every tube in pool { is_cleared(pools, readings, tube) }
}

// Whether some positive pool holds this tube, and each of its other tubes is in a negative one.
// Unlike a verdict, that stays true whatever the inconclusive pools turn out to be.
pub spec fn is_singled_out(pools: [Pool], readings: [Reading], tube: Tube) -> Bool {
  any number, pool in pools {
    readings.get(number) is some(:positive)
      and pool.has(tube)
      and every member in pool { member == tube or is_cleared(pools, readings, member) }
  }
}

// Whether no reading is wrong, when `infected` are the tubes that really are positive.
pub spec fn are_truthful(readings: [Reading], pools: [Pool], infected: [Tube]) -> Bool {
  readings.size == pools.size and every number, pool in pools {
    readings[number] is :inconclusive
      or (readings[number] is :positive) == any tube in infected { pool.has(tube) }
  }
}

// Whether no pool that has tubes is inconclusive.
pub spec fn are_all_read(readings: [Reading], pools: [Pool]) -> Bool {
  readings.size == pools.size
    and every number, pool in pools { pool.is_empty() or readings[number] is not :inconclusive }
}

// These hold of what `decode` returns, and of every saved batch.

// Whatever the readings, a tube is called negative only if one of its pools tested negative.
pub proof fn negative_needs_a_negative_pool(
  decoded: Decoded,
  layout: Design,
  readings: [Reading],
  tube: Tube,
) {
  require is_decoding(decoded, layout, readings), tube < layout.tubes
  claim if decoded.verdicts[tube] is :negative {
    any number, pool in layout.pools { pool.has(tube) and readings[number] is :negative }
  }
}

// Whatever the readings, a positive pool never has all of its tubes called negative.
pub proof fn no_positive_pool_is_dismissed(
  decoded: Decoded,
  layout: Design,
  readings: [Reading],
  number: Size,
) {
  require is_decoding(decoded, layout, readings), number < readings.size
  require readings[number] is :positive, layout.pools[number].size > 0
  claim any tube in layout.pools[number] { decoded.verdicts[tube] is not :negative }
}

// A pool is contradicted only if some reading is wrong, so a lab is never sent after a fault that
// isn't there.
pub proof fn right_readings_contradict_nothing(
  decoded: Decoded,
  layout: Design,
  readings: [Reading],
  infected: [Tube],
) {
  require is_decoding(decoded, layout, readings)
  require are_truthful(readings, layout.pools, infected)
  claim not decoded.contradicted.has(true)
}

// Every tube of a contradicted pool is retested, since any of them may be the positive one.
pub proof fn contradicted_pools_are_retested(
  decoded: Decoded,
  layout: Design,
  readings: [Reading],
  number: Size,
) {
  require is_decoding(decoded, layout, readings), number < readings.size
  claim if decoded.contradicted[number] {
    every tube in layout.pools[number] { decoded.verdicts[tube] is :retest }
  }
}

// However many tubes are positive, and however many pools are inconclusive, nobody gets a wrong
// answer unless a reading is wrong.
pub proof fn nobody_is_misinformed(
  decoded: Decoded,
  layout: Design,
  readings: [Reading],
  infected: [Tube],
  tube: Tube,
) {
  require is_decoding(decoded, layout, readings)
  require are_truthful(readings, layout.pools, infected), tube < layout.tubes
  claim if decoded.verdicts[tube] is :negative { not infected.has(tube) }
  claim if decoded.verdicts[tube] is :positive { infected.has(tube) }
}

// With up to d positives and every pool read, a d-disjunct design calls exactly those tubes
// positive, and all the rest negative. Some pools may be empty, so this covers a short rack too.
pub proof fn few_positives_decode_exactly(
  d: Int,
  decoded: Decoded,
  layout: Design,
  readings: [Reading],
  infected: List<Tube>,
  tube: Tube,
) {
  require design.is_disjunct(layout.pools, layout.tubes, d), tube < layout.tubes, infected.size <= d
  require is_decoding(decoded, layout, readings)
  require are_truthful(readings, layout.pools, infected), are_all_read(readings, layout.pools)
  claim decoded.verdicts[tube]
    == if infected.has(tube) { Verdict.positive } else { Verdict.negative }

  verdict_is_exact(d, layout, readings, infected, tube)
}
