// The answer that each sample of a run has so far, and how it comes by one.
import ./decoding { Decoded, Reading, Verdict }
import ./design { Design, Tube }

// What a sample was called by.
pub type Basis = pools | retest

pub type Answer = pending | retest | positive(Basis) | negative(Basis)

pub fn Answer.is_final(self) -> Bool { self is :positive(_) | :negative(_) }

pub fn Answer.verdict(self) -> Verdict? {
  match self {
    :pending => none
    :retest => Verdict.retest
    :positive(_) => Verdict.positive
    :negative(_) => Verdict.negative
  }
}

// Returns each sample's answer once the wells have been read. One that was called in `earlier`
// keeps its answer.
//
// One misread well can make a healthy sample positive. So if there are more positives than the
// design is for, they're all retested, except those that were tested by themselves already. Those
// that are positive in `earlier` count too, though the wells may no longer show it.
pub fn from_pools(
  earlier: [Answer],
  rack: Design,
  readings: [Reading],
  decoded: Decoded,
  max_positives: Int,
) -> List<Answer> {
  require readings.size == rack.pools.size,
    decoded.verdicts.size == rack.tubes,
    earlier.size == rack.tubes
  claim are_from_pools(result, earlier, rack, readings, decoded, max_positives)

  var positives = 0
  for tube, verdict in decoded.verdicts {
    if verdict is :positive or earlier[tube] is :positive(_) { positives += 1 }
  }

  are_too_many = positives > max_positives
  is_positive_single = List.filled_by(readings.size, number => {
    readings[number] is :positive and rack.pools[number].size == 1
  })

  alone = decoding.tubes_in(rack, is_positive_single)
  List.filled_by(rack.tubes, tube => {
    if earlier[tube].is_final() { return earlier[tube] }

    match decoded.verdicts[tube] {
      :positive if alone[tube] or not are_too_many => Answer.positive(:pools)
      :negative => Answer.negative(:pools)
      :positive | :retest => Answer.retest
    }
  })
}

// Whether each sample that `earlier` had called has that answer, and each other has what the wells
// give it.
pub spec fn are_from_pools(
  given: [Answer],
  earlier: [Answer],
  rack: Design,
  readings: [Reading],
  decoded: Decoded,
  max_positives: Int,
) -> Bool {
  given.size == rack.tubes and earlier.size == rack.tubes and every tube: Tube {
    if tube < rack.tubes {
      given[tube]
        == if earlier[tube] is :positive(_) | :negative(_) {
          earlier[tube]
        } else {
          by_pools(tube, earlier, rack, readings, decoded, max_positives)
        }
    }
  }
}

// How many samples are positive, either in `earlier` or by these verdicts.
pub spec fn positive_count(earlier: [Answer], verdicts: [Verdict]) -> Int {
  if verdicts.is_empty() { return 0 }

  last = verdicts.size - 1
  is_positive = verdicts[last] is :positive or earlier.get(last) is some(:positive(_))
  positive_count(earlier, verdicts[..last]) + Int(is_positive)
}

// The answer that the wells give a sample, in a run that has the `earlier` answers.
pub spec fn by_pools(
  tube: Tube,
  earlier: [Answer],
  rack: Design,
  readings: [Reading],
  decoded: Decoded,
  max_positives: Int,
) -> Answer {
  match decoded.verdicts.get(tube) {
    none => :pending
    some(:negative) => :negative(:pools)
    some(:retest) => :retest
    some(:positive) => if positive_count(earlier, decoded.verdicts) > max_positives
        and not is_alone_in_a_positive_pool(tube, rack, readings) {
      :retest
    } else {
      :positive(:pools)
    }
  }
}

// Whether the readings support each answer, however many rereads and retests it took. A call by
// pools still has the wells that it was made by, and no sample waits for a retest that they'd
// spare.
pub spec fn are_supported(
  given: [Answer],
  rack: Design,
  readings: [Reading],
  decoded: Decoded,
  max_positives: Int,
) -> Bool {
  decoding.is_decoding(decoded, rack, readings) and given.size == rack.tubes and every tube: Tube {
    if tube < rack.tubes {
      match given[tube] {
        :pending => false
        :retest => by_pools(tube, given, rack, readings, decoded, max_positives) is :retest
        :positive(:pools) => decoding.is_singled_out(rack.pools, readings, tube)
        :negative(:pools) => decoding.is_cleared(rack.pools, readings, tube)
        :positive(:retest) | :negative(:retest) => true
      }
    }
  }
}

// Whether nobody has become positive past the limit since `earlier`, except for samples that had a
// positive well to themselves.
pub spec fn are_within_limit(
  given: [Answer],
  earlier: [Answer],
  rack: Design,
  readings: [Reading],
  max_positives: Int,
) -> Bool {
  given.count(answer => answer is :positive(_)) <= max_positives or every tube: Tube {
    if given.get(tube) is some(:positive(_)) and earlier.get(tube) != given.get(tube) {
      is_alone_in_a_positive_pool(tube, rack, readings)
    }
  }
}

spec fn is_alone_in_a_positive_pool(tube: Tube, rack: Design, readings: [Reading]) -> Bool {
  any number, pool in rack.pools {
    readings.get(number) is some(:positive) and pool.size == 1 and pool.has(tube)
  }
}

// Returns the answer of a sample that was tested by itself.
pub table from_retest(reading: Reading) -> Answer {
  :positive     => :positive(:retest)
  :negative     => :negative(:retest)
  :inconclusive => :retest
}
