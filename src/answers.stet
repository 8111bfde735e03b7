// The answer that each sample of a run has so far, and how it comes by one.
import ./decoding { Decoded, Reading, Verdict }
import ./design { Design }

// What a sample was called by.
pub type Basis = pools | retest

pub type Answer = pending | retest | positive(Basis) | negative(Basis)

pub fn Answer.is_final(self) -> Bool { self is :positive(_) | :negative(_) }

pub fn Answer.verdict(self) -> Verdict? {
  match self {
    :pending => none
    :retest => Verdict.retest
    :positive(_) => Verdict.positive
    :negative(_) => Verdict.negative
  }
}

// Returns each sample's answer once the wells have been read.
//
// One misread well can make a healthy sample positive. So if there are more positives than the
// design is for, they're all retested, except those that were tested by themselves already.
pub fn from_pools(
  rack: Design,
  readings: [Reading],
  decoded: Decoded,
  max_positives: Int,
) -> List<Answer> {
  require readings.size == rack.pools.size, decoded.verdicts.size == rack.tubes

  are_too_many = decoded.verdicts.count(verdict => verdict is :positive) > max_positives
  is_positive_single = List.filled_by(readings.size, number => {
    readings[number] is :positive and rack.pools[number].size == 1
  })

  alone = decoding.tubes_in(rack, is_positive_single)
  List.filled_by(rack.tubes, tube => match decoded.verdicts[tube] {
    :positive if alone[tube] or not are_too_many => Answer.positive(:pools)
    :negative => Answer.negative(:pools)
    :positive | :retest => Answer.retest
  })
}

// Returns the answer of a sample that was tested by itself.
pub table from_retest(reading: Reading) -> Answer {
  :positive     => :positive(:retest)
  :negative     => :negative(:retest)
  :inconclusive => :retest
}
