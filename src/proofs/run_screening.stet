// Why a short rack, and the limit on positives, don't spoil an exact decoding.
part of run_screening

proof fn pools_give_exact_answers(
  pooled: Pooled,
  earlier: [Answer],
  layout: Design,
  rack: Design,
  needs: Needs,
  infected: List<Tube>,
) {
  require design.meets(layout, needs), rack.tubes <= needs.tubes
  require design.is_rack_of(rack, layout, rack.tubes), infected.size <= needs.max_positives
  require decoding.is_decoding(pooled.decoded, rack, pooled.readings)
  require decoding.are_truthful(pooled.readings, rack.pools, infected),
    decoding.are_all_read(pooled.readings, rack.pools)
  require every tube: Tube {
    if earlier.get(tube) is some(:positive(_)) { infected.has(tube) }
  }

  claim every tube: Tube {
    if tube < rack.tubes {
      answers.by_pools(tube, earlier, rack, pooled.readings, pooled.decoded, needs.max_positives)
        == if infected.has(tube) { Answer.positive(:pools) } else { Answer.negative(:pools) }
    }
  }

  // The readings are right, and the rack's design is still disjunct, so each verdict is exact.
  a_rack_is_disjunct(rack, layout, needs)
  prove every tube: Tube {
    if tube < rack.tubes {
      pooled.decoded.verdicts[tube]
        == if infected.has(tube) { Verdict.positive } else { Verdict.negative }
    }
  } by {
    decoding.few_positives_decode_exactly(
      needs.max_positives, pooled.decoded, rack, pooled.readings, infected, tube,
    )
  }

  // So there aren't too many positives, and none is retested.
  positives_are_no_more_than(earlier, pooled.decoded.verdicts, infected)
}

proof fn every_used_well_is_read(run: Run, layout: Design, rack: Design, size: PlateSize) {
  require design.is_rack_of(rack, layout, run.answers.size),
    runs.lists_inconclusive([], run, layout, size)
  require run.pooled is some(pooled) and pooled.readings.size == rack.pools.size
  claim run.pooled is some(pooled) and decoding.are_all_read(pooled.readings, rack.pools)

  pooled = run.pooled else return
  prove every number, pool in rack.pools {
    pool.is_empty() or pooled.readings[number] is not :inconclusive
  } by {
    prove not List<plates.NamedWell>().has(plates.well_of(number, size))
  }
}

proof fn a_rack_is_disjunct(rack: Design, layout: Design, needs: Needs) {
  require design.meets(layout, needs), rack.tubes <= needs.tubes
  require design.is_rack_of(rack, layout, rack.tubes)
  claim design.is_disjunct(rack.pools, rack.tubes, needs.max_positives)

  prove every tube: Tube {
    every others: List<Tube> {
      if tube < rack.tubes and design.is_covered(rack.pools, tube, others) {
        design.is_covered(layout.pools, tube, others)
      }
    }
  }
}

proof fn positives_are_no_more_than(earlier: [Answer], verdicts: [Verdict], infected: [Tube]) {
  require verdicts.size <= design.max_tubes
  require every tube, verdict in verdicts {
    if verdict is :positive or earlier.get(tube) is some(:positive(_)) { infected.has(Tube(tube)) }
  }

  claim answers.positive_count(earlier, verdicts) <= infected.size

  if verdicts.size > 0 {
    last = verdicts.size - 1
    positives_are_no_more_than(earlier, verdicts[..last], infected.filter(tube => tube != last))
  }
}
