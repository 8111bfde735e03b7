// Does for runs what screening.stet does for batches. `run_results.add_results` claims
// `is_run_of`, and `State.rules` proves that a saved design meets its needs and that a run fits it,
// so these hold of every post of a run's results.
import ./answers { Answer }
import ./decoding { Verdict }
import ./design { Design, Tube }
import ./results { WellResult }
import ./run_results
import ./runs
import ./screening
import ./state { Plan, Run }

part proofs/run_screening

// Whatever is posted, a sample comes out negative only if a well that holds it was. The run's
// sheets are made from the same `rack`.
pub proof fn negative_needs_a_negative_well(
  run: Run,
  wells: [WellResult],
  rack: Design,
  plan: Plan,
  tube: Tube,
) {
  require run_results.is_run_of(run, wells, rack, plan), tube < run.answers.size
  claim if run.answers[tube] is :negative(_) {
    any given in wells {
      any at, pool in rack.pools {
        given.result is :negative and results.is_for(given, at, plan.plate_size) and pool.has(tube)
      }
    }
  }
}

// However short the rack, if up to d samples are positive and the reader gets every well right, the
// run is complete, and calls exactly those samples positive and all the rest negative.
pub proof fn few_positives_are_named_exactly(
  id: Str,
  run: Run,
  wells: [WellResult],
  layout: Design,
  rack: Design,
  plan: Plan,
  infected: List<Tube>,
) {
  require design.meets(layout, plan.needs), run.answers.size <= plan.needs.tubes
  require design.is_rack_of(rack, layout, run.answers.size),
    run_results.is_run_of(run, wells, rack, plan)
  require infected.size <= plan.needs.max_positives
  require screening.are_read_right(wells, rack, plan.plate_size, infected)

  spec report = runs.report(id, run, layout, plan.plate_size)
  claim report.status is :complete
    and report.retest.is_empty()
    and report.contradicted_wells.is_empty()
  claim every named: Text {
    report.positive.has(named)
      == any tube, barcode in run.barcodes.value { barcode == named and infected.has(Tube(tube)) }
  }

  claim every named: Text {
    report.negative.has(named) == any tube, barcode in run.barcodes.value {
      barcode == named and not infected.has(Tube(tube))
    }
  }

  // The readings are right, and the rack's design is still disjunct, so each verdict is exact.
  pooled = run.pooled else return
  prove decoding.are_truthful(pooled.readings, rack.pools, infected)
  a_rack_is_disjunct(rack, layout, plan.needs)
  prove every tube: Tube {
    if tube < rack.tubes {
      pooled.decoded.verdicts[tube]
        == if infected.has(tube) { Verdict.positive } else { Verdict.negative }
    }
  } by {
    decoding.a_rack_decodes_exactly(
      plan.needs.max_positives, pooled.decoded, rack, pooled.readings, infected, tube,
    )
  }

  // So there aren't too many positives, and none is retested.
  positives_are_no_more_than(pooled.decoded.verdicts, infected)

  decoding.right_readings_contradict_nothing(pooled.decoded, rack, pooled.readings, infected)
  prove if report.retest.first() is some(named) { report.retest.has(named) }
}
