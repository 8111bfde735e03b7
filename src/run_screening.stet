// Does for runs what screening.stet does for batches. That a run with few positives is exact rests
// on `a_fully_read_run_is_exact` alone.
import ./answers { Answer }
import ./decoding { Verdict }
import ./design { Design, Needs, Tube }
import ./plates { PlateSize }
import ./rows { Plan, Pooled, Run }
import ./run_results
import ./runs
import ./screening
import ./well_lists { WellResult }

part proofs/run_screening

// Whether no well's result, and no retest's, is wrong when `infected` are the positive samples.
pub spec fn has_no_wrong_result(run: Run, rack: Design, infected: [Tube]) -> Bool {
  run.pooled is some(pooled)
    and decoding.are_truthful(pooled.readings, rack.pools, infected)
    and every tube: Tube {
      match run.answers.get(tube) {
        some(:positive(:retest)) => infected.has(tube)
        some(:negative(:retest)) => not infected.has(tube)
        else => true
      }
    }
}

// `run_results.add_results` claims `is_run_of`, so these two hold of every post of a run's results.

// Whatever is posted, a sample comes out negative only if a well that holds it was. The run's
// sheets are made from the same `rack`.
pub proof fn negative_needs_a_negative_well(
  run: Run,
  started: Run,
  wells: [WellResult],
  rack: Design,
  plan: Plan,
  tube: Tube,
) {
  require run_results.is_run_of(run, started, wells, rack, plan), tube < run.answers.size
  claim if run.answers[tube] is :negative(_) {
    any given in wells {
      any at, pool in rack.pools {
        given.result is :negative
          and well_lists.is_for(given, at, plan.plate_size)
          and pool.has(tube)
      }
    }
  }
}

// If the reader gets every well right, the run has what `a_fully_read_run_is_exact` asks of its
// results. So that rule reaches back to the wells as they were posted.
pub proof fn right_wells_leave_a_run_fully_read(
  run: Run,
  started: Run,
  wells: [WellResult],
  layout: Design,
  rack: Design,
  plan: Plan,
  infected: List<Tube>,
) {
  require design.is_rack_of(rack, layout, run.answers.size)
  require run_results.is_run_of(run, started, wells, rack, plan)
  require screening.are_read_right(wells, rack, plan.plate_size, infected)
  claim run.is_supported(rack, plan.needs.max_positives)
  claim has_no_wrong_result(run, rack, infected)
  claim runs.lists_inconclusive([], run, layout, plan.plate_size)
}

// These hold of every saved run, whatever rereads and retests it has had, since `State.rules`
// proves `Run.is_right`, and that a saved design meets its needs.

// However many samples are positive, nobody has a wrong answer unless a result is wrong.
pub proof fn nobody_is_misinformed(
  run: Run,
  rack: Design,
  d: Int,
  infected: List<Tube>,
  tube: Tube,
) {
  require run.is_supported(rack, d),
    has_no_wrong_result(run, rack, infected),
    tube < run.answers.size
  claim if run.answers[tube] is :positive(_) { infected.has(tube) }
  claim if run.answers[tube] is :negative(_) { not infected.has(tube) }
}

// However many samples are positive, a well is listed as contradicted only if some result is wrong.
pub proof fn right_results_contradict_no_well(
  id: Str,
  run: Run,
  layout: Design,
  rack: Design,
  plan: Plan,
  infected: List<Tube>,
) {
  require design.is_rack_of(rack, layout, run.answers.size),
    run.is_supported(rack, plan.needs.max_positives)
  require has_no_wrong_result(run, rack, infected)
  claim runs.report(id, run, layout, plan.plate_size).contradicted_wells.is_empty()

  pooled = run.pooled else return
  decoding.right_readings_contradict_nothing(pooled.decoded, rack, pooled.readings, infected)
}

// However short the rack, if up to d samples are positive and no result is wrong, a run that lists
// no inconclusive well is complete, and calls exactly those samples positive and the rest negative.
pub proof fn a_fully_read_run_is_exact(
  id: Str,
  run: Run,
  layout: Design,
  rack: Design,
  plan: Plan,
  infected: List<Tube>,
) {
  require design.meets(layout, plan.needs), run.answers.size <= plan.needs.tubes
  require design.is_rack_of(rack, layout, run.answers.size),
    run.is_supported(rack, plan.needs.max_positives)
  require infected.size <= plan.needs.max_positives, has_no_wrong_result(run, rack, infected)
  require runs.lists_inconclusive([], run, layout, plan.plate_size)

  spec report = runs.report(id, run, layout, plan.plate_size)
  claim report.status is :complete
    and report.retest.is_empty()
    and report.contradicted_wells.is_empty()
  claim every named: Text {
    report.positive.has(named)
      == any tube, barcode in run.barcodes.value { barcode == named and infected.has(Tube(tube)) }
  }

  claim every named: Text {
    report.negative.has(named) == any tube, barcode in run.barcodes.value {
      barcode == named and not infected.has(Tube(tube))
    }
  }

  pooled = run.pooled else return
  every_used_well_is_read(run, layout, rack, plan.plate_size)
  pools_give_exact_answers(pooled, run.answers, layout, rack, plan.needs, infected)

  // So no sample is left to retest.
  prove every tube: Tube {
    if tube < rack.tubes {
      if infected.has(tube) {
        run.answers[tube] is :positive(_)
      } else {
        run.answers[tube] is :negative(_)
      }
    }
  } by {
    // Those that were called earlier, by pools or by retest, were called right.
    nobody_is_misinformed(run, rack, plan.needs.max_positives, infected, tube)
  }

  right_results_contradict_no_well(id, run, layout, rack, plan, infected)
  prove if report.retest.first() is some(named) { report.retest.has(named) }
}
