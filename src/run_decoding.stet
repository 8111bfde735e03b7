// How a run's wells give its samples their answers, after first results and rereads alike.
import ./answers
import ./decoding { Reading }
import ./design { Design }
import ./rows { Plan, Pooled, Run }

// Whether `run` is decoded from its readings, but for the samples that `earlier` had called.
pub spec fn is_decoded_from(run: Run, earlier: Run, rack: Design, plan: Plan) -> Bool {
  run.barcodes == earlier.barcodes
    and run.name == earlier.name
    and run.pooled is some(pooled)
    and decoding.is_decoding(pooled.decoded, rack, pooled.readings)
    and answers.are_from_pools(
      run.answers, earlier.answers, rack, pooled.readings, pooled.decoded, plan.needs.max_positives,
    )
}

// Decodes all the wells, which gives each sample its answer unless it has been called already.
pub fn with_readings(run: Run, take readings: List<Reading>, rack: Design, plan: Plan) -> Run {
  require rack.tubes == run.sample_count()
  claim is_decoded_from(result, run, rack, plan)
  claim result.pooled is some(pooled) and pooled.readings == old readings
  claim if run.is_supported(rack, plan.needs.max_positives) and result.keeps_readings_of(run) {
    result.is_supported(rack, plan.needs.max_positives)
  }

  claim answers.are_within_limit(
    result.answers,
    run.answers,
    rack,
    old readings,
    plan.needs.max_positives,
  )

  decoded = decoding.decode(rack, readings)
  given = answers.from_pools(run.answers, rack, readings, decoded, plan.needs.max_positives)
  Run { ..run, answers: given, pooled: Pooled { readings, decoded } }
}
