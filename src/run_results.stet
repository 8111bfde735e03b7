// The routes by which a run is given its wells' results, and then its rereads and retests.
import error
import json { Json }
import server/http { Request, SignedIn }
import server/private_rows { Private }
import server/verbs { Verbs }
import ./access { Viewer }
import ./answers { Answer }
import ./barcodes
import ./decoding { Reading }
import ./design { Design, Pool, Tube }
import ./plates { PlateSize }
import ./results { WellResult }
import ./room
import ./rows { Plan, Pooled, Run }
import ./runs { Report }
import ./state { database, State }

part proofs/run_results

pub fn add_routes(edit router: http.Router<Text>) {
  // The largest run has 10,000 wells or retests. "_" is a session, and "key" is a plate reader's
  // key.
  router.with(http.Options { max_body: 2_000_000, caller_kinds: ["_", "key"] }, group => {
    group.write("POST /designs/:id/runs/:run_id/results", post_results)
    group.write("POST /designs/:id/runs/:run_id/rereads", post_rereads)
    group.write("POST /designs/:id/runs/:run_id/retests", post_retests)
  })
}

pub data NewResults is Json { wells: List<WellResult> }

// First results list every well, so a plate that's wrongly left out shows up as a repeated well.
// Nothing would give it away in a reread.
pub data Reread { plate: Int?, well: Text, result: Reading }
pub Reread is Json { null_is_none = false }
pub data NewRereads is Json { wells: List<Reread> }

pub data Retest is Json { sample: Text, result: Reading }
pub data NewRetests is Json { samples: List<Retest> }

// None of these posts keeps its reply, so a repeat gets the run as it is by then.
fn post_results(
  caller: SignedIn<Text>,
  request: Request,
  id: Str,
  run_id: Str,
  new: NewResults,
) -> Report {
  _ = room.write(request, caller, (state, tx) => {
    add_results(edit state, access.writer_for(tx), id, run_id, new)
    http.empty(204)
  })

  runs.saved_report(database.state(), access.viewer_for(caller), id, run_id)
}

// Whether the run's results and answers are what these wells come to, by the design for its rack.
pub spec fn is_run_of(run: Run, wells: [WellResult], rack: Design, plan: Plan) -> Bool {
  run.pooled is some(pooled)
    and results.lists_each_well_once(wells, rack.pools, plan.plate_size)
    and results.are_readings_of(pooled.readings, wells, rack.pools, plan.plate_size)
    and decoding.is_decoding(pooled.decoded, rack, pooled.readings)
    and answers.are_from_pools(
      run.answers,
      [],
      rack,
      pooled.readings,
      pooled.decoded,
      plan.needs.max_positives,
    )
}

pub fn add_results(edit state: State, viewer: Viewer, id: Str, run_id: Str, new: NewResults) {
  // Results are accepted just when they're the run's first, and have each well that it uses.
  claim succeeds
    == (access.own_plan(old state, viewer, id) is some(plan)
      and plan.status is :ready(layout)
      and access.own_run(old state, viewer, id, run_id) is some(run)
      and run.pooled is none
      and results.lists_each_well_once(
        new.wells,
        layout.for_rack(run.sample_count()).pools,
        plan.plate_size,
      ))

  // What's saved is what was posted.
  claim if succeeds {
    access.own_plan(state, viewer, id) is some(plan)
      and plan.status is :ready(layout)
      and access.own_run(state, viewer, id, run_id) is some(run)
      and is_run_of(run, new.wells, layout.for_rack(run.sample_count()), plan)
  }

  claim state.runs.differs_only_at((old state).runs, viewer.run_key(id, run_id))

  (plan, run) = (access.plan(state, viewer, id), access.run(state, viewer, id, run_id))
  if run.pooled is not none {
    fail error.conflict("The run already has its results.", code: "has_results")
  }

  changed = with_results(run, new.wells, plan.ready_design(), plan)
  state.runs.put(viewer.run_key(id, run_id), Private(viewer.lab(), changed))
}

fn with_results(run: Run, wells: [WellResult], layout: Design, plan: Plan) -> Run {
  proved require run.pooled is none
  spec for_rack = layout.for_rack(run.sample_count())
  claim succeeds == results.lists_each_well_once(wells, for_rack.pools, plan.plate_size)
  claim if succeeds {
    result.barcodes == run.barcodes
      and is_run_of(result, wells, for_rack, plan)
      and result.is_supported(for_rack, plan.needs.max_positives)
  }

  rack = layout.for_rack(run.sample_count())
  with_readings(run, results.readings_by_pool(wells, rack.pools, plan.plate_size), rack, plan)
}

// Whether `run` is decoded from its readings, but for the samples that `earlier` had called.
spec fn is_decoded_from(run: Run, earlier: Run, rack: Design, plan: Plan) -> Bool {
  run.barcodes == earlier.barcodes
    and run.name == earlier.name
    and run.pooled is some(pooled)
    and decoding.is_decoding(pooled.decoded, rack, pooled.readings)
    and every tube: Tube {
      if tube < earlier.answers.size {
        run.answers[tube]
          == if earlier.answers[tube] is :positive(_) | :negative(_) {
            earlier.answers[tube]
          } else {
            answers.by_pools(
              tube, earlier.answers, rack, pooled.readings, pooled.decoded,
              plan.needs.max_positives,
            )
          }
      }
    }
}

// Decodes all the wells, which gives each sample its answer unless it has been called already.
fn with_readings(run: Run, take readings: List<Reading>, rack: Design, plan: Plan) -> Run {
  require rack.tubes == run.sample_count()
  claim is_decoded_from(result, run, rack, plan)
  claim result.pooled is some(pooled) and pooled.readings == old readings
  claim if run.is_supported(rack, plan.needs.max_positives) and result.keeps_readings_of(run) {
    result.is_supported(rack, plan.needs.max_positives)
  }

  claim answers.are_within_limit(
    result.answers,
    run.answers,
    rack,
    old readings,
    plan.needs.max_positives,
  )

  decoded = decoding.decode(rack, readings)
  by_pools = answers.from_pools(run.answers, rack, readings, decoded, plan.needs.max_positives)
  given = List.filled_by(run.sample_count(), tube => {
    if run.answers[tube].is_final() { run.answers[tube] } else { by_pools[tube] }
  })

  Run { ..run, answers: given, pooled: Pooled { readings, decoded } }
}

fn post_rereads(
  caller: SignedIn<Text>,
  request: Request,
  id: Str,
  run_id: Str,
  new: NewRereads,
) -> Report {
  _ = room.write(request, caller, (state, tx) => {
    add_rereads(edit state, access.writer_for(tx), id, run_id, new)
    http.empty(204)
  })

  runs.saved_report(database.state(), access.viewer_for(caller), id, run_id)
}

pub fn add_rereads(edit state: State, viewer: Viewer, id: Str, run_id: Str, new: NewRereads) {
  spec posted = new.wells.map(reread => reread.as_result())
  claim succeeds
    == (access.own_plan(old state, viewer, id) is some(plan)
      and plan.status is :ready(layout)
      and access.own_run(old state, viewer, id, run_id) is some(run)
      and have_needed_plates(new.wells, layout.pools.size, plan.plate_size)
      and are_wanted(posted, run, layout.for_rack(run.sample_count()).pools, plan.plate_size))

  claim if succeeds {
    access.own_plan(state, viewer, id) is some(plan)
      and plan.status is :ready(layout)
      and access.own_run(old state, viewer, id, run_id) is some(earlier)
      and access.own_run(state, viewer, id, run_id) is some(run)
      and run.pooled is some(pooled)
      and are_readings_after(pooled.readings, posted, earlier, plan.plate_size)
      and (every reread in new.wells { means_one_well(reread, pooled.readings, plan.plate_size) })
      and is_decoded_from(run, earlier, layout.for_rack(earlier.sample_count()), plan)
      and answers.are_within_limit(
        run.answers,
        earlier.answers,
        layout.for_rack(earlier.sample_count()),
        pooled.readings,
        plan.needs.max_positives,
      )
      and if earlier.is_right(plan) { run.is_right(plan) }
  }

  claim state.runs.differs_only_at((old state).runs, viewer.run_key(id, run_id))

  (plan, run) = (access.plan(state, viewer, id), access.run(state, viewer, id, run_id))
  rack = plan.ready_design().for_rack(run.sample_count())
  wells = with_plates(new.wells, rack.pools.size, plan.plate_size)
  changed = with_readings(run, readings_after(wells, run, rack, plan.plate_size), rack, plan)
  prove changed.keeps_readings_of(run)
  spec readings = changed.pooled?.readings else []
  prove every at, reread in new.wells { means_one_well(reread, readings, plan.plate_size) } by {
    prove wells[at] == reread.as_result()
    a_placed_reread_means_one_well(reread, readings, plan.plate_size)
  }

  state.runs.put(viewer.run_key(id, run_id), Private(viewer.lab(), changed))
}

fn Reread.as_result(self) -> WellResult {
  WellResult { plate: @plate else 1, well: @well, result: @result }
}

spec fn have_needed_plates(rereads: [Reread], pool_count: Size, size: PlateSize) -> Bool {
  pool_count <= size or every reread in rereads { reread.plate is not none }
}

// A short rack has all of its design's plates, even if it leaves some empty.
fn with_plates(rereads: [Reread], pool_count: Size, size: PlateSize) -> List<WellResult> {
  claim succeeds == have_needed_plates(rereads, pool_count, size)
  claim if succeeds { result == rereads.map(reread => reread.as_result()) }

  if plates.plate_count(pool_count, size) > 1 {
    for at, reread in rereads {
      if reread.plate is none {
        fail results.about_well(at, error.bad_request("needs its plate", code: "missing_plate"))
      }
    }
  }

  rereads.map(reread => reread.as_result())
}

// One that has no plate could mean the well of that name on any plate.
spec fn could_mean(reread: Reread, pool: Int, size: PlateSize) -> Bool {
  plates.names_pool(reread.plate else plates.plate_of(pool, size), reread.well, pool, size)
}

// Whether there's just one well in the design that this could mean, and that well has its result.
spec fn means_one_well(reread: Reread, readings: [Reading], size: PlateSize) -> Bool {
  any pool, reading in readings {
    reading == reread.result
      and every other in 0..readings.size { could_mean(reread, other, size) == (other == pool) }
  }
}

// Whether these name at least one well, none twice, and only those that the run uses and has an
// inconclusive result for.
spec fn are_wanted(rereads: [WellResult], run: Run, pools: [Pool], size: PlateSize) -> Bool {
  rereads.size > 0
    and results.are_distinct_used_wells(rereads, pools, size)
    and run.pooled is some(pooled)
    and every pool, reading in pooled.readings {
      every reread in rereads {
        if results.is_for(reread, pool, size) { reading is :inconclusive }
      }
    }
}

// Whether each well that was reread has its new result, and every other is as it was.
spec fn are_readings_after(
  after: [Reading],
  rereads: [WellResult],
  run: Run,
  size: PlateSize,
) -> Bool {
  run.pooled is some(pooled)
    and after.size == pooled.readings.size
    and every pool, reading in after {
      (reading == pooled.readings[pool]
          or any reread in rereads { results.is_for(reread, pool, size) })
        and every reread in rereads {
          if results.is_for(reread, pool, size) { reading == reread.result }
        }
    }
}

// Whatever gets 400 is looked for first, in the whole list.
fn readings_after(rereads: [WellResult], run: Run, rack: Design, size: PlateSize) -> List<Reading> {
  claim succeeds == are_wanted(rereads, run, rack.pools, size)
  claim if succeeds { are_readings_after(result, rereads, run, size) }

  if rereads.is_empty() {
    fail error.with_field(error.bad_request("can't be empty", code: "well_count"), "wells")
  }

  positions = results.positions_by_pool(rereads, rack.pools, size)
  pooled = run.pooled else fail error.conflict("The run has no results yet.", code: "no_results")
  List.filled_by(pooled.readings.size, pool => {
    at = positions[pool] else return pooled.readings[pool]
    prove results.is_for(rereads[at], pool, size)
    if pooled.readings[pool] is not :inconclusive {
      fail results.about_well(at, error.conflict("isn't inconclusive", code: "not_inconclusive"))
    }

    rereads[at].result
  })
}

fn post_retests(
  caller: SignedIn<Text>,
  request: Request,
  id: Str,
  run_id: Str,
  new: NewRetests,
) -> Report {
  _ = room.write(request, caller, (state, tx) => {
    add_retests(edit state, access.writer_for(tx), id, run_id, new)
    http.empty(204)
  })

  runs.saved_report(database.state(), access.viewer_for(caller), id, run_id)
}

pub fn add_retests(edit state: State, viewer: Viewer, id: Str, run_id: Str, new: NewRetests) {
  claim succeeds
    == (access.own_run(old state, viewer, id, run_id) is some(run)
      and are_awaited(new.samples, run))

  claim if succeeds {
    access.own_run(old state, viewer, id, run_id) is some(earlier)
      and access.own_run(state, viewer, id, run_id) is some(run)
      and run.barcodes == earlier.barcodes
      and run.pooled == earlier.pooled
      and are_answers_after(run.answers, new.samples, earlier)
  }

  claim state.runs.differs_only_at((old state).runs, viewer.run_key(id, run_id))

  run = access.run(state, viewer, id, run_id)
  changed = Run { ..run, answers: answers_after(new.samples, run) }
  state.runs.put(viewer.run_key(id, run_id), Private(viewer.lab(), changed))
}

// Whether these name at least one sample, none twice, and only those of the run that await a
// retest.
spec fn are_awaited(retests: [Retest], run: Run) -> Bool {
  retests.size > 0
    and barcodes.are_distinct(retests.map(retest => retest.sample))
    and every retest in retests {
      (any barcode in run.barcodes.value { barcode == retest.sample })
        and every tube, barcode in run.barcodes.value {
          if barcode == retest.sample { run.answers[tube] is :retest }
        }
    }
}

// Whether each retested sample has the answer that its result gives, and every other is as it was.
pub spec fn are_answers_after(after: [Answer], retests: [Retest], run: Run) -> Bool {
  after.size == run.answers.size and every tube, barcode in run.barcodes.value {
    (after[tube] == run.answers[tube] or any retest in retests { retest.sample == barcode })
      and every retest in retests {
        if retest.sample == barcode {
          match retest.result {
            :positive => after[tube] is :positive(:retest)
            :negative => after[tube] is :negative(:retest)
            :inconclusive => after[tube] is :retest
          }
        }
      }
  }
}

// Whatever gets 400 is looked for first, in the whole list.
fn answers_after(retests: [Retest], run: Run) -> List<Answer> {
  claim succeeds == are_awaited(retests, run)
  claim if succeeds { are_answers_after(result, retests, run) }

  if retests.is_empty() {
    fail error.with_field(error.bad_request("can't be empty", code: "sample_count"), "samples")
  }

  positions = barcodes.positions_of(retests.map(retest => retest.sample))
  in_run = Set<Text>.of(run.barcodes.value)
  for at, retest in retests {
    if not in_run.has(retest.sample) {
      fail barcodes.about_sample(at, error.bad_request("isn't in the run", code: "unknown_sample"))
    }
  }

  List.filled_by(run.sample_count(), tube => {
    at = positions.get(run.barcodes.value[tube]) else return run.answers[tube]
    if run.answers[tube] is not :retest {
      fail barcodes.about_sample(
        at,
        error.conflict("isn't awaiting a retest", code: "not_awaiting_retest"),
      )
    }

    answers.from_retest(retests[at].result)
  })
}
