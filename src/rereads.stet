// The route by which a run's inconclusive wells are given new results.
import error
import json { Json }
import server/http { Request, SignedIn }
import server/private_rows { Private }
import server/verbs { Verbs }
import ./access { Viewer }
import ./answers
import ./decoding { Reading }
import ./design { Design, Pool }
import ./plates { PlateSize }
import ./reader_keys
import ./rows { Run }
import ./run_decoding
import ./runs { Report }
import ./state { State }
import ./well_lists { WellResult }

part proofs/rereads

pub fn add_routes(edit router: http.Router<Text>) {
  router.with(reader_keys.post_options, group => {
    group.write("POST /designs/:id/runs/:run_id/rereads", post)
  })
}

// First results list every well, so a plate that's wrongly left out shows up as a repeated well.
// Nothing would give it away in a reread.
pub data Reread { plate: Int?, well: Text, result: Reading }
pub Reread is Json { null_is_none = false }
pub data NewRereads is Json { wells: List<Reread> }

fn post(caller: SignedIn<Text>, request: Request, id: Str, run_id: Str, new: NewRereads) -> Report {
  runs.update(caller, request, id, run_id, (state, viewer) => {
    add_rereads(edit state, viewer, id, run_id, new)
  })
}

pub fn add_rereads(edit state: State, viewer: Viewer, id: Str, run_id: Str, new: NewRereads) {
  spec posted = new.wells.map(reread => reread.as_result())
  claim succeeds
    == (access.own_plan(old state, viewer, id) is some(plan)
      and plan.status is :ready(layout)
      and access.own_run(old state, viewer, id, run_id) is some(run)
      and have_needed_plates(new.wells, layout.pools.size, plan.plate_size)
      and are_of_inconclusive_wells(
        posted,
        run,
        layout.for_rack(run.sample_count()).pools,
        plan.plate_size,
      ))

  claim if succeeds {
    access.own_plan(state, viewer, id) is some(plan)
      and plan.status is :ready(layout)
      and access.own_run(old state, viewer, id, run_id) is some(earlier)
      and access.own_run(state, viewer, id, run_id) is some(run)
      and run.pooled is some(pooled)
      and are_readings_after(pooled.readings, posted, earlier, plan.plate_size)
      and (every reread in new.wells { means_one_well(reread, pooled.readings, plan.plate_size) })
      and run_decoding.is_decoded_from(run, earlier, layout.for_rack(earlier.sample_count()), plan)
      and answers.are_within_limit(
        run.answers,
        earlier.answers,
        layout.for_rack(earlier.sample_count()),
        pooled.readings,
        plan.needs.max_positives,
      )
      and if earlier.is_right(plan) { run.is_right(plan) }
  }

  claim state.runs.differs_only_at((old state).runs, viewer.run_key(id, run_id))

  (plan, run) = (access.plan(state, viewer, id), access.run(state, viewer, id, run_id))
  rack = plan.ready_design().for_rack(run.sample_count())
  wells = with_plates(new.wells, rack.pools.size, plan.plate_size)
  changed =
    run_decoding.with_readings(run, readings_after(wells, run, rack, plan.plate_size), rack, plan)
  prove changed.keeps_readings_of(run)
  spec readings = changed.pooled?.readings else []
  prove every at, reread in new.wells { means_one_well(reread, readings, plan.plate_size) } by {
    prove wells[at] == reread.as_result()
    a_placed_reread_means_one_well(reread, readings, plan.plate_size)
  }

  state.runs.put(viewer.run_key(id, run_id), Private(viewer.lab(), changed))
}

fn Reread.as_result(self) -> WellResult {
  WellResult { plate: @plate else 1, well: @well, result: @result }
}

spec fn have_needed_plates(rereads: [Reread], pool_count: Size, size: PlateSize) -> Bool {
  pool_count <= size or every reread in rereads { reread.plate is not none }
}

// A short rack has all of its design's plates, even if it leaves some empty.
fn with_plates(rereads: [Reread], pool_count: Size, size: PlateSize) -> List<WellResult> {
  claim succeeds == have_needed_plates(rereads, pool_count, size)
  claim if succeeds { result == rereads.map(reread => reread.as_result()) }

  if plates.plate_count(pool_count, size) > 1 {
    for at, reread in rereads {
      if reread.plate is none {
        fail well_lists.about_well(at, error.bad_request("needs its plate", code: "missing_plate"))
      }
    }
  }

  rereads.map(reread => reread.as_result())
}

// One that has no plate could mean the well of that name on any plate.
spec fn could_mean(reread: Reread, pool: Int, size: PlateSize) -> Bool {
  plates.names_pool(reread.plate else plates.plate_of(pool, size), reread.well, pool, size)
}

// Whether there's just one well in the design that this could mean, and that well has its result.
spec fn means_one_well(reread: Reread, readings: [Reading], size: PlateSize) -> Bool {
  any pool, reading in readings {
    reading == reread.result
      and every other in 0..readings.size { could_mean(reread, other, size) == (other == pool) }
  }
}

// Whether these name at least one well, none twice, and only those that the run uses and has an
// inconclusive result for.
spec fn are_of_inconclusive_wells(
  rereads: [WellResult],
  run: Run,
  pools: [Pool],
  size: PlateSize,
) -> Bool {
  rereads.size > 0
    and well_lists.are_distinct_used_wells(rereads, pools, size)
    and run.pooled is some(pooled)
    and every pool, reading in pooled.readings {
      every reread in rereads {
        if well_lists.is_for(reread, pool, size) { reading is :inconclusive }
      }
    }
}

// Whether each well that was reread has its new result, and every other is as it was.
spec fn are_readings_after(
  after: [Reading],
  rereads: [WellResult],
  run: Run,
  size: PlateSize,
) -> Bool {
  run.pooled is some(pooled)
    and after.size == pooled.readings.size
    and every pool, reading in after {
      (reading == pooled.readings[pool]
          or any reread in rereads { well_lists.is_for(reread, pool, size) })
        and every reread in rereads {
          if well_lists.is_for(reread, pool, size) { reading == reread.result }
        }
    }
}

// Whatever gets 400 is looked for first, in the whole list.
fn readings_after(rereads: [WellResult], run: Run, rack: Design, size: PlateSize) -> List<Reading> {
  claim succeeds == are_of_inconclusive_wells(rereads, run, rack.pools, size)
  claim if succeeds { are_readings_after(result, rereads, run, size) }

  if rereads.is_empty() {
    fail error.with_field(error.bad_request("can't be empty", code: "well_count"), "wells")
  }

  positions = well_lists.positions_by_pool(rereads, rack.pools, size)
  pooled = run.pooled else fail error.conflict("The run has no results yet.", code: "no_results")
  List.filled_by(pooled.readings.size, pool => {
    at = positions[pool] else return pooled.readings[pool]
    prove well_lists.is_for(rereads[at], pool, size)
    if pooled.readings[pool] is not :inconclusive {
      fail well_lists.about_well(at, error.conflict("isn't inconclusive", code: "not_inconclusive"))
    }

    rereads[at].result
  })
}
