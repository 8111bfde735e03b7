// The route by which a run is given its wells' first results.
import error
import json { Json }
import server/http { Request, SignedIn }
import server/private_rows { Private }
import server/verbs { Verbs }
import ./access { Viewer }
import ./design { Design }
import ./reader_keys
import ./rows { Plan, Run }
import ./run_decoding
import ./runs { Report }
import ./state { State }
import ./well_lists { WellResult }

pub fn add_routes(edit router: http.Router<Text>) {
  router.with(reader_keys.post_options, group => {
    group.write("POST /designs/:id/runs/:run_id/results", post)
  })
}

pub data NewResults is Json { wells: List<WellResult> }

fn post(caller: SignedIn<Text>, request: Request, id: Str, run_id: Str, new: NewResults) -> Report {
  runs.update(caller, request, id, run_id, (state, viewer) => {
    add_results(edit state, viewer, id, run_id, new)
  })
}

// Whether `run` is what `started` comes to, with these wells as its first results.
pub spec fn is_run_of(
  run: Run,
  started: Run,
  wells: [WellResult],
  rack: Design,
  plan: Plan,
) -> Bool {
  started.pooled is none
    and run.pooled is some(pooled)
    and well_lists.lists_each_well_once(wells, rack.pools, plan.plate_size)
    and well_lists.are_readings_of(pooled.readings, wells, rack.pools, plan.plate_size)
    and run_decoding.is_decoded_from(run, started, rack, plan)
}

pub fn add_results(edit state: State, viewer: Viewer, id: Str, run_id: Str, new: NewResults) {
  // Results are accepted just when they're the run's first, and have each well that it uses.
  claim succeeds
    == (access.own_plan(old state, viewer, id) is some(plan)
      and plan.status is :ready(layout)
      and access.own_run(old state, viewer, id, run_id) is some(run)
      and run.pooled is none
      and well_lists.lists_each_well_once(
        new.wells,
        layout.for_rack(run.sample_count()).pools,
        plan.plate_size,
      ))

  // What's saved is what was posted.
  claim if succeeds {
    access.own_plan(state, viewer, id) is some(plan)
      and plan.status is :ready(layout)
      and access.own_run(old state, viewer, id, run_id) is some(started)
      and access.own_run(state, viewer, id, run_id) is some(run)
      and is_run_of(run, started, new.wells, layout.for_rack(run.sample_count()), plan)
  }

  claim state.runs.differs_only_at((old state).runs, viewer.run_key(id, run_id))

  (plan, run) = (access.plan(state, viewer, id), access.run(state, viewer, id, run_id))
  if run.pooled is not none {
    fail error.conflict("The run already has its results.", code: "has_results")
  }

  changed = with_results(run, new.wells, plan.ready_design(), plan)
  state.runs.put(viewer.run_key(id, run_id), Private(viewer.lab(), changed))
}

fn with_results(run: Run, wells: [WellResult], layout: Design, plan: Plan) -> Run {
  proved require run.pooled is none
  spec for_rack = layout.for_rack(run.sample_count())
  claim succeeds == well_lists.lists_each_well_once(wells, for_rack.pools, plan.plate_size)
  claim if succeeds {
    is_run_of(result, run, wells, for_rack, plan)
      and result.is_supported(for_rack, plan.needs.max_positives)
  }

  rack = layout.for_rack(run.sample_count())
  run_decoding.with_readings(
    run,
    well_lists.readings_by_pool(wells, rack.pools, plan.plate_size),
    rack,
    plan,
  )
}
