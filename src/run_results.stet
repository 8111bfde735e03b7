// The route by which a run is given its wells' results.
import error
import json { Json }
import server/http { Request, SignedIn }
import server/private_rows { Private }
import server/verbs { Verbs }
import ./access { Viewer }
import ./answers
import ./decoding
import ./results { WellResult }
import ./runs { Report }
import ./state { database, Pooled, Run, State }

pub fn add_routes(edit router: http.Router<Text>) {
  // The largest run has 10,000 wells. "_" is a session, and "key" is a plate reader's key.
  router.with(http.Options { max_body: 2_000_000, caller_kinds: ["_", "key"] }, group => {
    group.write("POST /designs/:id/runs/:run_id/results", post_results)
  })
}

pub data NewResults is Json { wells: List<WellResult> }

// Nothing of the reply is kept, so a repeat gets the run as it is by then.
fn post_results(
  caller: SignedIn<Text>,
  request: Request,
  id: Str,
  run_id: Str,
  new: NewResults,
) -> Report {
  _ = database.write(request, caller, (state, tx) => {
    add_results(edit state, access.writer_for(tx), id, run_id, new)
    http.empty(204)
  })

  runs.saved_report(database.state(), access.viewer_for(caller), id, run_id)
}

pub fn add_results(edit state: State, viewer: Viewer, id: Str, run_id: Str, new: NewResults) {
  (plan, run) = (access.plan(state, viewer, id), access.run(state, viewer, id, run_id))
  if run.pooled is not none {
    fail error.conflict("The run already has its results.", code: "has_results")
  }

  rack = plan.ready_design().for_rack(run.sample_count())
  readings = results.readings_by_pool(new.wells, rack.pools, plan.plate_size)
  decoded = decoding.decode(rack, readings)
  first_answers = answers.from_pools(rack, readings, decoded, plan.needs.max_positives)

  changed = Run { ..run, answers: first_answers, pooled: Pooled { readings, decoded } }
  state.runs.put(viewer.run_key(id, run_id), Private(viewer.lab(), changed))
}
