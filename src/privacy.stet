// Proves that what a lab is sent doesn't depend on any other lab's designs, batches or runs.
// Nothing calls this code.
//
// A proof can't compare two walks of a table, so the lists are left to main.tests.
import error
import server/http { Response }
import server/private_rows { Private }
import ./access { Viewer }
import ./batches
import ./export
import ./pipetting
import ./plans
import ./rereads
import ./retests
import ./rows { Batch, Plan, Run }
import ./run_results
import ./runs
import ./state { BatchKey, PlanKey, RunKey, State }

// Each request for one design, batch or run, with its parameters. Add a case for each new one.
pub type Asked =
  | show_design(id: Text)
  | delete_design(id: Text)
  | sheet(id: Text, plate: Int)
  | post_batch(id: Text, batch_id: Text, now: Moment, new: batches.NewBatch)
  | show_batch(id: Text, batch_id: Text)
  | delete_batch(id: Text, batch_id: Text)
  | start_run(id: Text, run_id: Text, new: runs.NewRun)
  | show_run(id: Text, run_id: Text)
  | delete_run(id: Text, run_id: Text)
  | run_sheet(id: Text, run_id: Text, plate: Int)
  | post_run_results(id: Text, run_id: Text, new: run_results.NewResults)
  | post_rereads(id: Text, run_id: Text, new: rereads.NewRereads)
  | post_retests(id: Text, run_id: Text, new: retests.NewRetests)
  | answers(id: Text, run_id: Text)

type Outcome =
  | summary(plans.Summary)
  | sheet(Response)
  | report(batches.Report)
  | run(runs.Report)
  | deleted
  | refused(error.Error)

fn reply_to(edit state: State, viewer: Viewer, asked: Asked) -> Outcome {
  match asked {
    :show_design(id) => :summary(plans.summary_of(state, viewer, id))
    :delete_design(id) => {
      plans.start_deleting(edit state, viewer, id)
      :deleted
    }
    :sheet(id, plate) => :sheet(pipetting.sheet_reply(state, viewer, id, plate))
    :post_batch(id, batch_id, now, new) => {
      batches.add_batch(edit state, viewer, id, batch_id, now, new)
      :report(batches.saved_report(state, viewer, id, batch_id))
    }
    :show_batch(id, batch_id) => :report(batches.saved_report(state, viewer, id, batch_id))
    :delete_batch(id, batch_id) => {
      batches.delete_batch(edit state, viewer, id, batch_id)
      :deleted
    }
    :start_run(id, run_id, new) => {
      runs.add_run(edit state, viewer, id, run_id, new)
      :run(runs.saved_report(state, viewer, id, run_id))
    }
    :show_run(id, run_id) => :run(runs.saved_report(state, viewer, id, run_id))
    :delete_run(id, run_id) => {
      runs.delete_run(edit state, viewer, id, run_id)
      :deleted
    }
    :run_sheet(id, run_id, plate) =>
      :sheet(pipetting.run_sheet_reply(state, viewer, id, run_id, plate))
    :post_run_results(id, run_id, new) => {
      run_results.add_results(edit state, viewer, id, run_id, new)
      :run(runs.saved_report(state, viewer, id, run_id))
    }
    :post_rereads(id, run_id, new) => {
      rereads.add_rereads(edit state, viewer, id, run_id, new)
      :run(runs.saved_report(state, viewer, id, run_id))
    }
    :post_retests(id, run_id, new) => {
      retests.add_retests(edit state, viewer, id, run_id, new)
      :run(runs.saved_report(state, viewer, id, run_id))
    }
    :answers(id, run_id) => :sheet(export.answers_reply(state, viewer, id, run_id))
  }
}

fn outcome_of(state: State, viewer: Viewer, asked: Asked) -> Outcome {
  var trial = copy state

  // allow(lost-edit): only the reply is compared
  reply_to(edit trial, viewer, asked) catch refusal { :refused(refusal) }
}

// `fails nothing` makes sure that refusals are compared too.
pub fn other_labs_designs_change_no_reply(
  edit state: State,
  viewer: Viewer,
  asked: Asked,
  key: PlanKey,
  row: Private<Plan>?,
) -> ProofOnly<Bool> fails nothing {
  claim result

  if key.0 == viewer.lab() { return proof_only(true) }

  before = outcome_of(state, viewer, asked)
  if row is some(stored) { state.plans.put(key, stored) } else { state.plans.remove(key) }
  after = outcome_of(state, viewer, asked)
  proof_only(identical(before, after))
}

pub fn other_labs_batches_change_no_reply(
  edit state: State,
  viewer: Viewer,
  asked: Asked,
  key: BatchKey,
  row: Private<Batch>?,
) -> ProofOnly<Bool> fails nothing {
  claim result

  if key.0 == viewer.lab() { return proof_only(true) }

  before = outcome_of(state, viewer, asked)
  if row is some(stored) { state.batches.put(key, stored) } else { state.batches.remove(key) }
  after = outcome_of(state, viewer, asked)
  proof_only(identical(before, after))
}

pub fn other_labs_runs_change_no_reply(
  edit state: State,
  viewer: Viewer,
  asked: Asked,
  key: RunKey,
  row: Private<Run>?,
) -> ProofOnly<Bool> fails nothing {
  claim result

  if key.0 == viewer.lab() { return proof_only(true) }

  before = outcome_of(state, viewer, asked)
  if row is some(stored) { state.runs.put(key, stored) } else { state.runs.remove(key) }
  after = outcome_of(state, viewer, asked)
  proof_only(identical(before, after))
}
