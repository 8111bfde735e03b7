// Who may do what. An account is a lab, and may do anything with its own rows. Handlers look inside
// rows only through these functions, and don't test the caller themselves.
import error
import server/http
import server/private_rows { Reader }
import server/saved_state { Tx }
import ./design { Needs }
import ./rows { Batch, Plan, Run }
import ./state { BatchKey, PlanKey, RunKey, State }

// Who is asking. The field is private, so that handlers can't read a row themselves.
pub check Viewer { reader: Reader }

pub fn viewer_for(caller: http.SignedIn<Text>) -> Viewer {
  claim result.reader.owner == caller.id

  Viewer { reader: private_rows.read_as(caller.id) }
}

// Who a change is for, which a handler can't set.
pub fn writer_for(tx: Tx) -> Viewer {
  claim result.reader.owner == tx.user_id

  Viewer { reader: private_rows.read_as(tx.user_id) }
}

pub fn Viewer.lab(self) -> Str { @reader.owner }

pub fn Viewer.plan_key(self, id: Str) -> PlanKey { (@lab(), id) }

pub fn Viewer.batch_key(self, plan_id: Str, id: Str) -> BatchKey { (@lab(), plan_id, id) }

pub fn Viewer.run_key(self, plan_id: Str, id: Str) -> RunKey { (@lab(), plan_id, id) }

// The viewer's own plan, batch and run with these ids, for claims to speak of.
pub spec fn own_plan(state: State, viewer: Viewer, id: Str) -> Plan? {
  stored = try state.plans.row((viewer.reader.owner, id))
  stored.read(viewer.reader)
}

pub spec fn own_batch(state: State, viewer: Viewer, plan_id: Str, id: Str) -> Batch? {
  stored = try state.batches.row((viewer.reader.owner, plan_id, id))
  stored.read(viewer.reader)
}

pub spec fn own_run(state: State, viewer: Viewer, plan_id: Str, id: Str) -> Run? {
  stored = try state.runs.row((viewer.reader.owner, plan_id, id))
  stored.read(viewer.reader)
}

// Another lab's plan gets 404, as if it didn't exist.
pub fn plan(state: State, viewer: Viewer, id: Str) -> Plan {
  stored = error.found(state.plans.get(viewer.plan_key(id)))
  error.found(stored.read(viewer.reader))
}

pub fn batch(state: State, viewer: Viewer, plan_id: Str, id: Str) -> Batch {
  stored = error.found(state.batches.get(viewer.batch_key(plan_id, id)))
  error.found(stored.read(viewer.reader))
}

pub fn run(state: State, viewer: Viewer, plan_id: Str, id: Str) -> Run {
  stored = error.found(state.runs.get(viewer.run_key(plan_id, id)))
  error.found(stored.read(viewer.reader))
}

// What a search has to know, which has no caller. Returns none unless the plan is still waiting.
pub fn waiting_needs(state: State, key: PlanKey) -> Needs? {
  stored = try state.plans.get(key)
  found = try stored.read(private_rows.read_as(stored.owner))
  if found.status is :waiting { found.needs } else { none }
}
