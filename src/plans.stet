// The routes by which a lab asks for designs.
import json { Json }
import server/http { Accepted, Reply, Request, Response, SignedIn }
import server/private_rows { Private }
import server/verbs { Verbs }
import ./access { Viewer }
import ./design { Needs, PositiveCount, TubeCount }
import ./plates { PlateSize }
import ./room
import ./rows { Label, Plan, Status }
import ./state { BatchKey, database, PlanKey, RunKey, State }

pub fn add_routes(edit router: http.Router<Text>) {
  router.write("POST /designs", create)
  router.read("GET /designs", list)
  router.read("GET /designs/:id", show)
  router.write("DELETE /designs/:id", delete)
}

data NewPlan is Json {
  name: Label = "",
  tubes: TubeCount,
  max_positives: PositiveCount,
  max_pool_size: TubeCount,
  plate_size: PlateSize = 96,
}

pub data Summary is Json {
  id: Text,
  name: Text,
  tubes: Int,
  max_positives: Int,
  max_pool_size: Int,
  plate_size: Int,
  created_at: Moment,
  status: Text,
  pool_count: Int? = none,
  plate_count: Int? = none,
}

fn summarize(id: Str, plan: Plan) -> Summary {
  Needs { tubes, max_positives, max_pool_size } = plan.needs
  var summary = Summary {
    id,
    name: plan.name,
    tubes,
    max_positives,
    max_pool_size,
    plate_size: plan.plate_size,
    created_at: plan.created_at,
    status: status_name(plan.status),
  }

  if plan.status is :ready(layout) {
    summary.pool_count = layout.pools.size
    summary.plate_count = plates.plate_count(layout.pools.size, plan.plate_size)
  }

  summary
}

table status_name(status: Status) -> Str {
  :waiting  => "waiting"
  :ready(_) => "ready"
  :failed   => "failed"
}

fn create(caller: SignedIn<Text>, request: Request, new: NewPlan) -> Response {
  NewPlan { name, tubes, max_positives, max_pool_size, plate_size } = new
  needs = Needs { tubes, max_positives, max_pool_size }
  room.write(request, caller, (state, tx) => {
    viewer = access.writer_for(tx)
    id = tx.new_id()
    plan = Plan { name, needs, plate_size, created_at: tx.now }
    state.plans.insert(viewer.plan_key(id), Private(viewer.lab(), plan))
    Accepted(summarize(id, plan)).respond()
  })
}

data Summaries is Json { designs: List<Summary> }

// A lab has few enough designs to send them all at once.
fn list(caller: SignedIn<Text>, request: Request) -> Summaries {
  database.read(request, state => {
    viewer = access.viewer_for(caller)
    keys = state.plans.all().under(viewer.lab()).reversed().keys()
    Summaries { designs: keys.map(((_, id)) => summary_of(state, viewer, id)) }
  })
}

fn show(caller: SignedIn<Text>, request: Request, id: Str) -> Summary {
  database.read(request, state => summary_of(state, access.viewer_for(caller), id))
}

pub fn summary_of(state: State, viewer: Viewer, id: Str) -> Summary {
  summarize(id, access.plan(state, viewer, id))
}

fn delete(caller: SignedIn<Text>, request: Request, id: Str) -> Response {
  response = database.write(request, caller, (state, tx) => {
    start_deleting(edit state, access.writer_for(tx), id)
    http.empty(204)
  })

  // This runs on a repeat too, and so finishes a deletion that was cut short.
  while database.state().plans.has(access.viewer_for(caller).plan_key(id)) {
    database.change(caller, (state, tx) => {
      state.remove_part_of_plan(access.writer_for(tx).plan_key(id))
    })
  }

  response
}

// Deletes the design with its batches and runs, or just some of those if there are many.
pub fn start_deleting(edit state: State, viewer: Viewer, id: Str) {
  // Every other design is left as it was, and so are its batches and runs.
  claim every key: PlanKey {
    key == viewer.plan_key(id) or identical(state.plans.row(key), (old state).plans.row(key))
  }

  claim every key: BatchKey {
    (key.0, key.1) == viewer.plan_key(id)
      or identical(state.batches.row(key), (old state).batches.row(key))
  }

  claim every key: RunKey {
    (key.0, key.1) == viewer.plan_key(id)
      or identical(state.runs.row(key), (old state).runs.row(key))
  }

  _ = access.plan(state, viewer, id)  // This fails unless the lab has such a plan.
  state.remove_part_of_plan(viewer.plan_key(id))
}
