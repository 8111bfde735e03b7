// The tables, and the rules that they follow. Rows are kept in memory, and each change is synced to
// a log on disk before its response is sent.
import server/private_rows { Private }
import server/saved_state { Tx }
import server/store
import ./decoding
import ./design
import ./room
import ./rows { Batch, Plan, Run }

const max_plans_per_lab = 200
const max_batches_per_lab = 10_000
const max_runs_per_lab = 1_000

// A server whose memory is full still runs small changes, and deleting is how room is made.
const max_batches_removed = 250
const max_runs_removed = 50

// A lab's id, and then the plan's.
pub type PlanKey = (Text, Text)

// The same, and then the batch's or the run's.
pub type BatchKey = (Text, Text, Text)
pub type RunKey = (Text, Text, Text)

// Each table's `bytes` index adds up its rows under this one key.
const all_rows = 0

// `waiting` has the lab of each plan that still needs a search.
pub data PlanIndexes { waiting: store.Index<Text>, bytes: store.Index<Int> }
pub data BatchIndexes { bytes: store.Index<Int> }
pub data RunIndexes { bytes: store.Index<Int> }

pub PlanIndexes is store.Indexes<PlanKey, Private<Plan>> {
  fn add_keys(edit self, _key: PlanKey, stored: Private<Plan>) {
    if stored.read_for_index(@waiting).status is :waiting { @waiting.add(stored.owner) }
    @bytes.add_amount(all_rows, room.plan_bytes(stored.read_for_index(@bytes)))
  }
}

pub BatchIndexes is store.Indexes<BatchKey, Private<Batch>> {
  fn add_keys(edit self, _key: BatchKey, stored: Private<Batch>) {
    @bytes.add_amount(all_rows, room.batch_bytes(stored.read_for_index(@bytes)))
  }
}

pub RunIndexes is store.Indexes<RunKey, Private<Run>> {
  fn add_keys(edit self, _key: RunKey, stored: Private<Run>) {
    @bytes.add_amount(all_rows, room.run_bytes(stored.read_for_index(@bytes)))
  }
}

// Any module can find, count, save and remove a `Private` row, but can only look inside one through
// access.stet. So a handler that finds the wrong row can't show it.
pub type State {
  pub plans: store.Table<PlanKey, Private<Plan>, store.InMemory, PlanIndexes> = store.Table(),
  pub batches: store.Table<BatchKey, Private<Batch>, store.InMemory, BatchIndexes> = store.Table(),
  pub runs: store.Table<RunKey, Private<Run>, store.InMemory, RunIndexes> = store.Table(),
}

pub State is store.Tables

pub const database = saved_state.Database<State>.new()

// The most memory that all labs' rows take, now or after a restart.
pub fn State.row_bytes(self) -> Int {
  State { plans, batches, runs } = self  // A new table won't compile until it's listed here.
  plans.sum_by(it => it.bytes, all_rows)
    + batches.sum_by(it => it.bytes, all_rows)
    + runs.sum_by(it => it.bytes, all_rows)
}

// Returns each lab's oldest waiting plan, and the oldest of those first.
pub fn State.next_searches(self) -> List<PlanKey> {
  var next = List<PlanKey>()
  while @plans.all_by(it => it.waiting).after(next.last()?.0).limit(1).keys() is [key] {
    next.push(key)
  }

  next.sorted_by(((_, id)) => copy id)
}

spec fn State.plan_at(self, key: PlanKey) -> Plan? {
  stored = try @plans.row(key)
  stored.read(private_rows.read_as(stored.owner))
}

// Whether every finished design meets the needs of its own plan.
pub spec fn State.are_designs_right(self) -> Bool {
  every key: PlanKey {
    if @plan_at(key) is some(plan) and plan.status is :ready(layout) {
      design.meets(layout, plan.needs)
    }
  }
}

spec fn State.batch_at(self, key: BatchKey) -> Batch? {
  stored = try @batches.row(key)
  stored.read(private_rows.read_as(stored.owner))
}

// Whether every batch's verdicts are what its readings come to, by the design of its own plan.
spec fn State.are_batches_right(self) -> Bool {
  every key: BatchKey {
    if @batch_at(key) is some(batch) {
      @plan_at((key.0, key.1)) is some(plan)
        and plan.status is :ready(layout)
        and decoding.is_decoding(batch.decoded, layout, batch.readings)
    }
  }
}

spec fn State.run_at(self, key: RunKey) -> Run? {
  stored = try @runs.row(key)
  stored.read(private_rows.read_as(stored.owner))
}

// Whether every run is right by its own plan.
spec fn State.are_runs_right(self) -> Bool {
  every key: RunKey {
    if @run_at(key) is some(run) {
      @plan_at((key.0, key.1)) is some(plan) and run.is_right(plan)
    }
  }
}

pub proof fn a_new_state_is_right() {
  claim State {}.are_designs_right() and State {}.are_batches_right() and State {}.are_runs_right()
}

// Removes as many of a plan's batches and runs as one change may, and the plan along with the last
// of them.
pub fn State.remove_part_of_plan(edit self, key: PlanKey) {
  // Every other plan is left as it was, and so are its batches and runs.
  claim every other: PlanKey {
    other == key or identical(@plans.row(other), (old self).plans.row(other))
  }

  claim every other: BatchKey {
    (other.0, other.1) == key or identical(@batches.row(other), (old self).batches.row(other))
  }

  claim every other: RunKey {
    (other.0, other.1) == key or identical(@runs.row(other), (old self).runs.row(other))
  }

  _ = @batches.remove_range(:under(key), limit: max_batches_removed)
  _ = @runs.remove_range(:under(key), limit: max_runs_removed)
  if @batches.count_under(key) == 0 and @runs.count_under(key) == 0 { @plans.remove(key) }
}

// Removes some of the rows of a lab that has closed its account. The library calls it as that lab,
// until it returns false.
pub fn State.remove_part_of_lab(edit self, edit tx: Tx, _lab: Str) -> Bool {
  // A new table won't compile until it's listed here.
  State { plans: _, batches: _, runs: _ } = self
  [(_, id)] = @plans.all().under(tx.user_id).limit(1).keys() else return false
  @remove_part_of_plan((tx.user_id, id))
  true
}

pub State is saved_state.Stored {
  keeps_members = true

  // This runs after every change, whichever route or job made it. If a rule is broken, nothing is
  // saved. All but the limits on numbers are also proved, so no route or job can break them.
  fn rules(before: State, after: State, edit tx: Tx) {
    State { plans, batches, runs } = after  // A new table won't compile until it's listed here.
    lab = tx.user_id
    reader = private_rows.read_as(lab)

    only_own_plans = plans.all_changes(before.plans, ((owner, _), _, _) => owner == lab)
      and plans.all_new_values(before.plans, row => row.owner, owner => owner == lab)
    kept_only_own_plans = tx.keeps_rule("a lab can change only its own designs", only_own_plans)
    proved require kept_only_own_plans

    // A plate may have been pipetted from it.
    finished_are_fixed = plans.all_changes(before.plans, (_, old_row, new_row) => {
      was = old_row else return true
      new_row is none or was.read(reader)?.status is some(:waiting)
    })

    kept_finished_are_fixed = tx.keeps_rule("a finished design never changes", finished_are_fixed)
    proved require kept_finished_are_fixed

    requests_are_fixed = plans.all_changes(before.plans, (_, old_row, new_row) => {
      was = old_row else return true
      now = new_row else return true
      was.read(reader) is some(asked)
        and now.read(reader) is some(plan)
        and plan.needs == asked.needs
        and plan.plate_size == asked.plate_size
    })

    kept_requests_are_fixed =
      tx.keeps_rule("what a lab asked for never changes", requests_are_fixed)
    proved require kept_requests_are_fixed

    designs_fit = plans.all_changes(before.plans, (_, _, new_row) => {
      now = new_row else return true
      now.read(reader) is some(plan) and plan.has_fitting_design()
    })

    kept_designs_fit = tx.keeps_rule("a design fits its plan", designs_fit)
    proved require kept_designs_fit

    tx.guard_rule(
      "a lab has at most 200 designs",
      plans.count_under(lab) <= max_plans_per_lab,
      message: "A lab can keep 200 designs. Delete one first.",
    )

    only_own_batches = batches.all_changes(before.batches, ((owner, _, _), _, _) => owner == lab)
      and batches.all_new_values(before.batches, row => row.owner, owner => owner == lab)
    kept_only_own_batches = tx.keeps_rule("a lab can change only its own results", only_own_batches)
    proved require kept_only_own_batches

    batches_are_fixed = batches.all_changes(before.batches, (_, old_batch, new_batch) => {
      old_batch is none or new_batch is none
    })

    kept_batches_are_fixed = tx.keeps_rule("posted results never change", batches_are_fixed)
    proved require kept_batches_are_fixed

    batches_have_plans = batches.all_changes(before.batches, ((owner, id, _), _, new_batch) => {
      new_batch is none or plans.has((owner, id))
    })

    none_left_behind = plans.all_changes(before.plans, (key, _, new_plan) => {
      new_plan is not none or batches.count_under(key) == 0
    })

    kept_batches_have_plans =
      tx.keeps_rule("results belong to a design", batches_have_plans and none_left_behind)
    proved require kept_batches_have_plans

    batches_fit = batches.all_changes(before.batches, ((owner, id, _), _, new_row) => {
      now = new_row else return true
      plan_row = plans.get((owner, id)) else return false
      plan_row.read(reader) is some(plan) and now.read(reader) is some(batch) and batch.fits(plan)
    })

    kept_batches_fit = tx.keeps_rule("results fit a finished design", batches_fit)
    proved require kept_batches_fit

    tx.guard_rule(
      "a lab has at most 10,000 results",
      batches.count_under(lab) <= max_batches_per_lab,
      message: "A lab can keep 10,000 results. Delete some first.",
    )

    only_own_runs = runs.all_changes(before.runs, ((owner, _, _), _, _) => owner == lab)
      and runs.all_new_values(before.runs, row => row.owner, owner => owner == lab)
    kept_only_own_runs = tx.keeps_rule("a lab can change only its own runs", only_own_runs)
    proved require kept_only_own_runs

    no_runs_left_behind = plans.all_changes(before.plans, (key, _, new_plan) => {
      new_plan is not none or runs.count_under(key) == 0
    })

    // A run that fits goes on fitting, since neither its barcodes nor its plan can change.
    runs_fit = runs.all_changes(before.runs, ((owner, id, _), old_row, new_row) => {
      if old_row is not none { return true }

      now = new_row else return true
      plan_row = plans.get((owner, id)) else return false
      plan_row.read(reader) is some(plan) and now.read(reader) is some(run) and run.fits(plan)
    })

    kept_runs_fit = tx.keeps_rule("a run fits a finished design", runs_fit and no_runs_left_behind)
    proved require kept_runs_fit

    answers_are_final = runs.all_changes(before.runs, (_, old_row, new_row) => {
      was = old_row else return true
      now = new_row else return true
      was.read(reader) is some(earlier)
        and now.read(reader) is some(run)
        and run.keeps_answers_of(earlier)
    })

    kept_answers_are_final =
      tx.keeps_rule("a called sample's answer never changes", answers_are_final)
    proved require kept_answers_are_final

    readings_are_final = runs.all_changes(before.runs, (_, old_row, new_row) => {
      was = old_row else return true
      now = new_row else return true
      was.read(reader) is some(earlier)
        and now.read(reader) is some(run)
        and run.keeps_readings_of(earlier)
    })

    kept_readings_are_final =
      tx.keeps_rule("a positive or negative well is never replaced", readings_are_final)
    proved require kept_readings_are_final

    tx.guard_rule(
      "a lab has at most 1,000 runs",
      runs.count_under(lab) <= max_runs_per_lab,
      message: "A lab can keep 1,000 runs. Delete some first.",
    )

    tx.guard_rule(
      "a change removes at most one design, 250 results and 50 runs",
      before.plans.size() - plans.size() <= 1
        and before.batches.size() - batches.size() <= max_batches_removed
        and before.runs.size() - runs.size() <= max_runs_removed,
    )

    // These would take too long to test in a change, so they're only proved.
    if not tx.skips_proof {
      proved require if before.are_designs_right() { after.are_designs_right() }
      proved require if before.are_batches_right() { after.are_batches_right() }
      proved require if before.are_runs_right() { after.are_runs_right() }
    }
  }
}
