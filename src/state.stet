// The tables. Rows are kept in memory, and each change is synced to a log on disk before its
// response is sent.
import server/private_rows { Private, Reader }
import server/saved_state { Tx }
import server/store
import ./decoding
import ./design
import ./room
import ./rows { Batch, Plan, Run }

part state_rules, proofs/state

// A server whose memory is full still runs small changes, and deleting is how room is made.
const max_batches_removed = 250
const max_runs_removed = 50

// A lab's id, and then the plan's.
pub type PlanKey = (Text, Text)

// The same, and then the batch's or the run's.
pub type BatchKey = (Text, Text, Text)
pub type RunKey = (Text, Text, Text)

// Each table's `bytes` index adds up its rows under this one key.
const all_rows = 0

// `waiting` has the lab of each plan that still needs a search.
pub data PlanIndexes { waiting: store.Index<Text>, bytes: store.Index<Int> }
pub data BatchIndexes { bytes: store.Index<Int> }
pub data RunIndexes { bytes: store.Index<Int> }

pub PlanIndexes is store.Indexes<PlanKey, Private<Plan>> {
  fn add_keys(edit self, _key: PlanKey, stored: Private<Plan>) {
    if stored.read_for_index(@waiting).status is :waiting { @waiting.add(stored.owner) }
    @bytes.add_amount(all_rows, room.plan_bytes(stored.read_for_index(@bytes)))
  }
}

pub BatchIndexes is store.Indexes<BatchKey, Private<Batch>> {
  fn add_keys(edit self, _key: BatchKey, stored: Private<Batch>) {
    @bytes.add_amount(all_rows, room.batch_bytes(stored.read_for_index(@bytes)))
  }
}

pub RunIndexes is store.Indexes<RunKey, Private<Run>> {
  fn add_keys(edit self, _key: RunKey, stored: Private<Run>) {
    @bytes.add_amount(all_rows, room.run_bytes(stored.read_for_index(@bytes)))
  }
}

// Any module can find, count, save and remove a `Private` row, but can only look inside one through
// access.stet. So a handler that finds the wrong row can't show it.
pub type State {
  pub plans: store.Table<PlanKey, Private<Plan>, store.InMemory, PlanIndexes> = store.Table(),
  pub batches: store.Table<BatchKey, Private<Batch>, store.InMemory, BatchIndexes> = store.Table(),
  pub runs: store.Table<RunKey, Private<Run>, store.InMemory, RunIndexes> = store.Table(),
}

pub State is store.Tables

pub const database = saved_state.Database<State>.new()

// The most memory that all labs' rows take, now or after a restart.
pub fn State.row_bytes(self) -> Int {
  State { plans, batches, runs } = self  // A new table won't compile until it's listed here.
  plans.sum_by(it => it.bytes, all_rows)
    + batches.sum_by(it => it.bytes, all_rows)
    + runs.sum_by(it => it.bytes, all_rows)
}

// Returns each lab's oldest waiting plan, and the oldest of those first.
pub fn State.next_searches(self) -> List<PlanKey> {
  var next = List<PlanKey>()
  while @plans.all_by(it => it.waiting).after(next.last()?.0).limit(1).keys() is [key] {
    next.push(key)
  }

  next.sorted_by(((_, id)) => copy id)
}

// Removes as many of a plan's batches and runs as one change may, and the plan along with the last
// of them.
pub fn State.remove_part_of_plan(edit self, key: PlanKey) {
  // Every other plan is left as it was, and so are its batches and runs.
  claim every other: PlanKey {
    other == key or identical(@plans.row(other), (old self).plans.row(other))
  }

  claim every other: BatchKey {
    (other.0, other.1) == key or identical(@batches.row(other), (old self).batches.row(other))
  }

  claim every other: RunKey {
    (other.0, other.1) == key or identical(@runs.row(other), (old self).runs.row(other))
  }

  _ = @batches.remove_range(:under(key), limit: max_batches_removed)
  _ = @runs.remove_range(:under(key), limit: max_runs_removed)
  if @batches.count_under(key) == 0 and @runs.count_under(key) == 0 { @plans.remove(key) }
}

// Removes some of the rows of a lab that has closed its account. The library calls it as that lab,
// until it returns false.
pub fn State.remove_part_of_lab(edit self, edit tx: Tx, _lab: Str) -> Bool {
  // A new table won't compile until it's listed here.
  State { plans: _, batches: _, runs: _ } = self
  [(_, id)] = @plans.all().under(tx.user_id).limit(1).keys() else return false
  @remove_part_of_plan((tx.user_id, id))
  true
}
