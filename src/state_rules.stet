// The rules that every change to the tables has to keep.
part of state

const max_plans_per_lab = 200
const max_batches_per_lab = 10_000
const max_runs_per_lab = 1_000

pub State is saved_state.Stored {
  keeps_members = true

  // This runs after every change, whichever route or job made it. If a rule is broken, nothing is
  // saved. All but the limits on numbers are also proved, so no route or job can break them.
  fn rules(before: State, after: State, edit tx: Tx) {
    // A new table won't compile until it's listed here.
    State { plans: _, batches: _, runs: _ } = after
    lab = private_rows.read_as(tx.user_id)

    plans = Changes { before: before.plans, after: after.plans, lab }
    keep(edit tx, "a lab can change only its own designs", plans.are_own(key => key.0))
    keep(edit tx, "a finished design never changes", plans.all_edited(was_waiting))
    keep(edit tx, "what a lab asked for never changes", plans.all_edited(is_same_request))
    keep(edit tx, "a design fits its plan", plans.all_saved((_, plan) => plan.has_fitting_design()))
    tx.guard_rule(
      "a lab has at most 200 designs",
      after.plans.count_under(tx.user_id) <= max_plans_per_lab,
      message: "A lab can keep 200 designs. Delete one first.",
    )

    batches = Changes { before: before.batches, after: after.batches, lab }
    keep(edit tx, "a lab can change only its own results", batches.are_own(key => key.0))
    keep(edit tx, "posted results never change", batches.all_edited((_, _) => false))
    keep(edit tx, "results belong to a design", batches_have_plans(batches, plans))
    keep(edit tx, "results fit a finished design", batches_fit(batches, plans))
    tx.guard_rule(
      "a lab has at most 10,000 results",
      after.batches.count_under(tx.user_id) <= max_batches_per_lab,
      message: "A lab can keep 10,000 results. Delete some first.",
    )

    runs = Changes { before: before.runs, after: after.runs, lab }
    keep(edit tx, "a lab can change only its own runs", runs.are_own(key => key.0))
    keep(edit tx, "a run fits a finished design", runs_fit(runs, plans))
    keep(edit tx, "a called sample's answer never changes", runs.all_edited(Run.keeps_answers_of))
    keep(
      edit tx,
      "a positive or negative well is never replaced",
      runs.all_edited(Run.keeps_readings_of),
    )
    tx.guard_rule(
      "a lab has at most 1,000 runs",
      after.runs.count_under(tx.user_id) <= max_runs_per_lab,
      message: "A lab can keep 1,000 runs. Delete some first.",
    )

    tx.guard_rule(
      "a change removes at most one design, 250 results and 50 runs",
      before.plans.size() - after.plans.size() <= 1
        and before.batches.size() - after.batches.size() <= max_batches_removed
        and before.runs.size() - after.runs.size() <= max_runs_removed,
    )

    // These would take too long to test in a change, so they're only proved.
    if not tx.skips_proof {
      proved require if before.are_designs_right() { after.are_designs_right() }
      proved require if before.are_batches_right() { after.are_batches_right() }
      proved require if before.are_runs_right() { after.are_runs_right() }
    }
  }
}

// Only a plan that's waiting may be edited, since a plate may have been pipetted from any other.
fn was_waiting(_now: Plan, was: Plan) -> Bool { was.status is :waiting }

fn is_same_request(now: Plan, was: Plan) -> Bool {
  now.needs == was.needs and now.plate_size == was.plate_size
}

inline fn batches_have_plans(batches: BatchChanges, plans: PlanChanges) -> Bool {
  batches.all_saved(((lab, id, _), _) => plans.after.has((lab, id)))
    and plans.all_removed(key => batches.after.count_under(key) == 0)
}

inline fn batches_fit(batches: BatchChanges, plans: PlanChanges) -> Bool {
  batches.all_saved(((lab, id, _), batch) => plans.has_row((lab, id), plan => batch.fits(plan)))
}

// Only a new run is tested. It goes on fitting, since neither its barcodes nor its plan can change.
inline fn runs_fit(runs: RunChanges, plans: PlanChanges) -> Bool {
  runs.all_saved((key, run) => {
    runs.before.has(key) or plans.has_row((key.0, key.1), plan => run.fits(plan))
  }) and plans.all_removed(key => runs.after.count_under(key) == 0)
}

// Refuses a change that breaks the rule, and has it proved that no route or job makes one.
inline fn keep(edit tx: Tx, rule: Literal, holds: Bool) {
  kept = tx.keeps_rule(rule, holds)
  proved require kept
}

// One table before and after a change, and the lab that the change is for. A row that the lab can't
// read breaks any rule that looks at it.
type Changes<K: store.SavedKey, T: Copy + Owned + Equal, By: store.Indexes<K, Private<T>>> {
  before: read store.Table<K, Private<T>, store.InMemory, By>,
  after: read store.Table<K, Private<T>, store.InMemory, By>,
  lab: read Reader,
}

type PlanChanges = Changes<PlanKey, Plan, PlanIndexes>
type BatchChanges = Changes<BatchKey, Batch, BatchIndexes>
type RunChanges = Changes<RunKey, Run, RunIndexes>

// Whether each row that changed has one of the lab's keys, and none was given to another lab.
inline fn Changes.are_own(self, lab_in: fn(K) -> Text) -> Bool {
  @after.all_changes(@before, (key, _, _) => lab_in(key) == @lab.owner)
    and @after.all_new_values(@before, row => row.owner, owner => owner == @lab.owner)
}

// Whether `rule` holds of each row that was added or edited.
inline fn Changes.all_saved(self, rule: fn(K, T) -> Bool) -> Bool {
  @after.all_changes(@before, (key, _, new_row) => {
    stored = new_row else return true
    stored.read(@lab) is some(row) and rule(key, row)
  })
}

// Whether `rule` holds of each row that was edited, given how it is now and how it was.
inline fn Changes.all_edited(self, rule: fn(T, T) -> Bool) -> Bool {
  @after.all_changes(@before, (_, old_row, new_row) => {
    earlier = old_row else return true
    later = new_row else return true
    earlier.read(@lab) is some(was) and later.read(@lab) is some(now) and rule(now, was)
  })
}

// Whether `rule` holds of the key of each row that was removed.
inline fn Changes.all_removed(self, rule: fn(K) -> Bool) -> Bool {
  @after.all_changes(@before, (key, _, new_row) => new_row is not none or rule(key))
}

// Whether there's a row with this key after the change, and `rule` holds of it.
inline fn Changes.has_row(self, key: K, rule: fn(T) -> Bool) -> Bool {
  stored = @after.get(key) else return false
  stored.read(@lab) is some(row) and rule(row)
}
