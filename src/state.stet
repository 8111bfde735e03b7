// The stored data, and the rules that it follows. Rows are kept in memory, and each change is
// synced to a log on disk before its response is sent.
import server/private_rows { Private }
import server/saved_state { Tx }
import server/store
import ./design { Needs }

const max_plans_per_lab = 200

pub type Label = Text where it.char_count() <= 200

// A lab's request for a design.
pub data Plan { name: Label, needs: Needs, created_at: Moment }

// A lab's id, and then the plan's.
pub type PlanKey = (Text, Text)

// Any module can find, count, save and remove a `Private` row, but can only look inside one through
// access.stet. So a handler that finds the wrong row can't show it.
pub type State { pub plans: store.Table<PlanKey, Private<Plan>> = store.Table() }
pub State is store.Tables

pub const database = saved_state.Database<State>.new()

// Deletes the rows of a lab that has closed its account. The library calls it as that lab.
pub fn State.remove_lab(edit self, edit tx: Tx, _lab: Str) {
  State { plans: _ } = self  // A new table won't compile until it's listed here.
  _ = @plans.remove_range(:under(tx.user_id))
}

pub State is saved_state.Stored {
  keeps_members = true

  // This runs after every change, whichever route or job made it. If a rule is broken, nothing is
  // saved.
  fn rules(before: State, after: State, edit tx: Tx) {
    State { plans } = after  // A new table won't compile until it's listed here.
    lab = tx.user_id

    only_own_plans = plans.all_changes(before.plans, ((owner, _), _, _) => owner == lab)
      and plans.all_new_values(before.plans, row => row.owner, owner => owner == lab)
    tx.guard_rule("a lab can change only its own designs", only_own_plans)

    tx.guard_rule(
      "a lab has at most 200 designs",
      plans.count_under(lab) <= max_plans_per_lab,
      message: "A lab can keep 200 designs. Delete one first.",
    )
  }
}
