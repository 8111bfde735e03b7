// What's proved of all the saved rows, though it would take too long to test in a change.
part of state

spec fn State.plan_at(self, key: PlanKey) -> Plan? {
  stored = try @plans.row(key)
  stored.read(private_rows.read_as(stored.owner))
}

// Whether every finished design meets the needs of its own plan.
pub spec fn State.are_designs_right(self) -> Bool {
  every key: PlanKey {
    if @plan_at(key) is some(plan) and plan.status is :ready(layout) {
      design.meets(layout, plan.needs)
    }
  }
}

spec fn State.batch_at(self, key: BatchKey) -> Batch? {
  stored = try @batches.row(key)
  stored.read(private_rows.read_as(stored.owner))
}

// Whether every batch's verdicts are what its readings come to, by the design of its own plan.
spec fn State.are_batches_right(self) -> Bool {
  every key: BatchKey {
    if @batch_at(key) is some(batch) {
      @plan_at((key.0, key.1)) is some(plan)
        and plan.status is :ready(layout)
        and decoding.is_decoding(batch.decoded, layout, batch.readings)
    }
  }
}

spec fn State.run_at(self, key: RunKey) -> Run? {
  stored = try @runs.row(key)
  stored.read(private_rows.read_as(stored.owner))
}

// Whether every run is right by its own plan.
spec fn State.are_runs_right(self) -> Bool {
  every key: RunKey {
    if @run_at(key) is some(run) {
      @plan_at((key.0, key.1)) is some(plan) and run.is_right(plan)
    }
  }
}

pub proof fn a_new_state_is_right() {
  claim State {}.are_designs_right() and State {}.are_batches_right() and State {}.are_runs_right()
}
