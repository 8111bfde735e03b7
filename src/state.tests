// These tests break each rule in `State.rules` on purpose. The routes never do, so nothing else
// would notice if a rule were weakened or removed.
import ./answers { Answer }
import ./barcodes { Barcode }
import ./decoding { Decoded, Reading }
import ./design { Needs }
import ./rows { Pooled, Status }

const needs = Needs { tubes: 2, max_positives: 1, max_pool_size: 2 }

fn new_plan() -> Plan {
  Plan { name: "", needs, plate_size: 96, created_at: Moment.epoch() }
}

fn add_plan(edit state: State, lab: Str, number: Int) {
  state.plans.put((lab, "{number}"), Private(lab, new_plan()))
}

fn new_batch(name: Str = "") -> Batch {
  decoded = Decoded { verdicts: [:positive, :negative], contradicted: [false, false] }
  Batch { name, posted_at: Moment.epoch(), readings: [:positive, :negative], decoded }
}

fn add_batch(edit state: State, lab: Str, plan_id: Str, number: Int, name: Str = "") {
  state.batches.put((lab, plan_id, "{number}"), Private(lab, new_batch(name)))
}

fn new_run(barcodes: List<Barcode> = ["S1", "S2"]) -> Run {
  Run { name: "", barcodes: Frozen.of(copy barcodes), answers: barcodes.map(_ => Answer.pending) }
}

fn run_with_results(given: List<Answer> = [:positive(:pools), :retest]) -> Run {
  decoded = Decoded { verdicts: [:positive, :retest], contradicted: [false, false] }
  Run {
    ..new_run(),
    answers: given,
    pooled: Pooled { readings: [:positive, :inconclusive], decoded },
  }
}

fn add_run(edit state: State, lab: Str, plan_id: Str, number: Int, run: Run = new_run()) {
  state.runs.put((lab, plan_id, "{number}"), Private(lab, run))
}

// Returns the first rule that `lab` would break by this edit, starting from a State in which Ann's
// lab has one plan that's waiting and one that's done and has results and a run.
fn broken_rule(lab: Str, make_edit: fn(edit State)) -> Text? {
  var before = State {}
  add_plan(edit before, "ann", 0)
  set_status(edit before, ("ann", "done"), ready([[0], [1]]))
  add_batch(edit before, "ann", "done", 0)
  add_run(edit before, "ann", "done", 0, run_with_results())
  var after = copy before, tx = saved_state.fake_tx(lab, Moment.epoch())
  make_edit(edit after)
  saved_state.run_rules(before, after, edit tx)
  tx.broken_rule.map(refusal => "{refusal.text()}")
}

fn is_allowed(lab: Str, make_edit: fn(edit State)) -> Bool { broken_rule(lab, make_edit) is none }

// This names the rule, so that another can't refuse the edit in its place.
fn breaks(rule: Str, lab: Str, make_edit: fn(edit State)) -> Bool {
  broken_rule(lab, make_edit) is some(broken) and broken == rule
}

test "a lab can change only its own designs" {
  rule = "a lab can change only its own designs"
  expect is_allowed("ann", state => state.plans.remove(("ann", "0")))
  expect breaks(rule, "bo", state => state.plans.remove(("ann", "0")))
  expect breaks(rule, "bo", state => add_plan(edit state, "ann", 1))
  expect breaks(rule, "bo", state => state.plans.insert(("bo", "1"), Private("ann", new_plan())))
}

fn set_status(edit state: State, key: PlanKey, status: Status) {
  state.plans.put(key, Private(key.0, Plan { ..new_plan(), status }))
}

fn ready(pools: List<design.Pool>) -> Status {
  :ready(Frozen.of(design.accept(needs, pools) else panic("the design is refused")))
}

test "a finished design never changes" {
  rule = "a finished design never changes"
  expect is_allowed("ann", state => set_status(edit state, ("ann", "0"), ready([[0], [1]])))
  for status in [ready([[1], [0]]), :waiting, :failed] {
    expect breaks(rule, "ann", state => set_status(edit state, ("ann", "done"), status))
  }
}

test "what a lab asked for never changes" {
  rule = "what a lab asked for never changes"
  for changed in [
    Plan { ..new_plan(), needs: Needs { ..needs, max_positives: 0 } },
    Plan { ..new_plan(), plate_size: 384 },
  ] {
    expect breaks(rule, "ann", state => state.plans.put(("ann", "0"), Private("ann", changed)))
  }
}

test "a design has its plan's tubes, and keeps to its limit" {
  wanted = Needs { tubes: 2, max_positives: 0, max_pool_size: 2 }
  layout = design.accept(wanted, [[0, 1]]) else panic("the design is refused")
  for asked in [wanted, Needs { ..wanted, tubes: 3 }, Needs { ..wanted, max_pool_size: 1 }] {
    row = Private("ann", Plan { ..new_plan(), needs: asked, status: :ready(Frozen.of(layout)) })
    broken = broken_rule("ann", state => state.plans.put(("ann", "1"), row))
    expect broken == if asked == wanted { none } else { some("a design fits its plan") }
  }
}

test "the next searches are each lab's oldest waiting plan, oldest first" {
  var state = State {}
  expect state.next_searches().is_empty()
  for (lab, number) in [("ann", 1), ("bo", 2), ("ann", 3), ("ann", 4), ("annex", 5), ("cy", 6)] {
    add_plan(edit state, lab, number)
  }

  set_status(edit state, ("ann", "1"), :failed)
  set_status(edit state, ("cy", "6"), ready([[0], [1]]))
  expect state.next_searches() == [("bo", "2"), ("ann", "3"), ("annex", "5")]
}

test "a lab has at most 200 designs" {
  rule = "A lab can keep 200 designs. Delete one first."
  expect is_allowed("ann", state => for i in 2..200 { add_plan(edit state, "ann", i) })
  expect breaks(rule, "ann", state => for i in 2..201 { add_plan(edit state, "ann", i) })
}

test "a lab can change only its own results" {
  rule = "a lab can change only its own results"
  expect is_allowed("ann", state => state.batches.remove(("ann", "done", "0")))
  expect breaks(rule, "bo", state => state.batches.remove(("ann", "done", "0")))
  expect breaks(rule, "bo", state => add_batch(edit state, "ann", "done", 1))
  expect breaks(
    rule,
    "ann",
    state => state.batches.insert(("ann", "done", "1"), Private("bo", new_batch())),
  )
}

test "posted results never change" {
  rule = "posted results never change"
  expect breaks(rule, "ann", state => add_batch(edit state, "ann", "done", 0, "another name"))
}

test "results belong to a design" {
  rule = "results belong to a design"
  expect breaks(rule, "ann", state => add_batch(edit state, "ann", "unknown", 1))
  expect breaks(rule, "ann", state => state.plans.remove(("ann", "done")))
}

test "results fit a finished design" {
  rule = "results fit a finished design"
  expect breaks(rule, "ann", state => add_batch(edit state, "ann", "0", 1))

  var batch = new_batch()
  match each(0..3) {
    0 => batch.readings.push(:negative)
    1 => batch.decoded.verdicts.push(:negative)
    else => batch.decoded.contradicted.push(false)
  }

  row = Private("ann", batch)
  expect breaks(rule, "ann", state => state.batches.insert(("ann", "done", "1"), row))
}

test "a lab has at most 10,000 results" {
  rule = "A lab can keep 10,000 results. Delete some first."
  expect is_allowed("ann", state => for i in 1..10_000 { add_batch(edit state, "ann", "done", i) })
  expect breaks(
    rule,
    "ann",
    state => for i in 1..10_001 { add_batch(edit state, "ann", "done", i) },
  )
}

test "a lab can change only its own runs" {
  rule = "a lab can change only its own runs"
  expect is_allowed("ann", state => state.runs.remove(("ann", "done", "0")))
  expect breaks(rule, "bo", state => state.runs.remove(("ann", "done", "0")))
  expect breaks(rule, "bo", state => add_run(edit state, "ann", "done", 1))
  row = Private("bo", new_run())
  expect breaks(rule, "ann", state => state.runs.insert(("ann", "done", "1"), row))
}

test "a run fits a finished design" {
  rule = "a run fits a finished design"
  expect is_allowed("ann", state => add_run(edit state, "ann", "done", 1, new_run(["S1"])))
  expect breaks(rule, "ann", state => add_run(edit state, "ann", each("0", "unknown"), 1))
  expect breaks(rule, "ann", state => add_run(edit state, "ann", "done", 1, new_run([])))
  expect breaks(rule, "ann", state => add_run(edit state, "ann", "done", 1, new_run([
    "1", "2", "3",
  ])))
  expect breaks(rule, "ann", state => {
    state.batches.remove(("ann", "done", "0"))
    state.plans.remove(("ann", "done"))
  })
}

test "a called sample's answer never changes" {
  rule = "a called sample's answer never changes"
  retested = run_with_results([:positive(:pools), :negative(:retest)])
  expect is_allowed("ann", state => add_run(edit state, "ann", "done", 0, retested))
  for changed in [
    run_with_results([
      each(Answer.pending, :retest, :negative(:pools), :positive(:retest)),
      :retest,
    ]),
    Run { ..run_with_results(), barcodes: new_run(["S2", "S1"]).barcodes },
  ] {
    expect breaks(rule, "ann", state => add_run(edit state, "ann", "done", 0, changed))
  }

  expect not run_with_results().keeps_answers_of(retested)
}

fn run_with_readings(readings: List<Reading>) -> Run {
  Run { ..run_with_results(), pooled: Pooled { readings, decoded: new_batch().decoded } }
}

test "a positive or negative well is never replaced" {
  rule = "a positive or negative well is never replaced"
  reread = run_with_readings([:positive, each(Reading.all)])
  expect is_allowed("ann", state => add_run(edit state, "ann", "done", 0, reread))
  for changed in [
    run_with_readings([:negative, :inconclusive]),
    run_with_readings([:inconclusive, :inconclusive]),
    run_with_readings([:positive]),
  ] {
    expect breaks(rule, "ann", state => add_run(edit state, "ann", "done", 0, changed))
  }

  negative = run_with_readings([:positive, :negative])
  expect reread.keeps_readings_of(negative) == (reread == negative)
  expect not new_run().keeps_readings_of(negative)
}

test "a lab has at most 1,000 runs" {
  rule = "A lab can keep 1,000 runs. Delete some first."
  expect is_allowed("ann", state => for i in 1..1_000 { add_run(edit state, "ann", "done", i) })
  expect breaks(rule, "ann", state => for i in 1..1_001 { add_run(edit state, "ann", "done", i) })
}

test "a change removes at most one design, 250 results and 50 runs" {
  (plan_count, batch_count, run_count) = (each(1, 2), each(250, 251), each(50, 51))
  var before = State {}, tx = saved_state.fake_tx("ann", Moment.epoch())
  for i in 0..plan_count { add_plan(edit before, "ann", i) }
  for i in 0..batch_count { add_batch(edit before, "ann", "0", i) }
  for i in 0..run_count { add_run(edit before, "ann", "0", i) }

  var after = copy before
  _ = after.plans.remove_range(:under("ann"))
  _ = after.batches.remove_range(:under("ann"))
  _ = after.runs.remove_range(:under("ann"))
  saved_state.run_rules(before, after, edit tx)
  expect (tx.broken_rule is none) == (plan_count == 1 and batch_count == 250 and run_count == 50)
}

test "each kind of row counts toward the memory that's used, until it's removed" {
  var state = State {}, tx = saved_state.fake_tx("ann", Moment.epoch()), before = 0
  for step in 0..5 {
    match step {
      0 => add_plan(edit state, "ann", 0)
      1 => set_status(edit state, ("ann", "0"), ready([[0], [1]]))
      2 => add_batch(edit state, "ann", "0", 0)
      3 => add_run(edit state, "ann", "0", 0)
      else => add_run(edit state, "ann", "0", 0, run_with_results())
    }

    expect state.row_bytes() > before
    before = state.row_bytes()
  }

  while state.remove_part_of_lab(edit tx, "ann") {}
  expect state.row_bytes() == 0
}

test "a removed lab's rows are deleted, and nobody else's are" {
  var state = State {}, tx = saved_state.fake_tx("ann", Moment.epoch())
  for lab in ["ann", "bo"] {
    add_plan(edit state, lab, 0)
    add_batch(edit state, lab, "0", 0)
    add_run(edit state, lab, "0", 0)
  }

  while state.remove_part_of_lab(edit tx, "ann") {}
  expect state.plans.size() == 1 and state.plans.has(("bo", "0"))
  expect state.batches.size() == 1 and state.batches.has(("bo", "0", "0"))
  expect state.runs.size() == 1 and state.runs.has(("bo", "0", "0"))
}
