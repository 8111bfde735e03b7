// Runs the searches in the background, with labs taking turns.
//
// The work queue is in memory, so the saved plans are the record of what's left to do. One task
// hands the queue each lab's oldest waiting plan, and hands over the lab's next one when that's
// done. So a lab goes to the back of the line after each search, and a restart loses nothing.
// Another task hands them over again now and then, in case the queue has dropped one.
import backoff
import cores
import logging
import system
import tasks
import server/http
import server/private_rows { Private }
import server/rules
import server/saved_state { Operator }
import server/slots
import server/work_queue
import ./access
import ./design { Needs }
import ./room
import ./rows { Plan, Status }
import ./search { Found }
import ./state { database, PlanKey }

const worker_count = 2
const one_for_each_plan = slots.Limit { name: "searches", max_per_key: 1 }

// The function is a field so that a test can put in one that fails.
pub data Searcher { find_design: fn(Needs, Int) -> Found, effort: Int }

type Outcome = found(Found) | stopped

pub locked port Searches = work_queue.Queue<PlanKey, ()>

// Each lab has one place in it that counts. The rest are repeats and deleted plans, which are
// skipped.
pub fn new() -> work_queue.Queue<PlanKey, ()> { work_queue.new(100_000, reserve: 0) }

pub fn add_background_work(edit router: http.Router<Text>, searcher: Searcher) {
  router.background(hand_over_searches)
  router.background(repeat_searches)
  database.background(edit router, operator => {
    tasks.each_index(worker_count, _ => {
      work_queue.worker(Searches, key => {
        _ = slots.try_run(one_for_each_plan, key.1, () => take_turn(operator, key, searcher))
      })
    })
  })
}

fn hand_over_searches() {
  var handed_over = Set<PlanKey>()
  while not tasks.is_canceled() {
    next = database.state().next_searches()
    for key in next {
      if not handed_over.has(key) { keep_trying(() => work_queue.add(Searches, key)) }
    }

    handed_over = Set.of(next)

    change = database.watch(state => state.next_searches() != next)
    _ = change.key.wait_until(forever, () => change.is_due())
  }
}

// At the memory limit any task may be stopped, and the queue then drops its job. A repeat comes up
// after its plan's first place, so unless that was dropped, the plan is running or done by then.
fn repeat_searches() {
  while tasks.sleep(10s) is :woke {
    next = database.state().next_searches()

    // Repeats mustn't pile up while the line is slow.
    if Searches.waiting() < next.size {
      for key in next { work_queue.add(Searches, key) }
    }
  }
}

// Saving a design can run out of memory as well as finding it, so both are isolated.
fn take_turn(operator: Operator, key: PlanKey, searcher: Searcher) {
  tasks.isolated(() => search_and_save(operator, key, searcher)) catch tasks.StopReport(stop) {
    if tasks.is_canceled() { return }

    logging.error("a search was stopped", [("reason", "{stop.reason}")])
    keep_trying(() => tasks.isolated(() => save(operator, key, :stopped)))
  }
}

fn search_and_save(operator: Operator, key: PlanKey, searcher: Searcher) {
  needs = access.waiting_needs(database.state(), key) else return

  // This is none if the plan is deleted, or if the server is stopping, when the plan waits for the
  // next start.
  found = tasks.cancel_when(
    () => cores.compute(() => searcher.find_design(needs, searcher.effort)),
    () => wait_until_deleted(key),
  ) else return

  outcome = Outcome.found(found)
  keep_trying(() => save(operator, key, outcome))
}

fn wait_until_deleted(key: PlanKey) {
  while tasks.sleep(100ms) is :woke and database.state().plans.has(key) {}
}

fn save(operator: Operator, key: PlanKey, outcome: Outcome) {
  (lab, id) = key
  space = room.measure()
  database.change(rules.no_caller(), (state, tx) => {
    if access.waiting_needs(state, key) is none { return }  // The lab deleted it meanwhile.
    if outcome is :found(_) { space.check_growth(state.row_bytes()) }

    tx.act_for(operator, lab)
    plan = access.plan(state, access.writer_for(tx), id)
    state.plans.put(key, Private(lab, Plan { ..plan, status: status_for(plan, outcome) }))
  })
}

fn status_for(plan: Plan, outcome: Outcome) -> Status {
  claim if result is :ready(layout) { design.meets(layout, plan.needs) }

  // This follows from that, but the proof of `State.rules` may not find it unaided.
  claim Plan { ..plan, status: result }.has_fitting_design()

  if outcome is :found(found) and found.needs == plan.needs {
    :ready(Frozen.of(found.layout))
  } else {
    :failed
  }
}

// Giving up on a full queue or a full disk would leave the lab's plans waiting until a restart.
fn keep_trying<E>(attempt: fn() fails E) {
  backoff.retry_any_failure(attempt, max_attempts: system.no_limit, max_delay: 10s) catch _ {
    // It only gives up when the server is stopping.
  }
}
