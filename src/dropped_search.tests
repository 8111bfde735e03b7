// What happens when the work queue drops a job. It does if the job's task or its worker is stopped
// at the memory limit, which a scene can't do, so this server has a worker that drops jobs instead.
import tasks
import server/http
import server/members
import server/saved_state
import server/scenarios { becomes_true }
import server/work_queue
import ./accounts
import ./helpers { ask_for_design, is_ready, sign_up }
import ./plans
import ./queue
import ./search
import ./state { database }

with scenarios

fn drop_jobs() {
  tasks.limit_waits(10s, () => work_queue.worker(queue.Searches, _ => Log.line("dropped a job")))
}

fn add_routes(edit router: http.Router<Text>) {
  router.background(drop_jobs)
  accounts.add_routes(edit router)
  plans.add_routes(edit router)
  queue.add_background_work(edit router, queue.Searcher {
    find_design: search.find_design,
    effort: 0,
  })
}

fn main() {
  with saved_state.Store = database.open(), queue.Searches = queue.new() {
    http.serve(
      "127.0.0.1",
      scenarios.port,
      http.Config {},
      request => members.identify_caller(request, database.members()),
      http.coded_errors,
      add_routes,
      store: database.upkeep(),
    )
  }
}

test "a search that the queue drops is run after all" {
  scenarios.run(main, () => {
    ann = sign_up("ann")
    since = scenarios.checkpoint()
    ids = List.filled_by(3, _ => ask_for_design(ann, 9, 1, 3).text_at("id"))
    expect becomes_true(10s, () => since.was_logged("dropped a job"))
    expect becomes_true(2m, () => ids.all(id => is_ready(ann, id)))
  })
}
