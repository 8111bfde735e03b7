// What happens when the work queue drops a job. It does if the job's task or its worker is stopped
// at the memory limit, which a scene can't do, so this server has a worker that drops jobs instead.
import tasks
import server/http
import server/members
import server/saved_state
import server/scenarios { becomes_true }
import server/work_queue
import ./accounts
import ./helpers { ask_for_small_design, is_ready, sign_up }
import ./plans
import ./queue
import ./search
import ./state { database }

with scenarios

const dropping_time = 3s

fn drop_jobs() {
  tasks.limit_waits(
    dropping_time,
    () => work_queue.worker(queue.Searches, _ => Log.line("dropped a job")),
  )
}

fn add_routes(edit router: http.Router<Text>) {
  router.background(drop_jobs)
  accounts.add_routes(edit router)
  plans.add_routes(edit router)
  queue.add_background_work(edit router, queue.Searcher {
    find_design: search.find_design,
    effort: 0,
  })
}

fn main() {
  with saved_state.Store = database.open(), queue.Searches = queue.new() {
    http.serve(
      "127.0.0.1",
      scenarios.port,
      http.Config {},
      request => members.identify_caller(request, database.members()),
      http.coded_errors,
      add_routes,
      store: database.upkeep(),
    )
  }
}

test "a search that the queue drops is run after all" {
  scenarios.run(main, () => {
    labs = ["ann", "bo", "cy", "dee"][..each(1..=4)].map(name => sign_up(name))
    since = scenarios.checkpoint()
    backlogs =
      tasks.map(labs, lab => List.filled_by(3, _ => ask_for_small_design(lab).text_at("id")))
    expect becomes_true(10s, () => since.was_logged("dropped a job"))
    for at, lab in labs {
      expect becomes_true(2m, () => backlogs[at].all(id => is_ready(lab, id)))
    }
  })
}

test "a search that was dropped doesn't have to wait for other labs' backlogs" {
  scenarios.run(main, () => {
    (ann, busy) = (sign_up("ann"), ["bo", "cy", "dee"].map(name => sign_up(name)))
    since = scenarios.checkpoint()
    id = ask_for_small_design(ann).text_at("id")
    expect becomes_true(1s, () => since.was_logged("dropped a job"))

    scenarios.wait(dropping_time)
    scenarios.set_disk_fault(:slow(1s))
    backlogs = tasks.map(busy, lab => {
      tasks.map_index(30, _ => ask_for_small_design(lab).text_at("id")).sorted()
    })

    expect becomes_true(2m, () => is_ready(ann, id))
    for at, lab in busy { expect not is_ready(lab, backlogs[at][29]) }
  })
}
