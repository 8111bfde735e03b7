// What happens when a search is stopped. The real one only is if it runs out of memory, which a
// scene can't do, so this server's search has bugs instead.
import sim
import tasks
import server/scenarios { TestClient, becomes_true, checkpoint, kill, start, stored_rows }
import ./design { Needs }
import ./helpers { ask_for_design, pipette, post_batch, read_plates, sign_up, small_design }
import ./main as server
import ./search { Found }

with scenarios

const panics_at = 13
const miscounts_at = 14

fn faulty_search(needs: Needs, effort: Int) -> Found {
  if needs.tubes == panics_at { panic("this search has a bug") }
  search.find_design(
    if needs.tubes == miscounts_at { Needs { ..needs, tubes: 9 } } else { needs },
    effort,
  )
}

fn main() { server.serve(faulty_search) }

fn with_faulty_server(scenario: fn()) {
  scenarios.run(main, settings: ["SEARCH_EFFORT=1"], scenario)
}

fn failed_design(lab: TestClient, tubes: Int) -> Text {
  id = ask_for_design(lab, tubes, 1, 3).text_at("id")
  expect becomes_true(1m, () => lab.get("/designs/{id}").text_at("status") == "failed")
  id
}

test "a failed design has no sheet, takes no results, and can be deleted" {
  sim.allow_panics(1)
  with_faulty_server(() => {
    ann = sign_up("ann")
    since = checkpoint()
    id = failed_design(ann, panics_at)
    expect since.was_logged("a search was stopped")
    expect not ann.get("/designs/{id}").contains("pool_count")

    sheet = ann.get("/designs/{id}/plates/1/sheet.csv")
    posted = post_batch(ann, id, [])
    for refusal in [sheet, posted] {
      expect refusal.status() == 409 and refusal.text_at("error") == "failed"
    }

    expect ann.get("/designs/{id}/results").int_at("results.size") == 0
    expect ann.delete("/designs/{id}").status() == 204
    expect stored_rows("plans").is_empty()
  })
}

// There are more failures than workers, so a worker has to outlive one.
test "the lab's next search runs after those that failed, which aren't tried again" {
  sim.allow_panics(3)
  with_faulty_server(() => {
    ann = sign_up("ann")
    ids = tasks.map_index(3, _ => ask_for_design(ann, panics_at, 1, 3).text_at("id"))
    next = small_design(ann)
    expect post_batch(ann, next, read_plates(pipette(ann, next), [5])).json_at("positive") == "[5]"

    kill()
    start([])
    _ = small_design(ann)
    for id in ids {
      expect ann.get("/designs/{id}").text_at("status") == "failed"
    }
  })
}

test "a design that was found for other needs is never given out" {
  with_faulty_server(() => {
    ann = sign_up("ann")
    id = failed_design(ann, miscounts_at)
    expect ann.get("/designs/{id}/plates/1/sheet.csv").status() == 409
  })
}
