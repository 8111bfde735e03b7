// Tests of the whole server. The first five find each route by themselves.
import json
import server/access_test { Customer }
import server/request_search
import server/scenarios { TestClient, anonymous, becomes_true, day, stored_rows, wait }
import server/two_worlds
import ./helpers {
  add_reader, ask_for_design, log_in, marked, pipette, post_batch, post_rereads, post_results,
  post_retests, read_plates, ready_design, sign_up, small_design, start_run, with_server,
}

with scenarios

const posts: List<Text> = [
  "/designs/:id/results", "/designs/:id/runs/:run_id/results", "/designs/:id/runs/:run_id/rereads",
  "/designs/:id/runs/:run_id/retests",
]

fn set_up_lab(name: Str) -> Customer {
  (owner, spare) = (sign_up(name), log_in(name))
  id = small_design(owner)
  bench = pipette(owner, id)
  ((_, reader), (spare_key_id, spare_reader)) = (add_reader(owner), add_reader(owner))
  _ = post_batch(reader, id, read_plates(bench, [5]), name)
  _ = post_batch(owner, id, read_plates(bench, [5], if_infected: "inconclusive"), name)
  Customer {
    people: [owner, reader],
    refused: [(reader, "/* except {posts.join(" ")} /join /login /healthz")],
    leavers: [
      (spare, spare.new_request("POST", "/logout", "")),
      (spare_reader, owner.new_request("DELETE", "/keys/{spare_key_id}", "")),
    ],
  }
}

// Returns the path of a run whose third sample is still to retest.
fn add_run(lab: TestClient, id: Str) -> Text {
  started = start_run(lab, id, List.filled_by(3, at => "{lab.name}-{at + 1}"), lab.name)
  run = "/designs/{id}/runs/{started.text_at("id")}"
  _ = post_results(lab, run, marked("1:-??+"))
  _ = post_rereads(lab, run, marked("1:A3?"))
  for mark in ["?", "-"] { _ = post_retests(lab, run, "{lab.name}-2{mark}") }
  run
}

// `two_worlds` tries every combination of a scene's ids in each path, and can't hold the replies
// for labs that have this much. So its scenes have either batches and keys, or runs.
fn set_up_lab_with_run(name: Str) -> Customer {
  lab = set_up_lab(name)
  _ = add_run(lab.people[0], lab.people[0].get("/designs").text_at("designs.0.id"))
  lab
}

test "each route keeps labs apart" {
  set_time_limit(5m)
  access_test.run(with_server, set_up_lab_with_run)
}

// This sends thousands of generated requests, and fails if one breaks a rule in state_rules.stet,
// causes a panic or gets a 500.
test "no sequence of requests breaks a rule" (seed: request_search.Seed) {
  request_search.run(with_server, seed, set_up_lab_with_run)
}

// This runs in two worlds, and Ann asks for her design in only one. Then Bo and a guest try every
// route, and the test fails if they're sent anything different.
test "nobody else can tell that Ann asked for a design" {
  set_time_limit(5m)
  two_worlds.run(with_server, worlds => {
    (ann, bo) = (set_up_lab("ann").people[0], set_up_lab("bo").people[0])
    _ = worlds.secretly(
      owner: ann,
      outsiders: [bo, anonymous()],
      () => ask_for_design(ann, 8, 1, 4),
    )
  })
}

test "nobody else can tell that Ann posted results" {
  set_time_limit(5m)
  two_worlds.run(with_server, worlds => {
    (ann, bo) = (set_up_lab("ann").people[0], set_up_lab("bo").people[0])
    id = ann.get("/designs").text_at("designs.0.id")
    results = read_plates(pipette(ann, id), [2])
    _ = worlds.secretly(
      owner: ann,
      outsiders: [bo, anonymous()],
      () => post_batch(ann, id, results, "secret"),
    )
  })
}

test "nobody else can tell that Ann posted a retest" {
  set_time_limit(5m)
  two_worlds.run(with_server, worlds => {
    (ann, bo) = (sign_up("ann"), sign_up("bo"))
    (run, _) = (add_run(ann, small_design(ann)), add_run(bo, small_design(bo)))
    _ = worlds.secretly(
      owner: ann,
      outsiders: [bo, anonymous()],
      () => post_retests(ann, run, "ann-3+"),
    )
  })
}

test "an old session needs the password to delete the account" {
  with_server(() => {
    ann = sign_up("ann")
    wait(day)
    expect ann.delete("/me").status() == 403
    expect ann.call("DELETE", "/me", `{"password":"ann password"}`).status() == 204
  })
}

test "a lab that leaves takes its designs, results, runs and keys with it" {
  with_server(() => {
    (ann, bo) = (set_up_lab_with_run("ann").people, set_up_lab_with_run("bo").people)
    id = ann[0].get("/designs").text_at("designs.0.id")
    expect ann[0].delete("/me").status() == 204
    expect becomes_true(1m, () => stored_rows("plans").size == 1)
    expect stored_rows("batches").size == 2 and stored_rows("runs").size == 1
    expect post_batch(ann[1], id, []).status() == 401
    expect bo[0].get("/designs").int_at("designs.size") == 1
  })
}

test "a name or a label may have 200 characters" {
  with_server(() => {
    ann = sign_up("ann")
    id = small_design(ann)
    length = each(200, 201)
    name = "é".repeat(length)
    needs = json.object().put("tubes", 9).put("max_positives", 1).put("max_pool_size", 3)
    statuses = [
      ann.post("/designs", needs.put("name", name).finish()).status(),
      post_batch(ann, id, read_plates(pipette(ann, id), []), name).status(),
      ann.post("/keys", json.object().put("label", name).put("password", "ann password").finish())
        .status(),
      start_run(ann, id, ["S1"], name).status(),
    ]
    expect statuses == if length == 200 { [202, 201, 201, 201] } else { [400, 400, 400, 400] }
  })
}

// JSON takes six bytes for each character of this name.
test "the longest replies are sent again on a repeat, though little is kept for it" {
  with_server(() => {
    ann = sign_up("ann")
    (id, name) = (ready_design(ann, 2_000, 0, 2_000), "\u{1}".repeat(200))
    needs = json.object().put("tubes", 9).put("max_positives", 1).put("max_pool_size", 3)
    design_request = needs.put("name", name).finish()
    (sender, results) = (ann.with_header("idempotency-key", "k"), read_plates(pipette(ann, id), []))
    is_design = each(true, false)
    replies = List.filled_by(2, _ => {
      if is_design { return sender.post("/designs", design_request) }
      post_batch(sender, id, results, name)
    })

    (first, repeat) = (replies[0], replies[1])
    expect first.text_at("name") == name
    expect repeat.status() == first.status() and repeat.body == first.body
  })
}
