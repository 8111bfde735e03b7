import tasks
import server/scenarios { becomes_true, kill, set_disk_fault, stored_rows }
import ./helpers {
  ask_for_small_design, new_run, numbered, refusal_in, sign_up, small_design, start_run,
  with_server,
}

with scenarios

test "a new run awaits its results, and survives a crash" {
  with_server(() => {
    ann = sign_up("ann")
    id = small_design(ann)
    count = each(1, 5, 9)
    run = start_run(ann, id, numbered(count), "Monday")
    expect run.status() == 201 and run.text_at("name") == "Monday"
    expect run.text_at("status") == "awaiting_results" and run.int_at("sample_count") == count
    for field in ["positive", "negative", "retest", "contradicted_wells", "inconclusive_wells"] {
      expect run.json_at(field) == "[]"
    }

    kill()
    scenarios.start([])
    expect ann.get("/designs/{id}/runs/{run.text_at("id")}").body == run.body
    expect ann.post("/designs/{id}/runs", `{"samples":["S1"]}`).text_at("name") == ""
  })
}

test "a run needs well-formed barcodes, each once, and no more than the design has tubes" {
  with_server(() => {
    ann = sign_up("ann")
    id = small_design(ann)
    for barcodes in [[], numbered(10), ["S1", "S1"], ["S1", "S2", "S1"]] {
      expect start_run(ann, id, barcodes).status() == 400
    }

    for barcode in ["", "-1", "_1", ".1", "S 1", "É1", "1É", "S1\n", "S,1", "=1", "x".repeat(41)] {
      expect start_run(ann, id, [barcode]).status() == 400
    }

    for body in ["\{}", `{"samples":null}`, `{"samples":[1]}`, `{"samples":"S1"}`] {
      expect ann.post("/designs/{id}/runs", body).status() == 400
    }

    expect stored_rows("runs").is_empty()
    expect start_run(ann, id, ["s1", "S1", "007", "7", "a-_.Z", "x".repeat(40)]).status() == 201
  })
}

test "a run is refused until its design is ready, but first for its barcodes" {
  with_server(() => {
    ann = sign_up("ann")
    set_disk_fault(:slow(1s))
    ids = tasks.map_index(5, _ => ask_for_small_design(ann).text_at("id")).sorted()
    expect refusal_in(start_run(ann, ids[4], [])) == "400 sample_count samples"
    expect refusal_in(start_run(ann, ids[4], ["S1", "S2", "S1"]))
      == "400 repeated_sample samples[2]"
    expect refusal_in(start_run(ann, ids[4], ["S1"])) == "409 not_ready"
  })
}

test "a repeat starts no second run, and a deleted run is neither kept nor sent again" {
  with_server(() => {
    ann = sign_up("ann")
    id = small_design(ann)
    sender = ann.with_header("idempotency-key", "k")
    replies = simulate(only: [], () => tasks.map_index(2, _ => start_run(sender, id, ["ward7"])))
    expect replies.all(reply => reply.status() == 201) and replies[0].body == replies[1].body
    expect stored_rows("runs").size == 1

    path = "/designs/{id}/runs/{replies[0].text_at("id")}"
    expect ann.delete(each(path, "/designs/{id}")).status() == 204
    expect start_run(sender, id, ["ward7"]).status() == 404
    expect not stored_rows().any(row => row.value.contains("ward7"))
  })
}

test "a design's runs are listed in pages, newest first, and can be deleted" {
  with_server(() => {
    (ann, bo) = (sign_up("ann"), sign_up("bo"))
    (id, other) = (small_design(ann), small_design(ann))
    path = "/designs/{id}/runs"
    monday = start_run(ann, id, numbered(9), "Monday").text_at("id")
    _ = start_run(ann, id, numbered(5), "Tuesday")
    expect ann.get("/designs/{other}/runs").body == `{"runs":[],"next":null}`
    expect bo.get(path).status() == 404 and ann.get("{path}?limit={each(0, 201)}").status() == 400

    first = ann.get("{path}?limit=1")
    expect first.int_at("runs.size") == 1 and first.text_at("runs.0.name") == "Tuesday"
    second = ann.get("{path}?from={first.text_at("next")}")
    summary =
      json.object().put("id", monday).put("name", "Monday").put("status", "awaiting_results")
    expect second.json_at("runs") == "[{summary.put("sample_count", 9).finish()}]"
    expect second.json_at("next") == "null"

    expect ann.delete("/designs/{other}/runs/{monday}").status() == 404
    expect bo.delete("{path}/{monday}").status() == 404
    careful = ann.with_header("idempotency-key", "k")
    for _ in 0..2 { expect careful.delete("{path}/{monday}").status() == 204 }
    expect ann.delete("{path}/{monday}").status() == 404
    expect ann.get("{path}/{monday}").status() == 404
    expect ann.get(path).int_at("runs.size") == 1
  })
}

test "deleting a design takes its runs however many there are, and no others" {
  set_time_limit(120s)
  with_server(() => {
    ann = sign_up("ann")
    (id, other) = (small_design(ann), small_design(ann))
    kept = new_run(ann, other, 9)
    paths = tasks.map_index(each(50, 51, 101), _ => new_run(ann, id, 9))
    if each(true, false) {
      expect ann.delete("/designs/{id}").status() == 204
      expect stored_rows("runs").size == 1
      expect ann.get(paths[0]).status() == 404 and ann.get(kept).status() == 200
    } else {
      expect ann.delete("/me").status() == 204
      expect becomes_true(1m, () => stored_rows("plans").is_empty())
      expect stored_rows("runs").is_empty()
    }
  })
}

test "when two requests race for a lab's 1,000th run, only one gets it" {
  set_time_limit(120s)
  with_server(() => {
    (ann, bo) = (sign_up("ann"), sign_up("bo"))
    ids = List.filled_by(2, _ => small_design(ann))
    _ = tasks.map_index(999, max_tasks: 50, at => new_run(ann, ids[at % 2], 1))
    expect tasks.map(ids, id => start_run(ann, id, ["S1"]).status()).sorted() == [201, 409]
    expect start_run(bo, small_design(bo), ["S1"]).status() == 201
  })
}
