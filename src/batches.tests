import tasks
import server/scenarios { TestClient, becomes_true, kill, set_disk_fault, start, stored_rows }
import ./helpers {
  add_reader, ask_for_small_design, marked, pipette, post_batch, read_plates, ready_design, sign_up,
  small_design, Well, with_server,
}

with scenarios

fn all_negative() -> List<Well> { marked("------") }

test "every pair of positives decodes to itself, from the sheet to the report" {
  with_server(() => {
    ann = sign_up("ann")
    id = ready_design(ann, 20, 2, 5)
    bench = pipette(ann, id)
    for first in 1..=20 {
      for second in first..=20 {
        infected = Set.of([first, second]).keys()
        reply = post_batch(ann, id, read_plates(bench, infected))
        healthy = List.filled_by(20, at => at + 1).filter(tube => not infected.has(tube))
        expect reply.json_at("positive") == json.encode(infected)
        expect reply.json_at("negative") == json.encode(healthy)
        expect reply.json_at("retest") == "[]" and reply.json_at("contradicted_wells") == "[]"
      }
    }
  })
}

test "results from several plates are decoded together, and the report is kept" {
  with_server(() => {
    ann = sign_up("ann")
    id = ready_design(ann, 600, 2, 4, plate_size: each(96, 384))
    posted = post_batch(ann, id, read_plates(pipette(ann, id), [1, 600]))
    expect posted.status() == 201 and posted.json_at("positive") == "[1,600]"
    expect posted.int_at("negative.size") == 598

    kill()
    start([])
    expect ann.get("/designs/{id}/results/{posted.text_at("id")}").body == posted.body
  })
}

test "too many positives, an inconclusive well and a contradiction each lead to retests" {
  with_server(() => {
    ann = sign_up("ann")
    id = small_design(ann)
    too_many = post_batch(ann, id, read_plates(pipette(ann, id), [1, 5]))
    expect too_many.json_at("positive") == "[]" and too_many.json_at("retest") == "[1,2,4,5]"

    expect post_batch(ann, id, marked("?--?--")).json_at("retest") == "[1]"

    contradiction = post_batch(ann, id, marked("---+--"))
    expect contradiction.json_at("retest") == "[1,2,3]"
    expect contradiction.json_at("contradicted_wells") == `[{"plate":1,"well":"A4"}]`
  })
}

test "every contradicted well is named, whichever plate it's on" {
  with_server(() => {
    ann = sign_up("ann")
    (plate_size, last_well) = each((96, "H12"), (384, "P24"))
    id = ready_design(ann, 600, 2, 4, plate_size: plate_size)
    bench = pipette(ann, id)
    misread: List<(Int, Text)> = [(1, "B1"), (1, last_well), (2, "A1"), (2, "C10")]
    results = bench.map(((plate, well), _) => {
      Well { plate, well, result: if misread.has((plate, well)) { "positive" } else { "negative" } }
    })

    posted = post_batch(ann, id, results)

    named = misread.map(((plate, well)) => "\{\"plate\":{plate},\"well\":\"{well}\"}")
    expect posted.json_at("contradicted_wells") == "[{named.join(",")}]"
    expect posted.json_at("positive") == "[]"
    doubted = Set.of(misread.flat_map(well => copy bench[well])).keys().sorted()
    expect posted.json_at("retest") == json.encode(doubted)
  })
}

test "wells may be named in lower case, or with a leading zero" {
  with_server(() => {
    ann = sign_up("ann")
    id = ready_design(ann, 600, 2, 4, plate_size: each(96, 384))
    (is_lower, is_padded) = each((true, false), (false, true), (true, true))
    var results = read_plates(pipette(ann, id), [1, 600])
    for edit given in results {
      if is_padded {
        given.well = "{given.well[..1]}{given.well[1..].pad_start(2, '0')}"
      }

      if is_lower { given.well = given.well.lower_ascii() }
    }

    posted = post_batch(ann, id, results)
    expect posted.status() == 201 and posted.json_at("positive") == "[1,600]"
    expect posted.int_at("negative.size") == 598
  })
}

test "a well is refused if it's on a plate that the design doesn't have" {
  with_server(() => {
    ann = sign_up("ann")
    id = small_design(ann)
    plate = each(-1, 0, 2)
    refusal = post_batch(ann, id, marked("{plate}:-+--+-"))
    expect refusal.status() == 400 and refusal.text_at("error") == "unused_well"
  })
}

test "each of the design's wells has to be given once, and no others" {
  with_server(() => {
    ann = sign_up("ann")
    id = small_design(ann)
    missing = post_batch(ann, id, all_negative()[..5])
    expect missing.status() == 400 and missing.contains("Well A6 of plate 1 has no result.")

    for (well, code) in [("a01", "repeated_well"), ("A7", "unused_well"), ("", "unused_well")] {
      refusal = post_batch(ann, id, all_negative() + [Well { well, result: "positive" }])
      expect refusal.text_at("error") == code and refusal.text_at("field") == "wells[6]"
    }

    expect post_batch(ann, id, all_negative()[..5] + [Well { well: "A6", result: "maybe" }])
        .status()
      == 400
    expect stored_rows("batches").is_empty()
  })
}

test "results are refused until the design is ready" {
  with_server(() => {
    ann = sign_up("ann")
    set_disk_fault(:slow(1s))
    ids = tasks.map_index(5, _ => ask_for_small_design(ann).text_at("id")).sorted()
    expect post_batch(ann, ids[4], all_negative()).text_at("error") == "not_ready"
  })
}

test "a design's results are listed in pages, newest first, and can be deleted" {
  with_server(() => {
    ann = sign_up("ann")
    (id, other) = (small_design(ann), small_design(ann))
    (path, bench) = ("/designs/{id}/results", pipette(ann, id))
    monday = post_batch(ann, id, read_plates(bench, [5]), "Monday").text_at("id")
    _ = post_batch(ann, id, read_plates(bench, [1, 5]), "Tuesday")
    expect ann.get("/designs/{other}/results").int_at("results.size") == 0

    first = ann.get("{path}?limit=1")
    expect first.text_at("results.0.name") == "Tuesday"
      and first.int_at("results.0.retest_count") == 4
    second = ann.get("{path}?from={first.text_at("next")}")
    expect second.text_at("results.0.id") == monday
      and second.int_at("results.0.positive_count") == 1
    expect second.json_at("next") == "null"

    expect ann.delete("/designs/{other}/results/{monday}").status() == 404
    expect ann.delete("{path}/{monday}").status() == 204
    expect ann.get("{path}/{monday}").status() == 404
    expect ann.get(path).int_at("results.size") == 1
  })
}

test "deleting a design leaves the results of the lab's other designs" {
  with_server(() => {
    ann = sign_up("ann")
    ids = List.filled_by(3, _ => small_design(ann))
    reports = ids.map(id => post_batch(ann, id, all_negative()))
    expect ann.delete("/designs/{ids[1]}").status() == 204
    expect stored_rows("batches").size == 2
    for at in [0, 2] {
      expect ann.get("/designs/{ids[at]}/results/{reports[at].text_at("id")}").body
        == reports[at].body
    }
  })
}

fn post_many(lab: TestClient, id: Str, count: Int) {
  _ = tasks.map_index(count, max_tasks: 50, _ => post_batch(lab, id, all_negative()))
}

test "results that are too many for one change are deleted with their design, or their lab" {
  set_time_limit(120s)
  with_server(() => {
    ann = sign_up("ann")
    (id, _) = (small_design(ann), small_design(ann))
    count = each(250, 251, 501)
    post_many(ann, id, count)
    expect stored_rows("batches").size == count

    if each(true, false) {
      expect ann.delete("/designs/{id}").status() == 204
      expect stored_rows("plans").size == 1
    } else {
      expect ann.delete("/me").status() == 204
      expect becomes_true(1m, () => stored_rows("plans").is_empty())
    }

    expect stored_rows("batches").is_empty()
  })
}

test "a deletion that's refused takes nothing, and one that's cut short is finished by a retry" {
  set_time_limit(120s)
  with_server(() => {
    ann = sign_up("ann")
    (id, other) = (small_design(ann), small_design(ann))
    post_many(ann, id, 501)
    careless = ann.with_header("idempotency-key", "used")
    expect careless.delete("/designs/{other}").status() == 204
    expect careless.delete("/designs/{id}").text_at("error") == "key_reused"
    expect stored_rows("batches").size == 501

    careful = ann.with_header("idempotency-key", "new")
    set_disk_fault(:slow(1s))
    _ = tasks.all(
      () => careful.delete("/designs/{id}"),
      () => {
        expect becomes_true(1m, () => stored_rows("batches").size < 501)
        kill()
      },
    )

    set_disk_fault(:ok)
    start([])
    expect stored_rows("plans").size == 1
    expect careful.delete("/designs/{id}").status() == 204
    expect stored_rows("plans").is_empty() and stored_rows("batches").is_empty()
  })
}

test "results that race with their design's deletion aren't left behind" {
  with_server(() => {
    ann = sign_up("ann")
    id = small_design(ann)
    expect post_batch(ann, id, all_negative()).status() == 201
    (posted, deleted) = simulate(only: [], () => {
      tasks.all(() => post_batch(ann, id, all_negative()), () => ann.delete("/designs/{id}"))
    })

    expect posted.status() is 201 | 404 and deleted.status() == 204
    expect stored_rows("batches").is_empty()
  })
}

test "whatever fails, acknowledged results are kept, and a retry doesn't save them twice" {
  with_server(() => {
    ann = sign_up("ann")
    id = small_design(ann)
    senders = ["a", "b"].map(key => ann.with_header("idempotency-key", key))
    replies = simulate(() => tasks.map(senders, sender => post_batch(sender, id, all_negative())))
    for reply in replies {
      if reply.end is :status(201) {
        expect ann.get("/designs/{id}/results/{reply.text_at("id")}").body == reply.body
      }
    }

    for sender in senders {
      expect post_batch(sender, id, all_negative()).status() == 201
    }

    expect stored_rows("batches").size == 2
  })
}

test "a repeat gets its report, but deleted results are neither kept nor sent again" {
  with_server(() => {
    ann = sign_up("ann")
    id = ready_design(ann, 2_000, 0, 2_000)
    (path, results) = ("/designs/{id}/results", read_plates(pipette(ann, id), []))
    reader = add_reader(ann).1.with_header("idempotency-key", "k")
    first = post_batch(reader, id, results, "ward 7")
    repeat = post_batch(reader, id, results, "ward 7")
    expect first.int_at("negative.size") == 2_000
    expect repeat.status() == 201 and repeat.body == first.body

    expect ann.delete(each("{path}/{first.text_at("id")}", "/designs/{id}")).status() == 204
    expect post_batch(reader, id, results, "ward 7").status() == 404
    expect stored_rows("batches").is_empty()
    expect not stored_rows().any(row => row.value.contains("ward 7"))
  })
}

test "a repeat that comes while the first post is being saved gets the same report" {
  with_server(() => {
    ann = sign_up("ann")
    id = small_design(ann)
    sender = ann.with_header("idempotency-key", "k")
    set_disk_fault(:slow(1s))
    replies =
      simulate(only: [], () => tasks.map_index(2, _ => post_batch(sender, id, all_negative())))
    expect replies.all(reply => reply.status() == 201) and replies[0].body == replies[1].body
    expect stored_rows("batches").size == 1
  })
}
