import tasks
import server/scenarios
import ./helpers {
  add_reader, marked, new_run, outline, pipette, post_batch, post_results, post_retests,
  read_plates, ready_design, sign_up, small_design, small_run, start_run, wells_in, with_server,
}

with scenarios

test "a key posts a run's results, and only once" {
  with_server(() => {
    ann = sign_up("ann")
    (run, (_, reader)) = (small_run(ann), add_reader(ann))
    posted = post_results(reader, run, marked("-+--+-"))
    expect posted.status() == 200
    expect outline(posted) == "complete +[S5] -[S1,S2,S3,S4,S6,S7,S8,S9] ?[]"
    for marks in ["-+--+-", "+--+--", "-+", "-------"] {
      expect post_results(reader, run, marked(marks)).status() == 409
    }

    expect ann.get(run).body == posted.body
  })
}

test "a short run takes each well that it uses once, and no others" {
  with_server(() => {
    ann = sign_up("ann")
    run = small_run(ann, 5)
    for (marks, code) in [
      ("-+--+-", "unused_well"),
      ("-+.-+.", "missing_well"),
      ("", "missing_well"),
    ] {
      refusal = post_results(ann, run, marked(marks))
      expect refusal.status() == 400 and refusal.text_at("error") == code
    }

    expect post_results(ann, run, marked("A1- a01-")).text_at("error") == "repeated_well"
    expect outline(ann.get(run)) == "awaiting_results +[] -[] ?[]"
    expect outline(post_results(ann, run, marked("-+--?."))) == "complete +[S5] -[S1,S2,S3,S4] ?[]"
  })
}

test "a run lists its inconclusive wells in order, but none that it doesn't use" {
  with_server(() => {
    ann = sign_up("ann")
    id = small_design(ann)
    doubtful = post_results(ann, new_run(ann, id, 9), marked("-+--??"))
    expect doubtful.json_at("inconclusive_wells")
      == `[{"plate":1,"well":"A5"},{"plate":1,"well":"A6"}]`
    for (count, marks, listed) in [
      (9, "-+--+-", ""),
      (7, "-----?", "A6"),
      (6, "?????", "A1 A2 A3 A4 A5"),
      (1, "?..?", "A1 A4"),
    ] {
      expect wells_in(
        post_results(ann, new_run(ann, id, count), marked(marks)),
        "inconclusive_wells",
      ) == listed
    }

    expect not post_batch(ann, id, marked("-+--??")).contains("inconclusive_wells")
  })
}

test "too many positives are retested, except one that's alone in a positive well" {
  with_server(() => {
    ann = sign_up("ann")
    id = small_design(ann)
    full = post_results(ann, new_run(ann, id, 9), marked("-++-+-"))
    expect outline(full) == "awaiting_retests +[] -[S1,S2,S3,S4,S7,S8,S9] ?[S5,S6]"
    expect post_batch(ann, id, marked("-++-+-")).json_at("positive") == "[5,6]"

    short = post_results(ann, new_run(ann, id, 5), marked("+-+++."))
    expect outline(short) == "awaiting_retests +[S3] -[S2,S5] ?[S1,S4]"
    expect ann.get("/designs/{id}/runs").text_at("runs.0.status") == "awaiting_retests"
  })
}

test "with no positives expected, a sample that's alone in its well is still called positive" {
  with_server(() => {
    ann = sign_up("ann")
    id = ready_design(ann, 5, 0, 2)
    expect pipette(ann, id)
      == Map.of_pairs([((1, "A1"), [1, 2]), ((1, "A2"), [3, 4]), ((1, "A3"), [5])])
    batch = post_batch(ann, id, marked("+-+"))
    expect ["positive", "negative", "retest"].map(list => batch.json_at(list))
      == ["[5]", "[3,4]", "[1,2]"]

    run = new_run(ann, id, 5)
    expect outline(post_results(ann, run, marked("+-+")))
      == "awaiting_retests +[S5] -[S3,S4] ?[S1,S2]"
    retested = post_retests(ann, run, "S1- S2-")
    expect outline(retested) == "complete +[S5] -[S1,S2,S3,S4] ?[]"
    expect wells_in(retested, "contradicted_wells") == "A1"
  })
}

test "a sample that's alone in a positive well is still retested if another well clears it" {
  with_server(() => {
    ann = sign_up("ann")
    posted = post_results(ann, small_run(ann, 5), marked("--+--."))
    expect outline(posted) == "awaiting_retests +[] -[S1,S2,S4,S5] ?[S3]"
    expect posted.json_at("contradicted_wells") == `[{"plate":1,"well":"A3"}]`
  })
}

test "however short the rack, up to two positives are named with no retests" {
  set_time_limit(120s)
  with_server(() => {
    ann = sign_up("ann")
    id = ready_design(ann, 20, 2, 5)
    for count in 1..=20 {
      for infected in [List<Int>(), [count], Set.of([1, count]).keys()] {
        run = new_run(ann, id, count)
        posted = post_results(ann, run, read_plates(pipette(ann, id, run), infected))
        expect posted.json_at("positive") == json.encode(infected.map(tube => "S{tube}"))
        expect posted.int_at("negative.size") == count - infected.size
        expect posted.text_at("status") == "complete"
      }
    }
  })
}

test "a run that fits on one of its design's plates takes results for that plate alone" {
  with_server(() => {
    ann = sign_up("ann")
    id = ready_design(ann, 200, 200, 1)
    run = new_run(ann, id, 90)
    bench = pipette(ann, id, run)
    expect bench.size == 90 and bench.all(((plate, _), _) => plate == 1)

    var too_many = copy bench
    too_many[each((1, "H7"), (2, "A1"))] = []
    expect post_results(ann, run, read_plates(too_many, [])).status() == 400
    expect post_results(ann, run, read_plates(bench, [90])).json_at("positive") == `["S90"]`
  })
}

test "when two readers race to post a run's results, only one's are kept" {
  with_server(() => {
    ann = sign_up("ann")
    run = small_run(ann)
    replies = simulate(
      only: [],
      () => tasks.map(["-+--+-", "+--+--"], marks => post_results(ann, run, marked(marks))),
    )
    expect replies.map(reply => reply.status()).sorted() == [200, 409]
    expect replies.any(reply => reply.body == ann.get(run).body)
  })
}

test "each of a run's posts can be repeated until the run is deleted" {
  with_server(() => {
    ann = sign_up("ann")
    id = small_design(ann)
    senders = ["a", "b", "c"].map(key => ann.with_header("idempotency-key", key))
    run = new_run(senders[0], id, 1)
    expect post_results(senders[1], run, marked("?..?")).status() == 200
    expect post_retests(senders[2], run, "S1?").status() == 200  // This one changes nothing.
    complete = post_retests(ann, run, "S1+")

    is_deleted = each(false, true)
    if is_deleted { expect ann.delete(run).status() == 204 }
    repeats = [
      start_run(senders[0], id, ["S1"]),
      post_results(senders[1], run, marked("?..?")),
      post_retests(senders[2], run, "S1?"),
    ]
    expect repeats.map(reply => reply.status())
      == if is_deleted { [404, 404, 404] } else { [201, 200, 200] }
    expect is_deleted or repeats.all(reply => reply.body == complete.body)
  })
}

test "another lab, or its key, can't post to a run" {
  with_server(() => {
    (ann, bo) = (sign_up("ann"), sign_up("bo"))
    id = small_design(ann)
    run = new_run(ann, id, 1)
    stranger = each(bo, add_reader(bo).1)
    expect post_results(stranger, run, marked("?..?")).status() == 404
    expect post_results(ann, run, marked("?..?")).status() == 200
    expect post_results(stranger, run, marked("?..?")).status() == 404
    for retests in ["S1-", "S2-"] { expect post_retests(stranger, run, retests).status() == 404 }
    expect outline(ann.get(run)) == "awaiting_retests +[] -[] ?[S1]"
  })
}
