import tasks
import server/scenarios
import ./helpers {
  add_reader, marked, outline, post_results, post_retests, refusal_in, run_with, sign_up, small_run,
  wells_in, with_server,
}

with scenarios

// S1 and S5 are positive, which leaves S1, S2, S4 and S5 to retest.
const two_positives = "++-++-"

test "retests answer their own samples, and a repeat gets the run as it now stands" {
  with_server(() => {
    ann = sign_up("ann")
    (run, (_, reader)) = (run_with(ann, two_positives), add_reader(ann))
    expect outline(ann.get(run)) == "awaiting_retests +[] -[S3,S6,S7,S8,S9] ?[S1,S2,S4,S5]"

    careful = reader.with_header("idempotency-key", "k")
    first = post_retests(careful, run, "S1+ S2- S4?")
    expect first.status() == 200
    expect outline(first) == "awaiting_retests +[S1] -[S2,S3,S6,S7,S8,S9] ?[S4,S5]"

    second = post_retests(reader, run, "S5+ S4-")
    expect outline(second) == "complete +[S1,S5] -[S2,S3,S4,S6,S7,S8,S9] ?[]"
    repeat = post_retests(careful, run, "S1+ S2- S4?")
    expect repeat.status() == 200 and repeat.body == second.body
  })
}

test "retests that are refused record nothing" {
  with_server(() => {
    ann = sign_up("ann")
    run = run_with(ann, two_positives)
    before = post_retests(ann, run, "S1+ S2-").body
    for retests in ["S4- S3+", "S4- S1-", "S4- S1+", "S4- S2?"] {
      expect post_retests(ann, run, retests).status() == 409
    }

    // A 400 comes before a 409, wherever it is in the list.
    for retests in ["S4- s5-", "S4- S4-", "S4? S4+", "S3+ S10-", "S3+ S3+", "S4- -"] {
      expect post_retests(ann, run, retests).status() == 400
    }

    expect post_retests(ann, run, "").status() == 400
    expect ann.post("{run}/retests", `{"samples":[{"sample":"S4","result":"maybe"}]}`).status()
      == 400
    expect ann.get(run).body == before
  })
}

test "each refusal of retests says what was wrong, and where" {
  with_server(() => {
    ann = sign_up("ann")
    run = small_run(ann)
    before = post_results(ann, run, marked("-+--??"))
    expect before.json_at("retest") == `["S5","S8"]`
    for (retests, refusal) in [
      ("", "400 sample_count samples"),
      ("S10- S5- S5-", "400 repeated_sample samples[2]"),
      ("S1- S10-", "400 unknown_sample samples[1]"),
      ("S5- S3- S1-", "409 not_awaiting_retest samples[2]"),  // S1 is in the earlier tube.
    ] {
      expect refusal_in(post_retests(ann, run, retests)) == refusal
      expect ann.get(run).body == before.body
    }
  })
}

test "nothing awaits a retest before the results, and a tube past the rack never does" {
  with_server(() => {
    ann = sign_up("ann")
    run = small_run(ann, 5)
    expect post_retests(ann, run, "S1-").status() == 409
    expect outline(post_results(ann, run, marked("?????")))
      == "awaiting_retests +[] -[] ?[S1,S2,S3,S4,S5]"
    expect post_retests(ann, run, "S6-").status() == 400
  })
}

test "a well stays contradicted once its samples' retests are all negative" {
  with_server(() => {
    ann = sign_up("ann")
    run = small_run(ann)
    expect outline(post_results(ann, run, marked("-+----")))
      == "awaiting_retests +[] -[S1,S3,S4,S6,S7,S9] ?[S2,S5,S8]"
    retested = post_retests(ann, run, "S2- S5- S8-")
    expect outline(retested) == "complete +[] -[S1,S2,S3,S4,S5,S6,S7,S8,S9] ?[]"
    expect retested.json_at("contradicted_wells") == `[{"plate":1,"well":"A2"}]`
  })
}

test "a well stays contradicted though one of its samples is retested as positive" {
  with_server(() => {
    ann = sign_up("ann")
    run = small_run(ann)
    expect wells_in(post_results(ann, run, marked("-+----")), "contradicted_wells") == "A2"
    expect wells_in(post_retests(ann, run, "S2- S5+ S8-"), "contradicted_wells") == "A2"
  })
}

test "a positive well is contradicted once retests have cleared the last of its samples" {
  with_server(() => {
    ann = sign_up("ann")
    (s5, after_s5, s6, after_s6, outcome) = each(
      ("S5-", "A2", "S6-", "A2 A3 A5", "complete +[] -[S1,S2,S3,S4,S5,S6,S7,S8,S9] ?[]"),
      ("S5+", "", "S6-", "A3", "complete +[S5] -[S1,S2,S3,S4,S6,S7,S8,S9] ?[]"),
      ("S5+", "", "S6+", "", "complete +[S5,S6] -[S1,S2,S3,S4,S7,S8,S9] ?[]"),
    )

    run = small_run(ann)
    posted = post_results(ann, run, marked("-++-+-"))
    expect posted.json_at("retest") == `["S5","S6"]`
      and wells_in(posted, "contradicted_wells") == ""
    expect wells_in(post_retests(ann, run, s5), "contradicted_wells") == after_s5
    retested = post_retests(ann, run, s6)
    expect outline(retested) == outcome and wells_in(retested, "contradicted_wells") == after_s6
    expect ann.get(run).body == retested.body
  })
}

test "the tubes that a short rack lacks don't explain a positive well" {
  with_server(() => {
    ann = sign_up("ann")
    run = small_run(ann, 5)
    expect post_results(ann, run, marked("??--+")).json_at("retest") == `["S4","S5"]`
    expect wells_in(post_retests(ann, run, "S4- S5-"), "contradicted_wells") == "A5"
  })
}

test "when retests race, each sample gets just one answer, and none is lost" {
  with_server(() => {
    ann = sign_up("ann")
    run = run_with(ann, two_positives)
    replies = simulate(only: [], () => {
      tasks.map(["S1+", "S1-", "S2-", "S4-", "S5-"], retests => post_retests(ann, run, retests))
    })

    statuses = replies.map(reply => reply.status())
    expect statuses == [200, 409, 200, 200, 200] or statuses == [409, 200, 200, 200, 200]
    expect ann.get(run).text_at("status") == "complete"
    expect ann.get(run).json_at("positive") == if statuses[0] == 200 { `["S1"]` } else { "[]" }
  })
}

test "whatever fails, acknowledged retests are kept, and a retry gets its answer" {
  with_server(() => {
    ann = sign_up("ann")
    run = run_with(ann, two_positives)
    barcodes = ["S1", "S5"]
    senders = barcodes.map(barcode => ann.with_header("idempotency-key", barcode))
    replies =
      simulate(() => tasks.map_index(2, at => post_retests(senders[at], run, "{barcodes[at]}+")))
    for at, reply in replies {
      if reply.end is :status(200) {
        expect ann.get(run).json_at("positive").contains(barcodes[at])
      }

      expect post_retests(senders[at], run, "{barcodes[at]}+").status() == 200
    }

    expect outline(ann.get(run)) == "awaiting_retests +[S1,S5] -[S3,S6,S7,S8,S9] ?[S2,S4]"
  })
}
