import json
import tasks
import server/scenarios { TestClient }
import ./helpers {
  add_reader, marked, new_run, outline, pipette, post_rereads, post_results, post_retests,
  read_plates, ready_design, refusal_in, run_with, sign_up, small_run, Well, wells_in, with_server,
}

with scenarios

// A2 is positive and A5 and A6 are inconclusive, so S5 and S8 are to retest.
const doubtful = "-+--??"

test "a key rereads a run's inconclusive wells, and their samples are called by their pools" {
  with_server(() => {
    ann = sign_up("ann")
    (run, (_, reader)) = (run_with(ann, doubtful), add_reader(ann))
    expect outline(ann.get(run)) == "awaiting_retests +[] -[S1,S2,S3,S4,S6,S7,S9] ?[S5,S8]"

    reread = post_rereads(reader, run, marked("A6- A5+"))
    expect reread.status() == 200 and reread.json_at("inconclusive_wells") == "[]"
    expect outline(reread) == "complete +[S5] -[S1,S2,S3,S4,S6,S7,S8,S9] ?[]"
    expect ann.get("{run}/answers.csv").body
      .lines()
      .has(each("S5,positive,pools", "S8,negative,pools"))
    expect post_results(reader, run, marked("-+--+-")).status() == 409
    expect ann.get(run).body == reread.body
  })
}

test "a well can be reread until it's conclusive, and a repeat gets the run as it now stands" {
  with_server(() => {
    ann = sign_up("ann")
    run = run_with(ann, doubtful)
    before = ann.get(run)
    unchanged = post_rereads(ann, run, marked("A5?"))
    expect unchanged.status() == 200 and unchanged.body == before.body

    careful = ann.with_header("idempotency-key", "k")
    first = post_rereads(careful, run, marked("a06-"))
    expect outline(first) == "complete +[S5] -[S1,S2,S3,S4,S6,S7,S8,S9] ?[]"
    expect wells_in(first, "inconclusive_wells") == "A5"
    second = post_rereads(ann, run, marked("A5+"))
    expect second.status() == 200 and second.json_at("inconclusive_wells") == "[]"

    repeat = post_rereads(careful, run, marked("a06-"))
    expect repeat.status() == 200 and repeat.body == second.body
    expect post_rereads(ann, run, marked("a06-")).status() == 409
    expect ann.delete(run).status() == 204
    expect post_rereads(careful, run, marked("a06-")).status() == 404
  })
}

test "rereads that are refused record nothing" {
  with_server(() => {
    (ann, bo) = (sign_up("ann"), sign_up("bo"))
    run = run_with(ann, doubtful)
    before = ann.get(run).body

    // A 400 comes before a 409, wherever it is in the list.
    for rereads in ["", "A6- a06-", "A2+ A7-", "A2+ A2+", "A1- A6? A6-", "2:A6-"] {
      expect post_rereads(ann, run, marked(rereads)).status() == 400
    }

    unnamed = Well { well: "", result: "negative" }
    expect post_rereads(ann, run, marked("A6-") + [unnamed]).status() == 400
    expect post_rereads(ann, run, [Well { well: "A6", result: "maybe" }]).status() == 400
    null_plate = `{"wells":[{"plate":null,"well":"A6","result":"negative"}]}`
    expect ann.post("{run}/rereads", null_plate).status() == 400

    for rereads in ["A6- A2+", "A6- A2-", "A2?", "A1- A6-", "A1+"] {
      expect post_rereads(ann, run, marked(rereads)).status() == 409
    }

    for stranger in [bo, add_reader(bo).1] {
      for rereads in ["A6-", "A7-", ""] {
        expect post_rereads(stranger, run, marked(rereads)).status() == 404
      }
    }

    expect ann.get(run).body == before
  })
}

test "each refusal of results or rereads says what was wrong, and where" {
  with_server(() => {
    ann = sign_up("ann")
    run = small_run(ann)
    expect refusal_in(post_rereads(ann, run, marked("A5-"))) == "409 no_results"
    expect post_results(ann, run, marked(doubtful), name: "Monday").status() == 400

    expect post_results(ann, run, marked(doubtful)).status() == 200
    expect refusal_in(post_results(ann, run, marked(doubtful))) == "409 has_results"
    expect refusal_in(post_rereads(ann, run, marked(""))) == "400 well_count wells"
    expect refusal_in(post_rereads(ann, run, marked("A6- A2+"))) == "409 not_inconclusive wells[1]"
  })
}

test "a short run takes rereads once it has results, and only of the wells that it uses" {
  with_server(() => {
    ann = sign_up("ann")
    run = small_run(ann, 5)
    expect post_rereads(ann, run, marked("A1-")).status() == 409
    for rereads in ["A6-", "", "A1- A1-"] {
      expect post_rereads(ann, run, marked(rereads)).status() == 400
    }

    expect wells_in(post_results(ann, run, marked("?????")), "inconclusive_wells")
      == "A1 A2 A3 A4 A5"
    expect post_rereads(ann, run, marked("A6-")).status() == 400

    expect outline(post_rereads(ann, run, marked("A1- A3-")))
      == "awaiting_retests +[] -[S1,S3,S4] ?[S2,S5]"
    retested = post_retests(ann, run, "S2- S5+")
    expect outline(retested) == "complete +[S5] -[S1,S2,S3,S4] ?[]"
    expect wells_in(retested, "inconclusive_wells") == "A2 A4 A5"
  })
}

// Each tube has a well of its own, so S5 is in A5 of plate 1, and S101 in A5 of plate 2.
fn design_of_three_plates(lab: TestClient) -> Text { ready_design(lab, 200, 200, 1) }

test "on a design of several plates, each reread has to name its plate" {
  with_server(() => {
    ann = sign_up("ann")
    id = design_of_three_plates(ann)
    run = new_run(ann, id, 200)
    results = read_plates(pipette(ann, id, run), [5, 101], if_infected: "inconclusive")
    before = post_results(ann, run, results)
    expect before.json_at("retest") == `["S5","S101"]`

    // A6 is negative, and a 400 comes before that 409.
    for rereads in ["A5-", "2:A5- A5-", "A6-", "1:A6- A5-"] {
      expect post_rereads(ann, run, marked(rereads)).status() == 400
    }

    expect post_rereads(sign_up("bo"), run, marked("A5-")).status() == 404
    expect ann.get(run).body == before.body
    reread = post_rereads(ann, run, marked("2:A5-"))
    expect reread.status() == 200 and reread.json_at("retest") == `["S5"]`
  })
}

test "so does a reread of a rack that fits on the first plate, though its first results needn't" {
  with_server(() => {
    ann = sign_up("ann")
    run = new_run(ann, design_of_three_plates(ann), 5)
    expect post_rereads(ann, run, marked("A5-")).status() == 400
    expect post_rereads(ann, run, marked("1:A5-")).status() == 409

    expect post_results(ann, run, marked("----?")).status() == 200
    expect post_rereads(ann, run, marked("A5-")).status() == 400
    expect outline(post_rereads(ann, run, marked("1:A5-"))) == "complete +[] -[S1,S2,S3,S4,S5] ?[]"
  })
}

test "a design of one full plate takes rereads with no plate, and one with a well more doesn't" {
  with_server(() => {
    ann = sign_up("ann")
    (tubes, plate_size, status) = each((96, 96, 200), (97, 96, 400), (97, 384, 200))
    run = new_run(ann, ready_design(ann, tubes, tubes, 1, plate_size), 1)
    expect post_results(ann, run, marked("?")).status() == 200
    expect post_rereads(ann, run, marked("A1-")).status() == status
  })
}

test "a run on two plates of 384 takes its wells in any order, and rereads on both at once" {
  with_server(() => {
    ann = sign_up("ann")
    id = ready_design(ann, 385, 385, 1, plate_size: 384)
    run = new_run(ann, id, 385)
    expect ann.get("{run}/plates/2/sheet.csv").body == "sample,tube,plate,well\r\nS385,385,2,A1\r\n"

    results = read_plates(pipette(ann, id, run), [384, 385], if_infected: "inconclusive")
    expect post_results(ann, run, results.reversed()).json_at("inconclusive_wells")
      == `[{"plate":1,"well":"P24"},{"plate":2,"well":"A1"}]`

    expect refusal_in(post_rereads(ann, run, marked("2:A2- P24-"))) == "400 missing_plate wells[1]"
    reread = post_rereads(ann, run, marked("2:a01+ 1:p24-"))
    expect reread.text_at("status") == "complete" and reread.json_at("positive") == `["S385"]`
  })
}

test "rereads are held to the limit on positives, and can be contradicted" {
  with_server(() => {
    ann = sign_up("ann")
    too_many = post_rereads(ann, run_with(ann, "??????"), marked("A1- A2+ A3+ A4- A5+ A6-"))
    expect outline(too_many) == "awaiting_retests +[] -[S1,S2,S3,S4,S7,S8,S9] ?[S5,S6]"

    misread = post_rereads(ann, run_with(ann, "??????"), marked("A1- A2+ A3- A4- A5- A6-"))
    expect outline(misread) == "awaiting_retests +[] -[S1,S3,S4,S6,S7,S9] ?[S2,S5,S8]"
    expect wells_in(misread, "contradicted_wells") == "A2"
  })
}

test "a sample that's already positive counts toward the limit, though its retest may pass that" {
  with_server(() => {
    ann = sign_up("ann")
    run = run_with(ann, doubtful)
    expect post_retests(ann, run, "S5+").status() == 200
    reread = post_rereads(ann, run, marked("A5-"))
    expect outline(reread) == "awaiting_retests +[S5] -[S1,S2,S3,S4,S6,S7,S9] ?[S8]"
    expect post_rereads(ann, run, marked("A6?")).body == reread.body

    (retest, outcome) = each(
      ("S8-", "complete +[S5] -[S1,S2,S3,S4,S6,S7,S8,S9] ?[]"),
      ("S8+", "complete +[S5,S8] -[S1,S2,S3,S4,S6,S7,S9] ?[]"),
    )

    retested = post_retests(ann, run, retest)
    expect outline(retested) == outcome and wells_in(retested, "contradicted_wells") == ""
  })
}

test "a sample that's alone in a positive well is called positive, even past the limit" {
  with_server(() => {
    ann = sign_up("ann")
    run = small_run(ann, 7)
    expect post_results(ann, run, marked("??--??")).json_at("retest") == `["S4","S5","S7"]`
    expect post_retests(ann, run, "S5+").status() == 200
    expect outline(post_rereads(ann, run, marked("A6+")))
      == "awaiting_retests +[S5,S7] -[S1,S2,S3,S6] ?[S4]"
    expect ann.get("{run}/answers.csv").body.lines()[7] == "S7,positive,pools"
  })
}

test "a sample counts once if it's both already positive and positive by the wells" {
  with_server(() => {
    ann = sign_up("ann")
    id = ready_design(ann, 20, 2, 5)
    run = new_run(ann, id, 20)
    bench = pipette(ann, id, run)
    expect post_results(ann, run, read_plates(bench, [], otherwise: "inconclusive")).status() == 200
    expect post_retests(ann, run, "S3+").status() == 200
    expect post_rereads(ann, run, read_plates(bench, [3, 17])).json_at("positive") == `["S3","S17"]`
  })
}

test "a sample that the wells single out counts toward the limit, even if its retest was negative" {
  with_server(() => {
    ann = sign_up("ann")
    run = run_with(ann, "-??-+-")
    expect post_retests(ann, run, "S5-").status() == 200
    expect outline(post_rereads(ann, run, marked("A2+ A3+")))
      == "awaiting_retests +[] -[S1,S2,S3,S4,S5,S7,S8,S9] ?[S6]"
  })
}

test "a sample that was called keeps its answer, even if a reread disagrees" {
  with_server(() => {
    ann = sign_up("ann")
    (marks, rereads, outcome, contradicted) = each(
      // All of A2's samples were called negative.
      ("-?----", "A2+", "complete +[] -[S1,S2,S3,S4,S5,S6,S7,S8,S9] ?[]", "A2"),
      // S5 was called positive, and A5 clears it.
      ("-+--?-", "A5-", "complete +[S5] -[S1,S2,S3,S4,S6,S7,S8,S9] ?[]", "A2"),
      // S2 was called negative, so only the other two in A2 are to retest.
      ("-+--??", "A5- A6-", "awaiting_retests +[] -[S1,S2,S3,S4,S6,S7,S9] ?[S5,S8]", "A2"),
      // S5 was called positive, and S6 makes that one too many.
      ("-+?-+-", "A3+", "awaiting_retests +[S5] -[S1,S2,S3,S4,S7,S8,S9] ?[S6]", ""),
    )

    run = run_with(ann, marks)
    reread = post_rereads(ann, run, marked(rereads))
    expect outline(reread) == outcome and wells_in(reread, "contradicted_wells") == contradicted
    expect post_retests(ann, run, "S2+").status() == 409
  })
}

test "a well that's reread as positive is contradicted if a retest had cleared its last sample" {
  with_server(() => {
    ann = sign_up("ann")
    run = run_with(ann, doubtful)
    expect wells_in(post_retests(ann, run, "S5-"), "contradicted_wells") == ""
    reread = post_rereads(ann, run, marked("A5+ A6-"))
    expect outline(reread) == "complete +[] -[S1,S2,S3,S4,S5,S6,S7,S8,S9] ?[]"
    expect wells_in(reread, "contradicted_wells") == "A2 A5"
  })
}

test "a retest that was conclusive outlasts a reread, and one that wasn't doesn't" {
  with_server(() => {
    ann = sign_up("ann")
    (retests, status, s5, s8) = each(
      ("S5+ S8-", "complete", "positive,retest", "negative,retest"),
      ("S5-", "complete", "negative,retest", "negative,pools"),
      ("S8+", "awaiting_retests", "retest,", "positive,retest"),  // S5 would be one too many.
      ("S5? S8?", "complete", "positive,pools", "negative,pools"),
    )

    run = run_with(ann, doubtful)
    expect post_retests(ann, run, retests).status() == 200
    expect post_rereads(ann, run, marked("A5+ A6-")).text_at("status") == status
    lines = ann.get("{run}/answers.csv").body.lines()
    expect lines[5] == "S5,{s5}" and lines[8] == "S8,{s8}"
  })
}

test "a run whose wells are reread one by one, after some retests, ends up exact" {
  with_server(() => {
    ann = sign_up("ann")
    id = ready_design(ann, 20, 2, 5)
    count = each(3, 13, 20)
    for infected in [List<Int>(), [count], [1, count]] {
      run = new_run(ann, id, count)
      bench = pipette(ann, id, run)
      failed_plate = read_plates(bench, [], otherwise: "inconclusive")
      expect post_results(ann, run, failed_plate).int_at("retest.size") == count
      expect post_retests(ann, run, if infected.has(1) { "S1+ S2-" } else { "S1- S2?" }).status()
        == 200
      for well in read_plates(bench, infected) {
        expect post_rereads(ann, run, [well]).status() == 200
      }

      finished = ann.get(run)
      expect finished.json_at("inconclusive_wells") == "[]"
        and finished.text_at("status") == "complete"
      expect finished.json_at("positive") == json.encode(infected.map(tube => "S{tube}"))
      expect finished.int_at("negative.size") == count - infected.size
    }
  })
}

test "when rereads race, each well gets just one result, and none is lost" {
  with_server(() => {
    ann = sign_up("ann")
    run = run_with(ann, "-+-???")
    replies = simulate(only: [], () => {
      tasks.map(["A5+", "A5-", "A4-", "A6-"], rereads => post_rereads(ann, run, marked(rereads)))
    })

    statuses = replies.map(reply => reply.status())
    expect statuses == [200, 409, 200, 200] or statuses == [409, 200, 200, 200]
    expect wells_in(ann.get(run), "inconclusive_wells") == ""
    expect wells_in(ann.get(run), "contradicted_wells")
      == if statuses[0] == 200 { "" } else { "A2" }
  })
}

test "when a reread and a retest race to call a sample, the first one's answer stays" {
  with_server(() => {
    ann = sign_up("ann")
    run = run_with(ann, doubtful)
    replies = simulate(only: [], () => tasks.map_index(2, at => {
      if at == 0 { post_rereads(ann, run, marked("A6-")) } else { post_retests(ann, run, "S8+") }
    }))

    expect replies[0].status() == 200 and wells_in(ann.get(run), "inconclusive_wells") == "A5"
    outcome = (replies[1].status(), ann.get("{run}/answers.csv").body.lines()[8])
    expect outcome is (200, "S8,positive,retest") | (409, "S8,negative,pools")
  })
}

test "whatever fails, acknowledged rereads are kept, and a retry gets its answer" {
  with_server(() => {
    ann = sign_up("ann")
    run = run_with(ann, doubtful)
    posts = ["A5+", "A6-"]
    senders = ["a", "b"].map(key => ann.with_header("idempotency-key", key))
    replies =
      simulate(() => tasks.map_index(2, at => post_rereads(senders[at], run, marked(posts[at]))))
    for at, reply in replies {
      if reply.end is :status(200) {
        expect not wells_in(ann.get(run), "inconclusive_wells").contains(posts[at][..2])
      }

      expect post_rereads(senders[at], run, marked(posts[at])).status() == 200
    }

    expect outline(ann.get(run)) == "complete +[S5] -[S1,S2,S3,S4,S6,S7,S8,S9] ?[]"
  })
}
