import server/scenarios { TestClient }
import ./helpers {
  marked, post_results, post_retests, sign_up, small_design, small_run, start_run, with_server,
}

with scenarios

// Returns the lines under the heading, with spaces between them.
fn exported(lab: TestClient, run: Str) -> Text {
  file = lab.get("{run}/answers.csv")
  expect file.header("content-type") == "text/csv; charset=utf-8"
  expect file.body.starts_with("sample,answer,basis\r\n")
  file.body.lines()[1..].join(" ")
}

test "samples are pending, and then answered by their pools" {
  with_server(() => {
    ann = sign_up("ann")
    run = small_run(ann)
    expect exported(ann, run).starts_with("S1,pending, S2,pending, ")
    _ = post_results(ann, run, marked("-+--+-"))
    expect exported(ann, run).contains(" S4,negative,pools S5,positive,pools S6,negative,pools ")
  })
}

test "a retest is the basis of its sample's answer, once it's conclusive" {
  with_server(() => {
    ann = sign_up("ann")
    run = small_run(ann)
    _ = post_results(ann, run, marked("++-++-"))
    _ = post_retests(ann, run, "S1+ S2- S4?")
    expect post_retests(ann, run, "S4- S3+").status() == 409
    answered = "S1,positive,retest S2,negative,retest S3,negative,pools"
    expect exported(ann, run).starts_with("{answered} S4,retest, S5,retest, ")

    _ = post_retests(ann, run, "S5+ S4-")
    expect exported(ann, run).starts_with("{answered} S4,negative,retest S5,positive,retest ")
  })
}

test "barcodes are exported just as they were given, in the order of their tubes" {
  with_server(() => {
    ann = sign_up("ann")
    id = small_design(ann)
    run = "/designs/{id}/runs/{start_run(ann, id, ["s1", "S1", "007"]).text_at("id")}"
    expect exported(ann, run) == "s1,pending, S1,pending, 007,pending,"

    _ = post_results(ann, run, marked("????"))
    _ = post_retests(ann, run, "007+ s1-")
    expect exported(ann, run) == "s1,negative,retest S1,retest, 007,positive,retest"

    expect ann.delete("/designs/{id}").status() == 204
    expect ann.get(run).status() == 404 and ann.get("{run}/answers.csv").status() == 404
  })
}

test "a run's sheet and its export are named by its id" {
  with_server(() => {
    ann = sign_up("ann")
    run = small_run(ann)
    run_id = ann.get(run).text_at("id")
    (path, name) = each(("plates/1/sheet.csv", "plate-1.csv"), ("answers.csv", "answers.csv"))
    expect ann.get("{run}/{path}").header("content-disposition").contains("\"run-{run_id}-{name}\"")
  })
}
