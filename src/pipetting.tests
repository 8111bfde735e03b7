import server/scenarios
import ./helpers {
  ask_for_design, ask_for_small_design, new_run, pipette, ready_design, sign_up, small_design,
  with_server,
}
import ./plain { meets_spec }

with scenarios

test "a sheet is a CSV file with a line for each transfer, tube by tube" {
  with_server(() => {
    ann = sign_up("ann")
    id = small_design(ann)
    sheet = ann.get("/designs/{id}/plates/1/sheet.csv")
    expect sheet.header("content-type") == "text/csv; charset=utf-8"
    expect sheet.header("content-disposition").contains("design-{id}-plate-1.csv")
    expect sheet.body.lines().size == 19
    expect sheet.body.starts_with("tube,plate,well\r\n1,1,A1\r\n1,1,A4\r\n2,1,A2\r\n2,1,A4\r\n")
  })
}

test "following the sheets of several plates gives pools that meet the spec" {
  with_server(() => {
    ann = sign_up("ann")
    id = ready_design(ann, 200, 2, 5)
    expect ann.get("/designs/{id}").int_at("plate_count") == 2
    pools = pipette(ann, id).values().map(tubes => tubes.map(tube => u16(tube - 1)))
    expect pools.size == ann.get("/designs/{id}").int_at("pool_count")
    expect meets_spec(pools, 200, 2, 5)
    for plate in [-1, 0, 3] {
      expect ann.get("/designs/{id}/plates/{plate}/sheet.csv").status() == 404
    }
  })
}

test "a lab may use plates of 384 wells, but no other size" {
  with_server(() => {
    ann = sign_up("ann")
    id = ready_design(ann, 385, 1, 1, plate_size: 384)
    expect ann.get("/designs/{id}/plates/1/sheet.csv").body.ends_with("384,1,P24\r\n")
    expect ann.get("/designs/{id}/plates/2/sheet.csv").body == "tube,plate,well\r\n385,2,A1\r\n"
    expect ask_for_design(ann, 9, 1, 3, plate_size: 100).text_at("field") == "plate_size"
  })
}

test "there's no sheet until the design is ready" {
  with_server(() => {
    ann = sign_up("ann")
    scenarios.set_disk_fault(:slow(1s))
    id = ask_for_small_design(ann).text_at("id")
    sheet = ann.get("/designs/{id}/plates/1/sheet.csv")
    expect sheet.status() == 409 and sheet.text_at("error") == "not_ready"
  })
}

test "a run's sheet is the design's, with barcodes, and only for the run's tubes" {
  with_server(() => {
    ann = sign_up("ann")
    id = small_design(ann)
    full = ann.get("{new_run(ann, id, 9)}/plates/1/sheet.csv")
    expect full.header("content-type") == "text/csv; charset=utf-8"
    expect full.body.starts_with("sample,tube,plate,well\r\nS1,1,1,A1\r\nS1,1,1,A4\r\n")
    design_lines = ann.get("/designs/{id}/plates/1/sheet.csv").body
      .lines()[1..]
      .map(line => "S{line[..1]},{line}")
    expect design_lines.size == 18 and full.body.lines()[1..].join(" ") == design_lines.join(" ")

    short = ann.get("{new_run(ann, id, 5)}/plates/1/sheet.csv").body
    expect short.lines()[1..].join(" ") == design_lines[..10].join(" ") and not short.contains("A6")
  })
}

test "a plate that a run doesn't use has only the heading" {
  with_server(() => {
    ann = sign_up("ann")
    run = new_run(ann, ready_design(ann, 200, 200, 1), 90)
    expect ann.get("{run}/plates/1/sheet.csv").body.ends_with("S90,90,1,H6\r\n")
    expect ann.get("{run}/plates/{each(2, 3)}/sheet.csv").body == "sample,tube,plate,well\r\n"
    expect ann.get("{run}/plates/{each(0, 4)}/sheet.csv").status() == 404
  })
}
