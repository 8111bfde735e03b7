import server/scenarios
import ./helpers {
  add_reader, ask_for_small_design, new_run, pipette, post_batch, read_plates, sign_up,
  small_design, start_run, with_server,
}

with scenarios

test "a reader's key posts results for its lab until it's revoked" {
  with_server(() => {
    ann = sign_up("ann")
    id = small_design(ann)
    results = read_plates(pipette(ann, id), [5])
    (key_id, reader) = add_reader(ann)
    expect post_batch(reader, id, results).json_at("positive") == "[5]"
    expect ann.get("/designs/{id}/results").int_at("results.size") == 1

    keys = ann.get("/keys")
    expect keys.text_at("keys.0.id") == key_id and not keys.contains("key_")
    expect ann.delete("/keys/{key_id}").status() == 204
    expect post_batch(reader, id, results).status() == 401
  })
}

test "a key can do nothing else, and nothing for another lab" {
  with_server(() => {
    (ann, bo) = (sign_up("ann"), sign_up("bo"))
    id = small_design(ann)
    (_, reader) = add_reader(ann)
    for path in ["/keys", "/designs", "/designs/{id}/results"] {
      expect reader.get(path).status() == 401
    }

    run = new_run(ann, id, 9)
    for path in ["/designs/{id}/runs", run, "{run}/plates/1/sheet.csv", "{run}/answers.csv"] {
      expect reader.get(path).status() == 401
    }

    expect start_run(reader, id, ["S1"]).status() == 401 and reader.delete(run).status() == 401
    expect ask_for_small_design(reader).status() == 401
    expect reader.delete("/designs/{id}").status() == 401

    (_, stranger) = add_reader(bo)
    expect post_batch(stranger, id, read_plates(pipette(ann, id), [])).status() == 404
  })
}

test "making a key needs the lab's password" {
  with_server(() => {
    ann = sign_up("ann")
    expect ann.post("/keys", `{"label":"reader"}`).status() == 400
    expect ann.post("/keys", `{"label":"reader","password":"not the password"}`).status() == 403
    expect ann.get("/keys").int_at("keys.size") == 0
  })
}

test "a lab may keep 100 keys" {
  with_server(() => {
    ann = sign_up("ann")
    for _ in 0..100 { _ = add_reader(ann) }
    expect ann.post("/keys", `{"label":"one more","password":"ann password"}`).status() == 409
  })
}
