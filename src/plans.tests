import tasks
import server/scenarios { anonymous, kill, start, stored_rows }
import ./helpers { ask_for_design, ready_design, sign_up, small_design, with_server }

with scenarios

test "a request is saved once for each idempotency key, and survives a crash" {
  with_server(() => {
    ann = sign_up("ann").with_header("idempotency-key", "k")
    (first, repeat) = (ask_for_design(ann, 20, 2, 5), ask_for_design(ann, 20, 2, 5))
    expect first.status() == 202 and repeat.body == first.body

    kill()
    start([])
    saved = ann.get("/designs/{first.text_at("id")}")
    expect saved.text_at("name") == "ann's screen"
      and saved.int_at("tubes") == 20
      and saved.int_at("max_positives") == 2
      and saved.int_at("max_pool_size") == 5
    expect stored_rows("plans").size == 1
  })
}

test "a request is refused if a number is out of range, or nobody is signed in" {
  with_server(() => {
    ann = sign_up("ann")
    expect ask_for_design(ann, 0, 1, 5).text_at("field") == "tubes"
    expect ask_for_design(ann, 10_001, 1, 5).text_at("field") == "tubes"
    expect ask_for_design(ann, 20, -1, 5).text_at("field") == "max_positives"
    expect ask_for_design(ann, 20, 1, 0).text_at("field") == "max_pool_size"
    expect ann.post("/designs", `{"tubes":20}`).status() == 400
    expect ask_for_design(anonymous(), 20, 1, 5).status() == 401
    expect stored_rows("plans").is_empty()
  })
}

test "a lab lists its own designs, newest first, and can delete one" {
  with_server(() => {
    (ann, bo) = (sign_up("ann"), sign_up("bo"))
    (older, newer) = (small_design(ann), ready_design(ann, 20, 2, 5))
    listed = ann.get("/designs")
    expect listed.text_at("designs.0.id") == newer and listed.text_at("designs.1.id") == older
    expect bo.get("/designs").int_at("designs.size") == 0

    expect bo.delete("/designs/{older}").status() == 404
    expect ann.delete("/designs/{older}").status() == 204
    expect ann.get("/designs/{older}").status() == 404
    expect ann.get("/designs").int_at("designs.size") == 1
  })
}

test "when two requests race for a lab's last place, only one gets it" {
  with_server(() => {
    ann = sign_up("ann")
    for _ in 0..199 { expect ask_for_design(ann, 1, 1, 1).status() == 202 }
    expect tasks.map_index(2, _ => ask_for_design(ann, 1, 1, 1).status()).sorted() == [202, 409]
  })
}
