import tasks
import server/scenarios { becomes_true, kill, set_disk_fault, start, wait }
import ./helpers {
  ask_for_design, ask_for_small_design, is_ready, ready_design, sign_up, with_server,
}

with scenarios

// A search takes no simulated time, so a slow disk stands in for a slow search.
fn slow_down_searches() { set_disk_fault(:slow(1s)) }

// Returns the ids of the plans, oldest first.
fn build_backlog(lab: scenarios.TestClient, count: Int) -> List<Text> {
  tasks.map_index(count, _ => ask_for_small_design(lab).text_at("id")).sorted()
}

// Returns how many of the lab's designs are ready, which have to be its oldest.
fn ready_count(lab: scenarios.TestClient) -> Int {
  listed = lab.get("/designs")
  newest_first = List.filled_by(listed.int_at("designs.size"), at => {
    listed.text_at("designs.{at}.status") == "ready"
  })

  expect newest_first.is_sorted()
  newest_first.count(is_done => is_done)
}

test "a design is searched for in the background, and is kept" {
  with_server(() => {
    ann = sign_up("ann")
    expect ask_for_design(ann, 20, 2, 5).text_at("status") == "waiting"
    id = ready_design(ann, 20, 2, 5)

    kill()
    start([])
    expect ann.get("/designs/{id}").int_at("pool_count") == 12
  })
}

test "two labs' searches run at once, and each lab then goes to the back of the line" {
  with_server(() => {
    labs = ["ann", "bo", "cy", "dee", "ed"][..each(1..=5)].map(name => sign_up(name))
    slow_down_searches()
    _ = tasks.map(labs, lab => build_backlog(lab, 6))

    // A round is one write to the disk. Labs that finish in the same one may line up either way.
    wait(500ms)
    var done = labs.map(lab => ready_count(lab)), last_round = copy done, round = 1
    expect done.all(count => count <= 1)
    while done.any(count => count < 6) {
      wait(1s)
      round += 1
      counts = labs.map(lab => ready_count(lab))
      in_line = List.filled_by(labs.size, at => at).filter(at => done[at] < 6)
      served = in_line.filter(at => counts[at] == done[at] + 1)
      passed_over = in_line.filter(at => counts[at] == done[at])
      expect served.size == min(in_line.size, 2) and served.size + passed_over.size == in_line.size
      for at in served {
        expect passed_over.all(other => last_round[at] <= last_round[other])
      }

      for at in served { last_round[at] = round }
      done = counts
    }
  })
}

test "three labs' backlogs don't hold up a fourth" {
  with_server(() => {
    (busy, dee) = (["ann", "bo", "cy"].map(name => sign_up(name)), sign_up("dee"))
    slow_down_searches()
    backlogs = tasks.map(busy, lab => build_backlog(lab, 20))

    // Wherever they are in the round, each finishes at most one more search ahead of Dee's.
    wait(each(0s, 1s, 2s, 3s))
    dees_id = ask_for_small_design(dee).text_at("id")
    when_asked = busy.map(lab => ready_count(lab))
    expect becomes_true(1m, () => {
      counts = busy.map(lab => ready_count(lab))
      if is_ready(dee, dees_id) { return true }

      for at, count in counts { expect count <= when_asked[at] + 1 }
      false
    })

    for at, lab in busy { expect not is_ready(lab, backlogs[at][8]) }
    for at, lab in busy {
      expect becomes_true(5m, () => is_ready(lab, backlogs[at][19]))
    }

    for at, lab in busy { expect backlogs[at].all(id => is_ready(lab, id)) }
  })
}

test "a backlog is finished after a restart" {
  with_server(() => {
    ann = sign_up("ann")
    slow_down_searches()
    ids = build_backlog(ann, 10)
    expect not is_ready(ann, ids[9])
    if each(true, false) { kill() }
    start([])
    expect becomes_true(1m, () => ids.all(id => is_ready(ann, id)))
  })
}

test "a backlog is finished once a full disk has room" {
  with_server(() => {
    ann = sign_up("ann")
    slow_down_searches()
    ids = build_backlog(ann, 10)
    set_disk_fault(:full)
    wait(2m)
    expect not is_ready(ann, ids[9])
    set_disk_fault(:ok)
    expect becomes_true(1m, () => ids.all(id => is_ready(ann, id)))
  })
}

// This runs many times, with a crash, a power loss, a full disk or a failed sync at each write.
test "whatever fails, a request that was acknowledged gets its design" {
  with_server(() => {
    labs = [sign_up("ann"), sign_up("bo")]
    replies = simulate(() => {
      sent = tasks.map_index(3, i => ask_for_small_design(labs[i % 2]))
      wait(1s)
      sent
    })

    for i, reply in replies {
      if reply.end is :status(202) {
        expect becomes_true(1m, () => is_ready(labs[i % 2], reply.text_at("id")))
      }
    }
  })
}

// With `only: []` there are no faults, and just the order of the server's tasks changes.
test "a design that's deleted during its search stays deleted, and the next one gets its turn" {
  with_server(() => {
    ann = sign_up("ann")
    slow_down_searches()
    ids = simulate(only: [], () => {
      backlog = build_backlog(ann, 3)
      deletions = tasks.map(backlog[..2], id => ann.delete("/designs/{id}").status())
      expect deletions == [204, 204]
      backlog
    })

    expect becomes_true(1m, () => is_ready(ann, ids[2]))
    expect ann.get("/designs").int_at("designs.size") == 1
  })
}
