import server/scenarios
import ./helpers { sign_up, with_server }

with scenarios

test "a lab has 20 sessions, so its 21st ends the least recently used" {
  with_server(() => {
    first = sign_up("ann")
    others = List.filled_by(20, _ => helpers.log_in("ann"))
    expect first.get("/designs").status() == 401
    for session in others { expect session.get("/designs").status() == 200 }
  })
}
