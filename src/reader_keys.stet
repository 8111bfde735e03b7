// The keys by which plate readers' scripts sign in. A key acts for its lab, but only on routes that
// list its kind, and only those for posting results, rereads and retests do.
import json { Json }
import server/account
import server/api_keys
import server/http { Reply, Request, Response, SignedIn }
import server/members
import server/verbs { Verbs }
import ./room
import ./rows { Label }
import ./state { database }

// What each of those routes is added with. "_" is a session, and "key" is a plate reader's key. The
// largest post has 10,000 wells or retests.
pub const post_options = http.Options { max_body: 2_000_000, caller_kinds: ["_", "key"] }

pub fn add_routes(edit router: http.Router<Text>) {
  router.with(members.slow, group => group.write("POST /keys", create))
  router.read("GET /keys", list)
  router.write("DELETE /keys/:id", revoke)
}

data NewKey is Json { label: Label, password: account.Password }
data Keys is Json { keys: List<api_keys.Key> }

// A key outlasts the session that makes it, so this always needs the password. The key is added to
// the response as "key", and that's the only time it's shown.
fn create(caller: SignedIn<Text>, request: Request, new: NewKey) -> Response {
  room.measure().check_memory()
  api_keys.create(
    request,
    caller,
    new.password,
    new.label,
    database,
    password_grace: 0s,
    (_, _, key) => { http.json_of(201, key) },
  )
}

fn list(caller: SignedIn<Text>) -> Keys {
  Keys { keys: api_keys.list(database.members(), :member(caller.id)) }
}

fn revoke(caller: SignedIn<Text>, request: Request, id: Str) -> Response {
  database.write(request, caller, (_, tx) => {
    api_keys.revoke(edit tx, :member(tx.caller_id), id)
    http.empty(204)
  })
}
