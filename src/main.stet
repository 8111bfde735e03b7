// A service that plans how a screening lab pools its tubes, and decodes the pools' results.
//
// What must never happen, and what stops it:
// - A design breaks the spec's rules. `design.accept` checks each one, and `State.rules`, in
//   state_rules.stet, proves that a saved one meets the needs of its own plan.
// - A tube gets the wrong answer from right readings. The lemmas in decoding.stet rule that out,
//   and screening.stet carries them from the posted wells to the report. run_screening.stet does
//   the same for a rack of any length, whatever rereads and retests it has had.
// - A sample's answer changes, or it's called negative with no negative test. `State.rules` proves
//   that answers are final and that a pool cleared it, or else `retests.add_retests` claims that
//   its own retest did.
// - A positive is lost unseen. `runs.report` claims to list each positive well whose samples are
//   all negative.
// - A reread replaces a well that was positive or negative. `State.rules` proves that none does.
// - A reread is taken for another plate's well, or calls too many samples positive.
//   `rereads.add_rereads` claims that it can mean only one well, and keeps within the limit.
// - Results are decoded by another layout than the sheet's. `State.rules` proves that a finished
//   design never changes, and that a batch is decoded by its own plan's. The claims about sheets,
//   results and reports all place pools by `plates.plate_of` and `plates.name_of`.
// - A search is forgotten, or held up by another lab's backlog. queue.stet feeds the work queue
//   from the saved plans, one for each lab at a time. It marks one that's stopped as failed, hands
//   over again one that's dropped, and cancels one whose plan is deleted.
// - A lab reads another's rows. access.stet's claims refuse that, whichever route tries, and
//   privacy.stet proves that no reply about one design, batch or run depends on them.
// - A lab changes another's rows. `State.rules` proves that no route does.
// - A lab's rows are kept after it leaves. `State.remove_part_of_lab` won't compile until it lists
//   every table.
// - A lab can't make room when memory is full. `State.rules` keeps each deletion small.
// - The server accepts more than it can restart with, or log labs in beside. room.stet refuses data
//   early enough, and the claim below keeps a route from going round it.

import cores
import settings
import system
import server/auth
import server/config
import server/http
import server/members
import server/private_rows
import server/saved_state
import ./access
import ./accounts
import ./batches
import ./design { Needs }
import ./export
import ./pipetting
import ./plans
import ./privacy
import ./queue
import ./reader_keys
import ./rereads
import ./retests
import ./room
import ./run_results
import ./run_screening
import ./runs
import ./screening
import ./search { Found }
import ./state { database }

// A saved row can only be read for its lab, once that has signed in or in a change that's made for
// it. That takes this claim and those in access.stet. It doesn't hide keys, counts or indexes,
// or from queue.stet the three numbers of a search that's waiting.
claim never uses private_rows.read_as except [
  access.viewer_for,
  access.writer_for,
  access.waiting_needs,
  state.State.rules,
]

// Only a removal may skip the check that there's room. Making a key has a check of its own.
claim never uses saved_state.Database.write except [
  room.write,
  plans.delete,
  batches.delete,
  runs.delete,
  reader_keys.create,
  reader_keys.revoke,
]

fn add_routes(edit router: http.Router<Text>, searcher: queue.Searcher) {
  accounts.add_routes(edit router)
  plans.add_routes(edit router)
  pipetting.add_routes(edit router)
  batches.add_routes(edit router)
  runs.add_routes(edit router)
  run_results.add_routes(edit router)
  rereads.add_routes(edit router)
  retests.add_routes(edit router)
  export.add_routes(edit router)
  reader_keys.add_routes(edit router)
  queue.add_background_work(edit router, searcher)
  router.health("/healthz", () => true)
}

fn sign_in(request: http.SignInRequest) -> auth.SignIn<Text> {
  members.identify_caller(request, database.members())
}

fn main() { serve(search.find_design) }

// HOSTS lists the names that the server answers to, and DATA is the folder for its data.
// SEARCH_EFFORT is how many millions of steps a search may take.
pub fn serve(take find_design: fn(Needs, Int) -> Found) {
  system.private_file_modes()  // so that this machine's other users can't read what it saves
  host = settings.host("HOST") else "127.0.0.1"
  port = settings.port("PORT") else 8080
  search_millions = settings.int("SEARCH_EFFORT", 0, 1_000_000) else 5_000
  searcher = queue.Searcher { find_design, effort: search_millions * 1_000_000 }

  http_config = http.Config {
    max_body: 65_536,
    max_kept_response: 2_000,  // These are kept for a day, and no quota counts them.
    logged_params: ["id"],     // The log shows each write's :id, so it mustn't be a secret.
  }

  // Check the settings first, since opening the data may upgrade it, and that can't be undone.
  http_config.validate(host)
  with saved_state.Store = database.open(room.store_options()), queue.Searches = queue.new() {
    // Up to four cores serve requests. They share what's provided above, and each has its own
    // copy of anything that's created inside this call.
    cores.each(config.core_count(port), _ => {
      http.serve(
        host,
        port,
        http_config,
        sign_in,
        http.coded_errors,
        router => add_routes(edit router, searcher),
        store: database.upkeep(),
      )
    })
  }
}
