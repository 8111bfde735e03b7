// Estimates how much memory the rows take, and decides when the server is full.
//
// The store refuses data at 75% of the memory limit. That's too late, since rows can take a third
// more once a restart has loaded them, and from 77% nobody can log in. So there are two lower
// limits here, and every write that isn't a removal has to be within both.
import error
import runtime
import server/http { Request, Response, SignedIn }
import server/members
import server/saved_state
import ./decoding { Decoded }
import ./rows { Batch, Plan, Run }
import ./state { database, State }

// The share of memory for designs, batches and runs, at the size that they'd be after a restart.
// They're counted in the change itself, so writes that race can't all take the last of it.
const rows_percent = 45

// The share for all that's in memory now, which includes accounts, keys and the replies that are
// kept for repeats. With what a restart adds to the rows, it stays under 70%.
const in_use_percent = 55

// Logins are never refused, so the number of labs is what keeps their 20 sessions each under 5%.
const bytes_per_lab = 128 << 10

// A server with less is given the shares of this much, and so isn't sure to restart once it's full.
const smallest_limit = 256 << 20

// A row is counted at the most that it can take. These sizes were measured, so a new toolchain
// could change them, and test/restart_when_full_of_any_rows.py tries them.
const row_overhead = 2_000  // a row's key, its name and its index entries
const header_bytes = 24     // what a list or a text takes, apart from its items
const block_bytes = 16      // Those items' memory is rounded up to a multiple of this.
const tube_bytes = 2        // a tube's number in a pool
const answer_bytes = 2      // a sample's answer and its basis

// A list that a restart has loaded may have room for this many times its items.
const list_slack = 2

pub fn plan_bytes(plan: Plan) -> Size {
  :ready(layout) = plan.status else return row_overhead
  row_overhead + layout.pools.sum(pool => {
    list_slack * (header_bytes + tube_bytes * pool.size) + block_bytes
  })
}

pub fn batch_bytes(batch: Batch) -> Size { row_overhead + decoding_bytes(batch.decoded) }

pub fn run_bytes(run: Run) -> Size {
  samples = run.barcodes.value.sum(barcode => {
    list_slack * (header_bytes + answer_bytes) + barcode.size.round_up(block_bytes)
  })

  wells = if run.pooled is some(pooled) { decoding_bytes(pooled.decoded) } else { 0 }
  row_overhead + samples + wells
}

// A tube's verdict takes a byte. A pool takes one for its reading, and one to say whether it's
// contradicted.
fn decoding_bytes(decoded: Decoded) -> Size {
  list_slack * (decoded.verdicts.size + 2 * decoded.contradicted.size)
}

// How memory stands as a write begins, which a change can't find out for itself.
pub type Room { max_row_bytes: Int, is_memory_short: Bool }

fn memory_limit() -> Int? { max(try runtime.read(:memory_limit), smallest_limit) }

pub fn store_options() -> saved_state.Options {
  limit = memory_limit() else return saved_state.Options {}
  saved_state.Options { members: members.Options { max_members: limit / bytes_per_lab } }
}

pub fn measure() -> Room {
  limit = memory_limit() else return Room { max_row_bytes: Int.max_value(), is_memory_short: false }
  Room {
    max_row_bytes: limit / 100 * rows_percent,
    is_memory_short: runtime.read(:memory_long_lived) is some(in_use)
      and in_use >= limit / 100 * in_use_percent,
  }
}

// Fails unless there's room for what the library keeps, such as an account, a key or a reply.
pub fn Room.check_memory(self) {
  if @is_memory_short { fail full() }
}

// Fails unless there's room to add to rows that take `row_bytes` so far. Until the server is full
// any row fits, so a large design can't be stuck while small ones are accepted.
pub fn Room.check_growth(self, row_bytes: Int) {
  if @is_memory_short or row_bytes >= @max_row_bytes { fail full() }
}

fn full() -> error.Error {
  error.new(507, "STET_MEMORY has no room for more", code: "memory")
}

// Does what `database.write` does, unless the server is full. A repeat still gets its reply then.
pub inline fn write(
  request: Request,
  caller: SignedIn<Text>,
  change: saved_state.Edit<State, Response>,
) -> Response {
  room = measure()
  database.write(request, caller, (state, tx) => {
    before = state.row_bytes()
    response = change(edit state, edit tx)
    if state.row_bytes() > before { room.check_growth(before) } else { room.check_memory() }
    response
  })
}
