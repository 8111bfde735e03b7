// The routes by which a batch's pool results are posted, decoded and read again.
import error
import json { Json }
import server/http { Created, Reply, Request, Response, SignedIn }
import server/private_rows { Private }
import server/verbs { Verbs }
import ./access { Viewer }
import ./decoding { Reading, Verdict }
import ./design { Design, Pool }
import ./plates { NamedWell, PlateSize, well_of }
import ./reader_keys
import ./receipts
import ./room
import ./rows { Batch, Label }
import ./state { BatchKey, database, State }

pub fn add_routes(edit router: http.Router<Text>) {
  router.with(reader_keys.post_options, group => group.write("POST /designs/:id/results", post))
  router.read("GET /designs/:id/results", list)
  router.read("GET /designs/:id/results/:batch_id", show)
  router.write("DELETE /designs/:id/results/:batch_id", delete)
}

pub data WellResult is Json { plate: Int = 1, well: Text, result: Reading }
pub data NewResults is Json { name: Label = "", wells: List<WellResult> }

// Tubes are numbered from 1, as they are on the sheets.
pub data Report is Json {
  id: Text,
  name: Text,
  posted_at: Moment,
  positive: List<Int>,
  negative: List<Int>,
  retest: List<Int>,
  contradicted_wells: List<NamedWell>,
}

// Whether `numbers` are just those of the tubes that got this verdict, in rising order.
spec fn lists_tubes(numbers: [Int], verdict: Verdict, verdicts: [Verdict]) -> Bool {
  (every number: Int {
    numbers.has(number) == (1 <= number <= verdicts.size and verdicts[number - 1] == verdict)
  }) and every at in 1..numbers.size { numbers[at - 1] < numbers[at] }
}

fn tubes_called(verdict: Verdict, verdicts: [Verdict]) -> List<Int> {
  claim lists_tubes(result, verdict, verdicts)

  var numbers = List<Int>()
  for tube, given in verdicts {
    if given == verdict { numbers.push(tube + 1) }
  }

  numbers
}

// Whether `wells` are just those of the contradicted pools, each once.
pub spec fn lists_contradicted(wells: [NamedWell], contradicted: [Bool], size: PlateSize) -> Bool {
  wells.size == contradicted.count_of(true) and every named: NamedWell {
    wells.has(named) == any pool, is_contradicted in contradicted {
      is_contradicted
        and named.plate == plates.plate_of(pool, size)
        and named.well == plates.name_of(pool, size)
    }
  }
}

pub fn contradicted_wells(contradicted: [Bool], size: PlateSize) -> List<NamedWell> {
  claim lists_contradicted(result, contradicted, size)

  var wells = List<NamedWell>()
  for pool, is_contradicted in contradicted {
    if is_contradicted { wells.push(well_of(pool, size)) }
  }

  wells
}

pub fn report(id: Str, batch: Batch, size: PlateSize) -> Report {
  claim result.id == id and result.name == batch.name and result.posted_at == batch.posted_at
  claim lists_tubes(result.positive, :positive, batch.decoded.verdicts)
  claim lists_tubes(result.negative, :negative, batch.decoded.verdicts)
  claim lists_tubes(result.retest, :retest, batch.decoded.verdicts)
  claim lists_contradicted(result.contradicted_wells, batch.decoded.contradicted, size)

  Report {
    id,
    name: batch.name,
    posted_at: batch.posted_at,
    positive: tubes_called(:positive, batch.decoded.verdicts),
    negative: tubes_called(:negative, batch.decoded.verdicts),
    retest: tubes_called(:retest, batch.decoded.verdicts),
    contradicted_wells: contradicted_wells(batch.decoded.contradicted, size),
  }
}

pub spec fn is_for(given: WellResult, pool: Int, size: PlateSize) -> Bool {
  plates.names_pool(given.plate, given.well, pool, size)
}

// Whether these are wells of pools that have tubes, with none given twice. Only a short rack leaves
// a pool empty.
pub spec fn are_distinct_used_wells(wells: [WellResult], pools: [Pool], size: PlateSize) -> Bool {
  (every given in wells {
    any pool in 0..pools.size { pools[pool].size > 0 and is_for(given, pool, size) }
  })
    and every pool in 0..pools.size {
      every j in 0..wells.size {
        every i in 0..j {
          not (is_for(wells[i], pool, size) and is_for(wells[j], pool, size))
        }
      }
    }
}

// Whether these are the wells of the pools that have tubes, each once, and no others.
pub spec fn lists_each_well_once(wells: [WellResult], pools: [Pool], size: PlateSize) -> Bool {
  are_distinct_used_wells(wells, pools, size) and every pool in 0..pools.size {
    pools[pool].is_empty() or any given in wells { is_for(given, pool, size) }
  }
}

// Whether each result that was posted for a pool's well is that pool's reading, and any pool that's
// empty is inconclusive.
pub spec fn are_readings_of(
  readings: [Reading],
  wells: [WellResult],
  pools: [Pool],
  size: PlateSize,
) -> Bool {
  readings.size == pools.size and every pool, reading in readings {
    (pools[pool].size > 0 or reading is :inconclusive) and every given in wells {
      if is_for(given, pool, size) { reading == given.result }
    }
  }
}

// Whether `batch` is what these wells come to, by this design.
pub spec fn is_batch_of(
  batch: Batch,
  wells: [WellResult],
  layout: Design,
  size: PlateSize,
) -> Bool {
  lists_each_well_once(wells, layout.pools, size)
    and are_readings_of(batch.readings, wells, layout.pools, size)
    and decoding.is_decoding(batch.decoded, layout, batch.readings)
}

// Returns each pool's reading. There has to be exactly one for each, and none for an empty well,
// since anything else suggests that the plate was pipetted from another design.
pub fn readings_by_pool(wells: [WellResult], pools: [Pool], size: PlateSize) -> List<Reading> {
  claim succeeds == lists_each_well_once(wells, pools, size)
  claim if succeeds {
    result.size == pools.size and are_readings_of(result, wells, pools, size)
  }

  positions = positions_by_pool(wells, pools, size)
  List.filled_by(pools.size, pool => {
    if pools[pool].is_empty() { return Reading.inconclusive }
    at = positions[pool] else fail missing_well(well_of(pool, size))
    wells[at].result
  })
}

// Returns where each pool's well is in a request's `wells`, if it's there. Fails if one of those is
// unused, or is there twice.
pub fn positions_by_pool(wells: [WellResult], pools: [Pool], size: PlateSize) -> List<Size?> {
  claim succeeds == are_distinct_used_wells(wells, pools, size)
  claim if succeeds { are_positions_of(result, wells, pools, size) }

  pool_in = plates.WellIndex(pools.size, size)
  var positions: List<Size?> = List.filled(pools.size, none)
  for at, given in wells {
    invariant are_positions_of(positions, wells[..at], pools, size)

    pool = pool_in.find(given.plate, given.well) else fail unused_well(at)
    if pools[pool].is_empty() { fail unused_well(at) }
    if positions[pool] is some(first) {
      prove first < at and is_for(wells[first], pool, size) and is_for(wells[at], pool, size)
      fail about_well(at, error.bad_request("is given twice", code: "repeated_well"))
    }

    positions[pool] = at
  }

  positions
}

pub spec fn are_positions_of(
  positions: [Size?],
  wells: [WellResult],
  pools: [Pool],
  size: PlateSize,
) -> Bool {
  positions.size == pools.size and every pool, position in positions {
    (if position is some(at) { at < wells.size and pools[pool].size > 0 })
      and every at, given in wells { is_for(given, pool, size) == (position == some(at)) }
  }
}

pub fn about_well(at: Int, take refusal: error.Error) -> error.Error {
  error.with_field(refusal, "wells[{at}]")
}

fn unused_well(at: Int) -> error.Error {
  about_well(at, error.bad_request("has no pool", code: "unused_well"))
}

// The name is one that we made, so it's safe to log.
fn missing_well(named: NamedWell) -> error.Error {
  message = error.any_text("Well {named.well} of plate {named.plate} has no result.")
  error.bad_request(message, code: "missing_well")
}

fn post(caller: SignedIn<Text>, request: Request, id: Str, new: NewResults) -> Response {
  kept = room.write(request, caller, (state, tx) => {
    batch_id = tx.new_id()
    add_batch(edit state, access.writer_for(tx), id, batch_id, tx.now, new)
    receipts.of(batch_id)
  })

  viewer = access.viewer_for(caller)
  Created(saved_report(database.state(), viewer, id, receipts.id_in(kept))).respond()
}

pub fn add_batch(
  edit state: State,
  viewer: Viewer,
  id: Str,
  batch_id: Str,
  now: Moment,
  new: NewResults,
) {
  // Results are accepted just when they have each well of one of the lab's finished designs.
  claim succeeds
    == (access.own_plan(old state, viewer, id) is some(plan)
      and plan.status is :ready(layout)
      and lists_each_well_once(new.wells, layout.pools, plan.plate_size))

  // What's saved is what was posted.
  claim if succeeds {
    access.own_plan(state, viewer, id) is some(plan)
      and access.own_batch(state, viewer, id, batch_id) is some(batch)
      and plan.status is :ready(layout)
      and is_batch_of(batch, new.wells, layout, plan.plate_size)
  }

  plan = access.plan(state, viewer, id)
  layout = plan.ready_design()
  readings = readings_by_pool(new.wells, layout.pools, plan.plate_size)
  decoded = decoding.decode(layout, readings)

  batch = Batch { name: new.name, posted_at: now, readings, decoded }
  state.batches.insert(viewer.batch_key(id, batch_id), Private(viewer.lab(), batch))
}

pub type PageSize = Int where 1 <= it <= 200
pub data Wanted is http.Query { from: Text = "", limit: PageSize = 50 }

data Summary is Json {
  id: Text,
  name: Text,
  posted_at: Moment,
  positive_count: Int,
  retest_count: Int,
}

data Summaries { results: List<Summary>, next: Text? }
Summaries is Json { writes_null = true }

fn list(caller: SignedIn<Text>, request: Request, id: Str, wanted: Wanted) -> Summaries {
  database.read(request, state => {
    viewer = access.viewer_for(caller)
    _ = access.plan(state, viewer, id)  // This fails unless the lab has such a plan.
    newest_first = state.batches.all().under(viewer.plan_key(id)).reversed()
    page = newest_first.page(wanted.from, wanted.limit, ((_, _, batch_id), _) => {
      Batch { name, posted_at, decoded, .. } = access.batch(state, viewer, id, batch_id)
      Summary {
        id: batch_id,
        name,
        posted_at,
        positive_count: decoded.verdicts.count(verdict => verdict is :positive),
        retest_count: decoded.verdicts.count(verdict => verdict is :retest),
      }
    })

    Summaries { results: page.items, next: page.next }
  })
}

fn show(caller: SignedIn<Text>, request: Request, id: Str, batch_id: Str) -> Report {
  database.read(request, state => saved_report(state, access.viewer_for(caller), id, batch_id))
}

pub fn saved_report(state: State, viewer: Viewer, id: Str, batch_id: Str) -> Report {
  // Each of a lab's batches has a report, which is made from what was saved.
  claim if access.own_plan(state, viewer, id) is some(plan)
      and access.own_batch(state, viewer, id, batch_id) is some(batch) {
    succeeds and result == report(batch_id, batch, plan.plate_size)
  } else {
    fails
  }

  plan = access.plan(state, viewer, id)
  report(batch_id, access.batch(state, viewer, id, batch_id), plan.plate_size)
}

fn delete(caller: SignedIn<Text>, request: Request, id: Str, batch_id: Str) -> Response {
  database.write(request, caller, (state, tx) => {
    delete_batch(edit state, access.writer_for(tx), id, batch_id)
    http.empty(204)
  })
}

pub fn delete_batch(edit state: State, viewer: Viewer, id: Str, batch_id: Str) {
  // Every other batch is left as it was.
  claim every key: BatchKey {
    key == viewer.batch_key(id, batch_id)
      or identical(state.batches.row(key), (old state).batches.row(key))
  }

  _ = access.batch(state, viewer, id, batch_id)  // This fails unless the lab has such a batch.
  state.batches.remove(viewer.batch_key(id, batch_id))
}
