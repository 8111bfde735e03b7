// The routes by which a batch is posted, decoded and read again. A batch is a set of results that's
// posted straight to a design, with no run, and the routes' paths just call it "results".
import json { Json }
import server/http { Created, Reply, Request, Response, SignedIn }
import server/private_rows { Private }
import server/verbs { Verbs }
import ./access { Viewer }
import ./decoding { Verdict }
import ./design { Design }
import ./paging { PageQuery }
import ./plates { NamedWell, PlateSize }
import ./reader_keys
import ./receipts
import ./room
import ./rows { Batch, Label }
import ./state { BatchKey, database, State }
import ./well_lists { WellResult }

pub fn add_routes(edit router: http.Router<Text>) {
  router.with(reader_keys.post_options, group => group.write("POST /designs/:id/results", post))
  router.read("GET /designs/:id/results", list)
  router.read("GET /designs/:id/results/:batch_id", show)
  router.write("DELETE /designs/:id/results/:batch_id", delete)
}

pub data NewBatch is Json { name: Label = "", wells: List<WellResult> }

// Tubes are numbered from 1, as they are on the sheets.
pub data Report is Json {
  id: Text,
  name: Text,
  posted_at: Moment,
  positive: List<Int>,
  negative: List<Int>,
  retest: List<Int>,
  contradicted_wells: List<NamedWell>,
}

// Whether `numbers` are just those of the tubes that got this verdict, in rising order.
spec fn lists_tubes(numbers: [Int], verdict: Verdict, verdicts: [Verdict]) -> Bool {
  (every number: Int {
    numbers.has(number) == (1 <= number <= verdicts.size and verdicts[number - 1] == verdict)
  }) and every at in 1..numbers.size { numbers[at - 1] < numbers[at] }
}

fn tubes_called(verdict: Verdict, verdicts: [Verdict]) -> List<Int> {
  claim lists_tubes(result, verdict, verdicts)

  var numbers = List<Int>()
  for tube, given in verdicts {
    if given == verdict { numbers.push(tube + 1) }
  }

  numbers
}

pub fn report(id: Str, batch: Batch, size: PlateSize) -> Report {
  claim result.id == id and result.name == batch.name and result.posted_at == batch.posted_at
  claim lists_tubes(result.positive, :positive, batch.decoded.verdicts)
  claim lists_tubes(result.negative, :negative, batch.decoded.verdicts)
  claim lists_tubes(result.retest, :retest, batch.decoded.verdicts)
  claim well_lists.lists_contradicted(result.contradicted_wells, batch.decoded.contradicted, size)

  Report {
    id,
    name: batch.name,
    posted_at: batch.posted_at,
    positive: tubes_called(:positive, batch.decoded.verdicts),
    negative: tubes_called(:negative, batch.decoded.verdicts),
    retest: tubes_called(:retest, batch.decoded.verdicts),
    contradicted_wells: well_lists.contradicted_wells(batch.decoded.contradicted, size),
  }
}

// Whether `batch` is what these wells come to, by this design.
pub spec fn is_batch_of(
  batch: Batch,
  wells: [WellResult],
  layout: Design,
  size: PlateSize,
) -> Bool {
  well_lists.lists_each_well_once(wells, layout.pools, size)
    and well_lists.are_readings_of(batch.readings, wells, layout.pools, size)
    and decoding.is_decoding(batch.decoded, layout, batch.readings)
}

fn post(caller: SignedIn<Text>, request: Request, id: Str, new: NewBatch) -> Response {
  kept = room.write(request, caller, (state, tx) => {
    batch_id = tx.new_id()
    add_batch(edit state, access.writer_for(tx), id, batch_id, tx.now, new)
    receipts.of(batch_id)
  })

  viewer = access.viewer_for(caller)
  Created(saved_report(database.state(), viewer, id, receipts.id_in(kept))).respond()
}

pub fn add_batch(
  edit state: State,
  viewer: Viewer,
  id: Str,
  batch_id: Str,
  now: Moment,
  new: NewBatch,
) {
  // Results are accepted just when they have each well of one of the lab's finished designs.
  claim succeeds
    == (access.own_plan(old state, viewer, id) is some(plan)
      and plan.status is :ready(layout)
      and well_lists.lists_each_well_once(new.wells, layout.pools, plan.plate_size))

  // What's saved is what was posted.
  claim if succeeds {
    access.own_plan(state, viewer, id) is some(plan)
      and access.own_batch(state, viewer, id, batch_id) is some(batch)
      and plan.status is :ready(layout)
      and is_batch_of(batch, new.wells, layout, plan.plate_size)
  }

  plan = access.plan(state, viewer, id)
  layout = plan.ready_design()
  readings = well_lists.readings_by_pool(new.wells, layout.pools, plan.plate_size)
  decoded = decoding.decode(layout, readings)

  batch = Batch { name: new.name, posted_at: now, readings, decoded }
  state.batches.insert(viewer.batch_key(id, batch_id), Private(viewer.lab(), batch))
}

data Summary is Json {
  id: Text,
  name: Text,
  posted_at: Moment,
  positive_count: Int,
  retest_count: Int,
}

data Summaries { results: List<Summary>, next: Text? }
Summaries is Json { writes_null = true }

fn list(caller: SignedIn<Text>, request: Request, id: Str, query: PageQuery) -> Summaries {
  database.read(request, state => {
    viewer = access.viewer_for(caller)
    _ = access.plan(state, viewer, id)  // This fails unless the lab has such a plan.
    newest_first = state.batches.all().under(viewer.plan_key(id)).reversed()
    page = newest_first.page(query.from, query.limit, ((_, _, batch_id), _) => {
      Batch { name, posted_at, decoded, .. } = access.batch(state, viewer, id, batch_id)
      Summary {
        id: batch_id,
        name,
        posted_at,
        positive_count: decoded.verdicts.count(verdict => verdict is :positive),
        retest_count: decoded.verdicts.count(verdict => verdict is :retest),
      }
    })

    Summaries { results: page.items, next: page.next }
  })
}

fn show(caller: SignedIn<Text>, request: Request, id: Str, batch_id: Str) -> Report {
  database.read(request, state => saved_report(state, access.viewer_for(caller), id, batch_id))
}

pub fn saved_report(state: State, viewer: Viewer, id: Str, batch_id: Str) -> Report {
  // Each of a lab's batches has a report, which is made from what was saved.
  claim if access.own_plan(state, viewer, id) is some(plan)
      and access.own_batch(state, viewer, id, batch_id) is some(batch) {
    succeeds and result == report(batch_id, batch, plan.plate_size)
  } else {
    fails
  }

  plan = access.plan(state, viewer, id)
  report(batch_id, access.batch(state, viewer, id, batch_id), plan.plate_size)
}

fn delete(caller: SignedIn<Text>, request: Request, id: Str, batch_id: Str) -> Response {
  database.write(request, caller, (state, tx) => {
    delete_batch(edit state, access.writer_for(tx), id, batch_id)
    http.empty(204)
  })
}

pub fn delete_batch(edit state: State, viewer: Viewer, id: Str, batch_id: Str) {
  // Every other batch is left as it was.
  claim every key: BatchKey {
    key == viewer.batch_key(id, batch_id)
      or identical(state.batches.row(key), (old state).batches.row(key))
  }

  _ = access.batch(state, viewer, id, batch_id)  // This fails unless the lab has such a batch.
  state.batches.remove(viewer.batch_key(id, batch_id))
}
