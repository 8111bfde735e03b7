// The routes by which a lab starts runs and keeps them. A run follows one rack of barcoded samples
// until each has an answer.
import error
import json { Json }
import server/http { Created, Reply, Request, Response, SignedIn }
import server/private_rows { Private }
import server/verbs { Verbs }
import ./access { Viewer }
import ./answers { Answer }
import ./barcodes { Barcode }
import ./decoding { Verdict }
import ./design { Design }
import ./paging { PageQuery }
import ./plates { NamedWell, PlateSize }
import ./receipts
import ./room
import ./rows { Label, Run }
import ./state { database, RunKey, State }
import ./well_lists

pub fn add_routes(edit router: http.Router<Text>) {
  // The largest run has 10,000 barcodes.
  router.with(http.Options { max_body: 2_000_000 }, group => {
    group.write("POST /designs/:id/runs", start)
  })

  router.read("GET /designs/:id/runs", list)
  router.read("GET /designs/:id/runs/:run_id", show)
  router.write("DELETE /designs/:id/runs/:run_id", delete)
}

pub data NewRun is Json { name: Label = "", samples: List<Barcode> }

pub type Progress = awaiting_results | awaiting_retests | complete

// The barcodes are in the order of their tubes.
pub data Report is Json {
  id: Text,
  name: Text,
  status: Progress,
  sample_count: Int,
  positive: List<Text>,
  negative: List<Text>,
  retest: List<Text>,
  contradicted_wells: List<NamedWell>,
  inconclusive_wells: List<NamedWell>,
}

fn progress_of(run: Run) -> Progress {
  if run.pooled is none {
    :awaiting_results
  } else if run.answers.has(:retest) {
    :awaiting_retests
  } else {
    :complete
  }
}

spec fn has_verdict(answer: Answer, verdict: Verdict) -> Bool {
  match verdict {
    :positive => answer is :positive(_)
    :negative => answer is :negative(_)
    :retest => answer is :retest
  }
}

// Whether `listed` has the barcodes of the samples that got this verdict, and no others.
spec fn lists_barcodes(listed: [Text], verdict: Verdict, run: Run) -> Bool {
  every named: Text {
    listed.has(named) == any tube, barcode in run.barcodes.value {
      barcode == named and has_verdict(run.answers[tube], verdict)
    }
  }
}

fn barcodes_called(verdict: Verdict, run: Run) -> List<Text> {
  claim lists_barcodes(result, verdict, run)

  var barcodes = List<Text>()
  for tube, answer in run.answers {
    if answer.verdict() == verdict { barcodes.push(run.barcodes.value[tube]) }
  }

  barcodes
}

// Whether `wells` are just those that hold one of the run's samples and are inconclusive.
pub spec fn lists_inconclusive(
  wells: [NamedWell],
  run: Run,
  layout: Design,
  size: PlateSize,
) -> Bool {
  pooled = run.pooled else return wells.is_empty()
  every named: NamedWell {
    wells.has(named) == any number, pool in layout.pools {
      pooled.readings.get(number) is some(:inconclusive)
        and (any tube in pool { tube < run.answers.size })
        and named.plate == plates.plate_of(number, size)
        and named.well == plates.name_of(number, size)
    }
  }
}

// A well that a short rack leaves empty is saved as inconclusive too, but there's nothing to read.
fn inconclusive_wells(run: Run, layout: Design, size: PlateSize) -> List<NamedWell> {
  require if run.pooled is some(pooled) { pooled.readings.size == layout.pools.size }
  claim lists_inconclusive(result, run, layout, size)

  pooled = run.pooled else return []
  var wells = List<NamedWell>()
  for number, reading in pooled.readings {
    if reading is :inconclusive and layout.pools[number].any(tube => tube < run.sample_count()) {
      wells.push(plates.well_of(number, size))
    }
  }

  wells
}

// Whether this well is positive, though each of the run's samples in it has been called negative.
spec fn is_unexplained(number: Int, run: Run, layout: Design) -> Bool {
  run.pooled is some(pooled)
    and pooled.readings.get(number) is some(:positive)
    and layout.pools.get(number) is some(pool)
    and every tube in pool { run.answers.get(tube) is none | some(:negative(_)) }
}

// Returns whether each pool is contradicted, either by other wells or by its samples' answers.
fn contradicted_pools(run: Run, layout: Design) -> List<Bool> {
  require if run.pooled is some(pooled) { pooled.fits(layout) }
  claim result.size == layout.pools.size and every number, is_contradicted in result {
    is_contradicted
      == (run.pooled is some(pooled)
        and (pooled.decoded.contradicted[number] or is_unexplained(number, run, layout)))
  }

  pooled = run.pooled else return List.filled(layout.pools.size, false)
  List.filled_by(layout.pools.size, number => {
    pooled.decoded.contradicted[number]
      or (pooled.readings[number] is :positive and layout.pools[number].all(tube => {
        tube >= run.sample_count() or run.answers[tube] is :negative(_)
      }))
  })
}

pub fn report(id: Str, run: Run, layout: Design, size: PlateSize) -> Report {
  require if run.pooled is some(pooled) { pooled.fits(layout) }
  claim result.id == id and result.name == run.name and result.sample_count == run.answers.size
  claim lists_barcodes(result.positive, :positive, run)
  claim lists_barcodes(result.negative, :negative, run)
  claim lists_barcodes(result.retest, :retest, run)
  claim (result.status is :awaiting_results) == (run.pooled is none)
  claim (result.status is :awaiting_retests) == run.answers.has(:retest)
  claim well_lists.lists_contradicted(
    result.contradicted_wells,
    contradicted_pools(run, layout),
    size,
  )

  // A positive is never lost unseen.
  claim every number in 0..layout.pools.size {
    if is_unexplained(number, run, layout) {
      result.contradicted_wells.has(plates.well_of(number, size))
    }
  }

  claim lists_inconclusive(result.inconclusive_wells, run, layout, size)

  Report {
    id,
    name: run.name,
    status: progress_of(run),
    sample_count: run.sample_count(),
    positive: barcodes_called(:positive, run),
    negative: barcodes_called(:negative, run),
    retest: barcodes_called(:retest, run),
    contradicted_wells: well_lists.contradicted_wells(contradicted_pools(run, layout), size),
    inconclusive_wells: inconclusive_wells(run, layout, size),
  }
}

fn start(caller: SignedIn<Text>, request: Request, id: Str, new: NewRun) -> Response {
  kept = room.write(request, caller, (state, tx) => {
    run_id = tx.new_id()
    add_run(edit state, access.writer_for(tx), id, run_id, new)
    receipts.of(run_id)
  })

  viewer = access.viewer_for(caller)
  Created(saved_report(database.state(), viewer, id, receipts.id_in(kept))).respond()
}

pub fn add_run(edit state: State, viewer: Viewer, id: Str, run_id: Str, new: NewRun) {
  // A run is started just when its barcodes differ, and fit one of the lab's finished designs.
  claim succeeds
    == (access.own_plan(old state, viewer, id) is some(plan)
      and plan.status is :ready(_)
      and 1 <= new.samples.size <= plan.needs.tubes
      and barcodes.are_distinct(new.samples))

  // It has those barcodes in that order, and no answers yet.
  claim if succeeds {
    access.own_run(state, viewer, id, run_id) is some(run)
      and run.barcodes.value == new.samples
      and run.pooled is none
      and every answer in run.answers { answer is :pending }
  }

  plan = access.plan(state, viewer, id)
  if not 1 <= new.samples.size <= plan.needs.tubes {
    fail error.with_field(
      error.bad_request(
        "must have from one barcode up to the design's number of tubes",
        code: "sample_count",
      ),
      "samples",
    )
  }

  _ = barcodes.positions_of(new.samples)  // This fails if a barcode is repeated.
  _ = plan.ready_design()                 // This fails unless there's a design to pipette by.
  pending = List.filled(new.samples.size, Answer.pending)
  run = Run { name: new.name, barcodes: Frozen.of(new.samples), answers: pending }
  state.runs.insert(viewer.run_key(id, run_id), Private(viewer.lab(), run))
}

data Summary is Json { id: Text, name: Text, status: Progress, sample_count: Int }

data Summaries { runs: List<Summary>, next: Text? }
Summaries is Json { writes_null = true }

fn list(caller: SignedIn<Text>, request: Request, id: Str, query: PageQuery) -> Summaries {
  database.read(request, state => {
    viewer = access.viewer_for(caller)
    _ = access.plan(state, viewer, id)  // This fails unless the lab has such a plan.
    newest_first = state.runs.all().under(viewer.plan_key(id)).reversed()
    page = newest_first.page(query.from, query.limit, ((_, _, run_id), _) => {
      run = access.run(state, viewer, id, run_id)
      Summary {
        id: run_id,
        name: run.name,
        status: progress_of(run),
        sample_count: run.sample_count(),
      }
    })

    Summaries { runs: page.items, next: page.next }
  })
}

fn show(caller: SignedIn<Text>, request: Request, id: Str, run_id: Str) -> Report {
  database.read(request, state => saved_report(state, access.viewer_for(caller), id, run_id))
}

pub fn saved_report(state: State, viewer: Viewer, id: Str, run_id: Str) -> Report {
  // Each of a lab's runs has a report, which is made from what was saved.
  claim if access.own_plan(state, viewer, id) is some(plan)
      and plan.status is :ready(layout)
      and access.own_run(state, viewer, id, run_id) is some(run) {
    succeeds and result == report(run_id, run, layout, plan.plate_size)
  } else {
    fails
  }

  (plan, run) = (access.plan(state, viewer, id), access.run(state, viewer, id, run_id))
  report(run_id, run, plan.ready_design(), plan.plate_size)
}

// Makes a change to a run, and returns the run as it then stands. The reply isn't kept, so a repeat
// gets the run as it is by then.
pub inline fn update(
  caller: SignedIn<Text>,
  request: Request,
  id: Str,
  run_id: Str,
  change: fn(edit State, Viewer) fails error.Error,
) -> Report {
  _ = room.write(request, caller, (state, tx) => {
    change(edit state, access.writer_for(tx))
    http.empty(204)
  })

  saved_report(database.state(), access.viewer_for(caller), id, run_id)
}

fn delete(caller: SignedIn<Text>, request: Request, id: Str, run_id: Str) -> Response {
  database.write(request, caller, (state, tx) => {
    delete_run(edit state, access.writer_for(tx), id, run_id)
    http.empty(204)
  })
}

pub fn delete_run(edit state: State, viewer: Viewer, id: Str, run_id: Str) {
  // Every other run is left as it was.
  claim every key: RunKey {
    key == viewer.run_key(id, run_id) or identical(state.runs.row(key), (old state).runs.row(key))
  }

  _ = access.run(state, viewer, id, run_id)  // This fails unless the lab has such a run.
  state.runs.remove(viewer.run_key(id, run_id))
}
