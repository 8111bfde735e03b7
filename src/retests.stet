// The route by which a run's samples are given the results of testing them by themselves.
import error
import json { Json }
import server/http { Request, SignedIn }
import server/private_rows { Private }
import server/verbs { Verbs }
import ./access { Viewer }
import ./answers { Answer }
import ./barcodes
import ./decoding { Reading }
import ./reader_keys
import ./rows { Run }
import ./runs { Report }
import ./state { State }

pub fn add_routes(edit router: http.Router<Text>) {
  router.with(reader_keys.post_options, group => {
    group.write("POST /designs/:id/runs/:run_id/retests", post)
  })
}

pub data Retest is Json { sample: Text, result: Reading }
pub data NewRetests is Json { samples: List<Retest> }

fn post(caller: SignedIn<Text>, request: Request, id: Str, run_id: Str, new: NewRetests) -> Report {
  runs.update(caller, request, id, run_id, (state, viewer) => {
    add_retests(edit state, viewer, id, run_id, new)
  })
}

pub fn add_retests(edit state: State, viewer: Viewer, id: Str, run_id: Str, new: NewRetests) {
  claim succeeds
    == (access.own_run(old state, viewer, id, run_id) is some(run)
      and are_awaited(new.samples, run))

  claim if succeeds {
    access.own_run(old state, viewer, id, run_id) is some(earlier)
      and access.own_run(state, viewer, id, run_id) is some(run)
      and run.barcodes == earlier.barcodes
      and run.pooled == earlier.pooled
      and are_answers_after(run.answers, new.samples, earlier)
  }

  claim state.runs.differs_only_at((old state).runs, viewer.run_key(id, run_id))

  run = access.run(state, viewer, id, run_id)
  given = answers_after(new.samples, run)
  state.runs.put(viewer.run_key(id, run_id), Private(viewer.lab(), with_answers(run, given)))
}

// A sample awaits a retest only once its run has results. Without that `require`, building the Run
// would have to test that every answer is pending.
fn with_answers(take run: Run, take given: List<Answer>) -> Run {
  require run.pooled is not none, given.size == run.answers.size

  Run { ..run, answers: given }
}

// Whether these name at least one sample, none twice, and only those of the run that await a
// retest.
spec fn are_awaited(retests: [Retest], run: Run) -> Bool {
  retests.size > 0
    and barcodes.are_distinct(retests.map(retest => retest.sample))
    and every retest in retests {
      (any barcode in run.barcodes.value { barcode == retest.sample })
        and every tube, barcode in run.barcodes.value {
          if barcode == retest.sample { run.answers[tube] is :retest }
        }
    }
}

// Whether each retested sample has the answer that its result gives, and every other is as it was.
pub spec fn are_answers_after(after: [Answer], retests: [Retest], run: Run) -> Bool {
  after.size == run.answers.size and every tube, barcode in run.barcodes.value {
    (after[tube] == run.answers[tube] or any retest in retests { retest.sample == barcode })
      and every retest in retests {
        if retest.sample == barcode {
          match retest.result {
            :positive => after[tube] is :positive(:retest)
            :negative => after[tube] is :negative(:retest)
            :inconclusive => after[tube] is :retest
          }
        }
      }
  }
}

// Whatever gets 400 is looked for first, in the whole list.
fn answers_after(retests: [Retest], run: Run) -> List<Answer> {
  claim succeeds == are_awaited(retests, run)
  claim if succeeds { are_answers_after(result, retests, run) }

  if retests.is_empty() {
    fail error.with_field(error.bad_request("can't be empty", code: "sample_count"), "samples")
  }

  positions = barcodes.positions_of(retests.map(retest => retest.sample))
  in_run = Set<Text>.of(run.barcodes.value)
  for at, retest in retests {
    if not in_run.has(retest.sample) {
      fail barcodes.about_sample(at, error.bad_request("isn't in the run", code: "unknown_sample"))
    }
  }

  List.filled_by(run.sample_count(), tube => {
    at = positions.get(run.barcodes.value[tube]) else return run.answers[tube]
    if run.answers[tube] is not :retest {
      fail barcodes.about_sample(
        at,
        error.conflict("isn't awaiting a retest", code: "not_awaiting_retest"),
      )
    }

    answers.from_retest(retests[at].result)
  })
}
