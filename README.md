# Sample Pooling Design Planner

An HTTP service that plans how a screening lab pools its tubes, and decodes the pools' results. A
lab says how many tubes it has, the most positives to expect (d) and the most tubes that a pool may
hold. The service searches for a design with few pools, gives a pipetting sheet for each plate, and
turns the plate reader's results into positive tubes, negative tubes and tubes to retest. A **run**
follows one rack of barcoded samples, through its rereads and retests, until each has an answer.

## Running it

    stet build
    tmp/main

| Setting | Default | |
|-|-|-|
| `HOST`, `PORT` | 127.0.0.1, 8080 | Where it listens |
| `HOSTS` | | The names that it answers to |
| `DATA` | data | The folder for its data |
| `SEARCH_EFFORT` | 5000 | Millions of steps for each search. The default takes up to about 10 seconds |
| `STET_MEMORY` | the machine's | Its memory limit, which should be **256M or more** |

### How much fits

All data is in memory. With a limit of 256M or more, the server refuses new data with 507 early
enough that it can restart with the same settings, and every lab can still log in, read, delete and
leave. With less, a full server may not manage that.

Designs, results and runs get 45% of the limit, shared by all labs, and each is counted at the most
that it could take after a restart. That's room for about one of these:

| `STET_MEMORY` | 256M | 512M | 1024M |
|-|-|-|-|
| Runs of 10,000 barcodes of up to 16 characters | 175 | 350 | 700 |
| Runs of 10,000 barcodes of 40 characters | 120 | 240 | 480 |
| Runs of 96 barcodes of up to 16 characters | 13,000 | 27,000 | 54,000 |
| Batches of 10,000 tubes, in up to 500 wells | 5,000 | 10,000 | 20,000 |
| The largest designs | 26 | 52 | 105 |

Eight labs can sign up for each M of the limit.

An earlier release may have accepted more than that. If the server exits with "the loaded data
leaves no room", or logins get 503 or 507, start it with a higher limit. Nothing is lost, and it can
go back to the old limit once labs have deleted enough.

## An example

Sign a lab up, and ask for a design for 9 tubes with at most one positive:

    curl 127.0.0.1:8080/join --json '{"name": "northlab", "password": "a long password"}'
    curl 127.0.0.1:8080/designs -H "Authorization: Bearer $TOKEN" \
      --json '{"tubes": 9, "max_positives": 1, "max_pool_size": 3}'

`TOKEN` is the first reply's `token`, and `ID` is the second's `id`. Once the design's `status` is
`ready`, download its sheet, which has a `tube,plate,well` line for each transfer:

    curl 127.0.0.1:8080/designs/$ID -H "Authorization: Bearer $TOKEN"
    curl 127.0.0.1:8080/designs/$ID/plates/1/sheet.csv -H "Authorization: Bearer $TOKEN"

Make a key for the plate reader's script, which posts the results with the reply's `key` as `KEY`:

    curl 127.0.0.1:8080/keys -H "Authorization: Bearer $TOKEN" \
      --json '{"label": "reader 1", "password": "a long password"}'
    curl 127.0.0.1:8080/designs/$ID/results -H "Authorization: Bearer $KEY" --json '{"wells": [
      {"well": "A1", "result": "negative"}, {"well": "A2", "result": "positive"},
      {"well": "A3", "result": "negative"}, {"well": "A4", "result": "negative"},
      {"well": "A5", "result": "positive"}, {"well": "A6", "result": "negative"}]}'

The reply has `"positive":[5],"negative":[1,2,3,4,6,7,8,9],"retest":[],"contradicted_wells":[]`.

To follow a rack by its barcodes, start a run, which may have fewer samples than the design has
tubes. `RUN` is `127.0.0.1:8080/designs/$ID/runs/` and then the first reply's `id`:

    curl 127.0.0.1:8080/designs/$ID/runs -H "Authorization: Bearer $TOKEN" \
      --json '{"samples": ["S1", "S2"]}'
    curl $RUN/plates/1/sheet.csv -H "Authorization: Bearer $TOKEN"
    curl $RUN/results -H "Authorization: Bearer $KEY" --json '{"wells": [
      {"well": "A1", "result": "negative"}, {"well": "A2", "result": "inconclusive"},
      {"well": "A4", "result": "inconclusive"}]}'
    curl $RUN/rereads -H "Authorization: Bearer $KEY" \
      --json '{"wells": [{"well": "A2", "result": "inconclusive"}]}'
    curl $RUN/retests -H "Authorization: Bearer $KEY" \
      --json '{"samples": [{"sample": "S2", "result": "positive"}]}'
    curl $RUN/answers.csv -H "Authorization: Bearer $TOKEN"

A2 is still inconclusive when it's read again, so S2 is retested by itself. Under its heading, the
last file has `S1,negative,pools` and `S2,positive,retest`.

## Routes

| Route | |
|-|-|
| `POST /join`, `POST /login` | Take a `name` and a `password`, and return a `token` |
| `POST /logout`, `DELETE /me` | End the session, or delete the lab and all its data, given its `password` |
| `POST /designs` | Queues a search. Takes `tubes` (up to 10,000), `max_positives`, `max_pool_size`, and optionally a `name` and a `plate_size` (96, or 384) |
| `GET /designs`, `GET /designs/:id` | The `status` is `waiting`, `ready` or `failed`. A ready one has a `pool_count` and a `plate_count` |
| `GET /designs/:id/plates/:plate/sheet.csv` | One plate's sheet. Plates and tubes are numbered from 1 |
| `POST /designs/:id/results` | Decodes and saves a batch. Takes an optional `name`, and `wells`: every well on the design's sheets, once, with its `plate` (1 if left out), its `well`, and a `result` of `positive`, `negative` or `inconclusive` |
| `GET /designs/:id/results` | A page of batches, newest first. Takes `?limit=`, and `?from=` with the last page's `next` |
| `GET /designs/:id/results/:batch_id` | A batch's report |
| `DELETE /designs/:id`, `DELETE /designs/:id/results/:batch_id` | Delete a design **with all its results and runs**, or one batch |
| `POST /designs/:id/runs` | Starts a run. Takes an optional `name`, and `samples`: a barcode for each tube from 1, up to the design's number of tubes. A barcode is 1 to 40 ASCII letters, digits, `-`, `_` or `.`, and begins with a letter or a digit |
| `GET /designs/:id/runs` | A page of runs, newest first. Takes `?limit=` and `?from=` |
| `GET /designs/:id/runs/:run_id` | The run's `status`, which is `awaiting_results`, `awaiting_retests` or `complete`, its `sample_count`, `contradicted_wells` and `inconclusive_wells`, and the barcodes that are `positive`, `negative` and to `retest` |
| `GET /designs/:id/runs/:run_id/plates/:plate/sheet.csv` | One plate's sheet for the run's tubes alone, as `sample,tube,plate,well` |
| `POST /designs/:id/runs/:run_id/results` | Takes `wells`: every well on the run's sheets, once. If more samples come out positive than `max_positives`, they're retested instead, except any that's alone in a positive well |
| `POST /designs/:id/runs/:run_id/rereads` | Takes `wells`: any of the run's `inconclusive_wells`, each with its new result. Each needs its `plate`, unless the design has only one. All the wells are then decoded again, and samples that are already positive count toward `max_positives`. But **a sample that was already called keeps its answer**, so look at `contradicted_wells` even if the run is complete |
| `POST /designs/:id/runs/:run_id/retests` | Takes `samples`, each with a `sample` that awaits a retest, and its `result` when tested by itself |
| `GET /designs/:id/runs/:run_id/answers.csv` | Each sample's `answer`, which is `pending`, `retest`, `positive` or `negative`. The `basis` of the last two is `pools` or `retest` |
| `DELETE /designs/:id/runs/:run_id` | Deletes a run |
| `POST /keys`, `GET /keys`, `DELETE /keys/:id` | Make, list and revoke readers' keys. A key is shown once, and can only post results, rereads and retests |
| `GET /healthz` | Whether the server is up |

A write that's repeated with the same `Idempotency-Key` header is done once. An error is JSON, with
an `error` code and a `message`.

## What's proved, and what's tested

A **batch** is a set of results that's posted straight to a design, with no run. A sample is
**called** once it's positive or negative. A well is **contradicted** if it's positive, though each
of its tubes is also in a negative well. In a run, so is a positive well whose samples have all been
called negative, whether by pools or by retest.

**Checked on every design.** The search itself isn't proved, so each design has to pass a check
before it's saved. It's proved that in a design that passes, no tube's pools are all covered by
those of up to d other tubes, every tube is in a pool, and no pool is over the limit.

**Proved of the saved data,** for every route and job:
- A ready design keeps those three rules for the numbers that are saved with it. Neither those
  numbers, nor the plate size, nor a finished design ever changes.
- A saved batch belongs to a ready design, has the verdicts that its readings give by that design,
  and never changes.
- A run belongs to a ready design, and has no more samples than that has tubes. Its barcodes never
  change, and a well's result is never replaced once it's positive or negative.
- Once a sample is called positive or negative, that answer and its basis never change.
- A sample is negative by its pools only if it's in a negative well. It's positive by its pools only
  if it's in a positive well whose other samples are each in a negative one. It awaits a retest only
  if the wells don't call it, or the limit of d positives holds it back.
- A lab changes only its own designs, results and runs.

**Proved of deletions:** deleting a design takes no other design, and no other design's results or
runs. Deleting a batch takes no other batch, and deleting a run no other run.

**Proved of a design's sheets and batches:**
- Each pool has a well of its own, on one of the design's plates. However a well's name is spelled,
  it can't stand for another pool than it does on the sheet.
- Each plate of a ready design has a sheet, with one line for each tube of each pool on that plate,
  and no other lines but the heading.
- Results are accepted if they give each of a ready design's wells once and no others, and otherwise
  refused. Each well's result is saved as its own pool's reading.
- A batch's report calls a tube negative only if a well that holds it was posted as negative, and
  never calls all the tubes of a positive well negative.
- With at most d positives and no well wrong or inconclusive, it calls exactly those tubes positive,
  and all the rest negative.
- With any number of positives or inconclusive wells, it gives no tube a wrong answer unless a
  reading is wrong. It may ask for retests.
- It lists just the wells that are contradicted, and asks for a retest of all their tubes. Right
  readings contradict no well.

**Proved of runs:**
- A run is started if it has from one barcode up to a ready design's number of tubes, with none
  repeated, and is otherwise refused. It has those barcodes in that order, all pending.
- Its sheets have the design's lines for the run's tubes, each with its own barcode, and no others.
- Results are accepted if they're the run's first, and give each well on its sheets once and no
  others. They're decoded as a batch's are, as if the other tubes didn't exist. But if more than d
  samples come out positive, they're retested instead, except any that's alone in a positive well.
- Results call a sample negative only if a well that its sheet put it in was posted as negative.
- Rereads are accepted if they name one or more of the run's inconclusive wells, each once, and no
  others, and each has its plate if the design has several. Otherwise they're refused. So a reread
  can mean only one well. Those wells get their new results, and no other well changes.
- After a reread, all the wells are decoded as first results are, except that samples which are
  already positive count toward d too. That gives the answer of each sample that hadn't been called.
- No reread calls a sample positive if the run then has more than d positives, unless that sample is
  alone in a positive well.
- A run lists just the wells that are contradicted, each once, so a positive well whose samples are
  all negative is always listed. If no well's result or retest is wrong, it lists none.
- A run's inconclusive wells are just those that hold one of its samples and are saved as
  inconclusive.
- Retests are accepted if they name one or more samples that await a retest, each once, and no
  others. Otherwise they're refused. Each gets what its retest says, and no other sample changes.
- No sample has a wrong answer unless a well's result or a retest is wrong.
- Say that a run has results, at most d positives, no wrong result and no inconclusive well left.
  Then it's complete, with exactly those barcodes positive and all the rest negative. That holds
  however short the rack, and whatever rereads and retests it has had.
- A run's lists and its export give each barcode the answer that's saved for it. It awaits retests
  just when some sample needs one.

**A complete run can still disagree with its wells.** If a well's result or a retest is wrong, a run
doesn't keep all of a batch's safeguards once it has had rereads or retests:
- All the samples of a positive well can end up negative. The only sign is that the well is in
  `contradicted_wells`.
- When a reread makes a well contradicted, its samples that were already called aren't retested.

**Proved of privacy:** what a lab is sent when it reads or deletes a design, a batch or a run,
starts a run, downloads a sheet or an export, or posts results, rereads or retests doesn't depend on
any other lab's designs, results or runs, even if it's a refusal.

**Where the proofs stop.** They take the store's word for its tables. They don't look at rows that
were saved by an earlier release, and nothing checks those again. The proofs of deletions, sheets,
reports, runs and privacy start from a request that has been read, and from the lab that it's said
to come from, and end at a file's text or a report's fields. They leave out how long a reply takes,
a request that runs out of memory or disk, and the 507 of a full server, which depends on how much
all labs have saved.

**Checked on every change:** the limits of 200 designs, 10,000 batches and 1,000 runs, which may
refuse a request that's otherwise right, and that no change removes more than one design, 250
batches and 50 runs.

**Only tested:**
- That the search finds a design, and how few pools it uses, which isn't always the fewest possible.
- That labs take turns, that searches survive a crash, a full disk or a job that the queue drops,
  and that one which runs out of memory or panics is marked `failed` and doesn't hold up the next.
- That a deletion finishes, and stops the design's search.
- That a full server restarts, and lets labs log in, read, delete and leave. The sizes that rows are
  counted at were measured, so a new toolchain could make them wrong.
- That a post of results, or a repeat of it, is answered with the batch that it saved, and a repeat
  of a post about a run with that run as it now stands.
- Which barcodes are well formed, that a run's lists have each of theirs once and in tube order,
  that its inconclusive wells come once each, that both its lists of wells are in the plates' order,
  and which status a refusal has.
- That a run which an earlier release saved keeps its answers, lists its inconclusive and
  contradicted wells, and takes rereads.
- Signing in, what a key may do, and that each route acts for the lab that called it.
- Reading requests and writing JSON, that a design is saved with the numbers that were sent, and a
  design's `pool_count` and `plate_count`.
- What the lists of designs, results, runs and keys have, and that they give away nothing of another
  lab.
