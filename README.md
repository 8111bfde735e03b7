# Sample Pooling Design Planner

This is an HTTP service for screening labs that save tests by pooling their samples. Each tube goes
into several wells of a plate, and the wells' results show which tubes are positive. The service
plans which tubes go in which wells, gives technicians a pipetting sheet for each plate, and turns
the plate reader's results into an answer for each sample.

## The words that it uses

- A **lab** is an account. Its technicians log in to it, and its plate readers' scripts use
  **keys**.
- A **design** says which tubes go in each **pool**, and each pool has a well of its own. To get
  one, a lab gives its number of tubes, the most tubes that a pool may hold, and the most positives
  to expect, which is `max_positives`, or **d** for short.
- A **run** follows one rack of barcoded samples on a design until each has an answer. A short rack
  has fewer samples than the design has tubes.
- A well's result is positive, negative or inconclusive. In a run, a **reread** gives an
  inconclusive well a new result, and a **retest** tests one sample by itself.
- A sample is **called** once its answer is positive or negative.
- A **batch** is a set of results that's posted straight to a design, with no run. It's decoded
  once, by tube number, and has no rereads or retests.
- A well is **contradicted** if it's positive, though each of its tubes is also in a negative well.
  In a run, so is a positive well whose samples have all been called negative, whether by pools or
  by retest. Either way, some result is wrong.

## An example

This takes nine samples from a new server to their answers. Paste it into bash in the project's
folder. It needs `curl` 7.82 or later, and `jq`.

```sh
# Build the server, start it on an empty folder, and wait until it's up.
stet build
DATA=$(mktemp -d) tmp/main > server.log 2>&1 &
SERVER=$!
URL=http://127.0.0.1:8080
until curl -sf $URL/healthz > /dev/null; do sleep 0.2; done

# Sign a lab up, and make a key for its plate reader.
TOKEN=$(curl -s $URL/join --json '{"name": "northlab", "password": "a long password"}' | jq -r .token)
lab() { curl -s -H "Authorization: Bearer $TOKEN" "$@"; }
KEY=$(lab $URL/keys --json '{"label": "reader 1", "password": "a long password"}' | jq -r .key)
reader() { curl -s -H "Authorization: Bearer $KEY" "$@"; }

# Ask for a design for nine tubes with at most one positive, and wait for the search.
DESIGN=$URL/designs/$(lab $URL/designs \
  --json '{"tubes": 9, "max_positives": 1, "max_pool_size": 3}' | jq -r .id)
while [ "$(lab $DESIGN | jq -r .status)" = waiting ]; do sleep 0.2; done

# Start a run, and download the sheet that says which samples to pipette into which wells.
RUN=$DESIGN/runs/$(lab $DESIGN/runs \
  --json '{"samples": ["S1", "S2", "S3", "S4", "S5", "S6", "S7", "S8", "S9"]}' | jq -r .id)
lab $RUN/plates/1/sheet.csv

# Post the six wells' results. Two are inconclusive, so either S5 or S8 could be the positive.
reader $RUN/results --json '{"wells": [
  {"well": "A1", "result": "negative"}, {"well": "A2", "result": "positive"},
  {"well": "A3", "result": "negative"}, {"well": "A4", "result": "negative"},
  {"well": "A5", "result": "inconclusive"}, {"well": "A6", "result": "inconclusive"}]}' | jq -c .retest

# A reread of A5 calls S5 positive, and a retest of S8 completes the run.
reader $RUN/rereads --json '{"wells": [{"well": "A5", "result": "positive"}]}' | jq -c .positive
reader $RUN/retests --json '{"samples": [{"sample": "S8", "result": "negative"}]}' | jq -r .status

# Download the answers, and stop the server.
lab $RUN/answers.csv
kill $SERVER
```

After the sheet, it prints the samples to retest, the positive one, the run's status and the
answers:

```text
["S5","S8"]
["S5"]
complete
sample,answer,basis
S1,negative,pools
S2,negative,pools
S3,negative,pools
S4,negative,pools
S5,positive,pools
S6,negative,pools
S7,negative,pools
S8,negative,retest
S9,negative,pools
```

To decode a batch instead, pipette from `$DESIGN/plates/1/sheet.csv`, and post the wells to
`$DESIGN/results`. The reply lists the tubes that are `positive`, `negative` and to `retest`.

## Limits to know about

- A reread never reopens a called sample, so a complete run can disagree with its wells. Only the
  run's `contradicted_wells` warns of that, and its export and the list of runs don't.
- A batch may name more than d positives with no retest, where a run retests them.
- Anyone who can reach the server may sign up, and one lab can fill it for everyone.
- Two large designs that a nearly full disk refuses hold up every lab's searches until there's room,
  or one of them is deleted.
- A lab has one password, which can't be changed, and 20 sessions. Another login ends the one that
  was least recently used.

NOTES.md has the smaller rules, such as each lab's quotas and which refusal a request gets.

## Running it

`stet build` writes the server to `tmp/main`, which reads these environment variables:

| Setting | Default | |
|-|-|-|
| `HOST`, `PORT` | 127.0.0.1, 8080 | Where it listens |
| `HOSTS` | | The names that it answers to |
| `DATA` | data | The folder for its data |
| `SEARCH_EFFORT` | 5000 | Millions of steps for each search. The default takes up to about 10 seconds |
| `STET_MEMORY` | the machine's | Its memory limit, which should be **256M or more** |

### How much fits

All data is in memory. With a limit of 256M or more, the server refuses new data with 507 early
enough that it can restart with the same settings, and every lab can still log in, read, delete and
leave. With less, a full server may not manage that.

Designs, batches and runs get 45% of the limit, shared by all labs, and each is counted at the most
that it could take after a restart. That's room for about one of these:

| `STET_MEMORY` | 256M | 512M | 1024M |
|-|-|-|-|
| Runs of 10,000 barcodes of up to 16 characters | 175 | 350 | 700 |
| Runs of 10,000 barcodes of 40 characters | 120 | 240 | 480 |
| Runs of 96 barcodes of up to 16 characters | 13,000 | 27,000 | 54,000 |
| Batches of 10,000 tubes, in up to 500 wells | 5,000 | 10,000 | 20,000 |
| The largest designs | 26 | 52 | 105 |

Eight labs can sign up for each M of the limit.

An earlier release may have accepted more than that. If the server exits with "the loaded data
leaves no room", or logins get 503 or 507, start it with a higher limit. Nothing is lost, and it can
go back to the old limit once labs have deleted enough.

## Routes

Every route but `/join`, `/login` and `/healthz` needs a session's token or a reader's key, sent as
`Authorization: Bearer …`.

| Route | |
|-|-|
| `POST /join`, `POST /login` | Take a `name` and a `password`, and return a `token` |
| `POST /logout`, `DELETE /me` | End the session, or delete the lab and all its data, given its `password` |
| `POST /designs` | Queues a search. Takes `tubes` (up to 10,000), `max_positives`, `max_pool_size`, and optionally a `name` and a `plate_size` (96, or 384) |
| `GET /designs`, `GET /designs/:id` | The `status` is `waiting`, `ready` or `failed`. A ready one has a `pool_count` and a `plate_count` |
| `GET /designs/:id/plates/:plate/sheet.csv` | One plate's sheet. Plates and tubes are numbered from 1 |
| `POST /designs/:id/results` | Decodes and saves a batch. Takes an optional `name`, and `wells`: every well on the design's sheets, once, with its `plate` (1 if left out), its `well`, and a `result` of `positive`, `negative` or `inconclusive` |
| `GET /designs/:id/results` | A page of batches, newest first. Takes `?limit=`, and `?from=` with the last page's `next` |
| `GET /designs/:id/results/:batch_id` | A batch's report |
| `DELETE /designs/:id`, `DELETE /designs/:id/results/:batch_id` | Delete a design **with all its batches and runs**, or one batch |
| `POST /designs/:id/runs` | Starts a run. Takes an optional `name`, and `samples`: a barcode for each tube from 1, up to the design's number of tubes. A barcode is 1 to 40 ASCII letters, digits, `-`, `_` or `.`, and begins with a letter or a digit |
| `GET /designs/:id/runs` | A page of runs, newest first. Takes `?limit=` and `?from=` |
| `GET /designs/:id/runs/:run_id` | The run's `status`, which is `awaiting_results`, `awaiting_retests` or `complete`, its `sample_count`, `contradicted_wells` and `inconclusive_wells`, and the barcodes that are `positive`, `negative` and to `retest` |
| `GET /designs/:id/runs/:run_id/plates/:plate/sheet.csv` | One plate's sheet for the run's tubes alone, as `sample,tube,plate,well` |
| `POST /designs/:id/runs/:run_id/results` | Takes `wells`: every well on the run's sheets, once. If more samples come out positive than `max_positives`, they're retested instead, except any that's alone in a positive well |
| `POST /designs/:id/runs/:run_id/rereads` | Takes `wells`: any of the run's `inconclusive_wells`, each with its new result. Each needs its `plate`, unless the design has only one. All the wells are then decoded again, and samples that are already positive count toward `max_positives`. A sample that was already called keeps its answer |
| `POST /designs/:id/runs/:run_id/retests` | Takes `samples`, each with a `sample` that awaits a retest, and its `result` when tested by itself |
| `GET /designs/:id/runs/:run_id/answers.csv` | Each sample's `answer`, which is `pending`, `retest`, `positive` or `negative`. The `basis` of the last two is `pools` or `retest` |
| `DELETE /designs/:id/runs/:run_id` | Deletes a run |
| `POST /keys`, `GET /keys`, `DELETE /keys/:id` | Make, list and revoke readers' keys. A key is shown once, and can only post results, rereads and retests |
| `GET /healthz` | Whether the server is up |

A write that's repeated with the same `Idempotency-Key` header is done once. An error is JSON, with
an `error` code and a `message`.

## What's proved, and what's tested

In short, it's proved that nobody gets a wrong answer unless a result is wrong, and that up to d
positives are named exactly if every well is read right. It's also proved that a call is final, and
that a lab can't change another lab's data. The search for a design isn't proved, so each design
that it finds is checked. The queue of searches, signing in and what a full server does are only
tested. The rest of this section says exactly what each of those covers.

### Checked as the server runs

Each design has to pass a check before it's saved. It's proved that in a design that passes, no
tube's pools are all covered by those of up to d other tubes, every tube is in a pool, and no pool
is over the limit.

Each change is checked against a lab's limits of 200 designs, 10,000 batches and 1,000 runs, which
may refuse a request that's otherwise right. It's also checked that no change removes more than one
design, 250 batches and 50 runs.

### Proved of the saved data, for every route and job

- A ready design keeps those three rules for the numbers that are saved with it. Neither those
  numbers, nor the plate size, nor a finished design ever changes.
- A batch belongs to a ready design, has the verdicts that its readings give by that design, and
  never changes.
- A run belongs to a ready design, and has no more samples than that has tubes. Its barcodes never
  change.
- Once a well's result is positive or negative, it's never replaced. Once a sample is called, its
  answer and that answer's basis never change.
- A sample is negative by its pools only if it's in a negative well. It's positive by its pools only
  if it's in a positive well whose other samples are each in a negative one. It awaits a retest only
  if the wells don't call it, or the limit of d positives holds it back.
- A lab changes only its own designs, batches and runs.

### Proved of sheets

- Each pool has a well of its own, on one of the design's plates. However a well's name is spelled,
  it can't stand for another pool than it does on the sheet.
- Each plate of a ready design has a sheet, with one line for each tube of each pool on that plate,
  and no other lines but the heading.
- A run's sheets have the design's lines for the run's tubes, each with its own barcode, and no
  others.

### Proved of batches

- A batch is accepted if it gives each of a ready design's wells once and no others, and is
  otherwise refused. Each well's result is saved as its own pool's reading.
- With at most d positives and no well wrong or inconclusive, its report calls exactly those tubes
  positive, and all the rest negative.
- With any number of positives or inconclusive wells, the report gives no tube a wrong answer unless
  a reading is wrong. It may ask for retests.
- The report calls a tube negative only if a well that holds it was posted as negative, and never
  calls all the tubes of a positive well negative.
- The report lists just the wells that are contradicted, and asks for a retest of all their tubes.
  Right readings contradict no well.

### Proved of runs

**Its answers are right.**
- No sample has a wrong answer unless a well's result or a retest is wrong.
- Say that a run has results, at most d positives, no wrong result and no inconclusive well left.
  Then it's complete, with exactly those barcodes positive and all the rest negative. That holds
  however short the rack, and whatever rereads and retests it has had.
- First results call a sample negative only if a well that its sheet put it in was posted as
  negative.
- No reread calls a sample positive if the run then has more than d positives, unless that sample is
  alone in a positive well.

**Each post is accepted just when this table says, and is otherwise refused.**

| Post | It's accepted if | Then |
|-|-|-|
| A new run | It has from one barcode up to a ready design's number of tubes, with none repeated. | The run has those barcodes in that order, all pending. |
| Results | They're the run's first, and give each well on its sheets once and no others. | They're decoded as a batch's are, as if the other tubes didn't exist. But if more than d samples come out positive, those are retested instead, except any that's alone in a positive well. |
| Rereads | They name one or more of the run's inconclusive wells, each once, and no others. Each has its plate if the design has several, so it can mean only one well. | Those wells get their new results, and no other well changes. All the wells are decoded as first results are, except that samples which are already positive count toward d too. That gives the answer of each sample that hadn't been called. |
| Retests | They name one or more samples that await a retest, each once, and no others. | Each gets what its retest says, and no other sample changes. |

**It reports what's saved.**
- A run's lists and its export give each barcode the answer that's saved for it. It awaits retests
  just when some sample needs one.
- It lists just the wells that are contradicted, each once, so a positive well whose samples are all
  negative is always listed. If no well's result or retest is wrong, it lists none.
- Its inconclusive wells are just those that hold one of its samples and are saved as inconclusive.

Two of a batch's safeguards don't hold of a run that has had rereads or retests, if a result was
wrong. All the samples of a positive well can end up negative. And when a reread makes a well
contradicted, its samples that were already called aren't retested.

### Proved of deletions and privacy

- Deleting a design takes no other design, and no other design's batches or runs. Deleting a batch
  takes no other batch, and deleting a run takes no other run.
- What a lab is sent doesn't depend on any other lab's designs, batches or runs, even if it's a
  refusal. That covers reading or deleting one design, batch or run, starting a run, downloading a
  sheet or an export, and posting results, rereads or retests.

### Where the proofs stop

- They take the store's word for its tables.
- They don't look at rows that were saved by an earlier release, and nothing checks those again.
- Those of sheets, batches, runs, deletions and privacy start from a request that has been read, and
  from the lab that it's said to come from. They end at a file's text or a report's fields.
- They leave out how long a reply takes, a request that runs out of memory or disk, and the 507 of a
  full server, which depends on how much all labs have saved.

### Only tested

- The search finds a design with few pools, though not always the fewest possible.
- Labs take turns, and searches survive a crash, a full disk or a job that the queue drops. One that
  runs out of memory or panics is marked `failed`, and doesn't hold up the next.
- A deletion finishes, and stops the design's search.
- A full server restarts, and lets labs log in, read, delete and leave. The sizes that rows are
  counted at were measured, so a new toolchain could make them wrong.
- A batch's post, or a repeat of it, is answered with the batch that it saved. A repeat of a post
  about a run is answered with that run as it now stands.
- Only well-formed barcodes are accepted, and each refusal has the right status.
- A run's lists have each of their barcodes once and in tube order. Its inconclusive wells come once
  each, and both its lists of wells are in the plates' order.
- A run that an earlier release saved keeps its answers, lists its inconclusive and contradicted
  wells, and takes rereads.
- Signing in works, a key does only what it may, and each route acts for the lab that called it.
- Requests are read and JSON is written correctly. A design is saved with the numbers that were
  sent, and has the right `pool_count` and `plate_count`.
- The lists of designs, batches, runs and keys have the right rows, and give away nothing of another
  lab.

To check all of this, run `stet prove --thorough`, and then `stet test --thorough --scripts`.
