# Sample Pooling Design Planner

An HTTP service that plans how a screening lab pools its tubes, and decodes the pools' results. A
lab says how many tubes it has, the most positives to expect (d) and the most tubes that a pool may
hold. The service searches for a design with few pools, gives a pipetting sheet for each plate, and
turns the plate reader's results into positive tubes, negative tubes and tubes to retest.

## Running it

    stet build
    tmp/main

| Setting | Default | |
|-|-|-|
| `HOST`, `PORT` | 127.0.0.1, 8080 | Where it listens |
| `HOSTS` | | The names that it answers to |
| `DATA` | data | The folder for its data |
| `SEARCH_EFFORT` | 5000 | Millions of steps for each search. The default takes up to about 10 seconds |

## An example

Sign a lab up, and ask for a design for 9 tubes with at most one positive:

    curl 127.0.0.1:8080/join --json '{"name": "northlab", "password": "a long password"}'
    curl 127.0.0.1:8080/designs -H "Authorization: Bearer $TOKEN" \
      --json '{"tubes": 9, "max_positives": 1, "max_pool_size": 3}'

`TOKEN` is the first reply's `token`, and `ID` is the second's `id`. Once the design's `status` is
`ready`, download its sheet, which has a `tube,plate,well` line for each transfer:

    curl 127.0.0.1:8080/designs/$ID -H "Authorization: Bearer $TOKEN"
    curl 127.0.0.1:8080/designs/$ID/plates/1/sheet.csv -H "Authorization: Bearer $TOKEN"

Make a key for the plate reader's script, which posts the results with the reply's `key` as `KEY`:

    curl 127.0.0.1:8080/keys -H "Authorization: Bearer $TOKEN" \
      --json '{"label": "reader 1", "password": "a long password"}'
    curl 127.0.0.1:8080/designs/$ID/results -H "Authorization: Bearer $KEY" --json '{"wells": [
      {"well": "A1", "result": "negative"}, {"well": "A2", "result": "positive"},
      {"well": "A3", "result": "negative"}, {"well": "A4", "result": "negative"},
      {"well": "A5", "result": "positive"}, {"well": "A6", "result": "negative"}]}'

The reply has `"positive":[5],"negative":[1,2,3,4,6,7,8,9],"retest":[],"contradicted_wells":[]`.

## Routes

| Route | |
|-|-|
| `POST /join`, `POST /login` | Take a `name` and a `password`, and return a `token` |
| `POST /logout`, `DELETE /me` | End the session, or delete the lab and all its data, given its `password` |
| `POST /designs` | Queues a search. Takes `tubes` (up to 10,000), `max_positives`, `max_pool_size`, and optionally a `name` and a `plate_size` (96, or 384) |
| `GET /designs`, `GET /designs/:id` | The `status` is `waiting`, `ready` or `failed`. A ready one has a `pool_count` and a `plate_count` |
| `GET /designs/:id/plates/:plate/sheet.csv` | One plate's sheet. Plates and tubes are numbered from 1 |
| `POST /designs/:id/results` | Decodes and saves a batch. Takes an optional `name`, and `wells`: every well on the design's sheets, once, with its `plate` (1 if left out), its `well`, and a `result` of `positive`, `negative` or `inconclusive` |
| `GET /designs/:id/results` | A page of batches, newest first. Takes `?limit=`, and `?from=` with the last page's `next` |
| `GET /designs/:id/results/:batch_id` | A batch's report |
| `DELETE /designs/:id`, `DELETE /designs/:id/results/:batch_id` | Delete a design **with all its results**, or one batch |
| `POST /keys`, `GET /keys`, `DELETE /keys/:id` | Make, list and revoke readers' keys. A key is shown once, and can only post results |
| `GET /healthz` | Whether the server is up |

A write that's repeated with the same `Idempotency-Key` header is done once. An error is JSON, with
an `error` code and a `message`.

## What's proved, and what's tested

**Checked on every design.** The search itself isn't proved, so each design has to pass a check
before it's saved. It's proved that in a design that passes, no tube's pools are all covered by
those of up to d other tubes, every tube is in a pool, and no pool is over the limit.

**Proved:**
- The decoder calls a tube negative only if one of its pools tested negative, and never calls all
  the tubes of a positive pool negative.
- With at most d positives and every pool read correctly, it calls exactly those tubes positive, and
  all the rest negative.
- With any number of positives or inconclusive pools, it gives no tube a wrong answer unless a
  reading is wrong. It may ask for retests.
- Each pool has a row and a column of its own, on one of the design's plates.

**Checked on every change:** a lab changes only its own rows, and finished designs and posted
results are never edited.

**Only tested:** that the search always finds a design, and how few pools it uses, which isn't
always the fewest possible; writing the sheets, matching posted wells to pools, and the report as
it's sent; that labs take turns, and searches survive a crash or a full disk; and that labs and keys
are kept to their own data.
