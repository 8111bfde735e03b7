# Notes

## Rules that must always hold
1. In a design that we're given, no tube's pools are all covered by those of up to d other tubes.
2. Every tube is in at least one pool, and no pool holds more tubes than we allowed.
3. A tube is called negative only if a pool that holds it tested negative. In a run, that's a well
   that the run's sheet put the sample in, or the sample's own retest, which is a pool of one.
4. With at most d positives, we're told exactly those tubes, and no others. However short the rack,
   if no result is wrong and no well is left inconclusive, a run that has results names exactly
   those barcodes and is complete, whatever rereads and retests it took.
5. Results are decoded by the very layout that we pipetted: a finished design never changes, and a
   well means the same pool on the sheet and in the results.
6. A search that was queued is never forgotten, and another lab's backlog doesn't hold it up.
7. No other lab can see or change our designs, results and runs.
8. Once a sample is called positive or negative, that answer never changes, whatever a reread says.
9. Once a well's result is positive or negative, it's never replaced.
10. With a memory limit of 256M or more, whatever the server has accepted, it starts again with the
    same settings, and every lab can log in, read, delete and leave.
11. A positive well whose samples are all negative is always in its run's `contradicted_wells`, and
    right results never put a well there.
12. No reread calls a sample positive if the run would then have more than `max_positives`
    positives, unless that sample is alone in a positive well.

## Other rules

### Labs
- A lab may keep 200 designs, 10,000 batches, 1,000 runs and 100 keys, and gets 409 past that. A
  name or a label may have 200 characters. The quotas count rows and not bytes.
- A key gets 401 on a route that it may not use.

### Designs and searches
- The same request gets the same design, as long as the release and `SEARCH_EFFORT` are the same.
- If pooling saves no tests, as when there may be as many positives as tubes, each tube gets a well
  to itself. If `max_positives` is 0, the pools are just filled to the limit.
- Pools fill each plate row by row from A1. No wells are kept for controls.
- Two searches run at once. A lab's searches run oldest first, and after each one the lab goes to
  the back of the line. Labs whose searches finish together may line up either way.
- Deleting a design, or leaving, stops its search.
- A search that a restart cuts short begins again, and one that the queue drops goes to the back of
  the line. One that runs out of memory, even while its design is being saved, is marked `failed`
  and isn't tried again. A design that a full store or disk refuses keeps its worker, and stays
  `waiting` until there's room.

### Batches and runs
- A design can be used for many batches and runs, and each is decoded by itself.
- A tube needs a retest if no pool clears it and none singles it out.
- A well's name may be in lower case, or have a leading zero, as in `a01`. A barcode's case matters.
- In a short rack, wells keep their places, and one that's left with no sample is unused. Each of
  the design's plates has a sheet in every run, even if that's only the heading.
- A reread may be inconclusive itself, and is taken even in a complete run.
- For a reread, the count against `max_positives` is of the samples that are already positive and
  those that the wells now make positive, each once. That includes one which the wells make positive
  though its retest was negative. Retests themselves may take a run past the limit.
- An inconclusive retest leaves its sample to retest.
- Being listed in a run's `contradicted_wells` because its samples are all negative by now changes
  no answer or status, and sends nobody to retest.

### Refusals and repeats
- A refused post records nothing. It gets 400 if its list of wells or samples is wrong: if that's
  empty or too long, leaves out a well or a plate that's needed, repeats an entry, or has one that's
  malformed, unused or not in the run. It gets 409 if it comes at the wrong time: a run, results or
  a sheet for a design that's waiting or has failed, a second post of a run's results, a reread of a
  run with no results or of a well that's positive or negative, or a retest that isn't awaited.
- If both apply, a new run, rereads and retests get the 400. Results get the 409, whichever wells
  they name.
- A reread on a design of several plates needs its `plate` even if the rack fits on the first.
- A repeated post about a batch or a run gets that as it now stands, or 404 once it has been
  deleted. A repeated request for a design gets the first reply for a day, even after the design is
  deleted.

### A full server
- A full server gives 507. Once designs, batches and runs have filled their share of memory, that
  goes for any more of them, and for a run's first results, but not for rereads and retests, which
  add nothing. While 55% of the limit is in use, counting accounts, keys and the replies that are
  kept for repeats, it goes for every write except logging in or out, deleting, revoking and
  leaving. A request that is wrong gets its own refusal first, and a repeat gets its reply.
- So that a full server can delete it, a design's batches and runs go a part at a time, and the
  design goes last. If that's cut short, the design stays with the rest of them until it's deleted
  again.
