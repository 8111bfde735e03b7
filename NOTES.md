# Notes

## Open questions about the spec
- Should a reread ever reopen a sample that has been called? The ticket on rereads has the run show
  what all its wells now decode to, but rule 8 says that a call is final, so rule 8 wins. If a well
  is reread as positive after all its samples were called negative, they stay negative and can't be
  retested. The run may be `complete`, with that well in `contradicted_wells` as the only warning.

## Rules that must always hold
1. In a design that we're given, no tube's pools are all covered by those of up to d other tubes.
2. Every tube is in at least one pool, and no pool holds more tubes than we allowed.
3. A tube is called negative only if a pool that holds it tested negative. In a run, that's a well
   that the run's sheet put the sample in, or the sample's own retest, which is a pool of one.
4. With at most d positives, we're told exactly those tubes, and no others. However short the rack,
   if no result is wrong and no well is left inconclusive, a run that has results names exactly
   those barcodes and is complete, whatever rereads and retests it took.
5. Results are decoded by the very layout that we pipetted: a finished design never changes, and a
   well means the same pool on the sheet and in the results.
6. A search that was queued is never forgotten, and another lab's backlog doesn't hold it up.
7. No other lab can see or change our designs, results and runs.
8. Once a sample is called positive or negative, that answer never changes.
9. Once a well's result is positive or negative, it's never replaced.
10. With a memory limit of 256M or more, whatever the server has accepted, it starts again with the
    same settings, and every lab can log in, read, delete and leave.
11. A positive well whose samples are all negative is always in its run's `contradicted_wells`, and
    right results never put a well there.
12. No reread calls a sample positive if the run would then have more than `max_positives`
    positives, unless that sample is alone in a positive well.

## Other rules
- An account is a lab, anyone may sign one up, and its technicians each log in to it.
- "Any d other tubes" means up to d, so asking for as many positives as tubes gives each tube a pool
  of its own.
- A design is checked once, by the release that found it.
- A tube needs a retest if no pool clears it and none singles it out. A positive pool whose tubes
  were all cleared by other pools means that a reading is wrong, so its tubes are retested too.
- Two searches run at once. A lab's searches run oldest first, and after each one the lab goes to
  the back of the line. Labs whose searches finish together may line up either way.
- Deleting a design, or leaving, stops its search.
- A search that a restart cuts short begins again, and one that the queue drops goes to the back of
  the line. One that runs out of memory, even while its design is being saved, is marked `failed`.
  It isn't tried again, and the lab's next one runs. A design that a full store or disk refuses
  keeps its worker, and stays `waiting` until there's room.
- The same request gets the same design, as long as the release and `SEARCH_EFFORT` are the same.
- If pooling saves no tests, the design puts each tube in a well by itself.
- `max_positives` may be 0, and the pools are then just filled to the limit.
- Pools fill each plate row by row from A1. No wells are kept for controls.
- A sheet, results or a run for a design that's waiting or has failed get 409.
- A design can be used for any number of batches, and each is decoded by itself. All of a batch's
  plates are posted together.
- Results get 400 if they leave a well out, repeat one, or name one that has no pool. A well's name
  may be in lower case, or have a leading zero, as in `a01`.
- A repeated post of results gets the saved batch's report, or 404 once that has been deleted. A
  repeated request for a design gets the first reply for a day, even after the design is deleted.
- A batch's `contradicted_wells` are the positive wells whose tubes were all cleared by others. A
  run's also have each positive well whose samples are all negative by now, on either basis. Being
  listed for that changes no answer or status, and sends nobody to retest.
- A run has from one barcode up to the design's number of tubes, and the first is tube 1. A barcode
  is 1 to 40 ASCII letters, digits, `-`, `_` or `.`, and begins with a letter or a digit. Case
  matters, and none repeats within a run. Anything else gets 400, even if the design isn't ready.
- Tubes past a run's last sample don't exist in it. Wells keep their places, and one that's left
  with no sample is unused, so results that name it get 400. Each of the design's plates has a sheet
  in every run, even if that's only the heading.
- A run's results are posted once. A second post gets 409, whichever wells it names.
- If more of a run's samples come out positive than `max_positives`, they're all retested instead,
  except any that's alone in a positive well. A design's own results aren't treated that way.
- A retest that's positive or negative is that sample's answer, and an inconclusive one leaves it to
  retest. No other sample changes.
- Retests get 400 if there are none, or if any barcode is repeated or isn't in the run. Otherwise
  they get 409 if any sample isn't awaiting a retest. A refused post records nothing.
- A run's `inconclusive_wells` are those that it uses whose result is now inconclusive, in the
  plates' order. There are none before it has results.
- A reread replaces an inconclusive result, even in a complete run, and may be inconclusive itself.
  All the wells are then decoded as first results are, which gives the answer of each sample that
  awaited a retest. A sample that was already called keeps its answer and its basis. A design's own
  results have no rereads.
- For a reread, the count against `max_positives` is of the samples that are already positive and
  those that the wells now make positive, each once. That includes one which the wells make positive
  though its retest was negative. Retests themselves may take a run past the limit.
- Rereads get 400 if there are none, or if any well is repeated or unused. They also do if any well
  lacks its `plate` and the design has more than one, even if the rack fits on the first. Otherwise
  they get 409 if the run has no results, or if any well is positive or negative. A refused post
  records nothing.
- A repeated post that starts a run, or gives it results, rereads or retests, gets the run as it now
  stands, or 404 once that has been deleted.
- A lab may keep 200 designs, 10,000 batches, 1,000 runs and 100 keys, and gets 409 past that. A
  name or a label may have 200 characters. The quotas count rows and not bytes, so one lab can
  fill the server for everyone.
- Once designs, results and runs have filled their share of memory, any more of them get 507, and so
  do a run's first results. Rereads and retests add nothing, so they're still taken. A request that
  is wrong gets its own refusal first, and a repeat gets its reply.
- Accounts, keys and the replies that are kept for repeats use memory too. While 55% of the limit is
  in use, every write gets 507, except for logging in or out, deleting, revoking and leaving.
- A lab can delete its results and runs, or leave, even when they've filled the server's memory. So
  a design's results and runs go a part at a time, and the design goes last. If that's cut short,
  the design stays with the rest of them until it's deleted again.
- A key gets 401 on any route but those for posting results, rereads and retests.
