# Notes

## Open questions about the spec
- **Who is a technician?** The spec has no roles, so an account is a lab, anyone may sign one up,
  and its technicians each log in to it.
- **What needs a retest?** A tube that the results don't settle: no pool clears it and none singles
  it out. A positive pool whose tubes were all cleared by other pools means that a reading is wrong,
  so its tubes are retested too, and not called negative.
- **What if there aren't d other tubes?** "Any d other tubes" is read as "up to d", so asking for as
  many positives as tubes gives each tube a pool of its own.
- **How much may one lab use?** Anyone may sign up, each account gets its own turns, and the quotas
  count rows and not bytes. So a few accounts can fill the server's memory, and every lab's writes
  then get 507. The alternatives are sign-up by invitation, or a quota in bytes.
- **Should saved designs be checked again?** A design is checked once, by the release that found it.
  Checking them all at each start would take up to a second for each large one.

## Rules that must always hold
1. In a design that we're given, no tube's pools are all covered by those of up to d other tubes.
2. Every tube is in at least one pool, and no pool holds more tubes than we allowed.
3. A tube is called negative only if a pool that holds it tested negative.
4. With at most d positives, we're told exactly those tubes, and no others.
5. Results are decoded by the very layout that we pipetted: a finished design never changes, and a
   well means the same pool on the sheet and in the results.
6. A search that was queued is never forgotten, and another lab's backlog doesn't hold it up.
7. No other lab can see or change our designs and results.

## Other rules
- Two searches run at once. A lab's searches run oldest first, and after each one the lab goes to
  the back of the line. Labs whose searches finish together may line up either way.
- Deleting a design, or leaving, stops its search.
- A search that a restart cuts short begins again, and one that the queue drops goes to the back of
  the line. One that runs out of memory, even while its design is being saved, is marked `failed`.
  It isn't tried again, and the lab's next one runs. A design that a full store or disk refuses
  keeps its worker, and stays `waiting` until there's room.
- The same request gets the same design, as long as the release and `SEARCH_EFFORT` are the same.
- If pooling saves no tests, the design puts each tube in a well by itself.
- `max_positives` may be 0, and the pools are then just filled to the limit.
- Pools fill each plate row by row from A1. No wells are kept for controls.
- A sheet or results for a design that's waiting or has failed get 409.
- A design can be used for any number of batches, and each is decoded by itself. All of a batch's
  plates are posted together.
- Results get 400 if they leave a well out, repeat one, or name one that has no pool. A well's name
  may be in lower case, or have a leading zero, as in `a01`.
- A repeated post of results gets the saved batch's report, or 404 once that has been deleted. A
  repeated request for a design gets the first reply for a day, even after the design is deleted.
- A report's `contradicted_wells` are the positive wells whose tubes were all cleared by others.
- A lab may keep 200 designs, 10,000 batches and 100 keys, and gets 409 past that. A name or a label
  may have 200 characters.
- A lab can delete its results, or leave, even when they've filled the server's memory. So a
  design's results go 250 at a time, and the design goes last. If that's cut short, the design stays
  with the rest of them until it's deleted again.
- A key gets 401 on any route but the one for posting results.
