# Notes

## Open questions about the spec
- **Who is a technician?** The spec has no roles, so an account is a lab, anyone may sign one up,
  and its technicians each log in to it.
- **What needs a retest?** A tube that the results don't settle: no pool clears it and none singles
  it out. A positive pool whose tubes were all cleared by other pools means that a reading is wrong,
  so its tubes are retested too, and not called negative.
- **What if there aren't d other tubes?** "Any d other tubes" is read as "up to d", so asking for as
  many positives as tubes gives each tube a pool of its own.

## Rules that must always hold
1. In a design that we're given, no tube's pools are all covered by those of up to d other tubes.
2. Every tube is in at least one pool, and no pool holds more tubes than we allowed.
3. A tube is called negative only if a pool that holds it tested negative.
4. With at most d positives, we're told exactly those tubes, and no others.
5. Results are decoded by the very layout that we pipetted: a finished design never changes, and a
   well means the same pool on the sheet and in the results.
6. A search that was queued is never forgotten, and another lab's backlog doesn't hold it up.
7. No other lab can see or change our designs and results.
