# Reviews

## 2027-01-07, of 0d9f4fe
One bug was found, and four gaps are for the owner to decide. All were seen in `stet build`'s
program.

### Bug: when memory is full, no lab can log in, and a lab can't leave
**Input.** Start with `STET_MEMORY=512M` and no data.
1. Sign up `ann` and `bob`.
2. As Ann, ask for `{"tubes": 10000, "max_positives": 0, "max_pool_size": 10000}`. Start runs of
   10,000 barcodes of 40 characters until one is refused. About 475 fit, which is within her quota.
3. Stop the server with SIGTERM, and start it with the same settings.
4. Send `POST /login` for each lab, with the right password.
5. Once Ann's first session is ten minutes old, send `DELETE /me` with it and her password.

**Right answer.** The logins get 200, and Ann's leaving gets 204. NOTES.md says that "a lab can
delete its results and runs, or leave, even when they've filled the server's memory". To do either,
it has to be able to log in.

**What happened.** Steps 4 and 5 get 503, "it can't be done now", while `/healthz` gets 200. The
logins were still refused after ten minutes of trying. So a lab with no live session can't make
room, and Bob, who saved nothing, is locked out too. A session from before can still read, and
delete runs. Logins came back once Ann had deleted 50 that way.

| `STET_MEMORY` | Before the restart | After it |
|-|-|-|
| 80M, 100M | Logins and leaving get 503 | Logins get 503 (tried at 100M) |
| 256M | Both work | Logins get 507, and leaving works |
| 512M | Both work | Logins and leaving get 503 |
| 1024M | Logins work | Logins and leaving get 503 |

### For the owner to decide
NOTES.md allows each of these, but each could hurt someone. The first three use the design for 9
tubes, 1 positive and pools of 3, with S1 to S9. A1 to A6 hold tubes 147, 258, 369, 123, 456 and
789. Results are given from A1, and `?` is inconclusive.

1. **Positive wells, nobody positive, and no warning.** Post `- + - - ? ?`, retest S5 as negative,
   and reread A5 as positive and A6 as negative. The wells now single out S5, but the run is
   `complete` with nine negatives, and `contradicted_wells` is empty. It's the same with no reread,
   if S5 and S8 are both retested as negative, which leaves A2 unexplained. Should a run show that
   its retests and its wells disagree?
2. **A reread that disagrees can't be acted on** (NOTES.md's first question). Post `? - - - - -`,
   and reread A1 as positive. S1, S4 and S7 stay negative, and a retest of S1 gets 409. Had A1 been
   positive at first, all three would have been retested. The run's `contradicted_wells` has A1,
   but the list of runs just says `complete`, and `answers.csv` says `S1,negative,pools`. Likewise,
   after `- + - - ? -` and a reread of A5 as negative, S5 stays positive though it's in a negative
   well.
3. **A reread can call a second positive with no retest** (NOTES.md's second question). Post
   `- + - - ? ?`, retest S5 as positive, and reread A5 as negative. The run is `complete` with S5
   and S8 positive, and no contradicted well. S8's only evidence is A2, which S5 already explains.
4. **Anyone who can reach the server can fill it.** Signing up is open, and one lab within its
   quotas filled 1024M with 981 runs. With the bug above, that can lock every lab out.

### What else was tried, with nothing found
- 9,960 random runs on 830 designs, against a separate model, with short racks, misread and
  inconclusive wells, too many positives, rereads and retests. Sheets, batches, lists of barcodes
  and exports all matched. Small designs were checked for disjunctness by trying every set.
- 12,877 searches at a low effort and 526 at the default, up to the largest numbers. None failed,
  and the longest took 12 seconds. A third lab's search went ahead of two labs' backlogs.
- 10,000 samples with 98 positives, and with 10,000 wells. Each post took under 0.2 seconds.
- Odd JSON, well names, barcodes, names, plate numbers and paging.
- No token, another lab, its key, a revoked key, and a name signed up again after its lab left.
- Repeats, an `Idempotency-Key` reused for another request, and racing rereads and results.
- SIGKILL and SIGTERM during writes and searches, which lost nothing that was acknowledged.
- A data folder reached by a link, which works. A second server on the same data, and a journal
  that's cut short, are both refused at the start.
