# Reviews

## 2027-01-07, of 0d9f4fe
One bug was found, and four gaps are for the owner to decide. All were seen in `stet build`'s
program.

### Bug: when memory is full, no lab can log in, and a lab can't leave
**Input.** Start with `STET_MEMORY=512M` and no data.
1. Sign up `ann` and `bob`.
2. As Ann, ask for `{"tubes": 10000, "max_positives": 0, "max_pool_size": 10000}`. Start runs of
   10,000 barcodes of 40 characters until one is refused. About 475 fit, which is within her quota.
3. Stop the server with SIGTERM, and start it with the same settings.
4. Send `POST /login` for each lab, with the right password.
5. Once Ann's first session is ten minutes old, send `DELETE /me` with it and her password.

**Right answer.** The logins get 200, and Ann's leaving gets 204. NOTES.md says that "a lab can
delete its results and runs, or leave, even when they've filled the server's memory". To do either,
it has to be able to log in.

**What happened.** Steps 4 and 5 get 503, "it can't be done now", while `/healthz` gets 200. The
logins were still refused after ten minutes of trying. So a lab with no live session can't make
room, and Bob, who saved nothing, is locked out too. A session from before can still read, and
delete runs. Logins came back once Ann had deleted 50 that way.

| `STET_MEMORY` | Before the restart | After it |
|-|-|-|
| 80M, 100M | Logins and leaving get 503 | Logins get 503 (tried at 100M) |
| 256M | Both work | Logins get 507, and leaving works |
| 512M | Both work | Logins and leaving get 503 |
| 1024M | Logins work | Logins and leaving get 503 |

### For the owner to decide
NOTES.md allows each of these, but each could hurt someone. The first three use the design for 9
tubes, 1 positive and pools of 3, with S1 to S9. A1 to A6 hold tubes 147, 258, 369, 123, 456 and
789. Results are given from A1, and `?` is inconclusive.

1. **Positive wells, nobody positive, and no warning.** Post `- + - - ? ?`, retest S5 as negative,
   and reread A5 as positive and A6 as negative. The wells now single out S5, but the run is
   `complete` with nine negatives, and `contradicted_wells` is empty. It's the same with no reread,
   if S5 and S8 are both retested as negative, which leaves A2 unexplained. Should a run show that
   its retests and its wells disagree?
2. **A reread that disagrees can't be acted on** (NOTES.md's first question). Post `? - - - - -`,
   and reread A1 as positive. S1, S4 and S7 stay negative, and a retest of S1 gets 409. Had A1 been
   positive at first, all three would have been retested. The run's `contradicted_wells` has A1,
   but the list of runs just says `complete`, and `answers.csv` says `S1,negative,pools`. Likewise,
   after `- + - - ? -` and a reread of A5 as negative, S5 stays positive though it's in a negative
   well.
3. **A reread can call a second positive with no retest** (NOTES.md's second question). Post
   `- + - - ? ?`, retest S5 as positive, and reread A5 as negative. The run is `complete` with S5
   and S8 positive, and no contradicted well. S8's only evidence is A2, which S5 already explains.
4. **Anyone who can reach the server can fill it.** Signing up is open, and one lab within its
   quotas filled 1024M with 981 runs. With the bug above, that can lock every lab out.

### What else was tried, with nothing found
- 9,960 random runs on 830 designs, against a separate model, with short racks, misread and
  inconclusive wells, too many positives, rereads and retests. Sheets, batches, lists of barcodes
  and exports all matched. Small designs were checked for disjunctness by trying every set.
- 12,877 searches at a low effort and 526 at the default, up to the largest numbers. None failed,
  and the longest took 12 seconds. A third lab's search went ahead of two labs' backlogs.
- 10,000 samples with 98 positives, and with 10,000 wells. Each post took under 0.2 seconds.
- Odd JSON, well names, barcodes, names, plate numbers and paging.
- No token, another lab, its key, a revoked key, and a name signed up again after its lab left.
- Repeats, an `Idempotency-Key` reused for another request, and racing rereads and results.
- SIGKILL and SIGTERM during writes and searches, which lost nothing that was acknowledged.
- A data folder reached by a link, which works. A second server on the same data, and a journal
  that's cut short, are both refused at the start.

## 2027-01-07, a second review, of 2621fea
The code is the same as above, and this review looked where that one didn't. One new bug was found,
and four more gaps are for the owner. All were seen in `stet build`'s program.

### Bug: once a lab has filled the memory with runs, the server can't be restarted
**Input.** Start with `STET_MEMORY=512M` and no data.
1. Sign up `ann`, and ask for `{"tubes": 10000, "max_positives": 0, "max_pool_size": 10000}`.
2. Start runs of the barcodes `S000000001` to `S000010000` until one is refused. About 826 get 201,
   which is within her quota.
3. Stop the server with SIGTERM, and start it with the same settings.

**Right answer.** It serves the data that it was serving before, and Ann can delete runs. NOTES.md
says that when memory is full, "every lab's writes then get 507", and that "a lab can delete its
results and runs, or leave, even when they've filled the server's memory".

**What happened.** `/healthz` got 200, and about a second later the server exited with 2: "the
loaded data leaves no room to serve requests within the 512 MiB memory limit". It did that on each
of three starts. So no lab can read a sheet or an answer, or make room, until the operator finds it
more memory. Anyone who can sign up can bring that about. Nothing was lost: with the 632M that the
message asks for, all 826 runs were there, and their design could be deleted.

The exit is the library's, but it counts as a bug because the program accepted that data under the
same limit. The first review's runs had barcodes of 40 characters, and those do restart.

| `STET_MEMORY` | Runs | After the restart |
|-|-|-|
| 128M, 256M | Until refused | Stays up. Deleting the design gets 507 for about 30 s, and then works |
| 320M | 503, until refused | Exits with 2 |
| 512M | 810, with none refused | Stays up |
| 512M | 826, until refused | Exits with 2 |
| 1024M | 1,693 in two labs, until refused | Exits with 2, and asks for 1276M |

The first review's bug is still open: at 256M, logins got 503 throughout 140 seconds of trying.

### For the owner to decide
README.md or NOTES.md allows each of these. The numbers go on from the first review's.

5. **A reread with no `plate` can answer the wrong sample, for good.** Use 200 tubes, 200 positives
   and pools of 1, with S1 to S200. Post A5 of plates 1 and 2 as inconclusive, and the rest as
   negative. Read plate 2 again, and post `{"well": "A5", "result": "negative"}`. It gets 200, and
   the export has `S5,negative,pools`, though S5 is on plate 1 and was never read. Its true result
   then gets 409, as a reread or as a retest. First results can't go wrong that way, since they need
   every well. Should `plate` be required when a design has more than one?
6. **One misread well can give a batch a false positive, with no warning.** With 9 tubes, 1 positive
   and pools of 3, say that only tube 5 is positive, and A6 is misread: `- + - - + +`. The report
   has 5 and 8 positive, nothing to retest and no contradicted well. A run retests both.
7. **Two designs that the disk refuses hold up every lab's searches.** With the server's files
   limited to 1.5 MB, two labs each asked for 10,000 tubes, 98 positives and pools of 10,000. A
   third lab's design for 9 tubes was still `waiting` after two minutes, though small writes were
   being saved. It was ready 2 seconds after one of the large ones was deleted. Rule 6 says that
   another lab's backlog doesn't hold a search up.
8. **A lab can't shut out a technician who has left.** They all share one password, which no route
   changes, and no route ends another's session. That password also makes keys, and deletes the lab
   with all its data. And a lab's 21st login silently ends one of its other sessions, which neither
   README.md nor NOTES.md mentions.

### What else was tried, with nothing found
- Data saved by the first release (81b2e6f), opened by 83a5400 and then by this one. Designs,
  sheets, reports, keys and repeats were unchanged. The first release refuses data that has runs.
- 40 callers at once with the largest design's runs, sheets, results and rereads, during two long
  searches, on four cores and on one. All were right, and another lab's reads took under 0.1 s.
- 10,000 retests posted one at a time, and then SIGKILL. None was lost, and the data took 18 MB.
- Races for the last of the 200 designs, 1,000 runs and 10,000 batches, and paging while deleting.
- 300 labs with three searches each, of which 100 labs left, and then SIGKILL.
- Memory filled with the largest designs or batches, at 128M, and then a restart.
- A disk that refuses writes and then has room. Just the acknowledged runs were kept.
- One `Idempotency-Key` sent by two keys and two sessions of a lab, which all share it.
- Bodies that are chunked, cut short, compressed, in UTF-16 or have a byte order mark. Each was read
  rightly or refused. No barcode, name, password or token reached the log.
- Pool counts for 25 common requests. Allowing larger pools never took more of them.
