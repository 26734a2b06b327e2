# Reviews

## 2027-01-06, at 110fd39, after moves were added

**No bug found.**

### What was tried, on the built server
- About 42,000 random new panels, drafts of both kinds, approvals, moves and retirements, with kills
  in between, against a model written for this review. Verdicts, loads, `overloads` and lists agreed.
- Twelve callers moving and approving at once, through twelve kills. There was no overload, loop or
  wrong total, and none of 13,275 acknowledged approvals was lost.
- Strangers, an electrician's move, repeats under a key across a restart, moves at the daily limit,
  odd crew settings, and a second server on the same folder, which refuses to start.
- Odd JSON, amps, ids, queries, labels and names, such as misspelled and repeated members, `1e400`,
  `10.005`, a 400 KB id, and ß beside SS.
- Moves of 850 of the largest panels, and of 6,000 at 50 deep, each in under a second. Also moves and
  restarts with memory nearly full, and each data file cut short, altered or removed.

### Gaps, for the owner to decide
Each was seen. None breaks the spec or the ticket, and most are already in README.md or NOTES.md.

1. **A move doesn't record what it replaced.** Move LP from TEMP to MDP, and no route shows who did
   it, when, or that TEMP ever fed it. The log has the caller and the panel, but neither feeder. So
   after a mistaken move, the loads count on the wrong feeders, and nothing says where the panel was.
2. **A new panel's capacity and source are never put to a master.** Ann enters a 600 A feeder from the
   supply, and drafts 500 A. `changes.feeder_amps` is null, and the approval goes through. If she
   meant 60 A, or it's really a subpanel, nothing in the draft calls attention to that.
3. **A feed breaker that's entered with amps counts its subpanel twice, without warning.** LP has a
   continuous 32 A, which counts as 40 A. Enter its breaker in TEMP as a continuous 40 A, and TEMP
   carries 90 A. Once LP is moved away, TEMP still carries 50 A. That can refuse a safe schedule.
4. **A refused move can happen later, by a retry.** One that got 409 `overloaded` got 200 under the
   same `Idempotency-Key`, once there was room. README.md says so of approvals.
5. **Retired panels can hold up a move for good.** A live panel with a chain of 49 retired ones below
   it gets 422 `too_deep` under any other panel. They aren't in `GET /panels`, the refusal doesn't
   name them, and they can't be moved out of the way.
6. **A very large move is refused, and changes nothing.** 1,000 of the largest panels got 413
   `too_large`. With `STET_MEMORY=256M`, 600 got 507 `over_memory`, though the data took only half of
   that. Of panels with 42 circuits, 20,000 moved in 1.4 s, and 45,000 got 413 `over_memory`.
7. **After a kill, a data file that was cut short still opens.** With half of `state.1` gone, the server
   started with 25 of 32 panels, and without the last move. Only a line in the log about a torn write
   hinted at it. After a clean stop, the same cut is refused.
8. **Names can look alike.** "МDP" with a Cyrillic М, and "MDP" with U+2800 after it, are both accepted
   beside "MDP". A master who picks by name could move a panel to the wrong one.

## 2027-01-06, at 4b15158, where the review above didn't look

**No bug found.**

### What was tried, on the built server
- Upgrades. Three earlier versions were built (cd67399, b443924 and d2ba03a), and 20 random jobs went
  up and down through them, after clean stops and after kills. Each panel and draft read as before,
  and the loads added up. The two oldest refuse newer data, and leave it whole. A key and a daily count
  also outlasted an upgrade, and 600 large old drafts outlasted a kill at ten points in the start.
- Paging past 11,998 retired panels, and through the pending drafts while deciding them, with a kill
  after each page. Also cursors from another list, and filters that were empty, doubled or huge.
- One key shared by two people, by two drafts, and by eight requests at once. Also retries after a
  hang-up, a repeat by a master who had been demoted, and a repeat of a move that had changed nothing.
- Every breaker of one to three slots, in both kinds of draft, in a layout with gaps, odd numbers and
  a phase twice in a row (3,768 requests). Also other methods and disguised paths for an approval.
- The data replaced, overwritten, removed and renamed while in use, or reached through a link, and a
  disk that refused to grow a file. Fifteen kills while large moves made the store rewrite its files
  lost no acknowledged draft, and nor did a copy of the folder taken in each round.
- 220 of the largest amendments, 50 deep, read by 100 callers at once, and a refusal with 150
  `overloads`. With memory full of those, reading, deciding and restarting still worked.

### More gaps, for the owner to decide
Each was seen. None breaks the spec or the ticket. README.md touches on 12, 14 and 15.

9. **An approval ignores its body.** Mia sends `{"approved": false, "reason": "wrong breaker"}` to
   `/approve`, and gets 200, with the draft in force. Nothing says to send that, but a route that
   takes a body refuses a member that it doesn't know. A `reason` sent to `/withdraw` is dropped too.
10. **A missing data folder starts an empty job.** Rename the folder and restart, and the server comes
    up with no panels, and refuses nothing. `DATA` is relative by default, so starting it from another
    folder would do the same.
11. **`/healthz` says 200 while nothing can be saved.** With `state.1` replaced by a copy of itself
    while in use, writes got 503 and the health check still passed. A restart lost nothing.
12. **Full memory doesn't always give 507.** With `STET_MEMORY=256M`, the largest amendments mostly got
    503 with `Retry-After: 1`, 150 times running, so a client that obeys it keeps trying. Sent under
    keys, only 638 fit, against 1,115 without. So one person can get there within a day's limit.
13. **A list doesn't refuse a wrong cursor or filter.** `?from=` with a draft's id, or a `next` that was
    cut short, gives the first page again, so a client that pages that way never ends. `?panel_id=`,
    as the member is named in a draft, lists every panel's drafts. `?panel=` with a panel's name in
    place of its id gives an empty list, which reads as "nothing is waiting".
14. **Text can be blank to the eye, or misleading** (see 8). A panel can be named just U+2800, and
    "LP 1" is accepted again with two spaces. A label or a return's reason can be just U+200E, and a
    label can hold U+202E, which makes "01" show as "10" to the master.
15. **A short token can be guessed.** `MASTERS=mia:1` starts, and 5,000 wrong tokens in 0.7 s weren't
    slowed down. README.md asks for 16 bytes, but the server doesn't insist.
