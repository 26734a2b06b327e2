# Reviews

## 2027-01-06, at 110fd39, after moves were added

**No bug found.**

### What was tried, on the built server
- About 42,000 random new panels, drafts of both kinds, approvals, moves and retirements, with kills
  in between, against a model written for this review. Verdicts, loads, `overloads` and lists agreed.
- Twelve callers moving and approving at once, through twelve kills. There was no overload, loop or
  wrong total, and none of 13,275 acknowledged approvals was lost.
- Strangers, an electrician's move, repeats under a key across a restart, moves at the daily limit,
  odd crew settings, and a second server on the same folder, which refuses to start.
- Odd JSON, amps, ids, queries, labels and names, such as misspelled and repeated members, `1e400`,
  `10.005`, a 400 KB id, and ß beside SS.
- Moves of 850 of the largest panels, and of 6,000 at 50 deep, each in under a second. Also moves and
  restarts with memory nearly full, and each data file cut short, altered or removed.

### Gaps, for the owner to decide
Each was seen. None breaks the spec or the ticket, and most are already in README.md or NOTES.md.

1. **A move doesn't record what it replaced.** Move LP from TEMP to MDP, and no route shows who did
   it, when, or that TEMP ever fed it. The log has the caller and the panel, but neither feeder. So
   after a mistaken move, the loads count on the wrong feeders, and nothing says where the panel was.
2. **A new panel's capacity and source are never put to a master.** Ann enters a 600 A feeder from the
   supply, and drafts 500 A. `changes.feeder_amps` is null, and the approval goes through. If she
   meant 60 A, or it's really a subpanel, nothing in the draft calls attention to that.
3. **A feed breaker that's entered with amps counts its subpanel twice, without warning.** LP has a
   continuous 32 A, which counts as 40 A. Enter its breaker in TEMP as a continuous 40 A, and TEMP
   carries 90 A. Once LP is moved away, TEMP still carries 50 A. That can refuse a safe schedule.
4. **A refused move can happen later, by a retry.** One that got 409 `overloaded` got 200 under the
   same `Idempotency-Key`, once there was room. README.md says so of approvals.
5. **Retired panels can hold up a move for good.** A live panel with a chain of 49 retired ones below
   it gets 422 `too_deep` under any other panel. They aren't in `GET /panels`, the refusal doesn't
   name them, and they can't be moved out of the way.
6. **A very large move is refused, and changes nothing.** 1,000 of the largest panels got 413
   `too_large`. With `STET_MEMORY=256M`, 600 got 507 `over_memory`, though the data took only half of
   that. Of panels with 42 circuits, 20,000 moved in 1.4 s, and 45,000 got 413 `over_memory`.
7. **After a kill, a data file that was cut short still opens.** With half of `state.1` gone, the server
   started with 25 of 32 panels, and without the last move. Only a line in the log about a torn write
   hinted at it. After a clean stop, the same cut is refused.
8. **Names can look alike.** "МDP" with a Cyrillic М, and "MDP" with U+2800 after it, are both accepted
   beside "MDP". A master who picks by name could move a panel to the wrong one.
