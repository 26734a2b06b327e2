# Notes

## Open questions about the spec
- **Is 1,000 entries a day low enough for a small server?** The limit slows a stuck client, but
  nothing is deleted. A day of the largest drafts takes about 90 MB, so with 256 MB, one that goes
  unnoticed still stops everyone's writes on its third day. A lower `DAILY_LIMIT` buys more time.
- **Should a symbol that's drawn blank be refused in a name too?** Unicode counts U+2800, the blank
  Braille pattern, as a symbol, and not as default ignorable. So it's allowed, and "MDP" with one
  after it is accepted beside "MDP". A short list of such symbols could be refused as well.

## Rules that must always hold
1. No phase of any feeder is ever overloaded by what has been approved, whenever the drafts were
   written and in whatever order they were approved.
2. A continuous load counts at exactly 125 percent on every feeder back to the supply, and no more,
   however many panels it passes through.
3. A breaker sits in slots that exist, that are adjacent and on different phases, and that no other
   breaker has.
4. Only a master approves or returns a draft.
5. A panel's schedule changes only when a master approves it, and becomes just what they approved.
   Each approval adds one revision, and the panel names that draft as its `approved_draft`.
6. An approval never undoes another that the draft's author hadn't seen. A draft is based on its
   panel's latest revision, both when it's written and when it's approved.
7. A draft and the decision on it are never rewritten or lost.
8. A panel's phases are within those of every panel upstream, and never change.
9. Only a master retires a panel. It then stays retired and empty, and feeds no live panel.
10. A draft that can be approved shows every change that it makes to its panel's feeder and slots,
    and none that it doesn't make.
11. Nobody adds more panels and drafts than the limit in a UTC day, and one person's entries never
    use up another's allowance.
12. A new panel's name has only letters, marks, numbers, punctuation, symbols and the ordinary space,
    and nothing that's default ignorable. A stored panel's name never changes.

## Other rules
- A load that exactly equals a feeder's capacity isn't an overload. Nothing is rounded.
- A multipole breaker puts its full amps on each of its phases.
- A circuit has to say whether it's continuous. There's no default.
- A draft that would overload a feeder can be saved, and stays pending when its approval is refused.
  It can be approved later, once there's room.
- A draft is its panel's whole schedule, so of two on one revision, only one can be approved. The
  other is out of date, and stays pending until it's returned or withdrawn.
- A master may approve their own draft.
- One server is for one crew, and everyone who's signed in sees everything.
- A new panel needs no approval. Its slots, its capacity and what feeds it are taken as entered.
  Changing the slots or the capacity takes an approval.
- A phase letter means one leg throughout the job, with no transformers between panels.
- A subpanel's feed breaker is entered with 0 amps, just to hold its slots. Any other figure is
  counted as a load of its own.
- What feeds a panel, and which phases it has, can't be changed. Retire it and enter it again.
- Two panels can't have the same name, ignoring case, unless one is retired.
- A name with a character that isn't allowed is refused for that, even if it's also blank, too long
  or taken.
- A new `DAILY_LIMIT` applies at once, to what has already been counted that day.
- The day is that of the machine's clock. Setting it back doesn't give a day's entries again.
- Entries from before the server had a daily limit aren't counted.
- The server won't start if `DAILY_LIMIT` is set but empty, or if it has changed and the disk is too
  full to save it.
- The server won't start if a name or a token is in both `MASTERS` and `ELECTRICIANS`.
