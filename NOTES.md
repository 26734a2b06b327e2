# Notes

## Open questions about the spec
None.

## Rules that must always hold
1. No phase of any feeder is ever overloaded by what has been approved, whenever the drafts were
   written, in whatever order they were approved, and wherever their panels were moved.
2. A continuous load counts at exactly 125 percent on every feeder back to the supply, and no more,
   however many panels it passes through.
3. A breaker sits in slots that exist, that are adjacent and on different phases, and that no other
   breaker has, in whatever order drafts of both kinds were approved.
4. Every panel's feeders lead back to the supply, without a loop or a gap. Its phases are within those
   of every panel upstream, and never change.
5. Only a master approves or returns a draft, or moves or retires a panel.
6. A panel's schedule changes only when a draft is approved. A whole schedule takes its place.
   An amendment removes and adds just the circuits that it shows, and leaves the rest as it was.
   Each approval adds one revision, and the panel names that draft as its `approved_draft`.
7. An approval never undoes another that the draft's author hadn't seen. A draft is based on its
   panel's latest revision when it's written, and a whole schedule still is when it's approved. An
   amendment is never approved if one of its slots has changed since, even if it was changed back.
8. A draft that can be approved shows every change that it makes to its panel's feeder, slots and
   circuits, and none that it doesn't make.
9. A draft and the decision on it are never rewritten or lost.
10. A move changes no schedule and no draft. Whenever a panel's `fed_from` changes, its `last_move` says
    what it was, who changed it and when. Nothing else changes `last_move`.
11. A retired panel stays retired and empty, and feeds no live panel.
12. A new panel's name, and each label that's sent in a new draft, has only letters, marks, numbers,
    punctuation, symbols and the ordinary space, and nothing that's default ignorable. A new reason has
    at least one such character other than the space. A stored panel's name never changes.
13. Nobody adds more panels and drafts than the limit in a UTC day, and one person's entries never
    use up another's allowance.
14. An approval, withdrawal or retirement whose body is refused changes nothing.
15. Nobody signs in with a token under 16 bytes. The server refuses to start with one, before it
    opens its data, and its message shows no token.

## Other rules

### Panels
- A new panel needs no approval. Its slots, its capacity and what feeds it are taken as entered.
- To change which phases a panel has, retire it and enter it again.
- Two panels can't have the same name, ignoring case, unless one is retired.

### Loads
- A load that exactly equals a feeder's capacity isn't an overload. Nothing is rounded.
- A multipole breaker puts its full amps on each of its phases.
- A circuit has to say whether it's continuous. There's no default.
- There are no transformers between panels.
- A subpanel's feed breaker that's entered with more than 0 amps is counted as a load of its own.

### Drafts and decisions
- In a new draft, a member that's null counts as not sent. An empty list counts as sent.
- A draft that would overload a feeder can be saved, and stays pending when its approval is refused.
  It can be approved later, once there's room.
- A draft that's out of date stays pending until it's returned or withdrawn.
- A master may approve their own draft.
- An amendment may remove a circuit and add the same one. That only moves it to the end of the list,
  so it isn't in `changes`, and puts no other amendment out of date.
- A slot number that's outside 1 to 1,000 gets 400, in `remove` or in a circuit's `slots`.
- An amendment that's wrong in both `remove` and `add` is refused for `remove`.

### Moves
- A retired panel that would end up more than 50 deep holds up a move, as a live one does.
- Moving a panel to where it already is changes nothing. It gets 200, or 409 if the panel is retired.
- A move that's wrong in several ways is refused for the first of these: the panel is retired,
  `fed_from` is the panel or one below it, a new panel couldn't have that `fed_from`, a panel below
  would be too deep, and a feeder would be overloaded.

### Requests
- One server is for one crew, and everyone who's signed in sees everything.
- A name or a label with a character that isn't allowed is refused for that, even if it's also blank,
  too long or taken. A draft is refused for its first such label, before its panel is looked at.
- A body of just spaces or line breaks isn't empty, so it gets 400.
- A list's `limit` may change from one page to the next.
- A list refuses an unknown parameter even if it's empty, and names the first as the `field`.

### The daily limit and the crew
- A new `DAILY_LIMIT` applies at once, to what has already been counted that day.
- The day is that of the machine's clock. Setting it back doesn't give a day's entries again.
- Entries from before the server had a daily limit aren't counted.
- The server won't start if `DAILY_LIMIT` is set but empty, or if it has changed and the disk is too
  full to save it.
- The server won't start if a name or a token is in both `MASTERS` and `ELECTRICIANS`.
