# Panel schedules

This is an HTTP service for the crew on a building job. Electricians draft panel schedules, which say
what breaker is in each slot of a panel, and a master electrician approves or returns them. A draft is
refused if a breaker is misplaced. Approval is refused if any phase of any feeder back to the supply
would be overloaded, with continuous loads counted at 125 percent. A feeder is the cable that powers a
panel, and a continuous load is one that runs for hours at a time.

## Running it

Build the server, and start it with Mia as the master and Ann as an electrician.

```sh
stet build
MASTERS=mia:mia-0123456789abcdef ELECTRICIANS=ann:ann-0123456789abcdef tmp/main
```

It listens on 127.0.0.1:8080, and keeps its data in the folder data.
[Looking after the server](#looking-after-the-server) has the other settings.

## An example

Run this in a second terminal. Ann enters a panel, and drafts a two-pole heater for it. Mia approves it.

```sh
call() { who=$1 route=$2; shift 2
  curl -s "127.0.0.1:8080$route" -H "Authorization: Bearer $who-0123456789abcdef" "$@"; }
id() { cut -d '"' -f 4; }

panel=$(call ann /panels --json '{"name": "MDP", "fed_from": null, "feeder_amps": 100, "slots": [
  {"number": 1, "column": 1, "row": 1, "phase": "A"}, {"number": 2, "column": 2, "row": 1, "phase": "A"},
  {"number": 3, "column": 1, "row": 2, "phase": "B"}, {"number": 4, "column": 2, "row": 2, "phase": "B"}]}' | id)

draft=$(call ann /panels/$panel/drafts --json '{"based_on": 0, "circuits": [
  {"label": "Heater", "slots": [1, 3], "amps": 64, "continuous": true}]}' | id)
call mia /drafts/$draft/approve -X POST
```

The heater counts as 80 A on phases A and B, so there's no room to add a 25 A pump:

```sh
draft=$(call ann /panels/$panel/drafts --json '{"based_on": 1, "circuits": [
  {"label": "Heater", "slots": [1, 3], "amps": 64, "continuous": true},
  {"label": "Pump", "slots": [2], "amps": 25, "continuous": false}]}' | id)
call mia /drafts/$draft/approve -X POST
```
```json
{"error":"overloaded","message":"phase A of the 100 A feeder to MDP would carry 105 A",
 "overloads":[{"panel_id":"…","panel_name":"MDP","phase":"A","load_amps":105.0000,"feeder_amps":100.00}]}
```

## Using it

Everyone signs in by sending their token, as the example does. NOTES.md has the finer rules.

| Route | Who | What it does |
|-|-|-|
| `POST /panels` | Crew | Adds an empty panel |
| `GET /panels/:id` | Crew | Shows a panel, its approved schedule and its loads |
| `POST /panels/:id/drafts` | Crew | Proposes a whole schedule or an amendment |
| `GET /drafts/:id` | Crew | Shows a draft and the decision on it |
| `POST /drafts/:id/approve` | Master | Puts a draft in force |
| `POST /drafts/:id/return` | Master | Returns a draft, with a reason |
| `POST /drafts/:id/withdraw` | Its author | Takes a draft back |
| `GET /panels` | Crew | Lists the panels that aren't retired |
| `GET /drafts` | Crew | Lists drafts, oldest first |
| `POST /panels/:id/move` | Master | Moves a panel to another feeder |
| `POST /panels/:id/retire` | Master | Retires a panel |
| `GET /healthz` | Anyone | Says that the server is up |

### Entering a panel

Send `name`, `fed_from` (a panel's id, or null for the supply), `feeder_amps` and `slots`. Each slot has
a `number`, a `column`, a `row` and a `phase`. Give each supply leg the same letter in every panel,
whatever is stamped on its bus. A panel has up to 200 slots, on phases A, B and C, and panels go up to
50 deep. Amps go up to 100,000, with two decimal places.

A panel starts with no circuits, at `revision` 0, and each approval adds one to that. Its `feeders` show
the load on each feeder from its own back to the supply.

### Drafting a schedule

Every draft has `based_on`, which is the panel's revision. For a whole schedule, send all its `circuits`,
and send `feeder_amps` or `slots` to change those too. A draft is never edited: to change one, or an
approved schedule, write another.

Each circuit has a `label`, its `slots`, its `amps` and whether it's `continuous`. A breaker with
several slots needs them to be adjacent and on different phases. Slots are adjacent if they're in one
column and in consecutive rows. Enter a breaker that feeds a subpanel with 0 amps, since the subpanel's
own circuits already count upstream.

### Amending a schedule

An amendment is a draft that changes a few circuits, and leaves the rest of the panel as it is when
it's approved. Send `based_on` with `remove`, `add` or both.

`remove` lists slot numbers, and takes out the whole breaker in each. `add` lists circuits, which go
last, and may use the freed slots. Each list has up to 200, and they can't both be empty. The draft is
shown with `add` as sent, and `remove` as the whole circuits that were there, lowest slot first, in
place of `feeder_amps`, `slots` and `circuits`.

### Reading a draft

While a draft is pending and up to date, it shows `feeders_if_approved`, which has the loads that its
approval would leave, and `changes`.

`feeders_if_approved` goes by the draft's own feeder and slots, so read `changes` too. It compares
them with the panel's schedule in force. `feeder_amps` is null if they're equal. `slots` has each slot
that's added, removed, moved or put on another phase, lowest first, with null where there's no such slot.
`circuits` has those in force that would go, and those that would be new, lowest slot first. An edited
circuit is in both. Two are the same if they differ only in the order of their `slots`.

```json
{"feeder_amps":{"from":60.00,"to":600.00},
 "slots":[{"number":4,"from":{"column":2,"row":2,"phase":"B"},"to":null}],
 "circuits":{"removed":[{"label":"Pump","slots":[4],"amps":15.00,"continuous":false}],"added":[]}}
```

Any approval on its panel puts a whole schedule out of date. An amendment goes out of date only when
an approval changes a slot of a circuit that it removes or adds: the circuit in that slot, its place,
its phase, or whether it exists. It stays so even if that's reversed, and the refusal names the lowest
such slot.

### Deciding a draft

A master approves a draft, which makes it the panel's next revision, or returns it with a `reason` of up
to 2,000 characters. Until then, its author can withdraw it. An approval counts every load that's in
force, including those that were approved after the draft was written.

### Listing panels and drafts

The list of drafts can be filtered by `?panel=` and by `?status=`, which is `pending`, `approved`,
`returned` or `withdrawn`. `?panel=` takes the id of a panel, even a retired one, or else gets 422
`no_such_panel`. A listed draft's `is_up_to_date` is true if it would show `changes`.

A page has up to 50 rows, unless `?limit=` gives another number from 1 to 200. For the following page,
send its `next` as `?from=`, with the same filters. A `next` still works after a restart, and after its
draft is decided or its panel retired. A `from` that the list can't continue from, such as one from
other filters, gets 400 `bad_request`. An empty `panel`, `status` or `from` counts as not sent. An
unknown parameter gets 400 `unknown_name`. Only the lists read their queries.

### Moving a panel

A master moves a panel by sending its new `fed_from`, which is a panel's id, or null for the supply.

A move needs no draft. Every panel below goes with it, even a retired one, and their load leaves the
feeders that no longer serve them for those that now do. It changes no schedule and puts no draft out
of date, so an old feed breaker stays until a draft removes it. `fed_from` is refused as it is for a
new panel. A move is also refused if the panel is `retired`, if `fed_from` is the panel or one below it
(`feeds_itself`), if any panel would be `too_deep`, or if a feeder would be `overloaded`, with the
`overloads` that an approval gives.

Wherever a single panel is shown, it has `last_move`, with `from` (its `fed_from` just before), `by` and
`at`. Only the latest move is kept. Only one that changes the panel's own `fed_from` counts, so the panels
that go along keep theirs. It's null if the panel hasn't been moved since the server began to record that.

A move is saved as one change, which rewrites each panel that goes with it, and other writes wait for
it. How many panels one move can take depends on the machine. About 900 of the largest panels fill the
64 MiB that a change may write (413 `too_large`). A move can also run out of CPU time (422 `over_cpu`)
or of memory (413 or 507 `over_memory`). Nothing is saved then.

### Retiring a panel

A master can retire a panel once it has no circuits, and every panel that it feeds is retired. That
frees its name and takes it off the list of panels. It and its drafts can still be read.

### Names, labels and reasons

A new panel's name may have only letters, marks, numbers, punctuation, symbols and the ordinary space,
and nothing that Unicode calls default ignorable. Otherwise the reply is 400 `bad_request`, with the
first such character's code, as in "U+200B". Lookalikes, such as a Cyrillic М for a Latin M, or
U+2800 (the blank Braille pattern) for a space, are allowed and still make different names. Panels
that are already stored keep their names.

Every label that's sent in a new draft follows the same rule, and is the `field` of its refusal. A
return's `reason` needs at least one of those characters other than the space, and the rest of it is
free. Stored labels and reasons stay as they are, and a pending draft that has such a label can still be
approved. An amendment can leave that circuit or remove it, but a new whole schedule has to relabel it.

### Refusals

A refusal has an `error` code, a `message`, and the `field` at fault if there is one.

| Status | `error` |
|-|-|
| 422, for a breaker | `no_such_slot`, `slot_empty`, `slot_taken`, `not_adjacent`, `same_phase` |
| 422, for a panel | `no_such_panel`, `no_such_phase`, `phases_changed`, `too_deep`, `feeds_itself` |
| 409 | `overloaded`, `out_of_date`, `already_decided`, `name_taken`, `in_use`, `retired` |
| 429, for a panel or a draft that's otherwise right | `daily_limit` |

`/approve`, `/withdraw` and `/retire` take no body, an empty one, or `{}`. A member gets 400
`unknown_name`, as an unknown one does on every write, and any other body gets 400 `bad_request`.

### Retrying a write

To retry a write safely, send it with an `Idempotency-Key` header. Once it's been saved, a repeat
under that key gets the first reply, for a day, and a different request gets 409 `key_reused`. A
refusal isn't remembered, so its repeat runs again: an approval or a move that was refused as
`overloaded` goes through under the same key once there's room. Once the server's memory is half full,
a reply of over 2,000 bytes isn't kept. Its repeat isn't done again either, but gets 409 `already_done`.

## Looking after the server

Set `HOST` and `PORT` to change where the server listens.

### The crew

`MASTERS` and `ELECTRICIANS` are the crew, as `name:token` pairs with commas between them, or as a
JSON object from tokens to names. Use random tokens. The server won't start if one is under 16 bytes.
To add or remove someone, change the list and restart.

### The daily limit

Each person, master or not, may add 1,000 panels and drafts, counted together, in one UTC day. Set
`DAILY_LIMIT` to change that, to a whole number from 1 to 1,000,000. The count goes by name, and
survives a restart. Refusals and repeats don't count, and withdrawing, returning or retiring gives
nothing back. Reading, approving, returning, withdrawing, moving and retiring are never limited.

### The data

The data is in the folder that `DATA` names, or else in data, below where the server was started. If
that folder is missing, the server starts an empty job. Once a job has begun, set `DATA_THERE=1`, and the
server refuses to start instead.

After a kill, a data file that was cut short still opens, without its last writes. `/healthz` only says
that the server is up, and can give 200 while nothing can be saved.

### Memory

Every panel and draft is also held in memory, for good: up to about 90 KB each, or 170 KB for an
amendment that replaces 200 circuits. When that fills three quarters of `STET_MEMORY` (the machine's
memory), writes start to get 507 or 503. Restart the server with more.

## What's proved, and what's tested

`stet prove --thorough` checks the proofs, and `stet test --thorough --scripts` runs the tests.

### What's proved of the stored data

These hold for every route, starting from an empty store:
- No phase of any feeder is overloaded. Its load is the sum of the approved circuits in its own panel
  and every panel downstream, each counted once, at 125 percent if it's continuous.
- A panel's feeders are its own and then all those of the panel that feeds it, back to the
  supply, with no loop or gap. There are at most 50.
- Only a caller with the master's role moves a panel. Apart from `last_move`, a move changes nothing
  else about that panel or those below it, and no draft.
- Whenever a panel's `fed_from` changes, its `last_move` says what it was, who changed it and when. A new
  panel has none, and nothing else changes it.
- A panel has no phase that any panel upstream lacks, and its phases never change.
- In every stored schedule, each breaker is in adjacent slots on different phases, which no other
  breaker has.
- A draft is approved or returned only by a caller with the master's role, and withdrawn only by its
  author. It's decided once, and is never rewritten or deleted.
- A panel's circuits, slots, capacity, `revision` and `approved_draft` change only when a draft is
  approved. Each approval adds one revision. A whole schedule becomes that revision. An amendment
  takes out the circuits that it shows, which are all there, puts its own last, and leaves the rest.
- Every circuit in force is in a draft that was approved for its panel.
- A draft is based on its panel's latest revision when it's written, and a whole schedule still is when
  it's approved. No two whole schedules on the same revision of a panel are both approved.
- An amendment isn't approved if an approval has changed one of its slots since it was written, even if
  that was changed back. Changes to other slots don't put it out of date.
- Only a caller with the master's role retires a panel. It then has no circuits, and every panel below
  it is retired too. It never changes again, except to move along with the panel that feeds it.
- Each new panel or draft adds one to its author's count for that UTC day, and nothing else changes
  a count. No entry takes a count past the limit, and nobody on the crew can change the limit.
- A new panel's name has only characters that the Unicode library calls printable and not default
  ignorable. A panel's name never changes.
- Each label in a new whole schedule, or in a new amendment's `add`, has only those characters too. A new
  reason has at least one of them other than the space.

### What's proved of each change

A server that refused everything would keep those rules, so it's also proved when each change is
accepted, and what it stores. A live panel is one that isn't retired.

| Change | It's accepted just when | It stores |
|-|-|-|
| A new panel | Its name has only allowed characters, no live panel has that name, its author is under today's limit, and `fed_from` is null, or a live panel less than 50 deep that has its phases | The name, capacity and slots that were sent, under the panel that `fed_from` named |
| A whole schedule | Its labels have only allowed characters, its panel is live and at `based_on`, the phases are the same, the breakers are rightly placed, and its author is under today's limit | What was sent, with the panel's own slots and capacity where none were given |
| An amendment | The labels in `add` have only allowed characters, its panel is live and at `based_on`, each slot in `remove` has a breaker, `add` is rightly placed once those are gone, and its author is under today's limit | `add` as sent, and each of those breakers once, lowest slot first. It starts up to date |
| An approval | A master asks, the draft is pending and up to date, its panel is live, and no feeder would be overloaded | The decision, with who and when |
| A return | A master asks, the draft is pending, and the reason has an allowed character other than the space | The same, with the reason that was sent |
| A withdrawal | Its author asks, and the draft is pending | The decision, with who and when |
| A move | A master asks, the panel is live, and `fed_from` is null, or a live panel that has its phases and isn't it or below it. Also, no panel would be over 50 deep, and no feeder overloaded | The panel under `fed_from`, with its `last_move`, and each one below it still under its own. No other panel changes, nor any schedule, draft or daily count. If it's refused, or is already there, nothing changes |
| Retiring | A master asks, and the panel has no circuits and feeds no live one | The panel as it was, retired |

### What's proved of what the crew reads

- A single draft or panel is shown as it's stored, including a draft's status and decision, and a
  panel's `fed_from` and `last_move`.
- A panel's `feeders` show the true loads, under the right names.
- If nothing changes in between, a master's approval succeeds just when none of `feeders_if_approved`
  is marked overloaded. It leaves each of those feeders with the load and the capacity that were shown.
- A draft has `changes` and `feeders_if_approved` just when the list of drafts says `is_up_to_date`.
  Nothing else in `GET /drafts` or `GET /panels` is proved.
- `changes` gives every difference that the approval would make to the panel's feeder, slots and
  circuits, apart from their order, and nothing else. Each slot and circuit comes once, lowest first.

### Where the proofs stop

The proofs trust the library that stores the rows, and the figures that the crew
entered. They go from a request that has been read into values to a reply that's yet to be written as
JSON. The table is about the change itself, when it runs to its end. It's only tested that a route makes
its change, refuses nothing more, and acts on and shows the draft or panel that was asked for. A valid
request can still fail for lack of disk, memory or time, and so can a move of too many panels at once.

### What's checked as the server runs

Sizes and ranges are checked as a request is read, and so is the rule that no two slots share a number
or a place. The limit of 200 circuits is checked when an amendment is applied. The rules in
src/state/rules.stet are checked on every write, besides being proved.

### What's only tested

- Only tests cover which name and role a token gets, that a short token stops the server from starting,
  and that the limit is the one in `DAILY_LIMIT`.
- Reading and writing JSON is only tested. That includes which kind of draft a request is taken for, the
  400 for one that mixes the kinds or amends nothing, and that a body that's refused changes nothing.
- The lists of panels and drafts are only tested, with their filters and cursors.
- Only tests cover which names count as the same, and which characters the library allows. They try
  every code point.
- Which refusal is given, and what it says, is only tested. That includes its `overloads`.
- Only tests cover repeats under an `Idempotency-Key`, simultaneous requests, opening older data or a
  missing folder, and surviving crashes and disk faults.

The whole server is also compared with a plain model, on generated trees of panels in seven layouts,
with moves and both kinds of draft, and under small daily limits. Each rule on the data is shown to
refuse a bad change.
