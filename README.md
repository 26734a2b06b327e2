# Panel schedules

An HTTP service where electricians draft panel schedules, and a master electrician approves or
returns them. A draft is refused if a breaker is misplaced. Approval is refused if any phase of any
feeder back to the supply would be overloaded, with continuous loads counted at 125 percent.

## Running it

    stet build
    MASTERS=mia:mia-0123456789abcdef ELECTRICIANS=ann:ann-0123456789abcdef tmp/main

`MASTERS` and `ELECTRICIANS` are the crew, as `name:token` pairs with commas between them. Use random
tokens of 16 bytes or more. To add or remove someone, change the list and restart. It listens on
`HOST` and `PORT` (127.0.0.1:8080), and keeps its data in the folder `DATA` (data).

## An example

Ann enters a panel, and drafts a two-pole heater for it. Mia approves it.

```sh
call() { who=$1 route=$2; shift 2
  curl -s "127.0.0.1:8080$route" -H "Authorization: Bearer $who-0123456789abcdef" "$@"; }
id() { cut -d '"' -f 4; }

panel=$(call ann /panels --json '{"name": "MDP", "fed_from": null, "feeder_amps": 100, "slots": [
  {"number": 1, "column": 1, "row": 1, "phase": "A"}, {"number": 2, "column": 2, "row": 1, "phase": "A"},
  {"number": 3, "column": 1, "row": 2, "phase": "B"}, {"number": 4, "column": 2, "row": 2, "phase": "B"}]}' | id)

draft=$(call ann /panels/$panel/drafts --json '{"based_on": 0, "circuits": [
  {"label": "Heater", "slots": [1, 3], "amps": 64, "continuous": true}]}' | id)
call mia /drafts/$draft/approve -X POST
```

The heater counts as 80 A on phases A and B, so there's no room to add a 25 A pump:

```sh
draft=$(call ann /panels/$panel/drafts --json '{"based_on": 1, "circuits": [
  {"label": "Heater", "slots": [1, 3], "amps": 64, "continuous": true},
  {"label": "Pump", "slots": [2], "amps": 25, "continuous": false}]}' | id)
call mia /drafts/$draft/approve -X POST
```
```json
{"error":"overloaded","message":"phase A of the 100 A feeder to MDP would carry 105 A",
 "overloads":[{"panel_id":"…","panel_name":"MDP","phase":"A","load_amps":105.0000,"feeder_amps":100.00}]}
```

## Routes

| Route | Who | What it does |
|-|-|-|
| `POST /panels` | Crew | Adds an empty panel, at revision 0. Send `name`, `fed_from` (a panel's id, or null for the supply), `feeder_amps` and `slots` |
| `GET /panels` | Crew | Lists the panels that aren't retired |
| `GET /panels/:id` | Crew | The approved schedule, its `revision`, and the load on each of its `feeders` |
| `POST /panels/:id/retire` | Master | Retires a panel that has no circuits and feeds no other |
| `POST /panels/:id/drafts` | Crew | Proposes the panel's whole schedule. Send `based_on` (its revision) and `circuits`, and `feeder_amps` or `slots` to change those too |
| `GET /drafts` | Crew | Lists drafts, oldest first. Filter by `?panel=` and `?status=` (`pending`, `approved`, `returned` or `withdrawn`) |
| `GET /drafts/:id` | Crew | The draft and the decision on it. While it's pending and up to date, it has `feeders_if_approved` |
| `POST /drafts/:id/approve` | Master | Puts the draft in force, as the panel's next revision |
| `POST /drafts/:id/return` | Master | Returns it. Send a `reason` |
| `POST /drafts/:id/withdraw` | Its author | Takes it back |
| `GET /healthz` | Anyone | Says that the server is up |

A draft is never edited: to change one, or an approved schedule, write another. Slots are adjacent
if they're in one column and in consecutive rows. A list takes `?limit=`, and its `next` as `?from=`.

To retry a write safely, send it with an `Idempotency-Key` header. Once it's been saved, a repeat
under that key gets the first reply, for a day, and a different request gets 409 `key_reused`. A
refusal isn't remembered, so its repeat runs again: an approval that was refused as `overloaded`
goes through under the same key once there's room.

A refusal has an `error` code, a `message`, and the `field` at fault if there is one.

| Status | `error` |
|-|-|
| 422, for a breaker | `no_such_slot`, `slot_taken`, `not_adjacent`, `same_phase` |
| 422, for a panel | `no_such_panel`, `no_such_phase`, `phases_changed`, `too_deep` |
| 409 | `overloaded`, `out_of_date`, `already_decided`, `name_taken`, `in_use`, `retired` |

Amps go up to 100,000, with two decimal places. A panel has up to 200 slots, on phases A, B and C,
and panels go up to 50 deep. NOTES.md has the decisions that the spec left open.

## What's proved, and what's tested

Proved for every route, starting from an empty store, and trusting the library that stores the rows:
- No phase of any feeder is overloaded. Its load is the sum of the approved circuits in its own panel
  and every panel downstream, each counted once, at 125 percent if it's continuous.
- A master's approval of a pending, up-to-date draft, for a panel that isn't retired, is refused only
  if a feeder would really be overloaded.
- In every stored schedule, each breaker is in adjacent slots on different phases, which no other
  breaker has. The placement check refuses nothing else.
- A draft is approved or returned only by a caller with the master's role, is decided once, and is
  never rewritten or deleted.
- A panel's circuits, slots and capacity change only to those of a draft that's being approved, and
  that was based on the panel's latest revision.

Only tested: which role a token gets, reading requests and writing replies (including the loads that
they show), keeping a panel's phases within those upstream, retiring panels, simultaneous requests,
and surviving crashes and disk faults. The whole server is also compared with a plain model of a job.
Sizes and ranges, and that no two slots share a number or a place, are checked as a request is read.
