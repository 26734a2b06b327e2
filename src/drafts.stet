// The routes for drafts.
import error
import format
import json { Json }
import server/http { Created, Reply, Request, Response, SignedIn, Staff }
import server/verbs { Verbs }
import ./bodies { NoBody }
import ./changes { Changes }
import ./feeders { FeederView }
import ./lists { Cursor, PageSize }
import ./sent { SentCircuits, SentSchedule }
import ./proposal { Proposal }
import ./schedule { Capacity, Circuits, Layout, Schedule, SlotNumbers }
import ./state { database, Draft, Overloaded, Reason, State, Status }

pub fn add_routes(edit router: http.Router<Text>) {
  router.write("POST /panels/:id/drafts", create)
  router.read("GET /drafts", list)
  router.read("GET /drafts/:id", show)
  router.write("POST /drafts/:id/approve", approve)
  router.write("POST /drafts/:id/return", send_back)
  router.write("POST /drafts/:id/withdraw", withdraw)
}

data DecisionView is Json { by: Text, at: Moment, reason: Text? }

// A whole schedule has the first three of these, and an amendment has the other two.
data ProposalView is Json {
  feeder_amps: Capacity? = none,
  slots: Layout? = none,
  circuits: Circuits? = none,
  remove: Circuits? = none,
  add: Circuits? = none,
}

fn proposal_view(proposal: Proposal) -> ProposalView {
  match proposal {
    :whole(it) => ProposalView {
      feeder_amps: it.feeder_amps,
      slots: it.slots,
      circuits: it.circuits,
    }
    :amendment(it) => ProposalView { remove: it.remove, add: it.add }
  }
}

spec fn ProposalView.shows(self, proposal: Proposal) -> Bool {
  match proposal {
    :whole(schedule) => @feeder_amps == schedule.feeder_amps
      and @slots == schedule.slots
      and @circuits == schedule.circuits
      and @remove is none
      and @add is none
    :amendment(amendment) => @remove == amendment.remove
      and @add == amendment.add
      and @feeder_amps is none
      and @slots is none
      and @circuits is none
  }
}

data DraftView is Json {
  id: Text,
  panel_id: Text,
  based_on: Int,
  author: Text,
  written_at: Moment,
  status: Status,
  decision: DecisionView?,
  proposal: format.Flat<ProposalView>,
  feeders_if_approved: List<FeederView>?,
  changes: Changes?,
}

fn view(state: State, id: Str) -> DraftView {
  // A master decides on what this shows.
  claim if succeeds {
    state.drafts.row(id) is some(draft)
      and result.proposal.value.shows(draft.proposal)
      and match state.feeders_if_approved(draft) {
        none => result.feeders_if_approved is none
        some(all) => result.feeders_if_approved is some(shown) and feeders.are_views_of(shown, all)
      }
  }

  // Those loads go by what the draft would leave, so they come with all that it changes.
  claim if succeeds {
    state.drafts.row(id) is some(draft) and match result.changes {
      none => result.feeders_if_approved is none
      some(shown) => result.feeders_if_approved is not none
        and state.panels.row(draft.panel_id) is some(panel)
        and shown.are_between(panel.schedule, draft.proposal.applied_to(panel.schedule))
    }
  }

  // An electrician wires a panel on what this says was decided.
  claim if succeeds {
    state.drafts.row(id) is some(draft)
      and result.id == id
      and result.panel_id == draft.panel_id
      and result.based_on == draft.based_on
      and result.author == draft.author
      and result.written_at == draft.written_at
      and match draft.decision {
        none => result.status is :pending and result.decision is none
        some(made) => result.status == made.outcome
          and result.decision == DecisionView { by: made.by, at: made.at, reason: made.reason }
      }
  }

  draft = error.found(state.drafts.get(id))
  panel = state.panels.get(draft.panel_id) else panic("a panel is never deleted")
  if_approved = state.feeders_if_approved(draft)
  DraftView {
    id,
    panel_id: draft.panel_id,
    based_on: draft.based_on,
    author: draft.author,
    written_at: draft.written_at,
    status: draft.status(),
    decision: draft.decision.map(made => DecisionView {
      by: made.by,
      at: made.at,
      reason: made.reason,
    }),
    proposal: format.Flat(proposal_view(draft.proposal)),
    feeders_if_approved: if_approved.map(all => all.map(feeders.view)),
    changes: if_approved.map(
      _ => Changes.between(panel.schedule, draft.proposal.applied_to(panel.schedule))
    ),
  }
}

// A whole schedule has `circuits`, and its feeder and slots stay as they are unless they're given.
// An amendment has `remove`, `add` or both.
data NewDraft is Json {
  based_on: Size,
  circuits: SentCircuits?,
  feeder_amps: Capacity?,
  slots: Layout?,
  remove: SlotNumbers?,
  add: SentCircuits?,
}

fn create(caller: SignedIn<Text>, request: Request, id: Str, new: NewDraft) -> Response {
  if new.remove is none and new.add is none {
    create_whole(caller, request, id, new)
  } else {
    create_amendment(caller, request, id, new)
  }
}

fn create_whole(caller: SignedIn<Text>, request: Request, id: Str, new: NewDraft) -> Response {
  claim before State.add_whole_schedule(_, _, _, panel_id, based_on, given) {
    panel_id == id
      and based_on == new.based_on
      and given.circuits == new.circuits
      and given.feeder_amps == new.feeder_amps
      and given.slots == new.slots
  }

  circuits = error.check_field("circuits", new.circuits, "is needed")
  sent = SentSchedule { feeder_amps: new.feeder_amps, slots: new.slots, circuits }
  database.write(request, caller, (state, tx) => {
    draft_id = tx.new_id()
    state.add_whole_schedule(tx, draft_id, id, new.based_on, sent)
    Created(view(state, draft_id)).respond()
  })
}

fn create_amendment(caller: SignedIn<Text>, request: Request, id: Str, new: NewDraft) -> Response {
  claim before State.add_amendment(_, _, _, panel_id, based_on, to_remove, to_add) {
    panel_id == id
      and based_on == new.based_on
      and to_remove == (new.remove else [])
      and to_add == (new.add else [])
  }

  if new.circuits is not none or new.feeder_amps is not none or new.slots is not none {
    fail error.bad_request("remove and add can't be sent with circuits, feeder_amps or slots")
  }

  remove: SlotNumbers = new.remove else []
  add: SentCircuits = new.add else []
  if remove.is_empty() and add.is_empty() {
    fail error.bad_request("an amendment has to remove or add something")
  }

  database.write(request, caller, (state, tx) => {
    draft_id = tx.new_id()
    state.add_amendment(tx, draft_id, id, new.based_on, remove, add)
    Created(view(state, draft_id)).respond()
  })
}

fn approve(caller: Staff<Text>, request: Request, id: Str, _body: NoBody) -> Response {
  database.write(request, caller, (state, tx) => {
    state.approve(tx, id) catch Overloaded(refusal) {
      return feeders.explain_overloads(refusal.feeders)
    }

    http.json_of(200, view(state, id))
  })
}

data Return is Json { reason: Reason }

fn send_back(caller: Staff<Text>, request: Request, id: Str, body: Return) -> Response {
  claim before State.return_draft(_, _, draft_id, reason) {
    draft_id == id and reason == body.reason
  }

  database.write(request, caller, (state, tx) => {
    state.return_draft(tx, id, body.reason)
    http.json_of(200, view(state, id))
  })
}

fn withdraw(caller: SignedIn<Text>, request: Request, id: Str, _body: NoBody) -> Response {
  database.write(request, caller, (state, tx) => {
    state.withdraw_draft(tx, id)
    http.json_of(200, view(state, id))
  })
}

fn show(_: SignedIn<Text>, request: Request, id: Str) -> DraftView {
  database.read(request, state => view(state, id))
}

data Wanted is http.Query {
  panel: Text?,
  status: Status?,
  from: Text = "",
  limit: PageSize = lists.default_page_size,
}

data DraftSummary is Json {
  id: Text,
  panel_id: Text,
  author: Text,
  written_at: Moment,
  status: Status,
  is_up_to_date: Bool,
}

DraftSummary is lists.Summary {
  fn row_id(self) -> Str { @id }
}

fn summary(state: State, id: Str, draft: Draft) -> DraftSummary {
  // That's just when there are `feeders_if_approved`, which `view` shows with `changes`.
  claim result.is_up_to_date == state.is_up_to_date(draft)

  DraftSummary {
    id,
    panel_id: draft.panel_id,
    author: draft.author,
    written_at: draft.written_at,
    status: draft.status(),
    is_up_to_date: state.is_pending_and_up_to_date(draft),
  }
}

data DraftList { drafts: List<DraftSummary>, next: Text? }
DraftList is Json { writes_null = true }

fn list(_: SignedIn<Text>, request: Request, wanted: Wanted) -> DraftList {
  lists.check_parameters<Wanted>(request)
  database.read(request, state => {
    if wanted.panel is some(id) and not state.panels.has(id) {
      fail error.with_field(
        error.new(422, "isn't the id of a panel", code: "no_such_panel"),
        "panel",
      )
    }

    listing: (Text, Text) = (wanted.panel else "", wanted.status?.name else "")
    cursor = Cursor.read("drafts.{listing.0}.{listing.1}", wanted.from, id => state.drafts.has(id))
    rows = state.drafts.all_with_key(it => it.listing, listing).after(cursor.last_id)
    page = cursor.page(rows, wanted.limit, (id, draft) => summary(state, id, draft))
    DraftList { drafts: page.items, next: page.next }
  })
}
