// The routes for drafts.
import error
import json { Json }
import server/http { Created, Reply, Request, Response, SignedIn }
import server/verbs { Verbs }
import ./panels { PageSize }
import ./schedule { Capacity, Circuits, Layout, Schedule }
import ./state { database, State }

pub fn add_routes(edit router: http.Router<Text>) {
  router.write("POST /panels/:id/drafts", create)
  router.read("GET /drafts", list)
  router.read("GET /drafts/:id", show)
}

data DraftView is Json {
  id: Text,
  panel_id: Text,
  based_on: Int,
  author: Text,
  written_at: Moment,
  feeder_amps: Capacity,
  slots: Layout,
  circuits: Circuits,
}

fn view(state: State, id: Str) -> DraftView {
  draft = error.found(state.drafts.get(id))
  DraftView {
    id,
    panel_id: draft.panel_id,
    based_on: draft.based_on,
    author: draft.author,
    written_at: draft.written_at,
    feeder_amps: draft.schedule.feeder_amps,
    slots: draft.schedule.slots,
    circuits: draft.schedule.circuits,
  }
}

// The feeder and the slots stay as they are, unless they're given.
data NewDraft is Json { based_on: Size, circuits: Circuits, feeder_amps: Capacity?, slots: Layout? }

fn create(caller: SignedIn<Text>, request: Request, id: Str, new: NewDraft) -> Response {
  database.write(request, caller, (state, tx) => {
    current = error.found(state.panels.get(id)).schedule
    schedule = Schedule {
      feeder_amps: new.feeder_amps else current.feeder_amps,
      slots: new.slots else current.slots,
      circuits: new.circuits,
    }

    draft_id = tx.new_id()
    state.add_draft(tx, draft_id, id, new.based_on, schedule)
    Created(view(state, draft_id)).respond()
  })
}

fn show(_: SignedIn<Text>, request: Request, id: Str) -> DraftView {
  database.read(request, state => view(state, id))
}

data Wanted is http.Query { panel: Text?, from: Text = "", limit: PageSize = 50 }
data DraftSummary is Json { id: Text, panel_id: Text, author: Text, written_at: Moment }

data DraftList { drafts: List<DraftSummary>, next: Text? }
DraftList is Json { writes_null = true }

fn list(_: SignedIn<Text>, request: Request, wanted: Wanted) -> DraftList {
  database.read(request, state => {
    rows = state.drafts.all_with_key(it => it.panel, wanted.panel else "")
    page = rows.page(wanted.from, wanted.limit, (id, draft) => {
      DraftSummary {
        id,
        panel_id: draft.panel_id,
        author: draft.author,
        written_at: draft.written_at,
      }
    })

    DraftList { drafts: page.items, next: page.next }
  })
}
