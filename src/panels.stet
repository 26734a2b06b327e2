// The routes for panels.
import error
import json { Json }
import server/http { Created, Reply, Request, Response, SignedIn, Staff }
import server/verbs { Verbs }
import ./bodies { NoBody }
import ./feeders { FeederView }
import ./lists { Cursor, PageSize }
import ./sent { SentName }
import ./schedule { Capacity, Circuits, Layout, Schedule }
import ./state { database, LastMove, Overloaded, Panel, State }

pub fn add_routes(edit router: http.Router<Text>) {
  router.write("POST /panels", create)
  router.read("GET /panels", list)
  router.read("GET /panels/:id", show)
  router.write("POST /panels/:id/move", move)
  router.write("POST /panels/:id/retire", retire)
}

data PanelView {
  id: Text,
  name: Text,
  fed_from: Text?,
  last_move: LastMove?,
  is_retired: Bool,
  revision: Int,
  approved_draft: Text?,
  feeder_amps: Capacity,
  slots: Layout,
  circuits: Circuits,
  feeders: List<FeederView>,
}

PanelView is Json { writes_null = true }

fn view(state: State, id: Str) -> PanelView {
  claim if succeeds {
    state.panels.row(id) is some(panel)
      and result.id == id
      and result.name == panel.name
      and result.fed_from == panel.feeders.get(1)
      and result.last_move == panel.last_move
      and result.is_retired == panel.is_retired
      and result.approved_draft == panel.approved_draft
      and result.feeder_amps == panel.schedule.feeder_amps
      and result.slots == panel.schedule.slots
      and result.circuits == panel.schedule.circuits
      and result.revision == panel.revision
      and feeders.are_views_of(result.feeders, state.feeders_of(panel))
  }

  panel = error.found(state.panels.get(id))
  Schedule { feeder_amps, slots, circuits } = panel.schedule
  PanelView {
    id,
    name: panel.name,
    fed_from: panel.fed_from(),
    last_move: panel.last_move,
    is_retired: panel.is_retired,
    revision: panel.revision,
    approved_draft: panel.approved_draft,
    feeder_amps,
    slots,
    circuits,
    feeders: state.feeders_of(panel).map(feeders.view),
  }
}

// `fed_from` has to be sent, with null for the supply. If leaving it out meant the supply, a slip
// would keep a subpanel's load off the feeders that really carry it.
fn required_upstream(fed_from: Text??) -> Text? {
  error.check_field("fed_from", fed_from, "must be a panel's id, or null for the supply")
}

data NewPanel is Json { name: SentName, fed_from: Text??, feeder_amps: Capacity, slots: Layout }

fn create(caller: SignedIn<Text>, request: Request, new: NewPanel) -> Response {
  claim before State.add_panel(_, _, _, name, upstream_id, given) {
    name == new.name
      and new.fed_from == some(upstream_id)
      and given.feeder_amps == new.feeder_amps
      and given.slots == new.slots
  }

  fed_from = required_upstream(new.fed_from)
  database.write(request, caller, (state, tx) => {
    schedule = Schedule { feeder_amps: new.feeder_amps, slots: new.slots, circuits: [] }
    id = tx.new_id()
    state.add_panel(tx, id, new.name, fed_from, schedule)
    Created(view(state, id)).respond()
  })
}

data Move is Json { fed_from: Text?? }

fn move(caller: Staff<Text>, request: Request, id: Str, body: Move) -> Response {
  claim before State.move_panel(_, _, panel_id, upstream_id) {
    panel_id == id and body.fed_from == some(upstream_id)
  }

  fed_from = required_upstream(body.fed_from)
  database.write(request, caller, (state, tx) => {
    state.move_panel(tx, id, fed_from) catch Overloaded(refusal) {
      return feeders.explain_overloads(refusal.feeders)
    }

    http.json_of(200, view(state, id))
  })
}

fn retire(caller: Staff<Text>, request: Request, id: Str, _body: NoBody) -> Response {
  database.write(request, caller, (state, tx) => {
    state.retire_panel(tx, id)
    http.json_of(200, view(state, id))
  })
}

fn show(_: SignedIn<Text>, request: Request, id: Str) -> PanelView {
  database.read(request, state => view(state, id))
}

data Wanted is http.Query { from: Text = "", limit: PageSize = lists.default_page_size }

data PanelSummary { id: Text, name: Text, fed_from: Text? }
PanelSummary is Json { writes_null = true }

PanelSummary is lists.Summary {
  fn row_id(self) -> Str { @id }
}

// A retired panel isn't listed.
fn summary(id: Str, panel: Panel) -> PanelSummary? {
  if panel.is_retired { return none }
  PanelSummary { id, name: panel.name, fed_from: panel.fed_from() }
}

data PanelList { panels: List<PanelSummary>, next: Text? }
PanelList is Json { writes_null = true }

fn list(_: SignedIn<Text>, request: Request, wanted: Wanted) -> PanelList {
  lists.check_parameters<Wanted>(request)
  database.read(request, state => {
    cursor = Cursor.read("panels", wanted.from, id => state.panels.has(id))
    page = cursor.page(state.panels.all().after(cursor.last_id), wanted.limit, summary)
    PanelList { panels: page.items, next: page.next }
  })
}
