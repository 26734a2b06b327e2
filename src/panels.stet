// The routes for panels.
import error
import json { Json }
import server/http { Created, Reply, Request, Response, SignedIn }
import server/verbs { Verbs }
import ./schedule { Capacity, Layout, Name, Schedule }
import ./state { database, State }

pub fn add_routes(edit router: http.Router<Text>) { router.write("POST /panels", create) }

data NewPanel is Json { name: Name, feeder_amps: Capacity, slots: Layout }
data PanelView is Json { id: Text, name: Text, feeder_amps: Capacity, slots: Layout }

fn view(state: State, id: Str) -> PanelView {
  panel = error.found(state.panels.get(id))
  Schedule { feeder_amps, slots } = panel.schedule
  PanelView { id, name: panel.name, feeder_amps, slots }
}

fn create(caller: SignedIn<Text>, request: Request, new: NewPanel) -> Response {
  database.write(request, caller, (state, tx) => {
    id = tx.new_id()
    state.add_panel(id, new.name, Schedule { feeder_amps: new.feeder_amps, slots: new.slots })
    Created(view(state, id)).respond()
  })
}
