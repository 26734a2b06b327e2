// How feeders, and their overloads, are shown to a client.
import json { Json }
import server/http { Response }
import ./load { CountedAmps, Load }
import ./schedule { Capacity, Phase }
import ./state { Feeder }

pub data FeederView {
  panel_id: Text,
  panel_name: Text,
  feeder_amps: Capacity,
  load_amps: Load,
  is_overloaded: Bool,
}

pub FeederView is Json

pub spec fn are_views_of(views: [FeederView], feeders: [Feeder]) -> Bool {
  views.size == feeders.size and every i, feeder in feeders {
    views[i].panel_id == feeder.panel_id
      and views[i].panel_name == feeder.panel_name
      and views[i].feeder_amps == feeder.capacity
      and views[i].load_amps == feeder.load
      and views[i].is_overloaded == state.is_overloaded(feeder)
  }
}

pub fn view(feeder: Feeder) -> FeederView {
  FeederView {
    panel_id: feeder.panel_id,
    panel_name: feeder.panel_name,
    feeder_amps: feeder.capacity,
    load_amps: feeder.load,
    is_overloaded: not feeder.load.fits(feeder.capacity),
  }
}

data Overload is Json {
  panel_id: Text,
  panel_name: Text,
  phase: Phase,
  load_amps: CountedAmps,
  feeder_amps: Capacity,
}

fn Overload.sentence(self) -> Text {
  capacity = @feeder_amps.text().without_trailing_zeros()
  carried = @load_amps.text().without_trailing_zeros()
  "phase {@phase.letter} of the {capacity} A feeder to {@panel_name} would carry {carried} A"
}

data OverloadRefusal is Json { error: Text, message: Text, overloads: List<Overload> }

// A 409 in the shape of the other refusals, which also lists each phase that would be overloaded.
pub fn explain_overloads(feeders: [Feeder]) -> Response {
  var overloads = List<Overload>()
  for feeder in feeders {
    Feeder { panel_id, panel_name, capacity, load } = feeder
    for phase in Phase.all.filter(phase => load.overloads(capacity, phase)) {
      overloads.push(Overload {
        panel_id,
        panel_name,
        phase,
        load_amps: load.on(phase),
        feeder_amps: capacity,
      })
    }
  }

  message = overloads.map(overload => overload.sentence()).join("; ")
  http.json(409, json.encode(OverloadRefusal { error: "overloaded", message, overloads }))
}
