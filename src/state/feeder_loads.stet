// What each feeder carries, and what it would carry after an approval or a move.
part of state

pub data Feeder { panel_id: Text, panel_name: Text, capacity: Capacity, load: Load }

fn State.feeder(self, id: Str) -> Feeder {
  panel = @panels.get(id) else panic("a panel is never deleted")
  load = @loads.get(id) else Load {}
  Feeder { panel_id: id, panel_name: panel.name, capacity: panel.schedule.feeder_amps, load }
}

// The feeders from a panel back to the supply, with what they carry now.
pub fn State.feeders_of(self, panel: Panel) -> List<Feeder> {
  claim if @is_safe() { @are_as_they_stand(result, panel) }

  panel.feeders.map(id => @feeder(id))
}

// A feeder as it would be if one share of its load went from `was` to `now`.
fn State.feeder_after_load_change(self, id: Str, was: Load, now: Load) -> Feeder {
  feeder = @feeder(id)
  Feeder { ..feeder, load: feeder.load.replacing(was, now) }
}

// The feeders from a panel back to the supply, as they would be if `schedule` took the place of the
// one in force.
fn State.feeders_if_revised(self, panel_id: Str, panel: Panel, schedule: Schedule) -> List<Feeder> {
  claim result.size == panel.feeders.size
  claim every i, feeder in result {
    feeder.panel_id == panel.feeders[i]
      and @panels.row(feeder.panel_id) is some(served)
      and feeder.panel_name == served.name
      and feeder.capacity
        == (if feeder.panel_id == panel_id { schedule } else { served.schedule }).feeder_amps
      and every phase: Phase {
        feeder.load.on(phase).units
          == @recorded_load(feeder.panel_id, phase) + load_added(panel, schedule, phase)
      }
  }

  (was, now) = (Load.of(panel.schedule), Load.of(schedule))
  panel.feeders.map(id => {
    feeder = @feeder_after_load_change(id, was, now)
    capacity = if id == panel_id { schedule.feeder_amps } else { feeder.capacity }
    Feeder { ..feeder, capacity }
  })
}

// The feeders as approving this draft now would leave them. Returns none if it couldn't be approved
// whatever their loads.
pub fn State.feeders_if_approved(self, draft: Draft) -> List<Feeder>? {
  claim (result is not none) == @is_up_to_date(draft)

  if not @is_pending_and_up_to_date(draft) { return none }
  panel = @panels.get(draft.panel_id) else panic("a panel is never deleted")
  @feeders_if_revised(draft.panel_id, panel, draft.proposal.applied_to(panel.schedule))
}

pub data Overloaded { feeders: List<Feeder> }

fn check_have_room(feeders: [Feeder]) {
  overloaded = feeders.filter(feeder => not feeder.load.fits(feeder.capacity))
  if not overloaded.is_empty() { fail Overloaded { feeders: overloaded } }
}
