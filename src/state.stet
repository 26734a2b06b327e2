// The stored data, and the changes that can be made to it.
part state/rows, state/upgrades
part state/daily_count, state/panels, state/drafts, state/moves
part state/rules, state/safety, state/outcomes, state/move_proofs

import error
import json { Json }
import unicode
import server/saved_state { Tx }
import server/store
import ./access
import ./allowance { DailyLimit }
import ./amendment { Amendment }
import ./changes
import ./load { Load }
import ./names { SentName }
import ./placement
import ./proposal { Proposal }
import ./schedule { Capacity, Circuit, Circuits, Name, Ordinal, Phase, Schedule, SlotNumbers }
import ./slot_history { SlotHistory }

pub type State {
  pub readonly panels: store.Table<Text, Panel, store.InMemory, PanelIndexes> = store.Table(),
  pub readonly drafts: store.Table<Text, Draft, store.InMemory, DraftIndexes> = store.Table(),

  // What each feeder carries for all the panels that it serves, so that an approval only has to
  // visit the feeders above its own panel.
  loads: store.Table<Text, Load> = store.Table(),

  // How many panels and drafts were added, by name and day. Past days are kept, so that setting the
  // clock back doesn't give anyone a day's allowance again.
  tallies: store.Table<(Text, Int), Size> = store.Table(),

  // The setting DAILY_LIMIT, which is stored so that the rules can read it.
  pub readonly daily_limit: DailyLimit = allowance.default_limit,
}

pub State is store.Tables

pub const database = saved_state.Database<State>.new()

pub data Feeder { panel_id: Text, panel_name: Text, capacity: Capacity, load: Load }

// The feeders from a panel back to the supply, with what they carry now.
pub fn State.feeders_of(self, panel: Panel) -> List<Feeder> {
  claim if @is_safe() { @are_as_they_stand(result, panel) }

  panel.feeders.map(id => @feeder(id))
}

fn State.feeder(self, id: Str) -> Feeder {
  panel = @panels.get(id) else panic("a panel is never deleted")
  load = @loads.get(id) else Load {}
  Feeder { panel_id: id, panel_name: panel.name, capacity: panel.schedule.feeder_amps, load }
}

// A feeder as it would be if one share of its load went from `was` to `now`.
fn State.feeder_after_load_change(self, id: Str, was: Load, now: Load) -> Feeder {
  feeder = @feeder(id)
  Feeder { ..feeder, load: feeder.load.replacing(was, now) }
}

// The feeders from a panel back to the supply, as they would be if `schedule` took the place of the
// one in force.
fn State.feeders_if_revised(self, panel_id: Str, panel: Panel, schedule: Schedule) -> List<Feeder> {
  claim result.size == panel.feeders.size
  claim every i, feeder in result {
    feeder.panel_id == panel.feeders[i]
      and @panels.row(feeder.panel_id) is some(served)
      and feeder.panel_name == served.name
      and feeder.capacity
        == (if feeder.panel_id == panel_id { schedule } else { served.schedule }).feeder_amps
      and every phase: Phase {
        feeder.load.on(phase).units
          == @recorded_load(feeder.panel_id, phase) + load_added(panel, schedule, phase)
      }
  }

  (was, now) = (Load.of(panel.schedule), Load.of(schedule))
  panel.feeders.map(id => {
    feeder = @feeder_after_load_change(id, was, now)
    capacity = if id == panel_id { schedule.feeder_amps } else { feeder.capacity }
    Feeder { ..feeder, capacity }
  })
}

// The feeders as approving this draft now would leave them. Returns none if it couldn't be approved
// whatever their loads.
pub fn State.feeders_if_approved(self, draft: Draft) -> List<Feeder>? {
  claim (result is not none) == @is_up_to_date(draft)

  if not @is_pending_and_up_to_date(draft) { return none }
  panel = @panels.get(draft.panel_id) else panic("a panel is never deleted")
  @feeders_if_revised(draft.panel_id, panel, draft.proposal.applied_to(panel.schedule))
}

pub data Overloaded { feeders: List<Feeder> }

fn check_have_room(feeders: [Feeder]) {
  overloaded = feeders.filter(feeder => not feeder.load.fits(feeder.capacity))
  if not overloaded.is_empty() { fail Overloaded { feeders: overloaded } }
}

pub fn State.approve(edit self, tx: Tx, id: Str) {
  // safety.stet says that no overload gets through. This says that nothing else is held up.
  claim if (old self).is_safe() {
    succeeds == (tx.role >= access.master_role and (old self).is_approvable(id))
  }

  claim if succeeds {
    @has_decided(old self, id, Decision { outcome: :approved, by: tx.user_id, at: tx.now })
  }

  // An amendment does all that it shows and no more, and spoils others only in the slots that
  // change.
  claim if succeeds
      and (old @drafts).row(id) is some(draft)
      and (old @panels).row(draft.panel_id) is some(was) {
    @panels.row(draft.panel_id) is some(now)
      and draft.proposal.leads_to(was.schedule, now.schedule)
      and records_changed_slots(was, now)
      and if (old self).is_safe() and draft.proposal is :amendment(it) { it.fits(was.schedule) }
  }

  claim if succeeds and (old self).circuits_were_approved() { @circuits_were_approved() }

  // The rule on phases compares them as lists.
  claim if succeeds
      and (old self).drafts_keep_phases()
      and (old @drafts).row(id) is some(draft)
      and (old @panels).row(draft.panel_id) is some(was) {
    @panels.row(draft.panel_id) is some(now) and now.schedule.phases() == was.schedule.phases()
  }

  // What the master was shown is what happens, if nothing has changed in between.
  claim if (old self).is_safe()
      and tx.role >= access.master_role
      and (old @drafts).row(id) is some(draft)
      and (old self).feeders_if_approved(draft) is some(shown) {
    succeeds == shown.all(feeder => not is_overloaded(feeder))
      and if succeeds {
        @panels.row(draft.panel_id) is some(panel) and @are_as_they_stand(shown, panel)
      }
  }

  spec before = self
  access.check_master(tx)
  draft = @pending_draft(id)
  panel = @panels.get(draft.panel_id) else panic("a panel is never deleted")
  check_is_up_to_date(panel, draft)
  (schedule, revision) = (draft.proposal.applied_to(panel.schedule), panel.revision + 1)
  slot_history = panel.slot_history.after(panel.schedule, schedule, revision)
  revised = Panel { ..panel, schedule, revision, approved_draft: id, slot_history }
  spec panel_id = draft.panel_id
  @revise(draft.panel_id, panel, revised)
  decision = Decision { outcome: :approved, by: tx.user_id, at: tx.now }
  @drafts.put(id, Draft { ..draft, decision })
  proof approvals_stand(before, self, id)
  prove every circuit in revised.schedule.circuits {
    panel.schedule.circuits.has(circuit) or @was_approved(panel_id, circuit)
  }
}

// Replaces a panel, and moves the load on each of its feeders to match, unless one would be
// overloaded. The loads are today's, so they count all that was approved since the draft was
// written.
fn State.revise(edit self, id: Str, panel: Panel, revised: Panel) {
  proved require @panels.row(id) == panel and revised.feeders == panel.feeders
  proved require records_changed_slots(panel, revised)
  claim identical(@drafts, old @drafts)
  claim if fails { identical(self, old self) }
  claim if (old self).is_safe() {
    fails == (old self).would_overload(id, panel, revised.schedule)
  }

  claim if succeeds {
    @panels.differs_only_at(old @panels, id) and @panels.row(id) == revised
  }

  claim if (old self).is_safe() and placement.is_well_placed(revised.schedule) { @is_safe() }

  feeders = @feeders_if_revised(id, panel, revised.schedule)
  check_have_room(feeders)

  spec before = self
  for at, feeder in feeders {
    invariant every other: Text {
      if panel.feeders[..at].has(other) {
        @loads.row(other) is not none and every phase: Phase {
          @recorded_load(other, phase)
            == before.recorded_load(other, phase) + load_added(panel, revised.schedule, phase)
        }
      } else {
        @loads.row(other) == before.loads.row(other)
      }
    }

    @loads.put(feeder.panel_id, feeder.load)
  }

  @panels.put(id, revised)
  prove every other: Text {
    every phase: Phase {
      @true_load(other, phase)
        == before.true_load(other, phase)
          + if panel.feeders.has(other) { load_added(panel, revised.schedule, phase) } else { 0 }
    }
  }

  prove if before.is_safe() { @loads_add_up() }
  prove every draft_id: Text {
    if before.amendments_fit()
        and @drafts.row(draft_id) is some(draft)
        and draft.panel_id == id
        and draft.proposal is :amendment(it)
        and it.is_untouched(revised.slot_history, draft.based_on) {
      it.fits(revised.schedule)
    }
  } by {
    if before.amendments_fit()
        and @drafts.row(draft_id) is some(draft)
        and draft.panel_id == id
        and draft.proposal is :amendment(it)
        and it.is_untouched(revised.slot_history, draft.based_on) {
      amendment.still_fits(it, panel.schedule, revised.schedule)
    }
  }
}

pub fn State.return_draft(edit self, tx: Tx, id: Str, reason: Reason) {
  claim succeeds
    == (tx.role >= access.master_role
      and (old self).is_pending(id)
      and names.shows_something(reason))
  claim if succeeds {
    @has_decided(old self, id, Decision { outcome: :returned, by: tx.user_id, at: tx.now, reason })
  }

  access.check_master(tx)
  if not names.shows_something(reason) {
    fail error.with_field(error.bad_request("must have a visible character"), "reason")
  }

  draft = @pending_draft(id)
  decision = Decision { outcome: :returned, by: tx.user_id, at: tx.now, reason }
  @drafts.put(id, Draft { ..draft, decision })
}

pub fn State.withdraw_draft(edit self, tx: Tx, id: Str) {
  claim succeeds == ((old self).is_pending(id) and (old @drafts).row(id)?.author == tx.user_id)
  claim if succeeds {
    @has_decided(old self, id, Decision { outcome: :withdrawn, by: tx.user_id, at: tx.now })
  }

  draft = @pending_draft(id)
  if draft.author != tx.user_id {
    fail error.forbidden("only its author can withdraw a draft", code: "not_author")
  }

  decision = Decision { outcome: :withdrawn, by: tx.user_id, at: tx.now }
  @drafts.put(id, Draft { ..draft, decision })
}

fn State.pending_draft(self, id: Str) -> Draft {
  draft = error.found(@drafts.get(id))
  if draft.decision is some(decision) {
    fail error.conflict("the draft was already {decision.outcome}", code: "already_decided")
  }

  draft
}
