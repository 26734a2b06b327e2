// The stored data, and the changes that can be made to it.
part state/rows, state/upgrades
part state/moves
part state/rules, state/safety, state/outcomes, state/move_proofs

import error
import json { Json }
import unicode
import server/saved_state { Tx }
import server/store
import ./access
import ./allowance { DailyLimit }
import ./amendment { Amendment }
import ./changes
import ./load { Load }
import ./names { SentName }
import ./placement
import ./proposal { Proposal }
import ./schedule { Capacity, Circuit, Circuits, Name, Ordinal, Phase, Schedule, SlotNumbers }
import ./slot_history { SlotHistory }

const max_depth = 50

pub type State {
  pub readonly panels: store.Table<Text, Panel, store.InMemory, PanelIndexes> = store.Table(),
  pub readonly drafts: store.Table<Text, Draft, store.InMemory, DraftIndexes> = store.Table(),

  // What each feeder carries for all the panels that it serves, so that an approval only has to
  // visit the feeders above its own panel.
  loads: store.Table<Text, Load> = store.Table(),

  // How many panels and drafts were added, by name and day. Past days are kept, so that setting the
  // clock back doesn't give anyone a day's allowance again.
  tallies: store.Table<(Text, Int), Size> = store.Table(),

  // The setting DAILY_LIMIT, which is stored so that the rules can read it.
  pub readonly daily_limit: DailyLimit = allowance.default_limit,
}

pub State is store.Tables

pub const database = saved_state.Database<State>.new()

pub fn State.set_daily_limit(edit self, limit: DailyLimit) { @daily_limit = limit }

// How many panels and drafts the caller has added today.
fn State.tally(self, tx: Tx) -> Size { @tallies.get((tx.user_id, allowance.day_of(tx.now))) else 0 }

// Call this after every other check, so that a request that's wrong gets its usual refusal.
fn State.check_allowance(self, tx: Tx) {
  claim succeeds == @has_allowance(tx)

  if @tally(tx) >= @daily_limit {
    fail error.new(
      429,
      "the daily limit of {@daily_limit} for your panels and drafts is used up, and resets at midnight UTC",
      code: "daily_limit",
    )
  }
}

pub fn State.add_panel(
  edit self,
  tx: Tx,
  id: Str,
  name: SentName,
  fed_from: Text?,
  schedule: Schedule,
) {
  claim succeeds
    == ((old self).accepts_panel(name, fed_from, schedule) and (old self).has_allowance(tx))
  claim if succeeds {
    @panels.differs_only_at(old @panels, id)
      and @panels.row(id) is some(added)
      and added.name == name
      and added.schedule == schedule
      and not added.is_retired
      and (old self).hangs_from(id, added, fed_from)
  }

  claim if (old self).is_safe() and schedule.circuits.is_empty() { @is_safe() }

  if names.first_invisible(name) is some(char) { fail names.refusal(char, "name") }

  feeders = @feeders_under(fed_from, id, schedule)
  @check_name_is_free(name)
  @check_allowance(tx)
  @panels.insert(id, Panel { name: Name(name), feeders, schedule, revision: 0 })
}

fn State.check_name_is_free(self, name: Str) {
  claim fails == @is_name_taken(name)

  if @panels.count_by(it => it.name, unicode.name_key(name)) > 0 {
    fail error.conflict("another panel has that name", code: "name_taken")
  }
}

// The feeders that a panel would have under `fed_from`. Fails if that couldn't feed it.
fn State.feeders_under(self, fed_from: Text?, id: Str, schedule: Schedule) -> List<Text> {
  var feeders: List<Text> = [id]
  if fed_from is some(upstream_id) {
    upstream = @panels.get(upstream_id)
      else fail error.new(422, "fed_from isn't the id of a panel", code: "no_such_panel")
    check_can_feed(upstream, schedule)
    feeders.extend(upstream.feeders)
  }

  feeders
}

fn too_deep() -> error.Error {
  error.new(422, "panels can be at most {max_depth} deep", code: "too_deep")
}

fn check_can_feed(upstream: Panel, schedule: Schedule) {
  claim succeeds == can_feed(upstream, schedule)

  if upstream.is_retired {
    fail error.conflict("the panel upstream was retired", code: "retired")
  }

  if upstream.feeders.size >= max_depth { fail too_deep() }

  // A load on a phase that isn't there would go uncounted on the one that really carries it.
  available = upstream.schedule.phases()
  for phase in schedule.phases() {
    if not available.has(phase) {
      fail error.new(422, "the panel upstream has no phase {phase.letter}", code: "no_such_phase")
    }
  }
}

// Frees the panel's name, as when it was entered with the wrong phases. Its drafts are kept.
pub fn State.retire_panel(edit self, tx: Tx, id: Str) {
  claim succeeds == (tx.role >= access.master_role and (old self).is_retirable(id))
  claim if succeeds {
    @panels.differs_only_at(old @panels, id)
      and (old @panels).row(id) is some(was)
      and @panels.row(id) == Panel { ..was, is_retired: true }
  }

  access.check_master(tx)
  panel = error.found(@panels.get(id))
  if not panel.schedule.circuits.is_empty() or @panels.count_by(it => it.fed_from, id) > 0 {
    fail error.conflict("the panel has circuits, or feeds another panel", code: "in_use")
  }

  proof none_live_below(self, id)
  @panels.put(id, Panel { ..panel, is_retired: true })
}

// Loads aren't checked until approval, since there may be room by then.
pub fn State.add_whole_schedule(
  edit self,
  tx: Tx,
  id: Str,
  panel_id: Str,
  based_on: Size,
  schedule: Schedule,
) {
  claim succeeds
    == ((old self).accepts_draft(panel_id, based_on, schedule) and (old self).has_allowance(tx))
  claim if succeeds {
    @drafts.differs_only_at(old @drafts, id)
      and @drafts.row(id) == Draft {
        panel_id,
        based_on,
        proposal: :whole(schedule),
        author: tx.user_id,
        written_at: tx.now,
      }
  }

  panel = error.found(@panels.get(panel_id))
  check_is_live(panel)
  check_revision(panel, based_on)
  if schedule.phases() != panel.schedule.phases() {
    fail error.new(422, "new slots have to have the panel's phases", code: "phases_changed")
  }

  if placement.find_misplaced(schedule) is some(misplaced) { fail misplaced.refusal("circuits") }
  @check_allowance(tx)
  proposal = Proposal.whole(schedule)
  @drafts.insert(id, Draft { panel_id, based_on, proposal, author: tx.user_id, written_at: tx.now })
}

// `remove` has the numbers of the slots to clear.
pub fn State.add_amendment(
  edit self,
  tx: Tx,
  id: Str,
  panel_id: Str,
  based_on: Size,
  remove: SlotNumbers,
  add: Circuits,
) {
  claim succeeds
    == ((old self).accepts_amendment(panel_id, based_on, remove, add)
      and (old self).has_allowance(tx))
  claim if succeeds {
    @drafts.differs_only_at(old @drafts, id)
      and @drafts.row(id) is some(draft)
      and draft == Draft {
        panel_id,
        based_on,
        proposal: draft.proposal,
        author: tx.user_id,
        written_at: tx.now,
      }
      and draft.proposal is :amendment(stored)
      and @panels.row(panel_id) is some(panel)
      and stored.is_as_asked(panel.schedule, remove, add)
  }

  // What changed before it was written isn't held against it.
  claim if succeeds and (old self).history_is_sound() {
    @drafts.row(id) is some(draft) and @is_up_to_date(draft)
  }

  panel = error.found(@panels.get(panel_id))
  check_is_live(panel)
  check_revision(panel, based_on)
  proposal = Proposal.amendment(Amendment.of(panel.schedule, remove, add))
  @check_allowance(tx)
  @drafts.insert(id, Draft { panel_id, based_on, proposal, author: tx.user_id, written_at: tx.now })
}

fn check_is_live(panel: Panel) {
  if panel.is_retired {
    fail error.conflict("the panel was retired", code: "retired")
  }
}

fn check_revision(panel: Panel, based_on: Size) {
  if based_on != panel.revision {
    fail error.conflict(
      "the draft is based on revision {based_on}, but the panel is at {panel.revision}",
      code: "out_of_date",
    )
  }
}

// Any approval puts a whole schedule out of date, but an amendment outlasts those in other slots.
fn check_is_up_to_date(panel: Panel, draft: Draft) {
  check_is_live(panel)
  match draft.proposal {
    :whole(_) => check_revision(panel, draft.based_on)
    :amendment(it) => if it.lowest_changed(panel.slot_history, draft.based_on) is some(number) {
      fail error.conflict(
        "slot {number} has changed since the draft was written",
        code: "out_of_date",
      )
    }
  }
}

pub data Feeder { panel_id: Text, panel_name: Text, capacity: Capacity, load: Load }

// The feeders from a panel back to the supply, with what they carry now.
pub fn State.feeders_of(self, panel: Panel) -> List<Feeder> {
  claim if @is_safe() { @are_as_they_stand(result, panel) }

  panel.feeders.map(id => @feeder(id))
}

fn State.feeder(self, id: Str) -> Feeder {
  panel = @panels.get(id) else panic("a panel is never deleted")
  load = @loads.get(id) else Load {}
  Feeder { panel_id: id, panel_name: panel.name, capacity: panel.schedule.feeder_amps, load }
}

// A feeder as it would be if one share of its load went from `was` to `now`.
fn State.feeder_after_load_change(self, id: Str, was: Load, now: Load) -> Feeder {
  feeder = @feeder(id)
  Feeder { ..feeder, load: feeder.load.replacing(was, now) }
}

// The feeders from a panel back to the supply, as they would be if `schedule` took the place of the
// one in force.
fn State.feeders_if_revised(self, panel_id: Str, panel: Panel, schedule: Schedule) -> List<Feeder> {
  claim result.size == panel.feeders.size
  claim every i, feeder in result {
    feeder.panel_id == panel.feeders[i]
      and @panels.row(feeder.panel_id) is some(served)
      and feeder.panel_name == served.name
      and feeder.capacity
        == (if feeder.panel_id == panel_id { schedule } else { served.schedule }).feeder_amps
      and every phase: Phase {
        feeder.load.on(phase).units
          == @recorded_load(feeder.panel_id, phase) + load_added(panel, schedule, phase)
      }
  }

  (was, now) = (Load.of(panel.schedule), Load.of(schedule))
  panel.feeders.map(id => {
    feeder = @feeder_after_load_change(id, was, now)
    capacity = if id == panel_id { schedule.feeder_amps } else { feeder.capacity }
    Feeder { ..feeder, capacity }
  })
}

// Whether this draft could be approved now, if its feeders have room.
pub fn State.is_pending_and_up_to_date(self, draft: Draft) -> Bool {
  claim result == @is_up_to_date(draft)

  if draft.decision is not none { return false }
  panel = @panels.get(draft.panel_id) else panic("a panel is never deleted")
  check_is_up_to_date(panel, draft) catch _ { return false }
  true
}

// The feeders as approving this draft now would leave them. Returns none if it couldn't be approved
// whatever their loads.
pub fn State.feeders_if_approved(self, draft: Draft) -> List<Feeder>? {
  claim (result is not none) == @is_up_to_date(draft)

  if not @is_pending_and_up_to_date(draft) { return none }
  panel = @panels.get(draft.panel_id) else panic("a panel is never deleted")
  @feeders_if_revised(draft.panel_id, panel, draft.proposal.applied_to(panel.schedule))
}

pub data Overloaded { feeders: List<Feeder> }

fn check_have_room(feeders: [Feeder]) {
  overloaded = feeders.filter(feeder => not feeder.load.fits(feeder.capacity))
  if not overloaded.is_empty() { fail Overloaded { feeders: overloaded } }
}

pub fn State.approve(edit self, tx: Tx, id: Str) {
  // safety.stet says that no overload gets through. This says that nothing else is held up.
  claim if (old self).is_safe() {
    succeeds == (tx.role >= access.master_role and (old self).is_approvable(id))
  }

  claim if succeeds {
    @has_decided(old self, id, Decision { outcome: :approved, by: tx.user_id, at: tx.now })
  }

  // An amendment does all that it shows and no more, and spoils others only in the slots that
  // change.
  claim if succeeds
      and (old @drafts).row(id) is some(draft)
      and (old @panels).row(draft.panel_id) is some(was) {
    @panels.row(draft.panel_id) is some(now)
      and draft.proposal.leads_to(was.schedule, now.schedule)
      and records_changed_slots(was, now)
      and if (old self).is_safe() and draft.proposal is :amendment(it) { it.fits(was.schedule) }
  }

  claim if succeeds and (old self).circuits_were_approved() { @circuits_were_approved() }

  // The rule on phases compares them as lists.
  claim if succeeds
      and (old self).drafts_keep_phases()
      and (old @drafts).row(id) is some(draft)
      and (old @panels).row(draft.panel_id) is some(was) {
    @panels.row(draft.panel_id) is some(now) and now.schedule.phases() == was.schedule.phases()
  }

  // What the master was shown is what happens, if nothing has changed in between.
  claim if (old self).is_safe()
      and tx.role >= access.master_role
      and (old @drafts).row(id) is some(draft)
      and (old self).feeders_if_approved(draft) is some(shown) {
    succeeds == shown.all(feeder => not is_overloaded(feeder))
      and if succeeds {
        @panels.row(draft.panel_id) is some(panel) and @are_as_they_stand(shown, panel)
      }
  }

  spec before = self
  access.check_master(tx)
  draft = @pending_draft(id)
  panel = @panels.get(draft.panel_id) else panic("a panel is never deleted")
  check_is_up_to_date(panel, draft)
  (schedule, revision) = (draft.proposal.applied_to(panel.schedule), panel.revision + 1)
  slot_history = panel.slot_history.after(panel.schedule, schedule, revision)
  revised = Panel { ..panel, schedule, revision, approved_draft: id, slot_history }
  spec panel_id = draft.panel_id
  @revise(draft.panel_id, panel, revised)
  decision = Decision { outcome: :approved, by: tx.user_id, at: tx.now }
  @drafts.put(id, Draft { ..draft, decision })
  proof approvals_stand(before, self, id)
  prove every circuit in revised.schedule.circuits {
    panel.schedule.circuits.has(circuit) or @was_approved(panel_id, circuit)
  }
}

// Replaces a panel, and moves the load on each of its feeders to match, unless one would be
// overloaded. The loads are today's, so they count all that was approved since the draft was
// written.
fn State.revise(edit self, id: Str, panel: Panel, revised: Panel) {
  proved require @panels.row(id) == panel and revised.feeders == panel.feeders
  proved require records_changed_slots(panel, revised)
  claim identical(@drafts, old @drafts)
  claim if fails { identical(self, old self) }
  claim if (old self).is_safe() {
    fails == (old self).would_overload(id, panel, revised.schedule)
  }

  claim if succeeds {
    @panels.differs_only_at(old @panels, id) and @panels.row(id) == revised
  }

  claim if (old self).is_safe() and placement.is_well_placed(revised.schedule) { @is_safe() }

  feeders = @feeders_if_revised(id, panel, revised.schedule)
  check_have_room(feeders)

  spec before = self
  for at, feeder in feeders {
    invariant every other: Text {
      if panel.feeders[..at].has(other) {
        @loads.row(other) is not none and every phase: Phase {
          @recorded_load(other, phase)
            == before.recorded_load(other, phase) + load_added(panel, revised.schedule, phase)
        }
      } else {
        @loads.row(other) == before.loads.row(other)
      }
    }

    @loads.put(feeder.panel_id, feeder.load)
  }

  @panels.put(id, revised)
  prove every other: Text {
    every phase: Phase {
      @true_load(other, phase)
        == before.true_load(other, phase)
          + if panel.feeders.has(other) { load_added(panel, revised.schedule, phase) } else { 0 }
    }
  }

  prove if before.is_safe() { @loads_add_up() }
  prove every draft_id: Text {
    if before.amendments_fit()
        and @drafts.row(draft_id) is some(draft)
        and draft.panel_id == id
        and draft.proposal is :amendment(it)
        and it.is_untouched(revised.slot_history, draft.based_on) {
      it.fits(revised.schedule)
    }
  } by {
    if before.amendments_fit()
        and @drafts.row(draft_id) is some(draft)
        and draft.panel_id == id
        and draft.proposal is :amendment(it)
        and it.is_untouched(revised.slot_history, draft.based_on) {
      amendment.still_fits(it, panel.schedule, revised.schedule)
    }
  }
}

pub fn State.return_draft(edit self, tx: Tx, id: Str, reason: Reason) {
  claim succeeds
    == (tx.role >= access.master_role
      and (old self).is_pending(id)
      and names.shows_something(reason))
  claim if succeeds {
    @has_decided(old self, id, Decision { outcome: :returned, by: tx.user_id, at: tx.now, reason })
  }

  access.check_master(tx)
  if not names.shows_something(reason) {
    fail error.with_field(error.bad_request("must have a visible character"), "reason")
  }

  draft = @pending_draft(id)
  decision = Decision { outcome: :returned, by: tx.user_id, at: tx.now, reason }
  @drafts.put(id, Draft { ..draft, decision })
}

pub fn State.withdraw_draft(edit self, tx: Tx, id: Str) {
  claim succeeds == ((old self).is_pending(id) and (old @drafts).row(id)?.author == tx.user_id)
  claim if succeeds {
    @has_decided(old self, id, Decision { outcome: :withdrawn, by: tx.user_id, at: tx.now })
  }

  draft = @pending_draft(id)
  if draft.author != tx.user_id {
    fail error.forbidden("only its author can withdraw a draft", code: "not_author")
  }

  decision = Decision { outcome: :withdrawn, by: tx.user_id, at: tx.now }
  @drafts.put(id, Draft { ..draft, decision })
}

fn State.pending_draft(self, id: Str) -> Draft {
  draft = error.found(@drafts.get(id))
  if draft.decision is some(decision) {
    fail error.conflict("the draft was already {decision.outcome}", code: "already_decided")
  }

  draft
}
