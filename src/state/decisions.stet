// Approving, returning and withdrawing a draft.
part of state

pub fn State.approve(edit self, tx: Tx, id: Str) {
  // safety.stet says that no overload gets through. This says that nothing else is held up.
  claim if (old self).is_safe() {
    succeeds == (tx.role >= access.master_role and (old self).is_approvable(id))
  }

  claim if succeeds {
    @has_decided(old self, id, Decision { outcome: :approved, by: tx.user_id, at: tx.now })
  }

  // An amendment does all that it shows and no more, and spoils others only in the slots that
  // change.
  claim if succeeds
      and (old @drafts).row(id) is some(draft)
      and (old @panels).row(draft.panel_id) is some(was) {
    @panels.row(draft.panel_id) is some(now)
      and draft.proposal.leads_to(was.schedule, now.schedule)
      and records_changed_slots(was, now)
      and if (old self).is_safe() and draft.proposal is :amendment(it) { it.fits(was.schedule) }
  }

  claim if succeeds and (old self).circuits_were_approved() { @circuits_were_approved() }

  // The rule on phases compares them as lists.
  claim if succeeds
      and (old self).drafts_keep_phases()
      and (old @drafts).row(id) is some(draft)
      and (old @panels).row(draft.panel_id) is some(was) {
    @panels.row(draft.panel_id) is some(now) and now.schedule.phases() == was.schedule.phases()
  }

  // What the master was shown is what happens, if nothing has changed in between.
  claim if (old self).is_safe()
      and tx.role >= access.master_role
      and (old @drafts).row(id) is some(draft)
      and (old self).feeders_if_approved(draft) is some(shown) {
    succeeds == shown.all(feeder => not is_overloaded(feeder))
      and if succeeds {
        @panels.row(draft.panel_id) is some(panel) and @are_as_they_stand(shown, panel)
      }
  }

  spec before = self
  access.check_master(tx)
  draft = @pending_draft(id)
  panel = @panels.get(draft.panel_id) else panic("a panel is never deleted")
  check_is_up_to_date(panel, draft)
  (schedule, revision) = (draft.proposal.applied_to(panel.schedule), panel.revision + 1)
  slot_history = panel.slot_history.after(panel.schedule, schedule, revision)
  revised = Panel { ..panel, schedule, revision, approved_draft: id, slot_history }
  spec panel_id = draft.panel_id
  @revise(draft.panel_id, panel, revised)
  decision = Decision { outcome: :approved, by: tx.user_id, at: tx.now }
  @drafts.put(id, Draft { ..draft, decision })
  proof approvals_stand(before, self, id)
  prove every circuit in revised.schedule.circuits {
    panel.schedule.circuits.has(circuit) or @was_approved(panel_id, circuit)
  }
}

// Replaces a panel, and moves the load on each of its feeders to match, unless one would be
// overloaded. The loads are today's, so they count all that was approved since the draft was
// written.
fn State.revise(edit self, id: Str, panel: Panel, revised: Panel) {
  proved require @panels.row(id) == panel and revised.feeders == panel.feeders
  proved require records_changed_slots(panel, revised)
  claim identical(@drafts, old @drafts)
  claim if fails { identical(self, old self) }
  claim if (old self).is_safe() {
    fails == (old self).would_overload(id, panel, revised.schedule)
  }

  claim if succeeds {
    @panels.differs_only_at(old @panels, id) and @panels.row(id) == revised
  }

  claim if (old self).is_safe() and placement.is_well_placed(revised.schedule) { @is_safe() }

  feeders = @feeders_if_revised(id, panel, revised.schedule)
  check_have_room(feeders)

  spec before = self
  for at, feeder in feeders {
    invariant every other: Text {
      if panel.feeders[..at].has(other) {
        @loads.row(other) is not none and every phase: Phase {
          @recorded_load(other, phase)
            == before.recorded_load(other, phase) + load_added(panel, revised.schedule, phase)
        }
      } else {
        @loads.row(other) == before.loads.row(other)
      }
    }

    @loads.put(feeder.panel_id, feeder.load)
  }

  @panels.put(id, revised)
  prove every other: Text {
    every phase: Phase {
      @true_load(other, phase)
        == before.true_load(other, phase)
          + if panel.feeders.has(other) { load_added(panel, revised.schedule, phase) } else { 0 }
    }
  }

  prove if before.is_safe() { @loads_add_up() }
  prove every draft_id: Text {
    if before.amendments_fit()
        and @drafts.row(draft_id) is some(draft)
        and draft.panel_id == id
        and draft.proposal is :amendment(it)
        and it.is_untouched(revised.slot_history, draft.based_on) {
      it.fits(revised.schedule)
    }
  } by {
    if before.amendments_fit()
        and @drafts.row(draft_id) is some(draft)
        and draft.panel_id == id
        and draft.proposal is :amendment(it)
        and it.is_untouched(revised.slot_history, draft.based_on) {
      amendment.still_fits(it, panel.schedule, revised.schedule)
    }
  }
}

pub fn State.return_draft(edit self, tx: Tx, id: Str, reason: Reason) {
  claim succeeds
    == (tx.role >= access.master_role
      and (old self).is_pending(id)
      and visible_text.shows_something(reason))
  claim if succeeds {
    @has_decided(old self, id, Decision { outcome: :returned, by: tx.user_id, at: tx.now, reason })
  }

  access.check_master(tx)
  if not visible_text.shows_something(reason) {
    fail error.with_field(error.bad_request("must have a visible character"), "reason")
  }

  draft = @pending_draft(id)
  decision = Decision { outcome: :returned, by: tx.user_id, at: tx.now, reason }
  @drafts.put(id, Draft { ..draft, decision })
}

pub fn State.withdraw_draft(edit self, tx: Tx, id: Str) {
  claim succeeds == ((old self).is_pending(id) and (old @drafts).row(id)?.author == tx.user_id)
  claim if succeeds {
    @has_decided(old self, id, Decision { outcome: :withdrawn, by: tx.user_id, at: tx.now })
  }

  draft = @pending_draft(id)
  if draft.author != tx.user_id {
    fail error.forbidden("only its author can withdraw a draft", code: "not_author")
  }

  decision = Decision { outcome: :withdrawn, by: tx.user_id, at: tx.now }
  @drafts.put(id, Draft { ..draft, decision })
}

fn State.pending_draft(self, id: Str) -> Draft {
  draft = error.found(@drafts.get(id))
  if draft.decision is some(decision) {
    fail error.conflict("the draft was already {decision.outcome}", code: "already_decided")
  }

  draft
}
