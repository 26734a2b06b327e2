// Writing a draft of either kind, and whether it's still up to date.
part of state

// Loads aren't checked until approval, since there may be room by then.
pub fn State.add_whole_schedule(
  edit self,
  tx: Tx,
  id: Str,
  panel_id: Str,
  based_on: Size,
  sent: SentSchedule,
) {
  claim succeeds
    == ((old self).accepts_whole_schedule(panel_id, based_on, sent)
      and (old self).has_allowance(tx))
  claim if succeeds {
    @has_written(old self, tx, id, panel_id, based_on)
      and @drafts.row(id)?.proposal is some(:whole(stored))
      and (old @panels).row(panel_id) is some(panel)
      and is_as_sent(stored, sent, panel.schedule)
  }

  check_labels(sent.circuits, "circuits")
  panel = error.found(@panels.get(panel_id))
  check_is_live(panel)
  check_revision(panel, based_on)
  schedule = sent.filled_in(panel.schedule)
  if schedule.phases() != panel.schedule.phases() {
    fail error.new(422, "new slots have to have the panel's phases", code: "phases_changed")
  }

  if placement.find_misplaced(schedule) is some(misplaced) { fail misplaced.refusal("circuits") }
  @check_allowance(tx)
  proposal = Proposal.whole(schedule)
  @drafts.insert(id, Draft { panel_id, based_on, proposal, author: tx.user_id, written_at: tx.now })
}

// `remove` has the numbers of the slots to clear.
pub fn State.add_amendment(
  edit self,
  tx: Tx,
  id: Str,
  panel_id: Str,
  based_on: Size,
  remove: SlotNumbers,
  add: SentCircuits,
) {
  claim succeeds
    == ((old self).accepts_amendment(panel_id, based_on, remove, add)
      and (old self).has_allowance(tx))
  claim if succeeds {
    @has_written(old self, tx, id, panel_id, based_on)
      and @drafts.row(id)?.proposal is some(:amendment(stored))
      and @panels.row(panel_id) is some(panel)
      and stored.is_as_asked(panel.schedule, remove, circuits_of(add))
  }

  // What changed before it was written isn't held against it.
  claim if succeeds and (old self).history_is_sound() {
    @drafts.row(id) is some(draft) and @is_up_to_date(draft)
  }

  check_labels(add, "add")
  panel = error.found(@panels.get(panel_id))
  check_is_live(panel)
  check_revision(panel, based_on)
  proposal = Proposal.amendment(Amendment.of(panel.schedule, remove, circuits_of(add)))
  @check_allowance(tx)
  @drafts.insert(id, Draft { panel_id, based_on, proposal, author: tx.user_id, written_at: tx.now })
}

fn check_revision(panel: Panel, based_on: Size) {
  if based_on != panel.revision {
    fail error.conflict(
      "the draft is based on revision {based_on}, but the panel is at {panel.revision}",
      code: "out_of_date",
    )
  }
}

// Any approval puts a whole schedule out of date, but an amendment outlasts those in other slots.
fn check_is_up_to_date(panel: Panel, draft: Draft) {
  check_is_live(panel)
  match draft.proposal {
    :whole(_) => check_revision(panel, draft.based_on)
    :amendment(it) => if it.lowest_changed(panel.slot_history, draft.based_on) is some(number) {
      fail error.conflict(
        "slot {number} has changed since the draft was written",
        code: "out_of_date",
      )
    }
  }
}

// Whether this draft could be approved now, if its feeders have room.
pub fn State.is_pending_and_up_to_date(self, draft: Draft) -> Bool {
  claim result == @is_up_to_date(draft)

  if draft.decision is not none { return false }
  panel = @panels.get(draft.panel_id) else panic("a panel is never deleted")
  check_is_up_to_date(panel, draft) catch _ { return false }
  true
}
