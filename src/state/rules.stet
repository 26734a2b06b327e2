// The rules that every change to the stored data has to follow, whichever route makes it. A change
// that breaks one saves nothing.
//
// Each rule is checked on every write, and is also proved, in one of two ways:
// - Most hold whatever is stored. They use `keeps_rule`, whose result is what has to be proved.
// - The rest hold only if the job was sound to begin with, in the terms of safety.stet, and
//   `keeps_rule` can't say that. They use `guard_rule`, and a proof that names what it assumes.
//
// Only the tests set `skips_proof`, since they break rules on purpose. `keeps_rule` leaves their
// changes out of its proof, and the other proofs here do so by hand.
part of state

pub State is saved_state.Stored {
  fn add_to_change(before: State, edit after: State, edit tx: Tx) {
    entries = after.entry_count() - before.entry_count()
    if entries > 0 {
      after.tallies.put((tx.user_id, allowance.day_of(tx.now)), after.tally(tx) + entries)
    }
  }

  fn rules(before: State, after: State, edit tx: Tx) {
    // A new table won't compile until it's listed here. Give it rules too.
    State { panels: _, drafts: _, loads: _, tallies: _, daily_limit: _ } = after

    // These aren't checked on a write, since they're about every row. They show that a sound job
    // stays sound, which is why a rule's proof may assume that it was. They come first because
    // some of those proofs also build on them.
    if not tx.skips_proof {
      // A move finds the panels that go with it by their connections.
      proved require if before.is_safe() and before.is_well_connected() { after.is_safe() }
      proved require if before.is_well_connected() { after.is_well_connected() }
      proved require if before.history_is_sound() { after.history_is_sound() }
    }

    // If a change breaks several rules, the log names the first.
    connection_rules(before, after, edit tx)
    retirement_rules(before, after, edit tx)
    move_rules(before, after, edit tx)
    draft_rules(before, after, edit tx)
    text_rules(before, after, edit tx)
    decision_rules(before, after, edit tx)
    load_rules(before, after, edit tx)
    daily_limit_rules(before, after, edit tx)
  }
}

fn State.entry_count(self) -> Int { @panels.size() + @drafts.size() }

// ## Connections

fn connection_rules(before: State, after: State, edit tx: Tx) {
  // A gap can open above a panel that has moved, or below it.
  are_connected = after.panels.all_changes(before.panels, (id, was, now) => {
    panel = now else return false
    if was is some(earlier) and earlier.feeders == panel.feeders { return true }
    below = after.panels.all_with_key(it => it.below, id).keys()
    after.leads_to_supply(id) and below.all(below_id => after.leads_to_supply(below_id))
  })

  tx.guard_rule("a panel's feeders lead back to the supply", are_connected)
  proved require if not tx.skips_proof and before.is_well_connected() { are_connected }

  phases_are_supplied = after.panels.all_changes(before.panels, (_, was, now) => {
    panel = now else return true
    if was is some(earlier) {
      if panel.schedule.phases() != earlier.schedule.phases() { return false }
      if panel.fed_from() == earlier.fed_from() { return true }
    }

    upstream = after.panels.get(panel.fed_from() else return true) else return false
    supplies_phases(upstream.schedule, panel.schedule)
  })

  tx.guard_rule("a panel's phases are within those upstream, and never change", phases_are_supplied)
  proved require if not tx.skips_proof and before.is_well_connected() { phases_are_supplied }
}

// Each panel upstream has a shorter list, so if this is true of every panel, there's no loop.
fn State.leads_to_supply(self, id: Str) -> Bool {
  feeders = @panels.get(id)?.feeders else return false
  if feeders.is_empty() or feeders[0] != id { return false }
  feeders.size == 1
    or (@panels.get(feeders[1]) is some(upstream) and upstream.feeders == feeders[1..])
}

fn supplies_phases(upstream: Schedule, schedule: Schedule) -> Bool {
  claim result == has_phases_of(upstream, schedule)

  available = upstream.phases()
  schedule.slots.all(slot => available.has(slot.phase))
}

// ## Retiring

fn retirement_rules(before: State, after: State, edit tx: Tx) {
  // A retired panel's feeders may still change, since it moves with the panel that feeds it.
  only_masters_retire = after.panels.all_changes(before.panels, (_, was, now) => {
    if was is some(earlier) and earlier.is_retired {
      return now is some(panel) and panel == Panel { ..earlier, feeders: panel.feeders }
    }

    now?.is_retired != true or tx.role >= access.master_role
  })

  kept_only_masters_retire =
    tx.keeps_rule("only a master retires a panel, and then it stays as it is", only_masters_retire)
  proved require kept_only_masters_retire

  retired_stay_put = after.panels.all_changes(before.panels, (_, was, now) => {
    (some(earlier), some(panel)) = (was, now) else return true
    not earlier.is_retired or panel.fed_from() == earlier.fed_from()
  })

  tx.guard_rule("a retired panel moves only with the one that feeds it", retired_stay_put)
  proved require if not tx.skips_proof and before.is_well_connected() { retired_stay_put }

  retired_are_unused = after.panels.all_changes(before.panels, (id, _, now) => {
    panel = now else return true
    if panel.is_retired {
      return panel.schedule.circuits.is_empty()
        and after.panels.count_by(it => it.fed_from, id) == 0
    }

    after.panels.get(panel.fed_from() else return true)?.is_retired == false
  })

  tx.guard_rule("a retired panel has no circuits, and feeds no live one", retired_are_unused)
  proved require if not tx.skips_proof and before.is_well_connected() { retired_are_unused }
}

// ## Moves

fn move_rules(before: State, after: State, edit tx: Tx) {
  only_masters_move = after.panels.all_changes(before.panels, (_, was, now) => {
    (some(earlier), some(panel)) = (was, now) else return true
    if panel.feeders == earlier.feeders { return true }
    tx.role >= access.master_role
      and panel == Panel { ..earlier, feeders: panel.feeders, last_move: panel.last_move }
      and after.drafts.all_changes(before.drafts, (_, _, _) => false)
  })

  kept_only_masters_move =
    tx.keeps_rule("only a master moves a panel, and that changes nothing else", only_masters_move)
  proved require kept_only_masters_move

  moves_are_recorded = after.panels.all_changes(before.panels, (_, was, now) => {
    panel = now else return true
    earlier = was else return panel.last_move is none
    if panel.fed_from() == earlier.fed_from() { return panel.last_move == earlier.last_move }
    panel.last_move == LastMove { from: earlier.fed_from(), by: tx.user_id, at: tx.now }
  })

  tx.guard_rule("a panel records its own latest move, and no other", moves_are_recorded)
  proved require if not tx.skips_proof and before.is_well_connected() { moves_are_recorded }
}

// ## Drafts

fn draft_rules(before: State, after: State, edit tx: Tx) {
  never_rewritten = after.drafts.all_changes(before.drafts, (_, was, now) => match (was, now) {
    (_, none) => false
    (none, some(added)) => added.author == tx.user_id and added.decision is none
    (some(earlier), some(edited)) => earlier == Draft { ..edited, decision: none }
  })

  kept_never_rewritten =
    tx.keeps_rule("a draft is decided once, and is never rewritten", never_rewritten)
  proved require kept_never_rewritten

  based_on_latest = after.drafts.all_changes(before.drafts, (_, was, now) => {
    draft = now else return true
    was is not none or after.panels.get(draft.panel_id)?.revision == draft.based_on
  })

  kept_based_on_latest =
    tx.keeps_rule("a new draft is based on its panel's latest revision", based_on_latest)
  proved require kept_based_on_latest
}

// ## Visible text

fn text_rules(before: State, after: State, edit tx: Tx) {
  names_are_visible = after.panels.all_changes(before.panels, (_, was, now) => {
    panel = now else return true
    if was is some(earlier) { return panel.name == earlier.name }
    visible_text.first_invisible(panel.name) is none
  })

  kept_names_are_visible =
    tx.keeps_rule("a panel is given a visible name, which never changes", names_are_visible)
  proved require kept_names_are_visible

  // An amendment's `remove` isn't sent. It shows circuits that are stored, with their own labels.
  labels_are_visible = after.drafts.all_changes(before.drafts, (_, was, now) => {
    (none, some(added)) = (was, now) else return true
    match added.proposal {
      :whole(schedule) => visible_text.have_visible_labels(schedule.circuits)
      :amendment(it) => visible_text.have_visible_labels(it.add)
    }
  })

  kept_labels_are_visible =
    tx.keeps_rule("each label that's sent in a new draft is visible", labels_are_visible)
  proved require kept_labels_are_visible

  reasons_are_visible = after.drafts.all_changes(before.drafts, (_, _, now) => {
    visible_text.shows_something(now?.decision?.reason else return true)
  })

  kept_reasons_are_visible = tx.keeps_rule("a new reason shows something", reasons_are_visible)
  proved require kept_reasons_are_visible
}

// ## Decisions

fn decision_rules(before: State, after: State, edit tx: Tx) {
  right_person_decides = after.drafts.all_changes(before.drafts, (_, _, now) => {
    draft = now else return true
    decision = draft.decision else return true
    has_right = if decision.outcome is :withdrawn {
      draft.author == tx.user_id
    } else {
      tx.role >= access.master_role
    }

    has_right and decision.by == tx.user_id
  })

  kept_right_person_decides = tx.keeps_rule(
    "only a master approves or returns, and only the author withdraws",
    right_person_decides,
  )
  proved require kept_right_person_decides

  edits_need_approval = after.panels.all_changes(before.panels, (id, was, now) => {
    panel = now else return true
    earlier = was else return is_blank(panel)
    is_unchanged = panel.schedule == earlier.schedule
      and panel.revision == earlier.revision
      and panel.approved_draft == earlier.approved_draft
      and panel.slot_history == earlier.slot_history
    is_unchanged or follows_approval(before, after, id, earlier, panel)
  })

  kept_edits_need_approval = tx.keeps_rule(
    "a schedule changes only to a newly approved, up-to-date draft",
    edits_need_approval,
  )
  proved require kept_edits_need_approval

  approvals_revise_panels = after.drafts.all_changes(before.drafts, (id, _, now) => {
    draft = now else return true
    if draft.status() is not :approved { return true }
    earlier = before.panels.get(draft.panel_id) else return false
    panel = after.panels.get(draft.panel_id) else return false
    panel.approved_draft == id and follows_approval(before, after, draft.panel_id, earlier, panel)
  })

  kept_approvals_revise_panels =
    tx.keeps_rule("an approved draft becomes its panel's next revision", approvals_revise_panels)
  proved require kept_approvals_revise_panels
}

fn is_blank(panel: Panel) -> Bool {
  panel.schedule.circuits.is_empty()
    and panel.revision == 0
    and panel.approved_draft is none
    and panel.slot_history == SlotHistory {}
}

fn follows_approval(before: State, after: State, panel_id: Str, was: Panel, now: Panel) -> Bool {
  draft_id = now.approved_draft else return false
  draft = before.drafts.get(draft_id) else return false
  is_up_to_date = match draft.proposal {
    :whole(_) => draft.based_on == was.revision
    :amendment(it) => it.lowest_changed(was.slot_history, draft.based_on) is none
  }

  draft.decision is none
    and after.drafts.get(draft_id)?.decision?.outcome == :approved
    and draft.panel_id == panel_id
    and is_up_to_date
    and now.schedule == draft.proposal.applied_to(was.schedule)
    and now.revision == was.revision + 1
    and now.slot_history == was.slot_history.after(was.schedule, now.schedule, now.revision)
}

// ## Loads

fn load_rules(before: State, after: State, edit tx: Tx) {
  // A feeder can be overloaded by more load, or by less capacity.
  within_capacity = after.loads.all_changes(
    before.loads,
    (id, _, _) => after.is_within_capacity(id),
  ) and after.panels.all_changes(before.panels, (id, _, _) => after.is_within_capacity(id))
  tx.guard_rule("no feeder is overloaded", within_capacity)
  proved require if not tx.skips_proof and before.is_safe() and before.is_well_connected() {
    within_capacity
  }
}

fn State.is_within_capacity(self, id: Str) -> Bool {
  carried = @loads.get(id) else return true
  @panels.get(id) is some(panel) and carried.fits(panel.schedule.feeder_amps)
}

// ## The daily limit

fn daily_limit_rules(before: State, after: State, edit tx: Tx) {
  // This doesn't use `entry_count`, so that a slip there can't pass.
  entries =
    (after.panels.size() - before.panels.size()) + (after.drafts.size() - before.drafts.size())
  today = allowance.day_of(tx.now)
  entries_are_counted = after.tally(tx) == before.tally(tx) + entries
    and after.tallies.all_changes(
      before.tallies,
      (key, _, _) => key.0 == tx.user_id and key.1 == today,
    )
  kept_entries_are_counted =
    tx.keeps_rule("each entry is counted, for today and its author alone", entries_are_counted)
  proved require kept_entries_are_counted

  within_limit = entries == 0 or after.tally(tx) <= before.daily_limit
  kept_within_limit = tx.keeps_rule("nobody adds more than the limit in a day", within_limit)
  proved require kept_within_limit

  crew_leaves_limit = after.daily_limit == before.daily_limit or tx.user_id == ""
  kept_crew_leaves_limit = tx.keeps_rule("nobody on the crew changes the limit", crew_leaves_limit)
  proved require kept_crew_leaves_limit
}
