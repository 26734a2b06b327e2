// When each slot of a panel last changed. Comparing schedules couldn't tell that, since a change
// may have been reversed.
import ./changes
import ./schedule { Ordinal, Schedule }

// A slot that was removed keeps its entry, so there's at most one for each possible number.
pub data SlotHistory { revisions: Map<Int, Size> = Map() }

// Returns the last revision that changed this slot, or 0 if none has. Approvals from before there
// were amendments aren't recorded, since every amendment was written after them.
pub fn SlotHistory.last_change(self, number: Int) -> Size { @revisions.get(number) else 0 }

// The history once `revision` has taken the panel from `was` to `now`.
pub fn SlotHistory.after(self, was: Schedule, now: Schedule, revision: Size) -> SlotHistory {
  claim every number: Ordinal {
    result.last_change(number)
      == if changes.changes_slot(was, now, number) { revision } else { @last_change(number) }
  }

  var history = copy self
  changed = changes.slots_changed(was, now)
  for at, number in changed {
    invariant every other: Ordinal {
      history.last_change(other)
        == if changed[..at].has(other) { revision } else { @last_change(other) }
    }

    history.revisions[number] = revision
  }

  history
}
