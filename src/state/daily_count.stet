// Counting each person's new panels and drafts against the daily limit.
part of state

pub fn State.set_daily_limit(edit self, limit: DailyLimit) { @daily_limit = limit }

// How many panels and drafts the caller has added today.
fn State.tally(self, tx: Tx) -> Size { @tallies.get((tx.user_id, allowance.day_of(tx.now))) else 0 }

// Call this after every other check, so that a request that's wrong gets its usual refusal.
fn State.check_allowance(self, tx: Tx) {
  claim succeeds == @has_allowance(tx)

  if @tally(tx) >= @daily_limit {
    fail error.new(
      429,
      "the daily limit of {@daily_limit} for your panels and drafts is used up, and resets at midnight UTC",
      code: "daily_limit",
    )
  }
}
