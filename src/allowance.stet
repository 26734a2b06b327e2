// How many panels and drafts each person may add in a day, so that one stuck client can't fill
// memory in seconds.
import settings

pub type DailyLimit = Int where 1 <= it <= 1_000_000

pub const default_limit: DailyLimit = 1_000

pub fn limit_from_settings() -> DailyLimit {
  // The library takes an empty setting for one that isn't set.
  if Env.get("DAILY_LIMIT") == "" { fail settings.invalid("DAILY_LIMIT", "can't be empty") }
  settings.int("DAILY_LIMIT", 1, 1_000_000) else default_limit
}

// The number of the UTC day that a moment is in, where 1970-01-01 is 0.
pub fn day_of(moment: Moment) -> Int {
  claim result * 86_400_000_000 <= moment.micros() < (result + 1) * 86_400_000_000

  moment.seconds().floor_div(86_400)
}
