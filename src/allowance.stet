// How many panels and drafts each person may add in a day, so that one stuck client can't fill
// memory in seconds.
import settings

type DailyLimit = Int where 1 <= it <= 1_000_000

// main gives this to the changes and to the rules on the data.
pub data Allowance { daily_limit: DailyLimit }

pub fn Allowance.from_settings() -> Allowance {
  // The library takes an empty setting for one that isn't set.
  if Env.get("DAILY_LIMIT") == "" { fail settings.invalid("DAILY_LIMIT", "can't be empty") }
  Allowance { daily_limit: settings.int("DAILY_LIMIT", 1, 1_000_000) else 1_000 }
}

pub fn daily_limit() -> Int { settings.Given<Allowance>.get().daily_limit }

// The number of the UTC day that a moment is in, where 1970-01-01 is 0.
pub fn day_of(moment: Moment) -> Int {
  claim result * 86_400_000_000 <= moment.micros() < (result + 1) * 86_400_000_000

  moment.seconds().floor_div(86_400)
}
