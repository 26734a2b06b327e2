// Runs the real server on a simulated network, disk and clock.
import server/scenarios { TestClient, as_user, checkpoint, move_clock }
import ../../main

// Mia and Max are masters. Ann and Bo are electricians.
pub const crew_settings: List<Text> = [
  "MASTERS=mia:mia-0123456789abcdef,max:max-0123456789abcdef",
  "ELECTRICIANS=ann:ann-0123456789abcdef,bo:bo-0123456789abcdef",
]

pub fn with_server(scene: fn()) { scenarios.run(main.main, settings: crew_settings, scene) }

pub fn with_daily_limit(limit: Int, scene: fn()) {
  scenarios.run(main.main, settings: crew_settings + ["DAILY_LIMIT={limit}"], scene)
}

pub fn signed_in(name: Str) -> TestClient {
  as_user(name).with_header("authorization", "Bearer {name}-0123456789abcdef")
}

// Sets the clock to this long after the next midnight UTC.
pub fn move_to_midnight(offset: Duration = 0s) {
  now = Moment.from_ms(checkpoint().at)
  move_clock(now.round_down(24h) + 24h + offset - now)
}
