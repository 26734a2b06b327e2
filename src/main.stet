// A service where electricians draft panel schedules for a master electrician to approve. NOTES.md
// lists the rules that must always hold, and `State.rules` holds every change to them.
import cores
import settings
import system
import server/config
import server/http
import server/rules
import server/saved_state
import ./access { Crew }
import ./allowance { DailyLimit }
import ./drafts
import ./panels
import ./state { database }

fn add_routes(edit router: http.Router<Text>) {
  panels.add_routes(edit router)
  drafts.add_routes(edit router)
  router.health("/healthz", () => true)
}

// A server whose disk or memory is full still has to start, so this writes only if it must.
fn save_daily_limit(limit: DailyLimit) {
  if database.state().daily_limit == limit { return }
  database.change(rules.no_caller(), (state, tx) => {
    tx.allow_when_full()
    state.set_daily_limit(limit)
  })
}

fn main() {
  system.private_file_modes()  // so that this machine's other users can't read what it saves
  host = settings.host("HOST") else "127.0.0.1"
  port = settings.port("PORT") else 8080
  crew = Crew.from_settings()
  daily_limit = allowance.limit_from_settings()
  http_config = http.Config {
    max_body: 512 << 10,
    staff_role: access.master_role,
    logged_params: ["id"],
  }

  // Check the settings first, since opening the data may upgrade it, and that can't be undone.
  http_config.validate(host)
  with saved_state.Store = database.open() {
    save_daily_limit(daily_limit)
    cores.each(config.core_count(port), _ => {
      http.serve(
        host,
        port,
        http_config,
        request => crew.sign_in(request),
        http.coded_errors,
        add_routes,
        store: database.upkeep(),
      )
    })
  }
}
