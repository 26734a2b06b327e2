// A service where electricians draft panel schedules for a master electrician to approve. NOTES.md
// lists the rules that must always hold, and `State.rules` holds every change to them.
import cores
import settings
import system
import server/config
import server/http
import server/saved_state
import ./access { Crew }
import ./allowance { Allowance }
import ./drafts
import ./panels
import ./state { database }

fn add_routes(edit router: http.Router<Text>) {
  panels.add_routes(edit router)
  drafts.add_routes(edit router)
  router.health("/healthz", () => true)
}

fn main() {
  system.private_file_modes()  // so that this machine's other users can't read what it saves
  host = settings.host("HOST") else "127.0.0.1"
  port = settings.port("PORT") else 8080
  crew = Crew.from_settings()
  allowance = Allowance.from_settings()
  http_config = http.Config {
    max_body: 512 << 10,
    staff_role: access.master_role,
    logged_params: ["id"],
  }

  // Check the settings first, since opening the data may upgrade it, and that can't be undone.
  http_config.validate(host)
  with settings.Given = settings.give(allowance), saved_state.Store = database.open() {
    cores.each(config.core_count(port), _ => {
      http.serve(
        host,
        port,
        http_config,
        request => crew.sign_in(request),
        http.coded_errors,
        add_routes,
        store: database.upkeep(),
      )
    })
  }
}
