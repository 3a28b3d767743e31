// A planner of loop-free alternates. NOTES.md lists the rules that must always hold.
//
// Settings: HOST, PORT, HOSTS (the names that the server answers to), DATA (the folder for its
// data), and ADMIN_NAME and ADMIN_PASSWORD to add an admin.

import cores
import settings
import system
import server/auth
import server/config
import server/http
import server/members
import server/saved_state
import server/work_queue
import ./agents
import ./failures
import ./holds { Holds, OpenHolds }
import ./keys
import ./lookups
import ./operators
import ./planner { Planners }
import ./state { database, restore_plan }
import ./uploads

fn add_routes(edit router: http.Router<Text>) {
  operators.add_routes(edit router)
  keys.add_routes(edit router)
  uploads.add_routes(edit router)
  lookups.add_routes(edit router)
  failures.add_routes(edit router)
  agents.add_routes(edit router)
  planner.add_workers(edit router)
  router.health("/healthz", () => true)
}

fn sign_in(request: http.SignInRequest) -> auth.SignIn<Text> {
  members.identify_caller(request, database.members())
}

// A stream sends its table a piece at a time, so it needs half of the usual budget. That leaves
// room for every agent to have a dead stream as well as a live one.
pub const usual_config = http.Config {
  max_body: 65_536,
  staff_role: 1,
  expected_memory_per_long_call: 64 << 10,
}

fn main() { serve(usual_config, planner.max_waiting) }

// Tests pass smaller limits.
pub fn serve(http_config: http.Config, max_waiting_plans: Size) {
  system.private_file_modes()  // so that this machine's other users can't read what it saves
  host = settings.host("HOST") else "127.0.0.1"
  port = settings.port("PORT") else 8080

  // Check the settings first, since opening the data may upgrade it, and that can't be undone.
  http_config.validate(host)
  with saved_state.Store = database.open(),
      Planners = work_queue.new(max_waiting_plans),
      Holds = OpenHolds.new() {
    restore_plan()
    operators.add_admin_from_settings()
    cores.each(config.core_count(port), _ => {
      http.serve(
        host,
        port,
        http_config,
        sign_in,
        http.coded_errors,
        add_routes,
        store: database.upkeep(),
      )
    })
  }
}
