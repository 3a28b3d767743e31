// The server, for scenes that begin with admins whom an earlier build added.
import server/members
import server/saved_state
import ./main as real
import ./planner
import ./state { database }

// Those builds gave every admin the role 1.
pub fn main() {
  if Env.get("BUILD") == "earlier" {
    with saved_state.Store = database.open() {
      members.add_admin_from_env("ADMIN_NAME", "ADMIN_PASSWORD", database, role: 1)
      database.close()
    }
  }

  real.serve(real.usual_config, planner.max_waiting)
}
