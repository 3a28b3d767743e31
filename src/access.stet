// Who may do what. A route that takes a plain `SignedIn` is for operators, since a machine's key
// only works on routes under `for_machines`.
import error
import server/api_keys
import server/http { SignedIn }
import server/verbs
import ./state { database }
import ./topology { Name }

pub const for_machines = http.Options { caller_kinds: ["_", "team_key"] }

// A key belongs to one of server/api_keys' teams: the monitors', or one router's.
pub const monitors_team = "monitors"

pub fn agent_team(router: Name) -> Text { "router:{router}" }

fn require_operator_or(team: Str, by: SignedIn<Text>) {
  members = database.members()
  is_operator = members.get(by.id) is not none
  if not is_operator and api_keys.team_of(members, by) != team { fail error.forbidden() }
}

// A caller who may report failures and clear them.
pub check Monitor { pub readonly by: SignedIn<Text> }

pub Monitor is verbs.Caller<Text> {
  checks = ["operator or monitor"]
  fn admit(take by: SignedIn<Text>, _given: (), edit _tx: verbs.NoDatabase) -> Monitor {
    require_operator_or(monitors_team, by)
    Monitor { by }
  }
}

// A caller who may read the repairs of the router in the path.
pub check Agent { pub readonly by: SignedIn<Text>, pub readonly router: Name }

pub data OfRouter { router: Name }

pub Agent is verbs.Caller<Text> {
  checks = ["operator or the router's agent"]
  fn admit(take by: SignedIn<Text>, given: OfRouter, edit _tx: verbs.NoDatabase) -> Agent {
    require_operator_or(agent_team(given.router), by)
    Agent { by, router: given.router }
  }
}
