// Who may do what. A route that needs a caller to be signed in names them by one of these types:
// - an `Operator` may use any route but those for admins, who are `Staff`
// - a `Monitor` may list the failures
// - a `Reporter` may report and clear the failure in the path
// - an `Agent` may read the repairs of the router in the path
import error
import server/api_keys
import server/http { SignedIn }
import server/members { Members }
import server/verbs
import ./state { Kind, State, database }
import ./topology { Name }

// A machine's key can't pass for one, since it only works on routes under `for_machines`.
pub type Operator = SignedIn<Text>

pub const for_machines = http.Options { caller_kinds: ["_", "team_key"] }

// A key belongs to one of server/api_keys' teams: the monitors', or one router's.
pub const monitors_team = "monitors"

const agent_prefix = "router:"

pub fn agent_team(router: Name) -> Text { "{agent_prefix}{router}" }

// Only operators have accounts. An admin is one too.
fn is_operator(accounts: Members, id: Str) -> Bool { accounts.get(id) is not none }

// A machine has no account, so server/api_keys makes its id from its key's.
fn caller_id(key: api_keys.Key) -> Text { "key:{key.id}" }

fn require_operator_or(team: Str, by: SignedIn<Text>) {
  accounts = database.members()
  if not is_operator(accounts, by.id) and api_keys.team_of(accounts, by) != team {
    fail error.forbidden()
  }
}

// A caller who may list the failures.
pub check Monitor { pub readonly by: SignedIn<Text> }

pub Monitor is verbs.Caller<Text> {
  checks = ["operator or monitor"]
  fn admit(take by: SignedIn<Text>, _given: (), edit _tx: verbs.NoDatabase) -> Monitor {
    require_operator_or(monitors_team, by)
    Monitor { by }
  }
}

// Which failures a caller may report and clear. An operator has a monitor's authority.
pub type Authority = monitor | agent(router: Text)

// `State.report` and `State.clear` both require this.
pub fn Authority.allows(self, state: State, kind: Kind, name: Str) -> Bool {
  claim result == match self {
    :monitor => true
    :agent(router) => kind == :link
      and (state.has_link_at(state.version_in_use, router, name)
        or state.has_link_at(state.last_version, router, name))
  }

  // So an agent that's let through is never told that its link isn't in the topology.
  claim if result and self is :agent(_) { state.knows(kind, name) }

  :agent(router) = self else return true
  kind == :link and state.is_own_link(router, name)
}

// Removing an operator leaves their agents' keys, so that those go on reading their repairs.
fn is_maker_an_operator(accounts: Members, team: Str, by: SignedIn<Text>) -> Bool {
  api_keys.list(accounts, :team(team)).any(key => {
    by.id == caller_id(key) and key.creator is some(maker) and is_operator(accounts, maker)
  })
}

// Refuses a caller who may not report or clear anything.
fn authority_of(accounts: Members, by: SignedIn<Text>) -> Authority {
  if is_operator(accounts, by.id) { return :monitor }
  team = api_keys.team_of(accounts, by) else fail error.forbidden()
  if team == monitors_team { return :monitor }
  router = team.strip_prefix(agent_prefix) else fail error.forbidden()
  if not is_maker_an_operator(accounts, team, by) { fail error.forbidden() }
  :agent(router)
}

// A caller who could report and clear the failure in the path, when their request came.
pub check Reporter { pub readonly by: SignedIn<Text> }

// These take any text, so that an agent gets the same 403 for what couldn't be a kind or a name.
pub data OfFailure { kind: Text, name: Text }

pub Reporter is verbs.Caller<Text> {
  checks = ["operator, monitor or an agent of the link"]
  fn admit(take by: SignedIn<Text>, given: OfFailure, edit _tx: verbs.NoDatabase) -> Reporter {
    authority = authority_of(database.members(), by)
    is_allowed = match Kind.from_name(given.kind) {
      some(kind) => authority.allows(database.state(), kind, given.name)
      none => authority is :monitor  // The route then tells them 404.
    }

    if not is_allowed { fail error.forbidden() }
    Reporter { by }
  }
}

// Call this in the change, since an upload or an operator's removal may have come after `admit`.
pub fn Reporter.confirm(
  self,
  state: State,
  accounts: Members,
  kind: Kind,
  name: Name,
) -> Authority {
  claim if succeeds { result.allows(state, kind, name) }

  authority = authority_of(accounts, @by)
  if not authority.allows(state, kind, name) { fail error.forbidden() }
  authority
}

// A caller who may read the repairs of the router in the path.
pub check Agent { pub readonly by: SignedIn<Text>, pub readonly router: Name }

pub data OfRouter { router: Name }

pub Agent is verbs.Caller<Text> {
  checks = ["operator or the router's agent"]
  fn admit(take by: SignedIn<Text>, given: OfRouter, edit _tx: verbs.NoDatabase) -> Agent {
    require_operator_or(agent_team(given.router), by)
    Agent { by, router: given.router }
  }
}

pub fn Agent.is_still_allowed(self, stream: http.BodyWriter) -> Bool {
  // `still_signed_in` would notice these too, but it breaks the stream off where this lets it end.
  accounts = database.members()
  if not is_operator(accounts, @by.id) and api_keys.team_of(accounts, @by) is none { return false }
  stream.still_signed_in() is :yes
}
