// The routes by which operators give keys to monitors and to routers' agents.
import json { Json }
import server/account
import server/api_keys
import server/http { Request, Response }
import server/members
import server/saved_state { Tx }
import server/verbs { Verbs }
import ./access { Operator, agent_team, monitors_team }
import ./state { database }
import ./topology { Name }

// A router needn't be in the topology, so that its agent can be set up first, or shut out later.
pub fn add_routes(edit routes: http.Router<Text>) {
  routes.read("GET /monitors/keys", (_: Operator) => list(monitors_team))
  routes.read("GET /routers/:router/keys", (_: Operator, router: Name) => list(agent_team(router)))
  routes.write("DELETE /monitors/keys/:id", revoke_monitor_key)
  routes.write("DELETE /routers/:router/keys/:id", revoke_agent_key)

  // These may hash a password, so they get a longer time limit.
  routes.with(members.slow, group => {
    group.write("POST /monitors/keys", (operator: Operator, request: Request) => {
      create(operator, request, monitors_team)
    })

    group.write(
      "POST /routers/:router/keys",
      (operator: Operator, request: Request, router: Name) => {
        create(operator, request, agent_team(router))
      },
    )
  })
}

data KeyList is Json { keys: List<api_keys.Key> }

fn list(team: Str) -> KeyList {
  KeyList { keys: api_keys.list(database.members(), :team(team)) }
}

// A key outlasts the session that made it, so ten minutes after logging in this takes a password.
fn create(operator: Operator, request: Request, team: Str) -> Response {
  api_keys.create(
    request,
    operator,
    account.password_if_sent(request),
    account.text_in(request, "label"),
    database,
    password_grace: 10m,
    (_, _, key) => http.json_of(201, key),
    rights: :team(team),
    max_keys: 1_000,
  )
}

fn revoke_monitor_key(operator: Operator, request: Request, id: Str) -> Response {
  revoke(operator, request, monitors_team, id)
}

fn revoke_agent_key(operator: Operator, request: Request, router: Name, id: Str) -> Response {
  revoke(operator, request, agent_team(router), id)
}

fn revoke(operator: Operator, request: Request, team: Str, id: Str) -> Response {
  database.write(request, operator, (_, tx) => {
    tx.allow_when_full()
    api_keys.revoke(edit tx, :team(team), id)
    http.empty(204)
  })
}

// The agents' keys that they made are left, since the routers depend on them for their repairs.
// src/access.stet keeps those from reporting or clearing.
pub fn revoke_monitor_keys_of(edit tx: Tx, operator_id: Str) {
  for key in api_keys.list(tx.members, :team(monitors_team)) {
    if key.creator == operator_id { api_keys.revoke(edit tx, :team(monitors_team), key.id) }
  }
}
