// The routes by which operators upload the topology.
import error
import json { Json }
import server/http { Request, Response }
import server/verbs { Verbs }
import ./access { Operator }
import ./planner
import ./state { RenamedFailure, State, database }
import ./topology { Description, Flaw, Topology, max_metric }

pub fn add_routes(edit router: http.Router<Text>) {
  router.read("GET /topology", show_topology)
  router.read("GET /topology/status", show_status)

  // The largest topology takes 3 MB, and this leaves room to indent it.
  router.with(http.Options { max_body: 8 << 20, cpu: 2s }, group => {
    group.with_errors(correct_metric_advice, uploads => {
      // allow(mass-assignment): a description is the operator's own, in every field
      uploads.write("PUT /topology", upload)
    })
  })
}

// The JSON reader gives a number that doesn't fit a u16 the u16's range, and not the Metric's. A
// wider type would only move the limit where that begins. An upload's only numbers are metrics.
fn correct_metric_advice(_: Request, failure: error.Error) -> Response {
  if failure.reason != "must be 0 to 65535" { fail failure }
  fail error.with_field(error.bad_request("must be 1 to {max_metric}"), error.field_of(failure))
}

fn refusal(flaw: Flaw) -> error.Error {
  match flaw {
    :repeated_router(at) =>
      error.bad_request("routers[{at}] repeats an earlier name", code: "repeated_router")
    :repeated_link(at) =>
      error.bad_request("links[{at}] repeats an earlier id", code: "repeated_link")
    :unknown_router(at) =>
      error.bad_request("links[{at}] ends at a router that isn't listed", code: "unknown_router")
    :link_to_itself(at) =>
      error.bad_request("links[{at}] joins a router to itself", code: "link_to_itself")
    :unknown_tunnel_router(at) =>
      error.bad_request("tunnel_routers[{at}] isn't one of the routers", code: "unknown_router")
    :repeated_tunnel_router(at) =>
      error.bad_request("tunnel_routers[{at}] repeats an earlier name", code: "repeated_router")
  }
}

// `any_text` lets a name into the message, which is safe since a Name is short and plain.
fn conflict(renamed: RenamedFailure) -> error.Error {
  why: Literal = "has failed, and this upload both leaves it out and brings in something new"
  ways_out: Literal = "clear it, or first upload the network without it"
  message = error.any_text("{renamed.kind} {renamed.name} {why}: {ways_out}")
  error.conflict(message, code: "failure_renamed")
}

// `version` is the last upload's.
data Status is Json { version: Int, version_in_use: Int, recomputing: Bool }

fn status_of(state: State) -> Status {
  Status {
    version: state.last_version,
    version_in_use: state.version_in_use,
    recomputing: state.is_recomputing(),
  }
}

fn upload(operator: Operator, request: Request, description: Description) -> Response {
  topology = Topology.of(description) catch flaw { fail refusal(flaw) }
  ready = if planner.is_large(topology) { none } else { some(planner.plan_now(topology)) }
  database.write(request, operator, (state, tx) => {
    version = state.upload(description) catch renamed { fail conflict(renamed) }
    match ready {
      some(plan) => state.adopt(version, plan)
      none => planner.plan_later(edit tx, version)
    }

    http.json_of(if state.is_recomputing() { 202 } else { 200 }, status_of(state))
  })
}

fn show_topology(_: Operator, request: Request) -> Description {
  database.read(request, state => state.description(state.last_version))
}

fn show_status(_: Operator, request: Request) -> Status {
  database.read(request, state => status_of(state))
}
