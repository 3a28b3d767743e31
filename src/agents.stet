// The routes by which each router's agent gets its repairs.
//
// An event has all of a router's repairs as they are now. There's no log of earlier events to
// replay, since one of those may use something that has failed since.
import codec
import json { Json }
import sha256
import sse
import server/http { Request }
import server/rules
import server/updates
import server/verbs { Verbs }
import ./access { Agent, for_machines }
import ./repairs { repairs_at }
import ./state { State, database }
import ./topology { Name }

pub fn add_routes(edit router: http.Router<Text>) {
  // A router with a thousand neighbors searches the network once for each.
  router.with(http.Options { ..for_machines, cpu: 5s }, group => {
    group.read("GET /routers/:router/repairs", show)
    group.stream("GET /routers/:router/repairs/stream", stream)
  })
}

data Redirection is Json { destination: Name, neighbor: Name, link: Name }

data RepairTable is Json {
  version: Int,
  repairs: List<Redirection> = [],
  unrepairable: List<Name> = [],
}

// A router that isn't in the topology has no repairs, which withdraws any that it had.
fn repair_table(state: State, name: Name) -> RepairTable {
  // `repairs_at` speaks for the rest of each path.
  claim every sent in result.repairs {
    not state.has_failed(:link, sent.link) and not state.has_failed(:router, sent.neighbor)
  }

  plan = state.plan()
  topology = plan.distances.topology
  var table = RepairTable { version: state.version_in_use }
  router = topology.routers.find(name) else return table
  for repair in repairs_at(plan, state.outage(), router) {
    destination = topology.routers[repair.destination]
    match repair.via {
      some(hop) => table.repairs.push(Redirection {
        destination,
        neighbor: topology.routers[hop.to],
        link: topology.links[hop.link],
      })
      none => table.unrepairable.push(destination)
    }
  }

  table
}

fn show(agent: Agent, request: Request) -> RepairTable {
  database.read(request, state => repair_table(state, agent.router))
}

// How far a stream has got: the revision that it last looked at, and the event that its agent has.
data Position { revision: Int? = none, event_id: Text? }

fn stream(agent: Agent, edit out: http.Stream, request: Request) {
  updates.stream(
    request,
    rules.caller(agent.by),
    updates.Options {},
    edit out,
    Position { event_id: request.header("last-event-id") },
    () => (database.state(), database.members()),
    (state, position, events) => {
      if next_event(state, agent.router, edit position) is some(event) { events.push(event) }
      :wait
    },
  )
}

// An event's id is a hash of its table, so it says what the agent has even after a restart or a
// restore from a backup. Returns none if the agent is up to date.
fn next_event(state: State, router: Name, edit position: Position) -> sse.Event? {
  if position.revision == state.revision { return none }
  position.revision = state.revision
  table = json.encode(repair_table(state, router))
  id = codec.hex(sha256.sha256(table)[..16])
  if position.event_id == id { return none }
  position.event_id = id
  sse.Event { name: "repairs", id, data: table }
}
