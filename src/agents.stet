// The routes by which each router's agent gets its repairs.
//
// An event has all of a router's repairs as they are now. There's no log of earlier events to
// replay, since one of those may use something that has failed since.
part proofs/agents

import codec
import error
import json
import sha256
import tasks
import server/http { Request }
import server/saved_state
import server/slots
import server/verbs { Verbs }
import ./access { Agent, for_machines }
import ./feed
import ./holds { Hold }
import ./packed { Packed }
import ./repair_table { RepairTable }
import ./state { State, database }
import ./topology { Name }

// A router with a thousand neighbors searches the network once for each.
const cpu_per_table = 5s

// A stream is cut off if it uses up its CPU time between two sends. It may spend all of the time
// from one heartbeat to the next on tables that haven't changed, and then have one to finish.
const stream_cpu = feed.heartbeat + cpu_per_table

pub fn add_routes(edit router: http.Router<Text>) {
  router.with(http.Options { ..for_machines, cpu: cpu_per_table }, group => {
    group.read("GET /routers/:router/repairs", show)
  })

  router.with(http.Options { ..for_machines, cpu: stream_cpu }, group => {
    group.stream("GET /routers/:router/repairs/stream", stream)
  })
}

fn table_for(state: State, router: Name) -> RepairTable {
  claim result.version == state.version_in_use
  claim result.is_right(state.plan(), state.outage(), router)

  // `is_right` speaks for the rest of each path.
  claim every sent in result.repairs {
    not state.has_failed(:link, sent.link) and not state.has_failed(:router, sent.neighbor)
  }

  claim every sent in result.tunnels {
    not state.has_failed(:link, sent.link) and not state.has_failed(:router, sent.neighbor)
  }

  RepairTable.of(state.version_in_use, state.plan(), state.outage(), router)
}

// In a large outage a table takes megabytes to work out, and every agent wants one at once.
const max_tables_at_once = 8

// Streams have a queue of their own, so that a request doesn't wait behind a thousand of them.
fn show(agent: Agent, request: Request) -> RepairTable {
  slots.run_when_free("shown tables", () => max_tables_at_once, forever, () => {
    database.read(request, state => table_for(state, agent.router))
  }) else fail error.unavailable()
}

// How far a stream has got: the revision that it last looked at, and the event that its agent has.
data Position { revision: Int? = none, event_id: Text? }

fn Position.resuming(last_event_id: Text?) -> Position { Position { event_id: last_event_id } }

// With none, the streams that are waiting give up, and so don't delay a shutdown.
fn turns_for_streams() -> Int? {
  if http.is_draining() { none } else { max_tables_at_once }
}

fn stream(agent: Agent, edit out: http.Stream, request: Request) {
  var position = Position.resuming(request.header("last-event-id"))
  feed.follow(agent, edit out, to => {
    (hold, event) = try slots.run_when_free("streamed tables", turns_for_streams, forever, () => {
      look(request, agent.router, edit position)
    })

    if not agent.is_still_allowed(to) { return none }
    if event is some(packed) { send(edit to, packed, hold) }
    position.revision
  })
}

fn look(request: Request, router: Name, edit position: Position) -> (Hold, Packed?) {
  // So a report is either in the state that's read, or has its reply held.
  claim before saved_state.Database.read { Hold.after returned _ }

  hold = Hold.after(database.state().revision)
  (event, reached) = database.read(request, state => {
    var moved = position
    news = next_event(state, router, edit moved)
    (news.map(found => Packed.of(found.text(), state.plan().router_names)), moved)
  })

  position = reached
  (hold, event)
}

// A slow or dead connection mustn't hold up reports, so a table counts as on its way once it has
// been written, or its write has waited this long.
const patience = 5ms

fn send(edit to: http.BodyWriter, event: Packed, hold: Hold) {
  tasks.cancel_when(
    () => event.unpack(16_000, piece => to.add_now(piece)),
    () => {
      _ = tasks.sleep(patience)
      hold.end()
      _ = tasks.sleep(forever)  // To return would cancel the write.
    },
  )
}

data Event { id: Text, data: Text }

// A table's JSON has no line breaks, so it fits in one field.
fn Event.text(self) -> Text { "id: {@id}\nevent: repairs\ndata: {@data}\n\n" }

// An event's id is a hash of its table, so it says what the agent has even after a restart or a
// restore from a backup.
fn id_of(table: Str) -> Text { codec.hex(sha256.sha256(table)[..16]) }

// Returns none if the agent is up to date.
fn next_event(state: State, router: Name, edit position: Position) -> Event? {
  claim if result is some(event) { json.means(event.data, table_for(state, router)) }

  // The position only moves to a table that the agent is sent.
  claim match result {
    some(event) => event.id == id_of(event.data) and position.event_id == event.id
    none => position.event_id == old position.event_id
  }

  if position.revision == state.revision { return none }
  position.revision = state.revision
  table = json.encode(table_for(state, router))
  id = id_of(table)
  if position.event_id == id { return none }
  position.event_id = id
  Event { id, data: table }
}
