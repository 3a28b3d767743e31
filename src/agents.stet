// The routes by which each router's agent gets its repairs.
import error
import tasks
import server/http { Request }
import server/saved_state
import server/slots
import server/verbs { Verbs }
import ./access { Agent, for_machines }
import ./events { Position, next_event, table_for }
import ./feed
import ./holds { Hold }
import ./packed { Packed }
import ./repair_table { RepairTable }
import ./state { database }
import ./topology { Name }

// A router with a thousand neighbors searches the network once for each.
const cpu_per_table = 5s

// A stream is cut off if it uses up its CPU time between two sends. It may spend all of the time
// from one heartbeat to the next on tables that haven't changed, and then have one to finish.
const stream_cpu = feed.heartbeat + cpu_per_table

pub fn add_routes(edit router: http.Router<Text>) {
  router.with(http.Options { ..for_machines, cpu: cpu_per_table }, group => {
    group.read("GET /routers/:router/repairs", show)
  })

  router.with(http.Options { ..for_machines, cpu: stream_cpu }, group => {
    group.stream("GET /routers/:router/repairs/stream", stream)
  })
}

// In a large outage a table takes megabytes to work out, and every agent wants one at once.
const max_tables_at_once = 8

// Streams have a queue of their own, so that a request doesn't wait behind a thousand of them.
fn show(agent: Agent, request: Request) -> RepairTable {
  slots.run_when_free("shown tables", () => max_tables_at_once, forever, () => {
    database.read(request, state => table_for(state, agent.router))
  }) else fail error.unavailable()
}

// With none, the streams that are waiting give up, and so don't delay a shutdown.
fn turns_for_streams() -> Int? {
  if http.is_draining() { none } else { max_tables_at_once }
}

fn stream(agent: Agent, edit out: http.Stream, request: Request) {
  var position = Position.resuming(request.header("last-event-id"))
  feed.follow(agent, edit out, to => {
    (hold, event) = try slots.run_when_free("streamed tables", turns_for_streams, forever, () => {
      look(request, agent.router, edit position)
    })

    if not agent.is_still_allowed(to) { return none }
    if event is some(packed) { send(edit to, packed, hold) }
    position.revision
  })
}

fn look(request: Request, router: Name, edit position: Position) -> (Hold, Packed?) {
  // So a report is either in the state that's read, or has its reply held.
  claim before saved_state.Database.read { Hold.after returned _ }

  hold = Hold.after(database.state().revision)
  (event, reached) = database.read(request, state => {
    (news, moved) = next_event(state, router, position)
    (news.map(found => Packed.of(found.text(), state.plan().router_names)), moved)
  })

  position = reached
  (hold, event)
}

// A slow or dead connection mustn't hold up reports, so a table counts as on its way once it has
// been written, or its write has waited this long.
const patience = 5ms

fn send(edit to: http.BodyWriter, event: Packed, hold: Hold) {
  tasks.cancel_when(
    () => event.unpack(16_000, piece => to.add_now(piece)),
    () => {
      _ = tasks.sleep(patience)
      hold.end()
      _ = tasks.sleep(forever)  // To return would cancel the write.
    },
  )
}
