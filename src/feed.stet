// An agent's open stream of server-sent events. After each change to the plan or the failures, it:
// 1. waits for its turn (src/turns.stet)
// 2. holds back the replies to any later reports (src/holds.stet)
// 3. works out its table, and whether the agent has that already (src/events.stet)
// 4. packs the event (src/packed.stet), and gives up its turn
// 5. begins to send it, and lets those replies go
//
// This is here in place of server/updates, which has every stream work its events out at once.
import error
import tasks
import server/http { Request }
import server/saved_state
import server/slots
import ./access { Agent }
import ./events { Position, next_event }
import ./holds { Hold }
import ./packed { Packed }
import ./state { database }
import ./topology { Name }
import ./turns

pub const heartbeat = 15s

// Nothing wakes a stream when its caller's key or session ends.
const recheck_interval = 500ms

const streams_per_caller = slots.Limit { name: "streams", max_per_key: 100 }

pub fn open(agent: Agent, edit out: http.Stream, request: Request) {
  slots.try_run(streams_per_caller, agent.by.id, () => out.send_with(http.events(), to => {
    to.end_at_shutdown()
    to.add_now(": open\nheartbeat: {heartbeat.ms()}\n\n")
    follow(agent, edit to, request)
  })) else fail error.with_retry_after(error.new(429, code: "too_many"), 1s)
}

fn follow(agent: Agent, edit to: http.BodyWriter, request: Request) {
  var position = Position.resuming(request.header("last-event-id"))
  var next_ping = Clock.monotonic() + heartbeat
  while agent.is_still_allowed(to) {
    if database.state().revision != position.revision {
      found = turns.for_stream(() => look(request, agent.router, position)) else return
      if not agent.is_still_allowed(to) { return }  // The turn may have been a long time coming.
      if found.event is some(event) { send(edit to, event, found.hold) }
      position = found.position
    }

    if Clock.monotonic() >= next_ping {
      to.add_now(": ping\n\n")
      next_ping = Clock.monotonic() + heartbeat
    }

    news = database.watch(state => state.revision != position.revision)
    _ = to.wait_until(news.key, recheck_interval, () => news.is_due())
  }
}

// There's no event if the agent is up to date. The hold ends when this is dropped, if not before.
data Look { event: Packed?, position: Position, hold: Hold }

fn look(request: Request, router: Name, from: Position) -> Look {
  // So a report is either in the state that's read, or has its reply held.
  claim before saved_state.Database.read { Hold.after returned _ }

  hold = Hold.after(database.state().revision)
  (event, position) = database.read(request, state => {
    (news, reached) = next_event(state, router, from)
    (news.map(found => Packed.of(found.text(), state.plan().router_names)), reached)
  })

  Look { event, position, hold }
}

// A slow or dead connection mustn't hold up reports, so a table counts as on its way once it has
// been written, or its write has waited this long.
const patience = 5ms

// A stream that's stuck keeps one piece unpacked, beside about 30 KB of codes. Both have to fit in
// the 64 KiB that main's `usual_config` budgets for it.
const bytes_per_piece = 16_000

fn send(edit to: http.BodyWriter, event: Packed, hold: Hold) {
  tasks.cancel_when(
    () => event.unpack(bytes_per_piece, piece => to.add_now(piece)),
    () => {
      _ = tasks.sleep(patience)
      hold.end()
      _ = tasks.sleep(forever)  // To return would cancel the write.
    },
  )
}
