// An agent's open stream of server-sent events.
//
// This is here in place of server/updates, which has every stream work its events out at once.
import error
import server/http
import server/slots
import ./access { Agent }
import ./state { database }

pub const heartbeat = 15s

// Nothing wakes a stream when its caller's key or session ends.
const recheck_interval = 500ms

const streams_per_caller = slots.Limit { name: "streams", max_per_key: 100 }

// Calls `catch_up` now, and whenever the revision isn't the one that it last returned. The stream
// ends if it returns none.
pub fn follow(
  agent: Agent,
  edit out: http.Stream,
  catch_up: fn(edit http.BodyWriter) -> Int? fails error.Error,
) {
  slots.try_run(streams_per_caller, agent.by.id, () => out.send_with(http.events(), to => {
    to.end_at_shutdown()
    to.add_now(": open\nheartbeat: {heartbeat.ms()}\n\n")
    var seen: Int? = none, next_ping = Clock.monotonic() + heartbeat
    while agent.is_still_allowed(to) {
      if database.state().revision != seen { seen = some(catch_up(edit to) else break) }
      if Clock.monotonic() >= next_ping {
        to.add_now(": ping\n\n")
        next_ping = Clock.monotonic() + heartbeat
      }

      news = database.watch(state => state.revision != seen)
      _ = to.wait_until(news.key, recheck_interval, () => news.is_due())
    }
  })) else fail error.with_retry_after(error.new(429, code: "too_many"), 1s)
}
