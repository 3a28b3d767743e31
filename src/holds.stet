// Holds a report's reply back, until no stream is still to begin a table that's older than it.
//
// A stream could instead start its table again at each report, but it would then never finish while
// they kept coming.
must only panic explicitly

import error
import tasks

// A reply only waits for the tables that are under way. But a monitor that sends one report at a
// time would wait like that for each. So once replies have been held for this long, tables pause,
// for as long as they held them.
const longest_run = 100ms

const released = tasks.Notify.new()

pub locked port Holds = OpenHolds

pub port type OpenHolds {
  revisions: Map<tasks.Notify, Int> = Map(),
  holding_since: MonotonicTime? = none,
  paused_until: MonotonicTime = MonotonicTime.distant_past(),
}

pub fn OpenHolds.new() -> OpenHolds { OpenHolds {} }

// If tables are pausing, this adds nothing, and returns how long to wait.
internal fn OpenHolds.add(
  edit self,
  id: tasks.Notify,
  revision: Int,
  now: MonotonicTime,
) -> Duration? {
  if now < @paused_until { return @paused_until - now }
  if @holding_since is some(since) and now - since >= longest_run { return longest_run }
  @revisions[id] = revision
  none
}

internal fn OpenHolds.remove(edit self, id: tasks.Notify, now: MonotonicTime) {
  _ = @revisions.swap_remove(id)
  if @revisions.is_empty() and @holding_since.take() is some(since) {
    @paused_until = now + (now - since)
  }
}

internal fn OpenHolds.ask_to_reply(edit self, revision: Int, now: MonotonicTime) -> Bool {
  if @revisions.all((_, held) => held >= revision) { return true }
  if @holding_since is none { @holding_since = now }
  false
}

// A stream has one from before it reads the state until it has begun to send that state's table.
pub unique type Hold { id: tasks.Notify } cleanup release(id)

// `revision` is one that the state has already reached.
pub fn Hold.after(revision: Int) -> Hold {
  hold = Hold { id: tasks.Notify.new() }
  while Holds.add(hold.id, revision, Clock.monotonic()) is some(pause) {
    if tasks.sleep(pause) is :canceled { fail error.unavailable() }
  }

  hold
}

pub fn Hold.end(self) { release(@id) }

fn release(id: tasks.Notify) {
  Holds.remove(id, Clock.monotonic())
  released.wake_all()
}

pub fn await_tables_before(revision: Int) {
  if not released.wait_until(forever, () => Holds.ask_to_reply(revision, Clock.monotonic())) {
    fail error.new(504)
  }
}
