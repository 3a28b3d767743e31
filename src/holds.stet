// Holds a report's reply back, until no stream is still to begin a table that's older than it.
//
// A stream could instead start its table again at each report, but it would then never finish while
// they kept coming.
must only panic explicitly

import error
import tasks

// A reply only waits for the tables that are under way. But a monitor that sends one report at a
// time would wait like that for each. So once replies have been held for this long, tables pause,
// for as long as they held them.
const longest_run = 100ms

const released = tasks.Notify.new()

pub locked port Holds = OpenHolds

type HoldId = Int

pub port type OpenHolds {
  last_id: HoldId = 0,
  revisions: Map<HoldId, Int> = Map(),   // Each hold's table is at least as new as its revision.
  holding_since: MonotonicTime? = none,  // when these holds first kept a reply waiting
  paused_until: MonotonicTime = MonotonicTime.distant_past(),
}

pub fn OpenHolds.new() -> OpenHolds { OpenHolds {} }

internal fn OpenHolds.new_id(edit self) -> HoldId {
  @last_id += 1
  @last_id
}

// How long a new table has to wait before it asks again, or none if it may begin.
fn OpenHolds.pause(self, now: MonotonicTime) -> Duration? {
  if now < @paused_until { return @paused_until - now }
  if @holding_since is some(since) and now - since >= longest_run { return longest_run }
  none
}

type Entry = added | paused(Duration)

internal fn OpenHolds.add_unless_paused(
  edit self,
  id: HoldId,
  revision: Int,
  now: MonotonicTime,
) -> Entry {
  if @pause(now) is some(length) { return :paused(length) }
  @revisions[id] = revision
  :added
}

// Once the last hold has gone, tables pause for as long as replies were held.
internal fn OpenHolds.remove(edit self, id: HoldId, now: MonotonicTime) {
  _ = @revisions.swap_remove(id)
  if @revisions.is_empty() and @holding_since.take() is some(since) {
    @paused_until = now + (now - since)
  }
}

fn OpenHolds.has_table_before(self, revision: Int) -> Bool {
  @revisions.any((_, held) => held < revision)
}

// Returns whether the reply is held, and if so notes since when. Those are one step, because if the
// last hold went in between, nothing would be left to end the run, and tables would pause for ever.
internal fn OpenHolds.hold_reply_if_early(edit self, revision: Int, now: MonotonicTime) -> Bool {
  if not @has_table_before(revision) { return false }
  if @holding_since is none { @holding_since = now }
  true
}

// A stream has one from before it reads the state until it has begun to send that state's table.
pub unique type Hold { id: HoldId } cleanup release(id)

// `revision` is one that the state has already reached.
pub fn Hold.after(revision: Int) -> Hold {
  hold = Hold { id: Holds.new_id() }  // It's made first, so that its cleanup covers all the rest.
  while Holds.add_unless_paused(hold.id, revision, Clock.monotonic()) is :paused(length) {
    if tasks.sleep(length) is :canceled { fail error.unavailable() }
  }

  hold
}

pub fn Hold.end(self) { release(@id) }

fn release(id: HoldId) {
  Holds.remove(id, Clock.monotonic())
  released.wake_all()
}

pub fn await_tables_before(revision: Int) {
  may_reply =
    released.wait_until(forever, () => not Holds.hold_reply_if_early(revision, Clock.monotonic()))
  if not may_reply { fail error.new(504) }
}
