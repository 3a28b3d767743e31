// A table takes no time on the simulated server, so these streams sleep in place of working one
// out.
import sim

with Holds = OpenHolds.new(), Reports = Counts {}

shared port Reports = Counts

port type Counts { saved: Int = 0, answered: Int = 0 }

pub fn Counts.revision(self) -> Int { @saved }

pub fn Counts.last_answered(self) -> Int { @answered }

pub fn Counts.save(edit self) { @saved += 1 }

pub fn Counts.answer(edit self, revision: Int) { @answered = max(@answered, revision) }

fn report() {
  _ = tasks.sleep(1ms)
  Reports.save()
  revision = Reports.revision()
  await_tables_before(revision)
  Reports.answer(revision)
}

fn send_table(work: Duration) {
  hold = Hold.after(Reports.revision()) catch _ { return }
  revision = Reports.revision()
  _ = tasks.sleep(work)
  expect revision >= Reports.last_answered()
  hold.end()
}

type Milliseconds = Int where 1 <= it <= 250
type Streams = List<Milliseconds> where 1 <= it.size <= 8
type Monitors = Int where 1 <= it <= 3

test "no table is older than an answered report, and reports that keep coming stop none" (
  streams: Streams,
  monitors: Monitors,
) {
  began = Clock.monotonic()
  _ = tasks.cancel_when(
    () => tasks.map(streams, work => {
      for _ in 0..3 { send_table(1ms * work) }
    }),
    () => tasks.each_index(monitors, _ => {
      while not tasks.is_canceled() {
        report() catch _ { break }
      }
    }),
  )

  expect Clock.monotonic() - began < 2s
}

// On their own, these reports would take a second.
test "tables that keep coming leave a monitor about half of its speed" (streams: Streams) {
  began = Clock.monotonic()
  tasks.cancel_when(
    () => {
      for _ in 0..1_000 { report() }
    },
    () => tasks.each_index(streams.size, at => {
      while not tasks.is_canceled() { send_table(1ms * streams[at]) }
    }),
  )

  expect Clock.monotonic() - began < 2.5s
}

test "a stream that's stopped holds no reply back" {
  sim.allow_panics(1)
  tasks.isolated(() => {
    hold = Hold.after(0)
    if Reports.revision() == 0 { panic("out of memory") }
    hold.end()
  }) catch _ {}

  tasks.limit_waits(1s, report)
  expect Reports.last_answered() == 1
}

test "a report whose time runs out while it's held isn't told that it succeeded" {
  hold = Hold.after(0)
  expect tasks.limit_waits(1s, report) fails error.Error { status: 504, .. }
  hold.end()
}
