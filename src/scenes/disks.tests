// What's still saved when the disk is full, or so slow that requests pile up.
import json
import tasks
import server/http
import server/scenarios { becomes_true, checkpoint, kill, set_disk_fault, start, wait }
import ../main
import ../planner
import ../sketch { Part, square, three_ways }
import ./steps {
  add_operator, admin_settings, clear, enlarged, holder_of, log_in, monitor_key_ids, new_key,
  report, upload, way_to_d, with_server, with_square,
}

with scenarios

test "a report that can't be saved is refused, and a full disk loses no earlier one" {
  with_server(() => {
    ann = log_in("ann")
    monitor = holder_of(new_key(ann, "/monitors"))
    _ = upload(ann, three_ways)
    expect report(monitor, "link/S-E").status() == 204

    // This fails every write, even one that the store's reserve would have had room for.
    set_disk_fault(:full)
    expect report(monitor, "link/N-D").status() == 507

    // Restoring the plan is a change to the store, so the server can't start until there's room.
    kill()
    since = checkpoint()
    start([])
    expect since.exit_codes() == [1]

    set_disk_fault(:ok)
    start([])
    expect way_to_d(ann.get("/routers/S/repairs")) == "N"
    expect report(monitor, "link/N-D").status() == 204
    expect way_to_d(ann.get("/routers/S/repairs")) == "M"
  })
}

test "the store's reserve lets a report and a clear through once the disk is too full for an upload" {
  with_server(() => {
    ann = log_in("ann")
    monitor = holder_of(new_key(ann, "/monitors"))
    _ = add_operator(ann, "bob")
    bob = log_in("bob")
    _ = upload(bob, three_ways)

    // The journal has a little room of its own, which uploads use up.
    scenarios.main_host().edit_disk(disk => { disk.free_bytes = 0 })
    expect becomes_true(1m, () => upload(bob, three_ways).status() == 507)

    expect report(monitor, "link/S-E").status() == 204
    expect way_to_d(ann.get("/routers/S/repairs")) == "N"
    expect clear(monitor, "link/S-E").status() == 204
    expect upload(bob, three_ways).status() == 507
  })
}

test "an operator with as many monitors' keys as there may be is removed even on a full disk" {
  set_time_limit(5m)
  with_square([], ann => {
    bobs_path = add_operator(ann, "bob")
    bob = log_in("bob")
    for _ in 0..1_000 { expect new_key(bob, "/monitors").status() == 201 }
    scenarios.main_host().edit_disk(disk => { disk.free_bytes = 0 })
    expect becomes_true(1m, () => upload(bob, enlarged(square)).status() == 507)

    expect ann.delete(bobs_path).status() == 204
    expect monitor_key_ids(ann).is_empty()
  })
}

// The server runs 512 requests at once, so the rest are still waiting when their monitor leaves.
test "a burst of reports is kept, even if a slow disk makes the monitor hang up" {
  set_time_limit(5m)
  with_server(() => {
    ann = log_in("ann")
    hasty = holder_of(new_key(ann, "/monitors")).with_timeout(100ms)
    _ = upload(ann, List.filled_by(600, at => "A-B.{at} 1").join(", "))
    set_disk_fault(:slow(1s))
    tasks.each_index(600, at => { _ = report(hasty, "link/A-B.{at}") })
    wait(1m)
    expect ann.get("/failures").int_at("links.size") == 600
  })
}

type Ticks = Int where 1 <= it <= 20

// A report, when it's sent, how long its sender waits for the reply, and whether S's agent sends it
// if it may.
data Attempt { part: Part, after: Ticks, patience: Ticks, prefers_agent: Bool }
type Attempts = List<Attempt> where 3 <= it.size <= 12

// A handful of requests is enough to keep this one busy.
fn cramped_main() -> u8 {
  config = http.Config { ..main.usual_config, max_running: 1 }
  main.serve(config, planner.max_waiting) catch _ { return 1 }
  0
}

test "every report that reaches a busy server is kept, however soon its monitor leaves" (
  attempts: Attempts,
  sync_time: Ticks,
) {
  set_time_limit(5m)
  scenarios.run(cramped_main, settings: admin_settings, () => {
    ann = log_in("ann")
    monitor = holder_of(new_key(ann, "/monitors"))
    agent = holder_of(new_key(ann, "/routers/S"))
    _ = upload(ann, three_ways)
    set_disk_fault(:slow(100ms * sync_time))
    _ = tasks.map(attempts, attempt => {
      wait(10ms * attempt.after)
      sender = if attempt.prefers_agent and attempt.part is :first_link | :backup_link {
        agent
      } else {
        monitor
      }

      report(sender.with_timeout(50ms * attempt.patience), attempt.part.failure())
    })

    wait(1m)
    listed = ann.get("/failures")
    for part in Part.all {
      expect listed.json_at("{part.kind}s").contains(json.quote(part.id))
        == attempts.any(attempt => attempt.part == part)
    }
  })
}
