// These tests run the real server on a simulated network, disk and clock.
import json
import tasks
import server/access_test { Customer }
import server/request_search
import server/scenarios {
  OpenStream, Reply, TestClient, anonymous, as_user, becomes_true, checkpoint, kill, power_loss,
  set_disk_fault, start, wait,
}
import server/two_worlds
import ./model { Down }
import ./repair_table { Redirection, RepairTable, TunnelEntry }
import ./scenes/steps {
  add_operator, admin_settings, all_through_n, await_plan, clear, enlarged, failures_seen_by,
  holder_of, is_kept_from, is_refused_for, log_in, monitor_key_ids, new_key, report, stream_path,
  upload, upload_description, way_to_d, with_failing_server, with_server, with_square,
}
import ./sketch { described, listing, square, three_ways }
import ./topology { Description }

with scenarios

test "a monitor reports failures, which stand until they're cleared" {
  with_server(() => {
    ann = log_in("ann")
    monitor = holder_of(new_key(ann, "/monitors"))
    _ = upload(ann, "A-B 1")
    for failure in ["link/A", "router/A-B", "cable/A-B"] {
      expect report(monitor, failure).status() == 404
    }

    expect report(monitor, "link/A-B").status() == 204
    expect report(monitor, "router/B").status() == 204
    reported = monitor.get("/failures")
    expect reported.text_at("links.0.name") == "A-B" and reported.text_at("routers.0.name") == "B"

    wait(1s)
    for network in ["A", "C-D 1"] { expect upload(ann, network).status() == 200 }
    expect report(monitor, "link/A-B").status() == 204
    power_loss()
    start([])
    expect monitor.get("/failures").body == reported.body

    expect clear(monitor, "link/A-B").status() == 204
    expect clear(ann, "router/B").status() == 204
    expect monitor.get("/failures").body == `{"links":[],"routers":[]}`
  })
}

test "an agent or a revoked monitor can't report or clear a router" {
  with_server(() => {
    ann = log_in("ann")
    _ = upload(ann, "monitors-B 1")
    agent = holder_of(new_key(ann, "/routers/monitors"))
    expect report(agent, "router/B").status() == 403
    expect clear(agent, "router/B").status() == 403

    key = new_key(ann, "/monitors")
    _ = ann.delete("/monitors/keys/{key.text_at("id")}")
    expect report(holder_of(key), "router/B").status() == 401
  })
}

test "a report that can't be saved is refused, and a full disk loses no earlier one" {
  with_server(() => {
    ann = log_in("ann")
    monitor = holder_of(new_key(ann, "/monitors"))
    _ = upload(ann, three_ways)
    expect report(monitor, "link/S-E").status() == 204

    // This fails every write, even one that the store's reserve would have had room for.
    set_disk_fault(:full)
    expect report(monitor, "link/N-D").status() == 507

    // Restoring the plan is a change to the store, so the server can't start until there's room.
    kill()
    since = checkpoint()
    start([])
    expect since.exit_codes() == [1]

    set_disk_fault(:ok)
    start([])
    expect way_to_d(ann.get("/routers/S/repairs")) == "N"
    expect report(monitor, "link/N-D").status() == 204
    expect way_to_d(ann.get("/routers/S/repairs")) == "M"
  })
}

test "the store's reserve lets a report and a clear through once the disk is too full for an upload" {
  with_server(() => {
    ann = log_in("ann")
    monitor = holder_of(new_key(ann, "/monitors"))
    _ = add_operator(ann, "bob")
    bob = log_in("bob")
    _ = upload(bob, three_ways)

    // The journal has a little room of its own, which uploads use up.
    scenarios.main_host().edit_disk(disk => { disk.free_bytes = 0 })
    expect becomes_true(1m, () => upload(bob, three_ways).status() == 507)

    expect report(monitor, "link/S-E").status() == 204
    expect way_to_d(ann.get("/routers/S/repairs")) == "N"
    expect clear(monitor, "link/S-E").status() == 204
    expect upload(bob, three_ways).status() == 507
  })
}

test "an operator with as many monitors' keys as there may be is removed even on a full disk" {
  set_time_limit(5m)
  with_square([], ann => {
    bobs_path = add_operator(ann, "bob")
    bob = log_in("bob")
    for _ in 0..1_000 { expect new_key(bob, "/monitors").status() == 201 }
    scenarios.main_host().edit_disk(disk => { disk.free_bytes = 0 })
    expect becomes_true(1m, () => upload(bob, enlarged(square)).status() == 507)

    expect ann.delete(bobs_path).status() == 204
    expect monitor_key_ids(ann).is_empty()
  })
}

// The server runs 512 requests at once, so the rest are still waiting when their monitor leaves.
test "a burst of reports is kept, even if a slow disk makes the monitor hang up" {
  set_time_limit(5m)
  with_server(() => {
    ann = log_in("ann")
    hasty = holder_of(new_key(ann, "/monitors")).with_timeout(100ms)
    _ = upload(ann, List.filled_by(600, at => "A-B.{at} 1").join(", "))
    set_disk_fault(:slow(1s))
    tasks.each_index(600, at => { _ = report(hasty, "link/A-B.{at}") })
    wait(1m)
    expect ann.get("/failures").int_at("links.size") == 600
  })
}

test "an agent reports its own link, which stays failed across a restart until it clears it" {
  with_square([], ann => {
    agent = holder_of(new_key(ann, "/routers/S"))
    live = agent.stream(stream_path)
    _ = live.next(1s)
    expect report(agent, "link/S-E").status() == 204 and failures_seen_by(ann) == ["link/S-E"]
    expect live.next(1s).body
      == `{"version":1,"repairs":[{"destination":"E","neighbor":"N","link":"S-N"},`
        + `{"destination":"D","neighbor":"N","link":"S-N"}],"tunnels":[],"unrepairable":[]}`
    live.close()

    power_loss()
    start([])
    expect failures_seen_by(ann) == ["link/S-E"]
    expect clear(agent, "link/S-E").status() == 204
    expect agent.get("/routers/S/repairs").body == all_through_n(1, [])
    expect clear(agent, "link/S-E").status() == 204
  })
}

test "a link has one failure, whichever of its ends and the monitors report it or clear it" {
  with_square([], ann => {
    monitor = holder_of(new_key(ann, "/monitors"))
    s = holder_of(new_key(ann, "/routers/S"))
    e = holder_of(new_key(ann, "/routers/E"))
    live = s.stream(stream_path)
    _ = live.next(1s)
    expect report(e, "link/S-E").status() == 204
    expect live.next(1s).body == all_through_n(1, ["E", "D"])
    first = ann.get("/failures").body

    wait(1s)
    expect report(s, "link/S-E").status() == 204
    expect live.read_for(20s).is_empty() and ann.get("/failures").body == first
    expect clear(s, "link/S-E").status() == 204 and failures_seen_by(ann).is_empty()

    for (reporter, clearer) in [(monitor, e), (e, monitor), (e, ann)] {
      expect report(reporter, "link/S-E").status() == 204
      expect failures_seen_by(ann) == ["link/S-E"]
      expect clear(clearer, "link/S-E").status() == 204 and failures_seen_by(ann).is_empty()
    }
  })
}

test "an agent gets one and the same 403 for every other link, and for every router" {
  with_square([], ann => {
    monitor = holder_of(new_key(ann, "/monitors"))
    agent = holder_of(new_key(ann, "/routers/S"))
    expect report(monitor, "link/N-D").status() == 204
    for failure in ["link/N-D", "link/E-D", "link/Q-R", "router/S", "router/E"] {
      expect is_kept_from(agent, failure)
    }

    expect failures_seen_by(ann) == ["link/N-D"]
    expect report(monitor, "link/Q-R").status() == 404
  })
}

test "what couldn't be a kind or a name gets 403 for an agent, and 404 for a monitor" {
  with_square([], ann => {
    monitor = holder_of(new_key(ann, "/monitors"))
    agent = holder_of(new_key(ann, "/routers/S"))
    for failure in ["cable/S-E", "Link/S-E", "link/.x", "link/S%20E", "link/{"x".repeat(65)}"] {
      expect is_kept_from(agent, failure)
      expect report(monitor, failure).status() == 404 and clear(monitor, failure).status() == 404
    }
  })
}

test "a failed router's agent still reports its links, and a link isn't the router of its name" {
  with_server(() => {
    ann = log_in("ann")
    var network = described("{square}, S-N.2 9")
    network.links[4].id = "E"
    _ = upload_description(ann, network)
    expect report(holder_of(new_key(ann, "/monitors")), "router/S").status() == 204

    agent = holder_of(new_key(ann, "/routers/S"))
    expect report(agent, "link/E").status() == 204
    expect is_kept_from(agent, "router/E") and is_kept_from(agent, "router/S")
    expect is_kept_from(holder_of(new_key(ann, "/routers/E")), "link/E")
    expect failures_seen_by(ann) == ["link/E", "router/S"]
  })
}

test "an agent's links come and go with uploads, and only a monitor clears one that's gone" {
  with_square([], ann => {
    z = holder_of(new_key(ann, "/routers/Z"))
    s = holder_of(new_key(ann, "/routers/S"))
    expect is_kept_from(z, "link/Z-S")
    _ = upload(ann, "{square}, Z-S 1")
    expect report(z, "link/Z-S").status() == 204

    expect upload(ann, square).status() == 200
    expect is_kept_from(z, "link/Z-S") and is_kept_from(s, "link/Z-S")
    expect failures_seen_by(ann) == ["link/Z-S"]
    expect clear(holder_of(new_key(ann, "/monitors")), "link/Z-S").status() == 204
  })
}

test "an agent's report blocks a rename, and outlasts its key" {
  with_square([], ann => {
    key = new_key(ann, "/routers/S")
    expect report(holder_of(key), "link/S-E").status() == 204
    var renamed = described(square)
    renamed.links[0].id = "S-E2"
    expect is_refused_for(upload_description(ann, renamed), "link S-E")

    expect ann.delete("/routers/S/keys/{key.text_at("id")}").status() == 204
    expect clear(holder_of(key), "link/S-E").status() == 401
    expect report(holder_of(key), "link/S-N").status() == 401
    expect failures_seen_by(ann) == ["link/S-E"]
  })
}

test "agents report links of the topology in use and of the one that's waiting for its plan" {
  with_failing_server(() => {
    ann = log_in("ann")
    s = holder_of(new_key(ann, "/routers/S"))
    a = holder_of(new_key(ann, "/routers/A"))
    _ = upload(ann, square)
    start(["PLANNING=fails"])
    expect upload(ann, enlarged("A-B 1, B-C 1")).status() == 202
    expect report(a, "link/A-B").status() == 204
    expect report(s, "link/S-E").status() == 204
    expect is_kept_from(a, "link/B-C") and is_kept_from(a, "link/S-E")

    start(["PLANNING=works"])
    await_plan(ann)
    expect a.get("/routers/A/repairs").json_at("unrepairable") == `["B","C"]`
    expect is_kept_from(s, "link/S-E") and failures_seen_by(ann) == ["link/A-B", "link/S-E"]
  })
}

// The square, with S-E's id given to a link that doesn't touch S.
fn square_with_id_moved() -> Description {
  var moved = described(square)
  moved.links[0].from = "N"
  moved
}

test "of an agent's report and an upload that gives its link's id away, just one is accepted" {
  set_time_limit(5m)
  with_square([], ann => {
    agent = holder_of(new_key(ann, "/routers/S"))
    (reported, moved) = simulate(
      only: [],
      () => tasks.all(
        () => report(agent, "link/S-E"),
        () => upload_description(ann, square_with_id_moved()),
      ),
    )

    expect (reported.status(), moved.status()) is (204, 409) | (403, 200)
    expect failures_seen_by(ann).is_empty() == (reported.status() == 403)
  })
}

// These each take link S-E away from the key that bob made for S's agent.
type Ending = upload | removal | revocation

test "an agent's call that's waiting behind the change that ends its right is refused" {
  with_square(["link/S-E"], ann => {
    bobs_path = add_operator(ann, "bob")
    key = new_key(log_in("bob"), "/routers/S")
    (ending, is_report) = (each(Ending.all), each(true, false))

    // The slow disk keeps the change from being saved until the agent has been let in.
    set_disk_fault(:slow(1s))
    (_, reply) = tasks.all(
      () => match ending {
        :upload => upload(ann, "E-D 4, N-D 3, S")
        :removal => ann.delete(bobs_path)
        :revocation => ann.delete("/routers/S/keys/{key.text_at("id")}")
      },
      () => {
        wait(500ms)
        if is_report {
          report(holder_of(key), "link/S-N")
        } else {
          clear(holder_of(key), "link/S-E")
        }
      },
    )

    expect reply.status() == if ending is :revocation { 401 } else { 403 }
    if reply.status() == 403 { expect reply.body == holder_of(key).get("/failures").body }
    expect failures_seen_by(ann) == ["link/S-E"]
  })
}

test "whatever order they take, both ends' reports are one failure, and a third agent's is none" {
  set_time_limit(5m)
  with_square(["link/S-N"], ann => {
    agents = ["S", "E", "D"].map(router => holder_of(new_key(ann, "/routers/{router}")))
    statuses = simulate(only: [], () => {
      tasks.map(
        agents,
        agent => (report(agent, "link/S-E").status(), clear(agent, "link/S-N").status()),
      )
    })

    expect statuses == [(204, 204), (204, 403), (403, 403)]
    expect failures_seen_by(ann) == ["link/S-E"]
  })
}

test "a clear that's repeated with its idempotency key is refused once the link is gone" {
  with_square([], ann => {
    agent =
      holder_of(new_key(ann, "/routers/S")).with_header("idempotency-key", "a-clear-of-S-E-0001")
    expect clear(agent, "link/S-E").status() == 204
    _ = upload(ann, "E-D 4")
    expect clear(agent, "link/S-E").status() == 403
  })
}

// Most names are in several of these, so that a failure carries over from one to the next.
table Network | listed: Str | sketch: Str {
  plain       | ""          | "S-E 1, E-D 1, S-N 2, N-D 2, S-M 5, M-D 5"
  reordered   | ""          | "M-D 1, N-D 2 9, S-M 2, S-N 1 4, E-D 2, S-E 1, N-E 1"
  without_s   | ""          | "E-D 1, N-D 2"
  other_ids   | ""          | "S-E.2 1, E-D 1, S-N 2, N-D.2 2, S-M 5, M-D 5"
  e_renamed   | ""          | "S-F 1, F-D 1, S-N 2, N-D 2, S-M 5, M-D 5"
  round       | "S E D M N" | "S-E 1, E-D 1, M-D 1, M-N 1, S-N 1, N-D 3"
  fewer_ends  | "S D N"     | "S-E 1, E-D 1, M-D 1, M-N 1, S-N 1, N-D 3"
}

table Part    | kind: Str | id: Str {
  first_link  | "link"    | "S-E"
  backup_link | "link"    | "S-N"
  far_link    | "link"    | "N-D"
  next_router | "router"  | "E"
  own_router  | "router"  | "S"
}

// `agent_report` and `agent_clear` are by S's agent, and the other two by a monitor.
type Action =
  | upload(Network)
  | upload_large(Network)
  | report(Part)
  | clear(Part)
  | agent_report(Part)
  | agent_clear(Part)
  | roam
  | crash

type Actions = List<Action> where it.size <= 16

// What the server should hold.
data World { version: Int, network: Description, down: Down }

fn World.upload(edit self, operator: TestClient, listed: Str, sketch: Str) {
  network = listing(listed, described(sketch))
  reply = upload_description(operator, network)
  renamed = model.renamed(@network, network, @down)
  if not renamed.is_empty() {
    expect renamed.any(failure => is_refused_for(reply, failure))
    return
  }

  expect reply.int_at("version") == @version + 1
  @version += 1
  @network = network
}

fn World.set(edit self, monitor: TestClient, part: Part, is_down: Bool) {
  is_link = part.kind == "link"
  is_known = if is_link {
    @network.links.any(link => link.id == part.id)
  } else {
    @network.routers.has(part.id)
  }

  edit names = if is_link { @down.links } else { @down.routers }
  failure = "{part.kind}/{part.id}"
  if not is_down {
    expect clear(monitor, failure).status() == 204
    _ = names.swap_remove(part.id)
  } else if is_known or names.has(part.id) {
    expect report(monitor, failure).status() == 204
    names.add(part.id)
  } else {
    expect report(monitor, failure).status() == 404
  }
}

fn World.failures(self) -> List<Text> {
  (@down.links.map(id => "link/{id}") + @down.routers.map(name => "router/{name}")).sorted()
}

fn World.set_by_agent(edit self, agent: TestClient, part: Part, is_down: Bool) {
  is_own = @network.links.any(link => link.id == part.id and [link.from, link.to].has("S"))
  if part.kind == "link" and is_own {
    @set(agent, part, is_down)
  } else {
    expect is_kept_from(agent, "{part.kind}/{part.id}")
  }
}

fn World.table_of(self, router: Str) -> Text {
  var table = RepairTable { version: @version }
  for repair in model.repairs(@network, @down, router) {
    destination = repair.destination
    match (repair.via, repair.end) {
      (some(step), none) =>
        table.repairs.push(Redirection { destination, neighbor: step.to, link: step.link })
      (some(step), some(end)) =>
        table.tunnels.push(TunnelEntry { destination, neighbor: step.to, link: step.link, end })
      (none, _) => table.unrepairable.push(destination)
    }
  }

  json.encode(table)
}

// S's agent. It keeps the last event that it read, and comes back with that one's id.
type Follower { client: TestClient, live: OpenStream? = none, last: Reply? = none }

fn Follower.leave(edit self) {
  if @live.take() is some(live) { live.close() }
}

fn Follower.lose_server(edit self) {
  if @live.take() is some(live) { _ = live.wait_for_close(1s) }
}

fn Follower.catch_up(edit self) -> Text? {
  if @live is none {
    resuming = if @last is some(event) {
      @client.with_header("last-event-id", event.header("id"))
    } else {
      @client
    }

    @live = resuming.stream(stream_path)
  }

  for event in (try @live).read_for(2s) {
    expect @last?.body != event.body  // It's never sent what it has.
    @last = event
  }

  @last?.body
}

test "an agent that stays and one that comes and goes both get the model's repairs" (
  first: Network,
  actions: Actions,
) {
  set_time_limit(5m)
  with_server(() => {
    ann = log_in("ann")
    monitor = holder_of(new_key(ann, "/monitors"))
    agent = holder_of(new_key(ann, "/routers/S"))
    var steady = Follower { client: agent }, roaming = Follower { client: agent }, is_away = false
    var world = World {
      version: 0,
      network: Description { routers: [], links: [] },
      down: Down { links: Set(), routers: Set() },
    }

    for action in [Action.upload(first)] + actions {
      match action {
        :upload(network) => world.upload(ann, network.listed, network.sketch)
        :upload_large(network) => world.upload(ann, network.listed, enlarged(network.sketch))
        :report(part) => world.set(monitor, part, is_down: true)
        :clear(part) => world.set(monitor, part, is_down: false)
        :agent_report(part) => world.set_by_agent(agent, part, is_down: true)
        :agent_clear(part) => world.set_by_agent(agent, part, is_down: false)
        :roam => {
          roaming.leave()
          is_away = not is_away
        }
        :crash => {
          power_loss()
          steady.lose_server()
          roaming.lose_server()
          start([])
        }
      }

      await_plan(ann)
      expected = world.table_of("S")
      expect steady.catch_up() == expected
      if not is_away { expect roaming.catch_up() == expected }
      expect ann.get("/routers/N/repairs").body == world.table_of("N")
      expect failures_seen_by(ann) == world.failures()
    }

    expect roaming.catch_up() == world.table_of("S")
  })
}

type Ticks = Int where 1 <= it <= 20

// A report, when it's sent, how long its sender waits for the reply, and whether S's agent sends it
// if it may.
data Attempt { part: Part, after: Ticks, patience: Ticks, prefers_agent: Bool }
type Attempts = List<Attempt> where 3 <= it.size <= 12

// A handful of requests is enough to keep this one busy.
fn cramped_main() -> u8 {
  serve(http.Config { ..usual_config, max_running: 1 }, planner.max_waiting) catch _ { return 1 }
  0
}

test "every report that reaches a busy server is kept, however soon its monitor leaves" (
  attempts: Attempts,
  sync_time: Ticks,
) {
  set_time_limit(5m)
  scenarios.run(cramped_main, settings: admin_settings, () => {
    ann = log_in("ann")
    monitor = holder_of(new_key(ann, "/monitors"))
    agent = holder_of(new_key(ann, "/routers/S"))
    _ = upload(ann, three_ways)
    set_disk_fault(:slow(100ms * sync_time))
    _ = tasks.map(attempts, attempt => {
      wait(10ms * attempt.after)
      sender = if attempt.prefers_agent and attempt.part is :first_link | :backup_link {
        agent
      } else {
        monitor
      }

      report(sender.with_timeout(50ms * attempt.patience), "{attempt.part.kind}/{attempt.part.id}")
    })

    wait(1m)
    listed = ann.get("/failures")
    for part in Part.all {
      expect listed.json_at("{part.kind}s").contains(json.quote(part.id))
        == attempts.any(attempt => attempt.part == part)
    }
  })
}

// Everyone shares one network, so what the next two tests keep apart is the roles.
fn set_up_roles(name: Str) -> Customer {
  admin = log_in("ann")
  login = json.object().put("name", name).put("password", "a first password").finish()
  _ = admin.post("/operators", login)
  _ = as_user(name)
    .with_login(anonymous().post("/login", login))
    .put("/password", "password=a+first+password&new_password={name}+password", :form)
  operator = log_in(name)
  _ = upload(operator, "{three_ways}, M-N 7 9", listed: "*")
  monitor = holder_of(new_key(operator, "/monitors"))
  agent = holder_of(new_key(operator, "/routers/S"))
  expect report(monitor, "link/S-E").status() == 204
  _ = operator.get("/routers/S/routes/D")
  _ = agent.get("/routers/S/repairs")
  Customer {
    people: [operator, monitor, agent],
    staff: [admin],
    staff_only: ["/operators/*"],
    refused: [
      (monitor, "/* except /failures/* /login /healthz"),
      (agent, "/* except /routers/:router/repairs/* /failures/:kind/:name /login /healthz"),
    ],
  }
}

test "each route refuses the machines that it isn't for" {
  set_time_limit(5m)
  access_test.run(with_server, set_up_roles, [:shared("/*")])
}

test "no sequence of requests breaks a rule or gets a 500" (seed: request_search.Seed) {
  request_search.run(with_server, seed, set_up_roles)
}

// two_worlds can't make up the arguments of these.
fn try_writes(outsiders: [TestClient]) {
  for outsider in outsiders {
    _ = report(outsider, "router/N")
    _ = outsider.put("/password", `{"password":"ann password","new_password":"a new password"}`)
  }
}

test "no machine or stranger can tell that another router has a key" {
  set_time_limit(5m)
  two_worlds.run(with_server, worlds => {
    ann = log_in("ann")
    _ = upload(ann, three_ways)
    outsiders = [
      holder_of(new_key(ann, "/monitors")),
      holder_of(new_key(ann, "/routers/S")),
      anonymous(),
    ]
    _ = worlds.secretly(owner: ann, outsiders, () => new_key(ann, "/routers/N"))
    try_writes(outsiders)
  })
}

// None of these is S's to report. The next two tests have some in one world and not in the other.
fn try_others_failures(outsiders: [TestClient]) {
  for outsider in outsiders {
    for failure in ["link/E-D", "link/E-N", "link/D-N", "link/N-M", "router/D", "router/N"] {
      _ = report(outsider, failure)
      _ = clear(outsider, failure)
    }
  }
}

// A report of S's own link is left out, since the repairs that it brings name S's destinations.
test "an agent or a stranger can't tell what else is in the network" {
  set_time_limit(5m)
  two_worlds.run(with_server, except: ["PUT /failures/:kind/:name"], worlds => {
    ann = log_in("ann")
    outsiders = [holder_of(new_key(ann, "/routers/S")), anonymous()]
    _ = worlds.secretly_either(
      owner: ann,
      outsiders,
      () => upload(ann, "S-E 1, E-D 1"),
      () => upload(ann, "S-E 1, E-N 7, N-M 1"),
    )

    try_writes(outsiders)
    try_others_failures(outsiders)
    worlds.also_get(["/routers/D/repairs", "/routers/N/repairs"])
  })
}

// S has the same destinations in both worlds, so this one leaves out no route.
test "reporting and clearing tell an agent nothing of other links, or of what has failed" {
  set_time_limit(5m)
  two_worlds.run(with_server, worlds => {
    ann = log_in("ann")
    outsiders = [holder_of(new_key(ann, "/routers/S")), anonymous()]
    _ = worlds.secretly_either(
      owner: ann,
      outsiders,
      () => upload(ann, "S-E 1, E-D 1, D-N 1"),
      () => {
        _ = upload(ann, "S-E 1, E-D 1, E-N 7, M-K 1")
        report(ann, "link/E-D")
      },
    )

    try_writes(outsiders)
    try_others_failures(outsiders)
    _ = report(outsiders[0], "link/S-E")
  })
}
