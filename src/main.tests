// These tests run the real server on a simulated network, disk and clock.
import json
import server/access_test { Customer }
import server/request_search
import server/scenarios { OpenStream, Reply, TestClient, anonymous, as_user, power_loss, start }
import server/two_worlds
import ./model { Down }
import ./repair_table { Redirection, RepairTable, TunnelEntry }
import ./scenes/steps {
  await_plan, clear, enlarged, failures_seen_by, holder_of, is_kept_from, is_refused_for, log_in,
  new_key, report, stream_path, upload, upload_description, with_server,
}
import ./sketch { Part, described, listing, three_ways }
import ./topology { Description }

with scenarios

// Most names are in several of these, so that a failure carries over from one to the next.
table Network | listed: Str | sketch: Str {
  plain       | ""          | "S-E 1, E-D 1, S-N 2, N-D 2, S-M 5, M-D 5"
  reordered   | ""          | "M-D 1, N-D 2 9, S-M 2, S-N 1 4, E-D 2, S-E 1, N-E 1"
  without_s   | ""          | "E-D 1, N-D 2"
  other_ids   | ""          | "S-E.2 1, E-D 1, S-N 2, N-D.2 2, S-M 5, M-D 5"
  e_renamed   | ""          | "S-F 1, F-D 1, S-N 2, N-D 2, S-M 5, M-D 5"
  round       | "S E D M N" | "S-E 1, E-D 1, M-D 1, M-N 1, S-N 1, N-D 3"
  fewer_ends  | "S D N"     | "S-E 1, E-D 1, M-D 1, M-N 1, S-N 1, N-D 3"
}

// `agent_report` and `agent_clear` are by S's agent, and the other two by a monitor.
type Action =
  | upload(Network)
  | upload_large(Network)
  | report(Part)
  | clear(Part)
  | agent_report(Part)
  | agent_clear(Part)
  | roam
  | crash

type Actions = List<Action> where it.size <= 16

// What the server should hold.
data World { version: Int, network: Description, down: Down }

fn World.upload(edit self, operator: TestClient, listed: Str, sketch: Str) {
  network = listing(listed, described(sketch))
  reply = upload_description(operator, network)
  renamed = model.renamed(@network, network, @down)
  if not renamed.is_empty() {
    expect renamed.any(failure => is_refused_for(reply, failure))
    return
  }

  expect reply.int_at("version") == @version + 1
  @version += 1
  @network = network
}

fn World.set(edit self, monitor: TestClient, part: Part, is_down: Bool) {
  is_link = part.kind == "link"
  is_known = if is_link {
    @network.links.any(link => link.id == part.id)
  } else {
    @network.routers.has(part.id)
  }

  edit names = if is_link { @down.links } else { @down.routers }
  if not is_down {
    expect clear(monitor, part.failure()).status() == 204
    _ = names.swap_remove(part.id)
  } else if is_known or names.has(part.id) {
    expect report(monitor, part.failure()).status() == 204
    names.add(part.id)
  } else {
    expect report(monitor, part.failure()).status() == 404
  }
}

fn World.failures(self) -> List<Text> {
  (@down.links.map(id => "link/{id}") + @down.routers.map(name => "router/{name}")).sorted()
}

fn World.set_by_agent(edit self, agent: TestClient, part: Part, is_down: Bool) {
  is_own = @network.links.any(link => link.id == part.id and [link.from, link.to].has("S"))
  if part.kind == "link" and is_own {
    @set(agent, part, is_down)
  } else {
    expect is_kept_from(agent, part.failure())
  }
}

fn World.table_of(self, router: Str) -> Text {
  var table = RepairTable { version: @version }
  for repair in model.repairs(@network, @down, router) {
    destination = repair.destination
    match (repair.via, repair.end) {
      (some(step), none) =>
        table.repairs.push(Redirection { destination, neighbor: step.to, link: step.link })
      (some(step), some(end)) =>
        table.tunnels.push(TunnelEntry { destination, neighbor: step.to, link: step.link, end })
      (none, _) => table.unrepairable.push(destination)
    }
  }

  json.encode(table)
}

// S's agent. It keeps the last event that it read, and comes back with that one's id.
type Follower { client: TestClient, live: OpenStream? = none, last: Reply? = none }

fn Follower.leave(edit self) {
  if @live.take() is some(live) { live.close() }
}

fn Follower.lose_server(edit self) {
  if @live.take() is some(live) { _ = live.wait_for_close(1s) }
}

fn Follower.catch_up(edit self) -> Text? {
  if @live is none {
    resuming = if @last is some(event) {
      @client.with_header("last-event-id", event.header("id"))
    } else {
      @client
    }

    @live = resuming.stream(stream_path)
  }

  for event in (try @live).read_for(2s) {
    expect @last?.body != event.body  // It's never sent what it has.
    @last = event
  }

  @last?.body
}

test "an agent that stays and one that comes and goes both get the model's repairs" (
  first: Network,
  actions: Actions,
) {
  set_time_limit(5m)
  with_server(() => {
    ann = log_in("ann")
    monitor = holder_of(new_key(ann, "/monitors"))
    agent = holder_of(new_key(ann, "/routers/S"))
    var steady = Follower { client: agent }, roaming = Follower { client: agent }, is_away = false
    var world = World {
      version: 0,
      network: Description { routers: [], links: [] },
      down: Down { links: Set(), routers: Set() },
    }

    for action in [Action.upload(first)] + actions {
      match action {
        :upload(network) => world.upload(ann, network.listed, network.sketch)
        :upload_large(network) => world.upload(ann, network.listed, enlarged(network.sketch))
        :report(part) => world.set(monitor, part, is_down: true)
        :clear(part) => world.set(monitor, part, is_down: false)
        :agent_report(part) => world.set_by_agent(agent, part, is_down: true)
        :agent_clear(part) => world.set_by_agent(agent, part, is_down: false)
        :roam => {
          roaming.leave()
          is_away = not is_away
        }
        :crash => {
          power_loss()
          steady.lose_server()
          roaming.lose_server()
          start([])
        }
      }

      await_plan(ann)
      expected = world.table_of("S")
      expect steady.catch_up() == expected
      if not is_away { expect roaming.catch_up() == expected }
      expect ann.get("/routers/N/repairs").body == world.table_of("N")
      expect failures_seen_by(ann) == world.failures()
    }

    expect roaming.catch_up() == world.table_of("S")
  })
}

// Everyone shares one network, so what the next two tests keep apart is the roles.
fn set_up_roles(name: Str) -> Customer {
  admin = log_in("ann")
  login = json.object().put("name", name).put("password", "a first password").finish()
  _ = admin.post("/operators", login)
  _ = as_user(name)
    .with_login(anonymous().post("/login", login))
    .put("/password", "password=a+first+password&new_password={name}+password", :form)
  operator = log_in(name)
  _ = upload(operator, "{three_ways}, M-N 7 9", listed: "*")
  monitor = holder_of(new_key(operator, "/monitors"))
  agent = holder_of(new_key(operator, "/routers/S"))
  expect report(monitor, "link/S-E").status() == 204
  _ = operator.get("/routers/S/routes/D")
  _ = agent.get("/routers/S/repairs")
  Customer {
    people: [operator, monitor, agent],
    staff: [admin],
    staff_only: ["/operators/*"],
    refused: [
      (monitor, "/* except /failures/* /login /healthz"),
      (agent, "/* except /routers/:router/repairs/* /failures/:kind/:name /login /healthz"),
    ],
  }
}

test "each route refuses the machines that it isn't for" {
  set_time_limit(5m)
  access_test.run(with_server, set_up_roles, [:shared("/*")])
}

test "no sequence of requests breaks a rule or gets a 500" (seed: request_search.Seed) {
  request_search.run(with_server, seed, set_up_roles)
}

// two_worlds can't make up the arguments of these.
fn try_writes(outsiders: [TestClient]) {
  for outsider in outsiders {
    _ = report(outsider, "router/N")
    _ = outsider.put("/password", `{"password":"ann password","new_password":"a new password"}`)
  }
}

test "no machine or stranger can tell that another router has a key" {
  set_time_limit(5m)
  two_worlds.run(with_server, worlds => {
    ann = log_in("ann")
    _ = upload(ann, three_ways)
    outsiders = [
      holder_of(new_key(ann, "/monitors")),
      holder_of(new_key(ann, "/routers/S")),
      anonymous(),
    ]
    _ = worlds.secretly(owner: ann, outsiders, () => new_key(ann, "/routers/N"))
    try_writes(outsiders)
  })
}

// None of these is S's to report. The next two tests have some in one world and not in the other.
fn try_others_failures(outsiders: [TestClient]) {
  for outsider in outsiders {
    for failure in ["link/E-D", "link/E-N", "link/D-N", "link/N-M", "router/D", "router/N"] {
      _ = report(outsider, failure)
      _ = clear(outsider, failure)
    }
  }
}

// A report of S's own link is left out, since the repairs that it brings name S's destinations.
test "an agent or a stranger can't tell what else is in the network" {
  set_time_limit(5m)
  two_worlds.run(with_server, except: ["PUT /failures/:kind/:name"], worlds => {
    ann = log_in("ann")
    outsiders = [holder_of(new_key(ann, "/routers/S")), anonymous()]
    _ = worlds.secretly_either(
      owner: ann,
      outsiders,
      () => upload(ann, "S-E 1, E-D 1"),
      () => upload(ann, "S-E 1, E-N 7, N-M 1"),
    )

    try_writes(outsiders)
    try_others_failures(outsiders)
    worlds.also_get(["/routers/D/repairs", "/routers/N/repairs"])
  })
}

// S has the same destinations in both worlds, so this one leaves out no route.
test "reporting and clearing tell an agent nothing of other links, or of what has failed" {
  set_time_limit(5m)
  two_worlds.run(with_server, worlds => {
    ann = log_in("ann")
    outsiders = [holder_of(new_key(ann, "/routers/S")), anonymous()]
    _ = worlds.secretly_either(
      owner: ann,
      outsiders,
      () => upload(ann, "S-E 1, E-D 1, D-N 1"),
      () => {
        _ = upload(ann, "S-E 1, E-D 1, E-N 7, M-K 1")
        report(ann, "link/E-D")
      },
    )

    try_writes(outsiders)
    try_others_failures(outsiders)
    _ = report(outsiders[0], "link/S-E")
  })
}
