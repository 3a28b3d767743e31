// Compares the whole server with the model, through drawn uploads, failures, reconnects and power
// cuts. src/scenes/ has the server's other tests, in a file for each subject.
import json
import server/scenarios { OpenStream, Reply, TestClient, power_loss, start }
import ./model { Down }
import ./repair_table { Redirection, RepairTable, TunnelEntry }
import ./scenes/steps {
  await_plan, clear, enlarged, failures_seen_by, holder_of, is_kept_from, is_refused_for, log_in,
  new_key, report, stream_path, upload, upload_description, with_server,
}
import ./sketch { Part, described, listing }
import ./topology { Description }

with scenarios

// Most names are in several of these, so that a failure carries over from one to the next.
table Network | listed: Str | sketch: Str {
  plain       | ""          | "S-E 1, E-D 1, S-N 2, N-D 2, S-M 5, M-D 5"
  reordered   | ""          | "M-D 1, N-D 2 9, S-M 2, S-N 1 4, E-D 2, S-E 1, N-E 1"
  without_s   | ""          | "E-D 1, N-D 2"
  other_ids   | ""          | "S-E.2 1, E-D 1, S-N 2, N-D.2 2, S-M 5, M-D 5"
  e_renamed   | ""          | "S-F 1, F-D 1, S-N 2, N-D 2, S-M 5, M-D 5"
  round       | "S E D M N" | "S-E 1, E-D 1, M-D 1, M-N 1, S-N 1, N-D 3"
  fewer_ends  | "S D N"     | "S-E 1, E-D 1, M-D 1, M-N 1, S-N 1, N-D 3"
}

// `agent_report` and `agent_clear` are by S's agent, and the other two by a monitor.
type Action =
  | upload(Network)
  | upload_large(Network)
  | report(Part)
  | clear(Part)
  | agent_report(Part)
  | agent_clear(Part)
  | roam
  | crash

type Actions = List<Action> where it.size <= 16

// What the server should hold.
data World { version: Int, network: Description, down: Down }

fn World.upload(edit self, operator: TestClient, listed: Str, sketch: Str) {
  network = listing(listed, described(sketch))
  reply = upload_description(operator, network)
  renamed = model.renamed(@network, network, @down)
  if not renamed.is_empty() {
    expect renamed.any(failure => is_refused_for(reply, failure))
    return
  }

  expect reply.int_at("version") == @version + 1
  @version += 1
  @network = network
}

fn World.set(edit self, monitor: TestClient, part: Part, is_down: Bool) {
  is_link = part.kind == "link"
  is_known = if is_link {
    @network.links.any(link => link.id == part.id)
  } else {
    @network.routers.has(part.id)
  }

  edit names = if is_link { @down.links } else { @down.routers }
  if not is_down {
    expect clear(monitor, part.failure()).status() == 204
    _ = names.swap_remove(part.id)
  } else if is_known or names.has(part.id) {
    expect report(monitor, part.failure()).status() == 204
    names.add(part.id)
  } else {
    expect report(monitor, part.failure()).status() == 404
  }
}

fn World.failures(self) -> List<Text> {
  (@down.links.map(id => "link/{id}") + @down.routers.map(name => "router/{name}")).sorted()
}

fn World.set_by_agent(edit self, agent: TestClient, part: Part, is_down: Bool) {
  is_own = @network.links.any(link => link.id == part.id and [link.from, link.to].has("S"))
  if part.kind == "link" and is_own {
    @set(agent, part, is_down)
  } else {
    expect is_kept_from(agent, part.failure())
  }
}

fn World.table_of(self, router: Str) -> Text {
  var table = RepairTable { version: @version }
  for repair in model.repairs(@network, @down, router) {
    destination = repair.destination
    match (repair.via, repair.end) {
      (some(step), none) =>
        table.repairs.push(Redirection { destination, neighbor: step.to, link: step.link })
      (some(step), some(end)) =>
        table.tunnels.push(TunnelEntry { destination, neighbor: step.to, link: step.link, end })
      (none, _) => table.unrepairable.push(destination)
    }
  }

  json.encode(table)
}

// S's agent. It keeps the last event that it read, and comes back with that one's id.
type Follower { client: TestClient, live: OpenStream? = none, last: Reply? = none }

fn Follower.leave(edit self) {
  if @live.take() is some(live) { live.close() }
}

fn Follower.lose_server(edit self) {
  if @live.take() is some(live) { _ = live.wait_for_close(1s) }
}

fn Follower.catch_up(edit self) -> Text? {
  if @live is none {
    resuming = if @last is some(event) {
      @client.with_header("last-event-id", event.header("id"))
    } else {
      @client
    }

    @live = resuming.stream(stream_path)
  }

  for event in (try @live).read_for(2s) {
    expect @last?.body != event.body  // It's never sent what it has.
    @last = event
  }

  @last?.body
}

test "an agent that stays and one that comes and goes both get the model's repairs" (
  first: Network,
  actions: Actions,
) {
  set_time_limit(5m)
  with_server(() => {
    ann = log_in("ann")
    monitor = holder_of(new_key(ann, "/monitors"))
    agent = holder_of(new_key(ann, "/routers/S"))
    var steady = Follower { client: agent }, roaming = Follower { client: agent }, is_away = false
    var world = World {
      version: 0,
      network: Description { routers: [], links: [] },
      down: Down { links: Set(), routers: Set() },
    }

    for action in [Action.upload(first)] + actions {
      match action {
        :upload(network) => world.upload(ann, network.listed, network.sketch)
        :upload_large(network) => world.upload(ann, network.listed, enlarged(network.sketch))
        :report(part) => world.set(monitor, part, is_down: true)
        :clear(part) => world.set(monitor, part, is_down: false)
        :agent_report(part) => world.set_by_agent(agent, part, is_down: true)
        :agent_clear(part) => world.set_by_agent(agent, part, is_down: false)
        :roam => {
          roaming.leave()
          is_away = not is_away
        }
        :crash => {
          power_loss()
          steady.lose_server()
          roaming.lose_server()
          start([])
        }
      }

      await_plan(ann)
      expected = world.table_of("S")
      expect steady.catch_up() == expected
      if not is_away { expect roaming.catch_up() == expected }
      expect ann.get("/routers/N/repairs").body == world.table_of("N")
      expect failures_seen_by(ann) == world.failures()
    }

    expect roaming.catch_up() == world.table_of("S")
  })
}
