// Who may report and clear which failures, and how long those stand.
import tasks
import server/scenarios { power_loss, set_disk_fault, start, wait }
import ../sketch { described, square }
import ../topology { Description }
import ./steps {
  add_operator, all_through_n, await_plan, clear, enlarged, failures_seen_by, holder_of,
  is_kept_from, is_refused_for, log_in, new_key, report, stream_path, upload, upload_description,
  with_failing_server, with_server, with_square,
}

with scenarios

test "a monitor reports failures, which stand until they're cleared" {
  with_server(() => {
    ann = log_in("ann")
    monitor = holder_of(new_key(ann, "/monitors"))
    _ = upload(ann, "A-B 1")
    for failure in ["link/A", "router/A-B", "cable/A-B"] {
      expect report(monitor, failure).status() == 404
    }

    expect report(monitor, "link/A-B").status() == 204
    expect report(monitor, "router/B").status() == 204
    reported = monitor.get("/failures")
    expect reported.text_at("links.0.name") == "A-B" and reported.text_at("routers.0.name") == "B"

    wait(1s)
    for network in ["A", "C-D 1"] { expect upload(ann, network).status() == 200 }
    expect report(monitor, "link/A-B").status() == 204
    power_loss()
    start([])
    expect monitor.get("/failures").body == reported.body

    expect clear(monitor, "link/A-B").status() == 204
    expect clear(ann, "router/B").status() == 204
    expect monitor.get("/failures").body == `{"links":[],"routers":[]}`
  })
}

test "an agent or a revoked monitor can't report or clear a router" {
  with_server(() => {
    ann = log_in("ann")
    _ = upload(ann, "monitors-B 1")
    agent = holder_of(new_key(ann, "/routers/monitors"))
    expect report(agent, "router/B").status() == 403
    expect clear(agent, "router/B").status() == 403

    key = new_key(ann, "/monitors")
    _ = ann.delete("/monitors/keys/{key.text_at("id")}")
    expect report(holder_of(key), "router/B").status() == 401
  })
}

test "an agent reports its own link, which stays failed across a restart until it clears it" {
  with_square([], ann => {
    agent = holder_of(new_key(ann, "/routers/S"))
    live = agent.stream(stream_path)
    _ = live.next(1s)
    expect report(agent, "link/S-E").status() == 204 and failures_seen_by(ann) == ["link/S-E"]
    expect live.next(1s).body
      == `{"version":1,"repairs":[{"destination":"E","neighbor":"N","link":"S-N"},`
        + `{"destination":"D","neighbor":"N","link":"S-N"}],"tunnels":[],"unrepairable":[]}`
    live.close()

    power_loss()
    start([])
    expect failures_seen_by(ann) == ["link/S-E"]
    expect clear(agent, "link/S-E").status() == 204
    expect agent.get("/routers/S/repairs").body == all_through_n(1, [])
    expect clear(agent, "link/S-E").status() == 204
  })
}

test "a link has one failure, whichever of its ends and the monitors report it or clear it" {
  with_square([], ann => {
    monitor = holder_of(new_key(ann, "/monitors"))
    s = holder_of(new_key(ann, "/routers/S"))
    e = holder_of(new_key(ann, "/routers/E"))
    live = s.stream(stream_path)
    _ = live.next(1s)
    expect report(e, "link/S-E").status() == 204
    expect live.next(1s).body == all_through_n(1, ["E", "D"])
    first = ann.get("/failures").body

    wait(1s)
    expect report(s, "link/S-E").status() == 204
    expect live.read_for(20s).is_empty() and ann.get("/failures").body == first
    expect clear(s, "link/S-E").status() == 204 and failures_seen_by(ann).is_empty()

    for (reporter, clearer) in [(monitor, e), (e, monitor), (e, ann)] {
      expect report(reporter, "link/S-E").status() == 204
      expect failures_seen_by(ann) == ["link/S-E"]
      expect clear(clearer, "link/S-E").status() == 204 and failures_seen_by(ann).is_empty()
    }
  })
}

test "an agent gets one and the same 403 for every other link, and for every router" {
  with_square([], ann => {
    monitor = holder_of(new_key(ann, "/monitors"))
    agent = holder_of(new_key(ann, "/routers/S"))
    expect report(monitor, "link/N-D").status() == 204
    for failure in ["link/N-D", "link/E-D", "link/Q-R", "router/S", "router/E"] {
      expect is_kept_from(agent, failure)
    }

    expect failures_seen_by(ann) == ["link/N-D"]
    expect report(monitor, "link/Q-R").status() == 404
  })
}

test "what couldn't be a kind or a name gets 403 for an agent, and 404 for a monitor" {
  with_square([], ann => {
    monitor = holder_of(new_key(ann, "/monitors"))
    agent = holder_of(new_key(ann, "/routers/S"))
    for failure in ["cable/S-E", "Link/S-E", "link/.x", "link/S%20E", "link/{"x".repeat(65)}"] {
      expect is_kept_from(agent, failure)
      expect report(monitor, failure).status() == 404 and clear(monitor, failure).status() == 404
    }
  })
}

test "a failed router's agent still reports its links, and a link isn't the router of its name" {
  with_server(() => {
    ann = log_in("ann")
    var network = described("{square}, S-N.2 9")
    network.links[4].id = "E"
    _ = upload_description(ann, network)
    expect report(holder_of(new_key(ann, "/monitors")), "router/S").status() == 204

    agent = holder_of(new_key(ann, "/routers/S"))
    expect report(agent, "link/E").status() == 204
    expect is_kept_from(agent, "router/E") and is_kept_from(agent, "router/S")
    expect is_kept_from(holder_of(new_key(ann, "/routers/E")), "link/E")
    expect failures_seen_by(ann) == ["link/E", "router/S"]
  })
}

test "an agent's links come and go with uploads, and only a monitor clears one that's gone" {
  with_square([], ann => {
    z = holder_of(new_key(ann, "/routers/Z"))
    s = holder_of(new_key(ann, "/routers/S"))
    expect is_kept_from(z, "link/Z-S")
    _ = upload(ann, "{square}, Z-S 1")
    expect report(z, "link/Z-S").status() == 204

    expect upload(ann, square).status() == 200
    expect is_kept_from(z, "link/Z-S") and is_kept_from(s, "link/Z-S")
    expect failures_seen_by(ann) == ["link/Z-S"]
    expect clear(holder_of(new_key(ann, "/monitors")), "link/Z-S").status() == 204
  })
}

test "an agent's report blocks a rename, and outlasts its key" {
  with_square([], ann => {
    key = new_key(ann, "/routers/S")
    expect report(holder_of(key), "link/S-E").status() == 204
    var renamed = described(square)
    renamed.links[0].id = "S-E2"
    expect is_refused_for(upload_description(ann, renamed), "link S-E")

    expect ann.delete("/routers/S/keys/{key.text_at("id")}").status() == 204
    expect clear(holder_of(key), "link/S-E").status() == 401
    expect report(holder_of(key), "link/S-N").status() == 401
    expect failures_seen_by(ann) == ["link/S-E"]
  })
}

test "agents report links of the topology in use and of the one that's waiting for its plan" {
  with_failing_server(() => {
    ann = log_in("ann")
    s = holder_of(new_key(ann, "/routers/S"))
    a = holder_of(new_key(ann, "/routers/A"))
    _ = upload(ann, square)
    start(["PLANNING=fails"])
    expect upload(ann, enlarged("A-B 1, B-C 1")).status() == 202
    expect report(a, "link/A-B").status() == 204
    expect report(s, "link/S-E").status() == 204
    expect is_kept_from(a, "link/B-C") and is_kept_from(a, "link/S-E")

    start(["PLANNING=works"])
    await_plan(ann)
    expect a.get("/routers/A/repairs").json_at("unrepairable") == `["B","C"]`
    expect is_kept_from(s, "link/S-E") and failures_seen_by(ann) == ["link/A-B", "link/S-E"]
  })
}

// The square, with S-E's id given to a link that doesn't touch S.
fn square_with_id_moved() -> Description {
  var moved = described(square)
  moved.links[0].from = "N"
  moved
}

test "of an agent's report and an upload that gives its link's id away, just one is accepted" {
  set_time_limit(5m)
  with_square([], ann => {
    agent = holder_of(new_key(ann, "/routers/S"))
    (reported, moved) = simulate(
      only: [],
      () => tasks.all(
        () => report(agent, "link/S-E"),
        () => upload_description(ann, square_with_id_moved()),
      ),
    )

    expect (reported.status(), moved.status()) is (204, 409) | (403, 200)
    expect failures_seen_by(ann).is_empty() == (reported.status() == 403)
  })
}

// These each take link S-E away from the key that bob made for S's agent.
type Ending = upload | removal | revocation

test "an agent's call that's waiting behind the change that ends its right is refused" {
  with_square(["link/S-E"], ann => {
    bobs_path = add_operator(ann, "bob")
    key = new_key(log_in("bob"), "/routers/S")
    (ending, is_report) = (each(Ending.all), each(true, false))

    // The slow disk keeps the change from being saved until the agent has been let in.
    set_disk_fault(:slow(1s))
    (_, reply) = tasks.all(
      () => match ending {
        :upload => upload(ann, "E-D 4, N-D 3, S")
        :removal => ann.delete(bobs_path)
        :revocation => ann.delete("/routers/S/keys/{key.text_at("id")}")
      },
      () => {
        wait(500ms)
        if is_report {
          report(holder_of(key), "link/S-N")
        } else {
          clear(holder_of(key), "link/S-E")
        }
      },
    )

    expect reply.status() == if ending is :revocation { 401 } else { 403 }
    if reply.status() == 403 { expect reply.body == holder_of(key).get("/failures").body }
    expect failures_seen_by(ann) == ["link/S-E"]
  })
}

test "whatever order they take, both ends' reports are one failure, and a third agent's is none" {
  set_time_limit(5m)
  with_square(["link/S-N"], ann => {
    agents = ["S", "E", "D"].map(router => holder_of(new_key(ann, "/routers/{router}")))
    statuses = simulate(only: [], () => {
      tasks.map(
        agents,
        agent => (report(agent, "link/S-E").status(), clear(agent, "link/S-N").status()),
      )
    })

    expect statuses == [(204, 204), (204, 403), (403, 403)]
    expect failures_seen_by(ann) == ["link/S-E"]
  })
}

test "a clear that's repeated with its idempotency key is refused once the link is gone" {
  with_square([], ann => {
    agent =
      holder_of(new_key(ann, "/routers/S")).with_header("idempotency-key", "a-clear-of-S-E-0001")
    expect clear(agent, "link/S-E").status() == 204
    _ = upload(ann, "E-D 4")
    expect clear(agent, "link/S-E").status() == 403
  })
}
