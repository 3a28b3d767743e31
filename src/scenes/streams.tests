// What an agent's stream is sent, how it resumes, and when it ends.
import tasks
import server/scenarios { kill, send_sigterm, set_disk_fault, start, wait }
import ../sketch { ring, three_ways }
import ./steps {
  add_operator, all_through_n, await_plan, clear, enlarged, holder_of, log_in, new_key, report,
  stream_path, upload, way_to_d, with_server, with_square,
}

with scenarios

test "an agent is sent its repairs as failures come and go, and nothing else" {
  with_server(() => {
    ann = log_in("ann")
    monitor = holder_of(new_key(ann, "/monitors"))
    _ = upload(ann, "{three_ways}, D-Far 1")
    live = holder_of(new_key(ann, "/routers/S")).stream(stream_path)
    expect live.next(1s).body == `{"version":1,"repairs":[],"tunnels":[],"unrepairable":[]}`

    expect report(monitor, "link/D-Far").status() == 204
    expect live.read_for(20s).is_empty()

    // N and M would both send some of E's traffic back through S.
    expect report(monitor, "link/S-E").status() == 204
    expect live.next(1s).body
      == `{"version":1,"repairs":[`
        + `{"destination":"D","neighbor":"N","link":"S-N"}],"tunnels":[],"unrepairable":["E","Far"]}`

    _ = report(monitor, "router/N")
    expect way_to_d(live.next(1s)) == "M"
    _ = clear(monitor, "link/S-E")
    expect way_to_d(live.next(1s)) is none
    _ = upload(ann, "E-D 1")
    expect live.next(1s).body == `{"version":2,"repairs":[],"tunnels":[],"unrepairable":[]}`
  })
}

test "an agent is sent a table in which only a tunnel's end has changed" {
  with_server(() => {
    ann = log_in("ann")
    _ = upload(ann, "S-D 1, S-N 1, N-P 1, P-D 2, N-Q 1, Q-D 2, P-Q 1", listed: "S P Q")
    _ = report(ann, "link/S-D")
    live = holder_of(new_key(ann, "/routers/S")).stream(stream_path)
    first = live.next(1s).body
    expect report(ann, "link/P-D").status() == 204
    expect live.next(1s).body == first.replace(`"end":"P"`, `"end":"Q"`)
  })
}

test "a failure that's reported during a recomputation is applied to its result" {
  set_time_limit(5m)
  with_server(() => {
    ann = log_in("ann")
    monitor = holder_of(new_key(ann, "/monitors"))
    _ = upload(ann, "S-E 1, E-D 1")
    live = holder_of(new_key(ann, "/routers/S")).stream(stream_path)

    // The slow disk holds the plan up, so that the reports come before it. N-D is a new link.
    set_disk_fault(:slow(1s))
    _ = tasks.all(
      () => upload(ann, enlarged(three_ways)),
      () => {
        wait(500ms)
        tasks.each_index(2, at => {
          expect report(monitor, ["link/S-E", "link/N-D"][at]).status() == 204
        })
      },
    )

    expect ann.get("/topology/status").json_at("recomputing") == "true"
    tables = live.read_for(30s)
    expect tables.map(table => table.int_at("version")) == [1, 1, 2]
    expect tables[1].json_at("unrepairable") == `["E","D"]` and way_to_d(tables[2]) == "M"
  })
}

test "whatever order an upload and reports take, an agent ends with a repair that avoids them all" {
  set_time_limit(5m)
  with_server(() => {
    ann = log_in("ann")
    monitor = holder_of(new_key(ann, "/monitors"))
    _ = upload(ann, three_ways)
    live = holder_of(new_key(ann, "/routers/S")).stream(stream_path)
    _ = simulate(
      only: [],
      () => tasks.all(
        () => upload(ann, enlarged("{three_ways}, S-K 3, K-D 3")),
        () => { expect report(monitor, "link/S-E").status() == 204 },
        () => { expect report(monitor, "link/N-D").status() == 204 },
      ),
    )

    await_plan(ann)
    last = live.read_for(5s).last() else panic("a stream begins with a table")
    expect last.int_at("version") == 2 and way_to_d(last) == "K"
  })
}

test "an agent resumes after a restart, and isn't sent a repair that has gone stale" {
  with_server(() => {
    ann = log_in("ann")
    agent = holder_of(new_key(ann, "/routers/S"))
    _ = upload(ann, three_ways)
    first = agent.stream(stream_path)
    resuming = agent.with_header("last-event-id", first.next(1s).header("id"))
    send_sigterm()
    _ = first.wait_for_close(1s)
    start([])

    second = resuming.stream(stream_path)
    expect second.read_for(20s).is_empty()
    second.close()

    expect report(ann, "link/S-E").status() == 204
    expect report(ann, "link/N-D").status() == 204
    missed = resuming.stream(stream_path).read_for(20s)
    expect missed.size == 1 and way_to_d(missed[0]) == "M"
    expect missed[0].body == agent.get("/routers/S/repairs").body
    expect agent.with_header("last-event-id", "junk").stream(stream_path).next(1s).body
      == missed[0].body
  })
}

test "an agent that dropped its repairs is sent them again only if it has forgotten its id" {
  with_square(["link/S-E"], ann => {
    agent = holder_of(new_key(ann, "/routers/S"))
    live = agent.stream(stream_path)
    first = live.next(1s)
    expect first.body == all_through_n(1, ["E", "D"])
    live.close()

    expect clear(ann, "link/S-E").status() == 204
    expect report(ann, "link/S-E").status() == 204
    expect agent.stream(stream_path).next(1s).body == first.body
    resuming = agent.with_header("last-event-id", first.header("id"))
    expect resuming.stream(stream_path).read_for(20s).is_empty()
  })
}

test "a change to tunnels alone is a new table, for a stream and for an agent that reconnects" {
  with_server(() => {
    ann = log_in("ann")
    agent = holder_of(new_key(ann, "/routers/S"))
    _ = upload(ann, ring, listed: "*")
    live = agent.stream(stream_path)
    _ = live.next(1s)
    expect report(ann, "link/S-E").status() == 204
    first = live.next(1s)
    plain = `{"version":1,"repairs":[{"destination":"C","neighbor":"A","link":"A-S"}],`
    expect first.body
      == plain
        + `"tunnels":[{"destination":"E","neighbor":"A","link":"A-S","end":"C"},`
        + `{"destination":"D","neighbor":"A","link":"A-S","end":"B"}],"unrepairable":[]}`
    live.close()

    // This link lies beyond both ends.
    expect report(ann, "link/D-C").status() == 204
    resuming = agent.with_header("last-event-id", first.header("id"))
    resumed = resuming.stream(stream_path)
    expect resumed.next(1s).body == plain + `"tunnels":[],"unrepairable":["E","D"]}`
    _ = clear(ann, "link/D-C")
    expect resumed.next(1s).body == first.body
    resumed.close()

    kill()
    start([])
    expect agent.get("/routers/S/repairs").body == first.body
    expect resuming.stream(stream_path).read_for(20s).is_empty()
  })
}

// The upload is small here, which makes each run short enough to try many orders.
test "an agent that reconnects amid an upload, a report and a clear ends like one that stayed" {
  set_time_limit(5m)
  with_server(() => {
    ann = log_in("ann")
    agent = holder_of(new_key(ann, "/routers/S"))
    _ = upload(ann, three_ways)
    expect report(ann, "link/S-E").status() == 204
    expect report(ann, "link/S-M").status() == 204
    steady = agent.stream(stream_path)
    resuming = agent.with_header("last-event-id", steady.next(1s).header("id"))
    (resumed, _, _, _) = simulate(
      only: [],
      () => tasks.all(
        () => resuming.stream(stream_path),
        () => upload(ann, "{three_ways}, S-K 9, K-D 9"),
        () => { expect report(ann, "link/N-D").status() == 204 },
        () => clear(ann, "link/S-M"),
      ),
    )

    last = steady.read_for(5s).last() else panic("the table has changed")
    expect last.int_at("version") == 2 and way_to_d(last) == "M"
    expect resumed.read_for(5s).last()?.body == last.body
  })
}

test "whatever fails, a report that was acknowledged reaches an agent that resumes" {
  set_time_limit(5m)
  with_server(() => {
    ann = log_in("ann")
    agent = holder_of(new_key(ann, "/routers/S"))
    _ = upload(ann, three_ways)
    live = agent.stream(stream_path)
    id = live.next(1s).header("id")
    live.close()

    reply = simulate(() => report(ann, "router/E"))
    is_saved = ann.get("/failures").int_at("routers.size") == 1
    expect is_saved or reply.end is not :status(204)
    missed = agent.with_header("last-event-id", id).stream(stream_path).read_for(5s)
    expect missed.map(table => way_to_d(table)) == if is_saved { [some("N")] } else { [] }
  })
}

test "a stream is for its own router's agent, until its key is revoked" {
  with_server(() => {
    ann = log_in("ann")
    for owner in ["/monitors", "/routers/N"] {
      stranger = holder_of(new_key(ann, owner))
      expect stranger.get(stream_path).status() == 403
      expect stranger.get("/routers/S/repairs").status() == 403
    }

    key = new_key(ann, "/routers/S")
    live = holder_of(key).stream(stream_path)
    _ = live.next(1s)
    _ = ann.delete("/routers/S/keys/{key.text_at("id")}")
    _ = upload(ann, three_ways)
    expect live.next(20s).is_closed()
  })
}

type SignOut = logout | new_password | removal

test "an operator's stream ends within a second of their session, and is sent nothing more" {
  with_square([], ann => {
    bobs_path = add_operator(ann, "bob")
    bob = log_in("bob")
    live = bob.stream(stream_path)
    _ = live.next(1s)
    _ = match each(SignOut.all) {
      :logout => bob.post("/logout", "")
      :new_password =>
        bob.put("/password", "password=bob+password&new_password=a+second+one", :form)
      :removal => ann.delete(bobs_path)
    }

    if each(true, false) { expect report(ann, "link/S-E").status() == 204 }
    expect live.next(1s).is_closed()
  })
}

test "one key may have 100 streams, and each of them is sent its repairs" {
  with_square([], ann => {
    agent = holder_of(new_key(ann, "/routers/S"))
    streams = List.filled_by(100, _ => agent.stream(stream_path))
    expect agent.get(stream_path).status() == 429
    for live in streams { _ = live.next(1s) }
    expect report(ann, "link/S-E").status() == 204
    for live in streams { expect live.next(1s).body == all_through_n(1, ["E", "D"]) }
  })
}
