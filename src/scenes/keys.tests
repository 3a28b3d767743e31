// The keys that operators make for monitors and agents, and what ends them.
import tasks
import server/scenarios { Reply, kill, power_loss, start, wait }
import ./steps {
  add_operator, all_through_n, clear, failures_seen_by, holder_of, is_kept_from, log_in,
  monitor_key_ids, new_key, report, stream_path, upload, with_server, with_square,
}

with scenarios

test "a key is shown once, is revoked through its owner, and isn't an operator" {
  with_server(() => {
    ann = log_in("ann")
    owner = each("/monitors", "/routers/S")
    key = new_key(ann, owner)
    listed = ann.get("{owner}/keys")
    id = listed.text_at("keys.0.id")
    expect not listed.contains(key.text_at("key"))
    expect upload(holder_of(key), "A-B 1").status() == 401
    expect new_key(holder_of(key), owner).status() == 401

    expect ann.delete("/routers/N/keys/{id}").status() == 404
    expect ann.delete("{owner}/keys/{id}").status() == 204
    expect ann.get("{owner}/keys").int_at("keys.size") == 0
  })
}

test "an old session needs the password to make a key" {
  with_server(() => {
    ann = log_in("ann")
    wait(11m)
    expect new_key(ann, "/monitors").status() == 403
    expect ann.post("/monitors/keys", `{"label":"a","password":"ann password"}`).status() == 201
  })
}

test "a router may have 1,000 keys at a time, which leaves the others theirs" {
  set_time_limit(5m)
  with_server(() => {
    ann = log_in("ann")
    keys = List.filled_by(1_000, _ => new_key(ann, "/routers/S"))
    expect keys.all(key => key.status() == 201)
    refused = new_key(ann, "/routers/S")
    expect refused.status() == 409 and refused.text_at("error") == "too_many_keys"
    for owner in ["/routers/N", "/monitors"] { expect new_key(ann, owner).status() == 201 }

    expect ann.delete("/routers/S/keys/{keys[0].text_at("id")}").status() == 204
    expect new_key(ann, "/routers/S").status() == 201
  })
}

test "removing an operator revokes the monitors' keys that they made, and no others" {
  with_square([], ann => {
    anns_key = new_key(ann, "/monitors")
    bobs_path = add_operator(ann, "bob")
    bob = log_in("bob")
    monitor = holder_of(new_key(bob, "/monitors"))
    agent = holder_of(new_key(bob, "/routers/S"))
    expect report(monitor, "link/S-E").status() == 204

    expect ann.delete(bobs_path).status() == 204
    expect clear(monitor, "link/S-E").status() == 401
    expect report(monitor, "link/N-D").status() == 401
    expect monitor.get("/failures").status() == 401
    expect monitor_key_ids(ann) == [anns_key.text_at("id")]
    expect ann.get("/failures").text_at("links.0.name") == "S-E"
    expect agent.get("/routers/S/repairs").body == all_through_n(1, ["E", "D"])
    expect clear(holder_of(anns_key), "link/S-E").status() == 204

    kill()
    start([])
    expect report(monitor, "link/S-E").status() == 401
  })
}

test "a removal that's refused revokes no key" {
  with_server(() => {
    ann = log_in("ann")
    monitor = holder_of(new_key(ann, "/monitors"))
    own_id = ann.get("/operators").text_at("operators.0.id")
    expect ann.delete("/operators/{own_id}").status() == 403
    expect monitor.get("/failures").status() == 200
  })
}

test "an agent's key only reads once its maker is removed, and the router's other keys report" {
  with_square([], ann => {
    bobs_path = add_operator(ann, "bob")
    bobs = holder_of(new_key(log_in("bob"), "/routers/S"))
    anns = holder_of(new_key(ann, "/routers/S"))
    live = bobs.stream(stream_path)
    expect report(bobs, "link/S-E").status() == 204

    expect ann.delete(bobs_path).status() == 204
    expect is_kept_from(bobs, "link/S-E") and is_kept_from(bobs, "link/S-N")
    expect failures_seen_by(ann) == ["link/S-E"]
    expect clear(anns, "link/S-E").status() == 204
    expect live.read_for(5s).last()?.body == all_through_n(1, [])
  })
}

type Colleague = bob | cyd

// `replace` removes an operator, and adds a new one of the same name.
type KeyStep = monitor_key(Colleague) | agent_key(Colleague) | replace(Colleague) | power_cut
type KeySteps = List<KeyStep> where it.size <= 10

// `maker` is the path of the operator who made it.
data Issued { key: Reply, is_for_monitor: Bool, maker: Text }

test "a key can report and clear just while its maker is an operator" (steps: KeySteps) {
  set_time_limit(5m)
  with_square([], ann => {
    var paths = Colleague.all.map(who => add_operator(ann, who.name))
    var sessions = Colleague.all.map(who => log_in(who.name)), keys = List<Issued>()
    for step in Colleague.all.map(who => KeyStep.monitor_key(who)) + steps {
      match step {
        :monitor_key(who) | :agent_key(who) => {
          is_for_monitor = step is :monitor_key(_)
          key = new_key(sessions[Int(who)], if is_for_monitor { "/monitors" } else { "/routers/S" })
          keys.push(Issued { key, is_for_monitor, maker: paths[Int(who)] })
        }
        :replace(who) => {
          expect ann.delete(paths[Int(who)]).status() == 204
          paths[Int(who)] = add_operator(ann, who.name)
          sessions[Int(who)] = log_in(who.name)
        }
        :power_cut => {
          power_loss()
          start([])
        }
      }

      working = keys.filter(issued => issued.is_for_monitor and paths.has(issued.maker))
      expect monitor_key_ids(ann) == working.map(issued => issued.key.text_at("id"))
      for issued in keys {
        holder = holder_of(issued.key)
        status = if paths.has(issued.maker) {
          204
        } else if issued.is_for_monitor {
          401
        } else {
          403
        }

        expect report(holder, "link/S-E").status() == status
        expect clear(holder, "link/S-E").status() == status
        if not issued.is_for_monitor { expect holder.get("/routers/S/repairs").status() == 200 }
      }
    }
  })
}

test "whatever fails, an operator and their monitors' keys go together or not at all" {
  set_time_limit(5m)
  with_square([], ann => {
    bobs_path = add_operator(ann, "bob")
    bob = log_in("bob")
    keys = [new_key(bob, "/monitors"), new_key(bob, "/monitors")]
    reply = simulate(() => ann.delete(bobs_path))

    is_removed = ann.get("/operators").int_at("operators.size") == 1
    expect is_removed or reply.end is not :status(204)
    for key in keys {
      expect report(holder_of(key), "link/S-E").status() == if is_removed { 401 } else { 204 }
    }
  })
}

test "a clear or a new key that races with an operator's removal has no effect after it" {
  set_time_limit(5m)
  with_square(["link/S-E"], ann => {
    bobs_path = add_operator(ann, "bob")
    bob = log_in("bob")
    monitor = holder_of(new_key(bob, "/monitors"))
    (at_removal, _, late_key) = simulate(
      only: [],
      () => tasks.all(
        () => {
          expect ann.delete(bobs_path).status() == 204
          ann.get("/failures").body
        },
        () => clear(monitor, "link/S-E"),
        () => new_key(bob, "/monitors"),
      ),
    )

    expect ann.get("/failures").body == at_removal
    expect monitor_key_ids(ann).is_empty()
    if late_key.status() == 201 { expect holder_of(late_key).get("/failures").status() == 401 }
  })
}
