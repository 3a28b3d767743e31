// Operators' accounts, and which admin may remove which. keys.tests has what a removal does to
// keys.
import json
import tasks
import server/scenarios {
  Reply, TestClient, anonymous, as_user, checkpoint, kill, power_loss, start,
}
import ../upgraded_server
import ./steps {
  add_operator, all_through_n, clear, failures_seen_by, holder_of, log_in, new_key, report,
  try_login, upload, with_server, with_square,
}

with scenarios

test "the admin adds and removes operators, who choose their own passwords" {
  with_server(() => {
    ann = log_in("ann")
    id = ann.post("/operators", `{"name":"bob","password":"a first password"}`).text_at("id")
    first = as_user("bob")
      .with_login(anonymous().post("/login", "name=bob&password=a+first+password", :form))
    change = `{"password":"a first password","new_password":"bob password"}`
    expect first.put("/password", change).status() == 200 and first.get("/topology").status() == 401

    bob = log_in("bob")
    expect upload(bob, "A-B 1").status() == 200
    expect bob.post("/operators", `{"name":"cy","password":"a first password"}`).status() == 403
    expect ann.get("/operators").int_at("operators.size") == 2
    expect ann.delete("/operators/{id}").status() == 204 and bob.get("/topology").status() == 401
    expect ann.post("/logout", "").status() == 204 and ann.get("/topology").status() == 401
  })
}

test "the list of operators says `disabled`, and not `shut`" {
  with_server(() => {
    ann = log_in("ann")
    _ = add_operator(ann, "bob")
    listed = ann.get("/operators")
    expect not listed.contains("shut")
    for at in 0..2 { expect listed.json_at("operators.{at}.disabled") == "false" }
  })
}

test "every route that shows an operator has the same fields and values" {
  with_server(() => {
    ann = log_in("ann")
    name = each("bob", "bob@example.com")  // An address is shown as `unconfirmed`.
    login = json.object().put("name", name).put("password", "a first password").finish()
    added = ann.post("/operators", login)
    operator = as_user(name).with_login(anonymous().post("/login", login))
    changed =
      operator.put("/password", "password=a+first+password&new_password=a+second+one", :form)
    token = `,"token":` + changed.json_at("token")
    expect changed.body.replace(token, "") == added.body
    expect ann.get("/operators").json_at("operators.1") == added.body
  })
}

fn restart_with_admin(name: Str) {
  start(["ADMIN_NAME={name}", "ADMIN_PASSWORD={name} password"])
}

fn path_of(name: Str) -> Text { "/operators/{try_login(name).text_at("id")}" }

fn is_outranked(reply: Reply) -> Bool {
  reply.status() == 403 and reply.text_at("error") == "outranked"
}

test "a new admin removes the first one, who stays removed" {
  with_square([], ann => {
    monitor = holder_of(new_key(ann, "/monitors"))
    agent = holder_of(new_key(ann, "/routers/S"))
    expect report(monitor, "link/S-E").status() == 204
    restart_with_admin("zoe")
    zoe = log_in("zoe")
    for admin in [ann, zoe] { expect is_outranked(admin.delete(path_of("zoe"))) }

    expect zoe.delete(path_of("ann")).status() == 204
    for _ in 0..2 {
      expect ann.get("/topology").status() == 401 and try_login("ann").status() == 401
      expect clear(monitor, "link/S-E").status() == 401
      expect agent.get("/routers/S/repairs").body == all_through_n(1, ["E", "D"])
      expect clear(agent, "link/S-E").status() == 403
      expect failures_seen_by(log_in("zoe")) == ["link/S-E"]
      kill()
      restart_with_admin("ann")
    }
  })
}

test "an operator whom a removed admin added stays, with their session and their keys" {
  with_square([], ann => {
    _ = add_operator(ann, "bob")
    bob = log_in("bob")
    monitor = holder_of(new_key(bob, "/monitors"))
    restart_with_admin("zoe")
    zoe = log_in("zoe")
    expect zoe.delete(path_of("ann")).status() == 204

    listed = zoe.get("/operators")
    expect listed.int_at("operators.size") == 2
    expect listed.text_at("operators.0.name") == "bob" and listed.int_at("operators.0.role") == 0
    expect listed.text_at("operators.1.name") == "zoe" and listed.int_at("operators.1.role") == 2
    expect report(monitor, "link/S-E").status() == 204 and clear(bob, "link/S-E").status() == 204
  })
}

test "a restart only warns of its ADMIN_NAME if that isn't a working admin's" {
  with_server(() => {
    _ = add_operator(log_in("ann"), "bob")
    for name in ["zoe", "max"] { restart_with_admin(name) }
    expect log_in("max").delete(path_of("zoe")).status() == 204
    for name in ["ann", "Ann", "max", "zoe", "bob"] {
      since = checkpoint()
      restart_with_admin(name)
      expect since.was_logged("no working admin") == ["zoe", "bob"].has(name)
    }

    expect log_in("bob").get("/operators").status() == 403
    expect is_outranked(log_in("ann").delete(path_of("max")))
  })
}

// An earlier build added ann, and then zoe.
fn with_earlier_admins(scene: fn()) {
  scenarios.run(upgraded_server.main, autostart: false, settings: ["BUILD=earlier"], () => {
    for name in ["ann", "zoe"] { restart_with_admin(name) }
    start(["BUILD=this"])
    scene()
  })
}

test "of two admins whom an earlier build added, only the later removes the other" {
  with_earlier_admins(() => {
    for (by, whom) in [("ann", "ann"), ("ann", "zoe"), ("zoe", "zoe")] {
      expect is_outranked(log_in(by).delete(path_of(whom)))
    }

    expect log_in("zoe").delete(path_of("ann")).status() == 204
    for name in ["ann", "Ann"] {
      restart_with_admin(name)
      expect try_login(name).status() == 401
    }
  })
}

test "a third admin removes both of the earlier ones, and an operator can't remove an admin" {
  with_earlier_admins(() => {
    restart_with_admin("max")
    expect is_outranked(log_in("ann").delete(path_of("max")))
    newest = log_in("max")
    for name in ["ann", "zoe"] { expect newest.delete(path_of(name)).status() == 204 }
    _ = add_operator(newest, "bob")
    expect log_in("bob").delete(path_of("max")).status() == 403
  })
}

type AdminName = ann | zoe | max

// A restart follows a power cut, and may find that the clock has gone back.
type AdminStep = restart(AdminName, is_clock_back: Bool) | remove(by: AdminName, whom: AdminName)
type AdminSteps = List<AdminStep> where it.size <= 8

data Admin { name: AdminName, path: Text, clients: [TestClient; 3], is_removed: Bool = false }

fn Admin.new(name: AdminName) -> Admin {
  session = log_in(name.name)
  monitor = holder_of(new_key(session, "/monitors"))
  agent = holder_of(new_key(session, "/routers/S"))
  Admin { name, path: path_of(name.name), clients: [session, monitor, agent] }
}

test "an admin removes just the earlier ones, and nothing of theirs reports or clears again" (
  steps: AdminSteps,
) {
  set_time_limit(5m)
  with_square([], _ => {
    var admins: List<Admin> = [Admin(:ann)]
    for step in [AdminStep.restart(:zoe, is_clock_back: true)] + steps {
      match step {
        :restart(name, is_clock_back) => {
          power_loss()
          if is_clock_back { scenarios.move_clock(-1h) }
          restart_with_admin(name.name)
          if not admins.any(admin => admin.name == name) { admins.push(Admin(name)) }
        }
        :remove(by, whom) => {
          remover = admins.find_where(admin => admin.name == by) else continue
          target = admins.find_where(admin => admin.name == whom) else continue
          reply = admins[remover].clients[0].delete(admins[target].path)
          if admins[remover].is_removed {
            expect reply.status() == 401
          } else if admins[target].is_removed {
            expect reply.status() == 404
          } else if target < remover {
            expect reply.status() == 204
            admins[target].is_removed = true
          } else {
            expect is_outranked(reply)
          }
        }
      }

      for admin in admins {
        statuses: List<Int> = if admin.is_removed { [401, 401, 403] } else { [204, 204, 204] }
        expect admin.clients.map(client => report(client, "link/S-E").status()) == statuses
        expect admin.clients.map(client => clear(client, "link/S-E").status()) == statuses
      }
    }

    for admin in admins {
      expect try_login(admin.name.name).status() == if admin.is_removed { 401 } else { 200 }
    }
  })
}

test "of two admins who remove each other at once, the later one is left" {
  set_time_limit(5m)
  with_server(() => {
    restart_with_admin("zoe")
    (ann, zoe) = (log_in("ann"), log_in("zoe"))
    (anns_path, zoes_path) = (path_of("ann"), path_of("zoe"))
    _ = simulate(
      only: [],
      () => tasks.all(() => ann.delete(zoes_path), () => zoe.delete(anns_path)),
    )
    expect zoe.get("/operators").int_at("operators.size") == 1
  })
}
