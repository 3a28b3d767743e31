// Every route is called by every kind of caller, to see what each may do and can find out.
import json
import server/access_test { Customer }
import server/request_search
import server/scenarios { TestClient, anonymous, as_user }
import server/two_worlds
import ../sketch { three_ways }
import ./steps { clear, holder_of, log_in, new_key, report, upload, with_server }

with scenarios

// Everyone shares one network, so what the next two tests keep apart is the roles.
fn set_up_roles(name: Str) -> Customer {
  admin = log_in("ann")
  login = json.object().put("name", name).put("password", "a first password").finish()
  _ = admin.post("/operators", login)
  _ = as_user(name)
    .with_login(anonymous().post("/login", login))
    .put("/password", "password=a+first+password&new_password={name}+password", :form)
  operator = log_in(name)
  _ = upload(operator, "{three_ways}, M-N 7 9", listed: "*")
  monitor = holder_of(new_key(operator, "/monitors"))
  agent = holder_of(new_key(operator, "/routers/S"))
  expect report(monitor, "link/S-E").status() == 204
  _ = operator.get("/routers/S/routes/D")
  _ = agent.get("/routers/S/repairs")
  Customer {
    people: [operator, monitor, agent],
    staff: [admin],
    staff_only: ["/operators/*"],
    refused: [
      (monitor, "/* except /failures/* /login /healthz"),
      (agent, "/* except /routers/:router/repairs/* /failures/:kind/:name /login /healthz"),
    ],
  }
}

test "each route refuses the machines that it isn't for" {
  set_time_limit(5m)
  access_test.run(with_server, set_up_roles, [:shared("/*")])
}

test "no sequence of requests breaks a rule or gets a 500" (seed: request_search.Seed) {
  request_search.run(with_server, seed, set_up_roles)
}

// two_worlds can't make up the arguments of these.
fn try_writes(outsiders: [TestClient]) {
  for outsider in outsiders {
    _ = report(outsider, "router/N")
    _ = outsider.put("/password", `{"password":"ann password","new_password":"a new password"}`)
  }
}

test "no machine or stranger can tell that another router has a key" {
  set_time_limit(5m)
  two_worlds.run(with_server, worlds => {
    ann = log_in("ann")
    _ = upload(ann, three_ways)
    outsiders = [
      holder_of(new_key(ann, "/monitors")),
      holder_of(new_key(ann, "/routers/S")),
      anonymous(),
    ]
    _ = worlds.secretly(owner: ann, outsiders, () => new_key(ann, "/routers/N"))
    try_writes(outsiders)
  })
}

// None of these is S's to report. The next two tests have some in one world and not in the other.
fn try_others_failures(outsiders: [TestClient]) {
  for outsider in outsiders {
    for failure in ["link/E-D", "link/E-N", "link/D-N", "link/N-M", "router/D", "router/N"] {
      _ = report(outsider, failure)
      _ = clear(outsider, failure)
    }
  }
}

// A report of S's own link is left out, since the repairs that it brings name S's destinations.
test "an agent or a stranger can't tell what else is in the network" {
  set_time_limit(5m)
  two_worlds.run(with_server, except: ["PUT /failures/:kind/:name"], worlds => {
    ann = log_in("ann")
    outsiders = [holder_of(new_key(ann, "/routers/S")), anonymous()]
    _ = worlds.secretly_either(
      owner: ann,
      outsiders,
      () => upload(ann, "S-E 1, E-D 1"),
      () => upload(ann, "S-E 1, E-N 7, N-M 1"),
    )

    try_writes(outsiders)
    try_others_failures(outsiders)
    worlds.also_get(["/routers/D/repairs", "/routers/N/repairs"])
  })
}

// S has the same destinations in both worlds, so this one leaves out no route.
test "reporting and clearing tell an agent nothing of other links, or of what has failed" {
  set_time_limit(5m)
  two_worlds.run(with_server, worlds => {
    ann = log_in("ann")
    outsiders = [holder_of(new_key(ann, "/routers/S")), anonymous()]
    _ = worlds.secretly_either(
      owner: ann,
      outsiders,
      () => upload(ann, "S-E 1, E-D 1, D-N 1"),
      () => {
        _ = upload(ann, "S-E 1, E-D 1, E-N 7, M-K 1")
        report(ann, "link/E-D")
      },
    )

    try_writes(outsiders)
    try_others_failures(outsiders)
    _ = report(outsiders[0], "link/S-E")
  })
}
