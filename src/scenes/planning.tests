// How an upload comes to be in use, when its plan is made in the background.
import json
import tasks
import server/scenarios { power_loss, start, wait }
import ../sketch { described }
import ./steps { await_plan, enlarged, log_in, upload, with_failing_server, with_server }

with scenarios

test "a small topology is in use at once, and a large one once it's been planned" {
  with_server(() => {
    ann = log_in("ann")
    small = upload(ann, "A-B 1")
    expect small.status() == 200
    expect small.body == `{"version":1,"version_in_use":1,"recomputing":false}`

    large = upload(ann, enlarged("A-B 7"))
    expect large.status() == 202
    expect large.body == `{"version":2,"version_in_use":1,"recomputing":true}`
    expect ann.get("/topology").body == json.encode(described(enlarged("A-B 7")))
    await_plan(ann)
    expect ann.get("/routers/A/routes/B").int_at("route.distance") == 7
  })
}

test "a topology is large once routers × (routers + links) is over 100,000" {
  with_server(() => {
    ann = log_in("ann")
    routers = List.filled_by(250, at => "r{at}")
    links = List.filled_by(151, at => "r0-r1.{at} 1")
    small = upload(ann, (routers + links[..150]).join(", "))
    expect small.status() == 200 and small.int_at("version_in_use") == 1

    large = upload(ann, (routers + links).join(", "))
    expect large.status() == 202
    expect large.body == `{"version":2,"version_in_use":1,"recomputing":true}`
  })
}

test "of uploads that race, the one with the last version ends up in use" {
  set_time_limit(5m)
  with_server(() => {
    ann = log_in("ann")
    networks = [enlarged("A-B 1"), "A-B 2", enlarged("A-B 3")]
    versions = simulate(only: [], () => {
      tasks.map(networks, network => upload(ann, network).int_at("version"))
    })

    await_plan(ann)
    winner = versions.find(3) else panic("each upload gets its own version")
    expect ann.get("/routers/A/routes/B").int_at("route.distance") == winner + 1
  })
}

test "whatever fails, an accepted upload gets its plan" {
  set_time_limit(5m)
  with_server(() => {
    ann = log_in("ann")
    _ = upload(ann, "A-B 1")
    reply = simulate(() => {
      sent = upload(ann, enlarged("A-B 7"))
      wait(1s)
      sent
    })

    await_plan(ann)
    metric = ann.get("/topology").int_at("links.0.metric")
    if reply.end is :status(202) { expect metric == 7 }
    expect ann.get("/routers/A/routes/B").int_at("route.distance") == metric
  })
}

test "an upload that couldn't be planned for four days is planned once that's mended" {
  with_failing_server(() => {
    ann = log_in("ann")
    start(["PLANNING=fails"])
    expect upload(ann, enlarged("A-B 7")).status() == 202
    wait(96h)
    expect ann.get("/topology/status").int_at("version_in_use") == 0

    start(["PLANNING=works"])
    wait(1h)
    expect ann.get("/topology/status").int_at("version_in_use") == 1
  })
}

table Spell | length: Duration {
  second    | 1s
  hour      | 1h
  week      | 168h
  months    | 1_500h
}

type Setback = upload | wait(Spell) | restart | power_cut
type Setbacks = List<Setback> where it.size <= 6

test "however long planning has failed, the last upload is in use soon after it's mended" (
  setbacks: Setbacks,
) {
  set_time_limit(5m)
  with_failing_server(() => {
    start(["PLANNING=fails"])
    var metric = 0
    for setback in [Setback.upload] + setbacks {
      match setback {
        :upload => {
          metric += 1
          expect upload(log_in("ann"), enlarged("A-B {metric}")).status() == 202
        }
        :wait(spell) => wait(spell.length)
        :restart => start([])
        :power_cut => {
          power_loss()
          start([])
        }
      }
    }

    start(["PLANNING=works"])
    wait(15m)
    expect log_in("ann").get("/routers/A/routes/B").int_at("route.distance") == metric
  })
}
