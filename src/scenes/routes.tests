// The routes and the coverage that operators are shown.
import server/scenarios { kill, start }
import ../sketch { ring }
import ./steps { log_in, upload, with_server }

with scenarios

test "a router's table has its backups and the destinations without one, even after a crash" {
  with_server(() => {
    ann = log_in("ann")
    _ = upload(ann, "S-E 5, S-N 8, E-D 4, N-D 3, S-Leaf 1, Island")
    table = ann.get("/routers/S/routes")
    expect table.int_at("routes.size") == 4
    expect table.json_at("routes.2")
      == `{"destination":"D","distance":9,`
        + `"primary":{"neighbor":"E","link":"S-E"},`
        + `"backup":{"neighbor":"N","link":"S-N","node_protecting":true},"tunnel":null}`
    expect table.json_at("routes.3.backup") == "null"
    expect table.json_at("unprotected") == `["Leaf"]`
    expect table.json_at("unreachable") == `["Island"]`
    expect ann.get("/coverage").json_at("routers.0")
      == `{"router":"S","node_protected":1,"link_protected":2,`
        + `"tunnel_node_protected":0,"tunnel_link_protected":0,"unprotected":1,"unreachable":1}`

    kill()
    start([])
    expect ann.get("/routers/S/routes").body == table.body
  })
}

test "one route is shown with its path and its equal-cost hops" {
  with_server(() => {
    ann = log_in("ann")
    expect ann.get("/routers/S/routes").text_at("error") == "unknown_router"
    _ = upload(ann, "S-E 1, E-D 1, S-N 1, N-D 1, Island")
    detail = ann.get("/routers/S/routes/D")
    expect detail.json_at("path") == `[{"neighbor":"E","link":"S-E"},{"neighbor":"D","link":"E-D"}]`
    expect detail.json_at("equal_cost") == `[{"neighbor":"N","link":"S-N"}]`
    expect ann.get("/routers/S/routes/Island").text_at("error") == "no_route"
    expect ann.get("/routers/S/routes/Nowhere").text_at("error") == "unknown_router"
  })
}

test "on a ring, each route without a backup has a tunnel, even after a crash" {
  with_server(() => {
    ann = log_in("ann")
    _ = upload(ann, ring, listed: "*")
    table = ann.get("/routers/S/routes")
    expect List.filled_by(5, at => table.json_at("routes.{at}.tunnel")) == [
      `{"neighbor":"A","link":"A-S","end":"C","node_protecting":false}`,
      `{"neighbor":"A","link":"A-S","end":"B","node_protecting":true}`,
      "null",
      `{"neighbor":"E","link":"S-E","end":"D","node_protecting":true}`,
      `{"neighbor":"E","link":"S-E","end":"C","node_protecting":false}`,
    ]

    expect table.text_at("routes.2.backup.neighbor") == "A"
    for at in [0, 1, 3, 4] { expect table.json_at("routes.{at}.backup") == "null" }
    expect table.json_at("unprotected") == "[]"
    expect ann.get("/routers/S/routes/D").json_at("route") == table.json_at("routes.1")
    expect ann.get("/coverage").json_at("routers.0")
      == `{"router":"S","node_protected":1,"link_protected":0,`
        + `"tunnel_node_protected":2,"tunnel_link_protected":2,"unprotected":0,"unreachable":0}`

    kill()
    start([])
    expect ann.get("/routers/S/routes").body == table.body
  })
}

test "a destination is unprotected if no listed router will do as its tunnel's end" {
  with_server(() => {
    ann = log_in("ann")
    _ = upload(ann, ring, listed: "S B")
    table = ann.get("/routers/S/routes")
    expect table.text_at("routes.1.tunnel.end") == "B"
    expect table.json_at("unprotected") == `["E","B","A"]`

    _ = upload(ann, ring.replace("C-B 1", "C-B 10"), listed: "*")
    lopsided = ann.get("/routers/S/routes")
    for at in 0..5 { expect lopsided.json_at("routes.{at}.tunnel") == "null" }
    expect lopsided.json_at("unprotected") == `["E","D","C","B","A"]`
  })
}
