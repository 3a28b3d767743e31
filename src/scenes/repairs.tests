// What's in a router's table of repairs, as failures and uploads come.
import json
import server/scenarios { TestClient, start }
import ../repair_table { RepairTable }
import ../sketch { ring }
import ./steps {
  await_plan, clear, enlarged, failures_seen_by, holder_of, log_in, new_key, report, upload,
  with_failing_server, with_server,
}

with scenarios

// Sums up S's table, as in "C via A; D via A to B; E": plain repairs, tunnels, and the
// unrepairable.
fn table_of_s(operator: TestClient) -> Text {
  table = json.decode<RepairTable>(operator.get("/routers/S/repairs").body) catch _ {
    panic("a table can be read")
  }

  repairs = table.repairs.map(sent => "{sent.destination} via {sent.neighbor}")
  tunnels = table.tunnels.map(sent => "{sent.destination} via {sent.neighbor} to {sent.end}")
  "{repairs.join(", ")}; {tunnels.join(", ")}; {table.unrepairable.join(", ")}"
}

test "repairs begin and end tunnels only at the routers that the upload in use lists" {
  with_server(() => {
    ann = log_in("ann")
    _ = upload(ann, ring, listed: "S B")
    expect report(ann, "link/S-E").status() == 204
    expect table_of_s(ann) == "C via A; D via A to B; E"

    expect upload(ann, ring, listed: "C S").status() == 200
    expect table_of_s(ann) == "C via A; E via A to C, D via A to C; "
    expect upload(ann, ring, listed: "E D C B A").status() == 200
    expect table_of_s(ann) == "C via A; ; E, D"
    expect upload(ann, ring).status() == 200
    expect table_of_s(ann) == "C via A; ; E, D"
  })
}

test "a list that's waiting for its plan isn't in use yet" {
  with_failing_server(() => {
    ann = log_in("ann")
    _ = upload(ann, ring, listed: "S B")
    expect report(ann, "link/S-E").status() == 204
    start(["PLANNING=fails"])
    expect upload(ann, enlarged(ring), listed: "C S").status() == 202
    expect table_of_s(ann) == "C via A; D via A to B; E"

    start(["PLANNING=works"])
    await_plan(ann)
    expect table_of_s(ann) == "C via A; E via A to C, D via A to C; "
  })
}

test "a destination whose route shows no tunnel gets one once its backup isn't safe" {
  with_server(() => {
    ann = log_in("ann")
    _ = upload(ann, "{ring}, A-E 1", listed: "*")
    route = ann.get("/routers/S/routes/D")
    expect route.json_at("route.backup") == `{"neighbor":"A","link":"A-S","node_protecting":false}`
    expect route.json_at("route.tunnel") == "null"

    expect report(ann, "link/S-E").status() == 204
    expect table_of_s(ann) == "E via A, D via A, C via A; ; "
    _ = report(ann, "router/E")
    expect table_of_s(ann) == "C via A; D via A to B; E"
  })
}

test "a tunnel moves to another end when one of its equal-cost paths breaks" {
  with_server(() => {
    ann = log_in("ann")
    _ = upload(ann, "{ring}, A-X 1, X-C 1", listed: "*")
    expect report(ann, "link/S-E").status() == 204
    expect table_of_s(ann) == "C via A; E via A to C, D via A to B; "
    expect report(ann, "link/C-B").status() == 204
    expect table_of_s(ann) == "; D via A to X, C via A to X; E"
  })
}

test "traffic that moved off a lasting failure has a repair once that's left out of the upload" {
  with_server(() => {
    ann = log_in("ann")
    agent = holder_of(new_key(ann, "/routers/A"))
    whole = "S-A 1, A-D 1, S-B 2, B-D 2, S-C 3, C-D 3"
    _ = upload(ann, whole)
    for failure in ["link/A-D", "link/S-B"] { expect report(ann, failure).status() == 204 }
    expect ann.get("/routers/S/repairs").body
      == `{"version":1,"repairs":[],"tunnels":[],"unrepairable":["B"]}`

    expect upload(ann, whole.replace("A-D 1", "D")).status() == 200
    expect ann.get("/routers/S/repairs").body
      == `{"version":2,"repairs":[{"destination":"D","neighbor":"C","link":"S-C"}],`
        + `"tunnels":[],"unrepairable":["B"]}`
    expect clear(agent, "link/A-D").status() == 403

    expect upload(ann, whole).status() == 200
    expect clear(agent, "link/A-D").status() == 204 and failures_seen_by(ann) == ["link/S-B"]
  })
}
