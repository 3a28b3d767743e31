// Which uploads are accepted, and what the rest are told. renames.tests has those that rename a
// failure.
import json
import server/scenarios { TestClient, anonymous, kill, power_loss, start }
import ../sketch { described, listing, ring, square }
import ./steps { log_in, report, upload, with_server }

with scenarios

test "before any upload the topology is empty, and its version is 0" {
  with_server(() => {
    ann = log_in("ann")
    expect ann.get("/topology").body == `{"routers":[],"links":[]}`
    expect ann.get("/topology/status").body
      == `{"version":0,"version_in_use":0,"recomputing":false}`
    expect ann.get("/coverage").body == `{"version":0,"routers":[]}`
    reported = report(ann, "router/S")
    expect reported.status() == 404 and reported.text_at("error") == "not_in_topology"
  })
}

test "only an operator uploads, and versions go on rising after a crash" {
  with_server(() => {
    ann = log_in("ann")
    expect upload(anonymous(), "A-B 1").status() == 401
    expect upload(ann, "A-B 1").int_at("version") == 1
    kill()
    start([])
    expect upload(ann, "A-B 2").int_at("version") == 2
  })
}

test "a metric is a whole number from 1 to 65535, in either direction" {
  with_server(() => {
    ann = log_in("ann")
    body = json.encode(described("A-B 111 222"))
    for metric in ["111", "222"] {
      for good in ["1", "65535"] {
        expect ann.put("/topology", body.replace(metric, good)).status() == 200
      }

      for bad in ["0", "-1", "65536", "1.5", "99999999999999999999"] {
        expect ann.put("/topology", body.replace(metric, bad)).status() == 400
      }
    }
  })
}

// Whether an upload with this number in that field is refused with the right advice.
fn is_told_the_range(operator: TestClient, field: Str, number: Str) -> Bool {
  stand_in = if field == "metric" { "111" } else { "222" }
  body = json.encode(described("S-E 111 222, E-D 4, S-N 8, N-D 3")).replace(stand_in, number)
  reply = operator.put("/topology", body)
  reply.status() == 400
    and reply.text_at("error") == "bad_request"
    and reply.text_at("field") == "links[0].{field}"
    and reply.text_at("message") == "links[0].{field}: must be 1 to 65535"
}

test "a metric of 0, -1 or 65536 is told that it must be 1 to 65535" {
  with_server(() => {
    field = each("metric", "reverse_metric")
    expect is_told_the_range(log_in("ann"), field, each("0", "-1", "65536"))
  })
}

type Zeros = Int where 0 <= it <= 50

// The zeros take a number past what any type of integer holds.
test "every whole number that isn't a metric is told the range" (lead: Int, zeros: Zeros) {
  number = if lead == 0 { "0" } else { "{lead}{"0".repeat(zeros)}" }
  if number.to_int() is some(metric) and 1 <= metric <= 65_535 { return }
  with_server(() => {
    ann = log_in("ann")
    for field in ["metric", "reverse_metric"] { expect is_told_the_range(ann, field, number) }
  })
}

test "a metric that isn't whole, or has an exponent, is told that instead" {
  with_server(() => {
    ann = log_in("ann")
    for (number, advice) in [("1.5", "must be a whole number"), ("1e5", "can't have an exponent")] {
      reply = ann.put("/topology", json.encode(described(square)).replace("5", number))
      expect reply.status() == 400 and reply.text_at("message") == "links[0].metric: {advice}"
    }
  })
}

test "a flawed topology is refused, with the place of the flaw" {
  with_server(() => {
    reply = upload(log_in("ann"), "A-B 1, B-B 1")
    expect reply.status() == 400 and reply.text_at("error") == "link_to_itself"
    expect reply.text_at("message") == "links[1] joins a router to itself"
  })
}

test "an upload's tunnel routers are shown as they were given, even after a crash" {
  with_server(() => {
    ann = log_in("ann")
    without = json.encode(described(ring))
    given = each(`["C","S"]`, "[]", "null")
    body = without.trim_suffix("}") + `,"tunnel_routers":` + given + "}"
    expect ann.put("/topology", body).status() == 200
    power_loss()
    start([])
    expect ann.get("/topology").body == if given == "null" { without } else { body }

    _ = upload(ann, ring)
    expect not ann.get("/topology").contains("tunnel_routers")
  })
}

test "an unknown or a repeated tunnel router is refused, however long the list is" {
  with_server(() => {
    ann = log_in("ann")
    _ = upload(ann, ring, listed: "*")
    unknown = upload(ann, ring, listed: "S Z")
    expect unknown.status() == 400 and unknown.text_at("error") == "unknown_router"
    expect unknown.text_at("message") == "tunnel_routers[1] isn't one of the routers"

    repeated = upload(ann, ring, listed: "S ".repeat(each(2, 1_001)))
    expect repeated.status() == 400 and repeated.text_at("error") == "repeated_router"
    expect repeated.text_at("message") == "tunnel_routers[1] repeats an earlier name"
    expect ann.get("/topology/status").int_at("version") == 1
  })
}

test "tunnel routers are checked after the links, and are refused for their first bad entry" {
  with_server(() => {
    ann = log_in("ann")
    looped = upload(ann, "{square}, D-D 1", listed: "Z")
    expect looped.status() == 400 and looped.text_at("error") == "link_to_itself"

    repeated = upload(ann, square, listed: "S S Z")
    expect repeated.status() == 400 and repeated.text_at("error") == "repeated_router"
    expect repeated.text_at("message") == "tunnel_routers[1] repeats an earlier name"

    body = json.encode(listing("S Z", described(square))).replace("Z", "a/b")
    malformed = ann.put("/topology", body)
    expect malformed.status() == 400 and malformed.text_at("error") == "bad_request"
    expect malformed.text_at("field") == "tunnel_routers[1]"
  })
}
