// The steps that scenes are made of. A scene runs the real server on a simulated network, disk and
// clock, and each other file in this folder has the scenes for one subject.
import json
import server/scenarios { Reply, TestClient, anonymous, as_user, becomes_true }
import ../failing_server
import ../main
import ../repair_table { Redirection, RepairTable }
import ../sketch { described, listing, square }
import ../topology { Description }

// Starting the server, whose admin is ann

pub const admin_settings: [Str] = ["ADMIN_NAME=ann", "ADMIN_PASSWORD=ann password"]

pub fn with_server(scene: fn()) { scenarios.run(main.main, settings: admin_settings, scene) }

// After `start(["PLANNING=fails"])`, this server makes no plan until it's told `PLANNING=works`.
pub fn with_failing_server(scene: fn()) {
  scenarios.run(failing_server.main, settings: admin_settings, scene)
}

// Uploads the square, reports these failures, and gives the scene ann's session.
pub fn with_square(failures: [Str], scene: fn(TestClient)) {
  with_server(() => {
    ann = log_in("ann")
    expect upload(ann, square).status() == 200
    for failure in failures { expect report(ann, failure).status() == 204 }
    scene(ann)
  })
}

// Operators and machines

pub fn try_login(name: Str) -> Reply {
  anonymous().post("/login", "name={name}&password={name}+password", :form)
}

pub fn log_in(name: Str) -> TestClient { as_user(name).with_login(try_login(name)) }

// Returns the new operator's path.
pub fn add_operator(admin: TestClient, name: Str) -> Text {
  login = json.object().put("name", name).put("password", "{name} password").finish()
  "/operators/{admin.post("/operators", login).text_at("id")}"
}

// `owner` is "/monitors" or a router's path.
pub fn new_key(operator: TestClient, owner: Str) -> Reply {
  operator.post("{owner}/keys", `{"label":"a machine"}`)
}

// The monitor or the agent that has this key.
pub fn holder_of(key: Reply) -> TestClient {
  as_user("holder of {key.text_at("id")}")
    .with_header("authorization", "Bearer {key.text_at("key")}")
}

pub fn monitor_key_ids(operator: TestClient) -> List<Text> {
  listed = operator.get("/monitors/keys")
  List.filled_by(listed.int_at("keys.size"), at => listed.text_at("keys.{at}.id"))
}

// Uploads

// `network` and its tunnel routers are written as in src/sketch.tests.
pub fn upload(operator: TestClient, network: Str, listed: Str? = none) -> Reply {
  plain = described(network)
  upload_description(operator, if listed is some(names) { listing(names, plain) } else { plain })
}

// For a network that a sketch can't give, as when a link's id isn't its ends.
pub fn upload_description(operator: TestClient, network: Description) -> Reply {
  operator.put("/topology", json.encode(network))
}

// Adds enough routers to a network that it's planned in the background.
pub fn enlarged(network: Str) -> Text { network + List.filled_by(320, at => ", X{at}").join("") }

pub fn await_plan(operator: TestClient) {
  expect becomes_true(1m, () => operator.get("/topology/status").json_at("recomputing") == "false")
}

// `failure` is as the message gives it, as in "link S-E".
pub fn is_refused_for(reply: Reply, failure: Str) -> Bool {
  reply.status() == 409
    and reply.text_at("error") == "failure_renamed"
    and reply.text_at("message").starts_with("{failure} ")
}

// Failures, each of which is a kind and a name, as in "link/S-E"

pub fn report(client: TestClient, failure: Str) -> Reply { client.put("/failures/{failure}", "") }

pub fn clear(client: TestClient, failure: Str) -> Reply { client.delete("/failures/{failure}") }

pub fn failures_seen_by(operator: TestClient) -> List<Text> {
  listed = operator.get("/failures")
  ["link", "router"].flat_map(kind => List.filled_by(listed.int_at("{kind}s.size"), at => {
    "{kind}/{listed.text_at("{kind}s.{at}.name")}"
  }))
}

// Whether both a report and a clear get the 403 that an agent gets for listing the failures.
pub fn is_kept_from(agent: TestClient, failure: Str) -> Bool {
  usual = agent.get("/failures")
  [usual, report(agent, failure), clear(agent, failure)].all(
    reply => reply.status() == 403 and reply.body == usual.body
  )
}

// S's table of repairs

pub const stream_path = "/routers/S/repairs/stream"

// The neighbor that a table sends D's traffic to.
pub fn way_to_d(table: Reply) -> Text? {
  for at in 0..table.int_at("repairs.size") {
    if table.text_at("repairs.{at}.destination") == "D" {
      return table.text_at("repairs.{at}.neighbor")
    }
  }

  none
}

// The JSON of a table that repairs these destinations through N, and has no others.
pub fn all_through_n(version: Int, destinations: [Str]) -> Text {
  repairs = destinations.map(destination => Redirection { destination, neighbor: "N", link: "S-N" })
  json.encode(RepairTable { version, repairs })
}
