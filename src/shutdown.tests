// What an agent gets on the wire, from its request to the server's shutdown.
import fake_net
import json
import system { FakeDisk, FakeEnv }
import tasks
import server/fakes { FakeSignal }
import ./main
import ./sketch { described }

const admin = [("ADMIN_NAME", "ann"), ("ADMIN_PASSWORD", "ann password")]

with fake_net,
  Env = FakeEnv { vars: Map.of(admin, ((name, value)) => (Text(name), Text(value))) },
  Signal = FakeSignal { at_ms: 20_000 },
  Fs, Disk, FileInfo, FileControl = FakeDisk.new()

// Returns all that the server sent before it closed the connection.
fn send(line: Str, token: Str, body: Str = "") -> Text {
  credentials = if token.is_empty() { "" } else { "Authorization: Bearer {token}\r\n" }
  request = "{line} HTTP/1.1\r\nHost: localhost\r\nConnection: close\r\n{credentials}"
    + "Content-Type: application/json\r\nContent-Length: {body.size}\r\n\r\n{body}"
  fakes.send_request(8080, request, false, 0).0
}

fn field(reply: Str, name: Str) -> Text {
  body = reply.cut_text("\r\n\r\n").1 else panic("a reply has a body")
  json.parse(body).at(name).text()
}

test "a shutdown ends an agent's stream cleanly, after its last whole event" {
  _ = tasks.all(
    () => main.main(),
    () => {
      _ = tasks.sleep(1s)
      token = field(send("POST /login", "", `{"name":"ann","password":"ann password"}`), "token")
      _ = send("PUT /topology", token, json.encode(described("S-D 1")))
      _ = send("PUT /failures/link/S-D", token)
      key = field(send("POST /routers/S/keys", token, `{"label":"agent"}`), "key")

      sent = send("GET /routers/S/repairs/stream", key)
      expect sent.starts_with("HTTP/1.1 200") and sent.contains("text/event-stream")
      expect sent.contains(": open\nheartbeat: 15000\n\n") and sent.contains(": ping\n\n")
      expect sent.contains("event: repairs\n")
      expect sent.contains(
        `data: {"version":1,"repairs":[],"tunnels":[],"unrepairable":["D"]}` + "\n\n"
      )
      expect sent.ends_with("\r\n0\r\n\r\n")
    },
  )
}
