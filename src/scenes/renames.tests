// Uploads that come while something has failed, and so might rename it.
import json
import tasks
import server/scenarios { start }
import ../sketch { described, square }
import ../topology { Link }
import ./steps {
  all_through_n, clear, enlarged, failures_seen_by, is_refused_for, log_in, report, upload,
  upload_description, with_failing_server, with_square,
}

with scenarios

const square_renamed = "S-E 5, E-D 4, S-N 8, N-D.2 3"
const square_without_n_d = "S-E 5, E-D 4, S-N 8"

test "an upload can't rename a failed link until it's cleared" {
  with_square(["link/S-E", "link/N-D"], ann => {
    refused = upload(ann, square_renamed)
    expect is_refused_for(refused, "link N-D")
    expect refused.text_at("message").ends_with("clear it, or first upload the network without it")
    expect ann.get("/topology/status").int_at("version") == 1
    expect ann.get("/topology").body == json.encode(described(square))
    expect ann.get("/routers/S/repairs").body
      == `{"version":1,"repairs":[],"tunnels":[],"unrepairable":["E","D"]}`

    expect clear(ann, "link/N-D").status() == 204
    accepted = upload(ann, square_renamed)
    expect accepted.status() == 200 and accepted.int_at("version") == 2
    expect ann.get("/routers/S/repairs").body == all_through_n(2, ["E", "D"])
  })
}

test "an upload can't give a failed link's id to another link" {
  with_square(["link/N-D"], ann => {
    var swapped = described(square)
    swapped.links[0].id = "N-D"
    swapped.links[3].id = "S-E"
    expect is_refused_for(upload_description(ann, swapped), "link N-D")
    expect ann.get("/routers/S/repairs").body
      == `{"version":1,"repairs":[],"tunnels":[],"unrepairable":[]}`
  })
}

test "an upload can't rename a failed router" {
  with_square(["link/S-E", "router/N"], ann => {
    expect is_refused_for(upload(ann, "S-E 5, E-D 4, S-M 8, M-D 3"), "router N")
    expect ann.get("/routers/S/repairs").body
      == `{"version":1,"repairs":[],"tunnels":[],"unrepairable":["E","D","N"]}`
  })
}

test "of several renamed failures, a refusal names a router before a link, in the upload's order" {
  with_square(["link/N-D", "link/S-E", "router/N", "router/D"], ann => {
    for named in ["router D", "router N", "link S-E", "link N-D"] {
      expect is_refused_for(upload(ann, "A-B 1"), named)
      expect clear(ann, named.replace(" ", "/")).status() == 204
    }

    accepted = upload(ann, "A-B 1")
    expect accepted.status() == 200 and accepted.int_at("version") == 2
  })
}

test "two routers may swap names while one has failed, and the failure stays with the name" {
  with_square(["router/E"], ann => {
    var swapped = described(square)
    for at, link in described("S-N 5, N-D 4, S-E 8, E-D 3").links {
      swapped.links[at] = Link { ..link, id: swapped.links[at].id }
    }

    expect upload_description(ann, swapped).status() == 200
    expect failures_seen_by(ann) == ["router/E"]
    expect ann.get("/routers/S/repairs").body
      == `{"version":2,"repairs":[],"tunnels":[],"unrepairable":["E"]}`
  })
}

test "one upload may leave a failed link out, and the next may add another" {
  with_square(["link/S-E", "link/N-D"], ann => {
    replaced = "{square_without_n_d}, N-E 2"
    expect is_refused_for(upload(ann, replaced), "link N-D")
    for at, network in [Text(square_without_n_d), replaced] {
      accepted = upload(ann, network)
      expect accepted.status() == 200 and accepted.int_at("version") == at + 2
    }

    expect ann.get("/routers/S/repairs").body == all_through_n(3, ["E", "D", "N"])
    listed = ann.get("/failures")
    expect listed.text_at("links.0.name") == "N-D" and listed.text_at("links.1.name") == "S-E"
  })
}

test "an upload that keeps a failed link may turn it round, change its metric and add more" {
  with_square(["link/S-E"], ann => {
    var grown = described("{square}, D-X 1")
    grown.links[0] = Link { id: "S-E", from: "E", to: "S", metric: 6, reverse_metric: none }
    expect upload_description(ann, grown).status() == 200
    expect ann.get("/routers/S/repairs").body == all_through_n(2, ["E", "D", "X"])
  })
}

test "a change of tunnel routers neither brings in something new nor leaves a failure out" {
  with_square(["link/N-D", "router/E"], ann => {
    expect upload(ann, square_without_n_d, listed: "*").status() == 200
    expect upload(ann, "{square_without_n_d}, D-X 1", listed: "S").status() == 200
  })
}

test "a flawed upload gets its 400 even if it also renames a failure" {
  with_square(["link/N-D"], ann => {
    reply = upload(ann, "{square_renamed}, D-D 1")
    expect reply.status() == 400 and reply.text_at("error") == "link_to_itself"
  })
}

test "of a report and an upload that renames its link, just one is accepted" {
  set_time_limit(5m)
  with_square([], ann => {
    (reported, renamed) = simulate(
      only: [],
      () => tasks.all(() => report(ann, "link/N-D"), () => upload(ann, square_renamed)),
    )

    expect (reported.status(), renamed.status()) is (204, 409) | (404, 200)
  })
}

test "an upload that races with another is compared with the one that was accepted before it" {
  set_time_limit(5m)
  with_square(["link/N-D"], ann => {
    _ = upload(ann, square_without_n_d)
    (restored, renamed) = simulate(
      only: [],
      () => tasks.all(() => upload(ann, square), () => upload(ann, square_renamed)),
    )

    expect restored.status() == 200
    if restored.int_at("version") == 3 {
      expect is_refused_for(renamed, "link N-D")
    } else {
      expect renamed.int_at("version") == 3
    }
  })
}

test "an upload is compared with the last one, even if that's still waiting for its plan" {
  with_failing_server(() => {
    ann = log_in("ann")
    _ = upload(ann, square)
    expect report(ann, "link/N-D").status() == 204
    start(["PLANNING=fails"])
    expect upload(ann, enlarged("{square}, N-E 2")).status() == 202
    expect report(ann, "link/N-E").status() == 204
    expect is_refused_for(upload(ann, enlarged("{square}, N-E.2 2")), "link N-E")

    // N-D is still in use after the first of these, but plays no part in the second.
    expect upload(ann, enlarged(square_without_n_d)).status() == 202
    expect upload(ann, enlarged(square_renamed)).body
      == `{"version":4,"version_in_use":1,"recomputing":true}`
  })
}
