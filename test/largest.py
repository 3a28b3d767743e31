#!/usr/bin/env python3
"""Runs the largest topologies through the built server, and checks its answers independently."""
import random
import time
from concurrent.futures import ThreadPoolExecutor

from harness import call, check_repairs, crash_and_restart, next_event, plan, search
from harness import send, serving
from networks import LINKS, NAMES, ROUTERS, hub, network


def mesh_with_a_failure_and_a_crash(draw):
    mesh = network((*draw.sample(range(ROUTERS), 2), draw.randint(1, 65535)) for _ in range(LINKS))
    cheapest = min(mesh["links"], key=lambda link: link["metric"])
    router, failed = cheapest["from"], {cheapest["id"]}
    path = f"/routers/{router}/repairs/stream"
    live = send("GET", path)
    assert next_event(live)[1]["version"] == 0

    # Only the topology that's being planned has this link.
    call("PUT", "/topology", mesh, status=202)
    call("PUT", f"/failures/link/{cheapest['id']}", status=204)
    last_id, table = next_event(live)
    check_repairs(mesh["links"], table, failed)
    assert call("GET", "/topology") == mesh

    distances = search(mesh["links"], router, set())
    routes = call("GET", f"/routers/{router}/routes")["routes"]
    assert len(routes) == ROUTERS - 1
    assert all(route["distance"] == distances[route["destination"]][0] for route in routes)

    crash_and_restart()
    live = send("GET", path, headers={"Last-Event-ID": last_id})
    failed.add(table["repairs"][0]["neighbor"])
    call("PUT", f"/failures/router/{table['repairs'][0]['neighbor']}", status=204)
    check_repairs(mesh["links"], next_event(live)[1], failed)
    call("DELETE", f"/failures/router/{table['repairs'][0]['neighbor']}", status=204)
    call("DELETE", f"/failures/link/{cheapest['id']}", status=204)


def longest_chain():
    plan(network((at, at + 1, 65535) for at in range(ROUTERS - 1)))
    detail = call("GET", f"/routers/{NAMES[0]}/routes/{NAMES[-1]}")
    assert detail["route"]["distance"] == 999 * 65535 and len(detail["path"]) == 999
    assert all(each["unprotected"] == 999 for each in call("GET", "/coverage")["routers"])


def parallel_links():
    bundle = network([(0, 1, 1)] * (LINKS - 998) + [(1, at, 1) for at in range(2, ROUTERS)])
    first = plan(bundle)[0]
    call("PUT", f"/failures/link/{first}", status=204)
    table = call("GET", f"/routers/{NAMES[0]}/repairs")
    assert len(table["repairs"]) == 999
    check_repairs(bundle["links"], table, {first})
    call("DELETE", f"/failures/link/{first}", status=204)


def hub_that_every_agent_sees_fail():
    upload = network(hub())
    plan(upload)

    streams = []
    for name in NAMES:
        key = call("POST", f"/routers/{name}/keys", {"label": "agent"}, status=201)["key"]
        headers = {"Authorization": f"Bearer {key}"}
        streams.append(send("GET", f"/routers/{name}/repairs/stream", headers=headers))
        next_event(streams[-1])

    began = time.monotonic()
    call("PUT", f"/failures/router/{NAMES[0]}", status=204)
    tables = [next_event(stream)[1] for stream in streams]
    print(f"every agent had its repairs after {time.monotonic() - began:.1f} s")
    assert all(NAMES[0] in table["unrepairable"] for table in tables[1:])
    check_repairs(upload["links"], tables[1], {NAMES[0]})

    # The hub's own repairs take the most work, as it has the most neighbors.
    call("DELETE", f"/failures/router/{NAMES[0]}", status=204)
    call("PUT", f"/failures/router/{NAMES[1]}", status=204)
    assert call("GET", f"/routers/{NAMES[0]}/repairs")["unrepairable"] == [NAMES[1]]


def link_that_flaps_far_from_a_busy_hub():
    spokes = [(0, 1 + at % (ROUTERS - 1), 1) for at in range(LINKS - 1)]
    links = plan(network(spokes + [(5, 6, 65535)]))
    call("PUT", f"/failures/link/{links[0]}", status=204)
    live = send("GET", f"/routers/{NAMES[0]}/repairs/stream")
    next_event(live)

    # Each flap has the hub's table worked out again, and none changes it. So for longer than a
    # heartbeat, the stream computes and has nothing to send.
    flapping, until = f"/failures/link/{links[-1]}", time.monotonic() + 20
    while time.monotonic() < until:
        for method in ["PUT", "DELETE"]:
            call(method, flapping, status=204)
            time.sleep(0.05)

    call("PUT", f"/failures/router/{NAMES[7]}", status=204)
    assert NAMES[7] in next_event(live)[1]["unrepairable"]


def rename_with_every_link_failed():
    bundle = network([(0, 1, 1)] * LINKS)
    call("PUT", "/topology", network([]), status=202)
    plan(bundle)
    with ThreadPoolExecutor(32) as monitors:
        paths = [f"/failures/link/{link['id']}" for link in bundle["links"]]
        list(monitors.map(lambda path: call("PUT", path, status=204), paths))

    # Only the last link tells these uploads from the first, so each is compared to its end.
    last = bundle["links"].pop()
    renamed = bundle | {"links": bundle["links"] + [last | {"id": "other"}]}
    refusal = call("PUT", "/topology", renamed, status=409)
    assert refusal["error"] == "failure_renamed" and last["id"] in refusal["message"], refusal
    assert refusal["message"].endswith("upload the network without it"), refusal
    call("PUT", "/topology", bundle, status=202)
    plan(renamed)


def past_the_limits():
    call("PUT", "/topology", network([(0, 1, 1)] * (LINKS + 1)), status=400)
    call("PUT", "/topology", network([], NAMES + ["extra"]), status=400)


with serving():
    mesh_with_a_failure_and_a_crash(random.Random(1))
    longest_chain()
    parallel_links()
    hub_that_every_agent_sees_fail()
    link_that_flaps_far_from_a_busy_hub()
    rename_with_every_link_failed()
    past_the_limits()
