#!/usr/bin/env python3
"""Runs the largest topologies through the built server, and checks its answers independently."""
import random
import time

from harness import Stream, agents_streams, call, clear, crash_and_restart, current_table, plan
from harness import report, report_links, serving, upload
from networks import LINKS, NAMES, ROUTERS, hub, network
from paths import check_repairs, search


def mesh_with_a_failure_and_a_crash(draw):
    mesh = network((*draw.sample(range(ROUTERS), 2), draw.randint(1, 65535)) for _ in range(LINKS))
    cheapest = min(mesh["links"], key=lambda link: link["metric"])
    router, failed = cheapest["from"], {cheapest["id"]}
    live = Stream(router)
    assert live.first["version"] == 0

    # Only the topology that's being planned has this link.
    upload(mesh)
    report(f"link/{cheapest['id']}")
    table = live.next_table()
    check_repairs(mesh["links"], table, failed)
    assert call("GET", "/topology") == mesh

    distances = search(mesh["links"], router, set())
    routes = call("GET", f"/routers/{router}/routes")["routes"]
    assert len(routes) == ROUTERS - 1
    assert all(route["distance"] == distances[route["destination"]][0] for route in routes)

    crash_and_restart()
    live = Stream(router, resuming=live)
    neighbor = table["repairs"][0]["neighbor"]
    report(f"router/{neighbor}")
    check_repairs(mesh["links"], live.next_table(), failed | {neighbor})
    clear(f"router/{neighbor}")
    clear(f"link/{cheapest['id']}")


def longest_chain():
    plan(network((at, at + 1, 65535) for at in range(ROUTERS - 1)))
    detail = call("GET", f"/routers/{NAMES[0]}/routes/{NAMES[-1]}")
    assert detail["route"]["distance"] == 999 * 65535 and len(detail["path"]) == 999
    assert all(each["unprotected"] == 999 for each in call("GET", "/coverage")["routers"])


def parallel_links():
    bundle = network([(0, 1, 1)] * (LINKS - 998) + [(1, at, 1) for at in range(2, ROUTERS)])
    first = plan(bundle)[0]
    report(f"link/{first}")
    table = current_table(NAMES[0])
    assert len(table["repairs"]) == 999
    check_repairs(bundle["links"], table, {first})
    clear(f"link/{first}")


def hub_that_every_agent_sees_fail():
    with_hub = network(hub())
    plan(with_hub)
    streams = agents_streams(NAMES)

    began = time.monotonic()
    report(f"router/{NAMES[0]}")
    tables = [stream.next_table() for stream in streams]
    print(f"every agent had its repairs after {time.monotonic() - began:.1f} s")
    assert all(NAMES[0] in table["unrepairable"] for table in tables[1:])
    check_repairs(with_hub["links"], tables[1], {NAMES[0]})

    # The hub's own repairs take the most work, as it has the most neighbors.
    clear(f"router/{NAMES[0]}")
    report(f"router/{NAMES[1]}")
    assert current_table(NAMES[0])["unrepairable"] == [NAMES[1]]


def link_that_flaps_far_from_a_busy_hub():
    spokes = [(0, 1 + at % (ROUTERS - 1), 1) for at in range(LINKS - 1)]
    links = plan(network(spokes + [(5, 6, 65535)]))
    report(f"link/{links[0]}")
    live = Stream(NAMES[0])

    # Each flap has the hub's table worked out again, and none changes it. So for longer than a
    # heartbeat, the stream computes and has nothing to send.
    flapping, until = f"link/{links[-1]}", time.monotonic() + 20
    while time.monotonic() < until:
        for change in [report, clear]:
            change(flapping)
            time.sleep(0.05)

    report(f"router/{NAMES[7]}")
    assert NAMES[7] in live.next_table()["unrepairable"]


def rename_with_every_link_failed():
    bundle = network([(0, 1, 1)] * LINKS)
    upload(network([]))
    report_links(plan(bundle), monitors=32)

    # Only the last link tells these uploads from the first, so each is compared to its end.
    last = bundle["links"].pop()
    renamed = bundle | {"links": bundle["links"] + [last | {"id": "other"}]}
    refusal = upload(renamed, status=409)
    assert refusal["error"] == "failure_renamed" and last["id"] in refusal["message"], refusal
    assert refusal["message"].endswith("upload the network without it"), refusal
    upload(bundle)
    plan(renamed)


def past_the_limits():
    upload(network([(0, 1, 1)] * (LINKS + 1)), status=400)
    upload(network([], NAMES + ["extra"]), status=400)


with serving():
    mesh_with_a_failure_and_a_crash(random.Random(1))
    longest_chain()
    parallel_links()
    hub_that_every_agent_sees_fail()
    link_that_flaps_far_from_a_busy_hub()
    rename_with_every_link_failed()
    past_the_limits()
