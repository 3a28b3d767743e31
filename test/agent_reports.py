#!/usr/bin/env python3
"""Has agents report their links to the built server, while the largest topologies are planned."""
import time

from harness import await_plan, call, plan, send, serving
from networks import LINKS, NAMES, SHORT_NAMES, network, short_ring


def agent_of(router):
    """Gives a function that reports or clears a link with a new key, and returns the status."""
    key = call("POST", f"/routers/{router}/keys", {"label": "agent"}, status=201)["key"]
    headers = {"Authorization": f"Bearer {key}"}
    return lambda method, link: send(method, f"/failures/link/{link}", headers=headers).status


def failed_links():
    return [failure["name"] for failure in call("GET", "/failures")["links"]]


def ring_that_replaces_the_square():
    s, r0 = agent_of("S"), agent_of("r0")
    square = [(0, 1, 5), (1, 2, 4), (0, 3, 8), (3, 2, 3)]
    call("PUT", "/topology", network(square, ["S", "E", "D", "N"], ids_from_ends=True))
    call("PUT", "/topology", short_ring(), status=202)
    assert r0("PUT", "r0-r1") == 204 and s("PUT", "S-E") == 204
    assert call("GET", "/topology/status")["recomputing"]

    await_plan()
    table = call("GET", "/routers/r0/repairs")
    assert [repair["destination"] for repair in table["repairs"]] == ["r500"]
    assert [tunnel["destination"] for tunnel in table["tunnels"]] == SHORT_NAMES[1:500]
    assert s("DELETE", "S-E") == 403 and failed_links() == ["S-E", "r0-r1"]
    assert r0("DELETE", "r0-r1") == 204
    call("DELETE", "/failures/link/S-E", status=204)


def last_key_and_last_link():
    for _ in range(1000):
        agent = agent_of(NAMES[0])
    bundle = network([(0, 1, 1)] * (LINKS - 2) + [(1, 2, 1), (2, 0, 1)])
    others, own = plan(bundle)[-2:]

    call("PUT", "/topology", bundle, status=202)
    began = time.monotonic()
    assert agent("PUT", own) == 204
    print(f"the last key reported the last link in {time.monotonic() - began:.3f} s")
    assert agent("PUT", others) == 403 and failed_links() == [own]
    assert agent("DELETE", own) == 204 and failed_links() == []
    await_plan()


with serving():
    ring_that_replaces_the_square()
    last_key_and_last_link()
