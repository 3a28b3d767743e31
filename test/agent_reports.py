#!/usr/bin/env python3
"""Has agents report their links to the built server, while the largest topologies are planned."""
import time

from harness import await_plan, call, clear, current_table, is_planning, new_key, plan, report
from harness import serving, upload
from networks import LINKS, NAMES, SHORT_NAMES, network, short_ring


def failed_links():
    return [failure["name"] for failure in call("GET", "/failures")["links"]]


def ring_that_replaces_the_square():
    s, r0 = new_key("S"), new_key("r0")
    square = [(0, 1, 5), (1, 2, 4), (0, 3, 8), (3, 2, 3)]
    upload(network(square, ["S", "E", "D", "N"], ids_from_ends=True), status=200)
    upload(short_ring())
    report("link/r0-r1", r0)
    report("link/S-E", s)
    assert is_planning()

    await_plan()
    table = current_table("r0")
    assert [repair["destination"] for repair in table["repairs"]] == ["r500"]
    assert [tunnel["destination"] for tunnel in table["tunnels"]] == SHORT_NAMES[1:500]
    clear("link/S-E", s, status=403)
    assert failed_links() == ["S-E", "r0-r1"]
    clear("link/r0-r1", r0)
    clear("link/S-E")


def last_key_and_last_link():
    for _ in range(1000):
        key = new_key(NAMES[0])
    bundle = network([(0, 1, 1)] * (LINKS - 2) + [(1, 2, 1), (2, 0, 1)])
    others, own = plan(bundle)[-2:]

    upload(bundle)
    began = time.monotonic()
    report(f"link/{own}", key)
    print(f"the last key reported the last link in {time.monotonic() - began:.3f} s")
    report(f"link/{others}", key, status=403)
    assert failed_links() == [own]
    clear(f"link/{own}", key)
    assert failed_links() == []
    await_plan()


with serving():
    ring_that_replaces_the_square()
    last_key_and_last_link()
