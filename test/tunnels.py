#!/usr/bin/env python3
"""Runs the largest topologies that need tunnels through the built server.

The gate runs its scripts side by side, so the times are checked by slow/tunnel_times.py.
"""
from harness import Stream, call, clear, plan, report, serving, upload
from networks import NAMES, hub, network, ring
from paths import check_tunnels


def plan_with_tunnels(wires):
    listed = network(wires, tunnels=True)
    plan(listed)
    assert call("GET", "/topology") == listed
    return listed["links"]


def table_after(failure, router):
    """Gives the table that a failure brings the router, and clears the failure."""
    live = Stream(router)
    report(failure)
    table = live.next_table()
    live.close()
    clear(failure)
    return table


def ring_that_breaks():
    links = plan_with_tunnels(ring())
    routes = call("GET", f"/routers/{NAMES[0]}/routes")["routes"]
    for to, end in [(1, 500), (2, 501), (499, 998)]:
        tunnel = routes[to - 1]["tunnel"]
        assert (tunnel["neighbor"], tunnel["end"]) == (NAMES[999], NAMES[end]), tunnel

    counts = {"node_protected": 1, "tunnel_node_protected": 996, "tunnel_link_protected": 2}
    for router in call("GET", "/coverage")["routers"]:
        assert router == router | counts | {"unprotected": 0}, router

    table = table_after(f"link/{links[0]['id']}", NAMES[0])
    assert [repair["destination"] for repair in table["repairs"]] == [NAMES[500]]
    assert [tunnel["destination"] for tunnel in table["tunnels"]] == NAMES[1:500]
    assert table["unrepairable"] == []
    check_tunnels(links, NAMES[0], table, {links[0]["id"]})


def hub_that_fails():
    links = plan_with_tunnels(hub())
    check_tunnels(links, NAMES[1], table_after(f"router/{NAMES[0]}", NAMES[1]), {NAMES[0]})

    # The hub has the most first legs to choose from.
    assert table_after(f"router/{NAMES[1]}", NAMES[0])["unrepairable"] == [NAMES[1]]


def longest_list():
    too_many = network([]) | {"tunnel_routers": NAMES * 100}
    assert upload(too_many, status=400)["error"] == "repeated_router"


with serving():
    ring_that_breaks()
    hub_that_fails()
    longest_list()
