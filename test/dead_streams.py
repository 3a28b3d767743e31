#!/usr/bin/env python3
"""Has every agent leave a dead stream behind, on a server of the size that README.md gives."""
from crowd import SHORT_NAMES, Crowd, current_table, keys_for, report_links, upload, upload_ring
from crowd import wait_until
from harness import LOGIN, NAMES, call, serving, size_in_readme


def ring_that_reconnects():
    keys = keys_for(SHORT_NAMES)
    upload_ring(SHORT_NAMES)
    with Crowd(keys) as dead:
        dead.stop_reading()
        with Crowd(keys) as live:
            call("POST", "/login", LOGIN)
            call("PUT", "/failures/link/r0-r1", status=204)
            wait_until(lambda: live.agents[0].table()["repairs"], "r0 got no repairs")
            table = live.agents[0].table()
            assert [repair["destination"] for repair in table["repairs"]] == ["r500"]
            assert [tunnel["destination"] for tunnel in table["tunnels"]] == SHORT_NAMES[1:500]

            # Had they only been quiet, each router would now have two live streams.
            dead.start_reading()
            wait_until(lambda: dead.agents[0].table() == table, "r0's first stream got no repairs")
            assert all(agent.table() for agent in dead.agents + live.agents)
    call("DELETE", "/failures/link/r0-r1", status=204)


def dead_streams_that_each_hold_a_full_table():
    """Each router has two links to the first, and loses the one that it sends everything over."""
    keys = keys_for(NAMES)
    star = [
        {"id": f"L{at}".ljust(64, "x"), "from": NAMES[0], "to": name, "metric": 2}
        for at, name in enumerate(NAMES[1:] * 2)
    ]
    for inward in star[:999]:
        inward |= {"metric": 3, "reverse_metric": 1}
    links = upload(NAMES, star)
    with Crowd(keys) as dead:
        dead.go_silent()
        report_links(links[:999])
        with Crowd(keys) as live:
            upload(NAMES, star)
            live.await_tables(current_table)
            assert all(len(agent.table()["repairs"]) == 999 for agent in live.agents[1:])
            call("POST", "/login", LOGIN)
            call("DELETE", f"/failures/link/{links[0]}", status=204)


with serving(**size_in_readme()):
    ring_that_reconnects()
    dead_streams_that_each_hold_a_full_table()
