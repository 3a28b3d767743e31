#!/usr/bin/env python3
"""Has every agent leave a dead stream behind, on a server of the size that README.md gives."""
from crowd import SHORT_NAMES, Crowd, keys_for, upload_ring, wait_until
from harness import LOGIN, call, serving, size_in_readme


def ring_that_reconnects():
    keys = keys_for(SHORT_NAMES)
    upload_ring(SHORT_NAMES)
    with Crowd(keys) as dead:
        dead.stop_reading()
        with Crowd(keys) as live:
            call("POST", "/login", LOGIN)
            call("PUT", "/failures/link/r0-r1", status=204)
            wait_until(lambda: live.agents[0].table()["repairs"], "r0 got no repairs")
            table = live.agents[0].table()
            assert [repair["destination"] for repair in table["repairs"]] == ["r500"]
            assert [tunnel["destination"] for tunnel in table["tunnels"]] == SHORT_NAMES[1:500]

            # Had they only been quiet, each router would now have two live streams.
            dead.start_reading()
            wait_until(lambda: dead.agents[0].table() == table, "r0's first stream got no repairs")
            assert all(agent.table() for agent in dead.agents + live.agents)
    call("DELETE", "/failures/link/r0-r1", status=204)


with serving(**size_in_readme()):
    ring_that_reconnects()
