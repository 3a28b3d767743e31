#!/usr/bin/env python3
"""Has every agent leave a dead stream behind, on a server of the size that README.md gives."""
from crowd import Crowd
from harness import clear, keys_for, log_in, plan, report, report_links, serving, size_in_readme
from harness import wait_until
from networks import NAMES, ROUTERS, SHORT_NAMES, network, short_ring


def ring_that_reconnects():
    keys = keys_for(SHORT_NAMES)
    plan(short_ring())
    with Crowd(keys) as dead:
        dead.stop_reading()
        with Crowd(keys) as live:
            log_in()
            report("link/r0-r1")
            wait_until(lambda: live.agents[0].table()["repairs"], "r0 got no repairs")
            table = live.agents[0].table()
            assert [repair["destination"] for repair in table["repairs"]] == ["r500"]
            assert [tunnel["destination"] for tunnel in table["tunnels"]] == SHORT_NAMES[1:500]

            # Had they only been quiet, each router would now have two live streams.
            dead.start_reading()
            wait_until(lambda: dead.agents[0].table() == table, "r0's first stream got no repairs")
            dead.check_streams()
            live.check_streams()
    clear("link/r0-r1")


def dead_streams_that_each_hold_a_full_table():
    """Each router has two links to the first, and loses the one that it sends everything over."""
    keys = keys_for(NAMES)
    others = range(1, ROUTERS)
    star = network([(0, at, 3, 1) for at in others] + [(0, at, 2) for at in others], tunnels=True)
    links = plan(star)
    with Crowd(keys) as dead:
        dead.go_silent()
        report_links(links[:999])
        with Crowd(keys) as live:
            plan(star)
            live.await_tables()
            assert all(len(agent.table()["repairs"]) == 999 for agent in live.agents[1:])
            log_in()
            clear(f"link/{links[0]}")


with serving(**size_in_readme()):
    ring_that_reconnects()
    dead_streams_that_each_hold_a_full_table()
