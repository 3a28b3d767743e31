#!/usr/bin/env python3
"""Reports failures while the built server is working out a thousand agents' tables."""
import random
import time

from crowd import Crowd, current_table, flapping, keys_for, wait_until
from harness import call, plan, serving
from networks import SHORT_NAMES, hub, network, short_ring


def fail_router(crowd, router):
    call("PUT", f"/failures/router/{router}", status=204)
    crowd.forbid([f'"{field}":"{router}"'.encode() for field in ["neighbor", "end"]])


def routers_fail_one_after_another(keys, draw):
    plan(network(hub(), SHORT_NAMES, tunnels=True))
    routers = ["r500"] + draw.sample(SHORT_NAMES, 30)
    with Crowd(keys) as crowd:
        fail_router(crowd, "r0")
        time.sleep(0.5)
        for router in routers:
            fail_router(crowd, router)
            time.sleep(draw.random() / 20)

        crowd.await_tables(current_table)
        stale = sum(agent.stale for agent in crowd.agents)
        assert stale == 0, f"{stale} tables went through a router after its report"

    for router in ["r0"] + routers:
        call("DELETE", f"/failures/router/{router}", status=204)


def reports_keep_coming(keys):
    """Each of these links is in the way of r500's repairs."""
    links = plan(short_ring())
    for flappers in [[(links[:1], keys["r0"])], [(links[at:500:8], None) for at in range(8)]]:
        with Crowd(keys) as crowd, flapping(flappers):
            time.sleep(1)
            call("PUT", "/failures/link/r500-r501", status=204, key=keys["r500"])
            wait_until(lambda: b'"r501"' in crowd.agents[500].last, "r500 got no repairs", 60)
        call("DELETE", "/failures/link/r500-r501", status=204)


with serving():
    keys = keys_for(SHORT_NAMES)
    routers_fail_one_after_another(keys, random.Random(1))
    reports_keep_coming(keys)
