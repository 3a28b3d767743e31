#!/usr/bin/env python3
"""Reports failures while the built server is working out a thousand agents' tables."""
import random
import time

from crowd import Crowd, flapping
from harness import clear, keys_for, plan, report, serving, wait_until
from networks import SHORT_NAMES, hub, network, short_ring


def fail_router(crowd, router):
    report(f"router/{router}")
    crowd.forbid([f'"{field}":"{router}"'.encode() for field in ["neighbor", "end"]])


def routers_fail_one_after_another(keys, draw):
    plan(network(hub(), SHORT_NAMES, tunnels=True))
    routers = ["r500"] + draw.sample(SHORT_NAMES, 30)
    with Crowd(keys) as crowd:
        fail_router(crowd, "r0")
        time.sleep(0.5)
        for router in routers:
            fail_router(crowd, router)
            time.sleep(draw.random() / 20)

        crowd.await_tables()
        stale = sum(agent.stale for agent in crowd.agents)
        assert stale == 0, f"{stale} tables went through a router after its report"

    for router in ["r0"] + routers:
        clear(f"router/{router}")


def reports_keep_coming(keys):
    """Each of these links is in the way of r500's repairs."""
    links = plan(short_ring())
    for flappers in [[(links[:1], keys["r0"])], [(links[at:500:8], None) for at in range(8)]]:
        with Crowd(keys) as crowd, flapping(flappers):
            time.sleep(1)
            report("link/r500-r501", keys["r500"])
            wait_until(lambda: b'"r501"' in crowd.agents[500].last, "r500 got no repairs", 60)
        clear("link/r500-r501")


with serving():
    keys = keys_for(SHORT_NAMES)
    routers_fail_one_after_another(keys, random.Random(1))
    reports_keep_coming(keys)
