#!/usr/bin/env python3
"""Reports failures while the built server is working out a thousand agents' tables."""
import time

from crowd import SHORT_NAMES, Crowd, current_table, keys_for, upload_hub
from harness import call, serving


def second_router_fails(crowd):
    call("PUT", "/failures/router/r0", status=204)
    time.sleep(0.5)
    call("PUT", "/failures/router/r500", status=204)
    time.sleep(0.1)
    crowd.forbid([b'"neighbor":"r500"', b'"end":"r500"'])
    crowd.await_tables(current_table)
    stale = sum(agent.stale for agent in crowd.agents)
    assert stale == 0, f"{stale} tables went through r500 after its report"


with serving():
    keys = keys_for(SHORT_NAMES)
    upload_hub(SHORT_NAMES)
    with Crowd(keys) as crowd:
        second_router_fails(crowd)
