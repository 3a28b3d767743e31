#!/usr/bin/env python3
"""Has large outages under a thousand agents, on a server of the size that README.md gives."""
import random

from crowd import Crowd
from harness import at_once, clear, crash_and_restart, current_table, keys_for, plan, report
from harness import report_links, serving, size_in_readme
from networks import NAMES, hub, network

HUB = network(hub(), tunnels=True)


def drawn_outage_with_every_other_demand(keys, links, draw):
    """The hub's failure makes the largest tables, and an upload needs room for a second plan."""
    failures = [f"router/{name}" for name in NAMES[:1] + draw.sample(NAMES, 10)]
    failures += [f"link/{link}" for link in draw.sample(links, 100)]
    with Crowd(keys) as crowd:
        at_once(5, report, failures)
        at_once(200, lambda router: len(current_table(router)), draw.sample(NAMES, 200))
        plan(HUB)
        at_once(5, clear, failures)
        crowd.await_tables(current_table)


def crash_in_an_outage(keys, links):
    with Crowd(keys) as crowd:
        report_links(links[:2000])
        assert all(agent.table() for agent in crowd.agents)

    crash_and_restart()
    with Crowd(keys) as crowd:
        crowd.await_tables(current_table)
        clear(f"link/{links[0]}")
        assert all(agent.table() for agent in crowd.agents)


with serving(**size_in_readme()):
    keys, links = keys_for(NAMES), plan(HUB)
    drawn_outage_with_every_other_demand(keys, links, random.Random(1))
    crash_in_an_outage(keys, links)
