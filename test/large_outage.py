#!/usr/bin/env python3
"""Has large outages under a thousand agents, on a server of the size that README.md gives."""
import random

from crowd import Crowd, crash_in_an_outage
from harness import at_once, clear, current_table, keys_for, plan, report, serving, size_in_readme
from networks import NAMES, hub, network

HUB = network(hub(), tunnels=True)


def drawn_outage_with_every_other_demand(keys, links, draw):
    """The hub's failure makes the largest tables, and an upload needs room for a second plan."""
    failures = [f"router/{name}" for name in NAMES[:1] + draw.sample(NAMES, 10)]
    failures += [f"link/{link}" for link in draw.sample(links, 100)]
    with Crowd(keys) as crowd:
        at_once(5, report, failures)
        at_once(200, lambda router: len(current_table(router)), draw.sample(NAMES, 200))
        plan(HUB)
        at_once(5, clear, failures)
        crowd.await_tables()


def crash_before_the_agents_catch_up(keys, links):
    with crash_in_an_outage(keys, links, before_crash=Crowd.check_streams) as crowd:
        crowd.check_streams()


with serving(**size_in_readme()):
    keys, links = keys_for(NAMES), plan(HUB)
    drawn_outage_with_every_other_demand(keys, links, random.Random(1))
    crash_before_the_agents_catch_up(keys, links)
