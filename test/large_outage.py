#!/usr/bin/env python3
"""Has large outages under a thousand agents, on a server of the size that README.md gives."""
import random

from crowd import Crowd, at_once, current_table, keys_for, upload_hub
from harness import NAMES, call, crash_and_restart, serving, size_in_readme


def report(links):
    at_once(50, lambda link: call("PUT", f"/failures/link/{link}", status=204), links)


def cut_off(router):
    others = [name for name in NAMES if name != router]
    return {"version": 2, "repairs": [], "tunnels": [], "unrepairable": others}


def drawn_outage_with_every_other_demand(keys, links, draw):
    """The hub's failure makes the largest tables, and an upload needs room for a second plan."""
    failures = [f"/failures/router/{name}" for name in NAMES[:1] + draw.sample(NAMES, 10)]
    failures += [f"/failures/link/{link}" for link in draw.sample(links, 100)]
    with Crowd(keys) as crowd:
        at_once(5, lambda path: call("PUT", path, status=204), failures)
        at_once(200, lambda router: len(current_table(router)), draw.sample(NAMES, 200))
        upload_hub(NAMES)
        at_once(5, lambda path: call("DELETE", path, status=204), failures)
        crowd.await_tables(current_table)


def every_link_fails_with_a_crash_between(keys, links):
    with Crowd(keys) as crowd:
        report(links[:2000])
        crowd.await_tables(current_table)

    crash_and_restart()
    with Crowd(keys) as crowd:
        crowd.await_tables(current_table)
        call("DELETE", f"/failures/link/{links[0]}", status=204)
        report(links[:1] + links[2000:])
        crowd.await_tables(cut_off)


with serving(**size_in_readme()):
    keys, links = keys_for(NAMES), upload_hub(NAMES)
    drawn_outage_with_every_other_demand(keys, links, random.Random(1))
    every_link_fails_with_a_crash_between(keys, links)
