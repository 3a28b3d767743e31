#!/usr/bin/env python3
"""Fails every link under a thousand agents, on a server of the size that README.md gives.

After `stet build`, run it with PROGRAM=tmp/main, a free PORT, and DATA as an empty folder.
"""
import os
import sys

sys.path.insert(0, os.path.join(os.path.dirname(__file__), "..", "test"))
from crowd import Crowd
from harness import clear, crash_and_restart, current_table, keys_for, plan
from harness import report_links, serving, size_in_readme
from networks import NAMES, hub, network


def cut_off(router):
    others = [name for name in NAMES if name != router]
    return {"version": 1, "repairs": [], "tunnels": [], "unrepairable": others}


def every_link_fails_with_a_crash_between(keys, links):
    with Crowd(keys) as crowd:
        report_links(links[:2000])
        crowd.await_tables(current_table)

    crash_and_restart()
    with Crowd(keys) as crowd:
        crowd.await_tables(current_table)
        clear(f"link/{links[0]}")
        report_links(links[:1] + links[2000:])
        crowd.await_tables(cut_off)


with serving(**size_in_readme()):
    every_link_fails_with_a_crash_between(keys_for(NAMES), plan(network(hub(), tunnels=True)))
