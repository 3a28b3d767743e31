#!/usr/bin/env python3
"""Fails every link under a thousand agents, on a server of the size that README.md gives.

After `stet build`, run it with PROGRAM=tmp/main, a free PORT, and DATA as an empty folder.
"""
import os
import sys

sys.path.insert(0, os.path.join(os.path.dirname(__file__), "..", "test"))
from crowd import Crowd, crash_in_an_outage
from harness import keys_for, plan, report_links, serving, size_in_readme
from networks import NAMES, hub, network


def cut_off(router):
    others = [name for name in NAMES if name != router]
    return {"version": 1, "repairs": [], "tunnels": [], "unrepairable": others}


def every_link_fails_with_a_crash_between(keys, links):
    with crash_in_an_outage(keys, links, before_crash=Crowd.await_tables) as crowd:
        report_links(links[:1] + links[2000:])
        crowd.await_tables(cut_off)


with serving(**size_in_readme()):
    every_link_fails_with_a_crash_between(keys_for(NAMES), plan(network(hub(), tunnels=True)))
