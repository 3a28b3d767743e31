#!/usr/bin/env python3
"""Fails all of a hub's links under a thousand agents, on a server of the size in README.md."""
from crowd import Crowd, at_once, current_table, keys_for, upload_hub
from harness import NAMES, call, crash_and_restart, serving, size_in_readme


def report(links):
    at_once(50, lambda link: call("PUT", f"/failures/link/{link}", status=204), links)


def cut_off(router):
    others = [name for name in NAMES if name != router]
    return {"version": 1, "repairs": [], "tunnels": [], "unrepairable": others}


with serving(**size_in_readme()):
    keys, links = keys_for(NAMES), upload_hub(NAMES)
    with Crowd(keys) as crowd:
        report(links[:2000])
        crowd.await_tables(current_table)

    crash_and_restart()
    with Crowd(keys) as crowd:
        crowd.await_tables(current_table)
        call("DELETE", f"/failures/link/{links[0]}", status=204)
        report(links[:1] + links[2000:])
        crowd.await_tables(cut_off)
