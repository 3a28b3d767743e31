#!/usr/bin/env python3
"""Measures the times that README.md gives for tunnels, and checks those that a ring has to meet.

After `stet build`, run it with PROGRAM=tmp/main, a free PORT, and DATA as an empty folder.
"""
import os
import random
import sys
import time

sys.path.insert(0, os.path.join(os.path.dirname(__file__), "..", "test"))
from harness import agents_streams, at_once, clear, crash_and_restart, plan, report, serving
from networks import LINKS, NAMES, ROUTERS, hub, link_id, network, ring


def timed(label, work):
    began = time.monotonic()
    work()
    seconds = time.monotonic() - began
    print(f"  {label}: {seconds:.3f} s", flush=True)
    return seconds


def time_plan(title, wires):
    print(title)
    listed = network(wires, tunnels=True)
    return timed("planned", lambda: plan(listed))


def link(at):
    return f"link/{link_id(at)}"


def router(at):
    return f"router/{NAMES[at]}"


def fail(label, failure, agents, earlier=()):
    """Times a failure from its report until each of these agents has its new table."""
    at_once(32, report, earlier)
    streams = agents_streams(NAMES[at] for at in agents)
    seconds = timed(label, lambda: (report(failure), [stream.next_table() for stream in streams]))
    for stream in streams:
        stream.close()
    at_once(32, clear, [failure, *earlier])
    return seconds


with serving():
    draw, everyone = random.Random(1), range(ROUTERS)
    even = ring()
    assert time_plan("a ring", even) < 30
    assert fail("a link", link(0), [0, 1]) < 0.2
    assert fail("a router", router(1), [0, 2]) < 0.2
    timed("a restart", crash_and_restart)

    order = draw.sample(everyone, ROUTERS)
    assert time_plan("a shuffled, uneven ring", ring(order, lambda: draw.randint(1, 65535))) < 30
    assert fail("a link", link(0), order[:2]) < 0.2
    timed("a restart", crash_and_restart)

    time_plan("a ring with 9,000 parallel links", even + [(0, ROUTERS - 1, 10)] * (LINKS - ROUTERS))
    fail("a link", link(0), [0, 1])

    leaves = range(700, ROUTERS)
    core = ring(range(700))
    time_plan("a ring with 300 leaves", core + [(0, at, 1) for at in leaves])
    fail("a link, after 301 others", link(0), [0], [link(at) for at in [300, *leaves]])

    time_plan("a hub that borders every router", hub())
    fail("a neighbor, for the hub's agent", router(1), [0])
    fail("the hub, for every agent", router(0), everyone)
