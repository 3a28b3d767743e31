"""Checks the server's answers against a search of our own."""
import heapq

from networks import NAMES


def search(links, origin, failed):
    """Gives each router's distance from origin, and whether all its shortest paths are intact."""
    ways = {name: [] for name in NAMES}
    for link in links:
        ways[link["from"]].append((link["to"], link))
        ways[link["to"]].append((link["from"], link))

    found, waiting = {}, [(0, origin not in failed, origin)]
    while waiting:
        distance, is_intact, router = heapq.heappop(waiting)  # In a tie, a broken path is first.
        if router not in found:
            found[router] = (distance, is_intact)
            for to, link in ways[router]:
                works = is_intact and to not in failed and link["id"] not in failed
                heapq.heappush(waiting, (distance + link["metric"], works, to))
    return found


def check_repairs(links, table, failed):
    assert table["repairs"], "nothing was repaired"
    searches = {}
    for repair in table["repairs"]:
        neighbor = repair["neighbor"]
        if neighbor not in searches:
            searches[neighbor] = search(links, neighbor, failed)
        assert repair["link"] not in failed and searches[neighbor][repair["destination"]][1], repair


def check_tunnels(links, router, table, failed):
    """Checks a sample: with the router counted as failed too, both legs have to be intact."""
    assert table["tunnels"], "nothing was tunneled"
    for tunnel in table["tunnels"][::25]:
        assert tunnel["link"] not in failed, tunnel
        for start, end in [("neighbor", "end"), ("end", "destination")]:
            assert search(links, tunnel[start], failed | {router})[tunnel[end]][1], tunnel
