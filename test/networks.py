"""The networks that the scripts upload, at the largest size that's allowed.

A wire is a link as a tuple: its two routers' positions, its metric, and maybe a reverse metric.
"""
import random

ROUTERS, LINKS = 1000, 10000
NAMES = [f"R{at}".ljust(64, "x") for at in range(ROUTERS)]
SHORT_NAMES = [f"r{at}" for at in range(ROUTERS)]


def link_id(at, names=NAMES):
    return f"L{at}".ljust(len(names[0]), "x")


def network(wires, names=NAMES, tunnels=False, ids_from_ends=False):
    """Gives an upload. Its links' ids are as long as the names, or else are like "r0-r1"."""
    links = []
    for at, (a, b, *metrics) in enumerate(wires):
        id = f"{names[a]}-{names[b]}" if ids_from_ends else link_id(at, names)
        ends = {"id": id, "from": names[a], "to": names[b]}
        links.append(ends | dict(zip(["metric", "reverse_metric"], metrics)))
    return {"routers": names, "links": links} | ({"tunnel_routers": names} if tunnels else {})


def ring(order=range(ROUTERS), metric=lambda: 10):
    return [(a, b, metric()) for a, b in zip(order, [*order[1:], order[0]])]


def hub():
    """The first router borders all of the others, and the rest of the links join random pairs."""
    draw, others = random.Random(2), range(1, ROUTERS)
    spokes = [(0, at, 1) for at in others]
    return spokes + [(*draw.sample(others, 2), 1) for _ in range(LINKS - len(spokes))]


def short_ring():
    """The ring r0 to r999, with tunnels."""
    return network(ring(), SHORT_NAMES, tunnels=True, ids_from_ends=True)
