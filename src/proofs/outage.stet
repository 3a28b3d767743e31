// Why `endangered_from` flags no more and no less than it should.
part of outage

proof fn Outage.danger_spreads(self, distances: Distances, origin: Int, hop: Hop) {
  require is_last_hop(distances, origin, hop)
  require not @spares(distances.topology, hop) or @endangers(distances, origin, hop.from)
  claim @endangers(distances, origin, hop.to)

  @path_extends(distances, origin, hop, distances.a_shortest_path(origin, hop.from))

  // If the hop itself works, it extends whichever broken path endangers the router that it leaves.
  prove every walk: Walk {
    if distances.is_shortest_path(origin, hop.from, walk.hops)
        and @cuts(distances.topology, walk.hops) {
      @endangers(distances, origin, hop.to)
    }
  } by {
    @path_extends(distances, origin, hop, walk.hops)  // The longer path is shortest, and broken.
  }
}

proof fn Outage.path_extends(self, distances: Distances, origin: Int, hop: Hop, path: [Hop]) {
  require is_last_hop(distances, origin, hop), distances.is_shortest_path(origin, hop.from, path)
  claim if @cuts(distances.topology, path) or not @spares(distances.topology, hop) {
    @endangers(distances, origin, hop.to)
  }

  if @cuts(distances.topology, path) or not @spares(distances.topology, hop) {
    @shows_danger(distances, origin, hop.to, Walk { hops: path + [hop] })
  }
}

proof fn Outage.shows_danger(self, distances: Distances, from: Int, to: Int, walk: Walk) {
  require distances.is_shortest_path(from, to, walk.hops), @cuts(distances.topology, walk.hops)
  claim @endangers(distances, from, to)
}

spec fn Outage.is_fully_spread(
  self,
  distances: Distances,
  origin: Int,
  is_flagged: [Bool],
) -> Bool {
  is_flagged.size == distances.topology.routers.size and every hop in distances.topology.hops {
    if @spreads(distances, origin, is_flagged, hop) { is_flagged[hop.to] }
  }
}

proof fn Outage.none_is_missed(
  self,
  distances: Distances,
  origin: Int,
  is_flagged: [Bool],
  to: Int,
) {
  require @is_fully_spread(distances, origin, is_flagged), 0 <= to < is_flagged.size
  claim if @endangers(distances, origin, to) { is_flagged[to] }

  prove every walk: Walk {
    if distances.is_shortest_path(origin, to, walk.hops) and not is_flagged[to] {
      not @cuts(distances.topology, walk.hops)
    }
  } by {
    @is_intact(distances, origin, is_flagged, to, walk.hops)
  }
}

// Any start of a shortest path is a shortest path too, so a flag would have spread to its end.
proof fn Outage.is_intact(
  self,
  distances: Distances,
  origin: Int,
  is_flagged: [Bool],
  to: Int,
  path: [Hop],
) {
  require @is_fully_spread(distances, origin, is_flagged), 0 <= to < is_flagged.size
  require distances.is_shortest_path(origin, to, path), not is_flagged[to]
  claim not @cuts(distances.topology, path)

  last = path.last() else return
  before = path[..path.size - 1]
  distances.no_path_is_shorter(origin, last.from, before)
  @is_intact(distances, origin, is_flagged, last.from, before)
}
