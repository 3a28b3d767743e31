// What has failed, and which destinations' traffic it puts at risk.
must only panic explicitly

part proofs/outage

import ./distances { Distances }
import ./topology { Description, Hop, Topology, is_in_link_order }
import ./walks { Walk, length }

// Failures go by name, so they apply to any topology. A name that it lacks has no effect.
pub data Outage { links: Set<Text> = Set(), routers: Set<Text> = Set() }

pub spec fn Outage.is_within(self, other: Outage) -> Bool {
  (every id in @links { other.links.has(id) })
    and every name in @routers { other.routers.has(name) }
}

pub spec fn Outage.spares(self, topology: Topology, hop: Hop) -> Bool {
  topology.hops.has(hop)
    and not @links.has(topology.links[hop.link])
    and not @routers.has(topology.routers[hop.from])
    and not @routers.has(topology.routers[hop.to])
}

// In the upload's own words: a hop is spared unless its link or one of that link's ends has failed.
pub proof fn Outage.goes_by_uploaded_names(
  self,
  topology: Topology,
  upload: Description,
  hop: Hop,
) {
  require topology.is_graph_of(upload), topology.hops.has(hop)
  claim upload.links.get(hop.link) is some(link)
    and @spares(topology, hop)
      == not (@links.has(link.id) or @routers.has(link.from) or @routers.has(link.to))
}

pub fn Outage.breaks(self, topology: Topology, hop: Hop) -> Bool {
  proved require topology.hops.has(hop)
  claim result == not @spares(topology, hop)

  @links.has(topology.links[hop.link])
    or @routers.has(topology.routers[hop.from])
    or @routers.has(topology.routers[hop.to])
}

pub fn Outage.working_hops(self, topology: Topology, router: Size) -> List<Hop> {
  require router < topology.routers.size
  claim every hop in result { hop.from == router and @spares(topology, hop) }
  claim every hop in topology.hops {
    if hop.from == router and @spares(topology, hop) { result.has(hop) }
  }

  claim is_in_link_order(result)

  topology.hops_from[router].filter(hop => not @breaks(topology, hop))
}

pub spec fn Outage.cuts(self, topology: Topology, path: [Hop]) -> Bool {
  any hop in path { not @spares(topology, hop) }
}

// Whether traffic from one router to another may meet a failure. A router may spread its traffic
// over all of its shortest paths, so one that's broken is enough.
pub spec fn Outage.endangers(self, distances: Distances, from: Int, to: Int) -> Bool {
  any walk: Walk {
    distances.is_shortest_path(from, to, walk.hops) and @cuts(distances.topology, walk.hops)
  }
}

pub proof fn Outage.danger_grows(self, larger: Outage, distances: Distances, from: Int, to: Int) {
  claim if @is_within(larger) and @endangers(distances, from, to) {
    larger.endangers(distances, from, to)
  }
}

// Whether a shortest path from `origin` ends with this hop.
spec fn is_last_hop(distances: Distances, origin: Int, hop: Hop) -> Bool {
  distances.topology.hops.has(hop)
    and distances.at(origin, hop.from) is some(near)
    and distances.at(origin, hop.to) is some(far)
    and far == near + hop.metric
}

// Keeps the hops that lie on shortest paths from `origin`.
fn taken_from(distances: Distances, origin: Size, hops: [Hop]) -> List<Hop> {
  require origin < distances.topology.routers.size
  proved require every hop in hops { distances.topology.hops.has(hop) }
  claim every hop in result { hops.has(hop) and is_last_hop(distances, origin, hop) }
  claim every hop in hops {
    if is_last_hop(distances, origin, hop) { result.has(hop) }
  }

  hops.filter(hop => {
    distances.between(origin, hop.from) is some(near)
      and distances.between(origin, hop.to) is some(far)
      and far == near + hop.metric
  })
}

// Flags each destination that's endangered from `origin`. Those are the far ends of the broken hops
// that it takes, and all that it reaches through them.
pub fn Outage.endangered_from(self, distances: Distances, origin: Size) -> List<Bool> {
  require origin < distances.topology.routers.size
  claim result.size == distances.topology.routers.size
  claim every to in 0..result.size { result[to] == @endangers(distances, origin, to) }

  topology = distances.topology
  var is_flagged = List.filled(topology.routers.size, false)
  var to_follow = taken_from(distances, origin, topology.hops).filter(hop => @breaks(topology, hop))

  loop {
    invariant is_flagged.size == topology.routers.size
    invariant every to in 0..is_flagged.size {
      if is_flagged[to] { @endangers(distances, origin, to) }
    }

    invariant every next in to_follow { @spreads(distances, origin, is_flagged, next) }
    invariant every next in topology.hops {
      if @spreads(distances, origin, is_flagged, next) {
        is_flagged[next.to] or to_follow.has(next)
      }
    }

    hop = to_follow.pop() else break
    if is_flagged[hop.to] { continue }
    proof @danger_spreads(distances, origin, hop)
    is_flagged[hop.to] = true
    onward = taken_from(distances, origin, topology.hops_from[hop.to])
    prove every next in topology.hops {
      if next.from == hop.to and is_last_hop(distances, origin, next) { onward.has(next) }
    }

    to_follow.append(onward)
  }

  prove every to in 0..is_flagged.size {
    if @endangers(distances, origin, to) { is_flagged[to] }
  } by {
    @none_is_missed(distances, origin, is_flagged, to)
  }

  is_flagged
}

spec fn Outage.spreads(
  self,
  distances: Distances,
  origin: Int,
  is_flagged: [Bool],
  hop: Hop,
) -> Bool {
  is_last_hop(distances, origin, hop)
    and (not @spares(distances.topology, hop) or is_flagged.get(hop.from) == some(true))
}
