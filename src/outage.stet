// What has failed, and which destinations' traffic it puts at risk.
import ./distances { Distances }
import ./topology { Hop, Topology }

// Failures go by name, so they apply to any topology. A name that it lacks has no effect.
pub data Outage { links: Set<Text> = Set(), routers: Set<Text> = Set() }

pub spec fn Outage.spares(self, topology: Topology, hop: Hop) -> Bool {
  topology.hops.has(hop)
    and not @links.has(topology.links[hop.link])
    and not @routers.has(topology.routers[hop.from])
    and not @routers.has(topology.routers[hop.to])
}

pub fn Outage.breaks(self, topology: Topology, hop: Hop) -> Bool {
  proved require topology.hops.has(hop)
  claim result == not @spares(topology, hop)

  @links.has(topology.links[hop.link])
    or @routers.has(topology.routers[hop.from])
    or @routers.has(topology.routers[hop.to])
}

// Whether a shortest path from `origin` ends with this hop.
fn is_taken_from(distances: Distances, origin: Size, hop: Hop) -> Bool {
  require origin < distances.topology.routers.size
  proved require distances.topology.hops.has(hop)

  distances.between(origin, hop.from) is some(near)
    and distances.between(origin, hop.to) is some(far)
    and far == near + hop.metric
}

// Flags each destination to which a shortest path from `origin` is broken. Those are the far ends
// of the broken hops that it takes, and all that it reaches through them.
pub fn Outage.endangered_from(self, distances: Distances, origin: Size) -> List<Bool> {
  require origin < distances.topology.routers.size

  topology = distances.topology
  var is_flagged = List.filled(topology.routers.size, false)
  var to_follow =
    topology.hops.filter(hop => is_taken_from(distances, origin, hop) and @breaks(topology, hop))
  while to_follow.pop() is some(hop) {
    if is_flagged[hop.to] { continue }
    is_flagged[hop.to] = true
    to_follow.append(
      topology.hops_from[hop.to].filter(next => is_taken_from(distances, origin, next))
    )
  }

  is_flagged
}
