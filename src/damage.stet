// Tells which routers' traffic for one destination is endangered, without a search from each.
//
// A tunnel's second leg may begin at any router. When a hub fails, each of a thousand routers asks
// about hundreds of those, and `Outage.endangered_from` would be too slow.
must only panic explicitly

import ./distances { Distances }
import ./outage { Outage }
import ./topology { Hop, Topology }

// An outage, by positions in a topology.
pub type Damage { has_router_failed: List<Bool>, on_failed_links: List<Hop> }

pub fn Damage.of(topology: Topology, outage: Outage) -> Damage {
  Damage {
    has_router_failed: topology.routers.map(name => outage.routers.has(name)),
    on_failed_links: topology.hops.filter(hop => outage.links.has(topology.links[hop.link])),
  }
}

// Returns the routers that the destination's traffic has to stay off: those that have failed, and
// those that would send it over a failed link.
pub fn Damage.obstacles(self, distances: Distances, destination: Size) -> List<Size> {
  var is_obstacle = copy @has_router_failed
  for hop in @on_failed_links {
    if distances.between(hop.from, destination) is some(whole)
        and distances.between(hop.to, destination) is some(rest)
        and whole == hop.metric + rest {
      is_obstacle[hop.from] = true
    }
  }

  List.filled_by(is_obstacle.size, router => Size(router)).filter(router => is_obstacle[router])
}
