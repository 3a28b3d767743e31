// Tells which routers' traffic for one destination is endangered, without a search from each.
//
// A tunnel's second leg may begin at any router. When a hub fails, each of a thousand routers asks
// about hundreds of those, and `Outage.endangered_from` would be too slow.
must only panic explicitly

import ./alternates { is_first_hop }
import ./distances { Distances }
import ./outage { Outage }
import ./topology { Hop, Topology }

// An outage, by positions in a topology.
pub type Damage { has_router_failed: List<Bool>, on_failed_links: List<Hop> }

pub spec fn Damage.is_of(self, topology: Topology, outage: Outage) -> Bool {
  @fits(topology)
    and (every at, name in topology.routers { @has_router_failed[at] == outage.routers.has(name) })
    and every hop in topology.hops {
      @on_failed_links.has(hop) == outage.links.has(topology.links[hop.link])
    }
}

pub spec fn Damage.fits(self, topology: Topology) -> Bool {
  @has_router_failed.size == topology.routers.size
    and every hop in @on_failed_links { topology.hops.has(hop) }
}

pub fn Damage.of(topology: Topology, outage: Outage) -> Damage {
  claim result.is_of(topology, outage)

  Damage {
    has_router_failed: topology.routers.map(name => outage.routers.has(name)),
    on_failed_links: topology.hops.filter(hop => outage.links.has(topology.links[hop.link])),
  }
}

// Whether the destination's traffic has to stay off this router, because it has failed or would
// send that traffic over a failed link.
pub spec fn Damage.is_obstacle(self, distances: Distances, destination: Int, router: Int) -> Bool {
  @has_router_failed.get(router) == some(true) or any hop in @on_failed_links {
    hop.from == router and is_first_hop(distances, hop, destination)
  }
}

pub fn Damage.obstacles(self, distances: Distances, destination: Size) -> List<Size> {
  require destination < distances.topology.routers.size
  proved require @fits(distances.topology)
  claim every router in result {
    router < distances.topology.routers.size and @is_obstacle(distances, destination, router)
  }

  claim every router in 0..distances.topology.routers.size {
    if @is_obstacle(distances, destination, router) { result.has(router) }
  }

  var is_obstacle = copy @has_router_failed
  for at, hop in @on_failed_links {
    invariant every router in 0..is_obstacle.size {
      is_obstacle[router]
        == (@has_router_failed[router] or any done in @on_failed_links[..at] {
          done.from == router and is_first_hop(distances, done, destination)
        })
    }

    if distances.between(hop.from, destination) is some(whole)
        and distances.between(hop.to, destination) is some(rest)
        and whole == hop.metric + rest {
      is_obstacle[hop.from] = true
    }
  }

  List.filled_by(is_obstacle.size, router => Size(router)).filter(router => is_obstacle[router])
}
