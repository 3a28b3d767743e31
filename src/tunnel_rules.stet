// What a right tunnel is, for a destination that no neighbor will do for (RFC 7490).
// src/tunnels.stet searches for them.
//
// A router wraps the traffic and sends it over one of its hops. Routing carries it from that
// neighbor to the tunnel's end, which is the first leg, and from there to the destination, which is
// the second.
must only panic explicitly

import ./alternates { Route, is_loop_free, is_nearer_than_via, traffic_never_reaches }
import ./distances { Distances }
import ./topology { Description, Hop }

pub data Tunnel { hop: Hop, end: u16, is_node_protecting: Bool }

pub spec fn is_first_leg(distances: Distances, hop: Hop, end: Int) -> Bool {
  is_loop_free(distances, hop, end)
    and distances.topology.is_tunnel_router.get(hop.from) == some(true)
    and distances.topology.is_tunnel_router.get(end) == some(true)
}

// Whether the operator listed both the router and the end, and both legs are loop-free.
pub spec fn is_tunnel(distances: Distances, hop: Hop, end: Int, destination: Int) -> Bool {
  is_first_leg(distances, hop, end) and is_nearer_than_via(distances, end, hop.from, destination)
}

// In the operator's words: both of a tunnel's routers are in the upload's list, and no shortest
// path of either leg touches the router that began it.
pub proof fn tunnel_is_listed_and_never_returns(
  distances: Distances,
  upload: Description,
  tunnel: Tunnel,
  destination: Int,
  first: [Hop],
  second: [Hop],
) {
  require distances.topology.is_graph_of(upload)
  require is_tunnel(distances, tunnel.hop, tunnel.end, destination)
  require distances.is_shortest_path(tunnel.hop.to, tunnel.end, first)
  require distances.is_shortest_path(tunnel.end, destination, second)
  claim upload.tunnel_routers is some(listed)
    and listed.has(upload.routers[tunnel.hop.from])
    and listed.has(upload.routers[tunnel.end])
  claim every hop in [tunnel.hop] + first + second { hop.to != tunnel.hop.from }

  traffic_never_reaches(distances, tunnel.hop.to, tunnel.hop.from, tunnel.end, first)
  traffic_never_reaches(distances, tunnel.end, tunnel.hop.from, destination, second)
}

// Whether both legs also stay off the primary next router.
pub spec fn protects_node(
  distances: Distances,
  primary: Hop,
  destination: Int,
  hop: Hop,
  end: Int,
) -> Bool {
  is_nearer_than_via(distances, hop.to, primary.to, end)
    and is_nearer_than_via(distances, end, primary.to, destination)
}

// Whether a tunnel ranks at least as high as the one over `hop` to `end`. One that protects against
// the loss of the next router comes first, then the cheapest, then the shortest reach, then the
// earliest link, and then the earliest end.
pub spec fn Tunnel.is_preferred(
  self,
  distances: Distances,
  primary: Hop,
  destination: Int,
  hop: Hop,
  end: Int,
) -> Bool {
  protects = protects_node(distances, primary, destination, @hop, @end)
  other_protects = protects_node(distances, primary, destination, hop, end)
  first = distances.at(@hop.to, @end) else return false
  second = distances.at(@end, destination) else return false
  other_first = distances.at(hop.to, end) else return true
  other_second = distances.at(end, destination) else return true
  (reach, other_reach) = (@hop.metric + first, hop.metric + other_first)
  (cost, other_cost) = (reach + second, other_reach + other_second)
  if protects != other_protects { return protects }
  if cost != other_cost { return cost < other_cost }
  if reach != other_reach { return reach < other_reach }
  if @hop.link != hop.link { return @hop.link < hop.link }
  @end <= end
}

// A route with no backup has the first tunnel that doesn't begin on its primary link, if there's
// one. Any other has none.
pub spec fn is_right_tunnel(
  distances: Distances,
  destination: Int,
  entry: Route?,
  shown: Tunnel?,
) -> Bool {
  route = entry else return shown is none
  primary = route.primary
  if route.backup is not none { return shown is none }
  (if shown is some(tunnel) {
    tunnel.hop.from == primary.from
      and tunnel.hop != primary
      and is_tunnel(distances, tunnel.hop, tunnel.end, destination)
      and tunnel.is_node_protecting
        == protects_node(distances, primary, destination, tunnel.hop, tunnel.end)
  })
    and every hop in distances.topology.hops {
      every end in 0..distances.topology.routers.size {
        if hop.from == primary.from
            and hop != primary
            and is_tunnel(distances, hop, end, destination) {
          shown is some(tunnel) and tunnel.is_preferred(distances, primary, destination, hop, end)
        }
      }
    }
}

// Whether each of a router's routes has its tunnel. The list may be empty if none has one.
pub spec fn are_right_tunnels(distances: Distances, routes: [Route?], tunnels: [Tunnel?]) -> Bool {
  (tunnels.is_empty() or tunnels.size == routes.size) and every destination, route in routes {
    is_right_tunnel(distances, destination, route, tunnels.get(destination) else none)
  }
}
