// Chooses a tunnel, for a destination that no neighbor will do for (RFC 7490).
//
// A router wraps the traffic and sends it over one of its hops. Routing carries it from that
// neighbor to the tunnel's end, which is the first leg, and from there to the destination, which is
// the second.
must only panic explicitly

import ./alternates { Route, avoids, is_loop_free, is_nearer_than_via, is_right_route }
import ./distances { Distances }
import ./topology { Hop, is_in_link_order }

pub data Tunnel { hop: Hop, end: u16, is_node_protecting: Bool }

spec fn is_first_leg(distances: Distances, hop: Hop, end: Int) -> Bool {
  is_loop_free(distances, hop, end)
    and distances.topology.is_tunnel_router.get(hop.from) == some(true)
    and distances.topology.is_tunnel_router.get(end) == some(true)
}

// Whether the operator listed both the router and the end, and both legs are loop-free.
pub spec fn is_tunnel(distances: Distances, hop: Hop, end: Int, destination: Int) -> Bool {
  is_first_leg(distances, hop, end) and is_nearer_than_via(distances, end, hop.from, destination)
}

// Whether both legs also stay off the primary next router.
pub spec fn protects_node(
  distances: Distances,
  primary: Hop,
  destination: Int,
  hop: Hop,
  end: Int,
) -> Bool {
  is_nearer_than_via(distances, hop.to, primary.to, end)
    and is_nearer_than_via(distances, end, primary.to, destination)
}

// Whether a tunnel ranks at least as high as the one over `hop` to `end`. One that protects against
// the loss of the next router comes first, then the cheapest, then the shortest reach, then the
// earliest link, and then the earliest end.
pub spec fn Tunnel.is_preferred(
  self,
  distances: Distances,
  primary: Hop,
  destination: Int,
  hop: Hop,
  end: Int,
) -> Bool {
  protects = protects_node(distances, primary, destination, @hop, @end)
  other_protects = protects_node(distances, primary, destination, hop, end)
  first = distances.at(@hop.to, @end) else return false
  second = distances.at(@end, destination) else return false
  other_first = distances.at(hop.to, end) else return true
  other_second = distances.at(end, destination) else return true
  (reach, other_reach) = (@hop.metric + first, hop.metric + other_first)
  (cost, other_cost) = (reach + second, other_reach + other_second)
  if protects != other_protects { return protects }
  if cost != other_cost { return cost < other_cost }
  if reach != other_reach { return reach < other_reach }
  if @hop.link != hop.link { return @hop.link < hop.link }
  @end <= end
}

fn reach_of(distances: Distances, hop: Hop, end: Size) -> Int {
  require max(hop.to, end) < distances.topology.routers.size

  hop.metric + (distances.between(hop.to, end) else panic("a loop-free leg has a path"))
}

// Of parallel links, a tunnel only ever takes the cheapest, and there may be thousands.
fn cheapest_to_each_neighbor(router_count: Size, hops: [Hop]) -> List<Hop> {
  List
    .filled_by(router_count, neighbor => {
      hops.filter(hop => hop.to == neighbor).min_by(hop => hop.metric)
    })
    .filter_map(hop => hop)
}

// Lists, for each end, the hops that begin a first leg to it, by reach and then by link. They're
// the same for every destination. `is_open` says whether the way from a neighbor to an end may be
// used.
pub fn first_legs(
  distances: Distances,
  hops: [Hop],
  is_open: fn(Size, Size) -> Bool,
) -> List<List<Hop>> {
  topology = distances.topology
  cheapest = cheapest_to_each_neighbor(topology.routers.size, hops)
  List.filled_by(topology.routers.size, end => {
    var legs = cheapest.filter(hop => {
      topology.is_tunnel_router[hop.from]
        and topology.is_tunnel_router[end]
        and is_open(hop.to, end)
        and avoids(distances, hop.to, hop.from, end)
    })

    legs.sort_by(hop => (reach_of(distances, hop, end), hop.link))
    legs
  })
}

// Picks the best tunnel to one end, given that end's first legs.
fn best_to_end(
  distances: Distances,
  primary: Hop,
  destination: Size,
  end: Size,
  legs: [Hop],
  barred: Hop?,
) -> Tunnel? {
  nearest = try legs.first_where(hop => hop != barred)
  if not avoids(distances, end, primary.from, destination) { return none }
  if avoids(distances, end, primary.to, destination)
      and legs.first_where(hop => hop != barred and avoids(distances, hop.to, primary.to, end))
        is some(hop) {
    return Tunnel { hop, end: u16(end), is_node_protecting: true }
  }

  Tunnel { hop: nearest, end: u16(end), is_node_protecting: false }
}

// Picks the best tunnel that has one of these first legs, doesn't begin with the `barred` hop, and
// has a second leg that stays off the `obstacles`.
pub fn best_tunnel(
  distances: Distances,
  primary: Hop,
  destination: Size,
  legs: [List<Hop>],
  barred: Hop? = none,
  obstacles: [Size] = [],
) -> Tunnel? {
  var best: Tunnel? = none, best_rank = (true, 0, 0, u16(0))
  for end, to_end in legs {
    tunnel = best_to_end(distances, primary, destination, end, to_end, barred) else continue
    rank = tunnel.rank(distances, destination)
    if best is not none and rank >= best_rank { continue }
    if obstacles.all(obstacle => avoids(distances, end, obstacle, destination)) {
      (best, best_rank) = (tunnel, rank)
    }
  }

  best
}

fn Tunnel.rank(self, distances: Distances, destination: Size) -> (Bool, Int, Int, u16) {
  reach = reach_of(distances, @hop, @end)
  rest = distances.between(@end, destination) else panic("a loop-free leg has a path")
  (not @is_node_protecting, reach + rest, reach, @hop.link)
}

// Returns the tunnel for each of a router's routes, or an empty list if none of them can have one.
pub fn tunnels_from(distances: Distances, router: Size, routes: [Route?]) -> List<Tunnel?> {
  topology = distances.topology
  if not topology.is_tunnel_router[router] { return [] }
  if not routes.any(entry => entry is some(route) and route.backup is none) { return [] }

  legs = first_legs(distances, topology.hops_from[router], (_, _) => true)
  List.filled_by(routes.size, destination => {
    route = try routes[destination]
    if route.backup is not none { return none }
    best_tunnel(distances, route.primary, destination, legs, barred: route.primary)
  })
}
