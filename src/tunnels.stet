// Chooses a tunnel, for a destination that no neighbor will do for (RFC 7490).
//
// A router wraps the traffic and sends it over one of its hops. Routing carries it from that
// neighbor to the tunnel's end, which is the first leg, and from there to the destination, which is
// the second.
must only panic explicitly

import ./alternates { Route, avoids, is_loop_free, is_nearer_than_via, is_right_route }
import ./distances { Distances, max_distance }
import ./topology { Hop, is_in_link_order }

pub data Tunnel { hop: Hop, end: u16, is_node_protecting: Bool }

spec fn is_first_leg(distances: Distances, hop: Hop, end: Int) -> Bool {
  is_loop_free(distances, hop, end)
    and distances.topology.is_tunnel_router.get(hop.from) == some(true)
    and distances.topology.is_tunnel_router.get(end) == some(true)
}

// Whether the operator listed both the router and the end, and both legs are loop-free.
pub spec fn is_tunnel(distances: Distances, hop: Hop, end: Int, destination: Int) -> Bool {
  is_first_leg(distances, hop, end) and is_nearer_than_via(distances, end, hop.from, destination)
}

// Whether both legs also stay off the primary next router.
pub spec fn protects_node(
  distances: Distances,
  primary: Hop,
  destination: Int,
  hop: Hop,
  end: Int,
) -> Bool {
  is_nearer_than_via(distances, hop.to, primary.to, end)
    and is_nearer_than_via(distances, end, primary.to, destination)
}

// Whether a tunnel ranks at least as high as the one over `hop` to `end`. One that protects against
// the loss of the next router comes first, then the cheapest, then the shortest reach, then the
// earliest link, and then the earliest end.
pub spec fn Tunnel.is_preferred(
  self,
  distances: Distances,
  primary: Hop,
  destination: Int,
  hop: Hop,
  end: Int,
) -> Bool {
  protects = protects_node(distances, primary, destination, @hop, @end)
  other_protects = protects_node(distances, primary, destination, hop, end)
  first = distances.at(@hop.to, @end) else return false
  second = distances.at(@end, destination) else return false
  other_first = distances.at(hop.to, end) else return true
  other_second = distances.at(end, destination) else return true
  (reach, other_reach) = (@hop.metric + first, hop.metric + other_first)
  (cost, other_cost) = (reach + second, other_reach + other_second)
  if protects != other_protects { return protects }
  if cost != other_cost { return cost < other_cost }
  if reach != other_reach { return reach < other_reach }
  if @hop.link != hop.link { return @hop.link < hop.link }
  @end <= end
}

// Links carry traffic both ways, so there's a path between any two routers that a tunnel concerns.
fn distance(distances: Distances, from: Size, to: Size) -> Int {
  require max(from, to) < distances.topology.routers.size
  claim distances.at(from, to) == some(result) and 0 <= result <= max_distance

  distances.between(from, to) else panic("the routers are connected")
}

fn reach_of(distances: Distances, hop: Hop, end: Size) -> Int {
  require max(hop.to, end) < distances.topology.routers.size

  hop.metric + distance(distances, hop.to, end)
}

// Of parallel links, a tunnel only ever takes the cheapest, and there may be thousands.
fn cheapest_to_each_neighbor(router_count: Size, hops: [Hop]) -> List<Hop> {
  List
    .filled_by(router_count, neighbor => {
      hops.filter(hop => hop.to == neighbor).min_by(hop => hop.metric)
    })
    .filter_map(hop => hop)
}

// Lists, for each end, the hops that begin a first leg to it, by reach and then by link. They're
// the same for every destination. `is_open` says whether the way from a neighbor to an end may be
// used.
pub fn first_legs(
  distances: Distances,
  hops: [Hop],
  is_open: fn(Size, Size) -> Bool,
) -> List<List<Hop>> {
  topology = distances.topology
  cheapest = cheapest_to_each_neighbor(topology.routers.size, hops)
  List.filled_by(topology.routers.size, end => {
    var legs = cheapest.filter(hop => {
      topology.is_tunnel_router[hop.from]
        and topology.is_tunnel_router[end]
        and is_open(hop.to, end)
        and avoids(distances, hop.to, hop.from, end)
    })

    legs.sort_by(hop => (reach_of(distances, hop, end), hop.link))
    legs
  })
}

// A first leg, with all that's known of it before the destination is. A ring has hundreds for each
// of a million routes, so these distances are only looked up once.
pub type Candidate {
  hop: Hop,
  end: u16,
  reach: u32,
  avoids_next: Bool,  // whether it stays off the primary next router
  end_to_router: u32,
  end_to_next: u32,
}

fn Candidate.of(distances: Distances, primary: Hop, hop: Hop, end: Size) -> Candidate {
  Candidate {
    hop,
    end: u16(end),
    reach: u32(reach_of(distances, hop, end)),
    avoids_next: avoids(distances, hop.to, primary.to, end),
    end_to_router: u32(distance(distances, end, primary.from)),
    end_to_next: u32(distance(distances, end, primary.to)),
  }
}

// Keeps the first legs that a destination with this primary hop could choose: to each end the
// nearest, and the nearest that stays off the next router. None begins with the `barred` hop.
pub fn shortlist(
  distances: Distances,
  primary: Hop,
  legs: [List<Hop>],
  barred: Hop? = none,
) -> List<Candidate> {
  var candidates = List<Candidate>()
  for end, hops in legs {
    nearest = hops.first_where(hop => hop != barred) else continue
    candidates.push(Candidate.of(distances, primary, nearest, end))
    protecting =
      hops.first_where(hop => hop != barred and avoids(distances, hop.to, primary.to, end))
    if protecting is some(hop) and hop != nearest {
      candidates.push(Candidate.of(distances, primary, hop, end))
    }
  }

  candidates
}

// Picks the best of the candidates whose second leg is loop-free and stays off the `obstacles`.
pub fn best_tunnel(
  distances: Distances,
  primary: Hop,
  destination: Size,
  candidates: [Candidate],
  obstacles: [Size] = [],
) -> Tunnel? {
  from_router = distance(distances, primary.from, destination)
  from_next = distance(distances, primary.to, destination)
  var best: Tunnel? = none, best_rank = (true, 0, u32(0), u16(0))
  for candidate in candidates {
    Candidate { hop, end, reach, avoids_next, end_to_router, end_to_next } = candidate
    rest = distance(distances, end, destination)
    if rest >= end_to_router + from_router { continue }
    is_node_protecting = avoids_next and rest < end_to_next + from_next
    rank = (not is_node_protecting, reach + rest, reach, hop.link)
    if best is not none and rank >= best_rank { continue }
    if obstacles.all(obstacle => avoids(distances, end, obstacle, destination)) {
      (best, best_rank) = (Tunnel { hop, end, is_node_protecting }, rank)
    }
  }

  best
}

// Returns the tunnel for each of a router's routes, or an empty list if none of them can have one.
pub fn tunnels_from(distances: Distances, router: Size, routes: [Route?]) -> List<Tunnel?> {
  if not distances.topology.is_tunnel_router[router] { return [] }
  primaries = routes.map(route => if route?.backup is none { route?.primary } else { none })
  if primaries.all(primary => primary is none) { return [] }

  hops = distances.topology.hops_from[router]
  legs = first_legs(distances, hops, (_, _) => true)
  var tunnels = List.filled<Tunnel?>(routes.size, none)
  for primary in hops {
    if not primaries.has(primary) { continue }
    candidates = shortlist(distances, primary, legs, barred: primary)
    for destination, its_primary in primaries {
      if its_primary == primary {
        tunnels[destination] = best_tunnel(distances, primary, destination, candidates)
      }
    }
  }

  tunnels
}
