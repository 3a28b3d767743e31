// Searches for the best tunnel to a destination. src/tunnel_rules.stet says which that is.
//
// A router's first legs are listed once, and cut down to a shortlist for each primary hop. Each
// destination then only has to try that shortlist's second legs.
must only panic explicitly

part proofs/tunnels

import ./alternates { Route, avoids, is_nearer_than_via, is_right_route }
import ./distances { Distances }
import ./first_legs {
  are_all_legs, are_first_legs, distance, first_legs, is_as_near, reach_of, stands_in,
}
import ./topology { Hop }
import ./tunnel_rules {
  Tunnel, are_right_tunnels, is_first_leg, is_right_tunnel, is_tunnel, protects_node,
}

// A first leg, with all that's known of it before the destination is. A ring has hundreds for each
// of a million routes, so these distances are only looked up once.
pub data Candidate {
  hop: Hop,
  end: u16,
  reach: u32,
  avoids_next: Bool,  // whether it stays off the primary next router
  end_to_router: u32,
  end_to_next: u32,
}

pub spec fn Candidate.is_for(self, distances: Distances, primary: Hop) -> Bool {
  is_first_leg(distances, @hop, @end)
    and distances.at(@hop.to, @end) == some(Int(@reach) - @hop.metric)
    and @avoids_next == is_nearer_than_via(distances, @hop.to, primary.to, @end)
    and distances.at(@end, primary.from) == some(Int(@end_to_router))
    and distances.at(@end, primary.to) == some(Int(@end_to_next))
}

fn Candidate.of(distances: Distances, primary: Hop, hop: Hop, end: Size) -> Candidate {
  proved require distances.topology.hops.has(primary), is_first_leg(distances, hop, end)
  claim result.hop == hop and result.end == end and result.is_for(distances, primary)

  Candidate {
    hop,
    end: u16(end),
    reach: u32(reach_of(distances, hop, end)),
    avoids_next: avoids(distances, hop.to, primary.to, end),
    end_to_router: u32(distance(distances, end, primary.from)),
    end_to_next: u32(distance(distances, end, primary.to)),
  }
}

// Whether this is as good as the leg over `hop` to `end`, whatever the destination is.
pub spec fn Candidate.outdoes(
  self,
  distances: Distances,
  primary: Hop,
  hop: Hop,
  end: Int,
) -> Bool {
  @end == end
    and is_as_near(distances, end, @hop, hop)
    and (@avoids_next or not is_nearer_than_via(distances, hop.to, primary.to, end))
}

pub spec fn is_shortlist(
  distances: Distances,
  primary: Hop,
  legs: [List<Hop>],
  barred: Hop?,
  candidates: [Candidate],
) -> Bool {
  (every it in candidates {
    it.is_for(distances, primary) and legs.get(it.end)?.has(it.hop) == true and it.hop != barred
  })
    and every end, hops in legs {
      every hop in hops {
        if hop != barred {
          any it in candidates { it.outdoes(distances, primary, hop, end) }
        }
      }
    }
}

// Keeps the first legs that a destination with this primary hop could choose: to each end the
// nearest, and the nearest that stays off the next router. None begins with the `barred` hop.
pub fn shortlist(
  distances: Distances,
  primary: Hop,
  legs: [List<Hop>],
  barred: Hop? = none,
) -> List<Candidate> {
  proved require distances.topology.hops.has(primary), are_first_legs(distances, legs)
  claim is_shortlist(distances, primary, legs, barred, result)

  var candidates = List<Candidate>()
  for end, hops in legs {
    invariant is_shortlist(distances, primary, legs[..end], barred, candidates)

    nearest = hops.first_where(hop => hop != barred) else continue
    candidates.push(Candidate.of(distances, primary, nearest, end))
    protecting =
      hops.first_where(hop => hop != barred and avoids(distances, hop.to, primary.to, end))
    if protecting is some(hop) and hop != nearest {
      candidates.push(Candidate.of(distances, primary, hop, end))
    }
  }

  candidates
}

// Whether the way from an end to the destination stays off the router and all of the obstacles.
pub spec fn is_second_leg(
  distances: Distances,
  router: Int,
  obstacles: [Size],
  end: Int,
  destination: Int,
) -> Bool {
  is_nearer_than_via(distances, end, router, destination)
    and every obstacle in obstacles { is_nearer_than_via(distances, end, obstacle, destination) }
}

// Whether this is the best tunnel that the candidates give, or none because they give none.
pub spec fn is_best_of(
  distances: Distances,
  primary: Hop,
  destination: Int,
  candidates: [Candidate],
  obstacles: [Size],
  best: Tunnel?,
) -> Bool {
  (if best is some(tunnel) {
    (any it in candidates { it.hop == tunnel.hop and it.end == tunnel.end })
      and is_second_leg(distances, primary.from, obstacles, tunnel.end, destination)
      and tunnel.is_node_protecting
        == protects_node(distances, primary, destination, tunnel.hop, tunnel.end)
  })
    and every it in candidates {
      if is_second_leg(distances, primary.from, obstacles, it.end, destination) {
        best is some(tunnel)
          and tunnel.is_preferred(distances, primary, destination, it.hop, it.end)
      }
    }
}

// The lowest is the best, and the fields are compared in this order.
data Rank { protects_only_link: Bool, cost: Int, reach: u32, link: u16, end: u16 }
Rank is Ordered

spec fn Rank.is_of(self, distances: Distances, destination: Int, tunnel: Tunnel) -> Bool {
  @protects_only_link == not tunnel.is_node_protecting
    and distances.at(tunnel.end, destination) == some(@cost - @reach)
    and distances.at(tunnel.hop.to, tunnel.end) == some(Int(@reach) - tunnel.hop.metric)
    and @link == tunnel.hop.link
    and @end == tunnel.end
}

// Picks the best of the candidates whose second leg is loop-free and stays off the `obstacles`.
pub fn best_tunnel(
  distances: Distances,
  primary: Hop,
  destination: Size,
  candidates: [Candidate],
  obstacles: [Size] = [],
) -> Tunnel? {
  require destination < distances.topology.routers.size
  proved require distances.topology.hops.has(primary)
  proved require every it in candidates { it.is_for(distances, primary) }
  proved require every obstacle in obstacles { obstacle < distances.topology.routers.size }
  claim is_best_of(distances, primary, destination, candidates, obstacles, result)

  from_router = distance(distances, primary.from, destination)
  from_next = distance(distances, primary.to, destination)
  var best: Tunnel? = none

  // This means nothing until there's a `best`. An optional would slow planning's hottest loop.
  var best_rank = Rank { protects_only_link: true, cost: 0, reach: 0, link: 0, end: 0 }
  for at, candidate in candidates {
    invariant is_best_of(distances, primary, destination, candidates[..at], obstacles, best)
    invariant if best is some(tunnel) { best_rank.is_of(distances, destination, tunnel) }

    Candidate { hop, end, reach, avoids_next, end_to_router, end_to_next } = candidate
    rest = distance(distances, end, destination)
    if rest >= end_to_router + from_router { continue }
    is_node_protecting = avoids_next and rest < end_to_next + from_next
    rank = Rank {
      protects_only_link: not is_node_protecting,
      cost: reach + rest,
      reach,
      link: hop.link,
      end,
    }

    if best is not none and rank >= best_rank { continue }
    if obstacles.all(obstacle => avoids(distances, end, obstacle, destination)) {
      (best, best_rank) = (Tunnel { hop, end, is_node_protecting }, rank)
    }
  }

  best
}

pub fn tunnels_from(distances: Distances, router: Size, routes: [Route?]) -> List<Tunnel?> {
  require router < distances.topology.routers.size, routes.size == distances.topology.routers.size
  proved require every destination, entry in routes {
    if entry is some(route) { is_right_route(distances, router, destination, route) }
  }

  claim are_right_tunnels(distances, routes, result)

  if not distances.topology.is_tunnel_router[router] { return [] }
  primaries = routes.map(route => if route?.backup is none { route?.primary } else { none })
  if primaries.all(primary => primary is none) { return [] }

  hops = distances.topology.hops_from[router]
  legs = first_legs(distances, hops, (_, _) => true)
  prove are_all_legs(distances, router, legs)
  var tunnels = List.filled<Tunnel?>(routes.size, none)
  for at, primary in hops {
    invariant tunnels.size == routes.size
    invariant every to in 0..routes.size {
      is_right_tunnel(distances, to, routes[to], tunnels[to])
        or (primaries[to] is some(left) and hops[at..].has(left))
    }

    if not primaries.has(primary) { continue }
    candidates = shortlist(distances, primary, legs, barred: primary)
    for destination, its_primary in primaries {
      invariant tunnels.size == routes.size
      invariant every to in 0..routes.size {
        is_right_tunnel(distances, to, routes[to], tunnels[to])
          or (primaries[to] is some(left) and hops[at + 1..].has(left))
          or (primaries[to] == primary and to >= destination)
      }

      if its_primary == primary {
        tunnel = best_tunnel(distances, primary, destination, candidates)
        proof best_is_right(distances, routes[destination], destination, legs, candidates, tunnel)
        tunnels[destination] = tunnel
      }
    }
  }

  tunnels
}
