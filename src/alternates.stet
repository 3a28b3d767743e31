// Chooses a router's primary hop to a destination, and a backup for it (RFC 5286).
must only panic explicitly

import ./distances { Distances }
import ./topology { Hop, is_in_link_order }
import ./walks { path_splits, paths_join }

pub data Alternate { hop: Hop, is_node_protecting: Bool }
pub data Route { primary: Hop, backup: Alternate? }

// The spec's inequality, with `router` as S: distance(N, D) < distance(N, S) + distance(S, D). A
// missing distance counts as infinite.
pub spec fn is_nearer_than_via(
  distances: Distances,
  neighbor: Int,
  router: Int,
  destination: Int,
) -> Bool {
  direct = distances.at(neighbor, destination) else return false
  there = distances.at(neighbor, router) else return true
  onward = distances.at(router, destination) else return true
  direct < there + onward
}

pub fn avoids(distances: Distances, neighbor: Size, router: Size, destination: Size) -> Bool {
  require max(neighbor, max(router, destination)) < distances.topology.routers.size
  claim result == is_nearer_than_via(distances, neighbor, router, destination)

  direct = distances.between(neighbor, destination) else return false
  there = distances.between(neighbor, router) else return true
  onward = distances.between(router, destination) else return true
  direct < there + onward
}

// What the inequality is for: no shortest path from the neighbor touches the router.
pub proof fn traffic_never_reaches(
  distances: Distances,
  neighbor: Int,
  router: Int,
  destination: Int,
  path: [Hop],
) {
  require is_nearer_than_via(distances, neighbor, router, destination)
  require distances.is_shortest_path(neighbor, destination, path)
  claim neighbor != router
  claim every at in 0..path.size { path[at].to != router } by {
    path_splits(distances.topology, neighbor, destination, path, at)
    distances.no_path_is_shorter(neighbor, path[at].from, path[..at])
    distances.no_path_is_shorter(path[at].to, destination, path[at + 1..])
  }
}

// Whether a shortest path to the destination begins with this hop.
pub spec fn is_first_hop(distances: Distances, hop: Hop, destination: Int) -> Bool {
  distances.at(hop.from, destination) is some(whole)
    and distances.at(hop.to, destination) is some(rest)
    and whole == hop.metric + rest
}

pub proof fn has_first_hop(distances: Distances, router: Int, destination: Int) {
  claim if router != destination and distances.at(router, destination) is not none {
    any hop in distances.topology.hops {
      hop.from == router and is_first_hop(distances, hop, destination)
    }
  }

  if router == destination or distances.at(router, destination) is none { return }
  path = distances.a_shortest_path(router, destination)
  path_splits(distances.topology, router, destination, path, 0)
  hop = path[0]
  rest = distances.a_shortest_path(hop.to, destination)
  paths_join(distances.topology, router, hop.to, destination, [hop], rest)
  distances.no_path_is_shorter(router, destination, [hop] + rest)
}

// The hops by which a router's shortest paths to the destination begin, in the order of the links.
pub fn first_hops(distances: Distances, router: Size, destination: Size) -> List<Hop> {
  require max(router, destination) < distances.topology.routers.size
  claim every hop: Hop {
    result.has(hop)
      == (distances.topology.hops_from[router].has(hop)
        and is_first_hop(distances, hop, destination))
  }

  claim is_in_link_order(result)

  whole = distances.between(router, destination) else return []
  distances.topology.hops_from[router].filter(hop => {
    distances.between(hop.to, destination) is some(rest) and whole == hop.metric + rest
  })
}

// Whether the neighbor at the end of `hop` takes traffic for the destination without returning it.
pub spec fn is_loop_free(distances: Distances, hop: Hop, destination: Int) -> Bool {
  distances.topology.hops.has(hop) and is_nearer_than_via(distances, hop.to, hop.from, destination)
}

// Whether one alternate to the primary hop ranks at least as high as another. One that protects
// against the loss of the next router comes first, then the cheapest path, then the earliest link.
pub spec fn is_preferred(
  distances: Distances,
  primary: Hop,
  destination: Int,
  one: Hop,
  other: Hop,
) -> Bool {
  one_protects = is_nearer_than_via(distances, one.to, primary.to, destination)
  other_protects = is_nearer_than_via(distances, other.to, primary.to, destination)
  one_rest = distances.at(one.to, destination) else return false
  other_rest = distances.at(other.to, destination) else return true
  (one_cost, other_cost) = (one.metric + one_rest, other.metric + other_rest)
  if one_protects != other_protects { return one_protects }
  if one_cost != other_cost { return one_cost < other_cost }
  one.link <= other.link
}

// Picks from `candidates` the best alternate to the primary hop.
pub fn best_alternate(
  distances: Distances,
  primary: Hop,
  destination: Size,
  candidates: [Hop],
) -> Alternate? {
  require destination < distances.topology.routers.size
  proved require distances.topology.hops.has(primary)
  proved require every hop in candidates { distances.topology.hops.has(hop) }
  proved require is_in_link_order(candidates)
  claim match result {
    some(chosen) => candidates.has(chosen.hop)
      and is_loop_free(distances, chosen.hop, destination)
      and chosen.is_node_protecting
        == is_nearer_than_via(distances, chosen.hop.to, primary.to, destination)
    none => true
  }

  claim every hop in candidates {
    if is_loop_free(distances, hop, destination) {
      result is some(chosen) and is_preferred(distances, primary, destination, chosen.hop, hop)
    }
  }

  hop = try candidates
    .filter(hop => avoids(distances, hop.to, hop.from, destination))
    .min_by(hop => {
      rest = distances.between(hop.to, destination) else panic("a loop-free neighbor has a path")
      (not avoids(distances, hop.to, primary.to, destination), hop.metric + rest)
    })

  Alternate { hop, is_node_protecting: avoids(distances, hop.to, primary.to, destination) }
}

pub spec fn is_right_route(
  distances: Distances,
  router: Int,
  destination: Int,
  route: Route,
) -> Bool {
  primary = route.primary
  distances.topology.hops.has(primary)
    and primary.from == router
    and is_first_hop(distances, primary, destination)
    and (every hop in distances.topology.hops {
      if hop.from == router and is_first_hop(distances, hop, destination) {
        primary.link <= hop.link
      }
    })
    and (if route.backup is some(backup) {
      backup.hop != primary
        and backup.hop.from == router
        and is_loop_free(distances, backup.hop, destination)
        and backup.is_node_protecting
          == is_nearer_than_via(distances, backup.hop.to, primary.to, destination)
    })
    // No protection that's available is missed, and no better backup is passed over.
    and every hop in distances.topology.hops {
      if hop.from == router and hop != primary and is_loop_free(distances, hop, destination) {
        route.backup is some(backup)
          and (backup.is_node_protecting
            or not is_nearer_than_via(distances, hop.to, primary.to, destination))
          and is_preferred(distances, primary, destination, backup.hop, hop)
      }
    }
}

// Returns none if no shortest path leaves the router, as it's the destination or can't reach it.
pub fn route_for(distances: Distances, router: Size, destination: Size) -> Route? {
  require max(router, destination) < distances.topology.routers.size
  claim if result is some(route) { is_right_route(distances, router, destination, route) }
  claim (result is none) == (router == destination or distances.at(router, destination) is none)

  proof has_first_hop(distances, router, destination)
  primary = try first_hops(distances, router, destination).first()
  others = distances.topology.hops_from[router].filter(hop => hop != primary)
  Route { primary, backup: best_alternate(distances, primary, destination, others) }
}
