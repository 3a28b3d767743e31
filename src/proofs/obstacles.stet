// Why traffic is endangered just when one of its shortest paths passes an obstacle.
part of repairs

proof fn obstacles_show_danger(
  distances: Distances,
  outage: Outage,
  damage: Damage,
  obstacles: [Size],
  from: Int,
  to: Int,
) {
  require damage.is_of(distances.topology, outage), from != to, distances.at(from, to) is not none
  require every router in obstacles { damage.is_obstacle(distances, to, router) }
  require every router in 0..distances.topology.routers.size {
    if damage.is_obstacle(distances, to, router) { obstacles.has(router) }
  }

  claim outage.endangers(distances, from, to)
    == any router in obstacles { not is_nearer_than_via(distances, from, router, to) }

  if obstacles.first_where(router => not is_nearer_than_via(distances, from, router, to))
      is some(router) {
    obstacle_endangers(distances, outage, damage, from, router, to)
    return
  }

  prove every walk: Walk {
    if distances.is_shortest_path(from, to, walk.hops) {
      not outage.cuts(distances.topology, walk.hops)
    }
  } by {
    if walk.hops.find_where(hop => not outage.spares(distances.topology, hop)) is some(at) {
      hop_is_on_the_way(distances, from, to, walk.hops, at)
      prove damage.is_obstacle(distances, to, walk.hops[at].from)
        or damage.is_obstacle(distances, to, walk.hops[at].to)
    }
  }
}

proof fn no_detour_is_shorter(distances: Distances, from: Int, via: Int, to: Int) {
  claim if distances.at(from, via) is some(there) and distances.at(via, to) is some(onward) {
    distances.at(from, to) is some(direct) and direct <= there + onward
  }

  if distances.at(from, via) is none or distances.at(via, to) is none { return }
  (first, second) = (distances.a_shortest_path(from, via), distances.a_shortest_path(via, to))
  paths_join(distances.topology, from, via, to, first, second)
  distances.no_path_is_shorter(from, to, first + second)
}

proof fn hop_is_on_the_way(distances: Distances, from: Int, to: Int, path: [Hop], at: Int) {
  require distances.is_shortest_path(from, to, path), 0 <= at < path.size
  claim distances.topology.hops.has(path[at]) and is_first_hop(distances, path[at], to)
  claim not is_nearer_than_via(distances, from, path[at].from, to)
  claim not is_nearer_than_via(distances, from, path[at].to, to)

  hop = path[at]
  path_splits(distances.topology, from, to, path, at)
  distances.no_path_is_shorter(from, hop.from, path[..at])
  no_detour_is_shorter(distances, hop.from, hop.to, to)
  no_detour_is_shorter(distances, from, hop.from, to)
}

proof fn obstacle_endangers(
  distances: Distances,
  outage: Outage,
  damage: Damage,
  from: Int,
  obstacle: Int,
  to: Int,
) {
  require damage.is_of(distances.topology, outage), from != to, distances.at(from, to) is not none
  require damage.is_obstacle(distances, to, obstacle)
  require not is_nearer_than_via(distances, from, obstacle, to)
  claim outage.endangers(distances, from, to)

  no_detour_is_shorter(distances, from, obstacle, to)
  lead = distances.a_shortest_path(from, obstacle)
  if obstacle == to {
    // No hop leaves the destination for itself, so it has failed, and the last hop is broken.
    prove every hop in distances.topology.hops {
      if hop.from == to { not is_first_hop(distances, hop, to) }
    } by {
      distances.is_in_range(hop.to, to)
    }
  } else {
    has_first_hop(distances, obstacle, to)
    repairer_is_endangered(distances, outage, obstacle, to)
  }

  danger_reaches_back(distances, outage, from, obstacle, to, lead)
}
