// Why a router that needs a repair is endangered, and so why a safe hop never leads back to it.
part of repair_rules

// Danger to a router is a danger to any other that has a shortest path through it.
pub proof fn danger_reaches_back(
  distances: Distances,
  outage: Outage,
  from: Int,
  via: Int,
  to: Int,
  lead: [Hop],
) {
  require is_path(distances.topology, from, via, lead)
  require distances.at(from, to) is some(whole)
    and distances.at(via, to) is some(rest)
    and whole == length(lead) + rest
  require outage.cuts(distances.topology, lead) or outage.endangers(distances, via, to)
  claim outage.endangers(distances, from, to)

  danger_on(distances, outage, from, via, to, lead, distances.a_shortest_path(via, to))
  prove every walk: Walk {
    if distances.is_shortest_path(via, to, walk.hops)
        and outage.cuts(distances.topology, walk.hops) {
      outage.endangers(distances, from, to)
    }
  } by {
    danger_on(distances, outage, from, via, to, lead, walk.hops)
  }
}

proof fn danger_on(
  distances: Distances,
  outage: Outage,
  from: Int,
  via: Int,
  to: Int,
  lead: [Hop],
  rest: [Hop],
) {
  require is_path(distances.topology, from, via, lead), distances.is_shortest_path(via, to, rest)
  require distances.at(from, to) is some(whole) and whole == length(lead) + length(rest)
  claim if outage.cuts(distances.topology, lead) or outage.cuts(distances.topology, rest) {
    outage.endangers(distances, from, to)
  }

  paths_join(distances.topology, from, via, to, lead, rest)
}

pub proof fn repairer_is_endangered(
  distances: Distances,
  outage: Outage,
  router: Int,
  destination: Int,
) {
  require needs_repair(distances, outage, router, destination)
  claim outage.endangers(distances, router, destination)

  hop = distances.topology.hops.first_where(hop => {
    hop.from == router
      and is_first_hop(distances, hop, destination)
      and not outage.spares(distances.topology, hop)
  }) else return

  danger_reaches_back(distances, outage, router, hop.to, destination, [hop])
}

pub proof fn safe_is_loop_free(
  distances: Distances,
  outage: Outage,
  router: Int,
  destination: Int,
) {
  require needs_repair(distances, outage, router, destination)
  claim every hop in distances.topology.hops {
    if hop.from == router and is_safe(distances, outage, hop, destination) {
      is_loop_free(distances, hop, destination)
    }
  } by {
    safe_hop_is_loop_free(distances, outage, hop, destination)
  }
}

proof fn safe_hop_is_loop_free(distances: Distances, outage: Outage, hop: Hop, destination: Int) {
  require needs_repair(distances, outage, hop.from, destination)
  require is_safe(distances, outage, hop, destination)
  claim is_loop_free(distances, hop, destination)

  if is_loop_free(distances, hop, destination) { return }
  repairer_is_endangered(distances, outage, hop.from, destination)
  back = distances.a_shortest_path(hop.to, hop.from)
  onward = distances.a_shortest_path(hop.from, destination)
  paths_join(distances.topology, hop.to, hop.from, destination, back, onward)
  distances.no_path_is_shorter(hop.to, destination, back + onward)
  danger_reaches_back(distances, outage, hop.to, hop.from, destination, back)
}
