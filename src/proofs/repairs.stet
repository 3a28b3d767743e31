// Why traffic that's been repaired meets no failure, and never comes back.
part of repair_rules

// Danger to a router is a danger to any other that has a shortest path through it.
pub proof fn danger_reaches_back(
  distances: Distances,
  outage: Outage,
  from: Int,
  via: Int,
  to: Int,
  lead: [Hop],
) {
  require is_path(distances.topology, from, via, lead)
  require distances.at(from, to) is some(whole)
    and distances.at(via, to) is some(rest)
    and whole == length(lead) + rest
  require outage.cuts(distances.topology, lead) or outage.endangers(distances, via, to)
  claim outage.endangers(distances, from, to)

  danger_on(distances, outage, from, via, to, lead, distances.a_shortest_path(via, to))
  prove every walk: Walk {
    if distances.is_shortest_path(via, to, walk.hops)
        and outage.cuts(distances.topology, walk.hops) {
      outage.endangers(distances, from, to)
    }
  } by {
    danger_on(distances, outage, from, via, to, lead, walk.hops)
  }
}

proof fn danger_on(
  distances: Distances,
  outage: Outage,
  from: Int,
  via: Int,
  to: Int,
  lead: [Hop],
  rest: [Hop],
) {
  require is_path(distances.topology, from, via, lead), distances.is_shortest_path(via, to, rest)
  require distances.at(from, to) is some(whole) and whole == length(lead) + length(rest)
  claim if outage.cuts(distances.topology, lead) or outage.cuts(distances.topology, rest) {
    outage.endangers(distances, from, to)
  }

  paths_join(distances.topology, from, via, to, lead, rest)
}

pub proof fn repairer_is_endangered(
  distances: Distances,
  outage: Outage,
  router: Int,
  destination: Int,
) {
  require needs_repair(distances, outage, router, destination)
  claim outage.endangers(distances, router, destination)

  hop = distances.topology.hops.first_where(hop => {
    hop.from == router
      and is_first_hop(distances, hop, destination)
      and not outage.spares(distances.topology, hop)
  }) else return

  danger_reaches_back(distances, outage, router, hop.to, destination, [hop])
}

pub proof fn safe_is_loop_free(
  distances: Distances,
  outage: Outage,
  router: Int,
  destination: Int,
) {
  require needs_repair(distances, outage, router, destination)
  claim every hop in distances.topology.hops {
    if hop.from == router and is_safe(distances, outage, hop, destination) {
      is_loop_free(distances, hop, destination)
    }
  } by {
    safe_hop_is_loop_free(distances, outage, hop, destination)
  }
}

proof fn safe_hop_is_loop_free(distances: Distances, outage: Outage, hop: Hop, destination: Int) {
  require needs_repair(distances, outage, hop.from, destination)
  require is_safe(distances, outage, hop, destination)
  claim is_loop_free(distances, hop, destination)

  if is_loop_free(distances, hop, destination) { return }
  repairer_is_endangered(distances, outage, hop.from, destination)
  back = distances.a_shortest_path(hop.to, hop.from)
  onward = distances.a_shortest_path(hop.from, destination)
  paths_join(distances.topology, hop.to, hop.from, destination, back, onward)
  distances.no_path_is_shorter(hop.to, destination, back + onward)
  danger_reaches_back(distances, outage, hop.to, hop.from, destination, back)
}

proof fn routing_gets_nearer(
  distances: Distances,
  destination: Size,
  from: Int,
  to: Int,
  trail: [Hop],
) {
  require is_path(distances.topology, from, to, trail)
  require every hop in trail { is_first_hop(distances, hop, destination) }
  claim trail.is_empty()
    or (distances.at(from, destination) is some(before)
      and distances.at(to, destination) is some(after)
      and after < before)

  last = trail.last() else return
  routing_gets_nearer(distances, destination, from, last.from, trail[..trail.size - 1])
}

// A router that `outage` doesn't endanger only has a repair if it knows of more failures, and then
// that repair avoids these ones too.
proof fn hop_stays_clear(
  distances: Distances,
  outage: Outage,
  known: Outage,
  destination: Size,
  hop: Hop,
) {
  require distances.topology.hops.has(hop), may_forward(distances, known, destination, hop)
  require are_nested(outage, known), not outage.endangers(distances, hop.from, destination)
  claim outage.spares(distances.topology, hop)
  claim not outage.endangers(distances, hop.to, destination)

  if not is_first_hop(distances, hop, destination) {
    repairer_is_endangered(distances, known, hop.from, destination)

    // So `known` is the larger of the two, or else `outage` would endanger this router as well.
    known.danger_grows(outage, distances, hop.from, destination)
    outage.danger_grows(known, distances, hop.to, destination)
  } else if not outage.spares(distances.topology, hop)
      or outage.endangers(distances, hop.to, destination) {
    danger_reaches_back(distances, outage, hop.from, hop.to, destination, [hop])
  }
}

// Traffic that's out of danger never gets back into it.
proof fn trail_stays_clear(
  distances: Distances,
  outage: Outage,
  known: [Outage],
  destination: Size,
  from: Int,
  to: Int,
  trail: [Hop],
) {
  require is_path(distances.topology, from, to, trail)
  require is_forwarded(distances, known, destination, trail)
  require every other in known { are_nested(outage, other) }
  require not outage.endangers(distances, from, destination)
  claim not outage.cuts(distances.topology, trail)
  claim not outage.endangers(distances, to, destination)

  last = trail.last() else return
  at = trail.size - 1
  trail_stays_clear(distances, outage, known[..at], destination, from, last.from, trail[..at])
  hop_stays_clear(distances, outage, known[at], destination, last)
}
