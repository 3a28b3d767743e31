// Why the best of a shortlist is the best of all tunnels.
part of tunnels

// A leg that was left out is no better than the one that stands in for it, and that's no better
// than some candidate.
pub proof fn best_is_preferred(
  distances: Distances,
  primary: Hop,
  destination: Int,
  legs: [List<Hop>],
  barred: Hop?,
  candidates: [Candidate],
  obstacles: [Size],
  best: Tunnel?,
  hop: Hop,
  end: Int,
) {
  require is_shortlist(distances, primary, legs, barred, candidates)
  require is_best_of(distances, primary, destination, candidates, obstacles, best)
  require is_second_leg(distances, primary.from, obstacles, end, destination)
  require 0 <= end < legs.size, any kept in legs[end] { kept != barred and stands_in(kept, hop) }
  claim best is some(tunnel) and tunnel.is_preferred(distances, primary, destination, hop, end)
}

proof fn best_is_right(
  distances: Distances,
  entry: Route?,
  destination: Int,
  legs: [List<Hop>],
  candidates: [Candidate],
  best: Tunnel?,
) {
  require entry is some(route)
    and route.backup is none
    and is_right_route(distances, route.primary.from, destination, route)
    and are_all_legs(distances, route.primary.from, legs)
    and is_shortlist(distances, route.primary, legs, route.primary, candidates)
    and is_best_of(distances, route.primary, destination, candidates, [], best)
  claim is_right_tunnel(distances, destination, entry, best)

  primary = entry?.primary else return
  distances.is_in_range(primary.to, primary.from)

  // A link that's parallel to the primary would be a backup, so the primary stands in for no other.
  prove every hop in distances.topology.hops {
    if hop.from == primary.from and hop != primary { hop.to != primary.to }
  }

  prove every hop in distances.topology.hops {
    every end in 0..distances.topology.routers.size {
      if hop.from == primary.from
          and hop != primary
          and is_tunnel(distances, hop, end, destination) {
        best is some(tunnel) and tunnel.is_preferred(distances, primary, destination, hop, end)
      }
    }
  } by {
    best_is_preferred(
      distances,
      primary,
      destination,
      legs,
      primary,
      candidates,
      [],
      best,
      hop,
      end,
    )
  }
}
