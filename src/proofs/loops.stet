// Why repairs never loop, and keep a packet away from failures, while failures only add up.
//
// A repair takes a packet from a router that an outage endangers to one that it doesn't, and no
// later move takes it back into that danger. This file has, in order:
// 1. what routers may do with a packet
// 2. the three results
// 3. the steps which show that a packet stays out of danger
// 4. the steps which count its moves, since in a tunnel it may pass a router again
part of repair_rules

// 1. What routers may do

// While failures only add up, one of any two outages has all of the other's failures.
pub spec fn are_nested(one: Outage, other: Outage) -> Bool {
  one.is_within(other) or other.is_within(one)
}

spec fn only_adds_up(history: [Outage]) -> Bool {
  every one in history {
    every other in history { are_nested(one, other) }
  }
}

// Whether a router may send the destination's traffic over this hop, by routing or by a repair.
// Either is allowed, since its agent may not have installed the repair yet.
pub spec fn may_forward(distances: Distances, outage: Outage, destination: Size, hop: Hop) -> Bool {
  is_first_hop(distances, hop, destination)
    or is_right_repair(distances, outage, hop.from, Repair { destination, way: :plain(hop) })
}

// Agents don't hear of a failure at the same moment. So each hop of a packet's trail has an outage
// of its own: the one that its router's repairs were for as the packet passed.
pub spec fn is_forwarded(
  distances: Distances,
  known: [Outage],
  destination: Size,
  trail: [Hop],
) -> Bool {
  known.size == trail.size
    and every at in 0..trail.size { may_forward(distances, known[at], destination, trail[at]) }
}

// `targets` has the packet's destination, and then the end of each tunnel that it's in.
pub spec data Packet { at: Int, targets: List<Size> }

// What a router may do with a packet.
pub type Move = forward(Hop) | wrap(Tunnel) | unwrap

// A router whose repairs are for `known` only looks at the last target, and treats a tunnel's end
// as it does any destination. It may route a packet that it has a repair for, as an older agent
// would.
pub spec fn Packet.allows(self, distances: Distances, known: Outage, move: Move) -> Bool {
  target = @targets.last() else return false
  match move {
    :forward(hop) => distances.topology.hops.has(hop)
      and hop.from == @at
      and may_forward(distances, known, target, hop)
    :wrap(tunnel) =>
      is_right_repair(distances, known, @at, Repair { destination: target, way: :tunnel(tunnel) })
    :unwrap => @at == target
  }
}

pub spec fn Packet.after(self, move: Move) -> Packet {
  match move {
    :forward(hop) => Packet { at: hop.to, targets: @targets }
    :wrap(tunnel) => Packet { at: tunnel.hop.to, targets: @targets + [tunnel.end] }
    :unwrap => Packet { at: @at, targets: @targets[..max(@targets.size - 1, 0)] }
  }
}

// `history` has each outage that there's been. At every move, the router may know of any of them.
pub spec fn Packet.may_make(self, distances: Distances, history: [Outage], moves: [Move]) -> Bool {
  decreases moves.size

  move = moves.first() else return true
  (any known in history { @allows(distances, known, move) })
    and @after(move).may_make(distances, history, moves[1..])
}

spec fn spares_move(distances: Distances, outage: Outage, move: Move) -> Bool {
  match move {
    :forward(hop) => outage.spares(distances.topology, hop)
    :wrap(tunnel) => outage.spares(distances.topology, tunnel.hop)
    :unwrap => true
  }
}

// 2. The results

// Without tunnels, no packet comes back to a router that it has left, however far behind each agent
// is.
pub proof fn traffic_never_loops(
  distances: Distances,
  known: [Outage],
  destination: Size,
  start: Int,
  end: Int,
  trail: [Hop],
) {
  require not trail.is_empty(), is_path(distances.topology, start, end, trail)
  require is_forwarded(distances, known, destination, trail)
  require every one in known {
    every other in known { are_nested(one, other) }
  }

  claim end != start

  at = trail.find_where(hop => not is_first_hop(distances, hop, destination)) else {
    routing_gets_nearer(distances, destination, start, end, trail)
    return
  }

  if end != start { return }

  // A repair takes the packet from a router that's in danger to one that isn't. A loop would take
  // it back into danger.
  (repaired, outage) = (trail[at], known[at])
  repairer_is_endangered(distances, outage, repaired.from, destination)
  path_splits(distances.topology, start, end, trail, at)
  trail_stays_clear(
    distances,
    outage,
    known[at + 1..],
    destination,
    repaired.to,
    end,
    trail[at + 1..],
  )
  trail_stays_clear(distances, outage, known[..at], destination, start, repaired.from, trail[..at])
}

// While failures only add up, a packet's moves have a limit that's set before the first of them.
pub proof fn packets_never_go_on_for_ever(
  distances: Distances,
  history: [Outage],
  packet: Packet,
  moves: [Move],
) {
  require only_adds_up(history), packet.may_make(distances, history, moves)
  claim moves.size <= most_moves(distances, history, packet.at, packet.targets)
  decreases moves.size

  move = moves.first() else return
  known = history.first_where(known => packet.allows(distances, known, move)) else return
  move_uses_one_up(distances, history, known, packet, move)
  packets_never_go_on_for_ever(distances, history, packet.after(move), moves[1..])
}

// A packet that's been repaired, plainly or by a tunnel, meets none of the failures that the repair
// was for, however far behind or ahead the routers are that it passes on its way to the
// destination.
pub proof fn repaired_packets_are_spared(
  distances: Distances,
  outage: Outage,
  history: [Outage],
  router: Int,
  repair: Repair,
  first: Move,
  moves: [Move],
) {
  require is_right_repair(distances, outage, router, repair)
  require match repair.way {
    :plain(hop) => first == :forward(hop)
    :tunnel(tunnel) => first == :wrap(tunnel)
    :unrepairable => false
  }

  require Packet { at: router, targets: [repair.destination] }.after(first)
    .may_make(distances, history, moves)
  require every known in history { are_nested(outage, known) }
  claim spares_move(distances, outage, first)
  claim every move in moves { spares_move(distances, outage, move) }

  packet = Packet { at: router, targets: [repair.destination] }.after(first)
  packet_stays_clear(distances, outage, history, packet, moves)
}

// 3. Staying out of danger

// A router that `outage` doesn't endanger only has a repair if it knows of more failures, and then
// that repair avoids these ones too.
proof fn hop_stays_clear(
  distances: Distances,
  outage: Outage,
  known: Outage,
  destination: Size,
  hop: Hop,
) {
  require distances.topology.hops.has(hop), may_forward(distances, known, destination, hop)
  require are_nested(outage, known), not outage.endangers(distances, hop.from, destination)
  claim outage.spares(distances.topology, hop)
  claim not outage.endangers(distances, hop.to, destination)

  if not is_first_hop(distances, hop, destination) {
    repairer_is_endangered(distances, known, hop.from, destination)

    // So `known` is the larger of the two, or else `outage` would endanger this router as well.
    known.danger_grows(outage, distances, hop.from, destination)
    outage.danger_grows(known, distances, hop.to, destination)
  } else if not outage.spares(distances.topology, hop)
      or outage.endangers(distances, hop.to, destination) {
    danger_reaches_back(distances, outage, hop.from, hop.to, destination, [hop])
  }
}

// Traffic that's out of danger never gets back into it.
proof fn trail_stays_clear(
  distances: Distances,
  outage: Outage,
  known: [Outage],
  destination: Size,
  from: Int,
  to: Int,
  trail: [Hop],
) {
  require is_path(distances.topology, from, to, trail)
  require is_forwarded(distances, known, destination, trail)
  require every other in known { are_nested(outage, other) }
  require not outage.endangers(distances, from, destination)
  claim not outage.cuts(distances.topology, trail)
  claim not outage.endangers(distances, to, destination)

  last = trail.last() else return
  at = trail.size - 1
  trail_stays_clear(distances, outage, known[..at], destination, from, last.from, trail[..at])
  hop_stays_clear(distances, outage, known[at], destination, last)
}

// Whether the outage endangers none of the legs that a packet has left.
spec fn spares_legs(distances: Distances, outage: Outage, at: Int, targets: [Size]) -> Bool {
  target = targets.last() else return true
  not outage.endangers(distances, at, target)
    and spares_legs(distances, outage, target, targets[..targets.size - 1])
}

// A packet that's out of danger never gets back into it.
proof fn packet_stays_clear(
  distances: Distances,
  outage: Outage,
  history: [Outage],
  packet: Packet,
  moves: [Move],
) {
  require every known in history { are_nested(outage, known) }
  require spares_legs(distances, outage, packet.at, packet.targets)
  require packet.may_make(distances, history, moves)
  claim every move in moves { spares_move(distances, outage, move) }
  decreases moves.size

  move = moves.first() else return
  known = history.first_where(known => packet.allows(distances, known, move)) else return
  move_stays_clear(distances, outage, known, packet, move)
  packet_stays_clear(distances, outage, history, packet.after(move), moves[1..])
}

proof fn move_stays_clear(
  distances: Distances,
  outage: Outage,
  known: Outage,
  packet: Packet,
  move: Move,
) {
  require are_nested(outage, known), packet.allows(distances, known, move)
  require spares_legs(distances, outage, packet.at, packet.targets)
  claim spares_move(distances, outage, move)
  claim spares_legs(distances, outage, packet.after(move).at, packet.after(move).targets)

  target = packet.targets.last() else return
  match move {
    :forward(hop) => hop_stays_clear(distances, outage, known, target, hop)
    :wrap(tunnel) => {
      // Only a router that knows of more failures would wrap it, and that tunnel avoids these too.
      repairer_is_endangered(distances, known, packet.at, target)
      known.danger_grows(outage, distances, packet.at, target)
      outage.danger_grows(known, distances, tunnel.hop.to, tunnel.end)
      outage.danger_grows(known, distances, tunnel.end, target)
    }
    :unwrap => {}
  }
}

// 4. Counting a packet's moves

proof fn routing_gets_nearer(
  distances: Distances,
  destination: Size,
  from: Int,
  to: Int,
  trail: [Hop],
) {
  require is_path(distances.topology, from, to, trail)
  require every hop in trail { is_first_hop(distances, hop, destination) }
  claim trail.is_empty()
    or (distances.at(from, destination) is some(before)
      and distances.at(to, destination) is some(after)
      and after < before)

  last = trail.last() else return
  routing_gets_nearer(distances, destination, from, last.from, trail[..trail.size - 1])
}

// How many of the outages endanger the way from one router to another. Routing never raises this,
// a plain repair lowers it, and a tunnel has two legs that are both lower.
spec fn danger(distances: Distances, history: [Outage], from: Int, to: Int) -> Int {
  history.count(outage => outage.endangers(distances, from, to))
}

// The moves that repairs may add to a leg: enough for two whole legs with less danger.
spec fn moves_for_repairs(level: Int) -> Int {
  claim result >= 0

  if level <= 0 { 0 } else { 2 * (moves_for_repairs(level - 1) + max_distance + 1) + 1 }
}

proof fn moves_for_repairs_rise(lower: Int, higher: Int) {
  require lower <= higher
  claim moves_for_repairs(lower) <= moves_for_repairs(higher)
  decreases higher - lower

  if lower < higher { moves_for_repairs_rise(lower, higher - 1) }
}

// Each hop by routing gets at least one nearer, and the last move unwraps the packet.
spec fn moves_for_leg(distances: Distances, history: [Outage], from: Int, to: Int) -> Int {
  claim result >= 1

  proof distances.is_in_range(from, to)

  moves_for_repairs(danger(distances, history, from, to)) + (distances.at(from, to) else 0) + 1
}

pub spec fn most_moves(distances: Distances, history: [Outage], at: Int, targets: [Size]) -> Int {
  claim result >= 0

  target = targets.last() else return 0
  moves_for_leg(distances, history, at, target)
    + most_moves(distances, history, target, targets[..targets.size - 1])
}

proof fn move_uses_one_up(
  distances: Distances,
  history: [Outage],
  known: Outage,
  packet: Packet,
  move: Move,
) {
  require only_adds_up(history), history.has(known), packet.allows(distances, known, move)
  claim most_moves(distances, history, packet.after(move).at, packet.after(move).targets)
    < most_moves(distances, history, packet.at, packet.targets)

  target = packet.targets.last() else return
  match move {
    :forward(hop) => if is_first_hop(distances, hop, target) {
      routing_shortens_leg(distances, history, hop, target)
    } else {
      repair_halves_leg(distances, history, known, packet.at, target, hop.to, target)
    }
    :wrap(tunnel) => {
      repair_halves_leg(distances, history, known, packet.at, target, tunnel.hop.to, tunnel.end)
      repair_halves_leg(distances, history, known, packet.at, target, tunnel.end, target)
    }
    :unwrap => {}
  }
}

proof fn routing_shortens_leg(distances: Distances, history: [Outage], hop: Hop, target: Int) {
  require distances.topology.hops.has(hop), is_first_hop(distances, hop, target)
  claim moves_for_leg(distances, history, hop.to, target)
    < moves_for_leg(distances, history, hop.from, target)

  prove every outage in history {
    if outage.endangers(distances, hop.to, target) { outage.endangers(distances, hop.from, target) }
  } by {
    danger_reaches_back(distances, outage, hop.from, hop.to, target, [hop])
  }

  moves_for_repairs_rise(
    danger(distances, history, hop.to, target),
    danger(distances, history, hop.from, target),
  )
}

// A leg that's safe from `known` is only endangered by larger outages, and those all endanger the
// router that made the repair, as `known` itself does.
proof fn repair_halves_leg(
  distances: Distances,
  history: [Outage],
  known: Outage,
  router: Int,
  target: Int,
  from: Int,
  to: Int,
) {
  require only_adds_up(history), history.has(known)
  require needs_repair(distances, known, router, target), not known.endangers(distances, from, to)
  claim 2 * moves_for_leg(distances, history, from, to)
    < moves_for_leg(distances, history, router, target)

  repairer_is_endangered(distances, known, router, target)
  prove every outage in history {
    if outage.endangers(distances, from, to) { outage.endangers(distances, router, target) }
  } by {
    outage.danger_grows(known, distances, from, to)
    known.danger_grows(outage, distances, router, target)
  }

  (lower, higher) =
    (danger(distances, history, from, to), danger(distances, history, router, target))
  prove lower < higher  // `known` is counted in the second, and not in the first.
  moves_for_repairs_rise(lower, higher - 1)
  distances.is_in_range(from, to)
}
