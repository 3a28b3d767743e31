import ./model { Down }
import ./sketch { Picks, Rings, Wiring, described, listing, outage_of, ring, wired }
import ./topology { Description, Topology }

// Describes a router's repair for D by its link, and a tunnel's end, as in "A-S to B". `failed` has
// links and routers, as in "S-E N".
fn repair_in(network: Str, failed: Str, at: Str = "S", listed: Str = "") -> Text {
  plan = Plan.of(Topology.of(listing(listed, described(network))))
  Topology { routers, links, .. } = plan.distances.topology
  var outage = Outage {}
  for name in failed.words() {
    if name.has('-') { outage.links.add(name) } else { outage.routers.add(name) }
  }

  repairs = repairs_at(plan, outage, routers.find(at) else panic("there's no such router"))
  repair = repairs.first_where(each => routers[each.destination] == "D") else return "not needed"
  match repair.way {
    :plain(hop) => links[hop.link]
    :tunnel(tunnel) => "{links[tunnel.hop.link]} to {routers[tunnel.end]}"
    :unrepairable => "unrepairable"
  }
}

// S reaches D through E, and N is its backup.
const two_ways = "S-E 1, E-D 1, S-N 2, N-D 2"

expect repair_in(two_ways, "S-E") == "S-N" and repair_in(two_ways, "E") == "S-N"

expect ["", "S-N", "E-D", "Unknown", "No-Such"].all(
  failed => repair_in(two_ways, failed) == "not needed"
)

expect repair_in(two_ways, "D", at: "E") == "unrepairable"
expect repair_in(two_ways, "S") == "unrepairable"

test "a backup isn't used if anything on its way has failed too" {
  expect repair_in(two_ways, "S-E {each("S-N", "N", "N-D")}") == "unrepairable"
  expect repair_in("{two_ways}, S-M 9, M-D 9", "S-E N-D") == "S-M"
}

test "two routers that back each other up don't loop when their next router dies" {
  network = "S-E 1, N-E 1, S-N 1, E-D 1"
  expect repair_in(network, "S-E") == "S-N" and repair_in(network, "N-E", at: "N") == "S-N"
  expect repair_in(network, each("E", "S-E N-E"), at: each("S", "N")) == "unrepairable"
}

test "a neighbor isn't safe if just one of its equal-cost paths is broken" {
  network = "S-D 1, S-N 5, N-A 1, N-B 1, A-D 1, B-D 1"
  expect repair_in(network, "S-D") == "S-N"
  expect repair_in(network, "S-D {each("A", "B", "A-D", "N-B")}") == "unrepairable"
}

test "traffic moves to what's left of equal-cost hops and parallel links" {
  expect repair_in("S-E 1, E-D 1, S-N 1, N-D 1", "S-N") == "S-E"
  expect repair_in("S-E 1, S-E.2 5, E-D 1", "S-E") == "S-E.2"
  expect repair_in("S-E 1, S-E.2 5, E-D 1", "E") == "unrepairable"
}

test "a safe primary comes before the backup" {
  expect repair_in("S-E 1, E-D 1, S-N 1, N-D 1, S-M 1, M-D 1", "S-M") == "S-E"
}

test "past the backup, node protection comes first, then the cheaper path, then the earlier link" {
  expect repair_in("{two_ways}, S-K 1, K-E 1, S-M 9, M-D 9", "S-E S-N") == "S-M"
  expect repair_in("{two_ways}, S-K 4, K-D 4, S-M 3, M-D 3", "S-E S-N") == "S-M"
  expect repair_in("M, {two_ways}, S-K 3, K-D 3, S-M 3, M-D 3", "S-E S-N") == "S-K"
}

test "a tunnel isn't used if anything on either leg has failed too" {
  expect repair_in(ring, each("S-E", "E"), listed: "*") == "A-S to B"
  expect repair_in(
    ring,
    "S-E {each("A-S", "A", "B-A", "B", "C-B", "C", "D-C", "D", "S")}",
    listed: "*",
  ) == "unrepairable"
}

test "an end isn't safe if just one of its equal-cost paths is broken" {
  network = "S-D 1, S-N 1, N-P 2, P-A 1, P-B 1, A-D 1, B-D 1"
  expect repair_in(network, "S-D", listed: "S P") == "S-N to P"
  expect repair_in(network, "S-D {each("A", "B-D", "P-B")}", listed: "S P") == "unrepairable"
}

test "a repair's tunnel may begin on the primary link, which a route's never does" {
  network = "S-E 1, E-D 2, S-N 1, N-D 2, E-P 1, P-D 2"
  expect repair_in(network, "S-N E-D", listed: "*") == "S-E to P"
}

test "a tunnel takes the next of several parallel links once the cheapest has failed" {
  expect repair_in("{ring}, A-S.2 3, A-S.3 2", "S-E A-S", listed: "*") == "A-S.3 to B"
}

fn expect_modeled_repairs(network: Description, outage: Outage) {
  down = Down { links: outage.links, routers: outage.routers }
  plan = Plan.of(Topology.of(network))
  for router, source in network.routers {
    made = repairs_at(plan, outage, router)
    expected = model.repairs(network, down, source)
    expect made.map(repair => Text(network.routers[repair.destination]))
      == expected.map(repair => repair.destination)
    expect made.map(repair => repair.hop().map(hop => Text(network.links[hop.link].id)))
      == expected.map(repair => repair.via?.link)
    expect made.map(repair => repair.end().map(end => Text(network.routers[end])))
      == expected.map(repair => repair.end)
  }
}

fn Repair.hop(self) -> Hop? {
  match @way {
    :plain(hop) => hop
    :tunnel(tunnel) => tunnel.hop
    :unrepairable => none
  }
}

fn Repair.end(self) -> u16? {
  if @way is :tunnel(tunnel) { tunnel.end } else { none }
}

test "a router repairs just what it must and can, by the best hop" (wiring: Wiring, picks: Picks) {
  expect_modeled_repairs(wired(wiring), outage_of(picks))
}

test "where no hop is safe, a router takes the best safe tunnel" (rings: Rings, picks: Picks) {
  expect_modeled_repairs(rings.network(), outage_of(picks))
}

// Follows a packet along every choice that the routers have, and fails the test if it loops.
fn forward(network: Description, tables: [List<Repair>], at: Str, to: Size, hops_left: Int) {
  expect hops_left > 0
  router = network.routers.find(at) else panic("there's no such router")
  if tables[router].first_where(repair => repair.destination == to)?.way is some(:plain(hop)) {
    return forward(network, tables, network.routers[hop.to], to, hops_left - 1)
  }

  firsts = model.first_links(network, at, network.routers[to])
  for step in model.steps_from(network, at) {
    if firsts.has(step.link) { forward(network, tables, step.to, to, hops_left - 1) }
  }
}

type Lag = Int where 0 <= it <= 3

test "no packet loops, even if some routers haven't heard of the latest failures" (
  wiring: Wiring,
  picks: Picks,
  lags: [Lag; 6],
) {
  network = wired(wiring)
  plan = Plan.of(Topology.of(network))
  tables = List.filled_by(6, router => {
    repairs_at(plan, outage_of(picks[..max(picks.size - lags[router], 0)]), router)
  })

  for source in network.routers {
    for to in 0..6 { forward(network, tables, source, to, 6) }
  }
}

// `targets` has a packet's destination, and then the end of each tunnel that it's in.
data Position { at: Size, targets: List<Size> }

// Where a packet may be next. A router that has no repair for it may use any shortest path.
fn Position.onward(self, network: Description, repairs: [Repair]) -> List<Position> {
  target = @targets.last() else return []
  if @at == target {
    return [Position { at: @at, targets: @targets[..@targets.size - 1] }]
  }

  match repairs.first_where(repair => repair.destination == target)?.way else :unrepairable {
    :plain(hop) => [Position { at: hop.to, targets: @targets }]
    :tunnel(tunnel) => [Position { at: tunnel.hop.to, targets: @targets + [tunnel.end] }]
    :unrepairable => {
      paths = model.shortest_paths(network, network.routers[@at], network.routers[target])
      paths.map(path => Position {
        at: network.routers.find(path[0].to) else panic("there's no such router"),
        targets: @targets,
      })
    }
  }
}

// Follows a packet as `forward` does, but through tunnels too. It could go on for ever if it came
// back to a position, or was wrapped without end. Returns the most tunnels that it's in at once.
fn carry(network: Description, tables: [List<Repair>], trail: List<Position>) -> Int {
  (behind, now) = (trail[..trail.size - 1], trail[trail.size - 1])
  expect not behind.has(now) and now.targets.size <= 4  // a tunnel for each failure, at most
  depths = now.onward(network, tables[now.at]).map(next => carry(network, tables, trail + [next]))
  max(now.targets.size - 1, depths.max() else 0)
}

test "a tunnel from an agent that's behind is repaired by another, inside it" {
  network = listing("*", described("{ring}, A-X 1, X-Y 1, Y-B 1"))
  plan = Plan.of(Topology.of(network))
  tables = List.filled_by(network.routers.size, router => {
    failed = if router == 0 { ["S-E"] } else { ["S-E", "B-A"] }
    repairs_at(plan, Outage { links: Set.of(failed.map(id => Text(id))) }, router)
  })

  expect carry(network, tables, [Position { at: 0, targets: [1] }]) == 2
}

test "no packet goes on for ever through tunnels, however far behind some routers are" (
  rings: Rings,
  picks: Picks,
  lags: [Lag; 12],
) {
  network = rings.network()
  plan = Plan.of(Topology.of(network))
  tables = List.filled_by(network.routers.size, router => {
    repairs_at(plan, outage_of(picks[..max(picks.size - lags[router], 0)]), router)
  })

  for at in 0..tables.size {
    for to in 0..tables.size { _ = carry(network, tables, [Position { at, targets: [to] }]) }
  }
}
