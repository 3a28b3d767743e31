import ./model
import ./sketch { Wiring, drawn, wired }
import ./topology { Topology }

// Describes the route from S to D by its links, as in "S-E, backup S-N, node-protecting".
fn route_in(network: Str) -> Text {
  distances = Distances.of(drawn(network))
  Topology { routers, links, .. } = distances.topology
  router = routers.find("S") else panic("there's no S")
  destination = routers.find("D") else panic("there's no D")
  route = route_for(distances, router, destination) else return "no route"
  backup = route.backup else return "{links[route.primary.link]}"
  protection = if backup.is_node_protecting { ", node-protecting" } else { "" }
  "{links[route.primary.link]}, backup {links[backup.hop.link]}{protection}"
}

test "RFC 5286's first figure has a backup, until N's own link is too dear" {
  expect route_in("S-E 5, S-N 8, E-D 4, N-D 3") == "S-E, backup S-N, node-protecting"
  expect route_in("S-E 5, S-N 8, E-D 4, N-D 30") == "S-E"
}

test "a tie isn't loop-free, since the neighbor may send traffic either way" {
  expect route_in("S-E 1, E-D 1, S-N 1, N-D 2") == "S-E, backup S-N, node-protecting"
  expect route_in("S-E 1, E-D 1, S-N 1, N-D 3") == "S-E"
}

test "the inequality takes the neighbor's metric back to the router" {
  expect route_in("S-E 1, E-D 1, S-N 9 1, N-D 5") == "S-E"
  expect route_in("S-E 1, E-D 1, S-N 1 9, N-D 5") == "S-E, backup S-N, node-protecting"
}

test "a backup that may pass the next router protects only the link" {
  expect route_in("S-E 1, E-D 1, S-N 1, N-E 1") == "S-E, backup S-N"
  expect route_in("S-E 1, E-D 1, S-N 1, N-E 1, N-D 2") == "S-E, backup S-N"
  expect route_in("S-E 1, S-E.2 7, E-D 1") == "S-E, backup S-E.2"
  expect route_in("S-D 1, S-N 1, N-D 1") == "S-D, backup S-N"
}

test "node protection comes first, then the cheaper path, and then the earlier link" {
  expect route_in("S-E 1, E-D 1, S-N 1, N-E 1, S-M 9, M-D 9") == "S-E, backup S-M, node-protecting"
  expect route_in("S-D 1, S-N 5, N-D 1, S-M 2, M-D 2") == "S-D, backup S-M"
  expect route_in("S-D 1, S-N 2, N-D 2, S-M 2, M-D 2") == "S-D, backup S-N"
}

test "of equal-cost hops the primary is the earliest link, whichever router is listed first" {
  expect route_in("E, S-N 2, N-D 1, S-E 1, E-D 2") == "S-N, backup S-E, node-protecting"
  expect route_in("N, E-S 1, E-D 2, S-N 2, N-D 1") == "E-S, backup S-N, node-protecting"
}

expect route_in("S-E 1, D") == "no route"

test "routes agree with following every shortest path" (wiring: Wiring) {
  network = wired(wiring)
  distances = Distances.of(Topology.of(network))
  Topology { routers, links, .. } = distances.topology
  for from, source in routers {
    for to, destination in routers {
      route = route_for(distances, from, to)
      primary = model.primary(network, source, destination)
      backup = model.backup(network, source, destination)
      expect route.map(it => links[it.primary.link]) == primary?.link
      expect route?.backup.map(it => links[it.hop.link]) == backup?.link
      if backup is some(step) and primary is some(first) {
        expect route?.backup?.is_node_protecting
          == model.stays_off(network, step.to, destination, first.to)
      }
    }
  }
}
