import ./model
import ./plan { Plan }
import ./sketch { Rings, described, listing, ring }
import ./topology { Name, Topology }

// Describes the tunnel on S's route to a destination, as in "A-S to B, node-protecting".
fn tunnel_in(network: Str, to: Name = "D", listed: Str = "*") -> Text {
  plan = Plan.of(Topology.of(listing(listed, described(network))))
  Topology { routers, links, .. } = plan.distances.topology
  router = routers.find("S") else panic("there's no S")
  destination = routers.find(to) else panic("there's no such destination")
  tunnel = plan.tunnel(router, destination) else return "no tunnel"
  protection = if tunnel.is_node_protecting { ", node-protecting" } else { "" }
  "{links[tunnel.hop.link]} to {routers[tunnel.end]}{protection}"
}

test "a route gets a tunnel only if it has no backup" {
  expect tunnel_in(ring, to: "E") == "A-S to C"
  expect tunnel_in(ring) == "A-S to B, node-protecting"
  expect tunnel_in(ring, to: "C") == "no tunnel"
  expect tunnel_in("{ring}, A-E 1") == "no tunnel"
}

test "only listed routers begin and end tunnels, but any carries them" {
  expect tunnel_in(ring, listed: "S C") == "A-S to C, node-protecting"
  expect tunnel_in(ring, listed: each("", "S", "S A E D", "E D C B A")) == "no tunnel"
}

test "node protection comes before cost" {
  detour = "S-M 1, M-P 1, P-E 2"
  network = "{ring.replace("D-C 1", "D-C 2")}, {detour}"
  expect tunnel_in(network, to: "E") == "S-M to P"
  expect tunnel_in(network) == "A-S to B, node-protecting"
  expect tunnel_in(network.replace("C-B 1", "C-B 2")) == "A-S to C, node-protecting"
}

test "then comes the cheapest, the shortest reach, the earliest link and the earliest end" {
  expect tunnel_in("S-D 1, S-A 1, A-P 3, P-D 4, S-B 2, B-Q 3, Q-D 1") == "S-B to Q"
  expect tunnel_in("S-D 1, S-A 1, A-P 2, P-D 1, S-B 1, B-Q 1, Q-D 2") == "S-B to Q"
  expect tunnel_in("Q, S-D 1, S-A 1, A-P 1, P-D 2, S-B 1, B-Q 1, Q-D 2") == "S-A to P"
  expect tunnel_in("Q, S-D 1, S-A 1, A-P 1, P-D 2, A-Q 1, Q-D 2") == "S-A to Q"
}

test "of parallel links, a tunnel takes the cheapest from the router, and then the earliest" {
  expect tunnel_in("{ring.replace("A-S 1", "A-S 1 3")}, S-A.2 2 9, S-A.3 2 1", to: "E")
    == "S-A.2 to C"
}

test "a tie isn't loop-free on either leg" {
  expect tunnel_in("S-D 1, S-A 1, A-P 2, P-D 1") == "S-A to P"
  expect tunnel_in("S-D 1, S-A 1, A-P 3, P-D 1") == "no tunnel"
  expect tunnel_in("S-D 1, S-A 1, A-P 1, P-D 3") == "no tunnel"
}

test "tunnels agree with trying every link and every end" (rings: Rings) {
  network = rings.network()
  plan = Plan.of(Topology.of(network))
  Topology { routers, links, .. } = plan.distances.topology
  for from, source in routers {
    for to, destination in routers {
      made = plan.tunnel(from, to)
      expected = model.route_tunnel(network, source, destination)
      expect made.map(it => links[it.hop.link]) == expected?.step.link
      expect made.map(it => routers[it.end]) == expected?.end
      expect made?.is_node_protecting == expected?.is_node_protecting
    }
  }
}
