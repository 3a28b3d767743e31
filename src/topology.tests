import ./sketch { described, drawn, listing }

test "a link is a hop each way, with its own metric" {
  expect drawn("A-B 5, B-C 1 9").hops == [
    Hop { link: 0, from: 0, to: 1, metric: 5 },
    Hop { link: 0, from: 1, to: 0, metric: 5 },
    Hop { link: 1, from: 1, to: 2, metric: 1 },
    Hop { link: 1, from: 2, to: 1, metric: 9 },
  ]
}

test "a graph isn't that of an upload that differs in any one way" {
  topology = drawn("A-B 5, B-C 1 9")
  expect topology.is_graph_of(described("A-B 5 5, B-C 1 9"))

  other = each(
    "A-B 5, B-C 2 9",
    "A-B 5, B-C 1 8",
    "A-B 5, B-C 9 1",
    "A-B 5, B-C.2 1 9",
    "A-B 5, B-C 1 9, D",
    "A-B 5, B-C 1 9, A-C 1",
    "A-B 5, C",
  )

  expect not topology.is_graph_of(described(other))

  var moved = described("A-B 5, B-C 1 9")
  moved.links[1].from = "A"
  expect not topology.is_graph_of(moved)
}

test "two routers may share several links, but two links may not share an id" {
  expect drawn("A-B 1, A-B.2 1").hops.size == 4
  expect drawn("A-B 1, A-B 2") fails :repeated_link(1)
}

test "a link joins two different routers of the topology" {
  expect drawn("A-A 1") fails :link_to_itself(0)
  links = described("A-B 1").links
  expect Topology.of(Description { routers: [each("A", "B")], links }) fails :unknown_router(0)
}

expect Topology.of(Description { routers: ["A", "B", "A"], links: [] }) fails :repeated_router(2)

test "only the listed routers are tunnel routers, in whatever order they're listed" {
  network = described("A-B 1, C")
  topology = Topology.of(listing("C A", network))
  expect topology.is_tunnel_router == [true, false, true]
  expect topology.is_graph_of(listing("A C", network))
  expect not topology.is_graph_of(each(network, listing("A", network), listing("*", network)))
  expect Topology.of(each(network, listing("", network))).is_tunnel_router == [false, false, false]
}

test "a tunnel router is one of the routers, and is listed once" {
  network = described("A-B 1")
  expect Topology.of(listing("A Z Z", network)) fails :unknown_tunnel_router(1)
  expect Topology.of(listing("A B A Z", network)) fails :repeated_tunnel_router(2)
}

expect Name.of("core-1.fra:0_a") is not none and Name.of("a".repeat(64)) is not none
expect ["", "..", "a/b", "a b", "é", "a".repeat(65)].all(name => Name.of(name) is none)
