import ./alternates { avoids }
import ./sketch { Picks, Wiring, drawn, outage_of, wired }

test "the obstacles are the failed routers, and the near end of each failed link on the way" {
  topology = drawn("A-B 1, B-C 1, C-D 1, A-D 9, E")
  outage = Outage { links: Set.of(["B-C", "A-D", "No-Such"]), routers: Set.of(["E"]) }
  (distances, damage) = (Distances.of(topology), Damage.of(topology, outage))
  expect damage.obstacles(distances, 3) == [1, 4] and damage.obstacles(distances, 0) == [2, 4]
}

test "traffic is endangered just when it may meet an obstacle" (wiring: Wiring, picks: Picks) {
  (distances, outage) = (Distances.of(Topology.of(wired(wiring))), outage_of(picks))
  damage = Damage.of(distances.topology, outage)
  for from in 0..6 {
    endangered = outage.endangered_from(distances, from)
    for to in 0..6 {
      if from == to or distances.between(from, to) is none { continue }
      expect endangered[to]
        == damage.obstacles(distances, to).any(router => not avoids(distances, from, router, to))
    }
  }
}
