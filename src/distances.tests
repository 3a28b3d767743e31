import ./model
import ./sketch { Wiring, drawn, wired }

test "a distance follows the cheapest links, in the direction of travel" {
  distances = Distances.of(drawn("A-B 1 9, B-C 1, A-C 5, D"))
  expect distances.between(0, 2) == some(2) and distances.between(2, 0) == some(5)
  expect distances.between(1, 0) == some(6) and distances.between(1, 1) == some(0)
  expect distances.between(0, 3) is none
}

test "distances agree with trying every path" (wiring: Wiring) {
  network = wired(wiring)
  distances = Distances.of(Topology.of(network))
  for from, source in network.routers {
    for to, destination in network.routers {
      expect distances.between(from, to) == model.distance(network, source, destination)
    }
  }
}

test "the longest possible path is exact" {
  chain = List.filled_by(999, at => "R{at}-R{at + 1} 65535").join(",")
  expect row_from(drawn(chain), 0)[999] == some(65_469_465)
}
