// A router's repairs as its agent reads them, with names in place of positions.
must only panic explicitly

import json { Json }
import ./outage { Outage }
import ./plan { Plan }
import ./repair_rules { Repair, is_best_repair, needs_repair }
import ./repairs { repairs_at }
import ./topology { Name }
import ./tunnel_rules { Tunnel }

pub data Redirection is Json { destination: Name, neighbor: Name, link: Name }
pub data TunnelEntry is Json { destination: Name, neighbor: Name, link: Name, end: Name }

// Tunnels have a list of their own, so that an older agent can't take one for a plain hop.
pub data RepairTable is Json {
  version: Int,
  repairs: List<Redirection> = [],
  tunnels: List<TunnelEntry> = [],
  unrepairable: List<Name> = [],
}

// Whether the names are those of a destination and of the hop that's the best repair for it.
spec fn is_right_redirection(plan: Plan, outage: Outage, router: Int, sent: Redirection) -> Bool {
  topology = plan.distances.topology
  topology.routers.find(sent.destination) is some(destination) and any hop in topology.hops {
    topology.links[hop.link] == sent.link
      and topology.routers[hop.to] == sent.neighbor
      and is_best_repair(plan, outage, router, Repair { destination, way: :plain(hop) })
  }
}

spec fn is_right_entry(plan: Plan, outage: Outage, router: Int, sent: TunnelEntry) -> Bool {
  topology = plan.distances.topology
  topology.routers.find(sent.destination) is some(destination) and any tunnel: Tunnel {
    topology.links.get(tunnel.hop.link) == some(sent.link)
      and topology.routers.get(tunnel.hop.to) == some(sent.neighbor)
      and topology.routers.get(tunnel.end) == some(sent.end)
      and is_best_repair(plan, outage, router, Repair { destination, way: :tunnel(tunnel) })
  }
}

spec fn is_unrepairable(plan: Plan, outage: Outage, router: Int, name: Name) -> Bool {
  plan.distances.topology.routers.find(name) is some(destination)
    and is_best_repair(plan, outage, router, Repair { destination, way: :unrepairable })
}

spec fn RepairTable.mentions(self, destination: Name) -> Bool {
  @unrepairable.has(destination)
    or (any sent in @repairs { sent.destination == destination })
    or any sent in @tunnels { sent.destination == destination }
}

// Every entry is right, none is missing, and none is repeated. A router that isn't in the topology
// has no repairs, which withdraws any that it had.
pub spec fn RepairTable.is_right(self, plan: Plan, outage: Outage, name: Name) -> Bool {
  routers = plan.distances.topology.routers
  router = routers.find(name)
    else return @repairs.is_empty() and @tunnels.is_empty() and @unrepairable.is_empty()
  (every sent in @repairs { is_right_redirection(plan, outage, router, sent) })
    and (every sent in @tunnels { is_right_entry(plan, outage, router, sent) })
    and (every lost in @unrepairable { is_unrepairable(plan, outage, router, lost) })
    and (every destination, wanted in routers {
      if needs_repair(plan.distances, outage, router, destination) { @mentions(wanted) }
    })
    and @repairs.all_distinct(sent => sent.destination)
    and @tunnels.all_distinct(sent => sent.destination)
    and @unrepairable.all_distinct(lost => lost)
}

pub fn RepairTable.of(version: Int, plan: Plan, outage: Outage, name: Name) -> RepairTable {
  claim result.version == version and result.is_right(plan, outage, name)

  topology = plan.distances.topology
  var table = RepairTable { version }
  router = topology.routers.find(name) else return table
  repairs = repairs_at(plan, outage, router)
  for at, repair in repairs {
    invariant every sent in table.repairs { is_right_redirection(plan, outage, router, sent) }
    invariant every sent in table.tunnels { is_right_entry(plan, outage, router, sent) }
    invariant every lost in table.unrepairable { is_unrepairable(plan, outage, router, lost) }
    invariant every done in 0..at { table.mentions(topology.routers[repairs[done].destination]) }
    invariant every left in at..repairs.size {
      not table.mentions(topology.routers[repairs[left].destination])
    }

    invariant table.repairs.all_distinct(sent => sent.destination)
    invariant table.tunnels.all_distinct(sent => sent.destination)
    invariant table.unrepairable.all_distinct(lost => lost)

    destination = topology.routers[repair.destination]
    prove topology.routers.find(destination) == some(repair.destination)
    match repair.way {
      :plain(hop) => table.repairs.push(Redirection {
        destination,
        neighbor: topology.routers[hop.to],
        link: topology.links[hop.link],
      })
      :tunnel(tunnel) => table.tunnels.push(TunnelEntry {
        destination,
        neighbor: topology.routers[tunnel.hop.to],
        link: topology.links[tunnel.hop.link],
        end: topology.routers[tunnel.end],
      })
      :unrepairable => table.unrepairable.push(destination)
    }
  }

  table
}
