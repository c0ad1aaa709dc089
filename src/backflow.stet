// Finds demands that could only be met by running pumps backward.
import graph
import math
import ./network { Network }
import ./zones { Crossing, Passage, Routing, Want, Zones }

// `imbalances` has how far each node is left out of balance if the `pumps` don't run backward.
// `shortfall` is the least demand that then goes short in all.
pub data Backflow { pumps: List<Size>, imbalances: List<F64>, shortfall: F64 }

// Returns none if every zone can balance to within the tolerance.
pub fn find(network: Network, demands: [F64], tolerance: F64) -> Backflow? {
  claim if result is some(found) { found.imbalances.any(imbalance => imbalance > 0.0) }

  zones = Zones.of(network)
  var routing = zones.idle(network, demands)
  var passages = List.filled(network.links.size, Passage.one_way)
  zones.route(edit routing, passages)

  // Demands that cancel in the file may not quite cancel once they've been read.
  limit = tolerance + F64.epsilon() * math.sum_of(demands, demand => demand.abs())
  imbalances = share_out(zones, routing, demands, limit)
  if not imbalances.any(imbalance => imbalance > 0.0) { return none }
  shortfall = math.exact_sum(routing.needs.filter(need => need > 0.0))

  // The pumps that are in the way are let run backward, and then any that are behind those.
  for want in Want.all {
    loop {
      stuck = zones.serve(edit routing, passages, want, limit)
      in_the_way = ways_out(zones, stuck).filter(crossing => passages[crossing.link] == :one_way)
      if in_the_way.is_empty() { break }
      for crossing in in_the_way { passages[crossing.link] = :two_way }
    }
  }

  pumps = zones.crossings.map(crossing => crossing.link).filter(at => passages[at] == :two_way)
  Backflow { pumps, imbalances, shortfall }
}

// What a zone lacks is shared among its junctions that draw water, in proportion to their demands.
// What it can't get rid of is shared among those that feed water in.
fn share_out(zones: Zones, routing: Routing, demands: [F64], limit: F64) -> List<F64> {
  var totals = List.filled(demands.size, 0.0), shares = List.filled(demands.size, 0.0)
  for node, zone in zones.zone_of {
    need = routing.needs[zone]
    if need.abs() > limit and (need > 0.0) == (demands[node] > 0.0) {
      shares[node] = demands[node].abs()
      totals[zone] += shares[node]
    }
  }

  for node, zone in zones.zone_of {
    if shares[node] > 0.0 { shares[node] *= routing.needs[zone].abs() / totals[zone] }
  }

  shares
}

// Returns the pumps at the edge of the stuck zones, apart from those that lead to a dead end.
fn ways_out(zones: Zones, stuck: Set<Size>) -> List<Crossing> {
  var groups = graph.UnionFind.new()
  for crossing in zones.crossings {
    if not stuck.has(crossing.from) and not stuck.has(crossing.to) {
      _ = groups.union(crossing.from, crossing.to)
    }
  }

  group_of = groups.labels(zones.zone_of.size)
  zones.crossings.filter(crossing => {
    beyond = if stuck.has(crossing.from) { crossing.to } else { crossing.from }
    stuck.has(crossing.from) != stuck.has(crossing.to)
      and group_of[beyond] == group_of[zones.reservoirs]
  })
}
