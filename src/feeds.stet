// Finds the junctions that water can get to, given that pumps only run forward.
import ./network { Link, Network }
import ./routes { AnyRoute, far_end }

// Says of each node whether it's fed. A stopped pump counts, since the heads are what stop it.
pub fn fed_nodes(network: Network, demands: [F64]) -> List<Bool> {
  require demands.size == network.nodes.size

  claim are_fed(network, demands, result)

  onward = next_nodes(network)
  var is_wet = List.filled(demands.size, false), waiting = List<Size>()
  for at, node in network.nodes {
    if node.is_reservoir() or demands[at] < 0.0 {
      is_wet[at] = true
      waiting.push(at)
    }
  }

  while waiting.pop() is some(node) {
    for next in onward[node] {
      if is_wet[next] { continue }
      is_wet[next] = true
      waiting.push(next)
    }
  }

  is_wet
}

// For each node, returns those that water can get to from it through one link.
fn next_nodes(network: Network) -> List<List<Size>> {
  var onward = List.filled(network.nodes.size, List<Size>())
  for link in network.links {
    if link.kind is not :closed_valve { onward[link.from].push(link.to) }
    if link.kind is :pipe(_) | :open_valve { onward[link.to].push(link.from) }
  }

  onward
}

pub spec fn are_fed(network: Network, demands: [F64], flags: [Bool]) -> Bool {
  flags.size == network.nodes.size
    and every node in 0..flags.size { flags[node] == is_fed(network, demands, node) }
}

// Some route leads to this node from a reservoir, or from a junction that feeds water in.
pub spec fn is_fed(network: Network, demands: [F64], node: Int) -> Bool {
  any route: AnyRoute { feeds(network, demands, route.links, node) }
}

// Water can go from a source to `end` through these links, in this order.
spec fn feeds(network: Network, demands: [F64], route: [Size], end: Int) -> Bool {
  last = route.last() else return is_source(network, demands, end)
  last < network.links.size
    and lets_into(network.links[last], end)
    and feeds(network, demands, route[..route.size - 1], far_end(network.links[last], end))
}

spec fn is_source(network: Network, demands: [F64], node: Int) -> Bool {
  0 <= node < network.nodes.size
    and node < demands.size
    and (network.nodes[node].kind is :reservoir(_) or demands[node] < 0.0)
}

spec fn lets_into(link: Link, node: Int) -> Bool {
  match link.kind {
    :pipe(_) | :open_valve => link.to == node or link.from == node
    :pump(_) | :stopped_pump(_) => link.to == node
    :closed_valve => false
  }
}
