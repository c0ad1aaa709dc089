// Finds the junctions that water can get to, given that pumps only run forward.
import ./network { Link, Network }
import ./routes { AnyRoute, far_end }

// Says of each node whether it's fed. A stopped pump counts, since the heads are what stop it.
pub fn fed_nodes(network: Network, demands: [F64]) -> List<Bool> {
  require demands.size == network.nodes.size

  claim are_fed(network, demands, result)

  onward = next_nodes(network)
  var is_wet = List.filled(demands.size, false), waiting = List<Size>()
  for at, node in network.nodes {
    invariant is_wet.size == demands.size
    invariant every other in 0..is_wet.size {
      is_wet[other] == (other < at and is_source(network, demands, other))
        and is_wet[other] == waiting.has(other)
    }

    invariant every other in waiting { other < at }

    if node.is_reservoir() or demands[at] < 0.0 {
      is_wet[at] = true
      waiting.push(at)
    }
  }

  prove every node in 0..is_wet.size {
    if is_wet[node] { is_fed(network, demands, node) }
  } by {
    if is_wet[node] { route_feeds(network, demands, AnyRoute { links: [] }, node) }
  }

  while waiting.pop() is some(node) {
    invariant is_sound(network, demands, is_wet, waiting)
    invariant every other in 0..is_wet.size {
      if is_wet[other] and not waiting.has(other) { onward[other].all(next => is_wet[next]) }
    }

    for at, next in onward[node] {
      invariant is_sound(network, demands, is_wet, waiting) and is_wet[node]
      invariant every done in 0..at { is_wet[onward[node][done]] }
      invariant every other in 0..is_wet.size {
        if is_wet[other] and other != node and not waiting.has(other) {
          onward[other].all(beyond => is_wet[beyond])
        }
      }

      if is_wet[next] { continue }
      proof neighbor_is_fed(network, demands, node, next)
      is_wet[next] = true
      waiting.push(next)
    }
  }

  prove every node in 0..is_wet.size {
    every route: AnyRoute {
      if feeds(network, demands, route.links, node) { is_wet[node] }
    }
  } by {
    route_stays_wet(network, demands, is_wet, route.links, node)
  }

  is_wet
}

// For each node, returns those that water can get to from it through one link.
fn next_nodes(network: Network) -> List<List<Size>> {
  claim lists_steps(network, result)

  var onward = List.filled(network.nodes.size, List<Size>())
  for link in network.links {
    if link.kind is not :closed_valve { onward[link.from].push(link.to) }
    if link.kind is :pipe(_) | :open_valve { onward[link.to].push(link.from) }
  }

  onward
}

pub spec fn are_fed(network: Network, demands: [F64], flags: [Bool]) -> Bool {
  flags.size == network.nodes.size
    and every node in 0..flags.size { flags[node] == is_fed(network, demands, node) }
}

// Some route leads to this node from a reservoir, or from a junction that feeds water in, with
// pumps only forward. A pump's inlet can be `routes.is_connected` and not fed, and a spring that's
// cut off is fed and not connected.
pub spec fn is_fed(network: Network, demands: [F64], node: Int) -> Bool {
  any route: AnyRoute { feeds(network, demands, route.links, node) }
}

// Water can go from a source to `end` through these links, in this order.
spec fn feeds(network: Network, demands: [F64], route: [Size], end: Int) -> Bool {
  last = route.last() else return is_source(network, demands, end)
  last < network.links.size
    and lets_into(network.links[last], end)
    and feeds(network, demands, route[..route.size - 1], far_end(network.links[last], end))
}

spec fn is_source(network: Network, demands: [F64], node: Int) -> Bool {
  0 <= node < network.nodes.size
    and node < demands.size
    and (network.nodes[node].kind is :reservoir(_) or demands[node] < 0.0)
}

spec fn lets_into(link: Link, node: Int) -> Bool {
  match link.kind {
    :pipe(_) | :open_valve => link.to == node or link.from == node
    :pump(_) | :stopped_pump(_) => link.to == node
    :closed_valve => false
  }
}

// What the proof needs.

spec fn leads(link: Link, from: Int, to: Int) -> Bool {
  lets_into(link, to) and far_end(link, to) == from
}

// `onward` has just the steps that the links allow.
spec fn lists_steps(network: Network, onward: [List<Size>]) -> Bool {
  onward.size == network.nodes.size
    and (every node in 0..onward.size {
      every next in onward[node] {
        any at in 0..network.links.size { leads(network.links[at], node, next) }
      }
    })
    and every link in network.links {
      (if lets_into(link, link.to) { onward[link.from].has(link.to) })
        and if lets_into(link, link.from) { onward[link.to].has(link.from) }
    }
}

// The sources are wet, as is all that's waiting, and all that's wet is fed.
spec fn is_sound(network: Network, demands: [F64], is_wet: [Bool], waiting: [Size]) -> Bool {
  is_wet.size == network.nodes.size
    and (every node in waiting { is_wet.get(node) == true })
    and every node in 0..is_wet.size {
      if is_wet[node] {
        is_fed(network, demands, node)
      } else {
        not is_source(network, demands, node)
      }
    }
}

proof fn route_feeds(network: Network, demands: [F64], route: AnyRoute, end: Int) {
  require feeds(network, demands, route.links, end)

  claim is_fed(network, demands, end)
}

proof fn neighbor_is_fed(network: Network, demands: [F64], node: Int, next: Int) {
  require is_fed(network, demands, node)
  require any at in 0..network.links.size { leads(network.links[at], node, next) }

  claim is_fed(network, demands, next)

  prove every at in 0..network.links.size {
    every route: AnyRoute {
      if leads(network.links[at], node, next) and feeds(network, demands, route.links, node) {
        is_fed(network, demands, next)
      }
    }
  } by {
    route_feeds(network, demands, AnyRoute { links: route.links + [at] }, next)
  }
}

proof fn route_stays_wet(
  network: Network,
  demands: [F64],
  is_wet: [Bool],
  route: [Size],
  end: Int,
) {
  require is_sound(network, demands, is_wet, []), 0 <= end < is_wet.size
  require every link in network.links {
    (if lets_into(link, link.to) and is_wet[link.from] { is_wet[link.to] })
      and if lets_into(link, link.from) and is_wet[link.to] { is_wet[link.from] }
  }

  require feeds(network, demands, route, end)

  claim is_wet[end]

  if route.last() is some(last) {
    before = far_end(network.links[last], end)
    route_stays_wet(network, demands, is_wet, route[..route.size - 1], before)
  }
}
