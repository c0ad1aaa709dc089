// Finds the parts of a network that are cut off: no open route joins them to a reservoir.
import graph
import ./network { Link, Network }
import ./routes { AnyRoute, are_joined, far_end, is_route, is_connected }

// Junctions that open links join to each other, but not to any reservoir. `closed_links` has the
// valves, pipes and pumps that shut them in.
pub data Section { junctions: List<Size>, closed_links: List<Size> }

// Returns the sections in the order of their first junctions. A pump counts as a link both ways.
pub fn cut_off_sections(network: Network) -> List<Section> {
  claim are_cut_off_sections(network, result)

  group_of = joined_groups(network)
  var connected = Set<Size>(), sections = Map<Size, Section>()
  for at, node in network.nodes {
    if node.is_reservoir() { connected.add(group_of[at]) }
  }

  prove every node in 0..group_of.size {
    connected.has(group_of[node]) == is_connected(network, node)
  }

  for at, group in group_of {
    invariant are_gathered(sections, group_of, connected, at)

    if connected.has(group) { continue }
    sections.get_or_insert(group, Section { junctions: [], closed_links: [] }).junctions.push(at)
  }

  // Only a closed link can have its ends in two groups.
  for at, link in network.links {
    invariant are_gathered(sections, group_of, connected, group_of.size)

    if group_of[link.from] == group_of[link.to] { continue }
    for end in [link.from, link.to] {
      invariant are_gathered(sections, group_of, connected, group_of.size)

      if edit sections.get(group_of[end]) is some(section) { section.closed_links.push(at) }
    }
  }

  sections.values()
}

// Gives each node a number, which it shares with just those that open links join it to.
fn joined_groups(network: Network) -> List<Size> {
  claim result.size == network.nodes.size
  claim every a in 0..result.size {
    every b in 0..result.size { (result[a] == result[b]) == are_joined(network.links, a, b) }
  }

  var groups = graph.UnionFind.new()
  for at, link in network.links {
    invariant every done in network.links[..at] {
      if done.is_open() {
        groups.smallest_in_set(done.from) == groups.smallest_in_set(done.to)
      }
    }

    invariant every start in 0..network.nodes.size {
      every node in 0..network.nodes.size {
        are_joined(network.links, start, node)
          == are_joined(network.links, start, groups.smallest_in_set(node))
      }
    }

    if not link.is_open() { continue }
    prove every start in 0..network.nodes.size {
      are_joined(network.links, start, link.from) == are_joined(network.links, start, link.to)
    } by {
      routes.open_link_joins(network.links, at, start)
    }

    _ = groups.union(link.from, link.to)
  }

  group_of = groups.labels(network.nodes.size)
  prove every a in 0..group_of.size { are_joined(network.links, a, a) } by {
    routes.is_joined_to_itself(network.links, a)
  }

  prove every a in 0..group_of.size {
    every b in 0..group_of.size {
      every route: AnyRoute {
        if is_route(network.links, a, route.links, b) { group_of[a] == group_of[b] }
      }
    }
  } by {
    route_stays_in_group(network.links, group_of, a, route.links, b)
  }

  group_of
}

// The sections hold every node that no route reaches from a reservoir, and no other. Each is one
// whole part of the network, with just the nodes that are joined to each other.
pub spec fn are_cut_off_sections(network: Network, sections: [Section]) -> Bool {
  (every node in 0..network.nodes.size {
    sections.any(section => section.junctions.has(node)) != is_connected(network, node)
  })
    and every section in sections {
      section.junctions.size > 0 and every first in section.junctions {
        first < network.nodes.size and every node in 0..network.nodes.size {
          section.junctions.has(node) == are_joined(network.links, first, node)
        }
      }
    }
}

proof fn route_stays_in_group(
  links: [Link],
  group_of: [Size],
  start: Int,
  route: [Size],
  end: Int,
) {
  require every link in links {
    link.from < group_of.size
      and link.to < group_of.size
      and if link.kind is not :closed_valve | :stopped_pump(_) {
        group_of[link.from] == group_of[link.to]
      }
  }

  require 0 <= start < group_of.size, 0 <= end < group_of.size, is_route(links, start, route, end)

  claim group_of[start] == group_of[end]

  if route.last() is some(last) {
    route_stays_in_group(links, group_of, start, route[..route.size - 1], far_end(links[last], end))
  }
}

// Each of the first `count` nodes is in its group's section, unless that group is connected.
spec fn are_gathered(
  sections: Map<Size, Section>,
  group_of: [Size],
  connected: Set<Size>,
  count: Int,
) -> Bool {
  count <= group_of.size
    and (every node in 0..count {
      connected.has(group_of[node])
        or (sections.get(group_of[node]) is some(section) and section.junctions.has(node))
    })
    and every group, section in sections {
      not connected.has(group)
        and section.junctions.size > 0
        and every node in section.junctions { node < count and group_of[node] == group }
    }
}
