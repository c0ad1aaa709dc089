// Finds the parts of a network that no water can reach.
import graph
import ./network { Network }

// Junctions that open links join to each other, but not to any reservoir.
pub data Section { junctions: List<Size>, closed_valves: List<Size> }

// Returns the sections in the order of their first junctions. A pump counts as a link both ways.
pub fn cut_off_sections(network: Network) -> List<Section> {
  var groups = graph.UnionFind.new()
  for link in network.links {
    if link.is_open() { _ = groups.union(link.from, link.to) }
  }

  group_of = groups.labels(network.nodes.size)
  var supplied = Set<Size>(), sections = Map<Size, Section>()
  for at, node in network.nodes {
    if node.is_reservoir() { supplied.add(group_of[at]) }
  }

  for at, group in group_of {
    if supplied.has(group) { continue }
    sections.get_or_insert(group, Section { junctions: [], closed_valves: [] }).junctions.push(at)
  }

  // Only a closed valve can have its ends in two groups.
  for at, link in network.links {
    if group_of[link.from] == group_of[link.to] { continue }
    for end in [link.from, link.to] {
      if edit sections.get(group_of[end]) is some(section) { section.closed_valves.push(at) }
    }
  }

  sections.values()
}
