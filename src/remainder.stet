// Deletes the sections that are cut off, so that the rest of a network can be solved by itself.
import ./network { Link, Network }
import ./routes { is_connected }
import ./sections { Section, are_cut_off_sections, cut_off_sections }

// `network` is `whole` without its cut-off `sections`, and without any link that touches them.
// `nodes` and `links` say where each of its nodes and links is in `whole`.
pub type Remainder {
  pub readonly whole: Network,
  pub readonly sections: List<Section>,
  pub readonly network: Network,
  pub readonly nodes: List<Size>,
  pub readonly links: List<Size>,
}
  claim are_cut_off_sections(@whole, @sections)
  claim are_connected_nodes(@whole, @nodes) and are_links_among(@whole, @nodes, @links)
  claim is_part_of(@whole, @nodes, @links, @network)

pub fn Remainder.of(whole: Network) -> Remainder {
  claim identical(result.whole, whole)
  claim if every node in 0..whole.nodes.size { is_connected(whole, node) } {
    identical(result.network, whole)
  }

  sections = cut_off_sections(whole)
  prove if sections.size > 0 { not is_connected(whole, sections[0].junctions[0]) }
  is_kept = mark_outside(sections, whole.nodes.size)
  nodes = positions_of(is_kept)
  prove are_connected_nodes(whole, nodes)
  links = positions_of(whole.links.map(link => is_kept[link.from] and is_kept[link.to]))
  prove if sections.is_empty() {
    are_all(nodes, whole.nodes.size) and are_all(links, whole.links.size)
  }

  network = if sections.is_empty() { whole } else { part_of(whole, nodes, links) }
  Remainder { whole, sections, network, nodes, links }
}

// Returns where one of the whole network's nodes is in the remainder, or none if it's cut off.
pub fn Remainder.find_node(self, node: Size) -> Size? {
  claim if node < @whole.nodes.size { (result is none) != is_connected(@whole, node) }
  claim if result is some(at) { @nodes.get(at) == node }

  search(@nodes, node)
}

// Does the same for a link, which is left out if either of its ends is.
pub fn Remainder.find_link(self, link: Size) -> Size? {
  claim (result is none) != @links.has(link)
  claim if result is some(at) { @links.get(at) == link }

  search(@links, link)
}

// Picks the remainder's demands out of the whole network's.
pub fn Remainder.share_of(self, demands: [F64]) -> List<F64> {
  claim result.size == @nodes.size
  claim every at, node in @nodes { node < demands.size and identical(result[at], demands[node]) }

  @nodes.map(node => demands[node])
}

// Says of each node whether it's outside all the sections.
fn mark_outside(sections: [Section], node_count: Size) -> List<Bool> {
  claim result.size == node_count
  claim every node in 0..node_count {
    result[node] != sections.any(section => section.junctions.has(node))
  }

  var is_outside = List.filled(node_count, true)
  for section in sections {
    for junction in section.junctions { is_outside[junction] = false }
  }

  is_outside
}

fn positions_of(is_kept: [Bool]) -> List<Size> {
  claim are_positions(result, is_kept.size)
  claim every at in 0..is_kept.size { result.has(at) == is_kept[at] }
  claim if is_kept.all(flag => flag) { are_all(result, is_kept.size) }

  var positions = List<Size>()
  for at, flag in is_kept {
    if flag { positions.push(at) }
  }

  positions
}

fn part_of(whole: Network, nodes: [Size], links: [Size]) -> Network {
  proved require are_positions(nodes, whole.nodes.size), are_links_among(whole, nodes, links)
  claim is_part_of(whole, nodes, links, result)

  renumbered = links.map(at => {
    link = whole.links[at]
    (some(from), some(to)) = (search(nodes, link.from), search(nodes, link.to))
      else panic("a link is only kept if both its ends are")
    Link { ..link, from, to }
  })

  Network { nodes: Frozen.of(nodes.map(at => whole.nodes[at])), links: Frozen.of(renumbered) }
}

fn search(positions: [Size], wanted: Size) -> Size? {
  proved require is_rising(positions)
  claim if result is some(at) { positions.get(at) == wanted } else { not positions.has(wanted) }

  // Nothing has moved unless something before it was deleted.
  if positions.get(wanted) == wanted { return wanted }
  at = positions.partition_point(position => position < wanted)
  if positions.get(at) == wanted { at } else { none }
}

// What the claims say of a remainder. It keeps the file's order, since the solver breaks ties by
// it.

spec fn is_rising(positions: [Size]) -> Bool {
  every later in 0..positions.size {
    every earlier in 0..later { positions[earlier] < positions[later] }
  }
}

spec fn are_positions(positions: [Size], count: Int) -> Bool {
  is_rising(positions) and every at in positions { at < count }
}

spec fn are_all(positions: [Size], count: Int) -> Bool {
  positions.size == count and every at in 0..count { positions[at] == at }
}

spec fn are_connected_nodes(whole: Network, nodes: [Size]) -> Bool {
  are_positions(nodes, whole.nodes.size)
    and every node in 0..whole.nodes.size { nodes.has(node) == is_connected(whole, node) }
}

spec fn are_links_among(whole: Network, nodes: [Size], links: [Size]) -> Bool {
  are_positions(links, whole.links.size) and every at, link in whole.links {
    links.has(at) == (nodes.has(link.from) and nodes.has(link.to))
  }
}

// `rest` has just those nodes and links, unchanged, and each link joins the nodes that it did.
spec fn is_part_of(whole: Network, nodes: [Size], links: [Size], rest: Network) -> Bool {
  rest.nodes.size == nodes.size
    and rest.links.size == links.size
    and (every at, node in rest.nodes {
      nodes[at] < whole.nodes.size and identical(node, whole.nodes[nodes[at]])
    })
    and every at, link in rest.links {
      links[at] < whole.links.size
        and link.name == whole.links[links[at]].name
        and identical(link.kind, whole.links[links[at]].kind)
        and nodes.get(link.from) == whole.links[links[at]].from
        and nodes.get(link.to) == whole.links[links[at]].to
    }
}
