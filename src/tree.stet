// Finds a network's loops, by way of a spanning tree.
//
// The tree reaches each junction from one reservoir by one route. Every other open link is a
// "chord", which closes either a loop or a path between two reservoirs. Whatever the chords carry,
// there's just one set of flows in the tree that balances every junction.
import ./laws { keep_levels, stay_dry }
import ./network { Network }
import ./routes { is_connected }
import ./sections { Section, are_cut_off_sections, cut_off_sections }

// Only a network with no section cut off has a Tree, and nothing can be solved without one.
pub type Tree {
  branches: List<Branch>,  // Each comes after its parent's.
  pub readonly chords: List<Size>,
}

// `link` joins the junction `node` to `parent`, which is one step nearer to a reservoir.
data Branch { node: Size, link: Size, parent: Size }

pub data CutOff { sections: List<Section> }

data Candidate { resistance: F64, depth: Int, branch: Branch }

fn is_better(a: Candidate, b: Candidate) -> Bool {
  if a.resistance != b.resistance { return a.resistance < b.resistance }
  (a.depth, a.branch.link) < (b.depth, b.branch.link)
}

// Grows the tree of least resistance, by Prim's algorithm. That makes each chord the most resistant
// link in its loop, which the solver relies on: loops then disturb each other little, and a chord
// with no resistance closes a loop that has none anywhere.
pub fn Tree.span(network: Network) -> Tree {
  claim succeeds == every node in 0..network.nodes.size { is_connected(network, node) }
  claim if fails CutOff(cut_off) { are_cut_off_sections(network, cut_off.sections) }
  claim if succeeds { result.fits(network) }

  sections = cut_off_sections(network)
  if not sections.is_empty() { fail CutOff { sections } }

  links_at = open_links_at(network)
  var is_reached = network.nodes.map(node => node.is_reservoir())
  var is_chord = network.links.map(link => link.is_open())
  var candidates = Heap<Candidate>(), branches = List<Branch>()
  for at, node in network.nodes {
    invariant lead_outward(candidates.items(), network, is_reached)

    if node.is_reservoir() {
      add_candidates(edit candidates, network, at, links_at[at], 1)
    }
  }

  while candidates.pop(is_better) is some(best) {
    invariant is_reached.size == network.nodes.size and is_chord.size == network.links.size
    invariant lead_outward(candidates.items(), network, is_reached)
    invariant every at, node in network.nodes {
      if node.is_reservoir() { is_reached[at] }
    }

    invariant are_branches(branches, network)
    invariant every branch in branches { is_reached[branch.node] and is_reached[branch.parent] }
    invariant every at, link in network.links {
      is_chord[at] == (link.is_open() and not branches.any(branch => branch.link == at))
    }

    node = best.branch.node
    if is_reached[node] { continue }
    is_reached[node] = true
    is_chord[best.branch.link] = false
    branches.push(best.branch)
    add_candidates(edit candidates, network, node, links_at[node], best.depth + 1)
  }

  var chords = List<Size>()
  for link, flag in is_chord {
    invariant every chord in chords { chord < link and is_chord[chord] }
    invariant every at in 0..link {
      if is_chord[at] { chords.has(at) }
    }

    if flag { chords.push(link) }
  }

  Tree { branches, chords }
}

fn open_links_at(network: Network) -> List<List<Size>> {
  claim result.size == network.nodes.size
  claim every node in 0..result.size {
    every at in result[node] { is_open_at(network, at, node) }
  }

  var links_at = List.filled(network.nodes.size, List<Size>())
  for at, link in network.links {
    if not link.is_open() { continue }
    links_at[link.from].push(at)
    links_at[link.to].push(at)
  }

  links_at
}

fn add_candidates(
  edit candidates: Heap<Candidate>,
  network: Network,
  parent: Size,
  links: [Size],
  depth: Int,
) {
  proved require every at in links { is_open_at(network, at, parent) }
  claim every added in candidates.items() {
    (added.branch.parent == parent and is_along_link(added.branch, network))
      or any earlier in (old candidates).items() { earlier.branch == added.branch }
  }

  for at in links {
    link = network.links[at]
    branch = Branch { node: link.other_end(parent), link: at, parent }
    candidates.push(Candidate { resistance: link.resistance(), depth, branch }, is_better)
  }
}

pub fn Tree.links(self) -> List<Size> { @branches.map(branch => branch.link) }

// Keeps the chords' flows, and sets the tree's so that every junction balances.
pub fn Tree.balance(self, network: Network, demands: [F64], edit flows: [F64]) {
  proved require @fits(network)
  claim if stay_dry(network, old flows) { stay_dry(network, flows) }

  var needs = copy demands
  for chord in @chords {
    needs[network.links[chord].from] += flows[chord]
    needs[network.links[chord].to] -= flows[chord]
  }

  for branch in reverse @branches {
    need = needs[branch.node]
    flows[branch.link] = if network.links[branch.link].to == branch.node { need } else { -need }
    needs[branch.parent] += need
  }
}

// Returns each node's head, found by following each link's loss out from the reservoirs.
pub fn Tree.heads(self, network: Network, losses: [F64]) -> List<F64> {
  proved require @fits(network)
  claim @follows(network, losses, result)

  var heads = network.nodes.map(node => if node.kind is :reservoir(level) { level } else { 0.0 })
  for branch in @branches {
    loss = losses[branch.link]
    is_outward = network.links[branch.link].to == branch.node
    heads[branch.node] = heads[branch.parent] - if is_outward { loss } else { -loss }
  }

  heads
}

// The links in order from `start` to `end`. For a loop those are the same node, and otherwise
// they're two reservoirs.
pub data Route { start: Size, end: Size, links: List<Size> }

pub fn Tree.route_closed_by(self, network: Network, chord: Size) -> Route {
  require @chords.has(chord)

  claim result.links.has(chord)

  var start = network.links[chord].from, end = network.links[chord].to
  var before = List<Size>(), after = List<Size>()

  // Both ends climb toward their reservoirs, and stop early if they meet.
  for branch in reverse @branches {
    if start == end { break }
    if branch.node == start {
      before.push(branch.link)
      start = branch.parent
    } else if branch.node == end {
      after.push(branch.link)
      end = branch.parent
    }
  }

  before.reverse()
  before.push(chord)
  Route { start, end, links: before + after }
}

// What the claims say of a tree.

// Its branches lead out from the reservoirs, and its chords are all the other open links.
pub spec fn Tree.fits(self, network: Network) -> Bool {
  are_branches(@branches, network)
    and (every chord in @chords {
      chord < network.links.size and network.links[chord].is_open()
    })
    and every at, link in network.links {
      if link.is_open() {
        @chords.has(at) != @branches.any(branch => branch.link == at)
      }
    }
}

// Each branch leads along an open link to a junction that no earlier one touches.
spec fn are_branches(branches: [Branch], network: Network) -> Bool {
  every at, branch in branches {
    is_along_link(branch, network)
      and not network.nodes[branch.node].is_reservoir()
      and branch.node != branch.parent
      and every earlier in 0..at {
        branches[earlier].node != branch.node and branches[earlier].parent != branch.node
      }
  }
}

spec fn is_along_link(branch: Branch, network: Network) -> Bool {
  branch.node < network.nodes.size
    and branch.parent < network.nodes.size
    and is_open_at(network, branch.link, branch.parent)
    and branch.node == network.links[branch.link].other_end(branch.parent)
}

spec fn is_open_at(network: Network, at: Size, node: Int) -> Bool {
  at < network.links.size
    and network.links[at].is_open()
    and (network.links[at].from == node or network.links[at].to == node)
}

spec fn lead_outward(candidates: [Candidate], network: Network, is_reached: [Bool]) -> Bool {
  every candidate in candidates {
    is_along_link(candidate.branch, network) and is_reached.get(candidate.branch.parent) == true
  }
}

// The reservoirs keep their levels, and the head changes by its link's loss along each branch.
pub spec fn Tree.follows(self, network: Network, losses: [F64], heads: [F64]) -> Bool {
  follow_branches(@branches, network, losses, heads)
}

spec fn follow_branches(branches: [Branch], network: Network, losses: [F64], heads: [F64]) -> Bool {
  keep_levels(network, heads) and every branch in branches {
    is_along_link(branch, network)
      and branch.link < losses.size
      and identical(
        heads[branch.node],
        heads[branch.parent]
          - if network.links[branch.link].to == branch.node {
            losses[branch.link]
          } else {
            -losses[branch.link]
          },
      )
  }
}
