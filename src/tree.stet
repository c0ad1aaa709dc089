// Finds a network's loops, by way of a spanning tree.
//
// The tree reaches each junction from one reservoir by one route. Every other open link is a
// "chord", which closes either a loop or a path between two reservoirs. Whatever the chords carry,
// there's just one set of flows in the tree that balances every junction.
import ./network { Network }
import ./routes { is_supplied }
import ./sections { Section, are_cut_off_sections, cut_off_sections }

// Only a network with no section cut off has a Tree, and nothing can be solved without one.
pub type Tree {
  branches: List<Branch>,  // Each comes after its parent's.
  pub readonly chords: List<Size>,
}

// `link` joins the junction `node` to `parent`, which is one step nearer to a reservoir.
data Branch { node: Size, link: Size, parent: Size }

pub data CutOff { sections: List<Section> }

data Candidate { resistance: F64, depth: Int, branch: Branch }

fn is_better(a: Candidate, b: Candidate) -> Bool {
  if a.resistance != b.resistance { return a.resistance < b.resistance }
  (a.depth, a.branch.link) < (b.depth, b.branch.link)
}

// Grows the tree of least resistance, by Prim's algorithm. That makes each chord the most resistant
// link in its loop, which the solver relies on: loops then disturb each other little, and a chord
// with no resistance closes a loop that has none anywhere.
pub fn Tree.span(network: Network) -> Tree {
  claim succeeds == every node in 0..network.nodes.size { is_supplied(network, node) }
  claim if fails CutOff(cut_off) { are_cut_off_sections(network, cut_off.sections) }

  sections = cut_off_sections(network)
  if not sections.is_empty() { fail CutOff { sections } }

  links_at = open_links_at(network)
  var is_reached = network.nodes.map(node => node.is_reservoir())
  var is_chord = network.links.map(link => link.is_open())
  var candidates = Heap<Candidate>(), branches = List<Branch>()
  for at, node in network.nodes {
    if node.is_reservoir() {
      add_candidates(edit candidates, network, at, links_at[at], 1)
    }
  }

  while candidates.pop(is_better) is some(best) {
    node = best.branch.node
    if is_reached[node] { continue }
    is_reached[node] = true
    is_chord[best.branch.link] = false
    branches.push(best.branch)
    add_candidates(edit candidates, network, node, links_at[node], best.depth + 1)
  }

  var chords = List<Size>()
  for link, flag in is_chord {
    if flag { chords.push(link) }
  }

  Tree { branches, chords }
}

fn open_links_at(network: Network) -> List<List<Size>> {
  var links_at = List.filled(network.nodes.size, List<Size>())
  for at, link in network.links {
    if not link.is_open() { continue }
    links_at[link.from].push(at)
    links_at[link.to].push(at)
  }

  links_at
}

fn add_candidates(
  edit candidates: Heap<Candidate>,
  network: Network,
  parent: Size,
  links: [Size],
  depth: Int,
) {
  for at in links {
    link = network.links[at]
    branch = Branch { node: link.other_end(parent), link: at, parent }
    candidates.push(Candidate { resistance: link.resistance(), depth, branch }, is_better)
  }
}

pub fn Tree.links(self) -> List<Size> { @branches.map(branch => branch.link) }

// Keeps the chords' flows, and sets the tree's so that every junction balances.
pub fn Tree.balance(self, network: Network, demands: [F64], edit flows: [F64]) {
  var needs = copy demands
  for chord in @chords {
    needs[network.links[chord].from] += flows[chord]
    needs[network.links[chord].to] -= flows[chord]
  }

  for branch in reverse @branches {
    need = needs[branch.node]
    flows[branch.link] = if network.links[branch.link].to == branch.node { need } else { -need }
    needs[branch.parent] += need
  }
}

// Returns each node's head, found by following each link's loss out from the reservoirs.
pub fn Tree.heads(self, network: Network, losses: [F64]) -> List<F64> {
  var heads = network.nodes.map(node => if node.kind is :reservoir(level) { level } else { 0.0 })
  for branch in @branches {
    loss = losses[branch.link]
    is_outward = network.links[branch.link].to == branch.node
    heads[branch.node] = heads[branch.parent] - if is_outward { loss } else { -loss }
  }

  heads
}

// The links in order from `start` to `end`. For a loop those are the same node, and otherwise
// they're two reservoirs.
pub data Route { start: Size, end: Size, links: List<Size> }

pub fn Tree.route_closed_by(self, network: Network, chord: Size) -> Route {
  require @chords.has(chord)

  var start = network.links[chord].from, end = network.links[chord].to
  var before = List<Size>(), after = List<Size>()

  // Both ends climb toward their reservoirs, and stop early if they meet.
  for branch in reverse @branches {
    if start == end { break }
    if branch.node == start {
      before.push(branch.link)
      start = branch.parent
    } else if branch.node == end {
      after.push(branch.link)
      end = branch.parent
    }
  }

  before.reverse()
  before.push(chord)
  Route { start, end, links: before + after }
}
