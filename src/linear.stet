// Solves a linear network, in which each edge's flow is its conductance times the drop in potential
// along it.
//
// This is sparse Gaussian elimination, in the form of the star-mesh transform. A pivot is found by
// adding up conductances and never by subtracting them, so an open valve beside a hair-thin pipe
// costs no accuracy.

// The work that depends only on the network's shape, and so is done once for all iterations.
pub type Plan {
  edges: List<(Size, Size)>,
  order: List<Size>,  // The free nodes, in the order in which they're eliminated.
  is_fixed: List<Bool>,
  later: List<List<Size>>,  // The neighbors that each node has left when its turn comes, in order.
}

// A fixed node stays at a potential of 0, and each other node needs some route to one.
pub fn Plan.new(take is_fixed: List<Bool>, take edges: List<(Size, Size)>) -> Plan {
  var neighbors = List.filled(is_fixed.size, Set<Size>())
  for (a, b) in edges {
    if is_fixed[a] or is_fixed[b] { continue }
    neighbors[a].add(b)
    neighbors[b].add(a)
  }

  // Taking the node with the fewest neighbors first keeps the matrix sparse.
  var waiting = Heap<(Size, Size)>(), is_done = copy is_fixed
  for node, around in neighbors { waiting.push((around.size, node), (a, b) => a < b) }

  var order = List<Size>(), later = List.filled(is_fixed.size, List<Size>())
  var clique = Set<Size>()
  while waiting.pop((a, b) => a < b) is some((degree, node)) {
    if is_done[node] or degree != neighbors[node].size { continue }
    is_done[node] = true
    order.push(node)

    // Removing a node joins its neighbors to each other, unless the last removal did so already.
    is_joined = clique.has(node) and degree == clique.size - 1
    clique = replace(edit neighbors[node], Set())
    later[node] = clique.keys()
    for other in later[node] {
      if not is_joined {
        neighbors[other].extend(later[node])
        neighbors[other].swap_remove(other)
      }

      neighbors[other].swap_remove(node)
      waiting.push((neighbors[other].size, other), (a, b) => a < b)
    }
  }

  var turn = List.filled(is_fixed.size, 0)
  for at, node in order { turn[node] = at }
  for edit nodes in later { nodes.sort_by_int(node => turn[node]) }
  Plan { edges, order, is_fixed, later }
}

// A node as it was when it was eliminated. `links` has the conductance to each of its later
// neighbors, `ground` is the conductance to the fixed nodes, and `total` is the sum of them all.
type Star { links: List<F64> = [], ground: F64 = 0.0, total: F64 = 0.0, supply: F64 = 0.0 }

// Returns the potentials at which the edges carry away what's supplied to each free node.
pub fn Plan.solve(self, conductances: [F64], supplies: [F64]) -> List<F64> {
  require conductances.size == @edges.size, supplies.size == @is_fixed.size

  stars = @eliminate(conductances, supplies)
  var potentials = List.filled(@is_fixed.size, 0.0)
  for node in reverse @order {
    star = stars[node]
    var inflow = star.supply
    for at, other in @later[node] { inflow += star.links[at] * potentials[other] }
    potentials[node] = inflow / star.total
  }

  potentials
}

fn Plan.eliminate(self, conductances: [F64], supplies: [F64]) -> List<Star> {
  count = @is_fixed.size
  var edges_at = List.filled(count, List<(Size, F64)>())
  for at, (a, b) in @edges {
    edges_at[a].push((b, conductances[at]))
    edges_at[b].push((a, conductances[at]))
  }

  // earlier[node] has each eliminated neighbor, with node's position in that one's `later`.
  var earlier = List.filled(count, List<(Size, Size)>())
  var stars = List.filled(count, Star {})

  // This gathers one node's conductances. An entry is cleared when it's read, and those of nodes
  // that are already eliminated are never read again.
  var row = List.filled(count, 0.0)
  for node in @order {
    var star = Star { supply: supplies[node] }
    for (other, conductance) in edges_at[node] {
      if @is_fixed[other] { star.ground += conductance } else { row[other] += conductance }
    }

    for (removed, position) in replace(edit earlier[node], []) {
      source = stars[removed]
      others = @later[removed]
      share = source.links[position] / source.total
      star.ground += share * source.ground
      star.supply += share * source.supply
      for at in position + 1..others.size { row[others[at]] += share * source.links[at] }
    }

    star.total = star.ground
    for position, other in @later[node] {
      star.links.push(row[other])
      star.total += row[other]
      row[other] = 0.0
      earlier[other].push((node, position))
    }

    stars[node] = star
  }

  stars
}
