// Walks a route link by link, without the tree's heads.
import ./network { Network }
import ./tree { Route }

// `bulk` is the sum of the sizes of the losses on the way, which sets how much they can round.
pub data Walk { miss: F64, bulk: F64 }

// Returns none unless the route is a loop, or a path between reservoirs, that repeats no link.
pub fn walk(network: Network, flows: [F64], route: Route) -> Walk? {
  if Set.of(route.links).size != route.links.size or route.links.is_empty() { return none }
  var here = route.start, lost = 0.0, bulk = 0.0
  for at in route.links {
    link = network.links[at]
    if not link.is_open() or (link.from != here and link.to != here) { return none }
    loss = link.head_loss(flows[at])
    lost += if link.from == here { loss } else { -loss }
    bulk += loss.abs()
    here = link.other_end(here)
  }

  if here != route.end { return none }
  if here == route.start { return Walk { miss: lost.abs(), bulk } }
  :reservoir(first) = network.nodes[route.start].kind else return none
  :reservoir(last) = network.nodes[here].kind else return none
  Walk { miss: (first - last - lost).abs(), bulk }
}

pub fn Walk.agrees_with(self, miss: F64) -> Bool { @miss.is_near(miss, 1e-9 * (1.0 + @bulk)) }
