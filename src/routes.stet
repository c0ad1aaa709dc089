// What the claims mean by a loop, a path, or being cut off. None of this is built into the program.
import ./laws { head_lost }
import ./network { Link, Network }

// These open links lead from `start` to `end` in this order. Each may be followed either way.
pub spec fn is_route(links: [Link], start: Int, route: [Size], end: Int) -> Bool {
  last = route.last() else return start == end
  if last >= links.size or links[last].kind is :closed_valve | :stopped_pump(_) { return false }
  if links[last].to != end and links[last].from != end { return false }
  is_route(links, start, route[..route.size - 1], far_end(links[last], end))
}

pub spec fn far_end(link: Link, node: Int) -> Size {
  if link.to == node { link.from } else { link.to }
}

pub spec fn has_no_repeats(route: [Size]) -> Bool {
  every later in 0..route.size {
    every earlier in 0..later { route[earlier] != route[later] }
  }
}

// The head at the end of a route, for someone who sets out with `first_head` and takes off each
// link's loss in turn.
pub spec fn head_left(
  links: [Link],
  flows: [F64],
  first_head: F64,
  route: [Size],
  end: Int,
) -> F64 {
  last = route.last() else return first_head
  if last >= links.size or last >= flows.size { return F64.nan() }
  link = links[last]
  before = head_left(links, flows, first_head, route[..route.size - 1], far_end(link, end))
  if link.to == end {
    before - head_lost(link, flows[last])
  } else {
    before + head_lost(link, flows[last])
  }
}

// A proof's lists can be of any size inside this.
pub spec data AnyRoute { links: List<Size> }

pub spec fn are_joined(links: [Link], start: Int, end: Int) -> Bool {
  any route: AnyRoute { is_route(links, start, route.links, end) }
}

// Some route joins this node to a reservoir, so it isn't cut off. The route may go backward through
// a pump, so that doesn't mean that water can get here, which is `feeds.is_fed`.
pub spec fn is_connected(network: Network, node: Int) -> Bool {
  any source in 0..network.nodes.size {
    network.nodes[source].kind is :reservoir(_) and are_joined(network.links, source, node)
  }
}

pub proof fn is_joined_to_itself(links: [Link], node: Int) {
  claim are_joined(links, node, node)

  route_joins(links, node, AnyRoute { links: [] }, node)
}

// Whatever reaches one end of an open link reaches the other.
pub proof fn open_link_joins(links: [Link], at: Size, start: Int) {
  require at < links.size, links[at].kind is not :closed_valve | :stopped_pump(_)

  claim are_joined(links, start, links[at].from) == are_joined(links, start, links[at].to)

  prove every route: AnyRoute {
    if is_route(links, start, route.links, links[at].from) {
      are_joined(links, start, links[at].to)
    }
  } by {
    route_joins(links, start, AnyRoute { links: route.links + [at] }, links[at].to)
  }

  prove every route: AnyRoute {
    if is_route(links, start, route.links, links[at].to) {
      are_joined(links, start, links[at].from)
    }
  } by {
    route_joins(links, start, AnyRoute { links: route.links + [at] }, links[at].from)
  }
}

proof fn route_joins(links: [Link], start: Int, route: AnyRoute, end: Int) {
  require is_route(links, start, route.links, end)

  claim are_joined(links, start, end)
}
