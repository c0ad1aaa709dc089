// What the claims mean by a loop, a path, or being cut off. None of this is built into the program.
import ./laws { head_lost }
import ./network { Link }

// These open links lead from `start` to `end` in this order. Each may be followed either way.
pub spec fn is_route(links: [Link], start: Int, route: [Size], end: Int) -> Bool {
  last = route.last() else return start == end
  if last >= links.size or links[last].kind is :closed_valve { return false }
  if links[last].to != end and links[last].from != end { return false }
  is_route(links, start, route[..route.size - 1], far_end(links[last], end))
}

pub spec fn far_end(link: Link, node: Int) -> Size {
  if link.to == node { link.from } else { link.to }
}

pub spec fn has_no_repeats(route: [Size]) -> Bool {
  every later in 0..route.size {
    every earlier in 0..later { route[earlier] != route[later] }
  }
}

// The head at the end of a route, for someone who sets out with `first_head` and takes off each
// link's loss in turn.
pub spec fn head_left(
  links: [Link],
  flows: [F64],
  first_head: F64,
  route: [Size],
  end: Int,
) -> F64 {
  last = route.last() else return first_head
  if last >= links.size or last >= flows.size { return F64.nan() }
  link = links[last]
  before = head_left(links, flows, first_head, route[..route.size - 1], far_end(link, end))
  if link.to == end {
    before - head_lost(link, flows[last])
  } else {
    before + head_lost(link, flows[last])
  }
}
