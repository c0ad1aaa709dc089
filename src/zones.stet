// Works out where pumps can take water if they only run forward, whatever the heads.
//
// Pipes and open valves carry any flow either way, so the nodes that they join act as one "zone".
// The reservoirs are all in one zone, which can give or take any amount. A pump can carry any flow
// forward, so this is a maximum flow between the zones.
import graph
import math
import ./network { Network }

// Which ways water may go through a pump.
pub type Passage = shut | one_way | two_way

// A zone is known by the position of its first node.
pub type Zones {
  pub readonly zone_of: List<Size>,
  pub readonly reservoirs: Size,
  pub readonly crossings: List<Crossing>,
  crossings_at: List<List<Crossing>>,
}

// The pump at position `link` leads from one zone to another.
pub data Crossing { link: Size, from: Size, to: Size }

// `flows` has an entry for each link, but only the crossings' are used. `needs` has what each zone
// still lacks, which is negative if it has water to get rid of.
pub data Routing { flows: List<F64>, needs: List<F64> }

pub table Want | sign: F64 {
  supply       | 1.0
  outlet       | -1.0
}

pub fn Zones.of(network: Network) -> Zones {
  source = network.nodes.find_where(node => node.is_reservoir())
    else panic("a network with nothing cut off has a reservoir")
  var groups = graph.UnionFind.new()
  for at, node in network.nodes {
    if node.is_reservoir() { _ = groups.union(source, at) }
  }

  for link in network.links {
    if link.kind is :pipe(_) | :open_valve { _ = groups.union(link.from, link.to) }
  }

  zone_of = groups.labels(network.nodes.size)
  var crossings = List<Crossing>(), crossings_at = List.filled(zone_of.size, List<Crossing>())
  for at, link in network.links {
    crossing = Crossing { link: at, from: zone_of[link.from], to: zone_of[link.to] }
    if link.kind is not :pump(_) | :stopped_pump(_) or crossing.from == crossing.to { continue }
    crossings.push(crossing)
    for end in [crossing.from, crossing.to] { crossings_at[end].push(crossing) }
  }

  Zones { reservoirs: zone_of[source], zone_of, crossings, crossings_at }
}

// Returns the routing in which no pump carries anything yet.
pub fn Zones.idle(self, network: Network, demands: [F64]) -> Routing {
  var members = List.filled(demands.size, List<F64>())
  for node, zone in @zone_of {
    if zone != @reservoirs { members[zone].push(demands[node]) }
  }

  Routing {
    flows: List.filled(network.links.size, 0.0),
    needs: members.map(own => math.exact_sum(own)),
  }
}

// Meets as much of every zone's need as the passages allow.
pub fn Zones.route(self, edit routing: Routing, passages: [Passage]) {
  for want in Want.all { _ = @serve(edit routing, passages, want, 0.0) }
}

// Meets as much of one kind of need as it can. Returns the zones that still want more than `limit`,
// with all those that they could turn to in vain.
pub fn Zones.serve(
  self,
  edit routing: Routing,
  passages: [Passage],
  want: Want,
  limit: F64,
) -> Set<Size> {
  var stuck = Set<Size>()
  for zone in 0..routing.needs.size {
    while routing.needs[zone] * want.sign > 0.0 and not stuck.has(zone) {
      (visits, has_found) = @search(routing, passages, want, zone, stuck)
      if has_found {
        @send(edit routing, want, visits)
      } else if routing.needs[zone] * want.sign > limit {
        stuck.extend(visits.map(visit => visit.zone))
      } else {
        break
      }
    }
  }

  stuck
}

// `step` is how the search got to `zone`, unless it began there.
data Visit { zone: Size, step: Step? }

// From the visit at position `previous`, through the pump `link`. Sending water that way changes
// the pump's flow by `sign` times as much, and there's only so much `room` to lower it.
data Step { previous: Size, link: Size, sign: F64, room: F64 }

// Searches breadth first for a zone that can help `start`. If there's one, it's the last visited.
fn Zones.search(
  self,
  routing: Routing,
  passages: [Passage],
  want: Want,
  start: Size,
  stuck: Set<Size>,
) -> (List<Visit>, Bool) {
  var visits: List<Visit> = [Visit { zone: start, step: none }]
  var seen = Set.of([start]), previous = 0
  while previous < visits.size {
    zone = visits[previous].zone
    for crossing in @crossings_at[zone] {
      link = crossing.link
      (next, sign) = if crossing.to == zone {
        (crossing.from, want.sign)
      } else {
        (crossing.to, -want.sign)
      }

      room = match passages[link] {
        :shut => 0.0
        :one_way if sign < 0.0 => routing.flows[link]
        :one_way | :two_way => F64.infinity()
      }

      if not room > 0.0 or stuck.has(next) or not seen.add(next) { continue }
      visits.push(Visit { zone: next, step: Step { previous, link, sign, room } })
      if next == @reservoirs or routing.needs[next] * want.sign < 0.0 { return (visits, true) }
    }

    previous += 1
  }

  (visits, false)
}

// Sends as much as it can between the first zone that was visited and the last.
fn Zones.send(self, edit routing: Routing, want: Want, visits: [Visit]) {
  start = visits[0].zone
  end = visits[visits.size - 1].zone
  var amount = routing.needs[start].abs(), steps = List<Step>(), at = visits.size - 1
  if end != @reservoirs { amount = min(amount, routing.needs[end].abs()) }
  while visits[at].step is some(step) {
    amount = min(amount, step.room)
    steps.push(step)
    at = step.previous
  }

  for step in steps { routing.flows[step.link] += step.sign * amount }
  routing.needs[start] -= want.sign * amount
  if end != @reservoirs { routing.needs[end] += want.sign * amount }
}
