// The head that each kind of link loses, as README.md states it. The claims are written in these
// terms, so this mustn't call the solver's own formulas, or a slip in one would change both.
import ./network { Link, Network, Pipe, Pump, PumpPoint, Scenario }

// The head at the link's `from` end, less the head at its `to` end.
pub spec fn head_lost(link: Link, flow: F64) -> F64 {
  match link.kind {
    :pipe(pipe) => pipe_loss(pipe, flow)
    :pump(pump) => -pump_gain(pump.points, flow)
    :stopped_pump(_) | :open_valve | :closed_valve => 0.0
  }
}

// How far the lift across a stopped pump is below its head at zero flow.
pub spec fn lift_shortfall(pump: Pump, from_head: F64, to_head: F64) -> F64 {
  pump_gain(pump.points, 0.0) - (to_head - from_head)
}

// The two have the same nodes and links, but a pump that runs in one may be stopped in the other.
pub spec fn differ_only_in_stops(network: Network, other: Network) -> Bool {
  identical(network.nodes, other.nodes)
    and network.links.size == other.links.size
    and every at in 0..network.links.size { is_same_link(network.links[at], other.links[at]) }
}

spec fn is_same_link(link: Link, other: Link) -> Bool {
  link.name == other.name and link.from == other.from and link.to == other.to and match link.kind {
    :pump(pump) | :stopped_pump(pump) =>
      other.kind is :pump(same) | :stopped_pump(same) and identical(pump, same)
    :pipe(_) | :open_valve | :closed_valve => identical(link.kind, other.kind)
  }
}

// `edited` has the scenario's levels, and its closed links are closed valves. Nothing else differs.
pub spec fn is_edited_to_match(network: Network, scenario: Scenario, edited: Network) -> Bool {
  edited.nodes.size == network.nodes.size
    and edited.links.size == network.links.size
    and (every at, node in edited.nodes {
      node.name == network.nodes[at].name and match scenario.levels.get(at) {
        some(level) => node.kind is :reservoir(same) and identical(same, level)
        none => identical(node.kind, network.nodes[at].kind)
      }
    })
    and every at, link in edited.links {
      written = network.links[at]
      link.name == written.name
        and link.from == written.from
        and link.to == written.to
        and match scenario.states.get(at) {
          some(:closed) => link.kind is :closed_valve
          some(:open) => link.kind is :open_valve
          none => identical(link.kind, written.kind)
        }
    }
}

pub spec fn are_losses(network: Network, flows: [F64], losses: [F64]) -> Bool {
  losses.size == network.links.size and flows.size >= losses.size and every at in 0..losses.size {
    identical(losses[at], head_lost(network.links[at], flows[at]))
  }
}

// COEFFICIENT × |flow|^EXPONENT, in the direction of the flow.
spec fn pipe_loss(pipe: Pipe, flow: F64) -> F64 {
  if flow < 0.0 {
    -(pipe.coefficient * (-flow).pow(pipe.exponent))
  } else {
    pipe.coefficient * flow.abs().pow(pipe.exponent)
  }
}

// The straight line through the two ends of the flow's segment.
spec fn pump_gain(points: [PumpPoint], flow: F64) -> F64 {
  if points.size < 2 { return F64.nan() }
  left = points[segment_for(points, flow)]
  right = points[segment_for(points, flow) + 1]
  left.head + (right.head - left.head) / (right.flow - left.flow) * (flow - left.flow)
}

// The last segment that begins at or below the flow, or else the first.
pub spec fn segment_for(points: [PumpPoint], flow: F64) -> Int {
  claim 0 <= result <= max(points.size - 2, 0)
  claim result == 0 or points[result].flow <= flow
  claim every at in result + 1..points.size - 1 { not points[at].flow <= flow }

  if points.size <= 2 { return 0 }
  last = points.size - 2
  if points[last].flow <= flow { last } else { segment_for(points[..points.size - 1], flow) }
}

// Closed valves and stopped pumps carry nothing.
pub spec fn stay_dry(network: Network, flows: [F64]) -> Bool {
  flows.size == network.links.size and every at in 0..flows.size {
    if network.links[at].kind is :closed_valve | :stopped_pump(_) { flows[at] == 0.0 }
  }
}

// No pump runs backward.
pub spec fn run_forward(network: Network, flows: [F64]) -> Bool {
  flows.size == network.links.size and every at in 0..flows.size {
    if network.links[at].kind is :pump(_) { not flows[at] < 0.0 }
  }
}

// The head at each reservoir is its level.
pub spec fn keep_levels(network: Network, heads: [F64]) -> Bool {
  heads.size == network.nodes.size and every node in 0..heads.size {
    if network.nodes[node].kind is :reservoir(level) { heads[node] == level }
  }
}

// What follows checks those formulas against what an engineer would expect of them.

// It doesn't matter which way a pipe was drawn.
pub proof fn reversed_flow_reverses_loss(link: Link, flow: F64) {
  require link.kind is :pipe(_), flow > 0.0

  claim identical(head_lost(link, -flow), -head_lost(link, flow))
}

// Between two neighboring points of its table, a pump gains no more than the higher of their heads
// and no less than the lower, and at the first it gains just what the table says.
pub proof fn pump_follows_its_table(pump: Pump, at: Size, flow: F64) {
  require at + 1 < pump.points.size, pump.points[at].flow <= flow < pump.points[at + 1].flow
  require are_moderate(pump.points[at], pump.points[at + 1])

  spec left = pump.points[at]
  spec right = pump.points[at + 1]
  spec gain = pump_gain(pump.points, flow)
  claim min(left.head, right.head) - 1e-9 <= gain <= max(left.head, right.head) + 1e-9
  claim if flow == left.flow { gain == left.head }

  prove segment_for(pump.points, flow) == at
  line_is_between(left, right, flow)
}

spec fn are_moderate(left: PumpPoint, right: PumpPoint) -> Bool {
  left.head.abs() <= 1e4
    and right.head.abs() <= 1e4
    and left.flow.abs() <= 1e9
    and right.flow.abs() <= 1e9
    and right.flow - left.flow >= 1e-9
}

proof fn line_is_between(left: PumpPoint, right: PumpPoint, flow: F64) {
  require are_moderate(left, right), left.flow <= flow < right.flow

  spec rise = right.head - left.head
  spec share = rise / (right.flow - left.flow) * (flow - left.flow)
  claim min(left.head, right.head) - 1e-9 <= left.head + share <= max(left.head, right.head) + 1e-9
  claim if flow == left.flow { left.head + share == left.head }

  prove 0.0 <= flow - left.flow <= right.flow - left.flow
}
