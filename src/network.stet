// A pipe network, and the laws that turn a link's flow into head lost. The units are the user's.
import ./laws

pub data Node { name: Text, kind: NodeKind }
pub type NodeKind = junction(elevation: F64) | reservoir(level: Level)
pub type Level = F64 where it.is_finite()

// `from` and `to` are positions in the network's nodes. A positive flow runs from `from` to `to`.
pub data Link { name: Text, from: Size, to: Size, kind: LinkKind }

// A file has no stopped pumps. The solver stops them, in a copy of the network for each scenario.
pub type LinkKind = pipe(Pipe) | pump(Pump) | stopped_pump(Pump) | open_valve | closed_valve

pub data Pipe { coefficient: F64, exponent: F64 }

pub data Pump { points: List<PumpPoint> }
  where points.size >= 2 and every at in 1..points.size { points[at - 1].flow < points[at].flow }

pub data PumpPoint { flow: F64, head: F64 }

// Each scenario keeps the network that it ran, so the lists are shared between copies.
pub data Network { nodes: Frozen<List<Node>>, links: Frozen<List<Link>> }
  where every link in links { link.from < nodes.size and link.to < nodes.size }

// There's a demand for each node, and a reservoir's is 0. The maps have just the links and the
// reservoirs that the scenario sets, by their positions.
pub data Scenario {
  name: Text,
  demands: List<F64>,
  states: Map<Size, LinkState> = Map(),
  levels: Map<Size, Level> = Map(),
}

pub type LinkState = open | closed

pub fn Scenario.sets_only_demands(self) -> Bool { @states.is_empty() and @levels.is_empty() }

pub fn Node.is_reservoir(self) -> Bool { @kind is :reservoir(_) }

pub fn Link.is_open(self) -> Bool { @kind is not :closed_valve | :stopped_pump(_) }

pub fn Link.is_stopped(self) -> Bool { @kind is :stopped_pump(_) }

pub fn Link.other_end(self, node: Size) -> Size {
  if node == @from { @to } else { @from }
}

// Returns the head at `from` less the head at `to`. The flow doesn't set that for a link that isn't
// open, so callers have to leave those out.
pub fn Link.head_loss(self, flow: F64) -> F64 {
  claim identical(result, laws.head_lost(self, flow))

  match @kind {
    :pipe(pipe) => pipe.head_loss(flow)
    :pump(pump) => -pump.head_gain(flow)
    :stopped_pump(_) | :open_valve | :closed_valve => 0.0
  }
}

// Returns the network as the scenario sets it. A link of any kind that it closes becomes a closed
// valve, so the solver has only one kind of closed link to deal with.
pub fn Network.as_set_by(self, scenario: Scenario) -> Network {
  claim laws.is_edited_to_match(self, scenario, result)
  claim if scenario.sets_only_demands() { identical(result, self) }

  if scenario.sets_only_demands() { return self }
  nodes = List.filled_by(@nodes.size, at => {
    level = scenario.levels.get(at) else return @nodes[at]
    Node { ..@nodes[at], kind: :reservoir(level) }
  })

  links = List.filled_by(@links.size, at => {
    state = scenario.states.get(at) else return @links[at]
    Link { ..@links[at], kind: if state == :open { :open_valve } else { :closed_valve } }
  })

  Network { nodes: Frozen.of(nodes), links: Frozen.of(links) }
}

// Returns the network with the pumps that `is_stopped` marks stopped, and all its others running.
pub fn Network.with_stops(self, is_stopped: [Bool]) -> Network {
  claim laws.differ_only_in_stops(self, result)

  links = List.filled_by(@links.size, at => {
    link = @links[at]
    :pump(pump) | :stopped_pump(pump) = link.kind else return link
    Link { ..link, kind: if is_stopped[at] { :stopped_pump(pump) } else { :pump(pump) } }
  })

  Network { nodes: @nodes, links: Frozen.of(links) }
}

// Returns the positions of the links that pass the test.
pub fn Network.links_where(self, test: fn(Size) -> Bool) -> List<Size> {
  var positions = List<Size>()
  for at in 0..@links.size {
    if test(at) { positions.push(at) }
  }

  positions
}

pub fn Network.stopped_pumps(self) -> List<Size> { @links_where(at => @links[at].is_stopped()) }

// Returns the flows that the pumps' check valves let through.
pub fn Network.without_backflow(self, flows: [F64]) -> List<F64> {
  require flows.size == @links.size

  claim laws.run_forward(self, result)
  claim if laws.stay_dry(self, flows) { laws.stay_dry(self, result) }
  claim every at in 0..flows.size {
    identical(result[at], flows[at])
      or (@links[at].kind is :pump(_) and flows[at] <= 0.0 and result[at] == 0.0)
  }

  List.filled_by(flows.size, at => {
    if @links[at].kind is :pump(_) and flows[at] <= 0.0 { 0.0 } else { flows[at] }
  })
}

pub fn Network.head_losses(self, flows: [F64]) -> List<F64> {
  claim laws.are_losses(self, flows, result)

  List.filled_by(@links.size, at => @links[at].head_loss(flows[at]))
}

// Returns how far `head_loss` may be from the exact loss, beyond its own last digit or so. The flow
// and the link's numbers were rounded as they were read, and a steep curve magnifies that.
pub fn Link.loss_rounding(self, flow: F64) -> F64 {
  match @kind {
    :pipe(pipe) if flow != 0.0 => {
      magnification = pipe.exponent * (1.0 + flow.abs().ln().abs())
      F64.epsilon() / 2.0 * magnification * pipe.head_loss(flow).abs()
    }
    // A flow that reads as one of the table's may really be on the segment before it.
    :pump(pump) | :stopped_pump(pump) =>
      max(pump.gain_rounding(flow), pump.gain_rounding(flow.nextafter(F64.min_value())))
    :pipe(_) | :open_valve | :closed_valve => 0.0
  }
}

// Returns the derivative of `head_loss`.
pub fn Link.loss_slope(self, flow: F64) -> F64 {
  match @kind {
    :pipe(pipe) => pipe.coefficient * pipe.exponent * flow.abs().pow(pipe.exponent - 1.0)
    :pump(pump) => -pump.gain_slope(flow)
    :stopped_pump(_) | :open_valve | :closed_valve => 0.0
  }
}

// Friction opposes the flow, whichever way it runs.
pub fn Pipe.head_loss(self, flow: F64) -> F64 {
  loss = @coefficient * flow.abs().pow(@exponent)
  if flow < 0.0 { -loss } else { loss }
}

// Interpolates in the table. Beyond either end, it continues the segment at that end.
pub fn Pump.head_gain(self, flow: F64) -> F64 {
  @points[@segment_at(flow)].head + @gain_slope(flow) * (flow - @points[@segment_at(flow)].flow)
}

pub fn Pump.shutoff_head(self) -> F64 { @head_gain(0.0) }

// Returns the range of flows that the table covers.
pub fn Pump.width(self) -> F64 { @points[@points.size - 1].flow - @points[0].flow }

// Returns the head gained for each extra unit of flow, which is negative for most pumps.
fn Pump.gain_slope(self, flow: F64) -> F64 {
  segment = @segment_at(flow)
  left = @points[segment]
  right = @points[segment + 1]
  (right.head - left.head) / (right.flow - left.flow)
}

// An error in either end of a segment grows with the distance that the segment is continued.
fn Pump.gain_rounding(self, flow: F64) -> F64 {
  segment = @segment_at(flow)
  left = @points[segment]
  right = @points[segment + 1]
  reach = 1.0 + ((flow - left.flow) / (right.flow - left.flow)).abs()
  from_heads = 3.0 * (left.head.abs() + right.head.abs())
  from_flows = @gain_slope(flow).abs() * (left.flow.abs() + right.flow.abs())
  F64.epsilon() * reach * (from_heads + from_flows)
}

// Returns the position of the point that begins the segment for this flow.
fn Pump.segment_at(self, flow: F64) -> Size {
  claim result == laws.segment_for(@points, flow)

  @points[1..@points.size - 1].partition_point(point => point.flow <= flow)
}

pub fn Link.has_constant_loss(self) -> Bool {
  match @kind {
    :pipe(pipe) => pipe.coefficient == 0.0
    :pump(pump) => pump.points.all(point => point.head == pump.points[0].head)
    :stopped_pump(_) | :open_valve | :closed_valve => true
  }
}

// Returns a rough slope of head loss against flow, for use before any flow is known. It's 0 for a
// link with a constant loss, and for one whose slope is too small for the arithmetic.
pub fn Link.resistance(self) -> F64 {
  match @kind {
    // This is the slope from the origin to where the pipe loses one unit of head.
    :pipe(pipe) => pipe.coefficient.pow(1.0 / pipe.exponent)
    :pump(pump) => {
      first = pump.points[0]
      var spread = 0.0
      for point in pump.points { spread = max(spread, (point.head - first.head).abs()) }
      spread / (pump.points[pump.points.size - 1].flow - first.flow)
    }
    :stopped_pump(_) | :open_valve | :closed_valve => 0.0
  }
}

pub fn LinkKind.noun(self) -> Str {
  match self {
    :pipe(_) => "pipe"
    :pump(_) | :stopped_pump(_) => "pump"
    :open_valve | :closed_valve => "valve"
  }
}
