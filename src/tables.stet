// The shapes of pump tables, and the simpler tables that the solver tries in place of awkward ones.
// Those only guide its search. An answer is always judged on the user's own tables.
import ./network { Link, Network, Pump, PumpPoint }

// Each gives the solver more trouble than the one before, and a table has the last that fits.
pub type Shape =
  | falling       // Each head is below the one before it.
  | level_later   // It has a level stretch, along which the flow doesn't change the head.
  | begins_level  // It can't hold back a higher lift, however fast it runs backward.
  | humped        // Its head rises somewhere, so there may be several answers.

// Returns the most troublesome shape among the pumps that are running.
pub fn shape_of(network: Network) -> Shape {
  var worst = Shape.falling
  for link in network.links {
    :pump(pump) = link.kind else continue
    shape = pump_shape(pump)
    if Int(shape) > Int(worst) { worst = shape }
  }

  worst
}

fn pump_shape(pump: Pump) -> Shape {
  if last_rise(pump) is not none { return :humped }
  for at in 1..pump.points.size {
    if not pump.points[at].head < pump.points[at - 1].head {
      return if at == 1 { :begins_level } else { :level_later }
    }
  }

  :falling
}

// Returns the position of the last point whose head is above the one before it.
fn last_rise(pump: Pump) -> Size? {
  for at in reverse 1..pump.points.size {
    if pump.points[at].head > pump.points[at - 1].head { return at }
  }

  none
}

pub fn has_hump(link: Link) -> Bool { link.kind is :pump(pump) and last_rise(pump) is not none }

// Whether it's a pump at a flow from which its head might rise.
pub fn is_short_of_hump(link: Link, flow: F64) -> Bool {
  :pump(pump) = link.kind else return false
  peak = last_rise(pump) else return false
  flow < pump.points[peak].flow or peak == pump.points.size - 1
}

// Returns the network with each table beginning after its last rise, if it ends lower than that.
pub fn cut_at_humps(network: Network) -> Network {
  links = network.links.map(link => {
    :pump(pump) = link.kind else return link
    Link { ..link, kind: :pump(cut_at_hump(pump)) }
  })

  Network { nodes: network.nodes, links: Frozen.of(links) }
}

fn cut_at_hump(pump: Pump) -> Pump {
  peak = last_rise(pump) else return pump
  if pump.points[peak].head == pump.points[pump.points.size - 1].head { return pump }
  Pump { points: pump.points[peak..] }
}

// These shapes may let a pump run backward without end, which misleads the search for stops.
pub fn Shape.needs_stand_in(self) -> Bool { self is :begins_level | :humped }

// Returns a stand-in for the network that shows which pumps stop. Its tables never rise with the
// flow, so it has only one answer, though they may have level stretches.
pub fn stand_in(network: Network, is_capped: [Bool]) -> Network {
  links = List.filled_by(network.links.size, at => {
    link = network.links[at]
    :pump(pump) = link.kind else return link
    if not pump_shape(pump).needs_stand_in() { return link }
    Link { ..link, kind: :pump(never_rising(pump, is_capped[at])) }
  })

  Network { nodes: network.nodes, links: Frozen.of(links) }
}

// Raises each point to the highest that follows it. So the pump is unchanged beyond its hump, and
// only stops if its lift is above its peak. If it's capped, no point is above its shutoff head.
fn never_rising(pump: Pump, is_capped: Bool) -> Pump {
  width = pump.width()
  var points = pump.points.filter(point => point.flow > 0.0)
  if points.is_empty() {
    points.push(PumpPoint { flow: width, head: pump.head_gain(width) })
  }

  points.insert(0, PumpPoint { flow: 0.0, head: pump.shutoff_head() })
  for at in reverse 1..points.size {
    points[at - 1].head = max(points[at - 1].head, points[at].head)
  }

  if is_capped {
    for edit point in points { point.head = min(point.head, pump.shutoff_head()) }
  }

  // A higher point below zero flow keeps it from beginning level. Any slope would do that isn't far
  // from those of real pumps.
  peak = points[0].head
  points.insert(0, PumpPoint { flow: -width, head: peak + max(peak.abs(), 1.0) })
  Pump { points }
}
