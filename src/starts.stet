// Chooses where the Newton iteration starts.
//
// If every pump's head falls as its flow rises, there's only one answer, and any start will do.
// A hump in a table can add others, in which the pump surges or runs backward, and the iteration
// goes to whichever it meets first. A level stretch has corners, where it can be caught.
import ./network { Network }
import ./newton { Run }
import ./tree { Tree }

pub fn find_flows(
  network: Network,
  tree: Tree,
  demands: [F64],
  target: F64,
  max_iterations: Size,
) -> Run {
  proved require tree.fits(network)
  claim result.is_damped(network, tree, max_iterations)

  if flows_beyond_humps(network, tree, demands, target, max_iterations) is some(start) {
    return newton.iterate(network, tree, demands, target, max_iterations, start)
  }

  iterate_past_corners(network, tree, demands, target, max_iterations)
}

// Starts once more if the first run doesn't settle on stepped tables, and keeps the better run.
fn iterate_past_corners(
  network: Network,
  tree: Tree,
  demands: [F64],
  target: F64,
  max_iterations: Size,
) -> Run {
  proved require tree.fits(network)
  claim result.is_damped(network, tree, max_iterations)

  first = newton.iterate(network, tree, demands, target, max_iterations)
  if first.ending == :settled or not is_stepped(network) { return first }
  start = newton.slide(network, tree, demands, target, max_iterations)
  second = newton.iterate(network, tree, demands, target, max_iterations, start)
  if second.last_error() < first.last_error() { second } else { first }
}

// Some table has a level stretch, and none has a hump. Sliding off a hump would mostly end with its
// pump running backward, far outside its table, which is less use than a failure.
fn is_stepped(network: Network) -> Bool {
  pumps = network.links.filter_map(link => if link.kind is :pump(pump) { pump } else { none })
  pumps.any(pump => pump.has_level_stretch()) and pumps.all(pump => pump.last_rise() is none)
}

// Solves the network with its humps cut off. Returns none unless that leaves each pump beyond its
// hump, since from anywhere else the iteration would have a hump to climb over.
fn flows_beyond_humps(
  network: Network,
  tree: Tree,
  demands: [F64],
  target: F64,
  max_iterations: Size,
) -> List<F64>? {
  proved require tree.fits(network)

  falling = network.without_humps()
  if falling == network { return none }
  run = iterate_past_corners(falling, tree, demands, target, max_iterations)
  is_real = falling.head_losses(run.flows) == network.head_losses(run.flows)
  if run.ending == :settled and is_real { run.flows } else { none }
}
