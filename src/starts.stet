// Chooses where the Newton iteration starts.
//
// If every pump's head falls as its flow rises, there's only one answer, though the iteration can
// be caught on a table's corners before it gets there. A hump in a table can add other answers, in
// which the pump surges or runs backward, and the iteration goes to whichever it meets first.
import ./network { Network }
import ./newton { Run }
import ./tree { Tree }

pub fn find_flows(
  network: Network,
  tree: Tree,
  demands: [F64],
  target: F64,
  max_iterations: Size,
) -> Run {
  proved require tree.fits(network)
  claim result.is_damped(network, tree, max_iterations)

  if flows_beyond_humps(network, tree, demands, target, max_iterations) is some(start) {
    return newton.iterate(network, tree, demands, target, max_iterations, start)
  }

  iterate_past_corners(network, tree, demands, target, max_iterations)
}

// Starts once more if the first run is caught, and keeps the better run.
fn iterate_past_corners(
  network: Network,
  tree: Tree,
  demands: [F64],
  target: F64,
  max_iterations: Size,
) -> Run {
  proved require tree.fits(network)
  claim result.is_damped(network, tree, max_iterations)

  first = newton.iterate(network, tree, demands, target, max_iterations)

  // Sliding off a hump would mostly end with its pump running backward, far outside its table,
  // which is less use than a failure.
  if not is_caught(first) or network.links.any(link => link.has_hump()) { return first }
  start = newton.slide(network, tree, demands, target, max_iterations)
  second = newton.iterate(network, tree, demands, target, max_iterations, start)
  if second.last_error() < first.last_error() { second } else { first }
}

// A run that's out of iterations wasn't caught if it took off a tenth of its error per step.
fn is_caught(run: Run) -> Bool {
  match run.ending {
    :settled => false
    :stalled => true
    :out_of_iterations => run.last_error() > run.first_error * 0.9.pow(F64(run.steps.size))
  }
}

// Solves the network with its humps cut off. Returns none unless that leaves each pump beyond its
// hump, since from anywhere else the iteration would have a hump to climb over.
fn flows_beyond_humps(
  network: Network,
  tree: Tree,
  demands: [F64],
  target: F64,
  max_iterations: Size,
) -> List<F64>? {
  proved require tree.fits(network)

  falling = network.without_humps()
  if falling == network { return none }
  run = iterate_past_corners(falling, tree, demands, target, max_iterations)
  is_real = falling.head_losses(run.flows) == network.head_losses(run.flows)
  if run.ending == :settled and is_real { run.flows } else { none }
}
