// Chooses where the Newton iteration starts.
//
// If every pump's head falls as its flow rises, there's only one answer, and any start leads to it.
// A hump in a table can add others, in which the pump surges or runs backward, and the iteration
// goes to whichever it meets first.
import ./network { Network }
import ./newton { Run }
import ./tree { Tree }

pub fn find_flows(
  network: Network,
  tree: Tree,
  demands: [F64],
  target: F64,
  max_iterations: Size,
) -> Run {
  proved require tree.fits(network)
  claim result.is_damped(network, tree, max_iterations)

  start = flows_beyond_humps(network, tree, demands, target, max_iterations)
  newton.iterate(network, tree, demands, target, max_iterations, start)
}

// Solves the network with its humps cut off. Returns none unless that leaves each pump beyond its
// hump, since from anywhere else the iteration would have a hump to climb over.
fn flows_beyond_humps(
  network: Network,
  tree: Tree,
  demands: [F64],
  target: F64,
  max_iterations: Size,
) -> List<F64>? {
  proved require tree.fits(network)

  falling = network.without_humps()
  if falling == network { return none }
  run = newton.iterate(falling, tree, demands, target, max_iterations)
  is_real = falling.head_losses(run.flows) == network.head_losses(run.flows)
  if run.ending == :settled and is_real { run.flows } else { none }
}
