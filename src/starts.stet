// Chooses where the Newton iteration starts.
//
// If every pump's head falls as its flow rises, there's only one answer, though the iteration can
// be caught on a table's corners before it gets there. A hump in a table can add other answers, in
// which the pump surges or runs backward, and the iteration goes to whichever it meets first.
import ./network { Network }
import ./newton { Run, Runner }
import ./progress
import ./tables
import ./tree { Tree }

pub fn find_flows(runner: Runner, network: Network, tree: Tree) -> Run {
  proved require tree.fits(network)
  claim result.is_damped(network, tree, runner.max_iterations)

  if flows_beyond_humps(runner, network, tree) is some(start) {
    return runner.iterate(network, tree, start)
  }

  iterate_past_corners(runner, network, tree)
}

// Makes the one or two runs that the method calls for, and keeps the better.
fn iterate_past_corners(runner: Runner, network: Network, tree: Tree) -> Run {
  proved require tree.fits(network)
  claim result.is_damped(network, tree, runner.max_iterations)

  tactic = runner.method.tactic(tables.shape_of(network))
  first = match tactic.first {
    :guess => runner.iterate(network, tree)
    :rest => runner.iterate_after(:descent, network, tree, List.filled(network.links.size, 0.0))
  }

  if not progress.deserves_second_run(first) { return first }
  second = match tactic.second {
    some(:slide) => runner.iterate_after(:slide, network, tree, none)
    some(:descent) => runner.iterate_after(:descent, network, tree, first.flows)
    none => return first
  }

  if second.last_error() < first.last_error() { second } else { first }
}

// Solves the network with its humps cut off. Returns none unless that leaves each pump beyond its
// hump, since from anywhere else the iteration would have a hump to climb over.
fn flows_beyond_humps(runner: Runner, network: Network, tree: Tree) -> List<F64>? {
  proved require tree.fits(network)

  cut = tables.cut_at_humps(network)
  if cut == network { return none }
  run = iterate_past_corners(runner, cut, tree)
  is_real = cut.head_losses(run.flows) == network.head_losses(run.flows)
  if run.ending == :settled and is_real { run.flows } else { none }
}
