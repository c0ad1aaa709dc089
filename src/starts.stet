// Chooses where the Newton iteration starts.
//
// If every pump's head falls as its flow rises, there's only one answer, though the iteration can
// be caught on a table's corners before it gets there. A hump in a table can add other answers, in
// which the pump surges or runs backward, and the iteration goes to whichever it meets first.
import ./linear { Plan }
import ./methods { Method }
import ./network { Network }
import ./newton { Run }
import ./tables
import ./tree { Tree }

// Makes the runs of one solve. Each aims at an error of `target`.
pub data Runner {
  plan: read Plan,
  demands: [F64],
  target: F64,
  max_iterations: Size,
  method: Method,
}

pub fn Runner.find_flows(self, network: Network, tree: Tree) -> Run {
  proved require tree.fits(network)
  claim result.is_damped(network, tree, @max_iterations)

  if @flows_beyond_humps(network, tree) is some(start) { return @iterate(network, tree, start) }
  @iterate_past_corners(network, tree)
}

pub fn Runner.iterate(self, network: Network, tree: Tree, start: List<F64>? = none) -> Run {
  proved require tree.fits(network)
  claim result.is_damped(network, tree, @max_iterations)

  may_crawl = @method.tactic(tables.shape_of(network)).if_crawling == :go_on
  newton.iterate(network, tree, @plan, @demands, @target, @max_iterations, may_crawl, start)
}

// Makes the one or two runs that the method calls for, and keeps the better.
fn Runner.iterate_past_corners(self, network: Network, tree: Tree) -> Run {
  proved require tree.fits(network)
  claim result.is_damped(network, tree, @max_iterations)

  tactic = @method.tactic(tables.shape_of(network))
  first = match tactic.first {
    :guess => @iterate(network, tree)
    :rest => @descend(network, tree, List.filled(network.links.size, 0.0))
  }

  if not is_caught(first) { return first }
  second = match tactic.second {
    some(:slide) => @iterate(
      network,
      tree,
      newton.slide(network, tree, @plan, @demands, @target, @max_iterations),
    )
    some(:descent) => @descend(network, tree, first.flows)
    none => return first
  }

  if second.last_error() < first.last_error() { second } else { first }
}

// Returns the run that starts where a descent from these flows ends, or from a guess if none.
pub fn Runner.descend(self, network: Network, tree: Tree, flows: List<F64>?) -> Run {
  proved require tree.fits(network)
  claim result.is_damped(network, tree, @max_iterations)

  start = newton.descend(network, tree, @plan, @demands, @target, @max_iterations, flows)
  @iterate(network, tree, start)
}

// A run that's out of iterations wasn't caught if it took off a tenth of its error per step.
fn is_caught(run: Run) -> Bool {
  match run.ending {
    :settled => false
    :stalled => true
    :out_of_iterations => run.last_error() > run.first_error * 0.9.pow(F64(run.steps.size))
  }
}

// Solves the network with its humps cut off. Returns none unless that leaves each pump beyond its
// hump, since from anywhere else the iteration would have a hump to climb over.
fn Runner.flows_beyond_humps(self, network: Network, tree: Tree) -> List<F64>? {
  proved require tree.fits(network)

  cut = tables.cut_at_humps(network)
  if cut == network { return none }
  run = @iterate_past_corners(cut, tree)
  is_real = cut.head_losses(run.flows) == network.head_losses(run.flows)
  if run.ending == :settled and is_real { run.flows } else { none }
}
