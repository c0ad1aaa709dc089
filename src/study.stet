// Works out one scenario: sets its links and levels, leaves out what that cuts off, and solves the
// rest.
import math
import ./feeds { are_fed }
import ./laws { is_edited_to_match }
import ./network { Network, Scenario }
import ./remainder { Remainder }
import ./routes { is_connected }
import ./solver { JunctionPressure, Outcome, Settings, Solution }
import ./tree { Tree }
import ./warnings { Warning }

// All that's known about one scenario. The nodes and links of `is_fed` and the outcome are those of
// the remainder.
pub data Finding {
  scenario: Scenario,
  remainder: Remainder,
  is_fed: List<Bool>,
  outcome: Outcome,
  warnings: List<Warning>,
}

pub type Head = known(F64) | unfed | cut_off

// Each scenario starts afresh, so that its answer doesn't depend on which others are solved. `tree`
// is that of the network as written, and saves those that only set demands from finding it again.
pub fn Finding.of(network: Network, tree: Tree, scenario: Scenario, settings: Settings) -> Finding {
  proved require is_tree_of(network, tree)
  claim identical(result.scenario, scenario) and stands_alone(network, result, settings)
  claim before solver.solve(solved, _, _, _) {
    every node in 0..solved.nodes.size { is_connected(solved, node) }
  }

  claim every solver.solve(_, _, _, _) returned solved { identical(solved, result.outcome) }

  remainder = Remainder.of(network.as_set_by(scenario))
  rest = remainder.network
  demands = remainder.share_of(scenario.demands)
  outcome = if scenario.sets_only_demands() {
    prove identical(rest, network)
    solver.solve(rest, tree, demands, settings)
  } else {
    own_tree = Tree.span(rest) catch _ { panic("the remainder has no section cut off") }
    solver.solve(rest, own_tree, demands, settings)
  }

  is_fed = feeds.fed_nodes(rest, demands)
  Finding {
    warnings: warnings.list(rest, is_fed, outcome, settings.tolerances),
    scenario,
    remainder,
    is_fed,
    outcome,
  }
}

pub fn Finding.has_converged(self) -> Bool { @outcome.verdict is :converged(_) }

pub fn Finding.cut_off_count(self) -> Int {
  @remainder.whole.nodes.size - @remainder.network.nodes.size
}

// Water that's fed into a cut-off section isn't counted as serving it.
pub fn Finding.cut_off_demand(self) -> F64 {
  junctions = @remainder.sections.flat_map(section => section.junctions)
  math.exact_sum(junctions.map(node => max(@scenario.demands[node], 0.0)))
}

// What's cut off, and what goes short in the rest because pumps only run forward.
pub fn Finding.unserved_demand(self) -> F64 {
  @cut_off_demand() + if @outcome.verdict is :blocked(_, shortfall, _) { shortfall } else { 0.0 }
}

// Returns none if it failed or has no junction that's fed. The node is one of the remainder's.
pub fn Finding.lowest_pressure(self) -> JunctionPressure? {
  claim if result is some(lowest) { @is_fed.get(lowest.node) == true }

  :converged(solution) = @outcome.verdict else return none
  pressures = solution.pressures(@remainder.network, @is_fed)
  pressures.min_by(entry => entry.pressure)
}

// Returns the head at one of the file's nodes, or why it has none.
pub fn Finding.head_at(self, solution: Solution, node: Size) -> Head {
  claim if node < @remainder.whole.nodes.size {
    (result is :cut_off) != is_connected(@remainder.whole, node)
  }

  claim every at, kept in @remainder.nodes {
    if kept == node { @is_fed.get(at) == (result is :known(_)) }
  }

  at = @remainder.find_node(node) else return :cut_off
  if @is_fed[at] { :known(solution.heads[at]) } else { :unfed }
}

// Returns the flow in one of the file's links, or none if it's open but cut off.
pub fn Finding.printed_flow(self, solution: Solution, link: Size) -> Text? {
  if @remainder.find_link(link) is some(at) { return solution.printed_flows[at] }
  if @remainder.whole.links[link].is_open() { none } else { solution.printed_zero }
}

pub spec fn is_tree_of(network: Network, tree: Tree) -> Bool {
  tree.fits(network)
    and (every node in 0..network.nodes.size { is_connected(network, node) })
    and Tree.span(network) returns spanned
    and identical(tree, spanned)
}

// The finding is what comes of editing the network to match its scenario, deleting what's cut off,
// and solving the rest with nothing else in hand.
pub spec fn stands_alone(network: Network, finding: Finding, settings: Settings) -> Bool {
  Finding { scenario, remainder, is_fed, outcome, .. } = finding
  rest = remainder.network
  is_edited_to_match(network, scenario, remainder.whole)
    and Tree.span(rest) returns tree
    and tree.fits(rest)
    and remainder.share_of(scenario.demands) returns _
    and are_fed(rest, remainder.share_of(scenario.demands), is_fed)
    and solver.solve(rest, tree, remainder.share_of(scenario.demands), settings) returns _
    and identical(outcome, solver.solve(rest, tree, remainder.share_of(scenario.demands), settings))
}
