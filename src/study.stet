// Works out one scenario: sets its links and levels, and solves the network that results.
import ./network { Network, Scenario }
import ./solver { Outcome, Settings }
import ./tree { Tree }
import ./warnings

// All that's known about one scenario.
pub data Finding { scenario: Scenario, outcome: Outcome, warnings: List<Text> }

// Each scenario starts afresh, so that its answer doesn't depend on which others are solved. `tree`
// is that of the network as written, and saves those that only set demands from finding it again.
pub fn Finding.of(network: Network, tree: Tree, scenario: Scenario, settings: Settings) -> Finding {
  proved require tree.fits(network)

  edited = network.as_set_by(scenario)
  outcome = if scenario.sets_only_demands() {
    solver.solve(edited, tree, scenario.demands, settings)
  } else {
    solver.solve(edited, Tree.span(edited), scenario.demands, settings)
  }

  Finding { scenario, warnings: warnings.list(edited, outcome, settings.tolerances), outcome }
}

// The finding is what comes of solving its scenario with nothing else in hand.
pub spec fn stands_alone(network: Network, finding: Finding, settings: Settings) -> Bool {
  if network.as_set_by(finding.scenario) returns edited {
    is_solved_alone(edited, finding, settings)
  }
}

spec fn is_solved_alone(edited: Network, finding: Finding, settings: Settings) -> Bool {
  Tree.span(edited) returns tree
    and tree.fits(edited)
    and solver.solve(edited, tree, finding.scenario.demands, settings) returns _
    and identical(finding.outcome, solver.solve(edited, tree, finding.scenario.demands, settings))
}
