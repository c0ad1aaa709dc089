// Sets up a solve of a file's base scenario, for the tests that go below the command.
import ./audit { Tolerances }
import ./input
import ./network { Network, Scenario }
import ./solver { Settings }
import ./study { Finding }
import ./tree { Tree }

pub data Setup { network: Network, tree: Tree, scenario: Scenario, settings: Settings }

pub fn Setup.of(
  file: Str,
  flow: F64 = 1e-6,
  head: F64 = 1e-3,
  max_iterations: Size = 100,
) -> Setup {
  parsed = input.parse(file)
  Setup {
    network: parsed.network,
    tree: Tree.span(parsed.network),
    scenario: parsed.scenarios[0],
    settings: Settings { tolerances: Tolerances { flow, head }, max_iterations },
  }
}

pub fn Setup.finding(self) -> Finding { Finding.of(@network, @tree, @scenario, @settings) }
