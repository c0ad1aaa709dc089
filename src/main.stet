// The loopflow command. This is the only module that reads or writes anything.
import cli
import io
import system
import ./audit { Tolerances }
import ./comparison
import ./decimals { Places }
import ./input { Input }
import ./network { Network, Scenario }
import ./outages
import ./report
import ./routes { is_connected }
import ./sections { Section, are_cut_off_sections }
import ./solver { Settings }
import ./study { Finding, stands_alone }
import ./tree { Tree }

// Solves the flows and pressures in a looped pipe network.
data Options {
  flow_tolerance: Tolerance = 1e-6,   // how far a junction may be out of balance
  head_tolerance: Tolerance = 0.001,  // how far a loop or a path between reservoirs may miss
  flow_places: Places?,               // decimal places for flows, or more if the tolerances need it
  max_iterations: Size = 200,         // give up after this many Newton steps
  trace: Bool,                        // list each Newton step's length and the error that it left
  command: Command,
}

type Command =
  | solve(file: cli.FileOrDash, SolveOptions)  // print every flow and pressure
  // set these scenarios, or all, side by side
  | compare(file: cli.FileOrDash, scenarios: List<Text>)
  // close these links, or all, one at a time, and rank the harm
  | outages(file: cli.FileOrDash, links: List<Text>, SolveOptions)

data SolveOptions {
  scenario: Text = input.base_name,  // which scenario to solve
}

SolveOptions is cli.Cli { scenario as "--scenario NAME" }

type Tolerance = F64 where 0.0 < it <= F64.max_value(), "has to be above 0"

Options is cli.Cli {
  flow_tolerance as "--flow-tolerance FLOW",
  head_tolerance as "--head-tolerance HEAD",
  flow_places as "--flow-places N",
  max_iterations as "--max-iterations N",
  command as "COMMAND"
}

fn Options.settings(self) -> Settings {
  Settings {
    tolerances: Tolerances { flow: @flow_tolerance, head: @head_tolerance },
    max_iterations: @max_iterations,
    flow_places: @flow_places,
  }
}

table Status    | exit_code: u8 {
  converged     | 0
  not_converged | 1
  bad_input     | 2
  cut_off       | 3
  output_lost   | 4
}

table Status.of(has_converged: Bool, cuts_off: Bool) -> Status {
  false | _     => :not_converged
  true  | true  => :cut_off
  true  | false => :converged
}

type Answer { status: Status, parts: List<Text> }
type BadInput { message: Text }

fn read_input(file: cli.FileOrDash) -> Input {
  bytes = io.reader_or_stdin(file.path()).read_all() catch e { fail BadInput { message: "{e}" } }
  text = bytes.utf8() else fail BadInput { message: "{file.text()}: the file isn't UTF-8 text" }
  input.parse(text) catch e {
    line = if e.line_number is some(number) { ":{number}" } else { "" }
    fail BadInput { message: "{file.text()}{line}: {e.message}" }
  }
}

fn find_scenario(scenarios: [Scenario], name: Str) -> Scenario {
  if scenarios.first_where(scenario => scenario.name == name) is some(found) { return found }
  known = scenarios.map(scenario => scenario.name).join(", ")
  fail BadInput { message: "there's no scenario named {name}. The file has: {known}" }
}

// Returns the links with these names, or with no names, all that the scenario leaves open.
fn find_open_links(network: Network, scenario: Scenario, names: [Text]) -> List<Size> {
  edited = network.as_set_by(scenario)
  if names.is_empty() { return edited.links_where(at => edited.links[at].is_open()) }
  var found = Set<Size>()
  for name in names {
    at = edited.links.find_where(link => link.name == name)
      else fail BadInput { message: "there's no pipe, pump or valve named {name}" }
    if not edited.links[at].is_open() {
      fail BadInput { message: "{name} is already closed in scenario {scenario.name}" }
    }

    if not found.add(at) { fail BadInput { message: "{name} is named twice" } }
  }

  found.keys()
}

fn run(options: Options) -> Answer {
  // Nothing is solved until the search for cut-off sections has found none in the file as written.
  claim before solver.solve(_, _, _, _) { Tree.span returned _ }

  // No network with a junction that's cut off is ever solved, and the right sections are reported.
  claim before solver.solve(solved, _, _, _) {
    every node in 0..solved.nodes.size { is_connected(solved, node) }
  }

  claim before report.describe_cut_off(described, named) { are_cut_off_sections(described, named) }

  // Whichever command shows a scenario, and beside whichever others, it shows the same finding.
  claim before report.describe(described, finding, _) {
    stands_alone(described, finding, options.settings())
  }

  claim before comparison.describe(described, compared, _) {
    every finding in compared { stands_alone(described, finding, options.settings()) }
  }

  claim before outages.rank(described, _, finding, _, _) {
    stands_alone(described, finding, options.settings())
  }

  // The exit code is 0 or 3 only if every scenario and outage that was solved converged.
  claim if succeeds and result.status is :converged | :cut_off {
    every solver.solve(_, _, _, _) returned outcome { outcome.verdict is :converged(_) }
  }

  match options.command {
    :solve(file, chosen) => run_solve(read_input(file), chosen.scenario, options)
    :compare(file, names) => run_compare(read_input(file), names, options)
    :outages(file, names, chosen) => run_outages(read_input(file), names, chosen.scenario, options)
  }
}

// Each command checks its names first, since a bad one is reported ahead of a file that's cut off.

fn run_solve(written: Input, scenario_name: Str, options: Options) -> Answer {
  Input { network, scenarios } = written
  scenario = find_scenario(scenarios, scenario_name)
  tree = Tree.span(network) catch e { return not_solved(network, e.sections) }
  settings = options.settings()
  finding = Finding.of(network, tree, scenario, settings)

  var parts: List<Text> = if options.trace { [report.describe_steps(finding)] } else { [] }
  parts.push(report.describe(network, finding, settings.tolerances))
  Answer { status: Status.of(finding.has_converged(), finding.cut_off_count() > 0), parts }
}

fn run_compare(written: Input, names: [Text], options: Options) -> Answer {
  Input { network, scenarios } = written
  chosen = if names.is_empty() {
    scenarios
  } else {
    names.map(name => find_scenario(scenarios, name))
  }

  tree = Tree.span(network) catch e { return not_solved(network, e.sections) }
  settings = options.settings()
  findings = chosen.map(scenario => Finding.of(network, tree, scenario, settings))

  has_converged = findings.all(finding => finding.has_converged())
  cuts_off = findings.any(finding => finding.cut_off_count() > 0)
  var parts: List<Text> = if options.trace { findings.map(report.describe_steps) } else { [] }
  parts.push(comparison.describe(network, findings, settings.tolerances))
  Answer { status: Status.of(has_converged, cuts_off), parts }
}

fn run_outages(written: Input, link_names: [Text], scenario_name: Str, options: Options) -> Answer {
  Input { network, scenarios } = written
  scenario = find_scenario(scenarios, scenario_name)
  links = find_open_links(network, scenario, link_names)
  tree = Tree.span(network) catch e { return not_solved(network, e.sections) }
  settings = options.settings()
  reference = Finding.of(network, tree, scenario, settings)

  var parts: List<Text> = if options.trace { [report.describe_steps(reference)] } else { [] }
  parts.push(report.summary(reference, settings.tolerances))
  if not reference.has_converged() { return Answer { status: :not_converged, parts } }

  ranked = outages.rank(network, tree, reference, links, settings)
  has_converged = ranked.all(outage => outage.failure is none)
  cuts_off = reference.cut_off_count() > 0 or ranked.any(outage => outage.harm.cut_off_count > 0)
  parts.append(outages.describe(network, reference, ranked, settings.tolerances))
  Answer { status: Status.of(has_converged, cuts_off), parts }
}

fn not_solved(network: Network, sections: [Section]) -> Answer {
  Answer { status: :cut_off, parts: [report.describe_cut_off(network, sections)] }
}

fn complain(status: Status, message: Str) -> u8 {
  io.report(status.exit_code, "loopflow: {system.unquoted_line(message)}")
}

fn main() -> u8 {
  options = cli.read<Options>("loopflow") catch e { return cli.report(e) }
  answer = run(options) catch e { return complain(:bad_input, e.message) }
  io.with_stdout(add => {
    for part in answer.parts { add(part) }
  }) catch e {
    return complain(:output_lost, "the output is incomplete: {e}")
  }

  answer.status.exit_code
}
