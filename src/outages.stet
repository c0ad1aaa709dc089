// Closes links one at a time, on top of a scenario, and ranks the harm that each closure does.
import unicode
import ./audit { Tolerances }
import ./decimals
import ./extremes { Extreme }
import ./network { Network, Scenario }
import ./report
import ./routes { is_connected }
import ./solver { Settings }
import ./study { Finding, is_tree_of, stands_alone }
import ./tree { Tree }
import ./warnings { Warning }

// Only this much is kept of each finding, so that many outages take little more memory than one.
pub data Outage {
  link: Size,
  harm: Harm,
  warnings: List<Warning>,
  failure: Text?,  // The verdict and the warnings, if it failed.
}

// The first two include what the scenario itself cuts off.
pub data Harm {
  cut_off_count: Int,
  unserved_demand: F64,
  lowest_pressure: Extreme,
  largest_change: Extreme,
}

// Returns an outage for each of the links, worst first. `reference` is the scenario's own finding.
pub fn rank(
  network: Network,
  tree: Tree,
  reference: Finding,
  links: [Size],
  settings: Settings,
) -> List<Outage> {
  proved require is_tree_of(network, tree)

  // Each row comes from solving the scenario with that one link closed, and nothing else in hand.
  claim before Outage.of(closed, _, finding, _) {
    closes_one_more(reference.scenario, closed, finding.scenario)
      and stands_alone(network, finding, settings)
  }

  claim before solver.solve(solved, _, _, _) {
    every node in 0..solved.nodes.size { is_connected(solved, node) }
  }

  claim result.size == links.size
    and every link in links { result.any(outage => outage.link == link) }
  claim if result.all(outage => outage.failure is none) {
    every solver.solve(_, _, _, _) returned outcome { outcome.verdict is :converged(_) }
  }

  var outages = List<Outage>()
  for link in links {
    name = network.links[link].name
    finding = Finding.of(network, tree, without(reference.scenario, link, name), settings)
    outages.push(Outage.of(link, reference, finding, settings.tolerances))
  }

  outages.sort_by(outage => outage.rank_key(settings.tolerances))
  outages
}

fn without(scenario: Scenario, link: Size, link_name: Str) -> Scenario {
  var outage = Scenario { ..scenario, name: "{scenario.name} without {link_name}" }
  outage.states[link] = :closed
  outage
}

fn Outage.of(link: Size, reference: Finding, finding: Finding, tolerances: Tolerances) -> Outage {
  claim result.link == link and (result.failure is none) == finding.has_converged()

  Outage {
    link,
    harm: Harm.of(reference, finding),
    warnings: new_overloads(reference, finding),
    failure: if finding.has_converged() { none } else { report.summary(finding, tolerances) },
  }
}

fn Harm.of(reference: Finding, finding: Finding) -> Harm {
  Harm {
    cut_off_count: finding.cut_off_count(),
    unserved_demand: finding.unserved_demand(),
    lowest_pressure: extremes.lowest_pressure(finding),
    largest_change: extremes.largest_change(reference, finding),
  }
}

// Returns the warnings of pumps outside their tables, apart from those that the scenario has too.
fn new_overloads(reference: Finding, finding: Finding) -> List<Warning> {
  var known = Set<Text>()
  for warning in reference.warnings {
    if warning is :outside_table(pump, _, _) { known.add(pump) }
  }

  finding.warnings.filter(warning => warning is :outside_table(pump, _, _) and not known.has(pump))
}

// Failures come first, then more unserved demand, then no pressure or a lower one. The numbers are
// compared as they're printed, so that rows which look tied keep the file's order.
fn Outage.rank_key(self, tolerances: Tolerances) -> (Bool, F64, Bool, F64, Size) {
  unserved = decimals.rounded_total(@harm.unserved_demand, tolerances.flow)
  (has_pressure, lowest) = match @harm.lowest_pressure {
    :found(pressure, _) => (true, decimals.rounded(pressure, decimals.places_for(tolerances.head)))
    :absent | :failed => (false, 0.0)
  }

  (@failure is none, -unserved, has_pressure, lowest, @link)
}

// Returns what follows the scenario's own verdict. It's in parts, since joining them would copy
// every failure's list of junctions.
pub fn describe(
  network: Network,
  reference: Finding,
  take outages: List<Outage>,
  tolerances: Tolerances,
) -> List<Text> {
  var parts: List<Text> = ["\n" + harm_table(network, reference, outages, tolerances)]
  overloads = outages.flat_map(outage => {
    name = network.links[outage.link].name
    outage.warnings.map(warning => warning.line(tolerances, "without {name}, "))
  })

  if not overloads.is_empty() { parts.push("\n" + overloads.join("")) }
  for outage in take outages {
    summary = take outage.failure else continue
    parts.push("\n")
    parts.push(summary)
  }

  parts
}

fn harm_table(
  network: Network,
  reference: Finding,
  outages: [Outage],
  tolerances: Tolerances,
) -> Text {
  places = decimals.places_for(tolerances.head)
  change = "largest change from {reference.scenario.name}"
  var rows: List<List<Text>> = [
    ["outage", "junctions cut off", "unserved demand", "lowest pressure", change],
  ]

  for outage in outages {
    rows.push([
      network.links[outage.link].name,
      "{outage.harm.cut_off_count}",
      decimals.total(outage.harm.unserved_demand, tolerances.flow),
      outage.harm.lowest_pressure.cell(places),
      outage.harm.largest_change.cell(places),
    ])
  }

  unicode.format_table(rows, [:left, :right, :right])
}

// `outage` sets all that `scenario` does, but closes this link too.
spec fn closes_one_more(scenario: Scenario, link: Size, outage: Scenario) -> Bool {
  identical(outage.demands, scenario.demands)
    and identical(outage.levels, scenario.levels)
    and outage.states.get(link) is some(:closed)
    and every other: Size {
      other == link or outage.states.get(other) == scenario.states.get(other)
    }
}
