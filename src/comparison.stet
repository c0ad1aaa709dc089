// Sets scenarios side by side.
import math
import unicode
import ./audit { Tolerances }
import ./decimals { Places, as_given, fixed }
import ./network { Network }
import ./report
import ./solver { Solution }
import ./study { Finding }

// Changes in pressure are measured from the first of the findings.
pub fn describe(network: Network, findings: [Finding], tolerances: Tolerances) -> Text {
  require findings.size > 0

  places = decimals.places_for(tolerances.head)
  var parts = findings.map(finding => report.summary(finding, tolerances))
  parts.push(overview(network, findings, tolerances))
  parts.push(flow_table(network, findings))
  parts.push(pressure_table(network, findings, places))
  parts.join("\n")
}

fn overview(network: Network, findings: [Finding], tolerances: Tolerances) -> Text {
  places = decimals.places_for(tolerances.head)
  first = findings[0]
  var rows: List<List<Text>> = [
    ["scenario", "total demand", "lowest pressure", "largest change from {first.scenario.name}"],
  ]

  for at, finding in findings {
    total = math.exact_sum(finding.scenario.demands)
    rows.push([
      finding.scenario.name,
      as_given(decimals.rounded(total, decimals.places_for(tolerances.flow))),
      cell(finding, solution => lowest_pressure(network, solution, places)),
      cell(finding, solution => {
        :converged(reference) = first.outcome.verdict else return "-"
        if at == 0 { "-" } else { largest_change(network, reference, solution, places) }
      }),
    ])
  }

  unicode.format_table(rows, [:left, :right])
}

fn lowest_pressure(network: Network, solution: Solution, places: Places) -> Text {
  pressures = solution.pressures(network)
  lowest = pressures.min_by(entry => entry.pressure) else return "-"
  "{fixed(lowest.pressure, places)} at {network.nodes[lowest.node].name}"
}

fn largest_change(network: Network, before: Solution, after: Solution, places: Places) -> Text {
  changes = before.pressures(network)
    .map(entry => (entry.node, after.heads[entry.node] - before.heads[entry.node]))
  (node, change) = changes.max_by(entry => entry.1.abs()) else return "-"
  "{fixed(change, places)} at {network.nodes[node].name}"
}

fn flow_table(network: Network, findings: [Finding]) -> Text {
  var rows = List<(Text, List<Text>)>()
  for at, link in network.links {
    rows.push((link.name, findings.map(finding => cell(finding, found => found.printed_flows[at]))))
  }

  side_by_side("flow", findings, rows)
}

fn pressure_table(network: Network, findings: [Finding], places: Places) -> Text {
  var rows = List<(Text, List<Text>)>()
  for at, node in network.nodes {
    :junction(elevation) = node.kind else continue
    cells =
      findings.map(finding => cell(finding, found => fixed(found.heads[at] - elevation, places)))
    rows.push((node.name, cells))
  }

  side_by_side("pressure", findings, rows)
}

// A scenario that failed has no numbers to show.
fn cell(finding: Finding, show: fn(Solution) -> Text) -> Text {
  if finding.outcome.verdict is :converged(solution) { show(solution) } else { "failed" }
}

fn side_by_side(title: Str, findings: [Finding], rows: [(Text, List<Text>)]) -> Text {
  var lines: List<List<Text>> = [labeled(title, findings.map(finding => finding.scenario.name))]
  for (name, cells) in rows { lines.push(labeled(name, cells)) }
  var alignments = List.filled(findings.size + 1, unicode.Align.right)
  alignments[0] = :left
  unicode.format_table(lines, alignments)
}

fn labeled(label: Str, take cells: List<Text>) -> List<Text> {
  cells.insert(0, label)
  cells
}
