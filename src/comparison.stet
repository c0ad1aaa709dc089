// Sets scenarios side by side.
import math
import unicode
import ./audit { Tolerances }
import ./decimals { Places }
import ./extremes
import ./network { Network }
import ./report
import ./solver { Solution }
import ./study { Finding }

// Changes in pressure are measured from the first of the findings.
pub fn describe(network: Network, findings: [Finding], tolerances: Tolerances) -> Text {
  require findings.size > 0

  places = decimals.places_for(tolerances.head)
  var parts = findings.map(finding => report.summary(finding, tolerances))
  parts.push(overview(findings, tolerances))
  parts.push(flow_table(network, findings))
  parts.push(pressure_table(network, findings, places))
  parts.join("\n")
}

fn overview(findings: [Finding], tolerances: Tolerances) -> Text {
  places = decimals.places_for(tolerances.head)
  first = findings[0]
  var rows: List<List<Text>> = [
    ["scenario", "total demand", "lowest pressure", "largest change from {first.scenario.name}"],
  ]

  for at, finding in findings {
    change = if at == 0 {
      cell(finding, _ => "-")
    } else {
      extremes.largest_change(first, finding).cell(places)
    }

    rows.push([
      finding.scenario.name,
      decimals.total(math.exact_sum(finding.scenario.demands), tolerances.flow),
      extremes.lowest_pressure(finding).cell(places),
      change,
    ])
  }

  unicode.format_table(rows, [:left, :right])
}

fn flow_table(network: Network, findings: [Finding]) -> Text {
  var rows = List<(Text, List<Text>)>()
  for at, link in network.links {
    cells = findings.map(
      finding => cell(finding, found => finding.printed_flow(found, at) else "cut off")
    )
    rows.push((link.name, cells))
  }

  side_by_side("flow", findings, rows)
}

fn pressure_table(network: Network, findings: [Finding], places: Places) -> Text {
  var rows = List<(Text, List<Text>)>()
  for at, node in network.nodes {
    :junction(elevation) = node.kind else continue
    cells = findings.map(finding => {
      cell(finding, found => report.pressure_cell(finding.head_at(found, at), elevation, places))
    })

    rows.push((node.name, cells))
  }

  side_by_side("pressure", findings, rows)
}

// A scenario that failed has no numbers to show.
fn cell(finding: Finding, show: fn(Solution) -> Text) -> Text {
  if finding.outcome.verdict is :converged(solution) { show(solution) } else { "failed" }
}

fn side_by_side(title: Str, findings: [Finding], rows: [(Text, List<Text>)]) -> Text {
  var lines: List<List<Text>> = [labeled(title, findings.map(finding => finding.scenario.name))]
  for (name, cells) in rows { lines.push(labeled(name, cells)) }
  var alignments = List.filled(findings.size + 1, unicode.Align.right)
  alignments[0] = :left
  unicode.format_table(lines, alignments)
}

fn labeled(label: Str, take cells: List<Text>) -> List<Text> {
  cells.insert(0, label)
  cells
}
