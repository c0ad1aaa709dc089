// The two numbers that sum up a finding's pressures, in a comparison or a table of outages.
import ./decimals { Places, fixed }
import ./study { Finding }

pub type Extreme =
  | found(amount: F64, junction: Text)
  | absent  // No junction has such a number.
  | failed  // The finding has no numbers at all.

pub fn lowest_pressure(finding: Finding) -> Extreme {
  if not finding.has_converged() { return :failed }
  lowest = finding.lowest_pressure() else return :absent
  :found(lowest.pressure, finding.remainder.network.nodes[lowest.node].name)
}

// This leaves out the junctions that are cut off or unfed in either finding.
pub fn largest_change(before: Finding, after: Finding) -> Extreme {
  :converged(solution) = after.outcome.verdict else return :failed
  :converged(reference) = before.outcome.verdict else return :absent
  nodes = after.remainder.whole.nodes
  var changes = List<(Size, F64)>()
  for at, node in nodes {
    if node.is_reservoir() { continue }
    (:known(earlier), :known(later)) =
      (before.head_at(reference, at), after.head_at(solution, at)) else continue
    changes.push((at, later - earlier))
  }

  (at, change) = changes.max_by(entry => entry.1.abs()) else return :absent
  :found(change, nodes[at].name)
}

pub fn Extreme.cell(self, places: Places) -> Text {
  match self {
    :found(amount, junction) => "{fixed(amount, places)} at {junction}"
    :absent => "-"
    :failed => "failed"
  }
}
