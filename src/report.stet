// Words the results for one scenario.
import unicode
import ./audit { Tolerances }
import ./decimals { as_given, brief, fixed }
import ./network { Network }
import ./offenders { Offender, Offenders }
import ./sections { Section }
import ./solver { Outcome, Solution }
import ./study { Finding, Head }

pub fn describe(network: Network, finding: Finding, tolerances: Tolerances) -> Text {
  var text = summary(finding, tolerances)
  if finding.outcome.verdict is :converged(solution) {
    places = decimals.places_for(tolerances.head)
    text.add("\n" + link_table(network, finding, solution, places))
    text.add("\n" + node_table(network, finding, solution, places))
  }

  text
}

// What's cut off, the verdict on the rest, and any warnings.
pub fn summary(finding: Finding, tolerances: Tolerances) -> Text {
  name = finding.scenario.name
  sections = finding.remainder.sections
  var text = if sections.is_empty() {
    verdict("Scenario {name}", finding.outcome, tolerances)
  } else {
    "Scenario {name} cuts off {sections.size.with_noun("section")}, "
      + "and leaves a demand of {decimals.total(finding.cut_off_demand(), tolerances.flow)} unserved.\n"
      + section_lines(finding.remainder.whole, sections)
      + verdict("The rest of scenario {name}", finding.outcome, tolerances)
  }

  for warning in finding.warnings { text.add(warning.line(tolerances)) }
  text
}

fn verdict(subject: Str, outcome: Outcome, tolerances: Tolerances) -> Text {
  network = outcome.trial.network
  iterations = outcome.trial.run.steps.size.with_noun("iteration")
  match outcome.verdict {
    :converged(solution) => {
      imbalance = solution.audit.imbalances.max() else panic("a network has a node")
      """
        {subject} converged after {iterations}. Recomputed from the flows as printed:
          every junction balances to within {brief(imbalance)} (tolerance {as_given(tolerances.flow)})
          every loop and path between reservoirs closes to within {brief(solution.audit.loop_error)} (tolerance {as_given(tolerances.head)})

        """
    }
    :failed(offenders) => {
      reason = match outcome.trial.run.ending {
        :settled if offenders.loops.any(offender => network.links[offender.at].is_stopped()) =>
          "it couldn't settle which pumps stop"
        :settled => "the numbers are too large, or the tolerances too tight, for the arithmetic"
        :stalled => "no step made the error smaller"
        :out_of_iterations => "it reached --max-iterations"
      }

      "{subject} FAILED after {iterations}: {reason}.\n" + blame(network, offenders, tolerances)
    }
    :blocked(pumps, _, offenders) => "{subject} FAILED after {iterations}: "
      + "water would have to run backward through {link_names(network, pumps)}.\n"
      + blame(network, offenders, tolerances)
  }
}

fn blame(network: Network, offenders: Offenders, tolerances: Tolerances) -> Text {
  var text = ""
  if not offenders.junctions.is_empty() {
    text.add("Junctions are out of balance (tolerance {as_given(tolerances.flow)}). The worst:\n")
    for offender in offenders.junctions { text.add(offender_line(network, offender)) }
  }

  if not offenders.loops.is_empty() {
    text.add("Heads miss by {brief(offenders.loop_error)} in all ")
    text.add("(tolerance {as_given(tolerances.head)}). The worst:\n")
    for offender in offenders.loops { text.add(offender_line(network, offender)) }
  }

  text
}

fn offender_line(network: Network, offender: Offender) -> Text {
  place = match offender.place {
    :junction(node) => "at junction {network.nodes[node].name}"
    :link(link) if network.links[link].is_stopped() =>
      "in the lift of stopped pump {network.links[link].name}"
    :link(link) => "along {network.links[link].kind.noun()} {network.links[link].name}"
    :route(route) => {
      start = network.nodes[route.start].name
      links = link_names(network, route.links)
      if route.start == route.end {
        "around the loop from {start} through {links}"
      } else {
        "from reservoir {start} to reservoir {network.nodes[route.end].name} through {links}"
      }
    }
  }

  "  {brief(offender.miss)} {place}\n"
}

fn link_table(
  network: Network,
  finding: Finding,
  solution: Solution,
  places: decimals.Places,
) -> Text {
  var rows: List<List<Text>> = [["kind", "link", "from", "to", "flow", "head loss"]]
  for at, link in network.links {
    rows.push([
      link.kind.noun(),
      link.name,
      network.nodes[link.from].name,
      network.nodes[link.to].name,
      finding.printed_flow(solution, at) else "-",
      loss_cell(finding, solution, at, places),
    ])
  }

  unicode.format_table(rows, [:left, :left, :left, :left, :right, :right])
}

fn loss_cell(finding: Finding, solution: Solution, link: Size, places: decimals.Places) -> Text {
  at = finding.remainder.find_link(link) else {
    return if finding.remainder.whole.links[link].is_open() { "cut off" } else { "closed" }
  }

  solved = finding.outcome.trial.network.links[at]
  match solved.kind {
    :closed_valve => "closed"
    :stopped_pump(_) => "stopped"
    :pipe(_) | :pump(_) | :open_valve => fixed(solved.head_loss(solution.flows[at]), places)
  }
}

fn node_table(
  network: Network,
  finding: Finding,
  solution: Solution,
  places: decimals.Places,
) -> Text {
  var rows: List<List<Text>> = [["kind", "node", "elevation", "demand", "head", "pressure"]]
  for at, node in network.nodes {
    head = finding.head_at(solution, at)
    head_cell = if head is :known(found) { fixed(found, places) } else { "-" }
    rows.push(match node.kind {
      :junction(elevation) => [
        "junction",
        node.name,
        as_given(elevation),
        as_given(finding.scenario.demands[at]),
        head_cell,
        pressure_cell(head, elevation, places),
      ]
      :reservoir(_) => ["reservoir", node.name, "-", "-", head_cell, "-"]
    })
  }

  unicode.format_table(rows, [:left, :left, :right, :right, :right, :right])
}

pub fn pressure_cell(head: Head, elevation: F64, places: decimals.Places) -> Text {
  match head {
    :known(found) => fixed(found - elevation, places)
    :unfed => "unfed"
    :cut_off => "cut off"
  }
}

pub fn describe_steps(finding: Finding) -> Text {
  run = finding.outcome.trial.run
  var rows: List<List<Text>> = [["step", "length", "error"], ["0", "-", brief(run.first_error)]]
  for at, step in run.steps {
    rows.push(["{at + 1}", brief(step.length), brief(step.error)])
  }

  "Steps for scenario {finding.scenario.name}:\n"
    + unicode.format_table(rows, [:right, :right, :right])
    + "\n"
}

pub fn describe_cut_off(network: Network, sections: [Section]) -> Text {
  count = sections.size.with_noun("section is", "sections are")
  "NOT SOLVED: {count} cut off from every reservoir.\n" + section_lines(network, sections)
}

fn section_lines(network: Network, sections: [Section]) -> Text {
  var text = ""
  for section in sections {
    names = section.junctions.map(node => network.nodes[node].name).join(", ")
    cause = if section.closed_links.is_empty() {
      "no link leads out"
    } else {
      "shut in by {link_names(network, section.closed_links)}"
    }

    text.add("  {section.junctions.size.with_noun("junction")}: {names} ({cause})\n")
  }

  text
}

fn link_names(network: Network, links: [Size]) -> Text {
  links.map(link => network.links[link].name).join(", ")
}
