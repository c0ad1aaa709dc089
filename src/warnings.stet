// Spots what an engineer should know about an answer, even though it meets the tolerances.
import ./audit { Tolerances }
import ./decimals { as_given, fixed }
import ./network { Link, Network }
import ./solver { JunctionPressure, Outcome }
import ./tables

pub fn list(
  network: Network,
  is_fed: [Bool],
  outcome: Outcome,
  tolerances: Tolerances,
) -> List<Text> {
  var warnings = List<Text>()
  for link in network.links {
    if tables.has_hump(link) {
      warnings.push(
        "pump {link.name}'s head rises with its flow in places, "
          + "so there may be several solutions, or none that can be found"
      )
    }
  }

  :converged(solution) = outcome.verdict else return warnings
  for at, link in outcome.trial.network.links {
    if link.is_stopped() {
      lift = solution.heads[link.to] - solution.heads[link.from]
      places = decimals.places_for(tolerances.head)
      warnings.push("pump {link.name} is stopped by a lift of {fixed(lift, places)}")
    } else if pump_warning(link, solution.flows[at], tolerances) is some(text) {
      warnings.push(text)
    }
  }

  for chord in outcome.trial.tree.chords {
    link = network.links[chord]
    if not link.has_constant_loss() { continue }
    warnings.push(
      "{link.kind.noun()} {link.name} closes a route with no resistance, "
        + "so any flow through it would do, and it's shown as 0"
    )
  }

  pressures = solution.pressures(network, is_fed)
  if pressure_warning(network, pressures, tolerances) is some(text) { warnings.push(text) }
  warnings
}

// Returns just the warnings of pumps that run outside their tables.
pub fn outside_tables(outcome: Outcome, tolerances: Tolerances) -> List<Text> {
  :converged(solution) = outcome.verdict else return []
  var warnings = List<Text>()
  for at, link in outcome.trial.network.links {
    if pump_warning(link, solution.flows[at], tolerances) is some(text) { warnings.push(text) }
  }

  warnings
}

fn pump_warning(link: Link, flow: F64, tolerances: Tolerances) -> Text? {
  :pump(pump) = link.kind else return none
  low = pump.points[0].flow
  high = pump.points[pump.points.size - 1].flow
  if low - tolerances.flow <= flow <= high + tolerances.flow { return none }
  "pump {link.name} runs outside its table ({as_given(low)} to {as_given(high)}), "
    + "so its head is extrapolated"
}

fn pressure_warning(
  network: Network,
  pressures: [JunctionPressure],
  tolerances: Tolerances,
) -> Text? {
  negative = pressures.filter(entry => entry.pressure < -tolerances.head)
  lowest = try negative.min_by(entry => entry.pressure)
  pressure = fixed(lowest.pressure, decimals.places_for(tolerances.head))
  "the pressure is negative at {negative.size.with_noun("junction")}, "
    + "and lowest at {network.nodes[lowest.node].name} ({pressure})"
}
