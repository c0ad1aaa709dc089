// Spots what an engineer should know about an answer, even though it meets the tolerances.
import ./audit { Tolerances }
import ./decimals { as_given, fixed }
import ./network { Link, Network }
import ./solver { JunctionPressure, Outcome }
import ./tables

// These hold names, since a link's position differs between scenarios that cut sections off.
pub type Warning =
  | hump(pump: Text)
  | stopped(pump: Text, lift: F64)
  | outside_table(pump: Text, low: F64, high: F64)
  | no_resistance(noun: Text, link: Text)
  | negative_pressure(count: Size, lowest_junction: Text, lowest: F64)

pub fn list(
  network: Network,
  is_fed: [Bool],
  outcome: Outcome,
  tolerances: Tolerances,
) -> List<Warning> {
  var warnings = List<Warning>()
  for link in network.links {
    if tables.has_hump(link) { warnings.push(:hump(link.name)) }
  }

  :converged(solution) = outcome.verdict else return warnings
  for at, link in outcome.trial.network.links {
    if link.is_stopped() {
      warnings.push(:stopped(link.name, solution.heads[link.to] - solution.heads[link.from]))
    } else if pump_warning(link, solution.flows[at], tolerances) is some(warning) {
      warnings.push(warning)
    }
  }

  for chord in outcome.trial.tree.chords {
    link = network.links[chord]
    if link.has_constant_loss() { warnings.push(:no_resistance(link.kind.noun(), link.name)) }
  }

  pressures = solution.pressures(network, is_fed)
  if pressure_warning(network, pressures, tolerances) is some(warning) { warnings.push(warning) }
  warnings
}

fn pump_warning(link: Link, flow: F64, tolerances: Tolerances) -> Warning? {
  :pump(pump) = link.kind else return none
  low = pump.points[0].flow
  high = pump.points[pump.points.size - 1].flow
  if low - tolerances.flow <= flow <= high + tolerances.flow { return none }
  :outside_table(link.name, low, high)
}

fn pressure_warning(
  network: Network,
  pressures: [JunctionPressure],
  tolerances: Tolerances,
) -> Warning? {
  negative = pressures.filter(entry => entry.pressure < -tolerances.head)
  lowest = try negative.min_by(entry => entry.pressure)
  :negative_pressure(negative.size, network.nodes[lowest.node].name, lowest.pressure)
}

// Returns the warning's line in a report. A `preface` says when it applies, as "without A, " does.
pub fn Warning.line(self, tolerances: Tolerances, preface: Str = "") -> Text {
  "Warning: {preface}{@phrase(decimals.places_for(tolerances.head))}.\n"
}

fn Warning.phrase(self, places: decimals.Places) -> Text {
  match self {
    :hump(pump) => "pump {pump}'s head rises with its flow in places, "
      + "so there may be several solutions, or none that can be found"
    :stopped(pump, lift) => "pump {pump} is stopped by a lift of {fixed(lift, places)}"
    :outside_table(pump, low, high) =>
      "pump {pump} runs outside its table ({as_given(low)} to {as_given(high)}), "
        + "so its head is extrapolated"
    :no_resistance(noun, link) => "{noun} {link} closes a route with no resistance, "
      + "so any flow through it would do, and it's shown as 0"
    :negative_pressure(count, junction, lowest) =>
      "the pressure is negative at {count.with_noun("junction")}, "
        + "and lowest at {junction} ({fixed(lowest, places)})"
  }
}
