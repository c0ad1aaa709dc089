// Runs the real main on a simulated machine. The tests of each command are in commands/.
import server/scenarios { CommandResult, run_command, start_command }
import ./model
import ./samples { Mix }
import ./commands/by_hand { expected_summary }
import ./commands/networks { JunctionCount, farm_town, file_with_settings, pair, town }
import ./commands/reports { LinkRow }

// Runs the scene on a machine that has the tool, and a file named `pair`.
pub fn with_tool(scene: fn()) {
  scenarios.run(main, autostart: false, files: [("pair", pair)], scene)
}

pub fn refused(message: Str) -> CommandResult {
  CommandResult { exit_code: 2, stderr: "loopflow: {message}\n" }
}

test "a solved network's whole report" with scenarios {
  with_tool(() => {
    expect run_command("solve pair") == CommandResult {
      stdout: """
        Scenario base converged after 0 iterations. Recomputed from the flows as printed:
          every junction balances to within 1.87e-14 (tolerance 1e-06)
          every loop and path between reservoirs closes to within 1.28e-13 (tolerance 0.001)

        kind   link  from  to        flow  head loss
        pipe   P     R     A    6.0000000     36.000
        pipe   Q     A     R   -3.0000000    -36.000
        valve  V     R     A    0.0000000     closed

        kind       node  elevation  demand    head  pressure
        reservoir  R             -       -  50.000         -
        junction   A             4       9  14.000    10.000

        """,
    }
  })
}

test "a failure names the worst offenders, and prints no flows" with scenarios {
  with_tool(() => {
    expect run_command("solve - --max-iterations 1", input: town) == CommandResult {
      exit_code: 1,
      stdout: """
        Scenario base FAILED after 1 iteration: it reached --max-iterations.
        Heads miss by 1.29 in all (tolerance 0.001). The worst:
          0.764 from reservoir Well to reservoir Tower through Lift, Main, Back, Riser
          0.523 around the loop from School through Back, High, Cross

        """,
    }

    tight = run_command("solve pair --flow-tolerance 1e-20")
    expect tight.exit_code == 1 and tight.stdout.ends_with("  1.87e-14 at junction A\n")
  })
}

test "of many junctions that are out of balance, the worst five are named" with scenarios {
  // Rounding could hide an imbalance of 6 × 2.2e-16 times each demand.
  var file = "reservoir R 50\n"
  for demand in [3, 7, 1, 6, 2, 5, 4] {
    file.add("junction J{demand} 0 {demand}\nvalve V{demand} R J{demand} open\n")
  }

  with_tool(() => {
    expect run_command("solve - --flow-tolerance 1e-20", input: file) == CommandResult {
      exit_code: 1,
      stdout: """
        Scenario base FAILED after 0 iterations: the numbers are too large, or the tolerances too tight, for the arithmetic.
        Junctions are out of balance (tolerance 1e-20). The worst:
          9.33e-15 at junction J7
          7.99e-15 at junction J6
          6.66e-15 at junction J5
          5.33e-15 at junction J4
          4e-15 at junction J3

        """,
    }
  })
}

test "the head tolerance decides between converged and failed" with scenarios {
  levels = "reservoir R 50\nreservoir S 49.5\nvalve V R S open"
  with_tool(() => {
    expect run_command("solve - --head-tolerance 0.51", input: levels).exit_code == 0
    expect run_command("solve - --head-tolerance 0.49", input: levels) == CommandResult {
      exit_code: 1,
      stdout: """
        Scenario base FAILED after 0 iterations: no step made the error smaller.
        Heads miss by 0.5 in all (tolerance 0.49). The worst:
          0.5 from reservoir R to reservoir S through V

        """,
    }
  })
}

test "a warning is printed with the answer" with scenarios {
  with_tool(() => {
    result = run_command("solve -", input: pair.replace("A 4 9", "A 15 9"))
    expect result.exit_code == 0
    expect result.stdout.lines()[3]
      == "Warning: the pressure is negative at 1 junction, and lowest at A (-1.000)."
  })
}

test "a scenario is solved as if its demands were the file's own" with scenarios {
  with_tool(() => {
    doubled = run_command("solve - --scenario peak", input: "{pair}\nscenario peak 2")
    written = run_command("solve -", input: pair.replace("A 4 9", "A 4 18"))
    expect doubled == CommandResult { stdout: written.stdout.replace("base", "peak") }
    expect run_command("solve pair --scenario peak")
      == refused("there's no scenario named peak. The file has: base")
  })
}

test "scenarios are set side by side, and one that fails shows no numbers" with scenarios {
  file = "{pair}\nscenario night 0.5\nscenario flood 1e200"
  with_tool(() => {
    result = run_command("compare -", input: file)
    expect result.exit_code == 1 and result.stdout.contains("Scenario flood FAILED")
    expect result.stdout.ends_with("""
      scenario  total demand  lowest pressure  largest change from base
      base                 9  10.000 at A      -
      night              4.5  37.000 at A      27.000 at A
      flood           9e+200  failed           failed

      flow        base       night   flood
      P      6.0000000   3.0000000  failed
      Q     -3.0000000  -1.5000000  failed
      V      0.0000000   0.0000000  failed

      pressure    base   night   flood
      A         10.000  37.000  failed

      """)

    chosen = run_command("compare - night base", input: file)
    expect chosen.exit_code == 0 and chosen.stdout.contains("10.000 at A      -27.000 at A\n")
    expect run_command("compare - flood base", input: file).stdout.contains("10.000 at A      -\n")
    expect run_command("compare - base fire", input: file)
      == refused("there's no scenario named fire. The file has: base, night, flood")
  })
}

test "a network of only reservoirs can be compared" with scenarios {
  with_tool(() => {
    expect run_command("compare -", input: "reservoir R 1").exit_code == 0
  })
}

test "a scenario's answer is the same alone as in a comparison" with scenarios {
  (column, name) = each((1, "base"), (2, "night"), (3, "fire"))
  with_tool(() => {
    alone = run_command("solve - --scenario {name}", input: town).stdout
    together = run_command("compare -", input: town).stdout
    rows = reports.rows(together, "flow") + reports.rows(together, "pressure")
    own = reports.links(alone).map(link => (link.name, link.flow))
      + reports.junctions(alone).map(junction => (junction.name, junction.pressure))
    expect rows.all(row => row.size == 4) and own.size == 11
    expect rows.map(row => (row[0], row[column])) == own
  })
}

test "the trace shows a step being shortened" with scenarios {
  // The flow starts at 0.25, and a full step to 0.625 would leave an error of 0.141. The error at
  // half of that step is 0.0586.
  file = "reservoir R 0.25\nreservoir S 0\npipe P R S 1 2"
  with_tool(() => {
    expect run_command("solve - --trace --max-iterations 1", input: file).stdout.starts_with("""
      Steps for scenario base:
      step  length   error
         0       -   0.188
         1     0.5  0.0586

      Scenario base FAILED
      """)
  })
}

test "the trace ends with the error that a failure reports" with scenarios {
  with_tool(() => {
    report = run_command("solve - --trace --max-iterations 1", input: town).stdout
    expect report.lines()[3].ends_with(" 1.29") and report.contains("Heads miss by 1.29 in all")
  })
}

test "bad input is refused" with scenarios {
  with_tool(() => {
    expect run_command("solve x") == refused("\"x\": no such file or folder")
    expect run_command("solve -", input: [0xff]) == refused("-: the file isn't UTF-8 text")
    expect run_command("solve -") == refused("-: there are no junctions or reservoirs")
    expect run_command("solve -", input: "\nreservoir R")
      == refused("-:2: expected: reservoir NAME LEVEL")
    expect run_command("solve pair --head-tolerance 0")
      == refused("--head-tolerance: has to be above 0 (see --help)")
  })
}

test "a reader that goes away ends the tool with 141" with scenarios {
  with_tool(() => {
    process = start_command("solve pair")
    process.close_output()
    expect process.wait_for_exit(1m) == 141
  })
}

test "random networks converge if they can, and the model agrees" (seed: u32, size: JunctionCount)
    with scenarios {
  file = samples.random_network(seed, size, each(Mix.all))
  with_tool(() => {
    result = run_command("solve -", input: file)
    expect result.exit_code == if model.has_solution(file) { 0 } else { 1 }
    if result.exit_code != 0 { return }
    misses = model.misses(file, result.stdout)
    expect misses.junction <= 1e-6 and misses.forbidden_flow == 0.0 and misses.route <= 0.001

    // Each of a link's two pressures is also rounded, by up to half of the last place.
    expect misses.pressure <= 0.002
  })
}

// Loose tolerances and few iterations put many runs near the line between the two verdicts.
test "a run that's cut short either meets its tolerances or names an offender" (
  seed: u32,
  size: JunctionCount,
) with scenarios {
  file = samples.random_network(seed, size, each(Mix.all))
  with_tool(() => {
    for limit in 0..4 {
      options = "--flow-tolerance 0.5 --head-tolerance 0.5 --max-iterations {limit}"
      result = run_command("solve - {options}", input: file)
      if result.exit_code == 0 {
        misses = model.misses(file, result.stdout)
        expect misses.junction <= 0.5 and misses.forbidden_flow == 0.0 and misses.route <= 0.5
      } else {
        expect result.exit_code == 1 and result.stdout.contains("FAILED")
        expect result.stdout.contains(" through ") or result.stdout.contains(" of stopped pump ")
        expect not result.stdout.contains("pressure")
      }
    }
  })
}

type ScenarioNumber = Int where 0 <= it < 4
type Lineup = List<ScenarioNumber> where 1 <= it.size <= 4

// Checks a comparison cell by cell against each scenario's own report, and returns those runs.
fn compare_with_each_alone(file: Str, names: [Text], options: Str) -> List<CommandResult> {
  together = run_command("compare - {names.join(" ")} {options}", input: file)
  flows = reports.rows(together.stdout, "flow")
  pressures = reports.rows(together.stdout, "pressure")
  runs = names.map(name => run_command("solve - --scenario {name} {options}", input: file))
  for at, alone in runs {
    expect together.stdout.contains(reports.summary(alone.stdout) + "\n")
    if alone.exit_code == 1 {
      expect (flows + pressures).all(row => row[at + 1] == "failed")
      continue
    }

    for report in [alone.stdout, together.stdout] {
      expect not report.words().any(word => word.starts_with("-") and word.to_float() == 0.0)
    }

    expect flows.map(row => (row[0], row[at + 1]))
      == reports.links(alone.stdout).map(link => (link.name, link.flow_as_compared()))
    expect pressures.map(row => (row[0], row[at + 1]))
      == reports.junctions(alone.stdout).map(junction => (junction.name, junction.pressure))
  }

  exit_codes = runs.map(alone => alone.exit_code)
  expect together.exit_code == if exit_codes.has(1) { 1 } else { exit_codes.max() else 0 }
  runs
}

fn LinkRow.flow_as_compared(self) -> Text {
  if @flow == "-" { "cut off" } else { @flow }
}

// The lineup may repeat a scenario. With only three steps, some often converge while others fail.
test "random scenarios meet their own demands, and are the same alone as in any lineup" (
  seed: u32,
  size: JunctionCount,
  lineup: Lineup,
) with scenarios {
  file = samples.with_scenarios(samples.random_network(seed, size, :awkward), seed, size)
  names = lineup.map(at => samples.scenario_names[at])
  limit = each(3, 200)
  with_tool(() => {
    for at, alone in compare_with_each_alone(file, names, "--max-iterations {limit}") {
      expect alone.exit_code is 0 | 1
      if limit == 200 {
        expect alone.exit_code == if model.has_solution(file, names[at]) { 0 } else { 1 }
      }

      expect alone.stdout.contains("FAILED after 0 iterations: water would have to run backward")
        == model.needs_backflow(file, names[at])
      if alone.exit_code != 0 { continue }
      misses = model.misses(file, alone.stdout, names[at])
      expect misses.junction <= 1e-6 and misses.forbidden_flow == 0.0 and misses.route <= 0.001
    }
  })
}

test "an inflow that's scaled to nothing has no minus sign" with scenarios {
  file = "reservoir R 50\njunction A 0 -1\npipe P R A 1 2\nscenario still 0"
  with_tool(() => {
    report = run_command("solve - --scenario still", input: file).stdout
    expect reports.junctions(report).map(junction => (junction.name, junction.demand))
      == [("A", "0")]
  })
}

test "demands that cancel have a total of 0" with scenarios {
  file = """
    reservoir R 50
    junction A 0 0.1
    junction B 0 0.2
    junction C 0 -0.3
    pipe P R A 1 2
    pipe Q A B 1 2
    pipe S B C 1 2
    """
  with_tool(() => {
    expect run_command("compare -", input: file) == CommandResult {
      stdout: """
        Scenario base converged after 0 iterations. Recomputed from the flows as printed:
          every junction balances to within 4.27e-16 (tolerance 1e-06)
          every loop and path between reservoirs closes to within 1.39e-13 (tolerance 0.001)

        scenario  total demand  lowest pressure  largest change from base
        base                 0  50.000 at A      -

        flow        base
        P      0.0000000
        Q     -0.1000000
        S     -0.3000000

        pressure    base
        A         50.000
        B         50.010
        C         50.100

        """,
    }
  })
}

type Thousandths = Int where -99_999 <= it <= 99_999

// The last demand cancels the others, but for `total`. They're whole thousandths, so integers say
// what the total is, and a ten-thousandth more is rounded away.
test "a total demand is the decimal sum, to the flow tolerance's place" (
  parts: List<Thousandths>,
  rest: Thousandths,
) with scenarios {
  total = each(0, 1, rest)
  (tolerance, extra) = each(("1e-9", "0"), ("1e-6", "4e-7"), ("0.002", "-1e-4"))
  var file = "reservoir R 50\njunction X 0 {extra}\nvalve X R X open\n"
  for at, part in parts {
    file.add("junction J{at} 0 {part}e-3\nvalve V{at} R J{at} open\n")
  }

  file.add("junction Y 0 {total - parts.sum()}e-3\nvalve Y R Y open")

  with_tool(() => {
    report = run_command("compare - --flow-tolerance {tolerance}", input: file).stdout
    expect reports.rows(report, "scenario")[0][1] == "{F64.from_decimal(total, -3)}"
  })
}

test "a run that's cut short can name just a stopped pump whose lift is too low" with scenarios {
  options = "--flow-tolerance 0.5 --head-tolerance 0.5 --max-iterations 0"
  with_tool(() => {
    result = run_command("solve - {options}", input: samples.random_network(213, 7, :awkward))
    expect result.exit_code == 1
    expect result.stdout.ends_with("The worst:\n  47.2 in the lift of stopped pump T4\n")
  })
}

test "a scenario closes a pump, opens a valve and lowers a tank" with scenarios {
  file = """
    close repair Old
    open repair Bypass
    level repair Tower 52
    reservoir Well 10
    reservoir Tower 60
    junction Works 8 0
    junction Town 20 10
    junction Hill 30 5
    pump Old Well Works 0:60 10:64 30:40
    pipe Main Works Town 0.01 2
    pipe Riser Tower Hill 0.02 2
    valve Bypass Hill Town closed
    scenario repair 1
    """
  with_tool(() => {
    expect run_command("solve - --scenario repair", input: file) == CommandResult {
      stdout: """
        Scenario repair converged after 0 iterations. Recomputed from the flows as printed:
          every junction balances to within 2.22e-14 (tolerance 1e-06)
          every loop and path between reservoirs closes to within 1.34e-13 (tolerance 0.001)

        kind   link    from   to           flow  head loss
        pump   Old     Well   Works   0.0000000     closed
        pipe   Main    Works  Town    0.0000000      0.000
        pipe   Riser   Tower  Hill   15.0000000      4.500
        valve  Bypass  Hill   Town   10.0000000      0.000

        kind       node   elevation  demand    head  pressure
        reservoir  Well           -       -  10.000         -
        reservoir  Tower          -       -  52.000         -
        junction   Works          8       0  47.500    39.500
        junction   Town          20      10  47.500    27.500
        junction   Hill          30       5  47.500    17.500

        """,
    }
  })
}

test "a scenario that sets a link twice is refused" with scenarios {
  file = "{farm_town}\nscenario works 1\nclose works Bypass\nopen works Bypass"
  with_tool(() => {
    expect run_command("solve -", input: file)
      == refused("-:20: Bypass is already opened or closed in works")
  })
}

// Returns each link's flow and loss, and each node's head and pressure, by its name.
fn results_of(report: Str) -> Map<Text, (Text, Text)> {
  links = reports.links(report).map(link => (link.name, (link.flow, link.loss)))
  Map.of_pairs(links + reports.nodes(report).map(node => (node.name, (node.head, node.pressure))))
}

test "a random scenario has just the report of a file that's edited to match" (
  seed: u32,
  size: JunctionCount,
) with scenarios {
  file = file_with_settings(seed, size, each(Mix.all))
  options = "--max-iterations {each(2, 200)}"
  with_tool(() => {
    for name in samples.scenario_names[1..] {
      edited = model.edited_to_match(file, name)
      result = run_command("solve - --scenario {name} {options}", input: file)
      expect reports.summary(result.stdout) == expected_summary(name, edited, options)

      by_hand = run_command("solve - {options}", input: model.without_cut_off(edited))
      cut_off = model.cut_off_junctions(edited)
      if by_hand.exit_code != 0 {
        expect by_hand.exit_code == 1 and result.exit_code == 1
        expect reports.parts(result.stdout).size == 1
        expect reports.links(result.stdout).is_empty() and reports.nodes(result.stdout).is_empty()
        continue
      }

      expect result.exit_code == if cut_off.is_empty() { 0 } else { 3 }
      var results = results_of(result.stdout)
      for label, cells in results_of(by_hand.stdout) { expect results.swap_remove(label) == cells }

      // What's left was deleted from the edited file.
      expect cut_off.keys().all(junction => results.has(junction))
      for label, (first, second) in results {
        if cut_off.has(label) or model.open_links(edited).has(label) {
          expect first == "-" and second == "cut off"
        } else {
          expect first.to_float() == 0.0 and second == "closed"
        }
      }
    }
  })
}

test "random scenarios that cut sections off are the same alone as in any lineup" (
  seed: u32,
  size: JunctionCount,
  lineup: Lineup,
) with scenarios {
  file = file_with_settings(seed, size, :ordinary)
  names = lineup.map(at => samples.scenario_names[at])
  with_tool(() => { _ = compare_with_each_alone(file, names, "") })
}
