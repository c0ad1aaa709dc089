// Tests `compare`, which sets scenarios side by side.
import server/scenarios { CommandResult, run_command }
import ../main { refused, with_tool }
import ../model
import ../samples
import ./networks { JunctionCount, file_with_settings, pair, town }
import ./reports { LinkRow }

type ScenarioNumber = Int where 0 <= it < 4
type Lineup = List<ScenarioNumber> where 1 <= it.size <= 4

type Thousandths = Int where -99_999 <= it <= 99_999

// Checks a comparison cell by cell against each scenario's own report, and returns those runs.
fn compare_with_each_alone(file: Str, names: [Text], options: Str) -> List<CommandResult> {
  together = run_command("compare - {names.join(" ")} {options}", input: file)
  flows = reports.rows(together.stdout, "flow")
  pressures = reports.rows(together.stdout, "pressure")
  runs = names.map(name => run_command("solve - --scenario {name} {options}", input: file))
  for at, alone in runs {
    expect together.stdout.contains(reports.summary(alone.stdout) + "\n")
    if alone.exit_code == 1 {
      expect (flows + pressures).all(row => row[at + 1] == "failed")
      continue
    }

    for report in [alone.stdout, together.stdout] {
      expect not report.words().any(word => word.starts_with("-") and word.to_float() == 0.0)
    }

    expect flows.map(row => (row[0], row[at + 1]))
      == reports.links(alone.stdout).map(link => (link.name, link.flow_as_compared()))
    expect pressures.map(row => (row[0], row[at + 1]))
      == reports.junctions(alone.stdout).map(junction => (junction.name, junction.pressure))
  }

  exit_codes = runs.map(alone => alone.exit_code)
  expect together.exit_code == if exit_codes.has(1) { 1 } else { exit_codes.max() else 0 }
  runs
}

fn LinkRow.flow_as_compared(self) -> Text {
  if @flow == "-" { "cut off" } else { @flow }
}

test "scenarios are set side by side, and one that fails shows no numbers" with scenarios {
  file = "{pair}\nscenario night 0.5\nscenario flood 1e200"
  with_tool(() => {
    result = run_command("compare -", input: file)
    expect result.exit_code == 1 and result.stdout.contains("Scenario flood FAILED")
    expect result.stdout.ends_with("""
      scenario  total demand  lowest pressure  largest change from base
      base                 9  10.000 at A      -
      night              4.5  37.000 at A      27.000 at A
      flood           9e+200  failed           failed

      flow        base       night   flood
      P      6.0000000   3.0000000  failed
      Q     -3.0000000  -1.5000000  failed
      V      0.0000000   0.0000000  failed

      pressure    base   night   flood
      A         10.000  37.000  failed

      """)

    chosen = run_command("compare - night base", input: file)
    expect chosen.exit_code == 0 and chosen.stdout.contains("10.000 at A      -27.000 at A\n")
    expect run_command("compare - flood base", input: file).stdout.contains("10.000 at A      -\n")
    expect run_command("compare - base fire", input: file)
      == refused("there's no scenario named fire. The file has: base, night, flood")
  })
}

test "a network of only reservoirs can be compared" with scenarios {
  with_tool(() => {
    expect run_command("compare -", input: "reservoir R 1").exit_code == 0
  })
}

test "demands that cancel have a total of 0" with scenarios {
  file = """
    reservoir R 50
    junction A 0 0.1
    junction B 0 0.2
    junction C 0 -0.3
    pipe P R A 1 2
    pipe Q A B 1 2
    pipe S B C 1 2
    """
  with_tool(() => {
    expect run_command("compare -", input: file) == CommandResult {
      stdout: """
        Scenario base converged after 0 iterations. Recomputed from the flows as printed:
          every junction balances to within 4.27e-16 (tolerance 1e-06)
          every loop and path between reservoirs closes to within 1.39e-13 (tolerance 0.001)

        scenario  total demand  lowest pressure  largest change from base
        base                 0  50.000 at A      -

        flow        base
        P      0.0000000
        Q     -0.1000000
        S     -0.3000000

        pressure    base
        A         50.000
        B         50.010
        C         50.100

        """,
    }
  })
}

// The last demand cancels the others, but for `total`. They're whole thousandths, so integers say
// what the total is, and a ten-thousandth more is rounded away.
test "a total demand is the decimal sum, to the flow tolerance's place" (
  parts: List<Thousandths>,
  rest: Thousandths,
) with scenarios {
  total = each(0, 1, rest)
  (tolerance, extra) = each(("1e-9", "0"), ("1e-6", "4e-7"), ("0.002", "-1e-4"))
  var file = "reservoir R 50\njunction X 0 {extra}\nvalve X R X open\n"
  for at, part in parts {
    file.add("junction J{at} 0 {part}e-3\nvalve V{at} R J{at} open\n")
  }

  file.add("junction Y 0 {total - parts.sum()}e-3\nvalve Y R Y open")

  with_tool(() => {
    report = run_command("compare - --flow-tolerance {tolerance}", input: file).stdout
    expect reports.rows(report, "scenario")[0][1] == "{F64.from_decimal(total, -3)}"
  })
}

test "a scenario's answer is the same alone as in a comparison" with scenarios {
  (column, name) = each((1, "base"), (2, "night"), (3, "fire"))
  with_tool(() => {
    alone = run_command("solve - --scenario {name}", input: town).stdout
    together = run_command("compare -", input: town).stdout
    rows = reports.rows(together, "flow") + reports.rows(together, "pressure")
    own = reports.links(alone).map(link => (link.name, link.flow))
      + reports.junctions(alone).map(junction => (junction.name, junction.pressure))
    expect rows.all(row => row.size == 4) and own.size == 11
    expect rows.map(row => (row[0], row[column])) == own
  })
}

// The lineup may repeat a scenario. With only three steps, some often converge while others fail.
test "random scenarios meet their own demands, and are the same alone as in any lineup" (
  seed: u32,
  size: JunctionCount,
  lineup: Lineup,
) with scenarios {
  file = samples.with_scenarios(samples.random_network(seed, size, :awkward), seed, size)
  names = lineup.map(at => samples.scenario_names[at])
  limit = each(3, 200)
  with_tool(() => {
    for at, alone in compare_with_each_alone(file, names, "--max-iterations {limit}") {
      expect alone.exit_code is 0 | 1
      if limit == 200 {
        expect alone.exit_code == if model.has_solution(file, names[at]) { 0 } else { 1 }
      }

      expect alone.stdout.contains("FAILED after 0 iterations: water would have to run backward")
        == model.needs_backflow(file, names[at])
      if alone.exit_code != 0 { continue }
      misses = model.misses(file, alone.stdout, names[at])
      expect misses.junction <= 1e-6 and misses.forbidden_flow == 0.0 and misses.route <= 0.001
    }
  })
}

test "random scenarios that cut sections off are the same alone as in any lineup" (
  seed: u32,
  size: JunctionCount,
  lineup: Lineup,
) with scenarios {
  file = file_with_settings(seed, size, :ordinary)
  names = lineup.map(at => samples.scenario_names[at])
  with_tool(() => { _ = compare_with_each_alone(file, names, "") })
}
