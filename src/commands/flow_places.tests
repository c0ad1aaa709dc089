// Tests the decimal places that flows are printed to, with `--flow-places` and without.
import server/scenarios { CommandResult, run_command }
import ../decimals { Places }
import ../main { refused, with_tool }
import ../model
import ../samples { Mix }
import ./networks { JunctionCount, file_with_settings, pair }
import ./reports { LinkRow }

const thirds =
  "reservoir R 50\njunction A 0 10\npipe P R A 1e-3 2\npipe Q R A 1e-3 2\npipe S R A 1e-3 2"

fn solved_flows(options: Str, file: Str) -> List<Text> {
  reports.flows(run_command("solve - {options}", input: file).stdout)
}

// Returns the lines that say what converged or failed, and the names of the pumps that stopped.
fn verdicts_in(report: Str) -> List<Text> {
  report.lines().filter_map(line => match line.words().list() {
    ["Scenario", ..] | ["The", "rest", ..] => "{line}"
    ["Warning:", "pump", name, "is", "stopped", ..] => "{name}"
    else => none
  })
}

fn LinkRow.rounded(self, places: Places) -> LinkRow {
  flow = reports.number(@flow)
  size = flow.abs().to_fixed(places)
  sign = if flow < 0.0 and size.to_float() != 0.0 { "-" } else { "" }
  LinkRow { ..self, flow: "{sign}{size}" }
}

test "rounding the flows for print doesn't move the pressures" with scenarios {
  // A house in m3/s. Its pipe loses 1e8 × 0.00054321^2 = 29.508, which leaves it 1.508 short.
  file = "reservoir R 50\njunction House 22 0.00054321\npipe P R House 1e8 2"
  with_tool(() => {
    report = run_command("solve - --flow-tolerance {each("1e-3", "1e-6")}", input: file).stdout
    expect report.contains("Warning: the pressure is negative") and report.ends_with(" -1.508\n")
  })
}

test "flows keep their trailing zeros at the places that were asked for" with scenarios {
  file = """
    reservoir Tank 50
    junction Mill 10 4.5
    junction Farm 12 2.25
    pipe Big Tank Mill 0.04 2
    pipe Small Mill Tank 0.16 2
    pipe Lane Mill Farm 0.32 2
    valve Spare Tank Farm closed
    """
  with_tool(() => {
    expect run_command("solve - --flow-places 2", input: file) == CommandResult {
      stdout: """
        Scenario base converged after 0 iterations. Recomputed from the flows as printed:
          every junction balances to within 1.3e-14 (tolerance 1e-06)
          every loop and path between reservoirs closes to within 1.41e-13 (tolerance 0.001)

        kind   link   from  to     flow  head loss
        pipe   Big    Tank  Mill   4.50      0.810
        pipe   Small  Mill  Tank  -2.25     -0.810
        pipe   Lane   Mill  Farm   2.25      1.620
        valve  Spare  Tank  Farm   0.00     closed

        kind       node  elevation  demand    head  pressure
        reservoir  Tank          -       -  50.000         -
        junction   Mill         10     4.5  49.190    39.190
        junction   Farm         12    2.25  47.570    35.570

        """,
    }
  })
}

test "at 0 places, no flow has a decimal point" with scenarios {
  file = """
    reservoir Well 5
    reservoir Tower 60
    junction Works 10 30
    junction End 15 0
    pump Lift Well Works 0:40 20:35 40:20
    pipe Riser Tower Works 0.002 2
    pipe Stub End Works 0.01 2
    """
  with_tool(() => {
    expect run_command("solve - --flow-places 0", input: file) == CommandResult {
      stdout: """
        Scenario base converged after 0 iterations. Recomputed from the flows as printed:
          every junction balances to within 5.33e-14 (tolerance 1e-06)
          every loop and path between reservoirs closes to within 1.1e-13 (tolerance 0.001)
        Warning: pump Lift is stopped by a lift of 53.200.

        kind  link   from   to     flow  head loss
        pump  Lift   Well   Works     0    stopped
        pipe  Riser  Tower  Works    30      1.800
        pipe  Stub   End    Works     0      0.000

        kind       node   elevation  demand    head  pressure
        reservoir  Well           -       -   5.000         -
        reservoir  Tower          -       -  60.000         -
        junction   Works         10      30  58.200    48.200
        junction   End           15       0  58.200    43.200

        """,
    }
  })
}

test "the verdict's figures are those of the flows at the places that were asked for"
    with scenarios {
  file = """
    reservoir Tower 58
    junction Mill 18 12
    junction Square 22 20
    junction School 30 8
    pipe Riser Tower School 0.003 1.852
    pipe Back School Mill 0.009 1.852
    pipe High Mill Square 0.004 1.852
    pipe Cross Square School 0.02 1.852
    """
  with_tool(() => {
    expect run_command("solve - --flow-places 4", input: file) == CommandResult {
      stdout: """
        Scenario base converged after 3 iterations. Recomputed from the flows as printed:
          every junction balances to within 6.79e-14 (tolerance 1e-06)
          every loop and path between reservoirs closes to within 2.08e-05 (tolerance 0.001)

        kind  link   from    to          flow  head loss
        pipe  Riser  Tower   School   40.0000      2.781
        pipe  Back   School  Mill     19.1119      2.124
        pipe  High   Mill    Square    7.1119      0.151
        pipe  Cross  Square  School  -12.8881     -2.276

        kind       node    elevation  demand    head  pressure
        reservoir  Tower           -       -  58.000         -
        junction   Mill           18      12  53.095    35.095
        junction   Square         22      20  52.944    30.944
        junction   School         30       8  55.219    25.219

        """,
    }
  })
}

test "a flow that rounds to zero has no minus sign" with scenarios {
  file = """
    reservoir Tank 50
    junction Mill 10 8
    junction Tap 11 0.0000003
    pipe Main Tank Mill 0.01 2
    pipe Drip Tap Mill 0.01 2
    """
  with_tool(() => {
    expect run_command("solve - --flow-places 3", input: file) == CommandResult {
      stdout: """
        Scenario base converged after 0 iterations. Recomputed from the flows as printed:
          every junction balances to within 3e-07 (tolerance 1e-06)
          every loop and path between reservoirs closes to within 8.93e-14 (tolerance 0.001)

        kind  link  from  to     flow  head loss
        pipe  Main  Tank  Mill  8.000      0.640
        pipe  Drip  Tap   Mill  0.000      0.000

        kind       node  elevation  demand    head  pressure
        reservoir  Tank          -       -  50.000         -
        junction   Mill         10       8  49.360    39.360
        junction   Tap          11   3e-07  49.360    38.360

        """,
    }
  })
}

test "a flow that's halfway is rounded away from zero" with scenarios {
  file =
    "reservoir R 50\njunction A 0 0.125\njunction B 0 0.125\nvalve U R A open\nvalve V B R open"
  with_tool(() => {
    expect solved_flows("--flow-places 2 --flow-tolerance 0.01", file) == ["0.13", "-0.13"]
  })
}

test "flows can have more places than usual" with scenarios {
  file = """
    reservoir Tank 50
    junction Mill 10 10
    pipe Big Tank Mill 0.09 2
    pipe Small Tank Mill 0.36 2
    """
  with_tool(() => {
    expect run_command("solve - --flow-places 9", input: file) == CommandResult {
      stdout: """
        Scenario base converged after 0 iterations. Recomputed from the flows as printed:
          every junction balances to within 1.63e-14 (tolerance 1e-06)
          every loop and path between reservoirs closes to within 1.2e-09 (tolerance 0.001)

        kind  link   from  to           flow  head loss
        pipe  Big    Tank  Mill  6.666666667      4.000
        pipe  Small  Tank  Mill  3.333333333      4.000

        kind       node  elevation  demand    head  pressure
        reservoir  Tank          -       -  50.000         -
        junction   Mill         10      10  46.000    36.000

        """,
    }
  })
}

test "places for flows have to be a whole number from 0 to 20" with scenarios {
  command = "{each("solve", "compare", "outages")} pair --flow-places"
  with_tool(() => {
    expect run_command("{command} 20").exit_code == 0
    for places in ["21", "-1"] {
      expect run_command("{command} {places}")
        == refused("--flow-places must be 0 to 20 (see --help)")
    }

    for places in ["2.5", "two"] {
      expect run_command("{command} {places}")
        == refused("--flow-places has to be an integer (see --help)")
    }
  })
}

test "flows get more places than were asked for, if a junction needs them" with scenarios {
  with_tool(() => {
    expect solved_flows("--flow-places 2 --flow-tolerance 0.02", thirds)[0] == "3.33"
    expect solved_flows("--flow-places 2 --flow-tolerance 2e-4", thirds)[0] == "3.3333"
  })
}

test "flows get more places than were asked for, if a path or a head needs them" with scenarios {
  (rest, flow) = each(
    ("reservoir S 0\npipe P R S 1.5 1", "0.667"),
    ("reservoir S 0\npipe P R S 1e30 1", "9.999999999999999e-31"),
    ("junction A 0 3e-7\npipe P R A 1e6 1", "0.0000003"),
  )
  with_tool(() => {
    expect solved_flows("--flow-places 2", "reservoir R 1\n{rest}") == [flow]
  })
}

test "a comparison's flows get the places, and its other cells stay as they are" with scenarios {
  file = """
    reservoir Tank 50
    junction Mill 10 4
    junction Farm 12 2
    junction Barn 14 1
    junction Hill 45 3
    pipe Main Tank Mill 0.02 2
    pipe Lane Mill Farm 0.1 2
    pipe Yard Farm Barn 0.4 2
    pump Boost Mill Hill 0:30 10:20
    scenario night 0.5
    scenario burst 1
    close burst Lane
    demand burst Hill 3.5
    scenario spring 1
    demand spring Hill -2
    """
  with_tool(() => {
    expect run_command("compare - --flow-places 1", input: file) == CommandResult {
      exit_code: 1,
      stdout: """
        Scenario base converged after 0 iterations. Recomputed from the flows as printed:
          every junction balances to within 1.82e-14 (tolerance 1e-06)
          every loop and path between reservoirs closes to within 2.47e-13 (tolerance 0.001)

        Scenario night converged after 0 iterations. Recomputed from the flows as printed:
          every junction balances to within 9.1e-15 (tolerance 1e-06)
          every loop and path between reservoirs closes to within 2.46e-13 (tolerance 0.001)

        Scenario burst cuts off 1 section, and leaves a demand of 3 unserved.
          2 junctions: Farm, Barn (shut in by Lane)
        The rest of scenario burst converged after 0 iterations. Recomputed from the flows as printed:
          every junction balances to within 1.18e-14 (tolerance 1e-06)
          every loop and path between reservoirs closes to within 1.6e-13 (tolerance 0.001)

        Scenario spring FAILED after 0 iterations: water would have to run backward through Boost.
        Junctions are out of balance (tolerance 1e-06). The worst:
          2 at junction Hill

        scenario  total demand  lowest pressure  largest change from base
        base                10  30.000 at Hill   -
        night                5  33.000 at Hill   3.000 at Hill
        burst             10.5  30.375 at Hill   0.875 at Mill
        spring               5  failed           failed

        flow   base  night    burst  spring
        Main   10.0    5.0      7.5  failed
        Lane    3.0    1.5      0.0  failed
        Yard    1.0    0.5  cut off  failed
        Boost   3.0    1.5      3.5  failed

        pressure    base   night    burst  spring
        Mill      38.000  39.500   38.875  failed
        Farm      35.100  37.275  cut off  failed
        Barn      32.700  35.175  cut off  failed
        Hill      30.000  33.000   30.375  failed

        """,
    }
  })
}

test "each scenario of a comparison gets just the places that it needs" with scenarios {
  file = "{thirds}\njunction B 0 0\npipe T A B 1 2\nscenario peak 3\nscenario shut 1\nclose shut T"
  with_tool(() => {
    result = run_command("compare - peak shut --flow-places 1 --flow-tolerance 0.002", input: file)
    expect result.exit_code == 3 and result.stdout.contains("""
      flow  peak   shut
      P     10.0  3.333
      Q     10.0  3.333
      S     10.0  3.333
      T      0.0  0.000

      """)
  })
}

test "places for flows change no verdict, stopped pump or exit code" (
  seed: u32,
  size: JunctionCount,
  places: Places,
) with scenarios {
  file = file_with_settings(seed, size, :awkward)
  command = "{each("compare -", "outages - --scenario fire")} --max-iterations {each(3, 200)}"
  with_tool(() => {
    usual = run_command(command, input: file)
    result = run_command("{command} --flow-places {places}", input: file)
    expect result.exit_code == usual.exit_code
    expect verdicts_in(result.stdout) == verdicts_in(usual.stdout)
  })
}

test "at any places, random flows meet the tolerances as printed, alone or compared" (
  seed: u32,
  size: JunctionCount,
  places: Places,
) with scenarios {
  file = samples.with_scenarios(samples.random_network(seed, size, each(Mix.all)), seed, size)
  (flow, head) = each((1e-6, 0.001), (0.5, 0.5))
  options = "--flow-places {places} --flow-tolerance {flow} --head-tolerance {head}"
  if not model.has_solution(file) { return }
  with_tool(() => {
    result = run_command("solve - {options}", input: file)
    expect result.exit_code == 0
    misses = model.misses(file, result.stdout)
    expect misses.junction <= flow and misses.forbidden_flow == 0.0 and misses.route <= head

    together = run_command("compare - fire base {options}", input: file).stdout
    expect reports.rows(together, "flow").map(row => row[2]) == reports.flows(result.stdout)
  })
}

test "random flows get just the places that were asked for, if the model finds those ample" (
  seed: u32,
  size: JunctionCount,
) with scenarios {
  file = samples.random_network(seed, size)
  if not model.has_solution(file) { return }
  options = "--flow-tolerance 0.5 --head-tolerance 0.5 --flow-places"
  with_tool(() => {
    full = run_command("solve - {options} 20", input: file).stdout
    usual = run_command("solve -", input: file).stdout
    pressures = usual.lines().filter(line => line.starts_with("junction ")).join("\n")
    for places in 0..10 {
      links = reports.links(full).map(link => link.rounded(places))
      lines =
        links.map(link => "{link.kind} {link.name} {link.from} {link.to} {link.flow} {link.loss}\n")
      misses = model.misses(file, lines.join("") + pressures)

      // Even seven such gaps in a row move a head by less than a tenth of the tolerance.
      if misses.junction <= 0.49 and misses.pressure <= 0.002 {
        expect solved_flows("{options} {places}", file) == links.map(link => link.flow)
      }
    }
  })
}
