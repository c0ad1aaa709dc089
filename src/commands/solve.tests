// Tests `solve`: its report, its failures and its trace.
import server/scenarios { CommandResult, run_command }
import ../main { with_tool }
import ../model
import ../samples { Mix }
import ./networks { JunctionCount, pair, town }

const readme: [u8] = embed "../../README.md"

fn is_in_readme(sample: [u8]) -> Bool {
  lines = sample.utf8_lossy().lines().map(line => if line.is_empty() { "" } else { "    {line}" })
  readme.contains("\n\n{lines.join("\n")}\n\n")
}

test "README.md's example runs as shown" with scenarios {
  with_tool(() => {
    result = run_command("solve -", input: town)
    expect result.exit_code == 0 and is_in_readme(town) and is_in_readme(result.stdout)
  })
}

test "a solved network's whole report" with scenarios {
  with_tool(() => {
    expect run_command("solve pair") == CommandResult {
      stdout: """
        Scenario base converged after 0 iterations. Recomputed from the flows as printed:
          every junction balances to within 1.87e-14 (tolerance 1e-06)
          every loop and path between reservoirs closes to within 1.28e-13 (tolerance 0.001)

        kind   link  from  to        flow  head loss
        pipe   P     R     A    6.0000000     36.000
        pipe   Q     A     R   -3.0000000    -36.000
        valve  V     R     A    0.0000000     closed

        kind       node  elevation  demand    head  pressure
        reservoir  R             -       -  50.000         -
        junction   A             4       9  14.000    10.000

        """,
    }
  })
}

test "a file may have comments, CR LF and any order, and one of two open valves gets no flow"
    with scenarios {
  file = "# Two gates side by side\r\nvalve East Tank Mill open\r\nvalve West Tank Mill open # spare\r\n\r\n"
    + "junction Mill 10 6\r\nreservoir Tank 50\r\n"
  with_tool(() => {
    expect run_command("solve -", input: file) == CommandResult {
      stdout: """
        Scenario base converged after 0 iterations. Recomputed from the flows as printed:
          every junction balances to within 1.07e-14 (tolerance 1e-06)
          every loop and path between reservoirs closes to within 8.89e-14 (tolerance 0.001)
        Warning: valve West closes a route with no resistance, so any flow through it would do, and it's shown as 0.

        kind   link  from  to         flow  head loss
        valve  East  Tank  Mill  6.0000000      0.000
        valve  West  Tank  Mill  0.0000000      0.000

        kind       node  elevation  demand    head  pressure
        junction   Mill         10       6  50.000    40.000
        reservoir  Tank          -       -  50.000         -

        """,
    }
  })
}

test "a pipe converges, though its first guess is wildly off" with scenarios {
  file = """
    reservoir High 60000
    reservoir Low 0
    pipe Main High Low 1 7
    """
  with_tool(() => {
    expect run_command("solve -", input: file) == CommandResult {
      stdout: """
        Scenario base converged after 0 iterations. Recomputed from the flows as printed:
          every junction balances to within 0 (tolerance 1e-06)
          every loop and path between reservoirs closes to within 0.000389 (tolerance 0.001)

        kind  link  from  to        flow  head loss
        pipe  Main  High  Low  4.8149639  60000.000

        kind       node  elevation  demand       head  pressure
        reservoir  High          -       -  60000.000         -
        reservoir  Low           -       -      0.000         -

        """,
    }
  })
}

test "a warning is printed with the answer" with scenarios {
  with_tool(() => {
    result = run_command("solve -", input: pair.replace("A 4 9", "A 15 9"))
    expect result.exit_code == 0
    expect result.stdout.lines()[3]
      == "Warning: the pressure is negative at 1 junction, and lowest at A (-1.000)."
  })
}

test "a failure names the worst offenders, and prints no flows" with scenarios {
  with_tool(() => {
    expect run_command("solve - --max-iterations 1", input: town) == CommandResult {
      exit_code: 1,
      stdout: """
        Scenario base FAILED after 1 iteration: it reached --max-iterations.
        Heads miss by 1.29 in all (tolerance 0.001). The worst:
          0.764 from reservoir Well to reservoir Tower through Lift, Main, Back, Riser
          0.523 around the loop from School through Back, High, Cross

        """,
    }

    tight = run_command("solve pair --flow-tolerance 1e-20")
    expect tight.exit_code == 1 and tight.stdout.ends_with("  1.87e-14 at junction A\n")
  })
}

test "of many junctions that are out of balance, the worst five are named" with scenarios {
  // Rounding could hide an imbalance of 6 × 2.2e-16 times each demand.
  var file = "reservoir R 50\n"
  for demand in [3, 7, 1, 6, 2, 5, 4] {
    file.add("junction J{demand} 0 {demand}\nvalve V{demand} R J{demand} open\n")
  }

  with_tool(() => {
    expect run_command("solve - --flow-tolerance 1e-20", input: file) == CommandResult {
      exit_code: 1,
      stdout: """
        Scenario base FAILED after 0 iterations: the numbers are too large, or the tolerances too tight, for the arithmetic.
        Junctions are out of balance (tolerance 1e-20). The worst:
          9.33e-15 at junction J7
          7.99e-15 at junction J6
          6.66e-15 at junction J5
          5.33e-15 at junction J4
          4e-15 at junction J3

        """,
    }
  })
}

test "the head tolerance decides between converged and failed" with scenarios {
  levels = "reservoir R 50\nreservoir S 49.5\nvalve V R S open"
  with_tool(() => {
    expect run_command("solve - --head-tolerance 0.51", input: levels).exit_code == 0
    expect run_command("solve - --head-tolerance 0.49", input: levels) == CommandResult {
      exit_code: 1,
      stdout: """
        Scenario base FAILED after 0 iterations: no step made the error smaller.
        Heads miss by 0.5 in all (tolerance 0.49). The worst:
          0.5 from reservoir R to reservoir S through V

        """,
    }
  })
}

test "a run that's cut short can name just a stopped pump whose lift is too low" with scenarios {
  options = "--flow-tolerance 0.5 --head-tolerance 0.5 --max-iterations 0"
  with_tool(() => {
    result = run_command("solve - {options}", input: samples.random_network(213, 7, :awkward))
    expect result.exit_code == 1
    expect result.stdout.ends_with("The worst:\n  47.2 in the lift of stopped pump T4\n")
  })
}

test "the trace shows a step being shortened" with scenarios {
  // The flow starts at 0.25, and a full step to 0.625 would leave an error of 0.141. The error at
  // half of that step is 0.0586.
  file = "reservoir R 0.25\nreservoir S 0\npipe P R S 1 2"
  with_tool(() => {
    expect run_command("solve - --trace --max-iterations 1", input: file).stdout.starts_with("""
      Steps for scenario base:
      step  length   error
         0       -   0.188
         1     0.5  0.0586

      Scenario base FAILED
      """)
  })
}

test "the trace lists each step of a run that's cut short" with scenarios {
  file = """
    reservoir High 0.16
    reservoir Low 0
    pipe Main High Low 1 2
    """
  with_tool(() => {
    expect run_command("solve - --trace --max-iterations 2 --head-tolerance 0.0001", input: file)
      == CommandResult {
        exit_code: 1,
        stdout: """
          Steps for scenario base:
          step  length     error
             0       -     0.134
             1     0.5    0.0231
             2       1  0.000974

          Scenario base FAILED after 2 iterations: it reached --max-iterations.
          Heads miss by 0.000974 in all (tolerance 0.0001). The worst:
            0.000974 from reservoir High to reservoir Low through Main

          """,
      }
  })
}

test "the trace ends with the error that a failure reports" with scenarios {
  with_tool(() => {
    report = run_command("solve - --trace --max-iterations 1", input: town).stdout
    expect report.lines()[3].ends_with(" 1.29") and report.contains("Heads miss by 1.29 in all")
  })
}

test "random networks converge if they can, and the model agrees" (seed: u32, size: JunctionCount)
    with scenarios {
  file = samples.random_network(seed, size, each(Mix.all))
  with_tool(() => {
    result = run_command("solve -", input: file)
    expect result.exit_code == if model.has_solution(file) { 0 } else { 1 }
    if result.exit_code != 0 { return }
    misses = model.misses(file, result.stdout)
    expect misses.junction <= 1e-6 and misses.forbidden_flow == 0.0 and misses.route <= 0.001

    // Each of a link's two pressures is also rounded, by up to half of the last place.
    expect misses.pressure <= 0.002
  })
}

// Loose tolerances and few iterations put many runs near the line between the two verdicts.
test "a run that's cut short either meets its tolerances or names an offender" (
  seed: u32,
  size: JunctionCount,
) with scenarios {
  file = samples.random_network(seed, size, each(Mix.all))
  with_tool(() => {
    for limit in 0..4 {
      options = "--flow-tolerance 0.5 --head-tolerance 0.5 --max-iterations {limit}"
      result = run_command("solve - {options}", input: file)
      if result.exit_code == 0 {
        misses = model.misses(file, result.stdout)
        expect misses.junction <= 0.5 and misses.forbidden_flow == 0.0 and misses.route <= 0.5
      } else {
        expect result.exit_code == 1 and result.stdout.contains("FAILED")
        expect result.stdout.contains(" through ") or result.stdout.contains(" of stopped pump ")
        expect not result.stdout.contains("pressure")
      }
    }
  })
}
