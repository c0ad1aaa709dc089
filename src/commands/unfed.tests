// Tests the junctions that aren't cut off, but that no water can get to.
import server/scenarios { CommandResult, run_command }
import ../main { with_tool }
import ../model
import ../samples { Mix }
import ./networks { JunctionCount, file_with_settings }
import ./reports { shows_least }

test "an unfed junction shows no head or pressure, and isn't warned of" with scenarios {
  file = """
    reservoir Well 12
    reservoir Tower 58
    junction Sump 8 0
    junction In 10 0
    junction Hill 45 20
    junction Top 60 0
    pipe Intake Well Sump 0.0001 2
    pipe Suction Sump In 0.0002 2
    pump Lift In Hill 0:90 60:50
    pipe Riser Tower Hill 0.05 2
    pump Boost Hill Top 0:30 10:20
    scenario shut 1
    close shut Intake
    """
  with_tool(() => {
    expect run_command("solve - --scenario shut", input: file) == CommandResult {
      stdout: """
        Scenario shut converged after 0 iterations. Recomputed from the flows as printed:
          every junction balances to within 3.55e-14 (tolerance 1e-06)
          every loop and path between reservoirs closes to within 3.94e-13 (tolerance 0.001)
        Warning: the pressure is negative at 1 junction, and lowest at Hill (-7.000).

        kind  link     from   to          flow  head loss
        pipe  Intake   Well   Sump   0.0000000     closed
        pipe  Suction  Sump   In     0.0000000      0.000
        pump  Lift     In     Hill   0.0000000    -90.000
        pipe  Riser    Tower  Hill  20.0000000     20.000
        pump  Boost    Hill   Top    0.0000000    -30.000

        kind       node   elevation  demand    head  pressure
        reservoir  Well           -       -  12.000         -
        reservoir  Tower          -       -  58.000         -
        junction   Sump           8       0       -     unfed
        junction   In            10       0       -     unfed
        junction   Hill          45      20  38.000    -7.000
        junction   Top           60       0  68.000     8.000

        """,
    }
  })
}

test "a stopped pump beside an unfed junction is still warned of with a lift" with scenarios {
  file = """
    reservoir Tower 70
    junction In 10 0
    junction Town 20 10
    pipe Riser Tower Town 0.04 2
    pump Big In Town 0:50 20:40
    pump Small In Town 0:30 10:20
    """
  with_tool(() => {
    expect run_command("solve -", input: file) == CommandResult {
      stdout: """
        Scenario base converged after 0 iterations. Recomputed from the flows as printed:
          every junction balances to within 2.22e-14 (tolerance 1e-06)
          every loop and path between reservoirs closes to within 1.86e-13 (tolerance 0.001)
        Warning: pump Small is stopped by a lift of 50.000.

        kind  link   from   to          flow  head loss
        pipe  Riser  Tower  Town  10.0000000      4.000
        pump  Big    In     Town   0.0000000    -50.000
        pump  Small  In     Town   0.0000000    stopped

        kind       node   elevation  demand    head  pressure
        reservoir  Tower          -       -  70.000         -
        junction   In            10       0       -     unfed
        junction   Town          20      10  66.000    46.000

        """,
    }
  })
}

test "a comparison leaves out what's unfed, and a spring feeds what it can reach" with scenarios {
  file = """
    reservoir Well 12
    reservoir Tower 58
    junction Sump 8 0
    junction In 10 0
    junction Hill 45 20
    pipe Intake Well Sump 0.0001 2
    pipe Suction Sump In 0.0002 2
    pump Lift In Hill 0:90 60:50
    pipe Riser Tower Hill 0.05 2
    scenario shut 1
    close shut Intake
    scenario spring 1
    close spring Intake
    demand spring Sump -40
    """
  with_tool(() => {
    expect run_command("compare - shut base spring", input: file) == CommandResult {
      stdout: """
        Scenario shut converged after 0 iterations. Recomputed from the flows as printed:
          every junction balances to within 2.66e-14 (tolerance 1e-06)
          every loop and path between reservoirs closes to within 2.98e-13 (tolerance 0.001)
        Warning: the pressure is negative at 1 junction, and lowest at Hill (-7.000).

        Scenario base converged after 5 iterations. Recomputed from the flows as printed:
          every junction balances to within 6.41e-14 (tolerance 1e-06)
          every loop and path between reservoirs closes to within 9.6e-08 (tolerance 0.001)

        Scenario spring converged after 0 iterations. Recomputed from the flows as printed:
          every junction balances to within 6.22e-14 (tolerance 1e-06)
          every loop and path between reservoirs closes to within 3.41e-13 (tolerance 0.001)

        scenario  total demand  lowest pressure  largest change from shut
        shut                20  -7.000 at Hill   -
        base                20  1.548 at In      37.679 at Hill
        spring             -20  4.667 at In      40.000 at Hill

        flow           shut         base       spring
        Intake    0.0000000   38.8037746    0.0000000
        Suction   0.0000000   38.8037746   40.0000000
        Lift      0.0000000   38.8037746   40.0000000
        Riser    20.0000000  -18.8037746  -20.0000000

        pressure    shut    base  spring
        Sump       unfed   3.849   6.987
        In         unfed   1.548   4.667
        Hill      -7.000  30.679  33.000

        """,
    }
  })
}

// At night, many of the networks have no demand, so they converge whichever way their pumps point.
test "just the junctions that water can get to have heads, and only their pressures count" (
  seed: u32,
  size: JunctionCount,
) with scenarios {
  file = samples.with_more_pumps(file_with_settings(seed, size, each(Mix.all)), seed)
  with_tool(() => {
    for name in samples.scenario_names {
      alone = run_command("solve - --scenario {name}", input: file)
      if alone.exit_code == 1 { continue }
      edited = model.edited_to_match(file, name)
      (unfed, cut_off) = (model.unfed_junctions(edited), model.cut_off_junctions(edited))
      expect alone.exit_code == if cut_off.is_empty() { 0 } else { 3 }

      junctions = reports.junctions(alone.stdout)
      expect junctions.map(junction => junction.name) == List.filled_by(size, at => "J{at}")
      var pressures = Map<Text, F64>()
      for junction in junctions {
        if cut_off.has(junction.name) {
          expect junction.head == "-" and junction.pressure == "cut off"
        } else if unfed.has(junction.name) {
          expect junction.head == "-" and junction.pressure == "unfed"
        } else {
          expect junction.head.to_float() is not none
          pressures[junction.name] = reports.number(junction.pressure)
        }
      }

      [[_, _, lowest, _]] = reports.rows(
        run_command("compare - {name}", input: file).stdout,
        "scenario",
      ) else panic("one scenario has one row of four cells")
      expect shows_least(lowest, pressures, 0.0, pressure => pressure)

      // A pressure that's printed as -0.001 may be on either side of the tolerance.
      warned = alone.stdout.cut_text("negative at ").1?.cut(' ').0.to_int() else 0
      expect pressures.count((_, pressure) => pressure < -0.001) <= warned
      expect warned <= pressures.count((_, pressure) => pressure <= -0.001)
    }
  })
}
