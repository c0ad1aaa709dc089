// Tests the sections that are cut off, in the file as written or by a scenario.
import server/scenarios { CommandResult, run_command }
import ../main { refused, with_tool }
import ../model
import ../samples
import ./networks { JunctionCount, farm_town, hill_town, pair }
import ./reports

// Gate shuts in Farm and Barn, except at night, and no link leads to Shed.
const gated_farm = """
  reservoir Tank 50
  junction Mill 10 4
  junction Farm 12 2
  junction Barn 14 0
  junction Shed 9 0
  pipe Main Tank Mill 0.02 2
  valve Gate Mill Farm closed
  pipe Yard Farm Barn 0.4 2
  scenario night 0.5
  open night Gate
  """

test "sections that are cut off are diagnosed, and nothing is solved" with scenarios {
  extra = "junction B 0 1\njunction C 0 0\njunction D 0 0\nvalve W A B closed\npipe S B C 1 2"
  with_tool(() => {
    expect run_command("solve -", input: "{pair}\n{extra}") == CommandResult {
      exit_code: 3,
      stdout: """
        NOT SOLVED: 2 sections are cut off from every reservoir.
          2 junctions: B, C (shut in by W)
          1 junction: D (no link leads out)

        """,
    }
  })
}

test "a file that's cut off as written is refused, even if the scenario opens a way in"
    with scenarios {
  file = "reservoir R 50\njunction A 0 1\nvalve V R A closed\nscenario s 1\nopen s V"
  with_tool(() => {
    command = each("solve - --scenario s", "compare - s", "outages - V --scenario s")
    expect run_command(command, input: file) == CommandResult {
      exit_code: 3,
      stdout: """
        NOT SOLVED: 1 section is cut off from every reservoir.
          1 junction: A (shut in by V)

        """,
    }
  })
}

test "a comparison lists the sections of the file as written, and not those of its scenario"
    with scenarios {
  with_tool(() => {
    expect run_command("compare - night", input: gated_farm) == CommandResult {
      exit_code: 3,
      stdout: """
        NOT SOLVED: 2 sections are cut off from every reservoir.
          2 junctions: Farm, Barn (shut in by Gate)
          1 junction: Shed (no link leads out)

        """,
    }
  })
}

test "a bad option is reported ahead of a file that's cut off" with scenarios {
  with_tool(() => {
    expect run_command("outages - Main Lane", input: gated_farm)
      == refused("there's no pipe, pump or valve named Lane")
  })
}

test "closing valves at random cuts off just what the model says" (seed: u32, size: JunctionCount)
    with scenarios {
  file = samples.with_closures(samples.random_network(seed, size, :awkward), seed)
  expected = model.cut_off_lines(file)
  with_tool(() => {
    result = run_command("{each("solve", "compare")} - --trace", input: file)
    if expected.is_empty() {
      expect result.exit_code == if model.has_solution(file) { 0 } else { 1 }
    } else {
      expect result.exit_code == 3 and result.stdout.starts_with("NOT SOLVED: {expected.size} ")
      expect result.stdout.lines()[1..].join("\n") == expected.join("\n")
    }
  })
}

test "the sections that a scenario cuts off are left out, and the rest is solved" with scenarios {
  file = """
    reservoir Tower 60
    junction Town 20 10
    junction Farm 25 4
    junction Barn 70 3
    junction Spring 30 -2
    pipe Riser Tower Town 0.02 2
    pipe Lane Town Farm 0.05 2
    pump Boost Farm Barn 5:30 10:20
    valve Tap Spring Town open
    valve Tie Barn Spring closed
    scenario burst 1.5
    demand burst Barn 0.25
    close burst Lane
    close burst Tap
    close burst Tie
    """
  with_tool(() => {
    expect run_command("solve - --scenario burst", input: file) == CommandResult {
      exit_code: 3,
      stdout: """
        Scenario burst cuts off 2 sections, and leaves a demand of 6.25 unserved.
          2 junctions: Farm, Barn (shut in by Lane, Tie)
          1 junction: Spring (shut in by Tap, Tie)
        The rest of scenario burst converged after 0 iterations. Recomputed from the flows as printed:
          every junction balances to within 2e-14 (tolerance 1e-06)
          every loop and path between reservoirs closes to within 5.7e-14 (tolerance 0.001)

        kind   link   from    to            flow  head loss
        pipe   Riser  Tower   Town    15.0000000      4.500
        pipe   Lane   Town    Farm     0.0000000     closed
        pump   Boost  Farm    Barn             -    cut off
        valve  Tap    Spring  Town     0.0000000     closed
        valve  Tie    Barn    Spring   0.0000000     closed

        kind       node    elevation  demand    head  pressure
        reservoir  Tower           -       -  60.000         -
        junction   Town           20      15  55.500    35.500
        junction   Farm           25       6       -   cut off
        junction   Barn           70    0.25       -   cut off
        junction   Spring         30      -3       -   cut off

        """,
    }
  })
}

test "a closed link at a cut-off section has as many decimal places as the other flows"
    with scenarios {
  (coefficient, zero) = each(("3e6", "0.0000000000"), ("1e30", "0"))
  file = "reservoir R 1\nreservoir S 0\njunction A 0 1\npipe P R S {coefficient} 1\n"
    + "valve V R S closed\npipe Q R A 1 2\nscenario s 1\nclose s Q"
  with_tool(() => {
    report = run_command("solve - --scenario s", input: file).stdout
    expect reports.links(report)[1..].map(link => (link.name, link.flow))
      == [("V", "{zero}"), ("Q", "{zero}")]
  })
}

test "a link that's closed or cut off gets no warning" with scenarios {
  file =
    "{pair}\njunction B 99 0\njunction C 99 50\npump U A B 0:5 1:6 2:1\npump W B C 0:5 1:6 2:1\n"
      + "valve X B C open\nvalve Y B C open\nscenario s 1\nclose s U"
  with_tool(() => {
    result = run_command("solve - --scenario s", input: file)
    expect result.exit_code == 3 and not result.stdout.contains("Warning")
  })
}

test "a comparison shows what each scenario cuts off" with scenarios {
  file = """
    {farm_town}
    scenario burst 1
    close burst Lane
    scenario blackout 1
    close blackout Lift
    level blackout Tower 54
    scenario dry 0.5
    close dry Lift
    close dry Riser
    """
  with_tool(() => {
    expect run_command("compare - burst base blackout dry", input: file) == CommandResult {
      exit_code: 3,
      stdout: """
        Scenario burst cuts off 1 section, and leaves a demand of 7 unserved.
          2 junctions: Farm, Barn (shut in by Lane)
        The rest of scenario burst converged after 5 iterations. Recomputed from the flows as printed:
          every junction balances to within 1e-07 (tolerance 1e-06)
          every loop and path between reservoirs closes to within 4e-08 (tolerance 0.001)

        Scenario base converged after 4 iterations. Recomputed from the flows as printed:
          every junction balances to within 1e-07 (tolerance 1e-06)
          every loop and path between reservoirs closes to within 1.16e-08 (tolerance 0.001)

        Scenario blackout converged after 3 iterations. Recomputed from the flows as printed:
          every junction balances to within 7.46e-14 (tolerance 1e-06)
          every loop and path between reservoirs closes to within 9.89e-09 (tolerance 0.001)
        Warning: the pressure is negative at 5 junctions, and lowest at Barn (-17.396).

        Scenario dry cuts off 1 section, and leaves a demand of 23.5 unserved.
          6 junctions: Works, Mill, Square, School, Farm, Barn (shut in by Lift, Riser)
        The rest of scenario dry converged after 0 iterations. Recomputed from the flows as printed:
          every junction balances to within 0 (tolerance 1e-06)
          every loop and path between reservoirs closes to within 0 (tolerance 0.001)

        scenario  total demand  lowest pressure   largest change from burst
        burst               47  29.965 at School  -
        base                47  27.279 at Barn    -1.471 at Mill
        blackout            47  -17.396 at Barn   -47.800 at Works
        dry               23.5  -                 -

        flow          burst         base     blackout        dry
        Lift     49.5648964   52.5262953    0.0000000  0.0000000
        Main     49.5648964   52.5262953    0.0000000    cut off
        High     18.9121114   17.4533947    8.0320720    cut off
        Back    -18.6527849  -16.0729007   27.0320720    cut off
        Cross    -1.0878886   -2.5466053  -11.9679280    cut off
        Riser    -9.5648964   -5.5262953   47.0000000  0.0000000
        Lane      0.0000000    7.0000000    7.0000000    cut off
        Track       cut off    3.0000000    3.0000000    cut off
        Bypass    0.0000000    0.0000000    0.0000000  0.0000000

        pressure    burst    base  blackout      dry
        Works      52.522  51.239     4.722  cut off
        Mill       42.867  41.396    -3.278  cut off
        Square     37.942  36.598    -7.468  cut off
        School     29.965  28.711   -13.484  cut off
        Farm      cut off  32.662   -12.013  cut off
        Barn      cut off  27.279   -17.396  cut off

        """,
    }
  })
}

test "a scenario that cuts a section off and fails shows only that it failed" with scenarios {
  file = "{hill_town}\nscenario dig 1\nclose dig Feed\nclose dig Suction\nscenario low 1\nlevel low Low 12"
  with_tool(() => {
    expect run_command("compare -", input: file) == CommandResult {
      exit_code: 1,
      stdout: """
        Scenario base converged after 4 iterations. Recomputed from the flows as printed:
          every junction balances to within 3.94e-14 (tolerance 1e-06)
          every loop and path between reservoirs closes to within 3.91e-08 (tolerance 0.001)

        Scenario dig cuts off 1 section, and leaves a demand of 2 unserved.
          1 junction: Gate (shut in by Feed, Suction)
        The rest of scenario dig FAILED after 0 iterations: water would have to run backward through Boost.
        Junctions are out of balance (tolerance 1e-06). The worst:
          6 at junction Foot

        Scenario low converged after 0 iterations. Recomputed from the flows as printed:
          every junction balances to within 1.2e-14 (tolerance 1e-06)
          every loop and path between reservoirs closes to within 8.66e-14 (tolerance 0.001)
        Warning: pump Boost is stopped by a lift of 57.462.

        scenario  total demand  lowest pressure  largest change from base
        base                17  15.429 at Foot   -
        dig                 17  failed           failed
        low                 17  1.728 at Foot    -16.456 at Gate

        flow            base     dig        low
        Feed      28.9173988  failed  8.0000000
        Suction   26.9173988  failed  6.0000000
        Boost     20.9173988  failed  0.0000000
        Riser    -11.9173988  failed  9.0000000

        pressure    base     dig     low
        Gate      23.328  failed   6.872
        Foot      15.429  failed   1.728
        Top       26.420  failed  24.190

        """,
    }
  })
}

test "a comparison leaves out the junctions that either scenario cuts off" with scenarios {
  file = """
    reservoir R 50
    junction A 0 1
    junction B 0 2
    pipe P R A 1 2
    pipe Q R B 1 2
    scenario west 1
    scenario east 1
    scenario busy 2
    close west P
    close east Q
    """
  with_tool(() => {
    expect run_command("compare - east west busy", input: file).stdout.contains("""
      scenario  total demand  lowest pressure  largest change from east
      east                 3  49.000 at A      -
      west                 3  46.000 at B      -
      busy                 6  34.000 at B      -3.000 at A

      """)
  })
}
