// Tests `outages`: its table, its ranking, and the warnings and failures that follow.
import server/scenarios { CommandResult, run_command }
import ../known
import ../main { refused, with_tool }
import ../model
import ../samples { Mix }
import ./by_hand { expected_summary, overloads_by_hand, pressures_by_hand, unserved_in }
import ./networks { JunctionCount, farm_town, file_with_settings, hill_town, pair }
import ./reports { shows_least }

fn outage_order(arguments: Str, file: Str) -> Text {
  report = run_command("outages - {arguments}", input: file).stdout
  reports.rows(report, "outage").map(row => row[0]).join(" ")
}

test "every open link's outage is ranked, and ties keep the file's order" with scenarios {
  file = """
    reservoir Well 12
    reservoir River 8
    junction East 10 0
    junction West 9 0
    junction Square 22 20
    junction Farm 26 4
    junction Barn 31 3
    pipe Main East Square 0.004 1.852
    pump Lift Well East 0:86 15:65 40:48
    pump Intake River West 0:92 12:70 40:45
    pipe Trunk West Square 0.006 1.852
    pipe Track Farm Barn 0.05 1.852
    pipe Lane Square Farm 0.02 1.852
    valve Bypass East West closed
    """
  with_tool(() => {
    expect run_command("outages -", input: file) == CommandResult {
      exit_code: 3,
      stdout: """
        Scenario base converged after 2 iterations. Recomputed from the flows as printed:
          every junction balances to within 5.13e-14 (tolerance 1e-06)
          every loop and path between reservoirs closes to within 1.11e-07 (tolerance 0.001)

        outage  junctions cut off  unserved demand  lowest pressure   largest change from base
        Lane                    2                7  60.645 at Square  5.646 at Square
        Track                   1                3  53.071 at Farm    2.807 at Farm
        Main                    0                0  29.804 at Barn    20.428 at East
        Lift                    0                0  29.804 at Barn    -15.650 at East
        Intake                  0                0  34.932 at Barn    -10.586 at West
        Trunk                   0                0  34.932 at Barn    22.365 at West

        """,
    }
  })
}

test "named outages are on top of the scenario, and count what it cuts off" with scenarios {
  file = """
    {farm_town}
    scenario fire 1.5
    demand fire School 41
    close fire Track
    open fire Bypass
    close fire Riser
    """
  with_tool(() => {
    expect run_command("outages - Bypass Lift Cross Lane --scenario fire", input: file)
      == CommandResult {
        exit_code: 3,
        stdout: """
          Scenario fire cuts off 1 section, and leaves a demand of 4.5 unserved.
            1 junction: Barn (shut in by Track)
          The rest of scenario fire converged after 4 iterations. Recomputed from the flows as printed:
            every junction balances to within 1.54e-13 (tolerance 1e-06)
            every loop and path between reservoirs closes to within 2.6e-09 (tolerance 0.001)
          Warning: pump Lift runs outside its table (0 to 80), so its head is extrapolated.
          Warning: the pressure is negative at 1 junction, and lowest at School (-2.610).

          outage  junctions cut off  unserved demand  lowest pressure   largest change from fire
          Lift                    6             99.5  -                 -
          Lane                    2             10.5  2.306 at School   4.957 at Mill
          Bypass                  1              4.5  -8.654 at School  -8.334 at Square
          Cross                   1              4.5  -5.137 at School  -2.526 at School

          """,
      }
  })
}

test "outages that cut nothing off and converge exit with 0, even if there are none"
    with scenarios {
  (file, row_count) = each(("{pair}", 2), ("reservoir R 1", 0))
  with_tool(() => {
    result = run_command("outages -", input: file)
    expect result.exit_code == 0 and reports.rows(result.stdout, "outage").size == row_count
  })
}

test "outages keep their layout, whatever the places for flows" with scenarios {
  file = """
    reservoir Tank 50
    junction Mill 10 7.5
    pipe Big Tank Mill 0.04 2
    pipe Small Mill Tank 0.16 2
    """
  with_tool(() => {
    expect run_command("outages - --flow-places 1", input: file) == CommandResult {
      stdout: """
        Scenario base converged after 0 iterations. Recomputed from the flows as printed:
          every junction balances to within 1.22e-14 (tolerance 1e-06)
          every loop and path between reservoirs closes to within 8.99e-14 (tolerance 0.001)

        outage  junctions cut off  unserved demand  lowest pressure  largest change from base
        Big                     0                0  31.000 at Mill   -8.000 at Mill
        Small                   0                0  37.750 at Mill   -1.250 at Mill

        """,
    }
  })
}

test "an outage converges through pipes that lose next to nothing" with scenarios {
  file = """
    reservoir R 100
    junction A 0 0
    junction B 0 0
    junction C 0 0
    junction D 0 5
    pipe Main R A 1 1.852
    pipe P A B 1e-7 0.3
    pipe Feed R B 1 0.3
    valve V C A open
    pipe Q C B 1e-7 0.3
    pipe Tail C D 0.04 2
    valve Direct R D open
    """
  with_tool(() => {
    expect run_command("outages - Direct", input: file) == CommandResult {
      stdout: """
        Scenario base converged after 0 iterations. Recomputed from the flows as printed:
          every junction balances to within 6.66e-15 (tolerance 1e-06)
          every loop and path between reservoirs closes to within 6.22e-13 (tolerance 0.001)

        outage  junctions cut off  unserved demand  lowest pressure  largest change from base
        Direct                  0                0  97.512 at D      -2.488 at D

        """,
    }
  })
}

test "an outage of a link that's unknown, repeated or already closed is refused" with scenarios {
  (arguments, message) = each(
    ("Main Mill", "there's no pipe, pump or valve named Mill"),
    ("Main Lane Main", "Main is named twice"),
    ("Bypass", "Bypass is already closed in scenario base"),
    ("Main Lane --scenario burst", "Lane is already closed in scenario burst"),
    ("--scenario fire", "there's no scenario named fire. The file has: base, burst"),
  )
  with_tool(() => {
    file = "{farm_town}\nscenario burst 1\nclose burst Lane"
    expect run_command("outages - {arguments}", input: file) == refused(message)
  })
}

test "outages stop at a scenario that fails, or a file that's cut off" with scenarios {
  (file, exit_code) = each(("{farm_town}", 1), ("{farm_town}\njunction Lone 0 0", 3))
  with_tool(() => {
    result = run_command("outages - --max-iterations 1 --trace", input: file)
    expect result == run_command("solve - --max-iterations 1 --trace", input: file)
    expect result.exit_code == exit_code
  })
}

test "the trace of outages has only the scenario's own run" with scenarios {
  with_tool(() => {
    alone = run_command("solve - --trace", input: farm_town).stdout
    (steps, _) = alone.cut_text("Scenario base")
    expect run_command("outages - --trace", input: farm_town).stdout
      == steps + run_command("outages -", input: farm_town).stdout
  })
}

test "outages are ranked by their numbers as printed, and not by the order they're named in"
    with scenarios {
  // Closing P leaves a pressure of 0.0003, and closing Q leaves -0.0003.
  pressures = "reservoir R 1\njunction A 0 1\npipe P R A 1.0003 2\npipe Q R A 0.9997 2"
  demands =
    "reservoir R 1\njunction A 0 1\njunction B 0 1.0000004\nvalve P R A open\nvalve Q R B open"
  with_tool(() => {
    expect outage_order("Q P", pressures) == "P Q"
    expect outage_order("--head-tolerance 1e-4", pressures) == "Q P"
    expect outage_order("Q P", demands) == "P Q"
    expect outage_order("--flow-tolerance 1e-7", demands) == "Q P"
  })
}

test "an outage that leaves no junction ranks below any pressure" with scenarios {
  file = "reservoir R 1\njunction A 99 0\njunction B 99 0\npipe Q A B 1 2\npipe P R A 1 2"
  with_tool(() => { expect outage_order("", file) == "P Q" })
}

test "a junction that no water can get to doesn't hide the real lowest pressure" with scenarios {
  file = """
    reservoir W 12
    reservoir T 58
    junction In 10 0
    junction Hill 45 20
    pipe Suction W In 0.0001 2
    pump P In Hill 0:90 60:50
    pipe Riser T Hill 0.05 2
    """
  with_tool(() => {
    expect run_command("outages -", input: file) == CommandResult {
      stdout: """
        Scenario base converged after 5 iterations. Recomputed from the flows as printed:
          every junction balances to within 6.43e-14 (tolerance 1e-06)
          every loop and path between reservoirs closes to within 2.92e-08 (tolerance 0.001)

        outage   junctions cut off  unserved demand  lowest pressure  largest change from base
        Suction                  0                0  -7.000 at Hill   -37.901 at Hill
        P                        0                0  -7.000 at Hill   -37.901 at Hill
        Riser                    0                0  1.960 at In      12.726 at Hill

        """,
    }
  })
}

test "failed outages come first, and their verdicts follow the table" with scenarios {
  with_tool(() => {
    expect run_command("outages -", input: hill_town) == CommandResult {
      exit_code: 1,
      stdout: """
        Scenario base converged after 4 iterations. Recomputed from the flows as printed:
          every junction balances to within 3.94e-14 (tolerance 1e-06)
          every loop and path between reservoirs closes to within 3.91e-08 (tolerance 0.001)

        outage   junctions cut off  unserved demand  lowest pressure  largest change from base
        Feed                     0                8  failed           failed
        Suction                  0                6  failed           failed
        Riser                    0                0  18.522 at Foot   8.502 at Top
        Boost                    0                0  19.728 at Foot   4.299 at Foot

        Scenario base without Feed FAILED after 0 iterations: water would have to run backward through Boost.
        Junctions are out of balance (tolerance 1e-06). The worst:
          6 at junction Foot
          2 at junction Gate

        Scenario base without Suction FAILED after 0 iterations: water would have to run backward through Boost.
        Junctions are out of balance (tolerance 1e-06). The worst:
          6 at junction Foot

        """,
    }
  })
}

test "failed outages are ranked by unserved demand, and say what they cut off" with scenarios {
  // Without P or Q, what Spring fed in is lost, and Town could only be fed backward through U. So
  // each leaves 3 unserved, though they cut off different demands.
  file = """
    reservoir R 50
    junction Town 0 1
    junction Farm 0 2
    junction Spring 0 -5
    junction Mill 0 9
    pipe M R Mill 0.1 2
    pipe P Spring Farm 1 2
    pipe Q Farm Town 1 2
    pump U Town R 0:60 9:50
    """
  with_tool(() => {
    expect outage_order("", file) == "P Q M U"
    expect run_command("outages -", input: file).stdout.ends_with("""

      Scenario base without P cuts off 1 section, and leaves a demand of 0 unserved.
        1 junction: Spring (shut in by P)
      The rest of scenario base without P FAILED after 0 iterations: water would have to run backward through U.
      Junctions are out of balance (tolerance 1e-06). The worst:
        2 at junction Farm
        1 at junction Town

      Scenario base without Q cuts off 1 section, and leaves a demand of 2 unserved.
        2 junctions: Farm, Spring (shut in by Q)
      The rest of scenario base without Q FAILED after 0 iterations: water would have to run backward through U.
      Junctions are out of balance (tolerance 1e-06). The worst:
        1 at junction Town

      """)
  })
}

test "what goes short behind a pump counts as unserved, but not what can't be got rid of"
    with scenarios {
  file = """
    reservoir R 60
    reservoir T 200
    reservoir Low 0
    junction Pond 0 -4
    junction A 0 7
    junction B 0 20
    junction Spring 5 -5
    junction Far 3 1.5
    pipe Drain Pond R 0.01 2
    pump Fill Low Pond 0:20 10:10
    pipe FeedA R A 0.01 2
    pump UpA A T 0:60 20:30
    pipe FeedB R B 0.01 2
    pipe Brook Spring B 0.01 2
    pump UpB B T 0:60 20:30
    pipe Lane R Far 0.01 2
    scenario s 1
    close s Lane
    """
  with_tool(() => {
    expect run_command("outages - Drain FeedA FeedB --scenario s", input: file) == CommandResult {
      exit_code: 1,
      stdout: """
        Scenario s cuts off 1 section, and leaves a demand of 1.5 unserved.
          1 junction: Far (shut in by Lane)
        The rest of scenario s converged after 0 iterations. Recomputed from the flows as printed:
          every junction balances to within 4.22e-14 (tolerance 1e-06)
          every loop and path between reservoirs closes to within 2.19e-13 (tolerance 0.001)
        Warning: pump Fill is stopped by a lift of 60.160.
        Warning: pump UpA is stopped by a lift of 140.490.
        Warning: pump UpB is stopped by a lift of 142.250.

        outage  junctions cut off  unserved demand  lowest pressure  largest change from s
        FeedB                   1             16.5  failed           failed
        FeedA                   1              8.5  failed           failed
        Drain                   1              1.5  failed           failed

        Scenario s without FeedB cuts off 1 section, and leaves a demand of 1.5 unserved.
          1 junction: Far (shut in by Lane)
        The rest of scenario s without FeedB FAILED after 0 iterations: water would have to run backward through UpB.
        Junctions are out of balance (tolerance 1e-06). The worst:
          15 at junction B

        Scenario s without FeedA cuts off 1 section, and leaves a demand of 1.5 unserved.
          1 junction: Far (shut in by Lane)
        The rest of scenario s without FeedA FAILED after 0 iterations: water would have to run backward through UpA.
        Junctions are out of balance (tolerance 1e-06). The worst:
          7 at junction A

        Scenario s without Drain cuts off 1 section, and leaves a demand of 1.5 unserved.
          1 junction: Far (shut in by Lane)
        The rest of scenario s without Drain FAILED after 0 iterations: water would have to run backward through Fill.
        Junctions are out of balance (tolerance 1e-06). The worst:
          4 at junction Pond

        """,
    }
  })
}

test "an outage warns of a pump that it drives outside its table" with scenarios {
  file = """
    reservoir W 0
    junction J 10 40
    pump A W J 0:60 20:55
    pump B W J 0:60 20:55
    """
  with_tool(() => {
    expect run_command("outages -", input: file) == CommandResult {
      stdout: """
        Scenario base converged after 0 iterations. Recomputed from the flows as printed:
          every junction balances to within 6.22e-14 (tolerance 1e-06)
          every loop and path between reservoirs closes to within 4.09e-13 (tolerance 0.001)

        outage  junctions cut off  unserved demand  lowest pressure  largest change from base
        A                       0                0  40.000 at J      -5.000 at J
        B                       0                0  40.000 at J      -5.000 at J

        Warning: without A, pump B runs outside its table (0 to 20), so its head is extrapolated.
        Warning: without B, pump A runs outside its table (0 to 20), so its head is extrapolated.

        """,
    }
  })
}

test "the outages' warnings come between the table and the failures, and don't repeat the scenario's"
    with scenarios {
  file = """
    reservoir Well 0
    reservoir Tank 30
    reservoir Tower 90
    junction Works 20 48
    junction Hill 30 12
    junction Foot 2 3
    pump Duty Well Works 0:60 20:50
    pump Assist Well Works 0:60 30:50
    pump Boost Tank Hill 0:40 10:30
    pipe Drop Tank Foot 0.1 2
    pump Up Foot Tower 0:40 10:30
    """
  with_tool(() => {
    expect run_command("outages - Duty Assist Drop", input: file) == CommandResult {
      exit_code: 1,
      stdout: """
        Scenario base converged after 0 iterations. Recomputed from the flows as printed:
          every junction balances to within 7.25e-14 (tolerance 1e-06)
          every loop and path between reservoirs closes to within 5.73e-13 (tolerance 0.001)
        Warning: pump Boost runs outside its table (0 to 10), so its head is extrapolated.
        Warning: pump Up is stopped by a lift of 60.900.

        outage  junctions cut off  unserved demand  lowest pressure  largest change from base
        Drop                    0                3  failed           failed
        Assist                  0                0  16.000 at Works  -14.400 at Works
        Duty                    0                0  24.000 at Works  -6.400 at Works

        Warning: without Assist, pump Duty runs outside its table (0 to 20), so its head is extrapolated.
        Warning: without Duty, pump Assist runs outside its table (0 to 30), so its head is extrapolated.

        Scenario base without Drop FAILED after 0 iterations: water would have to run backward through Up.
        Junctions are out of balance (tolerance 1e-06). The worst:
          3 at junction Foot

        """,
    }
  })
}

// Most of these networks' links are pumps, so zones compete for the water that springs feed in.
test "an outage's unserved demand is the least that must be cut off or go short" (seed: u32)
    with scenarios {
  file = known.build_with_stops(seed, each(3, 7), :falling).file
  with_tool(() => {
    for row in reports.rows(run_command("outages -", input: file).stdout, "outage") {
      edited = model.edited_to_match("{file}\nclose s {row[0]}", "s")
      shortfall = model.trapped_by_pumps(model.without_cut_off(edited)).shortfall
      expect row[2] == unserved_in(edited, shortfall)
    }
  })
}

test "each outage of a random scenario is that of a file that's edited to match, worst first" (
  seed: u32,
  size: JunctionCount,
) with scenarios {
  file = file_with_settings(seed, size, each(Mix.all))
  fire = model.edited_to_match(file, "fire")
  links = model.open_links(fire)
  with_tool(() => {
    result = run_command("outages - --scenario fire", input: file)
    parts = reports.parts(result.stdout)
    expect parts[0] == expected_summary("fire", fire, "")
    before = pressures_by_hand(fire) else {
      expect result.exit_code == 1 and parts.size == 1
      return
    }

    // No pressure rests on a pump outside its table, unless the summary or a later line says so.
    overloaded = overloads_by_hand(fire)
    for (pump, _) in overloaded {
      expect parts[0].contains("Warning: pump {pump} runs outside")
    }

    var warnings = List<Text>(), failures = List<Text>(), ranks = List<(Bool, F64, F64, Size)>()
    var cuts_off = not model.cut_off_junctions(fire).is_empty()
    for row in reports.rows(parts[1], "outage") {
      [link, count, unserved, lowest, change] = row else panic("a row has five cells")
      edited = model.edited_to_match("{fire}close s {link}", "s")
      expect count.to_int() == model.cut_off_junctions(edited).size
      shortfall = model.trapped_by_pumps(model.without_cut_off(edited)).shortfall
      expect unserved == unserved_in(edited, shortfall)
      if count != "0" { cuts_off = true }
      if pressures_by_hand(edited) is some(after) {
        var changes = Map<Text, F64>()
        for junction, pressure in after { changes[junction] = pressure - before[junction] }
        expect shows_least(lowest, after, 0.0, pressure => pressure)

        // The change and both of the pressures are each rounded by up to half of the last place.
        expect shows_least(change, changes, 0.0015, rise => -rise.abs())
        for (pump, range) in overloads_by_hand(edited) {
          if overloaded.has((pump, range)) { continue }
          warnings.push(
            "Warning: without {link}, pump {pump} runs outside its table ({range}), "
              + "so its head is extrapolated."
          )
        }
      } else {
        expect lowest == "failed" and change == "failed"
        failures.push(expected_summary("fire without {link}", edited, ""))
      }

      ranks.push(
        (
          lowest != "failed",
          -reports.number(unserved),
          lowest.cut(' ').0.to_float() else -F64.infinity(),
          links.find_where(name => name == link) else panic("that link isn't open"),
        )
      )
    }

    expect ranks.is_sorted()
    expect ranks.map(rank => rank.3).sorted() == List.filled_by(links.size, at => at)
    below: List<Text> = if warnings.is_empty() { [] } else { [warnings.join("\n")] }
    expect parts[2..] == below + failures
    expect result.exit_code == if not failures.is_empty() { 1 } else if cuts_off { 3 } else { 0 }
  })
}
