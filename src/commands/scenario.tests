// Tests `solve --scenario`, with other demands, links and levels.
import server/scenarios { CommandResult, run_command }
import ../main { refused, with_tool }
import ../model
import ../samples { Mix }
import ./by_hand { expected_summary }
import ./networks { JunctionCount, farm_town, file_with_settings, pair }
import ./reports

// Returns each link's flow and loss, and each node's head and pressure, by its name.
fn results_of(report: Str) -> Map<Text, (Text, Text)> {
  links = reports.links(report).map(link => (link.name, (link.flow, link.loss)))
  Map.of_pairs(links + reports.nodes(report).map(node => (node.name, (node.head, node.pressure))))
}

test "a scenario is solved as if its demands were the file's own" with scenarios {
  with_tool(() => {
    doubled = run_command("solve - --scenario peak", input: "{pair}\nscenario peak 2")
    written = run_command("solve -", input: pair.replace("A 4 9", "A 4 18"))
    expect doubled == CommandResult { stdout: written.stdout.replace("base", "peak") }
    expect run_command("solve pair --scenario peak")
      == refused("there's no scenario named peak. The file has: base")
  })
}

test "an inflow that's scaled to nothing has no minus sign" with scenarios {
  file = "reservoir R 50\njunction A 0 -1\npipe P R A 1 2\nscenario still 0"
  with_tool(() => {
    report = run_command("solve - --scenario still", input: file).stdout
    expect reports.junctions(report).map(junction => (junction.name, junction.demand))
      == [("A", "0")]
  })
}

test "a scenario closes a pump, opens a valve and lowers a tank" with scenarios {
  file = """
    close repair Old
    open repair Bypass
    level repair Tower 52
    reservoir Well 10
    reservoir Tower 60
    junction Works 8 0
    junction Town 20 10
    junction Hill 30 5
    pump Old Well Works 0:60 10:64 30:40
    pipe Main Works Town 0.01 2
    pipe Riser Tower Hill 0.02 2
    valve Bypass Hill Town closed
    scenario repair 1
    """
  with_tool(() => {
    expect run_command("solve - --scenario repair", input: file) == CommandResult {
      stdout: """
        Scenario repair converged after 0 iterations. Recomputed from the flows as printed:
          every junction balances to within 2.22e-14 (tolerance 1e-06)
          every loop and path between reservoirs closes to within 1.34e-13 (tolerance 0.001)

        kind   link    from   to           flow  head loss
        pump   Old     Well   Works   0.0000000     closed
        pipe   Main    Works  Town    0.0000000      0.000
        pipe   Riser   Tower  Hill   15.0000000      4.500
        valve  Bypass  Hill   Town   10.0000000      0.000

        kind       node   elevation  demand    head  pressure
        reservoir  Well           -       -  10.000         -
        reservoir  Tower          -       -  52.000         -
        junction   Works          8       0  47.500    39.500
        junction   Town          20      10  47.500    27.500
        junction   Hill          30       5  47.500    17.500

        """,
    }
  })
}

test "a scenario that sets a link twice is refused" with scenarios {
  file = "{farm_town}\nscenario works 1\nclose works Bypass\nopen works Bypass"
  with_tool(() => {
    expect run_command("solve -", input: file)
      == refused("-:20: Bypass is already opened or closed in works")
  })
}

test "a random scenario has just the report of a file that's edited to match" (
  seed: u32,
  size: JunctionCount,
) with scenarios {
  file = file_with_settings(seed, size, each(Mix.all))
  options = "--max-iterations {each(2, 200)}"
  with_tool(() => {
    for name in samples.scenario_names[1..] {
      edited = model.edited_to_match(file, name)
      result = run_command("solve - --scenario {name} {options}", input: file)
      expect reports.summary(result.stdout) == expected_summary(name, edited, options)

      by_hand = run_command("solve - {options}", input: model.without_cut_off(edited))
      cut_off = model.cut_off_junctions(edited)
      if by_hand.exit_code != 0 {
        expect by_hand.exit_code == 1 and result.exit_code == 1
        expect reports.parts(result.stdout).size == 1
        expect reports.links(result.stdout).is_empty() and reports.nodes(result.stdout).is_empty()
        continue
      }

      expect result.exit_code == if cut_off.is_empty() { 0 } else { 3 }
      var results = results_of(result.stdout)
      for label, cells in results_of(by_hand.stdout) { expect results.swap_remove(label) == cells }

      // What's left was deleted from the edited file.
      expect cut_off.keys().all(junction => results.has(junction))
      for label, (first, second) in results {
        if cut_off.has(label) or model.open_links(edited).has(label) {
          expect first == "-" and second == "cut off"
        } else {
          expect first.to_float() == 0.0 and second == "closed"
        }
      }
    }
  })
}
