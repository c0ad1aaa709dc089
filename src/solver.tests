import ./input
import ./offenders { Place }
import ./tree { Route }

fn verdict(text: Str, flow: F64 = 1e-6, head: F64 = 1e-3, max_iterations: Size = 100) -> Verdict {
  parsed = input.parse(text)
  settings = Settings { tolerances: Tolerances { flow, head }, max_iterations }
  solve(parsed.network, Tree.span(parsed.network), parsed.scenarios[0].demands, settings).verdict
}

fn printed(verdict: Verdict) -> List<Text> {
  if verdict is :converged(solution) { solution.printed_flows } else { [] }
}

fn blamed(verdict: Verdict) -> List<Place> {
  :failed(found) = verdict else return []
  (found.junctions + found.loops).map(offender => offender.place)
}

test "flows get more decimal places when the loops need them" {
  expect printed(verdict("reservoir R 1\nreservoir S 0\npipe P R S 3 1")) == ["0.3333333"]
  expect printed(verdict("reservoir R 1\nreservoir S 0\npipe P R S 3e6 1")) == ["0.0000003333"]
  expect printed(verdict("reservoir R 1\nreservoir S 0\npipe P R S 1e30 1"))
    == ["9.999999999999999e-31"]
}

test "a path with no solution is blamed, and a loop that did close isn't" {
  text = """
    reservoir R 50
    reservoir S 45
    junction A 0 0
    junction B 0 9
    valve U R A open
    valve V A S open
    pipe P A B 1 2
    pipe Q A B 4 2
    """
  expect blamed(verdict(text)) == [:route(Route { start: 0, end: 1, links: [0, 1] })]
}

test "small misses that add up to too much are blamed, worst first" {
  text =
    "reservoir R 50\nreservoir S 49.9993\nreservoir T 50.0008\nvalve U R S open\nvalve V R T open"
  expect blamed(verdict(text)) == [
    :route(Route { start: 0, end: 2, links: [1] }),
    :route(Route { start: 0, end: 1, links: [0] }),
  ]
}

test "a tolerance that the arithmetic can't meet fails" {
  branch = "reservoir R 50\njunction A 0 0.1\npipe P R A 1 2"
  expect blamed(verdict(branch, flow: 1e-30)) == [:junction(1)]
  expect blamed(verdict(branch, head: 1e-30)) == [:link(0)]
}

// Extremes that a file can hold, where losses overflow or vanish.
const extremes = ["0", "1e-300", "0.5", "2", "1e300"]

test "any numbers give either an answer or someone to blame" {
  coefficient = each(extremes)
  exponent = each(extremes[1..])
  demand = each(extremes)
  result = verdict("""
    reservoir R 50
    junction A 0 {demand}
    pipe P R A {coefficient} {exponent}
    pipe Q A R 1 2
    pump U R A 0:1e300 {exponent}:0
    """)
  expect printed(result).size == 3 or not blamed(result).is_empty()
}
