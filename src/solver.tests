import random
import ./known { Known, Pumps }
import ./model
import ./offenders { Place }
import ./samples
import ./setups { Setup }
import ./tree { Route }

fn solved(text: Str, flow: F64 = 1e-6, head: F64 = 1e-3, max_iterations: Size = 100) -> Outcome {
  Setup.of(text, flow, head, max_iterations).finding().outcome
}

fn verdict(text: Str, flow: F64 = 1e-6, head: F64 = 1e-3, max_iterations: Size = 100) -> Verdict {
  solved(text, flow, head, max_iterations).verdict
}

fn stopped_names(outcome: Outcome) -> List<Text> {
  outcome.trial.network.links.filter(link => link.is_stopped()).map(link => link.name)
}

fn printed(verdict: Verdict) -> List<Text> {
  if verdict is :converged(solution) { solution.printed_flows } else { [] }
}

fn blamed(verdict: Verdict) -> List<Place> {
  :failed(found) = verdict else return []
  (found.junctions + found.loops).map(offender => offender.place)
}

fn expect_hasty_answer(built: Known) {
  Setup { network, tree, scenario, settings } = Setup.of(built.file, max_iterations: 200)
  plan = newton.plan_for(network)
  outcome =
    attempt(network, tree, plan, scenario.demands, settings, :hasty) else panic("it gave up")
  :converged(solution) = outcome.verdict else panic("it has a solution")
  for at, head in built.heads { expect solution.heads[at].is_near(head, 1e-3) }
}

test "flows get more decimal places when the loops need them" {
  expect printed(verdict("reservoir R 1\nreservoir S 0\npipe P R S 3 1")) == ["0.3333333"]
  expect printed(verdict("reservoir R 1\nreservoir S 0\npipe P R S 3e6 1")) == ["0.0000003333"]
  expect printed(verdict("reservoir R 1\nreservoir S 0\npipe P R S 1e30 1"))
    == ["9.999999999999999e-31"]
}

test "a path with no solution is blamed, and a loop that did close isn't" {
  text = """
    reservoir R 50
    reservoir S 45
    junction A 0 0
    junction B 0 9
    valve U R A open
    valve V A S open
    pipe P A B 1 2
    pipe Q A B 4 2
    """
  expect blamed(verdict(text)) == [:route(Route { start: 0, end: 1, links: [0, 1] })]
}

test "small misses that add up to too much are blamed, worst first" {
  text =
    "reservoir R 50\nreservoir S 49.9993\nreservoir T 50.0008\nvalve U R S open\nvalve V R T open"
  expect blamed(verdict(text)) == [
    :route(Route { start: 0, end: 2, links: [1] }),
    :route(Route { start: 0, end: 1, links: [0] }),
  ]
}

test "a tolerance that the arithmetic can't meet fails" {
  branch = "reservoir R 50\njunction A 0 0.1\npipe P R A 1 2"
  expect blamed(verdict(branch, flow: 1e-30)) == [:junction(1)]
  expect blamed(verdict(branch, head: 1e-30)) == [:link(0)]
}

test "flows that are too large to balance within the tolerance fail" {
  // The pipe carries 1.25e11.
  text = "reservoir R 40\nreservoir S 80\njunction A 0 0\npipe P A R 0.000113 0.5\nvalve V A S open"
  expect blamed(verdict(text)) == [:junction(2)]
}

test "larger awkward networks converge if they can" (seed: u32) {
  file = samples.random_network(seed, 40, :awkward)
  expect (verdict(file, max_iterations: 200) is :converged(_)) == model.has_solution(file)
}

test "a pipe with a very large exponent gets its flow" {
  expect printed(verdict("reservoir A 60\nreservoir B 0\npipe P A B 1 20")) == ["1.2271780"]
}

// Few of these are hard, so each seed makes many.
test "networks of pipes converge, however much their losses differ" (seed: u32) {
  var rng = random.new(seed)
  for _ in 0..200 {
    expect verdict(samples.uneven_network(edit rng), max_iterations: 200) is :converged(_)
  }
}

test "a pipe with no flow and an exponent below 1 doesn't hold up the other loops" {
  // The valve holds both ends of Idle at the same head.
  exponent = each(0.1, 0.25, 0.3, 0.5)
  result = verdict("""
    reservoir R 80
    junction A 0 0
    junction B 0 0
    junction C 0 0
    junction D 0 0
    junction E 0 0
    pipe RA R A 13.4 {exponent}
    pipe AB A B 0.000636 2
    pump U C B 0:45 2:39 13:35
    pipe CB C B 1.1e-6 1
    pipe CD C D 57.8 {exponent}
    pipe DR D R 0.127 3
    valve V C E open
    pipe Idle E C 1.28 {exponent}
    """)
  expect printed(result).last() is some(idle) and idle.to_float() == 0.0
}

test "a pump drives water back through a pipe with a very low exponent" {
  text = "reservoir R 60\njunction A 0 0\npipe P R A 22.9 0.1\npump U R A 0:48 9:36"
  expect printed(verdict(text)) == ["-13.6883426", "13.6883426"]
}

test "a steep pump isn't said to meet a tolerance that rounding its flow would break" {
  // The nearest flow that can be worked with, 28.700000067413338, leaves a head of 4.4e-6.
  steep = "reservoir R 0\nreservoir S 0\npump U R S 28.7:63.2 28.700000016:48.2"
  expect blamed(verdict(steep, head: 1e-6)) == [:route(Route { start: 0, end: 1, links: [0] })]
  expect printed(verdict(steep, head: 1e-3)).size == 1
}

// Extremes that a file can hold, where losses overflow or vanish.
const extremes = ["0", "1e-300", "0.5", "2", "1e300"]

test "any numbers give either an answer or someone to blame" {
  coefficient = each(extremes)
  exponent = each(extremes[1..])
  demand = each(extremes)
  result = verdict("""
    reservoir R 50
    junction A 0 {demand}
    pipe P R A {coefficient} {exponent}
    pipe Q A R 1 2
    pump U R A 0:1e300 {exponent}:0
    """)
  expect printed(result).size == 3 or not blamed(result).is_empty()
}

test "a pump with a hump in its table isn't run backward when it can make the lift" {
  // At a flow of 18 the pump gains 67, and the other 82 lose 1.3448 on their way from the tower.
  expect printed(verdict("""
    reservoir Well 0
    reservoir Tower 68.3448
    junction A 0 100
    pump U Well A 0:73 4:77 8:78 12:76 16:71 20:63 28:40
    pipe P Tower A 0.0002 2
    """))
    == ["18.0000000", "82.0000000"]
}

test "a network that's built from an answer gives that answer, at any flow tolerance" (seed: u32) {
  built = known.build(seed, each(1, 3, 12), each(Pumps.all))
  :converged(solution) =
    verdict(built.file, flow: each(1e-6, 1.0), max_iterations: 200) else panic("it has a solution")
  for at, head in built.heads { expect solution.heads[at].is_near(head, 1e-3) }
}

test "a pump can still work short of a hump that comes late in its table" {
  // At a flow of 5 the pump gains 49, and the other 10 lose 1.
  text = """
    reservoir Well 0
    reservoir Tower 50
    junction A 0 15
    pump U Well A 0:54 10:44 20:46 30:26
    pipe P Tower A 0.01 2
    """
  expect printed(verdict(text)) == ["5.0000000", "10.0000000"]
}

test "pumps side by side get down the steps of their tables" {
  // At a head of 53, U is on its level stretch, V gives 62, and the tower takes the root of 3000.
  text = """
    reservoir Well 0
    reservoir Tower 50
    junction A 0 20
    pipe P Tower A 0.001 2
    pump U Well A 0:58 10:53 40:53 70:53 80:48
    pump V Well A 0:55 10:55 40:55 50:55 80:50
    """
  expect printed(verdict(text)) == ["-54.7722558", "12.7722558", "62.0000000"]
}

test "pumps get past sharp corners in tables that have no level stretch" {
  text = """
    junction J0 0 24.5
    junction J1 0 102
    junction J2 0 65
    pipe P0 J1 J0 0.014 1.852
    pipe P1 J2 J1 0.22 1.852
    reservoir R2 50.34
    pipe P3 R2 J2 0.0069 1.852
    reservoir R4 56.9
    pipe P5 R4 J2 0.0065 2
    reservoir R6 1.23
    pump U7 R6 J1 0:67 10:66.58 40:62.1 41:55 42:49.02 43:47.2
    pump U8 R6 J1 0:67 10:66.58 40:62.1 41:55 42:49.02 43:47.2
    pump U9 R6 J1 0:67 10:66.58 40:62.1 41:55 42:49.02 43:47.2
    reservoir R10 4.167
    pump U11 R10 J2 0:67 10:65 11:60 41:54.504 42:43 72:28.35
    pump U12 R10 J2 0:67 10:65 11:60 41:54.504 42:43 72:28.35
    pump U13 R10 J2 0:67 10:65 11:60 41:54.504 42:43 72:28.35
    """
  :converged(solution) = verdict(text, max_iterations: 200) else panic("it has a solution")
  expect solution.flows[4].is_near(41.074, 0.001) and solution.flows[7].is_near(41.078, 0.001)
}

test "a network that's built with stopped pumps gives those stops and those heads" (seed: u32) {
  built = known.build_with_stops(seed, each(2, 4, 12), each(Pumps.all))
  outcome = solved(built.file, max_iterations: 200)
  :converged(solution) = outcome.verdict else panic("it has a solution")
  for at, head in built.heads { expect solution.heads[at].is_near(head, 1e-3) }

  // A pump at its shutoff head may be stopped too, if another takes over on a level stretch.
  expect built.stopped.all(name => stopped_names(outcome).has(name))
}

// Otherwise `solve` would still get there, but slowly.
test "the hasty method finds a built network's stops and heads by itself" (seed: u32) {
  expect_hasty_answer(known.build_with_stops(seed, each(2, 4, 12), each(Pumps.all)))
}

test "a descent that's left far out on a table's level end doesn't stop the hasty method" {
  expect_hasty_answer(known.build_with_stops(1471, 4, :stepped))
}

test "a pump whose table begins level is stopped, alone or beside a stronger one" {
  curve = each("0:50 10:50", "0:50 10:50 20:40", "5:50 10:50 20:40", "-9:50 -5:50")
  expect printed(verdict("reservoir R 0\nreservoir S 60\npump U R S {curve}")) == ["0.0000000"]
  pair = "reservoir R 0\njunction A 0 3\npump U R A {curve}\npump V R A 0:51 10:51"
  expect printed(verdict(pair)) == ["0.0000000", "3.0000000"]
}

test "pumps in series that can't make the lift carry only what's drawn between them" {
  demand = each(0, 4, -4)
  outcome = solved("""
    reservoir Well 0
    reservoir Tower 150
    junction A 0 {demand}
    pump U Well A 0:50 10:40
    pump V A Tower 0:50 10:40
    """)
  expect printed(outcome.verdict) == ["{max(demand, 0)}.0000000", "{max(-demand, 0)}.0000000"]
  expect stopped_names(outcome) == [if demand < 0 { "U" } else { "V" }]
}

test "a pump isn't stopped for running backward by a rounding error, or within the tolerance" {
  outcome = solved("""
    reservoir R 0
    junction A 0 0.3
    junction B 0 -0.1
    junction C 0 {each("-0.2", "-0.2000004")}
    pump U R A 0:50 10:40
    pipe P A B 1 2
    pipe Q B C 1 2
    """)
  expect printed(outcome.verdict)[0] == "0.0000000" and stopped_names(outcome).is_empty()
}

test "stopped pumps leave the figures and the steps that closed valves would" (seed: u32) {
  built = known.build_with_stops(seed, each(2, 6), :falling)
  with_valves = built.file.lines().map(line => match line.words().list() {
    ["pump", name, from, to, ..] if built.stopped.has(name) => "valve {name} {from} {to} closed"
    else => "{line}"
  })

  (stopped, closed) = (solved(built.file), solved(with_valves.join("\n")))
  expect stopped.verdict == closed.verdict and stopped.verdict is :converged(_)
  expect stopped.trial.run.steps == closed.trial.run.steps
}

// It shuts off at 73 and peaks at 78. Beyond its hump, it makes a lift of 75 at a flow of 12.8.
const humped = "0:73 4:77 8:78 12:76 16:71 20:63 28:40"

test "a pump is stopped above its peak, wherever in its table that is" {
  curve = each(humped, "0:78 10:60 20:70 30:50", "0:70 10:78 20:78", "0:70 10:78", "5:77 9:78 20:9")
  expect printed(verdict("reservoir R 0\nreservoir S 80\npump U R S {curve}")) == ["0.0000000"]
}

test "humped pumps that stop in series don't keep another from working beyond its hump" {
  expect printed(verdict("""
    reservoir Well 0
    reservoir Tower 75
    reservoir Hill 160
    junction A 0 0
    pump Low Well Tower {humped}
    pump U Well A {humped}
    pump V A Hill {humped}
    """))
    == ["12.8000000", "0.0000000", "0.0000000"]
}

test "a zone with no demand is held at the highest shutoff head, and not at a peak" {
  outcome = solved("reservoir R 0\njunction A 0 0\npump U R A {humped}\npump V R A 0:75 1:76 9:60")
  expect outcome.verdict is :converged(solution) and solution.heads[1] == 75.0
  expect stopped_names(outcome) == ["U"]
}

test "a pump that has to work short of its hump does so beside a stopped one" {
  outcome = solved("reservoir R 0\njunction A 0 2\npump U R A {humped}\npump V R A 0:60 9:50")
  expect printed(outcome.verdict) == ["2.0000000", "0.0000000"] and stopped_names(outcome) == ["V"]
}
