import ./samples { Mix }
import ./setups { Setup }
import ./walks { Walk }

fn run(text: Str, max_iterations: Size = 100) -> Run {
  Setup { network, tree, scenario, .. } = Setup.of(text)
  plan = plan_for(network)
  Runner {
    plan,
    demands: scenario.demands,
    target: 1e-9,
    max_iterations,
    method: :patient,
  }.iterate(network, tree)
}

fn has_flows(text: Str, expected: [F64]) -> Bool {
  flows = run(text).flows
  flows.size == expected.size
    and List.filled_by(flows.size, at => flows[at] - expected[at]).all(miss => miss.abs() < 1e-6)
}

test "parallel pipes share a demand, even if one is drawn backward" {
  // Both lose the same head: 1 * 6^2 = 4 * 3^2.
  expect has_flows("reservoir R 50\njunction A 0 9\npipe P R A 1 2\npipe Q A R 4 2", [6.0, -3.0])
}

test "water runs from the higher reservoir to the lower" {
  expect has_flows("reservoir R 10\nreservoir S 60\npipe P R S 2 2", [-5.0])
}

test "a balanced bridge carries nothing" {
  bridge = """
    reservoir R 50
    junction A 0 0
    junction B 0 0
    junction C 0 9
    pipe RA R A 1 2
    pipe RB R B 4 2
    pipe AC A C 2 2
    pipe BC B C 8 2
    pipe AB A B 100 1.852
    """
  expect has_flows(bridge, [6.0, 3.0, 6.0, 3.0, 0.0])
}

test "still water stays still" {
  expect has_flows(
    "reservoir R 5\nreservoir S 5\njunction A 0 0\npipe P R A 1 2\npipe Q A S 3 1.852",
    [0.0, 0.0],
  )
}

fn lift_to(level: Int) -> Text {
  "reservoir R 0\nreservoir S {level}\njunction A 0 0\n"
    + "pump U R A 0:50 10:45 20:25\npipe P A S 0.2 1"
}

test "a pump settles where its table meets the lift, and runs backward if that's too high" {
  expect has_flows(lift_to(32), [15.0, 15.0])    // 35 = 32 + 0.2 * 15
  expect has_flows(lift_to(57), [-10.0, -10.0])  // 55 = 57 - 0.2 * 10
}

test "a step that would overshoot is shortened" {
  // The first guess is a flow of 0.001, and a full step from there would go to over 300.
  result = run("reservoir R 0.001\nreservoir S 0\npipe P R S 1 3")
  expect result.steps[0].length < 0.001
  expect result.ending == :settled and result.flows[0].is_near(0.1, 1e-6)
}

test "it stops when there's no solution, or no iterations are left" {
  expect run("reservoir R 5\nreservoir S 0\nvalve V R S open").ending == :stalled
  expect run("reservoir R 50\nreservoir S 0\npipe P R S 1 2", 2).ending == :out_of_iterations
}

test "a flow doesn't swing around zero when an exponent is below 1" {
  result = run("reservoir R 5\nreservoir S 5\njunction A 0 1\npipe P R A 1e-4 2\npipe Q A S 1 0.5")
  expect result.ending == :settled and result.steps.size < 20
}

test "random networks settle" (seed: u32) {
  result = run(samples.random_network(seed, each(2, 5, 40)))
  expect result.ending == :settled
}

test "each step's error is the sum of the misses that its flows leave" (seed: u32) {
  file = samples.random_network(seed, each(3, 12), each(Mix.all))
  Setup { network, tree, .. } = Setup.of(file)
  whole = run(file, 6)

  // Stopping early gives the flows as they were after that step.
  for count, recorded in [whole.first_error] + whole.steps.map(step => step.error) {
    flows = run(file, count).flows
    var total = Walk { miss: 0.0, bulk: 0.0 }
    for chord in tree.chords {
      route = tree.route_closed_by(network, chord)
      walked = walks.walk(network, flows, route) else panic("that's no loop or path")
      total.miss += walked.miss
      total.bulk += walked.bulk
    }

    expect total.agrees_with(recorded)
  }
}

test "it gets around a sharp corner in a pump's table" {
  // This network's steps creep up to the corner at 13 in "0:43 13:42 14:31 27:19".
  expect run(samples.random_network(2621484, 40)).ending == :settled
}

test "unequal pumps side by side get off the level stretches of their tables" {
  // The stronger pump has to fall to the weaker one's 48, which it does at a flow of 12.
  demand = each(1..12)
  text = """
    reservoir R 0
    junction A 0 {demand}
    pump U R A 0:50 10:50 20:40
    pump V R A 0:48 10:48 20:38
    """
  expect has_flows(text, [12.0, F64(demand) - 12.0])
}

test "a step stops in the narrow stretch between two level ones" {
  level = each(41..50)
  text = "reservoir R 0\nreservoir S {level}\npump U R S 0:51 1:50 70:50 71:40 200:40 201:39"
  expect has_flows(text, [70.0 + F64(50 - level) / 10.0])
}
