import ./input

fn passes(text: Str, flows: [F64], heads: [F64]) -> Bool {
  parsed = input.parse(text)
  tolerances = Tolerances { flow: 0.01, head: 0.1 }
  Audit.of(parsed.network, parsed.scenarios[0].demands, flows, heads, tolerances).has_passed
}

const pair = "reservoir R 50\njunction A 0 9\npipe P R A 1 1\npipe Q A R 2 1\nvalve V R A closed"

test "right flows pass, and so do flows that are just within the tolerances" {
  expect passes(pair, [6.0, -3.0, 0.0], [50.0, 44.0])
  expect passes(pair, [6.009, -3.0, 0.0], [50.0, 44.0])
  expect passes(pair, [6.03, -2.97, 0.0], [50.0, 44.0])
}

test "a junction that's out either way fails, and so does a loop" {
  expect not passes(pair, [each(6.011, 5.989), -3.0, 0.0], [50.0, 44.0])
  expect not passes(pair, [6.04, -2.96, 0.0], [50.0, each(43.96, 44.0, 44.08)])
}

test "a closed valve can't carry water, and a reservoir can't change its level" {
  expect not passes(pair, [6.0, -3.0, 0.001], [50.0, 44.0])
  expect not passes(pair, [6.0, -3.0, 0.0], [51.0, 45.0])
}

test "a number that isn't finite fails" {
  bad = each(F64.nan(), F64.infinity())
  expect not passes(pair, [bad, -bad, 0.0], [50.0, 44.0])
  expect not passes(pair, [6.0, -3.0, 0.0], [50.0, bad])
}

test "two loops that are each within the tolerance fail if the loop around both isn't" {
  three = "reservoir R 50\njunction A 0 9\npipe P R A 1 1\npipe Q R A 1 1\npipe S R A 1 1"
  expect not passes(three, [3.07, 3.0, 2.93], [50.0, 47.0])
}

test "a path has to match the difference between its reservoirs" {
  path = "reservoir R 50\nreservoir S 40\npipe P R S 2 1"
  expect passes(path, [5.0], [50.0, 40.0])
  expect not passes(path, [each(5.06, -5.0)], [50.0, 40.0])
}

test "huge flows can't hide a missing one" {
  valves = "reservoir R 0\njunction A 0 0\nvalve U R A open\nvalve V R A open\nvalve W A R open"
  expect not passes(valves, [1e20, 1.0, 1e20], [0.0, 0.0])
}

// The first link is a pump with a shutoff head of 50, which is stopped.
fn audit_stop(level: F64, flow: F64 = 0.0) -> Audit {
  parsed = input.parse("reservoir R 10\nreservoir S {level}\npump U R S 10:45 20:40")
  tolerances = Tolerances { flow: 0.01, head: 0.1 }
  Audit.of(parsed.network.with_stops([true]), [0.0, 0.0], [flow], [10.0, level], tolerances)
}

test "a stopped pump has to be dry, and its lift has to reach its shutoff head" {
  expect audit_stop(each(59.91, 60.0, 1e6)).has_passed
  expect not audit_stop(each(59.89, -100.0)).has_passed
  expect not audit_stop(70.0, flow: 0.001).has_passed
}

test "only a shortfall in a stopped pump's lift counts as a miss" {
  expect audit_stop(70.0).loop_error == 0.0
  expect audit_stop(59.95).loop_error.is_near(0.05, 1e-9)
}

test "a pump can't run backward at all, even on its table" {
  lift = "reservoir R 0\nreservoir S 50\npump U R S -10:55 10:45"
  expect passes(lift, [0.0], [0.0, 50.0]) and not passes(lift, [-1e-9], [0.0, 50.0])
}
