import random

const town: [u8] = embed "../examples/town.net"

test "reads each kind of line, in any order" {
  input = parse("""
    pipe P R A 0.5 1.852  # R and A are defined below.

    junction A -3 2e-1
    reservoir R 60
    pump U A R 0:50 10:45
    valve V1 R A open
    valve V2 A R closed
    """)
  points: List<PumpPoint> = [
    PumpPoint { flow: 0.0, head: 50.0 },
    PumpPoint { flow: 10.0, head: 45.0 },
  ]

  expect input.network.nodes.value
    == [Node { name: "A", kind: :junction(-3.0) }, Node { name: "R", kind: :reservoir(60.0) }]
  expect input.network.links.value == [
    Link { name: "P", from: 1, to: 0, kind: :pipe(Pipe { coefficient: 0.5, exponent: 1.852 }) },
    Link { name: "U", from: 0, to: 1, kind: :pump(Pump { points }) },
    Link { name: "V1", from: 1, to: 0, kind: :open_valve },
    Link { name: "V2", from: 0, to: 1, kind: :closed_valve },
  ]
  expect input.scenarios == [Scenario { name: "base", demands: [0.2, 0.0] }]
}

// Returns the message for `line`, when it's the fourth in an otherwise good file.
fn refusal(line: Str) -> Text {
  _ = parse("reservoir R 60\njunction A 0 1\npipe P R A 1 2\n{line}") catch e {
    return if e.line_number == 4 { e.message } else { "wrong line" }
  }

  "accepted"
}

test refusal {
  "tank T 5"            => "a line can't begin with \"tank\", only with one of: junction, reservoir, pipe, pump, valve, scenario, demand, close, open, level"
  "junction B 1"        => "expected: junction NAME ELEVATION DEMAND"
  "reservoir S 1 2"     => "expected: reservoir NAME LEVEL"
  "junction B 1 nan"    => "the demand \"nan\" isn't a finite number"
  "reservoir S 1e999"   => "the level \"1e999\" isn't a finite number"
  "junction R 0 0"      => "there's already a junction or reservoir named R"
  "junction \u{1b} 0 0" => "a name can't hold a control character"
  "valve P R A open"    => "there's already a pipe, pump or valve named P"
  "valve V R A shut"    => "expected: valve NAME FROM TO open|closed"
  "pipe Q R B 1 2"      => "there's no junction or reservoir named B"
  "pipe Q A A 1 2"      => "Q joins A to itself"
  "pipe Q R A -1 2"     => "the coefficient can't be negative"
  "pipe Q R A 1 0"      => "the exponent has to be above 0"
  "pipe A R A 0 0.5"    => "accepted"
  "pump U R A 0:5"      => "expected: pump NAME FROM TO FLOW:HEAD FLOW:HEAD ..."
  "pump U R A 0:5 7"    => "expected FLOW:HEAD, but found \"7\""
  "pump U R A 1:5 1:4"  => "the flows in a pump's table have to rise, but 1:4 doesn't"
  "scenario base 2"     => "there's already a scenario named base"
  "scenario peak -1"    => "the factor can't be negative"
  "scenario peak"       => "expected: scenario NAME FACTOR"
  "demand fire A 5"     => "no scenario line defines fire"
  "demand fire R 5"     => "R is a reservoir, so it has no demand"
  "close fire"          => "expected: close SCENARIO LINK"
  "close fire P"        => "no scenario line defines fire"
  "close base P"        => "no scenario line defines base"
  "close fire A"        => "there's no pipe, pump or valve named A"
  "open fire P"         => "P is a pipe, and only a valve can be opened"
  "level fire R 5"      => "no scenario line defines fire"
  "level fire P 5"      => "there's no junction or reservoir named P"
  "level fire A 5"      => "A is a junction, so it has no level"
  "level fire R inf"    => "the level \"inf\" isn't a finite number"
}

test "an empty file is refused" {
  expect parse("# nothing\n") fails InputError { line_number: none, .. }
}

test "a scenario scales every demand, apart from those that it sets" {
  scenarios = parse("""
    demand fire B 30
    scenario fire 2
    scenario night 0.5
    junction A 0 4
    junction B 0 -2
    """).scenarios
  expect scenarios == [
    Scenario { name: "base", demands: [4.0, -2.0] },
    Scenario { name: "fire", demands: [8.0, 30.0] },
    Scenario { name: "night", demands: [2.0, -1.0] },
  ]
}

test "a scenario can't be ambiguous, or overflow" {
  last = each("scenario s 2", "demand s A 2", "scenario t 1e308")
  expect parse("junction A 0 4\nscenario s 1\ndemand s A 1\n{last}") fails InputError {
    line_number: some(4),
    ..,
  }
}

// The reservoir R and the valve R have the same name, and the same position.
const settable = """
  reservoir R 60
  junction A 0 1
  valve R R A closed
  pipe P R A 1 2
  scenario s 1
  scenario t 1
  """

test "a scenario closes links, opens valves and sets levels, in just its own network" {
  Input { network, scenarios } =
    parse("close s P\nopen s R\nlevel s R 5\nclose t R\nlevel t R 60\n{settable}")
  by_hand = settable.replace("closed", "open").replace("R 60", "R 5")
  expect network.as_set_by(scenarios[1])
    == parse(by_hand.replace("pipe P R A 1 2", "valve P R A closed")).network
  expect network.as_set_by(scenarios[0]) == network and network.as_set_by(scenarios[2]) == network
}

test "a scenario can't set a link or a reservoir twice, even to the same" {
  (lines, message) = each(
    ("close s P\nclose s P", "P is already opened or closed in s"),
    ("open s R\nclose s R", "R is already opened or closed in s"),
    ("level s R 5\nlevel s R 5", "R already has a level in s"),
  )
  _ = parse("{lines}\n{settable}") catch e {
    expect e == InputError { line_number: 2, message }
    return
  }

  panic("it was accepted")
}

test "a comment ends at a carriage return" {
  expect parse("reservoir R 50 # the tower\rjunction A 0 1\rpipe P R A 1 2\r").network.links.size
    == 1
}

test "a file reads the same with any mix of line endings" (seed: u32) {
  file = town.utf8_lossy()
  var rng = random.new(seed), mixed = ""
  for line in file.lines() { mixed.add(line + ["\n", "\r\n", "\r"][rng.below(3)]) }
  expect parse(mixed) == parse(file)
}

test "a line ending of any kind counts as one line" {
  ending = each("\n", "\r\n", "\r")
  expect parse("reservoir R 1{ending}{ending}tank T") fails InputError { line_number: some(3), .. }
}
