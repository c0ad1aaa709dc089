// Reads a network file. README.md describes the format.
import ./network {
  Link, LinkKind, LinkState, Network, Node, NodeKind, Pipe, Pump, PumpPoint, Scenario,
}

pub const base_name = "base"

// The first scenario is the base one, which has the demands on the junctions' own lines.
pub data Input { network: Network, scenarios: List<Scenario> }

pub data InputError { line_number: Int?, message: Text }

// What's wrong with the line that's being read.
type BadLine { message: Text }

type Reader {
  nodes: List<Node> = [],
  links: List<Link> = [],
  base_demands: List<F64> = [],
  node_positions: Map<Text, Size> = Map(),
  link_positions: Map<Text, Size> = Map(),
  scenarios: Map<Text, Scenario> = Map(),  // All but the base one.
  overridden: Set<(Text, Size)> = Set(),
}

// Lines may come in any order, so names are defined in one pass and used in a later one.
type Pass = definitions | uses | overrides

pub fn parse(text: Str) -> Input {
  // A bare CR ends a line too, or a comment would hide the lines after it.
  with_newlines = text.replace("\r\n", "\n").replace("\r", "\n")
  var reader = Reader {}
  for pass in Pass.all {
    for index, line in with_newlines.lines() {
      (content, _) = line.cut('#')
      reader.read_line(pass, content.words().list()) catch e {
        fail InputError { line_number: index + 1, message: e.message }
      }
    }
  }

  if reader.nodes.is_empty() {
    fail InputError { line_number: none, message: "there are no junctions or reservoirs" }
  }

  var scenarios: List<Scenario> = [Scenario { name: base_name, demands: reader.base_demands }]
  scenarios.append(reader.scenarios.values())
  Input {
    network: Network { nodes: Frozen.of(reader.nodes), links: Frozen.of(reader.links) },
    scenarios,
  }
}

table Keyword | pass: Pass   | operands: Str {
  junction    | :definitions | "NAME ELEVATION DEMAND"
  reservoir   | :definitions | "NAME LEVEL"
  pipe        | :uses        | "NAME FROM TO COEFFICIENT EXPONENT"
  pump        | :uses        | "NAME FROM TO FLOW:HEAD FLOW:HEAD ..."
  valve       | :uses        | "NAME FROM TO open|closed"
  scenario    | :uses        | "NAME FACTOR"
  demand      | :overrides   | "SCENARIO JUNCTION DEMAND"
  close       | :overrides   | "SCENARIO LINK"
  open        | :overrides   | "SCENARIO VALVE"
  level       | :overrides   | "SCENARIO RESERVOIR LEVEL"
}

fn Reader.read_line(edit self, pass: Pass, words: [Str]) {
  first = words.first() else return
  keyword = Keyword.from_name(first) else {
    known = Keyword.all.map(known => known.name).join(", ")
    fail BadLine { message: "a line can't begin with \"{first}\", only with one of: {known}" }
  }

  if keyword.pass != pass { return }
  match (keyword, words[1..]) {
    (:junction, [name, elevation, demand]) =>
      @add_node(name, :junction(number("elevation", elevation)), number("demand", demand))
    (:reservoir, [name, level]) => @add_node(name, :reservoir(number("level", level)), 0.0)
    (:pipe, [name, from, to, coefficient, exponent]) =>
      @add_link(name, from, to, :pipe(parse_pipe(coefficient, exponent)))
    (:pump, [name, from, to, _, _, ..]) => @add_link(name, from, to, :pump(parse_pump(words[4..])))
    (:valve, [name, from, to, "open"]) => @add_link(name, from, to, :open_valve)
    (:valve, [name, from, to, "closed"]) => @add_link(name, from, to, :closed_valve)
    (:scenario, [name, factor]) => @add_scenario(name, number("factor", factor))
    (:demand, [scenario, junction, demand]) =>
      @override_demand(scenario, junction, number("demand", demand))
    (:close, [scenario, link]) => @override_state(scenario, link, :closed)
    (:open, [scenario, valve]) => @override_state(scenario, valve, :open)
    (:level, [scenario, reservoir, level]) =>
      @override_level(scenario, reservoir, number("level", level))
    else => fail BadLine { message: "expected: {keyword.name} {keyword.operands}" }
  }
}

fn Reader.add_node(edit self, name: Str, kind: NodeKind, demand: F64) {
  check_name(name)
  if @node_positions.has(name) {
    fail BadLine { message: "there's already a junction or reservoir named {name}" }
  }

  @node_positions[name] = @nodes.size
  @nodes.push(Node { name, kind })
  @base_demands.push(demand)
}

fn Reader.add_link(edit self, name: Str, from: Str, to: Str, take kind: LinkKind) {
  check_name(name)
  if @link_positions.has(name) {
    fail BadLine { message: "there's already a pipe, pump or valve named {name}" }
  }

  if from == to { fail BadLine { message: "{name} joins {from} to itself" } }
  @link_positions[name] = @links.size
  @links.push(Link { name, from: @find_node(from), to: @find_node(to), kind })
}

fn Reader.add_scenario(edit self, name: Str, factor: F64) {
  check_name(name)
  if name == base_name or @scenarios.has(name) {
    fail BadLine { message: "there's already a scenario named {name}" }
  }

  if factor < 0.0 { fail BadLine { message: "the factor can't be negative" } }
  demands = @base_demands.map(demand => demand * factor)
  if not demands.all(demand => demand.is_finite()) {
    fail BadLine { message: "the factor makes a demand too large" }
  }

  @scenarios[name] = Scenario { name, demands }
}

fn Reader.override_demand(edit self, name: Str, junction: Str, demand: F64) {
  node = @find_node(junction)
  if @nodes[node].is_reservoir() {
    fail BadLine { message: "{junction} is a reservoir, so it has no demand" }
  }

  if not @overridden.put((name, node)) {
    fail BadLine { message: "{junction} already has a demand in {name}" }
  }

  edit scenario = @scenarios.get(name) else fail undefined_scenario(name)
  scenario.demands[node] = demand
}

fn Reader.override_state(edit self, name: Str, link: Str, state: LinkState) {
  at = @link_positions.get(link)
    else fail BadLine { message: "there's no pipe, pump or valve named {link}" }
  kind = @links[at].kind
  if state == :open and kind is not :open_valve | :closed_valve {
    fail BadLine { message: "{link} is a {kind.noun()}, and only a valve can be opened" }
  }

  edit scenario = @scenarios.get(name) else fail undefined_scenario(name)
  if scenario.states.has(at) {
    fail BadLine { message: "{link} is already opened or closed in {name}" }
  }

  scenario.states[at] = state
}

fn Reader.override_level(edit self, name: Str, reservoir: Str, level: F64) {
  node = @find_node(reservoir)
  if not @nodes[node].is_reservoir() {
    fail BadLine { message: "{reservoir} is a junction, so it has no level" }
  }

  edit scenario = @scenarios.get(name) else fail undefined_scenario(name)
  if scenario.levels.has(node) {
    fail BadLine { message: "{reservoir} already has a level in {name}" }
  }

  scenario.levels[node] = level
}

fn undefined_scenario(name: Str) -> BadLine {
  BadLine { message: "no scenario line defines {name}" }
}

fn Reader.find_node(self, name: Str) -> Size {
  @node_positions.get(name)
    else fail BadLine { message: "there's no junction or reservoir named {name}" }
}

// Reports print names as they are.
fn check_name(name: Str) {
  if name.char_list().any(char => char.is_unsafe_to_print()) {
    fail BadLine { message: "a name can't hold a control character" }
  }
}

fn parse_pipe(coefficient: Str, exponent: Str) -> Pipe {
  pipe = Pipe {
    coefficient: number("coefficient", coefficient),
    exponent: number("exponent", exponent),
  }

  if pipe.coefficient < 0.0 {
    fail BadLine { message: "the coefficient can't be negative" }
  }

  if pipe.exponent <= 0.0 { fail BadLine { message: "the exponent has to be above 0" } }
  pipe
}

fn parse_pump(words: [Str]) -> Pump {
  require words.size >= 2

  var points = List<PumpPoint>()
  for word in words {
    (flow, some(head)) = word.cut(':')
      else fail BadLine { message: "expected FLOW:HEAD, but found \"{word}\"" }
    point = PumpPoint { flow: number("flow", flow), head: number("head", head) }
    if points.last() is some(previous) and point.flow <= previous.flow {
      fail BadLine { message: "the flows in a pump's table have to rise, but {word} doesn't" }
    }

    points.push(point)
  }

  Pump { points }
}

fn number(meaning: Str, word: Str) -> F64 {
  word.to_float() else fail BadLine { message: "the {meaning} \"{word}\" isn't a finite number" }
}
