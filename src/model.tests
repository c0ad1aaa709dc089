// Checks a report as an engineer would, from the spec's words and with none of the program's code.
// It reads the file and the printed flows, and walks every loop and every path between reservoirs.

// `loss` is worked out from the printed flow.
data Edge { from: Text, to: Text, loss: F64 }
type Survey { levels: Map<Text, F64> = Map(), edges: List<Edge> = [] }

// The largest miss of each kind. `forbidden_flow` is a flow backward through a pump, or either way
// through a closed valve or a stopped pump. `pressure` is how far the printed pressures are from
// a link's loss, or how far they leave a stopped pump's lift below its shutoff head.
pub data Misses { junction: F64, forbidden_flow: F64, route: F64, pressure: F64 }

fn number(word: Str) -> F64 { word.to_float() else panic("not a number") }

fn rows(text: Str) -> List<List<Str>> { text.lines().map(line => line.words().list()) }

fn cell(report: Str, kind: Str, name: Str, column: Int) -> Text {
  for row in rows(report) {
    if row.size == 6 and row[0] == kind and row[1] == name { return row[column] }
  }

  panic("not in the report")
}

fn printed(report: Str, kind: Str, name: Str, column: Int) -> F64 {
  number(cell(report, kind, name, column))
}

fn pump_gain(words: [Str], flow: F64) -> F64 {
  points = words.map(word => word.split(':').map(number))
  var at = 1
  while at < points.size - 1 and flow > points[at][0] { at += 1 }
  share = (flow - points[at - 1][0]) / (points[at][0] - points[at - 1][0])
  (1.0 - share) * points[at - 1][1] + share * points[at][1]
}

// A `demand` line sets a junction's demand. Otherwise it's the junction's own, times the factor.
fn demand_in(file: Str, scenario: Str, junction: Str) -> F64 {
  var own = 0.0, factor = 1.0
  for row in rows(file) {
    match row {
      ["demand", name, node, demand] if name == scenario and node == junction =>
        return number(demand)
      ["scenario", name, times] if name == scenario => factor = number(times)
      ["junction", node, _, demand] if node == junction => own = number(demand)
      else => {}
    }
  }

  own * factor
}

pub fn misses(file: Str, report: Str, scenario: Str = "base") -> Misses {
  var survey = Survey {}, inflows = Map<Text, F64>()
  var worst = Misses { junction: 0.0, forbidden_flow: 0.0, route: 0.0, pressure: 0.0 }
  var heads = Map<Text, F64>(), stops = List<Edge>()
  unfed = unfed_junctions(file, scenario)
  for row in rows(file) {
    if row[0] == "reservoir" {
      survey.levels[row[1]] = number(row[2])
      heads[row[1]] = number(row[2])
    } else if row[0] == "junction" and not unfed.has(row[1]) {
      heads[row[1]] = number(row[2]) + printed(report, "junction", row[1], 5)
    } else if row[0] is "pipe" | "pump" | "valve" {
      flow = printed(report, row[0], row[1], 4)
      inflows.get_or_insert(row[2], 0.0) -= flow
      inflows.get_or_insert(row[3], 0.0) += flow
      is_stopped = cell(report, row[0], row[1], 5) == "stopped"
      if is_stopped {
        stops.push(Edge { from: row[2], to: row[3], loss: -pump_gain(row[4..], 0.0) })
      }

      if row[4] == "closed" or is_stopped {
        worst.forbidden_flow = max(worst.forbidden_flow, flow.abs())
        continue
      }

      if row[0] == "pump" { worst.forbidden_flow = max(worst.forbidden_flow, -flow) }

      loss = match row[0] {
        "pipe" => (number(row[4]) * flow.abs().pow(number(row[5]))).copysign(flow)
        "pump" => -pump_gain(row[4..], flow)
        else => 0.0
      }

      survey.edges.push(Edge { from: row[2], to: row[3], loss })
    }
  }

  for row in rows(file) {
    if row[0] != "junction" { continue }
    demand = demand_in(file, scenario, row[1])
    worst.junction = max(worst.junction, (inflows[row[1]] - demand).abs())
  }

  // An unfed junction shows no head, so it gets one from a neighbor's.
  for _ in unfed {
    for edge in survey.edges {
      match (heads.get(edge.from), heads.get(edge.to)) {
        (some(head), none) => heads[edge.to] = head - edge.loss
        (none, some(head)) => heads[edge.from] = head + edge.loss
        else => {}
      }
    }
  }

  for edge in survey.edges {
    worst.pressure = max(worst.pressure, (heads[edge.from] - heads[edge.to] - edge.loss).abs())
  }

  for stop in stops {
    worst.pressure = max(worst.pressure, heads[stop.from] - heads[stop.to] - stop.loss)
  }

  for start, _ in heads {
    worst.route = max(worst.route, survey.worst_route([start], 0.0))
  }

  worst
}

// Returns the pumps that run at a flow outside their tables, in the file's order, each with its
// table's range.
pub fn pumps_outside_tables(file: Str, report: Str) -> List<(Text, Text)> {
  rows(file).filter_map(row => {
    if row[0] != "pump" or cell(report, "pump", row[1], 5) == "stopped" { return none }
    (low, high) = (row[4].cut(':').0, row[row.size - 1].cut(':').0)
    flow = printed(report, "pump", row[1], 4)
    if number(low) - 1e-6 <= flow <= number(high) + 1e-6 { return none }
    ("{row[1]}", "{low} to {high}")
  })
}

// Returns the largest miss among the loops and the paths that begin with `path`.
fn Survey.worst_route(self, path: List<Text>, lost: F64) -> F64 {
  start = path[0]
  here = path[path.size - 1]
  var worst = 0.0
  if @levels.get(start) is some(first) and @levels.get(here) is some(last) {
    worst = (first - last - lost).abs()
  }

  for edge in @edges {
    if edge.from != here and edge.to != here { continue }
    (next, total) = if edge.from == here {
      (edge.to, lost + edge.loss)
    } else {
      (edge.from, lost - edge.loss)
    }

    if next == start {
      worst = max(worst, total.abs())
    } else if not path.has(next) {
      worst = max(worst, @worst_route(path + [next], total))
    }
  }

  worst
}

// No flows can meet the tolerances if links that lose nothing join reservoirs at different levels.
pub fn has_solution(file: Str, scenario: Str = "base") -> Bool {
  if needs_backflow(file, scenario) { return false }
  reservoirs = rows(file).filter(row => row[0] == "reservoir")
  lossless = rows(file).filter(row => row is ["pipe", _, _, _, "0", _] | ["valve", _, _, _, "open"])
  reservoirs.all(first => {
    joined = spread(first[1], lossless)
    reservoirs.all(other => other[2] == first[2] or not joined.has(other[1]))
  })
}

pub fn needs_backflow(file: Str, scenario: Str = "base") -> Bool {
  Trapped { shortfall, surplus } = trapped_by_pumps(file, scenario)
  shortfall > 1e-6 or surplus > 1e-6
}

// The least demand that must go short with every pump forward, and the least water that's left
// over.
pub data Trapped { shortfall: F64, surplus: F64 }

// Tries every part of the network that only pumps join to the rest, and that has no reservoir. It
// can't balance if it draws water and no pump leads in, or feeds water in and no pump leads out.
pub fn trapped_by_pumps(file: Str, scenario: Str = "base") -> Trapped {
  lines = rows(file)
  plain = lines.filter(row => row is ["pipe", ..] | ["valve", _, _, _, "open"])
  var zone_of = Map<Text, Int>(), demands = List<F64>()
  for row in lines {
    if row[0] != "junction" or zone_of.has(row[1]) { continue }
    members = spread(row[1], plain).keys()
    has_reservoir = lines.any(other => other[0] == "reservoir" and members.has(other[1]))
    if not has_reservoir { demands.push(0.0) }
    for member in members {
      zone_of[member] = if has_reservoir { 0 } else { 1 << (demands.size - 1) }
      if not has_reservoir {
        demands[demands.size - 1] += demand_in(file, scenario, member)
      }
    }
  }

  // Each zone is one bit of a part.
  pumps = lines
    .filter(row => row[0] == "pump")
    .map(row => (zone_of.get(row[2]) else 0, zone_of.get(row[3]) else 0))
  var most = Trapped { shortfall: 0.0, surplus: 0.0 }
  for part in 1..(1 << demands.size) {
    var demand = 0.0
    for zone, own in demands {
      if (part & (1 << zone)) != 0 { demand += own }
    }

    has_way_in = pumps.any(((from, to)) => (from & part) == 0 and (to & part) != 0)
    has_way_out = pumps.any(((from, to)) => (from & part) != 0 and (to & part) == 0)
    if not has_way_in { most.shortfall = max(most.shortfall, demand) }
    if not has_way_out { most.surplus = max(most.surplus, -demand) }
  }

  most
}

// Returns the report's line for each section that's cut off from every reservoir.
pub fn cut_off_lines(file: Str) -> List<Text> {
  links = rows(file).filter(row => row[0] is "pipe" | "pump" | "valve")
  open = links.filter(link => link[4] != "closed")
  junctions = rows(file).filter(row => row[0] == "junction").map(row => row[1])
  var lines = List<Text>()
  for junction in junctions {
    joined = spread(junction, open)
    members = junctions.filter(other => joined.has(other))
    if members.size < joined.size or members[0] != junction { continue }
    edge = links.filter(link => joined.has(link[2]) != joined.has(link[3])).map(link => link[1])
    cause = if edge.is_empty() { "no link leads out" } else { "shut in by {edge.join(", ")}" }
    lines.push("  {members.size.with_noun("junction")}: {members.join(", ")} ({cause})")
  }

  lines
}

// Returns the file as an engineer would edit it to match the scenario, with no scenarios of its
// own.
pub fn edited_to_match(file: Str, scenario: Str) -> Text {
  lines = rows(file)
  var text = ""
  for row in lines {
    line = match row {
      ["junction", name, elevation, _] =>
        "junction {name} {elevation} {demand_in(file, scenario, name)}"
      ["reservoir", name, level] => {
        setting = lines.first_where(other => is_setting(other, "level", scenario, name))
        "reservoir {name} {if setting is some(found) { found[3] } else { level }}"
      }
      ["pipe" | "pump" | "valve", name, from, to, ..] => if lines.any(
        other => is_setting(other, "close", scenario, name)
      ) {
        "valve {name} {from} {to} closed"
      } else if lines.any(other => is_setting(other, "open", scenario, name)) {
        "valve {name} {from} {to} open"
      } else {
        row.join(" ")
      }
      else => continue
    }

    text.add("{line}\n")
  }

  text
}

fn is_setting(row: [Str], keyword: Str, scenario: Str, name: Str) -> Bool {
  row[0] == keyword and row[1] == scenario and row[2] == name
}

// Returns the links that aren't closed valves, in the file's order.
pub fn open_links(file: Str) -> List<Text> {
  rows(file).filter(row => is_open_link(row)).map(row => "{row[1]}")
}

fn is_open_link(row: [Str]) -> Bool { row[0] is "pipe" | "pump" | "valve" and row[4] != "closed" }

// Returns the junctions that no open route joins to a reservoir, with their demands.
pub fn cut_off_junctions(file: Str) -> Map<Text, F64> {
  lines = rows(file)
  open = lines.filter(row => is_open_link(row))
  var connected = Set<Text>(), junctions = Map<Text, F64>()
  for row in lines {
    if row[0] == "reservoir" { connected.add_all(spread(row[1], open)) }
  }

  for row in lines {
    if row[0] == "junction" and not connected.has(row[1]) { junctions[row[1]] = number(row[3]) }
  }

  junctions
}

// Returns the junctions that aren't cut off, but that no water can get to. It comes from reservoirs
// and negative demands, and goes through pumps only forward.
pub fn unfed_junctions(file: Str, scenario: Str = "base") -> List<Text> {
  lines = rows(file)
  var wet = Set<Text>(), count = 0
  for row in lines {
    if row[0] == "reservoir" or (row[0] == "junction" and demand_in(file, scenario, row[1]) < 0.0) {
      wet.add(row[1])
    }
  }

  while wet.size > count {
    count = wet.size
    for link in lines.filter(row => is_open_link(row)) {
      if wet.has(link[2]) { wet.add(link[3]) }
      if wet.has(link[3]) and link[0] != "pump" { wet.add(link[2]) }
    }
  }

  gone = cut_off_junctions(file)
  lines
    .filter(row => row[0] == "junction" and not wet.has(row[1]) and not gone.has(row[1]))
    .map(row => "{row[1]}")
}

// Deletes the junctions that are cut off, and every link that touches them.
pub fn without_cut_off(file: Str) -> Text {
  gone = cut_off_junctions(file)
  kept = rows(file).filter(row => match row[0] {
    "junction" => not gone.has(row[1])
    "reservoir" => true
    else => not gone.has(row[2]) and not gone.has(row[3])
  })

  kept.map(row => row.join(" ")).join("\n")
}

// Returns the nodes that these links join to `start`.
fn spread(start: Str, links: [List<Str>]) -> Set<Text> {
  var reached = Set<Text>(), count = 0
  reached.add(start)
  while reached.size > count {
    count = reached.size
    for link in links {
      if reached.has(link[2]) { reached.add(link[3]) }
      if reached.has(link[3]) { reached.add(link[2]) }
    }
  }

  reached
}

test "the model notices wrong flows" {
  file =
    "reservoir R 50\nreservoir S 0\njunction A 0 9\npipe P R A 1 2\npipe Q A R 4 2\npipe T R S 1 1"
  report = "pipe P R A 6 0\npipe Q A R -2 0\npipe T R S 49 0\njunction A 0 9 14 14"
  expect misses(file, report)
    == Misses { junction: 1.0, forbidden_flow: 0.0, route: 20.0, pressure: 20.0 }
  expect misses(file, report.replace("-2", "-3")).route == 1.0
}

test "the model notices a pump that runs backward, or that's stopped when it could lift" {
  file = "reservoir R 0\nreservoir S 45\npump U R S 0:40 10:30\npump V R S 0:48 10:38"
  expect misses(file, "pump U R S -5 -45\npump V R S 0 stopped")
    == Misses { junction: 0.0, forbidden_flow: 5.0, route: 0.0, pressure: 3.0 }
}

test "the model works out a scenario's demands" {
  file = "demand fire B 30\nscenario fire 2\nscenario night 0.5\njunction A 0 4\njunction B 0 -2"
  expect ["base", "fire", "night"].map(
    name => (demand_in(file, name, "A"), demand_in(file, name, "B"))
  ) == [(4.0, -2.0), (8.0, 30.0), (2.0, -1.0)]
}
