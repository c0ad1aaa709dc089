// Makes random network files for the other tests.
import random

// In an ordinary network, every route from a reservoir starts with a pipe or a pump, so it has a
// solution unless water would have to run backward through a pump. An awkward one may also join
// reservoirs by links that lose nothing. It has exponents below 1, coefficients of 0, valves at
// reservoirs, links between reservoirs, and sometimes no demand at all.
pub type Mix = ordinary | awkward

// Returns a connected network. It has pipes that are drawn either way and differ a millionfold,
// junctions that draw nothing or feed water in, pumps, valves and up to three reservoirs.
pub fn random_network(seed: Int, junction_count: Int, mix: Mix = :ordinary) -> Text {
  var rng = random.new(seed), text = "", ends = List<Text>()
  idle_share = if mix == :awkward { [0.4, 0.4, 0.9, 1.0][rng.below(4)] } else { 0.4 }
  for at in 0..junction_count {
    demand = if rng.chance(idle_share) { 0.0 } else { rng.float() * 12.0 - 2.0 }
    text.add("junction J{at} {rng.below(30)} {demand}\n")
    ends.push("J{at}")
    if at > 0 {
      kind = if rng.chance(0.1) { Kind.open_valve } else { random_kind(edit rng, mix) }
      text.add(link_line(edit rng, kind, "T{at}", "J{at}", "J{rng.below(at)}"))
    }
  }

  for at in 0..rng.between(1, 3) {
    text.add("reservoir R{at} {40 + 20 * rng.below(4)}\n")
    if mix == :awkward { ends.push("R{at}") }
    has_valve = mix == :awkward and rng.chance(0.2)
    kind = if has_valve { Kind.open_valve } else { random_kind(edit rng, mix) }
    text.add(link_line(edit rng, kind, "S{at}", "R{at}", "J{rng.below(junction_count)}"))
  }

  for at in 0..rng.between(0, junction_count) {
    from = ends[rng.below(ends.size)]
    to = ends[rng.below(ends.size)]
    valve = if rng.chance(0.5) { Kind.open_valve } else { Kind.closed_valve }
    kind = if rng.chance(0.2) { valve } else { random_kind(edit rng, mix) }
    if from != to { text.add(link_line(edit rng, kind, "C{at}", from, to)) }
  }

  text
}

// Returns a network of pipes and open valves, in which half of the pipes lose next to nothing. It
// has just one reservoir, so it has an answer, and no flow is above the total demand.
pub fn uneven_network(edit rng: random.Rng) -> Text {
  count = rng.between(2, 6)
  slight = "1e-{rng.between(3, 12)} {[0.3, 0.3, 0.3, 0.4, 0.5, 2.0][rng.below(6)]}"
  var text = "reservoir J0 100\n"
  for at in 1..=count {
    text.add("junction J{at} 0 {if rng.chance(0.5) { 0 } else { rng.between(1, 9) }}\n")
    text.add(uneven_link(edit rng, "T{at}", at, rng.below(at), slight))
  }

  for at in 0..rng.between(1, count) {
    (from, to) = (rng.between(0, count), rng.between(0, count))
    if from != to { text.add(uneven_link(edit rng, "C{at}", from, to, slight)) }
  }

  text
}

fn uneven_link(edit rng: random.Rng, name: Str, from: Int, to: Int, slight: Str) -> Text {
  if rng.chance(0.15) { return "valve {name} J{from} J{to} open\n" }
  start = "pipe {name} J{from} J{to}"
  if rng.chance(0.5) { return "{start} {slight}\n" }
  "{start} 1 {[0.3, 0.5, 1.0, 1.852, 3.0][rng.below(5)]}\n"
}

pub const scenario_names: List<Text> = ["base", "night", "peak", "fire"]

// Adds those scenarios, with random factors and a few demands of their own. Each new line goes
// either before the file's or after them.
pub fn with_scenarios(file: Str, seed: Int, junction_count: Int) -> Text {
  var rng = random.new(seed + 2), lines = List<Text>(), text = "{file}"
  for name in scenario_names[1..] {
    lines.push("scenario {name} {[0.0, 0.3, 1.0, 2.5][rng.below(4)]}\n")
    for at in 0..junction_count {
      if rng.chance(0.25) { lines.push("demand {name} J{at} {rng.between(-3, 20)}\n") }
    }
  }

  for line in lines {
    text = if rng.chance(0.5) { line + text } else { text + line }
  }

  text
}

// Has those scenarios close links, open valves and set levels. Some set nothing, and some close
// half of the links.
pub fn with_settings(file: Str, seed: Int) -> Text {
  var rng = random.new(seed + 3), text = "{file}"
  for scenario in scenario_names[1..] {
    share = [0.0, 0.15, 0.3, 0.5][rng.below(4)]
    for line in file.lines() {
      match line.words().list() {
        ["reservoir", name, _] if rng.chance(share) =>
          text.add("level {scenario} {name} {20 * rng.below(6)}\n")
        ["valve", name, ..] if rng.chance(share) => text.add("open {scenario} {name}\n")
        ["pipe" | "pump" | "valve", name, ..] if rng.chance(share) =>
          text.add("close {scenario} {name}\n")
        else => {}
      }
    }
  }

  text
}

// Turns about a third of the links into closed valves, and removes a few others.
pub fn with_closures(file: Str, seed: Int) -> Text {
  var rng = random.new(seed + 1), text = ""
  for line in file.lines() {
    match line.words().list() {
      ["pipe" | "pump" | "valve", name, from, to, ..] if rng.chance(0.4) => if rng.chance(0.8) {
        text.add("valve {name} {from} {to} closed\n")
      }
      else => text.add("{line}\n")
    }
  }

  text
}

// Turns about half of the pipes into pumps, which point either way.
pub fn with_more_pumps(file: Str, seed: Int) -> Text {
  var rng = random.new(seed + 4), text = ""
  for line in file.lines() {
    match line.words().list() {
      ["pipe", name, from, to, ..] if rng.chance(0.5) =>
        text.add(link_line(edit rng, :pump, name, from, to))
      else => text.add("{line}\n")
    }
  }

  text
}

type Kind = pipe | low_exponent_pipe | frictionless_pipe | pump | open_valve | closed_valve

fn random_kind(edit rng: random.Rng, mix: Mix) -> Kind {
  if mix == :awkward and rng.chance(0.35) {
    return if rng.chance(0.8) { :low_exponent_pipe } else { :frictionless_pipe }
  }

  if rng.chance(0.12) { :pump } else { :pipe }
}

fn link_line(edit rng: random.Rng, kind: Kind, name: Str, a: Str, b: Str) -> Text {
  start = if rng.chance(0.5) { "{name} {a} {b}" } else { "{name} {b} {a}" }
  match kind {
    :pipe => {
      exponent = [1.0, 1.5, 1.852, 2.0, 2.0, 3.0][rng.below(6)]
      "pipe {start} {10.0.pow(rng.float() * 6.0 - 6.0)} {exponent}\n"
    }
    :low_exponent_pipe => {
      // A smaller coefficient would let through flows that are too large to balance to 1e-6.
      exponent = [0.3, 0.5, 0.5, 0.75][rng.below(4)]
      "pipe {start} {10.0.pow(2.0 - rng.float() * 7.0 * exponent)} {exponent}\n"
    }
    :frictionless_pipe => "pipe {start} 0 {[0.5, 1.0, 2.0][rng.below(3)]}\n"
    :pump => "pump {start} {random_table(edit rng)}\n"
    :open_valve => "valve {start} open\n"
    :closed_valve => "valve {start} closed\n"
  }
}

// The head falls unevenly, and may be level between the ends.
fn random_table(edit rng: random.Rng) -> Text {
  var flow = 0, head = rng.between(30, 90), text = "0:{head}"
  count = rng.between(1, 4)
  for at in 0..count {
    flow += rng.between(1, 20)
    head -= rng.between(if at == 0 or at == count - 1 { 1 } else { 0 }, 12)
    text.add(" {flow}:{head}")
  }

  text
}
