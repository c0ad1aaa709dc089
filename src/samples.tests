// Makes random network files for the other tests.
import random

// Returns a connected network. It has pipes that are drawn either way and differ a millionfold,
// junctions that draw nothing or feed water in, pumps, valves and up to three reservoirs. It always
// has a solution, because every route from a reservoir starts with a pipe or a pump.
pub fn random_network(seed: Int, junction_count: Int) -> Text {
  var rng = random.new(seed), text = ""
  for at in 0..junction_count {
    demand = if rng.chance(0.4) { 0.0 } else { rng.float() * 12.0 - 2.0 }
    text.add("junction J{at} {rng.below(30)} {demand}\n")
    if at > 0 {
      kind = if rng.chance(0.1) { Kind.open_valve } else { random_kind(edit rng) }
      text.add(link_line(edit rng, kind, "T{at}", "J{at}", "J{rng.below(at)}"))
    }
  }

  for at in 0..rng.between(1, 3) {
    text.add("reservoir R{at} {40 + 20 * rng.below(4)}\n")
    kind = random_kind(edit rng)
    text.add(link_line(edit rng, kind, "S{at}", "R{at}", "J{rng.below(junction_count)}"))
  }

  for at in 0..rng.between(0, junction_count) {
    from = rng.below(junction_count)
    to = rng.below(junction_count)
    valve = if rng.chance(0.5) { Kind.open_valve } else { Kind.closed_valve }
    kind = if rng.chance(0.2) { valve } else { random_kind(edit rng) }
    if from != to {
      text.add(link_line(edit rng, kind, "C{at}", "J{from}", "J{to}"))
    }
  }

  text
}

type Kind = pipe | pump | open_valve | closed_valve

fn random_kind(edit rng: random.Rng) -> Kind {
  if rng.chance(0.12) { :pump } else { :pipe }
}

fn link_line(edit rng: random.Rng, kind: Kind, name: Str, a: Str, b: Str) -> Text {
  start = if rng.chance(0.5) { "{name} {a} {b}" } else { "{name} {b} {a}" }
  match kind {
    :pipe => {
      exponent = [1.0, 1.5, 1.852, 2.0, 2.0, 3.0][rng.below(6)]
      "pipe {start} {10.0.pow(rng.float() * 6.0 - 6.0)} {exponent}\n"
    }
    :pump => "pump {start} {random_table(edit rng)}\n"
    :open_valve => "valve {start} open\n"
    :closed_valve => "valve {start} closed\n"
  }
}

// The head falls unevenly, and may be level between the ends.
fn random_table(edit rng: random.Rng) -> Text {
  var flow = 0, head = rng.between(30, 90), text = "0:{head}"
  count = rng.between(1, 4)
  for at in 0..count {
    flow += rng.between(1, 20)
    head -= rng.between(if at == 0 or at == count - 1 { 1 } else { 0 }, 12)
    text.add(" {flow}:{head}")
  }

  text
}
