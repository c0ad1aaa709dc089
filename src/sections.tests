import ./input
import ./network { Link, Node }

test "a section lists its junctions, and the closed links on its edge" {
  network = input.parse("""
    reservoir R 10
    junction A 0 1
    junction B 0 1
    junction C 0 0
    junction D 0 0
    pipe P1 R A 1 2
    valve V1 A B closed
    pipe P2 B C 1 2
    valve V2 B C closed
    """).network
  expect cut_off_sections(network) == [
    Section { junctions: [2, 3], closed_links: [1] },
    Section { junctions: [4], closed_links: [] },
  ]
}

type End = Int where 0 <= it < 6

test "agrees with letting water spread" (is_reservoir: [Bool; 6], valves: List<(End, End, Bool)>) {
  var nodes = List<Node>(), links = List<Link>(), is_wet = is_reservoir
  for flag in is_reservoir {
    nodes.push(Node { name: "", kind: if flag { :reservoir(0.0) } else { :junction(0.0) } })
  }

  for (from, to, is_open) in valves {
    links.push(Link { name: "", from, to, kind: if is_open { :open_valve } else { :closed_valve } })
  }

  for _ in 0..6 {
    for (from, to, is_open) in valves {
      if is_open and (is_wet[from] or is_wet[to]) {
        is_wet[from] = true
        is_wet[to] = true
      }
    }
  }

  network = Network { nodes: Frozen.of(nodes), links: Frozen.of(links) }
  named = cut_off_sections(network).flat_map(section => section.junctions)
  for node in 0..6 {
    expect named.count(junction => junction == node) == if is_wet[node] { 0 } else { 1 }
  }
}
