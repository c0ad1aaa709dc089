import ./input

// Returns the pumps' flows and what the zones still need. The nodes are R, A, B and C.
fn routed(demands: [F64], pumps: [Str]) -> Routing {
  var file = "reservoir R 0\njunction A 0 0\njunction B 0 0\njunction C 0 0\n"
  for at, ends in pumps { file.add("pump U{at} {ends} 0:2 1:1\n") }
  network = input.parse(file).network
  zones = Zones.of(network)
  var routing = zones.idle(network, demands)
  zones.route(edit routing, List.filled(pumps.size, Passage.one_way))
  routing
}

test "pumps in series carry all that's drawn beyond them" {
  expect routed([0.0, 1.0, 2.0, 4.0], ["R A", "A B", "B C"])
    == Routing { flows: [7.0, 6.0, 4.0], needs: [0.0, 0.0, 0.0, 0.0] }
}

test "no pump carries water backward, to supply a zone or to drain it" {
  expect routed([0.0, 1.0, -2.0, -4.0], ["A R", "R B", "C R"])
    == Routing { flows: [0.0, 0.0, 4.0], needs: [0.0, 1.0, -2.0, 0.0] }
}

test "a spring's water is taken back from a zone that has another supply" {
  expect routed([0.0, 3.0, 2.0, -3.0], ["C A", "C B", "R A"])
    == Routing { flows: [1.0, 2.0, 2.0], needs: [0.0, 0.0, 0.0, 0.0] }
}

test "pipes and open valves join zones, and so does being a reservoir" {
  zones = Zones.of(
    input.parse("""
      junction A 0 0
      junction B 0 0
      reservoir R 0
      reservoir S 0
      junction C 0 0
      valve V A B open
      valve W A R closed
      pipe P C S 1 2
      pump U R C 0:2 1:1
      pump X C B 0:2 1:1
      """).network
  )
  expect zones.zone_of == [0, 0, 2, 2, 2] and zones.reservoirs == 2
  expect zones.crossings == [Crossing { link: 4, from: 2, to: 0 }]
}
