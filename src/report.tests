import ./samples { Mix }
import ./setups { Setup }
import ./stops { Trial }
import ./tree { Route }
import ./walks

// Reads a line such as "  0.5 from reservoir R to reservoir S through V, P".
fn read_offender(network: Network, line: Str) -> (F64, Route)? {
  (place, links) = line.cut_text(" through ")
  (miss, start, end) = match place.words().list() {
    [size, "around", "the", "loop", "from", node] => (size, node, node)
    [size, "from", "reservoir", first, "to", "reservoir", last] => (size, first, last)
    else => return none
  }

  var route = Route {
    start: try network.nodes.find_where(node => node.name == start),
    end: try network.nodes.find_where(node => node.name == end),
    links: [],
  }

  for name in (try links).split(',') {
    route.links.push(try network.links.find_where(link => link.name == name.trim()))
  }

  (try miss.to_float(), route)
}

test "a failure's report has the worst loops, with their real misses, and no flows" (seed: u32) {
  file = samples.random_network(seed, each(4, 25), each(Mix.all))
  setup = Setup.of(file, flow: 1.0, head: 0.01, max_iterations: each(0, 2))
  finding = setup.finding()
  if finding.outcome.verdict is :blocked(_, _, _) { return }
  Trial { network, tree, run } = finding.outcome.trial
  flows = network.without_backflow(run.flows)

  // These are the misses of all the loops that the solver works with, worst first.
  var misses = tree.chords
    .filter_map(chord => walks.walk(network, flows, tree.route_closed_by(network, chord)))
    .map(walk => walk.miss)
  expect misses.size == tree.chords.size

  // A pump that was stopped too soon misses by the shortfall in its lift.
  heads = tree.heads(network, network.head_losses(flows))
  var shortfalls = Map<Text, F64>()
  for link in network.links {
    :stopped_pump(pump) = link.kind else continue
    shortfalls[link.name] = pump.points[0].head - (heads[link.to] - heads[link.from])
  }

  misses.append(shortfalls.values())
  misses.sort_by(miss => -miss)
  too_large = misses.count(miss => miss > 0.01)
  if too_large == 0 { return }

  report = describe(network, finding, setup.settings.tolerances)
  lines = report.lines()
  expect lines.size == 2 + min(too_large, 5)
  expect lines[0].starts_with("Scenario base FAILED") and lines[1].starts_with("Heads miss by")
  for rank, line in lines[2..] {
    if line.cut_text(" in the lift of stopped pump ") is (size, some(name)) {
      expect shortfalls[name] == misses[rank]
      expect size.trim().to_float() is some(miss) and miss.is_near(misses[rank], 0.005 * miss)
      continue
    }

    (printed, route) = read_offender(network, line) else panic("that line names no route")
    walk = walks.walk(network, flows, route) else panic("that's no loop or path")
    expect walk.agrees_with(misses[rank]) and printed.is_near(walk.miss, 0.005 * walk.miss)
  }
}
