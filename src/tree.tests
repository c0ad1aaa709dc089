import ./input

// A triangle that hangs from R, with a way on to S and a closed way back to R.
const sample = """
  reservoir R 100
  reservoir S 80
  junction A 0 1
  junction B 0 2
  junction C 0 4
  pipe RA R A 1 2
  pipe BA B A 1 2
  pipe AC A C 1 2
  pipe BC B C 5 2
  pipe CS C S 9 2
  valve RC R C closed
  """

test "the most resistant links close the loops and the paths between reservoirs" {
  network = input.parse(sample).network
  tree = Tree.span(network)
  expect tree.chords == [3, 4]
  expect tree.route_closed_by(network, 3) == Route { start: 2, end: 2, links: [1, 3, 2] }
  expect tree.route_closed_by(network, 4) == Route { start: 0, end: 1, links: [0, 2, 4] }
}

test "the tree carries whatever the demands and the chords need" {
  parsed = input.parse(sample)
  var flows = [0.0, 0.0, 0.0, 0.5, 8.0, 0.0]
  Tree.span(parsed.network).balance(parsed.network, parsed.scenarios[0].demands, edit flows)
  expect flows == [15.0, -2.5, 11.5, 0.5, 8.0, 0.0]
}

test "heads fall along a link, whichever way it's drawn" {
  network = input.parse(sample).network
  expect Tree.span(network).heads(network, [10.0, -3.0, 5.0, 0.0, 0.0, 0.0])
    == [100.0, 80.0, 90.0, 87.0, 85.0]
}

test "a network with a section cut off has no tree" {
  expect Tree.span(input.parse("reservoir R 1\njunction A 0 0").network) fails CutOff { .. }
}
