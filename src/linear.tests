test "keeps a small conductance that's beside a huge one" {
  plan = Plan.new([true, false, false], [(0, 1), (1, 2)])
  potentials = plan.solve([1e-20, 1e20], [0.0, 0.0, 3e-20])
  expect potentials[1].is_near(3.0, 1e-12) and potentials[2].is_near(3.0, 1e-12)
}

type End = Int where 0 <= it < 12

test "the potentials carry each supply away" (extra: List<(End, End, u8)>, amounts: [i8; 12]) {
  // A chain gives every node a route to the fixed ones.
  var edges = List<(Size, Size)>(), conductances = List<F64>()
  for node in 1..12 {
    edges.push((node - 1, node))
    conductances.push(1.0)
  }

  for (a, b, conductance) in extra {
    if a == b { continue }
    edges.push((a, b))
    conductances.push(F64(conductance))
  }

  is_fixed = List.filled_by(12, node => node == 3 or node == 7)
  var left = amounts.map(amount => F64(amount))
  potentials = Plan.new(is_fixed, edges).solve(conductances, left)
  for at, (a, b) in edges {
    flow = conductances[at] * (potentials[a] - potentials[b])
    left[a] -= flow
    left[b] += flow
  }

  for node in 0..12 {
    if is_fixed[node] { expect potentials[node] == 0.0 } else { expect left[node].abs() < 1e-8 }
  }
}
