import ./input

// Each pump is named for its ends, among R, A, B and C. Returns the names of those that would run
// backward, and the imbalances at A, B and C.
fn found(demands: [F64], pumps: [Str], tolerance: F64 = 1e-6) -> (Text, List<F64>)? {
  var file = "reservoir R 0\n"
  for at, name in ["A", "B", "C"] { file.add("junction {name} 0 {demands[at]}\n") }
  for at, ends in pumps { file.add("pump U{at} {ends[..1]} {ends[1..]} 0:2 1:1\n") }
  parsed = input.parse(file)
  backflow = try find(parsed.network, parsed.scenarios[0].demands, tolerance)
  (backflow.pumps.map(at => pumps[at]).join(" "), backflow.imbalances[1..])
}

test "pumps side by side and in series are named, but not one to a dead end" {
  expect found([4.0, 0.0, 1.0], ["AB", "AC", "BR", "BR"]) == ("AB BR BR", [4.0, 0.0, 1.0])
}

test "a pump that could run forward isn't named" {
  expect found([4.0, 1.0, 0.0], ["RC", "CB", "AB", "BR"]) == ("AB", [4.0, 0.0, 0.0])
}

test "zones that lack water and zones that can't get rid of it are all named" {
  expect found([4.0, -1.0, 2.0], ["AR", "RB", "CR"]) == ("AR RB CR", [4.0, 1.0, 2.0])
}

test "a spring can supply a zone that no reservoir can, as far as it goes" {
  expect found([4.0, -4.0, 0.0], ["AR", "BA", "RC"]) is none
  expect found([4.0, -3.0, 0.0], ["AR", "BA", "RC"]) == ("AR", [1.0, 0.0, 0.0])
}

test "what's within the tolerance or the rounding isn't backflow" {
  expect found([0.5, 0.0, 0.0], ["AR", "RB", "RC"], tolerance: 0.5) is none
  expect found([0.1, 0.2, -0.3], ["AR", "CA", "CB"], tolerance: 1e-30) is none
}
