import ./setups { Setup }

fn warnings_for(lines: Str) -> List<Text> {
  Setup.of("reservoir R 0\n{lines}").finding().warnings.map(warning => warning.phrase(3))
}

fn pumped(demand: Int) -> List<Text> {
  warnings_for("junction A 0 {demand}\npump U R A 0:50 10:45")
}

test "a pump is only warned of outside its table" {
  expect pumped(each(0, 5, 10)).is_empty()
  expect pumped(11) == ["pump U runs outside its table (0 to 10), so its head is extrapolated"]
}

test "a table with a hump is warned of, whether or not the pump can make the lift" {
  level = each(45, 60)
  warnings = warnings_for("reservoir S {level}\npump U R S 0:50 10:52 20:40")
  expect warnings[0].starts_with("pump U's head rises with its flow")
  expect warnings[1..].join("")
    == if level == 60 { "pump U is stopped by a lift of 60.000" } else { "" }
}

test "open valves side by side leave the split between them undecided" {
  expect warnings_for("junction A 0 1\nvalve V R A open\nvalve W R A open") == [
    "valve W closes a route with no resistance, so any flow through it would do, and it's shown as 0",
  ]
}

test "negative pressures are counted" {
  expect warnings_for("junction A 1 0\njunction B 2 0\npipe P R A 1 2\npipe Q A B 1 2")
    == ["the pressure is negative at 2 junctions, and lowest at B (-2.000)"]
}

test "pipes with a very low exponent aren't said to have no resistance" {
  expect warnings_for("junction A -9 1\npipe P R A 0.0001 0.01\npipe Q R A 0.0001 0.01").is_empty()
}

// The valve holds both ends of the link at one head, so the link is what closes the route.
test "a link is said to have no resistance just when its flow can't change its loss" {
  size = each("0", "1e-300", "0.0001", "1", "1e300")
  scale = each("1e-300", "0.01", "0.5", "2", "1e300")
  link = each("pipe L R A {size} {scale}", "pump L R A 0:0 {scale}:-{size}")
  warnings = warnings_for("junction A 0 0\nvalve V R A open\n{link}")
  expect warnings.any(warning => warning.contains("no resistance")) == (size == "0")
}
