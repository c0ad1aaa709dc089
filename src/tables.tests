fn pump_with(heads: [F64]) -> Pump {
  Pump { points: List.filled_by(heads.size, at => PumpPoint { flow: F64(at), head: heads[at] }) }
}

// Returns the heads that are left in a pump's table.
fn heads_without_hump(heads: [F64]) -> List<F64> {
  cut_at_hump(pump_with(heads)).points.map(point => point.head)
}

test "a table has the most troublesome shape that fits it" {
  expect pump_shape(pump_with([50.0, 45.0, 40.0])) == :falling
  expect pump_shape(pump_with([50.0, 45.0, 45.0])) == :level_later
  expect pump_shape(pump_with([50.0, 50.0, 45.0, 45.0])) == :begins_level
  expect pump_shape(pump_with([50.0, 50.0, 44.0, 46.0])) == :humped
}

test "a table is cut at its last rise, unless nothing falls from there" {
  expect heads_without_hump([50.0, 50.0, 40.0]) == [50.0, 50.0, 40.0]
  expect heads_without_hump([50.0, 52.0, 40.0]) == [52.0, 40.0]
  expect heads_without_hump([50.0, 44.0, 46.0, 40.0]) == [46.0, 40.0]
  expect heads_without_hump([50.0, 44.0, 46.0]) == [50.0, 44.0, 46.0]
  expect heads_without_hump([50.0, 52.0, 52.0]) == [50.0, 52.0, 52.0]
}

test "a stand-in's table needs no stand-in of its own" (heads: [u8; 4], is_capped: Bool) {
  pump = pump_with(heads.map(head => F64(head)))
  expect pump_shape(never_rising(pump, is_capped)) is :falling | :level_later
}
