test "a pipe loses head in the direction of its flow" {
  pipe = Pipe { coefficient: 3.0, exponent: 2.0 }
  expect pipe.head_loss(2.0) == 12.0
  expect pipe.head_loss(-2.0) == -12.0
  expect pipe.head_loss(0.0) == 0.0
  expect Pipe { coefficient: 2.0, exponent: 1.5 }.head_loss(-4.0) == -16.0
}

fn sample_pump() -> Pump {
  Pump {
    points: [
      PumpPoint { flow: 0.0, head: 50.0 },
      PumpPoint { flow: 10.0, head: 45.0 },
      PumpPoint { flow: 20.0, head: 25.0 },
    ],
  }
}

test "a pump follows its table, and the end segments beyond it" {
  (flow, gain) = each(
    (-4.0, 52.0),
    (0.0, 50.0),
    (4.0, 48.0),
    (10.0, 45.0),
    (15.0, 35.0),
    (20.0, 25.0),
    (40.0, -15.0),
  )
  expect sample_pump().head_gain(flow) == gain
}

test "a pump's gain is a negative loss, and an open valve loses nothing" {
  expect Link { name: "U", from: 0, to: 1, kind: :pump(sample_pump()) }.head_loss(4.0) == -48.0
  expect Link { name: "V", from: 0, to: 1, kind: :open_valve }.head_loss(4.0) == 0.0
}

// The prover can't see inside `pow`, so this is left to a test.
test "a pipe loses more head as its flow grows, and never gains any" (flow: u16, extra: u16) {
  pipe = Pipe { coefficient: each(1e-6, 250.0), exponent: each(0.1, 0.5, 1.0, 1.852, 3.0) }
  less = pipe.head_loss(F64(flow) / 100.0)
  expect 0.0 <= less < pipe.head_loss((F64(flow) + F64(extra) + 1.0) / 100.0)
}
