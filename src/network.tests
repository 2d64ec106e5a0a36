fn expect_close(found: [F64], expected: [F64], within: F64) {
  expect found.size == expected.size
  for room, rise in found { expect (rise - expected[room]).abs() <= within }
}

test "heat spreads from one room to the next" {
  network = Network([1.0, 2.0, 4.0], [Wire { from: 0, to: 1, conductance: 2.0 }])
  expect_close(network.rises([20.0, 0.0, -8.0]), [10.0, 5.0, -2.0], 1e-10)
  expect network.rises([0.0, 0.0, 0.0]) == [0.0, 0.0, 0.0]
  expect Network([], []).rises([]) == []
}

test "a long row of rooms that only loses heat at one end settles too" {
  size = 2000
  network = Network(
    List.filled_by(size, room => if room == 0 { 1.0 } else { 0.0 }),
    List.filled_by(size - 1, room => Wire { from: room, to: room + 1, conductance: 1000.0 }),
  )
  heat = List.filled_by(size, room => if room == size - 1 { 1000.0 } else { 0.0 })
  expect_close(network.rises(heat), List.filled_by(size, room => 1000.0 + F64(room)), 1e-9)
}

// The rises are chosen first. They and the conductances are whole, so the heat for them is exact.
test "rooms settle whatever they're joined by" (seed: u64, more_rooms: u8) {
  var rng = random.new(seed)
  size = 1 + Int(more_rooms)
  strengths = [1.0, 1.0, 300.0, 55_000.0, 1e9]
  expected = List.filled_by(size, _ => F64(rng.below(200) - 100))
  to_outside = List.filled_by(size, room => {
    if room == 0 or rng.below(20) == 0 { strengths[rng.below(5)] } else { 0.0 }
  })

  var heat = List.filled_by(size, room => to_outside[room] * expected[room]), wires = List<Wire>()
  for from in 1..size {
    for _ in 0..=rng.below(4) {
      wire = Wire { from, to: rng.below(from), conductance: strengths[rng.below(5)] }
      heat[from] += wire.conductance * (expected[from] - expected[wire.to])
      heat[wire.to] -= wire.conductance * (expected[from] - expected[wire.to])
      wires.push(wire)
    }
  }

  expect_close(Network(to_outside, wires).rises(heat), expected, 1e-3)
}
