import ./samples { at }

const winter = Temperatures { air: -20, ground: 4 }

// Each of these faces loses 1 W/K.
fn facing(surroundings: Surroundings, count: Size) -> List<Face> {
  List.filled(count, Face { block: at(0, 0, 0), outward: :up, insulation: 8, surroundings })
}

test "a heater warms a room until it loses as much as it gets" {
  expect temperature(facing(:air, 10), 0, 0, winter) == -20
  expect temperature(facing(:air, 10), 0, 400, winter) == 20
  expect temperature(facing(:air, 10), 0, 199, winter) == -1
}

test "a draft of 2 m/s costs 10 W/K" { expect temperature(facing(:air, 10), 200, 400, winter) == 0 }

test "the ground keeps a cellar from freezing" {
  expect temperature(facing(:air, 1) + facing(:ground, 11), 0, 0, winter) == 2
}

test "even the thickest walls lose some heat" {
  vault = Face { block: at(0, 0, 0), outward: :up, insulation: 1 << 40, surroundings: :air }
  expect temperature([vault], 0, 1, winter) == 980
}

test "each comfort band begins at its own temperature" {
  expect [-1, 0, 9, 10, 17, 18, 27, 28].map(comfort)
    == [:freezing, :cold, :cold, :chilly, :chilly, :warm, :warm, :hot]
}
