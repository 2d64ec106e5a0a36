import ./envelope { Surroundings }
import ./samples { at }

const winter = Temperatures { air: -20, ground: 4 }

// Each of these faces loses 1 W/K.
fn facing(surroundings: Surroundings, count: Size) -> List<Face> {
  List.filled(count, Face { block: at(0, 0, 0), outward: :up, insulation: 8, surroundings })
}

fn temperature(faces: [Face], draft: Speed, watts: Size, outside: Temperatures) -> Int {
  settled([Balance(faces, draft, watts)], outside)[0]
}

test "a heater warms a room until it loses as much as it gets" {
  expect temperature(facing(:air, 10), 0, 0, winter) == -20
  expect temperature(facing(:air, 10), 0, 400, winter) == 20
  expect temperature(facing(:air, 10), 0, 199, winter) == -1
}

test "a draft of 2 m/s costs 10 W/K" { expect temperature(facing(:air, 10), 200, 400, winter) == 0 }

test "the ground keeps a cellar from freezing" {
  expect temperature(facing(:air, 1) + facing(:ground, 11), 0, 0, winter) == 2
}

test "even the thickest walls lose some heat" {
  vault = Face { block: at(0, 0, 0), outward: :up, insulation: 1 << 40, surroundings: :air }
  expect temperature([vault], 0, 1, winter) == 980
}

fn settled(rooms: [Balance], outside: Temperatures = winter) -> List<Int> {
  settle(rooms, outside).map(rounded)
}

test "a heated room warms its neighbor, and loses what that gains" {
  kitchen = Balance(facing(:air, 10) + facing(:room(1), 10), 0, 600)
  bedroom = Balance(facing(:room(0), 10) + facing(:air, 10), 0, 0)
  hut = Balance(facing(:air, 10), 0, 199)
  expect settled([kitchen, bedroom, hut]) == [20, 0, -1]
}

test "a leak between rooms adds half a W/K for each percent" {
  door = Face { ..facing(:room(1), 1)[0], leak: 5 }
  expect Balance([door, door], 0, 0).to_rooms == [Link { room: 1, conductance: 2 * (1000 + 2500) }]
}

// Each room is joined to the next, and only the first loses heat to the air.
fn row_of_rooms(size: Int, between: Int, to_air: Int, watts_in_last: Int) -> List<Balance> {
  List.filled_by(size, number => Balance {
    watts: if number == size - 1 { watts_in_last } else { 0 },
    to_air: if number == 0 { to_air } else { 0 },
    to_rooms: [number - 1, number + 1]
      .filter(room => 0 <= room < size)
      .map(room => Link { room, conductance: between }),
  })
}

test "rooms that belong at a whole degree aren't rounded down from it" {
  air = each(i16(-273), -7, 0, 4, 32_767)
  rooms = row_of_rooms(300, each(1, 271, 55_000, 1 << 34), each(1, 333), 0)
  expect settled(rooms, Temperatures { air, ground: 4 }) == List.filled(300, Int(air))
}

test "rooms settle exactly, however hot they get" {
  watts = each(1, 65_535, 65_535 * 1_000_000)
  expect settled(row_of_rooms(50, 1000, 1, watts))
    == List.filled_by(50, number => -20 + watts * (1000 + number))
}

test "each comfort band begins at its own temperature" {
  expect [-1, 0, 9, 10, 17, 18, 27, 28].map(comfort)
    == [:freezing, :cold, :cold, :chilly, :chilly, :warm, :warm, :hot]
}
