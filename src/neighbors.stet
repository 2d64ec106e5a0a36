// The heat that passes between neighbors, once the rooms have settled.
import ./layout { RoomNumber }
import ./warmth { Balance, Unrounded, degree, slack }

pub data Neighbor {
  room: RoomNumber,  // Its place in the report's rooms.
  watts: Int,        // What's gained from it, over all faces between the two. A loss is negative.
}

// Returns each room's neighbors, in the order of their numbers.
pub fn by_room(rooms: [Balance], settled: [Unrounded]) -> List<List<Neighbor>> {
  var found = List.filled(rooms.size, List<Neighbor>())
  for number, room in rooms {
    for link in room.to_rooms {
      if link.room <= number { continue }
      watts = gain(Size(link.conductance), settled[link.room] - settled[number])
      found[number].push(Neighbor { room: link.room, watts })
      found[link.room].push(Neighbor { room: number, watts: -watts })
    }
  }

  found
}

// In watts, to the nearest. The slack keeps a rounding error from taking a half toward zero.
fn gain(conductance: Size, warmer_by: Unrounded) -> Int {
  watt = degree * 1000
  Int(warmer_by.sign() * (((warmer_by.abs() + slack) * conductance + watt / 2) / watt))
}

test "watts are rounded to the nearest, with halves away from zero" {
  sign = each(1, -1)
  expect gain(499, degree * sign) == 0
  expect gain(500, degree * sign) == sign
  expect gain(2500, degree * sign) == 3 * sign
  expect gain(1500, degree * sign / 3) == sign
  expect gain(1 << 40, 0) == 0
}
