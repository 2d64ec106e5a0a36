// The heat that passes between neighbors, once the rooms have settled.
import ./layout { RoomNumber }
import ./warmth { Balance, Unrounded, degree, slack }

pub data Neighbor {
  room: RoomNumber,  // Its place in the report's rooms.
  watts: Int,        // What's gained from it, over all faces between the two. A loss is negative.
}

// Whether this is the list of a room that gives these watts to another.
pub spec fn gives(neighbors: [Neighbor], to: Int, watts: Int) -> Bool {
  any neighbor in neighbors { neighbor.room == to and neighbor.watts == -watts }
}

spec fn are_fair(found: [List<Neighbor>], settled: [Unrounded]) -> Bool {
  found.size == settled.size and every number, neighbors in found {
    every other in neighbors {
      other.room < found.size
        and other.room != number
        and gives(found[other.room], number, other.watts)
        and (other.watts <= 0 or settled[other.room] > settled[number])
    }
  }
}

// Returns each room's neighbors, in the order of their numbers.
pub fn by_room(rooms: [Balance], settled: [Unrounded]) -> List<List<Neighbor>> {
  require settled.size == rooms.size
  claim are_fair(result, settled)
  claim every number, room in rooms {
    every link in room.to_rooms {
      any other in result[number] { other.room == link.room }
    }
  }

  var found = List.filled(rooms.size, List<Neighbor>())
  for number, room in rooms {
    invariant are_fair(found, settled)

    for link in room.to_rooms {
      if link.room <= number { continue }
      watts = gain(Size(link.conductance), settled[link.room] - settled[number])
      found[number].push(Neighbor { room: link.room, watts })
      found[link.room].push(Neighbor { room: number, watts: -watts })
    }
  }

  for number, room in rooms {
    if found[number].map(other => other.room) != room.to_rooms.map(link => link.room) {
      panic("a line between two rooms is the same from both ends")
    }
  }

  found
}

// In watts, to the nearest. The slack keeps a rounding error from taking a half toward zero.
fn gain(conductance: Size, warmer_by: Unrounded) -> Int {
  claim if result != 0 { (result > 0) == (warmer_by > 0) and warmer_by != 0 }

  watt = degree * 1000
  Int(warmer_by.sign() * (((warmer_by.abs() + slack) * conductance + watt / 2) / watt))
}

test "watts are rounded to the nearest, with halves away from zero" {
  sign = each(1, -1)
  expect gain(499, degree * sign) == 0
  expect gain(500, degree * sign) == sign
  expect gain(2500, degree * sign) == 3 * sign
  expect gain(1500, degree * sign / 3) == sign
  expect gain(1 << 40, 0) == 0
}
