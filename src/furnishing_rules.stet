// Which room a furnishing has to serve, in the terms that the claims use. None of this runs. It's
// kept apart from the code that finds the room, so that one slip can't change both.
part of furnishings

spec fn Furnishing.is_set_into(self, building: Building) -> Bool {
  building.cells.bounds.has(@at) and building.at(@at) is :block(_)
}

// Whether a furnishing stands in one of these cells, or is set into a block of the map and faces
// one, or has no facing and is set into a block that shares a face with one.
pub spec fn Furnishing.reaches(self, building: Building, cells: [Position]) -> Bool {
  if not @is_set_into(building) {
    cells.has(@at)
  } else if @facing is some(side) {
    any p in cells { is_step(@at, side.direction, p) }
  } else {
    any p in cells { touch(@at, p) }
  }
}

// Whether these cells are more than the others, or as many and better placed.
spec fn Furnishing.prefers(self, cells: [Position], others: [Position]) -> Bool {
  cells.size > others.size or (cells.size == others.size and @rank_of(cells) > @rank_of(others))
}

// In a tie, a room above wins, and then one below.
pub spec fn Furnishing.rank_of(self, cells: [Position]) -> Int {
  if any p in cells { is_step(@at, :up, p) } {
    2
  } else if any p in cells { is_step(@at, :down, p) } {
    1
  } else {
    0
  }
}

// Whether it reaches a room, and prefers that to each other one that it reaches. `rooms` has the
// cells of them all. Neither the wind nor the compass comes into this.
pub spec fn Furnishing.serves(
  self,
  building: Building,
  rooms: [List<Position>],
  room: Int,
) -> Bool {
  0 <= room < rooms.size and @reaches(building, rooms[room]) and every other, cells in rooms {
    other == room or not @reaches(building, cells) or @prefers(rooms[room], cells)
  }
}

pub spec fn Furnishing.serves_none(self, building: Building, rooms: [List<Position>]) -> Bool {
  every room in 0..rooms.size { not @serves(building, rooms, room) }
}

// Whether `numbers` lists each furnishing that serves a room once, and nothing else.
pub spec fn are_those_serving(
  numbers: [FurnishingNumber],
  furnishings: [Furnishing],
  building: Building,
  rooms: [List<Position>],
  room: Int,
) -> Bool {
  (every number in numbers { number < furnishings.size })
    and every number, furnishing in furnishings {
      numbers.count_of(number) == Int(furnishing.serves(building, rooms, room))
    }
}

// Whether a cell's room is larger than each other one that a block touches, or as large and on a
// better side of it.
spec fn wins(layout: Layout, block: Position, p: Position) -> Bool {
  every q: Position {
    if touch(block, q) and layout.room_at(p) is some(own) and layout.room_at(q) is some(other) {
      own == other
        or layout.rooms[own].size > layout.rooms[other].size
        or (layout.rooms[own].size == layout.rooms[other].size
          and (p.z > block.z or (p.z < block.z and q.z == block.z)))
    }
  }
}

proof fn serves_the_winner(furnishing: Furnishing, layout: Layout, room: RoomNumber) {
  spec at = furnishing.at

  require room < layout.rooms.size

  claim if furnishing.is_set_into(layout.building) and furnishing.facing is none {
    furnishing.serves(layout.building, layout.rooms, room) == any p: Position {
      touch(at, p) and layout.room_at(p) == room and wins(layout, at, p)
    }
  }
}
