// Puts a report in an order that doesn't follow the wind.
part of report

// Sorts the rooms, their cells, the blamed blocks and the places for flues. Each neighbor is given
// its room's new place.
pub fn Report.sort(edit self) {
  claim @is_reordering_of(old self)
  claim @is_in_reading_order()

  for edit room in @rooms { room.sort() }
  places = sort_rooms(edit @rooms)
  for edit room in @rooms { room.renumber(places) }
}

// Returns where each room went.
fn sort_rooms(edit rooms: List<Room>) -> List<Size> {
  var numbered = List<(Size, Room)>()
  for room in take replace(edit rooms, []) { numbered.push((numbered.size, room)) }
  numbered.sort_by(entry => reading_order(entry.1.cells[0]))

  var places = List.filled(numbered.size, Size(0))
  for (before, room) in take numbered {
    places[before] = rooms.size
    rooms.push(room)
  }

  places
}

fn Room.renumber(edit self, places: [Size]) {
  for edit neighbor in @neighbors { neighbor.room = places[neighbor.room] }
  @neighbors.sort_by(neighbor => neighbor.room)
}

fn Room.sort(edit self) {
  claim @is_reordering_of(old self) and @is_in_reading_order()

  @cells.sort_by(reading_order)
  for edit check in @checks { check.sort() }
}

fn Check.sort(edit self) {
  claim @is_reordering_of(old self) and @is_in_reading_order()

  for edit failure in @failures { failure.blocks.sort_by(reading_order) }
  for edit flue in @flues { flue.blocks.sort_by(reading_order) }
}

fn reading_order(p: Position) -> (Int, Int, Int) { (p.z, p.y, p.x) }

// Layers go from the bottom, rows from the north, and cells from the west.
spec fn comes_no_later(a: Position, b: Position) -> Bool {
  a.z < b.z or (a.z == b.z and (a.y < b.y or (a.y == b.y and a.x <= b.x)))
}

spec fn are_in_reading_order(cells: [Position]) -> Bool {
  every i in 1..cells.size { comes_no_later(cells[i - 1], cells[i]) }
}

pub spec fn Report.is_in_reading_order(self) -> Bool {
  (every room in @rooms { room.is_in_reading_order() }) and every i in 1..@rooms.size {
    if @rooms[i - 1].cells.first() is some(a) and @rooms[i].cells.first() is some(b) {
      comes_no_later(a, b)
    }
  }
}

spec fn Room.is_in_reading_order(self) -> Bool {
  are_in_reading_order(@cells) and every check in @checks { check.is_in_reading_order() }
}

spec fn Check.is_in_reading_order(self) -> Bool {
  (every failure in @failures { are_in_reading_order(failure.blocks) })
    and every flue in @flues { are_in_reading_order(flue.blocks) }
}

// Whether all that differs is the order of the rooms, of their cells and of the checks' blocks.
pub spec fn Report.is_reordering_of(self, before: Report) -> Bool {
  @strays == before.strays and any unmoved: Rooms {
    is_permutation(@rooms, unmoved.rooms) and unmoved.match_one_for_one(before.rooms)
  }
}

spec data Rooms { rooms: List<Room> }

spec fn Rooms.match_one_for_one(self, before: [Room]) -> Bool {
  @rooms.size == before.size and every i, room in @rooms { room.is_reordering_of(before[i]) }
}

spec fn Room.is_reordering_of(self, before: Room) -> Bool {
  self == Room { ..before, cells: @cells, checks: @checks }
    and is_permutation(@cells, before.cells)
    and @checks.size == before.checks.size
    and every i, check in @checks { check.is_reordering_of(before.checks[i]) }
}

spec fn Check.is_reordering_of(self, before: Check) -> Bool {
  @room_type == before.room_type
    and @flues.size == before.flues.size
    and (every i, flue in @flues {
      flue.fire == before.flues[i].fire and is_permutation(flue.blocks, before.flues[i].blocks)
    })
    and @failures.size == before.failures.size
    and every i, failure in @failures {
      failure == Failure { ..before.failures[i], blocks: failure.blocks }
        and is_permutation(failure.blocks, before.failures[i].blocks)
    }
}
