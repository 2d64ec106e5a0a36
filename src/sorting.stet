// Puts a report in an order that doesn't follow the wind.
part of report

// Sorts the rooms, their cells, the blamed blocks and the places for flues. Each neighbor is given
// its room's new place.
pub fn Report.sort(edit self) {
  claim @is_reordering_of(old self)
  claim @is_in_reading_order()

  for edit room in @rooms { room.sort() }
  places = sort_rooms(edit @rooms)
  renumber(edit @rooms, places)
}

// Returns where each room went.
fn sort_rooms(edit rooms: List<Room>) -> List<Size> {
  claim rooms.size == (old rooms).size and are_places(result, rooms.size)
  claim every before, room in old rooms { rooms[result[before]] == room }
  claim are_sorted(rooms) and every room in rooms { (old rooms).has(room) }

  var numbered = List<(Size, Room)>()
  for room in take replace(edit rooms, []) { numbered.push((numbered.size, room)) }
  spec unsorted = numbered
  prove unsorted.size == (old rooms).size
    and every i, entry in unsorted { entry == (i, (old rooms)[i]) }
  numbered.sort_by(entry => reading_order(entry.1.cells[0]))
  prove every entry in numbered { entry.0 < numbered.size and entry.1 == (old rooms)[entry.0] }

  places = places_in(numbered.map(entry => entry.0))
  spec sorted = numbered
  for entry in take numbered { rooms.push(entry.1) }
  prove rooms == sorted.map(entry => entry.1)
  places
}

// Where each number is in a list of them all.
fn places_in(order: [Size]) -> List<Size> {
  proved require every number in 0..order.size { order.has(number) }
  claim are_places(result, order.size) and every number, place in result { order[place] == number }

  var places = List.filled(order.size, Size(0))
  for place, number in order {
    invariant places.size == order.size and every earlier in order[..place] {
      earlier < places.size and places[earlier] < place and order[places[earlier]] == earlier
    }

    places[number] = place
  }

  places
}

fn renumber(edit rooms: List<Room>, places: [Size]) {
  claim rooms.size == (old rooms).size and every i, room in rooms {
    room.is_renumbering_of((old rooms)[i], places) and are_by_place(room.neighbors)
  }

  for edit room in rooms { room.renumber(places) }
}

fn Room.renumber(edit self, places: [Size]) {
  claim @is_renumbering_of(old self, places) and are_by_place(@neighbors)

  for edit neighbor in @neighbors { neighbor.room = places[neighbor.room] }
  @neighbors.sort_by(neighbor => neighbor.room)
}

fn Room.sort(edit self) {
  claim @is_reordering_of(old self) and @is_in_reading_order()

  @cells.sort_by(reading_order)
  for edit check in @checks { check.sort() }
}

fn Check.sort(edit self) {
  claim @is_reordering_of(old self) and @is_in_reading_order()

  for edit failure in @failures { failure.blocks.sort_by(reading_order) }
  for edit flue in @flues { flue.blocks.sort_by(reading_order) }
}

fn reading_order(p: Position) -> (Int, Int, Int) { (p.z, p.y, p.x) }

// Layers go from the bottom, rows from the north, and cells from the west.
spec fn comes_no_later(a: Position, b: Position) -> Bool {
  a.z < b.z or (a.z == b.z and (a.y < b.y or (a.y == b.y and a.x <= b.x)))
}

spec fn are_in_reading_order(cells: [Position]) -> Bool {
  every i in 1..cells.size { comes_no_later(cells[i - 1], cells[i]) }
}

pub spec fn Report.is_in_reading_order(self) -> Bool {
  are_sorted(@rooms)
    and every room in @rooms { room.is_in_reading_order() and are_by_place(room.neighbors) }
}

spec fn are_sorted(rooms: [Room]) -> Bool {
  every i in 1..rooms.size {
    if rooms[i - 1].cells.first() is some(a) and rooms[i].cells.first() is some(b) {
      comes_no_later(a, b)
    }
  }
}

spec fn are_by_place(neighbors: [Neighbor]) -> Bool {
  every i in 1..neighbors.size { neighbors[i - 1].room <= neighbors[i].room }
}

spec fn Room.is_in_reading_order(self) -> Bool {
  are_in_reading_order(@cells) and every check in @checks { check.is_in_reading_order() }
}

spec fn Check.is_in_reading_order(self) -> Bool {
  (every failure in @failures { are_in_reading_order(failure.blocks) })
    and every flue in @flues { are_in_reading_order(flue.blocks) }
}

// Whether all that differs is the order of the rooms, of their cells and neighbors and of the
// checks' blocks. Each neighbor has to name the same room as before, by its new place.
pub spec fn Report.is_reordering_of(self, before: Report) -> Bool {
  @strays == before.strays and any moves: Moves { moves.lead(before.rooms, @rooms) }
}

// Where each room went.
spec data Moves { places: List<Size> }

spec fn Moves.lead(self, before: [Room], after: [Room]) -> Bool {
  after.size == before.size and are_places(@places, before.size) and every i, room in before {
    moved = after[@places[i]]
    Room { ..moved, neighbors: room.neighbors }.is_reordering_of(room)
      and are_renumbered(moved.neighbors, room.neighbors, @places)
  }
}

// Whether each of that many rooms has a place of its own.
spec fn are_places(places: [Size], count: Int) -> Bool {
  places.size == count
    and places.all_distinct(place => place)
    and every place in places { place < count }
}

spec fn Room.is_renumbering_of(self, before: Room, places: [Size]) -> Bool {
  self == Room { ..before, neighbors: @neighbors }
    and are_renumbered(@neighbors, before.neighbors, places)
}

spec fn are_renumbered(after: [Neighbor], before: [Neighbor], places: [Size]) -> Bool {
  (every other in before { other.room < places.size })
    and is_permutation(after, before.map(other => Neighbor { ..other, room: places[other.room] }))
}

spec fn Room.is_reordering_of(self, before: Room) -> Bool {
  self == Room { ..before, cells: @cells, checks: @checks }
    and is_permutation(@cells, before.cells)
    and @checks.size == before.checks.size
    and every i, check in @checks { check.is_reordering_of(before.checks[i]) }
}

spec fn Check.is_reordering_of(self, before: Check) -> Bool {
  @room_type == before.room_type
    and @flues.size == before.flues.size
    and (every i, flue in @flues {
      flue.fire == before.flues[i].fire and is_permutation(flue.blocks, before.flues[i].blocks)
    })
    and @failures.size == before.failures.size
    and every i, failure in @failures {
      failure == Failure { ..before.failures[i], blocks: failure.blocks }
        and is_permutation(failure.blocks, before.failures[i].blocks)
    }
}
