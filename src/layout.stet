// Divides the enclosed air into rooms. Two cells of it that share a face are in the same room.
import ./building { Building, Material }
import ./grid { Grid }
import ./space { Direction, Position, has_no_repeats }

pub type RoomNumber = Size

pub type Place = outdoors | room(RoomNumber) | block(Material)

pub type Layout {
  pub readonly building: Building,
  pub readonly rooms: List<List<Position>>,  // Each room's cells, in reading order.
  numbers: Grid<RoomNumber?>,
}
  // A cell is listed by its own room, and by no other.
  claim every p: Position {
    if @numbers.bounds.has(p) and @numbers.at(p) is some(room) {
      room < @rooms.size and @rooms[room].has(p)
    }
  }
  claim every room, cells in @rooms {
    every p in cells { @numbers.bounds.has(p) and @numbers.at(p) == room }
  }
  claim every cells in @rooms {
    every p in cells { @building.at(p) is :air }
  }
  claim every cells in @rooms { cells.size > 0 and has_no_repeats(cells) }

pub fn Layout.new(building: Building, enclosed: Grid<Bool>) -> Layout {
  proved require every p: Position {
    if enclosed.bounds.has(p) and enclosed.at(p) { building.at(p) is :air }
  }

  claim identical(result.building, building)

  claim every p: Position {
    (result.room_at(p) is not none) == (enclosed.bounds.has(p) and enclosed.at(p))
  }

  var numbers: Grid<RoomNumber?> = Grid.filled_by(enclosed.bounds, _ => none)
  var rooms = List<List<Position>>()
  positions = enclosed.bounds.positions()
  for index, p in positions {
    invariant every q: Position {
      if numbers.bounds.has(q) and numbers.at(q) is some(room) {
        enclosed.at(q) and room < rooms.size
      }
    }

    invariant every i in 0..index {
      if enclosed.at(positions[i]) {
        numbers.at(positions[i]) is some(room) and rooms[room].has(positions[i])
      }
    }

    invariant every cells in rooms {
      cells.size > 0 and has_no_repeats(cells) and every q in cells { positions[..index].has(q) }
    }

    if not enclosed.at(p) { continue }
    if numbers.at(p) is some(number) {
      rooms[number].push(p)
    } else {
      number_room(edit numbers, enclosed, p, rooms.size)
      rooms.push([p])
    }
  }

  Layout { building, rooms, numbers }
}

// Gives a number to a cell, and to all of the enclosed air that's joined to it.
fn number_room(
  edit numbers: Grid<RoomNumber?>,
  enclosed: Grid<Bool>,
  first: Position,
  number: RoomNumber,
) {
  proved require numbers.bounds == enclosed.bounds and enclosed.bounds.has(first)
  proved require enclosed.at(first) and numbers.at(first) is none
  claim only_adds(old numbers, numbers, enclosed, number) and numbers.at(first) == number

  numbers.set(first, number)
  var waiting: List<Position> = [first]
  while waiting.pop() is some(from) {
    invariant only_adds(old numbers, numbers, enclosed, number) and numbers.at(first) == number

    for direction in Direction.all {
      to = from.step(direction)
      if enclosed.bounds.has(to) and enclosed.at(to) and numbers.at(to) is none {
        numbers.set(to, number)
        waiting.push(to)
      }
    }
  }
}

// The only change is that enclosed cells which had no number now have this one.
spec fn only_adds(
  before: Grid<RoomNumber?>,
  after: Grid<RoomNumber?>,
  enclosed: Grid<Bool>,
  number: RoomNumber,
) -> Bool {
  before.bounds == enclosed.bounds and after.bounds == enclosed.bounds and every p: Position {
    if enclosed.bounds.has(p) and after.at(p) != before.at(p) {
      enclosed.at(p) and before.at(p) is none and after.at(p) == number
    }
  }
}

pub fn Layout.room_at(self, p: Position) -> RoomNumber? {
  if @numbers.bounds.has(p) { @numbers.at(p) } else { none }
}

pub fn Layout.at(self, p: Position) -> Place {
  if @building.at(p) is :block(material) { return :block(material) }
  if @room_at(p) is some(number) { :room(number) } else { :outdoors }
}
