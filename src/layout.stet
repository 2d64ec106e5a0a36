// Divides the enclosed air into rooms. Two cells of it that share a face are in the same room.
import ./building { Building, Material }
import ./grid { Grid }
import ./outdoors { Outdoors, is_enclosed }
import ./space { Direction, Flood, Position, are_joined, has_no_repeats, is_step, touch }

pub type RoomNumber = Size

pub type Place = outdoors | room(RoomNumber) | block(Material)

pub type Layout {
  pub readonly building: Building,
  pub readonly outdoors: Outdoors,
  pub readonly rooms: List<List<Position>>,  // Each room's cells, in reading order.
  numbers: Grid<RoomNumber?>,
}
  // A cell is listed by its own room, and by no other.
  claim every p: Position {
    if @numbers.bounds.has(p) and @numbers.at(p) is some(room) {
      room < @rooms.size and @rooms[room].has(p)
    }
  }
  claim every room, cells in @rooms {
    every p in cells { @numbers.bounds.has(p) and @numbers.at(p) == room }
  }
  claim every cells in @rooms {
    every p in cells { @building.at(p) is :air }
  }
  claim every cells in @rooms { cells.size > 0 and has_no_repeats(cells) }

  // A room is all of one piece, and it touches no other.
  claim every cells in @rooms { are_joined(cells) }
  claim rooms_are_apart(@numbers)

pub fn Layout.new(building: Building) -> Layout {
  claim identical(result.building, building)
  claim every p: Position { (result.room_at(p) is not none) == is_enclosed(building, p) }

  outdoors = Outdoors(building)
  enclosed = outdoors.enclosed_air(building)
  var numbers: Grid<RoomNumber?> = Grid.filled_by(enclosed.bounds, _ => none)
  var rooms = List<List<Position>>()
  spec var floods = List<Flood>()
  positions = enclosed.bounds.positions()
  for index, p in positions {
    invariant every q: Position {
      if numbers.bounds.has(q) and numbers.at(q) is some(room) {
        enclosed.at(q) and room < rooms.size
      }
    }

    invariant every i in 0..index {
      if enclosed.at(positions[i]) {
        numbers.at(positions[i]) is some(room) and rooms[room].has(positions[i])
      }
    }

    invariant every cells in rooms {
      cells.size > 0 and has_no_repeats(cells) and every q in cells { positions[..index].has(q) }
    }

    invariant have_all_spread(numbers, enclosed)
    invariant floods.size == rooms.size
      and every room, flood in floods { floods_room(flood, numbers, room) }

    if not enclosed.at(p) { continue }
    if numbers.at(p) is some(number) {
      rooms[number].push(p)
    } else {
      flood = number_room(edit numbers, enclosed, p, rooms.size)
      spec floods = floods + [flood]
      rooms.push([p])
    }
  }

  prove every room, cells in rooms { are_joined(cells) } by { prove floods[room].fills(cells) }
  Layout { building, outdoors, rooms, numbers }
}

// Gives a number to a cell, and to all of the enclosed air that's joined to it. The result is
// the order in which it reached them.
fn number_room(
  edit numbers: Grid<RoomNumber?>,
  enclosed: Grid<Bool>,
  first: Position,
  number: RoomNumber,
) -> ProofOnly<Flood> {
  proved require every p: Position { number_at(numbers, p) != number }
  proved require have_all_spread(numbers, enclosed)
  proved require numbers.bounds == enclosed.bounds and enclosed.bounds.has(first)
  proved require enclosed.at(first) and numbers.at(first) is none
  claim only_adds(old numbers, numbers, enclosed, number) and numbers.at(first) == number
  claim have_all_spread(numbers, enclosed)
  claim floods_room(result, numbers, number)

  numbers.set(first, number)
  var waiting: List<Position> = [first]
  spec var flood = Flood { cells: [first] }
  while waiting.pop() is some(from) {
    // A cell only stops waiting once its neighbors have the number, so the room ends up whole.
    invariant every p: Position {
      if number_at(numbers, p) == number { waiting.has(p) or has_spread(numbers, enclosed, p) }
    }

    for index, direction in Direction.all {
      invariant only_adds(old numbers, numbers, enclosed, number) and numbers.at(first) == number
      invariant floods_room(flood, numbers, number)
      invariant number_at(numbers, from) == number
        and every p in waiting { number_at(numbers, p) == number }
      invariant every p: Position {
        if number_at(numbers, p) == number and p != from {
          waiting.has(p) or has_spread(numbers, enclosed, p)
        }
      }

      invariant every q: Position {
        if enclosed.bounds.has(q)
            and enclosed.at(q)
            and (any i in 0..index { is_step(from, Direction.all[i], q) }) {
          numbers.at(q) == number
        }
      }

      to = from.step(direction)
      if enclosed.bounds.has(to) and enclosed.at(to) and numbers.at(to) is none {
        numbers.set(to, number)
        waiting.push(to)
        spec flood = Flood { cells: flood.cells + [to] }
      }
    }
  }

  proof_only(flood)
}

spec fn number_at(numbers: Grid<RoomNumber?>, p: Position) -> RoomNumber? {
  if numbers.bounds.has(p) { numbers.at(p) } else { none }
}

// Whether the enclosed neighbors of a cell all have its number.
spec fn has_spread(numbers: Grid<RoomNumber?>, enclosed: Grid<Bool>, p: Position) -> Bool {
  every q: Position {
    if touch(p, q) and enclosed.bounds.has(q) and enclosed.at(q) {
      number_at(numbers, q) == number_at(numbers, p)
    }
  }
}

spec fn have_all_spread(numbers: Grid<RoomNumber?>, enclosed: Grid<Bool>) -> Bool {
  every p: Position {
    if number_at(numbers, p) is not none { has_spread(numbers, enclosed, p) }
  }
}

spec fn rooms_are_apart(numbers: Grid<RoomNumber?>) -> Bool {
  every p: Position {
    every q: Position {
      if touch(p, q) and number_at(numbers, p) is some(a) and number_at(numbers, q) is some(b) {
        a == b
      }
    }
  }
}

spec fn floods_room(flood: Flood, numbers: Grid<RoomNumber?>, room: Int) -> Bool {
  flood.is_unbroken() and every p: Position {
    flood.cells.has(p) == (number_at(numbers, p) is some(number) and number == room)
  }
}

// The only change is that enclosed cells which had no number now have this one.
spec fn only_adds(
  before: Grid<RoomNumber?>,
  after: Grid<RoomNumber?>,
  enclosed: Grid<Bool>,
  number: RoomNumber,
) -> Bool {
  before.bounds == enclosed.bounds and after.bounds == enclosed.bounds and every p: Position {
    if enclosed.bounds.has(p) and after.at(p) != before.at(p) {
      enclosed.at(p) and before.at(p) is none and after.at(p) == number
    }
  }
}

pub fn Layout.room_at(self, p: Position) -> RoomNumber? {
  if @numbers.bounds.has(p) { @numbers.at(p) } else { none }
}

pub fn Layout.at(self, p: Position) -> Place {
  if @building.at(p) is :block(material) { return :block(material) }
  if @room_at(p) is some(number) { :room(number) } else { :outdoors }
}
