// Divides the enclosed air into rooms. Two cells of it that share a face are in the same room.
import ./building { Building, Material }
import ./grid { Grid }
import ./space { Direction, Position }

pub type RoomNumber = Size

pub type Place = outdoors | room(RoomNumber) | block(Material)

pub type Layout {
  pub readonly building: Building,
  pub readonly rooms: List<List<Position>>,  // Each room's cells, in reading order.
  numbers: Grid<RoomNumber?>,
}

pub fn Layout.new(building: Building, enclosed: Grid<Bool>) -> Layout {
  var numbers: Grid<RoomNumber?> = Grid.filled_by(enclosed.bounds, _ => none)
  var rooms = List<List<Position>>()
  for p in enclosed.bounds.positions() {
    if not enclosed.at(p) { continue }
    if numbers.at(p) is some(number) {
      rooms[number].push(p)
    } else {
      number_room(edit numbers, enclosed, p, rooms.size)
      rooms.push([p])
    }
  }

  Layout { building, rooms, numbers }
}

// Gives a number to a cell, and to all of the enclosed air that's joined to it.
fn number_room(
  edit numbers: Grid<RoomNumber?>,
  enclosed: Grid<Bool>,
  first: Position,
  number: RoomNumber,
) {
  numbers.set(first, number)
  var waiting: List<Position> = [first]
  while waiting.pop() is some(from) {
    for direction in Direction.all {
      to = from.step(direction)
      if enclosed.bounds.has(to) and enclosed.at(to) and numbers.at(to) is none {
        numbers.set(to, number)
        waiting.push(to)
      }
    }
  }
}

pub fn Layout.room_at(self, p: Position) -> RoomNumber? {
  if @numbers.bounds.has(p) { @numbers.at(p) } else { none }
}

pub fn Layout.at(self, p: Position) -> Place {
  if @building.at(p) is :block(material) { return :block(material) }
  if @room_at(p) is some(number) { :room(number) } else { :outdoors }
}
