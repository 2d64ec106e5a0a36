// The roof and the insulation around a room.
import ./layout { Layout, RoomNumber }
import ./space { Direction, Position }

// Returns the ceiling over each column of a room that has nothing above it to shed the snow.
pub fn bare_ceilings(layout: Layout, room: RoomNumber) -> List<Position> {
  var seen_columns = Set<(Int, Int)>(), bare = List<Position>()

  // From the top down, so that a loft's floor isn't blamed for the roof above it.
  for cell in reverse layout.rooms[room] {
    if seen_columns.has((cell.x, cell.y)) { continue }
    seen_columns.add((cell.x, cell.y))
    if not is_roofed(layout, cell) { bare.push(cell.step(:up)) }
  }

  bare.reversed()
}

fn is_roofed(layout: Layout, cell: Position) -> Bool {
  for z in cell.z + 1..=layout.building.cells.bounds.high.z {
    if layout.at(Position { ..cell, z }) is :block(material) and material.sheds_snow { return true }
  }

  false
}

// What the heat that leaves through a face ends up in.
pub type Surroundings = air | ground

// One side of a cell, through which its room loses heat.
pub data Face {
  block: Position,  // The block or the hole that the room sees there.
  insulation: Size,
  surroundings: Surroundings,
}

pub fn faces(layout: Layout, room: RoomNumber) -> List<Face> {
  layout.rooms[room].flat_map(cell => {
    Direction.all.filter_map(direction => face(layout, room, cell, direction))
  })
}

// Adds up the blocks on a straight line out of the room, so a thick wall insulates more, and so
// does a hall or an attic. A line that comes back into the room, as through a pillar, loses no
// heat.
fn face(layout: Layout, room: RoomNumber, cell: Position, direction: Direction) -> Face? {
  block = cell.step(direction)
  var p = block, insulation: Size = 0
  loop {
    match layout.at(p) {
      :outdoors => return Face { block, insulation, surroundings: :air }
      :room(number) => if number == room { return none }
      :block(material) => insulation += material.insulation
    }

    if layout.building.is_ground(p) { return Face { block, insulation, surroundings: :ground } }

    p = p.step(direction)
  }
}
