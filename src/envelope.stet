// The roof and the insulation around a room.
import ./layout { Layout, RoomNumber }
import ./space { Bounds, Direction, Position }

// Returns the ceiling over each column of a room that has nothing above it to shed the snow.
pub fn bare_ceilings(layout: Layout, room: RoomNumber) -> List<Position> {
  var seen_columns = Set<(Int, Int)>(), bare = List<Position>()

  // From the top down, so that a loft's floor isn't blamed for the roof above it.
  for cell in reverse layout.rooms[room] {
    if seen_columns.has((cell.x, cell.y)) { continue }
    seen_columns.add((cell.x, cell.y))
    if not is_roofed(layout, cell) { bare.push(cell.step(:up)) }
  }

  bare.reversed()
}

fn is_roofed(layout: Layout, cell: Position) -> Bool {
  for z in cell.z + 1..=layout.building.cells.bounds.high.z {
    if layout.at(Position { ..cell, z }) is :block(material) and material.sheds_snow { return true }
  }

  false
}

// What the heat that leaves through a face ends up in.
pub type Surroundings = air | ground

// One side of a cell, through which its room loses heat.
pub data Face {
  block: Position,  // The block or the hole that the room sees there.
  outward: Direction,
  insulation: Size,
  surroundings: Surroundings,
}

pub fn faces(layout: Layout, room: RoomNumber) -> List<Face> {
  layout.rooms[room].flat_map(cell => {
    Direction.all.filter_map(outward => face(layout, room, cell.step(outward), outward, _ => false))
  })
}

// Adds up the blocks on a straight line out of the room, so a thick wall insulates more, and so
// does a hall or an attic. A line that comes back into the room, as through a pillar, loses no
// heat.
fn face(
  layout: Layout,
  room: RoomNumber,
  block: Position,
  outward: Direction,
  is_mended: fn(Position) -> Bool,
) -> Face? {
  var p = block, insulation: Size = 0
  loop {
    if is_mended(p) {
      insulation += layout.building.best_insulation
    } else {
      match layout.at(p) {
        :outdoors => return Face { block, outward, insulation, surroundings: :air }
        :room(number) => if number == room { return none }
        :block(material) => insulation += material.insulation
      }

      if layout.building.is_ground(p) {
        return Face { block, outward, insulation, surroundings: :ground }
      }
    }

    p = p.step(outward)
  }
}

// The blocks on a face's line, from the inside out. A hole or the ground is only one of them if a
// room sees it, since filling any other would make the wall thicker.
pub fn layers(layout: Layout, face: Face) -> List<Position> {
  var found = List<Position>(), p = face.block, is_seen = true
  while layout.at(p) is not :outdoors and not layout.building.is_ground(p) {
    is_seen = layout.at(p) is :room(_)
    if not is_seen { found.push(p) }
    p = p.step(face.outward)
  }

  if is_seen { found.push(p) }
  found
}

// The insulation that's gained by mending a block. The ground is still there behind a lining.
pub fn gain(layout: Layout, p: Position) -> Int {
  best = Int(layout.building.best_insulation)
  :block(material) = layout.at(p) else return best
  if layout.building.is_ground(p) { best } else { best - material.insulation }
}

// What a room's faces would be if these blocks and holes were mended.
pub fn faces_once_mended(layout: Layout, faces: [Face], mended: Set<Position>) -> List<Face> {
  var near = Bounds { low: faces[0].block, high: faces[0].block }
  for p in mended { near = near.including(p) }
  for before in faces { near = near.including(before.block) }
  faces.filter_map(before => face_once_mended(layout, before, mended, near))
}

// A line may cross the whole map, so this only follows it as far as the mends go.
fn face_once_mended(layout: Layout, before: Face, mended: Set<Position>, near: Bounds) -> Face? {
  var p = before.block, insulation = before.insulation
  while near.has(p) {
    if layout.at(p) is :outdoors or layout.building.is_ground(p) {
      if not mended.has(p) { break }

      // The line ended here, and now it goes on.
      cell = before.block.step(before.outward.opposite())
      room = layout.room_at(cell) else panic("a face belongs to a room")
      return face(layout, room, before.block, before.outward, q => near.has(q) and mended.has(q))
    }

    if mended.has(p) { insulation += gain(layout, p) }
    p = p.step(before.outward)
  }

  Face { ..before, insulation }
}
