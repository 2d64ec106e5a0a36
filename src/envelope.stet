// The roof and the insulation around a room.
import ./building { Percent }
import ./layout { Layout, RoomNumber }
import ./space { Direction, Position }

// Returns the ceiling over each column of a room that has nothing above it to shed the snow.
pub fn bare_ceilings(layout: Layout, room: RoomNumber) -> List<Position> {
  var seen_columns = Set<(Int, Int)>(), bare = List<Position>()

  // From the top down, so that a loft's floor isn't blamed for the roof above it.
  for cell in reverse layout.rooms[room] {
    if seen_columns.has((cell.x, cell.y)) { continue }
    seen_columns.add((cell.x, cell.y))
    if not is_roofed(layout, cell) { bare.push(cell.step(:up)) }
  }

  bare.reversed()
}

fn is_roofed(layout: Layout, cell: Position) -> Bool {
  for z in cell.z + 1..=layout.building.cells.bounds.high.z {
    if layout.at(Position { ..cell, z }) is :block(material) and material.sheds_snow { return true }
  }

  false
}

// What the heat that leaves through a face ends up in.
pub type Surroundings = air | ground | room(RoomNumber)

// One side of a cell, through which its room loses heat.
pub data Face {
  block: Position,  // The block or the hole that the room sees there.
  outward: Direction,
  insulation: Size,
  surroundings: Surroundings,
  leak: Percent = 0,  // The smallest among its blocks, if it ends in a room.
}

// How far a face's line is followed. Heat stops at the next room, but a type's least insulation is
// measured right through it, so that a hall or an attic counts.
pub type Extent = to_outside | to_next_room

pub fn faces(layout: Layout, room: RoomNumber, extent: Extent) -> List<Face> {
  layout.rooms[room].flat_map(cell => {
    Direction.all.filter_map(outward => {
      face(layout, room, cell.step(outward), outward, extent, _ => false)
    })
  })
}

// Adds up the blocks on a straight line out of the room, so a thick wall insulates more. A line
// that comes back into the room, as through a pillar, loses no heat.
fn face(
  layout: Layout,
  room: RoomNumber,
  block: Position,
  outward: Direction,
  extent: Extent,
  is_mended: fn(Position) -> Bool,
) -> Face? {
  var p = block, insulation: Size = 0, leak: Percent = 100
  loop {
    if is_mended(p) {
      insulation += layout.building.best_insulation
      leak = 0
    } else {
      match layout.at(p) {
        :outdoors => return Face { block, outward, insulation, surroundings: :air }
        :room(number) if number == room => return none
        :room(number) => if extent is :to_next_room {
          return Face { block, outward, insulation, surroundings: :room(number), leak }
        }
        :block(material) => {
          insulation += material.insulation
          leak = min(leak, material.leak)
        }
      }

      if layout.building.is_ground(p) {
        return Face { block, outward, insulation, surroundings: :ground }
      }
    }

    p = p.step(outward)
  }
}

// The blocks on a face's line, from the inside out. A hole or the ground is only one of them if a
// room sees it, since filling any other would make the wall thicker.
pub fn layers(layout: Layout, face: Face) -> List<Position> {
  var found = List<Position>(), p = face.block, is_seen = true
  while layout.at(p) is not :outdoors and not layout.building.is_ground(p) {
    is_seen = layout.at(p) is :room(_)
    if is_seen and face.surroundings is :room(_) { return found }
    if not is_seen { found.push(p) }
    p = p.step(face.outward)
  }

  if is_seen { found.push(p) }
  found
}

// The insulation that's gained by mending a block. The ground is still there behind a lining.
pub fn gain(layout: Layout, p: Position) -> Int {
  best = Int(layout.building.best_insulation)
  :block(material) = layout.at(p) else return best
  if layout.building.is_ground(p) { best } else { best - material.insulation }
}

// What else a face gains once a hole that it ends in is plugged, since its line then goes on. It's
// none if that leads back into the room.
pub fn insulation_behind(
  layout: Layout,
  room: RoomNumber,
  hole: Position,
  outward: Direction,
) -> Size? {
  face(layout, room, hole.step(outward), outward, :to_outside, _ => false)?.insulation
}

// A face as far as the next room, before and after a mend. It's none while it loses no heat.
pub data MendedFace { room: RoomNumber, before: Face?, after: Face? }

// Each face, of any room, whose heat passes through one of these blocks or holes.
pub fn faces_through(layout: Layout, mended: Set<Position>) -> List<MendedFace> {
  var found = List<MendedFace>()
  for start in mended {
    for outward in Direction.all {
      // Stopping at another mended block leaves the face to that one, so it's only found once.
      var block = start, p = start.step(outward.opposite())
      while layout.at(p) is :block(_) and not layout.building.is_ground(p) and not mended.has(p) {
        block = p
        p = p.step(outward.opposite())
      }

      room = layout.room_at(p) else continue
      found.push(MendedFace {
        room,
        before: face(layout, room, block, outward, :to_next_room, _ => false),
        after: face(layout, room, block, outward, :to_next_room, q => mended.has(q)),
      })
    }
  }

  found
}
