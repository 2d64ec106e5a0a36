// What stands in a building, and which room it serves.
part furnishing_rules

import ./building { Building }
import ./layout { Layout, RoomNumber }
import ./search { Search }
import ./space { Compass, Direction, Position, Turns, is_step, touch }

pub data Furnishing {
  kind: Text,
  at: Position,
  facing: Compass? = none,  // Only matters for one that's set into a block.
  heat: u16 = 0,            // In watts.
  smokes: Bool = false,
}

pub fn Furnishing.turned(self, turns: Turns) -> Furnishing {
  Furnishing { ..self, at: @at.turned(turns), facing: @facing.map(side => side.turned(turns)) }
}

// A furnishing is known by its place in the list that was given.
pub type FurnishingNumber = Size

// The cell that a furnishing is used from.
internal fn Furnishing.front(self, layout: Layout) -> Position {
  is_built_in = layout.at(@at) is :block(_) and not layout.building.is_ground(@at)
  if is_built_in { @front_from_block(layout) } else { @at }
}

// Its front, and if it's set into a block with no facing, the room's other cells that the block
// touches.
internal fn Furnishing.fronts(self, layout: Layout) -> List<Position> {
  front = @front(layout)
  if @facing is not none or front == @at { return [front] }
  room = layout.room_at(front)
  Direction.all.map(direction => @at.step(direction)).filter(p => layout.room_at(p) == room)
}

// One that's set into a block serves the side that it faces, or if it has no facing, a room that
// the block touches.
fn Furnishing.front_from_block(self, layout: Layout) -> Position {
  if @facing is some(side) { return @at.step(side.direction) }
  cell_served_from(layout, @at) else @at
}

// The sides of a block. Those that a facing can't point at come first, since they win a tie.
const sides: List<Direction> = [:up, :down, :north, :east, :south, :west]

// Of several rooms, it's the largest. It's none if those tie and are all beside the block, since
// only the wind could choose between them in a way that turns with the building.
fn cell_served_from(layout: Layout, block: Position) -> Position? {
  claim if result is some(p) {
    touch(block, p) and layout.room_at(p) is not none and wins(layout, block, p)
  }

  claim if result is none {
    every p: Position {
      if touch(block, p) and layout.room_at(p) is not none { not wins(layout, block, p) }
    }
  }

  var found: Position? = none, most_cells = 0, is_tied = false
  for side in sides {
    p = block.step(side)
    room = layout.room_at(p) else continue
    cells = layout.rooms[room].size
    if cells > most_cells {
      found = p
      most_cells = cells
      is_tied = false
    } else if cells == most_cells and found is some(first) and first.z == block.z {
      is_tied = is_tied or layout.room_at(first) != room
    }
  }

  if is_tied { none } else { found }
}

// Whether one that serves no room would serve one if it had a facing to choose it by.
fn Furnishing.is_between_rooms(self, layout: Layout) -> Bool {
  @facing is none
    and not layout.building.is_ground(@at)
    and sides.any(side => layout.room_at(@at.step(side)) is not none)
}

internal fn Furnishing.room(self, layout: Layout) -> RoomNumber? {
  claim if result is some(room) { room < layout.rooms.size }
  claim every room in 0..layout.rooms.size {
    (result == room) == @serves(layout.building, layout.rooms, room)
  }

  prove every room in 0..layout.rooms.size {
    if @is_set_into(layout.building) and @facing is none {
      @serves(layout.building, layout.rooms, room) == any p: Position {
        touch(@at, p) and layout.room_at(p) == room and wins(layout, @at, p)
      }
    }
  } by {
    serves_the_winner(self, layout, room)
  }

  layout.room_at(@front(layout))
}

// Returns the furnishings that serve each room.
pub fn by_room(layout: Layout, furnishings: [Furnishing]) -> List<List<FurnishingNumber>> {
  claim result.size == layout.rooms.size
  claim every room, numbers in result {
    every number in numbers {
      number < furnishings.size and furnishings[number].room(layout) == room
    }
  }

  claim every number, furnishing in furnishings {
    if furnishing.room(layout) is some(room) { result[room].count_of(number) == 1 }
  }

  claim every room, numbers in result {
    are_those_serving(numbers, furnishings, layout.building, layout.rooms, room)
  }

  var served = List.filled(layout.rooms.size, List<FurnishingNumber>())
  for number, furnishing in furnishings {
    invariant every room, numbers in served {
      every n in numbers { n < number and furnishings[n].room(layout) == room }
    }

    if furnishing.room(layout) is some(room) { served[room].push(number) }
  }

  served
}

// Returns the furnishings that would serve each room if the holes that they stand in were plugged,
// since they would then be set into blocks.
pub fn in_holes(layout: Layout, furnishings: [Furnishing]) -> Map<RoomNumber, List<Furnishing>> {
  var found = Map<RoomNumber, List<Furnishing>>()
  for furnishing in furnishings {
    if layout.at(furnishing.at) is not :outdoors
        or not layout.building.cells.bounds.has(furnishing.at) {
      continue
    }

    room = layout.room_at(furnishing.front_from_block(layout)) else continue
    found.get_or_insert(room, []).push(furnishing)
  }

  found
}

// A furnishing that serves no room.
pub data Stray { furnishing: FurnishingNumber, reason: StrayReason }

pub type StrayReason =
  | walled_in(block: Position)
  | outdoors(path: List<Position>)        // From the furnishing to the open sky.
  | faces_outdoors(path: List<Position>)  // It's set into a block, and the path begins before it.
  | between_rooms(block: Position)        // It has no facing, and the largest rooms beside it tie.

pub fn strays(layout: Layout, furnishings: [Furnishing]) -> List<Stray> {
  claim every stray in result { stray.furnishing < furnishings.size }
  claim every number, furnishing in furnishings {
    result.count(stray => stray.furnishing == number)
      == Int(furnishing.serves_none(layout.building, layout.rooms))
  }

  if furnishings.all(furnishing => furnishing.room(layout) is not none) { return [] }
  weather = weather_from_sky(layout)
  var found = List<Stray>()
  for number, furnishing in furnishings {
    invariant every stray in found { stray.furnishing < number }
    invariant every n in 0..number {
      found.count(stray => stray.furnishing == n)
        == Int(furnishings[n].serves_none(layout.building, layout.rooms))
    }

    if furnishing.room(layout) is not none { continue }
    front = furnishing.front(layout)
    reason: StrayReason = match layout.at(front) {
      :room(_) => panic("it would serve that room")
      :block(_) if furnishing.is_between_rooms(layout) => :between_rooms(front)
      :block(_) => :walled_in(front)
      :outdoors => {
        // The search covers the map, and the open sky is over all that's beyond it.
        path = weather.path_back(front) else [front]
        if front == furnishing.at { :outdoors(path) } else { :faces_outdoors(path) }
      }
    }

    found.push(Stray { furnishing: number, reason })
  }

  found
}

// Only goes on from cells that the weather fills, so a path shows the opening that lets the
// outdoors in, and not a small hole that happens to be nearer.
fn weather_from_sky(layout: Layout) -> Search {
  bounds = layout.building.cells.bounds.widened(1)
  var under_sky = List<Position>()
  for top in bounds.positions().filter(p => p.z == bounds.high.z) {
    var p = top
    while layout.outdoors.fills(p) {
      under_sky.push(p)
      p = p.step(Direction.down)
    }
  }

  Search(bounds, under_sky, (p, direction) => {
    layout.outdoors.fills(p) and layout.at(p.step(direction)) is :outdoors
  })
}
