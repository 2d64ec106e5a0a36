// What stands in a building, and which room it serves.
import ./building { Building }
import ./layout { Layout, RoomNumber }
import ./outdoors { Outdoors }
import ./search { Search }
import ./space { Compass, Direction, Position, Turns, is_step, touch }

pub data Furnishing {
  kind: Text,
  at: Position,
  facing: Compass? = none,  // Only matters for one that's set into a block.
  heat: u16 = 0,            // In watts.
  smokes: Bool = false,
}

pub fn Furnishing.turned(self, turns: Turns) -> Furnishing {
  Furnishing { ..self, at: @at.turned(turns), facing: @facing.map(side => side.turned(turns)) }
}

// A furnishing is known by its place in the list that was given.
pub type FurnishingNumber = Size

// The cell that a furnishing is used from.
internal fn Furnishing.front(self, layout: Layout) -> Position {
  is_built_in = layout.at(@at) is :block(_) and not layout.building.is_ground(@at)
  if is_built_in { @front_from_block(layout) } else { @at }
}

// Its front, and if it's set into a block with no facing, the room's other cells that the block
// touches.
internal fn Furnishing.fronts(self, layout: Layout) -> List<Position> {
  front = @front(layout)
  if @facing is not none or front == @at { return [front] }
  room = layout.room_at(front)
  Direction.all.map(direction => @at.step(direction)).filter(p => layout.room_at(p) == room)
}

// One that's set into a block serves the side that it faces, or if it has no facing, a room that
// the block touches.
fn Furnishing.front_from_block(self, layout: Layout) -> Position {
  if @facing is some(side) { return @at.step(side.direction) }
  cell_served_from(layout, @at) else @at
}

// The sides of a block. Those that a facing can't point at come first, since they win a tie.
const sides: List<Direction> = [:up, :down, :north, :east, :south, :west]

// Of several rooms, it's the largest. The wind is from the north here, so a tie beside the block
// goes to its side, and turns with the building.
fn cell_served_from(layout: Layout, block: Position) -> Position? {
  claim if result is some(p) { touch(block, p) and layout.room_at(p) is not none }
  claim if result is none {
    every p: Position {
      if touch(block, p) { layout.room_at(p) is none }
    }
  }

  var found: Position? = none, most_cells = 0
  for side in sides {
    p = block.step(side)
    if layout.room_at(p) is some(room) and layout.rooms[room].size > most_cells {
      found = p
      most_cells = layout.rooms[room].size
    }
  }

  found
}

spec fn Furnishing.is_set_into(self, building: Building) -> Bool {
  building.cells.bounds.has(@at) and building.at(@at) is :block(_)
}

// Whether a furnishing stands in one of these cells, or is set into a block of the map and faces
// one, or has no facing and is set into a block that shares a face with one.
pub spec fn Furnishing.reaches(self, building: Building, cells: [Position]) -> Bool {
  if not @is_set_into(building) {
    cells.has(@at)
  } else if @facing is some(side) {
    any p in cells { is_step(@at, side.direction, p) }
  } else {
    any p in cells { touch(@at, p) }
  }
}

spec fn Furnishing.may_reach_several(self, building: Building) -> Bool {
  @is_set_into(building) and @facing is none
}

internal fn Furnishing.room(self, layout: Layout) -> RoomNumber? {
  claim if result is some(room) {
    room < layout.rooms.size and @reaches(layout.building, layout.rooms[room])
  }

  claim every room, cells in layout.rooms {
    if @reaches(layout.building, cells) {
      result == room or (result is not none and @may_reach_several(layout.building))
    }
  }

  layout.room_at(@front(layout))
}

// Whether `numbers` lists each furnishing that reaches these cells once, and nothing else. It may
// leave out one that could serve another room instead.
pub spec fn are_those_serving(
  numbers: [FurnishingNumber],
  furnishings: [Furnishing],
  building: Building,
  cells: [Position],
) -> Bool {
  (every number in numbers { number < furnishings.size })
    and every number, furnishing in furnishings {
      numbers.count_of(number) == Int(furnishing.reaches(building, cells))
        or (numbers.count_of(number) == 0 and furnishing.may_reach_several(building))
    }
}

// Returns the furnishings that serve each room.
pub fn by_room(layout: Layout, furnishings: [Furnishing]) -> List<List<FurnishingNumber>> {
  claim result.size == layout.rooms.size
  claim every room, numbers in result {
    every number in numbers {
      number < furnishings.size and furnishings[number].room(layout) == room
    }
  }

  claim every number, furnishing in furnishings {
    if furnishing.room(layout) is some(room) { result[room].count_of(number) == 1 }
  }

  claim every room, numbers in result {
    are_those_serving(numbers, furnishings, layout.building, layout.rooms[room])
  }

  claim every number, furnishing in furnishings {
    (any numbers in result { numbers.has(number) })
      or every cells in layout.rooms { not furnishing.reaches(layout.building, cells) }
  }

  var served = List.filled(layout.rooms.size, List<FurnishingNumber>())
  for number, furnishing in furnishings {
    invariant every room, numbers in served {
      every n in numbers { n < number and furnishings[n].room(layout) == room }
    }

    if furnishing.room(layout) is some(room) { served[room].push(number) }
  }

  served
}

// Returns the furnishings that would serve each room if the holes that they stand in were plugged,
// since they would then be set into blocks.
pub fn in_holes(layout: Layout, furnishings: [Furnishing]) -> Map<RoomNumber, List<Furnishing>> {
  var found = Map<RoomNumber, List<Furnishing>>()
  for furnishing in furnishings {
    if layout.at(furnishing.at) is not :outdoors
        or not layout.building.cells.bounds.has(furnishing.at) {
      continue
    }

    room = layout.room_at(furnishing.front_from_block(layout)) else continue
    found.get_or_insert(room, []).push(furnishing)
  }

  found
}

// A furnishing that serves no room.
pub data Stray { furnishing: FurnishingNumber, reason: StrayReason }

pub type StrayReason =
  | walled_in(block: Position)
  | outdoors(path: List<Position>)        // From the furnishing to the open sky.
  | faces_outdoors(path: List<Position>)  // It's set into a block, and the path begins before it.

pub fn strays(layout: Layout, outdoors: Outdoors, furnishings: [Furnishing]) -> List<Stray> {
  claim every stray in result { stray.furnishing < furnishings.size }
  claim every number, furnishing in furnishings {
    result.count(stray => stray.furnishing == number)
      == Int(every cells in layout.rooms { not furnishing.reaches(layout.building, cells) })
  }

  if furnishings.all(furnishing => furnishing.room(layout) is not none) { return [] }
  weather = weather_from_sky(layout, outdoors)
  var found = List<Stray>()
  for number, furnishing in furnishings {
    invariant every stray in found { stray.furnishing < number }
    invariant every n in 0..number {
      found.count(stray => stray.furnishing == n)
        == Int(every cells in layout.rooms { not furnishings[n].reaches(layout.building, cells) })
    }

    front = furnishing.front(layout)
    prove (layout.room_at(front) is none)
      == every cells in layout.rooms { not furnishing.reaches(layout.building, cells) }

    reason: StrayReason = match layout.at(front) {
      :room(_) => continue
      :block(_) => :walled_in(front)
      :outdoors => {
        // The search covers the map, and the open sky is over all that's beyond it.
        path = weather.path_back(front) else [front]
        if front == furnishing.at { :outdoors(path) } else { :faces_outdoors(path) }
      }
    }

    found.push(Stray { furnishing: number, reason })
  }

  found
}

// Only goes on from cells that the weather fills, so a path shows the opening that lets the
// outdoors in, and not a small hole that happens to be nearer.
fn weather_from_sky(layout: Layout, outdoors: Outdoors) -> Search {
  bounds = layout.building.cells.bounds.widened(1)
  var under_sky = List<Position>()
  for top in bounds.positions().filter(p => p.z == bounds.high.z) {
    var p = top
    while outdoors.fills(p) {
      under_sky.push(p)
      p = p.step(Direction.down)
    }
  }

  Search(bounds, under_sky, (p, direction) => {
    outdoors.fills(p) and layout.at(p.step(direction)) is :outdoors
  })
}
