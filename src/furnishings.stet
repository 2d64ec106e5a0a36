// What stands in a building, and which room it serves.
part furnishing_rules

import ./building { Building }
import ./layout { Layout, RoomNumber }
import ./search { Search }
import ./space { Compass, Direction, Position, Turns, is_step, touch }

pub data Furnishing {
  kind: Text,
  at: Position,
  facing: Compass? = none,  // Only matters for one that's set into a block.
  heat: u16 = 0,            // In watts.
  smokes: Bool = false,
}

pub fn Furnishing.turned(self, turns: Turns) -> Furnishing {
  Furnishing { ..self, at: @at.turned(turns), facing: @facing.map(side => side.turned(turns)) }
}

// A furnishing is known by its place in the list that was given.
pub type FurnishingNumber = Size

// What a furnishing opens onto. Its front is the cell that it stands in, or if it's set into a
// block, the one that it's used from.
internal type Outlook =
  | room(number: RoomNumber, front: Position)
  | outdoors(front: Position)
  | walled_in(block: Position)
  | between_rooms

internal fn Furnishing.room(self, layout: Layout) -> RoomNumber? {
  claim if result is some(room) { room < layout.rooms.size }
  claim every room in 0..layout.rooms.size {
    (result == room) == @serves(layout.building, layout.rooms, room)
  }

  prove every room in 0..layout.rooms.size {
    if @is_set_into(layout.building) and @facing is none {
      @serves(layout.building, layout.rooms, room) == any p: Position {
        touch(@at, p) and layout.room_at(p) == room and wins(layout, @at, p)
      }
    }
  } by {
    serves_the_winner(self, layout, room)
  }

  if @outlook(layout) is :room(number, _) { number } else { none }
}

internal fn Furnishing.outlook(self, layout: Layout) -> Outlook {
  is_built_in = layout.at(@at) is :block(_) and not layout.building.is_ground(@at)
  if is_built_in { @built_in_outlook(layout) } else { onto_cell(layout, @at) }
}

fn Furnishing.built_in_outlook(self, layout: Layout) -> Outlook {
  side = @facing else return onto_largest_room(layout, @at)
  onto_cell(layout, @at.step(side.direction))
}

fn onto_cell(layout: Layout, front: Position) -> Outlook {
  match layout.at(front) {
    :room(number) => :room(number, front)
    :outdoors => :outdoors(front)
    :block(_) => :walled_in(front)
  }
}

// Of the rooms that a block touches, the largest wins, and then the one with the best tie break.
fn onto_largest_room(layout: Layout, block: Position) -> Outlook {
  claim if result is :room(number, p) {
    touch(block, p) and layout.room_at(p) == number and wins(layout, block, p)
  }

  claim if result is not :room(_, _) {
    every p: Position {
      if touch(block, p) and layout.room_at(p) is not none { not wins(layout, block, p) }
    }
  }

  var outlook = Outlook.walled_in(block), best_score = (0, 0)
  for side in Direction.all {
    front = block.step(side)
    number = layout.room_at(front) else continue
    score = (layout.rooms[number].size, tie_break(side))
    if score > best_score {
      outlook = :room(number, front)
      best_score = score
    } else if score == best_score and outlook is :room(leader, _) and leader != number {
      outlook = :between_rooms
    }
  }

  outlook
}

// A room above or below comes first, since no facing can point at it. The other four sides are
// equal, since only the wind could choose between them in a way that turns with the building.
table tie_break(side: Direction) -> Int {
  :up   => 2
  :down => 1
  else  => 0
}

// Returns the furnishings that serve each room.
pub fn by_room(layout: Layout, furnishings: [Furnishing]) -> List<List<FurnishingNumber>> {
  claim result.size == layout.rooms.size
  claim every room, numbers in result {
    every number in numbers {
      number < furnishings.size and furnishings[number].room(layout) == room
    }
  }

  claim every number, furnishing in furnishings {
    if furnishing.room(layout) is some(room) { result[room].count_of(number) == 1 }
  }

  claim every room, numbers in result {
    are_those_serving(numbers, furnishings, layout.building, layout.rooms, room)
  }

  var served = List.filled(layout.rooms.size, List<FurnishingNumber>())
  for number, furnishing in furnishings {
    invariant every room, numbers in served {
      every n in numbers { n < number and furnishings[n].room(layout) == room }
    }

    if furnishing.room(layout) is some(room) { served[room].push(number) }
  }

  served
}

// Returns the furnishings that would serve each room if the holes that they stand in were plugged,
// since they would then be set into blocks.
pub fn in_holes(layout: Layout, furnishings: [Furnishing]) -> Map<RoomNumber, List<Furnishing>> {
  var found = Map<RoomNumber, List<Furnishing>>()
  for furnishing in furnishings {
    if layout.at(furnishing.at) is not :outdoors
        or not layout.building.cells.bounds.has(furnishing.at) {
      continue
    }

    :room(room, _) = furnishing.built_in_outlook(layout) else continue
    found.get_or_insert(room, []).push(furnishing)
  }

  found
}

// A furnishing that serves no room.
pub data Stray { furnishing: FurnishingNumber, reason: StrayReason }

pub type StrayReason =
  | walled_in(block: Position)
  | outdoors(path: List<Position>)        // From the furnishing to the open sky.
  | faces_outdoors(path: List<Position>)  // It's set into a block, and the path begins before it.
  | between_rooms(block: Position)        // It has no facing, and the largest rooms beside it tie.

pub fn strays(layout: Layout, furnishings: [Furnishing]) -> List<Stray> {
  claim every stray in result { stray.furnishing < furnishings.size }
  claim every number, furnishing in furnishings {
    result.count(stray => stray.furnishing == number)
      == Int(furnishing.serves_none(layout.building, layout.rooms))
  }

  if furnishings.all(furnishing => furnishing.room(layout) is not none) { return [] }
  weather = weather_from_sky(layout)
  var found = List<Stray>()
  for number, furnishing in furnishings {
    invariant every stray in found { stray.furnishing < number }
    invariant every n in 0..number {
      found.count(stray => stray.furnishing == n)
        == Int(furnishings[n].serves_none(layout.building, layout.rooms))
    }

    if furnishing.room(layout) is not none { continue }
    found.push(Stray { furnishing: number, reason: furnishing.stray_reason(layout, weather) })
  }

  found
}

fn Furnishing.stray_reason(self, layout: Layout, weather: Search) -> StrayReason {
  match @outlook(layout) {
    :room(_, _) => panic("it would serve that room")
    :between_rooms => :between_rooms(@at)
    :walled_in(block) => :walled_in(block)
    :outdoors(front) => {
      // The search covers the map, and the open sky is over all that's beyond it.
      path = weather.path_back(front) else [front]
      if front == @at { :outdoors(path) } else { :faces_outdoors(path) }
    }
  }
}

// Only goes on from cells that the weather fills, so a path shows the opening that lets the
// outdoors in, and not a small hole that happens to be nearer.
fn weather_from_sky(layout: Layout) -> Search {
  bounds = layout.building.cells.bounds.widened(1)
  var under_sky = List<Position>()
  for top in bounds.positions().filter(p => p.z == bounds.high.z) {
    var p = top
    while layout.outdoors.fills(p) {
      under_sky.push(p)
      p = p.step(Direction.down)
    }
  }

  Search(bounds, under_sky, (p, direction) => {
    layout.outdoors.fills(p) and layout.at(p.step(direction)) is :outdoors
  })
}
