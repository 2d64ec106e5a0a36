// Positions and directions. x grows to the east, y to the south, and z upward.

import json { Json }

// The range is the same on both sides of 0, so any position can be turned.
pub type Coordinate = Int where -(1 << 60) <= it <= 1 << 60

pub data Position { x: Coordinate, y: Coordinate, z: Coordinate }

pub Position is Shown {
  fn text(self) -> Text { "({@x},{@y},{@z})" }
}

// In JSON, a position is [x, y, z].
pub Position is StandIn {
  fn stand_in(self) -> (Coordinate, Coordinate, Coordinate) { (@x, @y, @z) }

  fn from_stand_in(take xyz: (Coordinate, Coordinate, Coordinate)) -> Position? {
    Position { x: xyz.0, y: xyz.1, z: xyz.2 }
  }
}

pub Position is Json

pub table Direction | dx: Int | dy: Int | dz: Int {
  up                | 0       | 0       | 1
  north             | 0       | -1      | 0
  east              | 1       | 0       | 0
  south             | 0       | 1       | 0
  west              | -1      | 0       | 0
  down              | 0       | 0       | -1
}

pub table Direction.opposite(self) -> Direction {
  :up    => :down
  :north => :south
  :east  => :west
  :south => :north
  :west  => :east
  :down  => :up
}

pub table Compass | direction: Direction {
  north           | :north
  east            | :east
  south           | :south
  west            | :west
}

pub fn Position.step(self, direction: Direction) -> Position {
  Position { x: @x + direction.dx, y: @y + direction.dy, z: @z + direction.dz }
}

// Whether two cells share a face.
pub spec fn touch(a: Position, b: Position) -> Bool {
  (a.x - b.x).abs() + (a.y - b.y).abs() + (a.z - b.z).abs() == 1
}

pub spec fn is_step(from: Position, direction: Direction, to: Position) -> Bool {
  to.x == from.x + direction.dx and to.y == from.y + direction.dy and to.z == from.z + direction.dz
}

pub spec fn is_unbroken(path: [Position]) -> Bool {
  every i in 1..path.size { touch(path[i - 1], path[i]) }
}

pub spec fn has_no_repeats(cells: [Position]) -> Bool { cells.all_distinct(p => p) }

// Cells in the order that a flood could reach them: each touches one that's before it.
pub spec data Flood { cells: List<Position> }

pub spec fn Flood.is_unbroken(self) -> Bool {
  every i in 1..@cells.size {
    any j in 0..i { touch(@cells[j], @cells[i]) }
  }
}

pub spec fn Flood.fills(self, cells: [Position]) -> Bool {
  @is_unbroken() and every p: Position { @cells.has(p) == cells.has(p) }
}

// Whether you can get from any of these cells to any other, a face at a time, without leaving them.
pub spec fn are_joined(cells: [Position]) -> Bool {
  any flood: Flood { flood.fills(cells) }
}

// Quarter turns about the origin, clockwise as seen from above.
pub type Turns = Int where 0 <= it <= 3

pub fn undoing(turns: Turns) -> Turns { (4 - turns) % 4 }

pub fn Position.turned(self, turns: Turns) -> Position {
  match turns {
    0 => self
    1 => Position { x: -@y, y: @x, z: @z }
    2 => Position { x: -@x, y: -@y, z: @z }
    3 => Position { x: @y, y: -@x, z: @z }
  }
}

// How far this is clockwise from the north.
pub fn Compass.bearing(self) -> Turns { Int(self) }

pub fn Compass.turned(self, turns: Turns) -> Compass { Compass.all[(@bearing() + turns) % 4] }

// A box of cells, which includes both of its corners.
pub data Bounds { low: Position, high: Position }
  where low.x <= high.x and low.y <= high.y and low.z <= high.z

pub fn Bounds.has(self, p: Position) -> Bool {
  @low.x <= p.x <= @high.x and @low.y <= p.y <= @high.y and @low.z <= p.z <= @high.z
}

pub fn Bounds.including(self, p: Position) -> Bounds {
  Bounds {
    low: Position { x: min(@low.x, p.x), y: min(@low.y, p.y), z: min(@low.z, p.z) },
    high: Position { x: max(@high.x, p.x), y: max(@high.y, p.y), z: max(@high.z, p.z) },
  }
}

// Adds a margin on the four sides and on top. There's only ground below a map.
pub fn Bounds.widened(self, margin: u8) -> Bounds {
  Bounds {
    low: Position { x: @low.x - margin, y: @low.y - margin, z: @low.z },
    high: Position { x: @high.x + margin, y: @high.y + margin, z: @high.z + margin },
  }
}

pub fn Bounds.turned(self, turns: Turns) -> Bounds {
  a = @low.turned(turns)
  b = @high.turned(turns)
  Bounds {
    low: Position { x: min(a.x, b.x), y: min(a.y, b.y), z: a.z },
    high: Position { x: max(a.x, b.x), y: max(a.y, b.y), z: b.z },
  }
}

// Every cell, in reading order: layers from the bottom, rows from the north, cells from the west.
pub fn Bounds.positions(self) -> List<Position> {
  claim every p: Position { result.has(p) == @has(p) }
  claim has_no_repeats(result)

  var positions = List<Position>()
  for z in @low.z..@high.z + 1 {
    for y in @low.y..@high.y + 1 {
      for x in @low.x..@high.x + 1 {
        invariant every p: Position {
          positions.has(p)
            == (@has(p) and (p.z < z or (p.z == z and (p.y < y or (p.y == y and p.x < x)))))
        }

        positions.push(Position { x, y, z })
      }
    }
  }

  positions
}

test "a step is undone by the opposite one" {
  start = Position { x: 3, y: -1, z: 0 }
  direction = each(Direction.all)
  expect start.step(direction) != start
  expect start.step(direction).step(direction.opposite()) == start
}

test "positions and the compass turn the same way" {
  start = Position { x: 3, y: -1, z: 2 }
  turns = each(0, 1, 2, 3)
  side = each(Compass.all)
  expect Compass.north.turned(1) == :east
  expect start.turned(turns).turned(undoing(turns)) == start
  expect start.step(side.direction).turned(turns)
    == start.turned(turns).step(side.turned(turns).direction)
}

test "a box lists its cells in reading order" {
  bounds = Bounds { low: Position { x: 0, y: 0, z: 0 }, high: Position { x: 1, y: 0, z: 1 } }
  expect "{bounds.positions()}" == "[(0,0,0), (1,0,0), (0,0,1), (1,0,1)]"
  expect bounds.widened(1).positions().size == 4 * 3 * 3
}
