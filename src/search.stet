// A breadth-first search through the cells of a box.
import ./grid { Grid }
import ./space { Bounds, Direction, Position }

type Trail = unreached | start | entered(Direction)

pub type Search { trails: Grid<Trail> }

// Spreads from the starts, by each step that `can_step` allows from a cell in a direction.
pub fn Search.new(
  bounds: Bounds,
  starts: [Position],
  can_step: fn(Position, Direction) -> Bool,
) -> Search {
  var trails = Grid.filled_by(bounds, _ => Trail.unreached), waiting = Deque<Position>()
  for start in starts {
    trails.set(start, :start)
    waiting.push_back(start)
  }

  while waiting.pop_front() is some(from) {
    for direction in Direction.all {
      to = from.step(direction)
      if bounds.has(to) and trails.at(to) is :unreached and can_step(from, direction) {
        trails.set(to, :entered(direction))
        waiting.push_back(to)
      }
    }
  }

  Search { trails }
}

pub fn Search.has_reached(self, p: Position) -> Bool {
  @trails.bounds.has(p) and @trails.at(p) is not :unreached
}

// A shortest path from a cell back to a start, with both of its ends.
pub fn Search.path_back(self, from: Position) -> List<Position>? {
  if not @has_reached(from) { return none }
  var path: List<Position> = [from], p = from
  while @step_back(p) is some(before) {
    p = before
    path.push(p)
  }

  path
}

// The cell that this one was reached from.
pub fn Search.step_back(self, p: Position) -> Position? {
  if not @trails.bounds.has(p) { return none }
  :entered(direction) = @trails.at(p) else return none
  p.step(direction.opposite())
}

test "a search goes around a wall, and leads back to the nearest start" {
  bounds = Bounds { low: Position { x: 0, y: 0, z: 0 }, high: Position { x: 5, y: 1, z: 0 } }
  wall = Position { x: 1, y: 0, z: 0 }
  search = Search(bounds, [bounds.low, bounds.high], (p, direction) => p.step(direction) != wall)
  expect search.path_back(wall) is none
  expect search.path_back(bounds.low)?.size == 1
  path = search.path_back(Position { x: 1, y: 1, z: 0 }) else panic("not reached")
  expect "{path}" == "[(1,1,0), (0,1,0), (0,0,0)]"
}
