// How the wind gets into a building. It always blows from the north here, since a building is
// turned to face it before it's judged.
import ./building { Building }
import ./grid { Grid }
import ./layout { Layout, Place }
import ./space { Direction, Position, is_unbroken }

pub type Speed = u16  // In cm/s.

pub const downwind = Direction.south
const lee_percent = 25   // What's left of the wind once it has turned a corner outdoors.
const room_percent = 90  // What's left of a draft after each cell of a room.

// The fastest air that gets to a cell, and its last step. Beyond the map, it hasn't taken one.
type Gust { speed: Speed, last_step: Direction? }

// Whether the air is followed through rooms, or only until it comes to one.
pub type Reach = through_rooms | up_to_rooms

pub type Airflow { wind: Speed, gusts: Grid<Gust?> }

// Air only moves in open cells, and only begins beyond the map.
spec fn are_sound(gusts: Grid<Gust?>, building: Building) -> Bool {
  every p: Position {
    if gusts.bounds.has(p) and gusts.at(p) is some(gust) {
      building.is_open(p) and (gust.last_step is none) == not building.cells.bounds.has(p)
    }
  }
}

pub spec fn Airflow.blows_through(self, building: Building) -> Bool { are_sound(@gusts, building) }

// A cell whose air hasn't been followed yet. Ties go by order, which keeps the paths short.
type Waiting { at: Position, speed: Speed, order: Size }

fn goes_first(a: Waiting, b: Waiting) -> Bool { (b.speed, a.order) < (a.speed, b.order) }

// Follows the fastest air first, as in Dijkstra's algorithm.
pub fn Airflow.new(layout: Layout, wind: Speed, reach: Reach) -> Airflow {
  claim result.blows_through(layout.building)

  map = layout.building.cells.bounds
  var gusts: Grid<Gust?> = Grid.filled_by(map.widened(1), _ => none)
  var waiting = Heap<Waiting>(), order: Size = 0
  for at in gusts.bounds.positions() {
    invariant are_sound(gusts, layout.building)

    if map.has(at) or layout.building.is_ground(at) { continue }
    speed = if at.y < map.low.y { wind } else { percent_of(wind, lee_percent) }
    gusts.set(at, Gust { speed, last_step: none })
    order += 1
    waiting.push(Waiting { at, speed, order }, goes_first)
  }

  while waiting.pop(goes_first) is some(next) {
    from = layout.at(next.at)
    if from is :room(_) and reach is :up_to_rooms { continue }
    for direction in Direction.all {
      at = next.at.step(direction)
      if not map.has(at) { continue }
      speed = speed_after_step(wind, next.speed, from, direction, layout.at(at))
      if speed <= (gusts.at(at)?.speed else 0) { continue }
      gusts.set(at, Gust { speed, last_step: direction })
      order += 1
      waiting.push(Waiting { at, speed, order }, goes_first)
    }
  }

  Airflow { wind, gusts }
}

fn speed_after_step(
  wind: Speed,
  speed: Speed,
  from: Place,
  direction: Direction,
  to: Place,
) -> Speed {
  claim if to is :block(material) and material.leak == 0 { result == 0 }

  leaving = match from {
    :outdoors => if direction == downwind { speed } else { percent_of(wind, lee_percent) }
    :room(_) => percent_of(speed, room_percent)
    :block(_) => speed
  }

  match to {
    :outdoors => if from is :outdoors { leaving } else { 0 }  // A draft that gets out is spent.
    :room(_) => leaving
    :block(material) => percent_of(leaving, material.leak)
  }
}

fn percent_of(speed: Speed, percent: u8) -> Speed { Speed(Int(speed) * percent / 100) }

fn Airflow.gust_at(self, p: Position) -> Gust? {
  if @gusts.bounds.has(p) { @gusts.at(p) } else { none }
}

pub fn Airflow.speed_at(self, p: Position) -> Speed { @gust_at(p)?.speed else 0 }

// The speed outdoors, wherever the wind can't blow straight in.
pub fn Airflow.lee_speed(self) -> Speed { percent_of(@wind, lee_percent) }

// The speed of the air that goes from a cell into its neighbor.
pub fn Airflow.speed_from(self, layout: Layout, p: Position, direction: Direction) -> Speed {
  gust = @gust_at(p) else return 0
  speed_after_step(@wind, gust.speed, layout.at(p), direction, layout.at(p.step(direction)))
}

// The cells that the fastest air passes, from beyond the map to this one.
pub fn Airflow.path_to(self, end: Position) -> List<Position>? {
  claim if result is some(path) {
    path.last() == end
      and is_unbroken(path)
      and @gust_at(path[0]) is some(first)
      and first.last_step is none
      and every p in path { @gust_at(p) is not none }
  }

  var path: List<Position> = [end], p = end, gust = try @gust_at(end)
  while gust.last_step is some(direction) {
    invariant path.size > 0 and path[0] == end and path.last() == p and @gust_at(p) == gust
    invariant is_unbroken(path) and every q in path { @gust_at(q) is not none }

    p = p.step(direction.opposite())
    path.push(p)
    gust = @gust_at(p) else panic("a gust comes from a cell that has one")
  }

  path.reversed()
}

// The new speed in each cell that could be slower if some holes and leaks were plugged. Only the
// air that came through those is followed again, since a building may have very many rooms.
// Returns none if that's more than `most_cells`.
pub fn Airflow.speeds_once_plugged(
  self,
  layout: Layout,
  plugs: Set<Position>,
  most_cells: Int? = none,
) -> Map<Position, Speed>? {
  fed = try @fed_through(plugs, most_cells)
  var speeds = Map.of(fed, p => (p, Speed(0))), waiting = Heap<Waiting>()
  for p, _ in speeds {
    for direction in Direction.all {
      at = p.step(direction)
      if speeds.has(at) or @speed_at(at) == 0 { continue }
      waiting.push(Waiting { at, speed: @speed_at(at), order: 0 }, goes_first)
    }
  }

  while waiting.pop(goes_first) is some(next) {
    for direction in Direction.all {
      at = next.at.step(direction)
      before = speeds.get(at) else continue
      speed = speed_after_step(@wind, next.speed, layout.at(next.at), direction, layout.at(at))
      if speed <= before or plugs.has(at) { continue }
      speeds[at] = speed
      waiting.push(Waiting { at, speed, order: 0 }, goes_first)
    }
  }

  speeds
}

// Those of these cells that have any air, and those whose fastest air has passed one of them.
fn Airflow.fed_through(self, sources: Set<Position>, most_cells: Int?) -> List<Position>? {
  var fed = sources.keys().filter(p => @speed_at(p) > 0), index = 0
  while fed.get(index) is some(from) {
    if most_cells is some(most) and fed.size > most { return none }
    for direction in Direction.all {
      to = from.step(direction)
      if @gust_at(to)?.last_step == direction and not sources.has(to) { fed.push(to) }
    }

    index += 1
  }

  fed
}
