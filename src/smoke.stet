// Whether the smoke of each fire gets out. Smoke starts in the cell above its fire. It goes up or
// sideways, through air and through blocks that vent it, and never down.
//
// Smoke is out once it reaches an exit. Until then it's in a passage, which is a room's air, a
// block that vents it, or a hole that only opens downward. A way out leads through passages to an
// exit.
import ./airflow { Airflow, Speed, downwind }
import ./furnishings { Furnishing, FurnishingNumber }
import ./layout { Layout, RoomNumber }
import ./search { Search }
import ./space { Direction, Position }

const backdraft_speed: Speed = 500  // Smoke can't leave against a wind that's this strong.

// One reason why a room is smoky.
pub data Smoke { fire: FurnishingNumber, cause: Cause, block: Position }

pub type Cause =
  | trapped     // It has no way out. The block is the one over the fire, where a flue could go.
  | blown_back  // Its only ways out face the wind. The block is the nearest of them.
  | drifts_in   // It's stuck in another room. The block is where it comes in.
  // Another room's fire is set into this one's floor. The block is the one that holds it.
  | in_floor

// Returns why each room is smoky, which is an empty list for one that's clear.
pub fn by_room(layout: Layout, airflow: Airflow, furnishings: [Furnishing]) -> List<List<Smoke>> {
  var smoke = List.filled(layout.rooms.size, List<Smoke>())
  if not furnishings.any(furnishing => furnishing.smokes) { return smoke }
  in_wind = ways_out_in_wind(layout, airflow)
  stuck = stuck_fires(layout, furnishings, in_wind)

  in_calm = ways_out(layout, (p, direction) => can_pass(layout, p, direction))
  for fire in stuck {
    smoke[fire.room].push(fire.smoke_in_own_room(layout, in_calm))
  }

  haze = Haze(layout, stuck, in_wind)
  for room, edit reasons in smoke {
    if reasons.is_empty() and haze.drift_into(layout, room) is some(drift) { reasons.push(drift) }
  }

  smoke
}

// A room's fire whose smoke has no way out in the present wind.
type StuckFire {
  number: FurnishingNumber,
  furnishing: read Furnishing,
  room: RoomNumber,
  front: Position,
  starts: List<Position>,
}

fn stuck_fires(layout: Layout, furnishings: [Furnishing], in_wind: Search) -> List<StuckFire> {
  var stuck = List<StuckFire>()
  for number, furnishing in furnishings {
    if not furnishing.smokes { continue }
    :room(room, front) = furnishing.outlook(layout) else continue
    starts = starts_of(layout, furnishing)
    if starts.any(p => in_wind.has_reached(p)) { continue }
    stuck.push(StuckFire { number, furnishing, room, front, starts })
  }

  stuck
}

// It's blown back if it would get out in a calm, and otherwise it's trapped.
fn StuckFire.smoke_in_own_room(self, layout: Layout, in_calm: Search) -> Smoke {
  ways = @starts.filter_map(p => in_calm.path_back(p))
  if ways.min_by(way => way.size) is some(shortest) {
    Smoke { fire: @number, cause: :blown_back, block: outlet(layout, shortest) }
  } else {
    Smoke { fire: @number, cause: :trapped, block: ceiling_over(layout, @front) }
  }
}

// The opening at the end of a way out. That's its last passage, unless that's a room's air, and
// then it's the exit, which is a hole.
fn outlet(layout: Layout, path: [Position]) -> Position {
  [.., last_passage, exit] = path else panic("a way out that can be blocked starts in a passage")
  if layout.room_at(last_passage) is none { last_passage } else { exit }
}

// The block that stops smoke from rising straight out. The caller knows that there is one.
fn ceiling_over(layout: Layout, cell: Position) -> Position {
  var p = cell
  while is_passage(layout, p) { p = p.step(:up) }
  p
}

// Where the smoke of the stuck fires hangs.
type Haze {
  sources: Map<Position, FurnishingNumber>,  // The cells where each fire's smoke gathers first.
  spread: Search,
}

fn Haze.new(layout: Layout, stuck: [StuckFire], in_wind: Search) -> Haze {
  var sources = Map<Position, FurnishingNumber>()
  for fire in stuck {
    for p in fire.starts + cells_faced_by(layout, fire.furnishing) { sources[p] = fire.number }
  }

  // Smoke that gets to a way out takes it. So a vent that another fire needs is never blamed.
  spread = spread_from(layout, sources.keys(), p => not in_wind.has_reached(p))
  Haze { sources, spread }
}

// How the haze gets into a room that has no stuck fire of its own, if it does.
fn Haze.drift_into(self, layout: Layout, room: RoomNumber) -> Smoke? {
  if layout.rooms[room].first_where(p => @sources.has(p)) is some(source) {
    return Smoke { fire: @sources[source], cause: :in_floor, block: source.step(:down) }
  }

  path = try @spread.path_back(try layout.rooms[room].first_where(p => @spread.has_reached(p)))
  block = path.first_where(p => layout.room_at(p) != room) else panic("it began in another room")
  Smoke { fire: @sources[path[path.size - 1]], cause: :drifts_in, block }
}

// The tight blocks that the smoke of a room's fire could pass through, even if it got stuck.
pub fn tight_vents_in_use(layout: Layout, furnishings: [Furnishing]) -> Set<Position> {
  fires = furnishings.filter(fire => is_room_fire(layout, fire))
  if fires.is_empty() { return Set() }
  starts = fires
    .flat_map(fire => starts_of(layout, fire) + cells_faced_by(layout, fire))
    .filter(p => is_passage(layout, p))
  reach = spread_from(layout, starts, _ => true)
  Set.of(layout.building.cells.bounds.positions().filter(p => {
    reach.has_reached(p) and layout.at(p) is :block(material) and material.leak == 0
  }))
}

pub fn is_room_fire(layout: Layout, fire: Furnishing) -> Bool {
  fire.smokes and fire.room(layout) is not none
}

pub fn starts_of(layout: Layout, fire: Furnishing) -> List<Position> {
  ([fire.at] + cells_faced_by(layout, fire))
    .map(p => p.step(:up))
    .filter(p => passes_smoke(layout, p))
}

// A fire that's set into a block with no facing smokes as if it faced each cell of its room that
// the block touches. Any other has just its front.
fn cells_faced_by(layout: Layout, fire: Furnishing) -> List<Position> {
  :room(room, front) = fire.outlook(layout) else panic("only a room's fire has its smoke followed")
  if fire.facing is not none or front == fire.at { return [front] }
  Direction.all.map(side => fire.at.step(side)).filter(p => layout.room_at(p) == room)
}

pub fn passes_smoke(layout: Layout, p: Position) -> Bool {
  :block(material) = layout.at(p) else return true
  material.vents_smoke and not layout.building.is_ground(p)
}

// Any cell outdoors is one, except a hole that only opens downward, since smoke can't sink out of
// that.
pub fn is_exit(layout: Layout, p: Position) -> Bool {
  layout.at(p) is :outdoors and not layout.outdoors.only_touches_underside(p)
}

fn is_passage(layout: Layout, p: Position) -> Bool {
  passes_smoke(layout, p) and not is_exit(layout, p)
}

// The rule for a step of smoke, whether that's into a cell or out of it.
fn can_pass(layout: Layout, cell: Position, direction: Direction) -> Bool {
  direction != :down and is_passage(layout, cell)
}

// Whether smoke can go from a passage into its neighbor in this wind, given that smoke passes
// through that.
pub fn can_move(layout: Layout, airflow: Airflow, from: Position, direction: Direction) -> Bool {
  to = from.step(direction)
  can_pass(layout, from, direction)
    and not (direction == downwind.opposite()
      and is_exit(layout, to)
      and airflow.speed_at(to) >= backdraft_speed)
}

// Follows smoke forward from the starts, into each passage that `may_enter` allows.
fn spread_from(layout: Layout, starts: [Position], may_enter: fn(Position) -> Bool) -> Search {
  Search(layout.building.cells.bounds, starts, (p, direction) => {
    to = p.step(direction)
    can_pass(layout, to, direction) and may_enter(to)
  })
}

// Searches backward from the exits, to reach each cell that smoke can get out from.
fn ways_out(layout: Layout, can_step: fn(Position, Direction) -> Bool) -> Search {
  bounds = layout.building.cells.bounds.widened(1)
  exits = bounds.positions().filter(p => is_exit(layout, p))
  Search(bounds, exits, (p, backward) => can_step(p.step(backward), backward.opposite()))
}

pub fn ways_out_in_wind(layout: Layout, airflow: Airflow) -> Search {
  ways_out(layout, (p, direction) => can_move(layout, airflow, p, direction))
}

// The cells that smoke could leave into the wind from, once plugged holes had put them in the lee.
pub fn outlets_sheltered_by(
  layout: Layout,
  airflow: Airflow,
  plugs: Set<Position>,
) -> List<Position> {
  if airflow.lee_speed() >= backdraft_speed { return [] }
  var outlets = List<Position>()
  for hole in plugs {
    if layout.at(hole) is not :outdoors { continue }
    var p = hole.step(downwind)
    while layout.at(p) is :outdoors and layout.building.cells.bounds.has(p) and not plugs.has(p) {
      behind = p.step(downwind)
      if is_exit(layout, p) and is_passage(layout, behind) { outlets.push(behind) }
      p = behind
    }
  }

  outlets
}
