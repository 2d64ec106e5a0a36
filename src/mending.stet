// Chooses the blocks to blame for a room's insulation, smoke and temperature. None is blamed for
// the temperature unless mending it would change that by a whole degree.
//
// To mend a block is to put a tight one in its place, with the building's `best_insulation`.
import ./airflow { Airflow }
import ./drafts { Draft }
import ./envelope { Face, Surroundings }
import ./forecast { Forecast, Goal }
import ./furnishings { Furnishing, FurnishingNumber }
import ./layout { Layout }
import ./smoke
import ./space { Position }
import ./survey { Survey }
import ./warmth { Temperatures }

pub type Mender {
  layout: read Layout,
  forecast: Forecast,
  flues: Set<Position>,                        // To mend one of these would stop up a fire.
  obstacles: Map<FurnishingNumber, Position>,  // What keeps each stuck fire's smoke in.
}

pub fn Mender.new(
  layout: Layout,
  airflow: Airflow,
  rooms: [Survey],
  furnishings: [Furnishing],
  outside: Temperatures,
) -> Mender {
  forecast = Forecast(layout, airflow, rooms, outside)
  stuck = rooms.flat_map(room => room.smoke.filter(own => own.cause is :trapped | :blown_back))
  obstacles = Map.of(stuck, own => (own.fire, own.block))
  Mender { layout, forecast, flues: smoke.flues_in_use(layout, furnishings), obstacles }
}

fn Mender.gain(self, block: Position) -> Int {
  if @flues.has(block) { 0 } else { envelope.gain(@layout, block) }
}

// Warm air passes through a leaky wall between rooms, and any mend stops that.
fn Mender.can_improve(self, face: Face, block: Position) -> Bool {
  @gain(block) > 0 or face.leak > 0
}

// The layers of a face that can be improved, with the weakest first.
fn Mender.weak_layers(self, face: Face) -> List<Position> {
  envelope.layers(@layout, face).filter(p => @can_improve(face, p)).sorted_by(p => -@gain(p))
}

// A block or a hole on a face's line, and what mending it would add to the face's insulation.
type Layer { block: Position, gain: Int }

// `least` is the insulation that the face needs. Returns none if it's too thin to get there.
pub fn Mender.for_insulation(self, room: Survey, face: Face, least: Int) -> List<Position>? {
  lacking = least - face.insulation
  if @gain(face.block) >= lacking { return [face.block] }
  var layers =
    envelope.layers(@layout, face).map(p => Layer { block: p, gain: envelope.gain(@layout, p) })
  if edit layers.last_where(layer => @layout.at(layer.block) is :outdoors) is some(hole) {
    hole.gain += envelope.insulation_behind(@layout, room.number, hole.block, face.outward)
      else lacking
  }

  blocks = try enough_of(layers, face, lacking)
  if not blocks.any(p => @flues.has(p)) { return blocks }

  // A flue that's in use is only blamed if the face can't do without mending it.
  enough_of(layers.filter(layer => not @flues.has(layer.block)), face, lacking) else blocks
}

// The innermost layer if that makes up what a face lacks, or else as many as it takes, from the
// weakest.
fn enough_of(layers: [Layer], face: Face, lacking: Int) -> List<Position>? {
  if layers.any(layer => layer.block == face.block and layer.gain >= lacking) {
    return [face.block]
  }

  var gained = 0, blocks = List<Position>()
  for layer in layers.filter(layer => layer.gain > 0).sorted_by(layer => -layer.gain) {
    blocks.push(layer.block)
    gained += layer.gain
    if gained >= lacking { return blocks }
  }

  none
}

// Wherever a stuck fire's smoke hangs, the same block is blamed as in the fire's own room.
pub fn Mender.for_smoke(self, fire: FurnishingNumber) -> Position {
  @obstacles.get(fire) else panic("smoke only spreads from a fire that's stuck in its own room")
}

// `least` is the temperature that the room needs.
pub fn Mender.for_cold(self, room: Survey, least: Int) -> List<Position> {
  // No wall can make a room warmer than all that's around it, so what it lacks is a heater.
  has_heater = room.balance.watts > 0 or room.in_holes.any(item => item.heat > 0)
  around = [Surroundings.air, :ground] + room.heat_faces.map(face => face.surroundings)
  if not has_heater and around.all(beyond => least > @temperature_of(beyond)) { return [] }
  @weakest_links(room, :warmer)
}

// `most` is the highest temperature that the room may have.
pub fn Mender.for_warmth(self, room: Survey, most: Int) -> List<Position> {
  // No neighbor is colder than both of these.
  if most < min(@temperature_of(:air), @temperature_of(:ground)) { return [] }
  @weakest_links(room, :cooler)
}

pub fn Mender.is_cooler_unheated(self, room: Survey) -> Bool { @forecast.is_cooler_unheated(room) }

fn Mender.temperature_of(self, surroundings: Surroundings) -> Int {
  match surroundings {
    :air => @forecast.outside.air
    :ground => @forecast.outside.ground
    :room(number) => @forecast.rooms[number].temperature
  }
}

// A block that could be mended, and the insulation of the face that it's part of.
type WeakSpot { block: Position, insulation: Size }

// Begins with the inlets and faces that have a harmful temperature beyond them. So a floor isn't
// blamed for the cold while the ground is what warms the room.
fn Mender.weakest_links(self, room: Survey, goal: Goal) -> List<Position> {
  spared = @walls_to_better_neighbors(room, goal)
  drafts = room.drafts.filter(draft => not spared.has(draft.inlet))
  inlets = drafts.filter(_ => is_harmful(@temperature_of(:air), room.temperature, goal))
  faces = room.heat_faces.filter(face => {
    is_harmful(@temperature_of(face.surroundings), room.temperature, goal)
  })

  innermost = faces
    .filter(face => @can_improve(face, face.block) and not spared.has(face.block))
    .map(face => WeakSpot { block: face.block, insulation: face.insulation })
  if @worst_to_mend(room, inlets, innermost, goal) is some(blocks) { return blocks }

  behind = faces.filter_map(face => {
    block = try @weak_layers(face).first_where(p => not spared.has(p))
    if block == face.block { none } else { WeakSpot { block, insulation: face.insulation } }
  })

  if not behind.is_empty()
      and @worst_to_mend(room, inlets, innermost + behind, goal) is some(blocks) {
    return blocks
  }

  // Even harmless air can be at fault, since a hole cuts the room off from the ground beyond it.
  @worst_to_mend(room, drafts, [], goal) else []
}

// The blocks between a room and each neighbor that's warmer, or cooler if that's the goal.
fn Mender.walls_to_better_neighbors(self, room: Survey, goal: Goal) -> Set<Position> {
  Set.of(room.heat_faces.flat_map(face => {
    is_better = face.surroundings is :room(_)
      and goal.prefers(@temperature_of(face.surroundings), over: room.temperature)
    if is_better { envelope.layers(@layout, face) } else { [] }
  }))
}

// The strongest inlets and the thinnest faces. If the very worst aren't enough, it takes the worst
// two grades of each, then four, and so on.
fn Mender.worst_to_mend(
  self,
  room: Survey,
  inlets: [Draft],
  spots: [WeakSpot],
  goal: Goal,
) -> List<Position>? {
  var speeds = inlets.map(draft => draft.speed)
  var insulations = spots.map(spot => spot.insulation).sorted()
  speeds.dedup()
  insulations.dedup()

  var grades = 1
  loop {
    slowest = speeds.first_items(grades).last() else 0
    thickest = insulations.first_items(grades).last() else 0
    blocks = inlets.filter(draft => draft.speed >= slowest).map(draft => draft.inlet)
      + spots.filter(spot => spot.insulation <= thickest).map(spot => spot.block)
    if @forecast.is_worth_mending(room, Set.of(blocks), goal) { return blocks }
    if grades >= max(speeds.size, insulations.size) { return none }
    grades *= 2
  }
}

// A room's temperature is rounded down, so surroundings at that same degree are colder than it is.
fn is_harmful(beyond: Int, temperature: Int, goal: Goal) -> Bool {
  match goal {
    :warmer => beyond <= temperature
    :cooler => beyond > temperature
  }
}
