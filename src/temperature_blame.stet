// Chooses what to blame for a room's temperature. Nothing is blamed unless mending it, or taking it
// away, would change that by a whole degree.
import ./drafts { Draft }
import ./envelope { Face, Surroundings }
import ./failures { Failure, Reason }
import ./forecast { Forecast, Goal }
import ./furnishings { Furnishing }
import ./layout { Layout }
import ./space { Position }
import ./survey { Survey }

pub data TemperatureBlame {
  layout: read Layout,
  vents_in_use: Frozen<Set<Position>>,
  forecast: Forecast,
}

// `least` is the temperature that the room needs.
pub fn TemperatureBlame.too_cold(self, room: Survey, least: Int) -> Failure {
  reason = Reason.too_cold(room.temperature, least)

  // No wall can make a room warmer than all that's around it, so what it lacks is a heater.
  has_heater = room.balance.watts > 0 or room.in_holes.any(item => item.heat > 0)
  around = [Surroundings.air, :ground] + room.heat_faces.map(face => face.surroundings)
  if not has_heater and around.all(beyond => least > @temperature_of(beyond)) {
    return Failure { reason }
  }

  Failure.blaming(reason, @weakest_links(room, :warmer))
}

// `most` is the highest temperature that the room may have. `all` are the building's furnishings.
pub fn TemperatureBlame.too_warm(self, room: Survey, most: Int, all: [Furnishing]) -> Failure {
  reason = Reason.too_warm(room.temperature, most)
  if @forecast.is_cooler_unheated(room) {
    return Failure { reason, furnishings: room.furnishings.filter(number => all[number].heat > 0) }
  }

  // No wall can make a room colder than both of these, since no neighbor is.
  if most < min(@temperature_of(:air), @temperature_of(:ground)) { return Failure { reason } }
  Failure.blaming(reason, @weakest_links(room, :cooler))
}

fn TemperatureBlame.temperature_of(self, surroundings: Surroundings) -> Int {
  match surroundings {
    :air => @forecast.outside.air
    :ground => @forecast.outside.ground
    :room(number) => @forecast.rooms[number].temperature
  }
}

// A block that could be mended, and the insulation of the face that it's part of.
type WeakSpot { block: Position, insulation: Size }

// Begins with the inlets and faces that have a harmful temperature beyond them. So a floor isn't
// blamed for the cold while the ground is what warms the room.
fn TemperatureBlame.weakest_links(self, room: Survey, goal: Goal) -> List<Position> {
  spared = @walls_to_better_neighbors(room, goal)
  drafts = room.drafts.filter(draft => not spared.has(draft.inlet))
  inlets = drafts.filter(_ => is_harmful(@temperature_of(:air), room.temperature, goal))
  faces = room.heat_faces.filter(face => {
    is_harmful(@temperature_of(face.surroundings), room.temperature, goal)
  })

  innermost = faces
    .filter(face => @can_improve(face, face.block) and not spared.has(face.block))
    .map(face => WeakSpot { block: face.block, insulation: face.insulation })
  if @worst_to_mend(room, inlets, innermost, goal) is some(blocks) { return blocks }

  behind = faces.filter_map(face => {
    block = try @weak_layers(face).first_where(p => not spared.has(p))
    if block == face.block { none } else { WeakSpot { block, insulation: face.insulation } }
  })

  if not behind.is_empty()
      and @worst_to_mend(room, inlets, innermost + behind, goal) is some(blocks) {
    return blocks
  }

  // Even harmless air can be at fault, since a hole cuts the room off from the ground beyond it.
  @worst_to_mend(room, drafts, [], goal) else []
}

// A vent that's in use is never mended for a temperature, so there's nothing to gain from one.
fn TemperatureBlame.allowed_gain(self, block: Position) -> Int {
  if @vents_in_use.has(block) { 0 } else { envelope.gain(@layout, block) }
}

// Warm air passes through a leaky wall between rooms, and any mend stops that.
fn TemperatureBlame.can_improve(self, face: Face, block: Position) -> Bool {
  @allowed_gain(block) > 0 or face.leak > 0
}

// The layers of a face that can be improved, with the weakest first.
fn TemperatureBlame.weak_layers(self, face: Face) -> List<Position> {
  envelope.layers(@layout, face)
    .filter(p => @can_improve(face, p))
    .sorted_by(p => -@allowed_gain(p))
}

// The blocks between a room and each neighbor that's warmer, or cooler if that's the goal.
fn TemperatureBlame.walls_to_better_neighbors(self, room: Survey, goal: Goal) -> Set<Position> {
  Set.of(room.heat_faces.flat_map(face => {
    is_better = face.surroundings is :room(_)
      and goal.prefers(@temperature_of(face.surroundings), over: room.temperature)
    if is_better { envelope.layers(@layout, face) } else { [] }
  }))
}

// The strongest inlets and the thinnest faces. If the very worst aren't enough, it takes the worst
// two grades of each, then four, and so on.
fn TemperatureBlame.worst_to_mend(
  self,
  room: Survey,
  inlets: [Draft],
  spots: [WeakSpot],
  goal: Goal,
) -> List<Position>? {
  var speeds = inlets.map(draft => draft.speed)
  var insulations = spots.map(spot => spot.insulation).sorted()
  speeds.dedup()
  insulations.dedup()

  var grades = 1
  loop {
    slowest = speeds.first_items(grades).last() else 0
    thickest = insulations.first_items(grades).last() else 0
    blocks = inlets.filter(draft => draft.speed >= slowest).map(draft => draft.inlet)
      + spots.filter(spot => spot.insulation <= thickest).map(spot => spot.block)
    if @forecast.is_worth_mending(room, Set.of(blocks), goal) { return blocks }
    if grades >= max(speeds.size, insulations.size) { return none }
    grades *= 2
  }
}

// A room's temperature is rounded down, so surroundings at that same degree are colder than it is.
fn is_harmful(beyond: Int, temperature: Int, goal: Goal) -> Bool {
  match goal {
    :warmer => beyond <= temperature
    :cooler => beyond > temperature
  }
}
