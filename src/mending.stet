// Chooses what to blame for a room's temperature. Nothing is blamed unless mending it would change
// that temperature by a whole degree.
//
// To mend a block is to put a tight one in its place, with the building's `best_insulation`.
import ./airflow { Airflow, Speed }
import ./envelope
import ./furnishings { Furnishing }
import ./layout { Layout }
import ./smoke
import ./space { Position }
import ./survey { Survey }
import ./warmth { Temperatures }

// What it takes to foresee the effect of a mend.
pub type Mender {
  layout: read Layout,
  airflow: read Airflow,
  outside: Temperatures,
  flues: Set<Position>,  // To mend one of these would stop up a fire.
}

pub fn Mender.new(
  layout: Layout,
  airflow: Airflow,
  furnishings: [Furnishing],
  outside: Temperatures,
) -> Mender {
  Mender { layout, airflow, outside, flues: smoke.flues_in_use(layout, furnishings) }
}

fn Mender.can_improve(self, block: Position) -> Bool {
  envelope.gain(@layout, block) > 0 and not @flues.has(block)
}

// `least` is the temperature that the room needs.
pub fn Mender.for_cold(self, room: Survey, least: Int) -> List<Position> {
  // No wall can make a room warmer than all that's around it, so what it lacks is a heater.
  if room.watts == 0 and least > max(@outside.air, @outside.ground) { return [] }
  @weakest_links(room, :warmer)
}

// `most` is the highest temperature that the room may have.
pub fn Mender.for_warmth(self, room: Survey, most: Int) -> List<Position> {
  if most < min(@outside.air, @outside.ground) { return [] }
  @weakest_links(room, :cooler)
}

pub fn Mender.is_cooler_unheated(self, room: Survey) -> Bool {
  warmth.temperature(room.faces, room.drafts.first()?.speed else 0, 0, @outside) < room.temperature
}

type Goal = warmer | cooler

fn Goal.prefers(self, temperature: Int, over: Int) -> Bool {
  match self {
    :warmer => temperature > over
    :cooler => temperature < over
  }
}

// The strongest inlets and the thinnest faces, of those that have a harmful temperature beyond
// them. So a floor isn't blamed for the cold while the ground is what warms the room. If the very
// worst aren't enough, it takes the worst two grades of each, then four, and so on.
fn Mender.weakest_links(self, room: Survey, goal: Goal) -> List<Position> {
  inlets = room.drafts.filter(_ => is_harmful(@outside.air, room.temperature, goal))
  faces = room.faces.filter(face => {
    is_harmful(@outside.of(face.surroundings), room.temperature, goal) and @can_improve(face.block)
  })

  var speeds = inlets.map(draft => draft.speed)
  var insulations = faces.map(face => face.insulation).sorted()
  speeds.dedup()
  insulations.dedup()

  var grades = 1
  loop {
    slowest = speeds.first_items(grades).last() else 0
    thickest = insulations.first_items(grades).last() else 0
    blocks = inlets.filter(draft => draft.speed >= slowest).map(draft => draft.inlet)
      + faces.filter(face => face.insulation <= thickest).map(face => face.block)
    if goal.prefers(@temperature_once_mended(room, Set.of(blocks)), over: room.temperature) {
      return blocks
    }

    if grades >= max(speeds.size, insulations.size) { return [] }
    grades *= 2
  }
}

// A room's temperature is rounded down, so surroundings at that same degree are colder than it is.
fn is_harmful(beyond: Int, temperature: Int, goal: Goal) -> Bool {
  match goal {
    :warmer => beyond <= temperature
    :cooler => beyond > temperature
  }
}

fn Mender.temperature_once_mended(self, room: Survey, blocks: Set<Position>) -> Int {
  faces = envelope.faces_once_mended(@layout, room.faces, blocks)
  added_watts = room.in_holes.filter(item => blocks.has(item.at)).sum(item => Int(item.heat))
  warmth.temperature(faces, @draft_once_mended(room, blocks), room.watts + added_watts, @outside)
}

fn Mender.draft_once_mended(self, room: Survey, blocks: Set<Position>) -> Speed {
  strongest = room.drafts.first() else return 0
  if not strongest.path.any(p => blocks.has(p)) { return strongest.speed }
  @airflow.fastest_once_plugged(@layout, room.cells, blocks)
}
