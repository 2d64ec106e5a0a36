// Chooses what to blame for a room's temperature. Nothing is blamed unless mending it would change
// that temperature by a whole degree.
//
// To mend a block is to put a tight one in its place, with the building's `best_insulation`.
import ./envelope { Face }
import ./layout { Layout }
import ./space { Position }
import ./survey { Survey }
import ./warmth { Temperatures }

// `least` is the temperature that the room needs.
pub fn for_cold(room: Survey, layout: Layout, outside: Temperatures, least: Int) -> List<Position> {
  // No wall can make a room warmer than all that's around it, so what it lacks is a heater.
  if room.watts == 0 and least > max(outside.air, outside.ground) { return [] }
  weakest_links(room, layout, outside, :warmer)
}

// `most` is the highest temperature that the room may have.
pub fn for_warmth(
  room: Survey,
  layout: Layout,
  outside: Temperatures,
  most: Int,
) -> List<Position> {
  if most < min(outside.air, outside.ground) { return [] }
  weakest_links(room, layout, outside, :cooler)
}

pub fn is_cooler_unheated(room: Survey, outside: Temperatures) -> Bool {
  warmth.temperature(room.faces, room.drafts.first()?.speed else 0, 0, outside) < room.temperature
}

type Goal = warmer | cooler

fn Goal.prefers(self, temperature: Int, over: Int) -> Bool {
  match self {
    :warmer => temperature > over
    :cooler => temperature < over
  }
}

// The strongest inlets and the thinnest faces, of those that have a harmful temperature beyond
// them. So a floor isn't blamed for the cold while the ground is what warms the room. If the very
// worst aren't enough, it takes the worst two grades of each, then four, and so on.
fn weakest_links(
  room: Survey,
  layout: Layout,
  outside: Temperatures,
  goal: Goal,
) -> List<Position> {
  inlets = room.drafts.filter(_ => is_harmful(outside.air, room.temperature, goal))
  faces = room.faces.filter(face => {
    is_harmful(outside.of(face.surroundings), room.temperature, goal)
      and envelope.gain(layout, face.block) > 0
  })

  var speeds = inlets.map(draft => draft.speed)
  var insulations = faces.map(face => face.insulation).sorted()
  speeds.dedup()
  insulations.dedup()

  var grades = 1
  loop {
    slowest = speeds.first_items(grades).last() else 0
    thickest = insulations.first_items(grades).last() else 0
    blocks = inlets.filter(draft => draft.speed >= slowest).map(draft => draft.inlet)
      + faces.filter(face => face.insulation <= thickest).map(face => face.block)
    if is_worth_mending(Set.of(blocks), room, layout, outside, goal) { return blocks }
    if grades >= max(speeds.size, insulations.size) { return [] }
    grades *= 2
  }
}

// A room's temperature is rounded down, so surroundings at that same degree are colder than it is.
fn is_harmful(beyond: Int, temperature: Int, goal: Goal) -> Bool {
  match goal {
    :warmer => beyond <= temperature
    :cooler => beyond > temperature
  }
}

// Following the wind again for each room would be too slow, so the strongest draft that's left is
// only known to lie between two speeds. The temperature then lies between the two that they give.
fn is_worth_mending(
  blocks: Set<Position>,
  room: Survey,
  layout: Layout,
  outside: Temperatures,
  goal: Goal,
) -> Bool {
  faces = envelope.faces_once_mended(layout, room.faces, blocks)
  at_least = room.drafts.first_where(draft => not draft.path.any(p => blocks.has(p)))?.speed else 0
  at_most = room.leaks.filter(leak => not blocks.has(leak.at)).map(leak => leak.speed).max() else 0
  added_watts = room.in_holes.filter(item => blocks.has(item.at)).sum(item => Int(item.heat))
  [at_least, at_most].all(draft => {
    goal.prefers(
      warmth.temperature(faces, draft, room.watts + added_watts, outside),
      over: room.temperature,
    )
  })
}
