// Which of the blamed places have to let smoke through.
import ./airflow { Airflow }
import ./furnishings { Furnishing, FurnishingNumber }
import ./layout { Layout }
import ./smoke
import ./smoke_map { SmokeMap }
import ./space { Position }

// A fire whose smoke would be stuck if all the blamed places were filled.
pub data Flue {
  fire: FurnishingNumber,
  blocks: List<Position>,  // The blamed blocks and holes on its shortest way out.
}

spec fn Flue.is_among(self, places: [Position]) -> Bool {
  @blocks.size > 0 and every p in @blocks { places.has(p) }
}

// How the smoke of the rooms' fires gets out, as things are now.
pub type WaysOut {
  layout: read Layout,
  airflow: read Airflow,
  furnishings: [Furnishing],
  map: SmokeMap,
  // The fires whose shortest ways pass each vent or hole.
  users: Map<Position, List<FurnishingNumber>>,
}

// Returns none if no room has a fire whose smoke gets out.
pub fn WaysOut.find(layout: Layout, airflow: Airflow, furnishings: [Furnishing]) -> WaysOut? {
  if not furnishings.any(fire => smoke.is_room_fire(layout, fire)) { return none }
  shortest = smoke.ways_out_in_wind(layout, airflow)
  var users = Map<Position, List<FurnishingNumber>>()
  for number, fire in furnishings {
    if not smoke.is_room_fire(layout, fire) { continue }
    ways = smoke.starts_of(layout, fire).filter_map(p => shortest.path_back(p))
    way = ways.min_by(path => path.size) else continue
    for p in way {
      if layout.room_at(p) is none { users.get_or_insert(p, []).push(number) }
    }
  }

  if users.is_empty() { return none }
  WaysOut { layout, airflow, furnishings, map: SmokeMap(layout, airflow, shortest), users }
}

// The fires that need a flue among these places, in the order of the furnishings.
pub fn WaysOut.flues_among(self, blamed: [Position]) -> List<Flue> {
  claim every flue in result { flue.is_among(blamed) }

  if not blamed.any(p => @users.has(p)) { return [] }
  var plugs = Set.of(blamed)
  var at_risk = @fires_passing(plugs), needed = List<Flue>()
  loop {
    sheltered = smoke.outlets_sheltered_by(@layout, @airflow, plugs)
    var trial = @map.plugged(plugs, sheltered), clear = List<Flue>()
    needed_before = needed.size
    for flue in take at_risk {
      starts = smoke.starts_of(@layout, @furnishings[flue.fire])
      if trial.has_way_out(starts) { clear.push(flue) } else { needed.push(flue) }
    }

    // A hole that's left open is no windbreak, so sparing one may stop another fire.
    if sheltered.is_empty() or needed.size == needed_before { break }
    plugs = plugs.difference(Set.of(needed.flat_map(flue => flue.blocks)))
    at_risk = clear
  }

  needed.sorted_by(flue => flue.fire)
}

// Each fire whose shortest way out passes any of these places, with those that it passes.
fn WaysOut.fires_passing(self, places: Set<Position>) -> List<Flue> {
  claim every flue in result {
    flue.blocks.size > 0 and every p in flue.blocks { places.has(p) }
  }

  var passed = Map<FurnishingNumber, List<Position>>()
  for p in places {
    fires = @users.get(p) else continue
    for fire in fires { passed.get_or_insert(fire, []).push(p) }
  }

  passed.map((fire, blocks) => Flue { fire, blocks })
}
