// Which of the blamed places have to let smoke through.
import ./airflow { Airflow }
import ./furnishings { Furnishing, FurnishingNumber }
import ./layout { Layout }
import ./search { Search }
import ./smoke
import ./space { Direction, Position }

// A fire whose smoke would be stuck if all the blamed places were filled.
pub data Flue {
  fire: FurnishingNumber,
  blocks: List<Position>,  // The blamed blocks and holes on its shortest way out.
}

// How the smoke of each room's fires gets out, as things are now.
pub type WaysOut {
  layout: read Layout,
  airflow: read Airflow,
  furnishings: [Furnishing],
  shortest: Search,                              // Leads from each cell to the outdoors.
  fires: Map<Position, List<FurnishingNumber>>,  // By the cells that their smoke gets out from.
  in_use: Set<Position>,                         // All that's on the way from one of those.
}

// Returns none if no room has a fire.
pub fn WaysOut.find(layout: Layout, airflow: Airflow, furnishings: [Furnishing]) -> WaysOut? {
  if not furnishings.any(fire => smoke.is_room_fire(layout, fire)) { return none }
  shortest = smoke.ways_out_in_wind(layout, airflow)
  var fires = Map<Position, List<FurnishingNumber>>(), in_use = Set<Position>()
  for number, fire in furnishings {
    if not smoke.is_room_fire(layout, fire) { continue }
    for start in smoke.starts_of(layout, fire).filter(p => shortest.has_reached(p)) {
      fires.get_or_insert(start, []).push(number)
      var next: Position? = start
      while next is some(p) and not in_use.has(p) {
        in_use.add(p)
        next = shortest.step_back(p)
      }
    }
  }

  WaysOut { layout, airflow, furnishings, shortest, fires, in_use }
}

// The fires that need a flue among these places, in the order of the furnishings.
pub fn WaysOut.flues_among(self, blamed: Set<Position>) -> List<Flue> {
  var flues = List<Flue>(), plugs = copy blamed

  // A hole that's left open is no windbreak, so sparing one may stop another fire.
  loop {
    stopped = @stopped_by(plugs)
    if stopped.is_empty() { return flues.sorted_by(flue => flue.fire) }
    for fire in stopped {
      blocks = @way_of(fire).filter(p => blamed.has(p))
      for p in blocks { _ = plugs.swap_remove(p) }
      flues.push(Flue { fire, blocks })
    }
  }
}

fn WaysOut.starts_of(self, fire: FurnishingNumber) -> List<Position> {
  smoke.starts_of(@layout, @furnishings[fire])
}

fn WaysOut.way_of(self, fire: FurnishingNumber) -> List<Position> {
  ways = @starts_of(fire).filter_map(p => @shortest.path_back(p))
  ways.min_by(way => way.size) else panic("its smoke gets out")
}

// The fires whose smoke gets out now, and wouldn't if these places were plugged. Only the ways that
// pass a plug are looked at again, since a building may have very many rooms.
fn WaysOut.stopped_by(self, plugs: Set<Position>) -> List<FurnishingNumber> {
  if not plugs.any(p => @in_use.has(p)) { return [] }
  cut_off = @shortest.reached_through(plugs)
  var changes = Map.of(cut_off, p => (p, false))
  var detours = smoke.outlets_sheltered_by(@layout, @airflow, plugs) + cut_off.filter(p => {
    Direction.all.any(direction => {
      @gets_out(p.step(direction), changes) and smoke.can_move(@layout, @airflow, p, direction)
    })
  })

  while detours.pop() is some(p) {
    if plugs.has(p) or @gets_out(p, changes) { continue }
    changes[p] = true
    for direction in Direction.all {
      from = p.step(direction.opposite())
      if smoke.can_move(@layout, @airflow, from, direction) { detours.push(from) }
    }
  }

  at_risk = Set.of(cut_off.flat_map(p => @fires.get(p) else [])).keys()
  at_risk.filter(fire => not @starts_of(fire).any(p => @gets_out(p, changes)))
}

// `changes` has the answer for each cell where the plugs may have changed it.
fn WaysOut.gets_out(self, p: Position, changes: Map<Position, Bool>) -> Bool {
  changes.get(p) else @shortest.has_reached(p)
}
