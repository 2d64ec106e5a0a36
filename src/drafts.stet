// Traces the drafts that come into each room.
import ./airflow { Airflow, Speed }
import ./building { Building }
import ./layout { Layout, RoomNumber }
import ./space { Direction, Position, is_unbroken }

pub data Draft {
  speed: Speed,          // As it comes into the room.
  inlet: Position,       // The hole or the leaky block that lets it in.
  path: List<Position>,  // From beyond the map, through the inlet, to a cell of the room.
}

// Whether a draft follows an unbroken open path, from the open air beyond the map and through its
// inlet, to one of these cells.
pub spec fn Draft.is_traced(self, building: Building, cells: [Position]) -> Bool {
  @path.size >= 2
    and building.is_outside(@path[0])
    and is_unbroken(@path)
    and (every p in @path { building.is_open(p) })
    and @path[@path.size - 2] == @inlet
    and cells.has(@path[@path.size - 1])
}

// The fastest air at a leak may be on its way out of a room. The leak would still let a draft in
// once the room's other leaks were plugged, and `direct` finds that one.
pub type Winds { pub readonly fastest: Airflow, direct: Airflow }

pub spec fn Winds.blow_through(self, building: Building) -> Bool {
  @fastest.blows_through(building) and @direct.blows_through(building)
}

pub fn Winds.new(layout: Layout, speed: Speed) -> Winds {
  claim result.blow_through(layout.building)

  Winds {
    fastest: Airflow(layout, speed, :through_rooms),
    direct: Airflow(layout, speed, :up_to_rooms),
  }
}

// Returns a draft for each inlet, with the strongest first.
pub fn Winds.drafts_into(self, layout: Layout, room: RoomNumber) -> List<Draft> {
  require room < layout.rooms.size
  proved require @blow_through(layout.building)
  claim every draft in result { draft.is_traced(layout.building, layout.rooms[room]) }

  var drafts = List<Draft>()
  for cell in layout.rooms[room] {
    invariant every draft in drafts { draft.is_traced(layout.building, layout.rooms[room]) }

    for direction in Direction.all {
      inlet = cell.step(direction.opposite())
      if layout.room_at(inlet) == room { continue }
      draft = draft_from(@fastest, layout, room, inlet, direction)
        else draft_from(@direct, layout, room, inlet, direction)
      if draft is some(found) { drafts.push(found) }
    }
  }

  strongest_at_each_inlet(drafts)
}

// Returns none if no air comes in that way, or only air that has been in the room already.
fn draft_from(
  airflow: Airflow,
  layout: Layout,
  room: RoomNumber,
  inlet: Position,
  direction: Direction,
) -> Draft? {
  proved require airflow.blows_through(layout.building)
  proved require room < layout.rooms.size and layout.rooms[room].has(inlet.step(direction))
  claim if result is some(draft) { draft.is_traced(layout.building, layout.rooms[room]) }

  speed = airflow.speed_from(layout, inlet, direction)
  if speed == 0 { return none }
  path = try airflow.path_to(inlet)
  if path.any(p => layout.room_at(p) == room) { return none }
  Draft { speed, inlet, path: path + [inlet.step(direction)] }
}

fn strongest_at_each_inlet(take drafts: List<Draft>) -> List<Draft> {
  claim every draft in result { (old drafts).has(draft) }

  drafts.sort_by(draft => -Int(draft.speed))
  var inlets = Set<Position>(), kept = List<Draft>()
  for draft in take drafts {
    if inlets.has(draft.inlet) { continue }
    inlets.add(draft.inlet)
    kept.push(draft)
  }

  kept
}
