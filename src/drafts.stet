// Traces the drafts that come into each room.
import ./airflow { Airflow, Speed }
import ./layout { Layout, RoomNumber }
import ./space { Direction, Position }

pub data Draft {
  speed: Speed,          // As it comes into the room.
  inlet: Position,       // The hole or the leaky block that lets it in.
  path: List<Position>,  // From beyond the map, through the inlet, to a cell of the room.
}

// The fastest air at a leak may be on its way out of a room. The leak would still let a draft in
// once the room's other leaks were plugged, and `direct` finds that one.
pub type Winds { pub readonly fastest: Airflow, direct: Airflow }

pub fn Winds.new(layout: Layout, speed: Speed) -> Winds {
  Winds {
    fastest: Airflow(layout, speed, :through_rooms),
    direct: Airflow(layout, speed, :up_to_rooms),
  }
}

// Returns a draft for each inlet, with the strongest first.
pub fn Winds.drafts_into(self, layout: Layout, room: RoomNumber) -> List<Draft> {
  var drafts = List<Draft>()
  for cell in layout.rooms[room] {
    for direction in Direction.all {
      inlet = cell.step(direction.opposite())
      if layout.room_at(inlet) == room { continue }
      draft = draft_from(@fastest, layout, room, inlet, direction)
        else draft_from(@direct, layout, room, inlet, direction)
      if draft is some(found) { drafts.push(found) }
    }
  }

  strongest_at_each_inlet(drafts)
}

// Returns none if no air comes in that way, or only air that has been in the room already.
fn draft_from(
  airflow: Airflow,
  layout: Layout,
  room: RoomNumber,
  inlet: Position,
  direction: Direction,
) -> Draft? {
  speed = airflow.speed_from(layout, inlet, direction)
  if speed == 0 { return none }
  path = try airflow.path_to(inlet)
  if path.any(p => layout.room_at(p) == room) { return none }
  Draft { speed, inlet, path: path + [inlet.step(direction)] }
}

fn strongest_at_each_inlet(take drafts: List<Draft>) -> List<Draft> {
  drafts.sort_by(draft => -Int(draft.speed))
  var inlets = Set<Position>(), kept = List<Draft>()
  for draft in take drafts {
    if inlets.has(draft.inlet) { continue }
    inlets.add(draft.inlet)
    kept.push(draft)
  }

  kept
}
