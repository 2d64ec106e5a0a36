// Gathers the facts about each room that its type depends on.
import ./airflow { Speed }
import ./drafts { Draft, Winds }
import ./envelope { Face }
import ./furnishings { Furnishing, FurnishingNumber, are_those_serving }
import ./layout { Layout, RoomNumber }
import ./neighbors { Neighbor, gives }
import ./smoke { Smoke }
import ./space { Position }
import ./warmth { Balance, Temperatures, Unrounded }

pub data Survey {
  number: RoomNumber,
  cells: List<Position>,
  furnishings: List<FurnishingNumber>,
  in_holes: List<Furnishing>,
  bare_ceilings: List<Position>,
  faces: List<Face>,       // As far as the outside.
  heat_faces: List<Face>,  // As far as the next room.
  drafts: List<Draft>,     // With the strongest first.
  smoke: List<Smoke>,
  balance: Balance,

  // These depend on the other rooms, so they're filled in last.
  unrounded: Unrounded = 0,
  temperature: Int = 0,
  neighbors: List<Neighbor> = [],
}

pub fn Survey.strongest_draft(self) -> Speed { @drafts.first()?.speed else 0 }

// What one room gains from another, the other loses, and the other is no colder.
pub spec fn pass_heat_fairly(rooms: [Survey]) -> Bool {
  every number, room in rooms {
    every other in room.neighbors {
      other.room < rooms.size
        and other.room != number
        and gives(rooms[other.room].neighbors, number, other.watts)
        and (other.watts <= 0 or rooms[other.room].temperature >= room.temperature)
    }
  }
}

pub spec fn are_within_bounds(rooms: [Survey], outside: Temperatures) -> Bool {
  every room in rooms {
    room.temperature >= min(outside.air, outside.ground)
      and (room.balance.watts != 0
        or room.temperature <= max(outside.air, outside.ground)
        or any other in room.neighbors {
          other.room < rooms.size and room.temperature <= rooms[other.room].temperature
        })
  }
}

pub fn of_rooms(
  layout: Layout,
  furnished_with: [Furnishing],
  winds: Winds,
  outside: Temperatures,
) -> List<Survey> {
  proved require winds.blow_through(layout.building)
  claim result.size == layout.rooms.size
  claim every room, found in result { found.cells == layout.rooms[room] }
  claim every room, found in result {
    every number in found.furnishings {
      number < furnished_with.size and furnished_with[number].room(layout) == room
    }
  }

  claim every room, found in result {
    are_those_serving(found.furnishings, furnished_with, layout.building, layout.rooms, room)
  }

  claim every found in result {
    every draft in found.drafts { draft.is_traced(layout.building, found.cells) }
  }

  claim pass_heat_fairly(result) and are_within_bounds(result, outside)
  claim every found in result {
    found.balance.watts == 0 or any number in found.furnishings { furnished_with[number].heat > 0 }
  }

  served = furnishings.by_room(layout, furnished_with)
  in_holes = furnishings.in_holes(layout, furnished_with)
  smoky = smoke.by_room(layout, winds.fastest, furnished_with)

  // With `List.filled_by` here, the prover can't follow this function in a library.
  var surveys = List<Survey>()
  for room in 0..layout.rooms.size {
    heat_faces = envelope.faces(layout, room, :to_next_room)
    drafts_in = winds.drafts_into(layout, room)
    watts = served[room].sum(number => Int(furnished_with[number].heat))

    // Only the strongest draft cools a room, so plugging a leak never makes that worse.
    balance = Balance(heat_faces, drafts_in.first()?.speed else 0, watts)
    surveys.push(Survey {
      number: room,
      cells: layout.rooms[room],
      furnishings: served[room],
      in_holes: in_holes.get(room) else [],
      bare_ceilings: envelope.bare_ceilings(layout, room),
      faces: envelope.faces(layout, room, :to_outside),
      heat_faces,
      drafts: drafts_in,
      smoke: smoky[room],
      balance,
    })
  }

  settle(edit surveys, outside)
  prove every room, numbers in served { surveys[room].furnishings == numbers }
  surveys
}

fn settle(edit rooms: List<Survey>, outside: Temperatures) {
  claim pass_heat_fairly(rooms) and are_within_bounds(rooms, outside)
  claim rooms.size == (old rooms).size
    and every number, room in rooms { room.is_settled_from((old rooms)[number]) }

  balances = rooms.map(room => room.balance)
  settled = warmth.settle(balances, outside)
  beside = neighbors.by_room(balances, settled)
  for number, edit room in rooms {
    room.unrounded = settled[number]
    room.temperature = warmth.rounded(settled[number])
    room.neighbors = beside[number]
  }
}

spec fn Survey.is_settled_from(self, before: Survey) -> Bool {
  identical(self, Survey {
    ..before,
    unrounded: @unrounded,
    temperature: @temperature,
    neighbors: @neighbors,
  })
}
