// What the judge finds. The imports say where each field's type is described.
part report_rules, sorting, turning, turning_proofs

import json { Json }
import ./drafts { Draft }
import ./failures { Failure }
import ./flues { Flue }
import ./furnishings { FurnishingNumber, Stray }
import ./neighbors { Neighbor }
import ./smoke { Smoke }
import ./space { Position }
import ./warmth { Comfort }

pub data Report is Json {
  rooms: List<Room>,    // Their order depends on the wind, until `sort` is called.
  strays: List<Stray>,  // The furnishings that serve no room.
}

pub data Room {
  verdict: Verdict,
  cells: List<Position>,
  furnishings: List<FurnishingNumber>,  // Those that serve it, by their place in the site's list.
  drafts: List<Draft>,                  // One for each inlet, with the strongest first.
  smoke: List<Smoke>,                   // Why it's smoky. It's empty if the air is clear.
  checks: List<Check>,                  // One for each room type, in the order they were given.
  neighbors: List<Neighbor> = [],       // The rooms that it shares heat with, in their order.
}

pub data Verdict {
  room_type: Text?,  // The first type that it meets, if any.
  comfort: Comfort,
  temperature: Int,  // In °C, rounded down.
}

pub data Check {
  room_type: Text,
  failures: List<Failure>,  // The room meets the type if there are none.
  flues: List<Flue> = [],   // Advice on which of the blamed places have to let smoke through.
}

pub fn Report.room_at(self, p: Position) -> read Room? {
  @rooms.first_where(room => room.cells.has(p))
}
