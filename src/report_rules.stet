// What has to hold of a report, in the terms that the claims on `judge` use. None of this runs.
part of report

import ./building { Building }
import ./failures { is_to_be_filled }
import ./furnishings { Furnishing, are_those_serving }
import ./neighbors { gives }
import ./room_types { RoomType }
import ./space { are_joined, has_no_repeats, touch }
import ./survey { Survey }
import ./warmth { Temperatures }

pub spec fn Report.has_room_at(self, p: Position) -> Bool {
  any room in @rooms { room.cells.has(p) }
}

pub spec fn Report.shares_no_cell(self) -> Bool {
  every i, a in @rooms {
    every j, b in @rooms {
      i == j or every p in a.cells { not b.cells.has(p) }
    }
  }
}

// No room is empty, and none lists a cell twice.
pub spec fn Report.lists_cells_once(self) -> Bool {
  every room in @rooms { room.cells.size > 0 and has_no_repeats(room.cells) }
}

// No room takes in air that's walled off from the rest of it.
pub spec fn Report.rooms_are_joined(self) -> Bool {
  every room in @rooms { are_joined(room.cells) }
}

// No body of air is split between two rooms.
pub spec fn Report.rooms_are_apart(self) -> Bool {
  every i, a in @rooms {
    every j, b in @rooms { i == j or are_apart(a.cells, b.cells) }
  }
}

spec fn are_apart(some_cells: [Position], other_cells: [Position]) -> Bool {
  every p in some_cells {
    every q in other_cells { not touch(p, q) }
  }
}

pub spec fn Report.shares_no_furnishing(self) -> Bool {
  every i, a in @rooms {
    every j, b in @rooms {
      i == j or every number in a.furnishings { not b.furnishings.has(number) }
    }
  }
}

spec fn Report.cells_by_room(self) -> [List<Position>] { @rooms.map(room => room.cells) }

// Each furnishing is listed by the room that it serves, or as a stray if it serves none.
pub spec fn Report.places_furnishings(self, all: [Furnishing], building: Building) -> Bool {
  (every i, room in @rooms {
    are_those_serving(room.furnishings, all, building, @cells_by_room(), i)
  })
    and (every stray in @strays { stray.furnishing < all.size })
    and every number, furnishing in all {
      @strays.count(stray => stray.furnishing == number)
        == Int(furnishing.serves_none(building, @cells_by_room()))
    }
}

pub spec fn Report.drafts_are_traced(self, building: Building) -> Bool {
  every room in @rooms {
    every draft in room.drafts { draft.is_traced(building, room.cells) }
  }
}

// What one room gains from another, the other loses, and the other is no colder.
pub spec fn Report.passes_heat_fairly(self) -> Bool {
  every number, room in @rooms {
    every other in room.neighbors {
      other.room < @rooms.size
        and other.room != number
        and gives(@rooms[other.room].neighbors, number, other.watts)
        and (other.watts <= 0 or @rooms[other.room].verdict.temperature >= room.verdict.temperature)
    }
  }
}

// No room is colder than both the air and the ground, and one without a heater is no warmer than
// the warmest of the air, the ground and its neighbors.
pub spec fn Report.is_within_bounds(self, all: [Furnishing], outside: Temperatures) -> Bool {
  every room in @rooms {
    own = room.verdict.temperature
    own >= min(outside.air, outside.ground)
      and ((any number in room.furnishings { number < all.size and all[number].heat > 0 })
        or own <= max(outside.air, outside.ground)
        or any other in room.neighbors {
          other.room < @rooms.size and own <= @rooms[other.room].verdict.temperature
        })
  }
}

// Whether a room is reported as it was measured, in whichever direction it was turned.
internal spec fn Room.shows(self, measured: Survey) -> Bool {
  @cells.size == measured.cells.size
    and @furnishings == measured.furnishings
    and @drafts.map(draft => draft.speed) == measured.drafts.map(draft => draft.speed)
    and @smoke.size == measured.smoke.size
    and @neighbors == measured.neighbors
    and @verdict.temperature == measured.temperature
    and @verdict.comfort == warmth.comfort(measured.temperature)
}

// Whether each type has a check, which gives a failure just if the room doesn't meet the type.
internal spec fn Room.is_checked(
  self,
  types: [RoomType],
  measured: Survey,
  all: [Furnishing],
) -> Bool {
  @checks.size == types.size and every i, check in @checks {
    check.room_type == types[i].name
      and check.failures.is_empty() == types[i].is_met_by(measured, all)
  }
}

pub spec fn Room.counts_as_first_passed(self) -> Bool {
  match @checks.find_where(check => check.failures.is_empty()) {
    some(first) => @verdict.room_type == @checks[first].room_type
    none => @verdict.room_type is none
  }
}

// Each flue names some places, and a failure of its own check blames each, for more than smoke.
pub spec fn Report.flues_are_blamed(self) -> Bool {
  every room in @rooms {
    every check in room.checks { check.flues_are_blamed() }
  }
}

internal spec fn Check.flues_are_blamed(self) -> Bool {
  every flue in @flues {
    flue.blocks.size > 0 and every p in flue.blocks { is_to_be_filled(@failures, p) }
  }
}

internal spec fn Report.gives_types(
  self,
  types: [RoomType],
  surveys: [Survey],
  all: [Furnishing],
) -> Bool {
  @rooms.size == surveys.size and every i, room in @rooms {
    room.shows(surveys[i])
      and room.is_checked(types, surveys[i], all)
      and room.counts_as_first_passed()
  }
}

pub spec fn Report.has_verdicts_of(self, other: Report) -> Bool {
  @rooms.size == other.rooms.size
    and every i, room in @rooms { room.verdict == other.rooms[i].verdict }
}
