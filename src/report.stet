// What the judge finds.
part sorting

import json { Json }
import ./building { Building }
import ./drafts { Draft }
import ./failures { Failure, is_to_be_filled }
import ./flues { Flue }
import ./furnishings { Furnishing, FurnishingNumber, Stray, are_those_serving }
import ./neighbors { Neighbor, gives }
import ./room_types { RoomType }
import ./site { Site }
import ./smoke { Smoke }
import ./space { Flood, Position, Turns, are_joined, has_no_repeats, is_unbroken, touch, undoing }
import ./survey { Survey }
import ./warmth { Comfort, Temperatures }

pub data Report is Json { rooms: List<Room>, strays: List<Stray> }

pub data Room {
  verdict: Verdict,
  cells: List<Position>,
  furnishings: List<FurnishingNumber>,
  drafts: List<Draft>,  // With the strongest first.
  smoke: List<Smoke>,
  checks: List<Check>,             // One for each room type, in the order that they were given.
  neighbors: List<Neighbor> = [],  // In the order of their places.
}

pub data Verdict { room_type: Text?, comfort: Comfort, temperature: Int }

// A room qualifies as the type if there are no failures.
pub data Check { room_type: Text, failures: List<Failure>, flues: List<Flue> = [] }

pub fn Report.room_at(self, p: Position) -> read Room? {
  @rooms.first_where(room => room.cells.has(p))
}

pub spec fn Report.has_room_at(self, p: Position) -> Bool {
  any room in @rooms { room.cells.has(p) }
}

pub spec fn Report.shares_no_cell(self) -> Bool {
  every i, a in @rooms {
    every j, b in @rooms {
      i == j or every p in a.cells { not b.cells.has(p) }
    }
  }
}

// No room is empty, and none lists a cell twice.
pub spec fn Report.lists_cells_once(self) -> Bool {
  every room in @rooms { room.cells.size > 0 and has_no_repeats(room.cells) }
}

// No room takes in air that's walled off from the rest of it.
pub spec fn Report.rooms_are_joined(self) -> Bool {
  every room in @rooms { are_joined(room.cells) }
}

// No body of air is split between two rooms.
pub spec fn Report.rooms_are_apart(self) -> Bool {
  every i, a in @rooms {
    every j, b in @rooms { i == j or are_apart(a.cells, b.cells) }
  }
}

spec fn are_apart(some_cells: [Position], other_cells: [Position]) -> Bool {
  every p in some_cells {
    every q in other_cells { not touch(p, q) }
  }
}

pub spec fn Report.shares_no_furnishing(self) -> Bool {
  every i, a in @rooms {
    every j, b in @rooms {
      i == j or every number in a.furnishings { not b.furnishings.has(number) }
    }
  }
}

spec fn Report.cells_by_room(self) -> [List<Position>] { @rooms.map(room => room.cells) }

// Each furnishing is listed by the room that it serves, or as a stray if it serves none.
pub spec fn Report.places_furnishings(self, all: [Furnishing], building: Building) -> Bool {
  (every i, room in @rooms {
    are_those_serving(room.furnishings, all, building, @cells_by_room(), i)
  })
    and (every stray in @strays { stray.furnishing < all.size })
    and every number, furnishing in all {
      @strays.count(stray => stray.furnishing == number)
        == Int(furnishing.serves_none(building, @cells_by_room()))
    }
}

pub spec fn Report.drafts_are_traced(self, building: Building) -> Bool {
  every room in @rooms {
    every draft in room.drafts { draft.is_traced(building, room.cells) }
  }
}

// What one room gains from another, the other loses, and the other is no colder.
pub spec fn Report.passes_heat_fairly(self) -> Bool {
  every number, room in @rooms {
    every other in room.neighbors {
      other.room < @rooms.size
        and other.room != number
        and gives(@rooms[other.room].neighbors, number, other.watts)
        and (other.watts <= 0 or @rooms[other.room].verdict.temperature >= room.verdict.temperature)
    }
  }
}

// No room is colder than both the air and the ground, and one without a heater is no warmer than
// the warmest of the air, the ground and its neighbors.
pub spec fn Report.is_within_bounds(self, all: [Furnishing], outside: Temperatures) -> Bool {
  every room in @rooms {
    own = room.verdict.temperature
    own >= min(outside.air, outside.ground)
      and ((any number in room.furnishings { number < all.size and all[number].heat > 0 })
        or own <= max(outside.air, outside.ground)
        or any other in room.neighbors {
          other.room < @rooms.size and own <= @rooms[other.room].verdict.temperature
        })
  }
}

// Whether a room is reported as it was measured, in whichever direction it was turned.
internal spec fn Room.shows(self, measured: Survey) -> Bool {
  @cells.size == measured.cells.size
    and @furnishings == measured.furnishings
    and @drafts.map(draft => draft.speed) == measured.drafts.map(draft => draft.speed)
    and @smoke.size == measured.smoke.size
    and @neighbors == measured.neighbors
    and @verdict.temperature == measured.temperature
    and @verdict.comfort == warmth.comfort(measured.temperature)
}

// Whether each type has a check, which gives a failure just if the room doesn't meet the type.
internal spec fn Room.is_checked(
  self,
  types: [RoomType],
  measured: Survey,
  all: [Furnishing],
) -> Bool {
  @checks.size == types.size and every i, check in @checks {
    check.room_type == types[i].name
      and check.failures.is_empty() == types[i].is_met_by(measured, all)
  }
}

pub spec fn Room.counts_as_first_passed(self) -> Bool {
  match @checks.find_where(check => check.failures.is_empty()) {
    some(first) => @verdict.room_type == @checks[first].room_type
    none => @verdict.room_type is none
  }
}

// Each flue names some places, and a failure of its own check blames each, for more than smoke.
pub spec fn Report.flues_are_blamed(self) -> Bool {
  every room in @rooms {
    every check in room.checks { check.flues_are_blamed() }
  }
}

internal spec fn Check.flues_are_blamed(self) -> Bool {
  every flue in @flues {
    flue.blocks.size > 0 and every p in flue.blocks { is_to_be_filled(@failures, p) }
  }
}

internal spec fn Report.gives_types(
  self,
  types: [RoomType],
  surveys: [Survey],
  all: [Furnishing],
) -> Bool {
  @rooms.size == surveys.size and every i, room in @rooms {
    room.shows(surveys[i])
      and room.is_checked(types, surveys[i], all)
      and room.counts_as_first_passed()
  }
}

pub spec fn Report.has_verdicts_of(self, other: Report) -> Bool {
  @rooms.size == other.rooms.size
    and every i, room in @rooms { room.verdict == other.rooms[i].verdict }
}

pub fn Report.turned(self, turns: Turns) -> Report {
  claim every p: Position {
    result.has_room_at(p) == @has_room_at(p.turned(undoing(turns)))
  }

  claim if @shares_no_cell() { result.shares_no_cell() }
  claim if @lists_cells_once() { result.lists_cells_once() }
  claim if @shares_no_furnishing() { result.shares_no_furnishing() }
  claim if @flues_are_blamed() { result.flues_are_blamed() }
  claim if @passes_heat_fairly() { result.passes_heat_fairly() }
  claim result.has_verdicts_of(self)

  Report {
    rooms: @rooms.map(room => room.turned(turns)),
    strays: @strays.map(stray => turned_stray(stray, turns)),
  }
}

fn Room.turned(self, turns: Turns) -> Room {
  claim every p: Position { result.cells.has(p) == @cells.has(p.turned(undoing(turns))) }
  claim has_no_repeats(result.cells) == has_no_repeats(@cells)

  Room {
    verdict: @verdict,
    cells: turned_all(@cells, turns),
    furnishings: @furnishings,
    drafts: @drafts.map(draft => turned_draft(draft, turns)),
    smoke: @smoke.map(smoke => Smoke { ..smoke, block: smoke.block.turned(turns) }),
    checks: @checks.map(check => check.turned(turns)),
    neighbors: @neighbors,
  }
}

fn Check.turned(self, turns: Turns) -> Check {
  claim if @flues_are_blamed() { result.flues_are_blamed() }

  failures = @failures.map(failure => {
    Failure { ..failure, blocks: turned_all(failure.blocks, turns) }
  })

  flues = @flues.map(flue => Flue { ..flue, blocks: turned_all(flue.blocks, turns) })
  Check { room_type: @room_type, failures, flues }
}

fn turned_draft(draft: Draft, turns: Turns) -> Draft {
  Draft {
    speed: draft.speed,
    inlet: draft.inlet.turned(turns),
    path: turned_all(draft.path, turns),
  }
}

fn turned_stray(stray: Stray, turns: Turns) -> Stray {
  Stray {
    furnishing: stray.furnishing,
    reason: match stray.reason {
      :walled_in(block) => :walled_in(block.turned(turns))
      :outdoors(path) => :outdoors(turned_all(path, turns))
      :faces_outdoors(path) => :faces_outdoors(turned_all(path, turns))
      :between_rooms(block) => :between_rooms(block.turned(turns))
    },
  }
}

fn turned_all(positions: [Position], turns: Turns) -> List<Position> {
  claim every p: Position { result.has(p) == positions.has(p.turned(undoing(turns))) }

  positions.map(p => p.turned(turns))
}

pub proof fn turns_add_up(report: Report, first: Turns, second: Turns) {
  claim identical(report.turned(first).turned(second), report.turned((first + second) % 4))

  prove every room in report.rooms {
    identical(room.turned(first).turned(second), room.turned((first + second) % 4))
  } by {
    room_turns_add_up(room, first, second)
  }

  prove every stray in report.strays {
    identical(
      turned_stray(turned_stray(stray, first), second),
      turned_stray(stray, (first + second) % 4),
    )
  }
}

proof fn room_turns_add_up(room: Room, first: Turns, second: Turns) {
  claim identical(room.turned(first).turned(second), room.turned((first + second) % 4))

  both = (first + second) % 4
  prove every draft in room.drafts {
    identical(turned_draft(turned_draft(draft, first), second), turned_draft(draft, both))
  }

  prove every check in room.checks {
    identical(check.turned(first).turned(second), check.turned(both))
  }
}

// Whether `after` is `before`, turned.
pub spec fn is_turned(before: Building, after: Building, turns: Turns) -> Bool {
  every p: Position {
    before.at(p) == after.at(p.turned(turns))
      and before.cells.bounds.has(p) == after.cells.bounds.has(p.turned(turns))
  }
}

pub proof fn turning_keeps_drafts(report: Report, before: Building, after: Building, turns: Turns) {
  require is_turned(before, after, turns), report.drafts_are_traced(before)
  claim report.turned(turns).drafts_are_traced(after)

  prove every room in report.rooms {
    every draft in room.drafts {
      turned_draft(draft, turns).is_traced(after, turned_all(room.cells, turns))
    }
  } by {
    turning_keeps_draft(draft, room.cells, before, after, turns)
  }
}

proof fn turning_keeps_draft(
  draft: Draft,
  cells: List<Position>,
  before: Building,
  after: Building,
  turns: Turns,
) {
  require is_turned(before, after, turns), draft.is_traced(before, cells)
  claim turned_draft(draft, turns).is_traced(after, turned_all(cells, turns))

  path = turned_all(draft.path, turns)
  prove is_unbroken(path)
}

pub proof fn turning_keeps_shapes(report: Report, turns: Turns) {
  require report.rooms_are_joined(), report.rooms_are_apart()
  claim report.turned(turns).rooms_are_joined() and report.turned(turns).rooms_are_apart()

  prove every room in report.rooms { are_joined(turned_all(room.cells, turns)) } by {
    turning_keeps_joined(room.cells, turns)
  }

  prove every a in report.rooms {
    every b in report.rooms {
      if are_apart(a.cells, b.cells) {
        are_apart(turned_all(a.cells, turns), turned_all(b.cells, turns))
      }
    }
  }
}

proof fn turning_keeps_joined(cells: List<Position>, turns: Turns) {
  require are_joined(cells)
  claim are_joined(turned_all(cells, turns))

  prove every flood: Flood {
    if flood.fills(cells) { are_joined(turned_all(cells, turns)) }
  } by {
    turned = Flood { cells: flood.cells.map(p => p.turned(turns)) }

    prove turned.is_unbroken()
    prove every p: Position {
      turned.cells.has(p) == flood.cells.has(p.turned(undoing(turns)))
    }
  }
}

// `report` is about the site as it was before it was turned by `turns`.
pub proof fn turning_keeps_furnishings(report: Report, site: Site, turns: Turns) {
  spec before = site.turned(undoing(turns))

  require report.places_furnishings(before.furnishings, before.building)

  claim report.turned(turns).places_furnishings(site.furnishings, site.building)

  after = report.turned(turns)
  prove every number, furnishing in site.furnishings {
    every i in 0..report.rooms.size {
      furnishing.serves(site.building, after.cells_by_room(), i)
        == before.furnishings[number].serves(before.building, report.cells_by_room(), i)
    }
  } by {
    turning_keeps_serving(furnishing, report, before.building, site.building, turns)
  }

  prove every number, furnishing in site.furnishings {
    furnishing.serves_none(site.building, after.cells_by_room())
      == before.furnishings[number].serves_none(before.building, report.cells_by_room())
  }

  prove every number in 0..site.furnishings.size {
    after.strays.count(stray => stray.furnishing == number)
      == report.strays.count(stray => stray.furnishing == number)
  }
}

proof fn turning_keeps_serving(
  furnishing: Furnishing,
  report: Report,
  before: Building,
  after: Building,
  turns: Turns,
) {
  spec unturned = furnishing.turned(undoing(turns))
  spec rooms = report.cells_by_room()
  spec turned_rooms = report.turned(turns).cells_by_room()

  require is_turned(before, after, turns)

  claim every i in 0..report.rooms.size {
    furnishing.serves(after, turned_rooms, i) == unturned.serves(before, rooms, i)
  }

  prove turned_rooms.size == rooms.size
  prove every i, cells in rooms {
    turned_rooms[i].size == cells.size
      and furnishing.reaches(after, turned_rooms[i]) == unturned.reaches(before, cells)
      and furnishing.rank_of(turned_rooms[i]) == unturned.rank_of(cells)
  } by {
    turning_keeps_reach(furnishing, cells, before, after, turns)
  }
}

proof fn turning_keeps_reach(
  furnishing: Furnishing,
  cells: List<Position>,
  before: Building,
  after: Building,
  turns: Turns,
) {
  spec unturned = furnishing.turned(undoing(turns))

  require is_turned(before, after, turns)

  claim furnishing.reaches(after, turned_all(cells, turns)) == unturned.reaches(before, cells)
  claim furnishing.rank_of(turned_all(cells, turns)) == unturned.rank_of(cells)
}

// `report` is about the site as it was before it was turned by `turns`.
pub proof fn turning_keeps_types(
  report: Report,
  types: [RoomType],
  surveys: [Survey],
  site: Site,
  turns: Turns,
) {
  spec before = site.turned(undoing(turns))

  require report.gives_types(types, surveys, before.furnishings)

  claim report.turned(turns).gives_types(types, surveys, site.furnishings)

  prove every measured in surveys {
    every room_type in types {
      room_type.is_met_by(measured, before.furnishings)
        == room_type.is_met_by(measured, site.furnishings)
    }
  }

  prove every room in report.rooms { room.turned(turns).counts_as_first_passed() }
  prove every i, room in report.rooms { room.turned(turns).shows(surveys[i]) }
  prove every i, room in report.rooms {
    room.turned(turns).is_checked(types, surveys[i], site.furnishings)
  }
}
