// The lemmas that `judge` uses to show that a report still keeps its rules once it's turned.
part of report

import ./site { Site }
import ./space { Flood, is_unbroken }

pub proof fn turns_add_up(report: Report, first: Turns, second: Turns) {
  claim identical(report.turned(first).turned(second), report.turned((first + second) % 4))

  prove every room in report.rooms {
    identical(room.turned(first).turned(second), room.turned((first + second) % 4))
  } by {
    room_turns_add_up(room, first, second)
  }

  prove every stray in report.strays {
    identical(
      turned_stray(turned_stray(stray, first), second),
      turned_stray(stray, (first + second) % 4),
    )
  }
}

proof fn room_turns_add_up(room: Room, first: Turns, second: Turns) {
  claim identical(room.turned(first).turned(second), room.turned((first + second) % 4))

  both = (first + second) % 4
  prove every draft in room.drafts {
    identical(turned_draft(turned_draft(draft, first), second), turned_draft(draft, both))
  }

  prove every check in room.checks {
    identical(check.turned(first).turned(second), check.turned(both))
  }
}

// Whether `after` is `before`, turned.
pub spec fn is_turned(before: Building, after: Building, turns: Turns) -> Bool {
  every p: Position {
    before.at(p) == after.at(p.turned(turns))
      and before.cells.bounds.has(p) == after.cells.bounds.has(p.turned(turns))
  }
}

pub proof fn turning_keeps_drafts(report: Report, before: Building, after: Building, turns: Turns) {
  require is_turned(before, after, turns), report.drafts_are_traced(before)
  claim report.turned(turns).drafts_are_traced(after)

  prove every room in report.rooms {
    every draft in room.drafts {
      turned_draft(draft, turns).is_traced(after, turned_all(room.cells, turns))
    }
  } by {
    turning_keeps_draft(draft, room.cells, before, after, turns)
  }
}

proof fn turning_keeps_draft(
  draft: Draft,
  cells: List<Position>,
  before: Building,
  after: Building,
  turns: Turns,
) {
  require is_turned(before, after, turns), draft.is_traced(before, cells)
  claim turned_draft(draft, turns).is_traced(after, turned_all(cells, turns))

  path = turned_all(draft.path, turns)
  prove is_unbroken(path)
}

pub proof fn turning_keeps_shapes(report: Report, turns: Turns) {
  require report.rooms_are_joined(), report.rooms_are_apart()
  claim report.turned(turns).rooms_are_joined() and report.turned(turns).rooms_are_apart()

  prove every room in report.rooms { are_joined(turned_all(room.cells, turns)) } by {
    turning_keeps_joined(room.cells, turns)
  }

  prove every a in report.rooms {
    every b in report.rooms {
      if are_apart(a.cells, b.cells) {
        are_apart(turned_all(a.cells, turns), turned_all(b.cells, turns))
      }
    }
  }
}

proof fn turning_keeps_joined(cells: List<Position>, turns: Turns) {
  require are_joined(cells)
  claim are_joined(turned_all(cells, turns))

  prove every flood: Flood {
    if flood.fills(cells) { are_joined(turned_all(cells, turns)) }
  } by {
    turned = Flood { cells: flood.cells.map(p => p.turned(turns)) }

    prove turned.is_unbroken()
    prove every p: Position {
      turned.cells.has(p) == flood.cells.has(p.turned(undoing(turns)))
    }
  }
}

// `report` is about the site as it was before it was turned by `turns`.
pub proof fn turning_keeps_furnishings(report: Report, site: Site, turns: Turns) {
  spec before = site.turned(undoing(turns))

  require report.places_furnishings(before.furnishings, before.building)

  claim report.turned(turns).places_furnishings(site.furnishings, site.building)

  after = report.turned(turns)
  prove every number, furnishing in site.furnishings {
    every i in 0..report.rooms.size {
      furnishing.serves(site.building, after.cells_by_room(), i)
        == before.furnishings[number].serves(before.building, report.cells_by_room(), i)
    }
  } by {
    turning_keeps_serving(furnishing, report, before.building, site.building, turns)
  }

  prove every number, furnishing in site.furnishings {
    furnishing.serves_none(site.building, after.cells_by_room())
      == before.furnishings[number].serves_none(before.building, report.cells_by_room())
  }

  prove every number in 0..site.furnishings.size {
    after.strays.count(stray => stray.furnishing == number)
      == report.strays.count(stray => stray.furnishing == number)
  }
}

proof fn turning_keeps_serving(
  furnishing: Furnishing,
  report: Report,
  before: Building,
  after: Building,
  turns: Turns,
) {
  spec unturned = furnishing.turned(undoing(turns))
  spec rooms = report.cells_by_room()
  spec turned_rooms = report.turned(turns).cells_by_room()

  require is_turned(before, after, turns)

  claim every i in 0..report.rooms.size {
    furnishing.serves(after, turned_rooms, i) == unturned.serves(before, rooms, i)
  }

  prove turned_rooms.size == rooms.size
  prove every i, cells in rooms {
    turned_rooms[i].size == cells.size
      and furnishing.reaches(after, turned_rooms[i]) == unturned.reaches(before, cells)
      and furnishing.rank_of(turned_rooms[i]) == unturned.rank_of(cells)
  } by {
    turning_keeps_reach(furnishing, cells, before, after, turns)
  }
}

proof fn turning_keeps_reach(
  furnishing: Furnishing,
  cells: List<Position>,
  before: Building,
  after: Building,
  turns: Turns,
) {
  spec unturned = furnishing.turned(undoing(turns))

  require is_turned(before, after, turns)

  claim furnishing.reaches(after, turned_all(cells, turns)) == unturned.reaches(before, cells)
  claim furnishing.rank_of(turned_all(cells, turns)) == unturned.rank_of(cells)
}

// `report` is about the site as it was before it was turned by `turns`.
pub proof fn turning_keeps_types(
  report: Report,
  types: [RoomType],
  surveys: [Survey],
  site: Site,
  turns: Turns,
) {
  spec before = site.turned(undoing(turns))

  require report.gives_types(types, surveys, before.furnishings)

  claim report.turned(turns).gives_types(types, surveys, site.furnishings)

  prove every measured in surveys {
    every room_type in types {
      room_type.is_met_by(measured, before.furnishings)
        == room_type.is_met_by(measured, site.furnishings)
    }
  }

  prove every room in report.rooms { room.turned(turns).counts_as_first_passed() }
  prove every i, room in report.rooms { room.turned(turns).shows(surveys[i]) }
  prove every i, room in report.rooms {
    room.turned(turns).is_checked(types, surveys[i], site.furnishings)
  }
}
