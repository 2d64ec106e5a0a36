// The library's entry point, which judges the rooms of a building.
import ./airflow { Speed }
import ./blame { Blame }
import ./drafts { Winds }
import ./failures { places_to_fill }
import ./flues { WaysOut }
import ./furnishings
import ./layout { Layout }
import ./outdoors { is_enclosed }
import ./report { Check, Report, Room, Verdict }
import ./room_types { RoomType }
import ./site as sites { Site }
import ./space { Position, Turns, undoing }
import ./survey { Survey }
import ./warmth

// Finds the rooms, and gives each the first of the types whose requirements it meets.
//
// The site is turned until its wind is from the north, and the findings are turned back. So no rule
// can favor a side, even in a tie. It also means that the order of the rooms depends on the wind.
pub fn judge(site: Site, room_types: [RoomType]) -> Report {
  // Every enclosed air cell belongs to exactly one room, and no other cell belongs to any.
  spec to_north = undoing(site.wind.from.bearing())
  claim every p: Position {
    result.has_room_at(p) == is_enclosed(site.turned(to_north).building, p.turned(to_north))
  }

  claim result.shares_no_cell() and result.lists_cells_once()

  // Two cells are in the same room just if enclosed air joins them.
  claim result.rooms_are_joined() and result.rooms_are_apart()

  // A reported draft always follows an unbroken open path to the outside.
  claim result.drafts_are_traced(site.building)

  // Each furnishing serves only one room, and the rooms' shapes decide which, whatever the wind.
  claim result.shares_no_furnishing()
  claim result.places_furnishings(site.furnishings, site.building)

  // A room counts as the first type whose requirements it meets, and is told why if it doesn't meet
  // one.
  claim result.gives_types(room_types, measured(site.turned(to_north)), site.furnishings)

  // A flue is only asked for at a place that's blamed.
  claim result.flues_are_blamed()

  // Heat is never made or lost between rooms, and it never flows from colder to warmer.
  claim result.passes_heat_fairly()

  // No room is colder than all that's around it, and only a heater makes it warmer than that.
  claim result.is_within_bounds(site.furnishings, site.temperatures)

  bearing = site.wind.from.bearing()
  turned_site = site.turned(undoing(bearing))
  found = judge_in_north_wind(turned_site, room_types)
  proof report.turning_keeps_drafts(found, turned_site.building, site.building, bearing)
  proof report.turning_keeps_shapes(found, bearing)
  proof report.turning_keeps_furnishings(found, site, bearing)
  proof report.turning_keeps_types(found, room_types, measured(turned_site), site, bearing)
  found.turned(bearing)
}

// What's measured of each room in a north wind. Like `is_enclosed`, it's only for the claims.
fn measured(site: Site) -> List<Survey> {
  layout = Layout(site.building)
  winds = Winds(layout, Speed(site.wind.speed) * 100)
  survey.of_rooms(layout, site.furnishings, winds, site.temperatures)
}

// Rotating the building and the wind together never changes a verdict.
pub proof fn turning_changes_no_verdict(site: Site, room_types: [RoomType], turns: Turns) {
  claim if judge(site, room_types) returns before
      and judge(site.turned(turns), room_types) returns after {
    identical(after, before.turned(turns)) and after.has_verdicts_of(before)
  }

  bearing = site.wind.from.bearing()
  new_bearing = site.turned(turns).wind.from.bearing()
  sites.turns_add_up(site, turns, undoing(new_bearing))
  prove identical(site.turned(turns).turned(undoing(new_bearing)), site.turned(undoing(bearing)))
  if judge(site, room_types) returns before
      and judge(site.turned(turns), room_types) returns after {
    found = judge_in_north_wind(site.turned(undoing(bearing)), room_types)
    prove identical(before, found.turned(bearing))
    prove identical(after, found.turned(new_bearing))
    report.turns_add_up(found, bearing, turns)
  }
}

fn judge_in_north_wind(site: Site, room_types: [RoomType]) -> Report {
  require site.wind.from == :north
  claim every p: Position { result.has_room_at(p) == is_enclosed(site.building, p) }
  claim result.shares_no_cell() and result.lists_cells_once()
  claim result.rooms_are_joined() and result.rooms_are_apart()
  claim result.drafts_are_traced(site.building)
  claim result.shares_no_furnishing()
  claim result.places_furnishings(site.furnishings, site.building)
  claim result.gives_types(room_types, measured(site), site.furnishings)
  claim result.flues_are_blamed()
  claim result.passes_heat_fairly()
  claim result.is_within_bounds(site.furnishings, site.temperatures)

  layout = Layout(site.building)
  winds = Winds(layout, Speed(site.wind.speed) * 100)
  surveys = survey.of_rooms(layout, site.furnishings, winds, site.temperatures)
  blame = Blame(layout, winds.fastest, surveys, site.furnishings, site.temperatures)
  ways_out = WaysOut.find(layout, winds.fastest, site.furnishings)
  Report {
    rooms: surveys.map(room => judge_room(room, blame, ways_out, site, room_types)),
    strays: furnishings.strays(layout, site.furnishings),
  }
}

fn judge_room(
  room: Survey,
  blame: Blame,
  ways_out: WaysOut?,
  site: Site,
  room_types: [RoomType],
) -> Room {
  claim result.cells == room.cells and result.drafts == room.drafts
  claim result.furnishings == room.furnishings
  claim result.shows(room) and result.is_checked(room_types, room, site.furnishings)
  claim result.counts_as_first_passed()
  claim every check in result.checks { check.flues_are_blamed() }

  checks = room_types.map(room_type => {
    failures = room_type.failures(room, site.furnishings, blame)
    needed = if ways_out is some(ways) { ways.flues_among(places_to_fill(failures)) } else { [] }
    Check { room_type: room_type.name, failures, flues: needed }
  })

  verdict = Verdict {
    room_type: checks.first_where(check => check.failures.is_empty())?.room_type,
    comfort: warmth.comfort(room.temperature),
    temperature: room.temperature,
  }

  Room {
    verdict,
    cells: room.cells,
    furnishings: room.furnishings,
    drafts: room.drafts,
    smoke: room.smoke,
    checks,
    neighbors: room.neighbors,
  }
}
