// The library's entry point, which judges the rooms of a building.
import ./airflow { Speed }
import ./furnishings
import ./layout { Layout }
import ./outdoors { Outdoors }
import ./report { Check, Report, Room, Verdict }
import ./room_types { RoomType }
import ./site as sites { Site }
import ./space { Turns, undoing }
import ./survey { Survey }
import ./warmth

// Finds the rooms, and gives each the first of the types whose requirements it meets.
//
// The site is turned until its wind is from the north, and the findings are turned back. So no rule
// can favor a side, even in a tie. It also means that the order of the rooms depends on the wind.
pub fn judge(site: Site, room_types: [RoomType]) -> Report {
  bearing = site.wind.from.bearing()
  judge_in_north_wind(site.turned(undoing(bearing)), room_types).turned(bearing)
}

// Rotating the building and the wind together never changes a verdict.
pub proof fn turning_changes_no_verdict(site: Site, room_types: [RoomType], turns: Turns) {
  claim if judge(site, room_types) returns before
      and judge(site.turned(turns), room_types) returns after {
    after == before.turned(turns)
      and after.rooms.map(room => room.verdict) == before.rooms.map(room => room.verdict)
  }

  bearing = site.wind.from.bearing()
  new_bearing = site.turned(turns).wind.from.bearing()
  prove new_bearing == (bearing + turns) % 4
  prove (turns + undoing(new_bearing)) % 4 == undoing(bearing)
  sites.turns_add_up(site, turns, undoing(new_bearing))
  prove identical(site.turned(turns).turned(undoing(new_bearing)), site.turned(undoing(bearing)))
  if judge_in_north_wind(site.turned(undoing(bearing)), room_types) returns found {
    report.turns_add_up(found, bearing, turns)
  }
}

fn judge_in_north_wind(site: Site, room_types: [RoomType]) -> Report {
  require site.wind.from == :north

  outdoors = Outdoors(site.building)
  layout = Layout(site.building, outdoors.enclosed_air(site.building))
  wind = Speed(site.wind.speed) * 100
  surveys = survey.of_rooms(layout, site.furnishings, wind, site.temperatures)
  Report {
    rooms: surveys.map(room => judge_room(room, site, room_types)),
    strays: furnishings.strays(layout, outdoors, site.furnishings),
  }
}

fn judge_room(room: Survey, site: Site, room_types: [RoomType]) -> Room {
  checks = room_types.map(room_type => Check {
    room_type: room_type.name,
    failures: room_type.failures(room, site.furnishings, site.temperatures),
  })

  verdict = Verdict {
    room_type: checks.first_where(check => check.failures.is_empty())?.room_type,
    comfort: warmth.comfort(room.temperature),
    temperature: room.temperature,
  }

  Room {
    verdict,
    cells: room.cells,
    furnishings: room.furnishings,
    drafts: room.drafts,
    smoke: room.smoke,
    checks,
  }
}
