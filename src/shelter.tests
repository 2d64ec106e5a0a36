import ./cabins { cabin, cabin_types, fitted_house, thick_walled, vented_cabin }
import ./failures { Failure }
import ./furnishings { Furnishing, Stray }
import ./samples { at, drawn, lattice, log }
import ./site { Wind }
import ./smoke { Smoke }
import ./space { Compass, Direction, Position, Turns }
import ./warmth { Temperatures }

const bedroom = RoomType {
  name: "bedroom",
  needs: Map.of_pairs([("bed", 1)]),
  max_draft: 100,
  min_temperature: 10,
}

const shed = RoomType { name: "shed" }

// It has a crack in its east wall.
fn cracked_cabin(wind_from: Compass) -> Site {
  Site {
    building: drawn("""
      #### #### ####
      #..c #..# #f##
      #..# #..# ####
      #### #### ####
      """),
    furnishings: [
      Furnishing { kind: "stove", at: at(1, 1, 0), heat: 550, smokes: true },
      Furnishing { kind: "bed", at: at(2, 2, 0) },
    ],
    wind: Wind { from: wind_from, speed: 8 },
    temperatures: Temperatures { air: -15, ground: 4 },
  }
}

test "a cabin is a bedroom while its crack is out of the wind" {
  report = judge(cracked_cabin(each(Compass.north, :south, :west)), [bedroom, shed])
  expect report.rooms.map(room => room.verdict)
    == [Verdict { room_type: "bedroom", comfort: :warm, temperature: 24 }]
}

test "a wind that blows at the crack makes it a shed, and the crack is blamed" {
  report = judge(cracked_cabin(:east), [bedroom, shed])
  room = report.room_at(at(2, 2, 1)) else panic("no room")
  expect room.verdict == Verdict { room_type: "shed", comfort: :cold, temperature: 5 }
  expect room.drafts.map(draft => draft.path) == [[at(4, 1, 0), at(3, 1, 0), at(2, 1, 0)]]
  expect room.checks[0].failures[0] == Failure { reason: :drafty(400, 100), blocks: [at(3, 1, 0)] }
  expect report.room_at(at(3, 1, 0)) is none
}

test "smoke and strays are reported in the map's own positions, whatever the wind" {
  var site = cracked_cabin(each(Compass.all))
  site.building.cells.set(at(1, 1, 2), :block(log))
  site.furnishings += [
    Furnishing { kind: "shelf", at: at(0, 3, 0) },
    Furnishing { kind: "bench", at: at(0, 1, 0), facing: :west },
  ]

  report = judge(site, [])
  expect report.rooms[0].smoke == [Smoke { fire: 0, cause: :trapped, block: at(1, 1, 2) }]
  expect report.strays == [
    Stray { furnishing: 2, reason: :walled_in(at(0, 3, 0)) },
    Stray { furnishing: 3, reason: :faces_outdoors([at(-1, 1, 0)]) },
  ]
}

test "a room gets the first type that it meets, or none" {
  expect judge(cracked_cabin(:west), [shed, bedroom]).rooms[0].verdict.room_type == "shed"
  expect judge(cracked_cabin(:east), [bedroom]).rooms[0].verdict.room_type is none
  expect judge(cracked_cabin(:east), []).rooms[0].verdict.room_type is none
}

test "a cellar stays above freezing once it's dug in, and no draft comes out of the ground" {
  var site = Site { ..cracked_cabin(:east), furnishings: [] }
  expect judge(site, []).rooms[0].verdict.temperature == -13
  site.building.buried_layers = 2
  cellar = judge(site, []).rooms[0]
  expect cellar.verdict.temperature == 1 and cellar.drafts.is_empty()
}

test "neither drafts nor smoke pass through the ground, even if its material lets them" {
  var site = Site {
    ..cracked_cabin(:north),
    building: drawn("""
      #### #### ####
      #..c #..+ ####
      #..# #..# ####
      #### #### ####
      """),
    wind: Wind { from: each(Compass.all), speed: 4 },
  }

  site.building.ground = lattice
  above_ground = judge(site, []).rooms[0]
  expect above_ground.drafts.map(draft => draft.inlet) == [at(3, 1, 1), at(3, 1, 0)]
  expect above_ground.smoke.is_empty()

  site.building.buried_layers = 2
  dug_in = judge(site, []).rooms[0]
  expect dug_in.drafts.is_empty()
  expect dug_in.smoke == [Smoke { fire: 0, cause: :trapped, block: at(1, 1, 2) }]
}

test "the generated cabins reach every type and every kind of failure" {
  types = [thick_walled] + cabin_types
  rooms = List.filled_by(500, seed => judge(cabin(u64(seed)), types)).flat_map(found => found.rooms)
  reasons = rooms
    .flat_map(room => room.checks)
    .flat_map(check => check.failures.map(failure => failure.reason))
  expect Set.of(rooms.map(room => room.verdict.room_type)).size == types.size + 1
  expect Set.of(reasons.map(reason => copy "{reason}".cut('(').0)).size == 11
  expect Set.of(rooms.flat_map(room => room.smoke.map(smoke => smoke.cause))).size == 4
}

test "turning a site and its wind turns the whole report" (seed: u64, turns: Turns) {
  site = each(cabin(seed), vented_cabin(seed))
  expect judge(site.turned(turns), cabin_types) == judge(site, cabin_types).turned(turns)
}

test "a draft follows an unbroken open path from beyond the map" (seed: u64) {
  site = cabin(seed)
  for room in judge(site, cabin_types).rooms {
    for draft in room.drafts {
      [first, ..] = draft.path else panic("an empty path")
      expect not site.building.cells.bounds.has(first) and site.building.at(first) is :air
      expect draft.path.last_items(2)[0] == draft.inlet
      for i, p in draft.path {
        expect if site.building.at(p) is :block(material) { material.leak > 0 } else { true }
        expect not site.building.is_ground(p)
        expect i == 0 or Direction.all.any(direction => p.step(direction) == draft.path[i - 1])
        expect room.cells.has(p) == (i == draft.path.size - 1)
      }
    }
  }
}

test "each furnishing is in one room or else a stray" (seed: u64) {
  site = cabin(seed)
  report = judge(site, cabin_types)
  listed =
    report.rooms.flat_map(room => room.furnishings) + report.strays.map(stray => stray.furnishing)
  expect listed.sorted() == List.filled_by(site.furnishings.size, number => number)
}

test "the reason that's given for a stray is true of it" {
  for seed in 0..400 {
    site = if seed < 300 { cabin(u64(seed)) } else { fitted_house(u64(seed)) }
    report = judge(site, [])
    for stray in report.strays {
      item = site.furnishings[stray.furnishing]
      front = item.at.step(item.facing?.direction else Direction.up)
      sizes = report.rooms
        .filter(room => Direction.all.any(side => room.cells.has(item.at.step(side))))
        .map(room => room.cells.size)
      match stray.reason {
        :walled_in(p) => {
          expect site.building.at(p) is :block(_) and (p == item.at or p == front)
          expect item.facing is not none or sizes.is_empty()
        }
        :between_rooms(p) => {
          expect site.building.at(p) is :block(_) and p == item.at and item.facing is none
          expect sizes.count(size => size == sizes.max()) > 1
        }
        :outdoors(path) => expect_way_to_sky(site, item.at, path)
        :faces_outdoors(path) => {
          expect site.building.at(item.at) is :block(_)
          expect_way_to_sky(site, front, path)
        }
      }
    }
  }
}

fn expect_way_to_sky(site: Site, from: Position, path: [Position]) {
  expect path[0] == from and path.all(p => site.building.at(p) is :air)
  for i in 1..path.size {
    expect Direction.all.any(direction => path[i - 1].step(direction) == path[i])
  }

  end = path[path.size - 1]
  for z in end.z..=site.building.cells.bounds.high.z {
    expect site.building.at(Position { ..end, z }) is :air
  }
}

fn expect_wind_moves_nothing(take site: Site, from: Compass) {
  var before = judge(site, cabin_types)
  site.wind = Wind { from, speed: site.wind.speed / 2 }
  var after = judge(site, cabin_types)
  before.sort()
  after.sort()
  expect after.rooms.map(room => room.cells) == before.rooms.map(room => room.cells)
  expect after.rooms.map(room => room.furnishings) == before.rooms.map(room => room.furnishings)
}

test "once they're sorted, the rooms keep their numbers and furnishings when the wind changes" (
  seed: u64,
) {
  expect_wind_moves_nothing(each(cabin(seed), fitted_house(seed)), each(Compass.all))
}

test "the wind moves no furnishing on a fixed run of houses" {
  set_time_limit(120s)
  from = each(Compass.all)
  for seed in 0..100 { expect_wind_moves_nothing(fitted_house(u64(seed)), from) }
}

test "a shelf between equal rooms serves neither, whatever the wind" {
  site = Site {
    ..cracked_cabin(each(Compass.all)),
    building: drawn("##### #####\n#.#.# #####\n##### #####"),
    furnishings: [Furnishing { kind: "shelf", at: at(2, 1, 0) }],
  }

  report = judge(site, [])
  expect report.strays == [Stray { furnishing: 0, reason: :between_rooms(at(2, 1, 0)) }]
  expect report.rooms.map(room => room.furnishings) == [[], []]
}
