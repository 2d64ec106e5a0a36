import random
import ./building { Material }
import ./cabins { cabin, cabin_types, clad, house, hut_with, site_of, stove }
import ./mending {
  can_be_improved, expect_no_flue_is_lost, expect_temperature_improves, improvable_blocks,
  judged_again, temperature_once_mended,
}
import ./report { Room }
import ./room_types { RoomType }
import ./samples { at, cracked, flue, log }
import ./shelter { judge }
import ./site { Site }
import ./space { Compass, Direction }

const kiln = RoomType { name: "kiln", min_temperature: 30_000 }

fn heating(place: Position, heat: u16) -> Furnishing {
  Furnishing { kind: "heater", at: place, heat }
}

// The blocks on each straight line from a room to a warmer one, or with a sign of -1, a cooler one.
fn walls_to_neighbors(site: Site, rooms: [Room], room: Room, sign: Int) -> List<Position> {
  room.cells.flat_map(cell => Direction.all.flat_map(outward => {
    var p = cell.step(outward), wall = List<Position>()
    while site.building.at(p) is :block(_) and not site.building.is_ground(p) {
      wall.push(p)
      p = p.step(outward)
    }

    other = rooms.first_where(other => other.cells.has(p)) else return []
    if (other.verdict.temperature - room.verdict.temperature).sign() == sign { wall } else { [] }
  }))
}

// Whether a room's heat passes a place on its way to the outside or to the next room.
fn is_on_own_face(site: Site, room: Room, block: Position) -> Bool {
  Direction.all.any(inward => {
    var p = block.step(inward)
    while site.building.at(p) is :block(_) and not site.building.is_ground(p) { p = p.step(inward) }
    room.cells.has(p)
  })
}

fn is_in_or_facing(item: Furnishing, room: Room) -> Bool {
  room.cells.has(item.at)
    or (item.facing is some(side) and room.cells.has(item.at.step(side.direction)))
}

test "the crack that makes a room cold is blamed, even if a post in the room is cracked too" {
  var site = site_of(
    """
      ##c## #####
      #...# #####
      #.?.# #####
      #...# #####
      ##### #####
      """.replace("?", each("#", "c", "+")),
    [],
  )
  site.temperatures.air = -2
  cellar = RoomType { name: "cellar", min_temperature: 0 }
  expect judge(site, [cellar]).rooms[0].checks[0].failures
    == [Failure { reason: :too_cold(-1, 0), blocks: [at(2, 0, 0)] }]
}

test "a weak outer layer is blamed for the cold, if the log inside it can't be improved" {
  expect judge(hut_with("~."), [kiln]).rooms[0].checks[0].failures[0].blocks == [at(4, 2, 2)]
}

test "a hole is blamed for the cold if plugging it would set the room's only heater to work" {
  facing: Compass? = each(Compass.east, none)
  heater = Furnishing { kind: "heater", at: at(0, 1, 0), facing, heat: 100 }
  site = site_of("### ###\n..# ###\n### ###", [heater])
  den = RoomType { name: "den", min_temperature: 16 }
  expect judge(site, [den]).rooms[0].checks[0].failures[0].blocks == [at(0, 1, 0)]
}

test "a hole isn't blamed for the warmth if plugging it would set a heater to work" {
  var site = site_of("### ###\n..# ###\n### ###", [])
  site.temperatures.air = 20
  cellar = RoomType { name: "cellar", max_temperature: 8 }
  expect judge(site, [cellar]).rooms[0].checks[0].failures[0].blocks == [at(0, 1, 0)]
  facing: Compass? = each(Compass.east, none)
  site.furnishings = [Furnishing { kind: "heater", at: at(0, 1, 0), facing, heat: 100 }]
  expect judge(site, [cellar]).rooms[0].checks[0].failures[0].blocks == []
}

test "the flue that a stove needs isn't blamed for the cold, though one that's unused is" {
  heater = Furnishing { ..stove(at(1, 1, 1)), heat: 50, smokes: each(true, false) }
  var site = site_of("### ### ###\n### #.# #f#\n### ### ###", [heater])
  site.building.best_insulation = 35
  sauna = RoomType { name: "sauna", min_temperature: 60 }
  blamed = judge(site, [sauna]).rooms[0].checks[0].failures[0].blocks
  expect not blamed.is_empty()
  expect blamed.has(at(1, 1, 2)) != heater.smokes
}

test "a flue that keeps the smoke from next door out of a room isn't blamed for the cold" {
  picture = """
    ##### #####
    #.+.f #####
    ##### #####
    """
  heater = Furnishing { kind: "heater", at: at(3, 1, 0), heat: 500 }
  var site = site_of(picture, [stove(at(1, 1, 0)), heater])
  site.building.ground = log
  room = judge(site, [kiln]).rooms[1]
  expect room.smoke.is_empty()
  expect not room.checks[0].failures[0].blocks.has(at(4, 1, 0))
}

// Few of the generated fires have a flue, and the ground is usually thinner than one.
test "mending a cabin for the cold stops up no flue that it's been given" {
  set_time_limit(120s)
  for seed in 0..300 {
    var site = cabin(u64(seed))
    site.building.ground = log
    for room in judge(site, []).rooms {
      for smoke in room.smoke.filter(smoke => smoke.cause is :trapped) {
        site.building.cells.set(smoke.block, :block(flue))
      }
    }

    for room in judge(site, [kiln]).rooms {
      cold = room.checks[0].failures.last() else panic("it isn't that hot")
      expect_no_flue_is_lost(site, cold.blocks)
    }
  }
}

test "an inner door that a draft comes through is only blamed for the cold if no warmth does" {
  is_heated = each(true, false)
  site = site_of(
    """
      #+### #####
      #.c.# #####
      ##### #####
      """,
    [heating(at(3, 1, 0), 100), heating(at(1, 1, 0), if is_heated { 5000 } else { 0 })],
  )
  room = judge(site, [kiln]).room_at(at(3, 1, 0)) else panic("no room")
  expect room.drafts.map(draft => draft.inlet) == [at(2, 1, 0)]
  expect room.checks[0].failures[0].blocks.has(at(2, 1, 0)) != is_heated
}

test "a leaky wall to a colder room is blamed, even if it insulates as well as any" {
  var site = site_of("##### #####\n#.c.# #####\n##### #####", [heating(at(1, 1, 0), 100)])
  site.building.ground = log
  site.building.best_insulation = cracked.insulation
  expect judge(site, [kiln]).rooms[0].checks[0].failures[0].blocks == [at(2, 1, 0)]
}

test "an unheated room's cold is blamed just if it needn't be warmer than its warmest neighbor" {
  site = site_of("##### #####\n#.~.~ #####\n##### #####", [heating(at(1, 1, 0), 200)])
  kitchen = judge(site, []).rooms[0].verdict.temperature
  least = each(kitchen, kitchen + 1)
  den = RoomType { name: "den", min_temperature: i16(least) }
  expect judge(site, [den]).rooms[1].checks[0].failures[0].blocks
    == if least == kitchen { [at(4, 1, 0)] } else { [] }
}

test "a temperature is only blamed on a room's own faces, and not on those to a better neighbor" {
  set_time_limit(120s)
  var spared = 0
  for seed in 0..600 {
    site = house(u64(seed))
    rooms = judge(site, cabin_types).rooms
    for room in rooms {
      for failure in room.checks.flat_map(check => check.failures) {
        sign = match failure.reason {
          :too_cold(_, _) => 1
          :too_warm(_, _) => -1
          else => continue
        }

        expect failure.blocks.all(p => is_on_own_face(site, room, p))
        walls = walls_to_neighbors(site, rooms, room, sign)
        expect not walls.any(p => failure.blocks.has(p))
        if not walls.is_empty() and not failure.blocks.is_empty() { spared += 1 }
      }
    }
  }

  expect spared >= 200
}

// Blaming nothing would pass the tests in mending.tests. In a calm, with the ground as cold as the
// air, more insulation only hurts toward a warmer neighbor, so this mends all else around a room at
// once.
test "the cold is blamed on something whenever mending could help" {
  set_time_limit(120s)
  var helped = 0
  for seed in 0..360 {
    var site = if seed < 300 { cabin(u64(seed)) } else { house(u64(seed)) }
    site.wind.speed = 0
    site.temperatures.ground = site.temperatures.air
    rooms = judge(site, []).rooms
    for room in rooms {
      before = room.verdict.temperature
      toward_warmer = walls_to_neighbors(site, rooms, room, 1)
      around = room.cells
        .flat_map(cell => Direction.all.map(direction => cell.step(direction)))
        .filter(p => not room.cells.has(p) and can_be_improved(site.building, p))
        .filter(p => not toward_warmer.has(p))
      is_warmed = not toward_warmer.is_empty()
        or room.furnishings.any(number => site.furnishings[number].heat > 0)
        or site.furnishings.any(item => item.heat > 0 and is_in_or_facing(item, room))
      can_help = is_warmed and temperature_once_mended(site, room, around) > before

      warmer = RoomType { name: "warmer", min_temperature: i16(before + 1) }
      cold =
        judged_again(room, site, [warmer]).checks[0].failures.last() else panic("it's too cold")
      expect not cold.blocks.is_empty() or not can_help
      expect_temperature_improves(site, room, cold)
      if can_help { helped += 1 }
    }
  }

  expect helped >= 50
}

test "the cold is blamed on something whenever mending one block, in any layer, would help" {
  set_time_limit(120s)
  var rng = random.new(0), helped = 0
  for seed in 0..60 {
    var site = clad(u64(seed))
    site.wind.speed = 0
    site.temperatures.ground = site.temperatures.air
    room = judge(site, []).rooms.first() else continue
    site.furnishings = [Furnishing { kind: "heater", at: room.cells[0], heat: 2000 }]

    // All but one block are made as good as any.
    var others = improvable_blocks(site.building)
    in_line = others.filter(p => p.y == room.cells[0].y and p.z == room.cells[0].z)
    weak = rng.choice(in_line) else continue
    others.retain(p => p != weak)
    for p in others {
      site.building.cells.set(p, :block(Material { insulation: site.building.best_insulation }))
    }

    heated = judged_again(room, site, [kiln])
    if temperature_once_mended(site, room, [weak]) <= heated.verdict.temperature { continue }
    cold = heated.checks[0].failures.last() else panic("it isn't that hot")
    expect not cold.blocks.is_empty()
    expect_temperature_improves(site, heated, cold)
    helped += 1
  }

  expect helped >= 20
}

// Each has a room that's just as warm as the air, and a hole between it and the cooler ground.
const only_inlets_help: List<Int> = [7433, 10_618, 14_733, 17_003, 29_041]

test "a temperature is blamed on something whenever plugging the room's inlets would help" {
  set_time_limit(120s)
  var helped = 0
  for seed in List.filled_by(600, seed => seed) + only_inlets_help {
    var site = Site { ..cabin(u64(seed)), furnishings: [] }
    site.wind.speed = max(site.wind.speed, 4)
    ground = site.temperatures.ground
    cellar = RoomType { name: "cellar", min_temperature: ground, max_temperature: ground }
    rooms = judge(site, [cellar]).rooms
    for room in rooms {
      if room.drafts.is_empty() { continue }
      before = room.verdict.temperature
      spared = walls_to_neighbors(site, rooms, room, (ground - before).sign())
      inlets = room.drafts.map(draft => draft.inlet).filter(p => not spared.has(p))
      after = temperature_once_mended(site, room, inlets)
      if (after - ground).abs() >= (before - ground).abs() { continue }
      failure = room.checks[0].failures.last() else panic("it isn't at the ground's temperature")
      expect not failure.blocks.is_empty()
      helped += 1
    }
  }

  expect helped >= 50
}
