// Rule 6: these tests mend all that the judge blames, and judge again. The tests of each kind of
// blame are beside its code, and use these helpers too.
import ./building { Building, Cell, Material }
import ./cabins { cabin, cabin_types, house, overhung_cabin, pillared_cabin }
import ./failures { Failure, Reason }
import ./furnishings { Furnishing, FurnishingNumber }
import ./grid { Grid }
import ./outdoors { Outdoors }
import ./report { Room }
import ./room_types { RoomType }
import ./samples { flue, log }
import ./shelter { judge }
import ./site { Site }
import ./smoke { Smoke }
import ./space { Bounds, Position }

const margin = 3

// The same site on a larger map, so that there's room to line the ground or to put up a windbreak.
// The ground that the map takes in becomes filler, which adds no insulation to the ground behind
// it.
fn with_margin(site: Site) -> Site {
  before = site.building
  wider = before.cells.bounds.widened(margin)
  filler = Cell.block(Material { insulation: 0 })
  cells = Grid.filled_by(Bounds { low: wider.low.step(:down), high: wider.high }, p => {
    if before.is_ground(p) { filler } else { before.at(p) }
  })

  Site { ..site, building: Building { ..before, cells, buried_layers: before.buried_layers + 1 } }
}

pub fn with_blocks(site: Site, blocks: [Position], material: Material) -> Site {
  var mended = with_margin(site)
  for p in blocks { mended.building.cells.set(p, :block(material)) }
  mended
}

fn without_furnishings(site: Site, numbers: [FurnishingNumber]) -> Site {
  var left = List<Furnishing>()
  for number, item in site.furnishings {
    if not numbers.has(number) { left.push(item) }
  }

  Site { ..site, furnishings: left }
}

// No mend changes a room's shape, so the same cells are still a room.
pub fn judged_again(room: Room, mended: Site, room_types: [RoomType] = []) -> Room {
  judge(mended, room_types).rooms.first_where(other => other.cells == room.cells)
    else panic("the mend changed the room's shape")
}

pub fn can_be_improved(building: Building, p: Position) -> Bool {
  :block(material) = building.at(p) else return true
  building.is_ground(p) or material.insulation < building.best_insulation
}

pub fn improvable_blocks(building: Building) -> List<Position> {
  building.cells.bounds.positions()
    .filter(p => { building.at(p) is :block(_) and can_be_improved(building, p) })
}

pub fn expect_no_wasted_work(site: Site) {
  for room in judge(site, cabin_types).rooms {
    for i, check in room.checks {
      for failure in check.failures { expect_mending_helps(site, room, cabin_types[i], failure) }
    }
  }
}

fn expect_mending_helps(site: Site, room: Room, room_type: RoomType, failure: Failure) {
  match failure.reason {
    :too_small(_, _) | :too_large(_, _) | :lacks(_, _, _) => {
      expect failure.blocks.is_empty() and failure.furnishings.is_empty()
    }
    :forbidden(_) => {
      expect failure.blocks.is_empty() and not failure.furnishings.is_empty()
      expect_cure(room, without_furnishings(site, failure.furnishings), room_type, failure.reason)
    }
    :unroofed | :poorly_insulated(_, _) | :drafty(_, _) => {
      expect not failure.blocks.is_empty() and failure.furnishings.is_empty()
      expect_cure(room, with_blocks(site, failure.blocks, log), room_type, failure.reason)
    }
    :too_thin(_, _) => panic("one good block is enough for each of the cabins' types")
    :smoky => {
      expect_blame_follows_smoke(site, room, failure)
      for smoke in room.smoke { expect_smoke_clears(site, room, smoke) }
    }
    :too_cold(_, _) | :too_warm(_, _) => {
      expect_temperature_improves(site, room, failure)
      expect_no_flue_is_lost(site, failure.blocks)
    }
  }
}

fn expect_cure(room: Room, mended: Site, room_type: RoomType, reason: Reason) {
  left = judged_again(room, mended, [room_type]).checks[0].failures
  expect left.all(other => is_cured(reason, other.reason))
}

table is_cured(mended: Reason, left: Reason) -> Bool {
  :forbidden(kind)        | :forbidden(other)       => kind != other
  :unroofed               | :unroofed               => false
  :poorly_insulated(_, _) | :poorly_insulated(_, _) => false
  :drafty(before, _)      | :drafty(after, _)       => after < before
  _                       | _                       => true
}

pub fn temperature_once_mended(site: Site, room: Room, blocks: [Position]) -> Int {
  best = Material { insulation: site.building.best_insulation }
  judged_again(room, with_blocks(site, blocks, best)).verdict.temperature
}

pub fn expect_temperature_improves(site: Site, room: Room, failure: Failure) {
  before = room.verdict.temperature
  if failure.reason is :too_cold(_, _) {
    expect failure.furnishings.is_empty()
    expect failure.blocks.is_empty() or temperature_once_mended(site, room, failure.blocks) > before
    return
  }

  heaters = room.furnishings.filter(item => site.furnishings[item].heat > 0)
  unheated = without_furnishings(site, heaters)
  if judged_again(room, unheated).verdict.temperature < before {
    expect failure.furnishings == heaters
    expect failure.blocks.is_empty()
  } else {
    expect failure.furnishings.is_empty()
    expect failure.blocks.is_empty() or temperature_once_mended(site, room, failure.blocks) < before
  }
}

// A hole or a leak that smoke leaves by is still at fault, so this leaves those as they are.
pub fn expect_no_flue_is_lost(site: Site, blocks: [Position]) {
  flues = blocks.filter(p => {
    site.building.at(p) is :block(material) and material.vents_smoke and material.leak == 0
  })

  if flues.is_empty() { return }
  after = judge(with_blocks(site, flues, log), []).rooms
  for number, room in judge(site, []).rooms {
    expect after[number].smoke.is_empty() or not room.smoke.is_empty()
  }
}

fn expect_blame_follows_smoke(site: Site, room: Room, failure: Failure) {
  fires = room.smoke.filter(smoke => is_from_the_floor(site, room, smoke))
  expect failure.furnishings == fires.map(smoke => smoke.fire)
  others = room.smoke.filter(smoke => not fires.has(smoke))
  expect Set.of(failure.blocks) == Set.of(others.map(smoke => in_own_room(site, smoke.fire).block))
}

// What's reported of a stuck fire's smoke in the room that it serves.
fn in_own_room(site: Site, fire: FurnishingNumber) -> Smoke {
  own = judge(site, []).rooms.first_where(room => room.furnishings.has(fire)) else panic("a stray")
  own.smoke.first_where(smoke => smoke.fire == fire) else panic("its own room is clear")
}

fn is_from_the_floor(site: Site, room: Room, smoke: Smoke) -> Bool {
  fire = site.furnishings[smoke.fire]
  not room.furnishings.has(smoke.fire)
    and fire.at == smoke.block
    and room.cells.has(fire.at.step(:up))
}

fn expect_smoke_clears(site: Site, room: Room, smoke: Smoke) {
  match smoke.cause {
    // A flue there lets the smoke rise, though a thick roof may need another on top of it.
    :trapped => {
      left = judged_again(room, with_blocks(site, [smoke.block], flue)).smoke
      for other in left.filter(other => other.fire == smoke.fire and other.cause is :trapped) {
        expect other.block.z > smoke.block.z
        expect Position { ..other.block, z: smoke.block.z } == smoke.block
      }
    }
    // One block upwind of the outlet clears it. From 20 m/s even the lee is too strong, so a gale
    // has to drop first.
    :blown_back => {
      var sheltered = with_margin(site), windbreak = smoke.block
      sheltered.wind.speed = min(site.wind.speed, 19)
      while sheltered.building.cells.bounds.has(windbreak.step(site.wind.from.direction)) {
        windbreak = windbreak.step(site.wind.from.direction)
      }

      sheltered.building.cells.set(windbreak, :block(log))
      expect judged_again(room, sheltered).smoke.all(other => other.fire != smoke.fire)
    }
    // It's a fire to take out of the floor, or the vent that the smoke really comes in by. There
    // may be another way in, or another fire whose smoke comes the same way.
    :drifts_in | :in_floor => {
      mended = if is_from_the_floor(site, room, smoke) {
        var put_out = with_margin(site)
        put_out.furnishings[smoke.fire].smokes = false
        put_out
      } else {
        expect match site.building.at(smoke.block) {
          :block(material) => material.vents_smoke
          :air => Outdoors(site.building).only_touches_underside(smoke.block)
        }

        with_blocks(site, [smoke.block], log)
      }

      left = judged_again(room, mended).smoke
      expect left.all(other => (other.cause is :drifts_in | :in_floor) and other != smoke)
    }
  }
}

test "a larger map around a site changes no verdict" (seed: u64) {
  site = cabin(seed)
  expect judge(with_margin(site), cabin_types).rooms.map(room => (room.verdict, room.cells))
    == judge(site, cabin_types).rooms.map(room => (room.verdict, room.cells))
}

test "mending what's blamed helps" (seed: u64) { expect_no_wasted_work(cabin(seed)) }

test "mending what's blamed helps on a fixed run of cabins" {
  set_time_limit(120s)
  for seed in 0..600 { expect_no_wasted_work(cabin(u64(seed))) }
}

test "mending what's blamed helps on a fixed run of houses" {
  set_time_limit(120s)
  for seed in 0..60 { expect_no_wasted_work(house(u64(seed))) }
}

test "mending what's blamed helps on a fixed run of cabins with fires in pillars" {
  set_time_limit(120s)
  for seed in 0..200 { expect_no_wasted_work(pillared_cabin(u64(seed))) }
}

test "mending what's blamed helps on a fixed run of cabins with overhangs" {
  set_time_limit(120s)
  for seed in 0..200 { expect_no_wasted_work(overhung_cabin(u64(seed))) }
}
