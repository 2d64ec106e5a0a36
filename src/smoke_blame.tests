// Where a room's smoke is said to come from, and what's blamed for it.
import ./cabins { fitted_house, overhung_cabin, pillared_cabin, site_of, stove, vented_cabin }
import ./mending { expect_no_wasted_work }
import ./report { Room }
import ./room_types { RoomType }
import ./samples { at, flue }
import ./shelter { judge }
import ./site { Site }
import ./smoke { Smoke }

fn blamed_for_smoke(rooms: [Room]) -> Set<Position> {
  failures = rooms.flat_map(room => room.checks).flat_map(check => check.failures)
  Set.of(failures.filter(failure => failure.reason is :smoky).flat_map(failure => failure.blocks))
}

// Rule 6. Each round puts in a new flue, so they come to an end. Returns how many rooms smoke
// drifted into on the way.
fn expect_flues_clear_the_smoke(take site: Site) -> Int {
  site.wind.speed = 0
  var put_in = Set<Position>(), drifts = 0
  loop {
    rooms = judge(site, [RoomType { name: "shed" }]).rooms
    if rooms.all(room => room.smoke.is_empty()) { return drifts }
    blamed = blamed_for_smoke(rooms)
    expect not blamed.is_empty() and not blamed.has_any(put_in)
    for p in blamed { site.building.cells.set(p, :block(flue)) }
    put_in.add_all(blamed)
    drifts += rooms.count(room => room.smoke.any(smoke => smoke.cause is :drifts_in))
  }
}

// The generated cabins seldom have these.
test "smoke that drifts in is traced to the vent, even one that holds the fire" {
  site = site_of(
    """
      ##### ##### #####
      #.#.# #.f.# #####
      ##### ##### #####
      """,
    [stove(each(at(3, 1, 0), at(2, 1, 1)))],
  )
  expect judge(site, []).rooms[0].smoke
    == [Smoke { fire: 0, cause: :drifts_in, block: at(2, 1, 1) }]
  expect_no_wasted_work(site)
}

test "smoke from a fire in the floor is blamed on that fire" {
  site = site_of("#### #### ####\n##.# #.## ####\n#### #### ####", [stove(at(1, 1, 0))])
  expect judge(site, []).rooms[1].smoke == [Smoke { fire: 0, cause: :in_floor, block: at(1, 1, 0) }]
  expect_no_wasted_work(site)
}

test "a fire in a vent in the floor is named, and then the vent, for another fire's smoke" {
  var site = site_of(
    """
      ##### ##### #####
      #f.## #.### #####
      ##### ##### #####
      """,
    [stove(at(2, 1, 0)), stove(at(1, 1, 0))],
  )
  expect_no_wasted_work(site)
  expect judge(site, []).rooms[1].smoke == [Smoke { fire: 1, cause: :in_floor, block: at(1, 1, 0) }]
  site.furnishings[1].smokes = false
  expect judge(site, []).rooms[1].smoke
    == [Smoke { fire: 0, cause: :drifts_in, block: at(1, 1, 0) }]
}

test "a fire in the floor is blamed, even if its smoke also gets in lower down" {
  site = site_of(
    """
      ###### ###### ######
      #.f.## #..### ######
      ###### ###### ######
      """,
    [stove(at(2, 1, 0))],
  )
  expect judge(site, []).rooms[0].smoke == [Smoke { fire: 0, cause: :in_floor, block: at(2, 1, 0) }]
  expect_no_wasted_work(site)
}

test "a flue that a room's own fire needs isn't blamed for the smoke from next door" {
  site = site_of(
    """
      ##### ##### ##### #####
      #.### #.f.# ##f## ##f##
      ##### ##### ##### #####
      """,
    [stove(at(1, 1, 0)), stove(at(3, 1, 1))],
  )
  expect judge(site, []).rooms.map(room => room.smoke)
    == [[], [Smoke { fire: 1, cause: :trapped, block: at(3, 1, 2) }]]
  expect_no_wasted_work(site)
}

test "smoke that's blown back is blamed on its outlet, however far that is from the fire" {
  site = site_of(
    """
      ##### ###?# #####
      #...# #...# #####
      #...# #...# #####
      ##### ##### #####
      """.replace("?", each("f", ".")),
    [stove(at(1, 2, 0))],
  )
  expect judge(site, []).rooms[0].smoke
    == [Smoke { fire: 0, cause: :blown_back, block: at(3, 0, 1) }]
  expect_no_wasted_work(site)
}

test "in a calm, flues in all that's blamed for smoke clear it, and aren't blamed" (seed: u64) {
  _ = expect_flues_clear_the_smoke(each(vented_cabin(seed), fitted_house(seed)))
}

test "in a calm, flues in all that's blamed for smoke clear it on a fixed run" {
  set_time_limit(120s)
  var drifts = 0
  for seed in 0..200 {
    drifts += expect_flues_clear_the_smoke(pillared_cabin(u64(seed)))
    drifts += expect_flues_clear_the_smoke(fitted_house(u64(seed)))
    drifts += expect_flues_clear_the_smoke(overhung_cabin(u64(seed)))
  }

  expect drifts >= 100
}
