import ./cabins {
  cabin_types, grooved_hut, overhung_cabin, overhung_hut, site_of, stove, vented_cabin,
}
import ./mending { with_blocks }
import ./room_types { RoomType }
import ./samples { at, flue, log }
import ./shelter { judge }
import ./site { Site }

fn flues_for_drafts(site: Site) -> List<Flue> {
  judge(site, [RoomType { name: "nook", max_draft: 0 }]).rooms[0].checks[0].flues
}

// Rule 7. Returns how many fires were said to need a flue.
fn expect_advised_flues_work(take site: Site) -> Int {
  site.wind.speed = 0
  checks = judge(site, cabin_types).rooms.flat_map(room => room.checks)
  for check in checks.filter(check => not check.flues.is_empty()) {
    filled = with_blocks(site, check.failures.flat_map(failure => failure.blocks), log)
    for advice in check.flues {
      left = judge(with_blocks(filled, advice.blocks, flue), []).rooms.flat_map(room => room.smoke)
      expect left.all(smoke => smoke.fire != advice.fire)
    }
  }

  checks.sum(check => check.flues.size)
}

test "a fire needs no flue if a filled hole would keep the wind off its other outlet" {
  var site = grooved_hut([at(2, 3, 0)])
  site.wind.speed = 19
  expect flues_for_drafts(site) == []

  site.wind.speed = 20  // Now even the lee is too strong.
  expect flues_for_drafts(site) == [Flue { fire: 0, blocks: [at(2, 3, 2)] }]
}

test "it does need one if that hole is left open for another fire" {
  expect flues_for_drafts(grooved_hut([at(2, 3, 0), at(2, 1, 0)]))
    == [Flue { fire: 0, blocks: [at(2, 3, 2)] }, Flue { fire: 1, blocks: [at(1, 1, 1)] }]
}

test "that other outlet may be a hole that only opens downward" {
  var site = overhung_hut()
  site.wind.speed = 19
  expect flues_for_drafts(site) == []

  site.wind.speed = 20
  expect flues_for_drafts(site) == [Flue { fire: 0, blocks: [at(3, 3, 3)] }]
}

test "a hole that's too thin is said to need a flue" {
  site = site_of("### ### ###\n#.# #.# #.#\n### ### ###", [stove(at(1, 1, 0))])
  vault = RoomType { name: "vault", needs_roof: false, min_insulation: 40 }
  check = judge(site, [vault]).rooms[0].checks[0]
  expect check.failures.map(failure => failure.reason) == [:too_thin(0, 40)]
  expect check.flues.map(advice => advice.blocks) == [[at(1, 1, 2)]]
}

test "in a calm, flues where they're advised let the smoke out" (seed: u64) {
  _ = expect_advised_flues_work(overhung_cabin(seed))
}

test "in a calm, flues where they're advised let the smoke out on a fixed run" {
  set_time_limit(120s)
  var named = 0
  for seed in 0..150 {
    named += expect_advised_flues_work(vented_cabin(u64(seed)))
    named += expect_advised_flues_work(overhung_cabin(u64(seed)))
  }

  expect named >= 200
}
