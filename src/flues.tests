import ./cabins { grooved_hut, overhung_hut }
import ./room_types { RoomType }
import ./samples { at }
import ./shelter
import ./site { Site }

fn flues_for_drafts(site: Site) -> List<Flue> {
  shelter.judge(site, [RoomType { name: "nook", max_draft: 0 }]).rooms[0].checks[0].flues
}

test "a fire needs no flue if a filled hole would keep the wind off its other outlet" {
  var site = grooved_hut([at(2, 3, 0)])
  site.wind.speed = 19
  expect flues_for_drafts(site) == []

  site.wind.speed = 20  // Now even the lee is too strong.
  expect flues_for_drafts(site) == [Flue { fire: 0, blocks: [at(2, 3, 2)] }]
}

test "it does need one if that hole is left open for another fire" {
  expect flues_for_drafts(grooved_hut([at(2, 3, 0), at(2, 1, 0)]))
    == [Flue { fire: 0, blocks: [at(2, 3, 2)] }, Flue { fire: 1, blocks: [at(1, 1, 1)] }]
}

test "that other outlet may be a hole that only opens downward" {
  var site = overhung_hut()
  site.wind.speed = 19
  expect flues_for_drafts(site) == []

  site.wind.speed = 20
  expect flues_for_drafts(site) == [Flue { fire: 0, blocks: [at(3, 3, 3)] }]
}
