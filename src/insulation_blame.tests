import ./building { Material }
import ./cabins { clad, house, hut_with, site_of, stove, vented_cabin }
import ./mending { can_be_improved, improvable_blocks, judged_again, with_blocks }
import ./room_types { RoomType }
import ./samples { at }
import ./shelter { judge }
import ./site { Site }

// Returns how many rooms were cured.
fn expect_poor_insulation_is_curable(site: Site, least: Size) -> Int {
  best = Material { insulation: site.building.best_insulation }
  vault = RoomType { name: "vault", needs_roof: false, allows_smoke: true, min_insulation: least }
  var cured = 0
  for room in judge(site, [vault]).rooms {
    failures = room.checks[0].failures
    poor = failures.first_where(failure => failure.reason is :poorly_insulated(_, _)) else continue
    expect poor.blocks.all(p => can_be_improved(site.building, p))
    if failures.size > 1 { continue }
    mended = with_blocks(site, poor.blocks, best)
    expect judged_again(room, mended, [vault]).verdict.room_type == "vault"
    cured += 1
  }

  cured
}

test "a weak outer layer is blamed for poor insulation, and not the log inside it" {
  vault = RoomType { name: "vault", min_insulation: 40 }
  expect judge(hut_with("~."), [vault]).rooms[0].checks[0].failures
    == [Failure { reason: :poorly_insulated(31, 40), blocks: [at(4, 2, 2)] }]
}

test "a face is only too thin once its best mend falls short" {
  least = each(56, 57)
  vault = RoomType { name: "vault", min_insulation: least }
  failure = judge(hut_with("~."), [vault]).rooms[0].checks[0].failures[0]
  expect failure.reason == if least == 56 { :poorly_insulated(31, 56) } else { :too_thin(31, 57) }
  expect failure.blocks.has(at(4, 2, 2)) == (least == 56)
  expect failure.blocks.has(at(3, 2, 2)) == (least == 57)
}

test "a hole isn't too thin if the block behind it makes up the rest once it's plugged" {
  site = site_of("#### ##..\n#..# ##..\n#### ##..", [])
  vault = RoomType { name: "vault", min_insulation: 56 }
  failures = judge(site, [vault]).rooms[0].checks[0].failures
  expect failures[0] == Failure { reason: :poorly_insulated(0, 56), blocks: [at(2, 1, 0)] }
  expect failures[1].reason == :too_thin(8, 56) and not failures[1].blocks.has(at(2, 1, 0))
}

test "a hole isn't too thin for any limit if the face would look back into the room once it's plugged" {
  site = site_of(
    """
      ###### ##..##
      #..#.# ##..##
      #.##.# ######
      #....# ######
      ###### ######
      """,
    [],
  )
  vault = RoomType { name: "vault", min_insulation: 1000 }
  expect judge(site, [vault]).rooms[0].checks[0].failures[0]
    == Failure { reason: :poorly_insulated(0, 1000), blocks: [at(2, 1, 0)] }
}

test "a flue that's in use is only blamed for poor insulation if the other layers aren't enough" {
  site = site_of("### ### ### ###\n#.# #.# #f# #+#\n### ### ### ###", [stove(at(1, 1, 0))])
  least = each(46, 47)
  vault = RoomType { name: "vault", min_insulation: least }
  check = judge(site, [vault]).rooms[0].checks[0]
  expect check.failures[0].reason == :poorly_insulated(18, least)
  expect check.failures[0].blocks.has(at(1, 1, 2)) == (least == 47)
}

test "poor insulation that better blocks could cure is cured by mending the blamed ones" {
  set_time_limit(120s)
  var cured = 0
  for seed in 0..150 {
    site = clad(u64(seed))
    best = Material { insulation: site.building.best_insulation }
    vault = RoomType { name: "vault", needs_roof: false, min_insulation: best.insulation + 10 }
    rebuilt = judge(with_blocks(site, improvable_blocks(site.building), best), [vault]).rooms
    for number, room in judge(site, [vault]).rooms {
      if rebuilt[number].verdict.room_type is none { continue }
      failure = room.checks[0].failures.first() else continue
      expect failure.blocks.all(p => can_be_improved(site.building, p))
      mended = with_blocks(site, failure.blocks, best)
      expect judged_again(room, mended, [vault]).verdict.room_type == "vault"
      cured += 1
    }
  }

  expect cured >= 50
}

test "whatever the limit, mending what's blamed cures a room that's only poorly insulated" {
  set_time_limit(120s)
  var cured = 0
  for seed in 0..150 {
    least = Size(20 + seed % 60)
    for site in [clad(u64(seed)), house(u64(seed)), vented_cabin(u64(seed))] {
      cured += expect_poor_insulation_is_curable(site, least)
    }
  }

  expect cured >= 100
}
