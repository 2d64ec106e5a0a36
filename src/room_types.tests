import ./cabins { site_of }
import ./failures { Reason }
import ./samples { at }
import ./site { Site }
import ./space { Position }
import ./survey { Surveyed, surveyed }
import ./warmth { Temperatures }

const winter = Temperatures { air: -20, ground: 4 }
const any_room = RoomType { name: "shelter" }
const bed = Furnishing { kind: "bed", at: at(1, 1, 0) }
const heater = Furnishing { kind: "heater", at: at(2, 1, 0), heat: 150 }

const tight_hut = """
  #### ####
  #..# ####
  #### ####
  """

const poor_hut = """
  #c## ####
  #..c ##~#
  #### ####
  """

fn failures_of(
  room_type: RoomType,
  picture: Str,
  contents: [Furnishing] = [],
  outside: Temperatures = winter,
) -> List<Failure> {
  Surveyed { layout, airflow, rooms } =
    surveyed(Site { ..site_of(picture, copy contents), temperatures: outside })
  room_type.failures(rooms[0], contents, Blame(layout, airflow, rooms, contents, outside))
}

fn only(take reason: Reason, take blocks: List<Position> = []) -> List<Failure> {
  [Failure { reason, blocks }]
}

test "a room's size may be at either limit" {
  expect failures_of(RoomType { ..any_room, min_cells: 2, max_cells: 2 }, tight_hut) == []
  expect failures_of(RoomType { ..any_room, min_cells: 3 }, tight_hut) == only(:too_small(2, 3))
  expect failures_of(RoomType { ..any_room, max_cells: 1 }, tight_hut) == only(:too_large(2, 1))
}

test "furnishings are counted by kind" {
  dormitory = RoomType { ..any_room, needs: Map.of_pairs([("bed", 2)]), forbids: ["heater"] }
  expect failures_of(dormitory, tight_hut, [bed, bed]) == []
  expect failures_of(dormitory, tight_hut, [bed, heater])
    == only(:lacks("bed", 1, 2)) + [Failure { reason: :forbidden("heater"), furnishings: [1] }]
}

test "a roof and clear air are needed unless the type says otherwise" {
  fire = Furnishing { ..heater, smokes: true }
  expect failures_of(any_room, poor_hut, [fire])
    == only(:unroofed, [at(2, 1, 1)]) + only(:smoky, [at(2, 1, 1)])
  expect failures_of(RoomType { ..any_room, needs_roof: false, allows_smoke: true }, poor_hut, [
    fire,
  ]) == []
}

test "only the faces and the inlets that break the limit are blamed" {
  shed = RoomType { ..any_room, needs_roof: false }
  expect failures_of(RoomType { ..shed, min_insulation: 3, max_draft: 400 }, poor_hut) == []
  expect failures_of(RoomType { ..shed, min_insulation: 8, max_draft: 100 }, poor_hut)
    == only(:poorly_insulated(3, 8), [at(2, 1, 1)]) + only(:drafty(400, 100), [at(1, 0, 0)])
}

test "the cold is blamed on the strongest inlet and the thinnest faces" {
  warm_shed = RoomType { ..any_room, needs_roof: false, min_temperature: 18 }
  expect failures_of(warm_shed, poor_hut, [heater])
    == only(:too_cold(-13, 18), [at(1, 0, 0), at(2, 1, 1)])
}

test "a floor is only blamed for the cold while the ground is colder than the room" {
  bedroom = RoomType { ..any_room, min_temperature: 30 }
  floor = [at(1, 1, -1), at(2, 1, -1)]
  expect failures_of(bedroom, tight_hut, [heater]) == only(:too_cold(22, 30), copy floor)

  cellar = RoomType { ..any_room, min_temperature: 0 }
  [unheated] = failures_of(cellar, tight_hut.replace("#", "e")) else panic("expected one failure")
  expect unheated.blocks.size == 8 and not unheated.blocks.any(block => floor.has(block))
}

test "no block is blamed for a temperature that no wall could give" {
  earth_hut = tight_hut.replace("#", "e")
  expect failures_of(RoomType { ..any_room, min_temperature: 4 }, earth_hut)[0].blocks.size == 8
  expect failures_of(RoomType { ..any_room, min_temperature: 5 }, earth_hut)
    == only(:too_cold(-16, 5))

  summer = Temperatures { air: 28, ground: 4 }
  expect failures_of(
    RoomType { ..any_room, max_temperature: 4 },
    earth_hut,
    [],
    summer,
  )[0].blocks.size == 8
  expect failures_of(RoomType { ..any_room, max_temperature: 3 }, earth_hut, [], summer)
    == only(:too_warm(23, 3))
}

test "a block that's as good as any isn't blamed for the cold" {
  expect failures_of(RoomType { ..any_room, min_temperature: 0 }, tight_hut)
    == only(:too_cold(-10, 0))
}

test "if the thinnest face is too little to mend, the next thinnest are blamed with it" {
  cellar = RoomType { ..any_room, needs_roof: false, min_temperature: 0 }
  picture = """
    #~e# ####
    e..f ####
    #ee# ####
    """
  expect failures_of(cellar, picture) == only(:too_cold(-15, 0), [at(1, 0, 0)])
  mild = Temperatures { air: -4, ground: 1 }
  expect failures_of(cellar, picture, [], mild)
    == only(:too_cold(-3, 0), [at(1, 0, 0), at(1, 2, 0), at(0, 1, 0), at(2, 0, 0), at(2, 2, 0)])
}

test "too much warmth is blamed on the heaters, or else on what lets it in" {
  cellar = RoomType { ..any_room, needs_roof: false, max_temperature: 8 }
  expect failures_of(cellar, tight_hut, [bed, heater])
    == [Failure { reason: :too_warm(22, 8), furnishings: [1] }]
  expect failures_of(cellar, poor_hut, [], Temperatures { air: 20, ground: 4 })
    == only(:too_warm(18, 8), [at(1, 0, 0), at(2, 1, 1)])
}

test "a heater that's too weak to matter isn't blamed for the warmth" {
  cellar = RoomType { ..any_room, needs_roof: false, max_temperature: 8 }
  candle = Furnishing { ..heater, heat: 1 }
  expect failures_of(cellar, poor_hut, [candle], Temperatures { air: 20, ground: 4 })
    == only(:too_warm(18, 8), [at(1, 0, 0), at(2, 1, 1)])
}

test "a thin floor isn't blamed for the cold while a warm draft comes up through it" {
  // The lattice in the east wall leads nowhere, so it wouldn't keep the draft going.
  picture = """
    #?## #### ####
    #+## #.+# ####
    #### #### ####
    """
  sauna = RoomType { ..any_room, min_temperature: 40 }
  outside = Temperatures { air: 40, ground: -20 }
  expect failures_of(sauna, picture.replace("?", "#"), [], outside)
    == only(:too_cold(17, 40), [at(1, 1, 0)])
  expect failures_of(sauna, picture.replace("?", "c"), [], outside) == only(:too_cold(37, 40))
}
