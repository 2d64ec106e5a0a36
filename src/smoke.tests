import ./samples { at, drawn, flue, layout_of }

const stove = Furnishing { kind: "stove", at: at(1, 1, 0), smokes: true }

fn smoke_in(picture: Str, wind: Speed = 800, fire: Furnishing = stove) -> List<List<Smoke>> {
  layout = layout_of(picture)
  by_room(layout, Airflow(layout, wind, :through_rooms), [fire])
}

fn because(cause: Cause, block: Position) -> List<Smoke> { [Smoke { fire: 0, cause, block }] }

test "smoke leaves by a flue or a hole, but not by a crack" {
  picture = """
    #### #### ####
    #..# #..# ##?#
    #### #### ####
    """
  expect smoke_in(picture.replace("?", each("f", "."))) == [[]]
  expect smoke_in(picture.replace("?", each("#", "c"))) == [because(:trapped, at(1, 1, 2))]
}

test "smoke doesn't sink to a vent at the fire's own level" {
  expect smoke_in("""
    ### ### ###
    #.f #.# ###
    ### ### ###
    """)
    == [because(:trapped, at(1, 1, 2))]
}

test "a strong wind blows smoke back through an outlet that faces it" {
  picture = """
    ### #?# ###
    #.# #.# ###
    ### ### ###
    """.replace("?", each("f", "."))
  expect smoke_in(picture, 499) == [[]]
  expect smoke_in(picture, 500) == [because(:blown_back, at(1, 0, 1))]
}

test "an outlet in the lee works in a storm" {
  expect smoke_in(
    """
      ### ### ###
      #.# #.# ###
      ### #f# ###
      """,
    3000,
  ) == [[]]
}

test "a stove in a wall can use a flue in that wall" {
  picture = """
    #### #### ####
    ##.# #f.# #f##
    #### #### ####
    """
  expect smoke_in(picture, fire: Furnishing { ..stove, facing: :east }) == [[]]
}

test "trapped smoke drifts into the room above, and not the one below" {
  picture = """
    ### ### ### ### ### ###
    #.# #+# #.# #+# #.# ###
    ### ### ### ### ### ###
    """
  expect smoke_in(picture, fire: Furnishing { ..stove, at: at(1, 1, 2) })
    == [[], because(:trapped, at(1, 1, 5)), because(:drifts_in, at(1, 1, 3))]
}

test "a fire in a room's floor smokes into that room" {
  picture = """
    #### #### ####
    ##.# #.## ####
    #### #### ####
    """
  expect smoke_in(picture, fire: Furnishing { ..stove, facing: :east })
    == [because(:trapped, at(2, 1, 1)), because(:in_floor, at(1, 1, 0))]
}

test "a fire in a pillar can use a flue above it or above any side, but not above a corner" {
  var building = drawn("""
    ##### #####
    #...# #####
    #.#.# #####
    #...# #####
    ##### #####
    """)
  vent = at(each(1..4), each(1..4), 1)
  building.cells.set(vent, :block(flue))
  layout = Layout(building)
  fire = Furnishing { ..stove, at: at(2, 2, 0) }
  expect by_room(layout, Airflow(layout, 0, :through_rooms), [fire])
    == if vent.x == 2 or vent.y == 2 { [[]] } else { [because(:trapped, at(2, 1, 1))] }
}

test "a fire with no facing can't use a flue above a room that it doesn't serve" {
  picture = """
    ###### ######
    #..#.# ####f#
    ###### ######
    """
  expect smoke_in(picture, fire: Furnishing { ..stove, at: at(3, 1, 0) })
    == [because(:trapped, at(2, 1, 1)), []]
}

test "a fire in a ceiling smokes into the open air above its block, or else is trapped" {
  picture = """
    ### ### ???
    #.# ### ???
    ### ### ???
    """
  fire = Furnishing { ..stove, at: at(1, 1, 1) }
  expect smoke_in(picture.replace("?", "."), fire: fire) == [[]]
  expect smoke_in(picture.replace("?", "#"), fire: fire) == [because(:trapped, at(1, 1, 1))]
}

test "smoke passes through a hole that only opens downward as it does through a flue" {
  picture = """
    ..### ..### #n### #####
    ..#.# ..#.# #?..# #####
    ..### ..### #s### #####
    ..### ..### ##### #####
    ..### ..### ##### #####
    """.replace("?", each(".", "f"))
  fire = Furnishing { ..stove, at: at(3, 1, 0) }
  with_hole_beyond = picture.replace("n", ".").replace("s", "#")
  expect smoke_in(with_hole_beyond, 499, fire) == [[]]
  expect smoke_in(with_hole_beyond, 500, fire) == [because(:blown_back, at(1, 1, 2))]
  expect smoke_in(picture.replace("n", "#").replace("s", each("#", ".")), 0, fire)
    == [because(:trapped, at(3, 1, 3))]
}

test "smoke drifts into another room through a hole that only opens downward" {
  picture = """
    ..### ..### ##### ##### #####
    ..#.# ..#.# #...# #.### #####
    ..### ..### ##### ##### #####
    """
  expect smoke_in(picture, fire: Furnishing { ..stove, at: at(3, 1, 0) })
    == [because(:trapped, at(3, 1, 3)), because(:drifts_in, at(1, 1, 2))]
}

test "a fire outdoors bothers nobody" {
  expect smoke_in("### ###\n#.# ###\n### ###", fire: Furnishing { ..stove, at: at(1, 1, 2) })
    == [[]]
}
