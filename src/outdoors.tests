import ./samples { drawn }

fn enclosed_count(picture: Str) -> Int {
  building = drawn(picture)
  enclosed = Outdoors(building).enclosed_air(building)
  building.cells.bounds.positions().count(p => enclosed.at(p))
}

test "an empty doorway is a hole, and leaves the room enclosed" {
  expect enclosed_count("""
    #### #### ####
    #..# #..# ####
    #..# #..# ####
    #.## #.## ####
    """)
    == 8
}

test "an opening of two by two lets the outdoors in" {
  expect enclosed_count("""
    #### #### ####
    #..# #..# ####
    #..# #..# ####
    #..# #..# ####
    """)
    == 0
}

test "walls with no roof enclose nothing" {
  expect enclosed_count("""
    #### ####
    #..# #..#
    #..# #..#
    #### ####
    """)
    == 0
}

test "a block that's missing from a stepped roof is a hole" {
  expect enclosed_count("""
    ##### .###. ..#..
    #...# .#.#. ..#..
    #...# ...#. ..#..
    #...# .#.#. ..#..
    ##### .###. ..#..
    """)
    == 12
}

test "a recess, a short alley and the air under the eaves are outdoors" {
  expect enclosed_count("""
    #.#.#. #.#.#. ######
    ###.#. ###.#. ######
    """)
    == 0
}
