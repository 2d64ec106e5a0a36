import ./samples { at, layout_of }

const two_rooms = """
  ##### #####
  #.#.# #####
  ##### #####
  """

test "a furnishing serves the room that it stands in, whichever way it faces" {
  bed = Furnishing { kind: "bed", at: at(3, 1, 0), facing: each(Compass.all) }
  expect by_room(layout_of(two_rooms), [bed, bed]) == [[], [0, 1]]
  expect strays(layout_of(two_rooms), [bed]).is_empty()
}

test "a stove in a shared wall serves only the room that it faces" {
  stove = Furnishing { kind: "stove", at: at(2, 1, 0) }
  layout = layout_of(two_rooms)
  expect by_room(layout, [Furnishing { ..stove, facing: :west }]) == [[0], []]
  expect by_room(layout, [Furnishing { ..stove, facing: :east }]) == [[], [0]]
}

test "a furnishing in a wall that faces no air is walled in" {
  stove = Furnishing { kind: "stove", at: at(2, 1, 0), facing: :north }
  expect strays(layout_of(two_rooms), [stove])
    == [Stray { furnishing: 0, reason: :walled_in(at(2, 0, 0)) }]
}

fn lamp(place: Position) -> Furnishing { Furnishing { kind: "lamp", at: place } }

test "with no facing, it serves a room from just the six blocks that touch it" {
  layout = layout_of("""
    ##### ##### ##### ##### #####
    ##### ##### ##### ##### #####
    ##### ##### ##.## ##### #####
    ##### ##### ##### ##### #####
    ##### ##### ##### ##### #####
    """)
  for p in layout.building.cells.bounds.positions() {
    if (p.x - 2).abs() + (p.y - 2).abs() + (p.z - 2).abs() <= 1 {
      expect by_room(layout, [lamp(p)]) == [[0]]
      expect strays(layout, [lamp(p)]).is_empty()
    } else {
      expect by_room(layout, [lamp(p)]) == [[]]
      expect strays(layout, [lamp(p)]) == [Stray { furnishing: 0, reason: :walled_in(p) }]
    }
  }
}

test "one in the ground under the map is walled in, though a room is right above it" {
  expect strays(layout_of(two_rooms), [lamp(at(1, 1, -1))])
    == [Stray { furnishing: 0, reason: :walled_in(at(1, 1, -1)) }]
}

test "of several rooms, it serves the largest, and in a tie the one above, or else the one below" {
  picture = """
    ####### ####### ####### #######
    ###.### ##.#..# ###.### #######
    ###b### ####### ###a### #######
    ####### ####### ####### #######
    """
  (above, below, served) =
    each((".", ".", at(3, 1, 2)), ("#", ".", at(3, 1, 0)), ("#", "#", at(4, 1, 1)))
  layout = layout_of(picture.replace("a", above).replace("b", below))
  expect lamp(at(3, 1, 1)).room(layout) is some(room) and layout.rooms[room].has(served)
}

test "rooms beside it only tie if they're the largest, and a room doesn't tie with itself" {
  layout = layout_of("""
    ###### ######
    #.#.## ######
    ##.### ######
    ##..## ######
    ###### ######
    """)
  expect lamp(at(2, 1, 0)).room(layout) == layout.room_at(at(2, 2, 0))
  expect by_room(layout_of("#### ####\n#..# ####\n#.## ####\n#### ####"), [lamp(at(2, 2, 0))])
    == [[0]]
}

test "a bed that's outdoors is traced through the wide opening, and not the nearer hole" {
  layout = layout_of("""
    #.## #### ####
    #..# #..# ####
    #..# #..# ####
    #..# #..# ####
    """)
  expect strays(layout, [Furnishing { kind: "bed", at: at(1, 1, 0) }]) == [
    Stray {
      furnishing: 0,
      reason: :outdoors([at(1, 1, 0), at(1, 2, 0), at(1, 3, 0), at(1, 4, 0)]),
    },
  ]
}

test "a furnishing on the roof or beyond the map is under the open sky" {
  place = each(at(1, 1, 2), at(-40, 7, 0))
  expect strays(layout_of(two_rooms), [Furnishing { kind: "bed", at: place }])
    == [Stray { furnishing: 0, reason: :outdoors([place]) }]
}
