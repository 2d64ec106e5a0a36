import ./samples { at, layout_of }

fn strays_in(layout: Layout, furnishings: [Furnishing]) -> List<Stray> {
  strays(layout, Outdoors(layout.building), furnishings)
}

const two_rooms = """
  ##### #####
  #.#.# #####
  ##### #####
  """

test "a furnishing serves the room that it stands in, whichever way it faces" {
  bed = Furnishing { kind: "bed", at: at(3, 1, 0), facing: each(Compass.all) }
  expect by_room(layout_of(two_rooms), [bed, bed]) == [[], [0, 1]]
  expect strays_in(layout_of(two_rooms), [bed]).is_empty()
}

test "a stove in a shared wall serves only the room that it faces" {
  stove = Furnishing { kind: "stove", at: at(2, 1, 0) }
  layout = layout_of(two_rooms)
  expect by_room(layout, [Furnishing { ..stove, facing: :west }]) == [[0], []]
  expect by_room(layout, [Furnishing { ..stove, facing: :east }]) == [[], [0]]
}

test "a furnishing in a wall that faces no air is walled in" {
  stove = Furnishing { kind: "stove", at: at(2, 1, 0) }
  expect strays_in(layout_of(two_rooms), [stove, Furnishing { ..stove, facing: :north }]) == [
    Stray { furnishing: 0, reason: :walled_in(at(2, 1, 0)) },
    Stray { furnishing: 1, reason: :walled_in(at(2, 0, 0)) },
  ]
}

test "a bed that's outdoors is traced through the wide opening, and not the nearer hole" {
  layout = layout_of("""
    #.## #### ####
    #..# #..# ####
    #..# #..# ####
    #..# #..# ####
    """)
  expect strays_in(layout, [Furnishing { kind: "bed", at: at(1, 1, 0) }]) == [
    Stray {
      furnishing: 0,
      reason: :outdoors([at(1, 1, 0), at(1, 2, 0), at(1, 3, 0), at(1, 4, 0)]),
    },
  ]
}

test "a furnishing on the roof or beyond the map is under the open sky" {
  place = each(at(1, 1, 2), at(-40, 7, 0))
  expect strays_in(layout_of(two_rooms), [Furnishing { kind: "bed", at: place }])
    == [Stray { furnishing: 0, reason: :outdoors([place]) }]
}
