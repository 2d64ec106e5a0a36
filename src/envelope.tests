import random
import ./building { Material }
import ./cabins { cabin, house }
import ./samples { at, layout_of }

test "cloth and holes are no roof, unless there's one higher up" {
  layout = layout_of("""
    ###### ###### ...... ......
    #....# #~.~## ...... ...#..
    ###### ###### ...... ......
    """)
  expect bare_ceilings(layout, 0) == [at(1, 1, 1), at(2, 1, 1)]
}

test "a loft's floor isn't blamed for the roof above it" {
  layout = layout_of("""
    #### #### #### ####
    #..# #~.# #..# #~##
    #### #### #### ####
    """)
  expect bare_ceilings(layout, 0) == [at(1, 1, 3)]
}

test "a face has all the insulation between it and the outdoors or the ground" {
  layout = layout_of("""
    ##~### ######
    #..~.# ######
    #.#### ######
    """)
  found = faces(layout, 0, :to_outside)
  expect found.size == 10
  expect found.has(Face { block: at(0, 1, 0), outward: :west, insulation: 28, surroundings: :air })
  expect found.has(Face { block: at(2, 0, 0), outward: :north, insulation: 3, surroundings: :air })
  expect found.has(Face { block: at(1, 2, 0), outward: :south, insulation: 0, surroundings: :air })
  expect found.has(Face {
    block: at(3, 1, 0),
    outward: :east,
    insulation: 3 + 28,
    surroundings: :air,
  })

  expect found.has(Face {
    block: at(1, 1, -1),
    outward: :down,
    insulation: 8,
    surroundings: :ground,
  })
}

test "a face's layers are its blocks, and a hole or the ground that a room sees" {
  layout = layout_of("""
    ###### ###### ######
    #.~#.. ###### ######
    ###### ###### ######
    """)
  found = faces(layout, 0, :to_outside).map(face => layers(layout, face))
  expect found.has([at(2, 1, 0), at(3, 1, 0), at(5, 1, 0)])
  expect found.has([at(1, 1, 1), at(1, 1, 2)])
  expect found.has([at(1, 1, -1)])
}

test "for heat, a face stops at the next room, and has the smallest leak on the way" {
  layout = layout_of("""
    ######### #########
    #.c+.+~.# #########
    ######### #########
    """)
  shared = faces(layout, 1, :to_next_room).filter(face => face.surroundings is :room(_))
  expect shared == [
    Face { block: at(5, 1, 0), outward: :east, insulation: 3, surroundings: :room(2), leak: 0 },
    Face { block: at(3, 1, 0), outward: :west, insulation: 18, surroundings: :room(0), leak: 50 },
  ]

  expect shared.map(face => layers(layout, face))
    == [[at(5, 1, 0), at(6, 1, 0)], [at(3, 1, 0), at(2, 1, 0)]]
}

test "a room passes heat to a closet in its middle, though those faces never reach the outside" {
  layout = layout_of("""
    ####### #######
    #.....# #######
    #.###.# #######
    #.#.#.# #######
    #.###.# #######
    #.....# #######
    ####### #######
    """)
  expect faces(layout, 0, :to_next_room).count(face => face.surroundings == :room(1)) == 4
  expect faces(layout, 0, :to_next_room).size == faces(layout, 0, :to_outside).size + 4
}

test "a pillar loses no heat" {
  layout = layout_of("""
    ##### #####
    #...# #####
    #.~.# #####
    #...# #####
    ##### #####
    """)
  expect faces(layout, 0, :to_outside).size == 8 + 8 + 12
}

test "a mend changes just the faces that are foreseen, in every room" {
  set_time_limit(120s)
  var joined = 0
  for seed in 0..600 {
    var rng = random.new(u64(seed))
    built = (if seed % 3 == 0 { cabin(u64(seed / 3)) } else { house(u64(seed)) }).building
    layout = Layout(built)
    before = List.filled_by(layout.rooms.size, room => faces(layout, room, :to_next_room))
    blocks = before
      .flat_map(of_room => of_room.flat_map(face => layers(layout, face)))
      .filter(p => not built.is_ground(p) and rng.below(2 + seed % 2 * 2) == 0)
    var mended = copy built
    for p in blocks {
      mended.cells.set(p, :block(Material { insulation: built.best_insulation }))
    }

    after = Layout(mended)
    expect after.rooms == layout.rooms
    changes = faces_through(layout, Set.of(blocks))
    for room in 0..layout.rooms.size {
      own = changes.filter(change => change.room == room)
      gone = own.filter_map(change => change.before)
      foreseen =
        before[room].filter(face => not gone.has(face)) + own.filter_map(change => change.after)
      found = faces(after, room, :to_next_room)
      expect foreseen.size == found.size and Set.of(foreseen) == Set.of(found)
      expect Set.of(gone).size == gone.size and gone.all(face => before[room].has(face))
    }

    joined += changes.count(change => {
      change.before?.surroundings == :air and change.after?.surroundings is some(:room(_))
    })
  }

  expect joined >= 20
}
