import random
import ./building { Material }
import ./cabins { cabin }
import ./outdoors { Outdoors }
import ./samples { at, layout_of }

test "cloth and holes are no roof, unless there's one higher up" {
  layout = layout_of("""
    ###### ###### ...... ......
    #....# #~.~## ...... ...#..
    ###### ###### ...... ......
    """)
  expect bare_ceilings(layout, 0) == [at(1, 1, 1), at(2, 1, 1)]
}

test "a loft's floor isn't blamed for the roof above it" {
  layout = layout_of("""
    #### #### #### ####
    #..# #~.# #..# #~##
    #### #### #### ####
    """)
  expect bare_ceilings(layout, 0) == [at(1, 1, 3)]
}

test "a face has all the insulation between it and the outdoors or the ground" {
  layout = layout_of("""
    ##~### ######
    #..~.# ######
    #.#### ######
    """)
  found = faces(layout, 0)
  expect found.size == 10
  expect found.has(Face { block: at(0, 1, 0), outward: :west, insulation: 28, surroundings: :air })
  expect found.has(Face { block: at(2, 0, 0), outward: :north, insulation: 3, surroundings: :air })
  expect found.has(Face { block: at(1, 2, 0), outward: :south, insulation: 0, surroundings: :air })
  expect found.has(Face {
    block: at(3, 1, 0),
    outward: :east,
    insulation: 3 + 28,
    surroundings: :air,
  })

  expect found.has(Face {
    block: at(1, 1, -1),
    outward: :down,
    insulation: 8,
    surroundings: :ground,
  })
}

test "a face's layers are its blocks, and a hole or the ground that a room sees" {
  layout = layout_of("""
    ###### ###### ######
    #.~#.. ###### ######
    ###### ###### ######
    """)
  found = faces(layout, 0).map(face => layers(layout, face))
  expect found.has([at(2, 1, 0), at(3, 1, 0), at(5, 1, 0)])
  expect found.has([at(1, 1, 1), at(1, 1, 2)])
  expect found.has([at(1, 1, -1)])
}

test "a pillar loses no heat" {
  layout = layout_of("""
    ##### #####
    #...# #####
    #.~.# #####
    #...# #####
    ##### #####
    """)
  expect faces(layout, 0).size == 8 + 8 + 12
}

test "the faces that are foreseen for a mend are those of the mended building" {
  set_time_limit(120s)
  for seed in 0..200 {
    var rng = random.new(u64(seed))
    built = cabin(u64(seed)).building
    layout = Layout(built, Outdoors(built).enclosed_air(built))
    for room in 0..layout.rooms.size {
      before = faces(layout, room)
      blocks = before
        .flat_map(face => layers(layout, face))
        .filter(p => not built.is_ground(p) and rng.below(2) == 0)
      var mended = copy built
      for p in blocks {
        mended.cells.set(p, :block(Material { insulation: built.best_insulation }))
      }

      after = Layout(mended, Outdoors(mended).enclosed_air(mended))
      expect after.rooms == layout.rooms
      expect faces_once_mended(layout, before, Set.of(blocks)) == faces(after, room)
    }
  }
}
