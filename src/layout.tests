import ./samples { at, cracked, layout_of }

test "a wall divides two rooms, even if it leaks" {
  layout = layout_of("""
    ###### ######
    #..c.# ######
    ###### ######
    """)
  expect layout.rooms == [[at(1, 1, 0), at(2, 1, 0)], [at(4, 1, 0)]]
  expect layout.at(at(2, 1, 0)) == :room(0)
  expect layout.at(at(3, 1, 0)) == :block(cracked)
  expect layout.at(at(4, 1, 0)) == :room(1)
  expect layout.at(at(4, 1, 2)) == :outdoors
}

test "cells that only share an edge are in different rooms" {
  layout = layout_of("""
    #### ####
    #.## ####
    ##.# ####
    #### ####
    """)
  expect layout.rooms == [[at(1, 1, 0)], [at(2, 2, 0)]]
}

test "two cellars that open into one loft are one room" {
  layout = layout_of("""
    ##### ##### #####
    #.#.# #...# #####
    ##### ##### #####
    """)
  expect layout.rooms == [[at(1, 1, 0), at(3, 1, 0), at(1, 1, 1), at(2, 1, 1), at(3, 1, 1)]]
}

test "a hole belongs to the outdoors" {
  layout = layout_of("""
    ### ###
    ..# ###
    ### ###
    """)
  expect layout.rooms == [[at(1, 1, 0)]]
  expect layout.at(at(0, 1, 0)) == :outdoors
}

test "solid rock and empty air have no rooms" { expect layout_of(each("#", ".")).rooms.is_empty() }
