import ./samples { at, layout_of }

// The inlet and the speed of each draft into a room, in a wind of 8 m/s.
fn inlets(picture: Str, room: RoomNumber = 0) -> List<(Position, Speed)> {
  layout = layout_of(picture)
  Winds(layout, 800).drafts_into(layout, room).map(draft => (draft.inlet, draft.speed))
}

test "a draft is traced from beyond the map to the room" {
  layout = layout_of("""
    ... ...
    #.# ###
    #.# ###
    ### ###
    """)
  path = [at(1, -1, 0), at(1, 0, 0), at(1, 1, 0), at(1, 2, 0)]
  expect Winds(layout, 800).drafts_into(layout, 0)
    == [Draft { speed: 800, inlet: at(1, 1, 0), path }]
}

test "a leak in the lee is reported, even while a stronger draft leaves by it" {
  expect inlets("""
    #c# ###
    #.# ###
    #c# ###
    """)
    == [(at(1, 0, 0), 400), (at(1, 2, 0), 100)]
}

test "a windbreak takes the force out of a draft" {
  expect inlets("""
    .#. ...
    ... ...
    #c# ###
    #.# ###
    ### ###
    """)
    == [(at(1, 2, 0), 100)]
}

test "a draft goes on through an inner door, and doesn't come back" {
  picture = """
    #c# ###
    #.# ###
    #c# ###
    #.# ###
    ### ###
    """
  expect inlets(picture, 0) == [(at(1, 0, 0), 400)]
  expect inlets(picture, 1) == [(at(1, 2, 0), 180)]
}

test "a leak with a tight block behind it lets nothing in" {
  expect inlets("""
    ### ###
    #c# ###
    #.# ###
    ### ###
    """)
    .is_empty()
}

test "an inlet that touches two cells of a room is reported once" {
  expect inlets("""
    ##c# ####
    #.c# ####
    #..# ####
    #### ####
    """)
    == [(at(2, 1, 0), 200)]
}
