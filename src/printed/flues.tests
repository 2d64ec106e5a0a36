// What the command says about the flues that fires need.
import server/scenarios
import ../main {
  bedroom, bedroom_rules, building_file, printed, rules_file, stove_and_bed, with_tool,
}

const with_smoke_hole: Str = """
  ##### ##### ttttt
  #...# #...# t.ttt
  #...# w...# ttttt
  #...# #...# ttttt
  ##D## ##D## ttttt
  """

test "a smoke hole that's blamed is said to need a flue" with scenarios {
  with_tool(() => {
    building = building_file(with_smoke_hole)
    expect printed(bedroom_rules, building) == """
      Wind from the north at 4 m/s, air -20 °C, ground 4 °C

      Room 1: no type, cold (9 °C)
        18 cells, starting at (1,1,0)
        Has stove at (1,1,0), bed at (3,3,0)
        Draft of 100 cm/s through the hole at (1,1,2): from (1,1,3), 2 down
        Draft of 5 cm/s through the door at (2,4,0): from (2,5,0), 2 north
        Draft of 5 cm/s through the door at (2,4,1): from (2,5,1), 2 north
        Doesn't count as bedroom:
          - snow gets in from above
              hole at (1,1,2)
          - poorly insulated: 0 at worst, and it needs 8
              hole at (1,1,2)
          - drafty: 100 cm/s, over the limit of 50
              hole at (1,1,2)
          - too cold: 9 °C, and it needs 16
              hole at (1,1,2)
          Use a flue at (1,1,2): the stove at (1,1,0) needs that way out

      """
  })
}

test "the top of an open chimney is said to need a flue" with scenarios {
  with_tool(() => {
    building = building_file("""
      ##### ##### ttttt .#... .#...
      #...# #...# t.ttt #.#.. #.#..
      #...# w...# ttttt .#... .#...
      #...# #...# ttttt ..... .....
      ##D## ##D## ttttt ..... .....
      """)
    expect printed(bedroom_rules, building) == """
      Wind from the north at 4 m/s, air -20 °C, ground 4 °C

      Room 1: no type, cold (8 °C)
        20 cells, starting at (1,1,0)
        Has stove at (1,1,0), bed at (3,3,0)
        Draft of 100 cm/s through the hole at (1,1,4): from (1,1,5), 2 down
        Draft of 5 cm/s through the door at (2,4,0): from (2,5,0), 2 north
        Draft of 5 cm/s through the door at (2,4,1): from (2,5,1), 2 north
        Doesn't count as bedroom:
          - snow gets in from above
              hole at (1,1,4)
          - poorly insulated: 0 at worst, and it needs 8
              hole at (1,1,4)
          - drafty: 100 cm/s, over the limit of 50
              hole at (1,1,4)
          - too cold: 8 °C, and it needs 16
              hole at (1,1,4)
          Use a flue at (1,1,4): the stove at (1,1,0) needs that way out

      """
  })
}

test "a working flue that's blamed for poor insulation is said to need a flue" with scenarios {
  with_tool(() => {
    building = building_file(with_smoke_hole.replace("t.t", "tft"))
    rules = rules_file(bedroom.replace(`"min_insulation": 8`, `"min_insulation": 13`))
    expect printed(rules, building) == """
      Wind from the north at 4 m/s, air -20 °C, ground 4 °C

      Room 1: no type, warm (22 °C)
        18 cells, starting at (1,1,0)
        Has stove at (1,1,0), bed at (3,3,0)
        Draft of 5 cm/s through the door at (2,4,0): from (2,5,0), 2 north
        Draft of 5 cm/s through the door at (2,4,1): from (2,5,1), 2 north
        Doesn't count as bedroom:
          - poorly insulated: 8 at worst, and it needs 13
              earth at (1,1,-1) (2,1,-1) (3,1,-1) (1,2,-1) (2,2,-1) (3,2,-1) and 3 more
              door at (2,4,0) (2,4,1)
              window at (0,2,1)
              flue at (1,1,2)
          Use a flue at (1,1,2): the stove at (1,1,0) needs that way out

      """
  })
}

test "a flue is only blamed for poor insulation if mending the grate over it isn't enough"
    with scenarios {
  with_tool(() => {
    building = building_file(
      """
        ##### ##### ttttt .....
        ##### ##### ttttt .....
        ##.## ##.## ttftt ..g..
        ##### ##### ttttt .....
        ##### ##### ttttt .....
        """,
      `{"kind": "stove", "at": [2, 2, 0]}`,
      speed: 0,
      air: -8,
    )
    rules = rules_file(
      `{"name": "vault", "min_insulation": 48}, {"name": "den", "min_insulation": 47}`,
      `"grate": {"symbol": "g", "insulation": 0, "leak": 100, "vents_smoke": true}`,
    )
    expect printed(rules, building) == """
      Wind from the north at 0 m/s, air -8 °C, ground 4 °C

      Room 1: no type, hot (221 °C)
        2 cells, starting at (2,2,0)
        Has stove at (2,2,0)
        Doesn't count as vault:
          - poorly insulated: 12 at worst, and it needs 48
              flue at (2,2,2)
              grate at (2,2,3)
          - too thin: 8 at worst, and it needs 48, so build it thicker
              earth at (2,2,-1)
          Use a flue at (2,2,2) (2,2,3): the stove at (2,2,0) needs that way out
        Doesn't count as den:
          - poorly insulated: 12 at worst, and it needs 47
              grate at (2,2,3)
          - too thin: 8 at worst, and it needs 47, so build it thicker
              earth at (2,2,-1)
          Use a flue at (2,2,3): the stove at (2,2,0) needs that way out

      """
  })
}

test "a stove in a wall is said to need a flue" with scenarios {
  with_tool(() => {
    building = building_file(
      """
        ##### ##### ttttt
        #...# #...# t.ttt
        #...# w...# ttttt
        #...# #...# ttttt
        ##D## ##D## ttttt
        """,
      `{"kind": "stove", "at": [1, 0, 0]}, {"kind": "bed", "at": [3, 3, 0]}`,
      air: -8,
    )
    expect printed(bedroom_rules, building) == """
      Wind from the north at 4 m/s, air -8 °C, ground 4 °C

      Room 1: no type, warm (18 °C)
        18 cells, starting at (1,1,0)
        Has stove at (1,0,0), bed at (3,3,0)
        Draft of 100 cm/s through the hole at (1,1,2): from (1,1,3), 2 down
        Draft of 5 cm/s through the door at (2,4,0): from (2,5,0), 2 north
        Draft of 5 cm/s through the door at (2,4,1): from (2,5,1), 2 north
        Doesn't count as bedroom:
          - snow gets in from above
              hole at (1,1,2)
          - poorly insulated: 0 at worst, and it needs 8
              hole at (1,1,2)
          - drafty: 100 cm/s, over the limit of 50
              hole at (1,1,2)
          Use a flue at (1,1,2): the stove at (1,0,0) needs that way out

      """
  })
}

test "each fire is told of its own shortest way out, and not of the empty doorway" with scenarios {
  with_tool(() => {
    building = building_file(
      with_smoke_hole.replace("D", "."),
      stove_and_bed + `, {"kind": "stove", "at": [2, 1, 0]}`,
      air: -30,
    )
    expect printed(bedroom_rules, building) == """
      Wind from the north at 4 m/s, air -30 °C, ground 4 °C

      Room 1: no type, chilly (13 °C)
        18 cells, starting at (1,1,0)
        Has stove at (1,1,0), bed at (3,3,0), stove at (2,1,0)
        Draft of 100 cm/s through the hole at (2,4,0): from (2,5,0), 2 north
        Draft of 100 cm/s through the hole at (1,1,2): from (1,1,3), 2 down
        Draft of 100 cm/s through the hole at (2,4,1): from (2,5,1), 2 north
        Doesn't count as bedroom:
          - snow gets in from above
              hole at (1,1,2)
          - poorly insulated: 0 at worst, and it needs 8
              hole at (2,4,0) (2,4,1) (1,1,2)
          - drafty: 100 cm/s, over the limit of 50
              hole at (2,4,0) (2,4,1) (1,1,2)
          - too cold: 13 °C, and it needs 16
              hole at (2,4,0) (2,4,1) (1,1,2)
          Use a flue at (1,1,2): the stove at (1,1,0) needs that way out
          Use a flue at (1,1,2): the stove at (2,1,0) needs that way out

      """
  })
}

test "a room is told of the flue that the stove next door needs" with scenarios {
  with_tool(() => {
    building = building_file(
      """
        ######### ######### ttttttttt
        #...#...# #...f...# tttttt.tt
        #...D...# #...D...# ttttttttt
        #...#...# #...#...# ttttttttt
        ##D###### ##D###### ttttttttt
        """,
      stove_and_bed.replace("[3, 3, 0]", "[7, 3, 0]"),
    )
    expect printed(bedroom_rules, building) == """
      Wind from the north at 4 m/s, air -20 °C, ground 4 °C

      Room 1: no type, warm (19 °C)
        18 cells, starting at (1,1,0)
        Has stove at (1,1,0)
        Draft of 5 cm/s through the door at (2,4,0): from (2,5,0), 2 north
        Draft of 5 cm/s through the door at (2,4,1): from (2,5,1), 2 north
        Draft of 3 cm/s through the door at (4,2,0): from (6,1,3), 2 down, 1 south, 1 west, 1 down, 2 west
        Draft of 3 cm/s through the door at (4,2,1): from (6,1,3), 2 down, 1 south, 3 west
        Loses 195 W to room 2
        Doesn't count as bedroom: it has no bed

      Room 2: no type, freezing (-5 °C)
        18 cells, starting at (5,1,0)
        Has bed at (7,3,0)
        Draft of 100 cm/s through the hole at (6,1,2): from (6,1,3), 2 down
        Gains 195 W from room 1
        Doesn't count as bedroom:
          - snow gets in from above
              hole at (6,1,2)
          - poorly insulated: 0 at worst, and it needs 8
              hole at (6,1,2)
          - drafty: 100 cm/s, over the limit of 50
              hole at (6,1,2)
          - too cold: -5 °C, and it needs 16
              hole at (6,1,2)
          Use a flue at (6,1,2): the stove at (1,1,0) needs that way out

      """
  })
}

test "a fire that would keep another way out needs no flue" with scenarios {
  with_tool(() => {
    building = building_file("""
      ##### ##### ttttt
      #...# #...# t.ttt
      #...# w...# ttttt
      #...# #...# tttft
      ##D## ##D## ttttt
      """)
    expect printed(bedroom_rules, building) == """
      Wind from the north at 4 m/s, air -20 °C, ground 4 °C

      Room 1: no type, cold (9 °C)
        18 cells, starting at (1,1,0)
        Has stove at (1,1,0), bed at (3,3,0)
        Draft of 100 cm/s through the hole at (1,1,2): from (1,1,3), 2 down
        Draft of 5 cm/s through the door at (2,4,0): from (2,5,0), 2 north
        Draft of 5 cm/s through the door at (2,4,1): from (2,5,1), 2 north
        Doesn't count as bedroom:
          - snow gets in from above
              hole at (1,1,2)
          - poorly insulated: 0 at worst, and it needs 8
              hole at (1,1,2)
          - drafty: 100 cm/s, over the limit of 50
              hole at (1,1,2)
          - too cold: 9 °C, and it needs 16
              hole at (1,1,2)

      """
  })
}

test "a fire whose smoke is blown back already needs no flue" with scenarios {
  with_tool(() => {
    building = building_file(
      """
        ##### #.### ttttt
        #...# #...# ttttt
        #...# w...# ttttt
        #...# #...# ttttt
        ##D## ##D## ttttt
        """,
      speed: 6,
    )
    expect printed(bedroom_rules, building) == """
      Wind from the north at 6 m/s, air -20 °C, ground 4 °C

      Room 1: no type, freezing (-4 °C)
        18 cells, starting at (1,1,0)
        Has stove at (1,1,0), bed at (3,3,0)
        Draft of 600 cm/s through the hole at (1,0,1): from (1,-1,1), 2 south
        Draft of 7 cm/s through the door at (2,4,0): from (2,5,0), 2 north
        Draft of 7 cm/s through the door at (2,4,1): from (2,5,1), 2 north
        Smoke from the stove at (1,1,0) is blown back at the hole at (1,0,1)
        Doesn't count as bedroom:
          - poorly insulated: 0 at worst, and it needs 8
              hole at (1,0,1)
          - drafty: 600 cm/s, over the limit of 50
              hole at (1,0,1)
          - smoky
              hole at (1,0,1)
          - too cold: -4 °C, and it needs 16
              hole at (1,0,1)

      """
  })
}

test "a long flue's places are listed in reading order, and counted after the sixth"
    with scenarios {
  with_tool(() => {
    building = building_file(
      """
        ########### ########### ttttttttttt
        ########.## vvvvvvvv.## ttttttttttt
        ########### ########### ttttttttttt
        """,
      `{"kind": "stove", "at": [8, 1, 0]}, {"kind": "bed", "at": [8, 1, 0]}`,
    )
    rules = rules_file(
      bedroom.replace(`"min_insulation": 8`, `"min_insulation": 270`),
      `"vent": {"symbol": "v", "insulation": 0, "leak": 1, "sheds_snow": true, "vents_smoke": true}`,
    )
    expect printed(rules, building).lines().last()
      == "    Use a flue at (0,1,1) (1,1,1) (2,1,1) (3,1,1) (4,1,1) (5,1,1) and 2 more: "
        + "the stove at (8,1,0) needs that way out"
  })
}

test "--json lists the flues last in each check" with scenarios {
  with_tool(() => {
    expect printed(bedroom_rules, building_file(with_smoke_hole), "--json")
      == [
        `{"rooms":[{"verdict":{"comfort":"cold","temperature":9},`,
        `"cells":[[1,1,0],[2,1,0],[3,1,0],[1,2,0],[2,2,0],[3,2,0],[1,3,0],[2,3,0],[3,3,0],`,
        `[1,1,1],[2,1,1],[3,1,1],[1,2,1],[2,2,1],[3,2,1],[1,3,1],[2,3,1],[3,3,1]],`,
        `"furnishings":[0,1],"drafts":[`,
        `{"speed":100,"inlet":[1,1,2],"path":[[1,1,3],[1,1,2],[1,1,1]]},`,
        `{"speed":5,"inlet":[2,4,0],"path":[[2,5,0],[2,4,0],[2,3,0]]},`,
        `{"speed":5,"inlet":[2,4,1],"path":[[2,5,1],[2,4,1],[2,3,1]]}],`,
        `"smoke":[],"checks":[{"room_type":"bedroom","failures":[`,
        `{"reason":"unroofed","blocks":[[1,1,2]],"furnishings":[]},`,
        `{"reason":{"poorly_insulated":[0,8]},"blocks":[[1,1,2]],"furnishings":[]},`,
        `{"reason":{"drafty":[100,50]},"blocks":[[1,1,2]],"furnishings":[]},`,
        `{"reason":{"too_cold":[9,16]},"blocks":[[1,1,2]],"furnishings":[]}],`,
        `"flues":[{"fire":0,"blocks":[[1,1,2]]}]}],"neighbors":[]}],"strays":[]}`,
        "\n",
      ].join("")
  })
}

test "a type that's dismissed in one line only has its flues in the JSON" with scenarios {
  with_tool(() => {
    building = building_file(with_smoke_hole, `{"kind": "stove", "at": [1, 1, 0]}`)
    expect printed(bedroom_rules, building).ends_with("Doesn't count as bedroom: it has no bed\n")
    expect printed(bedroom_rules, building, "--json")
      .contains(`"flues":[{"fire":0,"blocks":[[1,1,2]]}]`)
  })
}
