// What the command says about smoke, and what it blames for it.
import server/scenarios
import ../main { bedroom_rules, building_file, printed, rules_file, sample_rules, with_tool }

test "a hearth's smoke is trapped under the roof, and a bed in a wall still counts" with scenarios {
  with_tool(() => {
    building = building_file(
      """
        ##### ##### ##### ttttt
        ##### #...# #...# ttttt
        ##### #...# w...# ttttt
        ##### #...# #...# ttttt
        ##### ##D## ##D## ttttt
        """,
      `{"kind": "stove", "at": [2, 2, 0]}, {"kind": "bed", "at": [4, 3, 1]}`,
      air: -32,
    )
    expect printed(bedroom_rules, building) == """
      Wind from the north at 4 m/s, air -32 °C, ground 4 °C

      Room 1: no type, warm (22 °C)
        18 cells, starting at (1,1,1)
        Has stove at (2,2,0), bed at (4,3,1)
        Draft of 5 cm/s through the door at (2,4,1): from (2,5,1), 2 north
        Draft of 5 cm/s through the door at (2,4,2): from (2,5,2), 2 north
        Smoke from the stove at (2,2,0) is trapped under the turf at (2,2,3)
        Doesn't count as bedroom:
          - smoky
              turf at (2,2,3)

      """
  })
}

test "a stove in a pillar uses the flue over one of its sides" with scenarios {
  with_tool(() => {
    building = building_file(
      """
        ####### ttttttt
        #.....# ttttttt
        #.....# ttttttt
        #..#..# ttttftt
        #.....# ttttttt
        ###D### ttttttt
        """,
      `{"kind": "stove", "at": [3, 3, 0]}, {"kind": "bed", "at": [1, 1, 0]}`,
      air: -35,
    )
    expect printed(bedroom_rules, building) == """
      Wind from the north at 4 m/s, air -35 °C, ground 4 °C

      Room 1: no type, chilly (11 °C)
        19 cells, starting at (1,1,0)
        Has stove at (3,3,0), bed at (1,1,0)
        Draft of 5 cm/s through the door at (3,5,0): from (3,6,0), 2 north
        Doesn't count as bedroom:
          - too cold: 11 °C, and it needs 16
              earth at (1,1,-1) (2,1,-1) (3,1,-1) (4,1,-1) (5,1,-1) (1,2,-1) and 13 more
              door at (3,5,0)

      """
  })
}

test "smoke doesn't get out by a hole in the floor of an overhang" with scenarios {
  with_tool(() => {
    building = building_file(
      """
        ..##### ..##### ####### ####### ttttttt
        ..#...# ..#...# #...### #.....# ttttttt
        ..#...# ..#...# ####### #.....# ttttttt
        ..##### ..##### ####### ####### ttttttt
        """,
      `{"kind": "stove", "at": [3, 1, 0]}, {"kind": "bed", "at": [5, 2, 0]}`,
      speed: 0,
    )
    expect printed(sample_rules, building) == """
      Wind from the north at 0 m/s, air -20 °C, ground 4 °C

      Room 1: no type, cold (6 °C)
        24 cells, starting at (3,1,0)
        Has stove at (3,1,0), bed at (5,2,0)
        Smoke from the stove at (3,1,0) is trapped under the turf at (3,1,4)
        Doesn't count as sauna: it has no sauna stove and no bench
        Doesn't count as bedroom:
          - poorly insulated: 0 at worst, and it needs 8
              hole at (1,1,2)
          - smoky
              turf at (3,1,4)
          - too cold: 6 °C, and it needs 16
              hole at (1,1,2)
        Doesn't count as food cellar: it has no shelf

      """
  })
}

test "smoke drifts into another room through a hole in the floor of an overhang" with scenarios {
  with_tool(() => {
    building = building_file(
      """
        ..### ..### ##### ##### ttttt
        ..#.# ..#.# #...# #.### ttttt
        ..### ..### ##### ##### ttttt
        """,
      `{"kind": "stove", "at": [3, 1, 0]}, {"kind": "bed", "at": [1, 1, 3]}`,
      speed: 0,
      air: -8,
    )
    rules = rules_file(`{"name": "bedroom", "needs": {"bed": 1}}`)
    expect printed(rules, building) == """
      Wind from the north at 0 m/s, air -8 °C, ground 4 °C

      Room 1: no type, hot (58 °C)
        4 cells, starting at (3,1,0)
        Has stove at (3,1,0)
        Smoke from the stove at (3,1,0) is trapped under the log at (3,1,3)
        Doesn't count as bedroom: it has no bed

      Room 2: no type, freezing (-8 °C)
        1 cell, starting at (1,1,3)
        Has bed at (1,1,3)
        Smoke from the stove at (3,1,0) drifts in through the hole at (1,1,2)
        Doesn't count as bedroom:
          - smoky
              log at (3,1,3)

      """
  })
}

test "both storeys blame the roof that traps the smoke, and not the flue between them"
    with scenarios {
  with_tool(() => {
    building = building_file(
      """
        ##### ##### ##### ##### ##### ttttt
        #...# #...# ##### #...# #...# ttttt
        #...# #...# ##f## #...# #...# ttttt
        #...# #...# ##### #...# #...# ttttt
        ##### ##### ##### ##### ##### ttttt
        """,
      """
        \{"kind": "stove", "at": [2, 2, 0]},
        \{"kind": "bed", "at": [1, 1, 0]},
        \{"kind": "bed", "at": [3, 3, 3]}
        """,
      speed: 0,
    )
    rules = rules_file(`{"name": "bedroom", "needs": {"bed": 1}}`)
    expect printed(rules, building) == """
      Wind from the north at 0 m/s, air -20 °C, ground 4 °C

      Room 1: no type, warm (26 °C)
        18 cells, starting at (1,1,0)
        Has stove at (2,2,0), bed at (1,1,0)
        Smoke from the stove at (2,2,0) is trapped under the turf at (2,2,5)
        Loses 120 W to room 2
        Doesn't count as bedroom:
          - smoky
              turf at (2,2,5)

      Room 2: no type, freezing (-9 °C)
        18 cells, starting at (1,1,3)
        Has bed at (3,3,3)
        Smoke from the stove at (2,2,0) drifts in through the flue at (2,2,2)
        Gains 120 W from room 1
        Doesn't count as bedroom:
          - smoky
              turf at (2,2,5)

      """
  })
}

test "both storeys blame the outlet that the smoke is blown back at" with scenarios {
  with_tool(() => {
    building = building_file(
      """
        ##### ##### ##### ##### ##f## ttttt
        #...# #...# ##### #...# #...# ttttt
        #...# #...# ##f## #...# #...# ttttt
        #...# #...# ##### #...# #...# ttttt
        ##### ##### ##### ##### ##### ttttt
        """,
      """
        \{"kind": "stove", "at": [2, 2, 0]},
        \{"kind": "bed", "at": [1, 1, 0]},
        \{"kind": "bed", "at": [3, 3, 3]}
        """,
      speed: 6,
    )
    rules = rules_file(`{"name": "bedroom", "needs": {"bed": 1}}`)
    expect printed(rules, building) == """
      Wind from the north at 6 m/s, air -20 °C, ground 4 °C

      Room 1: no type, warm (26 °C)
        18 cells, starting at (1,1,0)
        Has stove at (2,2,0), bed at (1,1,0)
        Smoke from the stove at (2,2,0) is blown back at the flue at (2,0,4)
        Loses 121 W to room 2
        Doesn't count as bedroom:
          - smoky
              flue at (2,0,4)

      Room 2: no type, freezing (-9 °C)
        18 cells, starting at (1,1,3)
        Has bed at (3,3,3)
        Smoke from the stove at (2,2,0) drifts in through the flue at (2,2,2)
        Gains 121 W from room 1
        Doesn't count as bedroom:
          - smoky
              flue at (2,0,4)

      """
  })
}

test "a fire in the floor is named for its smoke, and not the block that holds it" with scenarios {
  with_tool(() => {
    building = building_file(
      """
        #### #### ####
        ##.# #.## ####
        #### #### ####
        """,
      `{"kind": "bed", "at": [1, 1, 1]}, {"kind": "stove", "at": [1, 1, 0], "facing": "east"}`,
      speed: 0,
      air: 30,
    )
    expect printed(sample_rules, building).contains("    - smoky\n        stove at (1,1,0)\n")
  })
}

test "smoke from a fire in the floor is said to rise out of its block" with scenarios {
  with_tool(() => {
    building = building_file(
      """
        ##### ##### ttttt
        ##..# #.### ttttt
        ##### ##### ttttt
        """,
      `{"kind": "stove", "at": [1, 1, 0], "facing": "east"}, {"kind": "bed", "at": [1, 1, 1]}`,
      speed: 0,
      air: -8,
    )
    rules = rules_file(`{"name": "bedroom", "needs": {"bed": 1}}`)
    expect printed(rules, building) == """
      Wind from the north at 0 m/s, air -8 °C, ground 4 °C

      Room 1: no type, hot (166 °C)
        2 cells, starting at (2,1,0)
        Has stove at (1,1,0)
        Smoke from the stove at (1,1,0) is trapped under the log at (2,1,1)
        Doesn't count as bedroom: it has no bed

      Room 2: no type, freezing (-7 °C)
        1 cell, starting at (1,1,1)
        Has bed at (1,1,1)
        Smoke from the stove at (1,1,0) rises out of the log at (1,1,0)
        Doesn't count as bedroom:
          - smoky
              stove at (1,1,0)

      """
  })
}
