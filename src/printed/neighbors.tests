// What the command says about the heat that passes between rooms.
import server/scenarios
import ../main {
  bedroom, bedroom_rules, building_file, printed, rules_file, stove_and_bed, with_tool,
}

const grate_rules: Text =
  rules_file(bedroom, `"grate": {"symbol": "g", "insulation": 0, "leak": 100}`)

const kitchen_and_bedroom: Str = """
  ######### ######### ttttttttt
  #...#...# #...#...# tfttttttt
  #...D...# w...D...w ttttttttt
  #...#...# #...#...# ttttttttt
  ##D###### ##D###### ttttttttt
  """

const far_bed: Str = `{"kind": "bed", "at": [7, 3, 0]}`
const two_stoves: Str = `{"kind": "stove", "at": [1, 1, 0]}, {"kind": "stove", "at": [1, 1, 0]}`

test "a kitchen warms the bedroom behind its inner door" with scenarios {
  with_tool(() => {
    building = building_file(kitchen_and_bedroom, "{two_stoves}, {far_bed}", air: -18)
    expect printed(bedroom_rules, building) == """
      Wind from the north at 4 m/s, air -18 °C, ground 4 °C

      Room 1: no type, hot (48 °C)
        18 cells, starting at (1,1,0)
        Has stove at (1,1,0), stove at (1,1,0)
        Draft of 5 cm/s through the door at (2,4,0): from (2,5,0), 2 north
        Draft of 5 cm/s through the door at (2,4,1): from (2,5,1), 2 north
        Loses 301 W to room 2
        Doesn't count as bedroom: it has no bed

      Room 2: no type, cold (9 °C)
        18 cells, starting at (5,1,0)
        Has bed at (7,3,0)
        Gains 301 W from room 1
        Doesn't count as bedroom:
          - too cold: 9 °C, and it needs 16
              earth at (5,1,-1) (6,1,-1) (7,1,-1) (5,2,-1) (6,2,-1) (7,2,-1) and 3 more
              window at (8,2,1)

      """
  })
}

test "a grate lets warm air into the bedroom" with scenarios {
  with_tool(() => {
    building = building_file(
      """
        ######### ######### ttttttttt
        #...#...# #...g...# tfttttttt
        #...D...# w...D...w ttttttttt
        #...#...# #...#...# ttttttttt
        ##D###### ##D###### ttttttttt
        """,
      "{two_stoves}, {far_bed}",
      air: -18,
    )
    expect printed(grate_rules, building) == """
      Wind from the north at 4 m/s, air -18 °C, ground 4 °C

      Room 1: no type, hot (34 °C)
        18 cells, starting at (1,1,0)
        Has stove at (1,1,0), stove at (1,1,0)
        Draft of 5 cm/s through the door at (2,4,0): from (2,5,0), 2 north
        Draft of 5 cm/s through the door at (2,4,1): from (2,5,1), 2 north
        Loses 579 W to room 2
        Doesn't count as bedroom: it has no bed

      Room 2: bedroom, warm (24 °C)
        18 cells, starting at (5,1,0)
        Has bed at (7,3,0)
        Draft of 1 cm/s through the grate at (4,1,1): from (2,5,1), 4 north, 3 east
        Gains 579 W from room 1

      """
  })
}

test "a room between two others has a line for each" with scenarios {
  with_tool(() => {
    building = building_file(
      """
        ############ ############ tttttttttttt
        #.D...gD...# #.#...##...# ttttttttttft
        #.#...##...# #.#...##...w tttttttttttt
        #.#...#g...# #.#...gg...# tttttttttttt
        #D########## #D########## tttttttttttt
        """,
      `{"kind": "stove", "at": [10, 1, 0]}, {"kind": "bed", "at": [3, 3, 0]}`,
      speed: 2,
      air: -15,
    )
    expect printed(grate_rules, building, "--wind east") == """
      Wind from the east at 2 m/s, air -15 °C, ground 4 °C

      Room 1: no type, freezing (-1 °C)
        6 cells, starting at (1,1,0)
        Draft of 2 cm/s through the door at (1,4,0): from (1,5,0), 2 north
        Draft of 2 cm/s through the door at (1,4,1): from (1,5,1), 2 north
        Gains 58 W from room 2
        Doesn't count as bedroom: it has no bed

      Room 2: no type, chilly (11 °C)
        18 cells, starting at (3,1,0)
        Has bed at (3,3,0)
        Loses 58 W to room 1
        Gains 292 W from room 3
        Doesn't count as bedroom:
          - too cold: 11 °C, and it needs 16
              earth at (3,1,-1) (4,1,-1) (5,1,-1) (3,2,-1) (4,2,-1) (5,2,-1) and 3 more

      Room 3: no type, chilly (16 °C)
        18 cells, starting at (8,1,0)
        Has stove at (10,1,0)
        Loses 292 W to room 2
        Doesn't count as bedroom: it has no bed

      """
  })
}

test "there's no line for 0 W, and no rounding below the air and the ground" with scenarios {
  with_tool(() => {
    building = building_file(kitchen_and_bedroom, far_bed, air: 4)
    expect printed(bedroom_rules, building) == """
      Wind from the north at 4 m/s, air 4 °C, ground 4 °C

      Room 1: no type, cold (4 °C)
        18 cells, starting at (1,1,0)
        Draft of 5 cm/s through the door at (2,4,0): from (2,5,0), 2 north
        Draft of 5 cm/s through the door at (2,4,1): from (2,5,1), 2 north
        Doesn't count as bedroom: it has no bed

      Room 2: no type, cold (4 °C)
        18 cells, starting at (5,1,0)
        Has bed at (7,3,0)
        Doesn't count as bedroom:
          - too cold: 4 °C with no heat, and it needs 16

      """
    expect printed(bedroom_rules, building, "--json").contains(`"neighbors":[{"room":1,"watts":0}]`)
  })
}

test "rooms with the outdoors between them aren't neighbors" with scenarios {
  with_tool(() => {
    building = building_file(
      """
        ##### ##### ttttt
        #...# #...# tfttt
        #...# w...# ttttt
        #...# #...# ttttt
        ##D## ##D## ttttt
        ..... ..... .....
        ..... ..... .....
        ##D## ##D## ttttt
        #...# #...# ttttt
        #...# #...# ttttt
        ##### ##### ttttt
        """,
      `{"kind": "stove", "at": [1, 1, 0]}, {"kind": "bed", "at": [3, 8, 0]}`,
    )
    expect printed(bedroom_rules, building) == """
      Wind from the north at 4 m/s, air -20 °C, ground 4 °C

      Room 1: no type, warm (22 °C)
        18 cells, starting at (1,1,0)
        Has stove at (1,1,0)
        Draft of 5 cm/s through the door at (2,4,0): from (-1,5,0), 3 east, 2 north
        Draft of 5 cm/s through the door at (2,4,1): from (2,5,3), 2 down, 2 north
        Doesn't count as bedroom: it has no bed

      Room 2: no type, freezing (-11 °C)
        12 cells, starting at (1,8,0)
        Has bed at (3,8,0)
        Draft of 5 cm/s through the door at (2,7,0): from (-1,6,0), 3 east, 2 south
        Draft of 5 cm/s through the door at (2,7,1): from (2,6,3), 2 down, 2 south
        Doesn't count as bedroom:
          - too cold: -11 °C with no heat, and it needs 16

      """
  })
}

test "the wall to a colder room is blamed for the cold" with scenarios {
  with_tool(() => {
    building = building_file(
      """
        ######### ######### ttttttttt
        #...=...# #...=...# tfttttttt
        #...D...# #...D...# ttttttttt
        #...=...# #...=...# ttttttttt
        ######D## ######D## ttttttttt
        """,
      stove_and_bed,
      air: -32,
    )
    expect printed(bedroom_rules, building) == """
      Wind from the north at 4 m/s, air -32 °C, ground 4 °C

      Room 1: no type, chilly (14 °C)
        18 cells, starting at (1,1,0)
        Has stove at (1,1,0), bed at (3,3,0)
        Loses 193 W to room 2
        Doesn't count as bedroom:
          - too cold: 14 °C, and it needs 16
              earth at (1,1,-1) (2,1,-1) (3,1,-1) (1,2,-1) (2,2,-1) (3,2,-1) and 3 more
              plank at (4,1,0) (4,3,0) (4,1,1) (4,3,1)

      Room 2: no type, freezing (-5 °C)
        18 cells, starting at (5,1,0)
        Draft of 5 cm/s through the door at (6,4,0): from (6,5,0), 2 north
        Draft of 5 cm/s through the door at (6,4,1): from (6,5,1), 2 north
        Gains 193 W from room 1
        Doesn't count as bedroom: it has no bed

      """
  })
}

test "a cellar's warmth is blamed on the planks under a hot cabin" with scenarios {
  with_tool(() => {
    building = building_file(
      """
        eeeee ##### ##### ##### ttttt
        e...e #===# #...# #...# tfttt
        e...e #===# #...# w...# ttttt
        e...e #===# #...# #...# ttttt
        eeeee ##### ##D## ##D## ttttt
        """,
      `{"kind": "shelf", "at": [2, 2, 0]}, {"kind": "stove", "at": [1, 1, 2]}`,
      air: -15,
      buried_layers: 1,
    )
    rules = rules_file("""
      \{
        "name": "food cellar", "needs": \{"shelf": 1}, "forbids": ["stove"], "max_draft": 50,
        "min_temperature": 0, "max_temperature": 8
      }
      """)
    expect printed(rules, building) == """
      Wind from the north at 4 m/s, air -15 °C, ground 4 °C

      Room 1: no type, chilly (13 °C)
        9 cells, starting at (1,1,0)
        Has shelf at (2,2,0)
        Gains 144 W from room 2
        Doesn't count as food cellar:
          - too warm: 13 °C, over the limit of 8
              plank at (1,1,1) (2,1,1) (3,1,1) (1,2,1) (2,2,1) (3,2,1) and 3 more

      Room 2: no type, hot (29 °C)
        18 cells, starting at (1,1,2)
        Has stove at (1,1,2)
        Draft of 5 cm/s through the door at (2,4,2): from (2,5,2), 2 north
        Draft of 5 cm/s through the door at (2,4,3): from (2,5,3), 2 north
        Loses 144 W to room 1
        Doesn't count as food cellar: it has no shelf

      """
  })
}

test "--json lists the neighbors last in each room" with scenarios {
  with_tool(() => {
    building = building_file(kitchen_and_bedroom, "{two_stoves}, {far_bed}")
    expect printed(bedroom_rules, building, "--wind south --json")
      == [
        `{"rooms":[{"verdict":{"comfort":"hot","temperature":45},"cells":[[1,1,0],[2,1,0],[3,1,`,
        `0],[1,2,0],[2,2,0],[3,2,0],[1,3,0],[2,3,0],[3,3,0],[1,1,1],[2,1,1],[3,1,1],[1,2,1],[2,`,
        `2,1],[3,2,1],[1,3,1],[2,3,1],[3,3,1]],"furnishings":[0,1],"drafts":[{"speed":20,`,
        `"inlet":[2,4,0],"path":[[2,5,0],[2,4,0],[2,3,0]]},{"speed":20,"inlet":[2,4,1],`,
        `"path":[[2,5,1],[2,4,1],[2,3,1]]}],"smoke":[],"checks":[{"room_type":"bedroom",`,
        `"failures":[{"reason":{"lacks":["bed",0,1]},"blocks":[],"furnishings":[]},`,
        `{"reason":{"too_warm":[45,27]},"blocks":[],"furnishings":[0,1]}],"flues":[]}],`,
        `"neighbors":[{"room":1,"watts":-290}]},{"verdict":{"comfort":"cold","temperature":7},`,
        `"cells":[[5,1,0],[6,1,0],[7,1,0],[5,2,0],[6,2,0],[7,2,0],[5,3,0],[6,3,0],[7,3,0],[5,1,`,
        `1],[6,1,1],[7,1,1],[5,2,1],[6,2,1],[7,2,1],[5,3,1],[6,3,1],[7,3,1]],"furnishings":[2],`,
        `"drafts":[],"smoke":[],"checks":[{"room_type":"bedroom",`,
        `"failures":[{"reason":{"too_cold":[7,16]},"blocks":[[5,1,-1],[6,1,-1],[7,1,-1],[5,2,`,
        `-1],[6,2,-1],[7,2,-1],[5,3,-1],[6,3,-1],[7,3,-1],[8,2,1]],"furnishings":[]}],`,
        `"flues":[]}],"neighbors":[{"room":0,"watts":290}]}],"strays":[]}`,
        "\n",
      ].join("")
  })
}
