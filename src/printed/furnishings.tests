// What the command says about the room that each furnishing serves, or why it serves none.
import server/scenarios { run_command, write_file }
import ../main {
  bedroom_rules, building_file, printed, rules_file, sample_cabin, sample_rules, with_tool,
}

const cellar_rules: Text = rules_file(
  """
    \{
      "name": "food cellar", "needs": \{"shelf": 2}, "forbids": ["stove"],
      "max_draft": 50, "min_temperature": 0, "max_temperature": 8
    }
    """,
  kinds: `"lamp": {"heat": 20}`,
)

test "a stove in a wall heats the room without a facing" with scenarios {
  with_tool(() => {
    building = building_file(
      """
        ##### ##### ttttt
        #...# #...# tfttt
        #...# w...# ttttt
        #...# #...# ttttt
        ##D## ##D## ttttt
        """,
      `{"kind": "stove", "at": [0, 1, 0]}, {"kind": "bed", "at": [3, 3, 0]}`,
    )
    expect printed(bedroom_rules, building) == """
      Wind from the north at 4 m/s, air -20 °C, ground 4 °C

      Room 1: bedroom, warm (22 °C)
        18 cells, starting at (1,1,0)
        Has stove at (0,1,0), bed at (3,3,0)
        Draft of 5 cm/s through the door at (2,4,0): from (2,5,0), 2 north
        Draft of 5 cm/s through the door at (2,4,1): from (2,5,1), 2 north

      """
  })
}

test "a hearth in the floor heats the room above it" with scenarios {
  with_tool(() => {
    building = building_file(
      """
        ##### ##### ##### ttttt
        ##### #...# #...# tfttt
        ##### #...# w...# ttttt
        ##### #...# #...# ttttt
        ##### ##D## ##D## ttttt
        """,
      `{"kind": "stove", "at": [2, 2, 0]}, {"kind": "bed", "at": [3, 3, 1]}`,
      air: -30,
    )
    expect printed(bedroom_rules, building) == """
      Wind from the north at 4 m/s, air -30 °C, ground 4 °C

      Room 1: bedroom, warm (22 °C)
        18 cells, starting at (1,1,1)
        Has stove at (2,2,0), bed at (3,3,1)
        Draft of 5 cm/s through the door at (2,4,1): from (2,5,1), 2 north
        Draft of 5 cm/s through the door at (2,4,2): from (2,5,2), 2 north

      """
  })
}

test "a fireplace heats the cabin, and not its chimney" with scenarios {
  with_tool(() => {
    building = building_file(
      """
        ####### ####### ttttttt .###... .###...
        ####### ##.#### tt.tttt .#.#... .#.#...
        #.....# ####### ttttttt .###... .###...
        #.....# #.....# ttttttt ....... .......
        #.....# #.....# ttttttt ....... .......
        ###D### ###D### ttttttt ....... .......
        """,
      `{"kind": "stove", "at": [2, 1, 0]}, {"kind": "bed", "at": [4, 4, 0]}`,
      air: -18,
    )
    expect printed(sample_rules, building) == """
      Wind from the north at 4 m/s, air -18 °C, ground 4 °C

      Room 1: bedroom, warm (19 °C)
        25 cells, starting at (1,2,0)
        Has stove at (2,1,0), bed at (4,4,0)
        Draft of 5 cm/s through the door at (3,5,0): from (3,6,0), 2 north
        Draft of 5 cm/s through the door at (3,5,1): from (3,6,1), 2 north
        Loses 12 W to room 2
        Doesn't count as sauna: it has no sauna stove and no bench
        Doesn't count as food cellar: it has no shelf

      Room 2: no type, freezing (-17 °C)
        3 cells, starting at (2,1,1)
        Draft of 100 cm/s through the hole at (2,1,4): from (2,1,5), 2 down
        Gains 12 W from room 1
        Doesn't count as sauna: it has no sauna stove and no bench
        Doesn't count as bedroom: it has no bed
        Doesn't count as food cellar: it has no shelf

      """
  })
}

test "a ceiling lamp serves the room below a tiny attic, and a hearth the one above its equal"
    with scenarios {
  with_tool(() => {
    building = building_file(
      """
        eeeee ##### ##### ttttt ttttt ttttt
        e...e ##### #...# ttttt ttttt ttttt
        e...e ##### #...# ttttt tt.tt ttttt
        e...e ##### #...# ttttt ttttt ttttt
        eeeee ##### ##### ttttt ttttt ttttt
        """,
      `{"kind": "lamp", "at": [2, 2, 3]}, {"kind": "brazier", "at": [1, 1, 1]}`,
      speed: 0,
      air: -8,
      buried_layers: 1,
    )
    rules = rules_file(
      `{"name": "den", "needs": {"lamp": 1, "brazier": 1}}`,
      kinds: `"lamp": {"heat": 20}, "brazier": {"heat": 400}`,
    )
    expect printed(rules, building) == """
      Wind from the north at 0 m/s, air -8 °C, ground 4 °C

      Room 1: no type, chilly (11 °C)
        9 cells, starting at (1,1,0)
        Gains 121 W from room 2
        Doesn't count as den: it has no lamp and no brazier

      Room 2: den, hot (52 °C)
        9 cells, starting at (1,1,2)
        Has lamp at (2,2,3), brazier at (1,1,1)
        Loses 121 W to room 1
        Loses 12 W to room 3

      Room 3: no type, cold (6 °C)
        1 cell, starting at (2,2,4)
        Gains 12 W from room 2
        Doesn't count as den: it has no lamp and no brazier

      """
  })
}

test "a stove in a wall is blamed at its own position" with scenarios {
  with_tool(() => {
    building = building_file(
      """
        eeeee eeeee ttttt
        e...e e...e tfttt
        e...e e...e ttttt
        eeeee eeeee ttttt
        """,
      `{"kind": "shelf", "at": [3, 2, 0]}, {"kind": "stove", "at": [1, 0, 0]}`,
      air: -10,
      buried_layers: 2,
    )
    expect printed(cellar_rules, building) == """
      Wind from the north at 4 m/s, air -10 °C, ground 4 °C

      Room 1: no type, hot (38 °C)
        12 cells, starting at (1,1,0)
        Has shelf at (3,2,0), stove at (1,0,0)
        Doesn't count as food cellar:
          - missing shelf: it has 1, and needs 2
          - no stove is allowed
              stove at (1,0,0)
          - too warm: 38 °C, over the limit of 8
              stove at (1,0,0)

      """
  })
}

test "--json lists shelves in the walls and a lamp in the ceiling with their room" with scenarios {
  with_tool(() => {
    building = building_file(
      """
        eeeee eeeee ttttt
        e...e e...e ttttt
        e...e e...e ttttt
        eeeee eeeee ttttt
        """,
      """
        \{"kind": "shelf", "at": [0, 1, 0]},
        \{"kind": "shelf", "at": [2, 3, 1]},
        \{"kind": "lamp", "at": [2, 1, 2]}
        """,
      air: -10,
      buried_layers: 2,
    )
    expect printed(cellar_rules, building, "--json")
      == `{"rooms":[{"verdict":{"room_type":"food cellar","comfort":"cold","temperature":3},`
        + `"cells":[[1,1,0],[2,1,0],[3,1,0],[1,2,0],[2,2,0],[3,2,0],`
        + `[1,1,1],[2,1,1],[3,1,1],[1,2,1],[2,2,1],[3,2,1]],`
        + `"furnishings":[0,1,2],"drafts":[],"smoke":[],`
        + `"checks":[{"room_type":"food cellar","failures":[],"flues":[]}],`
        + `"neighbors":[]}],"strays":[]}`
        + "\n"
  })
}

test "nothing serves a room through a second block, across an edge or against its facing"
    with scenarios {
  with_tool(() => {
    building = building_file(
      """
        ####### ####### ttttttt
        ####### ####### ttttttt
        ##...## ##...## ttttttt
        ##...## ##...## ttttttt
        ####### ####### ttttttt
        """,
      """
        \{"kind": "stove", "at": [0, 2, 0]},
        \{"kind": "stove", "at": [1, 1, 0]},
        \{"kind": "stove", "at": [3, 4, 0], "facing": "south"},
        \{"kind": "bed", "at": [1, 3, 0]}
        """,
      air: -8,
    )
    expect printed(bedroom_rules, building) == """
      Wind from the north at 4 m/s, air -8 °C, ground 4 °C

      Room 1: no type, freezing (-3 °C)
        12 cells, starting at (2,2,0)
        Has bed at (1,3,0)
        Doesn't count as bedroom:
          - too cold: -3 °C with no heat, and it needs 16

      The stove at (0,2,0) serves no room: it's walled in by the log at (0,2,0)
      The stove at (1,1,0) serves no room: it's walled in by the log at (1,1,0)
      The stove at (3,4,0) serves no room: it faces the outdoors

      """
  })
}

test "a stove between twin rooms serves neither in any wind, and asks for a facing" with scenarios {
  with_tool(() => {
    building = building_file(
      """
        ######### ######### ttttttttt
        #...#...# #...#...# tttfttttt
        #...#...# w...#...w ttttttttt
        #...#...# #...#...# ttttttttt
        ##D###D## ##D###D## ttttttttt
        """,
      """
        \{"kind": "stove", "at": [4, 1, 0]},
        \{"kind": "bed", "at": [1, 3, 0]},
        \{"kind": "bed", "at": [7, 3, 0]}
        """,
      air: -18,
    )
    wind = each("west", "north")
    expect printed(sample_rules, building, "--wind {wind}") == """
      Wind from the {wind} at 4 m/s, air -18 °C, ground 4 °C

      Room 1: no type, freezing (-8 °C)
        18 cells, starting at (1,1,0)
        Has bed at (1,3,0)
        Draft of 5 cm/s through the door at (2,4,0): from (2,5,0), 2 north
        Draft of 5 cm/s through the door at (2,4,1): from (2,5,1), 2 north
        Doesn't count as sauna: it has no sauna stove and no bench
        Doesn't count as bedroom:
          - too cold: -8 °C with no heat, and it needs 16
        Doesn't count as food cellar: it has no shelf

      Room 2: no type, freezing (-8 °C)
        18 cells, starting at (5,1,0)
        Has bed at (7,3,0)
        Draft of 5 cm/s through the door at (6,4,0): from (6,5,0), 2 north
        Draft of 5 cm/s through the door at (6,4,1): from (6,5,1), 2 north
        Doesn't count as sauna: it has no sauna stove and no bench
        Doesn't count as bedroom:
          - too cold: -8 °C with no heat, and it needs 16
        Doesn't count as food cellar: it has no shelf

      The stove at (4,1,0) serves no room: it's between rooms of the same size, and needs a facing

      """
  })
}

test "a larger cellar wins over the room above, and a tiny attic doesn't break a tie"
    with scenarios {
  with_tool(() => {
    building = building_file(
      """
        eeeeeee ####### ####### ttttttt ttttttt
        e...eee ####### #..#..# ttt.ttt ttttttt
        eeeeeee ####### ####### ttttttt ttttttt
        """,
      `{"kind": "lamp", "at": [1, 1, 1]}, {"kind": "bed", "at": [3, 1, 2]}`,
      speed: 0,
      air: -8,
      buried_layers: 1,
    )
    rules = rules_file(`{"name": "den", "needs": {"lamp": 1}}`, kinds: `"lamp": {"heat": 20}`)
    expect printed(rules, building, "--wind west --json")
      == [
        `{"rooms":[{"verdict":{"room_type":"den","comfort":"cold","temperature":5},`,
        `"cells":[[1,1,0],[2,1,0],[3,1,0]],"furnishings":[0],"drafts":[],"smoke":[],`,
        `"checks":[{"room_type":"den","failures":[],"flues":[]}],"neighbors":[{"room":1,`,
        `"watts":-7},{"room":3,"watts":-2}]},{"verdict":{"comfort":"freezing",`,
        `"temperature":-5},"cells":[[1,1,2],[2,1,2]],"furnishings":[],"drafts":[],"smoke":[],`,
        `"checks":[{"room_type":"den","failures":[{"reason":{"lacks":["lamp",0,1]},"blocks":[],`,
        `"furnishings":[]}],"flues":[]}],"neighbors":[{"room":0,"watts":7},{"room":2,`,
        `"watts":0}]},{"verdict":{"comfort":"freezing","temperature":-6},`,
        `"cells":[[4,1,2],[5,1,2]],"furnishings":[],"drafts":[],"smoke":[],`,
        `"checks":[{"room_type":"den","failures":[{"reason":{"lacks":["lamp",0,1]},"blocks":[],`,
        `"furnishings":[]}],"flues":[]}],"neighbors":[{"room":1,`,
        `"watts":0}]},{"verdict":{"comfort":"freezing","temperature":-7},"cells":[[3,1,3]],`,
        `"furnishings":[],"drafts":[],"smoke":[],"checks":[{"room_type":"den",`,
        `"failures":[{"reason":{"lacks":["lamp",0,1]},"blocks":[],"furnishings":[]}],`,
        `"flues":[]}],"neighbors":[{"room":0,"watts":2}]}],"strays":[{"furnishing":1,`,
        `"reason":{"between_rooms":[3,1,2]}}]}`,
        "\n",
      ].join("")
  })
}

test "a stove that's set into a wall the wrong way round is said to face the outdoors"
    with scenarios {
  with_tool(() => {
    write_file("backward", sample_cabin.replace("[1, 1, 0]", `[0, 1, 0], "facing": "west"`))
    expect run_command("rules backward").stdout.lines().last()
      == "The stove at (0,1,0) serves no room: it faces the outdoors"
  })
}

test "a cabin with no roof has no room, and its furnishings say why" with scenarios {
  with_tool(() => {
    write_file("ruin", sample_cabin.replace("ttttt", "....."))
    expect run_command("rules ruin").stdout.lines()[2..] == [
      "No air is enclosed, so there are no rooms.",
      "",
      "The stove at (1,1,0) serves no room: it's outdoors, with a way to the open sky from (1,1,0), 1 south",
      "The bed at (3,3,0) serves no room: it's under the open sky",
    ]
  })
}

test "with a wall down, each furnishing gives its own reason for serving no room" with scenarios {
  with_tool(() => {
    building = building_file(
      """
        #####. #####. ttttt.
        #...#. #...#. tfttt.
        #..... w..... ttttt.
        #..... #..... ttttt.
        ##D##. ##D##. ttttt.
        """,
      """
        \{"kind": "bed", "at": [3, 3, 0]},
        \{"kind": "bench", "at": [5, 0, 0]},
        \{"kind": "shelf", "at": [3, 3, 2], "facing": "east"},
        \{"kind": "stove", "at": [0, 2, 0], "facing": "east"}
        """,
      air: -8,
    )
    expect printed(sample_rules, building) == """
      Wind from the north at 4 m/s, air -8 °C, ground 4 °C

      No air is enclosed, so there are no rooms.

      The bed at (3,3,0) serves no room: it's outdoors, with a way to the open sky from (3,3,0), 2 east
      The bench at (5,0,0) serves no room: it's under the open sky
      The shelf at (3,3,2) serves no room: it's walled in by the turf at (4,3,2)
      The stove at (0,2,0) serves no room: it faces the outdoors, with a way to the open sky from (1,2,0), 4 east

      """
  })
}
