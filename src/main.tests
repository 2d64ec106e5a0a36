// These tests run the real main on a simulated machine. Those here are about its options, files and
// exit codes. Those in printed/ use the same helpers, and check what it says of each topic.
import tasks
import server/scenarios { CommandResult, run_command, start_command, write_file }
import ./report { Report }
import ./samples { layers_of }

pub const sample_rules: Str = embed "../samples/rules.json"
pub const sample_cabin: Str = embed "../samples/cabin.json"

pub fn with_tool(scene: fn()) {
  scenarios.run(
    main,
    autostart: false,
    files: [("rules", sample_rules), ("cabin", sample_cabin)],
    scene,
  )
}

// What the command prints for these two files, which it has to accept.
pub fn printed(rules: Str, building: Str, options: Str = "") -> Text {
  write_file("rules", rules)
  write_file("cabin", building)
  ran = run_command("rules cabin {options}")
  expect ran.exit_code == 0
  ran.stdout
}

// The sample rulebook, with any room types in place of its own, and with any more materials and
// kinds of furnishing.
pub fn rules_file(room_types: Str = "", materials: Str = "", kinds: Str = "") -> Text {
  var rules = copy sample_rules
  if not room_types.is_empty() {
    rules = "{sample_rules.cut_text(`"room_types"`).0}\"room_types\": [{room_types}]}"
  }

  for (opening, added) in [(`"materials": {`, materials), (`"furnishings": {`, kinds)] {
    if not added.is_empty() { rules = rules.replace(opening, "{opening}{added},") }
  }

  rules
}

pub const bedroom: Str = """
  \{
    "name": "bedroom", "needs": \{"bed": 1}, "min_cells": 12, "min_insulation": 8,
    "max_draft": 50, "min_temperature": 16, "max_temperature": 27
  }
  """

pub const bedroom_rules: Text = rules_file(bedroom)

pub const stove_and_bed: Str =
  `{"kind": "stove", "at": [1, 1, 0]}, {"kind": "bed", "at": [3, 3, 0]}`

// The map's layers are drawn side by side. It stands on earth, and the wind is from the north.
pub fn building_file(
  picture: Str,
  furnishings: Str = stove_and_bed,
  speed: Int = 4,
  air: Int = -20,
  buried_layers: Int = 0,
) -> Text {
  """
    \{
      "ground": "earth",
      "buried_layers": {buried_layers},
      "layers": {json.encode(layers_of(picture))},
      "furnishings": [{furnishings}],
      "wind": \{"from": "north", "speed": {speed}},
      "temperatures": \{"air": {air}, "ground": 4}
    }
    """
}

test "the cabin isn't a bedroom while the wind blows at its crack" with scenarios {
  with_tool(() => {
    expect run_command("rules cabin") == CommandResult {
      stdout: """
        Wind from the east at 2 m/s, air -8 °C, ground 4 °C

        Room 1: no type, warm (22 °C)
          18 cells, starting at (1,1,0)
          Has stove at (1,1,0), bed at (3,3,0)
          Draft of 100 cm/s through the cracked log at (4,2,0): from (5,2,0), 2 west
          Draft of 2 cm/s through the door at (2,4,0): from (2,5,0), 2 north
          Draft of 2 cm/s through the door at (2,4,1): from (2,5,1), 2 north
          Doesn't count as sauna: it has no sauna stove and no bench
          Doesn't count as bedroom:
            - drafty: 100 cm/s, over the limit of 50
                cracked log at (4,2,0)
          Doesn't count as food cellar: it has no shelf

        """,
    }
  })
}

test "the options replace the file's wind" with scenarios {
  with_tool(() => {
    expect run_command("rules cabin --wind west").stdout.contains("Room 1: bedroom, warm (27 °C)")
    expect run_command("rules cabin --speed 1").stdout.contains("Room 1: bedroom, warm (25 °C)")
    expect run_command("rules cabin --wind up").exit_code == 2
    expect run_command("rules cabin --speed 256").exit_code == 2
  })
}

test "--json prints the whole report" with scenarios {
  with_tool(() => {
    output = run_command("rules cabin --json").stdout
    rules = rulebook.parse(sample_rules)
    var expected = shelter.judge(plan.parse(sample_cabin, rules).site, rules.room_types)
    expected.sort()
    expect json.decode_strict<Report>(output) == expected
    expect output.contains(
      `{"room_type":"bedroom","failures":[{"reason":{"drafty":[100,50]},"blocks":[[4,2,0]],"furnishings":[]}],"flues":[]}`
    )
  })
}

test "a cabin with no roof has no room, and its furnishings say why" with scenarios {
  with_tool(() => {
    write_file("ruin", sample_cabin.replace("ttttt", "....."))
    expect run_command("rules ruin").stdout.lines()[2..] == [
      "No air is enclosed, so there are no rooms.",
      "",
      "The stove at (1,1,0) serves no room: it's outdoors, with a way to the open sky from (1,1,0), 1 south",
      "The bed at (3,3,0) serves no room: it's under the open sky",
    ]
  })
}

test "a forbidden furnishing and a heater are blamed by name" with scenarios {
  with_tool(() => {
    write_file("larder", sample_cabin.replace("bed", "shelf"))
    expect run_command("rules larder --speed 0").stdout.lines().last_items(5) == [
      "  Doesn't count as food cellar:",
      "    - no stove is allowed",
      "        stove at (1,1,0)",
      "    - too warm: 29 °C, over the limit of 8",
      "        stove at (1,1,0)",
    ]
  })
}

test "a block that lets the warmth in is named, and not the next room's stove that's set into it"
    with scenarios {
  with_tool(() => {
    building = building_file(
      """
        ##### ttttt
        #.=.w ttttt
        ##### ttttt
        """,
      `{"kind": "shelf", "at": [1, 1, 0]}, {"kind": "stove", "at": [2, 1, 0], "facing": "east"}`,
      speed: 0,
      air: 30,
    )
    expect printed(sample_rules, building)
      .contains("over the limit of 8\n        plank at (2,1,0)\n")
  })
}

const candle_rules: Text = rules_file(kinds: `"candle": {"heat": 1}`)

test "a stove is blamed for the warmth, even if a candle shares its cell" with scenarios {
  with_tool(() => {
    building = building_file(
      """
        ### ###
        #.# #f#
        ### ###
        """,
      """
        \{"kind": "candle", "at": [1, 1, 0]},
        \{"kind": "stove", "at": [1, 1, 0]},
        \{"kind": "shelf", "at": [1, 1, 0]}
        """,
      speed: 0,
      air: 30,
    )
    expect printed(candle_rules, building)
      .ends_with("limit of 8\n        candle at (1,1,0)\n        stove at (1,1,0)\n")
  })
}

test "a block that lets the warmth in is named, and not the candle that's set into it"
    with scenarios {
  with_tool(() => {
    building = building_file(
      """
        ### ###
        #.= ###
        ### ###
        """,
      `{"kind": "shelf", "at": [1, 1, 0]}, {"kind": "candle", "at": [2, 1, 0], "facing": "west"}`,
      speed: 0,
      air: 30,
    )
    expect printed(candle_rules, building).ends_with("limit of 8\n        plank at (2,1,0)\n")
  })
}

test "a fire in the floor is named for its smoke, and not the block that holds it" with scenarios {
  with_tool(() => {
    building = building_file(
      """
        #### #### ####
        ##.# #.## ####
        #### #### ####
        """,
      `{"kind": "bed", "at": [1, 1, 1]}, {"kind": "stove", "at": [1, 1, 0], "facing": "east"}`,
      speed: 0,
      air: 30,
    )
    expect printed(sample_rules, building).contains("    - smoky\n        stove at (1,1,0)\n")
  })
}

test "a stove that's set into a wall the wrong way round is said to face the outdoors"
    with scenarios {
  with_tool(() => {
    write_file("backward", sample_cabin.replace("[1, 1, 0]", `[0, 1, 0], "facing": "west"`))
    expect run_command("rules backward").stdout.lines().last()
      == "The stove at (0,1,0) serves no room: it faces the outdoors"
  })
}

test "the door and the window aren't blamed for the cold in a cabin that has no stove"
    with scenarios {
  with_tool(() => {
    unheated = sample_cabin.replace(`{"kind": "stove", "at": [1, 1, 0]},`, "")
    write_file("unheated", unheated.replace("#...c", "#...#"))
    expect run_command("rules unheated --wind north --speed 4").stdout.lines().last_items(3) == [
      "  Doesn't count as bedroom:",
      "    - too cold: -3 °C with no heat, and it needs 16",
      "  Doesn't count as food cellar: it has no shelf",
    ]
  })
}

test "a stove in a wall heats the room without a facing" with scenarios {
  with_tool(() => {
    building = building_file(
      """
        ##### ##### ttttt
        #...# #...# tfttt
        #...# w...# ttttt
        #...# #...# ttttt
        ##D## ##D## ttttt
        """,
      `{"kind": "stove", "at": [0, 1, 0]}, {"kind": "bed", "at": [3, 3, 0]}`,
    )
    expect printed(bedroom_rules, building) == """
      Wind from the north at 4 m/s, air -20 °C, ground 4 °C

      Room 1: bedroom, warm (22 °C)
        18 cells, starting at (1,1,0)
        Has stove at (0,1,0), bed at (3,3,0)
        Draft of 5 cm/s through the door at (2,4,0): from (2,5,0), 2 north
        Draft of 5 cm/s through the door at (2,4,1): from (2,5,1), 2 north

      """
  })
}

test "a hearth in the floor heats the room above it" with scenarios {
  with_tool(() => {
    building = building_file(
      """
        ##### ##### ##### ttttt
        ##### #...# #...# tfttt
        ##### #...# w...# ttttt
        ##### #...# #...# ttttt
        ##### ##D## ##D## ttttt
        """,
      `{"kind": "stove", "at": [2, 2, 0]}, {"kind": "bed", "at": [3, 3, 1]}`,
      air: -30,
    )
    expect printed(bedroom_rules, building) == """
      Wind from the north at 4 m/s, air -30 °C, ground 4 °C

      Room 1: bedroom, warm (22 °C)
        18 cells, starting at (1,1,1)
        Has stove at (2,2,0), bed at (3,3,1)
        Draft of 5 cm/s through the door at (2,4,1): from (2,5,1), 2 north
        Draft of 5 cm/s through the door at (2,4,2): from (2,5,2), 2 north

      """
  })
}

test "a hearth's smoke is trapped under the roof, and a bed in a wall still counts" with scenarios {
  with_tool(() => {
    building = building_file(
      """
        ##### ##### ##### ttttt
        ##### #...# #...# ttttt
        ##### #...# w...# ttttt
        ##### #...# #...# ttttt
        ##### ##D## ##D## ttttt
        """,
      `{"kind": "stove", "at": [2, 2, 0]}, {"kind": "bed", "at": [4, 3, 1]}`,
      air: -32,
    )
    expect printed(bedroom_rules, building) == """
      Wind from the north at 4 m/s, air -32 °C, ground 4 °C

      Room 1: no type, warm (22 °C)
        18 cells, starting at (1,1,1)
        Has stove at (2,2,0), bed at (4,3,1)
        Draft of 5 cm/s through the door at (2,4,1): from (2,5,1), 2 north
        Draft of 5 cm/s through the door at (2,4,2): from (2,5,2), 2 north
        Smoke from the stove at (2,2,0) is trapped under the turf at (2,2,3)
        Doesn't count as bedroom:
          - smoky
              turf at (2,2,3)

      """
  })
}

const cellar_rules: Text = rules_file(
  """
    \{
      "name": "food cellar", "needs": \{"shelf": 2}, "forbids": ["stove"],
      "max_draft": 50, "min_temperature": 0, "max_temperature": 8
    }
    """,
  kinds: `"lamp": {"heat": 20}`,
)

test "--json lists shelves in the walls and a lamp in the ceiling with their room" with scenarios {
  with_tool(() => {
    building = building_file(
      """
        eeeee eeeee ttttt
        e...e e...e ttttt
        e...e e...e ttttt
        eeeee eeeee ttttt
        """,
      """
        \{"kind": "shelf", "at": [0, 1, 0]},
        \{"kind": "shelf", "at": [2, 3, 1]},
        \{"kind": "lamp", "at": [2, 1, 2]}
        """,
      air: -10,
      buried_layers: 2,
    )
    expect printed(cellar_rules, building, "--json")
      == `{"rooms":[{"verdict":{"room_type":"food cellar","comfort":"cold","temperature":3},`
        + `"cells":[[1,1,0],[2,1,0],[3,1,0],[1,2,0],[2,2,0],[3,2,0],`
        + `[1,1,1],[2,1,1],[3,1,1],[1,2,1],[2,2,1],[3,2,1]],`
        + `"furnishings":[0,1,2],"drafts":[],"smoke":[],`
        + `"checks":[{"room_type":"food cellar","failures":[],"flues":[]}],`
        + `"neighbors":[]}],"strays":[]}`
        + "\n"
  })
}

test "a stove in a wall is blamed at its own position" with scenarios {
  with_tool(() => {
    building = building_file(
      """
        eeeee eeeee ttttt
        e...e e...e tfttt
        e...e e...e ttttt
        eeeee eeeee ttttt
        """,
      `{"kind": "shelf", "at": [3, 2, 0]}, {"kind": "stove", "at": [1, 0, 0]}`,
      air: -10,
      buried_layers: 2,
    )
    expect printed(cellar_rules, building) == """
      Wind from the north at 4 m/s, air -10 °C, ground 4 °C

      Room 1: no type, hot (38 °C)
        12 cells, starting at (1,1,0)
        Has shelf at (3,2,0), stove at (1,0,0)
        Doesn't count as food cellar:
          - missing shelf: it has 1, and needs 2
          - no stove is allowed
              stove at (1,0,0)
          - too warm: 38 °C, over the limit of 8
              stove at (1,0,0)

      """
  })
}

test "a stove in a pillar uses the flue over one of its sides" with scenarios {
  with_tool(() => {
    building = building_file(
      """
        ####### ttttttt
        #.....# ttttttt
        #.....# ttttttt
        #..#..# ttttftt
        #.....# ttttttt
        ###D### ttttttt
        """,
      `{"kind": "stove", "at": [3, 3, 0]}, {"kind": "bed", "at": [1, 1, 0]}`,
      air: -35,
    )
    expect printed(bedroom_rules, building) == """
      Wind from the north at 4 m/s, air -35 °C, ground 4 °C

      Room 1: no type, chilly (11 °C)
        19 cells, starting at (1,1,0)
        Has stove at (3,3,0), bed at (1,1,0)
        Draft of 5 cm/s through the door at (3,5,0): from (3,6,0), 2 north
        Doesn't count as bedroom:
          - too cold: 11 °C, and it needs 16
              earth at (1,1,-1) (2,1,-1) (3,1,-1) (4,1,-1) (5,1,-1) (1,2,-1) and 13 more
              door at (3,5,0)

      """
  })
}

test "nothing serves a room through a second block, across an edge or against its facing"
    with scenarios {
  with_tool(() => {
    building = building_file(
      """
        ####### ####### ttttttt
        ####### ####### ttttttt
        ##...## ##...## ttttttt
        ##...## ##...## ttttttt
        ####### ####### ttttttt
        """,
      """
        \{"kind": "stove", "at": [0, 2, 0]},
        \{"kind": "stove", "at": [1, 1, 0]},
        \{"kind": "stove", "at": [3, 4, 0], "facing": "south"},
        \{"kind": "bed", "at": [1, 3, 0]}
        """,
      air: -8,
    )
    expect printed(bedroom_rules, building) == """
      Wind from the north at 4 m/s, air -8 °C, ground 4 °C

      Room 1: no type, freezing (-3 °C)
        12 cells, starting at (2,2,0)
        Has bed at (1,3,0)
        Doesn't count as bedroom:
          - too cold: -3 °C with no heat, and it needs 16

      The stove at (0,2,0) serves no room: it's walled in by the log at (0,2,0)
      The stove at (1,1,0) serves no room: it's walled in by the log at (1,1,0)
      The stove at (3,4,0) serves no room: it faces the outdoors

      """
  })
}

test "a fireplace heats the cabin, and not its chimney" with scenarios {
  with_tool(() => {
    building = building_file(
      """
        ####### ####### ttttttt .###... .###...
        ####### ##.#### tt.tttt .#.#... .#.#...
        #.....# ####### ttttttt .###... .###...
        #.....# #.....# ttttttt ....... .......
        #.....# #.....# ttttttt ....... .......
        ###D### ###D### ttttttt ....... .......
        """,
      `{"kind": "stove", "at": [2, 1, 0]}, {"kind": "bed", "at": [4, 4, 0]}`,
      air: -18,
    )
    expect printed(sample_rules, building) == """
      Wind from the north at 4 m/s, air -18 °C, ground 4 °C

      Room 1: bedroom, warm (19 °C)
        25 cells, starting at (1,2,0)
        Has stove at (2,1,0), bed at (4,4,0)
        Draft of 5 cm/s through the door at (3,5,0): from (3,6,0), 2 north
        Draft of 5 cm/s through the door at (3,5,1): from (3,6,1), 2 north
        Loses 12 W to room 2
        Doesn't count as sauna: it has no sauna stove and no bench
        Doesn't count as food cellar: it has no shelf

      Room 2: no type, freezing (-17 °C)
        3 cells, starting at (2,1,1)
        Draft of 100 cm/s through the hole at (2,1,4): from (2,1,5), 2 down
        Gains 12 W from room 1
        Doesn't count as sauna: it has no sauna stove and no bench
        Doesn't count as bedroom: it has no bed
        Doesn't count as food cellar: it has no shelf

      """
  })
}

test "a ceiling lamp serves the room below a tiny attic, and a hearth the one above its equal"
    with scenarios {
  with_tool(() => {
    building = building_file(
      """
        eeeee ##### ##### ttttt ttttt ttttt
        e...e ##### #...# ttttt ttttt ttttt
        e...e ##### #...# ttttt tt.tt ttttt
        e...e ##### #...# ttttt ttttt ttttt
        eeeee ##### ##### ttttt ttttt ttttt
        """,
      `{"kind": "lamp", "at": [2, 2, 3]}, {"kind": "brazier", "at": [1, 1, 1]}`,
      speed: 0,
      air: -8,
      buried_layers: 1,
    )
    rules = rules_file(
      `{"name": "den", "needs": {"lamp": 1, "brazier": 1}}`,
      kinds: `"lamp": {"heat": 20}, "brazier": {"heat": 400}`,
    )
    expect printed(rules, building) == """
      Wind from the north at 0 m/s, air -8 °C, ground 4 °C

      Room 1: no type, chilly (11 °C)
        9 cells, starting at (1,1,0)
        Gains 121 W from room 2
        Doesn't count as den: it has no lamp and no brazier

      Room 2: den, hot (52 °C)
        9 cells, starting at (1,1,2)
        Has lamp at (2,2,3), brazier at (1,1,1)
        Loses 121 W to room 1
        Loses 12 W to room 3

      Room 3: no type, cold (6 °C)
        1 cell, starting at (2,2,4)
        Gains 12 W from room 2
        Doesn't count as den: it has no lamp and no brazier

      """
  })
}

test "a stove between twin rooms serves neither in any wind, and asks for a facing" with scenarios {
  with_tool(() => {
    building = building_file(
      """
        ######### ######### ttttttttt
        #...#...# #...#...# tttfttttt
        #...#...# w...#...w ttttttttt
        #...#...# #...#...# ttttttttt
        ##D###D## ##D###D## ttttttttt
        """,
      """
        \{"kind": "stove", "at": [4, 1, 0]},
        \{"kind": "bed", "at": [1, 3, 0]},
        \{"kind": "bed", "at": [7, 3, 0]}
        """,
      air: -18,
    )
    wind = each("west", "north")
    expect printed(sample_rules, building, "--wind {wind}") == """
      Wind from the {wind} at 4 m/s, air -18 °C, ground 4 °C

      Room 1: no type, freezing (-8 °C)
        18 cells, starting at (1,1,0)
        Has bed at (1,3,0)
        Draft of 5 cm/s through the door at (2,4,0): from (2,5,0), 2 north
        Draft of 5 cm/s through the door at (2,4,1): from (2,5,1), 2 north
        Doesn't count as sauna: it has no sauna stove and no bench
        Doesn't count as bedroom:
          - too cold: -8 °C with no heat, and it needs 16
        Doesn't count as food cellar: it has no shelf

      Room 2: no type, freezing (-8 °C)
        18 cells, starting at (5,1,0)
        Has bed at (7,3,0)
        Draft of 5 cm/s through the door at (6,4,0): from (6,5,0), 2 north
        Draft of 5 cm/s through the door at (6,4,1): from (6,5,1), 2 north
        Doesn't count as sauna: it has no sauna stove and no bench
        Doesn't count as bedroom:
          - too cold: -8 °C with no heat, and it needs 16
        Doesn't count as food cellar: it has no shelf

      The stove at (4,1,0) serves no room: it's between rooms of the same size, and needs a facing

      """
  })
}

test "both storeys blame the roof that traps the smoke, and not the flue between them"
    with scenarios {
  with_tool(() => {
    building = building_file(
      """
        ##### ##### ##### ##### ##### ttttt
        #...# #...# ##### #...# #...# ttttt
        #...# #...# ##f## #...# #...# ttttt
        #...# #...# ##### #...# #...# ttttt
        ##### ##### ##### ##### ##### ttttt
        """,
      """
        \{"kind": "stove", "at": [2, 2, 0]},
        \{"kind": "bed", "at": [1, 1, 0]},
        \{"kind": "bed", "at": [3, 3, 3]}
        """,
      speed: 0,
    )
    rules = rules_file(`{"name": "bedroom", "needs": {"bed": 1}}`)
    expect printed(rules, building) == """
      Wind from the north at 0 m/s, air -20 °C, ground 4 °C

      Room 1: no type, warm (26 °C)
        18 cells, starting at (1,1,0)
        Has stove at (2,2,0), bed at (1,1,0)
        Smoke from the stove at (2,2,0) is trapped under the turf at (2,2,5)
        Loses 120 W to room 2
        Doesn't count as bedroom:
          - smoky
              turf at (2,2,5)

      Room 2: no type, freezing (-9 °C)
        18 cells, starting at (1,1,3)
        Has bed at (3,3,3)
        Smoke from the stove at (2,2,0) drifts in through the flue at (2,2,2)
        Gains 120 W from room 1
        Doesn't count as bedroom:
          - smoky
              turf at (2,2,5)

      """
  })
}

test "both storeys blame the outlet that the smoke is blown back at" with scenarios {
  with_tool(() => {
    building = building_file(
      """
        ##### ##### ##### ##### ##f## ttttt
        #...# #...# ##### #...# #...# ttttt
        #...# #...# ##f## #...# #...# ttttt
        #...# #...# ##### #...# #...# ttttt
        ##### ##### ##### ##### ##### ttttt
        """,
      """
        \{"kind": "stove", "at": [2, 2, 0]},
        \{"kind": "bed", "at": [1, 1, 0]},
        \{"kind": "bed", "at": [3, 3, 3]}
        """,
      speed: 6,
    )
    rules = rules_file(`{"name": "bedroom", "needs": {"bed": 1}}`)
    expect printed(rules, building) == """
      Wind from the north at 6 m/s, air -20 °C, ground 4 °C

      Room 1: no type, warm (26 °C)
        18 cells, starting at (1,1,0)
        Has stove at (2,2,0), bed at (1,1,0)
        Smoke from the stove at (2,2,0) is blown back at the flue at (2,0,4)
        Loses 121 W to room 2
        Doesn't count as bedroom:
          - smoky
              flue at (2,0,4)

      Room 2: no type, freezing (-9 °C)
        18 cells, starting at (1,1,3)
        Has bed at (3,3,3)
        Smoke from the stove at (2,2,0) drifts in through the flue at (2,2,2)
        Gains 121 W from room 1
        Doesn't count as bedroom:
          - smoky
              flue at (2,0,4)

      """
  })
}

test "smoke doesn't get out by a hole in the floor of an overhang" with scenarios {
  with_tool(() => {
    building = building_file(
      """
        ..##### ..##### ####### ####### ttttttt
        ..#...# ..#...# #...### #.....# ttttttt
        ..#...# ..#...# ####### #.....# ttttttt
        ..##### ..##### ####### ####### ttttttt
        """,
      `{"kind": "stove", "at": [3, 1, 0]}, {"kind": "bed", "at": [5, 2, 0]}`,
      speed: 0,
    )
    expect printed(sample_rules, building) == """
      Wind from the north at 0 m/s, air -20 °C, ground 4 °C

      Room 1: no type, cold (6 °C)
        24 cells, starting at (3,1,0)
        Has stove at (3,1,0), bed at (5,2,0)
        Smoke from the stove at (3,1,0) is trapped under the turf at (3,1,4)
        Doesn't count as sauna: it has no sauna stove and no bench
        Doesn't count as bedroom:
          - poorly insulated: 0 at worst, and it needs 8
              hole at (1,1,2)
          - smoky
              turf at (3,1,4)
          - too cold: 6 °C, and it needs 16
              hole at (1,1,2)
        Doesn't count as food cellar: it has no shelf

      """
  })
}

test "walls that no material would cure are said to be too thin" with scenarios {
  with_tool(() => {
    building = building_file(
      """
        #####. #####. tttttt
        #...== #...== tttttt
        #...== #...== tttttt
        #####. #####. tttttt
        """,
      "",
      speed: 0,
      air: -8,
    )
    rules = rules_file(`{"name": "den", "min_insulation": 40}`)
    expect printed(rules, building) == """
      Wind from the north at 0 m/s, air -8 °C, ground 4 °C

      Room 1: no type, freezing (-4 °C)
        12 cells, starting at (1,1,0)
        Doesn't count as den:
          - poorly insulated: 8 at worst, and it needs 40
              earth at (1,1,-1) (2,1,-1) (3,1,-1) (1,2,-1) (2,2,-1) (3,2,-1)
              plank at (4,1,0) (4,2,0) (4,1,1) (4,2,1)
          - too thin: 28 at worst, and it needs 40, so build it thicker
              log at (1,0,0) (2,0,0) (3,0,0) (0,1,0) (0,2,0) (1,3,0) and 10 more
              turf at (1,1,2) (2,1,2) (3,1,2) (1,2,2) (2,2,2) (3,2,2)

      """
  })
}

test "--json gives the reasons for thin walls and for a furnishing between rooms" with scenarios {
  with_tool(() => {
    building = building_file(
      """
        ##### ttttt
        #.#.# ttttt
        ##### ttttt
        """,
      `{"kind": "bed", "at": [2, 1, 0]}`,
      speed: 0,
      air: -8,
    )
    rules = rules_file(`{"name": "den", "min_insulation": 40}`)
    expect printed(rules, building, "--json")
      == `{"rooms":[{"verdict":{"comfort":"freezing","temperature":-3},`
        + `"cells":[[1,1,0]],"furnishings":[],"drafts":[],"smoke":[],`
        + `"checks":[{"room_type":"den","failures":[`
        + `{"reason":{"poorly_insulated":[8,40]},"blocks":[[1,1,-1]],"furnishings":[]},`
        + `{"reason":{"too_thin":[28,40]},"blocks":[[1,0,0],[0,1,0],[1,2,0],[1,1,1]],"furnishings":[]}],`
        + `"flues":[]}],"neighbors":[{"room":1,"watts":0}]},`
        + `{"verdict":{"comfort":"freezing","temperature":-3},`
        + `"cells":[[3,1,0]],"furnishings":[],"drafts":[],"smoke":[],`
        + `"checks":[{"room_type":"den","failures":[`
        + `{"reason":{"poorly_insulated":[8,40]},"blocks":[[3,1,-1]],"furnishings":[]},`
        + `{"reason":{"too_thin":[28,40]},"blocks":[[3,0,0],[4,1,0],[3,2,0],[3,1,1]],"furnishings":[]}],`
        + `"flues":[]}],"neighbors":[{"room":0,"watts":0}]}],`
        + `"strays":[{"furnishing":0,"reason":{"between_rooms":[2,1,0]}}]}`
        + "\n"
  })
}

test "a file that's missing or wrong is named, with exit code 2" with scenarios {
  with_tool(() => {
    expect run_command("rules x")
      == CommandResult { exit_code: 2, stderr: "shelter: \"x\": no such file or folder\n" }
    write_file("bad", sample_cabin.replace("w...#", "w..?#"))
    expect run_command("rules bad") == CommandResult {
      exit_code: 2,
      stderr: "shelter: bad: no material has the symbol '?', which is at (3,2,1)\n",
    }
  })
}

test "a reader that goes away ends the tool with 141" with scenarios {
  with_tool(() => {
    process = start_command("rules cabin")
    process.close_output()
    expect process.wait_for_exit(1m) == 141
  })
}

// Changes one byte of the two files, or cuts one short there.
test "a damaged file is judged or refused" (in_rules: Bool, position: u16, new_byte: u8?) {
  var rules_bytes = copy sample_rules.bytes, cabin_bytes = copy sample_cabin.bytes
  edit damaged = if in_rules { rules_bytes } else { cabin_bytes }
  index = Int(position) % damaged.size
  if new_byte is some(byte) { damaged[index] = byte } else { damaged.truncate(index) }
  _ = tasks.isolated(limits: tasks.Limits { cpu: :total(5s), memory: 1 << 28 }, () => {
    rules = rulebook.parse(rules_bytes) catch _ { return 0 }
    built = plan.parse(cabin_bytes, rules) catch _ { return 0 }
    explain.lines(shelter.judge(built.site, rules.room_types), built, rules.room_types).size
  })
}
