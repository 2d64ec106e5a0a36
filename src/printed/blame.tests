// What the command blames for a room's insulation and its temperature.
import server/scenarios { run_command, write_file }
import ../main { building_file, printed, rules_file, sample_cabin, sample_rules, with_tool }

const candle_rules: Text = rules_file(kinds: `"candle": {"heat": 1}`)

test "walls that no material would cure are said to be too thin" with scenarios {
  with_tool(() => {
    building = building_file(
      """
        #####. #####. tttttt
        #...== #...== tttttt
        #...== #...== tttttt
        #####. #####. tttttt
        """,
      "",
      speed: 0,
      air: -8,
    )
    rules = rules_file(`{"name": "den", "min_insulation": 40}`)
    expect printed(rules, building) == """
      Wind from the north at 0 m/s, air -8 °C, ground 4 °C

      Room 1: no type, freezing (-4 °C)
        12 cells, starting at (1,1,0)
        Doesn't count as den:
          - poorly insulated: 8 at worst, and it needs 40
              earth at (1,1,-1) (2,1,-1) (3,1,-1) (1,2,-1) (2,2,-1) (3,2,-1)
              plank at (4,1,0) (4,2,0) (4,1,1) (4,2,1)
          - too thin: 28 at worst, and it needs 40, so build it thicker
              log at (1,0,0) (2,0,0) (3,0,0) (0,1,0) (0,2,0) (1,3,0) and 10 more
              turf at (1,1,2) (2,1,2) (3,1,2) (1,2,2) (2,2,2) (3,2,2)

      """
  })
}

test "a hole is only poorly insulated if the block behind it would make up the rest"
    with scenarios {
  with_tool(() => {
    building = building_file(
      """
        #### ##..
        #..# ##..
        #### ##..
        """,
      "",
      speed: 0,
      air: -8,
    )
    rules = rules_file(`{"name": "vault", "min_insulation": 60, "needs_roof": false}`)
    expect printed(rules, building) == """
      Wind from the north at 0 m/s, air -8 °C, ground 4 °C

      Room 1: no type, freezing (-7 °C)
        1 cell, starting at (1,1,0)
        Doesn't count as vault:
          - poorly insulated: 0 at worst, and it needs 60
              hole at (2,1,0)
          - too thin: 8 at worst, and it needs 60, so build it thicker
              earth at (1,1,-1)
              log at (1,0,0) (0,1,0) (1,2,0) (1,1,1)

      """
  })
}

test "--json gives the reasons for thin walls and for a furnishing between rooms" with scenarios {
  with_tool(() => {
    building = building_file(
      """
        ##### ttttt
        #.#.# ttttt
        ##### ttttt
        """,
      `{"kind": "bed", "at": [2, 1, 0]}`,
      speed: 0,
      air: -8,
    )
    rules = rules_file(`{"name": "den", "min_insulation": 40}`)
    expect printed(rules, building, "--json")
      == `{"rooms":[{"verdict":{"comfort":"freezing","temperature":-3},`
        + `"cells":[[1,1,0]],"furnishings":[],"drafts":[],"smoke":[],`
        + `"checks":[{"room_type":"den","failures":[`
        + `{"reason":{"poorly_insulated":[8,40]},"blocks":[[1,1,-1]],"furnishings":[]},`
        + `{"reason":{"too_thin":[28,40]},"blocks":[[1,0,0],[0,1,0],[1,2,0],[1,1,1]],"furnishings":[]}],`
        + `"flues":[]}],"neighbors":[{"room":1,"watts":0}]},`
        + `{"verdict":{"comfort":"freezing","temperature":-3},`
        + `"cells":[[3,1,0]],"furnishings":[],"drafts":[],"smoke":[],`
        + `"checks":[{"room_type":"den","failures":[`
        + `{"reason":{"poorly_insulated":[8,40]},"blocks":[[3,1,-1]],"furnishings":[]},`
        + `{"reason":{"too_thin":[28,40]},"blocks":[[3,0,0],[4,1,0],[3,2,0],[3,1,1]],"furnishings":[]}],`
        + `"flues":[]}],"neighbors":[{"room":0,"watts":0}]}],`
        + `"strays":[{"furnishing":0,"reason":{"between_rooms":[2,1,0]}}]}`
        + "\n"
  })
}

test "the door and the window aren't blamed for the cold in a cabin that has no stove"
    with scenarios {
  with_tool(() => {
    unheated = sample_cabin.replace(`{"kind": "stove", "at": [1, 1, 0]},`, "")
    write_file("unheated", unheated.replace("#...c", "#...#"))
    expect run_command("rules unheated --wind north --speed 4").stdout.lines().last_items(3) == [
      "  Doesn't count as bedroom:",
      "    - too cold: -3 °C with no heat, and it needs 16",
      "  Doesn't count as food cellar: it has no shelf",
    ]
  })
}

test "a forbidden furnishing and a heater are blamed by name" with scenarios {
  with_tool(() => {
    write_file("larder", sample_cabin.replace("bed", "shelf"))
    expect run_command("rules larder --speed 0").stdout.lines().last_items(5) == [
      "  Doesn't count as food cellar:",
      "    - no stove is allowed",
      "        stove at (1,1,0)",
      "    - too warm: 29 °C, over the limit of 8",
      "        stove at (1,1,0)",
    ]
  })
}

test "a stove is blamed for the warmth, even if a candle shares its cell" with scenarios {
  with_tool(() => {
    building = building_file(
      """
        ### ###
        #.# #f#
        ### ###
        """,
      """
        \{"kind": "candle", "at": [1, 1, 0]},
        \{"kind": "stove", "at": [1, 1, 0]},
        \{"kind": "shelf", "at": [1, 1, 0]}
        """,
      speed: 0,
      air: 30,
    )
    expect printed(candle_rules, building)
      .ends_with("limit of 8\n        candle at (1,1,0)\n        stove at (1,1,0)\n")
  })
}

test "a block that lets the warmth in is named, and not the next room's stove that's set into it"
    with scenarios {
  with_tool(() => {
    building = building_file(
      """
        ##### ttttt
        #.=.w ttttt
        ##### ttttt
        """,
      `{"kind": "shelf", "at": [1, 1, 0]}, {"kind": "stove", "at": [2, 1, 0], "facing": "east"}`,
      speed: 0,
      air: 30,
    )
    expect printed(sample_rules, building)
      .contains("over the limit of 8\n        plank at (2,1,0)\n")
  })
}

test "a block that lets the warmth in is named, and not the candle that's set into it"
    with scenarios {
  with_tool(() => {
    building = building_file(
      """
        ### ###
        #.= ###
        ### ###
        """,
      `{"kind": "shelf", "at": [1, 1, 0]}, {"kind": "candle", "at": [2, 1, 0], "facing": "west"}`,
      speed: 0,
      air: 30,
    )
    expect printed(candle_rules, building).ends_with("limit of 8\n        plank at (2,1,0)\n")
  })
}
