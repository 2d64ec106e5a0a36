// These tests run the real main on a simulated machine. Those here are about its options, files and
// exit codes. Those in printed/ use the same helpers, and check what it says of each topic.
import tasks
import server/scenarios { CommandResult, run_command, start_command, write_file }
import ./report { Report }
import ./samples { layers_of }

pub const sample_rules: Str = embed "../samples/rules.json"
pub const sample_cabin: Str = embed "../samples/cabin.json"

pub fn with_tool(scene: fn()) {
  scenarios.run(
    main,
    autostart: false,
    files: [("rules", sample_rules), ("cabin", sample_cabin)],
    scene,
  )
}

// What the command prints for these two files, which it has to accept.
pub fn printed(rules: Str, building: Str, options: Str = "") -> Text {
  write_file("rules", rules)
  write_file("cabin", building)
  ran = run_command("rules cabin {options}")
  expect ran.exit_code == 0
  ran.stdout
}

// The sample rulebook, with any room types in place of its own, and with any more materials and
// kinds of furnishing.
pub fn rules_file(room_types: Str = "", materials: Str = "", kinds: Str = "") -> Text {
  var rules = copy sample_rules
  if not room_types.is_empty() {
    rules = "{sample_rules.cut_text(`"room_types"`).0}\"room_types\": [{room_types}]}"
  }

  for (opening, added) in [(`"materials": {`, materials), (`"furnishings": {`, kinds)] {
    if not added.is_empty() { rules = rules.replace(opening, "{opening}{added},") }
  }

  rules
}

pub const bedroom: Str = """
  \{
    "name": "bedroom", "needs": \{"bed": 1}, "min_cells": 12, "min_insulation": 8,
    "max_draft": 50, "min_temperature": 16, "max_temperature": 27
  }
  """

pub const bedroom_rules: Text = rules_file(bedroom)

pub const stove_and_bed: Str =
  `{"kind": "stove", "at": [1, 1, 0]}, {"kind": "bed", "at": [3, 3, 0]}`

// The map's layers are drawn side by side. It stands on earth, and the wind is from the north.
pub fn building_file(
  picture: Str,
  furnishings: Str = stove_and_bed,
  speed: Int = 4,
  air: Int = -20,
  buried_layers: Int = 0,
) -> Text {
  """
    \{
      "ground": "earth",
      "buried_layers": {buried_layers},
      "layers": {json.encode(layers_of(picture))},
      "furnishings": [{furnishings}],
      "wind": \{"from": "north", "speed": {speed}},
      "temperatures": \{"air": {air}, "ground": 4}
    }
    """
}

test "the cabin isn't a bedroom while the wind blows at its crack" with scenarios {
  with_tool(() => {
    expect run_command("rules cabin") == CommandResult {
      stdout: """
        Wind from the east at 2 m/s, air -8 °C, ground 4 °C

        Room 1: no type, warm (22 °C)
          18 cells, starting at (1,1,0)
          Has stove at (1,1,0), bed at (3,3,0)
          Draft of 100 cm/s through the cracked log at (4,2,0): from (5,2,0), 2 west
          Draft of 2 cm/s through the door at (2,4,0): from (2,5,0), 2 north
          Draft of 2 cm/s through the door at (2,4,1): from (2,5,1), 2 north
          Doesn't count as sauna: it has no sauna stove and no bench
          Doesn't count as bedroom:
            - drafty: 100 cm/s, over the limit of 50
                cracked log at (4,2,0)
          Doesn't count as food cellar: it has no shelf

        """,
    }
  })
}

test "the options replace the file's wind" with scenarios {
  with_tool(() => {
    expect run_command("rules cabin --wind west").stdout.contains("Room 1: bedroom, warm (27 °C)")
    expect run_command("rules cabin --speed 1").stdout.contains("Room 1: bedroom, warm (25 °C)")
    expect run_command("rules cabin --wind up").exit_code == 2
    expect run_command("rules cabin --speed 256").exit_code == 2
  })
}

test "--json prints the whole report" with scenarios {
  with_tool(() => {
    output = run_command("rules cabin --json").stdout
    rules = rulebook.parse(sample_rules)
    var expected = shelter.judge(plan.parse(sample_cabin, rules).site, rules.room_types)
    expected.sort()
    expect json.decode_strict<Report>(output) == expected
    expect output.contains(
      `{"room_type":"bedroom","failures":[{"reason":{"drafty":[100,50]},"blocks":[[4,2,0]],"furnishings":[]}],"flues":[]}`
    )
  })
}

test "a forbidden furnishing and a heater are blamed by name" with scenarios {
  with_tool(() => {
    write_file("larder", sample_cabin.replace("bed", "shelf"))
    expect run_command("rules larder --speed 0").stdout.lines().last_items(5) == [
      "  Doesn't count as food cellar:",
      "    - no stove is allowed",
      "        stove at (1,1,0)",
      "    - too warm: 29 °C, over the limit of 8",
      "        stove at (1,1,0)",
    ]
  })
}

test "a block that lets the warmth in is named, and not the next room's stove that's set into it"
    with scenarios {
  with_tool(() => {
    building = building_file(
      """
        ##### ttttt
        #.=.w ttttt
        ##### ttttt
        """,
      `{"kind": "shelf", "at": [1, 1, 0]}, {"kind": "stove", "at": [2, 1, 0], "facing": "east"}`,
      speed: 0,
      air: 30,
    )
    expect printed(sample_rules, building)
      .contains("over the limit of 8\n        plank at (2,1,0)\n")
  })
}

const candle_rules: Text = rules_file(kinds: `"candle": {"heat": 1}`)

test "a stove is blamed for the warmth, even if a candle shares its cell" with scenarios {
  with_tool(() => {
    building = building_file(
      """
        ### ###
        #.# #f#
        ### ###
        """,
      """
        \{"kind": "candle", "at": [1, 1, 0]},
        \{"kind": "stove", "at": [1, 1, 0]},
        \{"kind": "shelf", "at": [1, 1, 0]}
        """,
      speed: 0,
      air: 30,
    )
    expect printed(candle_rules, building)
      .ends_with("limit of 8\n        candle at (1,1,0)\n        stove at (1,1,0)\n")
  })
}

test "a block that lets the warmth in is named, and not the candle that's set into it"
    with scenarios {
  with_tool(() => {
    building = building_file(
      """
        ### ###
        #.= ###
        ### ###
        """,
      `{"kind": "shelf", "at": [1, 1, 0]}, {"kind": "candle", "at": [2, 1, 0], "facing": "west"}`,
      speed: 0,
      air: 30,
    )
    expect printed(candle_rules, building).ends_with("limit of 8\n        plank at (2,1,0)\n")
  })
}

test "the door and the window aren't blamed for the cold in a cabin that has no stove"
    with scenarios {
  with_tool(() => {
    unheated = sample_cabin.replace(`{"kind": "stove", "at": [1, 1, 0]},`, "")
    write_file("unheated", unheated.replace("#...c", "#...#"))
    expect run_command("rules unheated --wind north --speed 4").stdout.lines().last_items(3) == [
      "  Doesn't count as bedroom:",
      "    - too cold: -3 °C with no heat, and it needs 16",
      "  Doesn't count as food cellar: it has no shelf",
    ]
  })
}

test "walls that no material would cure are said to be too thin" with scenarios {
  with_tool(() => {
    building = building_file(
      """
        #####. #####. tttttt
        #...== #...== tttttt
        #...== #...== tttttt
        #####. #####. tttttt
        """,
      "",
      speed: 0,
      air: -8,
    )
    rules = rules_file(`{"name": "den", "min_insulation": 40}`)
    expect printed(rules, building) == """
      Wind from the north at 0 m/s, air -8 °C, ground 4 °C

      Room 1: no type, freezing (-4 °C)
        12 cells, starting at (1,1,0)
        Doesn't count as den:
          - poorly insulated: 8 at worst, and it needs 40
              earth at (1,1,-1) (2,1,-1) (3,1,-1) (1,2,-1) (2,2,-1) (3,2,-1)
              plank at (4,1,0) (4,2,0) (4,1,1) (4,2,1)
          - too thin: 28 at worst, and it needs 40, so build it thicker
              log at (1,0,0) (2,0,0) (3,0,0) (0,1,0) (0,2,0) (1,3,0) and 10 more
              turf at (1,1,2) (2,1,2) (3,1,2) (1,2,2) (2,2,2) (3,2,2)

      """
  })
}

test "--json gives the reasons for thin walls and for a furnishing between rooms" with scenarios {
  with_tool(() => {
    building = building_file(
      """
        ##### ttttt
        #.#.# ttttt
        ##### ttttt
        """,
      `{"kind": "bed", "at": [2, 1, 0]}`,
      speed: 0,
      air: -8,
    )
    rules = rules_file(`{"name": "den", "min_insulation": 40}`)
    expect printed(rules, building, "--json")
      == `{"rooms":[{"verdict":{"comfort":"freezing","temperature":-3},`
        + `"cells":[[1,1,0]],"furnishings":[],"drafts":[],"smoke":[],`
        + `"checks":[{"room_type":"den","failures":[`
        + `{"reason":{"poorly_insulated":[8,40]},"blocks":[[1,1,-1]],"furnishings":[]},`
        + `{"reason":{"too_thin":[28,40]},"blocks":[[1,0,0],[0,1,0],[1,2,0],[1,1,1]],"furnishings":[]}],`
        + `"flues":[]}],"neighbors":[{"room":1,"watts":0}]},`
        + `{"verdict":{"comfort":"freezing","temperature":-3},`
        + `"cells":[[3,1,0]],"furnishings":[],"drafts":[],"smoke":[],`
        + `"checks":[{"room_type":"den","failures":[`
        + `{"reason":{"poorly_insulated":[8,40]},"blocks":[[3,1,-1]],"furnishings":[]},`
        + `{"reason":{"too_thin":[28,40]},"blocks":[[3,0,0],[4,1,0],[3,2,0],[3,1,1]],"furnishings":[]}],`
        + `"flues":[]}],"neighbors":[{"room":0,"watts":0}]}],`
        + `"strays":[{"furnishing":0,"reason":{"between_rooms":[2,1,0]}}]}`
        + "\n"
  })
}

test "a file that's missing or wrong is named, with exit code 2" with scenarios {
  with_tool(() => {
    expect run_command("rules x")
      == CommandResult { exit_code: 2, stderr: "shelter: \"x\": no such file or folder\n" }
    write_file("bad", sample_cabin.replace("w...#", "w..?#"))
    expect run_command("rules bad") == CommandResult {
      exit_code: 2,
      stderr: "shelter: bad: no material has the symbol '?', which is at (3,2,1)\n",
    }
  })
}

test "a reader that goes away ends the tool with 141" with scenarios {
  with_tool(() => {
    process = start_command("rules cabin")
    process.close_output()
    expect process.wait_for_exit(1m) == 141
  })
}

// Changes one byte of the two files, or cuts one short there.
test "a damaged file is judged or refused" (in_rules: Bool, position: u16, new_byte: u8?) {
  var rules_bytes = copy sample_rules.bytes, cabin_bytes = copy sample_cabin.bytes
  edit damaged = if in_rules { rules_bytes } else { cabin_bytes }
  index = Int(position) % damaged.size
  if new_byte is some(byte) { damaged[index] = byte } else { damaged.truncate(index) }
  _ = tasks.isolated(limits: tasks.Limits { cpu: :total(5s), memory: 1 << 28 }, () => {
    rules = rulebook.parse(rules_bytes) catch _ { return 0 }
    built = plan.parse(cabin_bytes, rules) catch _ { return 0 }
    explain.lines(shelter.judge(built.site, rules.room_types), built, rules.room_types).size
  })
}
