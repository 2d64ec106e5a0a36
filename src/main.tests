// These tests run the real main on a simulated machine.
import tasks
import server/scenarios { CommandResult, run_command, start_command, write_file }
import ./report { Report }

const sample_rules: Str = embed "../samples/rules.json"
const sample_cabin: Str = embed "../samples/cabin.json"

fn with_tool(scene: fn()) {
  scenarios.run(
    main,
    autostart: false,
    files: [("rules", sample_rules), ("cabin", sample_cabin)],
    scene,
  )
}

test "the cabin isn't a bedroom while the wind blows at its crack" with scenarios {
  with_tool(() => {
    expect run_command("rules cabin") == CommandResult {
      stdout: """
        Wind from the east at 2 m/s, air -8 °C, ground 4 °C

        Room 1: no type, warm (22 °C)
          18 cells, starting at (1,1,0)
          Has stove at (1,1,0), bed at (3,3,0)
          Draft of 100 cm/s through the cracked log at (4,2,0): from (5,2,0), 2 west
          Draft of 2 cm/s through the door at (2,4,0): from (2,5,0), 2 north
          Draft of 2 cm/s through the door at (2,4,1): from (2,5,1), 2 north
          Doesn't count as sauna: it has no sauna stove and no bench
          Doesn't count as bedroom:
            - drafty: 100 cm/s, over the limit of 50
                cracked log at (4,2,0)
          Doesn't count as food cellar: it has no shelf

        """,
    }
  })
}

test "the options replace the file's wind" with scenarios {
  with_tool(() => {
    expect run_command("rules cabin --wind west").stdout.contains("Room 1: bedroom, warm (27 °C)")
    expect run_command("rules cabin --speed 1").stdout.contains("Room 1: bedroom, warm (25 °C)")
    expect run_command("rules cabin --wind up").exit_code == 2
    expect run_command("rules cabin --speed 256").exit_code == 2
  })
}

test "--json prints the whole report" with scenarios {
  with_tool(() => {
    printed = run_command("rules cabin --json").stdout
    rules = rulebook.parse(sample_rules)
    var expected = shelter.judge(plan.parse(sample_cabin, rules).site, rules.room_types)
    expected.sort()
    expect json.decode_strict<Report>(printed) == expected
    expect printed.contains(
      `{"room_type":"bedroom","failures":[{"reason":{"drafty":[100,50]},"blocks":[[4,2,0]],"furnishings":[]}],"flues":[]}`
    )
  })
}

test "a cabin with no roof has no room, and its furnishings say why" with scenarios {
  with_tool(() => {
    write_file("ruin", sample_cabin.replace("ttttt", "....."))
    expect run_command("rules ruin").stdout.lines()[2..] == [
      "No air is enclosed, so there are no rooms.",
      "",
      "The stove at (1,1,0) serves no room: it's outdoors, with a way to the open sky from (1,1,0), 1 south",
      "The bed at (3,3,0) serves no room: it's under the open sky",
    ]
  })
}

test "a forbidden furnishing and a heater are blamed by name" with scenarios {
  with_tool(() => {
    write_file("larder", sample_cabin.replace("bed", "shelf"))
    expect run_command("rules larder --speed 0").stdout.lines().last_items(5) == [
      "  Doesn't count as food cellar:",
      "    - no stove is allowed",
      "        stove at (1,1,0)",
      "    - too warm: 29 °C, over the limit of 8",
      "        stove at (1,1,0)",
    ]
  })
}

test "a block that lets the warmth in is named, and not the next room's stove that's set into it"
    with scenarios {
  with_tool(() => {
    write_file(
      "larder",
      """
        \{
          "ground": "earth",
          "layers": [["#####", "#.=.w", "#####"], ["ttttt", "ttttt", "ttttt"]],
          "furnishings": [
            \{"kind": "shelf", "at": [1, 1, 0]},
            \{"kind": "stove", "at": [2, 1, 0], "facing": "east"}
          ],
          "wind": \{"from": "north", "speed": 0},
          "temperatures": \{"air": 30, "ground": 4}
        }
        """,
    )
    expect run_command("rules larder").stdout
      .contains("over the limit of 8\n        plank at (2,1,0)\n")
  })
}

// What the command prints for a calm summer's day, with candles added to the rulebook.
fn printed_for(layers: Str, furnishings: Str) -> Text {
  write_file("rules", sample_rules.replace(`"bed": {},`, `"bed": {}, "candle": {"heat": 1},`))
  write_file(
    "hut",
    """
      \{
        "ground": "earth",
        "layers": {layers},
        "furnishings": [{furnishings}],
        "wind": \{"from": "north", "speed": 0},
        "temperatures": \{"air": 30, "ground": 4}
      }
      """,
  )
  run_command("rules hut").stdout
}

test "a stove is blamed for the warmth, even if a candle shares its cell" with scenarios {
  with_tool(() => {
    printed = printed_for(
      `[["###", "#.#", "###"], ["###", "#f#", "###"]]`,
      ["candle", "stove", "shelf"]
        .map(kind => "\{\"kind\": \"{kind}\", \"at\": [1, 1, 0]}")
        .join(","),
    )
    expect printed.ends_with("limit of 8\n        candle at (1,1,0)\n        stove at (1,1,0)\n")
  })
}

test "a block that lets the warmth in is named, and not the candle that's set into it"
    with scenarios {
  with_tool(() => {
    printed = printed_for(
      `[["###", "#.=", "###"], ["###", "###", "###"]]`,
      `{"kind": "shelf", "at": [1, 1, 0]}, {"kind": "candle", "at": [2, 1, 0], "facing": "west"}`,
    )
    expect printed.ends_with("limit of 8\n        plank at (2,1,0)\n")
  })
}

test "a fire in the floor is named for its smoke, and not the block that holds it" with scenarios {
  with_tool(() => {
    printed = printed_for(
      `[["####", "##.#", "####"], ["####", "#.##", "####"], ["####", "####", "####"]]`,
      `{"kind": "bed", "at": [1, 1, 1]}, {"kind": "stove", "at": [1, 1, 0], "facing": "east"}`,
    )
    expect printed.contains("    - smoky\n        stove at (1,1,0)\n")
  })
}

test "a stove that's set into a wall the wrong way round is said to face the outdoors"
    with scenarios {
  with_tool(() => {
    write_file("backward", sample_cabin.replace("[1, 1, 0]", `[0, 1, 0], "facing": "west"`))
    expect run_command("rules backward").stdout.lines().last()
      == "The stove at (0,1,0) serves no room: it faces the outdoors"
  })
}

test "the door and the window aren't blamed for the cold in a cabin that has no stove"
    with scenarios {
  with_tool(() => {
    unheated = sample_cabin.replace(`{"kind": "stove", "at": [1, 1, 0]},`, "")
    write_file("unheated", unheated.replace("#...c", "#...#"))
    expect run_command("rules unheated --wind north --speed 4").stdout.lines().last_items(3) == [
      "  Doesn't count as bedroom:",
      "    - too cold: -3 °C with no heat, and it needs 16",
      "  Doesn't count as food cellar: it has no shelf",
    ]
  })
}

// A rulebook with only the bedroom.
fn bedroom_rules(min_insulation: Int = 8) -> Text {
  (materials_and_furnishings, _) = sample_rules.cut_text(`"room_types"`)
  """
    {materials_and_furnishings}"room_types": [\{
      "name": "bedroom", "needs": \{"bed": 1}, "min_cells": 12, "min_insulation": {min_insulation},
      "max_draft": 50, "min_temperature": 16, "max_temperature": 27
    }]}
    """
}

const stove_and_bed: Str = `{"kind": "stove", "at": [1, 1, 0]}, {"kind": "bed", "at": [3, 3, 0]}`

// A building's file, from a map whose layers are drawn side by side. The wind is from the north.
fn winter_cabin(
  picture: Str,
  furnishings: Str = stove_and_bed,
  speed: Int = 4,
  air: Int = -20,
) -> Text {
  rows = picture.lines().map(line => line.words().map(word => copy word))
  layers = List.filled_by(rows[0].size, z => rows.map(row => row[z]))
  """
    \{
      "ground": "earth",
      "layers": {json.encode(layers)},
      "furnishings": [{furnishings}],
      "wind": \{"from": "north", "speed": {speed}},
      "temperatures": \{"air": {air}, "ground": 4}
    }
    """
}

fn printed_as_bedroom(building: Str, min_insulation: Int = 8, options: Str = "") -> Text {
  write_file("rules", bedroom_rules(min_insulation))
  write_file("cabin", building)
  ran = run_command("rules cabin {options}")
  expect ran.exit_code == 0
  ran.stdout
}

const with_smoke_hole: Str = """
  ##### ##### ttttt
  #...# #...# t.ttt
  #...# w...# ttttt
  #...# #...# ttttt
  ##D## ##D## ttttt
  """

test "a smoke hole that's blamed is said to need a flue" with scenarios {
  with_tool(() => {
    building = winter_cabin(with_smoke_hole)
    expect printed_as_bedroom(building) == """
      Wind from the north at 4 m/s, air -20 °C, ground 4 °C

      Room 1: no type, cold (9 °C)
        18 cells, starting at (1,1,0)
        Has stove at (1,1,0), bed at (3,3,0)
        Draft of 100 cm/s through the hole at (1,1,2): from (1,1,3), 2 down
        Draft of 5 cm/s through the door at (2,4,0): from (2,5,0), 2 north
        Draft of 5 cm/s through the door at (2,4,1): from (2,5,1), 2 north
        Doesn't count as bedroom:
          - snow gets in from above
              hole at (1,1,2)
          - poorly insulated: 0 at worst, and it needs 8
              hole at (1,1,2)
          - drafty: 100 cm/s, over the limit of 50
              hole at (1,1,2)
          - too cold: 9 °C, and it needs 16
              hole at (1,1,2)
          Use a flue at (1,1,2): the stove at (1,1,0) needs that way out

      """
  })
}

test "the top of an open chimney is said to need a flue" with scenarios {
  with_tool(() => {
    building = winter_cabin("""
      ##### ##### ttttt .#... .#...
      #...# #...# t.ttt #.#.. #.#..
      #...# w...# ttttt .#... .#...
      #...# #...# ttttt ..... .....
      ##D## ##D## ttttt ..... .....
      """)
    expect printed_as_bedroom(building) == """
      Wind from the north at 4 m/s, air -20 °C, ground 4 °C

      Room 1: no type, cold (8 °C)
        20 cells, starting at (1,1,0)
        Has stove at (1,1,0), bed at (3,3,0)
        Draft of 100 cm/s through the hole at (1,1,4): from (1,1,5), 2 down
        Draft of 5 cm/s through the door at (2,4,0): from (2,5,0), 2 north
        Draft of 5 cm/s through the door at (2,4,1): from (2,5,1), 2 north
        Doesn't count as bedroom:
          - snow gets in from above
              hole at (1,1,4)
          - poorly insulated: 0 at worst, and it needs 8
              hole at (1,1,4)
          - drafty: 100 cm/s, over the limit of 50
              hole at (1,1,4)
          - too cold: 8 °C, and it needs 16
              hole at (1,1,4)
          Use a flue at (1,1,4): the stove at (1,1,0) needs that way out

      """
  })
}

test "a working flue that's blamed for poor insulation is said to need a flue" with scenarios {
  with_tool(() => {
    building = winter_cabin(with_smoke_hole.replace("t.t", "tft"))
    expect printed_as_bedroom(building, min_insulation: 13) == """
      Wind from the north at 4 m/s, air -20 °C, ground 4 °C

      Room 1: no type, warm (22 °C)
        18 cells, starting at (1,1,0)
        Has stove at (1,1,0), bed at (3,3,0)
        Draft of 5 cm/s through the door at (2,4,0): from (2,5,0), 2 north
        Draft of 5 cm/s through the door at (2,4,1): from (2,5,1), 2 north
        Doesn't count as bedroom:
          - poorly insulated: 8 at worst, and it needs 13
              earth at (1,1,-1) (2,1,-1) (3,1,-1) (1,2,-1) (2,2,-1) (3,2,-1) and 3 more
              door at (2,4,0) (2,4,1)
              window at (0,2,1)
              flue at (1,1,2)
          Use a flue at (1,1,2): the stove at (1,1,0) needs that way out

      """
  })
}

test "a file that's missing or wrong is named, with exit code 2" with scenarios {
  with_tool(() => {
    expect run_command("rules x")
      == CommandResult { exit_code: 2, stderr: "shelter: \"x\": no such file or folder\n" }
    write_file("bad", sample_cabin.replace("w...#", "w..?#"))
    expect run_command("rules bad") == CommandResult {
      exit_code: 2,
      stderr: "shelter: bad: no material has the symbol '?', which is at (3,2,1)\n",
    }
  })
}

test "a reader that goes away ends the tool with 141" with scenarios {
  with_tool(() => {
    process = start_command("rules cabin")
    process.close_output()
    expect process.wait_for_exit(1m) == 141
  })
}

// Changes one byte of the two files, or cuts one short there.
test "a damaged file is judged or refused" (in_rules: Bool, position: u16, new_byte: u8?) {
  var rules_file = copy sample_rules.bytes, cabin_file = copy sample_cabin.bytes
  edit damaged = if in_rules { rules_file } else { cabin_file }
  index = Int(position) % damaged.size
  if new_byte is some(byte) { damaged[index] = byte } else { damaged.truncate(index) }
  _ = tasks.isolated(limits: tasks.Limits { cpu: :total(5s), memory: 1 << 28 }, () => {
    rules = rulebook.parse(rules_file) catch _ { return 0 }
    built = plan.parse(cabin_file, rules) catch _ { return 0 }
    explain.lines(shelter.judge(built.site, rules.room_types), built, rules.room_types).size
  })
}
