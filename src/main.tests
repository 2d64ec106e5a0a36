// These tests run the real main on a simulated machine. Those here are about its options, files and
// exit codes. Those in printed/ use the same helpers, and check what it says of each topic.
import tasks
import server/scenarios { CommandResult, run_command, start_command, write_file }
import ./report { Report }
import ./samples { layers_of }

pub const sample_rules: Str = embed "../samples/rules.json"
pub const sample_cabin: Str = embed "../samples/cabin.json"

pub fn with_tool(scene: fn()) {
  scenarios.run(
    main,
    autostart: false,
    files: [("rules", sample_rules), ("cabin", sample_cabin)],
    scene,
  )
}

// What the command prints for these two files, which it has to accept.
pub fn printed(rules: Str, building: Str, options: Str = "") -> Text {
  write_file("rules", rules)
  write_file("cabin", building)
  ran = run_command("rules cabin {options}")
  expect ran.exit_code == 0
  ran.stdout
}

// The sample rulebook, with any room types in place of its own, and with any more materials and
// kinds of furnishing.
pub fn rules_file(room_types: Str = "", materials: Str = "", kinds: Str = "") -> Text {
  var rules = copy sample_rules
  if not room_types.is_empty() {
    rules = "{sample_rules.cut_text(`"room_types"`).0}\"room_types\": [{room_types}]}"
  }

  for (opening, added) in [(`"materials": {`, materials), (`"furnishings": {`, kinds)] {
    if not added.is_empty() { rules = rules.replace(opening, "{opening}{added},") }
  }

  rules
}

pub const bedroom: Str = """
  \{
    "name": "bedroom", "needs": \{"bed": 1}, "min_cells": 12, "min_insulation": 8,
    "max_draft": 50, "min_temperature": 16, "max_temperature": 27
  }
  """

pub const bedroom_rules: Text = rules_file(bedroom)

pub const stove_and_bed: Str =
  `{"kind": "stove", "at": [1, 1, 0]}, {"kind": "bed", "at": [3, 3, 0]}`

// The map's layers are drawn side by side. It stands on earth, and the wind is from the north.
pub fn building_file(
  picture: Str,
  furnishings: Str = stove_and_bed,
  speed: Int = 4,
  air: Int = -20,
  buried_layers: Int = 0,
) -> Text {
  """
    \{
      "ground": "earth",
      "buried_layers": {buried_layers},
      "layers": {json.encode(layers_of(picture))},
      "furnishings": [{furnishings}],
      "wind": \{"from": "north", "speed": {speed}},
      "temperatures": \{"air": {air}, "ground": 4}
    }
    """
}

test "the cabin isn't a bedroom while the wind blows at its crack" with scenarios {
  with_tool(() => {
    expect run_command("rules cabin") == CommandResult {
      stdout: """
        Wind from the east at 2 m/s, air -8 °C, ground 4 °C

        Room 1: no type, warm (22 °C)
          18 cells, starting at (1,1,0)
          Has stove at (1,1,0), bed at (3,3,0)
          Draft of 100 cm/s through the cracked log at (4,2,0): from (5,2,0), 2 west
          Draft of 2 cm/s through the door at (2,4,0): from (2,5,0), 2 north
          Draft of 2 cm/s through the door at (2,4,1): from (2,5,1), 2 north
          Doesn't count as sauna: it has no sauna stove and no bench
          Doesn't count as bedroom:
            - drafty: 100 cm/s, over the limit of 50
                cracked log at (4,2,0)
          Doesn't count as food cellar: it has no shelf

        """,
    }
  })
}

test "the options replace the file's wind" with scenarios {
  with_tool(() => {
    expect run_command("rules cabin --wind west").stdout.contains("Room 1: bedroom, warm (27 °C)")
    expect run_command("rules cabin --speed 1").stdout.contains("Room 1: bedroom, warm (25 °C)")
    expect run_command("rules cabin --wind up").exit_code == 2
    expect run_command("rules cabin --speed 256").exit_code == 2
  })
}

test "a room is told which types it's the wrong size for, and which it would also count as"
    with scenarios {
  with_tool(() => {
    building = building_file(
      """
        #### #### tttt
        #..# #..# tftt
        #..# #..# tttt
        #D## #D## tttt
        """,
      `{"kind": "sauna stove", "at": [1, 1, 0]}, {"kind": "bench", "at": [2, 2, 0]}`,
      air: -6,
    )
    rules = rules_file("""
      \{"name": "hall", "min_cells": 9},
      \{"name": "closet", "max_cells": 7},
      \{
        "name": "sauna", "needs": \{"sauna stove": 1, "bench": 1}, "max_cells": 24,
        "min_insulation": 8, "max_draft": 50, "min_temperature": 60
      },
      \{"name": "shed", "min_cells": 8, "max_cells": 8}
      """)
    expect printed(rules, building, "--wind south --speed 1") == """
      Wind from the south at 1 m/s, air -6 °C, ground 4 °C

      Room 1: sauna, hot (60 °C)
        8 cells, starting at (1,1,0)
        Has sauna stove at (1,1,0), bench at (2,2,0)
        Draft of 5 cm/s through the door at (1,3,0): from (1,4,0), 2 north
        Draft of 5 cm/s through the door at (1,3,1): from (1,4,1), 2 north
        Doesn't count as hall:
          - too small: 8 of the 9 cells that it needs
        Doesn't count as closet:
          - too large: 8 cells, over the limit of 7
        Would also count as shed

      """
  })
}

test "--json prints the whole report" with scenarios {
  with_tool(() => {
    output = run_command("rules cabin --json").stdout
    rules = rulebook.parse(sample_rules)
    var expected = shelter.judge(plan.parse(sample_cabin, rules).site, rules.room_types)
    expected.sort()
    expect json.decode_strict<Report>(output) == expected
    expect output.contains(
      `{"room_type":"bedroom","failures":[{"reason":{"drafty":[100,50]},"blocks":[[4,2,0]],"furnishings":[]}],"flues":[]}`
    )
  })
}

test "a file that's missing or wrong is named, with exit code 2" with scenarios {
  with_tool(() => {
    expect run_command("rules x")
      == CommandResult { exit_code: 2, stderr: "shelter: \"x\": no such file or folder\n" }
    write_file("bad", sample_cabin.replace("w...#", "w..?#"))
    expect run_command("rules bad") == CommandResult {
      exit_code: 2,
      stderr: "shelter: bad: no material has the symbol '?', which is at (3,2,1)\n",
    }
  })
}

test "a rulebook with a type that no room could meet is refused" with scenarios {
  with_tool(() => {
    write_file(
      "rules",
      rules_file(`{"name": "larder", "needs": {"shelf": 1}, "forbids": ["shelf"]}`),
    )
    write_file("cabin", building_file("#", "", air: -8))
    expect run_command("rules cabin") == CommandResult {
      exit_code: 2,
      stderr: "shelter: rules: no room can count as larder: it both needs and forbids shelf\n",
    }
  })
}

test "a reader that goes away ends the tool with 141" with scenarios {
  with_tool(() => {
    process = start_command("rules cabin")
    process.close_output()
    expect process.wait_for_exit(1m) == 141
  })
}

// Changes one byte of the two files, or cuts one short there.
test "a damaged file is judged or refused" (in_rules: Bool, position: u16, new_byte: u8?) {
  var rules_bytes = copy sample_rules.bytes, cabin_bytes = copy sample_cabin.bytes
  edit damaged = if in_rules { rules_bytes } else { cabin_bytes }
  index = Int(position) % damaged.size
  if new_byte is some(byte) { damaged[index] = byte } else { damaged.truncate(index) }
  _ = tasks.isolated(limits: tasks.Limits { cpu: :total(5s), memory: 1 << 28 }, () => {
    rules = rulebook.parse(rules_bytes) catch _ { return 0 }
    built = plan.parse(cabin_bytes, rules) catch _ { return 0 }
    explain.lines(shelter.judge(built.site, rules.room_types), built, rules.room_types).size
  })
}
