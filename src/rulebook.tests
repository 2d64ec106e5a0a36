const small = """
  \{
    "materials": \{
      "log": \{"symbol": "#", "insulation": 28, "sheds_snow": true},
      "door": \{"symbol": "D", "insulation": 18, "leak": 5}
    },
    "furnishings": \{"bed": \{}, "stove": \{"heat": 600, "smokes": true}},
    "room_types": [
      \{"name": "bedroom", "needs": \{"bed": 1}, "min_cells": 8, "min_temperature": 16},
      \{"name": "shed", "forbids": ["stove"]}
    ]
  }
  """

test "a rulebook is read with its defaults" {
  rulebook = parse(small)
  expect rulebook.legend().get('D') == Material { insulation: 18, leak: 5 }
  expect rulebook.furnishings.get("stove") == FurnishingKind { heat: 600, smokes: true }
  expect rulebook.room_types[1] == RoomType { name: "shed", forbids: ["stove"] }
}

fn refusal(right: Str, wrong: Str) -> Text {
  _ = parse(small.replace(right, wrong)) catch e { return e.message }
  "accepted"
}

test "a misspelled field or a number out of range is refused" {
  expect refusal("min_cells", "min_cell")
    == `"room_types[0]": line 8: min_cell isn't allowed here. Did you mean min_cells?`
  expect refusal("sheds_snow", "shed_snow")
    == `"materials.*": line 3: shed_snow isn't allowed here. Did you mean sheds_snow?`
  expect refusal(`"leak": 5`, `"leak": 101`) == `"materials.*.leak, line 4": must be at most 100`
  expect refusal(`"D"`, `"DD"`) == `"materials.*.symbol, line 4": isn't valid`
}

test "each symbol and each type's name is used once" {
  expect refusal(`"D"`, `"#"`) == "log and door both have the symbol '#'"
  expect refusal(`"D"`, `"."`) == "air and door both have the symbol '.'"
  expect refusal(`"shed"`, `"bedroom"`) == "two room types are named bedroom"
}

test "a type that no room could meet is refused" {
  expect refusal(`"bed": 1`, `"bad": 1`) == "bedroom names the unknown furnishing bad"
  expect refusal(`["stove"]`, `["oven"]`) == "shed names the unknown furnishing oven"
  expect refusal("8, \"min_t", "8, \"max_cells\": 7, \"min_t")
    == "no room can count as bedroom: max_cells is below min_cells"
  expect refusal("16", `16, "max_temperature": 15`)
    == "no room can count as bedroom: max_temperature is below min_temperature"
  expect refusal("16", `16, "max_temperature": 16`) == "accepted"
  expect refusal("16", `16, "forbids": ["bed"]`)
    == "no room can count as bedroom: it both needs and forbids bed"
}
