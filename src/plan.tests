import ./samples { at }

const rules = """
  \{
    "materials": \{"log": \{"symbol": "#", "insulation": 28}, "earth": \{"symbol": "e", "insulation": 8}},
    "furnishings": \{"stove": \{"heat": 600, "smokes": true}},
    "room_types": []
  }
  """

const small = """
  \{
    "ground": "earth",
    "layers": [["#.", "##"]],
    "furnishings": [\{"kind": "stove", "at": [1, 1, 0], "facing": "north"}],
    "wind": \{"from": "west", "speed": 8},
    "temperatures": \{"air": -15, "ground": 4}
  }
  """

test "a plan takes its materials and furnishings from the rulebook" {
  plan = parse(small, rulebook.parse(rules))
  expect plan.site.furnishings
    == [Furnishing { kind: "stove", at: at(1, 1, 0), facing: :north, heat: 600, smokes: true }]
  expect plan.site.wind == Wind { from: :west, speed: 8 }
  expect plan.site.building.ground.insulation == 8
  expect plan.material_at(at(0, 0, 0)) == "log"
  expect plan.material_at(at(1, 0, 0)) is none
  expect plan.material_at(at(1, 0, -1)) == "earth"
}

fn refusal(right: Str, wrong: Str) -> Text {
  _ = parse(small.replace(right, wrong), rulebook.parse(rules)) catch e { return e.message }
  "accepted"
}

test "a plan that doesn't fit its rulebook or its own map is refused" {
  expect refusal("earth", "mud") == "the ground is of the unknown material mud"
  expect refusal("stove", "oven") == "the rulebook has no furnishing named oven"
  expect refusal("#.", "#?") == "no material has the symbol '?', which is at (1,0,0)"
  expect refusal("#.", "#") == "row 1 of layer 0 isn't as long as the first row"
  expect refusal("1, 1, 0", "1, 2, 0") == "the stove at (1,2,0) is off the map"
  expect refusal("8", "256") == `"wind.speed": must be 0 to 255`
  expect refusal("-15", "-274") == `"temperatures.air": must be at least -273`
}
