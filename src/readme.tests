// The library example in README.md. Importing it by name shows only what another project can use.
import shelter { Building, Furnishing, Material, Position, RoomType, Site, Temperatures, Wind }

test "a hut with a heater is a den" {
  log = Material { insulation: 28, sheds_snow: true }
  layers: List<List<Text>> = [["###", "#.#", "###"], ["###", "###", "###"]]
  hut = Site {
    building: Building.from_layers(layers, Map.of_pairs([('#', log)]), ground: log),
    furnishings: [Furnishing { kind: "heater", at: Position { x: 1, y: 1, z: 0 }, heat: 60 }],
    wind: Wind { from: :north, speed: 8 },
    temperatures: Temperatures { air: -15, ground: 4 },
  }

  report = shelter.judge(hut, [RoomType { name: "den", min_temperature: 16 }])
  expect report.rooms[0].verdict.room_type == "den"
}
