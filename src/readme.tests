// The library example in README.md.
import /src/building { Building, Material }
import /src/furnishings { Furnishing }
import /src/room_types { RoomType }
import /src/shelter
import /src/site { Site, Wind }
import /src/space { Position }
import /src/warmth { Temperatures }

test "a hut with a heater is a den" {
  log = Material { insulation: 28, sheds_snow: true }
  layers: List<List<Text>> = [["###", "#.#", "###"], ["###", "###", "###"]]
  hut = Site {
    building: Building.from_layers(layers, Map.of_pairs([('#', log)]), ground: log),
    furnishings: [Furnishing { kind: "heater", at: Position { x: 1, y: 1, z: 0 }, heat: 60 }],
    wind: Wind { from: :north, speed: 8 },
    temperatures: Temperatures { air: -15, ground: 4 },
  }

  report = shelter.judge(hut, [RoomType { name: "den", min_temperature: 16 }])
  expect report.rooms[0].verdict.room_type == "den"
}
