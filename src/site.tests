import ./samples { at, drawn, earth, log }

test "a quarter turn takes the north side to the east" {
  site = Site {
    building: drawn("#..\n..e"),
    furnishings: [Furnishing { kind: "stove", at: at(2, 1, 0), facing: :west }],
    wind: Wind { from: :north, speed: 8 },
    temperatures: Temperatures { air: -20, ground: 4 },
  }

  turned = site.turned(1)
  expect turned.building.cells.bounds.positions().size == 6
  expect turned.building.at(at(0, 0, 0)) == :block(log)
  expect turned.building.at(at(-1, 2, 0)) == :block(earth)
  expect turned.furnishings == [Furnishing { kind: "stove", at: at(-1, 2, 0), facing: :north }]
  expect turned.wind == Wind { from: :east, speed: 8 }
  expect turned.turned(3) == site
}
