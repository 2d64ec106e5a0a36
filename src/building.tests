import ./samples { at, drawn, earth, legend, log }

test "a map has air around it and ground below it" {
  building = drawn("#. .e")
  expect building.at(at(0, 0, 0)) == :block(log)
  expect building.at(at(1, 0, 0)) == :air
  expect building.at(at(1, 0, 1)) == :block(earth)
  expect building.at(each(at(-1, 0, 0), at(0, 1, 0), at(1, 0, 2))) == :air
  expect building.at(at(9, 9, -1)) == :block(earth)
}

test "a symbol can be any character" {
  building = Building.from_layers([["å."]], Map.of_pairs([('å', log)]), earth)
  expect building.cells.bounds.high == at(1, 0, 0)
}

test "a map has to be a box of known symbols" {
  expect Building.from_layers([], legend, earth) fails :empty
  expect Building.from_layers([[]], legend, earth) fails :empty
  expect Building.from_layers([[""]], legend, earth) fails :empty
  expect Building.from_layers([["#"], ["#", "#"]], legend, earth) fails :uneven_layer(1)
  expect Building.from_layers([["#", "##"]], legend, earth) fails :uneven_row(1, 0)
  expect Building.from_layers([["#?"]], legend, earth) fails :unknown_symbol('?', at(1, 0, 0))
}

test "buried layers have ground beside them" {
  building = Building.from_layers([["."], ["."]], legend, earth, 1)
  expect building.at(at(1, 0, 0)) == :block(earth)
  expect building.at(each(at(0, 0, 0), at(1, 0, 1))) == :air
  expect Building.from_layers([["."]], legend, earth, 2) fails :buried_too_deep
}

test "a building is mended with the best tight material, or the best of all if none is tight" {
  wool = Material { insulation: 60, leak: 20 }
  with_logs = Map.of_pairs([('e', earth), ('#', log), ('w', wool)])
  expect Building.from_layers([["e"]], with_logs, earth).best_insulation == 28
  expect Building.from_layers([["w"]], Map.of_pairs([('w', wool)]), earth).best_insulation == 60
}
