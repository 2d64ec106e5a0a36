// Materials and buildings that the tests share.
import ./building { Building, Material }
import ./layout { Layout }
import ./space { Position }

pub const log = Material { insulation: 28, sheds_snow: true }
pub const earth = Material { insulation: 8, sheds_snow: true }
pub const cloth = Material { insulation: 3 }
pub const cracked = Material { insulation: 18, leak: 50, sheds_snow: true }
pub const flue = Material { insulation: 18, sheds_snow: true, vents_smoke: true }
pub const lattice = Material { insulation: 0, leak: 100, vents_smoke: true }

pub const legend: Map<Char, Material> = Map.of_pairs([
  ('#', log),
  ('e', earth),
  ('~', cloth),
  ('c', cracked),
  ('f', flue),
  ('+', lattice),
])

pub fn at(x: Int, y: Int, z: Int) -> Position { Position { x, y, z } }

// Reads a map whose layers are drawn side by side, with the lowest on the left.
pub fn layers_of(picture: Str) -> List<List<Text>> {
  rows = picture.lines().map(line => line.words().map(word => copy word))
  List.filled_by(rows[0].size, z => rows.map(row => row[z]))
}

pub fn drawn(picture: Str) -> Building { Building.from_layers(layers_of(picture), legend, earth) }

pub fn layout_of(picture: Str) -> Layout {
  building = drawn(picture)
  Layout(building)
}
