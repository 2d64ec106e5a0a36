// What a player has built.
import json { Json }
import ./grid { Grid }
import ./space { Bounds, Position, Turns, undoing }

pub type Percent = u8 where it <= 100

pub data Material is Json {
  insulation: u16,            // The thermal resistance of one block, in tenths of m²K/W.
  leak: Percent = 0,          // How much of a draft gets through one block.
  sheds_snow: Bool = false,   // Whether it counts as a roof.
  vents_smoke: Bool = false,  // Whether smoke passes through it, as through a flue.
}

pub type Cell = air | block(Material)

pub data Building { cells: Grid<Cell>, ground: Material }

pub type MapError =
  | empty
  | uneven_layer(z: Int)
  | uneven_row(y: Int, z: Int)
  | unknown_symbol(symbol: Char, at: Position)

pub MapError is Shown {
  fn text(self) -> Text {
    match self {
      :empty => "the map has no cells"
      :uneven_layer(z) => "layer {z} doesn't have as many rows as the first layer"
      :uneven_row(y, z) => "row {y} of layer {z} isn't as long as the first row"
      :unknown_symbol(symbol, at) => "no material has the symbol '{symbol}', which is at {at}"
    }
  }
}

pub const air_symbol: Char = '.'

// Reads a map that's drawn as layers from the bottom up, each with its rows from north to south.
// The first symbol is at (0,0,0).
pub fn Building.from_layers(
  layers: [List<Text>],
  legend: Map<Char, Material>,
  ground: Material,
) -> Building {
  symbols = layers.map(rows => rows.map(row => row.char_list()))
  bounds = bounds_of(symbols)
  var cells = Grid.filled_by(bounds, _ => Cell.air)
  for p in bounds.positions() {
    symbol = symbols[p.z][p.y][p.x]
    if symbol == air_symbol { continue }
    material = legend.get(symbol) else fail MapError.unknown_symbol(symbol, p)
    cells.set(p, :block(material))
  }

  Building { cells, ground }
}

fn bounds_of(layers: [List<List<Char>>]) -> Bounds {
  first_layer = layers.first() else fail MapError.empty
  first_row = first_layer.first() else fail MapError.empty
  if first_row.is_empty() { fail MapError.empty }
  for z, rows in layers {
    if rows.size != first_layer.size { fail MapError.uneven_layer(z) }
    for y, row in rows {
      if row.size != first_row.size { fail MapError.uneven_row(y, z) }
    }
  }

  Bounds {
    low: Position { x: 0, y: 0, z: 0 },
    high: Position { x: first_row.size - 1, y: first_layer.size - 1, z: layers.size - 1 },
  }
}

pub fn Building.is_underground(self, p: Position) -> Bool { p.z < @cells.bounds.low.z }

// The map stands on the ground, with open air beside it and above it.
pub fn Building.at(self, p: Position) -> Cell {
  if @cells.bounds.has(p) { return @cells.at(p) }
  if @is_underground(p) { :block(@ground) } else { :air }
}

pub fn Building.turned(self, turns: Turns) -> Building {
  cells = Grid.filled_by(@cells.bounds.turned(turns), p => @cells.at(p.turned(undoing(turns))))
  Building { cells, ground: @ground }
}
