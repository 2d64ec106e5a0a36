// What a player has built.
import json { Json }
import ./grid { Grid }
import ./space { Bounds, Position, Turns, undoing }

pub type Percent = u8 where it <= 100

pub data Material is Json {
  insulation: u16,            // The thermal resistance of one block, in tenths of m²K/W.
  leak: Percent = 0,          // How much of a draft gets through one block.
  sheds_snow: Bool = false,   // Whether it counts as a roof.
  vents_smoke: Bool = false,  // Whether smoke passes through it, as through a flue.
}

pub type Cell = air | block(Material)

pub data Building {
  cells: Grid<Cell>,
  ground: Material,
  best_insulation: u16,     // Of the best block that the player could mend it with.
  buried_layers: Size = 0,  // How many of the lowest layers have ground beside them.
} where buried_layers <= cells.bounds.high.z - cells.bounds.low.z + 1

pub type MapError =
  | empty
  | uneven_layer(z: Int)
  | uneven_row(y: Int, z: Int)
  | buried_too_deep
  | unknown_symbol(symbol: Char, at: Position)

pub MapError is Shown {
  fn text(self) -> Text {
    match self {
      :empty => "the map has no cells"
      :uneven_layer(z) => "layer {z} doesn't have as many rows as the first layer"
      :uneven_row(y, z) => "row {y} of layer {z} isn't as long as the first row"
      :buried_too_deep => "the map has fewer layers than are buried"
      :unknown_symbol(symbol, at) => "no material has the symbol '{symbol}', which is at {at}"
    }
  }
}

pub const air_symbol: Char = '.'

// Reads a map that's drawn as layers from the bottom up, each with its rows from north to south.
// The first symbol is at (0,0,0). The legend has all that the player could build with.
pub fn Building.from_layers(
  layers: [List<Text>],
  legend: Map<Char, Material>,
  ground: Material,
  buried_layers: Size = 0,
) -> Building fails MapError {
  symbols = layers.map(rows => rows.map(row => row.char_list()))
  bounds = bounds_of(symbols)
  if buried_layers > layers.size { fail MapError.buried_too_deep }
  var cells = Grid.filled_by(bounds, _ => Cell.air)
  for p in bounds.positions() {
    symbol = symbols[p.z][p.y][p.x]
    if symbol == air_symbol { continue }
    material = legend.get(symbol) else fail MapError.unknown_symbol(symbol, p)
    cells.set(p, :block(material))
  }

  // A block that leaks would let in a draft of its own, so any tight one is better.
  best = legend.values().max_by(material => (material.leak == 0, material.insulation))
  Building { cells, ground, best_insulation: best?.insulation else 0, buried_layers }
}

fn bounds_of(layers: [List<List<Char>>]) -> Bounds {
  first_layer = layers.first() else fail MapError.empty
  first_row = first_layer.first() else fail MapError.empty
  if first_row.is_empty() { fail MapError.empty }
  for z, rows in layers {
    if rows.size != first_layer.size { fail MapError.uneven_layer(z) }
    for y, row in rows {
      if row.size != first_row.size { fail MapError.uneven_row(y, z) }
    }
  }

  Bounds {
    low: Position { x: 0, y: 0, z: 0 },
    high: Position { x: first_row.size - 1, y: first_layer.size - 1, z: layers.size - 1 },
  }
}

// Whether a cell is part of the ground, which lies below the map and beside its buried layers.
pub fn Building.is_ground(self, p: Position) -> Bool {
  not @cells.bounds.has(p) and p.z < @cells.bounds.low.z + @buried_layers
}

// Beyond the map, all that isn't ground is open air.
pub fn Building.at(self, p: Position) -> Cell {
  if @cells.bounds.has(p) { return @cells.at(p) }
  if @is_ground(p) { :block(@ground) } else { :air }
}

// Whether any air can pass through a cell. None comes through the ground, whatever it's made of.
pub spec fn Building.is_open(self, p: Position) -> Bool {
  match @at(p) {
    :air => true
    :block(material) => material.leak > 0 and @cells.bounds.has(p)
  }
}

// Whether a cell is in the open air beyond the map.
pub spec fn Building.is_outside(self, p: Position) -> Bool {
  not @cells.bounds.has(p) and @at(p) is :air
}

pub fn Building.turned(self, turns: Turns) -> Building {
  claim result.cells.bounds == @cells.bounds.turned(turns)
  claim result.ground == @ground and result.buried_layers == @buried_layers
  claim result.best_insulation == @best_insulation
  claim every p: Position { result.at(p) == @at(p.turned(undoing(turns))) }

  cells = Grid.filled_by(@cells.bounds.turned(turns), p => @cells.at(p.turned(undoing(turns))))
  Building {
    cells,
    ground: @ground,
    best_insulation: @best_insulation,
    buried_layers: @buried_layers,
  }
}

pub proof fn turns_add_up(building: Building, first: Turns, second: Turns) {
  claim identical(building.turned(first).turned(second), building.turned((first + second) % 4))

  twice = building.turned(first).turned(second)
  once = building.turned((first + second) % 4)
  prove twice.cells.bounds == once.cells.bounds
  prove every p: Position { twice.at(p) == once.at(p) }

  grid.same_cells(twice.cells, once.cells)
}
