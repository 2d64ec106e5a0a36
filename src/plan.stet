// Reads the file that describes one building and its weather.
import json { Json }
import ./building { Building }
import ./furnishings { Furnishing }
import ./rulebook { Invalid, Rulebook }
import ./site { Site, Wind }
import ./space { Compass, Position }
import ./warmth { Temperatures }

data PlanFile is Json {
  ground: Text,
  buried_layers: Size = 0,
  layers: List<List<Text>>,
  furnishings: List<Placement> = [],
  wind: Wind,
  temperatures: Temperatures,
}

data Placement { kind: Text, at: Position, facing: Compass? }

// A site, and the name of the material that each of its blocks was drawn as.
pub type Plan { pub site: Site, names: Map<Position, Text>, ground: Text }

pub fn parse(source: [u8], rules: Rulebook) -> Plan {
  file = json.decode_strict<PlanFile>(source) catch e { fail Invalid { message: "{e}" } }
  ground = rules.materials.get(file.ground)
    else fail Invalid { message: "the ground is of the unknown material {file.ground}" }
  built = Building.from_layers(
    file.layers,
    rules.legend(),
    ground.properties.value,
    file.buried_layers,
  ) catch e {
    fail Invalid { message: "{e}" }
  }

  site = Site {
    building: built,
    furnishings: file.furnishings.map(placement => placement.resolve(rules, built)),
    wind: file.wind,
    temperatures: file.temperatures,
  }

  Plan { site, names: block_names(file.layers, rules), ground: file.ground }
}

fn Placement.resolve(self, rules: Rulebook, built: Building) -> Furnishing {
  kind = rules.furnishings.get(@kind)
    else fail Invalid { message: "the rulebook has no furnishing named {@kind}" }
  if not built.cells.bounds.has(@at) {
    fail Invalid { message: "the {@kind} at {@at} is off the map" }
  }

  Furnishing { kind: @kind, at: @at, facing: @facing, heat: kind.heat, smokes: kind.smokes }
}

fn block_names(layers: [List<Text>], rules: Rulebook) -> Map<Position, Text> {
  by_symbol = Map.of_pairs(rules.materials.map((name, entry) => (entry.symbol, copy name)))
  var names = Map<Position, Text>()
  for z, rows in layers {
    for y, row in rows {
      for x, symbol in row.char_list() {
        if by_symbol.get(symbol) is some(name) { names[Position { x, y, z }] = name }
      }
    }
  }

  names
}

// The name of the material at a position, or none for air.
pub fn Plan.material_at(self, p: Position) -> Text? {
  if @site.building.is_ground(p) { @ground } else { @names.get(p) }
}
