// Reads the designers' file of materials, kinds of furnishing and room types.
import format
import json { Json }
import ./building { Material, air_symbol }
import ./room_types { RoomType }

pub data Rulebook is Json {
  materials: Map<Text, MaterialEntry>,
  furnishings: Map<Text, FurnishingKind> = Map(),
  room_types: List<RoomType>,
}

pub data MaterialEntry is Json { symbol: Char, properties: format.Flat<Material> }

pub data FurnishingKind is Json { heat: u16 = 0, smokes: Bool = false }

// Says what's wrong with a file.
pub data Invalid { message: Text }

// A misspelled field is refused, since a requirement would otherwise be dropped without a word.
pub fn parse(source: [u8]) -> Rulebook {
  rulebook = json.decode_strict<Rulebook>(source) catch e { fail Invalid { message: "{e}" } }
  if (rulebook.symbol_problem() else rulebook.room_type_problem()) is some(message) {
    fail Invalid { message }
  }

  rulebook
}

fn Rulebook.symbol_problem(self) -> Text? {
  var owners = Map<Char, Text>()
  owners[air_symbol] = "air"
  for name, entry in @materials {
    if owners.get(entry.symbol) is some(owner) {
      return "{owner} and {name} both have the symbol '{entry.symbol}'"
    }

    owners[entry.symbol] = name
  }

  none
}

fn Rulebook.room_type_problem(self) -> Text? {
  var names = Set<Text>()
  for room_type in @room_types {
    name = room_type.name
    if names.has(name) { return "two room types are named {name}" }
    names.add(name)
    for kind in room_type.needs.keys() + room_type.forbids {
      if not @furnishings.has(kind) { return "{name} names the unknown furnishing {kind}" }
    }

    if contradiction(room_type) is some(why) { return "no room can count as {name}: {why}" }
  }

  none
}

fn contradiction(room_type: RoomType) -> Text? {
  if room_type.max_cells is some(most) and most < room_type.min_cells {
    return "max_cells is below min_cells"
  }

  if room_type.min_temperature is some(least) and room_type.max_temperature is some(most) {
    if most < least { return "max_temperature is below min_temperature" }
  }

  kind = try room_type.forbids.first_where(kind => (room_type.needs.get(kind) else 0) > 0)
  "it both needs and forbids {kind}"
}

pub fn Rulebook.legend(self) -> Map<Char, Material> {
  Map.of(@materials.values(), entry => (entry.symbol, entry.properties.value))
}
