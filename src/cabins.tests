// Sites that the tests share. Most are generated, and since random blocks would seldom enclose
// anything, each of those begins as a sound cabin, and is then damaged.
import random
import ./building { Building, Cell }
import ./furnishings { Furnishing }
import ./grid { Grid }
import ./outdoors { Outdoors }
import ./room_types { RoomType }
import ./samples { at, cloth, cracked, drawn, earth, flue, lattice, legend, log }
import ./site { Site, Wind }
import ./space { Bounds, Compass, Position }
import ./warmth { Temperatures }

pub const cabin_types: List<RoomType> = [
  RoomType {
    name: "bedroom",
    min_cells: 3,
    needs: Map.of_pairs([("bed", 1)]),
    min_insulation: 8,
    max_draft: 100,
    min_temperature: 10,
  },
  RoomType { name: "cellar", forbids: ["stove"], min_temperature: -5, max_temperature: 8 },
  RoomType {
    name: "smokehouse",
    max_cells: 12,
    needs: Map.of_pairs([("stove", 1)]),
    allows_smoke: true,
  },
  RoomType { name: "nook", needs_roof: false, max_draft: 300 },
]

// One block of the best material meets the limits above, so no wall is too thin for those.
pub const thick_walled = RoomType { name: "vault", min_insulation: 40 }

// In a strong winter wind from the north.
pub fn site_of(picture: Str, take furnishings: List<Furnishing>) -> Site {
  Site {
    building: drawn(picture),
    furnishings,
    wind: Wind { from: :north, speed: 8 },
    temperatures: Temperatures { air: -20, ground: 4 },
  }
}

pub fn stove(place: Position) -> Furnishing {
  Furnishing { kind: "stove", at: place, facing: :east, smokes: true }
}

// A cell in logs, which are the best material. Only the east side has no second log behind it.
pub fn hut_with(east_side: Str) -> Site {
  picture = """
    ###### ###### ###### ###### ######
    ###### ###### ###### ###### ######
    ###### ###### ##.#?? ###### ######
    ###### ###### ###### ###### ######
    ###### ###### ###### ###### ######
    """
  site_of(picture.replace("??", east_side), [
    Furnishing { kind: "lamp", at: at(2, 2, 2), heat: 30 },
  ])
}

pub fn cabin(seed: u64) -> Site {
  var rng = random.new(seed)
  margin = rng.below(2)
  width = 3 + rng.below(4) + 2 * margin
  depth = 3 + rng.below(3) + 2 * margin
  height = 2 + rng.below(4)
  partition = rng.below(width)
  loft = 1 + rng.below(height)
  damage_percent = [2, 5, 10, 20, 40][rng.below(5)]

  layers = List.filled_by(height, z => List.filled_by(depth, y => {
    var row = ""
    for x in 0..width {
      inset = min(min(x, width - 1 - x), min(y, depth - 1 - y)) - margin
      is_wall = inset >= 0 and (inset == 0 or x == partition or z == loft or z == height - 1)
      symbols = if rng.below(100) < damage_percent {
        "....#e~ccff+"
      } else if is_wall {
        "#"
      } else {
        "."
      }

      row.push_char(Char(symbols[rng.below(symbols.size)]))
    }

    row
  }))

  furnishings = List.filled_by(rng.below(9), _ => {
    place = at(1 + rng.below(width - 2), 1 + rng.below(depth - 2), rng.below(height - 1))
    facing = Compass.all.get(rng.below(5))
    if rng.below(2) == 0 { return Furnishing { kind: "bed", at: place, facing } }
    Furnishing {
      kind: "stove",
      at: place,
      facing,
      heat: u16(rng.below(500)),
      smokes: rng.below(3) > 0,
    }
  })

  ground = [earth, earth, cracked, flue, lattice][rng.below(5)]
  built = Building.from_layers(layers, legend, ground, rng.below(2) * rng.below(height + 1))
  Site {
    building: Building { ..built, best_insulation: [u16(20), 28, 35, 200][rng.below(4)] },
    furnishings,
    wind: Wind { from: Compass.all[rng.below(4)], speed: [u8(0), 1, 4, 5, 12, 255][rng.below(6)] },
    temperatures: Temperatures { air: i16(rng.below(50) - 30), ground: i16(rng.below(10)) },
  }
}

// Few of the cabins have more than two rooms, so this is divided into several, and then damaged.
pub fn house(seed: u64) -> Site {
  var rng = random.new(~seed), site = cabin(seed)
  across = walls(1 + rng.below(4), edit rng)
  along = walls(1 + rng.below(3), edit rng)
  floors = walls(1 + rng.below(2), edit rng)
  inner = ["#", "#e", "e~c", "c+"][rng.below(4)]
  damage_percent = [1, 3, 8, 15][rng.below(4)]

  // With the roof off a thick wall, a gap in its top is a hole that two rooms may face across.
  has_gutters = rng.below(3) == 0

  layers = List.filled_by(floors.size - 1, z => List.filled_by(along.size, y => {
    var row = ""
    for x, is_wall in across {
      is_shell = x % (across.size - 1) == 0 or y % (along.size - 1) == 0 or z == floors.size - 2
      is_thick = is_wall and (across.get(x - 1) == true or across.get(x + 1) == true)
      symbols: Str = if has_gutters and is_thick and z >= floors.size - 3 {
        if z == floors.size - 2 { "." } else { ".#e" }
      } else if rng.below(100) < damage_percent {
        "....e~cf+"
      } else if is_shell {
        "#"
      } else if is_wall or along[y] or floors[z + 1] {
        inner
      } else {
        "."
      }

      row.push_char(Char(symbols[rng.below(symbols.size)]))
    }

    row
  }))

  built = Building.from_layers(layers, legend, site.building.ground, rng.below(2))
  site.building = Building { ..built, best_insulation: site.building.best_insulation }
  places = built.cells.bounds.positions()
  for edit item in site.furnishings { item.at = places[rng.below(places.size)] }
  site
}

// Few of a house's furnishings could serve several rooms, so this one has many with no facing.
pub fn fitted_house(seed: u64) -> Site {
  var rng = random.new(seed), site = house(seed)
  places = site.building.cells.bounds.positions().filter(_ => rng.below(100) < 15)
  site.furnishings = places.map(p => {
    Furnishing { kind: "stove", at: p, heat: 30, smokes: rng.below(4) == 0 }
  })

  site
}

// Which cells of a line through some rooms are walls.
fn walls(rooms: Int, edit rng: random.Rng) -> List<Bool> {
  var line: List<Bool> = [true]
  for _ in 0..rooms {
    line.grow_by(1 + rng.below(2), false)
    line.grow_by(1 + rng.below(4) / 3, true)
  }

  line
}

// Few of a plain cabin's fires have a way out, so this one has more fires, holes and vents.
pub fn vented_cabin(seed: u64) -> Site {
  var rng = random.new(~seed), site = cabin(seed)
  vent_percent = [5, 10, 20][rng.below(3)]
  for p in site.building.cells.bounds.positions() {
    if rng.below(100) < 8 {
      facing = Compass.all.get(rng.below(5))
      site.furnishings.push(Furnishing { kind: "stove", at: p, facing, heat: 50, smokes: true })
    }

    if site.building.at(p) is :block(_) and rng.below(100) < vent_percent {
      site.building.cells.set(p, [Cell.air, :block(flue), :block(lattice)][rng.below(3)])
    }
  }

  site
}

// Few of the other cabins' blocks touch a room on several sides. This one has blocks put into its
// rooms, and fires with no facing set into those and into its walls.
pub fn pillared_cabin(seed: u64) -> Site {
  var rng = random.new(seed), site = Site { ..vented_cabin(seed), furnishings: [] }
  enclosed = Outdoors(site.building).enclosed_air(site.building)
  for p in site.building.cells.bounds.positions() {
    is_pillar = enclosed.at(p) and rng.below(100) < 20
    if is_pillar {
      site.building.cells.set(p, :block([earth, earth, flue][rng.below(3)]))
    }

    if rng.below(100) < if is_pillar { 70 } else { 2 } {
      site.furnishings.push(Furnishing { kind: "stove", at: p, heat: 150, smokes: true })
    }
  }

  site
}

// The wind blows along a groove in the west wall, past the hole at (1,1,1) and into the flue at
// (1,3,1). There's another hole at (2,3,2).
pub fn grooved_hut(stoves: [Position]) -> Site {
  Site {
    building: drawn("""
      .### ..## .###
      .#.# ...# .###
      .#.# ..## .###
      ##.# #f.# ##.#
      #### #### ####
      """),
    furnishings: stoves.map(p => Furnishing { kind: "stove", at: p, smokes: true }),
    wind: Wind { from: :north, speed: 8 },
    temperatures: Temperatures { air: -20, ground: 4 },
  }
}

// The generated cabins seldom have a hole that's upwind of an outlet.
pub fn altered_grooved_hut(seed: u64) -> Site {
  var rng = random.new(seed)
  var site = grooved_hut(List.filled_by(1 + rng.below(3), _ => at(2, 1 + rng.below(3), 0)))
  site.wind.speed = [u8(4), 5, 12, 19, 20][rng.below(5)]
  for p in site.building.cells.bounds.positions() {
    if rng.below(100) >= 5 { continue }
    site.building.cells.set(
      p,
      [Cell.air, :block(earth), :block(flue), :block(lattice)][rng.below(4)],
    )
  }

  site
}

// Like the grooved hut, but the groove ends in a hole at (1,3,2) that only opens downward. The wind
// passes the hole at (1,1,2) first, and there's another at (3,3,3).
pub fn overhung_hut() -> Site {
  Site {
    ..grooved_hut([at(3, 3, 1)]),
    building: drawn("""
      .#### .#### ..### .####
      .#### .#..# ...## .####
      .#### .##.# ..### .####
      ..### ..#.# #.f.# ###.#
      ..### ..### ##### #####
      """),
  }
}

// The other cabins seldom have the weather under them. This one's upper storey juts out, and has
// holes and vents in its floor.
pub fn overhung_cabin(seed: u64) -> Site {
  var rng = random.new(seed), site = overhung_hut()
  if rng.below(3) > 0 {
    site.building = drawn("""
      ..#### ..#### ###### ###### ######
      ..#..# ..#..# ##...# #....# ######
      ..#..# ..#..# ##...# #....# ######
      ..#..# ..#..# ##...# ###..# ######
      ..#### ..#### ###### ###### ######
      """)
  }

  site.wind.speed = [u8(0), 4, 5, 12, 19, 20][rng.below(6)]
  for p in site.building.cells.bounds.positions() {
    if site.building.at(p) is :air { continue }
    if rng.below(100) >= if p.z == 2 and p.x <= 1 { 35 } else { 3 } { continue }
    site.building.cells.set(p, [Cell.air, :air, :block(flue), :block(lattice)][rng.below(4)])
  }

  site
}

// Gives a cabin an outer shell of poor materials, so that every wall has several layers.
pub fn clad(seed: u64) -> Site {
  var rng = random.new(seed), site = Site { ..cabin(seed), furnishings: [] }
  before = site.building
  wider = before.cells.bounds.widened(1)
  var cells =
    Grid.filled_by(Bounds { low: wider.low.step(:down), high: wider.high }, p => before.at(p))
  for p in cells.bounds.positions().filter(p => not before.cells.bounds.has(p)) {
    cells.set(p, :block([cloth, earth, cracked, log][rng.below(4)]))
  }

  site.building = Building { ..before, cells, buried_layers: 0 }
  site
}
