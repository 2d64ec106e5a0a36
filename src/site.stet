// All that a verdict depends on, apart from the designers' room types.
import ./building { Building }
import ./furnishings { Furnishing }
import ./space { Compass, Turns }
import ./warmth { Temperatures }

pub data Wind {
  from: Compass,
  speed: u8,  // In m/s.
}

pub data Site {
  building: Building,
  furnishings: List<Furnishing>,
  wind: Wind,
  temperatures: Temperatures,
}

// Turns the building, its furnishings and the wind together.
pub fn Site.turned(self, turns: Turns) -> Site {
  Site {
    building: @building.turned(turns),
    furnishings: @furnishings.map(furnishing => furnishing.turned(turns)),
    wind: Wind { from: @wind.from.turned(turns), speed: @wind.speed },
    temperatures: @temperatures,
  }
}

pub proof fn turns_add_up(site: Site, first: Turns, second: Turns) {
  claim identical(site.turned(first).turned(second), site.turned((first + second) % 4))

  building.turns_add_up(site.building, first, second)
}
