// Chooses what to blame for a room's insulation, smoke and temperature. A bare roof or a draft
// needs no choice, since the survey already names its blocks.
//
// To mend a block is to put a tight one in its place, with the building's `best_insulation`.
import ./airflow { Airflow }
import ./forecast { Forecast }
import ./furnishings { Furnishing }
import ./insulation_blame { InsulationBlame }
import ./layout { Layout }
import ./smoke { tight_vents_in_use }
import ./smoke_blame { SmokeBlame }
import ./survey { Survey }
import ./temperature_blame { TemperatureBlame }
import ./warmth { Temperatures }

pub data Blame { insulation: InsulationBlame, smoke: SmokeBlame, temperature: TemperatureBlame }

pub fn Blame.new(
  layout: Layout,
  airflow: Airflow,
  rooms: [Survey],
  furnishings: [Furnishing],
  outside: Temperatures,
) -> Blame {
  // To mend one of these would stop up a fire.
  vents_in_use = Frozen.of(tight_vents_in_use(layout, furnishings))
  forecast = Forecast(layout, airflow, rooms, outside)
  Blame {
    insulation: InsulationBlame { layout, vents_in_use },
    smoke: SmokeBlame(rooms),
    temperature: TemperatureBlame { layout, vents_in_use, forecast },
  }
}
