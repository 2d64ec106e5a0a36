import random
import ./building { Material }
import ./cabins { house, site_of }
import ./survey { Surveyed, surveyed }

// Mends some places all over a house, and returns how many rooms that helps by a degree, and how
// many of those are foreseen when every room is taken to be crowded.
fn expect_right_forecasts(seed: u64) -> (Int, Int) {
  var rng = random.new(seed)
  site = house(seed)
  Surveyed { layout, airflow, rooms } = surveyed(site)
  exact = Forecast(layout, airflow, rooms, site.temperatures)
  crowded = Forecast(layout, airflow, rooms, site.temperatures, most_rooms: 0)
  hurried = Forecast { ..crowded, shared_steps: 0 }

  one_in = [2, 5, 20][rng.below(3)]
  blocks = Set.of(
    rooms
      .flat_map(room => room.heat_faces.flat_map(face => envelope.layers(layout, face)))
      .filter(p => not site.building.is_ground(p) and rng.below(one_in) == 0)
  )
  best = Material { insulation: site.building.best_insulation }
  var mended = copy site
  for p in blocks { mended.building.cells.set(p, :block(best)) }

  var helped = 0, foreseen = 0
  for number, after in surveyed(mended).rooms.map(room => room.temperature) {
    room = rooms[number]
    for goal in Goal.all {
      helps = if goal is :warmer { after > room.temperature } else { after < room.temperature }
      is_sure = crowded.is_worth_mending(room, blocks, goal)
      expect exact.is_worth_mending(room, blocks, goal) == helps
      expect helps or not (is_sure or hurried.is_worth_mending(room, blocks, goal))
      helped += Int(helps)
      foreseen += Int(is_sure)
    }

    expect exact.is_cooler_unheated(room) or not crowded.is_cooler_unheated(room)
  }

  (helped, foreseen)
}

test "a mend is foreseen to help just if it does, and in a crowd, only if it does" (seed: u64) {
  _ = expect_right_forecasts(seed)
}

test "nearly every mend that helps is foreseen in a crowd too, on a fixed run of houses" {
  set_time_limit(120s)
  counts = List.filled_by(1000, seed => expect_right_forecasts(u64(seed)))
  helped = counts.sum(count => count.0)
  expect helped >= 1000 and counts.sum(count => count.1) >= helped * 95 / 100
}

test "up to 100 joined rooms are all settled again" {
  count = each(100, 101)
  wall = "#".repeat(2 * count + 1)
  var site = site_of("{wall} {wall}\n{"#.".repeat(count)}# {wall}\n{wall} {wall}", [])
  site.wind.speed = 0
  Surveyed { layout, airflow, rooms } = surveyed(site)
  expect Forecast(layout, airflow, rooms, site.temperatures).is_crowded
    == List.filled(count, count > 100)
}
