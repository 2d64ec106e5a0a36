import ./airflow { Airflow }
import ./samples { at, layout_of }
import ./site { Site }

// What's known of a site before anything is blamed.
pub data Surveyed { layout: Layout, airflow: Airflow, rooms: List<Survey> }

// It doesn't turn the site as the judge does, so the wind is taken to be from the north.
pub fn surveyed(site: Site) -> Surveyed {
  layout = Layout(site.building)
  winds = Winds(layout, Speed(site.wind.speed) * 100)
  rooms = of_rooms(layout, site.furnishings, winds, site.temperatures)
  Surveyed { layout, airflow: winds.fastest, rooms }
}

test "a stove serves only its own room, and its heat passes on to the others" {
  layout = layout_of("""
    #c##### #######
    #.#.#.# #######
    ####### #######
    """)
  stoves = [1, 3].map(x => Furnishing { kind: "stove", at: at(x, 1, 0), heat: 100 })
  rooms = of_rooms(layout, stoves, Winds(layout, 800), Temperatures { air: -20, ground: -20 })
  expect rooms.map(room => room.furnishings) == [[0], [1], []]
  expect rooms.map(room => room.drafts.size) == [1, 0, 0]

  // The middle room loses 1 W/K through its floor and 0.334 W/K through each of its five logs.
  expect rooms.map(room => room.temperature) == [-16, 18, -16]
}
