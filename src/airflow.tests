import random
import ./building { Material }
import ./cabins { cabin }
import ./samples { at, layout_of }

test "the wind is at full strength in the open, and at a quarter in the lee" {
  airflow = Airflow(layout_of("...\n.#.\n..."), 800, :through_rooms)
  expect airflow.speed_at(each(at(1, 0, 0), at(0, 2, 0))) == 800
  expect airflow.speed_at(at(1, 1, 0)) == 0
  expect airflow.speed_at(at(1, 2, 0)) == 200
  expect airflow.path_to(at(1, 1, 0)) is none
}

const leaky_hut = """
  #c# ###
  #.# ###
  #.# ###
  #c# ###
  """

test "a draft weakens in each leak, and in each cell of a room" {
  airflow = Airflow(layout_of(leaky_hut), 800, :through_rooms)
  expect [0, 1, 2, 3].map(y => airflow.speed_at(at(1, y, 0))) == [400, 400, 360, 162]
  expect airflow.path_to(at(1, 1, 0)) == [at(1, -1, 0), at(1, 0, 0), at(1, 1, 0)]
}

test "air that stops at rooms reaches each leak from the outside" {
  airflow = Airflow(layout_of(leaky_hut), 800, :up_to_rooms)
  expect [0, 1, 2, 3].map(y => airflow.speed_at(at(1, y, 0))) == [400, 400, 100, 100]
  expect airflow.path_to(at(1, 3, 0)) == [at(1, 4, 0), at(1, 3, 0)]
}

test "nothing moves in a calm" {
  expect Airflow(layout_of(leaky_hut), 0, :through_rooms).path_to(at(1, 0, 0)) is none
}

test "the air that's foreseen for a mend is that of the mended building" {
  set_time_limit(120s)
  for seed in 0..200 {
    var rng = random.new(u64(seed))
    built = cabin(u64(seed)).building
    layout = Layout(built)
    plugs = layout.rooms
      .flat_map(
        cells => cells.flat_map(cell => Direction.all.map(direction => cell.step(direction)))
      )
      .filter(p => layout.room_at(p) is none and not built.is_ground(p) and rng.below(3) == 0)
    var mended = copy built
    for p in plugs { mended.cells.set(p, :block(Material { insulation: 0 })) }
    before = Airflow(layout, 800, :through_rooms)
    after = Airflow(Layout(mended), 800, :through_rooms)
    speeds = before.speeds_once_plugged(layout, Set.of(plugs)) else panic("it has no limit")
    for cells in layout.rooms {
      for p in cells {
        expect (speeds.get(p) else before.speed_at(p)) == after.speed_at(p)
      }
    }
  }
}
