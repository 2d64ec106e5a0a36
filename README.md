# Does This Count as Shelter

Judges player-built structures in a winter survival game. Given a block map, materials, furnishings
and the requirements of each room type, it finds the rooms, and says what each counts as, how warm
it is, where its drafts come from, and which blocks are to blame. It's a library, with a small
command that drives it.

## The command

    stet build
    tmp/main samples/rules.json samples/cabin.json

```text
Wind from the east at 2 m/s, air -8 °C, ground 4 °C

Room 1: no type, warm (22 °C)
  18 cells, starting at (1,1,0)
  Has stove at (1,1,0), bed at (3,3,0)
  Draft of 100 cm/s through the cracked log at (4,2,0): from (5,2,0), 2 west
  Draft of 2 cm/s through the door at (2,4,0): from (2,5,0), 2 north
  Draft of 2 cm/s through the door at (2,4,1): from (2,5,1), 2 north
  Doesn't count as sauna: it has no sauna stove and no bench
  Doesn't count as bedroom:
    - drafty: 100 cm/s, over the limit of 50
        cracked log at (4,2,0)
  Doesn't count as food cellar: it has no shelf
```

Add `--wind west` or `--speed 1`, and it's a bedroom. `--json` prints the whole report.
samples/homestead.json has a cellar, a sauna and more that's wrong. The exit code is 0 whatever the
verdicts, 2 for bad input, and 3 if the output was lost.

**The rulebook** ([sample](samples/rules.json)) has three parts.

| Part | Fields |
|-|-|
| `materials` | `symbol`, `insulation` (tenths of m²K/W), and optionally `leak` (the percent of a draft that gets through), `sheds_snow`, `vents_smoke` |
| `furnishings` | Optionally `heat` (watts), `smokes` |
| `room_types` | `name`, and optionally `min_cells`, `max_cells`, `needs`, `forbids`, `needs_roof` (true by default), `min_insulation`, `max_draft` (cm/s), `allows_smoke`, `min_temperature`, `max_temperature` |

**The building** ([sample](samples/cabin.json)) has `layers` from the bottom up, where `.` is air.
A position is `[x, y, z]` from 0, with x to the east, y to the south and z up. The `ground` material
lies under the map, and beside the lowest `buried_layers`. The file also has the `wind`, the
`temperatures`, and `furnishings`, each with a `kind`, an `at` and optionally a `facing`.

## The library

`shelter.judge` uses no files and keeps no state. It returns a [Report](src/report.stet).

```stet
import /src/building { Building, Material }
import /src/furnishings { Furnishing }
import /src/room_types { RoomType }
import /src/shelter
import /src/site { Site, Wind }
import /src/space { Position }
import /src/warmth { Temperatures }

test "a hut with a heater is a den" {
  log = Material { insulation: 28, sheds_snow: true }
  layers: List<List<Text>> = [["###", "#.#", "###"], ["###", "###", "###"]]
  hut = Site {
    building: Building.from_layers(layers, Map.of_pairs([('#', log)]), ground: log),
    furnishings: [Furnishing { kind: "heater", at: Position { x: 1, y: 1, z: 0 }, heat: 60 }],
    wind: Wind { from: :north, speed: 8 },
    temperatures: Temperatures { air: -15, ground: 4 },
  }

  report = shelter.judge(hut, [RoomType { name: "den", min_temperature: 16 }])
  expect report.rooms[0].verdict.room_type == "den"
}
```

## How it judges

- **Rooms.** Air is outdoors if a cube two blocks wide can slide in from beyond the map and touch
  it. The rest is enclosed, and enclosed cells that share a face are one room. So a missing block
  leaves a room with a hole in it. A door is a block, usually one that leaks.
- **Furnishings** serve the room that they stand in, or the one that they face if set into a block.
- **Roofing.** Each cell needs a block that sheds snow somewhere above it.
- **Insulation.** Each face of a room has the sum of the blocks on a straight line from it to the
  outdoors or the ground, even across other rooms. Every face has to reach `min_insulation`.
- **Drafts.** The wind has its full speed where it blows straight in from the map's edge, and a
  quarter of it elsewhere outdoors. A draft keeps `leak` percent in each block, and 90% after each
  cell of a room.
- **Smoke** starts above its fire, and goes up or sideways through air and blocks that vent it. It
  can't leave into a wind of 5 m/s or more. If it can't get out, each room that it reaches is smoky.
- **Temperature** is where a room's heaters balance its losses. A face loses 10 / (insulation + 2)
  W/K to the air or the ground, and the strongest draft loses 5 W/K for each m/s.
- **Comfort** is freezing below 0 °C, cold from 0, chilly from 10, warm from 18 and hot from 28.
- **Type.** A room gets the first type in the rulebook whose requirements it meets.

## What's proved, and what's tested

Proved of the library, for every call that returns:
- Each air cell that was found to be enclosed is in exactly one room, and no other cell is in any.
  Finding the enclosed cells, and which of them belong together, is only tested.
- Each reported draft begins beyond the map, moves a face at a time through air and leaky blocks,
  and ends in its room, just past its inlet. Its speed, and that none is missed, are only tested.
- Turning the building, its furnishings and the wind together by quarter turns changes no verdict.
  That the blamed blocks turn with them is only tested.
- No furnishing serves two rooms.
- Given what was measured of a room, it gets the first type whose requirements it meets. The
  measuring, and the failures that are reported for the other types, are only tested.

The rooms, roofing, insulation, strongest draft, smoke and temperature are tested against a slow,
plain model on generated cabins, in all four winds. Which blocks are blamed is tested by examples,
and for roofs, insulation and drafts by mending those blocks and judging again. Reading the files,
and sorting and printing the report, are only tested. Indexes and arithmetic are checked at run time
where the compiler can't show that they're safe.

A cabin takes about a millisecond. A map of 100 by 100 by 100, divided into half a million rooms,
takes seconds and about 1 GB.
