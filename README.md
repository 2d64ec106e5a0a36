# Does This Count as Shelter

This is for the designers of a winter survival game, who need to tell a player why a cabin doesn't count
as a bedroom, a sauna or a food cellar. You give it a map of blocks and a rulebook. It finds the rooms,
and says what each one counts as, how warm it is, where its drafts come from, and which blocks are to
blame. It's a library, with a small command that drives it.

## Judge the sample cabin

[samples/cabin.json](samples/cabin.json) is a log cabin with three layers, seen here from above with
north at the top. A position is written `(x,y,z)`, where x grows to the east, y to the south and z upward.

```text
        z = 0       z = 1       z = 2
    x = 01234       01234       01234
y = 0   #####       #####       ttttt       #  log           D  door
    1   #...#       #...#       tfttt       c  cracked log   w  window
    2   #...c       w...#       ttttt       t  turf          f  flue
    3   #...#       #...#       ttttt       .  air
    4   ##D##       ##D##       ttttt
```

A stove stands at (1,1,0), under the flue, and there's a bed at (3,3,0). Run these two commands in this
folder, to build the program and to judge the cabin by the [sample rulebook](samples/rules.json).

```sh
stet build
tmp/main samples/rules.json samples/cabin.json
```

```text
Wind from the east at 2 m/s, air -8 °C, ground 4 °C

Room 1: no type, warm (22 °C)
  18 cells, starting at (1,1,0)
  Has stove at (1,1,0), bed at (3,3,0)
  Draft of 100 cm/s through the cracked log at (4,2,0): from (5,2,0), 2 west
  Draft of 2 cm/s through the door at (2,4,0): from (2,5,0), 2 north
  Draft of 2 cm/s through the door at (2,4,1): from (2,5,1), 2 north
  Doesn't count as sauna: it has no sauna stove and no bench
  Doesn't count as bedroom:
    - drafty: 100 cm/s, over the limit of 50
        cracked log at (4,2,0)
  Doesn't count as food cellar: it has no shelf
```

The cabin is warm enough to be a bedroom, but the east wind blows straight at the cracked log in its east
wall. That draft starts outside at (5,2,0), and goes two cells west into the room. It's stronger than a
bedroom allows, so the log is blamed. Add `--wind west` or `--speed 1`, and the cabin is a bedroom.

Add `--json` to print the whole report as JSON. For a larger example, with a cellar and a sauna, judge
[samples/homestead.json](samples/homestead.json). The exit code is 0 whatever the verdicts, 2 for bad
input, and 3 if the output was lost.

## Write your own files

The rulebook has three parts.

| Part | Fields |
|-|-|
| `materials` | `symbol`, `insulation` (tenths of m²K/W), and optionally `leak` (the percent of a draft that gets through), `sheds_snow`, `vents_smoke` |
| `furnishings` | Optionally `heat` (watts), `smokes` |
| `room_types` | `name`, and optionally `min_cells`, `max_cells`, `needs`, `forbids`, `needs_roof` (true by default), `min_insulation`, `max_draft` (cm/s), `allows_smoke`, `min_temperature`, `max_temperature` |

The building's file has its `layers` from the bottom up, drawn in the materials' symbols with `.` for
air. The `ground` material lies under the map, and beside the lowest `buried_layers`. The file also gives
the `wind`, the `temperatures` and the `furnishings`. Each furnishing has a `kind`, a position `at`, and
optionally a `facing`.

## Use the library

Add it to a Stet project with `stet add DIR studio/shelter`, where DIR is this folder and the scope
is your own. [shelter.stet](shelter.stet) lists what you can use. `shelter.judge` uses no files and
keeps no state. It returns a [Report](src/report.stet).

```stet
import studio/shelter { Building, Furnishing, Material, Position, RoomType, Site, Temperatures, Wind }

test "a hut with a heater is a den" {
  log = Material { insulation: 28, sheds_snow: true }
  layers: List<List<Text>> = [["###", "#.#", "###"], ["###", "###", "###"]]
  hut = Site {
    building: Building.from_layers(layers, Map.of_pairs([('#', log)]), ground: log),
    furnishings: [Furnishing { kind: "heater", at: Position { x: 1, y: 1, z: 0 }, heat: 60 }],
    wind: Wind { from: :north, speed: 8 },
    temperatures: Temperatures { air: -15, ground: 4 },
  }

  report = shelter.judge(hut, [RoomType { name: "den", min_temperature: 16 }])
  expect report.rooms[0].verdict.room_type == "den"
}
```

## How it judges

These are the basics, and [NOTES.md](NOTES.md) has the exact rules.

- **Rooms.** A room is a body of enclosed air. A gap one block wide is only a hole in its wall, but an
  opening of 2 by 2 lets the outdoors in. A door is a block, usually one that leaks.
- **Furnishings.** A furnishing serves the room that it stands in. If it's set into a block, it serves
  the room that it faces, or with no `facing`, the largest room that the block touches.
- **Roofing.** Each cell of a room needs a block that sheds snow somewhere above it.
- **Insulation.** A face is one side of a cell, where the room meets a wall, its floor or its ceiling. The
  blocks behind each face have to add up to at least `min_insulation`. A face that falls short is poorly
  insulated if better blocks would cure it, and otherwise it's too thin.
- **Drafts.** The wind gets in through holes and leaky blocks, and is strongest where it blows straight in.
- **Smoke.** A fire's smoke goes up or sideways, through air and blocks that vent it. It can't leave
  into a wind of 5 m/s or more. If it can't get out, it spreads, and each room where it hangs is smoky.
- **Temperature.** A room settles where its heaters balance what it loses through its faces and to its
  strongest draft. Neighboring rooms pass heat to each other.
- **Comfort.** A room is freezing below 0 °C, cold from 0, chilly from 10, warm from 18 and hot from 28.
- **Type.** A room gets the first type in the rulebook whose requirements it meets.
- **Blame.** For each requirement that a room fails, the report names any blocks to mend or furnishings
  to take away. If filling those places would stop up a fire, it also says where to use a flue.

## Known limits

- A flue that's in use counts as a layer that can be improved, even if the rulebook has no better flue.
  So a player may be told both to mend it for poor insulation and to use a flue there.
- A fire in a thick ceiling has its own block blamed first, though only the one above needs the flue. In
  a roof one block thick, it needs no flue.
- A temperature may blame nothing where some other mend would help, as for a plank behind a cracked log.
- Walls that face each other across a narrow roofless gap, in a U-shaped room, needn't meet
  `min_insulation`.
- Smoke that has a way out bothers nobody, so it may cross a bedroom unnoticed.
- Nothing can be set into the ground under the map. To put a hearth in the floor, draw the floor as a layer.
- Where drafts tie, an inlet's speed can depend on the empty air around the map.
- Where more than 100 rooms are joined as neighbors, or a plug would join a room to such a house, a mend
  is judged with only the nearer rooms settled again. It's passed over unless it's sure to gain a degree.
  So what's blamed for a temperature still helps, but may be more blocks than it takes, or none.
- A mend can bring on another failure. The report only warns of that where it would stop up a fire.

A cabin takes about a millisecond, and a house of 1,000 rooms under a second. A map of 100 by 100 by
100, divided into half a million rooms, takes about 15 seconds and 1.5 GB. If all of its walls let a
gale of 255 m/s through, it can take half a minute, and the drafts' paths up to 15 GB.
Finding the flues adds 15% to 80% on maps of that size. If smoke has to pass through a long row of
rooms, the work grows with the square of their number, and 2,000 take under a second.

## What's proved, and what's tested

`stet prove` proves these rules of every report that `judge` returns.

- Each cell that was found to be enclosed is in exactly one room, and no other cell is in any. Two cells
  share a room just if enclosed air joins them.
- Each reported draft follows an unbroken path from the open air, through air and leaky blocks, into its room.
- Turning the building, its furnishings and the wind together changes no room's type, comfort or temperature.
- Each furnishing is listed once, by the room that the rules give it, or else as serving none. Given the
  same rooms, the wind has no say in that.
- A room gets the first type that its measurements meet, and at least one failure for each that they don't.
- Advice to use a flue only names places that are blamed for something other than smoke.
- What one room gains from a neighbor, that neighbor loses, and it isn't reported as the colder one.
- The command changes nothing in the report before it prints it, except to put it in reading order.

One more rule is enforced on every call, by holding each temperature within its bounds. No room is colder
than both the air and the ground, and one without a heater is no warmer than the warmest of the air, the
ground and its neighbors.

All the rest is only tested, by `stet test --scripts`.

- Telling enclosed air from the outdoors, and measuring each room's roof, insulation, drafts, smoke and
  heat, are compared with a slow, plain model on generated cabins and houses. So are the reason for each
  failure, and which fires need a flue.
- The blame is tested by mending what's blamed and judging the building again. That something is blamed
  for a temperature whenever a mend would help is only tested in a few special cases.
- Other tests check that the wind doesn't change the rooms, why a furnishing serves none, how the files
  are read, and the words and JSON that are printed. That `judge` always returns, and doesn't panic, is
  only tested too.
