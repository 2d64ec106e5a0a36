# Does This Count as Shelter

Judges player-built structures in a winter survival game. Given a block map, materials, furnishings
and the requirements of each room type, it finds the rooms, and says what each counts as, how warm
it is, where its drafts come from, and which blocks are to blame. It's a library, with a small
command that drives it.

## The command

    stet build
    tmp/main samples/rules.json samples/cabin.json

```text
Wind from the east at 2 m/s, air -8 °C, ground 4 °C

Room 1: no type, warm (22 °C)
  18 cells, starting at (1,1,0)
  Has stove at (1,1,0), bed at (3,3,0)
  Draft of 100 cm/s through the cracked log at (4,2,0): from (5,2,0), 2 west
  Draft of 2 cm/s through the door at (2,4,0): from (2,5,0), 2 north
  Draft of 2 cm/s through the door at (2,4,1): from (2,5,1), 2 north
  Doesn't count as sauna: it has no sauna stove and no bench
  Doesn't count as bedroom:
    - drafty: 100 cm/s, over the limit of 50
        cracked log at (4,2,0)
  Doesn't count as food cellar: it has no shelf
```

Add `--wind west` or `--speed 1`, and it's a bedroom. `--json` prints the whole report.
samples/homestead.json has a cellar, a sauna and more that's wrong. The exit code is 0 whatever the
verdicts, 2 for bad input, and 3 if the output was lost.

**The rulebook** ([sample](samples/rules.json)) has three parts.

| Part | Fields |
|-|-|
| `materials` | `symbol`, `insulation` (tenths of m²K/W), and optionally `leak` (the percent of a draft that gets through), `sheds_snow`, `vents_smoke` |
| `furnishings` | Optionally `heat` (watts), `smokes` |
| `room_types` | `name`, and optionally `min_cells`, `max_cells`, `needs`, `forbids`, `needs_roof` (true by default), `min_insulation`, `max_draft` (cm/s), `allows_smoke`, `min_temperature`, `max_temperature` |

**The building** ([sample](samples/cabin.json)) has `layers` from the bottom up, where `.` is air.
A position is `[x, y, z]` from 0, with x to the east, y to the south and z up. The `ground` material
lies under the map, and beside the lowest `buried_layers`. The file also has the `wind`, the
`temperatures`, and `furnishings`, each with a `kind`, an `at` and optionally a `facing`.

## The library

Add it to a Stet project with `stet add DIR studio/shelter`, where DIR is this folder and the scope
is your own. [shelter.stet](shelter.stet) lists what you can use. `shelter.judge` uses no files and
keeps no state. It returns a [Report](src/report.stet).

```stet
import studio/shelter { Building, Furnishing, Material, Position, RoomType, Site, Temperatures, Wind }

test "a hut with a heater is a den" {
  log = Material { insulation: 28, sheds_snow: true }
  layers: List<List<Text>> = [["###", "#.#", "###"], ["###", "###", "###"]]
  hut = Site {
    building: Building.from_layers(layers, Map.of_pairs([('#', log)]), ground: log),
    furnishings: [Furnishing { kind: "heater", at: Position { x: 1, y: 1, z: 0 }, heat: 60 }],
    wind: Wind { from: :north, speed: 8 },
    temperatures: Temperatures { air: -15, ground: 4 },
  }

  report = shelter.judge(hut, [RoomType { name: "den", min_temperature: 16 }])
  expect report.rooms[0].verdict.room_type == "den"
}
```

## How it judges

- **Rooms.** Air is outdoors if a cube two blocks wide can slide in from beyond the map and touch
  it. The rest is enclosed, and enclosed cells that share a face are one room. So a missing block
  leaves a room with a hole in it. A door is a block, usually one that leaks.
- **Furnishings** serve the room that they stand in, or the one that they face if set into a block.
  One that's set into a block with no `facing`, like a hearth in the floor or a lamp in the ceiling,
  serves the room that the block touches on any of its six sides. Of several rooms, that's the one
  with the most cells. So a hearth over a larger cellar serves the cellar, unless you stand it on the
  floor. If several tie for largest, the one above wins, and then the one below. If they're all beside the
  block, it serves no room until it's given a facing, and its reason in the JSON is `between_rooms`.
- **Roofing.** Each cell needs a block that sheds snow somewhere above it.
- **Insulation.** Each face of a room has the sum of the blocks on a straight line from it to the
  outdoors or the ground, even across other rooms. Every face has to reach `min_insulation`. One that
  doesn't is poorly insulated, or too thin if it still wouldn't with every layer mended that can be
  improved. Those are two failures, `poorly_insulated` and `too_thin`, and each gives the worst of its
  own faces.
- **Drafts.** The wind has its full speed where it blows straight in from the map's edge, and a
  quarter of it elsewhere outdoors. A draft keeps `leak` percent in each block, and 90% after each
  cell of a room.
- **Smoke** starts above its fire, and goes up or sideways through air and blocks that vent it. It
  can't leave into a wind of 5 m/s or more. A hole is no way out if the cube of outdoor air touches only
  its underside, and smoke passes through that as through a flue. If smoke can't get out, it fills its
  room and spreads, and each room where it hangs is smoky. From a fire in a block, it may also start
  above the cell that the fire faces, or with no facing, above any cell of its room that the block touches.
- **Temperature** is where a room's heaters balance its losses. A face loses 10 / (insulation + 2)
  W/K to the air or the ground, rounded up to a thousandth. The strongest draft loses 5 W/K for each m/s.
- **Neighbors.** For heat, a face's line stops at the first other room. It passes heat to that room
  instead, by the same formula for the blocks in between. If all of those leak, it adds 0.5 W/K for each
  percent of the smallest leak. All rooms settle together, and are then rounded down. Each room lists
  its `neighbors`, with the `room`'s place in `rooms` and the `watts` that it gains from it, which are
  negative for a loss. `Report.sort` keeps those places right. The text has `Gains 292 W from room 3`.
- **Comfort** is freezing below 0 °C, cold from 0, chilly from 10, warm from 18 and hot from 28.
- **Type.** A room gets the first type in the rulebook whose requirements it meets.
- **Blame.** Blocks are only blamed for a temperature if the best tight material in their place would
  improve it by a degree. The library takes that material from the legend. [NOTES.md](NOTES.md) says
  what's blamed for each failure. A failure lists the `blocks` to mend, by position, and the
  `furnishings` to take away, by their place in the list that was given.
- **Flues.** Suppose that all that's blamed for a type, other than for smoke, were filled with blocks
  that pass no smoke. A fire needs a flue if it serves a room, its smoke gets out now, and it then
  wouldn't. Each check lists those in `flues`, with the `fire`'s number, and as `blocks` the blamed
  places on its shortest way out. The text gives them after the type's failures, as in
  `Use a flue at (1,1,2): the stove at (1,1,0) needs that way out`.

## Known limits

- A flue that's in use counts as a layer that can be improved, even if the rulebook has no better flue.
  So a player may be told both to mend it for poor insulation and to use a flue there.
- A fire in a thick ceiling has its own block blamed first, though only the one above needs the flue. In
  a roof one block thick, it needs no flue.
- A temperature may blame nothing where some other mend would help, as for a plank behind a cracked log.
- Walls that face each other across a narrow roofless gap, in a U-shaped room, needn't meet
  `min_insulation`.
- Smoke that has a way out bothers nobody, so it may cross a bedroom unnoticed.
- Nothing can be set into the ground under the map. To put a hearth in the floor, draw the floor as a layer.
- Where drafts tie, an inlet's speed can depend on the empty air around the map.
- Where more than 100 rooms are joined as neighbors, or a plug would join a room to such a house, a mend
  is judged with only the nearer rooms settled again. It's passed over unless it's sure to gain a degree.
  So what's blamed for a temperature still helps, but may be more blocks than it takes, or none.

## What's proved, and what's tested

These rules are proved of every report that the library's `judge` returns. That it always returns one,
and doesn't panic, is only tested. So is the blame: which blocks are named, and that mending them helps.
- Each air cell that was found to be enclosed is listed once, by one room, and no other cell is in
  any. Two cells are in the same room just if enclosed air joins them, a face at a time. Telling
  enclosed air from outdoor air is only tested.
- Each reported draft begins in the open air beyond the map, moves a face at a time through air and
  the map's leaky blocks, never through the ground, and ends in its room, just past its inlet. Its
  speed, and that none is missed, are only tested.
- Turning the building, its furnishings and the wind together by quarter turns changes no room's
  type, comfort or temperature.
- Each furnishing is listed exactly once, by the room that it stands in. If it's set into a block of
  the map, it's listed by the room that it faces, or with no facing, by the largest room on the block's
  six sides. In a tie that's the one above, or else the one below. If that leaves no room or several,
  and only then, it's listed as serving none. So the wind has no say in it, given the same rooms. That the
  wind doesn't change the rooms, and the reason that's given for serving none, are only tested.
- A room gets the first type whose requirements its measurements meet, and each type that it doesn't
  meet has at least one failure. Measuring its roof, insulation, drafts, smoke and temperature is
  only tested, and so is what each failure says.
- Advice to use a flue names at least one place. Each of those is blamed, for that room and type, for
  something other than smoke. Which fires need a flue, and that their smoke gets out by those places,
  are only tested.
- If a room gains some watts from a neighbor, that neighbor lists the same loss to it, and isn't
  reported as colder. Which rooms are neighbors, and how many watts pass, are only tested.
- No room is colder than both the air and the ground, and one without a heater is no warmer than the
  warmest of the air, the ground and its neighbors. The code enforces this on every call, by holding
  each temperature within those bounds and checking that neighbors list each other. The rule alone would
  let two unheated neighbors both be hot. That each room's gains and losses balance is only tested.

Proved of the command: it only sorts the judge's report before it puts it into words or JSON. The
rooms, their cells, the blamed blocks and the places for flues go from the bottom up, then north to
south, then west to east. Neighbors are renumbered to match, and listed in that order. That the judge
is given what the files and the options say, and the words and the JSON themselves, are only tested.

Tested on generated cabins and houses, in all four winds, and on ground that may leak or vent smoke:
- A slow, plain model has to agree on the rooms, their furnishings, every inlet and its speed, the
  speed that each draft's path gives, the smoke, the temperature, the neighbors and their watts, and
  the reason for each failure, and which faces are too thin.
  Where air that has been in a room ties with fresh air at an inlet, it accepts the draft of either.
- The model also has to agree on which fires need a flue, and that the named places are the blamed
  ones on a shortest way out. With the other blamed places filled, no room's fire may lose its way out.
  In a calm, real flues in the named places have to let that fire's smoke out.
- What's blamed is mended, and the site is judged again.
- For random mends of a house, the forecast of a degree's gain has to agree with judging it again. The
  shortcut for more than 100 rooms may never promise too much, and has to find 95% of the gains in these
  small houses. A script also mends some of what's blamed in a house of 1,000 rooms.

| Failure | The mend | What has to follow |
|-|-|-|
| No roof | Blocks that shed snow | It's cured |
| Poor insulation | Blocks that each meet the limit | It's cured |
| Poor insulation, with no face too thin | The best tight material | It's cured, whatever the limit |
| A forbidden furnishing | Taking it away | It's cured |
| A draft | Tight blocks | The strongest draft is weaker |
| Trapped smoke | A flue | The smoke gets past that block |
| Smoke that's blown back | A windbreak, in a wind under 20 m/s | That fire's smoke gets out |
| Smoke that drifts in | The same as in the fire's own room | The same block is blamed there |
| Smoke from a fire in the floor | Putting it out | That smoke no longer comes that way |
| Any smoke, in a calm | Flues in all that's blamed, round after round | It clears, and none of those flues is blamed for smoke |
| Cold or warmth | The best tight material, or taking the heaters away | The room is at least a degree better, and no tight flue that's needed is lost |

That some block is blamed for a temperature whenever mending would help is only tested in two cases:
for the cold in a calm, with the ground as cold as the air, and for plugging an unheated room's inlets.
A mend can bring on another failure. The report only warns of that where it would stop up a fire.

Indexes and arithmetic are checked at run time where the compiler can't show that they're safe.

A cabin takes about a millisecond, and a house of 1,000 rooms under a second. A map of 100 by 100 by
100, divided into half a million rooms, takes about 15 seconds and 1.5 GB. If all of its walls let a
gale of 255 m/s through, it can take half a minute, and the drafts' paths up to 15 GB.
Finding the flues adds 15% to 80% on maps of that size. If smoke has to pass through a long row of
rooms, the work grows with the square of their number, and 2,000 take under a second.
