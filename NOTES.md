# Notes

## Rules that must always hold
1. Every enclosed air cell belongs to exactly one room.
2. A reported draft always follows an unbroken open path to the outside.
3. Rotating the building and the wind together never changes a verdict.
4. Each furnishing serves only one room, and changing the wind never changes which. One that isn't set
   into a block serves only the room that it stands in, and one that's set into a block and has a facing
   serves only the room that it faces. None serves a room through a second block, or across an edge or
   a corner.
5. A room only counts as a type if it meets all of that type's requirements, and if it doesn't
   count, I'm told why.
6. The blocks that are blamed are the ones at fault, so mending them isn't wasted work.
   - If I mend what's blamed for a temperature and judge the whole building again, that room is at
     least a degree better.
   - In a calm, if I keep putting flues in all blocks that are blamed for smoke, the smoke clears, and
     none of those flues is blamed for smoke.
7. I can trust the advice on flues. I'm only told to use one at a place that's blamed, and that the
   named fire's smoke can really get out by. If I fill every other place that's blamed for the type,
   other than for smoke, then every fire whose smoke got out still has a way out. In a calm, real flues
   in the named places then let that fire's smoke out.
8. Heat is never made or lost between rooms. What one gains from another, the other loses, and it
   never flows from colder to warmer.
9. No room is colder than both the air and the ground, and one without a heater is never warmer than
   the warmest of the air, the ground and its neighbors.

## Other rules

### Rooms and furnishings
- Air is outdoors if a cube two blocks wide can slide in from beyond the map and touch it. The rest is
  enclosed, and enclosed cells that share a face are one room. So a deep alley one block wide is a room
  with no roof, and two cabins whose empty doorways open on it are one room with it.
- Furnishings take up no space, and several may share a cell. The command refuses one off the map.
- A furnishing that's set into a block of the map, and has no facing, serves the room with the most cells
  on the block's six sides, even if the block also touches the outdoors. So a hearth over a larger cellar
  serves the cellar. If several tie for largest, the one above wins, and then the one below. If they're
  all beside the block, it serves none until it's given a facing, even if a smaller room is above or
  below it, and its reason is `between_rooms`. If it touches no room, it's walled in. So is one in the
  ground beyond the map.
- A hole is outdoors, so a furnishing that stands in an empty doorway serves no room.
  Once the hole is plugged it's set into a block, with or without a facing, and the blame allows for
  its heat.
- A furnishing that serves no room is listed with the block that walls it in, or its way to the sky.
  One that's set into a block and faces out is said to face the outdoors.

### Drafts, insulation and heat
- The wind comes from the north, the east, the south or the west. It has its full speed where it blows
  straight in from the map's edge, and a quarter of it elsewhere outdoors. A draft keeps `leak` percent
  in each block, and 90% after each cell of a room.
- Neither drafts nor smoke pass through the ground beyond the map, whatever it's made of.
- A room has one draft for each inlet. One that's hidden by a stronger one, as at an inner door that
  the room's own draft leaves by, is blamed once that one is plugged.
- A face's insulation is the sum of the blocks on a straight line from it to the outdoors or the ground,
  even across other rooms. It's too thin if it would still fall short with every layer mended that can be
  improved. `poorly_insulated` and `too_thin` are two failures, and each gives the worst of its own faces.
- A face loses 10 / (insulation + 2) W/K to the air or the ground, rounded up to a thousandth. The
  strongest draft loses 5 W/K for each m/s.
- For heat, a face's line stops at the first other room, which is then a neighbor. It passes heat to that
  room instead, by the same formula for the blocks in between. If all of those leak, it adds 0.5 W/K for
  each percent of the smallest leak.
- A face that looks straight back into its own room, as a pillar's does, has no insulation to meet. It
  loses no heat, unless it meets another room first, and then it passes heat to that one.
- All rooms settle together, and only then are their temperatures rounded down. Before that, a room
  with neighbors may be off by a thousandth of a degree.
- The watts between two neighbors come from their unrounded temperatures, over all faces between them,
  and are rounded to the nearest, with halves away from zero.

### Smoke and flues
- Smoke starts in the cell above its fire, so it doesn't run along a ceiling from a fire that's right
  under it. In a room one cell high, the flue has to be straight above the fire.
- A hole is no way out if the cube of outdoor air touches only its underside. Smoke passes through that
  as through a flue.
- Smoke that's stuck fills its room. It also spreads at its fire's own level, but not into a cell that
  has a way out.
- A fire that's set into a block can use a flue above that block, or above the cell that it faces.
  With no facing, it smokes as if it faced each cell of its own room that the block touches. If it's
  trapped, the block over any one of those may be named.
- Suppose that all that's blamed for a type, other than for smoke, were filled with blocks that pass no
  smoke. A fire needs a flue if it serves a room, its smoke gets out now, and it then wouldn't. The places
  that are named are the blamed ones on its shortest way out.
- A check names the flues for any room's fire, even if its type allows smoke. A fire whose smoke is
  stuck already needs none. Of equally short ways out, any may be named, and it turns with the building.
- A hole that smoke gets out by is named for a flue even if a flue there would be blown back. A fire
  that stands in a hole gets no warning, though it may smoke once the hole is filled.
- A filled hole may keep the wind off an outlet behind it, and that counts as another way out. If the
  hole has to stay open for a second fire, the first fire is told of its own way too, by rule 7.

### Blame
To mend is to put in the rulebook's best tight material, or to line the ground with it, and not to
thicken a wall. If no material is tight, it's the best one, with its leak stopped. It needn't shed snow,
or serve as a door. The library takes it from the legend. A cold room that's already built of it may have
no block to blame.

- **No roof:** the ceiling block or the hole at the top of each bare column.
- **Poor insulation:** the innermost block of each poor face, which may be the ground under the map.
  If mending that isn't enough, it's as many of the face's layers as it takes, from the weakest. A
  tight flue that a fire's smoke could reach is only one of them if the others aren't enough.
- **Too thin:** the innermost block of each face that mending all of its layers wouldn't cure. A plugged
  hole also adds the blocks behind it, as they are.
- **A draft:** each inlet that's over the limit.
- **Smoke:** the block over a trapped fire, or the outlet that faces the wind. A room that it drifts
  into blames that same block, though its report says where it comes in. If it rises from another room's
  fire that's set into the floor, it's that fire.
- **Cold:** the strongest inlets and the thinnest faces that can be improved, of those that have nothing
  warmer beyond them.
  - If mending the very worst doesn't gain a whole degree, it's the worst two grades of each, then four,
    and so on. It tries the innermost blocks first, then adds each face's weakest layer, and then tries
    any inlets alone. If none of that gains a degree, it's no block.
  - No block is blamed if the room would have to be warmer than the air, the ground and each neighbor,
    and has no heater, even in a hole.
  - A leaky wall between rooms can be improved, even if no tight material insulates better. For a
    temperature, a tight flue that a fire's smoke could reach can't be improved.
  - A face between neighbors has just the blocks in between as its layers, and the neighbor's reported
    temperature beyond it. No block between the room and a neighbor that's reported warmer is blamed,
    even as an inlet or as part of another face. Nor are another room's faces, inlets or heaters.
  - Whether a mend gains a degree is judged with every room settled again. A plug that gives a room its
    first neighbor is judged with both of them settled.
- **Warmth:** the room's own heaters, if it's a degree cooler without them. Otherwise it's the same as
  for cold, the other way around.
- **A forbidden furnishing:** that furnishing. Size and missing furnishings blame no block.

### The report and the command
- The library's rooms come in an order that depends on the wind. The command sorts them by their
  lowest cell, so their numbers stay the same when the wind changes. It puts blamed blocks and a flue's
  places in reading order too, and a game can do the same with `Report.sort`.
- A failure lists the `blocks` to mend, by position, and the `furnishings` to take away, by their place in
  the list that was given. Each check lists its `flues`, with the `fire`'s number and the places as `blocks`.
  The text gives those after the type's failures, as in
  `Use a flue at (1,1,2): the stove at (1,1,0) needs that way out`.
- Each room lists its `neighbors` in the order of their numbers, with the `room`'s place in `rooms` and the
  `watts` that it gains from it, which are negative for a loss. `Report.sort` keeps those places right.
  The text has `Gains 292 W from room 3`, but no line for 0 W, and it never says "no heat" of a room with a
  "Gains" line.
- The command's text lists six blamed blocks of each material, and counts the rest. For a type that a
  room has none of the furnishings for, it says only that, and names no flue. A flue's places are
  also counted after the sixth. `--json` leaves nothing out.
- A rulebook is refused for an unknown field, a repeated symbol or type name, an unknown furnishing,
  a minimum above its maximum, or a furnishing that one type both needs and forbids.
