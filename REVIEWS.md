# Reviews

## 2027-01-09, at c8bee31

**No bug found.** There are eight things below for the owner to decide, and the first matters most.

### What I tried
- About 57,000 random sites through the command, against a separate model of the rooms, furnishings,
  strongest drafts, smoke and temperatures. Each was also turned, and given a margin of air if it wasn't
  buried. Mending what was blamed for a roof, a draft or a temperature always helped, and following the
  advice on flues stopped up no fire. Mends that line the ground weren't tried, since a map can't show one.
- About 2,600 houses of more than 100 rooms, some with extreme materials. The temperatures agreed with
  the model, and each mend that I tried gained its degree.
- The 24 given cases. Files that are cut short, doubled or swapped, repeated and misspelled keys,
  numbers at their limits, symbols beyond ASCII, bad options and a full disk.
- Leaky houses of 100 rooms under 20 room types, and noisy maps of 60 by 60 by 30. None took over 3 s.
- The library from another project, with maps far from the origin and furnishings off the map.

### For the owner to decide
Each of these follows README.md or NOTES.md, but could mislead a player. Unless it says otherwise,
the rulebook is samples/rules.json, on earth, in a calm, with air at -8 °C and ground at 4 °C.
"The cabin" is 3 by 3 by 2 cells inside, from (1,1,0), with log walls and a turf roof.

1. **A fireplace under an open chimney heats the chimney, and the cabin freezes.** The shaft counts as a
   room, and with no facing the room above wins, however small it is. With this building, the shaft's one
   cell has the stove and is 93 °C. The cabin is -7 °C, and 18 of its logs are blamed. With
   `"facing": "east"` the cabin is 29 °C, but nothing in the report suggests that.

       {"ground": "earth",
        "layers": [["######", "##...#", "##...#", "##...#", "######"],
                   ["######", "##...#", "#.#..#", "##...#", "######"],
                   ["tttttt", "tttttt", "t.tttt", "tttttt", "tttttt"]],
        "furnishings": [{"kind": "stove", "at": [1, 2, 0]}, {"kind": "bed", "at": [4, 3, 0]}],
        "wind": {"from": "north", "speed": 0}, "temperatures": {"air": -20, "ground": 4}}

   In the same way, a lamp in the cabin's ceiling at (2,2,2) serves a closed pocket of one cell at
   (2,2,3), and not the 18 cells below. No facing can mend that, and the ticket asked for ceiling lamps.
   Should a shaft or an attic ever win over a larger room?
2. **A stove in the wall between two equal rooms changes rooms with the wind, even at 0 m/s.** With two
   cabins that share a wall, flues at (3,2,2) and (5,2,2), and a stove with no facing at (4,2,0), the west
   room is 33 °C in a west wind and 1 °C in an east wind. The report doesn't say that there was a tie.
3. **For a fire in a thick ceiling, the blamed block needn't be mended.** Give the cabin a second layer
   of turf, and a stove with no facing at (2,2,2). Its smoke is "trapped under the turf at (2,2,2)". A flue
   there leaves it smoky, while a flue at (2,2,3) alone cures it. The ticket allows that block to be
   named, but it's wasted work by rule 6.
4. **Smoke may pass through a bedroom unnoticed.** Put a second storey on the cabin, with a flue in the
   floor between them at (2,2,2), and one in the roof at (1,1,5). With a stove at (2,2,0), all of its smoke
   crosses the upper room, which isn't smoky.
5. **A fire in a roof one block thick needs no flue.** A stove with no facing at (2,2,2) heats the cabin
   to 33 °C with no smoke, though the turf is unbroken.
6. **A hearth can't be set into a floor that's the ground,** as the sample cabin's is. At z = -1 the
   command refuses a furnishing as off the map, and the library calls it walled in. The floor has to be
   drawn as a layer.
7. **Blocks that are already the best are blamed, with no word that the wall has to be thicker.** With
   `min_insulation` 40, all of the cabin's turf roof is blamed, though turf (35) is the best material.
8. **Where two drafts tie, an inlet's speed can depend on the empty air around the map.** A margin of
   air changed some inlet's draft on 137 of the random sites, once from 131 to 236 cm/s. It never changed
   a verdict.

README.md also left out that a face's loss is rounded up to a whole mW/K, which an earlier ticket
accepts. It can cost a degree: one cell in logs, on log ground, with 60 W and all around it at -14 °C, is
16 °C by the formula, and is reported as 15.

## 2027-01-09, a second review, at c7f26e7

**No bug found.** There are five more things for the owner to decide, and the first comes nearest to a bug.

### What I tried
I looked where the review above didn't, mostly at what happens when a player follows the advice.
- About 22,000 random sites, mended as blamed and judged again, with the ground lined too. A map can show
  a lining if the nearest ground is drawn as tight blocks of no insulation. Every mend for a temperature
  gained its degree, including 9,000 with a lining, and rule 7 always held.
- About 20,000 more, for the text against the JSON, the strays' ways to the sky, smoke that drifts in, and
  the rooms' numbers in another wind.
- About 40,000 more, for temperatures that blame nothing though a mend would help (item 2). In houses of
  1,000 to 5,000 rooms, the unblamed cold rooms that I mended by hand gained 2 degrees at most.
- Halls 20,000 cells long, a tower, rows of 5,000 rooms, caves in a map of 128 by 128 by 64, a town and
  100 room types. None took over 5 s. Half a million rooms took 12 s and 1.5 GB, within what README.md says.
- Files from pipes, or with a byte order mark and CRLF. From another project: editing a building between
  judgements, sorting a report twice, and reading one back from JSON.

### For the owner to decide
Each of these follows README.md or NOTES.md. The rulebook is samples/rules.json, unless it says otherwise.

1. **"Use a flue" can name a place where a flue traps the smoke in every wind.** Here the smoke leaves by
   a hole in the floor of an overhanging upper storey, which only opens downward. The report says
   `Use a flue at (1,1,2): the stove at (3,1,0) needs that way out`. With a flue there, the smoke is
   "trapped under the turf at (3,1,4)", and that's all that keeps the room from being a bedroom.

       {"ground": "earth",
        "layers": [["..#####", "..#...#", "..#...#", "..#####"],
                   ["..#####", "..#...#", "..#...#", "..#####"],
                   ["#######", "#...###", "#######", "#######"],
                   ["#######", "#.....#", "#.....#", "#######"],
                   ["ttttttt", "ttttttt", "ttttttt", "ttttttt"]],
        "furnishings": [{"kind": "stove", "at": [3, 1, 0]}, {"kind": "bed", "at": [5, 2, 0]}],
        "wind": {"from": "north", "speed": 0}, "temperatures": {"air": -20, "ground": 4}}

   It's the place that the ticket about flues asks for, since a hole counts as outdoors. But what you
   settled was a flue that's blown back, which works in other winds. Should smoke, which never goes down,
   get out by such a hole at all?
2. **A temperature may blame nothing, though one block would cure it.** This pantry is "too warm: 13 °C,
   over the limit of 8", with no block named. Turf in place of the plank at (3,1,0) makes it a food cellar
   at 5 °C. The plank is only tried together with the cracked log before it, whose draft cools the pantry.

       {"ground": "earth",
        "layers": [["##c###", "#.c=.#", "######"], ["tttttt", "tttttt", "tttttt"]],
        "furnishings": [{"kind": "shelf", "at": [1, 1, 0]}, {"kind": "stove", "at": [4, 1, 0]}],
        "wind": {"from": "north", "speed": 2}, "temperatures": {"air": -8, "ground": 4}}

   So large a gain was rare on the random sites. But in 355 of 4,554 failures where the search found
   nothing to blame, mending every layer of the harmful faces gained a degree or more.
3. **The blame for smoke can lead in a circle.** Give the cabin of the review above a second storey with a
   bed, a log floor between them, and a stove at (2,2,0). The log at (2,2,2) is blamed. With a flue there,
   the lower room blames the roof at (2,2,5), and the upper room blames the new flue. Mend both, with a flue
   and a plug, and (2,2,2) is blamed again. Also, only one vent that smoke drifts in by is named at a time,
   so a row of three takes three rounds.
4. **A wall that faces a narrow yard needn't meet `min_insulation`.** A U-shaped room around a roofless gap
   one block wide passes a limit of 20 with planks (8) on both sides of the gap, though the gap is as cold
   as the air. Those faces look back into their own room, so they have no insulation to meet.
5. **Mending what's blamed for insulation can make it worse.** Add a fur with insulation 50 and a leak of
   10, and ask for 60. A cabin of fur has its walls blamed, at "50 at worst". Mended with turf, the best
   tight material, it's "35 at worst". As in item 7 above, nothing says that the wall has to be thicker.
