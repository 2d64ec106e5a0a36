# Reviews

## 2027-01-09, at c8bee31

**No bug found.** There are eight things below for the owner to decide, and the first matters most.

### What I tried
- About 57,000 random sites through the command, against a separate model of the rooms, furnishings,
  strongest drafts, smoke and temperatures. Each was also turned, and given a margin of air if it wasn't
  buried. Mending what was blamed for a roof, a draft or a temperature always helped, and following the
  advice on flues stopped up no fire. Mends that line the ground weren't tried, since a map can't show one.
- About 2,600 houses of more than 100 rooms, some with extreme materials. The temperatures agreed with
  the model, and each mend that I tried gained its degree.
- The 24 given cases. Files that are cut short, doubled or swapped, repeated and misspelled keys,
  numbers at their limits, symbols beyond ASCII, bad options and a full disk.
- Leaky houses of 100 rooms under 20 room types, and noisy maps of 60 by 60 by 30. None took over 3 s.
- The library from another project, with maps far from the origin and furnishings off the map.

### For the owner to decide
Each of these follows README.md or NOTES.md, but could mislead a player. Unless it says otherwise,
the rulebook is samples/rules.json, on earth, in a calm, with air at -8 °C and ground at 4 °C.
"The cabin" is 3 by 3 by 2 cells inside, from (1,1,0), with log walls and a turf roof.

1. **A fireplace under an open chimney heats the chimney, and the cabin freezes.** The shaft counts as a
   room, and with no facing the room above wins, however small it is. With this building, the shaft's one
   cell has the stove and is 93 °C. The cabin is -7 °C, and 18 of its logs are blamed. With
   `"facing": "east"` the cabin is 29 °C, but nothing in the report suggests that.

       {"ground": "earth",
        "layers": [["######", "##...#", "##...#", "##...#", "######"],
                   ["######", "##...#", "#.#..#", "##...#", "######"],
                   ["tttttt", "tttttt", "t.tttt", "tttttt", "tttttt"]],
        "furnishings": [{"kind": "stove", "at": [1, 2, 0]}, {"kind": "bed", "at": [4, 3, 0]}],
        "wind": {"from": "north", "speed": 0}, "temperatures": {"air": -20, "ground": 4}}

   In the same way, a lamp in the cabin's ceiling at (2,2,2) serves a closed pocket of one cell at
   (2,2,3), and not the 18 cells below. No facing can mend that, and the ticket asked for ceiling lamps.
   Should a shaft or an attic ever win over a larger room?
2. **A stove in the wall between two equal rooms changes rooms with the wind, even at 0 m/s.** With two
   cabins that share a wall, flues at (3,2,2) and (5,2,2), and a stove with no facing at (4,2,0), the west
   room is 33 °C in a west wind and 1 °C in an east wind. The report doesn't say that there was a tie.
3. **For a fire in a thick ceiling, the blamed block needn't be mended.** Give the cabin a second layer
   of turf, and a stove with no facing at (2,2,2). Its smoke is "trapped under the turf at (2,2,2)". A flue
   there leaves it smoky, while a flue at (2,2,3) alone cures it. The ticket allows that block to be
   named, but it's wasted work by rule 6.
4. **Smoke may pass through a bedroom unnoticed.** Put a second storey on the cabin, with a flue in the
   floor between them at (2,2,2), and one in the roof at (1,1,5). With a stove at (2,2,0), all of its smoke
   crosses the upper room, which isn't smoky.
5. **A fire in a roof one block thick needs no flue.** A stove with no facing at (2,2,2) heats the cabin
   to 33 °C with no smoke, though the turf is unbroken.
6. **A hearth can't be set into a floor that's the ground,** as the sample cabin's is. At z = -1 the
   command refuses a furnishing as off the map, and the library calls it walled in. The floor has to be
   drawn as a layer.
7. **Blocks that are already the best are blamed, with no word that the wall has to be thicker.** With
   `min_insulation` 40, all of the cabin's turf roof is blamed, though turf (35) is the best material.
8. **Where two drafts tie, an inlet's speed can depend on the empty air around the map.** A margin of
   air changed some inlet's draft on 137 of the random sites, once from 131 to 236 cm/s. It never changed
   a verdict.

README.md also left out that a face's loss is rounded up to a whole mW/K, which an earlier ticket
accepts. It can cost a degree: one cell in logs, on log ground, with 60 W and all around it at -14 °C, is
16 °C by the formula, and is reported as 15.
