Wind from the north at 6 m/s, air -5 °C, ground 4 °C

Room 1: food cellar, cold (8 °C)
  4 cells, starting at (2,2,0)
  Has shelf at (2,2,0)
  Gains 28 W from room 2
  Doesn't count as sauna: it has no sauna stove and no bench
  Doesn't count as bedroom: it has no bed

Room 2: no type, chilly (15 °C)
  18 cells, starting at (1,2,2)
  Has stove at (1,2,2), bed at (3,4,2)
  Draft of 600 cm/s through the hole at (1,1,3): from (1,-1,3), 3 south
  Draft of 7 cm/s through the door at (2,5,2): from (2,6,2), 2 north
  Draft of 7 cm/s through the door at (2,5,3): from (2,6,3), 2 north
  Loses 28 W to room 1
  Gains 284 W from room 3
  Doesn't count as sauna: it has no sauna stove and no bench
  Doesn't count as bedroom:
    - snow gets in from above
        plank at (3,4,4)
    - poorly insulated: 0 at worst, and it needs 8
        hole at (1,1,3)
    - drafty: 600 cm/s, over the limit of 50
        hole at (1,1,3)
    - too cold: 15 °C, and it needs 16
        hole at (1,1,3)
  Doesn't count as food cellar: it has no shelf

Room 3: no type, hot (55 °C)
  8 cells, starting at (5,2,2)
  Has sauna stove at (4,2,2), bench at (6,3,2)
  Draft of 19 cm/s through the door at (4,3,3): from (1,-1,3), 3 south, 2 east, 1 south, 2 east
  Draft of 17 cm/s through the door at (4,3,2): from (1,-1,3), 3 south, 2 east, 1 south, 1 down, 2 east
  Smoke from the sauna stove at (4,2,2) is blown back at the flue at (5,1,3)
  Loses 284 W to room 2
  Doesn't count as sauna:
    - smoky
        flue at (5,1,3)
    - too cold: 55 °C, and it needs 60
        door at (4,3,2) (4,3,3)
  Doesn't count as bedroom: it has no bed
  Doesn't count as food cellar: it has no shelf

The bench at (8,3,2) serves no room: it's outdoors, with a way to the open sky from (8,3,2), 1 east
