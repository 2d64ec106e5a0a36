{
  "ground": "earth",
  "layers": [
    ["#####",
     "#...#",
     "#...c",
     "#...#",
     "##D##"],

    ["#####",
     "#...#",
     "w...#",
     "#...#",
     "##D##"],

    ["ttttt",
     "tfttt",
     "ttttt",
     "ttttt",
     "ttttt"]
  ],
  "furnishings": [
    {"kind": "stove", "at": [1, 1, 0]},
    {"kind": "bed", "at": [3, 3, 0]}
  ],
  "wind": {"from": "east", "speed": 2},
  "temperatures": {"air": -8, "ground": 4}
}
