{
  "ground": "earth",
  "buried_layers": 2,
  "layers": [
    ["eeeeeeeeeee",
     "eeeeeeeeeee",
     "ee..eeeeeee",
     "ee..eeeeeee",
     "eeeeeeeeeee",
     "eeeeeeeeeee"],

    ["eeeeeeeeeee",
     "eeeeeeeeeee",
     "ee==eeeeeee",
     "ee==eeeeeee",
     "eeeeeeeeeee",
     "eeeeeeeeeee"],

    ["...........",
     "########...",
     "#...#..#...",
     "#...D..#...",
     "#...####...",
     "##D##......"],

    ["...........",
     "#.###f##...",
     "#...#..#...",
     "w...D..#...",
     "#...####...",
     "##D##......"],

    ["...........",
     "tttttttt...",
     "tfttttttt..",
     "ttttttttt..",
     "ttt=tttt...",
     "ttttt......"]
  ],
  "furnishings": [
    {"kind": "shelf", "at": [2, 2, 0]},
    {"kind": "stove", "at": [1, 2, 2]},
    {"kind": "bed", "at": [3, 4, 2]},
    {"kind": "sauna stove", "at": [4, 2, 2], "facing": "east"},
    {"kind": "bench", "at": [6, 3, 2]},
    {"kind": "bench", "at": [8, 3, 2]}
  ],
  "wind": {"from": "north", "speed": 6},
  "temperatures": {"air": -5, "ground": 4}
}
