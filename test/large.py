#!/usr/bin/env python3
# Judges maps far larger than a cabin, in the shapes that make the most work.
import json
import os
import subprocess
import sys

SIZE = int(sys.argv[1]) if len(sys.argv) > 1 else 49  # One more than a multiple of 3.
RULES = os.path.join(os.path.dirname(os.path.abspath(__file__)), "..", "samples", "rules.json")


def is_shell(x, y, z):
    return x in (0, SIZE - 1) or y in (0, SIZE - 1) or z == SIZE - 1


def printed(symbol_at, kinds):
    cells = range(SIZE)
    building = {
        "ground": "earth",
        "layers": [["".join(symbol_at(x, y, z) for x in cells) for y in cells] for z in cells],
        "furnishings": [
            {"kind": kind, "at": [x, y, 0]} for kind in kinds for x in cells for y in cells
        ],
        "wind": {"from": "east", "speed": 255},
        "temperatures": {"air": -273, "ground": 4},
    }
    with open("large.json", "w") as file:
        json.dump(building, file)
    command = [os.environ["PROGRAM"], RULES, "large.json"]
    return subprocess.run(command, check=True, stdout=subprocess.PIPE, timeout=120).stdout


def judge(symbol_at):
    return printed(symbol_at, ["stove"]).count(b"\nRoom ")


def flues(symbol_at):
    return printed(symbol_at, ["stove", "bed"]).count(b"\n    Use a flue at ")


def hall(x, y, z):
    return "c" if is_shell(x, y, z) else "."


def leaky_honeycomb(x, y, z):
    return "c" if is_shell(x, y, z) or x % 3 == 0 or y % 3 == 0 or z % 3 == 2 else "."


def checkerboard(x, y, z):
    return "#" if is_shell(x, y, z) or (x + y + z) % 2 == 1 else "."


def hall_with_smoke_hole(x, y, z):
    return "." if (x, y, z) == (1, 1, SIZE - 1) else hall(x, y, z)


# One layer of huts, each with a smoke hole.
def village(x, y, z):
    is_wall = z < 2 and (x % 3 == 0 or y % 3 == 0)
    is_roof = z == 2 and not (x % 3 == 1 and y % 3 == 1)
    return "#" if is_wall or is_roof else "."


assert judge(lambda x, y, z: ".") == 0
assert judge(hall) == 1
assert judge(leaky_honeycomb) == (SIZE // 3) ** 3
assert judge(checkerboard) == (SIZE - 2) ** 2 * (SIZE - 1) // 2

# Every stove needs one, even in a wall, except those where two walls meet, which touch no room.
assert flues(hall_with_smoke_hole) == SIZE**2 - 4

# Nor do those in the walls between two huts, which serve neither. Each hut has 4 cells of floor.
assert flues(village) == 4 * (SIZE // 3) ** 2 + 4 * 2 * (SIZE // 3)
