#!/usr/bin/env python3
# Judges maps far larger than a cabin, in the shapes that make the most work.
import json
import os
import subprocess
import sys

SIZE = int(sys.argv[1]) if len(sys.argv) > 1 else 49  # One more than a multiple of 3.
RULES = os.path.join(os.path.dirname(os.path.abspath(__file__)), "..", "samples", "rules.json")


def is_shell(x, y, z):
    return x in (0, SIZE - 1) or y in (0, SIZE - 1) or z == SIZE - 1


def judge(symbol_at):
    cells = range(SIZE)
    building = {
        "ground": "earth",
        "layers": [["".join(symbol_at(x, y, z) for x in cells) for y in cells] for z in cells],
        "furnishings": [{"kind": "stove", "at": [x, y, 0]} for x in cells for y in cells],
        "wind": {"from": "east", "speed": 255},
        "temperatures": {"air": -273, "ground": 4},
    }
    with open("large.json", "w") as file:
        json.dump(building, file)
    command = [os.environ["PROGRAM"], RULES, "large.json"]
    text = subprocess.run(command, check=True, stdout=subprocess.PIPE, timeout=120).stdout
    return text.count(b"\nRoom ")


def hall(x, y, z):
    return "c" if is_shell(x, y, z) else "."


def leaky_honeycomb(x, y, z):
    return "c" if is_shell(x, y, z) or x % 3 == 0 or y % 3 == 0 or z % 3 == 2 else "."


def checkerboard(x, y, z):
    return "#" if is_shell(x, y, z) or (x + y + z) % 2 == 1 else "."


assert judge(lambda x, y, z: ".") == 0
assert judge(hall) == 1
assert judge(leaky_honeycomb) == (SIZE // 3) ** 3
assert judge(checkerboard) == (SIZE - 2) ** 2 * (SIZE - 1) // 2
