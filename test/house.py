#!/usr/bin/env python3
# Judges a house of 1,000 rooms, which is too many to settle again for each mend, and checks the
# rules about heat on it.
import copy
import json
import os
import random
import subprocess

with open(os.path.join(os.path.dirname(os.path.abspath(__file__)), "..", "samples", "rules.json")) as file:
    RULES = json.load(file)
RULES["materials"]["grate"] = {"symbol": "g", "insulation": 0, "leak": 100}
with open("rules.json", "w") as file:
    json.dump(RULES, file)

WIDTH, HEIGHT = 31, 21
rng = random.Random(0)


# The bottom layer is earth, so that every block that's blamed is on the map.
def symbol_at(x, y, z):
    if z == 0:
        return "e"
    if x in (0, WIDTH - 1) or y in (0, WIDTH - 1) or z == HEIGHT - 1:
        return rng.choice("#####wwDc")
    return rng.choice("######==Dg") if x % 3 == 0 or y % 3 == 0 or z % 2 == 0 else "."


def judge(building):
    with open("house.json", "w") as file:
        layers = [["".join(row) for row in layer] for layer in building["layers"]]
        json.dump({**building, "layers": layers}, file)
    command = [os.environ["PROGRAM"], "rules.json", "house.json", "--json"]
    ran = subprocess.run(command, check=True, stdout=subprocess.PIPE, timeout=60)
    return json.loads(ran.stdout)["rooms"]


def temperature(room):
    return room["verdict"]["temperature"]


def expect_fair_heat(rooms, air, ground):
    for number, room in enumerate(rooms):
        around = [air, ground]
        for neighbor in room["neighbors"]:
            other = rooms[neighbor["room"]]
            around.append(temperature(other))
            assert {"room": number, "watts": -neighbor["watts"]} in other["neighbors"]
            assert neighbor["watts"] <= 0 or temperature(other) >= temperature(room)
        assert temperature(room) >= min(air, ground)
        assert room["furnishings"] or temperature(room) <= max(around)


def mended(building, failure):
    after = copy.deepcopy(building)
    for x, y, z in failure["blocks"]:
        after["layers"][z][y][x] = "t"
    for number in sorted(failure["furnishings"], reverse=True):
        del after["furnishings"][number]
    return after


for air in (-20, 25):
    cells = range(WIDTH)
    corners = [[x, y, z] for x in cells[1::3] for y in cells[1::3] for z in range(1, HEIGHT, 2)]
    house = {
        "ground": "earth",
        "layers": [[[symbol_at(x, y, z) for x in cells] for y in cells] for z in range(HEIGHT)],
        "furnishings": [{"kind": "stove", "at": at} for at in rng.sample(corners, 40)],
        "wind": {"from": "east", "speed": 8},
        "temperatures": {"air": air, "ground": 4},
    }
    rooms = judge(house)
    assert len(rooms) == 1000
    expect_fair_heat(rooms, air, 4)

    for reason, sign in (("too_cold", 1), ("too_warm", -1)):
        blamed = [
            (number, failure)
            for number, room in enumerate(rooms)
            for check in room["checks"]
            for failure in check["failures"]
            if reason in failure["reason"] and (failure["blocks"] or failure["furnishings"])
        ]
        assert len(blamed) >= 30, (air, reason, len(blamed))
        for number, failure in rng.sample(blamed, 6):
            after = judge(mended(house, failure))[number]
            assert (temperature(after) - temperature(rooms[number])) * sign >= 1
