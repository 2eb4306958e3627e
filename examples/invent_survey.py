"""Prints a survey of an invented island, with 9,000 names or as many as are asked for.

Churches cluster in the west and in the southeast, forts in the north and woods along a valley. A
district in the south is surveyed more thickly, and the eastern hills hardly at all, but neither has
an unusual share of anything.
"""
import math
import random
import sys

ENDINGS = "more beg bane duff roe glass keel garve namona nagree lough reagh managh ard".split()
OTHERS = "Bally Knock Drum Gort Cloon Carrick Tully Glen Moy Curragh".split()
rng = random.Random(1)


def near(x, y, center_x, center_y, radius):
    return math.exp(-((math.hypot(x - center_x, y - center_y) / radius) ** 4))


def is_land(x, y):
    angle = math.atan2(y, x)
    coast = 0.8 + 0.1 * math.sin(3 * angle + 1) + 0.07 * math.sin(5 * angle) + 0.03 * math.cos(9 * angle)
    return math.hypot(x, y) < coast


def thickness(x, y):
    return 0.4 + 0.6 * near(x, y, -0.1, -0.5, 0.3) - 0.35 * near(x, y, 0.4, 0.1, 0.3)


def invent_name(x, y):
    ending = rng.choice(ENDINGS)
    church = 0.05 + 0.25 * near(x, y, -0.55, 0.05, 0.3) + 0.25 * near(x, y, 0.45, -0.5, 0.17)
    fort = 0.04 + 0.2 * near(x, y, 0.1, 0.65, 0.36)
    wood = 0.015 + 0.2 * near(x * 0.3, y - 0.9 * x, -0.03, 0, 0.13)
    kind = rng.choices(range(4), [church, fort, wood, 1 - church - fort - wood])[0]
    starts = [["Kil", "Kil", "Temple", "Cill "], ["Rath", "Lis", "Dún ", "Caher"], ["Derry", "Doire "], OTHERS]
    return (rng.choice(starts[kind]) + ending).title()


remaining = int(sys.argv[1]) if len(sys.argv) > 1 else 9000
print("name,latitude,longitude")
while remaining > 0:
    x, y = rng.uniform(-1, 1), rng.uniform(-1, 1)
    if is_land(x, y) and rng.random() < thickness(x, y):
        print(f"{invent_name(x, y)},{54 + 0.5 * y:.5f},{-14 + 0.75 * x:.5f}")
        remaining -= 1
