"""Prints a survey of an invented county, with 30,000 names or as many as are asked for.

Townlands, of which 10% are churches, are recorded everywhere. Fields, of which 1% are, are only
recorded in the western third. The one real pattern is a spot where three times as many fields are.
"""
import math
import random
import sys

ENDINGS = "more beg bane duff roe glass keel garve namona nagree lough reagh managh ard".split()
OTHERS = "Bally Knock Drum Gort Cloon Carrick Tully Glen Moy Curragh".split()
rng = random.Random(1)

print("name,easting,northing,type")
for _ in range(int(sys.argv[1]) if len(sys.argv) > 1 else 30_000):
    kind = "townland" if rng.random() < 0.25 else "field"
    east, north = rng.uniform(0, 45_000 if kind == "townland" else 15_000), rng.uniform(0, 30_000)
    in_spot = math.hypot(east - 7000, north - 18_000) < 4500
    church = 0.1 if kind == "townland" else 0.03 if in_spot else 0.01
    start = "Kil" if rng.random() < church else rng.choice(OTHERS)
    print(f"{start}{rng.choice(ENDINGS)},{east:.2f},{north:.2f},{kind}")
