#!/usr/bin/env python3
"""Checks that five very large surveys are planned in seconds, and with the very same files as ever."""
import hashlib
import math
import os
import random
import shutil

from timing import coast, expect_quick, failures


def checksum():
    points = ["points/" + name for name in sorted(os.listdir("plan/points"))]
    digest = hashlib.sha256()
    for name in ["bridge.csv", "coverage.txt", "map.svg"] + points:
        with open("plan/" + name, "rb") as file:
            digest.update(name.encode() + file.read())
    return digest.hexdigest()[:16]


def expect_files(survey, expected):
    if not expect_quick(survey):
        return
    if checksum() != expected:
        failures.append(f"{survey['name']}: its files aren't {expected}")
    shutil.rmtree("plan")


def site(count):
    random.seed(1)
    centres = [[random.randrange(20_000), random.randrange(15_000)] for _ in range(count)]
    return {
        "name": "Site", "heading": 30, "line_spacing": 10, "point_spacing": 6.25, "cable_length": 100,
        "boundary": [[0, 0], [20_000, 0], [20_000, 15_000], [0, 15_000]],
        "zones": [
            {"name": f"B{at}", "margin": 10, "circle": {"radius": 2, "centre": centre}}
            for at, centre in enumerate(centres)
        ],
    }


def beside_land(edges, margin, decimals, line_spacing=100):
    shore = coast(edges, (0, 30_000), (60_000, 90_000))
    return {
        "name": "Coast", "heading": 0, "line_spacing": line_spacing, "point_spacing": 12.5,
        "cable_length": 6000, "decimals": decimals,
        "boundary": [[10_000, 0], [50_000, 0], [50_000, 80_000], [10_000, 40_000]],
        "zones": [{"name": "Land", "margin": margin, "polygon": shore + [[0, 90_000]]}],
    }


def corridor():
    def side(north):
        return [[1.5 * at, round(north + 2000 * math.sin(at / 3000), 3)] for at in range(200_000)]

    return {
        "name": "Route", "heading": 0, "line_spacing": 10, "point_spacing": 12.5, "cable_length": 100,
        "boundary": side(0) + side(2000)[::-1],
    }


# The checksums are of what the program wrote when it tried every edge and zone on every line.
expect_files(site(30_000), "ae93b35c07056693")
expect_files(beside_land(30_000, 22_224, decimals=1), "dc90dfa00ab7713a")
expect_files(beside_land(100_000, 5556, decimals=0), "822a17ac19e4f31f")
expect_files(beside_land(400_000, 22_224, decimals=3, line_spacing=25), "d92f074f8cec51b1")
expect_files(corridor(), "fae2c0321e1f871b")
assert not failures, failures
