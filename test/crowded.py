#!/usr/bin/env python3
"""Checks that a boulder field, a coast and a corridor are planned in seconds, with the right files."""
import hashlib
import json
import math
import os
import random
import resource
import shutil
import subprocess

# Each survey needs a small part of this. It's processor time, so a busy machine doesn't count.
MAX_SECONDS = 20


def limit_time():
    resource.setrlimit(resource.RLIMIT_CPU, (MAX_SECONDS, MAX_SECONDS))


def checksum():
    points = ["points/" + name for name in sorted(os.listdir("plan/points"))]
    digest = hashlib.sha256()
    for name in ["bridge.csv", "coverage.txt", "map.svg"] + points:
        with open("plan/" + name, "rb") as file:
            digest.update(name.encode() + file.read())
    return digest.hexdigest()[:16]


def expect_quick(survey, expected):
    with open("survey.json", "w") as file:
        json.dump(survey, file)
    code = subprocess.run([os.environ["PROGRAM"], "survey.json", "plan"], preexec_fn=limit_time).returncode
    if code != 0:
        failures.append(f"{survey['name']}: {'out of time' if code < 0 else f'exit code {code}'}")
        return
    if checksum() != expected:
        failures.append(f"{survey['name']}: its files aren't {expected}")
    shutil.rmtree("plan")


def site(count):
    random.seed(1)
    centres = [[random.randrange(20_000), random.randrange(15_000)] for _ in range(count)]
    return {
        "name": "Site", "heading": 30, "line_spacing": 10, "point_spacing": 6.25, "cable_length": 100,
        "boundary": [[0, 0], [20_000, 0], [20_000, 15_000], [0, 15_000]],
        "zones": [
            {"name": f"B{at}", "margin": 10, "circle": {"radius": 2, "centre": centre}}
            for at, centre in enumerate(centres)
        ],
    }


def coast(edges, margin, decimals, line_spacing=100):
    shore = [[60_000 * at / edges, (30_000 * edges + 60_000 * at) / edges] for at in range(edges + 1)]
    return {
        "name": "Coast", "heading": 0, "line_spacing": line_spacing, "point_spacing": 12.5,
        "cable_length": 6000, "decimals": decimals,
        "boundary": [[10_000, 0], [50_000, 0], [50_000, 80_000], [10_000, 40_000]],
        "zones": [{"name": "Land", "margin": margin, "polygon": shore + [[0, 90_000]]}],
    }


def corridor():
    def side(north):
        return [[1.5 * at, round(north + 2000 * math.sin(at / 3000), 3)] for at in range(200_000)]

    return {
        "name": "Route", "heading": 0, "line_spacing": 10, "point_spacing": 12.5, "cable_length": 100,
        "boundary": side(0) + side(2000)[::-1],
    }


failures = []

# The checksums are of what the program wrote when it tried every edge and zone on every line.
expect_quick(site(30_000), "ae93b35c07056693")
expect_quick(coast(30_000, 22_224, decimals=1), "dc90dfa00ab7713a")
expect_quick(coast(100_000, 5556, decimals=0), "822a17ac19e4f31f")
expect_quick(coast(400_000, 22_224, decimals=3, line_spacing=25), "d92f074f8cec51b1")
expect_quick(corridor(), "fae2c0321e1f871b")
assert not failures, failures
