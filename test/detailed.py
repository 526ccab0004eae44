#!/usr/bin/env python3
"""Checks that shapes as detailed as a chart's are planned in seconds."""
import json
import math
import os
import random
import resource
import subprocess

WIDTH, HEIGHT = 60_000, 100_000
BOX = [[0, 0], [WIDTH, 0], [WIDTH, HEIGHT], [0, HEIGHT]]

# Each survey needs a small part of this. It's processor time, so a busy machine doesn't count.
MAX_SECONDS = 20


def limit_time():
    resource.setrlimit(resource.RLIMIT_CPU, (MAX_SECONDS, MAX_SECONDS))


def expect_quick(name, boundary, zones):
    with open("survey.json", "w") as file:
        json.dump({
            "name": name, "heading": 80, "line_spacing": 100, "point_spacing": 100,
            "cable_length": 150, "boundary": boundary, "zones": zones,
        }, file)
    command = [os.environ["PROGRAM"], "survey.json", "plan", "--replace"]
    code = subprocess.run(command, preexec_fn=limit_time).returncode
    assert code >= 0, f"{name}: stopped after {MAX_SECONDS} s"
    assert code == 0, f"{name}: exit code {code}"


def zone(corners):
    return {"name": "Zone", "margin": 50, "polygon": corners}


def wells(count, corner_count):
    angles = [math.tau * at / corner_count for at in range(corner_count)]
    sites = [(random.uniform(0, WIDTH), random.uniform(0, HEIGHT)) for _ in range(count)]
    return [
        zone([[round(east + 50 * math.sin(at), 3), round(north + 50 * math.cos(at), 3)] for at in angles])
        for east, north in sites
    ]


random.seed(1)
expect_quick("Oil field", BOX, wells(4000, 100))
