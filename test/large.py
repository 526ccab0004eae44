#!/usr/bin/env python3
"""Plans a survey far larger than a real one, at the far corner of the grid, and audits the files."""
import csv
import json
import math
import os
import random
import subprocess

CENTRE = (99_900_000, -99_900_000)
HEADING, LINE_SPACING, POINT_SPACING, CABLE, RUN_OUT = 37.3, 100, 25, 2000, 700


def around(centre, radius, degrees):
    angle = math.radians(degrees)
    east, north = centre[0] + radius * math.sin(angle), centre[1] + radius * math.cos(angle)
    return [round(east, 3), round(north, 3)]


def distance_to_segment(spot, start, end):
    east, north = end[0] - start[0], end[1] - start[1]
    share = ((spot[0] - start[0]) * east + (spot[1] - start[1]) * north) / (east**2 + north**2)
    share = min(1, max(0, share))
    return math.dist(spot, (start[0] + share * east, start[1] + share * north))


def position(row, prefix=""):
    return float(row[prefix + "east"]), float(row[prefix + "north"])


def grid_position(line, point):
    abeam = around(CENTRE, (line - 1001) * LINE_SPACING, HEADING + 90)
    return around(abeam, (point - 1001) * POINT_SPACING, HEADING)


def read_rows(path):
    with open(path) as file:
        return list(csv.DictReader(file))


random.seed(1)
sites = [around(CENTRE, random.uniform(0, 55_000), random.uniform(0, 360)) for _ in range(400)]
rigs, reefs = sites[:200], sites[200:]
zones = [{"name": "Rig", "margin": 200, "circle": {"centre": at, "radius": 50}} for at in rigs]
for at in reefs:
    corners = [around(at, random.uniform(100, 400), angle) for angle in range(0, 360, 18)]
    zones.append({"name": "Reef", "margin": 100, "polygon": corners})
coast = [around(CENTRE, 50_000 + 3000 * math.sin(at / 40), at * 0.036) for at in range(10_000)]


def plan_and_audit(**options):
    with open("large.json", "w") as file:
        json.dump({
            "name": "Large", "origin": CENTRE, "heading": HEADING, "alternate": True,
            "line_spacing": LINE_SPACING, "point_spacing": POINT_SPACING, "cable_length": CABLE,
            "boundary": coast, "zones": zones, **options,
        }, file)
    subprocess.run([os.environ["PROGRAM"], "large.json", "plan", "--replace"], check=True)

    bridge = read_rows("plan/bridge.csv")
    assert sorted(os.listdir("plan/points")) == sorted(entry["name"] + ".csv" for entry in bridge)
    assert sum(int(entry["points"]) for entry in bridge) > 2_000_000
    for entry in bridge:
        audit(entry, options.get("run_out", 0), options.get("decimals", 3))


def audit(entry, run_out, decimals):
    error = 2 / 10**decimals
    points = read_rows(f"plan/points/{entry['name']}.csv")
    assert len(points) == int(entry["points"]), entry
    for prefix, row in ("first_", points[0]), ("last_", points[-1]):
        assert row["point"] == entry[prefix + "point"], entry
        assert position(row) == position(entry, prefix), entry
    for row in points[::20]:
        assert all(len(row[axis].partition(".")[2]) == decimals for axis in ("east", "north")), row
        expected = grid_position(int(row["line"]), int(row["point"]))
        assert math.dist(position(row), expected) < error, row

    start, first, last = (position(entry, prefix) for prefix in ("approach_", "first_", "last_"))
    assert abs(math.dist(start, first) - CABLE) < error, entry
    assert distance_to_segment(first, start, last) < error, entry

    end = position(entry, "run_out_") if run_out else last
    assert abs(math.dist(last, end) - run_out) < error, entry
    assert distance_to_segment(last, start, end) < error, entry
    assert all(distance_to_segment(rig, start, end) > 250 for rig in rigs), entry


plan_and_audit()
plan_and_audit(run_out=RUN_OUT, either_way=True)
plan_and_audit(run_out=RUN_OUT, either_way=True, decimals=0)
